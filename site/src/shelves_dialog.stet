// Describes the kiln's shelves, for the next load or as they were in a past firing.
import icons { Icon }
import ./book { WhichLoad }
import ./edits { Restacking, restacking }
import ./form_dialog { FormDialog }
import ./kiln { Centimeters, ColumnCount, Kiln, RowCount, max_columns, max_rows, max_shelves }
import ./loads { Load }
import ./studio
import ./words

// A kiln as it's being typed, in which a shelf's height may be missing.
pub data KilnDraft { headrooms: List<Centimeters?>, rows: RowCount, columns: ColumnCount }

pub fn KilnDraft.new(kiln: Kiln) -> KilnDraft {
  KilnDraft {
    headrooms: kiln.headrooms.map(it => some(it)),
    rows: kiln.rows,
    columns: kiln.columns,
  }
}

pub fn KilnDraft.finished(self) -> Kiln? {
  if @headrooms.has(none) { return none }
  Kiln { headrooms: @headrooms.filter_map(it => it), rows: @rows, columns: @columns }
}

pub view KilnFields(edit draft: KilnDraft) {
  <div class="pair">
    <label>
      "Spots from firebox to chimney"
      <select value={edit @draft.columns}>
        for count in 1..=max_columns { <option value="{count}">"{count}"</option> }
      </select>
    </label>
    <label>
      "Rows from door to back"
      <select value={edit @draft.rows}>
        for count in 1..=max_rows { <option value="{count}">"{count}"</option> }
      </select>
    </label>
  </div>
  <fieldset class="headrooms">
    <legend>"The tallest pot that each shelf takes, in cm. Shelf 1 is at the bottom."</legend>
    for shelf in 0..@draft.headrooms.size {
      <label>
        "Shelf {shelf + 1}"
        <input
          required
          inputmode="numeric"
          aria-label="Shelf {shelf + 1} takes"
          value={edit @draft.headrooms[shelf]}
        />
      </label>
    }
  </fieldset>
  <div class="row">
    <button
      type="button"
      class="small"
      disabled={@draft.headrooms.size >= max_shelves}
      on.click={@draft.headrooms.push(15)}
    >
      "Add a shelf"
    </button>
    <button
      type="button"
      class="small"
      disabled={@draft.headrooms.size <= 1}
      on.click={_ = @draft.headrooms.pop()}
    >
      "Remove the top shelf"
    </button>
  </div>
}

pub view ShelvesButton(on.click) {
  <button class="ghost" on.click={on.click()}><Icon name={icons.ruler}/>"Shelves"</button>
}

pub view ShelvesDialog(which: WhichLoad, load: Load, on.close) {
  var opened = load.kiln
  var draft = KilnDraft(load.kiln)
  live outcome = @draft.finished().map(typed => restacking(which, load, @opened, typed))

  fn submit() {
    typed = @draft.finished() else return
    if restack(which, @opened, typed) is some(:allowed(_, _)) { on.close() }
  }

  <FormDialog
    title="Shelves"
    accept="Save"
    problem={problem_with(@outcome)}
    on.submit={submit()}
    on.close={on.close()}
  >
    <p class="muted">
      if which is :next {
        "This changes the next load and the current map. Past results stay with their spots' names, such as 2-B5. If a shelf has moved far, log a repair too, which starts a fresh map."
      } else {
        "This changes only how the shelves were stacked in this firing."
      }
    </p>
    <KilnFields draft={edit @draft}/>
    if @outcome is some(:allowed(_, to_bench)) and to_bench > 0 {
      <p class="alert warning" role="status">
        "{words.pot_count(to_bench)} will go back to the bench."
      </p>
    }
  </FormDialog>
}

fn problem_with(outcome: Restacking?) -> Text? {
  match try outcome {
    :allowed(_, _) => none
    :shelf_added_or_removed =>
      "Another tab has added or removed a shelf. Cancel, and open Shelves again."
    :would_not_fit(pots) => "{words.pot_count(pots)} of this firing wouldn't fit these shelves."
  }
}

// This goes by the latest book, which may be newer than what's drawn. It gives none if the firing
// has gone.
fn restack(which: WhichLoad, opened: Kiln, typed: Kiln) -> Restacking? {
  studio.change(book => {
    edit load = book.load(which) else return none
    outcome = restacking(which, load, opened, typed)
    if outcome is :allowed(kiln, _) { load.restack(kiln) }
    some(outcome)
  })
}
