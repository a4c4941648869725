// Adds pots to a load, or changes one that's in it.
import text_search
import unicode
import widgets/combobox { Combobox }
import widgets/toasts
import ./book { WhichLoad }
import ./edits { merged_pot }
import ./form_dialog { FormDialog }
import ./kiln { Centimeters, Spot }
import ./loads { PotId, Refusal }
import ./pot_figure { PotFigure }
import ./pots { Fault, Form, Pot, Role }
import ./studio
import ./words

pub type Subject = new(Spot?) | existing(PotId)

type Count = Int where 1 <= it <= 60, "Add from 1 to 60 at a time."

pub view PotDialog(which: WhichLoad, subject: Subject, on.close) {
  var opened = first_draft(which, subject)
  var draft = @opened
  var height: Centimeters? = @draft.height
  var count: Count? = 1
  var problem: Text? = none

  // A new pot's height and role follow its form, each until the person has set it.
  var is_height_set = subject is :existing(_)
  var is_role_set = subject is :existing(_)

  fn choose_form(form: Form) {
    if not @is_height_set { @height = form.usual_height }
    if not @is_role_set { @draft.role = usual_role(form) }
    if @draft.name == @draft.form.label { @draft.name = "" }
    @draft.form = form
  }

  fn submit() {
    pot = tidied(Pot { ..@draft, height: @height else return })
    save(which, subject, @opened, pot, @count else return) catch refusal {
      @problem = words.explain(refusal)
      return
    }

    on.close()
  }

  <FormDialog
    title={title_of(subject)}
    accept={if subject is :new(_) { "Add" } else { "Save" }}
    problem={@problem}
    on.submit={submit()}
    on.close={on.close()}
  >
    <div class="forms" role="group" aria-label="Form">
      for form in Form.all {
        <button
          type="button"
          class="plain choice"
          aria-pressed={@draft.form == form}
          on.click={choose_form(form)}
        >
          <PotFigure pot={Pot { ..@draft, form }}/>{form.label}
        </button>
      }
    </div>
    <div class="pair">
      <label>
        "Name"
        <input autofocus maxlength="60" placeholder={@draft.form.label} value={edit @draft.name}/>
      </label>
      <label>
        "Height in cm"
        <input required inputmode="numeric" value={edit @height} on.input={@is_height_set = true}/>
      </label>
      <label>"Glaze batch" <BatchField batch={edit @draft.batch}/></label>
      <label>
        "Role"
        <select value={edit @draft.role} on.change={@is_role_set = true}>
          for role in Role.all { <option value={role.name}>{role.label}</option> }
        </select>
      </label>
      if subject is :new(none) {
        <label>"How many" <input required inputmode="numeric" value={edit @count}/></label>
      }
    </div>
    if which is :next { <EarlierFaults pot={edit @draft}/> }
  </FormDialog>
}

view BatchField(edit batch: Text) {
  live offered = studio.book.batches().reversed().filter(it => text_search.contains(it, @batch))

  <Combobox
    maxlength="40"
    text={@batch}
    options={@offered}
    on.input={@batch = value}
    on.pick={@batch = value}
  >
    view row(name) { {name} }
  </Combobox>
}

view EarlierFaults(edit pot: Pot) {
  <fieldset class="earlier-faults">
    <legend>"Faults that it already has, which won't count against its spot"</legend>
    for fault in Fault.all {
      <label>
        <input
          type="checkbox"
          checked={@pot.faults.has(fault)}
          on.change={@pot.set_fault(fault, if checked { :before } else { none })}
        />
        {fault.label}
      </label>
    }
  </fieldset>
}

fn title_of(subject: Subject) -> Text {
  match subject {
    :new(none) => "Add pots"
    :new(some(spot)) => "Add a pot at {spot.name()}"
    :existing(_) => "Edit pot"
  }
}

fn usual_role(form: Form) -> Role {
  if form == :tile { :test } else { :everyday }
}

// A new pot starts with the glaze batch of the last one in its load, or else with the newest.
fn first_draft(which: WhichLoad, subject: Subject) -> Pot {
  pots = studio.book.load(which)?.pots else Map()
  if subject is :existing(id) and pots.get(id) is some(pot) { return pot }
  batch = pots.values().last()?.batch else (studio.book.batches_in_use().last() else "")
  spot = if subject is :new(place) { place } else { none }
  Pot { name: "", form: :bowl, height: Form.bowl.usual_height, role: :everyday, batch, spot }
}

// "oak ash 7" joins the batch "Oak ash 7", and doesn't start another.
fn tidied(pot: Pot) -> Pot {
  (name, batch) = (unicode.trim(pot.name), unicode.trim(pot.batch))
  known = studio.book.batches().first_where(it => unicode.name_key(it) == unicode.name_key(batch))
  Pot { ..pot, name: if name.is_empty() { pot.form.label } else { name }, batch: known else batch }
}

fn save(which: WhichLoad, subject: Subject, opened: Pot, pot: Pot, count: Count) {
  studio.change_load(which, load => match subject {
    :existing(id) => {
      current = load.pots.get(id) else fail Refusal.no_such_pot
      load.update(id, merged_pot(opened, pot, current))
    }
    :new(spot) => for made in pot.series(count) {
      load.add(Pot { ..made, is_pinned: spot is not none })
    }
  })
}

pub fn remove_pot(which: WhichLoad, id: PotId) {
  studio.change_load(which, load => load.remove(id)) catch _ { return }
  toasts.show("The pot was removed. Undo brings it back.")
}
