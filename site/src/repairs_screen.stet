// The kiln's repairs, and what each one did to the map.
import icons { Icon }
import locale
import widgets/toasts
import ./book { Repair, RepairId }
import ./entry_dialog { Entry, EntryDialog }
import ./frame { Frame }
import ./shift_view { ShiftView }
import ./studio
import ./words

const hint = "A repair starts a fresh map. A firing on the same day counts as after it."

pub view RepairsScreen() at "/repairs" in Frame {
  var chosen_id: RepairId? = none
  var is_adding = false
  live repairs = studio.book.repairs_by_date().reversed()
  live chosen = @repairs.get(@repairs.find_where(repair => @chosen_id == repair.id) else 0)

  <title>"Repairs · Celadon Firing Book"</title>
  <header>
    <hgroup>
      <h1>"What the repairs changed"</h1>
      <p>"The firings before a repair, compared with those after it."</p>
    </hgroup>
    <button class="primary" on.click={@is_adding = true}>
      <Icon name={icons.plus}/>"Log a repair"
    </button>
  </header>
  if @chosen is some(chosen) {
    <ShiftView repair={chosen}>
      <h3>"Repairs"</h3>
      <ul class="repair-list">
        for repair in @repairs {
          <RepairRow
            repair={repair}
            is_chosen={repair.id == chosen.id}
            on.choose={@chosen_id = repair.id}
          />
        }
      </ul>
    </ShiftView>
  } else {
    <p class="empty">
      "No repairs yet. Log one when you change the bricks, the door or the burners, and this page will show whether the pattern moves."
    </p>
  }
  if @is_adding {
    <EntryDialog
      title="Log a repair"
      accept="Add"
      hint={hint}
      on.save={@chosen_id = add_repair(value)}
      on.close={@is_adding = false}
    />
  }
}

view RepairRow(repair: Repair, is_chosen: Bool, on.choose) {
  var is_editing = false
  live name = words.repair_name(repair)

  <li>
    <button class="plain pot-row" aria-pressed={is_chosen} on.click={on.choose()}>
      <span class="pot-name">{@name}<small>{locale.date(repair.date)}</small></span>
    </button>
    <button
      class="ghost icon"
      aria-label="Edit {@name}"
      data-tip="Edit"
      on.click={@is_editing = true}
    >
      <Icon name={icons.pencil}/>
    </button>
    <button
      class="ghost icon"
      aria-label="Delete {@name}"
      data-tip="Delete"
      on.click={delete_repair(repair.id)}
    >
      <Icon name={icons.trash_2}/>
    </button>
    if @is_editing {
      <EntryDialog
        title="Edit repair"
        accept="Save"
        hint={hint}
        entry={Entry { date: repair.date, note: repair.note }}
        on.save={edit_repair(repair.id, value)}
        on.close={@is_editing = false}
      />
    }
  </li>
}

fn add_repair(entry: Entry) -> RepairId {
  studio.change(book => book.add_repair(entry.date, entry.note))
}

fn edit_repair(id: RepairId, entry: Entry) {
  studio.change(book => if edit book.repairs.first_where(it => it.id == id) is some(repair) {
    (repair.date, repair.note) = (entry.date, entry.note)
  })
}

fn delete_repair(id: RepairId) {
  studio.change(book => book.repairs.retain(repair => repair.id != id))
  toasts.show("The repair was deleted. Undo brings it back.")
}
