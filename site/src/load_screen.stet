// The next load: its pots, its shelves, and the firing that it becomes.
import icons { Icon }
import router
import widgets/toasts
import ./entry_dialog { Entry, EntryDialog }
import ./frame { Frame }
import ./loading { Loading }
import ./planner
import ./pot_dialog { PotDialog, Subject }
import ./shelves_dialog { ShelvesButton, ShelvesDialog }
import ./studio
import ./words

pub view LoadScreen() at "/load" in Frame {
  var editing: Subject? = none
  var is_firing = false
  var is_restacking = false
  live load = studio.book.next_load

  <title>"Next load · Celadon Firing Book"</title>
  <header>
    <hgroup>
      <h1>"The next load"</h1>
      <p>"Valuable pieces get proven spots, and tests go where the least is known."</p>
    </hgroup>
    <div class="row">
      <ShelvesButton on.click={@is_restacking = true}/>
      <button on.click={@editing = :new(none)}><Icon name={icons.plus}/>"Add pots"</button>
      <button class="primary" disabled={@load.pots.is_empty()} on.click={recommend()}>
        <Icon name={icons.sparkles}/>"Recommend places"
      </button>
      <button disabled={@load.placed_count() == 0} on.click={@is_firing = true}>
        <Icon name={icons.flame}/>"Fire this load"
      </button>
    </div>
  </header>
  <Loading load={@load} on.edit={@editing = value}/>
  if @editing is some(subject) {
    <PotDialog which={:next} subject={subject} on.close={@editing = none}/>
  }
  if @is_restacking {
    <ShelvesDialog which={:next} load={@load} on.close={@is_restacking = false}/>
  }
  if @is_firing {
    <EntryDialog
      title="Fire {words.pot_count(@load.placed_count())}"
      accept="Fire"
      hint="Give the day that the kiln was lit. The pots go in the book as a firing, for you to log once the kiln has cooled. Any pots on the bench wait for the next one."
      on.save={fire(value)}
      on.close={@is_firing = false}
    />
  }
}

fn recommend() {
  studio.change(book => planner.recommend(edit book))
  waiting = studio.book.next_load.pots.size - studio.book.next_load.placed_count()
  if waiting > 0 {
    toasts.show("There's no room for {words.pot_count(waiting)}.", kind: :warning)
  }
}

fn fire(entry: Entry) {
  id = studio.change(book => book.fire(entry.date, entry.note)) else {
    toasts.show("No pot is in the kiln now, so nothing was fired.", kind: :warning)
    return
  }

  router.push("/firings/{id}")
}
