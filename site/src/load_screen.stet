// The next load: where each pot will stand, by recommendation or by hand.
import icons { Icon }
import router
import widgets/toasts
import ./entry_dialog { Entry, EntryDialog }
import ./evidence { reading_at, samples_of, verdict_of }
import ./frame { Frame }
import ./glaze
import ./kiln { Spot }
import ./kiln_view { Disc, KilnView, UnknownDisc }
import ./load_panel { HeldPot, LoadFigures, PotList, move_pot }
import ./loads { Load, PotId }
import ./planner
import ./pot_dialog { PotDialog, Subject }
import ./pot_figure { StandingPot }
import ./prospects { prospects_of }
import ./shelves_dialog { ShelvesButton, ShelvesDialog }
import ./studio
import ./words

pub view LoadScreen() at "/load" in Frame {
  var held_id: PotId? = none
  var editing: Subject? = none
  var is_firing = false
  var is_restacking = false
  live load = studio.book.next_load
  live held = @load.pots.get(@held_id else -1)
  live samples = samples_of(studio.book.firings_in(studio.book.latest_period()))
  live verdicts = Map.of(@load.kiln.spots(), spot => (spot, verdict_of(reading_at(@samples, spot))))

  fn hold(id: PotId) {
    @held_id = if @held_id == id { none } else { id }
  }

  fn pick(spot: Spot) {
    if @load.pot_at(spot) is some(id) {
      hold(id)
    } else if @held is none {
      @editing = :new(spot)
    } else if @held_id is some(id) and move_pot(id, spot, is_pinned: true) {
      @held_id = none
    }
  }

  fn is_too_low(spot: Spot) -> Bool { @held is some(pot) and not @load.kiln.fits(pot.height, spot) }

  <title>"Next load · Celadon Firing Book"</title>
  <header>
    <hgroup>
      <h1>"The next load"</h1>
      <p>"Valuable pieces get proven spots, and tests go where the least is known."</p>
    </hgroup>
    <div class="row">
      <ShelvesButton on.click={@is_restacking = true}/>
      <button on.click={@editing = :new(none)}><Icon name={icons.plus}/>"Add pots"</button>
      <button class="primary" disabled={@load.pots.is_empty()} on.click={recommend()}>
        <Icon name={icons.sparkles}/>"Recommend places"
      </button>
      <button disabled={@load.placed_count() == 0} on.click={@is_firing = true}>
        <Icon name={icons.flame}/>"Fire this load"
      </button>
    </div>
  </header>
  <div class="workspace" on.keydown.escape={@held_id = none}>
    <KilnView
      kiln={@load.kiln}
      selected={@held?.spot}
      describe={spot => "{occupant(@load, spot)}. {@verdicts[spot].label}"}
      on.pick={pick(value)}
    >
      view content(spot) {
        if reading_at(@samples, spot) is some(reading) {
          <Disc
            color={glaze.blend(reading)}
            class="faint"
            class.too-low={is_too_low(spot)}
            data-verdict={verdict_of(reading)}
          >
            ""
          </Disc>
        } else {
          <UnknownDisc class.too-low={is_too_low(spot)}/>
        }
        if @load.pot_at(spot) is some(id) { <StandingPot pot={@load.pots[id]}/> }
      }
    </KilnView>
    <aside class="card stack panel" aria-label="Pots to load">
      <div class="stack panel-top">
        if @held_id is some(id) and @held is some(pot) {
          <HeldPot
            id={id}
            pot={pot}
            on.edit={@editing = :existing(id)}
            on.release={@held_id = none}
          />
        } else {
          <LoadFigures load={@load} verdicts={@verdicts}/>
        }
      </div>
      <PotList load={@load} verdicts={@verdicts} held={@held_id} on.hold={hold(value)}/>
    </aside>
  </div>
  if @editing is some(subject) {
    <PotDialog which={:next} subject={subject} on.close={@editing = none}/>
  }
  if @is_restacking {
    <ShelvesDialog which={:next} load={@load} on.close={@is_restacking = false}/>
  }
  if @is_firing {
    <EntryDialog
      title="Fire {words.pot_count(@load.placed_count())}"
      accept="Fire"
      hint="They go in the book as a firing, for you to log once the kiln has cooled. Any pots on the bench wait for the next one."
      on.save={fire(value)}
      on.close={@is_firing = false}
    />
  }
}

fn occupant(load: Load, spot: Spot) -> Text {
  load.pot_at(spot).map(id => load.pots[id].name) else "Empty"
}

fn recommend() {
  studio.change(book => {
    prospects = prospects_of(book)
    planner.recommend(edit book.next_load, prospects)
  })

  waiting = studio.book.next_load.pots.size - studio.book.next_load.placed_count()
  if waiting > 0 {
    toasts.show("There's no room for {words.pot_count(waiting)}.", kind: :warning)
  }
}

fn fire(entry: Entry) {
  id = studio.change(book => book.fire(entry.date, entry.note))
  router.push("/firings/{id}")
}
