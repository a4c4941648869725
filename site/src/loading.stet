// The kiln as it's being loaded. A pot is moved by dragging it, or by choosing it and then a spot.
import extra/sortable/dragging { Point }
import ./evidence { Reading, reading_at, recent_samples, verdict_of }
import ./glaze
import ./kiln { Spot }
import ./kiln_view { Disc, KilnView, UnknownDisc, spot_under }
import ./lenses { Caution }
import ./load_panel { HeldPot, LoadFigures, PotList, move_pot }
import ./loads { Load, PotId }
import ./pot_dialog { Subject }
import ./pot_figure { PotFigure, StandingPot }
import ./studio

// A hand can slip this many pixels without meaning to drag.
const max_slip = 10.0

pub view Loading(load: Load, on.edit: Subject) {
  var held_id: PotId? = none
  var aimed_at: Spot? = none
  var pressed_at = Point { x: 0.0, y: 0.0 }
  live held = load.pots.get(try @held_id)
  live samples = recent_samples(studio.book)
  live readings = Map.of(load.kiln.spots(), spot => (spot, reading_at(@samples, spot)))
  live verdicts = Map.of(load.kiln.spots(), spot => (spot, verdict_of(@readings[spot])))
  live drag = dragging.drag<PotId>(
    on.lift: @held_id = value,
    on.follow: aim(),
    on.drop: drop(),
    on.cancel: release(),
  )

  fn hold(id: PotId) {
    @held_id = if @held_id == id { none } else { id }
  }

  fn release() { (@held_id, @aimed_at) = (none, none) }

  fn press(id: PotId, down: PointerEvent) {
    if @drag.begin(id, down.handle) { @pressed_at = Point { x: down.client_x, y: down.client_y } }
  }

  // A pot rises over the row behind it, so a press may be over another spot from the start.
  fn aim() {
    (x, y) = (@drag.pointer.x, @drag.pointer.y)
    is_drag = (x - @pressed_at.x).hypot(y - @pressed_at.y) > max_slip
    @aimed_at = if is_drag { spot_under(load.kiln, x, y) } else { none }
  }

  fn drop() {
    if @held_id is some(id) and @aimed_at is some(spot) and @held?.spot != spot {
      move_pot(id, spot, is_pinned: true)
    }

    release()
  }

  fn pick(spot: Spot) {
    if load.pot_at(spot) is some(id) {
      hold(id)
    } else if @held is none {
      on.edit(:new(spot))
    } else if @held_id is some(id) and move_pot(id, spot, is_pinned: true) {
      release()
    }
  }

  <div
    class="workspace"
    on.keydown.escape={release()}
    on.touchmove={if @drag.is_lifted { event.prevent_default() }}
  >
    <KilnView
      kiln={load.kiln}
      selected={if @drag.is_lifted { @aimed_at } else { @held?.spot }}
      describe={spot => "{occupant(load, spot)}. {@verdicts[spot].label}"}
      on.pick={pick(value)}
    >
      view content(spot) {
        <Ground
          reading={@readings[spot]}
          is_too_low={@held is some(pot) and not load.kiln.fits(pot.height, spot)}
        />
        if load.pot_at(spot) is some(id) {
          <StandingPot pot={load.pots[id]} on.pointerdown={press(id, event)}/>
        }
        <Caution verdict={@verdicts[spot]}/>
      }
    </KilnView>
    <aside class="card stack panel" aria-label="Pots to load">
      <div class="stack panel-top">
        if @held_id is some(id) and @held is some(pot) {
          <HeldPot id={id} pot={pot} on.edit={on.edit(:existing(id))} on.release={release()}/>
        } else {
          <LoadFigures load={load} verdicts={@verdicts}/>
        }
      </div>
      <PotList
        load={load}
        verdicts={@verdicts}
        held={@held_id}
        on.hold={hold(value)}
        on.press={press(value.0, value.1)}
      />
    </aside>
    if @drag.is_lifted and @held is some(pot) {
      <div class="carried" style.left="{@drag.pointer.x}px" style.top="{@drag.pointer.y}px">
        <PotFigure pot={pot}/>
      </div>
    }
  </div>
}

// The map shows faintly under the pots.
view Ground(reading: Reading?, is_too_low: Bool) {
  if reading is some(known) {
    <Disc
      color={glaze.blend(known)}
      class="faint"
      class.too-low={is_too_low}
      data-verdict={verdict_of(known)}
    >
      ""
    </Disc>
  } else {
    <UnknownDisc class.too-low={is_too_low}/>
  }
}

fn occupant(load: Load, spot: Spot) -> Text {
  load.pot_at(spot).map(id => load.pots[id].name) else "Empty"
}
