// The panel in which one fired pot's color and faults are logged.
import widgets/toasts
import ./book { FiringId }
import ./kiln { Spot }
import ./loads { Load, PotId, Refusal }
import ./pot_dialog { remove_pot }
import ./pots { Fault, Origin, Pot, Shade }
import ./set_aside { Mark }
import ./set_aside_button { SetAsideButton }
import ./studio
import ./swatches { Swatch }
import ./words

fn change_pot(firing: FiringId, id: PotId, make_change: pure fn(edit Pot)) {
  studio.change_load(:fired(firing), load => {
    var pot = copy (load.pots.get(id) else fail Refusal.no_such_pot)
    make_change(edit pot)
    load.update(id, pot)
  }) catch refusal {
    toasts.show(words.explain(refusal), kind: :warning)
  }
}

pub fn set_shade(firing: FiringId, id: PotId, shade: Shade?) {
  change_pot(firing, id, pot => pot.shade = shade)
}

fn set_fault(firing: FiringId, id: PotId, fault: Fault, origin: Origin?) {
  change_pot(firing, id, pot => pot.set_fault(fault, origin))
}

fn move_to(firing: FiringId, id: PotId, spot: Spot) {
  change_pot(firing, id, pot => pot.spot = spot)
}

fn fire_again(firing: FiringId, id: PotId) {
  _ = studio.change(book => book.fire_again(firing, id)) catch refusal {
    toasts.show(words.explain(refusal), kind: :warning)
    return
  }

  toasts.show("The pot is on the bench for the next load.")
}

const answers: List<(Origin?, Text)> = [(none, "No"), (:firing, "In firing"), (:before, "Before")]

pub view PotLog(
  firing: FiringId,
  load: Load,
  id: PotId,
  pot: Pot,
  marks: [Mark],
  on.move: Spot,
  on.next,
  on.edit,
  on.close,
) {
  live open_spots = load.kiln.spots().filter(spot => load.obstacle(id, pot.height, spot) is none)

  fn move(name: Str) {
    spot = copy (@open_spots.first_where(it => it.name() == name) else return)
    move_to(firing, id, spot)
    on.move(spot)
  }

  <div class="row">
    <h2>{pot.name}</h2>
    <button class="ghost small end" on.click={on.close()}>"Close"</button>
  </div>
  <div class="row">
    <select aria-label="Spot" value={pot.spot?.name() else ""} on.change={move(value)}>
      for spot in @open_spots key spot { <option value={spot.name()}>{spot.name()}</option> }
    </select>
    <button on.click={fire_again(firing, id)}>"Fire again"</button>
    <button
      class="primary end"
      data-tip="Go to a pot that isn't logged"
      data-tip-keys="N"
      on.click={on.next()}
    >
      "Next pot"
    </button>
  </div>
  <div class="shades" role="group" aria-label="Color">
    for shade in Shade.all {
      <button
        class="plain choice"
        aria-pressed={pot.shade == shade}
        data-tip={shade.meaning}
        data-tip-keys="{Int(shade) + 1}"
        on.click={set_shade(firing, id, if pot.shade == shade { none } else { shade })}
      >
        <Swatch shade={shade}/>{shade.label}
      </button>
    }
  </div>
  <div class="fault-rows">
    for fault in Fault.all {
      <span>{fault.label}</span>
      <div class="segmented" role="group" aria-label={fault.label}>
        for (origin, answer) in answers key answer {
          <button
            class="small"
            aria-label="{fault.label}: {answer}"
            aria-pressed={pot.faults.get(fault) == origin}
            data-origin={origin}
            on.click={set_fault(firing, id, fault, origin)}
          >
            {answer}
          </button>
        }
      </div>
    }
  </div>
  <small class="muted">
    "A fault that was there before the firing never counts against the spot."
  </small>
  if not marks.is_empty() {
    <p class="alert warning" role="status">"Set aside. {words.reasons(marks)}"</p>
  }
  <div class="row">
    <button class="ghost small" on.click={on.edit()}>"Edit"</button>
    <SetAsideButton class="ghost small" target={:pot(firing, id)} name="this pot"/>
    <button class="ghost small" on.click={remove_pot(:fired(firing), id)}>"Remove"</button>
    <span class="muted end">"{pot.height} cm, {words.batch_name(pot.batch)}"</span>
  </div>
}
