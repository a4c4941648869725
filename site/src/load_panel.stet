// The panel beside the next load, which lists its pots and says how well they're placed.
import icons { Icon }
import widgets/toasts
import ./evidence { Verdict }
import ./kiln { Kiln, Spot }
import ./loads { Load, PotId }
import ./pot_dialog { remove_pot }
import ./pot_figure { PotFigure }
import ./pots { Pot, Role }
import ./spot_panel { VerdictBadge }
import ./studio
import ./words

// Returns false, and says why, if the pot can't stand there.
pub fn move_pot(id: PotId, spot: Spot?, is_pinned: Bool = false) -> ignorable Bool {
  studio.change_load(:next, load => load.move(id, spot, is_pinned: is_pinned)) catch refusal {
    toasts.show(words.explain(refusal), kind: :warning)
    return false
  }

  true
}

// Counts the pots of a role that stand on the kinds of spot that they're meant for, as in "3/4".
fn share_on(wanted: [Verdict], role: Role, load: Load, verdicts: Map<Spot, Verdict>) -> Text {
  pots = load.pots.values().filter(pot => pot.role == role)
  "{pots.count(pot => pot.spot is some(spot) and wanted.has(verdicts[spot]))}/{pots.size}"
}

pub view LoadFigures(load: Load, verdicts: Map<Spot, Verdict>) {
  <dl class="figures">
    <div><dt>"In the kiln"</dt><dd>"{load.placed_count()}/{load.pots.size}"</dd></div>
    <div>
      <dt>"Valuable on proven"</dt><dd>{share_on([:proven], :valuable, load, verdicts)}</dd>
    </div>
    <div><dt>"Tests in gaps"</dt><dd>{share_on([:unknown, :thin], :test, load, verdicts)}</dd></div>
  </dl>
  <p class="muted">
    "To place a pot yourself, drag it, or choose it and then a spot. Recommendations then leave it there."
  </p>
}

pub view HeldPot(id: PotId, pot: Pot, on.edit, on.release) {
  fn move_unpinned(spot: Spot?) {
    move_pot(id, spot)
    on.release()
  }

  fn remove() {
    remove_pot(:next, id)
    on.release()
  }

  <div class="row">
    <h2>{pot.name}</h2>
    <button class="ghost small end" on.click={on.release()}>"Close"</button>
  </div>
  <p class="muted">"Choose an empty spot with {pot.height} cm of room."</p>
  <div class="row">
    <button class="small" on.click={on.edit()}>"Edit"</button>
    if pot.spot is not none {
      <button class="small" on.click={move_unpinned(none)}>"Take out"</button>
    }
    if pot.is_pinned {
      <button class="small" on.click={move_unpinned(pot.spot)}>"Unpin"</button>
    }
    <button class="small" on.click={remove()}>"Remove"</button>
  </div>
}

pub view PotList(
  load: Load,
  verdicts: Map<Spot, Verdict>,
  held: PotId?,
  on.hold: PotId,
  on.press: (PotId, PointerEvent),
) {
  <div class="load-list">
    if load.pots.is_empty() {
      <p class="empty">"Nothing is waiting. Add the pots that you've glazed."</p>
    }
    for role in [Role.valuable, :test, :everyday] if load.pots.any((_, pot) => pot.role == role) {
      <h3>{role.label}</h3>
      <ul class="pot-list">
        for id, pot in load.pots if pot.role == role key id {
          <li>
            <button
              class="plain pot-row"
              aria-pressed={held == id}
              on.click={on.hold(id)}
              on.pointerdown={on.press((id, event))}
            >
              <PotFigure pot={pot}/>
              <span class="pot-name">
                {pot.name}
                <small>{whereabouts(pot, load.kiln)}</small>
                if studio.book.batches_set_aside.get(pot.batch) is some(reason) {
                  <small class="batch-warning">
                    <Icon name={icons.triangle_alert}/>" Batch {pot.batch} is set aside: {reason}"
                  </small>
                }
              </span>
              if pot.is_pinned {
                <span role="img" aria-label="Placed by hand"><Icon name={icons.pin}/></span>
              }
              if pot.spot is some(spot) { <VerdictBadge verdict={verdicts[spot]}/> }
            </button>
          </li>
        }
      </ul>
    }
  </div>
}

fn whereabouts(pot: Pot, kiln: Kiln) -> Text {
  is_too_tall = kiln.headrooms.all(headroom => pot.height > headroom)
  place: Text =
    pot.spot?.name() else (if is_too_tall { "too tall for every shelf" } else { "on the bench" })
  flaws = words.fault_names(pot, :before)
  "{pot.height} cm, {place}" + (if flaws.is_empty() { "" } else { " (has {flaws})" })
}
