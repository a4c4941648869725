// A load is a set of pots and where they stand. Both the next load and every past firing are one,
// so the rules of placing hold for all of them.
import json { Json }
import ./kiln { Centimeters, Kiln, Spot }
import ./pots { Pot }

pub type PotId = Int

pub type Refusal = no_such_spot | too_low(headroom: Centimeters) | taken | no_such_pot

pub type Load {
  pub readonly kiln: Kiln,
  pub readonly pots: Map<PotId, Pot> = Map(),
  next_id: PotId = 1,
}
  // No pot is on a shelf too low for it.
  claim every _, pot in @pots {
    if pot.spot is some(spot) {
      @kiln.has(spot) and pot.height <= @kiln.headrooms[spot.shelf]
    }
  }
  // No spot has two pots.
  // allow(slow-guard): a load is one kiln full of pots, which is a few hundred at most.
  claim every id, pot in @pots {
    every other_id, other in @pots { id == other_id or pot.spot is none or pot.spot != other.spot }
  }
  claim every id, _ in @pots { id < @next_id }

pub Load is Json

pub fn Load.new(kiln: Kiln) -> Load { Load { kiln } }

pub fn Load.pot_at(self, spot: Spot) -> PotId? {
  claim (result is none) == (every _, pot in @pots { pot.spot != spot })
  claim if result is some(id) { @pots.has(id) and @pots[id].spot == spot }

  for id, pot in @pots {
    if pot.spot == spot { return id }
  }

  none
}

pub fn Load.placed_count(self) -> Int { @pots.count((_, pot) => pot.spot is not none) }

// Finds the next pot that isn't logged yet, going round the kiln from a spot and stopping short of
// it.
pub fn Load.next_unlogged(self, from: Spot?) -> Spot? {
  spots = @kiln.spots()
  in_turn = match spots.find_where(spot => from == spot) {
    some(at) => spots[at + 1..] + spots[..at]
    none => spots
  }

  in_turn.first_where(spot => @pot_at(spot) is some(id) and not @pots[id].is_logged())
}

// Says why a pot of this height can't stand in a spot. A pot is never in its own way.
pub fn Load.obstacle(self, id: PotId?, height: Centimeters, spot: Spot) -> Refusal? {
  spec is_free = every other_id, other in @pots { other.spot != spot or id == other_id }
  claim (result is none) == (@kiln.fits(height, spot) and is_free)

  if not @kiln.has(spot) { return :no_such_spot }
  if not @kiln.fits(height, spot) { return :too_low(@kiln.headrooms[spot.shelf]) }
  if @pot_at(spot) is some(holder) and id != holder { return :taken }
  none
}

spec fn Load.allows(self, id: PotId?, pot: Pot) -> Bool {
  if pot.spot is some(spot) { @obstacle(id, pot.height, spot) is none } else { true }
}

// `after` has the same shelves and pots as `before`, in the same order, and then one with this id.
pub spec fn has_one_more(after: Load, before: Load, id: PotId) -> Bool {
  after.kiln == before.kiln
    and not before.pots.has(id)
    and after.pots.has(id)
    and after.pots.size == before.pots.size + 1
    and identical(after.pots.entry_list()[..before.pots.size], before.pots.entry_list())
}

pub fn Load.add(edit self, pot: Pot) -> ignorable PotId {
  claim succeeds == (old self).allows(none, pot)
  claim if fails { identical(self, old self) }
  claim if succeeds {
    not (old @pots).has(result) and identical(@pots[result], pot)
  }

  claim every id, other in old @pots { @pots.has(id) and identical(@pots[id], other) }
  claim @kiln == old @kiln

  if pot.spot is some(spot) and @obstacle(none, pot.height, spot) is some(refusal) { fail refusal }
  @pots[@next_id] = pot
  @next_id += 1
  @next_id - 1
}

pub fn Load.update(edit self, id: PotId, pot: Pot) {
  claim succeeds == ((old @pots).has(id) and (old self).allows(id, pot))
  claim if fails { identical(self, old self) } else { identical(@pots[id], pot) }
  claim every other_id, other in old @pots { other_id == id or identical(@pots[other_id], other) }
  claim @kiln == old @kiln

  if not @pots.has(id) { fail Refusal.no_such_pot }
  if pot.spot is some(spot) and @obstacle(id, pot.height, spot) is some(refusal) { fail refusal }
  @pots[id] = pot
}

// Moving a pot to none takes it out of the kiln, to wait on the bench.
pub fn Load.move(edit self, id: PotId, spot: Spot?, is_pinned: Bool = false) {
  claim succeeds
    == ((old @pots).get(id) is some(pot) and (old self).allows(id, Pot { ..pot, spot }))
  claim if fails { identical(self, old self) }
  claim if succeeds {
    identical(@pots[id], Pot { ..(old @pots)[id], spot, is_pinned })
  }

  claim every other_id, other in old @pots { other_id == id or identical(@pots[other_id], other) }

  pot = @pots.get(id) else fail Refusal.no_such_pot
  @update(id, Pot { ..pot, spot, is_pinned })
}

pub fn Load.remove(edit self, id: PotId) {
  claim not @pots.has(id)
  claim every other_id, other in old @pots { other_id == id or identical(@pots[other_id], other) }

  @pots.retain((other_id, _) => other_id != id)
}

// The two loads differ in nothing but their pots.
pub spec fn has_same_frame(a: Load, b: Load) -> Bool { a.kiln == b.kiln and a.next_id == b.next_id }

pub fn Load.filter(self, keeps: fn(Pot) -> Bool) -> Load {
  claim has_same_frame(result, self)
  claim identical(result.pots.entry_list(), @pots.entry_list().filter(it => keeps(it.value)))

  var kept = copy self
  kept.pots.retain((_, pot) => keeps(pot))
  kept
}

pub fn Load.take_out_unpinned(edit self) {
  claim @kiln == old @kiln and (every id: PotId { @pots.has(id) == (old @pots).has(id) })
  claim every id, pot in old @pots {
    identical(@pots[id], Pot { ..pot, spot: if pot.is_pinned { pot.spot } else { none } })
  }

  for _, edit pot in @pots {
    if not pot.is_pinned { pot.spot = none }
  }
}

pub fn is_displaced(pot: Pot, kiln: Kiln) -> Bool {
  claim result
    == (pot.spot is some(at) and (not kiln.has(at) or pot.height > kiln.headrooms[at.shelf]))

  pot.spot is some(spot) and not kiln.fits(pot.height, spot)
}

// Changes the shelves. A pot that no longer fits where it stands goes back to the bench.
pub fn Load.restack(edit self, kiln: Kiln) {
  claim @kiln == kiln
  claim every id, pot in old @pots {
    @pots.has(id) and @pots[id].spot == (if is_displaced(pot, kiln) { none } else { pot.spot })
  }

  claim every id, pot in old @pots {
    identical(@pots[id], Pot {
      ..pot,
      spot: @pots[id].spot,
      is_pinned: pot.is_pinned and not is_displaced(pot, kiln),
    })
  }

  for _, edit pot in @pots {
    if is_displaced(pot, kiln) { (pot.spot, pot.is_pinned) = (none, false) }
  }

  @kiln = kiln
}

// The pots that had a spot are in `placed`, and the others in `bench`. Each is just as it was, with
// its spot, its batch and its faults, and neither load has any other pot or other shelves.
pub spec fn is_split(whole: Load, placed: Load, bench: Load) -> Bool {
  placed.kiln == whole.kiln
    and bench.kiln == whole.kiln
    and (every id, pot in whole.pots {
      placed.pots.has(id) == (pot.spot is not none) and bench.pots.has(id) == (pot.spot is none)
    })
    and (every id, pot in placed.pots { whole.pots.has(id) and identical(pot, whole.pots[id]) })
    and (every id, pot in bench.pots { whole.pots.has(id) and identical(pot, whole.pots[id]) })
}

// Takes out the pots that have a spot, as a load of their own, and leaves those on the bench.
pub fn Load.take_placed(edit self) -> Load {
  claim is_split(old self, result, self)

  var placed = copy self
  placed.pots.retain((_, pot) => pot.spot is not none)
  @pots.retain((_, pot) => pot.spot is none)
  placed
}
