// The proof that `arrange` keeps `recommend`'s promises. Each pot gets its due at its own turn, and
// later turns can't take that away. `first` is always the load as it was before recommending.
part of planner

// The shelves and the pots are as they were, and so is each place that was chosen by hand.
spec fn is_rearranged(first: Load, load: Load) -> Bool {
  load.kiln == first.kiln
    and (every id: PotId { load.pots.has(id) == first.pots.has(id) })
    and (every id, pot in first.pots {
      identical(load.pots[id], Pot { ..pot, spot: load.pots[id].spot })
        and (if is_by_hand(pot) { load.pots[id].spot == pot.spot })
    })
}

// These are `recommend`'s claims about one pot's place, as they read for a list of prospects.
spec fn has_its_due(first: Load, load: Load, id: PotId, prospects: [Prospect]) -> Bool {
  load.pots.has(id) and every other in prospects {
    if could_have(first, load, id, other.spot) {
      any own in prospects {
        load.pots[id].spot == own.spot and is_as_good(first, load, id, own, other)
      }
    }
  }
}

// The pot has no reason to want the other spot in place of its own.
spec fn is_as_good(first: Load, load: Load, id: PotId, own: Prospect, other: Prospect) -> Bool {
  pot = load.pots.get(id) else return false
  match pot.role {
    :valuable => is_as_safe(own, other)
    :test => is_left_for_taller(first, other.spot, own.spot)
      or is_less_known(own, other, has_test_near(load, id, other.spot))
    :everyday => true
  }
}

spec fn is_as_safe(own: Prospect, other: Prospect) -> Bool {
  (other.verdict != :proven or own.verdict == :proven)
    and (other.verdict != :promising or own.verdict != :slipping)
}

spec fn is_less_known(own: Prospect, other: Prospect, is_other_tested: Bool) -> Bool {
  own.verdict == :unknown
    or (other.verdict != :unknown and (own.weight <= other.weight or is_other_tested))
}

spec fn is_open(load: Load, height: Centimeters, spot: Spot) -> Bool {
  load.kiln.fits(height, spot) and (every _, other in load.pots { other.spot != spot })
}

// The pick is an open spot if there is one. A test may pass over a less known spot, for the sake of
// a waiting pot that wouldn't fit the one that it picks.
spec fn is_good_pick(load: Load, id: PotId, pick: Prospect?, prospects: [Prospect]) -> Bool {
  pot = load.pots.get(id) else return false
  own = pick else return every it in prospects { not is_open(load, pot.height, it.spot) }
  prospects.has(own) and is_open(load, pot.height, own.spot) and every other in prospects {
    if is_open(load, pot.height, other.spot) {
      (pot.role != :valuable or is_as_safe(own, other))
        and (pot.role != :test
          or is_less_known(own, other, has_test_near(load, none, other.spot))
          or any _, it in load.pots {
            it.spot is none and fits_only(load.kiln, it.height, other.spot, own.spot)
          })
    }
  }
}

// No pot is in the queue twice, and each may go ahead of all that are behind it.
spec fn is_in_turn(load: Load, queue: [PotId]) -> Bool {
  (every id in queue { load.pots.has(id) }) and every j in 0..queue.size {
    every i in 0..j {
      queue[i] != queue[j] and may_go_ahead(load.pots[queue[i]], load.pots[queue[j]])
    }
  }
}

// The first `done` pots of the queue have their due, and the rest are still on the bench.
spec fn is_partway(
  first: Load,
  load: Load,
  queue: [PotId],
  done: Int,
  prospects: [Prospect],
) -> Bool {
  0 <= done <= queue.size
    and is_rearranged(first, load)
    and is_in_turn(first, queue)
    and (every id, pot in first.pots { queue.has(id) == not is_by_hand(pot) })
    and (every i in 0..done { has_its_due(first, load, queue[i], prospects) })
    and (every i in done..queue.size { load.pots[queue[i]].spot is none })
}

// One waiting pot goes to the spot that was picked for it, if any, and no other pot moves.
spec fn is_turn(before: Load, after: Load, id: PotId, pick: Prospect?) -> Bool {
  before.pots.has(id)
    and before.pots[id].spot is none
    and after.kiln == before.kiln
    and (every other_id: PotId { after.pots.has(other_id) == before.pots.has(other_id) })
    and identical(after.pots[id], Pot { ..before.pots[id], spot: pick?.spot })
    and (every other_id, other in before.pots {
      other_id == id or identical(after.pots[other_id], other)
    })
}

proof fn turn_is_fair(
  first: Load,
  before: Load,
  after: Load,
  queue: [PotId],
  done: Int,
  pick: Prospect?,
  prospects: [Prospect],
) {
  require is_partway(first, before, queue, done, prospects), done < queue.size
  require is_good_pick(before, queue[done], pick, prospects),
    is_turn(before, after, queue[done], pick)
  claim is_partway(first, after, queue, done + 1, prospects)

  id = queue[done]
  prove every other_id, other in before.pots {
    if other.spot is not none {
      is_by_hand(first.pots[other_id]) or may_go_ahead(other, before.pots[id])
    }
  }

  prove every other_id, other in before.pots {
    if other.spot is none
        and other.role != :everyday
        and other.height > before.pots[id].height
        and before.pots[id].role == :test {
      has_its_due(first, before, other_id, prospects)
    }
  }

  gets_its_due(first, before, after, id, pick, prospects)
  prove every i in 0..done { has_its_due(first, after, queue[i], prospects) } by {
    keeps_its_due(first, before, after, queue[i], id, pick, prospects)
  }
}

// Every pot in the kiln was placed by hand or may go ahead of this one, so the spots that it could
// have are the open ones that it picked from.
proof fn gets_its_due(
  first: Load,
  before: Load,
  after: Load,
  id: PotId,
  pick: Prospect?,
  prospects: [Prospect],
) {
  require is_rearranged(first, before), is_turn(before, after, id, pick)
  require is_good_pick(before, id, pick, prospects)

  spec pot = before.pots[id]

  require every other_id, other in before.pots {
    if other.spot is not none { is_by_hand(first.pots[other_id]) or may_go_ahead(other, pot) }
  }

  require every other_id, other in before.pots {
    if pot.role == :test
        and other.spot is none
        and other.role != :everyday
        and other.height > pot.height {
      has_its_due(first, before, other_id, prospects)
    }
  }

  claim has_its_due(first, after, id, prospects)

  prove every spot: Spot {
    if could_have(first, after, id, spot) { is_open(before, pot.height, spot) }
  }

  prove every spot: Spot {
    if has_test_near(before, none, spot) { has_test_near(after, id, spot) }
  }

  // A taller pot that a test makes way for is everyday ware, since any other would have had the
  // spot.
  prove every it in prospects {
    every _, other in before.pots {
      if pot.role == :test
          and other.spot is none
          and other.height > pot.height
          and is_open(before, other.height, it.spot) {
        other.role == :everyday
      }
    }
  }
}

proof fn keeps_its_due(
  first: Load,
  before: Load,
  after: Load,
  id: PotId,
  later: PotId,
  pick: Prospect?,
  prospects: [Prospect],
) {
  require has_its_due(first, before, id, prospects),
    is_turn(before, after, later, pick),
    later != id
  claim has_its_due(first, after, id, prospects)

  // A later pot can only take away spots that this one could have, and bring a test nearer to them.
  prove every spot: Spot {
    if could_have(first, after, id, spot) { could_have(first, before, id, spot) }
  }

  prove every spot: Spot {
    if has_test_near(before, id, spot) { has_test_near(after, id, spot) }
  }
}
