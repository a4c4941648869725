// The lemmas that planner.stet's proofs use.
part of planner

// The spot was open as the pot's round began, and none of that round that's as tall has taken it.
spec fn was_left_for(start: Load, load: Load, id: PotId, spot: Spot) -> Bool {
  pot = start.pots.get(id) else return false
  is_open(start, pot.height, spot)
    and (every other_id, other in load.pots {
      other.spot != spot or other_id == id or other.role != pot.role or other.height < pot.height
    })
}

spec fn had_its_pick(start: Load, load: Load, id: PotId, prospects: [Prospect]) -> Bool {
  load.pots.has(id) and every it in prospects {
    if was_left_for(start, load, id, it.spot) { is_content(load.pots[id], it, prospects) }
  }
}

spec fn is_earlier(role: Role, than: Role) -> Bool {
  role != than and (role == :valuable or than == :everyday)
}

spec fn has_same_pots(before: Load, after: Load) -> Bool {
  after.kiln == before.kiln
    and (every id: PotId { after.pots.has(id) == before.pots.has(id) })
    and (every id, pot in before.pots {
      identical(after.pots[id], Pot { ..pot, spot: after.pots[id].spot })
    })
}

// A round goes from `start` to `end`. If each of its pots had its pick then, it still has in
// `last`.
proof fn round_stands(
  role: Role,
  first: Load,
  start: Load,
  end: Load,
  last: Load,
  prospects: [Prospect],
) {
  require has_same_pots(first, start), has_same_pots(first, end), has_same_pots(first, last)
  require every id, pot in first.pots {
    (start.pots[id].spot is none or start.pots[id].spot == last.pots[id].spot)
      and (start.pots[id].spot is none or is_by_hand(pot) or is_earlier(pot.role, role))
      and (pot.role != role or end.pots[id].spot == last.pots[id].spot)
      and (not is_by_hand(pot) or start.pots[id].spot is not none)
  }

  require every id, pot in start.pots {
    if pot.spot is none and pot.role == role { had_its_pick(start, end, id, prospects) }
  }

  claim every id, pot in last.pots {
    every it in prospects {
      if pot.role == role and could_have(first, last, id, it.spot) {
        is_content(pot, it, prospects)
      }
    }
  }

  prove every id, pot in last.pots {
    every spot: Spot {
      if pot.role == role and could_have(first, last, id, spot) {
        was_left_for(start, end, id, spot)
      }
    }
  }
}

spec fn is_tested(load: Load, spot: Spot) -> Bool {
  any _, pot in load.pots {
    pot.role == :test and pot.spot is some(stands) and is_near(stands, spot)
  }
}

spec fn has_taller_waiting(load: Load, passed: Spot, taken: Spot) -> Bool {
  any _, pot in load.pots {
    pot.spot is none and fits_only(load.kiln, pot.height, passed, taken)
  }
}

spec fn has_taller_ware(start: Load, passed: Spot, taken: Spot) -> Bool {
  any _, pot in start.pots {
    pot.spot is none and pot.role != :test and fits_only(start.kiln, pot.height, passed, taken)
  }
}

spec fn tests_a_gap(start: Load, load: Load, id: PotId, prospects: [Prospect]) -> Bool {
  opaque
  load.pots.has(id) and every it in prospects {
    if was_left_for(start, load, id, it.spot) {
      load.pots[id].spot is some(own)
        and (has_taller_ware(start, it.spot, own) or teaches_as_much(load, id, own, it, prospects))
    }
  }
}

// Placing other pots takes nothing from a test that has had its turn.
proof fn stays_in_its_gap(
  role: Role,
  start: Load,
  before: Load,
  after: Load,
  id: PotId,
  prospects: [Prospect],
) {
  require tests_a_gap(start, before, id, prospects), has_only_placed(role, before, after)
  require before.pots.has(id), after.pots[id].spot == before.pots[id].spot
  claim tests_a_gap(start, after, id, prospects)

  prove every spot: Spot {
    if was_left_for(start, after, id, spot) { was_left_for(start, before, id, spot) }
  }
}

// A test's turn takes the load from `before` to `after`.
proof fn goes_in_a_gap(
  start: Load,
  before: Load,
  after: Load,
  id: PotId,
  best: Prospect?,
  prospects: [Prospect],
) {
  require has_only_placed(:test, start, before), has_only_placed(:test, before, after)
  require start.pots.has(id), start.pots[id].role == :test, before.pots[id].spot is none

  spec height = start.pots[id].height

  require every other_id, other in before.pots {
    other.spot == start.pots[other_id].spot or (other.role == :test and other.height >= height)
  }

  require every _, other in before.pots {
    if other.role == :test and other.spot is none and other.height > height {
      is_settled(before, other, prospects)
    }
  }

  require every it in prospects {
    if is_open(before, height, it.spot) {
      best is some(own)
        and prospects.has(own)
        and after.pots[id].spot == own.spot
        and (has_taller_waiting(before, it.spot, own.spot)
          or is_less_known(own, it, is_tested(before, it.spot)))
    }
  }

  claim tests_a_gap(start, after, id, prospects)

  unfold tests_a_gap(start, after, id, prospects)
  prove every spot: Spot {
    if was_left_for(start, after, id, spot) { is_open(before, height, spot) }
  }

  prove every spot: Spot {
    if is_tested(before, spot) { has_test_near(after, id, spot) }
  }

  prove every it in prospects {
    if is_open(before, height, it.spot)
        and best is some(own)
        and has_taller_waiting(before, it.spot, own.spot) {
      has_taller_ware(start, it.spot, own.spot)
    }
  }
}

// The taller pot that a test made way for is everyday ware, since no valuable piece was left
// waiting for an open spot.
proof fn gaps_stand(first: Load, start: Load, end: Load, last: Load, prospects: [Prospect]) {
  require has_same_pots(first, start), has_same_pots(first, last)
  require has_only_placed(:test, start, end), has_only_placed(:everyday, end, last)
  require every id, pot in first.pots {
    (start.pots[id].spot is none or is_by_hand(pot) or pot.role == :valuable)
      and (not is_by_hand(pot) or start.pots[id].spot is not none)
  }

  require every _, pot in start.pots {
    if pot.spot is none and pot.role == :valuable { is_settled(start, pot, prospects) }
  }

  require every id, pot in start.pots {
    if pot.spot is none and pot.role == :test { tests_a_gap(start, end, id, prospects) }
  }

  claim every id, pot in last.pots {
    every it in prospects {
      if pot.role == :test and could_have(first, last, id, it.spot) and pot.spot is some(own) {
        is_left_for_taller(first, it.spot, own) or teaches_as_much(last, id, own, it, prospects)
      }
    }
  }

  prove every id, pot in start.pots {
    if pot.spot is none and pot.role == :test { tests_a_gap(start, last, id, prospects) }
  } by {
    stays_in_its_gap(:everyday, start, end, last, id, prospects)
  }

  prove every id, pot in last.pots {
    every spot: Spot {
      if pot.role == :test and could_have(first, last, id, spot) {
        start.pots[id].spot is none and was_left_for(start, last, id, spot)
      }
    }
  }

  prove every it in prospects {
    every own: Spot {
      if (every _, other in start.pots { other.spot != it.spot })
          and has_taller_ware(start, it.spot, own) {
        is_left_for_taller(first, it.spot, own)
      }
    }
  }
}
