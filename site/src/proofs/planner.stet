// The lemmas that planner.stet's proofs use.
part of planner

// The spot was open as the pot's round began, and none of that round that's as tall has taken it.
spec fn was_left_for(start: Load, load: Load, id: PotId, spot: Spot) -> Bool {
  pot = start.pots.get(id) else return false
  is_open(start, pot.height, spot)
    and (every other_id, other in load.pots {
      other.spot != spot or other_id == id or other.role != pot.role or other.height < pot.height
    })
}

spec fn had_its_pick(start: Load, load: Load, id: PotId, prospects: [Prospect]) -> Bool {
  load.pots.has(id) and every it in prospects {
    if was_left_for(start, load, id, it.spot) { is_content(load.pots[id], it, prospects) }
  }
}

spec fn is_earlier(role: Role, than: Role) -> Bool {
  role != than and (role == :valuable or than == :everyday)
}

spec fn has_same_pots(before: Load, after: Load) -> Bool {
  after.kiln == before.kiln
    and (every id: PotId { after.pots.has(id) == before.pots.has(id) })
    and (every id, pot in before.pots {
      identical(after.pots[id], Pot { ..pot, spot: after.pots[id].spot })
    })
}

// A round goes from `start` to `end`. If each of its pots had its pick then, it still has in
// `last`.
proof fn round_stands(
  role: Role,
  first: Load,
  start: Load,
  end: Load,
  last: Load,
  prospects: [Prospect],
) {
  require has_same_pots(first, start), has_same_pots(first, end), has_same_pots(first, last)
  require every id, pot in first.pots {
    (start.pots[id].spot is none or start.pots[id].spot == last.pots[id].spot)
      and (start.pots[id].spot is none or is_by_hand(pot) or is_earlier(pot.role, role))
      and (pot.role != role or end.pots[id].spot == last.pots[id].spot)
      and (not is_by_hand(pot) or start.pots[id].spot is not none)
  }

  require every id, pot in start.pots {
    if pot.spot is none and pot.role == role { had_its_pick(start, end, id, prospects) }
  }

  claim every id, pot in last.pots {
    every it in prospects {
      if pot.role == role and could_have(first, last, id, it.spot) {
        is_content(pot, it, prospects)
      }
    }
  }

  prove every id, pot in last.pots {
    every spot: Spot {
      if pot.role == role and could_have(first, last, id, spot) {
        was_left_for(start, end, id, spot)
      }
    }
  }
}
