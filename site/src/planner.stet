// Recommends a place for each pot of the next load.
import ./book { Book }
import ./crowding { crowding_by_shelf }
import ./evidence { nearness }
import ./kiln { Centimeters, Kiln, Spot }
import ./loads { Load, PotId }
import ./marks { counted }
import ./pots { Pot, Role }
import ./prospects { Prospect, prospects_of }
import ./standards {
  is_near, is_promising_now, is_proven_now, is_slipping_now, is_unknown_now, weight_now,
}

part proofs/planner

// Recommends places for the book's next load, by what the book itself knows of each spot.
pub fn recommend(edit book: Book) {
  spec before = old book.next_load
  spec known = counted(old book)

  // Nothing changes but where the pots of the next load stand, and none that was placed by hand
  // moves.
  claim identical(book, Book { ..old book, next_load: book.next_load })
  claim book.next_load.kiln == before.kiln
  claim every id: PotId { book.next_load.pots.has(id) == before.pots.has(id) }
  claim every id, pot in book.next_load.pots {
    identical(pot, Pot { ..before.pots[id], spot: pot.spot })
      and (if is_by_hand(before.pots[id]) { pot.spot == before.pots[id].spot })
  }

  // No pot waits on the bench while it could have a spot.
  claim every id, pot in book.next_load.pots {
    every spot: Spot {
      if could_have(before, book.next_load, id, spot) { pot.spot is not none }
    }
  }

  // A valuable piece that could have a proven spot has one.
  claim every id, pot in book.next_load.pots {
    every spot: Spot {
      if pot.role == :valuable
          and could_have(before, book.next_load, id, spot)
          and is_proven_now(known, spot) {
        pot.spot is some(own) and is_proven_now(known, own)
      }
    }
  }

  // A valuable piece that could have a promising spot isn't on a slipping one.
  claim every id, pot in book.next_load.pots {
    every spot: Spot {
      if pot.role == :valuable
          and could_have(before, book.next_load, id, spot)
          and is_promising_now(known, spot) {
        pot.spot is some(own) and not is_slipping_now(known, own)
      }
    }
  }

  // A test that could have an unknown spot has one. Nor could it have a less known spot than its
  // own, unless another test is by that one. Either may be passed over for a taller pot's sake.
  claim every id, pot in book.next_load.pots {
    every spot: Spot {
      if pot.role == :test
          and could_have(before, book.next_load, id, spot)
          and pot.spot is some(own)
          and not is_left_for_taller(before, spot, own) {
        (is_unknown_now(known, own) or not is_unknown_now(known, spot))
          and (is_unknown_now(known, own)
            or weight_now(known, own) <= weight_now(known, spot)
            or has_test_near(book.next_load, id, spot))
      }
    }
  }

  // The harm: a valuable piece never loses its place to lesser ware, or its proven spot to a
  // shorter piece, unless someone put that there by hand.
  claim every _, piece in book.next_load.pots {
    every _, rival in book.next_load.pots {
      if piece.role == :valuable
          and not piece.is_pinned
          and not rival.is_pinned
          and (rival.role != :valuable or rival.height < piece.height)
          and rival.spot is some(taken)
          and before.kiln.fits(piece.height, taken) {
        piece.spot is some(own) and (is_proven_now(known, own) or not is_proven_now(known, taken))
      }
    }
  }

  prospects = prospects_of(book)
  arrange(edit book.next_load, prospects)
}

spec fn is_by_hand(pot: Pot) -> Bool { pot.is_pinned and pot.spot is not none }

// Valuable pieces go ahead of tests, and tests ahead of everyday ware. Within a role, a pot doesn't
// give way to a shorter one.
spec fn may_go_ahead(pot: Pot, of: Pot) -> Bool {
  if pot.role == of.role {
    pot.height >= of.height
  } else {
    pot.role == :valuable or of.role == :everyday
  }
}

// A pot could have any spot that it fits, unless another was placed there by hand, or may go ahead
// of it.
spec fn could_have(before: Load, after: Load, id: PotId, spot: Spot) -> Bool {
  pot = before.pots.get(id) else return false
  not is_by_hand(pot)
    and before.kiln.fits(pot.height, spot)
    and (every other_id, other in after.pots {
      if other.spot == spot and other_id != id {
        before.pots.has(other_id)
          and not is_by_hand(before.pots[other_id])
          and not may_go_ahead(other, pot)
      }
    })
}

// Some everyday pot that's to be placed fits the one spot, and is too tall for the other.
spec fn is_left_for_taller(before: Load, passed: Spot, taken: Spot) -> Bool {
  any _, pot in before.pots {
    pot.role == :everyday
      and not is_by_hand(pot)
      and fits_only(before.kiln, pot.height, passed, taken)
  }
}

spec fn fits_only(kiln: Kiln, height: Centimeters, spot: Spot, and_not: Spot) -> Bool {
  kiln.fits(height, spot) and not kiln.fits(height, and_not)
}

spec fn has_test_near(load: Load, besides: PotId, spot: Spot) -> Bool {
  any id, pot in load.pots {
    id != besides and pot.role == :test and pot.spot is some(stands) and is_near(stands, spot)
  }
}

spec fn is_open(load: Load, height: Centimeters, spot: Spot) -> Bool {
  load.kiln.fits(height, spot) and (every _, other in load.pots { other.spot != spot })
}

spec fn has_proven_spot(pot: Pot, prospects: [Prospect]) -> Bool {
  any it in prospects { it.verdict == :proven and pot.spot == it.spot }
}

// A pot is settled if it has a spot or there's none for it, and a valuable one only if no proven
// spot that it could have had is left empty.
spec fn is_settled(load: Load, pot: Pot, prospects: [Prospect]) -> Bool {
  every it in prospects {
    if is_open(load, pot.height, it.spot) {
      pot.spot is not none
        and (pot.role != :valuable or it.verdict != :proven or has_proven_spot(pot, prospects))
    }
  }
}

// Valuable pieces choose first, then tests, and everyday ware fills what's left.
fn arrange(edit load: Load, prospects: [Prospect]) {
  // The shelves and the pots stay as they were, and so does each place that was chosen by hand.
  claim load.kiln == old load.kiln
  claim every id, pot in old load.pots {
    load.pots.has(id)
      and identical(load.pots[id], Pot { ..pot, spot: load.pots[id].spot })
      and (if pot.is_pinned and pot.spot is not none { load.pots[id].spot == pot.spot })
  }

  // No pot waits on the bench while there's an empty spot that it fits.
  claim every _, pot in load.pots {
    every it in prospects {
      pot.spot is not none or not is_open(load, pot.height, it.spot)
    }
  }

  // A valuable piece only goes without a proven spot if each one that it fits is held by another
  // valuable piece, or by a pot that was placed by hand.
  claim every _, pot in load.pots {
    if pot.role == :valuable and not pot.is_pinned and not has_proven_spot(pot, prospects) {
      every it in prospects {
        if it.verdict == :proven and load.kiln.fits(pot.height, it.spot) {
          any _, other in load.pots {
            other.spot == it.spot and (other.is_pinned or other.role == :valuable)
          }
        }
      }
    }
  }

  // The rest are recommend's claims, as they read for a list of prospects.
  claim every id: PotId { load.pots.has(id) == (old load).pots.has(id) }
  claim every id, pot in load.pots {
    every it in prospects {
      if could_have(old load, load, id, it.spot) { is_content(pot, it, prospects) }
    }
  }

  claim every id, pot in load.pots {
    every it in prospects {
      if pot.role == :test and could_have(old load, load, id, it.spot) and pot.spot is some(own) {
        is_left_for_taller(old load, it.spot, own) or teaches_as_much(load, id, own, it, prospects)
      }
    }
  }

  load.take_out_unpinned()
  spec cleared = load
  place_all(edit load, prospects, :valuable)
  prove every _, pot in load.pots { pot.spot is none or pot.is_pinned or pot.role == :valuable }
  spec with_valuables = load
  place_all(edit load, prospects, :test)
  spec with_tests = load
  place_all(edit load, prospects, :everyday)
  proof {
    round_stands(:valuable, old load, cleared, with_valuables, load, prospects)
    round_stands(:test, old load, with_valuables, with_tests, load, prospects)
    round_stands(:everyday, old load, with_tests, load, load, prospects)
    gaps_stand(old load, with_valuables, with_tests, load, prospects)
  }

  // The later rounds move nothing, so what was true for the valuable pieces still is.
  prove every id, pot in with_valuables.pots {
    if pot.spot is not none or pot.role == :valuable { identical(load.pots[id], pot) }
  }

  prove every _, pot in load.pots {
    if pot.role == :valuable and not pot.is_pinned { is_settled(with_valuables, pot, prospects) }
  }
}

// The pot has no reason to want the other spot in place of its own.
spec fn is_content(pot: Pot, other: Prospect, prospects: [Prospect]) -> Bool {
  pot.spot is not none
    and (pot.role != :valuable or other.verdict != :proven or has_proven_spot(pot, prospects))
    and (pot.role != :valuable or other.verdict != :promising or is_off_slipping(pot, prospects))
}

spec fn is_off_slipping(pot: Pot, prospects: [Prospect]) -> Bool {
  any it in prospects { it.verdict != :slipping and pot.spot == it.spot }
}

spec fn teaches_as_much(
  load: Load,
  id: PotId,
  spot: Spot,
  other: Prospect,
  prospects: [Prospect],
) -> Bool {
  any own in prospects {
    own.spot == spot and is_less_known(own, other, has_test_near(load, id, other.spot))
  }
}

spec fn is_less_known(own: Prospect, other: Prospect, is_other_tested: Bool) -> Bool {
  own.verdict == :unknown
    or (other.verdict != :unknown and (own.weight <= other.weight or is_other_tested))
}

// The two loads differ only in that some waiting pots of one role have been given a spot.
spec fn has_only_placed(role: Role, before: Load, after: Load) -> Bool {
  after.kiln == before.kiln
    and (every id: PotId { after.pots.has(id) == before.pots.has(id) })
    and (every id, pot in before.pots {
      identical(after.pots[id], Pot { ..pot, spot: after.pots[id].spot })
        and (if pot.spot is not none or pot.role != role { after.pots[id].spot == pot.spot })
    })
}

fn place_all(edit load: Load, prospects: [Prospect], role: Role) {
  claim has_only_placed(role, old load, load)
  claim every height: Centimeters {
    every spot: Spot {
      if is_open(load, height, spot) { is_open(old load, height, spot) }
    }
  }

  claim every id, pot in old load.pots {
    if pot.spot is none and pot.role == role { is_settled(load, load.pots[id], prospects) }
  }

  claim every id, pot in old load.pots {
    if pot.spot is none and pot.role == role { had_its_pick(old load, load, id, prospects) }
  }

  claim every id, pot in old load.pots {
    if pot.spot is none and pot.role == role and role == :test {
      tests_a_gap(old load, load, id, prospects)
    }
  }

  queue = queue_of(load, role)
  for done, id in queue {
    invariant has_only_placed(role, old load, load)
    invariant every earlier in queue[..done] { is_settled(load, load.pots[earlier], prospects) }
    invariant every earlier in queue[..done] { had_its_pick(old load, load, earlier, prospects) }
    invariant every earlier in queue[..done] {
      role != :test or tests_a_gap(old load, load, earlier, prospects)
    }

    invariant every later in queue[done..] { load.pots[later].spot is none }

    pot = copy load.pots[id]
    prove every other_id, other in load.pots {
      other.spot == (old load).pots[other_id].spot
        or (other.role == role and other.height >= pot.height)
    }

    spec before = load
    found = best_for(load, id, pot, prospects)
    if found is some(best) {
      load.update(id, Pot { ..pot, spot: best.spot }) catch _ { panic("the spot was open") }
    }

    prove has_only_placed(role, before, load)
    prove every other_id, other in before.pots {
      other_id == id or identical(load.pots[other_id], other)
    }

    prove if role == :test { tests_a_gap(old load, load, id, prospects) } by {
      prove every other_id, other in before.pots {
        if other.role == :test and other.spot is none and other.height > before.pots[id].height {
          queue[..done].has(other_id)
        }
      }

      goes_in_a_gap(old load, before, load, id, found, prospects)
    }

    prove every earlier in queue[..done] {
      if role == :test { tests_a_gap(old load, load, earlier, prospects) }
    } by {
      stays_in_its_gap(role, old load, before, load, earlier, prospects)
    }
  }
}

// The tallest pots go first, since any spot that they take would have suited a shorter one too.
fn queue_of(load: Load, role: Role) -> List<PotId> {
  claim every id: PotId {
    result.has(id)
      == (load.pots.has(id) and load.pots[id].spot is none and load.pots[id].role == role)
  }

  claim every i in 0..result.size {
    every j in 0..i { result[i] != result[j] }
  }

  claim every i in 0..result.size {
    every j in 0..i { load.pots[result[j]].height >= load.pots[result[i]].height }
  }

  waiting = load.pots.keys().filter(id => load.pots[id].spot is none and load.pots[id].role == role)
  waiting.sorted_by(id => -load.pots[id].height)
}

fn best_for(load: Load, id: PotId, pot: Pot, prospects: [Prospect]) -> Prospect? {
  claim (result is none) == (every it in prospects { not is_open(load, pot.height, it.spot) })
  claim if result is some(best) { prospects.has(best) and is_open(load, pot.height, best.spot) }
  claim if pot.role == :valuable and result is some(best) and best.verdict != :proven {
    every it in prospects {
      it.verdict != :proven or not is_open(load, pot.height, it.spot)
    }
  }

  claim if pot.role == :valuable and result is some(best) and best.verdict == :slipping {
    every it in prospects {
      it.verdict != :promising or not is_open(load, pot.height, it.spot)
    }
  }

  claim if pot.role == :test and result is some(best) {
    every it in prospects {
      if is_open(load, pot.height, it.spot) {
        has_taller_waiting(load, it.spot, best.spot)
          or is_less_known(best, it, is_tested(load, it.spot))
      }
    }
  }

  open = prospects.filter(it => load.obstacle(none, pot.height, it.spot) is none)
  match pot.role {
    :valuable => safest(open, crowding_by_shelf(load, id), load.kiln)
    :test => least_known(open, crowding_by_shelf(load, id), load)
    :everyday => open.max_by(it => it.promise)
  }
}

// Among proven spots, it's worth a little color to leave a tall shelf for the pots that need it.
// Of spots that are equally good, the one with the least headroom is the least use to other pots.
fn safest(open: [Prospect], crowding: [Int], kiln: Kiln) -> Prospect? {
  proven = open.filter(it => it.verdict == :proven)
  if proven.is_empty() {
    // A slipping spot's long record still gives it a high promise, so ranking isn't enough.
    has_promising = open.any(it => it.verdict == :promising)
    trusted = open.filter(it => it.verdict != :slipping or not has_promising)
    return trusted.min_by(it => (-it.promise, kiln.headrooms[it.spot.shelf]))
  }

  proven.min_by(it => (crowding[it.spot.shelf], -it.promise, kiln.headrooms[it.spot.shelf]))
}

// The tests that are already placed count as knowledge to come, which spreads them through the
// kiln.
fn least_known(open: [Prospect], crowding: [Int], load: Load) -> Prospect? {
  // A test passes over an unknown spot only if it would crowd out more pots there.
  claim if result is some(best) and best.verdict != :unknown {
    every it in open {
      it.verdict != :unknown or crowding[it.spot.shelf] > crowding[best.spot.shelf]
    }
  }

  claim if result is some(best) {
    every it in open {
      crowding[it.spot.shelf] > crowding[best.spot.shelf]
        or is_less_known(best, it, is_tested(load, it.spot))
    }
  }

  tested = load.pots.values().filter_map(pot => if pot.role == :test { pot.spot } else { none })
  open.min_by(it => {
    to_come = tested.sum(spot => nearness(spot, it.spot))
    (crowding[it.spot.shelf], it.verdict != :unknown, it.weight + to_come)
  })
}
