// Recommends a place for each pot of the next load.
//
// The pots that weren't placed by hand form a queue. Each in turn takes the open spot that best
// suits its role, and isn't moved again. `recommend` says what's promised, and `arrange` does it.
import ./book { Book }
import ./claims/standards {
  could_have, fits_only, has_test_near, is_by_hand, is_left_for_taller, is_promising_now,
  is_proven_now, is_slipping_now, is_unknown_now, may_go_ahead, weight_now,
}
import ./crowding { crowding_by_shelf }
import ./evidence { nearness }
import ./kiln { Centimeters, Kiln, Spot }
import ./loads { Load, PotId }
import ./pots { Pot, Role }
import ./prospects { Prospect, prospects_of }
import ./set_aside { counted }

part proofs/planner

// Recommends places for the book's next load, by what the book itself knows of each spot.
pub fn recommend(edit book: Book) {
  spec before = old book.next_load
  spec known = counted(old book)

  // Nothing changes but where the pots of the next load stand, and none that was placed by hand
  // moves.
  claim identical(book, Book { ..old book, next_load: book.next_load })
  claim book.next_load.kiln == before.kiln
  claim every id: PotId { book.next_load.pots.has(id) == before.pots.has(id) }
  claim every id, pot in book.next_load.pots {
    identical(pot, Pot { ..before.pots[id], spot: pot.spot })
      and (if is_by_hand(before.pots[id]) { pot.spot == before.pots[id].spot })
  }

  // No pot waits on the bench while it could have a spot.
  claim every id, pot in book.next_load.pots {
    every spot: Spot {
      if could_have(before, book.next_load, id, spot) { pot.spot is not none }
    }
  }

  // A valuable piece that could have a proven spot has one.
  claim every id, pot in book.next_load.pots {
    every spot: Spot {
      if pot.role == :valuable
          and could_have(before, book.next_load, id, spot)
          and is_proven_now(known, spot) {
        pot.spot is some(own) and is_proven_now(known, own)
      }
    }
  }

  // A valuable piece that could have a promising spot isn't on a slipping one.
  claim every id, pot in book.next_load.pots {
    every spot: Spot {
      if pot.role == :valuable
          and could_have(before, book.next_load, id, spot)
          and is_promising_now(known, spot) {
        pot.spot is some(own) and not is_slipping_now(known, own)
      }
    }
  }

  // A test that could have an unknown spot has one. Nor could it have a less known spot than its
  // own, unless another test is by that one. Either may be passed over for a taller pot's sake.
  claim every id, pot in book.next_load.pots {
    every spot: Spot {
      if pot.role == :test
          and could_have(before, book.next_load, id, spot)
          and pot.spot is some(own)
          and not is_left_for_taller(before, spot, own) {
        (is_unknown_now(known, own) or not is_unknown_now(known, spot))
          and (is_unknown_now(known, own)
            or weight_now(known, own) <= weight_now(known, spot)
            or has_test_near(book.next_load, id, spot))
      }
    }
  }

  // The harm: a valuable piece never loses its place to lesser ware, or its proven spot to a
  // shorter piece, unless someone put that there by hand.
  claim every _, piece in book.next_load.pots {
    every _, rival in book.next_load.pots {
      if piece.role == :valuable
          and not piece.is_pinned
          and not rival.is_pinned
          and (rival.role != :valuable or rival.height < piece.height)
          and rival.spot is some(taken)
          and before.kiln.fits(piece.height, taken) {
        piece.spot is some(own) and (is_proven_now(known, own) or not is_proven_now(known, taken))
      }
    }
  }

  prospects = prospects_of(book)
  arrange(edit book.next_load, prospects)
}

// Gives the load that `recommend` would make, for the claims that compare two books.
pub fn recommended(book: Book) -> Load {
  var planned = copy book
  recommend(edit planned)
  planned.next_load
}

fn arrange(edit load: Load, prospects: [Prospect]) {
  claim is_rearranged(old load, load)
  claim every id, _ in load.pots { has_its_due(old load, load, id, prospects) }

  load.take_out_unpinned()
  queue = queue_of(load)
  for done, id in queue {
    invariant is_partway(old load, load, queue, done, prospects)

    spec before = load
    found = best_for(load, id, prospects)
    if found is some(best) {
      pot = Pot { ..copy load.pots[id], spot: best.spot }
      load.update(id, pot) catch _ { panic("the spot was open") }
    }

    proof turn_is_fair(old load, before, load, queue, done, found, prospects)
  }
}

// Valuable pieces choose first, then tests, and everyday ware fills what's left.
table turn_of(role: Role) -> Int {
  :valuable => 1
  :test     => 2
  :everyday => 3
}

// Within a role the tallest go first, since any spot that they take would have suited a shorter
// pot.
fn queue_of(load: Load) -> List<PotId> {
  claim every id: PotId {
    result.has(id) == (load.pots.has(id) and load.pots[id].spot is none)
  }

  claim is_in_turn(load, result)

  waiting = load.pots.keys().filter(id => load.pots[id].spot is none)
  waiting.sorted_by(id => (turn_of(load.pots[id].role), -load.pots[id].height))
}

// Gives none if the pot fits no empty spot.
fn best_for(load: Load, id: PotId, prospects: [Prospect]) -> Prospect? {
  claim is_good_pick(load, id, result, prospects)

  pot = load.pots[id]
  open = prospects.filter(it => load.obstacle(none, pot.height, it.spot) is none)
  match pot.role {
    :valuable => safest(open, crowding_by_shelf(load, id), load.kiln)
    :test => least_known(open, crowding_by_shelf(load, id), load)
    :everyday => open.max_by(it => it.promise)
  }
}

// Among proven spots, it's worth a little color to leave a tall shelf for the pots that need it.
// Of spots that are equally good, the one with the least headroom is the least use to other pots.
fn safest(open: [Prospect], crowding: [Int], kiln: Kiln) -> Prospect? {
  proven = open.filter(it => it.verdict == :proven)
  if proven.is_empty() {
    // A slipping spot's long record still gives it a high promise, so ranking isn't enough.
    has_promising = open.any(it => it.verdict == :promising)
    trusted = open.filter(it => it.verdict != :slipping or not has_promising)
    return trusted.min_by(it => (-it.promise, kiln.headrooms[it.spot.shelf]))
  }

  proven.min_by(it => (crowding[it.spot.shelf], -it.promise, kiln.headrooms[it.spot.shelf]))
}

// The tests that are already placed count as knowledge to come, which spreads them through the
// kiln.
fn least_known(open: [Prospect], crowding: [Int], load: Load) -> Prospect? {
  claim if result is some(best) {
    every it in open {
      crowding[it.spot.shelf] > crowding[best.spot.shelf]
        or is_less_known(best, it, has_test_near(load, none, it.spot))
    }
  }

  tested = load.pots.values().filter_map(pot => if pot.role == :test { pot.spot } else { none })
  open.min_by(it => {
    to_come = tested.sum(spot => nearness(spot, it.spot))
    (crowding[it.spot.shelf], it.verdict != :unknown, it.weight + to_come)
  })
}
