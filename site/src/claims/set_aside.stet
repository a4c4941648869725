// The harms that setting aside must never do: let a set-aside result move anything, or lose one.
import ../book { Book, Firing, Period, Repair }
import ../evidence { samples_in }
import ../loads { PotId, has_same_frame }
import ../planner { recommended }
import ../pots { Pot, Reason }
import ../prospects { prospects_of }
import ../set_aside { Target, counted, mark_on, set_mark }
import ../shifts { around }
import ./standards { is_unmarked }

part proofs/set_aside

// Each pot is the same in both, or is set aside in both.
spec fn agree_on_pots(
  book: Book,
  a: [MapEntry<PotId, Pot>],
  b: [MapEntry<PotId, Pot>],
  batch: Str?,
) -> Bool {
  a.size == b.size
    and (every i in 0..a.size {
      identical(a[i], b[i])
        or (not is_unmarked(book, a[i].value, batch) and not is_unmarked(book, b[i].value, batch))
    })
}

// A firing that's set aside in both may differ in anything, even its date and its shelves.
spec fn agree_on_firing(book: Book, a: Firing, b: Firing, batch: Str?) -> Bool {
  (a.set_aside is not none and b.set_aside is not none)
    or (identical(b, Firing { ..a, load: b.load })
      and has_same_frame(a.load, b.load)
      and agree_on_pots(book, a.load.pots.entry_list(), b.load.pots.entry_list(), batch))
}

spec fn agree_on_firings(book: Book, a: [Firing], b: [Firing], batch: Str?) -> Bool {
  a.size == b.size and (every i in 0..a.size { agree_on_firing(book, a[i], b[i], batch) })
}

spec fn differ_only_aside(a: Book, b: Book, batch: Str?) -> Bool {
  identical(b, Book { ..a, firings: b.firings })
    and agree_on_firings(a, a.firings, b.firings, batch)
}

pub proof fn no_map_moves(a: Book, b: Book, period: Period, batch: Str?) {
  require differ_only_aside(a, b, batch)
  claim identical(samples_in(a, period, batch: batch), samples_in(b, period, batch: batch))

  the_same_counts(a, b, batch)
}

pub proof fn no_comparison_moves(a: Book, b: Book, repair: Repair) {
  require differ_only_aside(a, b, none)
  claim identical(around(a, repair), around(b, repair))

  the_same_counts(a, b, none)
}

pub proof fn no_recommendation_moves(a: Book, b: Book) {
  require differ_only_aside(a, b, none)
  claim identical(prospects_of(a), prospects_of(b))
  claim if recommended(a) returns first and recommended(b) returns second {
    identical(first, second)
  }

  the_same_counts(a, b, none)
}

// Every figure is worked out from the book, and counting again gives back the very same book.
pub fn counting_again_loses_nothing(book: Book, target: Target, reason: Reason) -> ProofOnly<Bool> {
  require mark_on(book, target) is none
  claim result

  proof maps_go_by_entries()
  var changed = copy book
  set_mark(edit changed, target, reason)
  set_mark(edit changed, target, none)
  proof_only(identical(changed, book))
}
