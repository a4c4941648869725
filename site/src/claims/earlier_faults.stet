// Faults from before the firing never count against a position. So two books that differ only in
// such faults have the same maps, shifts, totals and recommendations.
import ../book { Book, Firing, Period, Repair, order_of, sorted_by_position }
import ../evidence { Sample, samples_in }
import ../kiln { Spot }
import ../loads { Load, PotId }
import ../planner { recommended }
import ../pots { Fault, Pot }
import ../prospects { prospects_of }
import ../set_aside { counted }
import ../shifts { Change, Measure, around }
import ../tally { Tally }
import ./standards {
  compared_results, is_fair_report, is_unmarked, is_what_counts, result_of, results_in, results_of,
  was_harmed, was_logged,
}

part proofs/earlier_faults

spec fn are_alike_pots(a: Pot, b: Pot) -> Bool {
  identical(b, Pot { ..a, faults: b.faults })
    and (every fault: Fault {
      (a.faults.get(fault) == some(:firing)) == (b.faults.get(fault) == some(:firing))
    })
}

spec fn are_alike_loads(a: Load, b: Load) -> Bool {
  are_alike_entries(a.pots.entry_list(), b.pots.entry_list())
}

spec fn are_alike_entries(these: [MapEntry<PotId, Pot>], those: [MapEntry<PotId, Pot>]) -> Bool {
  these.size == those.size
    and (every i in 0..these.size {
      these[i].key == those[i].key and are_alike_pots(these[i].value, those[i].value)
    })
}

spec fn are_alike_firings(a: [Firing], b: [Firing]) -> Bool {
  a.size == b.size
    and (every i in 0..a.size {
      a[i].id == b[i].id
        and a[i].date == b[i].date
        and a[i].set_aside == b[i].set_aside
        and are_alike_loads(a[i].load, b[i].load)
    })
}

spec fn are_alike_books(a: Book, b: Book) -> Bool {
  identical(b, Book { ..a, firings: b.firings }) and are_alike_firings(a.firings, b.firings)
}

// A map's verdicts, figures and colors are all worked out from its samples.
pub proof fn maps_are_the_same(a: Book, b: Book, period: Period, batch: Str?) {
  require are_alike_books(a, b)
  claim identical(samples_in(a, period, batch: batch), samples_in(b, period, batch: batch))

  (these, those) = (counted(a, batch: batch), counted(b, batch: batch))
  what_counts_is_alike(a, b, these, those, batch)
  periods_are_alike(these, those, period)
  results_are_the_same(these.firings_in(period), those.firings_in(period), batch)
}

pub proof fn shifts_are_the_same(
  a: Book,
  b: Book,
  repair: Repair,
  spots: [Spot],
  measure: Measure,
) {
  require are_alike_books(a, b)
  claim if around(a, repair) returns these and around(b, repair) returns those {
    if these.changes(spots, measure) returns first
        and those.changes(spots, measure) returns second {
      every spot in spots { first.get(spot) == second.get(spot) }
    }
  }

  comparisons_are_alike(a, b, repair)
  if around(a, repair) returns these and around(b, repair) returns those {
    results_are_the_same(these.before, those.before, none)
    results_are_the_same(these.after, those.after, none)
    if these.changes(spots, measure) returns first
        and those.changes(spots, measure) returns second {
      (earlier, later) =
        (compared_results(these.before, measure), compared_results(these.after, measure))
      prove every spot in spots { first.get(spot) == second.get(spot) } by {
        one_report_is_fair(first.get(spot), second.get(spot), earlier, later, spot, measure)
      }
    }
  }
}

// This is about the fired pots' faults. That those of the waiting pots don't matter is only tested.
pub proof fn recommendations_are_the_same(a: Book, b: Book) {
  require are_alike_books(a, b)
  claim identical(prospects_of(a), prospects_of(b))
  claim if recommended(a) returns first and recommended(b) returns second {
    identical(first, second)
  }

  what_counts_is_alike(a, b, counted(a), counted(b), none)
  same_periods(counted(a), counted(b))
  maps_are_the_same(a, b, a.latest_period(), none)
  if counted(a).fired_periods().last_where(period => period < a.latest_period()) is some(previous) {
    maps_are_the_same(a, b, previous, none)
  }
}

pub proof fn totals_are_the_same(a: [Pot], b: [Pot]) {
  require a.size == b.size, every i in 0..a.size { are_alike_pots(a[i], b[i]) }
  claim Tally(a) == Tally(b)

  same_shades_and_harm(a, b)
}
