// README.md's rules, as the claims of other files state them. The numbers are written out, and none
// of the code is called but `Kiln.fits`, which has its own claim, so one slip can't change both.
import time { Date }
import ../book { Book, Firing, FiringId }
import ../evidence { Sample }
import ../kiln { Centimeters, Kiln, Spot }
import ../loads { Load, PotId }
import ../pots { Fault, Pot, Shade }
import ../shifts { Change, Measure }

// Firings on one day stay in the order in which they were added.
pub spec fn by_date(book: Book) -> List<Firing> { book.firings.sorted_by(firing => firing.date) }

// Each repair starts a period, and a firing on the day of a repair is after it.
pub spec fn in_period(book: Book, firings: [Firing], period: Int) -> List<Firing> {
  firings.filter(firing => book.repairs.count(repair => repair.date <= firing.date) == period)
}

pub spec fn fired_in(book: Book, period: Int) -> List<Firing> {
  in_period(book, by_date(book), period)
}

pub spec fn fired_since_repair(book: Book) -> List<Firing> {
  by_date(book).filter(firing => book.repairs.all(repair => repair.date <= firing.date))
}

// What's set aside. `batch` is the map's own, if it's limited to one.

pub spec fn is_unmarked(book: Book, pot: Pot, batch: Str?) -> Bool {
  pot.set_aside is none and (book.batches_set_aside.get(pot.batch) is none or batch == pot.batch)
}

// `cut` is the book with its set-aside firings deleted, and its other set-aside pots removed.
pub spec fn is_what_counts(cut: Book, book: Book, batch: Str?) -> Bool {
  kept = book.firings.filter(firing => firing.set_aside is none)
  identical(cut, Book { ..book, firings: cut.firings })
    and cut.firings.size == kept.size
    and (every i in 0..kept.size {
      identical(cut.firings[i], Firing { ..kept[i], load: cut.firings[i].load })
        and cut.firings[i].load.kiln == kept[i].load.kiln
        and identical(
          cut.firings[i].load.pots.entry_list(),
          kept[i].load.pots.entry_list().filter(it => is_unmarked(book, it.value, batch)),
        )
    })
}

// A pot has a result once it has a spot and is logged. Only the firing's own faults are part of it.
pub spec fn result_of(firing: FiringId, id: PotId, pot: Pot) -> Sample? {
  spot = pot.spot else return none
  if not was_logged(pot) { return none }
  faults = Fault.all.filter(fault => pot.faults.get(fault) == some(:firing))
  Sample { firing, pot: id, spot, shade: pot.shade, faults }
}

pub spec fn results_of(firing: Firing, batch: Str?) -> List<Sample> {
  firing.load.pots.entry_list().filter_map(it => {
    if batch is none or batch == it.value.batch {
      result_of(firing.id, it.key, it.value)
    } else {
      none
    }
  })
}

pub spec fn results_in(firings: [Firing], batch: Str?) -> List<Sample> {
  firings.flat_map(firing => results_of(firing, batch))
}

// Two spots are near if they're the same, touch on one shelf, or are one right above the other.
pub spec fn is_near(a: Spot, b: Spot) -> Bool {
  if a.shelf == b.shelf {
    -1 <= a.row - b.row <= 1 and -1 <= a.column - b.column <= 1
  } else {
    -1 <= a.shelf - b.shelf <= 1 and a.row == b.row and a.column == b.column
  }
}

// How many times a pot that stood at `a` counts toward `b`.
pub spec fn times_counted(a: Spot, b: Spot) -> Int {
  if not is_near(a, b) { return 0 }
  if a == b { return 6 }
  if a.shelf == b.shelf and (a.row == b.row or a.column == b.column) { 2 } else { 1 }
}

pub spec fn color_points(shade: Shade) -> Int {
  match shade {
    :jade => 100
    :green => 80
    :olive | :gray => 45
    :straw | :milky => 10
  }
}

// A pot with no color adds nothing to a color's total, or to the weight that it's divided by.
pub spec fn shade_points(sample: Sample) -> Int {
  if sample.shade is some(shade) { color_points(shade) } else { 0 }
}

pub spec fn fault_points(sample: Sample) -> Int {
  if sample.faults.size > 0 { 100 } else { 0 }
}

pub spec fn weight_near(samples: [Sample], spot: Spot) -> Int {
  samples.sum(it => times_counted(it.spot, spot))
}

pub spec fn colored_weight_near(samples: [Sample], spot: Spot) -> Int {
  samples.sum(it => if it.shade is none { 0 } else { times_counted(it.spot, spot) })
}

pub spec fn color_near(samples: [Sample], spot: Spot) -> Int {
  samples.sum(it => times_counted(it.spot, spot) * shade_points(it))
}

pub spec fn faults_near(samples: [Sample], spot: Spot) -> Int {
  samples.sum(it => times_counted(it.spot, spot) * fault_points(it))
}

// The figure is total / weight, to the nearest whole number. A half goes up.
pub spec fn is_rounded(figure: Int, total: Int, weight: Int) -> Bool {
  (2 * figure - 1) * weight <= 2 * total < (2 * figure + 1) * weight
}

// A spot's color goes by the colored pots near it, and it has none exactly when there are none.
pub spec fn is_fair_color(figure: Int?, samples: [Sample], spot: Spot) -> Bool {
  weight = colored_weight_near(samples, spot)
  if figure is some(score) {
    is_rounded(score, color_near(samples, spot), weight)
  } else {
    weight == 0
  }
}

pub spec fn is_good_result(sample: Sample) -> Bool {
  (sample.shade is some(:jade | :green)) and sample.faults.size == 0
}

pub spec fn good_count(samples: [Sample], spot: Spot) -> Int {
  samples.count(it => it.spot == spot and is_good_result(it))
}

// The pooled figures round to at least 70 for color and at most 25 for faults.
pub spec fn has_good_figures(samples: [Sample], spot: Spot) -> Bool {
  colored_weight_near(samples, spot) > 0
    and 10 * color_near(samples, spot) >= 695 * colored_weight_near(samples, spot)
    and 10 * faults_near(samples, spot) < 255 * weight_near(samples, spot)
}

// Two green and sound pots of its own, which are three in four of its own.
pub spec fn has_good_record(samples: [Sample], spot: Spot) -> Bool {
  good_count(samples, spot) >= 2
    and 4 * good_count(samples, spot) >= 3 * samples.count(it => it.spot == spot)
}

// Neither of the spot's own last two pots is green and sound.
pub spec fn ends_badly(samples: [Sample], spot: Spot) -> Bool {
  own = samples.filter(it => it.spot == spot)
  own.size >= 2 and not is_good_result(own[own.size - 1]) and not is_good_result(own[own.size - 2])
}

pub spec fn deserves_proven(samples: [Sample], spot: Spot) -> Bool {
  has_good_figures(samples, spot)
    and has_good_record(samples, spot)
    and not ends_badly(samples, spot)
}

pub spec fn deserves_slipping(samples: [Sample], spot: Spot) -> Bool {
  has_good_figures(samples, spot) and ends_badly(samples, spot)
}

pub spec fn deserves_promising(samples: [Sample], spot: Spot) -> Bool {
  has_good_figures(samples, spot)
    and not has_good_record(samples, spot)
    and not ends_badly(samples, spot)
    and weight_near(samples, spot) >= 12
}

// These ask the pots themselves, and not their results.
pub spec fn has_pot_near(firings: [Firing], batch: Str?, spot: Spot) -> Bool {
  any firing in firings {
    any _, pot in firing.load.pots {
      pot.spot is some(stood)
        and is_near(stood, spot)
        and was_logged(pot)
        and (batch is none or batch == pot.batch)
    }
  }
}

pub spec fn good_pots_at(firings: [Firing], spot: Spot) -> Int {
  firings.sum(
    firing => firing.load.pots.entry_list()
      .count(it => it.value.spot == spot and came_out_well(it.value))
  )
}

pub spec fn came_out_well(pot: Pot) -> Bool {
  (pot.shade == some(:jade) or pot.shade == some(:green))
    and (every fault: Fault { pot.faults.get(fault) != some(:firing) })
}

// How many times the pots that a firing harmed count against a spot, whatever else is known of
// them.
pub spec fn harm_near(firings: [Firing], batch: Str?, spot: Spot) -> Int {
  firings.sum(firing => firing.load.pots.entry_list().sum(it => harm_to(spot, it.value, batch)))
}

pub spec fn harm_to(spot: Spot, pot: Pot, batch: Str?) -> Int {
  stood = pot.spot else return 0
  if was_harmed(pot) and (batch is none or batch == pot.batch) {
    times_counted(stood, spot)
  } else {
    0
  }
}

pub spec fn was_harmed(pot: Pot) -> Bool {
  any fault: Fault { pot.faults.get(fault) == some(:firing) }
}

pub spec fn was_logged(pot: Pot) -> Bool { pot.shade is not none or was_harmed(pot) }

// `again` is the same pot as `fired`, on the bench, with each of its faults as one from before.
pub spec fn is_refired(again: Pot, fired: Pot) -> Bool {
  identical(again, Pot {
    ..fired,
    spot: none,
    is_pinned: false,
    shade: none,
    set_aside: none,
    faults: again.faults,
  })
    and (every fault: Fault {
      again.faults.get(fault) == (if fired.faults.has(fault) { some(:before) } else { none })
    })
}

// What the next load has to go by: the pots of every batch that were fired since the last repair.

pub spec fn is_proven_now(book: Book, spot: Spot) -> Bool {
  deserves_proven(results_in(fired_since_repair(book), none), spot)
}

pub spec fn is_slipping_now(book: Book, spot: Spot) -> Bool {
  deserves_slipping(results_in(fired_since_repair(book), none), spot)
}

pub spec fn is_promising_now(book: Book, spot: Spot) -> Bool {
  deserves_promising(results_in(fired_since_repair(book), none), spot)
}

pub spec fn is_unknown_now(book: Book, spot: Spot) -> Bool {
  not has_pot_near(fired_since_repair(book), none, spot)
}

pub spec fn weight_now(book: Book, spot: Spot) -> Int {
  weight_near(results_in(fired_since_repair(book), none), spot)
}

// What a repair is compared by.

pub spec fn has_repair_between(book: Book, early: Date, late: Date) -> Bool {
  any repair in book.repairs { early < repair.date and repair.date <= late }
}

// The firings before a day, back from the last of them as far as the repair before that one.
pub spec fn fired_just_before(book: Book, day: Date) -> List<Firing> {
  book.firings.filter(
    firing => firing.date < day and book.firings.all(other => {
      other.date >= day or not has_repair_between(book, firing.date, other.date)
    })
  )
}

// The firings from a day on, from the first of them as far as the repair after that one.
pub spec fn fired_just_after(book: Book, day: Date) -> List<Firing> {
  book.firings.filter(
    firing => firing.date >= day and book.firings.all(other => {
      other.date < day or not has_repair_between(book, other.date, firing.date)
    })
  )
}

// Faults are compared by every logged pot, and color by the colored ones alone.
pub spec fn compared_results(firings: [Firing], measure: Measure) -> List<Sample> {
  results_in(firings, none).filter(it => measure == :faults or it.shade is not none)
}

pub spec fn points(sample: Sample, measure: Measure) -> Int {
  if measure == :color { shade_points(sample) } else { fault_points(sample) }
}

pub spec fn points_near(samples: [Sample], spot: Spot, measure: Measure) -> Int {
  if measure == :color { color_near(samples, spot) } else { faults_near(samples, spot) }
}

// What one side of a repair adds to a standard error. `total` and `squares` take each nearby pot
// once.
pub spec data Side { pots: Int, total: Int, squares: Int, weight: Int, squared_weights: Int }

pub spec fn side_at(samples: [Sample], spot: Spot, measure: Measure) -> Side {
  Side {
    pots: samples.count(it => is_near(it.spot, spot)),
    total: samples.sum(it => if is_near(it.spot, spot) { points(it, measure) } else { 0 }),
    squares: samples.sum(it => if is_near(it.spot, spot) {
      points(it, measure) * points(it, measure)
    } else {
      0
    }),
    weight: weight_near(samples, spot),
    squared_weights: samples.sum(it => times_counted(it.spot, spot) * times_counted(it.spot, spot)),
  }
}

// gap² ≥ 4 × variance × (Σw²/(Σw)² before + Σw²/(Σw)² after), with the divisions multiplied out.
pub spec fn is_two_standard_errors(gap: Int, a: Side, b: Side) -> Bool {
  opaque
  (pots, total) = (a.pots + b.pots, a.total + b.total)
  (a_scale, b_scale) = (a.weight * a.weight, b.weight * b.weight)
  spread = pots * (a.squares + b.squares) - total * total
  pots * pots * a_scale * b_scale * gap * gap
    >= 4 * spread * (a.squared_weights * b_scale + b.squared_weights * a_scale)
}

// All that's to be said of a spot, given the results on each side of a repair.
pub spec fn is_fair_report(
  report: Change?,
  earlier: [Sample],
  later: [Sample],
  spot: Spot,
  measure: Measure,
) -> Bool {
  (a, b) = (side_at(earlier, spot, measure), side_at(later, spot, measure))
  change = report else return a.weight < 12 or b.weight < 12
  gain = if measure == :color { change.after - change.before } else { change.before - change.after }
  a.weight >= 12
    and b.weight >= 12
    and is_rounded(change.before, points_near(earlier, spot, measure), a.weight)
    and is_rounded(change.after, points_near(later, spot, measure), b.weight)
    and (change.trend == :better) == (gain >= 20 and is_two_standard_errors(gain, a, b))
    and (change.trend == :worse) == (gain <= -20 and is_two_standard_errors(-gain, a, b))
}

// What a recommendation is held to.

pub spec fn is_by_hand(pot: Pot) -> Bool { pot.is_pinned and pot.spot is not none }

// Valuable pieces go ahead of tests, and tests ahead of everyday ware. Within a role, a pot doesn't
// give way to a shorter one.
pub spec fn may_go_ahead(pot: Pot, of: Pot) -> Bool {
  if pot.role == of.role {
    pot.height >= of.height
  } else {
    pot.role == :valuable or of.role == :everyday
  }
}

// A pot could have any spot that it fits, unless another was placed there by hand, or may go ahead
// of it.
pub spec fn could_have(before: Load, after: Load, id: PotId, spot: Spot) -> Bool {
  pot = before.pots.get(id) else return false
  not is_by_hand(pot)
    and before.kiln.fits(pot.height, spot)
    and (every other_id, other in after.pots {
      if other.spot == spot and other_id != id {
        before.pots.has(other_id)
          and not is_by_hand(before.pots[other_id])
          and not may_go_ahead(other, pot)
      }
    })
}

// Some everyday pot that's to be placed fits the one spot, and is too tall for the other.
pub spec fn is_left_for_taller(before: Load, passed: Spot, taken: Spot) -> Bool {
  any _, pot in before.pots {
    pot.role == :everyday
      and not is_by_hand(pot)
      and fits_only(before.kiln, pot.height, passed, taken)
  }
}

pub spec fn fits_only(kiln: Kiln, height: Centimeters, spot: Spot, and_not: Spot) -> Bool {
  kiln.fits(height, spot) and not kiln.fits(height, and_not)
}

pub spec fn has_test_near(load: Load, besides: PotId?, spot: Spot) -> Bool {
  any id, pot in load.pots {
    besides != id and pot.role == :test and pot.spot is some(stands) and is_near(stands, spot)
  }
}
