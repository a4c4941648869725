// The lemmas that shifts.stet's proofs use.
part of shifts

proof fn periods_follow_dates(book: Book, repair: Repair) {
  require book.repairs.has(repair)
  claim every firing in book.firings {
    (book.period_of(firing.date) < book.period_of(repair.date)) == (firing.date < repair.date)
  }

  claim every a in book.firings {
    every b in book.firings {
      (book.period_of(a.date) < book.period_of(b.date)) == has_repair_between(book, a.date, b.date)
    }
  }
}

proof fn last_period_before(book: Book, repair: Repair, found: Int?) {
  require book.repairs.has(repair)

  spec limit = book.period_of(repair.date)

  require every it in book.firings {
    if book.period_of(it.date) < limit {
      found is some(period) and book.period_of(it.date) <= period
    }
  }

  require if found is some(period) {
    period < limit and any it in book.firings { book.period_of(it.date) == period }
  }

  claim if found is some(period) {
    is_permutation(fired_in(book, period), fired_just_before(book, repair.date))
  } else {
    fired_just_before(book, repair.date).size == 0
  }

  periods_follow_dates(book, repair)
}

proof fn first_period_after(book: Book, repair: Repair, found: Int?) {
  require book.repairs.has(repair)

  spec limit = book.period_of(repair.date)

  require every it in book.firings {
    if book.period_of(it.date) >= limit {
      found is some(period) and book.period_of(it.date) >= period
    }
  }

  require if found is some(period) {
    period >= limit and any it in book.firings { book.period_of(it.date) == period }
  }

  claim if found is some(period) {
    is_permutation(fired_in(book, period), fired_just_after(book, repair.date))
  } else {
    fired_just_after(book, repair.date).size == 0
  }

  periods_follow_dates(book, repair)
}

proof fn nearby_is_enough(samples: [Sample], spot: Spot, measure: Measure) {
  spec nearby = samples.filter(it => nearness(it.spot, spot) > 0)
  spec (part, whole) = (side_at(nearby, spot, measure), side_at(samples, spot, measure))
  claim part.pots == whole.pots
  claim part.total == whole.total
  claim part.squares == whole.squares
  claim part.weight == whole.weight
  claim part.squared_weights == whole.squared_weights
  claim points_near(nearby, spot, measure) == points_near(samples, spot, measure)
}

proof fn all_are_near(samples: [Sample], spot: Spot, measure: Measure) {
  require every it in samples { is_near(it.spot, spot) }

  spec side = side_at(samples, spot, measure)
  claim side.pots == samples.size
  claim side.total == samples.sum(it => points(it, measure))
  claim side.squares == samples.sum(it => points(it, measure) * points(it, measure))
}

proof fn multiplied_out(
  gap: Int,
  a: Side,
  b: Side,
  variance: Fraction,
  early: Fraction,
  late: Fraction,
) {
  spec (pots, total) = (a.pots + b.pots, a.total + b.total)

  require variance.under == pots * pots,
    variance.over == pots * (a.squares + b.squares) - total * total
  require early.over == a.squared_weights, early.under == a.weight * a.weight
  require late.over == b.squared_weights, late.under == b.weight * b.weight

  claim is_two_standard_errors(gap, a, b)
    == (variance.under * early.under * late.under * gap * gap
      >= 4 * variance.over * (early.over * late.under + late.over * early.under))

  (a_scale, b_scale) = (a.weight * a.weight, b.weight * b.weight)
  prove variance.under * early.under * late.under * gap * gap
    == pots * pots * a_scale * b_scale * gap * gap
  prove 4 * variance.over * (early.over * late.under + late.over * early.under)
    == 4 * (pots * (a.squares + b.squares) - total * total)
      * (a.squared_weights * b_scale + b.squared_weights * a_scale)
}

// A pot has from 0 to 100 points, and counts at most 6 times.
spec fn is_bounded(side: Side) -> Bool {
  side.squares <= 100 * side.total
    and 0 <= side.squared_weights <= 6 * side.weight
    and side.pots >= 0
}

proof fn side_is_bounded(samples: [Sample], spot: Spot, measure: Measure) {
  claim is_bounded(side_at(samples, spot, measure))

  if samples.last() is some(last) {
    side_is_bounded(samples[..samples.size - 1], spot, measure)
    prove points(last, measure) * points(last, measure) <= 100 * points(last, measure)
    prove 0
      <= times_counted(last.spot, spot) * times_counted(last.spot, spot)
      <= 6 * times_counted(last.spot, spot)
  }
}

// The variance is at most 50², and each side's uncertainty is at most 1/8.
proof fn luck_is_bounded(gap: Int, a: Side, b: Side) {
  require gap >= 50, is_bounded(a), is_bounded(b), a.weight >= 48, b.weight >= 48
  claim is_two_standard_errors(gap, a, b)

  (pots, total) = (a.pots + b.pots, a.total + b.total)
  (a_scale, b_scale) = (a.weight * a.weight, b.weight * b.weight)
  spread = pots * (a.squares + b.squares) - total * total
  doubt = a.squared_weights * b_scale + b.squared_weights * a_scale
  prove (total - 50 * pots) * (total - 50 * pots) >= 0
  prove spread <= 2500 * pots * pots         // The bound on the variance.
  prove 0 <= 4 * doubt <= a_scale * b_scale  // The bound on the two uncertainties.
  products_grow(4 * doubt, a_scale * b_scale, spread, pots * pots * gap * gap)
}

proof fn products_grow(a: Int, larger_a: Int, b: Int, larger_b: Int) {
  require 0 <= a <= larger_a, b <= larger_b, a == larger_a or larger_b >= 0
  claim a * b <= larger_a * larger_b
}
