// The lemmas that earlier_faults.stet's proofs use.
part of earlier_faults

proof fn results_are_the_same(a: [Firing], b: [Firing], batch: Str?) {
  require are_alike_firings(a, b)
  claim identical(results_in(a, batch), results_in(b, batch))

  prove every i in 0..a.size { identical(results_of(a[i], batch), results_of(b[i], batch)) } by {
    firings_give_the_same(a[i], b[i], batch)
  }

  flat_map_same(a, it => results_of(it, batch), b, it => results_of(it, batch))
}

proof fn firings_give_the_same(a: Firing, b: Firing, batch: Str?) {
  require a.id == b.id, are_alike_loads(a.load, b.load)
  claim identical(results_of(a, batch), results_of(b, batch))

  (these, those) = (a.load.pots.entry_list(), b.load.pots.entry_list())
  prove every i in 0..these.size {
    identical(
      result_of(a.id, these[i].key, these[i].value),
      result_of(a.id, those[i].key, those[i].value),
    )
  } by {
    pots_give_the_same(a.id, these[i].key, these[i].value, those[i].value)
  }
}

proof fn pots_give_the_same(firing: Int, id: Int, a: Pot, b: Pot) {
  require are_alike_pots(a, b)
  claim identical(result_of(firing, id, a), result_of(firing, id, b))

  filter_same(
    Fault.all,
    it => a.faults.get(it) == some(:firing),
    it => b.faults.get(it) == some(:firing),
  )
}

proof fn periods_are_alike(a: Book, b: Book, period: Period) {
  require are_alike_books(a, b)
  claim are_alike_firings(a.firings_in(period), b.firings_in(period))

  dates = a.firings.map(it => it.date)
  order = order_of(dates, dates.size)
  sorted_by_position(a, order)
  sorted_by_position(b, order)
  filtered_alike(a, a.firings_by_date(), b.firings_by_date(), period)
}

// The first so many positions, by their dates, with ties left in order.
spec fn order_of(dates: [Date], count: Int) -> List<Int> {
  require 0 <= count <= dates.size
  claim every i in result { 0 <= i < count }
  claim is_permutation(result, range_list(0, count))
  claim every j in 0..result.size {
    every i in 0..j {
      dates[result[i]] < dates[result[j]]
        or (dates[result[i]] == dates[result[j]] and result[i] < result[j])
    }
  }

  if count == 0 { return [] }
  (others, date) = (order_of(dates, count - 1), dates[count - 1])
  at = others.find_where(i => dates.get(i) is some(other) and other > date) else others.size
  others[..at] + [count - 1] + others[at..]
}

// Sorting by date moves the firings in a way that depends on their dates alone.
proof fn sorted_by_position(book: Book, order: [Int]) {
  spec firings = book.firings

  require is_permutation(order, range_list(0, firings.size)), order.size == firings.size
  require every i in order { 0 <= i < firings.size }
  require every j in 0..order.size {
    every i in 0..j {
      firings[order[i]].date < firings[order[j]].date
        or (firings[order[i]].date == firings[order[j]].date and order[i] < order[j])
    }
  }

  claim identical(book.firings_by_date(), order.map(i => firings[i]))

  moved = order.map(i => firings[i])
  keeps_ties_by_indexes(moved, firings, order, (x, y) => x.date < y.date)
  stable_sorts_agree(book.firings_by_date(), moved, firings, (x, y) => x.date < y.date)
}

proof fn filtered_alike(book: Book, a: [Firing], b: [Firing], period: Period) {
  require are_alike_firings(a, b)
  claim are_alike_firings(
    a.filter(it => book.period_of(it.date) == period),
    b.filter(it => book.period_of(it.date) == period),
  )

  if a.size > 0 {
    filtered_alike(book, a[..a.size - 1], b[..b.size - 1], period)
  }
}

proof fn same_periods(a: Book, b: Book) {
  require are_alike_books(a, b)
  claim identical(a.fired_periods(), b.fired_periods())

  prove identical(
    a.firings.map(it => a.period_of(it.date)),
    b.firings.map(it => b.period_of(it.date)),
  )
}

proof fn comparisons_are_alike(a: Book, b: Book, repair: Repair) {
  require are_alike_books(a, b)
  claim are_alike_firings(around(a, repair).before, around(b, repair).before)
  claim are_alike_firings(around(a, repair).after, around(b, repair).after)

  same_periods(a, b)
  first_after = a.period_of(repair.date)
  if a.fired_periods().last_where(period => period < first_after) is some(earlier) {
    periods_are_alike(a, b, earlier)
  }

  // The same goes for the period after the repair.
  if a.fired_periods().first_where(period => period >= first_after) is some(later) {
    periods_are_alike(a, b, later)
  }
}

proof fn same_shades_and_harm(a: [Pot], b: [Pot]) {
  require a.size == b.size, every i in 0..a.size { are_alike_pots(a[i], b[i]) }
  claim identical(a.filter_map(pot => pot.shade), b.filter_map(pot => pot.shade))
  claim a.count(was_harmed) == b.count(was_harmed) and a.count(was_logged) == b.count(was_logged)

  if a.size > 0 { same_shades_and_harm(a[..a.size - 1], b[..b.size - 1]) }
}

proof fn one_report_is_fair(
  a: Change?,
  b: Change?,
  earlier: [Sample],
  later: [Sample],
  spot: Spot,
  measure: Measure,
) {
  require is_fair_report(a, earlier, later, spot, measure),
    is_fair_report(b, earlier, later, spot, measure)
  claim a == b
}
