// The lemmas that earlier_faults.stet's proofs use.
part of earlier_faults

proof fn results_are_the_same(a: [Firing], b: [Firing], batch: Str?) {
  require are_alike_firings(a, b)
  claim identical(results_in(a, batch), results_in(b, batch))

  prove every i in 0..a.size { identical(results_of(a[i], batch), results_of(b[i], batch)) } by {
    firings_give_the_same(a[i], b[i], batch)
  }

  flat_map_same(a, it => results_of(it, batch), b, it => results_of(it, batch))
}

proof fn firings_give_the_same(a: Firing, b: Firing, batch: Str?) {
  require a.id == b.id, are_alike_loads(a.load, b.load)
  claim identical(results_of(a, batch), results_of(b, batch))

  entries_give_the_same(a.id, a.load.pots.entry_list(), b.load.pots.entry_list(), batch)
}

proof fn entries_give_the_same(
  firing: Int,
  a: [MapEntry<PotId, Pot>],
  b: [MapEntry<PotId, Pot>],
  batch: Str?,
) {
  require are_alike_entries(a, b)
  claim identical(
    a.filter_map(it => if batch is none or batch == it.value.batch {
      result_of(firing, it.key, it.value)
    } else {
      none
    }),
    b.filter_map(it => if batch is none or batch == it.value.batch {
      result_of(firing, it.key, it.value)
    } else {
      none
    }),
  )

  if a.size > 0 {
    last = a.size - 1
    entries_give_the_same(firing, a[..last], b[..last], batch)
    pots_give_the_same(firing, a[last].key, a[last].value, b[last].value)
  }
}

proof fn pots_give_the_same(firing: Int, id: Int, a: Pot, b: Pot) {
  require are_alike_pots(a, b)
  claim identical(result_of(firing, id, a), result_of(firing, id, b))

  filter_same(
    Fault.all,
    it => a.faults.get(it) == some(:firing),
    it => b.faults.get(it) == some(:firing),
  )
}

proof fn periods_are_alike(a: Book, b: Book, period: Period) {
  require are_alike_books(a, b)
  claim are_alike_firings(a.firings_in(period), b.firings_in(period))

  dates = a.firings.map(it => it.date)
  order = order_of(dates, dates.size)
  sorted_by_position(a, order)
  sorted_by_position(b, order)
  filtered_alike(a, a.firings_by_date(), b.firings_by_date(), period)
}

proof fn filtered_alike(book: Book, a: [Firing], b: [Firing], period: Period) {
  require are_alike_firings(a, b)
  claim are_alike_firings(
    a.filter(it => book.period_of(it.date) == period),
    b.filter(it => book.period_of(it.date) == period),
  )

  if a.size > 0 {
    filtered_alike(book, a[..a.size - 1], b[..b.size - 1], period)
  }
}

proof fn what_counts_is_alike(a: Book, b: Book, these: Book, those: Book, batch: Str?) {
  require are_alike_books(a, b), is_what_counts(these, a, batch), is_what_counts(those, b, batch)
  claim are_alike_books(these, those)

  kept_firings_are_alike(a.firings, b.firings)
  (first, second) =
    (a.firings.filter(it => it.set_aside is none), b.firings.filter(it => it.set_aside is none))
  prove every i in 0..first.size {
    are_alike_loads(these.firings[i].load, those.firings[i].load)
  } by {
    kept_pots_are_alike(
      a,
      b,
      first[i].load.pots.entry_list(),
      second[i].load.pots.entry_list(),
      batch,
    )
  }
}

proof fn kept_firings_are_alike(a: [Firing], b: [Firing]) {
  require are_alike_firings(a, b)
  claim are_alike_firings(
    a.filter(it => it.set_aside is none),
    b.filter(it => it.set_aside is none),
  )

  if a.size > 0 { kept_firings_are_alike(a[..a.size - 1], b[..b.size - 1]) }
}

proof fn kept_pots_are_alike(
  a: Book,
  b: Book,
  these: [MapEntry<PotId, Pot>],
  those: [MapEntry<PotId, Pot>],
  batch: Str?,
) {
  require identical(a.batches_set_aside, b.batches_set_aside), are_alike_entries(these, those)
  claim are_alike_entries(
    these.filter(it => is_unmarked(a, it.value, batch)),
    those.filter(it => is_unmarked(b, it.value, batch)),
  )

  if these.size > 0 {
    kept_pots_are_alike(a, b, these[..these.size - 1], those[..those.size - 1], batch)
  }
}

proof fn same_periods(a: Book, b: Book) {
  require are_alike_books(a, b)
  claim identical(a.fired_periods(), b.fired_periods())

  prove identical(
    a.firings.map(it => a.period_of(it.date)),
    b.firings.map(it => b.period_of(it.date)),
  )
}

proof fn comparisons_are_alike(a: Book, b: Book, repair: Repair) {
  require are_alike_books(a, b)
  claim are_alike_firings(around(a, repair).before, around(b, repair).before)
  claim are_alike_firings(around(a, repair).after, around(b, repair).after)

  (these, those) = (counted(a), counted(b))
  what_counts_is_alike(a, b, these, those, none)
  same_periods(these, those)
  first_after = these.period_of(repair.date)
  if these.fired_periods().last_where(period => period < first_after) is some(earlier) {
    periods_are_alike(these, those, earlier)
  }

  // The same goes for the period after the repair.
  if these.fired_periods().first_where(period => period >= first_after) is some(later) {
    periods_are_alike(these, those, later)
  }
}

proof fn same_shades_and_harm(a: [Pot], b: [Pot]) {
  require a.size == b.size, every i in 0..a.size { are_alike_pots(a[i], b[i]) }
  claim identical(a.filter_map(pot => pot.shade), b.filter_map(pot => pot.shade))
  claim a.count(was_harmed) == b.count(was_harmed) and a.count(was_logged) == b.count(was_logged)

  if a.size > 0 { same_shades_and_harm(a[..a.size - 1], b[..b.size - 1]) }
}

proof fn one_report_is_fair(
  a: Change?,
  b: Change?,
  earlier: [Sample],
  later: [Sample],
  spot: Spot,
  measure: Measure,
) {
  require is_fair_report(a, earlier, later, spot, measure),
    is_fair_report(b, earlier, later, spot, measure)
  claim a == b
}
