// The lemmas that shifts.stet's proofs use.
part of shifts

proof fn repairs_part_periods(repairs: [Repair], early: Date, late: Date) {
  spec (first, second) =
    (repairs.count(it => it.date <= early), repairs.count(it => it.date <= late))
  claim if early <= late { first <= second }
  claim (first < second) == (any it in repairs { early < it.date and it.date <= late })

  if repairs.size > 0 {
    repairs_part_periods(repairs[..repairs.size - 1], early, late)
  }
}

proof fn periods_follow_dates(book: Book, repair: Repair) {
  require book.repairs.has(repair)
  claim every firing in book.firings {
    (book.period_of(firing.date) < book.period_of(repair.date)) == (firing.date < repair.date)
  }

  claim every a in book.firings {
    every b in book.firings {
      (book.period_of(a.date) < book.period_of(b.date)) == has_repair_between(book, a.date, b.date)
    }
  }

  prove every firing in book.firings {
    (book.period_of(firing.date) < book.period_of(repair.date)) == (firing.date < repair.date)
  } by {
    repairs_part_periods(book.repairs, firing.date, repair.date)
  }

  prove every a in book.firings {
    every b in book.firings {
      (book.period_of(a.date) < book.period_of(b.date)) == has_repair_between(book, a.date, b.date)
    }
  } by {
    repairs_part_periods(book.repairs, a.date, b.date)
  }
}

proof fn last_period_before(book: Book, repair: Repair, found: Int?) {
  require book.repairs.has(repair)

  spec limit = book.period_of(repair.date)

  require every it in book.firings {
    if book.period_of(it.date) < limit {
      found is some(period) and book.period_of(it.date) <= period
    }
  }

  require if found is some(period) {
    period < limit and any it in book.firings { book.period_of(it.date) == period }
  }

  claim if found is some(period) {
    identical(fired_just_before(book, repair.date), fired_in(book, period))
  } else {
    fired_just_before(book, repair.date).size == 0
  }

  periods_follow_dates(book, repair)
}

proof fn first_period_after(book: Book, repair: Repair, found: Int?) {
  require book.repairs.has(repair)

  spec limit = book.period_of(repair.date)

  require every it in book.firings {
    if book.period_of(it.date) >= limit {
      found is some(period) and book.period_of(it.date) >= period
    }
  }

  require if found is some(period) {
    period >= limit and any it in book.firings { book.period_of(it.date) == period }
  }

  claim if found is some(period) {
    identical(fired_just_after(book, repair.date), fired_in(book, period))
  } else {
    fired_just_after(book, repair.date).size == 0
  }

  periods_follow_dates(book, repair)
}
