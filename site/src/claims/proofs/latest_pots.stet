// The lemmas that latest_pots.stet's proof uses.
part of latest_pots

spec fn own_results(
  book: Book,
  firings: [Firing],
  period: Period,
  batch: Str?,
  spot: Spot,
) -> List<Sample> {
  results_in(in_period(book, firings, period), batch).filter(it => it.spot == spot)
}

proof fn results_join(
  book: Book,
  a: [Firing],
  b: [Firing],
  period: Period,
  batch: Str?,
  spot: Spot,
) {
  claim identical(
    own_results(book, a + b, period, batch, spot),
    own_results(book, a, period, batch, spot) + own_results(book, b, period, batch, spot),
  )
}

proof fn own_pots_give_results(
  book: Book,
  firings: [Firing],
  period: Period,
  batch: Str?,
  spot: Spot,
) {
  claim if any it in firings { has_own_pot(book, it, period, batch, spot) } {
    own_results(book, firings, period, batch, spot).size > 0
  }
}

proof fn bad_pots_give_bad_results(
  book: Book,
  firings: [Firing],
  period: Period,
  batch: Str?,
  spot: Spot,
) {
  require every it in firings {
    not has_own_pot(book, it, period, batch, spot) or went_badly(it, spot)
  }

  claim every it in own_results(book, firings, period, batch, spot) { not is_good_result(it) }

  prove every firing in in_period(book, firings, period) {
    every it in results_of(firing, batch) { it.spot != spot or not is_good_result(it) }
  }
}

// From some firing on, the spot gave two pots or more, and no good one.
proof fn last_firings_decide(
  book: Book,
  firings: [Firing],
  from: Int,
  last: Int,
  period: Period,
  batch: Str?,
  spot: Spot,
) {
  require 0 <= from < last < firings.size
  require has_own_pot(book, firings[from], period, batch, spot),
    has_own_pot(book, firings[last], period, batch, spot)
  require every i in from..firings.size {
    not has_own_pot(book, firings[i], period, batch, spot) or went_badly(firings[i], spot)
  }

  spec own = own_results(book, firings, period, batch, spot)
  claim own.size >= 2
    and not is_good_result(own[own.size - 1])
    and not is_good_result(own[own.size - 2])

  // The results from `from` on are the last ones. They include two, and none is good.
  results_join(book, firings[..from], firings[from..], period, batch, spot)
  results_join(book, firings[from..last], firings[last..], period, batch, spot)
  own_pots_give_results(book, firings[from..last], period, batch, spot)
  own_pots_give_results(book, firings[last..], period, batch, spot)
  bad_pots_give_bad_results(book, firings[from..], period, batch, spot)
}
