// A spot is never called proven when its own two latest logged pots both came out badly. This goes
// by the book's own pots and dates, and not by any list that has been sorted or pooled.
import ./book { Book, Firing, Period }
import ./evidence { reading_at, samples_in, verdict_of }
import ./kiln { Spot }
import ./pots { Pot }
import ./standards { came_out_well, was_logged }

spec fn is_own(pot: Pot, batch: Str?, spot: Spot) -> Bool {
  pot.spot == spot and was_logged(pot) and (batch is none or batch == pot.batch)
}

spec fn has_own_pot(book: Book, firing: Firing, period: Period, batch: Str?, spot: Spot) -> Bool {
  book.repairs.count(repair => repair.date <= firing.date) == period
    and any _, pot in firing.load.pots { is_own(pot, batch, spot) }
}

spec fn went_badly(firing: Firing, spot: Spot) -> Bool {
  every _, pot in firing.load.pots { pot.spot != spot or not came_out_well(pot) }
}

// On one day, the firing that was added later is later.
spec fn is_later(firings: [Firing], a: Int, b: Int) -> Bool {
  require 0 <= a < firings.size, 0 <= b < firings.size

  firings[a].date > firings[b].date or (firings[a].date == firings[b].date and a > b)
}

// `latest` and `previous` are where the firings of those two pots are in the book.
pub proof fn bad_spots_are_never_proven(
  book: Book,
  period: Period,
  batch: Str?,
  spot: Spot,
  latest: Int,
  previous: Int,
) {
  spec firings = book.firings

  require 0 <= latest < firings.size, 0 <= previous < firings.size
  require has_own_pot(book, firings[previous], period, batch, spot)
  require every i in 0..firings.size {
    (is_later(firings, i, previous) and has_own_pot(book, firings[i], period, batch, spot))
      == (i == latest)
  }

  require went_badly(firings[latest], spot), went_badly(firings[previous], spot)

  claim verdict_of(reading_at(samples_in(book, period, batch: batch), spot)) != :proven
}
