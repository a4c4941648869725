// A spot is never called proven or promising when its own two latest logged pots both came out
// badly. This goes by the book's own pots and dates, and not by any list that has been sorted or
// pooled.
import ../book { Book, Firing, Period, order_of, sorted_by_position }
import ../evidence { Sample, reading_at, samples_in, verdict_of }
import ../kiln { Spot }
import ../pots { Pot }
import ../set_aside { counted }
import ./standards {
  by_date, came_out_well, ends_badly, fired_in, in_period, is_good_result, results_in, results_of,
  was_logged,
}

part proofs/latest_pots

spec fn is_own(pot: Pot, batch: Str?, spot: Spot) -> Bool {
  pot.spot == spot and was_logged(pot) and (batch is none or batch == pot.batch)
}

spec fn has_own_pot(book: Book, firing: Firing, period: Period, batch: Str?, spot: Spot) -> Bool {
  book.repairs.count(repair => repair.date <= firing.date) == period
    and any _, pot in firing.load.pots { is_own(pot, batch, spot) }
}

spec fn went_badly(firing: Firing, spot: Spot) -> Bool {
  every _, pot in firing.load.pots { pot.spot != spot or not came_out_well(pot) }
}

// On one day, the firing that was added later is later.
spec fn is_later(firings: [Firing], a: Int, b: Int) -> Bool {
  require 0 <= a < firings.size, 0 <= b < firings.size

  firings[a].date > firings[b].date or (firings[a].date == firings[b].date and a > b)
}

// `latest` and `previous` are where the firings of those two pots are among those that count.
pub proof fn bad_spots_are_never_trusted(
  whole: Book,
  period: Period,
  batch: Str?,
  spot: Spot,
  latest: Int,
  previous: Int,
) {
  spec book = counted(whole, batch: batch)
  spec firings = book.firings

  require 0 <= latest < firings.size, 0 <= previous < firings.size
  require has_own_pot(book, firings[previous], period, batch, spot)
  require every i in 0..firings.size {
    (is_later(firings, i, previous) and has_own_pot(book, firings[i], period, batch, spot))
      == (i == latest)
  }

  require went_badly(firings[latest], spot), went_badly(firings[previous], spot)

  spec verdict = verdict_of(reading_at(samples_in(whole, period, batch: batch), spot))
  claim verdict != :proven
  claim verdict != :promising

  order = order_of(firings.map(it => it.date), firings.size)
  sorted_by_position(book, order)
  prove range_list(0, firings.size)[previous] == previous
  prove range_list(0, firings.size)[latest] == latest
  prove order.has(previous) and order.has(latest)
  if order.find(previous) is some(from) and order.find(latest) is some(last) {
    sorted = book.firings_by_date()
    prove from < last
    prove every i in from..sorted.size {
      not has_own_pot(book, sorted[i], period, batch, spot) or went_badly(sorted[i], spot)
    }

    last_firings_decide(book, sorted, from, last, period, batch, spot)
    stable_sorts_agree(sorted, by_date(book), firings, (a, b) => a.date < b.date)
    prove ends_badly(results_in(fired_in(book, period), batch), spot)
  }

  evidence.map_goes_by_pots(whole, period, batch, spot)
}
