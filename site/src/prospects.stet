// What the book leads one to expect of each spot in the next firing.
import ./book { Book }
import ./claims/standards {
  deserves_promising, deserves_proven, deserves_slipping, fired_since_repair, is_near,
  is_promising_now, is_proven_now, is_slipping_now, is_unknown_now, weight_near, weight_now,
}
import ./evidence {
  Sample, Verdict, own_weight, reading_at, recent_samples, samples_in, verdict_of,
}
import ./kiln { Spot }
import ./set_aside { counted }

// `weight` is how much is known of the spot, and `promise` is how well a pot should do there.
pub data Prospect { spot: Spot, verdict: Verdict, weight: Int, promise: Int }

const middling_promise = 50

// Only the firings since the last repair can prove a spot, or make it known. The ones before that
// are a first guess, which fresh evidence soon outweighs.
pub fn prospects_of(book: Book) -> List<Prospect> {
  claim every spot: Spot {
    book.next_load.kiln.has(spot) == (any it in result { it.spot == spot })
  }

  claim every it in result {
    (it.verdict == :proven) == is_proven_now(counted(book), it.spot)
      and (it.verdict == :slipping) == is_slipping_now(counted(book), it.spot)
      and (it.verdict == :promising) == is_promising_now(counted(book), it.spot)
      and (it.verdict == :unknown) == is_unknown_now(counted(book), it.spot)
      and it.weight == weight_now(counted(book), it.spot)
  }

  recent = recent_samples(book)
  prove every spot: Spot {
    (every it in recent { not is_near(it.spot, spot) }) == is_unknown_now(counted(book), spot)
  } by {
    evidence.results_are_pots(fired_since_repair(counted(book)), none, spot)
  }

  previous = counted(book).fired_periods().last_where(period => period < book.latest_period())
  earlier = previous.map(period => samples_in(book, period)) else []
  book.next_load.kiln.spots().map(spot => prospect_at(spot, recent, earlier))
}

fn prospect_at(spot: Spot, recent: [Sample], earlier: [Sample]) -> Prospect {
  claim result.spot == spot and result.weight == weight_near(recent, spot)
  claim (result.verdict == :proven) == deserves_proven(recent, spot)
  claim (result.verdict == :slipping) == deserves_slipping(recent, spot)
  claim (result.verdict == :promising) == deserves_promising(recent, spot)
  claim (result.verdict == :unknown) == (every it in recent { not is_near(it.spot, spot) })

  proof evidence.verdicts_are_deserved(recent, spot)
  reading = reading_at(recent, spot)
  first_guess = promise_at(spot, earlier, middling_promise)
  Prospect {
    spot,
    verdict: verdict_of(reading),
    weight: reading?.weight() else 0,
    promise: promise_at(spot, recent, first_guess),
  }
}

// A faulty pot is worth nothing, whatever its color. The guess counts as one more pot in the spot,
// so that a single lucky neighbor doesn't outrank a long good record.
fn promise_at(spot: Spot, samples: [Sample], guess: Int) -> Int {
  reading = reading_at(samples, spot) else return guess
  seen = reading.mean(sample => if sample.faults.is_empty() and sample.shade is some(shade) {
    shade.score
  } else {
    0
  })

  (seen * reading.weight() + guess * own_weight) / (reading.weight() + own_weight)
}
