// What the book leads one to expect of each spot in the next firing.
import ./book { Book }
import ./evidence { Sample, Verdict, own_weight, reading_at, samples_of, verdict_of }
import ./kiln { Spot }

// `weight` is how much is known of the spot, and `promise` is how well a pot should do there.
pub data Prospect { spot: Spot, verdict: Verdict, weight: Int, promise: Int }

const middling_promise = 50

// Only the firings since the last repair can prove a spot, or make it known. The ones before that
// are a first guess, which fresh evidence soon outweighs.
pub fn prospects_of(book: Book) -> List<Prospect> {
  latest = book.latest_period()
  recent = samples_of(book.firings_in(latest))
  previous = book.fired_periods().last_where(period => period < latest)
  earlier = previous.map(period => samples_of(book.firings_in(period))) else []
  book.next_load.kiln.spots().map(spot => prospect_at(spot, recent, earlier))
}

fn prospect_at(spot: Spot, recent: [Sample], earlier: [Sample]) -> Prospect {
  reading = reading_at(recent, spot)
  first_guess = promise_at(spot, earlier, middling_promise)
  Prospect {
    spot,
    verdict: verdict_of(reading),
    weight: reading?.weight() else 0,
    promise: promise_at(spot, recent, first_guess),
  }
}

// A faulty pot is worth nothing, whatever its color. The guess counts as one more pot in the spot,
// so that a single lucky neighbor doesn't outrank a long good record.
fn promise_at(spot: Spot, samples: [Sample], guess: Int) -> Int {
  reading = reading_at(samples, spot) else return guess
  seen = reading.mean(sample => if sample.faults.is_empty() { sample.shade.score } else { 0 })
  (seen * reading.weight() + guess * own_weight) / (reading.weight() + own_weight)
}
