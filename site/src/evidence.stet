// Pools the pots that were fired near a spot into a reading of that spot.
import ./book { Book, Firing, FiringId, Period }
import ./claims/standards {
  came_out_well, color_near, colored_weight_near, deserves_promising, deserves_proven,
  deserves_slipping, ends_badly, faults_near, fired_in, fired_since_repair, good_count,
  good_pots_at, harm_near, harm_to, has_good_record, has_pot_near, is_fair_color, is_near,
  is_rounded, result_of, results_in, times_counted, was_logged, weight_near,
}
import ./kiln { Kiln, Spot }
import ./loads { PotId }
import ./pots { Fault, Pot, Shade, Trouble }
import ./set_aside { Mark, counted, is_counted, marks_over }

part proofs/evidence

// What one fired pot says about where it stood. The map, the shifts and the recommendations see
// pots only as samples, and a sample has no place for a fault that was present before firing.
pub data Sample { firing: FiringId, pot: PotId, spot: Spot, shade: Shade?, faults: List<Fault> }

// A pot is no evidence until it has been logged.
pub fn sample_of(firing: FiringId, id: PotId, pot: Pot) -> Sample? {
  claim identical(result, result_of(firing, id, pot))
  claim (result is none) == (pot.spot is none or not was_logged(pot))
  claim if result is some(sample) { pot.spot == sample.spot and pot.shade == sample.shade }
  claim if result is some(sample) {
    every fault: Fault {
      sample.faults.has(fault) == (pot.faults.get(fault) == some(:firing))
    }
  }

  if not pot.is_logged() { return none }
  Sample { firing, pot: id, spot: try pot.spot, shade: pot.shade, faults: pot.faults_from(:firing) }
}

// Gives the samples of these firings, from one glaze batch or from all of them.
pub fn samples_of(firings: [Firing], batch: Str? = none) -> List<Sample> {
  claim identical(result, results_in(firings, batch))

  var samples = List<Sample>()
  for firing in firings {
    for id, pot in firing.load.pots {
      if batch is some(wanted) and pot.batch != wanted { continue }
      if sample_of(firing.id, id, pot) is some(sample) { samples.push(sample) }
    }
  }

  samples
}

// Gives what a period's map is drawn from: the pots that count, with the latest last.
pub fn samples_in(book: Book, period: Period, batch: Str? = none) -> List<Sample> {
  claim identical(result, results_in(fired_in(counted(book, batch: batch), period), batch))

  samples_of(counted(book, batch: batch).firings_in(period), batch: batch)
}

// Gives the shelves that a period's map is drawn on. The current map has the next load's. On an
// earlier one, a set-aside firing has no say, unless its period has no other to draw.
pub fn kiln_in(book: Book, period: Period) -> Kiln {
  if period == book.latest_period() { return book.next_load.kiln }
  firings = book.firings_in(period)
  counting = firings.filter(firing => is_counted(firing))
  book.kiln_for(if counting.is_empty() { firings } else { counting })
}

pub data LeftOut { sample: Sample, marks: List<Mark> }

// Gives the logged pots of a map's period and batch that it leaves out, with the latest last.
pub fn left_out_of(book: Book, period: Period, batch: Str? = none) -> List<LeftOut> {
  var left_out = List<LeftOut>()
  for firing in book.firings_in(period) {
    for id, pot in firing.load.pots {
      if batch is some(wanted) and pot.batch != wanted { continue }
      marks = marks_over(book, firing, pot, batch: batch)
      if not marks.is_empty() and sample_of(firing.id, id, pot) is some(sample) {
        left_out.push(LeftOut { sample, marks })
      }
    }
  }

  left_out
}

// Gives what's known of the kiln as it is now, which is what the next load goes by.
pub fn recent_samples(book: Book) -> List<Sample> {
  claim identical(result, results_in(fired_since_repair(counted(book)), none))

  samples_in(book, book.latest_period())
}

// The weight of a pot that stood in the very spot.
pub const own_weight = 6

// How much a pot that stood at `a` counts toward `b`.
pub fn nearness(a: Spot, b: Spot) -> Int {
  claim 0 <= result <= own_weight and (result > 0) == is_near(a, b)
  claim result == times_counted(a, b)

  match ((a.shelf - b.shelf).abs(), (a.row - b.row).abs(), (a.column - b.column).abs()) {
    (0, 0, 0) => own_weight
    (0, 0, 1) | (0, 1, 0) => 2
    (0, 1, 1) | (1, 0, 0) => 1
    else => 0
  }
}

// What's known of a spot. There's no reading without a pot to base it on. The pots stay in the
// order of their firings.
pub type Reading { pub readonly spot: Spot, pub readonly nearby: List<Sample> }
  claim @nearby.size > 0
  claim every sample in @nearby { is_near(sample.spot, @spot) }

// A spot is unknown, which is none, exactly when no pot was fired near it.
pub fn reading_at(samples: [Sample], spot: Spot) -> Reading? {
  claim (result is none) == (every sample in samples { not is_near(sample.spot, spot) })
  claim if result is some(reading) {
    reading.spot == spot and reading.nearby == samples.filter(it => nearness(it.spot, spot) > 0)
  }

  nearby = samples.filter(it => nearness(it.spot, spot) > 0)
  if nearby.is_empty() { return none }
  Reading { spot, nearby }
}

// Adds up a measure of each nearby pot, counting the nearest ones most.
fn Reading.pooled(self, measure: fn(Sample) -> Int) -> Int {
  @nearby.sum(sample => nearness(sample.spot, @spot) * measure(sample))
}

pub fn Reading.weight(self) -> Int {
  claim result == weight_near(@nearby, @spot) and result > 0

  @pooled(_ => 1)
}

// The weighted mean of a measure, to the nearest whole number.
pub fn Reading.mean(self, measure: fn(Sample) -> Int) -> Int {
  rounded_mean(@pooled(measure), @weight())
}

// The same for a measure of color, which leaves out the pots that have none.
pub fn Reading.color_mean(self, measure: fn(Shade) -> Int) -> Int? {
  weight = @pooled(sample => if sample.shade is none { 0 } else { 1 })
  if weight == 0 { return none }
  rounded_mean(
    @pooled(sample => if sample.shade is some(shade) { measure(shade) } else { 0 }),
    weight,
  )
}

pub fn rounded_mean(total: Int, count: Int) -> Int {
  claim if total >= 0 and count > 0 { is_rounded(result, total, count) }

  (2 * total + count) / (2 * count)
}

// How green the spot fires, from 10 for straw or milky to 100 for jade.
pub fn Reading.score(self) -> Int? {
  claim is_fair_color(result, @nearby, @spot)

  @color_mean(shade => shade.score)
}

pub fn Reading.fault_percent(self) -> Int {
  claim is_rounded(result, faults_near(@nearby, @spot), weight_near(@nearby, @spot))

  @mean(sample => if sample.faults.is_empty() { 0 } else { 100 })
}

pub fn Reading.shade_percent(self, shade: Shade) -> Int {
  @color_mean(it => if it == shade { 100 } else { 0 }) else 0
}

// The samples that stood in the very spot.
pub fn Reading.own(self) -> List<Sample> { @nearby.filter(sample => sample.spot == @spot) }

// Knowledge is thin until it weighs as much as two pots in the very spot.
pub fn is_thin_weight(weight: Int) -> Bool { weight < 2 * own_weight }

pub fn Reading.is_thin(self) -> Bool {
  claim result == (weight_near(@nearby, @spot) < 12)

  is_thin_weight(@weight())
}

pub const green_score = 70
pub const tolerable_fault_percent = 25

pub fn Sample.is_good(self) -> Bool {
  @shade is some(shade) and shade.score >= green_score and @faults.is_empty()
}

fn Reading.is_green(self) -> Bool { @score() is some(score) and score >= green_score }

// How much of the missing green one trouble accounts for.
fn Reading.loss_to(self, trouble: Trouble) -> Int {
  @pooled(sample => if sample.shade is some(shade) and shade.trouble == trouble {
    100 - shade.score
  } else {
    0
  })
}

pub table Verdict | label: Str        | advice: Str {
  unknown         | "Unknown"         | "This map has no logged pot here or next to it. A test tile would tell you."
  thin            | "Thin evidence"   | "Too few pots have been fired near here to trust the figures."
  proven          | "Proven"          | "Its own pots come out green and sound. Give it your best work."
  slipping        | "Slipping"        | "It's green around here, but neither of its own two latest pots came out green and sound."
  faulty          | "Prone to faults" | "More than a quarter of the pots around here are harmed."
  promising       | "Promising"       | "It's green around here, but its own pots haven't proven the spot."
  airy            | "Too much air"    | "Oxygen reaches the glaze here, and often turns it olive or straw."
  cool            | "Too cool"        | "The glaze doesn't melt fully here, and often stays gray or milky."
}

pub fn verdict_of(found: read Reading?) -> Verdict {
  claim (result == :unknown) == (found is none)
  claim (result == :proven) == (found is some(it) and deserves_proven(it.nearby, it.spot))
  claim (result == :slipping) == (found is some(it) and deserves_slipping(it.nearby, it.spot))
  claim (result == :promising) == (found is some(it) and deserves_promising(it.nearby, it.spot))
  claim (result == :thin) == (found is some(it) and weight_near(it.nearby, it.spot) < 12)

  reading = found else return :unknown
  prove weight_near(reading.nearby, reading.spot) >= 6 * good_count(reading.nearby, reading.spot)
  prove weight_near(reading.nearby, reading.spot) >= 6 * reading.own().size
  if reading.is_thin() { return :thin }
  if reading.fault_percent() > tolerable_fault_percent { return :faulty }
  if not reading.is_green() {
    return if reading.loss_to(:air) >= reading.loss_to(:cold) { :airy } else { :cool }
  }

  // It's green and sound around here, so the spot's own pots decide the rest.
  own = reading.own()
  prove own.count(it => it.is_good()) == good_count(reading.nearby, reading.spot)
  prove has_done_well(own) == has_good_record(reading.nearby, reading.spot)
  prove has_gone_bad(own) == ends_badly(reading.nearby, reading.spot)
  if has_gone_bad(own) { :slipping } else if has_done_well(own) { :proven } else { :promising }
}

// However good its record and its neighbors are, a spot isn't trusted just after two poor pots.
fn has_gone_bad(own: [Sample]) -> Bool {
  own is [.., previous, latest] and not previous.is_good() and not latest.is_good()
}

// Good neighbors aren't enough to prove a spot. It needs a record of its own as well.
fn has_done_well(own: [Sample]) -> Bool {
  good = own.count(it => it.is_good())
  good >= 2 and 4 * good >= 3 * own.size
}

// Leaving out the distant pots changes nothing, so these hold of all that's being pooled.
pub proof fn verdicts_are_deserved(samples: [Sample], spot: Spot) {
  spec verdict = verdict_of(reading_at(samples, spot))
  claim (verdict == :unknown) == (every sample in samples { not is_near(sample.spot, spot) })
  claim (verdict == :thin) == (0 < weight_near(samples, spot) < 12)
  claim (verdict == :proven) == deserves_proven(samples, spot)
  claim (verdict == :slipping) == deserves_slipping(samples, spot)
  claim (verdict == :promising) == deserves_promising(samples, spot)
  claim if reading_at(samples, spot) is some(reading) {
    reading.weight() == weight_near(samples, spot)
      and is_fair_color(reading.score(), samples, spot)
      and is_rounded(reading.fault_percent(), faults_near(samples, spot), reading.weight())
  }

  distant_pots_add_nothing(samples, spot)
}

// The same, from a book's pots all the way to its map, for any period and any glaze batch.
pub proof fn map_goes_by_pots(book: Book, period: Period, batch: Str?, spot: Spot) {
  spec verdict = verdict_of(reading_at(samples_in(book, period, batch: batch), spot))
  spec firings = fired_in(counted(book, batch: batch), period)
  claim (verdict == :unknown) == not has_pot_near(firings, batch, spot)
  claim (verdict == :proven) == deserves_proven(results_in(firings, batch), spot)
  claim (verdict == :slipping) == deserves_slipping(results_in(firings, batch), spot)
  claim (verdict == :promising) == deserves_promising(results_in(firings, batch), spot)
  claim if verdict == :proven { good_pots_at(firings, spot) >= 2 }

  verdicts_are_deserved(samples_in(book, period, batch: batch), spot)
  results_are_pots(firings, batch, spot)
  good_results_are_good_pots(firings, batch, spot)
}

// The harm: every fault from a firing is in its spot's share of faults, and nothing else is.
pub proof fn every_fault_counts(book: Book, period: Period, batch: Str?, spot: Spot) {
  spec harm = harm_near(fired_in(counted(book, batch: batch), period), batch, spot)
  claim if reading_at(samples_in(book, period, batch: batch), spot) is some(reading) {
    is_rounded(reading.fault_percent(), 100 * harm, reading.weight())
  } else {
    harm == 0
  }

  verdicts_are_deserved(samples_in(book, period, batch: batch), spot)
  faults_are_harmed_pots(fired_in(counted(book, batch: batch), period), batch, spot)
}
