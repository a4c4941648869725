// Compares the kiln before and after a repair, spot by spot.
import ./book { Book, Firing, Repair }
import ./claims/standards {
  Side, compared_results, fired_in, fired_just_after, fired_just_before, has_repair_between,
  is_fair_report, is_near, is_rounded, is_two_standard_errors, points, points_near, side_at,
  times_counted, weight_near,
}
import ./evidence { Reading, Sample, nearness, reading_at, samples_of }
import ./kiln { Spot }
import ./set_aside { counted }

part proofs/shifts

pub table Measure | label: Str {
  color           | "Color"
  faults          | "Faults"
}

// A pot with no color has no say in whether the color changed.
fn Measure.samples_in(self, firings: [Firing]) -> List<Sample> {
  claim identical(result, compared_results(firings, self))

  samples_of(firings).filter(sample => self == :faults or sample.shade is not none)
}

// Both measures run from 0 to 100, so one threshold serves for them.
fn Measure.of(self, sample: Sample) -> Int {
  claim result == points(sample, self)

  match self {
    :color => sample.shade?.score else panic("only colored pots are compared by color")
    :faults => if sample.faults.is_empty() { 0 } else { 100 }
  }
}

fn Measure.mean_of(self, reading: Reading) -> Int {
  claim is_rounded(result, points_near(reading.nearby, reading.spot, self), reading.weight())

  reading.mean(sample => @of(sample))
}

pub const least_shift = 20

pub table Trend | label: Str {
  better        | "Better"
  worse         | "Worse"
  steady        | "Steady"
}

pub data Change { before: Int, after: Int, trend: Trend }

pub data Comparison { before: List<Firing>, after: List<Firing> }

// Finds the firings that count on each side of a repair, as far as the next repairs. Repairs that
// have no such firing between them can't be told apart, so they share a comparison.
pub fn around(whole: Book, repair: Repair) -> Comparison {
  claim if whole.repairs.has(repair) {
    is_permutation(result.before, fired_just_before(counted(whole), repair.date))
      and is_permutation(result.after, fired_just_after(counted(whole), repair.date))
  }

  book = counted(whole)
  periods = book.fired_periods()
  first_after = book.period_of(repair.date)
  earlier = periods.last_where(period => period < first_after)
  later = periods.first_where(period => period >= first_after)
  proof if book.repairs.has(repair) {
    last_period_before(book, repair, earlier)
    first_period_after(book, repair, later)
  }

  Comparison {
    before: earlier.map(period => book.firings_in(period)) else [],
    after: later.map(period => book.firings_in(period)) else [],
  }
}

// Has an entry for each of the spots that can be compared.
pub fn Comparison.changes(self, spots: [Spot], measure: Measure) -> Map<Spot, Change> {
  claim every spot in spots {
    is_fair_report(
      result.get(spot),
      compared_results(@before, measure),
      compared_results(@after, measure),
      spot,
      measure,
    )
  }

  claim every spot, _ in result { spots.has(spot) }

  (before, after) = (measure.samples_in(@before), measure.samples_in(@after))
  var changes = Map<Spot, Change>()
  for spot in spots {
    if change_at(before, after, spot, measure) is some(change) { changes[spot] = change }
  }

  changes
}

// A spot can only be compared if it's well known on both sides of the repair.
fn change_at(earlier: [Sample], later: [Sample], spot: Spot, measure: Measure) -> Change? {
  claim is_fair_report(result, earlier, later, spot, measure)

  proof {
    nearby_is_enough(earlier, spot, measure)
    nearby_is_enough(later, spot, measure)
  }

  (old_reading, new_reading) = (try reading_at(earlier, spot), try reading_at(later, spot))
  if old_reading.is_thin() or new_reading.is_thin() { return none }
  (before, after) = (measure.mean_of(old_reading), measure.mean_of(new_reading))
  gap = (after - before).abs()
  if gap < least_shift or not is_beyond_luck(gap, old_reading, new_reading, measure) {
    return Change { before, after, trend: :steady }
  }

  is_better = (after > before) == (measure == :color)
  Change { before, after, trend: if is_better { :better } else { :worse } }
}

// The harm: however the pots scatter, a move of 50 points isn't put down to luck once each side
// weighs as much as eight pots in the spot.
pub proof fn large_moves_are_reported(
  report: Change?,
  earlier: [Sample],
  later: [Sample],
  spot: Spot,
  measure: Measure,
) {
  require is_fair_report(report, earlier, later, spot, measure)
  require weight_near(earlier, spot) >= 48, weight_near(later, spot) >= 48
  claim report is some(change)
    and (change.trend != :steady or -50 < change.after - change.before < 50)

  side_is_bounded(earlier, spot, measure)
  side_is_bounded(later, spot, measure)  // The same bounds hold on both sides.
  if report is some(change) {
    gap = max(change.after - change.before, change.before - change.after)
    if gap >= 50 {
      luck_is_bounded(gap, side_at(earlier, spot, measure), side_at(later, spot, measure))
    }
  }
}

// Pots differ from firing to firing even when the kiln is the same, but such luck seldom makes a
// gap of two standard errors of the difference between the two weighted means. That's when
//
//     gap² ≥ 4 × variance × (the uncertainty before + the uncertainty after)
//
// It's multiplied out into whole numbers, since floats can round a tie the wrong way.
fn is_beyond_luck(gap: Int, before: Reading, after: Reading, measure: Measure) -> Bool {
  claim result == is_two_standard_errors(
    gap,
    side_at(before.nearby, before.spot, measure),
    side_at(after.nearby, after.spot, measure),
  )

  proof {
    all_are_near(before.nearby, before.spot, measure)
    all_are_near(after.nearby, after.spot, measure)
  }

  variance = variance_of(before.nearby + after.nearby, measure)
  (early, late) = (uncertainty(before), uncertainty(after))
  proof multiplied_out(
    gap,
    side_at(before.nearby, before.spot, measure),
    side_at(after.nearby, after.spot, measure),
    variance,
    early,
    late,
  )
  variance.under * early.under * late.under * gap * gap
    >= 4 * variance.over * (early.over * late.under + late.over * early.under)
}

data Fraction { over: i128, under: i128 }

fn variance_of(samples: [Sample], measure: Measure) -> Fraction {
  spec points_total = samples.sum(it => points(it, measure))
  claim result.over
    == samples.size * samples.sum(it => points(it, measure) * points(it, measure))
      - points_total * points_total
  claim result.under == samples.size * samples.size

  count = i128(samples.size)
  total = i128(samples.sum(it => measure.of(it)))
  squares = samples.sum(it => measure.of(it) * measure.of(it))
  Fraction { over: count * squares - total * total, under: count * count }
}

// For n pots of equal weight, this is 1/n.
fn uncertainty(reading: Reading) -> Fraction {
  claim result.over == reading.nearby.sum(
    it => times_counted(it.spot, reading.spot) * times_counted(it.spot, reading.spot)
  )
  claim result.under == reading.weight() * reading.weight()

  squares = reading.nearby.sum(sample => nearness(sample.spot, reading.spot).pow(2))
  weight = i128(reading.weight())
  Fraction { over: squares, under: weight * weight }
}

pub table Finding | label: Str {
  too_soon        | "Too little to compare"
  steady          | "No clear shift"
  slight          | "A few spots changed"
  shifted         | "The pattern shifted"
}

// Among many spots, a few will seem to change by luck. So a shift takes at least one in ten.
pub fn finding_of(changes: [Change]) -> Finding {
  spec moved = changes.count(it => it.trend == :better or it.trend == :worse)
  claim (result == :too_soon) == (changes.size == 0)
  claim (result == :steady) == (changes.size > 0 and moved == 0)
  claim (result == :shifted) == (moved > 0 and moved * 10 >= changes.size)

  changed = changes.count(change => change.trend != :steady)
  if changes.is_empty() { return :too_soon }
  if changed == 0 { return :steady }
  if 10 * changed < changes.size { :slight } else { :shifted }
}
