// README.md's rules for judging a spot, as the claims of other files state them. The numbers are
// written out, and none of the code is called, so that one slip can't change both.
import ./evidence { Sample }
import ./kiln { Spot }
import ./pots { Shade }

// Two spots are near if they're the same, touch on one shelf, or are one right above the other.
pub spec fn is_near(a: Spot, b: Spot) -> Bool {
  if a.shelf == b.shelf {
    -1 <= a.row - b.row <= 1 and -1 <= a.column - b.column <= 1
  } else {
    -1 <= a.shelf - b.shelf <= 1 and a.row == b.row and a.column == b.column
  }
}

// How many times a pot that stood at `a` counts toward `b`.
pub spec fn times_counted(a: Spot, b: Spot) -> Int {
  if not is_near(a, b) { return 0 }
  if a == b { return 6 }
  if a.shelf == b.shelf and (a.row == b.row or a.column == b.column) { 2 } else { 1 }
}

pub spec fn color_points(shade: Shade) -> Int {
  match shade {
    :jade => 100
    :green => 80
    :olive | :gray => 45
    :straw | :milky => 10
  }
}

pub spec fn fault_points(sample: Sample) -> Int {
  if sample.faults.size > 0 { 100 } else { 0 }
}

pub spec fn weight_near(samples: [Sample], spot: Spot) -> Int {
  samples.sum(it => times_counted(it.spot, spot))
}

pub spec fn color_near(samples: [Sample], spot: Spot) -> Int {
  samples.sum(it => times_counted(it.spot, spot) * color_points(it.shade))
}

pub spec fn faults_near(samples: [Sample], spot: Spot) -> Int {
  samples.sum(it => times_counted(it.spot, spot) * fault_points(it))
}

// The figure is total / weight, to the nearest whole number. A half goes up.
pub spec fn is_rounded(figure: Int, total: Int, weight: Int) -> Bool {
  (2 * figure - 1) * weight <= 2 * total < (2 * figure + 1) * weight
}

pub spec fn good_count(samples: [Sample], spot: Spot) -> Int {
  samples.count(it => it.spot == spot and (it.shade is :jade | :green) and it.faults.size == 0)
}

// Two green and sound pots of its own, which are three in four of its own, and pooled figures that
// round to at least 70 for color and at most 25 for faults.
pub spec fn deserves_proven(samples: [Sample], spot: Spot) -> Bool {
  good_count(samples, spot) >= 2
    and 4 * good_count(samples, spot) >= 3 * samples.count(it => it.spot == spot)
    and 10 * color_near(samples, spot) >= 695 * weight_near(samples, spot)
    and 10 * faults_near(samples, spot) < 255 * weight_near(samples, spot)
}
