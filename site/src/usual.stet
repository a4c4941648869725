// "Against usual": how a firing's or a batch's colors compare with what the same spots give without
// it. Drawing a map for each one would be slow, so its own share is taken off its period's totals.
import ./book { Book, Firing, FiringId, Period }
import ./claims/standards { color_near, colored_weight_near, is_fair_color, is_near, is_rounded }
import ./evidence { Sample, is_thin_weight, nearness, rounded_mean, sample_of, samples_of }
import ./kiln { Spot, max_columns, max_rows, max_shelves }
import ./pots { Pot }
import ./set_aside { Scope, counted, is_counted, marks_over }

const fewest_pots = 6
const suspect_figure = -20

// Gives the figure of each firing that has one.
pub fn firings_against_usual(book: Book) -> Map<FiringId, Int> {
  var figures = Map<FiringId, Int>()
  for period, totals in totals_by_period(book, book.fired_periods()) {
    for firing in book.firings_in(period) {
      if firing_against(totals, book, firing) is some(figure) { figures[firing.id] = figure }
    }
  }

  figures
}

pub fn firing_against_usual(book: Book, firing: Firing) -> Int? {
  period = book.period_of(firing.date)
  firing_against(totals_by_period(book, [period])[period], book, firing)
}

fn firing_against(totals: Pools, book: Book, firing: Firing) -> Int? {
  own = firing.load.pots.filter_map((id, pot) => judged(:firing, book, firing, id, pot))
  figure_of(gaps_of(own, totals, is_in_totals: is_counted(firing)))
}

// Gives the figure of each named batch that has one.
pub fn batches_against_usual(book: Book) -> Map<Text, Int> {
  var gaps = Map<Text, List<Int>>()
  for period, totals in totals_by_period(book, book.fired_periods()) {
    for batch, own in samples_by_batch(book, period) {
      is_in_totals = not book.batches_set_aside.has(batch)
      gaps.get_or_insert(batch, []).append(gaps_of(own, totals, is_in_totals))
    }
  }

  Map.of_pairs(gaps.filter_map((batch, its_gaps) => (batch, try figure_of(its_gaps))))
}

fn samples_by_batch(book: Book, period: Period) -> Map<Text, List<Sample>> {
  var groups = Map<Text, List<Sample>>()
  for firing in book.firings_in(period) {
    for id, pot in firing.load.pots {
      if not pot.batch.is_empty() and judged(:batch, book, firing, id, pot) is some(sample) {
        groups.get_or_insert(pot.batch, []).push(sample)
      }
    }
  }

  groups
}

// A firing or a batch is judged by its pots that no other mark covers.
fn judged(scope: Scope, book: Book, firing: Firing, id: Int, pot: Pot) -> Sample? {
  if marks_over(book, firing, pot).any(mark => mark.scope != scope) { return none }
  sample_of(firing.id, id, pot)
}

// The colored pots near a spot: how much they weigh, and their weighted scores.
data Pool { weight: Int = 0, points: Int = 0 }
type Pools = Map<Spot, Pool>

// Pools all the pots that count, for each of these periods.
fn totals_by_period(book: Book, periods: [Period]) -> Map<Period, Pools> {
  counting = counted(book)
  Map.of(periods, period => (period, pools_of(samples_of(counting.firings_in(period)))))
}

fn pool_at(pools: Pools, spot: Spot) -> Pool { pools.get(spot) else Pool {} }

spec fn is_pool_of(pools: Pools, samples: [Sample], spot: Spot) -> Bool {
  pool_at(pools, spot).weight == colored_weight_near(samples, spot)
    and pool_at(pools, spot).points == color_near(samples, spot)
}

fn pools_of(samples: [Sample]) -> Pools {
  claim every spot: Spot { is_pool_of(result, samples, spot) }

  var pools = Map<Spot, Pool>()
  for done, sample in samples {
    invariant every spot: Spot { is_pool_of(pools, samples[..done], spot) }

    shade = sample.shade else continue
    near = spots_near(sample.spot)
    for added, spot in near {
      invariant every other: Spot {
        is_pool_of(
          pools,
          if near[..added].has(other) { samples[..done + 1] } else { samples[..done] },
          other,
        )
      }

      edit pool = pools.get_or_insert(spot, Pool {})
      pool.weight += nearness(sample.spot, spot)
      pool.points += nearness(sample.spot, spot) * shade.score
    }
  }

  pools
}

fn spots_near(center: Spot) -> List<Spot> {
  claim every spot: Spot { result.has(spot) == is_near(center, spot) }
  claim every j in 0..result.size {
    every i in 0..j { result[i] != result[j] }
  }

  var spots = List<Spot>()
  for shelf in max(0, center.shelf - 1)..min(max_shelves, center.shelf + 2) {
    for row in max(0, center.row - 1)..min(max_rows, center.row + 2) {
      for column in max(0, center.column - 1)..min(max_columns, center.column + 2) {
        spot = Spot { shelf, row, column }
        if nearness(center, spot) > 0 { spots.push(spot) }
      }
    }
  }

  spots
}

// Gives each pot's score minus its usual color, for those that have both.
fn gaps_of(own: [Sample], totals: Pools, is_in_totals: Bool) -> List<Int> {
  share = if is_in_totals { pools_of(own) } else { Map() }
  own.filter_map(sample => (try sample.shade).score - (try usual_color(sample.spot, totals, share)))
}

fn usual_color(spot: Spot, totals: Pools, share: Pools) -> Int? {
  (all, own) = (pool_at(totals, spot), pool_at(share, spot))
  weight = all.weight - own.weight
  if is_thin_weight(weight) { return none }
  rounded_mean(all.points - own.points, weight)
}

// Taking a share off the totals gives just the color that a map of the other pots would show.
pub proof fn usual_goes_by_the_others(all: [Sample], own: [Sample], others: [Sample], spot: Spot) {
  require is_permutation(all, own + others)
  claim if pools_of(all) returns totals
      and pools_of(own) returns share
      and usual_color(spot, totals, share) returns usual {
    if colored_weight_near(others, spot) < 12 {
      usual is none
    } else {
      is_fair_color(usual, others, spot)
    }
  }
}

fn figure_of(gaps: [Int]) -> Int? {
  claim (result is none) == (gaps.size < 6)
  claim if result is some(figure) {
    if gaps.sum() < 0 {
      is_rounded(-figure, -gaps.sum(), gaps.size)
    } else {
      is_rounded(figure, gaps.sum(), gaps.size)
    }
  }

  if gaps.size < fewest_pots { return none }
  total = gaps.sum()
  if total < 0 { -rounded_mean(-total, gaps.size) } else { rounded_mean(total, gaps.size) }
}

pub fn is_suspect(figure: Int?, is_set_aside: Bool) -> Bool {
  figure is some(gap) and gap <= suspect_figure and not is_set_aside
}

test figure_of {
  [-90, -90, -90, -90, -90]      => none
  [-20, -20, -20, -20, -20, -17] => -20
  [-20, -20, -20, -20, -20, -16] => -19
  [0, 0, 0, 0, 0, 3]             => 1
  [0, 0, 0, 0, 0, -2]            => 0
}
