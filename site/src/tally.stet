// Plain totals for a group of pots, such as a firing or a glaze batch.
import ./book { Book }
import ./claims/standards { color_points, is_rounded, was_harmed, was_logged }
import ./evidence { rounded_mean }
import ./pots { Pot, Shade }

pub data Tally { pots: Int, logged: Int, shades: List<Shade>, harmed: Int }

pub fn Tally.new(pots: [Pot]) -> Tally {
  claim result.pots == pots.size and result.logged == pots.count(was_logged)
  claim every shade: Shade {
    result.shades.count(it => it == shade) == pots.count(pot => pot.shade == shade)
  }

  claim result.harmed == pots.count(was_harmed)

  Tally {
    pots: pots.size,
    logged: pots.count(pot => pot.is_logged()),
    shades: pots.filter_map(pot => pot.shade),
    harmed: pots.count(pot => pot.is_harmed()),
  }
}

pub fn Tally.count_of(self, shade: Shade) -> Int { @shades.count(it => it == shade) }

pub fn Tally.score(self) -> Int? {
  claim (result is none) == (@shades.size == 0)
  claim if result is some(score) { is_rounded(score, @shades.sum(color_points), @shades.size) }

  if @shades.is_empty() { return none }
  rounded_mean(@shades.sum(shade => Int(shade.score)), @shades.size)
}

// Totals the fired pots of each batch. One that's set aside is listed even if it has none.
pub fn tallies_by_batch(book: Book) -> Map<Text, Tally> {
  var groups = Map<Text, List<Pot>>()
  for firing in book.firings_by_date() {
    for _, pot in firing.load.pots { groups.get_or_insert(pot.batch, []).push(pot) }
  }

  for batch, _ in book.batches_set_aside { _ = groups.get_or_insert(batch, []) }
  Map.of(groups.keys(), batch => (batch, Tally(groups[batch])))
}
