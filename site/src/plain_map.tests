// Compares what the page says of each spot with a slow, plain reading of README.md, which starts
// from the book's pots and calls none of the page's rules.
import test_tabs { css }
import ./book { Book, Firing }
import ./evidence { reading_at, samples_in, verdict_of }
import ./kiln { Spot }
import ./made_up { made_up_book, marked_book }
import ./page_helpers { open_book, spot_label }
import ./pots { Pot, Shade }
import ./usual { batches_against_usual, firing_against_usual, firings_against_usual }

// The latest pots come last.
fn logged_pots(book: Book, period: Int, batch: Str?) -> List<Pot> {
  days = Set.of(book.firings.map(firing => firing.date)).keys().sorted()
  firings = days
    .filter(day => book.repairs.count(it => not (it.date > day)) == period)
    .flat_map(day => book.firings.filter(firing => firing.date == day))
  pots = firings.filter(it => it.set_aside is none).flat_map(firing => firing.load.pots.values())
  logged = pots.filter(pot => (pot.shade is not none or is_harmed(pot)) and pot.set_aside is none)
  logged.filter(pot => if batch is none {
    not book.batches_set_aside.has(pot.batch)
  } else {
    batch == pot.batch
  })
}

fn times_counted(pot: Pot, spot: Spot) -> Int {
  stood = pot.spot else return 0
  across = (stood.row - spot.row).pow(2) + (stood.column - spot.column).pow(2)
  if stood.shelf == spot.shelf { return [6, 2, 1].get(across) else 0 }
  if across == 0 and (stood.shelf - spot.shelf).abs() == 1 { 1 } else { 0 }
}

table points(shade: Shade?) -> Int {
  some(:jade)                 => 100
  some(:green)                => 80
  some(:olive) or some(:gray) => 45
  else                        => 10
}

fn is_harmed(pot: Pot) -> Bool { pot.faults.values().has(:firing) }

fn is_good(pot: Pot) -> Bool { pot.shade is some(:jade | :green) and not is_harmed(pot) }

// Gives the verdict, the color and the share of faults.
fn judge(pots: [Pot], spot: Spot) -> (Text, Int?, Int)? {
  votes = pots.flat_map(pot => List.filled(times_counted(pot, spot), pot))
  if votes.is_empty() { return none }
  colored = votes.filter(pot => pot.shade is not none)
  color: Int? = if colored.is_empty() {
    none
  } else {
    (10 * colored.sum(pot => points(pot.shade)) / colored.size + 5) / 10
  }

  faults = (1000 * votes.count(is_harmed) / votes.size + 5) / 10
  own = pots.filter(pot => pot.spot == spot)
  good = own.count(is_good)
  lost_to_air =
    votes.sum(pot => if pot.shade is some(:olive | :straw) { 100 - points(pot.shade) } else { 0 })
  lost_to_cold =
    votes.sum(pot => if pot.shade is some(:gray | :milky) { 100 - points(pot.shade) } else { 0 })
  if votes.size < 12 { return ("Thin evidence", color, faults) }
  if faults > 25 { return ("Prone to faults", color, faults) }
  if color is some(figure) and figure < 70 {
    return (if lost_to_cold > lost_to_air { "Too cool" } else { "Too much air" }, color, faults)
  }

  if own.size >= 2 and not own.reversed()[..2].any(is_good) { return ("Slipping", color, faults) }
  (if good < 2 or 3 * (own.size - good) > good { "Promising" } else { "Proven" }, color, faults)
}

test "each spot's verdict and figures are what a plain count of the pots gives" (seed: u32) {
  book = if each(false, true) { marked_book(seed) } else { made_up_book(seed) }
  batches: List<Text?> = [none, "A", "B"]
  for period in 0..=book.repairs.size {
    for batch in batches {
      (samples, pots) = (samples_in(book, period, batch: batch), logged_pots(book, period, batch))
      for spot in book.next_load.kiln.spots() {
        found = reading_at(samples, spot)
          .map(it => (Text(verdict_of(it).label), it.score(), it.fault_percent()))
        expect found == judge(pots, spot)
      }
    }
  }
}

fn map_label(pots: [Pot], spot: Spot) -> Text {
  (verdict, color, faults) = judge(pots, spot) else return "{spot.name()}: Unknown"
  color_words = color.map(figure => "color {figure}") else "no color"
  "{spot.name()}: {verdict}, {color_words}, faults {faults}%"
}

test "the map and the next load show what's been fired since the last repair" with test_tabs {
  book = made_up_book(each(33, 47, 108, 120))
  spots = book.next_load.kiln.spots()
  pots = logged_pots(book, book.repairs.size, none)
  unknown = spots.count(spot => judge(pots, spot) is none)
  proven = spots.count(spot => judge(pots, spot)?.0 == "Proven")

  // These books were chosen for having both kinds of spot, and one that a repair made unknown.
  expect unknown > 0 and proven > 0
  expect spots.any(
    it => judge(pots, it) is none and judge(logged_pots(book, 0, none), it) is not none
  )

  tab = open_book(book)
  for spot in spots { expect spot_label(tab, spot.name()) == map_label(pots, spot) }
  expect tab.texts(css(".spot .disc")).count(it => it == "?") == unknown
  expect tab.texts(css(".tally li"))[0] == "{proven} proven"

  tab.type("Glaze batch", "A")
  of_batch = logged_pots(book, book.repairs.size, "A")
  for spot in spots {
    expect spot_label(tab, spot.name()) == map_label(of_batch, spot)
  }

  tab.click("Next load")
  for spot in spots {
    expect spot_label(tab, spot.name()).ends_with(". {judge(pots, spot)?.0 else "Unknown"}")
  }

  expect tab.texts(css(".spot .disc")).count(it => it == "?") == unknown
}

// `without` is the book with the firing or the batch set aside, and `pots` are its own.
fn against_usual(without: Book, pots: [(Firing, Pot)]) -> Int? {
  var gaps = List<Int>()
  for (firing, pot) in pots {
    if pot.shade is none or pot.set_aside is not none { continue }
    spot = pot.spot else panic("a fired pot has a spot")
    period = without.repairs.count(it => it.date <= firing.date)
    colored = logged_pots(without, period, none).filter(it => it.shade is not none)
    (verdict, some(color), _) = judge(colored, spot) else continue
    if verdict != "Thin evidence" { gaps.push(points(pot.shade) - color) }
  }

  if gaps.size < 6 { return none }
  size = (10 * gaps.sum().abs() / gaps.size + 5) / 10
  if gaps.sum() < 0 { -size } else { size }
}

fn pots_of(firing: Firing) -> List<(Firing, Pot)> {
  firing.load.pots.map((_, pot) => (firing, pot))
}

fn plain_firing_figure(book: Book, index: Int) -> Int? {
  var without = copy book
  without.firings[index].set_aside = "To compare"
  own = pots_of(book.firings[index]).filter(((_, pot)) => not book.batches_set_aside.has(pot.batch))
  against_usual(without, own)
}

fn plain_batch_figure(book: Book, batch: Str) -> Int? {
  var without = copy book
  without.batches_set_aside[batch] = "To compare"
  fired = book.firings.filter(firing => firing.set_aside is none).flat_map(pots_of)
  against_usual(without, fired.filter(((_, pot)) => pot.batch == batch))
}

test "each figure against usual is what setting that firing or batch aside would show" (seed: u32) {
  book = marked_book(seed)
  (by_firing, by_batch) = (firings_against_usual(book), batches_against_usual(book))
  for index, firing in book.firings {
    expect by_firing.get(firing.id) == plain_firing_figure(book, index)
    expect firing_against_usual(book, firing) == by_firing.get(firing.id)
  }

  for batch in ["A", "B"] {
    expect by_batch.get(batch) == plain_batch_figure(book, batch)
  }
}

test "the marked books have figures for firings and batches, both counted and set aside" {
  var kinds = Set<(Text, Bool)>()
  for seed in 0..100 {
    book = marked_book(u32(seed))
    for id, _ in firings_against_usual(book) {
      kinds.add(("firing", book.firing(id)?.set_aside is none))
    }

    for batch, _ in batches_against_usual(book) {
      kinds.add(("batch", book.batches_set_aside.has(batch)))
    }
  }

  expect kinds.size == 4
}
