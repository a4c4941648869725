// Books that are made up from a seed. The kiln is small and the dates are few, so that pots compete
// for spots, firings fall on the days of repairs, and every verdict turns up.
import random { Rng }
import time { Date }
import ./book { Book }
import ./evidence { Verdict }
import ./helpers { day, pot }
import ./kiln { Centimeters, Kiln, Spot }
import ./loads { Load }
import ./pots { Fault, Pot, Role, Shade }
import ./prospects { prospects_of }
import ./set_aside { set_mark }

const heights: List<Centimeters> = [5, 10, 20, 30]

pub fn made_up_book(seed: u32) -> Book {
  var rng = random.new(seed)
  var book = Book(any_kiln(edit rng))
  for _ in 0..rng.below(3) { book.add_repair(any_day(edit rng, 4), "") }

  // Most firings fill the same few spots, which leaves others unknown.
  usual = book.next_load.kiln.spots().filter(_ => rng.chance(0.3))
  for _ in 0..rng.below(12) {
    var load = Load(if rng.chance(0.8) { book.next_load.kiln } else { any_kiln(edit rng) })
    is_poor = rng.chance(0.2)
    for spot in load.kiln.spots() {
      if rng.chance(if usual.has(spot) { 0.9 } else { 0.02 }) {
        add_if_it_fits(edit load, Pot { ..any_result(edit rng, is_poor), spot })
      }
    }

    book.add_firing(any_day(edit rng, 6), "", load)
  }

  spots = book.next_load.kiln.spots()
  for _ in 0..rng.below(spots.size + 4) {
    spot = if rng.chance(0.3) { rng.choice(spots) } else { none }
    is_pinned = spot is not none and rng.chance(0.4)
    waiting = pot(one_of(edit rng, heights), role: one_of(edit rng, Role.all))
    add_if_it_fits(edit book.next_load, Pot { ..waiting, spot, is_pinned })
  }

  if rng.chance(0.3) { add_decline(edit book, edit rng, usual) }
  book
}

// The same book, with some of its firings, batches and pots set aside.
pub fn marked_book(seed: u32) -> Book {
  var book = made_up_book(seed)
  var rng = random.new(seed +% 1)
  for firing in copy book.firings {
    if rng.chance(0.25) { set_mark(edit book, :firing(firing.id), "Wet wood") }
    for id, _ in firing.load.pots {
      if rng.chance(0.15) { set_mark(edit book, :pot(firing.id, id), "Glazed too thin") }
    }
  }

  if rng.chance(0.15) { set_mark(edit book, :batch("A"), "Runny") }
  if rng.chance(0.5) { set_mark(edit book, :batch("B"), "Dull") }
  book
}

// A spot needs a long good record before it can slip. The poor firings tend to be the latest, but
// are logged in any order, and may share a day with good ones.
fn add_decline(edit book: Book, edit rng: Rng, spots: [Spot]) {
  for _ in 0..14 {
    is_poor = rng.chance(0.15)
    var load = Load(book.next_load.kiln)
    for spot in spots {
      add_if_it_fits(edit load, Pot { ..any_result(edit rng, is_poor), spot })
    }

    book.add_firing(day("2020-01-0{4 + rng.below(3) + Int(is_poor)}"), "", load)
  }
}

fn one_of<T: Copy>(edit rng: Rng, choices: [T]) -> T { choices[rng.below(choices.size)] }

fn any_kiln(edit rng: Rng) -> Kiln {
  headrooms = List.filled_by(3, _ => one_of(edit rng, heights))
  Kiln { headrooms, rows: 1 + rng.below(2), columns: 1 + rng.below(5) }
}

fn any_day(edit rng: Rng, days: Int) -> Date { day("2020-01-0{1 + rng.below(days)}") }

fn any_result(edit rng: Rng, is_poor: Bool) -> Pot {
  shades: List<Shade?> = if is_poor {
    [none, :olive, :straw, :gray, :milky]
  } else {
    [:jade, :green]
  }

  var fired = Pot {
    ..pot(5),
    shade: one_of(edit rng, shades),
    batch: if rng.chance(0.7) { "A" } else { "B" },
  }

  if rng.chance(0.2) { fired.set_fault(one_of(edit rng, Fault.all), :before) }
  if rng.chance(if is_poor { 0.5 } else { 0.05 }) {
    fired.set_fault(one_of(edit rng, Fault.all), :firing)
  }

  fired
}

fn add_if_it_fits(edit load: Load, pot: Pot) {
  _ = load.add(pot) catch _ { return }
}

test "the made-up books have spots of every verdict" {
  verdicts = List
    .filled_by(100, seed => seed)
    .flat_map(seed => prospects_of(made_up_book(u32(seed))).map(it => it.verdict))
  for verdict in Verdict.all { expect verdicts.has(verdict) }
}
