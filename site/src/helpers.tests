// Short ways to write the spots, pots and kilns of a test.
import time { Date }
import ./book { Book }
import ./evidence { Sample }
import ./kiln { Centimeters, Kiln, Spot }
import ./loads { Load }
import ./pots { Fault, Origin, Pot, Role, Shade }

// Finds a spot by the name that the page shows, such as "2-B5".
pub fn at(name: Str) -> Spot {
  largest = Kiln { headrooms: [1, 1, 1, 1, 1, 1], rows: 4, columns: 8 }
  largest.spots().first_where(spot => spot.name() == name) else panic("no spot has that name")
}

pub fn pot(height: Centimeters, spot: Str? = none, role: Role = :everyday) -> Pot {
  Pot { name: "Pot", form: :jar, height, role, batch: "A", spot: spot.map(name => at(name)) }
}

// The bottom shelf is tall, and the top one is low.
pub fn small_kiln() -> Kiln { Kiln { headrooms: [30, 12], rows: 2, columns: 4 } }

pub fn day(text: Str) -> Date { Date.parse(text) else panic("not a date") }

pub fn sample(spot: Str, shade: Shade, faults: List<Fault> = []) -> Sample {
  Sample { firing: 1, pot: 1, spot: at(spot), shade, faults }
}

pub fn fired_pot(spot: Str, shade: Shade) -> Pot { Pot { ..pot(5, spot), shade } }

// So many pots of one color and batch, all at 1-A1.
pub fn run_of(count: Int, shade: Shade, batch: Str = "A") -> List<Pot> {
  List.filled(count, Pot { ..fired_pot("1-A1", shade), batch })
}

pub fn cracked_pot(spot: Str, shade: Shade?, origin: Origin = :firing) -> Pot {
  var cracked = Pot { ..pot(5, spot), shade }
  cracked.set_fault(:crack, origin)
  cracked
}

pub fn load_of(pots: [Pot], kiln: Kiln = small_kiln()) -> Load {
  var load = Load(kiln)
  for pot in pots {
    load.add(pot) catch _ { panic("the test's pots don't fit") }
  }

  load
}

// Fires each pot alone, a day after the one before, from Jan 1, 2020 on.
pub fn daily_book(pots: [Pot]) -> Book {
  var book = Book(small_kiln())
  for index, alone in pots {
    book.add_firing(day("2020-01-{(index + 1).zero_pad(2)}"), "", load_of([alone]))
  }

  book
}
