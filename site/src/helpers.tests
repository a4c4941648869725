// Short ways to write the spots, pots and kilns of a test.
import time { Date }
import ./evidence { Sample }
import ./kiln { Centimeters, Kiln, Spot }
import ./pots { Fault, Pot, Role, Shade }

// Finds a spot by the name that the page shows, such as "2-B5".
pub fn at(name: Str) -> Spot {
  largest = Kiln { headrooms: [1, 1, 1, 1, 1, 1], rows: 4, columns: 8 }
  largest.spots().first_where(spot => spot.name() == name) else panic("no spot has that name")
}

pub fn pot(height: Centimeters, spot: Str? = none, role: Role = :everyday) -> Pot {
  Pot { name: "Pot", form: :jar, height, role, batch: "A", spot: spot.map(name => at(name)) }
}

// The bottom shelf is tall, and the top one is low.
pub fn small_kiln() -> Kiln { Kiln { headrooms: [30, 10], rows: 2, columns: 4 } }

pub fn day(text: Str) -> Date { Date.parse(text) else panic("not a date") }

pub fn sample(spot: Str, shade: Shade, faults: List<Fault> = []) -> Sample {
  Sample { firing: 1, pot: 1, spot: at(spot), shade, faults }
}

pub fn fired_pot(spot: Str, shade: Shade) -> Pot { Pot { ..pot(5, spot), shade } }
