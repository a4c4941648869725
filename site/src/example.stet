// A made-up year at a studio, so that a first visit has a map to look at. Its kiln is hot and
// airy by the firebox, and cool by the chimney. Its door leaks air until the first repair.
import random { Rng }
import time { Date }
import ./book { Book }
import ./kiln { Kiln, Spot }
import ./loads { Load }
import ./pots { Fault, Form, Pot, Role, Shade }

pub fn usual_kiln() -> Kiln { Kiln { headrooms: [36, 27, 16, 10], rows: 3, columns: 6 } }

const notes: List<Text> = [
  "First firing of the year", "", "Damp pine, slow to climb", "", "Cold draft at the door",
  "First firing with the new door", "", "Monsoon week", "", "",
  "First firing with the higher wall", "For the Chuseok fair", "Long soak at the top", "",
  "First snow", "",
]

pub fn example_book() -> Book {
  var book = Book { ..Book(usual_kiln()), is_example: true }
  book.add_repair(day_of_year(124), "Resealed the door")
  book.add_repair(day_of_year(236), "Raised the bag wall")
  var rng = random.new(1123)
  for index, note in notes {
    date = day_of_year(22 + 22 * index)
    book.add_firing(date, note, fired_load(edit rng, index, book.period_of(date)))
  }

  for pot in bench() { add(edit book.next_load, pot) }
  book
}

fn day_of_year(number: Int) -> Date {
  Date { year: 2026, month: 1, day: 1 }.plus_days(number - 1) else panic("it's within the year")
}

fn add(edit load: Load, pot: Pot) {
  load.add(pot) catch _ { panic("the example breaks a rule of placing") }
}

const batches: List<Text> = ["Oak ash 7", "Oak ash 8", "Gangjin 2", "Gangjin 3"]

fn fired_load(edit rng: Rng, index: Int, repairs: Int) -> Load {
  var load = Load(usual_kiln())
  for spot in usual_kiln().spots() {
    if is_avoided(spot) or not rng.chance(0.62) { continue }
    form = form_for(edit rng, load.kiln.headrooms[spot.shelf])
    batch = batches[min((index + rng.below(3)) / 4, batches.size - 1)]
    role: Role = if form == :tile { :test } else { :everyday }
    var pot = Pot { name: form.label, form, height: form.usual_height, role, batch, spot }
    heat = heat_at(spot, repairs) + 0.07 * rng.normal()
    pot.shade = shade_for(heat, air_at(spot, repairs) + 0.09 * rng.normal())
    if fault_for(edit rng, spot, repairs) is some(fault) { pot.set_fault(fault, :firing) }
    if rng.chance(0.04) { pot.set_fault(:crack, :before) }
    add(edit load, pot)
  }

  load
}

// The top corner by the chimney is hard to reach, so the studio has never loaded it.
fn is_avoided(spot: Spot) -> Bool { spot.shelf + spot.column >= 6 and spot.shelf >= 2 }

fn form_for(edit rng: Rng, headroom: Int) -> Form {
  suited = Form.all.filter(form => headroom * 2 / 5 < form.usual_height <= headroom)
  rng.choice(suited) else panic("some form suits each shelf")
}

// The flame runs along the floor, until the higher bag wall throws it up to the top shelves.
fn heat_at(spot: Spot, repairs: Int) -> F64 {
  (shelf, column) = (F64(spot.shelf), F64(spot.column))
  if repairs < 2 { return 1.06 - 0.1 * column - 0.14 * shelf }
  0.72 - 0.085 * column + 0.14 * shelf
}

fn air_at(spot: Spot, repairs: Int) -> F64 {
  door_leak = if repairs == 0 { 0.55 - 0.3 * F64(spot.row) } else { 0.0 }
  stoke_hole = 0.62 - 0.3 * F64(spot.column) - 0.1 * F64(spot.shelf)
  0.15 + max(0.0, max(door_leak, stoke_hole))
}

fn shade_for(heat: F64, air: F64) -> Shade {
  if heat < 0.3 { return :milky }
  if air > 0.66 { return :straw }
  if heat < 0.47 { return :gray }
  if air > 0.42 { return :olive }
  if heat > 0.62 and air < 0.27 { :jade } else { :green }
}

fn fault_for(edit rng: Rng, spot: Spot, repairs: Int) -> Fault? {
  if heat_at(spot, repairs) > 1.0 and rng.chance(0.55) { return rng.choice([Fault.run, :warp]) }
  if repairs == 0 and spot.row == 0 and rng.chance(0.3) { return :crack }
  if heat_at(spot, repairs) < 0.35 and rng.chance(0.3) { return :pinholes }
  if rng.chance(0.03) { rng.choice(Fault.all) } else { none }
}

fn bench() -> List<Pot> {
  wanted: List<(Text, Form, Role, Int)> = [
    ("Crane maebyeong", :maebyeong, :valuable, 1),
    ("Willow bottle", :bottle, :valuable, 1),
    ("Melon teapot", :teapot, :valuable, 1),
    ("Lotus jar", :jar, :valuable, 1),
    ("Tile", :tile, :test, 4),
    ("Storage jar", :jar, :everyday, 3),
    ("Tea bowl", :bowl, :everyday, 6),
    ("Wine cup", :cup, :everyday, 4),
  ]

  var pots = List<Pot>()
  for (name, form, role, count) in wanted {
    pots.append(
      Pot { name, form, height: form.usual_height, role, batch: "Gangjin 3" }.series(count)
    )
  }

  pots
}
