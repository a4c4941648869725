import json
import ./helpers { at, load_of, pot, small_kiln }

test "a pot fits a shelf of its own height, and no lower" {
  var load = Load(small_kiln())
  expect load.add(pot(13, "2-A1")) fails Refusal.too_low(12)
  expect load.add(pot(12, "3-A1")) fails Refusal.no_such_spot
  id = load.add(pot(12, "2-A1"))
  expect load.update(id, pot(13, "2-A1")) fails Refusal.too_low(12)
  expect load.pots[id].height == 12
}

test "a spot takes one pot, and is free again once that has moved" {
  var load = Load(small_kiln())
  first = load.add(pot(5, "1-A1"))
  second = load.add(pot(5))
  expect load.add(pot(5, "1-A1")) fails Refusal.taken
  expect load.move(second, at("1-A1")) fails Refusal.taken
  load.move(first, at("1-A1"))
  load.move(first, none)
  load.move(second, at("1-A1"))
  expect load.pot_at(at("1-A1")) == second
}

test "lowering a shelf sends back only the pots that no longer fit" {
  var load = load_of([pot(25, "1-A1"), pot(20, "1-A2"), pot(5, "2-A1")])
  load.restack(Kiln { headrooms: [20], rows: 2, columns: 4 })
  expect load.pots.values().map(it => it.spot) == [none, some(at("1-A2")), none]
}

test "a saved load that breaks a rule can't be read" {
  load = load_of([pot(25, "1-A1"), pot(5, "1-A2")])
  saved = json.encode(load)
  expect json.try_decode<Load>(saved) == load
  expect json.try_decode<Load>(saved.replace(`"height":25`, `"height":31`)) is none
  expect json.try_decode<Load>(saved.replace(`"column":1`, `"column":0`)) is none
}
