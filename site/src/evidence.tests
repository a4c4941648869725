import ./helpers { at, cracked_pot, day, fired_pot, load_of, pot, sample, small_kiln }

fn reading(samples: [Sample], spot: Str) -> Reading {
  reading_at(samples, at(spot)) else panic("the spot is unknown")
}

fn verdict(samples: [Sample]) -> Verdict { verdict_of(reading_at(samples, at("1-A1"))) }

test "one pot speaks for the spots that touch it, and for no others" {
  samples = [sample("1-A1", :jade)]
  known = small_kiln().spots().filter(spot => reading_at(samples, spot) is not none)
  expect known.map(spot => spot.name()) == ["1-A1", "1-A2", "1-B1", "1-B2", "2-A1"]
}

test "nearer pots count for more" {
  found = reading(
    [
      sample("1-A2", :jade),
      sample("1-A3", :olive, [:crack, :warp]),
      sample("1-B1", :straw),
      sample("2-A2", :green),
      sample("1-A4", :milky, [:run]),
    ],
    "1-A2",
  )

  // The weights are 6, 2, 1, 1 and 0, so the score is (600 + 90 + 10 + 80) / 10.
  expect (found.weight(), found.score(), found.fault_percent()) == (10, 78, 20)
  expect (found.nearby.size, found.own().size, found.shade_percent(:jade)) == (4, 1, 60)
}

test "a fault from before the firing, an unlogged pot and another batch are left out" {
  var flawed = cracked_pot("1-A1", :jade, origin: :before)
  flawed.set_fault(:run, :firing)
  load = load_of([flawed, pot(5, "1-A2"), Pot { ..fired_pot("1-A3", :gray), batch: "B" }])
  firings = [Firing { id: 1, date: day("2026-05-01"), note: "", load }]
  expect samples_of(firings).map(it => it.shade) == [:jade, :gray]
  expect samples_of(firings, batch: "A") == [sample("1-A1", :jade, [:run])]
}

test "a spot is proven by two good pots of its own, if three in four were good" {
  (good, poor) = (sample("1-A1", :jade), sample("1-A1", :olive))
  expect verdict([good]) == :thin
  expect verdict([good, good]) == :proven
  expect verdict([good, good, poor]) == :promising
  expect verdict([good, good, good, poor]) == :proven
  expect verdict(List.filled(20, sample("1-A2", :jade))) == :promising
}

test "poor neighbors keep a spot from being proven" {
  own = List.filled(2, sample("1-A1", :jade))
  expect verdict(own + List.filled(3, sample("1-A2", :straw))) == :proven
  expect verdict(own + List.filled(4, sample("1-A2", :straw))) == :airy
  expect verdict(own + List.filled(2, sample("1-A2", :jade, [:run]))) == :proven
  expect verdict(own + List.filled(3, sample("1-A2", :jade, [:run]))) == :faulty
}

test "a poor color is blamed on whichever trouble cost more" {
  expect verdict([sample("1-A1", :olive), sample("1-A1", :milky)]) == :cool
  expect verdict([sample("1-A1", :straw), sample("1-A1", :gray)]) == :airy
  expect verdict([]) == :unknown
}

test "a spot that would be proven or promising slips while its own two latest pots are both poor" {
  (good, poor) = (sample("1-A1", :jade), sample("1-A1", :olive))
  record = List.filled(9, good)
  expect verdict(record + [poor]) == :proven
  expect verdict(record + [poor, good, poor]) == :proven
  expect verdict(record + [poor, sample("1-A1", :jade, [:warp])]) == :slipping
  expect verdict(record + [poor, poor, sample("1-A2", :jade)]) == :slipping
  expect verdict(record + List.filled(2, sample("1-A2", :straw))) == :proven
  expect verdict([good, good, poor, poor]) == :slipping
  expect verdict(List.filled(9, sample("1-A2", :jade)) + [poor]) == :promising
}
