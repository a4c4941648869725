import ./helpers { at, cracked_pot, daily_book, day, run_of, sample, small_kiln }
import ./loads { Load }
import ./pots { Shade }

fn color_change(before: [Shade], after: [Shade]) -> Change? {
  earlier = before.map(shade => sample("1-A1", shade))
  later = after.map(shade => sample("1-A1", shade))
  change_at(earlier, later, at("1-A1"), :color)
}

test "a large and steady difference is a shift, in either direction" {
  (poor, good) = (List.filled(3, Shade.straw), List.filled(3, Shade.jade))
  expect color_change(poor, good) == Change { before: 10, after: 100, trend: :better }
  expect color_change(good, poor) == Change { before: 100, after: 10, trend: :worse }
}

test "a difference that luck could explain isn't a shift" {
  mixed = color_change([:jade, :straw, :straw], [:jade, :jade, :straw])
  expect mixed == Change { before: 40, after: 70, trend: :steady }
}

// The variance is 60,000/49 and the uncertainties are 1/6 and 4/25, so the standard error is 20.
test "a difference of exactly two standard errors is a shift" {
  (cracked, beside) = (sample("1-A1", :jade, [:crack]), sample("1-A2", :jade, [:crack]))
  later = [sample("1-A1", :jade), sample("1-A2", :jade)] + List.filled(6, beside)
  change = change_at(List.filled(6, cracked), later, at("1-A1"), :faults)
  expect change == Change { before: 100, after: 60, trend: :better }
}

// Before, 4 of 8 are cracked, and after, 0 or 1 of 8. Two standard errors are 43.3, and then 46.4.
test "a difference is steady short of two standard errors, and a shift past them" {
  (sound, cracked) = (sample("1-A1", :jade), sample("1-A1", :jade, [:crack]))
  half = List.filled(4, sound) + List.filled(4, cracked)
  expect change_at(half, List.filled(8, sound), at("1-A1"), :faults)?.trend == some(:better)
  nearly = change_at(half, List.filled(7, sound) + [cracked], at("1-A1"), :faults)
  expect nearly == Change { before: 50, after: 13, trend: :steady }
}

test "thousands of pots on each side of a repair are compared without overflow" {
  mixed = List.filled(10_000, Shade.jade) + List.filled(10_000, Shade.straw)
  change = color_change(mixed, List.filled(20_000, Shade.straw))
  expect change == Change { before: 55, after: 10, trend: :worse }
}

test "a difference under 20 points isn't a shift, however sure it is" {
  greens = List.filled(50, Shade.green)
  expect color_change(greens, List.filled(50, Shade.jade))?.trend == some(:better)
  nearly = List.filled(45, Shade.jade) + List.filled(5, Shade.green)
  expect color_change(greens, nearly) == Change { before: 80, after: 98, trend: :steady }
}

test "a spot that's thinly known on either side isn't compared" {
  expect color_change([:straw], [:jade, :jade, :jade]) is none
  expect color_change([:straw, :straw, :straw], [:jade]) is none
  expect color_change([], [:jade, :jade]) is none
}

test "more faults are a change for the worse" {
  sound = List.filled(3, sample("1-A1", :jade))
  cracked = List.filled(3, sample("1-A1", :jade, [:crack]))
  change = change_at(sound, cracked, at("1-A1"), :faults)
  expect change == Change { before: 0, after: 100, trend: :worse }
}

test "a repair is compared only as far as the repairs around it" {
  var book = Book(small_kiln())
  for month in [1, 3, 4, 7, 9] {
    book.add_firing(day("2026-0{month}-01"), "", Load(small_kiln()))
  }

  for month in [2, 5, 6, 8] { book.add_repair(day("2026-0{month}-01"), "") }
  book.add_repair(day("2099-01-01"), "")
  sides = book.repairs.map(repair => {
    comparison = around(book, repair)
    (
      comparison.before.map(it => "{it.id}").join(" "),
      comparison.after.map(it => "{it.id}").join(" "),
    )
  })

  expect sides == [("1", "2 3"), ("2 3", "4"), ("2 3", "4"), ("4", "5"), ("5", "")]
}

test "the pattern has shifted once a tenth of the spots have" {
  same = Change { before: 50, after: 50, trend: :steady }
  worse = Change { before: 90, after: 50, trend: :worse }
  expect finding_of([]) == :too_soon and finding_of([same]) == :steady
  expect finding_of(List.filled(10, same) + [worse]) == :slight
  expect finding_of(List.filled(9, same) + [worse]) == :shifted
}

test "color is compared by the colored pots alone, once they aren't thin on either side" {
  broken = List.filled(4, cracked_pot("1-A1", none))
  for (straws, expected) in [
    (1, none),
    (2, some(Change { before: 100, after: 10, trend: :worse })),
  ] {
    firings = daily_book(run_of(2, :jade) + broken + broken + run_of(straws, :straw)).firings
    comparison = Comparison { before: firings[..6], after: firings[6..] }
    expect comparison.changes([at("1-A1")], :color).get(at("1-A1")) == expected
  }
}
