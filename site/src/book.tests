import ./helpers { at, cracked_pot, daily_book, day, pot, run_of, small_kiln }
import ./pots { Pot }

test "firing takes the placed pots, and leaves those on the bench" {
  var book = Book(small_kiln())
  book.next_load.add(pot(20, "1-A1"))
  book.next_load.add(pot(7))
  id = book.fire(day("2026-05-01"), "") else panic("a pot has a spot")
  expect book.firing(id)?.load.pots.values() == [pot(20, "1-A1")]
  expect book.next_load.pots.values() == [pot(7)]
}

test "a fired pot keeps its spot, its batch and the faults that it came in with" {
  var book = Book(small_kiln())
  cracked = cracked_pot("1-B3", none, origin: :before)
  flawed = Pot { ..cracked, height: 20, role: :valuable, batch: "Oak ash" }
  book.next_load.add(flawed)
  id = book.fire(day("2026-05-01"), "") else panic("a pot has a spot")
  expect book.firing(id)?.load.pots.values() == [flawed]
}

test "periods go by date and not by the order of logging, and a repair's own day is after it" {
  var book = Book(small_kiln())
  for date in ["2026-09-01", "2026-03-01", "2026-03-02"] { book.add_repair(day(date), "") }
  for date in ["2026-04-01", "2026-02-28", "2026-03-02"] {
    book.add_firing(day(date), "", Load(small_kiln()))
  }

  expect book.fired_periods() == [0, 2]
  expect book.firings_in(0).map(firing => firing.id) == [2]
  expect book.firings_in(2).map(firing => firing.id) == [3, 1]
  expect book.latest_period() == 3
}

test "a pot that's fired again keeps what it is and its faults, and nothing else of its firing" {
  plain = Pot { name: "Willow", form: :bottle, height: 26, role: :valuable, batch: "Oak ash" }
  var fired = Pot { ..plain, spot: at("1-B2"), is_pinned: true, shade: :milky, set_aside: "Thin" }
  fired.set_fault(:crack, :firing)
  fired.set_fault(:warp, :before)
  var book = daily_book([fired])
  id = book.fire_again(1, 1)

  var waiting = copy plain
  waiting.set_fault(:crack, :before)
  waiting.set_fault(:warp, :before)
  expect book.next_load.pots.values() == [waiting] and book.next_load.pots.has(id)
  expect book.firings == daily_book([fired]).firings
}

test "a pot that has gone, alone or with its firing, isn't fired again" {
  var book = daily_book(run_of(1, :straw))
  expect book.fire_again(1, 2) fails Refusal.no_such_pot
  expect book.fire_again(2, 1) fails Refusal.no_such_pot
  expect book == daily_book(run_of(1, :straw))
}
