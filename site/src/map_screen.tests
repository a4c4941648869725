import test_tabs { css, open_tab }
import ./book { Book }
import ./helpers { cracked_pot, daily_book, day, fired_pot, load_of, pot, run_of, small_kiln }
import ./kiln { Kiln }
import ./page_helpers {
  click_spot, figures, open_book, shelf_figures, small_book, spot_button, spot_label,
}
import ./pots { Shade }
import ./set_aside { set_mark }

with test_tabs

test "a first visit has the example's map, with proven spots and unknown ones" {
  tab = open_tab("/")
  expect tab.count(css(".spot")) == 72
  expect tab.count(css(".spot [data-verdict=proven]")) > 4
  expect spot_label(tab, "4-B6") == "4-B6: Unknown"
}

test "each lens shows the pooled figures, and a question mark where there's no evidence" {
  tab = open_book(small_book())

  // At 1-A1 the score is (12 × 100 + 2 × 10) / 14, and at 1-A2 it's (4 × 100 + 6 × 10) / 10.
  expect shelf_figures(tab, 1) == "82 55 10 ? 87 46 10 ?"
  expect shelf_figures(tab, 2) == "? ? ? ? 100 10 ? ?"
  expect spot_label(tab, "1-A1") == "1-A1: Proven, color 87, faults 14%"
  tab.click("Faults")
  expect shelf_figures(tab, 1) == "20% 50% 100% ? 14% 60% 100% ?"
  expect shelf_figures(tab, 2) == "? ? ? ? 0% 100% ? ?"
  tab.click("Evidence")
  expect shelf_figures(tab, 1) == "3 3 1 ? 3 3 1 ?"
}

test "a spot is drawn in the mixed color of its pots" {
  tab = open_book(small_book())

  // 1-B2 is half jade and half straw.
  style = tab.attribute(css("[data-spot='1-B2'] .disc"), "style") else ""
  expect style.contains("rgb(155 177 127)")
}

test "the arrow keys move among the spots, and on to the next shelf" {
  tab = open_book(small_book())
  tab.focus(spot_button("1-A1"))
  for key in ["left", "right", "up", "up"] { tab.press(key) }
  expect tab.is_focused(spot_button("2-A2"))
}

test "a spot's panel gives its figures, and the pots behind them" {
  tab = open_book(small_book())
  expect tab.texts(css(".tally li"))
    == ["1 proven", "0 slipping", "0 prone to faults", "7 thin", "? 8 unknown"]
  expect tab.texts(css(".best-spots button")) == ["1-A1"]
  tab.click("1-A1")
  expect figures(tab) == ["87", "14%", "2", "1"]
  expect tab.texts(css(".shade-shares")) == ["Jade 86% · Straw 14%"]
  expect tab.texts(css(".witnesses li")) == [
    "Jade Pot at 1-A1, Jun 1, 2020 ×6",
    "Jade (before firing: crack) Flawed jar at 1-A1, May 1, 2020 ×6",
    "Straw, glaze run Runny jar at 1-A2, May 1, 2020 ×2",
  ]

  click_spot(tab, "2-B4")
  expect tab.texts(css(".panel .verdict")) == ["Unknown"] and tab.count(css(".figures")) == 0
}

test "the map can be limited to one glaze batch" {
  tab = open_book(small_book())
  expect tab.is_visible("Pooled from 3 pots in 2 firings")
  tab.type("Glaze batch", "B")
  expect tab.is_visible("Pooled from 1 pot in 1 firing")
  expect shelf_figures(tab, 1) == "10 10 10 ? 10 10 10 ?"
  tab.type("Glaze batch", "All glaze batches")
  expect tab.is_visible("Pooled from 3 pots in 2 firings")
}

test "a repair starts a fresh map, and the earlier one can still be seen" {
  var book = small_book()
  book.add_repair(day("2020-05-15"), "New door")
  tab = open_book(book)
  expect shelf_figures(tab, 1) == "100 100 ? ? 100 100 ? ?"
  tab.type("Period", "Before the repair of May 15, 2020")
  expect shelf_figures(tab, 1) == "70 40 10 ? 78 33 10 ?"
}

test "the best spots are the proven ones, with the greenest first" {
  var book = Book(small_kiln())
  load = load_of([fired_pot("1-A1", :green), fired_pot("1-B4", :jade), fired_pot("2-B2", :gray)])
  for date in ["2020-01-01", "2020-02-01"] { book.add_firing(day(date), "", load) }
  expect open_book(book).texts(css(".best-spots button")) == ["1-B4", "1-A1"]
}

test "just five best spots are listed, and equally good ones keep the kiln's order" {
  var book = Book(small_kiln())
  load = load_of(small_kiln().spots()[..8].map(spot => fired_pot(spot.name(), :jade)))
  for date in ["2020-01-01", "2020-01-02"] { book.add_firing(day(date), "", load) }
  tab = open_book(book)
  expect tab.texts(css(".tally li"))[0] == "8 proven"
  expect tab.texts(css(".best-spots button")) == ["1-A1", "1-A2", "1-A3", "1-A4", "1-B1"]
}

test "a tie between air and cold is blamed on air" {
  (grays, verdict) = each((1, "Too much air"), (2, "Too cool"))
  tab = open_book(daily_book(run_of(1, :olive) + run_of(grays, :gray)))
  expect spot_label(tab, "1-A1") == "1-A1: {verdict}, color 45, faults 0%"
}

test "a period between two repairs is on offer only while it has a firing" {
  var book = daily_book([])
  for (date, shade) in [
    ("2020-01-01", Shade.jade),
    ("2020-01-03", :olive),
    ("2020-01-05", :straw),
  ] {
    book.add_firing(day(date), "", load_of(run_of(1, shade)))
  }

  for date in ["2020-01-02", "2020-01-04"] { book.add_repair(day(date), "") }
  periods: List<Text> = [
    "Since the repair of Jan 4, 2020",
    "Jan 2, 2020 to Jan 4, 2020",
    "Before the repair of Jan 2, 2020",
  ]
  offered = css("[aria-label=Period] option")
  tab = open_book(book)
  expect tab.texts(offered) == periods
  tab.type("Period", periods[1])
  expect spot_label(tab, "1-A1") == "1-A1: Thin evidence, color 45, faults 0%"

  other = open_tab("/firings/2")
  other.click("Delete")
  other.click(css("dialog button", text: "Delete"))
  expect tab.texts(offered) == [periods[0], periods[2]] and tab.value("Period") == "2"
  expect spot_label(tab, "1-A1") == "1-A1: Thin evidence, color 10, faults 0%"
}

test "a spot that a repair made unknown isn't said never to have been fired in" {
  var book = small_book()
  book.add_repair(day("2020-08-01"), "New door")
  tab = open_book(book)
  click_spot(tab, "1-A1")
  expect tab.texts(css(".panel > p"))
    == ["This map has no logged pot here or next to it. A test tile would tell you."]
}

test "pots that cracked in the firing count against their spot, though they have no color" {
  tab = open_book(daily_book(run_of(2, :jade) + List.filled(3, cracked_pot("1-A1", none))))
  expect spot_label(tab, "1-A1") == "1-A1: Prone to faults, color 100, faults 60%"
  expect spot_label(tab, "1-A2") == "1-A2: Thin evidence, color 100, faults 60%"
  click_spot(tab, "1-A1")
  expect figures(tab) == ["100", "60%", "5", "0"]
  expect tab.texts(css(".shade-shares")) == ["Jade 100%"]
  expect tab.attribute(css("[data-spot='1-A1'] .disc"), "style")?.contains("rgb(92 184 160)")
    == true

  for firing in 3..=5 {
    tab.visit("/firings/{firing}")
    click_spot(tab, "1-A1")
    tab.click("Crack: Before")
  }

  tab.click("Map")
  expect spot_label(tab, "1-A1") == "1-A1: Proven, color 100, faults 0%"
  expect tab.is_visible("Pooled from 2 pots in 2 firings")
}

test "a spot whose only pot cracked and has no color is known, and says that it has no color" {
  tab = open_book(daily_book([cracked_pot("1-A1", none)]))
  expect spot_label(tab, "1-A1") == "1-A1: Thin evidence, no color, faults 100%"
  expect spot_label(tab, "1-A3") == "1-A3: Unknown"
  expect shelf_figures(tab, 1) == "– – ? ? – – ? ?" and tab.count(css(".spot .unknown")) == 11
  click_spot(tab, "1-A1")
  expect figures(tab) == ["no color", "100%", "1", "0"]
  expect tab.texts(css(".witnesses li")) == ["No color, crack Pot at 1-A1, Jan 1, 2020 ×6"]
  tab.visit("/firings/1")
  expect figures(tab) == ["1/1", "–", "1"]
}

test "a spot that has gone bad is slipping, and counts as proven nowhere" {
  pots = run_of(12, :jade) + List.filled(4, cracked_pot("1-A1", :straw))
  var book = daily_book(pots)
  book.next_load.add(pot(5, "1-A1", role: :valuable))
  tab = open_book(book)
  expect spot_label(tab, "1-A1") == "1-A1: Slipping, color 78, faults 25%"
  expect tab.texts(css(".tally li"))[0] == "0 proven" and tab.count(css(".best-spots button")) == 0
  expect tab.count(css(".spot [data-verdict=proven]")) == 0
  click_spot(tab, "1-A1")
  expect tab.has_text(
    css(".panel > p"),
    "neither of its own two latest pots came out green and sound",
  )
  tab.click("Next load")
  expect tab.texts(css(".pot-row .verdict")) == ["Slipping"]
  expect figures(tab)[1] == "0/1"
}

test "a slipping spot keeps its warning as it gets worse, until its color earns another" {
  (olives, reading) =
    each((3, "Slipping, color 82"), (7, "Slipping, color 70"), (8, "Too much air, color 69"))
  tab = open_book(daily_book(run_of(6, :jade) + run_of(olives, :olive)))
  expect spot_label(tab, "1-A1") == "1-A1: {reading}, faults 0%"
  for screen in ["Map", "Next load"] {
    tab.click(screen)
    expect tab.is_visible(css("[data-spot='1-A1'] [data-caution=slipping] svg")) == (olives < 8)
  }
}

test "one good pot after three poor ones makes a slipping spot promising" {
  tab = open_book(daily_book(run_of(6, :jade) + run_of(3, :olive) + run_of(1, :jade)))
  expect spot_label(tab, "1-A1") == "1-A1: Promising, color 84, faults 0%"
}

test "a spot whose only two pots cracked is slipping among good neighbors, and has no good record" {
  var book = daily_book([])
  jades = ["1-A1", "1-A3", "1-B1", "1-B2", "1-B3", "2-A2"].map(spot => fired_pot(spot, :jade))
  for number in 1..=5 {
    pots = if number > 3 { jades + [cracked_pot("1-A2", none)] } else { jades }
    book.add_firing(day("2020-01-0{number}"), "", load_of(pots))
  }

  tab = open_book(book)
  expect spot_label(tab, "1-A2") == "1-A2: Slipping, color 100, faults 21%"
  expect tab.texts(css(".tally li"))[1] == "1 slipping"
  click_spot(tab, "1-A2")
  expect tab.texts(css(".panel > p"))[0]
    == "It's green around here, but neither of its own two latest pots came out green and sound."
  set_mark(edit book, :pot(5, 7), "Knocked")
  expect spot_label(open_book(book), "1-A2") == "1-A2: Promising, color 100, faults 12%"
}

test "a spot slips by the pots of the map's batch, and one good pot brings it back" {
  pots = run_of(6, :jade) + run_of(2, :olive, batch: "B")
  tab = open_book(daily_book(pots))
  expect spot_label(tab, "1-A1") == "1-A1: Slipping, color 86, faults 0%"
  tab.type("Glaze batch", "A")
  expect spot_label(tab, "1-A1") == "1-A1: Proven, color 100, faults 0%"
  expect spot_label(open_book(daily_book(pots + run_of(1, :jade))), "1-A1")
    == "1-A1: Proven, color 88, faults 0%"
}

test "of two firings on one day, the one that was added later is later" {
  (jade, olive) = (fired_pot("1-A1", :jade), fired_pot("1-A1", :olive))
  for (same_day, verdict) in [([jade, olive], "Slipping"), ([olive, jade], "Proven")] {
    var book = daily_book(run_of(5, :jade) + same_day + [olive])
    book.firings[6].date = book.firings[5].date
    expect spot_label(open_book(book), "1-A1") == "1-A1: {verdict}, color 86, faults 0%"
  }
}

test "a spot's latest pots go by their firings' dates, and not by when they were logged" {
  var book = daily_book(List.filled(2, cracked_pot("1-A1", none)) + run_of(6, :jade))
  expect spot_label(open_book(book), "1-A1") == "1-A1: Proven, color 100, faults 25%"
  for edit firing in book.firings[..2] { firing.date = day("2020-02-01") }
  expect spot_label(open_book(book), "1-A1") == "1-A1: Slipping, color 100, faults 25%"
}

test "a set-aside firing's shelves are drawn only if its period has no other firing" {
  var book = small_book()
  book.firings[1].load.restack(Kiln { headrooms: [30, 12, 12], rows: 2, columns: 4 })
  book.add_repair(day("2020-07-01"), "")
  book.next_load.restack(Kiln { headrooms: [30], rows: 1, columns: 1 })
  for (firing, spots) in [(2, 16), (1, 24)] {
    set_mark(edit book, :firing(firing), "Wet wood")
    tab = open_book(book)
    tab.type("Period", "Before the repair of Jul 1, 2020")
    expect tab.count(css(".spot")) == spots
  }
}

test "a map leaves out the logged pots of its own period and batch, and gives their reasons" {
  var book = small_book()
  book.firings[0].load.add(pot(5, "1-B1"))
  book.add_firing(day("2020-01-01"), "", load_of([fired_pot("1-A1", :gray)]))
  book.add_repair(day("2020-02-01"), "")
  for firing in [1, 3] { set_mark(edit book, :firing(firing), "Wet wood") }
  set_mark(edit book, :batch("B"), "Dull")
  tab = open_book(book)
  click_spot(tab, "1-A2")
  expect tab.is_visible("Pooled from 1 pot in 1 firing. 2 pots are set aside.")
  expect tab.texts(css(".left-out .reasons"))
    == ["Firing: Wet wood · Batch: Dull", "Firing: Wet wood"]
  tab.type("Glaze batch", "B")
  expect tab.is_visible("Pooled from 0 pots in 0 firings. 1 pot is set aside.")
  expect tab.texts(css(".left-out .reasons")) == ["Firing: Wet wood"]
  tab.type("Glaze batch", "A")
  tab.type("Period", "Before the repair of Feb 1, 2020")
  expect tab.texts(css(".left-out li")) == ["Gray Pot at 1-A1, Jan 1, 2020 Firing: Wet wood"]
}

test "the color view marks the spots that are slipping or prone to faults, and counts them" {
  cracked = List.filled(2, cracked_pot("2-B4", :jade)) + List.filled(2, cracked_pot("1-A4", :jade))
  tab = open_book(daily_book(run_of(6, :jade) + run_of(2, :olive) + cracked))
  expect tab.texts(css(".tally li"))[..3] == ["0 proven", "1 slipping", "2 prone to faults"]
  expect tab.count(css(".spot .caution")) == 3
  for (spot, kind) in [("1-A1", "slipping"), ("1-A4", "faulty"), ("2-B4", "faulty")] {
    expect tab.is_visible(css("[data-spot='{spot}'] [data-caution={kind}] svg"))
  }
}

test "the example's 4-C3 is green, but marked as prone to faults" {
  tab = open_tab("/")
  expect tab.texts(css("[data-spot='4-C3'] .disc")) == ["95"]
  expect tab.is_visible(css("[data-spot='4-C3'] [data-caution=faulty]"))
}
