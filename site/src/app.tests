import test_tabs { css, open_tab }
import ./book { Book }
import ./helpers { day, fired_pot, load_of, pot }
import ./kiln { Kiln }
import ./loads { Load }
import ./page_helpers { click_spot, figures, open_book, set_aside_for, small_book, spot_label }
import ./pots { Pot, Reason, Role, Shade }
import ./set_aside { Target, set_mark }

with test_tabs

test "each screen fits a phone" {
  address = each("/", "/load", "/firings", "/firings/16", "/repairs")
  tab = open_tab(address)
  tab.resize(360, 740)
  expect tab.count(css("h1")) == 1 and not tab.overflows_horizontally(css("html"))
}

test "a link that's pasted in a firing's note fits a phone" {
  var book = small_book()
  book.firings[0].note = "https://example.com/photos/0a1b2c3d4e5f6a7b8c9d0e1f2a3b4c5d6e7f8a9b"
  tab = open_book(book, address: "/firings/1")
  tab.resize(360, 740)
  expect not tab.overflows_horizontally(css("html"))
}

test "each screen fits a phone with the longest words that the forms allow" {
  address = each("/", "/load", "/firings", "/firings/1", "/repairs")
  wordy = Pot { ..fired_pot("1-A1", :jade), name: "W".repeat(60), batch: "W".repeat(40) }
  var book = Book { next_load: load_of([Pot { ..wordy, shade: none }]) }
  book.add_repair(day("2020-01-01"), "W".repeat(120))
  book.add_firing(day("2020-02-01"), "W".repeat(120), load_of([wordy]))
  tab = open_book(book, address: address)
  tab.resize(360, 740)
  if address != "/firings" { click_spot(tab, "1-A1") }
  expect not tab.overflows_horizontally(css("html"))
  if address != "/firings" { expect not tab.overflows_horizontally(css(".panel")) }
}

test "each screen fits a phone when all is set aside, for a reason that's one long word" {
  address =
    each("/", "/load", "/firings", "/firings?ledger=pots", "/firings?ledger=batches", "/firings/1")
  (batch, reason) = ("W".repeat(40), Reason("W".repeat(200)))
  wordy = Pot { ..fired_pot("1-A1", :jade), batch }
  var book = Book { next_load: load_of([Pot { ..wordy, shade: none }]) }
  book.add_firing(day("2020-02-01"), "", load_of([wordy]))
  for target in [Target.firing(1), :batch(batch), :pot(1, 1)] {
    set_mark(edit book, target, reason)
  }

  tab = open_book(book, address: address)
  tab.resize(360, 740)
  if address == "/" { tab.type("Glaze batch", batch) }
  if tab.count(css(".spot")) > 0 {
    click_spot(tab, "1-A1")
    expect not tab.overflows_horizontally(css(".panel"))
  }

  expect tab.screen().contains(reason) and not tab.overflows_horizontally(css("html"))
}

test "on a phone, a chosen spot's panel comes into view" {
  tab = open_tab("/")
  tab.resize(360, 740)
  click_spot(tab, "4-A1")
  expect tab.bounding_box(css(".panel h2")).y < 600.0
}

test "an unknown address leads back to the map" {
  tab = open_tab("/nowhere")
  tab.click("Go to the map")
  expect tab.address() == "/"
}

test "clicking and typing at random breaks nothing" {
  set_time_limit(120s)
  address = each("/", "/load", "/firings/1", "/repairs")
  next_load = load_of([pot(25, "1-A1"), pot(5), pot(8, role: :valuable)])
  tab = open_book(Book { ..small_book(), next_load }, address: address)
  tab.run_random_steps(60)
}

test "years of firings in the largest kiln are mapped, planned and logged" {
  set_time_limit(120s)
  kiln = Kiln { headrooms: [30, 30, 20, 20, 10, 10], rows: 4, columns: 8 }
  var book = Book(kiln)
  var full = Load(kiln)
  for spot in kiln.spots() {
    full.add(fired_pot(spot.name(), :jade))
    book.next_load.add(pot(5 + 5 * spot.shelf, role: Role.all[spot.column % 3]))
  }

  for _ in 0..40 { book.add_firing(day("2020-01-01"), "", full) }
  tab = open_book(book)
  expect tab.is_visible("Pooled from 7,680 pots in 40 firings")
  tab.click("Next load")
  tab.click("Recommend places")
  expect figures(tab)[1] == "72/72"
  tab.visit("/firings/40")
  click_spot(tab, "1-A1")
  tab.click("Olive")
  expect spot_label(tab, "1-A1") == "1-A1: Pot. Olive"
  tab.click("Fire again")
  tab.click("Next load")
  expect figures(tab)[0].ends_with("/193")
}

test "years of firings on each side of a repair are compared" {
  set_time_limit(120s)
  kiln = Kiln { headrooms: [30, 30, 20, 20, 10, 10], rows: 4, columns: 8 }
  var book = Book(kiln)
  book.add_repair(day("2020-06-01"), "")
  for (date, shade) in [("2020-01-01", Shade.olive), ("2021-01-01", :jade)] {
    var full = Load(kiln)
    for spot in kiln.spots() { full.add(fired_pot(spot.name(), shade)) }
    for _ in 0..20 { book.add_firing(day(date), "", full) }
  }

  tab = open_book(book, address: "/repairs")
  expect figures(tab) == ["192", "0", "0", "0"]
}

test "a hundred full firings of the largest kiln are judged against usual, and set aside" {
  set_time_limit(120s)
  kiln = Kiln { headrooms: [30, 30, 20, 20, 10, 10], rows: 4, columns: 8 }
  var book = Book(kiln)
  for (count, shade, batch) in [(99, Shade.jade, "A"), (1, :olive, "B")] {
    var full = Load(kiln)
    for spot in kiln.spots() { full.add(Pot { ..fired_pot(spot.name(), shade), batch }) }
    for _ in 0..count { book.add_firing(day("2020-01-01"), "", full) }
  }

  tab = open_book(book, address: "/firings")
  expect tab.texts(css(".against-usual"))[..2] == ["−55 Suspect", "+1"]
  tab.click("By glaze batch")
  expect tab.texts(css(".against-usual")) == ["+55", "−55 Suspect"]
  set_aside_for(tab, "batch A", "Runny")
  tab.click("Map")
  expect tab.is_visible("Pooled from 192 pots in 1 firing. 19,008 pots are set aside.")
}
