import test_tabs { BrowserTab, css, open_tab }
import ./book { Book }
import ./helpers { cracked_pot, daily_book, day, fired_pot, load_of, run_of, small_kiln }
import ./page_helpers { click_spot, figures, open_book, shelf_figures, small_book, spot_label }
import ./set_aside { set_mark }

with test_tabs

// With the new door, 1-A1 went from straw to jade but began to crack, and 1-B4 went the other way.
fn open_repaired() -> BrowserTab {
  var book = Book(small_kiln())
  cracked = cracked_pot("1-A1", :jade)
  before = load_of([fired_pot("1-A1", :straw), fired_pot("1-B4", :jade), fired_pot("2-B2", :gray)])
  after = load_of([cracked, fired_pot("1-B4", :olive), fired_pot("2-B2", :gray)])
  for number in 1..=3 {
    book.add_firing(day("2020-01-0{number}"), "", before)
    book.add_firing(day("2020-03-0{number}"), "", after)
  }

  book.add_repair(day("2020-02-01"), "New door")
  open_book(book, address: "/repairs")
}

test "the shift is drawn and counted, for color and for faults" {
  tab = open_repaired()
  expect tab.texts(css(".panel h2")) == ["The pattern shifted"]
  expect tab.texts(css(".compared")) == ["Color in 3 firings before “New door”, and 3 after."]
  expect figures(tab) == ["1", "1", "1", "13"]
  expect shelf_figures(tab, 1) == "? ? ? −55 +90 ? ? ?"
    and shelf_figures(tab, 2) == "? = ? ? ? ? ? ?"
  expect tab.texts(css(".better")) == ["+90"]
  click_spot(tab, "1-B4")
  expect tab.texts(css(".panel .alert")) == ["1-B4: Worse. Color went from 100 to 45"]
  tab.click("Faults")
  expect figures(tab) == ["0", "1", "2", "13"]
  expect tab.texts(css(".worse")) == ["+100"]
}

test "the kiln can be seen as it was on each side of the repair" {
  tab = open_repaired()
  tab.click("Before")
  expect tab.texts(css("[data-spot='1-A1'] .disc")) == ["10"]
  tab.click("After")
  expect tab.texts(css("[data-spot='1-A1'] .disc")) == ["100"]
  tab.click("Faults")
  expect tab.texts(css("[data-spot='1-A1'] .disc")) == ["100%"]
}

test "a new repair has nothing to compare and clears the map, until it's deleted" {
  tab = open_book(small_book(), address: "/repairs")
  tab.click("Log a repair")
  tab.type("Date", "2020-08-01")
  tab.type("Note", "New burner")
  tab.click("Add")
  expect tab.texts(css(".panel h2")) == ["Too little to compare"]
  tab.click("Map")
  expect spot_label(tab, "1-A1") == "1-A1: Unknown"
  tab.back()
  tab.click("Delete New burner")
  tab.click("Map")
  expect spot_label(tab, "1-A1") == "1-A1: Proven, color 87, faults 14%"
}

test "changing a repair's date moves firings to its other side" {
  tab = open_repaired()
  tab.click("Edit New door")
  tab.type("Date", "2020-03-03")
  tab.click("Save")
  expect tab.texts(css(".compared")) == ["Color in 5 firings before “New door”, and 1 after."]
}

test "in the example, sealing the door made the row beside it greener" {
  tab = open_tab("/repairs")
  tab.click(css(".pot-row", showing: "Resealed the door"))
  expect tab.texts(css(".panel h2")) == ["The pattern shifted"]
  expect tab.count(css("[data-spot*='-A'] .better")) > 6
  expect tab.count(css("[data-spot*='-C'] .better")) < 3
}

test "a repair's shift is still reported after the next load is stacked narrower" {
  tab = open_tab("/load")
  tab.click("Shelves")
  tab.type("Spots from firebox to chimney", "2")
  tab.click("Save")
  tab.click("Repairs")
  expect tab.texts(css(".panel h2")) == ["The pattern shifted"]
  expect figures(tab) == ["9", "9", "42", "12"]
}

test "cracked pots with no color show a repair's harm, but say nothing of its color" {
  var book = daily_book(run_of(4, :jade) + List.filled(4, cracked_pot("1-A1", none)))
  book.add_repair(day("2020-01-05"), "")
  tab = open_book(book, address: "/repairs")
  expect spot_label(tab, "1-A1") == "1-A1: Too little evidence to compare"
  tab.click("Faults")
  expect spot_label(tab, "1-A1") == "1-A1: Worse. Faults went from 0% to 100%"
}

test "a bad batch after a repair is no shift once it's set aside" {
  var book = daily_book(run_of(4, :jade) + run_of(4, :straw, batch: "B") + run_of(2, :jade))
  book.add_repair(day("2020-01-05"), "")
  expect spot_label(open_book(book, address: "/repairs"), "1-A1")
    == "1-A1: Worse. Color went from 100 to 40"
  set_mark(edit book, :batch("B"), "Mixed wrong")
  tab = open_book(book, address: "/repairs")
  expect spot_label(tab, "1-A1") == "1-A1: Steady. Color went from 100 to 100"
  tab.click("After")
  expect tab.texts(css("[data-spot='1-A1'] .disc")) == ["100"]
}

test "two repairs share a comparison once the only firing between them is set aside" {
  repair = each("Door", "Burner")
  var book = daily_book(run_of(4, :jade) + run_of(1, :straw) + run_of(4, :jade))
  book.add_repair(day("2020-01-05"), "Door")
  book.add_repair(day("2020-01-06"), "Burner")
  for expected in ["Too little evidence to compare", "Steady. Color went from 100 to 100"] {
    tab = open_book(book, address: "/repairs")
    tab.click(css(".pot-row", showing: repair))
    expect spot_label(tab, "1-A1") == "1-A1: {expected}"
    set_mark(edit book, :firing(5), "Wet wood")
  }
}
