import test_tabs { css, open_tab }
import ./book { Book }
import ./helpers { daily_book, pot }
import ./kiln { Kiln }
import ./made_up { made_up_book }
import ./page_helpers { load_of, open_book, small_book, spot_label }

with test_tabs

test "lowering a shelf warns, and sends back the pot that no longer fits" {
  next_load = load_of([pot(25, "1-A1"), pot(20, "1-A2")])
  tab = open_book(Book { ..small_book(), next_load }, address: "/load")
  tab.click("Shelves")
  tab.type("Shelf 1 takes", "20")
  expect tab.is_visible("1 pot will go back to the bench.")
  tab.click("Save")
  expect tab.texts(css(".pot-name small")) == ["25 cm, too tall for every shelf", "20 cm, 1-A2"]
  tab.visit("/firings/1")
  expect tab.texts(css(".shelf-name")) == ["Shelf 2 10 cm", "Shelf 1 30 cm"]
}

test "a larger kiln keeps its evidence, and a shelf needs a height" {
  tab = open_book(small_book(), address: "/load")
  tab.click("Shelves")
  tab.type("Spots from firebox to chimney", "5")
  tab.click("Add a shelf")
  tab.type("Shelf 3 takes", "")
  tab.click("Save")
  expect tab.count(css("dialog")) == 1
  tab.type("Shelf 3 takes", "12")
  tab.click("Save")
  tab.click("Map")
  expect tab.count(css(".spot")) == 30 and spot_label(tab, "3-A1") == "3-A1: Unknown"
  expect spot_label(tab, "1-A1") == "1-A1: Proven, color 87, faults 14%"
}

test "a past firing's shelves have to hold its pots" {
  tab = open_book(small_book(), address: "/firings/1")
  tab.click("Shelves")
  tab.type("Shelf 1 takes", "4")
  tab.click("Save")
  expect tab.is_visible("2 pots of this firing wouldn't fit these shelves.")
  tab.type("Shelf 1 takes", "5")
  tab.click("Remove the top shelf")
  expect tab.is_disabled("Remove the top shelf")
  tab.click("Save")
  expect tab.texts(css(".shelf-name")) == ["Shelf 1 5 cm"] and tab.count(css(".spot .pot")) == 2
}

test "saving one shelf keeps another tab's change to the other, and a tall piece then waits" {
  var book = daily_book([pot(5, "1-A1")])
  book.next_load.add(pot(26, role: :valuable))
  address = each("/load", "/firings/1")
  first_shelf = each("20", "28")
  first = open_book(book, address: address)
  second = open_tab(address)
  for tab in [first, second] { tab.click("Shelves") }
  second.type("Shelf 1 takes", "20")
  second.click("Save")
  if first_shelf == "28" { first.type("Shelf 1 takes", "28") }
  first.type("Shelf 2 takes", "15")
  first.click("Save")
  expect second.texts(css(".shelf-name")) == ["Shelf 2 15 cm", "Shelf 1 {first_shelf} cm"]
  if address == "/load" and first_shelf == "20" {
    first.click("Recommend places")
    expect first.texts(css(".pot-name small")) == ["26 cm, too tall for every shelf"]
  }
}

// Gives what the page says of the past: the first repair's comparison, and the map before it.
fn past_screens(book: Book) -> List<Text> {
  tab = open_book(book, address: "/repairs")
  comparison = tab.screen()
  tab.click("Map")
  tab.type("Period", tab.texts(css("[aria-label=Period] option"))[1])
  for firing in book.firings_in(0) {
    for spot in firing.load.kiln.spots() { expect spot_label(tab, spot.name()) != "" }
  }

  earlier_map = tab.screen()
  tab.close()
  [comparison, earlier_map]
}

test "the past is shown whole, and just the same however the next load is stacked" {
  var book = made_up_book(each(33, 47, 108, 120))
  book.repairs.truncate(1)
  as_it_was = past_screens(book)
  smallest = Kiln { headrooms: [5], rows: 1, columns: 1 }
  for kiln in [smallest, Kiln { headrooms: [9, 9, 9, 9], rows: 3, columns: 6 }] {
    book.next_load.restack(kiln)
    expect past_screens(book) == as_it_was
  }
}

test "the next load's shelves advise logging a repair, and a past firing's don't" {
  address = each("/load", "/firings/1")
  tab = open_book(small_book(), address: address)
  tab.click("Shelves")
  expect tab.has_text(css("dialog"), "If a shelf has moved far, log a repair")
    == (address == "/load")
}
