import test_tabs { BrowserTab, css, open_tab }
import ./book { Book, WhichLoad }
import ./helpers { daily_book, load_of, pot, run_of }
import ./kiln { Centimeters, Kiln }
import ./made_up { made_up_book }
import ./page_helpers {
  click_spot, open_book, places, saved_book, small_book, spot_label, store_book,
}

with test_tabs

test "lowering a shelf warns, and sends back the pot that no longer fits" {
  next_load = load_of([pot(25, "1-A1"), pot(20, "1-A2")])
  tab = open_book(Book { ..small_book(), next_load }, address: "/load")
  tab.click("Shelves")
  tab.type("Shelf 1 takes", "20")
  expect tab.is_visible("1 pot will go back to the bench.")
  tab.click("Save")
  expect places(tab) == ["25 cm, too tall for every shelf", "20 cm, 1-A2"]
  tab.visit("/firings/1")
  expect tab.texts(css(".shelf-name")) == ["Shelf 2 12 cm", "Shelf 1 30 cm"]
}

test "a larger kiln keeps its evidence, and a shelf needs a height" {
  tab = open_book(small_book(), address: "/load")
  tab.click("Shelves")
  tab.type("Spots from firebox to chimney", "5")
  tab.click("Add a shelf")
  tab.type("Shelf 3 takes", "")
  tab.click("Save")
  expect tab.count(css("dialog")) == 1
  tab.type("Shelf 3 takes", "12")
  tab.click("Save")
  tab.click("Map")
  expect tab.count(css(".spot")) == 30 and spot_label(tab, "3-A1") == "3-A1: Unknown"
  expect spot_label(tab, "1-A1") == "1-A1: Proven, color 87, faults 14%"
}

test "a past firing's shelves have to hold its pots" {
  tab = open_book(small_book(), address: "/firings/1")
  tab.click("Shelves")
  tab.type("Shelf 1 takes", "4")
  tab.click("Save")
  expect tab.is_visible("2 pots of this firing wouldn't fit these shelves.")
  tab.type("Shelf 1 takes", "5")
  tab.click("Remove the top shelf")
  expect tab.is_disabled("Remove the top shelf")
  tab.click("Save")
  expect tab.texts(css(".shelf-name")) == ["Shelf 1 5 cm"] and tab.count(css(".spot .pot")) == 2
}

test "a past firing's shelves have to hold a pot that another tab adds while the form is open" {
  first = open_book(daily_book(run_of(1, :jade)), address: "/firings/1")
  first.click("Shelves")
  first.type("Shelf 1 takes", "20")
  second = open_tab("/firings/1")
  click_spot(second, "1-A2")
  for button in ["Bottle", "Add"] { second.click(button) }
  first.click("Save")
  expect first.is_visible("1 pot of this firing wouldn't fit these shelves.")
  expect saved_heights(first, :fired(1)) == [30, 12]
  first.type("Shelf 1 takes", "26")
  first.click("Save")
  expect saved_heights(first, :fired(1)) == [26, 12] and first.count(css(".spot .pot")) == 2
}

test "saving one shelf keeps another tab's change to the other, and a tall piece then waits" {
  var book = daily_book([pot(5, "1-A1")])
  book.next_load.add(pot(26, role: :valuable))
  address = each("/load", "/firings/1")
  first_shelf = each("20", "28")
  first = open_book(book, address: address)
  second = open_tab(address)
  for tab in [first, second] { tab.click("Shelves") }
  second.type("Shelf 1 takes", "20")
  second.click("Save")
  if first_shelf == "28" { first.type("Shelf 1 takes", "28") }
  first.type("Shelf 2 takes", "15")
  first.click("Save")
  expect second.texts(css(".shelf-name")) == ["Shelf 2 15 cm", "Shelf 1 {first_shelf} cm"]
  if address == "/load" and first_shelf == "20" {
    first.click("Recommend places")
    expect places(first) == ["26 cm, too tall for every shelf"]
  }
}

// Opens the form on shelves of 30 and 12 cm, and then saves others, as another tab would.
fn open_outdated(which: WhichLoad, headrooms: List<Centimeters>, is_heard: Bool) -> BrowserTab {
  var book = small_book()
  tab = open_book(book, address: if which is :next { "/load" } else { "/firings/1" })
  tab.click("Shelves")
  if edit book.load(which) is some(load) { load.restack(Kiln { ..load.kiln, headrooms }) }
  store_book(tab, book, is_heard: is_heard)
  tab
}

fn saved_heights(tab: BrowserTab, which: WhichLoad) -> List<Centimeters> {
  saved_book(tab).load(which)?.kiln.headrooms else []
}

test "adding or removing a shelf keeps another tab's change, even one that wasn't heard of" {
  which = each(WhichLoad.next, WhichLoad.fired(1))
  is_added = each(true, false)
  tab = open_outdated(which, [20, 9], each(true, false))
  tab.click(if is_added { "Add a shelf" } else { "Remove the top shelf" })
  tab.click("Save")
  expected: List<Centimeters> = if is_added { [20, 9, 15] } else { [20] }
  expect saved_heights(tab, which) == expected and tab.count(css("dialog")) == 0
}

test "once another tab has added or removed a shelf, a change of height is refused" {
  which = each(WhichLoad.next, WhichLoad.fired(1))
  theirs: List<Centimeters> = if each(true, false) { [30, 12, 8] } else { [30] }
  tab = open_outdated(which, theirs, each(true, false))
  tab.type("Shelf 2 takes", "14")
  tab.click("Save")
  expect tab.is_visible("Another tab has added or removed a shelf. Cancel, and open Shelves again.")
  expect saved_heights(tab, which) == theirs

  tab.type("Shelf 2 takes", "12")
  tab.type("Rows from door to back", "3")
  tab.click("Save")
  expect saved_heights(tab, which) == theirs and tab.count(css(".spot")) == 12 * theirs.size
}

// Gives what the page says of the past: the first repair's comparison, and the map before it.
fn past_screens(book: Book) -> List<Text> {
  tab = open_book(book, address: "/repairs")
  comparison = tab.screen()
  tab.click("Map")
  tab.type("Period", tab.texts(css("[aria-label=Period] option"))[1])
  for firing in book.firings_in(0) {
    for spot in firing.load.kiln.spots() { expect spot_label(tab, spot.name()) != "" }
  }

  earlier_map = tab.screen()
  tab.close()
  [comparison, earlier_map]
}

test "the past is shown whole, and just the same however the next load is stacked" {
  // Each of these books has firings on both sides of its first repair. In 47 and 108, the earlier
  // firings don't all have the same spots, so their map has to join their shelves.
  seed = each(33, 47, 108, 120)
  var book = made_up_book(u32(seed))
  book.repairs.truncate(1)
  expect book.fired_periods() == [0, 1]
  stackings = Set.of(book.firings_in(0).map(firing => firing.load.kiln.spots()))
  expect (stackings.size > 1) == (seed is 47 | 108)

  as_it_was = past_screens(book)
  smallest = Kiln { headrooms: [5], rows: 1, columns: 1 }
  for kiln in [smallest, Kiln { headrooms: [9, 9, 9, 9], rows: 3, columns: 6 }] {
    book.next_load.restack(kiln)
    expect past_screens(book) == as_it_was
  }
}

test "the next load's shelves advise logging a repair, and a past firing's don't" {
  address = each("/load", "/firings/1")
  tab = open_book(small_book(), address: address)
  tab.click("Shelves")
  expect tab.has_text(css("dialog"), "If a shelf has moved far, log a repair")
    == (address == "/load")
}
