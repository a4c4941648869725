// Opens the page on a book that's small enough to work out by hand.
import json
import test_tabs { BrowserTab, css, open_blank_tab }
import ./book { Book }
import ./helpers { day, fired_pot, load_of, small_kiln }
import ./pots { Pot }

pub fn open_book(book: Book, address: Str = "/") -> BrowserTab {
  tab = open_blank_tab()
  tab.store(:local, "firing-book", json.encode(book))
  tab.visit(address)
  tab
}

pub fn saved_book(tab: BrowserTab) -> Book {
  json.decode<Book>(tab.stored(:local, "firing-book") else "")
}

// Two firings. 1-A1 gave jade twice, once on a pot that came in cracked. 1-A2 gave straw once,
// in batch B, with a glaze run.
pub fn small_book() -> Book {
  var flawed = Pot { ..fired_pot("1-A1", :jade), name: "Flawed jar" }
  flawed.mark(:crack, :before)
  var runny = Pot { ..fired_pot("1-A2", :straw), name: "Runny jar", batch: "B" }
  runny.mark(:run, :firing)
  var book = Book(small_kiln())
  book.add_firing(day("2020-05-01"), "", load_of([flawed, runny]))
  book.add_firing(day("2020-06-01"), "Windy", load_of([fired_pot("1-A1", :jade)]))
  book
}

pub fn click_spot(tab: BrowserTab, name: Str) { tab.click(css("[data-spot='{name}']")) }

pub fn spot_label(tab: BrowserTab, name: Str) -> Text {
  tab.attribute(css("[data-spot='{name}']"), "aria-label") else ""
}

// Gives what's written on a shelf's spots as they're drawn, with the back row first.
pub fn shelf_figures(tab: BrowserTab, shelf: Int) -> Text {
  tab.texts(css("[aria-label='Shelf {shelf}'] .disc")).join(" ")
}

pub fn click_pot(tab: BrowserTab, name: Str) { tab.click(css(".pot-row", showing: name)) }

pub fn offer_backup(tab: BrowserTab, text: Str) {
  tab.add_file("book.json", "application/json", text.bytes)
  tab.type(css("input[type=file]"), "book.json")
}

// `name` is what the button calls its target, such as "this firing".
pub fn set_aside(tab: BrowserTab, name: Str, reason: Str) {
  tab.click("Set aside: {name}")
  tab.type("Reason", reason)
  tab.click(css("dialog button", text: "Set aside"))
}

pub fn map_label_at(tab: BrowserTab, name: Str) -> Text {
  tab.click("Map")
  spot_label(tab, name)
}
