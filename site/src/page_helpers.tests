// Opens the page on a book that's small enough to work out by hand.
import json
import test_tabs { BrowserTab, css, open_blank_tab }
import ./book { Book }
import ./helpers { cracked_pot, day, fired_pot, load_of, pot, small_kiln }
import ./pots { Pot }

// This isn't taken from studio.stet, since a change of key there would lose everyone's book.
pub const stored_key = "firing-book"

// Puts text in the book's place, as another tab would. A frozen tab doesn't hear of it.
pub fn store_text(tab: BrowserTab, text: Str, is_heard: Bool = true) {
  tab.store(:local, stored_key, text, is_heard: is_heard)
}

pub fn store_book(tab: BrowserTab, book: Book, is_heard: Bool = true) {
  store_text(tab, json.encode(book), is_heard: is_heard)
}

pub fn saved_book(tab: BrowserTab) -> Book {
  json.decode<Book>(tab.stored(:local, stored_key) else "")
}

pub fn open_text(text: Str, address: Str = "/") -> BrowserTab {
  tab = open_blank_tab()
  store_text(tab, text)
  tab.visit(address)
  tab
}

pub fn open_book(book: Book, address: Str = "/") -> BrowserTab {
  open_text(json.encode(book), address: address)
}

// Two firings. 1-A1 gave jade twice, once on a pot that came in cracked. 1-A2 gave straw once,
// in batch B, with a glaze run.
pub fn small_book() -> Book {
  flawed = Pot { ..cracked_pot("1-A1", :jade, origin: :before), name: "Flawed jar" }
  var runny = Pot { ..fired_pot("1-A2", :straw), name: "Runny jar", batch: "B" }
  runny.set_fault(:run, :firing)
  var book = Book(small_kiln())
  book.add_firing(day("2020-05-01"), "", load_of([flawed, runny]))
  book.add_firing(day("2020-06-01"), "Windy", load_of([fired_pot("1-A1", :jade)]))
  book
}

pub fn spot_button(name: Str) -> Text { css("[data-spot='{name}']") }

pub fn click_spot(tab: BrowserTab, name: Str) { tab.click(spot_button(name)) }

pub fn spot_label(tab: BrowserTab, name: Str) -> Text {
  tab.attribute(spot_button(name), "aria-label") else ""
}

// Gives the row of figures in the screen's panel.
pub fn figures(tab: BrowserTab) -> List<Text> { tab.texts(css(".figures dd")) }

// Gives what's written on a shelf's spots as they're drawn, with the back row first.
pub fn shelf_figures(tab: BrowserTab, shelf: Int) -> Text {
  tab.texts(css("[aria-label='Shelf {shelf}'] .disc")).join(" ")
}

pub fn click_pot(tab: BrowserTab, name: Str) { tab.click(css(".pot-row", showing: name)) }

pub fn offer_backup(tab: BrowserTab, text: Str) {
  tab.add_file("book.json", "application/json", text.bytes)
  tab.type(css("input[type=file]"), "book.json")
}

// `name` is what the button calls its target, such as "this firing".
pub fn set_aside_for(tab: BrowserTab, name: Str, reason: Str) {
  tab.click("Set aside: {name}")
  tab.type("Reason", reason)
  tab.click(css("dialog button", text: "Set aside"))
}

pub fn map_label_at(tab: BrowserTab, name: Str) -> Text {
  tab.click("Map")
  spot_label(tab, name)
}

// Opens the small book on a bench of four pots, of which the urn fits no shelf.
pub fn open_bench() -> BrowserTab {
  next_load = load_of([
    Pot { ..pot(8), name: "Bowl" },
    Pot { ..pot(25, role: :valuable), name: "Vase" },
    Pot { ..pot(5, role: :test), name: "Tile" },
    Pot { ..pot(31), name: "Urn" },
  ])

  open_book(Book { ..small_book(), next_load }, address: "/load")
}

// Gives the height and the place of each pot in the next load's list.
pub fn places(tab: BrowserTab) -> List<Text> { tab.texts(css(".pot-name small")) }
