import json
import test_tabs { BrowserTab, css, open_blank_tab }
import ./page_helpers { open_book, small_book }

with test_tabs

const offer = "Download the damaged book"

fn cut_short() -> Text {
  whole = json.encode(small_book()).replace("Windy", "바람")
  whole[..whole.size - 9]
}

fn open_damaged(text: Str) -> BrowserTab {
  tab = open_blank_tab()
  tab.store(:local, "firing-book", text)
  tab.visit("/")
  tab
}

// Gives what "Your book" offers as the damaged book, if anything.
fn rescued(tab: BrowserTab) -> Text? {
  tab.click("Your book")
  is_offered = tab.is_visible(offer)
  if is_offered { tab.click(offer) }
  tab.click("Close")
  if is_offered { tab.downloads().last()?.text() } else { none }
}

fn start_a_new_book(tab: BrowserTab) {
  tab.click("Your book")
  tab.click("Start a new book")
  tab.click("Start the book")
}

fn add_a_pot(tab: BrowserTab) {
  tab.click("Next load")
  tab.click("Add pots")
  tab.click("Add")
}

test "a damaged book can be downloaded, even after a new book, a change and a reload" {
  tab = open_damaged(cut_short())
  expect tab.has_text(css("main > .alert"), offer) and rescued(tab) == cut_short()
  start_a_new_book(tab)
  add_a_pot(tab)
  tab.reload()
  expect tab.count(css(".pot-row")) == 1 and rescued(tab) == cut_short()
}

test "a browser that never had a damaged book isn't offered one" {
  tab = open_book(small_book())
  expect rescued(tab) is none
  start_a_new_book(tab)
  tab.reload()
  expect rescued(tab) is none
}
