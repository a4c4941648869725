import json
import test_tabs { BrowserTab, becomes_true, css, open_tab, wait }
import ./page_helpers { offer_backup, open_book, open_text, small_book, store_text, stored_key }

with test_tabs

const offer = "Download the damaged book"

fn cut_short() -> Text {
  whole = json.encode(small_book()).replace("Windy", "바람")
  whole[..whole.size - 9]
}

// Gives what "Your book" offers as the damaged book, if anything.
fn rescued(tab: BrowserTab) -> Text? {
  earlier = tab.downloads().size
  tab.click("Your book")
  if tab.is_visible(offer) { tab.click(offer) }
  tab.click("Close")
  wait(200ms)  // No more than ten downloads begin in 1.2 s.
  tab.downloads().get(earlier)?.text()
}

fn start_a_new_book(tab: BrowserTab) {
  tab.click("Your book")
  tab.click("Start a new book")
  tab.click("Start the book")
}

fn add_a_pot(tab: BrowserTab) {
  tab.click("Next load")
  tab.click("Add pots")
  tab.click("Add")
}

test "a damaged book can be downloaded, even after a new book, a change and a reload" {
  tab = open_text(cut_short())
  expect tab.has_text(css("main > .alert"), offer) and rescued(tab) == cut_short()
  start_a_new_book(tab)
  add_a_pot(tab)
  tab.reload()
  expect tab.count(css(".pot-row")) == 1 and rescued(tab) == cut_short()
}

test "a browser that never had a damaged book isn't offered one" {
  tab = open_book(small_book())
  start_a_new_book(tab)
  tab.reload()
  tab.click("Your book")
  wait(1s)
  expect tab.is_visible("Download a backup") and not tab.is_visible(offer)
}

fn restore(tab: BrowserTab, backup: Str) {
  tab.click("Your book")
  offer_backup(tab, backup)
  tab.click("Replace")
}

type Step = damage | change | change_elsewhere | new_book | restore | undo | reload | fill_or_free

test "whatever is done next, the latest damaged book is on offer, just as it was" {
  set_time_limit(120s)
  first = Step.all[each(0..8)]

  // Earlier texts come round again.
  texts: List<Text> = [cut_short(), "", " scribbles\r\n"]
  tab = open_text(texts[0])
  var damages = 0, is_full = false
  for step in Step.all.flat_map(second => [first, second]) {
    match step {
      :damage => if not is_full {
        damages += 1
        store_text(tab, texts[damages % 3])
      }
      :change => add_a_pot(tab)
      :change_elsewhere => {
        other = open_tab("/")
        add_a_pot(other)
        other.close()
      }
      :new_book => start_a_new_book(tab)
      :restore => restore(tab, json.encode(small_book()))
      :undo => if tab.is_enabled("Undo") { tab.click("Undo") }
      :reload => tab.reload()
      :fill_or_free => {
        is_full = not is_full
        tab.set_storage_full(is_full)
      }
    }

    expect rescued(tab) == texts[damages % 3]
  }
}

test "after a dozen damaged books, and then the first again, it's the last that's offered" {
  set_time_limit(120s)
  tab = open_book(small_book())
  for number in 0..=12 {
    store_text(tab, "scribbles {number % 12}")
    add_a_pot(tab)
    expect rescued(tab) == "scribbles {number % 12}"
  }
}

test "a damaged book that was set aside before there was an offer can be downloaded too" {
  tab = open_book(small_book())
  for suffix in ["", ".9", ".10"] {
    tab.store(:local, "{stored_key}.unread{suffix}", "text{suffix}")
  }

  tab.reload()
  expect rescued(tab) == "text.10"
}

// The browser holds about 5 MB. The first has no room to be copied, and the second leaves none.
test "a large damaged book is kept, and doesn't keep a large backup from being saved" {
  set_time_limit(120s)
  damaged = "x".repeat(each(5_000_000, 2_400_000))
  var book = small_book()
  book.firings[0].note = "n".repeat(3_000_000)
  tab = open_text(damaged)
  restore(tab, json.encode(book))
  expect becomes_true(5s, () => not tab.screen().contains("couldn't be saved"))
  expect tab.is_enabled("Undo")
  tab.reload()
  expect tab.is_visible("Pooled from 3 pots in 2 firings")
  is_whole = rescued(tab) == damaged
  expect is_whole
}
