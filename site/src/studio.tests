import json
import test_tabs { BrowserTab, css }
import ./page_helpers { click_spot, open_book, small_book }

with test_tabs

fn is_warned(tab: BrowserTab) -> Bool { tab.has_text(css("body"), "couldn't be saved") }

test "work that can't be saved is still warned of once the first notice has been dismissed" {
  tab = open_book(small_book(), address: "/firings/1")
  tab.set_storage_full(true)
  click_spot(tab, "1-A1")
  tab.click("Gray")
  expect is_warned(tab)
  tab.click("Dismiss")
  click_spot(tab, "1-A2")
  tab.click("Milky")
  expect is_warned(tab)
}

type Step = color_a_pot | undo | dismiss | look_elsewhere | fill_or_free_storage
type Steps = List<Step> where it.size <= 12

fn holds_what_is_stored(tab: BrowserTab) -> Bool {
  tab.click("Your book")
  tab.click("Download a backup")
  tab.click(in_dialog("Close"))
  held = json.decode<Book>(tab.downloads().last()?.text() else "")
  held == json.decode<Book>(tab.stored(:local, "firing-book") else "")
}

fn in_dialog(label: Str) -> Text { css("dialog button", text: label) }

test "the page warns whenever a reload would lose work, and stops once it's saved" (steps: Steps) {
  set_time_limit(120s)
  tab = open_book(small_book(), address: "/firings/1")
  var is_full = true, colors = 0
  tab.set_storage_full(is_full)
  for step in [Step.color_a_pot] + steps {
    match step {
      :color_a_pot => {
        if tab.address() != "/firings/1" { tab.back() }
        click_spot(tab, "1-A1")
        colors += 1
        tab.click(["Gray", "Milky", "Olive"][colors % 3])
        expect is_warned(tab) == is_full
      }
      :undo => if tab.is_enabled("Undo") { tab.click("Undo") }
      :dismiss => if tab.is_visible("Dismiss") { tab.click("Dismiss") }
      :look_elsewhere => if tab.address() != "/" { tab.click("Map") }
      :fill_or_free_storage => {
        is_full = not is_full
        tab.set_storage_full(is_full)
      }
    }

    expect holds_what_is_stored(tab) or is_warned(tab)
  }
}
