import test_tabs { BrowserTab, css }
import ./page_helpers { click_spot, open_book, small_book }

with test_tabs

fn is_warned(tab: BrowserTab) -> Bool { tab.has_text(css("body"), "couldn't be saved") }

test "work that can't be saved is still warned of once the first notice has been dismissed" {
  tab = open_book(small_book(), address: "/firings/1")
  tab.set_storage_full(true)
  click_spot(tab, "1-A1")
  tab.click("Gray")
  expect is_warned(tab)
  tab.click("Dismiss")
  click_spot(tab, "1-A2")
  tab.click("Milky")
  expect is_warned(tab)
}
