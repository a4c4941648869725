import test_tabs { css, open_tab }
import ./book { Book }
import ./helpers { pot }
import ./page_helpers { click_spot, load_of, open_book, small_book }

with test_tabs

test "each screen fits a phone" {
  address = each("/", "/load", "/firings", "/firings/16", "/repairs")
  tab = open_tab(address)
  tab.resize(360, 740)
  expect tab.count(css("h1")) == 1 and not tab.overflows_horizontally(css("html"))
}

test "on a phone, a chosen spot's panel comes into view" {
  tab = open_tab("/")
  tab.resize(360, 740)
  click_spot(tab, "4-A1")
  expect tab.bounding_box(css(".panel h2")).y < 600.0
}

test "an unknown address leads back to the map" {
  tab = open_tab("/nowhere")
  tab.click("Go to the map")
  expect tab.address() == "/"
}

test "clicking and typing at random breaks nothing" {
  set_time_limit(120s)
  address = each("/", "/load", "/firings/1", "/repairs")
  next_load = load_of([pot(25, "1-A1"), pot(5), pot(8, role: :valuable)])
  tab = open_book(Book { ..small_book(), next_load }, address: address)
  tab.run_random_steps(60)
}
