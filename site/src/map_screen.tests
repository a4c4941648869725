import test_tabs { css, open_tab }
import ./page_helpers { open_book, shelf_figures, small_book, spot_label }

with test_tabs

test "a first visit has the example's map, with proven spots and unknown ones" {
  tab = open_tab("/")
  expect tab.count(css(".spot")) == 72
  expect tab.count(css(".spot [data-verdict=proven]")) > 4
  expect spot_label(tab, "4-B6") == "4-B6: Unknown"
}

test "each lens shows the pooled figures, and a question mark where there's no evidence" {
  tab = open_book(small_book())

  // At 1-A1 the score is (12 × 100 + 2 × 10) / 14, and at 1-A2 it's (4 × 100 + 6 × 10) / 10.
  expect shelf_figures(tab, 1) == "82 55 10 ? 87 46 10 ?"
  expect shelf_figures(tab, 2) == "? ? ? ? 100 10 ? ?"
  expect spot_label(tab, "1-A1") == "1-A1: Proven, color 87, faults 14%"
  tab.click("Faults")
  expect shelf_figures(tab, 1) == "20% 50% 100% ? 14% 60% 100% ?"
  expect shelf_figures(tab, 2) == "? ? ? ? 0% 100% ? ?"
  tab.click("Evidence")
  expect shelf_figures(tab, 1) == "3 3 1 ? 3 3 1 ?"
}

test "a spot is drawn in the mixed color of its pots" {
  tab = open_book(small_book())

  // 1-B2 is half jade and half straw.
  style = tab.attribute(css("[data-spot='1-B2'] .disc"), "style") else ""
  expect style.contains("rgb(155 177 127)")
}

test "the arrow keys move among the spots, and on to the next shelf" {
  tab = open_book(small_book())
  tab.focus(css("[data-spot='1-A1']"))
  for key in ["left", "right", "up", "up"] { tab.press(key) }
  expect tab.is_focused(css("[data-spot='2-A2']"))
}
