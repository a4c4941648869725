import test_tabs { css, open_tab }
import ./helpers { daily_book, run_of }
import ./page_helpers {
  click_pot, click_spot, figures, open_bench, open_book, places, spot_button, spot_label,
}
import ./set_aside { set_mark }

with test_tabs

test "the recommendation is listed and drawn, and says what couldn't go in" {
  tab = open_bench()
  expect figures(tab) == ["0/4", "0/1", "0/1"]
  tab.click("Recommend places")
  expect places(tab)
    == ["25 cm, 1-A1", "5 cm, 1-A4", "8 cm, 1-B1", "31 cm, too tall for every shelf"]
  expect tab.texts(css(".pot-row .verdict")) == ["Proven", "Unknown", "Thin evidence"]
  expect figures(tab) == ["3/4", "1/1", "1/1"]
  expect spot_label(tab, "1-A1") == "1-A1: Vase. Proven"
  expect tab.count(css(".spot .pot")) == 3 and tab.count(css("[data-spot='1-A1'] .valuable")) == 1
  expect tab.is_visible("There's no room for 1 pot.")
}

test "the example's valuable pieces all get proven spots, and its tiles go in the gaps" {
  tab = open_tab("/load")
  tab.click("Recommend places")
  expect figures(tab) == ["21/21", "4/4", "4/4"]
  expect tab.texts(css(".pot-row"))[..4] == [
    "Crane maebyeong 32 cm, 1-C3 Proven",
    "Willow bottle 26 cm, 2-C3 Proven",
    "Melon teapot 14 cm, 3-A3 Proven",
    "Lotus jar 20 cm, 2-B3 Proven",
  ]
}

test "a shelf that's too low is dimmed, and refuses the pot" {
  tab = open_bench()
  click_pot(tab, "Vase")
  expect tab.count(css(".too-low")) == 8 and tab.count(css("[aria-label='Shelf 2'] .too-low")) == 8
  click_spot(tab, "2-A1")
  expect tab.is_visible("That shelf is too low. It takes pots up to 12 cm.")
  expect places(tab)[0] == "25 cm, on the bench" and tab.is_disabled("Undo")
}

test "a pot that's placed by hand stays until it's unpinned" {
  tab = open_bench()
  click_pot(tab, "Vase")
  click_spot(tab, "1-B3")
  tab.click("Recommend places")
  expect places(tab)[0] == "25 cm, 1-B3" and figures(tab)[1] == "0/1"
  click_spot(tab, "1-B3")
  tab.click("Unpin")
  tab.click("Recommend places")
  expect places(tab)[0] == "25 cm, 1-A1"
}

test "choosing a spot that's taken chooses its pot, and moves nothing" {
  tab = open_bench()
  tab.click("Recommend places")
  click_pot(tab, "Bowl")
  click_spot(tab, "1-A1")
  expect tab.texts(css(".panel h2")) == ["Vase"] and places(tab)[2] == "8 cm, 1-B1"
  tab.click("Take out")
  expect places(tab)[0] == "25 cm, on the bench"
}

test "recommending twice is one step to undo, and the plan outlasts a reload" {
  tab = open_bench()
  tab.click("Recommend places")
  tab.click("Recommend places")
  tab.click("Undo")
  expect places(tab)[0] == "25 cm, on the bench" and tab.is_disabled("Undo")
  tab.click("Redo")
  tab.reload()
  expect places(tab)[0] == "25 cm, 1-A1"
}

test "two tabs share the load, and neither can undo the other's work" {
  first = open_bench()
  second = open_tab("/load")
  click_pot(second, "Bowl")
  click_pot(first, "Tile")
  click_spot(first, "2-B4")
  click_spot(second, "2-B3")
  expect places(first)[1..3] == ["5 cm, 2-B4", "8 cm, 2-B3"]
  expect first.is_disabled("Undo") and not second.is_disabled("Undo")
}

test "a test is in a gap on a thin spot too, but not on a well-known one" {
  tab = open_bench()
  for (name, share) in [("1-B3", "1/1"), ("1-A1", "0/1")] {
    click_pot(tab, "Tile")
    click_spot(tab, name)
    expect figures(tab)[2] == share
  }
}

test "a load that another tab has just fired isn't fired again" {
  first = open_bench()
  first.click("Recommend places")
  second = open_tab("/load")
  for tab in [first, second] { tab.click("Fire this load") }
  for tab in [first, second] { tab.click("Fire") }
  first.click("Firings")
  expect first.texts(css("hgroup p")) == ["6 pots in 3 firings"]
  expect second.is_visible("No pot is in the kiln now, so nothing was fired.")
}

test "a slipping spot has the map's mark, with or without a pot, and goes by the pots that count" {
  var book = daily_book(run_of(6, :jade) + run_of(2, :olive))
  caution = css("[data-spot='1-A1'] [data-caution=slipping] svg")
  tab = open_book(book, address: "/load")
  expect tab.is_visible(caution) and tab.count(css(".caution")) == 1
  click_spot(tab, "1-A1")
  tab.click("Add")
  expect spot_label(tab, "1-A1") == "1-A1: Bowl. Slipping" and tab.is_visible(caution)
  set_mark(edit book, :firing(8), "Wet wood")
  expect open_book(book, address: "/load").count(css(".caution")) == 0
}

test "the example's 4-C3 is marked as prone to faults, and 3-A4 isn't marked" {
  tab = open_tab("/load")
  expect tab.is_visible(css("[data-spot='4-C3'] [data-caution=faulty] svg"))
  expect tab.is_visible(spot_button("3-A4")) and tab.count(css("[data-spot='3-A4'] .caution")) == 0
}
