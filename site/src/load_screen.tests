import test_tabs { BrowserTab, css, open_tab, wait }
import ./book { Book }
import ./helpers { daily_book, load_of, pot, run_of }
import ./marks { set_mark }
import ./page_helpers { click_pot, click_spot, open_book, small_book, spot_label }
import ./pots { Pot }

with test_tabs

fn open_load() -> BrowserTab {
  next_load = load_of([
    Pot { ..pot(8), name: "Bowl" },
    Pot { ..pot(25, role: :valuable), name: "Vase" },
    Pot { ..pot(5, role: :test), name: "Tile" },
    Pot { ..pot(31), name: "Urn" },
  ])

  open_book(Book { ..small_book(), next_load }, address: "/load")
}

fn places(tab: BrowserTab) -> List<Text> { tab.texts(css(".pot-name small")) }

test "the recommendation is listed and drawn, and says what couldn't go in" {
  tab = open_load()
  expect tab.texts(css(".figures dd")) == ["0/4", "0/1", "0/1"]
  tab.click("Recommend places")
  expect places(tab)
    == ["25 cm, 1-A1", "5 cm, 1-A4", "8 cm, 1-B1", "31 cm, too tall for every shelf"]
  expect tab.texts(css(".pot-row .verdict")) == ["Proven", "Unknown", "Thin evidence"]
  expect tab.texts(css(".figures dd")) == ["3/4", "1/1", "1/1"]
  expect spot_label(tab, "1-A1") == "1-A1: Vase. Proven"
  expect tab.count(css(".spot .pot")) == 3 and tab.count(css("[data-spot='1-A1'] .valuable")) == 1
  expect tab.is_visible("There's no room for 1 pot.")
}

test "the example's valuable pieces all get proven spots, and its tiles go in the gaps" {
  tab = open_tab("/load")
  tab.click("Recommend places")
  expect tab.texts(css(".figures dd")) == ["21/21", "4/4", "4/4"]
}

test "a shelf that's too low is dimmed, and refuses the pot" {
  tab = open_load()
  click_pot(tab, "Vase")
  expect tab.count(css(".too-low")) == 8 and tab.count(css("[aria-label='Shelf 2'] .too-low")) == 8
  click_spot(tab, "2-A1")
  expect tab.is_visible("That shelf is too low. It takes pots up to 12 cm.")
  expect places(tab)[0] == "25 cm, on the bench" and tab.is_disabled("Undo")
}

test "a pot that's placed by hand stays until it's unpinned" {
  tab = open_load()
  click_pot(tab, "Vase")
  click_spot(tab, "1-B3")
  tab.click("Recommend places")
  expect places(tab)[0] == "25 cm, 1-B3" and tab.texts(css(".figures dd"))[1] == "0/1"
  click_spot(tab, "1-B3")
  tab.click("Unpin")
  tab.click("Recommend places")
  expect places(tab)[0] == "25 cm, 1-A1"
}

test "choosing a spot that's taken chooses its pot, and moves nothing" {
  tab = open_load()
  tab.click("Recommend places")
  click_pot(tab, "Bowl")
  click_spot(tab, "1-A1")
  expect tab.texts(css(".panel h2")) == ["Vase"] and places(tab)[2] == "8 cm, 1-B1"
  tab.click("Take out")
  expect places(tab)[0] == "25 cm, on the bench"
}

test "recommending twice is one step to undo, and the plan outlasts a reload" {
  tab = open_load()
  tab.click("Recommend places")
  tab.click("Recommend places")
  tab.click("Undo")
  expect places(tab)[0] == "25 cm, on the bench" and tab.is_disabled("Undo")
  tab.click("Redo")
  tab.reload()
  expect places(tab)[0] == "25 cm, 1-A1"
}

test "two tabs share the load, and neither can undo the other's work" {
  first = open_load()
  second = open_tab("/load")
  click_pot(second, "Bowl")
  click_pot(first, "Tile")
  click_spot(first, "2-B4")
  click_spot(second, "2-B3")
  expect places(first)[1..3] == ["5 cm, 2-B4", "8 cm, 2-B3"]
  expect first.is_disabled("Undo") and not second.is_disabled("Undo")
}

fn spot(name: Str) -> Text { css("[data-spot='{name}']") }

test "a pot is dragged from the list to a spot, and on to another" {
  tab = open_load()
  tab.resize(1300, 900)
  tab.drag(css(".pot-row", showing: "Vase"), spot("1-B2"))
  expect places(tab)[0] == "25 cm, 1-B2"
  wait(1s)
  tab.drag(css(".spot .pot"), spot("1-A4"))
  expect places(tab)[0] == "25 cm, 1-A4" and tab.count(css("dialog, .carried, .panel h2")) == 0
}

test "a pot that was dragged stays there when places are recommended" {
  tab = open_load()
  tab.resize(1300, 900)
  tab.drag(css(".pot-row", showing: "Vase"), spot("1-B2"))
  wait(1s)
  tab.click("Recommend places")
  expect places(tab)[0] == "25 cm, 1-B2" and tab.texts(css(".figures dd"))[0] == "3/4"
}

test "a drag onto a low shelf or a taken spot, or one that's given up, moves nothing" {
  tab = open_load()
  tab.resize(1300, 900)
  tab.click("Recommend places")
  before = places(tab)
  vase = css(".pot-row", showing: "Vase")
  tab.drag(vase, spot("2-A2"))
  expect tab.is_visible("That shelf is too low. It takes pots up to 12 cm.")
  tab.drag(vase, spot("1-A4"))
  expect tab.is_visible("That spot already has a pot.")
  tab.drag(vase, css("h1"))
  tab.point_at(vase, 20.0, 10.0)
  tab.pointer_down()
  tab.point_at(spot("1-B3"), 30.0, 10.0)
  expect tab.count(css(".carried")) == 1
  tab.press("escape")
  tab.pointer_up()
  expect places(tab) == before and tab.count(css("dialog, .carried")) == 0
}

test "a test is in a gap on a thin spot too, but not on a well-known one" {
  tab = open_load()
  for (name, share) in [("1-B3", "1/1"), ("1-A1", "0/1")] {
    click_pot(tab, "Tile")
    click_spot(tab, name)
    expect tab.texts(css(".figures dd"))[2] == share
  }
}

test "a load that another tab has just fired isn't fired again" {
  first = open_load()
  first.click("Recommend places")
  second = open_tab("/load")
  for tab in [first, second] { tab.click("Fire this load") }
  for tab in [first, second] { tab.click("Fire") }
  first.click("Firings")
  expect first.texts(css("hgroup p")) == ["6 pots in 3 firings"]
  expect second.is_visible("No pot is in the kiln now, so nothing was fired.")
}

test "a slipping spot has the map's mark, with or without a pot, and goes by the pots that count" {
  var book = daily_book(run_of(6, :jade) + run_of(2, :olive))
  mark = css("[data-spot='1-A1'] [data-caution=slipping] svg")
  tab = open_book(book, address: "/load")
  expect tab.is_visible(mark) and tab.count(css(".caution")) == 1
  click_spot(tab, "1-A1")
  tab.click("Add")
  expect spot_label(tab, "1-A1") == "1-A1: Bowl. Slipping" and tab.is_visible(mark)
  set_mark(edit book, :firing(8), "Wet wood")
  expect open_book(book, address: "/load").count(css(".caution")) == 0
}

test "the example's 4-C3 is marked as prone to faults, and 3-A4 isn't marked" {
  tab = open_tab("/load")
  expect tab.is_visible(css("[data-spot='4-C3'] [data-caution=faulty] svg"))
  expect tab.is_visible(spot("3-A4")) and tab.count(css("[data-spot='3-A4'] .caution")) == 0
}
