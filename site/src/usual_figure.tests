import test_tabs { BrowserTab, css }
import ./book { Book }
import ./helpers { day, fired_pot, load_of, small_kiln }
import ./page_helpers { click_spot, map_label_at, open_book, set_aside_for }
import ./pots { Pot, Shade }

with test_tabs

// Each firing fills so many spots of shelf 1, from 1-A1 on, with pots of one color and batch.
fn shelf_book(firings: [(Int, Shade, Str)]) -> Book {
  var book = Book(small_kiln())
  for index, (count, shade, batch) in firings {
    pots = small_kiln().spots()[..count].map(spot => Pot { ..fired_pot(spot.name(), shade), batch })
    book.add_firing(day("2020-01-0{index + 1}"), "", load_of(pots))
  }

  book
}

fn against_usual(tab: BrowserTab) -> List<Text> { tab.texts(css(".against-usual")) }

test "a dull firing and its batch are both suspect, and count until one is set aside" {
  book = shelf_book([(8, :jade, "A"), (8, :jade, "A"), (8, :jade, "A"), (8, :olive, "B")])
  tab = open_book(book, address: "/firings")
  expect against_usual(tab) == ["−55 Suspect", "+18", "+18", "+18"]
  tab.click("By glaze batch")
  expect against_usual(tab) == ["+55", "−55 Suspect"]
  expect map_label_at(tab, "1-A1") == "1-A1: Proven, color 86, faults 0%"
  tab.visit("/firings/4")
  expect against_usual(tab) == ["−55 Suspect"]
  set_aside_for(tab, "this firing", "Wet wood")
  expect against_usual(tab) == ["−55"]
  tab.click("Firings")
  expect against_usual(tab) == ["−55", "0", "0", "0"]
  tab.click("By glaze batch")
  expect against_usual(tab) == ["–", "–"]
}

test "a firing is suspect from −20 down, and has no figure with fewer than six pots" {
  tab = open_book(
    shelf_book([(8, :jade, "A"), (8, :jade, "A"), (6, :green, "A")]),
    address: "/firings/3",
  )
  expect against_usual(tab) == ["−20 Suspect"]
  click_spot(tab, "1-A1")
  tab.click("Jade")
  tab.click("Close")
  expect against_usual(tab) == ["−17"]
  click_spot(tab, "1-A1")
  set_aside_for(tab, "this pot", "Glazed too thin")
  tab.click("Close")
  expect against_usual(tab) == ["–"]
}

test "a batch that's set aside keeps its figure but isn't suspect, and no batch has neither" {
  tab = open_book(
    shelf_book([(8, :jade, ""), (8, :jade, ""), (8, :olive, "B")]),
    address: "/firings",
  )
  tab.click("By glaze batch")
  expect against_usual(tab) == ["–", "−55 Suspect"]
  set_aside_for(tab, "batch B", "Dull")
  expect against_usual(tab) == ["–", "−55"]
}
