import test_tabs { BrowserTab, css }
import ./book { Book }
import ./helpers { cracked_pot, daily_book, day, fired_pot, pot, small_kiln }
import ./page_helpers { load_of, open_book, small_book }

with test_tabs

// The earliest firing was logged last, and its one pot has no color yet.
fn open_history() -> BrowserTab {
  var book = small_book()
  book.add_firing(day("2020-04-01"), "", load_of([pot(5, "2-A1")]))
  book.add_repair(day("2020-06-01"), "New door")
  open_book(book, address: "/firings")
}

fn cells(tab: BrowserTab) -> Text { tab.texts(css("tbody td, tbody th")).join("|") }

test "the timeline has the firings and repairs in order, each with its colors" {
  tab = open_history()
  expect tab.texts(css(".timeline li")) == ["– Apr 1", "55 May 1", "New door", "100 Jun 1"]
  expect tab.count(css(".timeline [href='/firings/1'] .swatch")) == 2
  expect tab.attribute(css(".timeline [data-shade=straw]"), "style")?.contains("flex-grow: 1")
    == true
}

test "the tables total each firing and each batch, and list each pot" {
  tab = open_history()
  expect tab.is_visible("4 pots in 3 firings")
  expect cells(tab) == "Jun 1, 2020|Windy|1|0|100|0|May 1, 2020||2|0|55|1|Apr 1, 2020||1|1||0"
  tab.click("By glaze batch")
  expect cells(tab) == "A||2|100|0|B||1|10|1"
  tab.click("By pot")
  tab.type(css("[type=search]"), "jar")
  expect cells(tab)
    == "Flawed jar|May 1, 2020|1-A1|A|Jade||crack|Runny jar|May 1, 2020|1-A2|B|Straw|glaze run|"
}

test "an empty book offers to log a past firing, which starts as an empty kiln" {
  tab = open_book(Book(small_kiln()), address: "/firings")
  expect tab.is_visible("Plan the next load")
  tab.click("Log a past firing")
  tab.type("Date", "2019-03-04")
  tab.click("Start logging")
  expect tab.texts(css("h1")) == ["Firing of Mar 4, 2019"]
  expect tab.count(css(".spot")) == 16 and tab.count(css(".spot .pot")) == 0
}

test "a firing's column is split in proportion to its colors" {
  var book = Book(small_kiln())
  load = load_of([fired_pot("1-A1", :jade), fired_pot("1-A2", :jade), fired_pot("1-A3", :gray)])
  book.add_firing(day("2020-01-01"), "", load)
  tab = open_book(book, address: "/firings")
  for (shade, share) in [("jade", 2), ("gray", 1)] {
    style = tab.attribute(css(".timeline [data-shade={shade}]"), "style") else ""
    expect style.contains("flex-grow: {share}")
  }
}

test "a pot with no color is logged and harmed in the tables, if its fault is from the firing" {
  pots = [
    fired_pot("1-A1", :green),
    cracked_pot("1-A1", none),
    cracked_pot("1-A1", none, origin: :before),
  ]
  tab = open_book(daily_book(pots), address: "/firings")
  expect cells(tab) == "Jan 3, 2020||1|1||0|Jan 2, 2020||1|0||1|Jan 1, 2020||1|0|80|0"
  tab.click("By glaze batch")
  expect cells(tab) == "A||2|80|1"
  tab.click("By pot")
  expect tab.texts(css("tbody tr > :nth-child(5)")) == ["Not logged", "No color", "Soft green"]
}
