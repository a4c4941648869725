import test_tabs { BrowserTab, css, wait }
import ./book { Book }
import ./helpers { cracked_pot, daily_book, day, fired_pot, load_of, pot, run_of, small_kiln }
import ./page_helpers { open_book, set_aside_for, small_book }
import ./set_aside { set_mark }

with test_tabs

// The earliest firing was logged last, and its one pot has no color yet.
fn open_history() -> BrowserTab {
  var book = small_book()
  book.add_firing(day("2020-04-01"), "", load_of([pot(5, "2-A1")]))
  book.add_repair(day("2020-06-01"), "New door")
  open_book(book, address: "/firings")
}

fn cells(tab: BrowserTab) -> Text { tab.texts(css("tbody td, tbody th")).join("|") }

test "the timeline has the firings and repairs in order, each with its colors" {
  tab = open_history()
  expect tab.texts(css(".timeline li")) == ["– Apr 1", "55 May 1", "New door", "100 Jun 1"]
  expect tab.count(css(".timeline [href='/firings/1'] .swatch")) == 2
  expect tab.attribute(css(".timeline [data-shade=straw]"), "style")?.contains("flex-grow: 1")
    == true
}

test "the tables total each firing and each batch, and list each pot" {
  tab = open_history()
  expect tab.is_visible("4 pots in 3 firings")
  expect cells(tab)
    == "Jun 1, 2020|Windy|1|0|100|0|–||May 1, 2020||2|0|55|1|–||Apr 1, 2020||1|1||0|–|"
  tab.click("By glaze batch")
  expect cells(tab) == "A||2|100|0|–||Set aside|B||1|10|1|–||Set aside"
  tab.click("By pot")
  tab.type(css("[type=search]"), "jar")
  expect cells(tab)
    == "Flawed jar|May 1, 2020|1-A1|A|Jade||crack||Runny jar|May 1, 2020|1-A2|B|Straw|glaze run||"
}

test "an empty book offers to log a past firing, which starts as an empty kiln" {
  tab = open_book(Book(small_kiln()), address: "/firings")
  expect tab.is_visible("Plan the next load")
  tab.click("Log a past firing")
  tab.type("Date", "2019-03-04")
  tab.click("Start logging")
  expect tab.texts(css("h1")) == ["Firing of Mar 4, 2019"]
  expect tab.count(css(".spot")) == 16 and tab.count(css(".spot .pot")) == 0
}

test "a firing's column is split in proportion to its colors" {
  var book = Book(small_kiln())
  load = load_of([fired_pot("1-A1", :jade), fired_pot("1-A2", :jade), fired_pot("1-A3", :gray)])
  book.add_firing(day("2020-01-01"), "", load)
  tab = open_book(book, address: "/firings")
  for (shade, share) in [("jade", 2), ("gray", 1)] {
    style = tab.attribute(css(".timeline [data-shade={shade}]"), "style") else ""
    expect style.contains("flex-grow: {share}")
  }
}

test "a pot with no color is logged and harmed in the tables, if its fault is from the firing" {
  pots = [
    fired_pot("1-A1", :green),
    cracked_pot("1-A1", none),
    cracked_pot("1-A1", none, origin: :before),
  ]
  tab = open_book(daily_book(pots), address: "/firings")
  expect cells(tab) == "Jan 3, 2020||1|1||0|–||Jan 2, 2020||1|0||1|–||Jan 1, 2020||1|0|80|0|–|"
  tab.click("By glaze batch")
  expect cells(tab) == "A||2|80|1|–||Set aside"
  tab.click("By pot")
  expect tab.texts(css("tbody tr > :nth-child(5)")) == ["Not logged", "No color", "Soft green"]
}

test "the table of pots has a swatch of each pot's color, and none for a pot without one" {
  pots = run_of(1, :jade) + [cracked_pot("1-A1", none)] + run_of(1, :gray)
  tab = open_book(daily_book(pots), address: "/firings?ledger=pots")
  for (row, rgb) in [(1, "rgb(158 162 168)"), (3, "rgb(92 184 160)")] {
    style = tab.attribute(css("tbody tr:nth-child({row}) .swatch"), "style") else ""
    expect style.contains(rgb)
  }

  expect tab.count(css("tbody .swatch")) == 2
}

fn reasons(tab: BrowserTab) -> List<Text> { tab.texts(css("tbody .reasons")) }

test "the totals, tables and timeline keep every pot, and show what's set aside" {
  var book = small_book()
  book.add_firing(day("2020-07-01"), "", load_of([fired_pot("2-A1", :gray)]))
  set_mark(edit book, :firing(2), "Wet wood")
  set_mark(edit book, :pot(2, 1), "Glazed too thin")
  set_mark(edit book, :batch("B"), "Dull")
  tab = open_book(book, address: "/firings")
  expect tab.is_visible("4 pots in 3 firings, with 2 pots set aside")
  expect tab.texts(css(".timeline li")) == ["55 May 1 1 aside", "100 Jun 1 Set aside", "45 Jul 1"]
  expect cells(tab)
    == "Jul 1, 2020||1|0|45|0|–||Jun 1, 2020|Windy|1|0|100|0|–|Wet wood|May 1, 2020||2|0|55|1|–|1 pot"
  tab.click("By glaze batch")
  expect cells(tab) == "A||3|82|0|–|1 pot|Set aside|B||1|10|1|–|Dull|Count again"
  tab.click("By pot")
  expect reasons(tab) == ["", "Firing: Wet wood · Pot: Glazed too thin", "", "Batch: Dull"]
}

test "a batch is set aside from its row, but the pots with no batch can't be" {
  pots = run_of(1, :jade, batch: "") + run_of(1, :jade) + run_of(1, :gray, batch: "No batch")
  tab = open_book(daily_book(pots), address: "/firings")
  tab.click("By glaze batch")
  expect tab.texts(css("tbody tr > :last-child")) == ["", "Set aside", "Set aside"]
  set_aside_for(tab, "batch No batch", "Dull")
  expect reasons(tab) == ["", "", "Dull"]
  expect tab.is_visible("3 pots in 3 firings, with 1 pot set aside")
  tab.click("Count again: batch No batch")
  expect reasons(tab) == ["", "", ""] and tab.is_visible("3 pots in 3 firings")
}

test "a batch with no pots is listed while it's marked, even if there are no firings" {
  firings = each(0, 1)
  var book = daily_book(run_of(firings, :jade))
  set_mark(edit book, :batch("B"), "Dull")
  tab = open_book(book, address: "/firings")
  if firings > 0 { tab.click("By glaze batch") }
  expect cells(tab).ends_with("B||0||0|–|Dull|Count again")
  tab.click("Count again: batch B")
  expect tab.count(css("tbody tr")) == firings
}

test "the last of many batches can be reached, past rows with long reasons" {
  var book = daily_book(run_of(1, :jade))
  for number in 1..=60 {
    set_mark(edit book, :batch("B{number}"), "Mixed far too thin. ".repeat(number % 4 + 1))
  }

  tab = open_book(book, address: "/firings?ledger=batches")
  for _ in 0..12 { tab.scroll_by(css("main"), 0.0, 700.0) }
  tab.click("Count again: batch B60")
  expect tab.texts(css("tbody tr > :first-child")).has("B59") and not tab.is_visible("B60")
}

test "on a tablet, a batch's whole name stays in sight with its button" {
  (width, batch) = (each(700, 820, 1024), each("Oak ash", "W".repeat(40)))
  tab = open_book(daily_book(run_of(1, :jade, batch: batch)), address: "/firings?ledger=batches")
  tab.resize(width, 1180)
  tab.scroll_by(css("table"), 2000.0, 0.0)
  wait(1s)
  cell = css("tbody tr > :first-child")
  (card, name) = (tab.bounding_box(css(".card:has(table)")), tab.bounding_box(cell))
  button = tab.bounding_box("Set aside: batch {batch}")
  expect card.x <= name.x and name.x + name.width <= button.x
  expect button.x + button.width <= card.x + card.width
  expect tab.texts(cell) == [batch] and not tab.overflows_horizontally(cell)
}
