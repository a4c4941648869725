import test_tabs { BrowserTab, css, open_tab }
import ./book { Book }
import ./helpers { at, cracked_pot, daily_book, pot, run_of }
import ./page_helpers {
  click_spot, figures, map_label_at, offer_backup, open_book, saved_book, set_aside_for, small_book,
  spot_label, store_book,
}
import ./pots { Pot }
import ./set_aside { set_mark }

with test_tabs

fn wet_wood_book() -> Book { daily_book(run_of(2, :jade) + [cracked_pot("1-A1", :straw)]) }

test "a blank reason is refused" {
  tab = open_book(wet_wood_book(), address: "/firings/3")
  set_aside_for(tab, "this firing", each("", "   ", "\u{3000}\u{a0}"))
  expect tab.has_text(css("dialog [role=alert]"), "Give a reason")
  tab.click("Cancel")
  expect saved_book(tab) == wet_wood_book() and tab.is_disabled("Undo")
}

test "a firing stays set aside through a reload and a backup, until it's counted again" {
  first_reading = "1-A1: Prone to faults, color 70, faults 33%"
  tab = open_book(wet_wood_book())
  expect spot_label(tab, "1-A1") == first_reading
  expect tab.is_visible(css("[data-spot='1-A1'] [data-caution=faulty]"))
  tab.visit("/firings/3")
  set_aside_for(tab, "this firing", " Wet wood ")
  tab.reload()
  tab.click("Your book")
  tab.click("Download a backup")
  backup = tab.downloads()[0].text()

  other = open_tab("/firings/3", browser: "phone")
  other.click("Your book")
  offer_backup(other, backup)
  other.click("Replace")
  expect other.is_visible("This firing is set aside: Wet wood")
  expect figures(other) == ["1/1", "10", "1"]
  expect other.is_visible("These totals include 1 pot set aside.")
  expect map_label_at(other, "1-A1") == "1-A1: Proven, color 100, faults 0%"
  expect other.is_visible("Pooled from 2 pots in 2 firings. 1 pot is set aside.")
  click_spot(other, "1-A1")
  expect other.count(css(".witnesses li")) == 2
  expect other.texts(css(".left-out li"))
    == ["Straw, crack Pot at 1-A1, Jan 3, 2020 Firing: Wet wood"]
  other.back()
  other.click("Count again: this firing")
  expect map_label_at(other, "1-A1") == first_reading
  expect saved_book(other) == wet_wood_book()
}

test "a pot is set aside by itself, and that can be undone" {
  tab = open_book(daily_book(run_of(1, :jade)), address: "/firings/1")
  click_spot(tab, "1-A1")
  set_aside_for(tab, "this pot", "Glazed too thin")
  expect spot_label(tab, "1-A1") == "1-A1: Pot. Jade. Set aside"
  expect tab.count(css(".spot .set-aside")) == 1
  tab.click("Map")
  expect tab.count(css(".spot .unknown")) == 16
  expect tab.has_text(css("main > .alert"), "Every logged pot is set aside, so")
  listed: List<Text> = ["Jade Pot at 1-A1, Jan 1, 2020 Pot: Glazed too thin"]
  for spot in ["1-A1", "1-A2", "1-A3"] {
    click_spot(tab, spot)
    expect tab.texts(css(".left-out li")) == (if spot == "1-A3" { [] } else { listed })
  }

  tab.click("Undo")
  expect spot_label(tab, "1-A1") == "1-A1: Thin evidence, color 100, faults 0%"
}

test "a set-aside pot can be logged, moved and edited, and keeps each of its marks" {
  tab = open_book(small_book(), address: "/firings/2")
  click_spot(tab, "1-A1")
  set_aside_for(tab, "this pot", "Glazed too thin")
  set_aside_for(tab, "this firing", "Wet wood")
  tab.press("3")
  tab.click("Crack: In firing")
  tab.type("Spot", "1-B4")
  tab.click("Edit")
  tab.type("Name", "Cup")
  tab.click("Save")
  expect spot_label(tab, "1-B4") == "1-B4: Cup. Olive, crack. Set aside"
  expect tab.texts(css(".panel .alert")) == ["Set aside. Firing: Wet wood · Pot: Glazed too thin"]
  tab.click("Count again: this firing")
  expect tab.texts(css(".panel .alert")) == ["Set aside. Pot: Glazed too thin"]
  tab.click("Count again: this pot")
  expect map_label_at(tab, "1-B4") == "1-B4: Thin evidence, color 45, faults 100%"
}

test "a reason is saved beside another tab's changes" {
  tab = open_book(small_book(), address: "/firings/2")
  click_spot(tab, "1-A1")
  tab.click("Set aside: this pot")
  tab.type("Reason", "Glazed too thin")
  other = open_tab("/firings/2")
  click_spot(other, "1-A1")
  other.click("Gray")
  set_aside_for(other, "this firing", "Wet wood")
  tab.click(css("dialog button", text: "Set aside"))
  expect spot_label(other, "1-A1") == "1-A1: Pot. Gray. Set aside"
  expect other.texts(css(".panel .alert")) == ["Set aside. Firing: Wet wood · Pot: Glazed too thin"]
}

test "the question isn't put about a pot that another tab has moved into the chosen spot" {
  var book = small_book()
  tab = open_book(book, address: "/firings/1")
  click_spot(tab, "1-A1")
  tab.click("Set aside: this pot")
  expect tab.count(css("dialog")) == 1
  book.firings[0].load.move(1, at("1-B1"))
  book.firings[0].load.move(2, at("1-A1"))
  store_book(tab, book)
  expect tab.texts(css(".panel h2")) == ["Runny jar"] and tab.count(css("dialog")) == 0
}

fn label_on_map_of(tab: BrowserTab, batch: Str) -> Text {
  tab.click("Map")
  tab.type("Glaze batch", batch)
  spot_label(tab, "1-A1")
}

test "a set-aside batch shows on its own map alone, and covers a pot that joins it" {
  var book = daily_book(run_of(6, :jade) + run_of(2, :olive, batch: "B"))
  book.next_load.add(Pot { ..pot(5, role: :valuable), batch: "B" })
  book.next_load.add(pot(5))
  tab = open_book(book)
  expect spot_label(tab, "1-A1") == "1-A1: Slipping, color 86, faults 0%"
  tab.type("Glaze batch", "B")
  expect tab.count(css("main > .alert")) == 0
  set_aside_for(tab, "batch B", "Dull")
  expect spot_label(tab, "1-A1") == "1-A1: Too much air, color 45, faults 0%"
  expect tab.has_text(css("main > .alert"), "it doesn't guide the loading. The reason: Dull")
  expect label_on_map_of(tab, "All glaze batches") == "1-A1: Proven, color 100, faults 0%"
  expect tab.count(css("main > .alert")) == 0

  tab.click("Next load")
  tab.click("Recommend places")
  expect tab.texts(css(".pot-row"))[0] == "Pot 5 cm, 1-A1 Batch B is set aside: Dull Proven"
  expect tab.count(css(".batch-warning")) == 1

  tab.click("Firings")
  tab.click("Log a past firing")
  tab.type("Date", "2020-01-09")
  tab.click("Start logging")
  click_spot(tab, "1-A1")
  tab.type("Glaze batch", "b")
  tab.click("Add")
  tab.click("Straw")
  expect map_label_at(tab, "1-A1") == "1-A1: Proven, color 100, faults 0%"
  expect label_on_map_of(tab, "B") == "1-A1: Too much air, color 33, faults 0%"
}

test "a batch's mark and a firing's come off one at a time" {
  tab = open_book(
    daily_book(run_of(2, :jade) + run_of(2, :olive, batch: "B")),
    address: "/firings/4",
  )
  set_aside_for(tab, "this firing", "Wet wood")
  tab.click("Map")
  tab.type("Glaze batch", "B")
  set_aside_for(tab, "batch B", "Dull")
  expect label_on_map_of(tab, "All glaze batches") == "1-A1: Proven, color 100, faults 0%"
  expect label_on_map_of(tab, "B") == "1-A1: Thin evidence, color 45, faults 0%"
  tab.click("Count again: batch B")
  expect label_on_map_of(tab, "All glaze batches") == "1-A1: Promising, color 82, faults 0%"
  tab.visit("/firings/4")
  tab.click("Count again: this firing")
  expect map_label_at(tab, "1-A1") == "1-A1: Slipping, color 73, faults 0%"
}

test "a marked batch with no pots keeps its spelling, but a new pot doesn't start in it" {
  var book = daily_book(run_of(1, :jade))
  set_mark(edit book, :batch("Pine ash"), "Dull")
  tab = open_book(book)
  expect tab.texts(css("[aria-label='Glaze batch'] option"))
    == ["All glaze batches", "A", "Pine ash"]
  tab.click("Next load")
  tab.click("Add pots")
  expect tab.value("Glaze batch") == "A"
  tab.type("Glaze batch", "pine ASH")
  tab.click("Add")
  expect tab.texts(css(".batch-warning")) == ["Batch Pine ash is set aside: Dull"]
}

test "holding Enter in the form doesn't go on to count the firing again" {
  tab = open_book(small_book(), address: "/firings/2")
  tab.click("Set aside: this firing")
  tab.type("Reason", "Wet wood")
  tab.key_down("enter")
  tab.key_repeat("enter")
  tab.key_up("enter")
  expect tab.is_visible("This firing is set aside: Wet wood")
  tab.press("enter")
  expect saved_book(tab) == small_book()
}

test "a double click doesn't count the batch that moves up under the pointer" {
  var book = daily_book(run_of(1, :jade))
  set_mark(edit book, :batch("B"), "Dull")
  set_mark(edit book, :batch("C"), "Runny")
  tab = open_book(book, address: "/firings?ledger=batches")
  tab.double_click("Count again: batch B")
  expect saved_book(tab).batches_set_aside.keys() == ["C"]
}
