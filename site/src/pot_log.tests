import test_tabs { BrowserTab, css, open_tab, wait }
import ./book { Book }
import ./helpers { cracked_pot, daily_book, fired_pot, pot, run_of }
import ./kiln { Kiln }
import ./page_helpers {
  click_pot, click_spot, figures, map_label_at, open_book, saved_book, spot_label,
}
import ./pots { Pot }
import ./set_aside { Target, set_mark }

with test_tabs

// Opens the last firing's log on its pot at 1-A1, and presses the button.
fn fire_last_again(book: Book) -> BrowserTab {
  tab = open_book(book, address: "/firings/{book.firings.size}")
  click_spot(tab, "1-A1")
  tab.click("Fire again")
  tab
}

fn next_load_rows(tab: BrowserTab) -> List<Text> {
  tab.click("Next load")
  tab.texts(css(".pot-row"))
}

// Leaves the new firing's page open.
fn fire_at_1_b4(tab: BrowserTab, name: Str) {
  tab.click("Next load")
  click_pot(tab, name)
  click_spot(tab, "1-B4")
  tab.click("Fire this load")
  tab.click("Fire")
}

fn willow_book() -> Book {
  willow = Pot { ..pot(26, "1-A1", role: :valuable), name: "Willow", form: :bottle, shade: :milky }
  daily_book([willow])
}

test "a pot that's fired again goes on the bench, and its firing and the map stay as they were" {
  tab = fire_last_again(willow_book())
  expect tab.is_visible("The pot is on the bench for the next load.")
  expect tab.address() == "/firings/1" and tab.texts(css(".panel h2")) == ["Willow"]
  if each(false, true) { tab.reload() } else { tab.click("Close") }
  expect figures(tab) == ["1/1", "10", "0"]
  expect map_label_at(tab, "1-A1") == "1-A1: Thin evidence, color 10, faults 0%"
  expect next_load_rows(tab) == ["Willow 26 cm, on the bench"]
  expect figures(tab)[0] == "0/1" and tab.texts(css(".load-list h3")) == ["Valuable"]
  click_pot(tab, "Willow")
  tab.click("Edit")
  expect tab.texts(css(".forms [aria-pressed=true]")) == ["Bottle"]
  expect tab.value("Glaze batch") == "A"
}

test "each of a pot's firings is an entry of its own" {
  tab = fire_last_again(willow_book())
  fire_at_1_b4(tab, "Willow")
  expect figures(tab) == ["0/1", "–", "0"]
  expect map_label_at(tab, "1-B4") == "1-B4: Unknown"
  tab.back()
  click_spot(tab, "1-B4")
  tab.click("Jade")
  expect map_label_at(tab, "1-B4") == "1-B4: Thin evidence, color 100, faults 0%"
  expect spot_label(tab, "1-A1") == "1-A1: Thin evidence, color 10, faults 0%"
  tab.visit("/firings?ledger=batches")
  expect tab.texts(css("tbody td, tbody th"))[..4] == ["A", "", "2", "55"]
}

test "a pot that was placed by hand last time is recommended a place afresh" {
  pinned = Pot { ..fired_pot("1-A1", :straw), role: :valuable, is_pinned: true }
  tab = fire_last_again(daily_book(List.filled(2, fired_pot("1-B4", :jade)) + [pinned]))
  tab.click("Next load")
  tab.click("Recommend places")
  expect tab.texts(css(".pot-row")) == ["Pot 5 cm, 1-B4 Proven"]
  expect tab.count(css("[aria-label='Placed by hand']")) == 0
}

test "renaming the pot on the bench, or deleting its firing, leaves the other entry alone" {
  var warped = fired_pot("1-A1", :olive)
  warped.set_fault(:warp, :before)
  tab = fire_last_again(daily_book([warped]))
  expect next_load_rows(tab) == ["Pot 5 cm, on the bench (has warping)"]
  click_pot(tab, "Pot")
  tab.click("Edit")
  tab.type("Name", "Heron")
  tab.click("Save")
  tab.visit("/firings/1")
  expect spot_label(tab, "1-A1") == "1-A1: Pot. Olive (before firing: warping)"
  tab.click("Delete")
  tab.click(css("dialog button", text: "Delete"))
  expect saved_book(tab).firings.is_empty()
  expect next_load_rows(tab) == ["Heron 5 cm, on the bench (has warping)"]
}

test "the keys log the firing's pot alone, and each press is one pot and one step to undo" {
  tab = fire_last_again(daily_book([pot(5, "1-A1")]))
  tab.press("4")
  expect spot_label(tab, "1-A1") == "1-A1: Pot. Straw"
  expect saved_book(tab).next_load.pots.values() == [pot(5)]
  tab.click("Fire again")
  expect saved_book(tab).next_load.pots.values() == [pot(5), pot(5)]
  expect next_load_rows(tab).size == 2
  tab.click("Undo")
  expect figures(tab)[0] == "0/1"
  tab.click("Redo")
  expect figures(tab)[0] == "0/2"
}

test "a pot that's now too tall for every shelf goes on the bench, and moves no other" {
  var book = daily_book([Pot { ..pot(26, "1-A1"), shade: :gray }])
  book.next_load.restack(Kiln { headrooms: [20, 12], rows: 2, columns: 4 })
  book.next_load.add(Pot { ..pot(7, "1-A1"), name: "Cup", form: :cup, is_pinned: true })
  tab = fire_last_again(book)
  expect next_load_rows(tab)
    == ["Cup 7 cm, 1-A1 Thin evidence", "Pot 26 cm, too tall for every shelf"]
  expect tab.count(css("[aria-label='Placed by hand']")) == 1 and figures(tab)[0] == "1/2"
}

test "a crack from the first firing counts against the first spot, and never the second" {
  tab = fire_last_again(daily_book([cracked_pot("1-A1", :straw)]))
  expect next_load_rows(tab) == ["Pot 5 cm, on the bench (has crack)"]
  fire_at_1_b4(tab, "Pot")
  expect figures(tab) == ["0/1", "–", "0"]
  click_spot(tab, "1-B4")
  tab.click("Jade")
  expect map_label_at(tab, "1-B4") == "1-B4: Thin evidence, color 100, faults 0%"
  expect spot_label(tab, "1-A1") == "1-A1: Thin evidence, color 10, faults 100%"
}

test "a set-aside result stays so, and the pot's next result counts" {
  var book = daily_book(run_of(1, :straw))
  set_mark(edit book, each(Target.pot(1, 1), Target.firing(1)), "Wet wood")
  tab = fire_last_again(book)
  fire_at_1_b4(tab, "Pot")
  click_spot(tab, "1-B4")
  tab.click("Jade")
  expect map_label_at(tab, "1-B4") == "1-B4: Thin evidence, color 100, faults 0%"
  expect spot_label(tab, "1-A1") == "1-A1: Unknown"
}

test "a batch's mark covers a pot that's fired again" {
  var book = daily_book(run_of(1, :straw))
  set_mark(edit book, :batch("A"), "Dull")
  tab = fire_last_again(book)
  expect next_load_rows(tab) == ["Pot 5 cm, on the bench Batch A is set aside: Dull"]
}

test "two tabs each add their pot, as the book now has it" {
  first = fire_last_again(willow_book())
  second = open_tab("/firings/1")
  click_spot(second, "1-A1")
  second.click("Crack: In firing")
  for tab in [first, second] { tab.click("Fire again") }
  cracked: Text = "Willow 26 cm, on the bench (has crack)"
  expect next_load_rows(first) == ["Willow 26 cm, on the bench", cracked, cracked]
}

test "on a phone, the message fits and leaves the button in reach, even with the longest name" {
  name = "W".repeat(60)
  tab = open_book(daily_book([Pot { ..pot(5, "1-A1"), name }]), address: "/firings/1")
  tab.resize(360, 740)
  click_spot(tab, "1-A1")
  tab.click("Fire again")
  wait(1s)
  message = css("[data-kind=info]")
  box = tab.bounding_box(message)
  expect box.x >= 0.0 and box.x + box.width <= 360.0 and not tab.overflows_horizontally(message)
  expect not box.overlaps(tab.bounding_box("Fire again"))
}
