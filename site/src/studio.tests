import json
import test_tabs { BrowserTab, css, open_tab }
import ./helpers { daily_book, pot }
import ./page_helpers { click_spot, open_book, saved_book, small_book, spot_label, store_book }
import ./pots { Pot }

with test_tabs

fn is_warned(tab: BrowserTab) -> Bool { tab.screen().contains("couldn't be saved") }

test "work that can't be saved is still warned of once the first notice has been dismissed" {
  tab = open_book(small_book(), address: "/firings/1")
  tab.set_storage_full(true)
  click_spot(tab, "1-A1")
  tab.click("Gray")
  expect is_warned(tab)
  tab.click("Dismiss")
  click_spot(tab, "1-A2")
  tab.click("Milky")
  expect is_warned(tab)
}

type Step = color_a_pot | undo | dismiss | look_elsewhere | fill_or_free_storage

fn would_outlast_a_reload(tab: BrowserTab) -> Bool {
  fresh = open_tab(tab.address())
  is_same = spot_label(fresh, "1-A1") == spot_label(tab, "1-A1")
  fresh.close()
  is_same
}

test "the page warns whenever a reload would lose work, and stops once it's saved" {
  set_time_limit(120s)
  first = Step.all[each(0..5)]
  second = Step.all[each(0..5)]
  tab = open_book(small_book(), address: "/firings/1")
  var is_full = true, colors = 0
  tab.set_storage_full(is_full)
  for step in [Step.color_a_pot, first, second, :color_a_pot] {
    match step {
      :color_a_pot => {
        if tab.address() != "/firings/1" { tab.back() }
        click_spot(tab, "1-A1")
        colors += 1
        tab.click(["Gray", "Milky", "Soft green"][colors % 3])
        expect is_warned(tab) == is_full
      }
      :undo => if tab.is_enabled("Undo") { tab.click("Undo") }
      :dismiss => if tab.is_visible("Dismiss") { tab.click("Dismiss") }
      :look_elsewhere => if tab.address() != "/" { tab.click("Map") }
      :fill_or_free_storage => {
        is_full = not is_full
        tab.set_storage_full(is_full)
      }
    }

    expect would_outlast_a_reload(tab) or is_warned(tab)
  }
}

fn add_pot(tab: BrowserTab, name: Str) {
  tab.click("Add pots")
  tab.type("Name", name)
  tab.click("Add")
}

fn names_in(book: Book) -> List<Text> { book.next_load.pots.values().map(pot => pot.name) }

fn backup_of(tab: BrowserTab) -> Book {
  tab.click("Your book")
  tab.click("Download a backup")
  tab.click("Close")
  json.decode<Book>(tab.downloads().last()?.text() else "")
}

// Gives two tabs on an empty book. The first couldn't save Oak, though there's room now.
fn tabs_with_unsaved_oak() -> (BrowserTab, BrowserTab) {
  first = open_book(daily_book([]), address: "/load")
  second = open_tab("/load")
  first.set_storage_full(true)
  add_pot(first, "Oak")
  first.set_storage_full(false)
  expect is_warned(first)
  (first, second)
}

test "another tab's change ends Undo in a tab with unsaved work, which keeps that work" {
  (first, second) = tabs_with_unsaved_oak()
  add_pot(second, "Willow")
  expect first.is_disabled("Undo") and first.is_disabled("Redo") and is_warned(first)
  expect names_in(backup_of(first)) == ["Oak"]
  expect open_tab("/load").texts(css(".pot-name")) == ["Willow 8 cm, on the bench"]
}

test "unsaved work can be undone and redone while another tab has only looked" {
  (first, second) = tabs_with_unsaved_oak()
  second.reload()
  first.hide()
  first.show()
  first.click("Undo")
  expect first.count(css(".pot-name")) == 0 and not is_warned(first)
  first.click("Redo")
  expect names_in(saved_book(second)) == ["Oak"]
}

// A tab that was frozen hasn't heard of the other's save, and its buttons are as they were.
test "Undo and Redo never erase what another tab has saved, and take back only later changes" {
  (has_unsaved_work, is_heard) = (each(false, true), each(true, false))
  presses = each("Undo", "Redo", "Add Undo Undo", "Add Undo Redo Redo")
  tab = open_book(daily_book([]), address: "/load")
  tab.set_storage_full(has_unsaved_work)
  for name in ["Oak", "Ash"] { add_pot(tab, name) }
  tab.click("Undo")
  tab.set_storage_full(false)

  var theirs = saved_book(tab)
  theirs.next_load.add(Pot { ..pot(5), name: "Willow" })
  store_book(tab, theirs, is_heard: is_heard)
  for button in presses.split(' ') {
    if button == "Add" { add_pot(tab, "Pine") } else if tab.is_enabled(button) { tab.click(button) }
    has_pine = button == "Add" or (button == "Redo" and presses != "Redo")
    pine: List<Text> = if has_pine { ["Pine"] } else { [] }
    (kept, shown) = (names_in(saved_book(tab)), names_in(backup_of(tab)))
    if has_unsaved_work {
      expect kept == ["Willow"] and shown == ["Oak"] + pine and is_warned(tab)
    } else {
      expect kept == ["Oak", "Willow"] + pine and shown == kept and not is_warned(tab)
    }
  }
}

test "unsaved work that's taken back by hand gives Undo no way to erase another tab's" {
  first = open_book(small_book(), address: "/firings/2")
  second = open_tab("/load")
  click_spot(first, "1-A1")
  first.set_storage_full(true)
  first.click("Gray")
  first.set_storage_full(false)
  add_pot(second, "Willow")
  first.click("Jade")
  expect names_in(backup_of(first)) == ["Willow"] and not is_warned(first)
  expect first.is_disabled("Undo") and first.is_disabled("Redo")
  for button in ["Olive", "Undo"] { first.click(button) }
  expect names_in(saved_book(second)) == ["Willow"] and first.is_disabled("Undo")
}

test "the last 50 changes can be undone and redone, and no more" {
  set_time_limit(5m)
  tab = open_book(daily_book([]), address: "/load")
  for _ in 0..51 {
    for button in ["Add pots", "Add"] { tab.click(button) }
  }

  for (button, pots) in [("Undo", 1), ("Redo", 51)] {
    for _ in 0..50 { tab.click(button) }
    expect tab.count(css(".pot-row")) == pots and tab.is_disabled(button)
  }
}
