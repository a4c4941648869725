import test_tabs { BrowserTab, css, open_tab }
import ./book { Book }
import ./helpers { day, load_of, pot }
import ./page_helpers { click_spot, figures, open_book, places, small_book, spot_label }

with test_tabs

// Fires pots at 1-A4, 1-B4 and 2-B4, far from the small book's, and leaves one on the bench.
fn open_fresh_firing() -> BrowserTab {
  next_load = load_of([pot(20, "1-A4"), pot(5, "2-B4"), pot(5, "1-B4"), pot(9)])
  tab = open_book(Book { ..small_book(), next_load }, address: "/load")
  tab.click("Fire this load")
  tab.type("Date", "2020-07-01")
  tab.click("Fire")
  tab
}

test "firing a load opens its log, and nothing reaches the map until it's logged" {
  tab = open_fresh_firing()
  expect tab.texts(css("h1")) == ["Firing of Jul 1, 2020"] and figures(tab) == ["0/3", "–", "0"]
  tab.click("Map")
  expect spot_label(tab, "1-A4") == "1-A4: Unknown"
  tab.click("Next load")
  expect places(tab) == ["9 cm, on the bench"]
  expect tab.is_disabled("Fire this load")
}

test "the log goes from pot to pot, by buttons or keys, and ends with the totals" {
  tab = open_fresh_firing()
  tab.click("Log 3 pots")
  tab.press("1")
  tab.press("n")
  expect tab.value("Spot") == "1-B4"
  tab.click("Olive")
  tab.click("Warping: In firing")
  tab.click("Next pot")
  tab.click("Soft green")
  tab.click("Crack: Before")
  tab.click("Next pot")
  expect figures(tab) == ["3/3", "75", "1"]
  expect tab.texts(css(".legend small")) == ["1", "1", "1", "0", "0", "0"]
  expect spot_label(tab, "2-B4") == "2-B4: Pot. Soft green (before firing: crack)"
  expect tab.count(css(".harmed")) == 1 and tab.count(css("[data-spot='1-B4'] .harmed")) == 1
}

test "a fault counts against the spot only while it's marked as from the firing" {
  tab = open_fresh_firing()
  for (answer, percent) in [("In firing", 100), ("Before", 0), ("No", 0)] {
    click_spot(tab, "1-A4")
    tab.press("1")
    tab.click("Crack: {answer}")
    tab.click("Map")
    expect spot_label(tab, "1-A4") == "1-A4: Thin evidence, color 100, faults {percent}%"
    tab.back()
  }
}

test "a fault that's ticked on the bench is still from before once the pot has been fired" {
  tab = open_book(small_book(), address: "/load")
  click_spot(tab, "2-B4")
  tab.click("Crack")
  tab.type("Glaze batch", "Pine ash")
  tab.click("Add")
  tab.click("Fire this load")
  tab.click("Fire")
  click_spot(tab, "2-B4")
  tab.click("Jade")
  expect spot_label(tab, "2-B4") == "2-B4: Bowl. Jade (before firing: crack)"
  tab.click("Map")
  tab.type("Glaze batch", "Pine ash")
  expect spot_label(tab, "2-B4") == "2-B4: Thin evidence, color 100, faults 0%"
}

test "a pot that was logged in the wrong place can move only to an empty spot that it fits" {
  tab = open_fresh_firing()
  click_spot(tab, "1-A4")
  expect tab.texts(css("[aria-label=Spot] option")).join(" ")
    == "1-A1 1-A2 1-A3 1-A4 1-B1 1-B2 1-B3"
  tab.type("Spot", "1-B2")
  tab.click("Gray")
  expect spot_label(tab, "1-B2") == "1-B2: Pot. Gray" and spot_label(tab, "1-A4") == "1-A4: Empty"
}

test "a pot can be added to a firing, edited, unlogged and removed" {
  tab = open_book(small_book(), address: "/firings/2")
  click_spot(tab, "2-A3")
  tab.type("Name", "Cup 1")
  tab.click("Add")
  tab.click("Milky")
  tab.click("Edit")
  tab.type("Name", "Cup 2")
  tab.click("Save")
  expect spot_label(tab, "2-A3") == "2-A3: Cup 2. Milky"
  tab.click("Milky")
  expect spot_label(tab, "2-A3") == "2-A3: Cup 2. Not logged"
  tab.click("Remove")
  expect figures(tab) == ["1/1", "100", "0"]
}

test "a firing's date can be changed, but not to the future" {
  tab = open_book(small_book(), address: "/firings/2")
  tab.click("Date and note")
  tab.type("Date", "2999-01-01")
  tab.click("Save")
  expect tab.is_visible("That day hasn't come yet.")
  tab.type("Date", "2020-06-02")
  tab.click("Save")
  expect tab.texts(css("hgroup > *")) == ["Firing of Jun 2, 2020", "Windy"]
}

test "a deleted firing is gone, and Undo brings it back" {
  tab = open_book(small_book(), address: "/firings/2")
  tab.click("Delete")
  tab.click(css("dialog button", text: "Delete"))
  expect tab.address() == "/firings"
  tab.click("Map")
  expect tab.is_visible("Pooled from 2 pots in 1 firing")
  tab.click("Undo")
  expect tab.is_visible("Pooled from 3 pots in 2 firings")
  tab.visit("/firings/9")
  expect tab.is_visible("This firing isn't in the book.")
}

test "a pot is drawn as bisque until it has a color, and a fault from the firing counts at once" {
  tab = open_fresh_firing()
  body = css("[data-spot='1-A4'] path:first-child")
  click_spot(tab, "1-A4")
  tab.click("Crack: In firing")
  tab.click("Close")
  expect tab.attribute(body, "fill") == "rgb(222 184 164)" and figures(tab) == ["1/3", "–", "1"]
  click_spot(tab, "1-A4")
  tab.click("Jade")
  tab.click("Close")
  expect tab.attribute(body, "fill") == "rgb(92 184 160)" and figures(tab) == ["1/3", "100", "1"]
}

test "the last pot in the kiln leads round to one that was skipped" {
  tab = open_fresh_firing()
  click_spot(tab, "2-B4")
  tab.click("Next pot")
  expect tab.value("Spot") == "1-A4"
}

test "a color's key doesn't move the pot while the list of spots has the focus" {
  tab = open_fresh_firing()
  click_spot(tab, "2-B4")
  tab.focus("Spot")
  tab.press("1")
  expect tab.value("Spot") == "2-B4"
}

test "a color's key works once the pot has been moved by the list of spots" {
  tab = open_fresh_firing()
  click_spot(tab, "1-A4")
  tab.focus("Spot")
  tab.type("Spot", "1-B2")
  tab.press("3")
  expect spot_label(tab, "1-B2") == "1-B2: Pot. Olive"
}

test "the keys go on working after each control that's used while logging" {
  clicks = each(
    "Spot",
    "Gray",
    "Crack: Before",
    "Fire again",
    "Edit|Cancel",
    "Gray|Undo",
    "Gray|Undo|Redo",
  )
  tab = open_fresh_firing()
  click_spot(tab, "1-A4")
  for control in clicks.split('|') {
    if control == "Spot" { tab.focus(control) } else { tab.click(control) }
  }

  tab.press("3")
  tab.press("n")
  expect spot_label(tab, "1-A4").starts_with("1-A4: Pot. Olive") and tab.value("Spot") == "1-B4"
}

test "the next pot to log isn't one that's been logged as cracked, with no color" {
  tab = open_fresh_firing()
  click_spot(tab, "1-B4")
  tab.click("Crack: In firing")
  tab.click("Next pot")
  tab.click("Crack: Before")
  tab.click("Next pot")
  tab.click("Next pot")
  expect tab.value("Spot") == "2-B4"
}

test "deleting a firing asks first, and names its date and its count of pots" {
  tab = open_book(small_book(), address: "/firings/2")
  click_spot(tab, "1-A1")
  tab.click("Delete")
  expect tab.has_text(css("dialog"), "Jun 1, 2020") and tab.has_text(css("dialog"), "has 1 pot.")
  tab.press("escape")
  tab.reload()
  expect spot_label(tab, "1-A1") == "1-A1: Pot. Jade"
}

test "the question follows another tab's changes, and isn't put about the firing's successor" {
  tab = open_book(small_book(), address: "/firings/2")
  tab.click("Delete")
  other = open_tab("/firings/2")
  click_spot(other, "2-A1")
  other.click("Add")
  expect tab.has_text(css("dialog"), "has 2 pots.")
  other.click("Delete")
  other.click(css("dialog button", text: "Delete"))
  other.click("Log a past firing")
  other.click("Start logging")
  expect other.address() == "/firings/2" and tab.count(css("dialog")) == 0
}

// The example's note has a button too. Gives the log with the pot at 1-A4 chosen.
fn open_example_log() -> BrowserTab {
  var book = Book { ..small_book(), is_example: true }
  book.add_firing(day("2020-07-01"), "", load_of([pot(5, "1-A4"), pot(5, "1-B4")]))
  tab = open_book(book, address: "/firings/3")
  click_spot(tab, "1-A4")
  tab
}

test "the keys never work while a dialog is open, and always do once it has closed" {
  set_time_limit(120s)
  controls = each(
    "Shelves|Remove the top shelf|Save",
    "Date and note|Save",
    "Delete|Cancel",
    "Edit|Cancel",
    "Set aside: this firing|Cancel",
    "Set aside: this pot|Cancel",
    "Start your own|Cancel",
    "Your book|Download a backup|Close",
    "Your book|Start a new book|Cancel",
  )
    .split('|')
    .list()
  is_by_keyboard = each(false, true)
  tab = open_example_log()
  for control in controls {
    if is_by_keyboard { tab.press_in(control, "enter") } else { tab.click(control) }
    if control != controls.last() {
      // A button that disables itself leaves nothing with the focus.
      tab.press("6")
      tab.press("n")
      expect tab.count(css("dialog")) == 1
    }
  }

  expect spot_label(tab, "1-A4") == "1-A4: Pot. Not logged" and tab.value("Spot") == "1-A4"
  tab.press("3")
  tab.press("n")
  expect spot_label(tab, "1-A4") == "1-A4: Pot. Olive" and tab.value("Spot") == "1-B4"
}

test "the keys work wherever the focus is" {
  set_time_limit(120s)
  tab = open_example_log()
  tab.click(css("h1"))

  // This is enough to go round every control of the page.
  for stop in 0..60 {
    tab.press("{1 + stop % 2}")
    expect spot_label(tab, "1-A4") == "1-A4: Pot. {["Jade", "Soft green"][stop % 2]}"
    tab.press("tab")
  }
}

test "a color's key works once the shelves' form has been canceled" {
  tab = open_book(small_book(), address: "/firings/2")
  click_spot(tab, "1-A1")
  tab.click("Shelves")
  tab.click("Cancel")
  tab.press("3")
  expect spot_label(tab, "1-A1") == "1-A1: Pot. Olive"
}

test "a color's key does nothing while the question of deleting is open, and works after it" {
  tab = open_book(small_book(), address: "/firings/2")
  click_spot(tab, "1-A1")
  tab.click("Jade")
  tab.click("Delete")
  tab.press("1")
  tab.click("Cancel")
  expect spot_label(tab, "1-A1") == "1-A1: Pot. Not logged"
  tab.press("3")
  expect spot_label(tab, "1-A1") == "1-A1: Pot. Olive"
}

test "the keys leave the browser's own shortcuts alone, and stop when the log is left" {
  tab = open_example_log()
  for key in ["ctrl+1", "alt+2", "meta+3"] { tab.press(key) }
  tab.click("Map")
  tab.press("4")
  tab.back()
  expect spot_label(tab, "1-A4") == "1-A4: Pot. Not logged"
}

test "N moves on by just one pot while nothing has the focus" {
  tab = open_example_log()
  tab.reload()
  for expected in ["1-A4", "1-B4"] {
    expect tab.count(css(":focus")) == 0
    tab.press("n")
    expect tab.value("Spot") == expected
  }
}
