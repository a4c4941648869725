import test_tabs { BrowserTab, css, open_tab }
import ./book { Book }
import ./helpers { daily_book, load_of, pot }
import ./page_helpers {
  click_pot, click_spot, figures, open_book, saved_book, small_book, spot_label,
}
import ./pots { Form, Pot, Role }

with test_tabs

fn open_load() -> BrowserTab { open_book(small_book(), address: "/load") }

fn listed(tab: BrowserTab) -> List<Text> { tab.texts(css(".pot-name")) }

test "several pots are added at once, with their form's usual height and role" {
  tab = open_load()
  expect tab.is_disabled("Recommend places")
  tab.click("Add pots")
  tab.click("Test tile")
  tab.type("How many", "2")
  tab.click("Add")
  expect listed(tab) == ["Test tile 1 5 cm, on the bench", "Test tile 2 5 cm, on the bench"]
  expect tab.texts(css(".load-list h3")) == ["Test"]
}

test "from 1 to 60 pots are added at once, as one step to undo" {
  tab = open_book(daily_book([]), address: "/load")
  tab.click("Add pots")
  for count in ["0", "61"] {
    tab.type("How many", count)
    tab.click("Add")
    expect tab.count(css("dialog")) == 1 and listed(tab).is_empty()
  }

  tab.type("How many", "60")
  tab.click("Add")
  expect listed(tab) == List.filled_by(60, index => "Bowl {index + 1} 8 cm, on the bench")
  tab.click("Recommend places")
  expect figures(tab)[0] == "16/60" and tab.is_visible("There's no room for 44 pots.")
  for _ in 0..2 { tab.click("Undo") }
  expect listed(tab).is_empty()
}

test "a pot with no name of its own is called by its form, even once that has changed" {
  (typed, first_name, second_name) = each(("", "Bowl", "Jar"), ("Willow", "Willow", "Willow"))
  tab = open_book(daily_book([]), address: "/load")
  tab.click("Add pots")
  tab.type("Name", typed)
  tab.click("Add")
  expect listed(tab) == ["{first_name} 8 cm, on the bench"]
  click_pot(tab, first_name)
  for button in ["Edit", "Jar", "Save"] { tab.click(button) }
  expect listed(tab) == ["{second_name} 8 cm, on the bench"]
}

test "a height that was typed outlasts a change of form" {
  tab = open_load()
  tab.click("Add pots")
  tab.type("Height in cm", "12")
  tab.click("Jar")
  expect tab.value("Height in cm") == "12"
}

fn edit_waiting(waiting: Pot) -> BrowserTab {
  tab = open_book(Book { next_load: load_of([waiting]) }, address: "/load")
  click_pot(tab, waiting.name)
  tab.click("Edit")
  tab
}

test "a bottle as tall as a maebyeong keeps its height through a slip of the form" {
  tab = edit_waiting(Pot { ..pot(32, role: :valuable), form: :bottle })
  for button in ["Maebyeong", "Bottle", "Save", "Recommend places"] { tab.click(button) }
  expect listed(tab) == ["Pot 32 cm, too tall for every shelf"]
}

test "a test bowl that becomes a jar keeps its height, and is still a test" {
  bowl = Pot { ..pot(8, role: :test), form: :bowl }
  tab = edit_waiting(bowl)
  for button in ["Test tile", "Jar", "Save"] { tab.click(button) }
  expect saved_book(tab).next_load.pots.values() == [Pot { ..bowl, form: :jar }]
}

test "a new pot's role still follows its form once its height has been typed" {
  tab = open_load()
  tab.click("Add pots")
  tab.click("Jar")
  expect tab.value("Height in cm") == "20"
  tab.click("Test tile")
  expect (tab.value("Height in cm"), tab.value("Role")) == ("5", "test")
  tab.type("Height in cm", "32")
  for form in ["Maebyeong", "Bottle"] { tab.click(form) }
  expect (tab.value("Height in cm"), tab.value("Role")) == ("32", "everyday")
}

// Clicks every form and then the first again, so that each is both entered and left.
fn try_every_form(tab: BrowserTab, height: Int? = none, role: Role? = none) {
  for form in Form.all[..] + [Form.all[0]] {
    tab.click(form.label)
    expect tab.value("Height in cm") == "{height else form.usual_height}"
    expect tab.value("Role") == (role else (if form == :tile { :test } else { :everyday })).name
  }
}

// A height that's some form's usual one is the hardest kind to tell from a guess.
test "a pot in the book keeps its height and its role through every form" {
  index = each(0..7)
  kept = Pot { ..pot(Form.all[index].usual_height, role: Role.all[index % 3]), form: :cup }
  tab = edit_waiting(kept)
  try_every_form(tab, height: kept.height, role: kept.role)
  tab.click("Save")
  expect saved_book(tab).next_load.pots.values() == [Pot { ..kept, form: Form.all[0] }]
}

test "a new pot's height and role follow every form, each until it has been set" {
  index = each(0..7)
  (height, role) = (Form.all[index].usual_height, Role.all[index % 3])
  tab = open_load()
  tab.click("Add pots")
  try_every_form(tab)
  if index % 2 == 0 {
    tab.type("Height in cm", "{height}")
    try_every_form(tab, height: height)
  }

  // A browser tells the page nothing when the role that's showing is picked again.
  if tab.value("Role") == role.name { tab.click("Test tile") }
  tab.type("Role", role.label)
  if index % 2 == 1 {
    try_every_form(tab, role: role)
    tab.type("Height in cm", "{height}")
  }

  try_every_form(tab, height: height, role: role)
}

test "a pot needs a real height, and a canceled one leaves nothing behind" {
  tab = open_load()
  tab.click("Add pots")
  tab.type("Name", "Half done")
  for height in ["", "0", "201", "tall"] {
    tab.type("Height in cm", height)
    tab.click("Add")
    expect tab.count(css("dialog")) == 1 and listed(tab).is_empty()
  }

  tab.click("Cancel")
  tab.click("Add pots")
  expect tab.value("Name") == "" and tab.value("Height in cm") == "8"
}

test "a pot can't be added to a low shelf, or grow past the one that it's on" {
  tab = open_load()
  click_spot(tab, "2-A1")
  tab.type("Height in cm", "13")
  tab.click("Add")
  expect tab.is_visible("That shelf is too low. It takes pots up to 12 cm.")
  tab.type("Height in cm", "12")
  tab.click("Crack")
  tab.click("Add")
  click_pot(tab, "Bowl")
  tab.click("Edit")
  tab.type("Height in cm", "13")
  tab.click("Save")
  expect tab.is_visible("That shelf is too low. It takes pots up to 12 cm.")
  expect listed(tab) == ["Bowl 12 cm, 2-A1 (has crack)"]
}

test "a removed pot frees its spot, and Undo brings it back" {
  tab = open_load()
  click_spot(tab, "1-A1")
  tab.click("Add")
  click_spot(tab, "1-A1")
  tab.click("Remove")
  expect spot_label(tab, "1-A1") == "1-A1: Empty. Proven"
  tab.click("Undo")
  expect spot_label(tab, "1-A1") == "1-A1: Bowl. Proven"
}

test "a batch that's typed in another case is the same batch" {
  tab = open_load()
  tab.click("Add pots")
  tab.type("Glaze batch", " b ")
  tab.press("tab")
  tab.click("Add")
  tab.click("Map")
  expect tab.texts(css("[aria-label='Glaze batch'] option")) == ["All glaze batches", "A", "B"]
}

test "a pot that's added at a spot stays there when places are recommended" {
  tab = open_load()
  click_spot(tab, "1-A3")
  tab.click("Add")
  tab.click("Recommend places")
  expect listed(tab) == ["Bowl 8 cm, 1-A3"]
}

test "renaming a pot keeps the color and the fault that another tab has logged meanwhile" {
  renaming = open_book(small_book(), address: "/firings/2")
  click_spot(renaming, "1-A1")
  renaming.click("Edit")
  logging = open_tab("/firings/2")
  click_spot(logging, "1-A1")
  logging.click("Straw")
  logging.click("Warping: In firing")
  renaming.type("Name", "Moon jar")
  renaming.click("Save")
  expect spot_label(logging, "1-A1") == "1-A1: Moon jar. Straw, warping"
}
