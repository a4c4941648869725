// Dragging a pot, and the presses that are too short to be a drag.
import test_tabs { BrowserTab, css, open_blank_tab, role, wait }
import ./book { Book }
import ./helpers { daily_book, fired_pot, pot, run_of }
import ./page_helpers { figures, open_bench, places, saved_book, spot_button, store_book }
import ./pots { Pot }

with test_tabs

test "a pot is dragged from the list to a spot, and on to another" {
  tab = open_bench()
  tab.resize(1300, 900)
  tab.drag(css(".pot-row", showing: "Vase"), spot_button("1-B2"))
  expect places(tab)[0] == "25 cm, 1-B2"
  wait(1s)
  tab.drag(css(".spot .pot"), spot_button("1-A4"))
  expect places(tab)[0] == "25 cm, 1-A4" and tab.count(css("dialog, .carried, .panel h2")) == 0
}

test "a pot that was dragged stays there when places are recommended" {
  tab = open_bench()
  tab.resize(1300, 900)
  tab.drag(css(".pot-row", showing: "Vase"), spot_button("1-B2"))
  wait(1s)
  tab.click("Recommend places")
  expect places(tab)[0] == "25 cm, 1-B2" and figures(tab)[0] == "3/4"
}

test "a drag onto a low shelf or a taken spot, or one that's given up, moves nothing" {
  tab = open_bench()
  tab.resize(1300, 900)
  tab.click("Recommend places")
  before = places(tab)
  vase = css(".pot-row", showing: "Vase")
  tab.drag(vase, spot_button("2-A2"))
  expect tab.is_visible("That shelf is too low. It takes pots up to 12 cm.")
  tab.drag(vase, spot_button("1-A4"))
  expect tab.is_visible("That spot already has a pot.")
  tab.drag(vase, css("h1"))
  tab.point_at(vase, 20.0, 10.0)
  tab.pointer_down()
  tab.point_at(spot_button("1-B3"), 30.0, 10.0)
  expect tab.count(css(".carried")) == 1
  tab.press("escape")
  tab.pointer_up()
  expect places(tab) == before and tab.count(css("dialog, .carried")) == 0
}

type Pointer = finger | mouse

// 1-A1 is proven, and 1-B1, which is behind it, has too much air. A valuable bottle is at 1-A1.
fn bottle_book() -> Book {
  var book = daily_book(run_of(3, :jade))
  book.firings[0].load.add(fired_pot("1-B1", :straw))
  book.next_load.add(Pot { ..pot(26, "1-A1", role: :valuable), form: :bottle })
  book
}

fn open_on_tablet(book: Book) -> BrowserTab {
  tab = open_blank_tab()
  tab.add_touch_screen()
  tab.resize(820, 1180)
  store_book(tab, book)
  tab.visit("/load")
  wait(1s)
  tab
}

// Presses the pot at 1-A1, this far down its height, and lets go after moving by each offset.
fn press(tab: BrowserTab, pointer: Pointer, down: F64, offsets: [(F64, F64)]) {
  (target, figure) = (css(".kiln"), tab.bounding_box(css("[data-spot='1-A1'] .pot")))
  kiln = tab.bounding_box(target)
  x = (figure.x + figure.width / 2.0).round() - kiln.x
  y = (figure.y + figure.height * down).round() - kiln.y
  match pointer {
    :finger => {
      tab.finger_down(target, x, y)
      wait(400ms)
      for (right, lower) in offsets { tab.finger_move(target, x + right, y + lower) }
      tab.finger_up()
    }
    :mouse => {
      tab.point_at(target, x, y)
      tab.pointer_down()
      for (right, lower) in offsets {
        // A mouse's first move only lifts the pot, and it takes another to aim it.
        for share in [0.9, 1.0] { tab.point_at(target, x + share * right, y + share * lower) }
      }

      tab.pointer_up()
    }
  }

  wait(1s)
}

test "a slow tap or a slipped click on a tall pot's upper half leaves it where it is" {
  (pointer, slip) = each((Pointer.finger, 1.0), (Pointer.mouse, 7.0))
  tab = open_on_tablet(bottle_book())
  press(tab, pointer, 0.3, [(slip, 0.0)])
  expect places(tab) == ["26 cm, 1-A1"]
  expect saved_book(tab) == bottle_book() and tab.count(role(:img, "Placed by hand")) == 0

  tab.drag(css(".spot .pot"), spot_button("1-B2"))
  wait(1s)
  tab.click("Recommend places")
  expect places(tab) == ["26 cm, 1-B2"]
  expect tab.count(role(:img, "Placed by hand")) == 1
}

// The last goes far away, and comes back.
const slips: List<List<(F64, F64)>> = [
  [],
  [(0.0, -1.0)],
  [(10.0, 0.0)],
  [(0.0, -10.0)],
  [(-6.0, -8.0)],
  [(0.0, 10.0)],
  [(150.0, 0.0), (-8.0, 6.0)],
]

test "no press that ends within 10 pixels of its start changes the book, or says anything" {
  set_time_limit(120s)
  pointer = each(Pointer.finger, Pointer.mouse)
  var book = bottle_book()
  if each(false, true) { book.next_load.add(pot(5, "1-B1")) }
  tab = open_on_tablet(book)
  for down in [0.1, 0.4, 0.9] {
    for offsets in slips {
      press(tab, pointer, down, offsets)
      expect saved_book(tab) == book and tab.is_disabled("Undo")
      expect tab.count(css("dialog, .carried, [data-kind]")) == 0
    }
  }
}

test "a press that ends any farther away is a drag, to the spot that's under it" {
  pointer = each(Pointer.finger, Pointer.mouse)
  offset = each((11.0, 0.0), (8.0, -7.0))
  var book = bottle_book()
  is_taken = each(false, true)
  if is_taken { book.next_load.add(pot(5, "1-B1")) }
  tab = open_on_tablet(book)
  press(tab, pointer, 0.4, [offset])
  expect places(tab)[0] == "26 cm, {if is_taken { "1-A1" } else { "1-B1" }}"
  expect tab.count(css("[data-kind]", showing: "That spot already has a pot.")) == Int(is_taken)
}
