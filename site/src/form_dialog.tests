// Each form that edits something stays open while another tab changes that same thing.
import test_tabs { BrowserTab, css }
import ./book { Book }
import ./helpers { day, load_of, pot }
import ./kiln { Kiln }
import ./page_helpers { click_spot, open_book, saved_book, small_book, store_book }
import ./pots { Pot }

with test_tabs

type Target = waiting_pot | fired_pot | firing | repair | next_shelves | fired_shelves

fn first_book() -> Book {
  var book = Book { ..small_book(), next_load: load_of([pot(5, "1-A1")]) }
  book.add_repair(day("2020-05-15"), "Door")
  book
}

fn open_form(target: Target) -> BrowserTab {
  (address, button) = match target {
    :waiting_pot => ("/load", "Edit")
    :fired_pot => ("/firings/2", "Edit")
    :firing => ("/firings/2", "Date and note")
    :repair => ("/repairs", "Edit Door")
    :next_shelves => ("/load", "Shelves")
    :fired_shelves => ("/firings/2", "Shelves")
  }

  tab = open_book(first_book(), address: address)
  if button == "Edit" { click_spot(tab, "1-A1") }
  tab.click(button)
  tab
}

// Changes every part of the target but one, which is the one that's typed in the form.
fn change_the_rest(edit book: Book, target: Target) {
  var changed = Pot { ..pot(9, "2-B2", role: :valuable), form: :cup, batch: "C", is_pinned: true }

  book.batches_set_aside["C"] = "Dull"
  changed.set_fault(:crawl, :before)
  kiln = Kiln { headrooms: [30, 12], rows: 3, columns: 5 }
  match target {
    :waiting_pot => book.next_load.update(1, changed)
    :fired_pot => {
      changed.set_fault(:warp, :firing)
      book.firings[1].load.update(1, Pot { ..changed, shade: :straw, set_aside: "Thin" })
    }
    :firing => (book.firings[1].date, book.firings[1].set_aside) = (day("2020-05-02"), "Wet")
    :repair => book.repairs[0].date = day("2020-07-01")
    :next_shelves => book.next_load.restack(kiln)
    :fired_shelves => book.firings[1].load.restack(kiln)
  }
}

fn change_one_part(edit book: Book, target: Target) {
  match target {
    :waiting_pot => book.next_load.update(1, Pot { ..book.next_load.pots[1], name: "25" })
    :fired_pot => book.firings[1].load.update(1, Pot { ..book.firings[1].load.pots[1], name: "25" })
    :firing => book.firings[1].note = "25"
    :repair => book.repairs[0].note = "25"
    :next_shelves => book.next_load.restack(Kiln { ..book.next_load.kiln, headrooms: [25, 12] })
    :fired_shelves =>
      book.firings[1].load.restack(Kiln { ..book.firings[1].load.kiln, headrooms: [25, 12] })
  }
}

table field_of(target: Target) -> Str {
  :waiting_pot or :fired_pot      => "Name"
  :firing or :repair              => "Note"
  :next_shelves or :fired_shelves => "Shelf 1 takes"
}

test "a form saves what was typed in it, and keeps all else that another tab has changed" {
  target = Target.all[each(0..6)]
  is_typed_here = each(true, false)
  tab = open_form(target)
  var book = first_book()
  change_the_rest(edit book, target)
  if is_typed_here { tab.type(field_of(target), "25") } else { change_one_part(edit book, target) }
  store_book(tab, book)
  tab.click("Save")
  change_one_part(edit book, target)
  expect tab.count(css("dialog")) == 0
  expect saved_book(tab) == book
}

test "each of a firing's forms says which day is meant" {
  (address, button) = each(
    ("/load", "Fire this load"),
    ("/firings", "Log a past firing"),
    ("/firings/2", "Date and note"),
  )
  tab = open_book(first_book(), address: address)
  tab.click(button)
  expect tab.has_text(css("dialog"), "the day that the kiln was lit")
}
