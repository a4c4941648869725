import json
import ./evidence { left_out_of, samples_in }
import ./helpers { daily_book, day, pot, run_of }
import ./made_up { made_up_book, marked_book }
import ./planner { recommend }
import ./prospects { prospects_of }
import ./shifts { around }

const targets: List<Target> = [
  :firing(1), :firing(2), :batch("A"), :batch("B"), :pot(1, 1), :pot(2, 1),
]

fn two_firings() -> Book { daily_book(run_of(2, :jade)) }

test "marks are independent, are saved, and leave the book as it was once they're off" (
  steps: List<(u8, Reason?)>,
) {
  var book = two_firings()
  var expected: List<Reason?> = targets.map(_ => none)
  for (choice, reason) in steps {
    set_mark(edit book, targets[choice % 6], reason)
    expected[choice % 6] = reason
    expect targets.map(target => mark_on(book, target)) == expected
  }

  expect json.decode<Book>(json.encode(book)) == book
  for target in targets { set_mark(edit book, target, none) }
  expect json.encode(book) == json.encode(two_firings())
}

test "a firing that takes a deleted one's id doesn't take its marks" {
  var book = two_firings()
  set_mark(edit book, :firing(2), "Wet wood")
  set_mark(edit book, :pot(2, 1), "Glazed too thin")
  _ = book.firings.pop()
  set_mark(edit book, :firing(2), "Too late")
  book.next_load.add(pot(5, "1-A1"))
  expect book.fire(day("2020-02-01"), "") == 2
  expect targets.all(target => mark_on(book, target) is none)
}

test "a book from before there were marks opens with nothing set aside" {
  kiln = `"kiln":{"headrooms":[30,12],"rows":2,"columns":4}`
  jade = `{"name":"Pot","form":"jar","height":5,"role":"everyday","batch":"A","spot":{"shelf":0,"row":0,"column":0},"is_pinned":false,"shade":"jade","faults":[]}`
  firing = `{"id":1,"date":"2020-01-01","note":"","load":{KILN,"pots":[[1,JADE]],"next_id":2}}`
  text =
    `{"next_load":{KILN,"pots":[],"next_id":1},"firings":[FIRING],"repairs":[],"is_example":false}`
  book =
    json.decode<Book>(text.replace("FIRING", firing).replace("KILN", kiln).replace("JADE", jade))
  expect book == daily_book(run_of(1, :jade))
  expect targets.all(target => mark_on(book, target) is none)
}

test "a book with a blank reason, or with a mark on no batch, is refused" {
  var book = two_firings()
  set_mark(edit book, targets[each(0..6)], "Dull")
  text = json.encode(book)
  expect json.try_decode<Book>(text.replace("Dull", " ")) is none
  set_mark(edit book, :batch("C"), "Dull")
  expect json.try_decode<Book>(json.encode(book).replace(`"C"`, `""`)) is none
}

// What the studio had to do before it could set anything aside.
fn with_records_deleted(book: Book, spared_batch: Str?) -> Book {
  var cut = Book { ..book, batches_set_aside: Map() }
  cut.firings.retain(firing => firing.set_aside is none)
  for edit firing in cut.firings {
    for id, pot in copy firing.load.pots {
      is_bad_batch = book.batches_set_aside.has(pot.batch) and spared_batch != pot.batch
      if is_bad_batch or pot.set_aside is not none { firing.load.remove(id) }
    }
  }

  cut
}

test "maps, comparisons and recommendations are as if what's set aside were deleted" (seed: u32) {
  var book = marked_book(seed)
  batches: List<Text?> = [none, "A", "B"]
  for batch in batches {
    for period in 0..=book.latest_period() {
      expect samples_in(book, period, batch: batch)
        == samples_in(with_records_deleted(book, batch), period, batch: batch)
    }
  }

  var cut = with_records_deleted(book, none)
  for repair in book.repairs { expect around(book, repair) == around(cut, repair) }
  expect prospects_of(book) == prospects_of(cut)
  recommend(edit book)
  recommend(edit cut)
  expect book.next_load == cut.next_load
}

test "each logged pot of a map's period and batch is either on it or listed apart" (seed: u32) {
  book = marked_book(seed)
  batches: List<Text?> = [none, "A", "B"]
  for batch in batches {
    for period in 0..=book.latest_period() {
      all = samples_in(made_up_book(seed), period, batch: batch)
      on_map = samples_in(book, period, batch: batch)
      expect left_out_of(book, period, batch: batch).map(it => it.sample)
        == all.filter(it => not on_map.has(it))
    }
  }
}
