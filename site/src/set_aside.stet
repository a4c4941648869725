// The rules of setting aside. A mark is the reason that was given for setting aside a firing, a
// glaze batch or one fired pot, and a pot counts only while no mark covers it.
import ./book { Book, Firing, FiringId }
import ./claims/standards { is_unmarked, is_what_counts }
import ./loads { PotId }
import ./pots { Pot, Reason }

pub type BatchName = Text where it.size > 0

pub type Target = firing(FiringId) | batch(BatchName) | pot(firing: FiringId, id: PotId)

// Gives the target's own mark, and not any other that covers it.
pub fn mark_on(book: Book, target: Target) -> Reason? {
  match target {
    :firing(id) => (try book.firing(id)).set_aside
    :batch(name) => book.batches_set_aside.get(name)
    :pot(firing, id) => (try (try book.firing(firing)).load.pots.get(id)).set_aside
  }
}

spec fn is_in_book(book: Book, target: Target) -> Bool {
  match target {
    :firing(id) => book.firing(id) is not none
    :batch(_) => true
    :pot(firing, id) => book.firing(firing) is some(found) and found.load.pots.has(id)
  }
}

// With no reason, this takes the mark off. A firing or a pot that has gone is left alone.
pub fn set_mark(edit book: Book, target: Target, reason: Reason?) {
  claim mark_on(book, target) == (if is_in_book(old book, target) { reason } else { none })
  claim every other: Target {
    other == target or mark_on(book, other) == mark_on(old book, other)
  }

  match target {
    :firing(id) => if edit book.firing(id) is some(firing) { firing.set_aside = reason }
    :batch(name) => if reason is some(given) {
      book.batches_set_aside[name] = given
    } else {
      book.batches_set_aside.retain((other, _) => other != name)
    }
    :pot(firing_id, id) => if edit book.firing(firing_id) is some(firing) {
      pot = firing.load.pots.get(id) else return
      firing.load.update(id, Pot { ..pot, set_aside: reason }) catch _ { panic("it hasn't moved") }
    }
  }
}

pub table Scope | label: Str {
  firing        | "Firing"
  batch         | "Batch"
  pot           | "Pot"
}

pub data Mark { scope: Scope, reason: Reason }

// Lists the marks that keep a fired pot off the map of one batch, or of all of them.
pub fn marks_over(book: Book, firing: Firing, pot: Pot, batch: Str? = none) -> List<Mark> {
  claim (result.size == 0) == (firing.set_aside is none and is_unmarked(book, pot, batch))

  var marks = List<Mark>()
  if firing.set_aside is some(reason) { marks.push(Mark { scope: :firing, reason }) }
  if batch != pot.batch and book.batches_set_aside.get(pot.batch) is some(reason) {
    marks.push(Mark { scope: :batch, reason })
  }

  if pot.set_aside is some(reason) { marks.push(Mark { scope: :pot, reason }) }
  marks
}

pub fn is_set_aside(book: Book, firing: Firing, pot: Pot) -> Bool {
  not marks_over(book, firing, pot).is_empty()
}

pub fn set_aside_count(book: Book, firing: Firing) -> Int {
  firing.load.pots.count((_, pot) => is_set_aside(book, firing, pot))
}

pub fn set_aside_by_batch(book: Book) -> Map<Text, Int> {
  var counts = Map<Text, Int>()
  for firing in book.firings {
    for _, pot in firing.load.pots {
      if is_set_aside(book, firing, pot) { counts.increment(pot.batch) }
    }
  }

  counts
}

// A firing counts even if each of its pots is set aside by some other mark.
pub fn is_counted(firing: Firing) -> Bool { firing.set_aside is none }

// Gives the book as it would be if the set-aside firings were deleted, and the other set-aside pots
// removed. A batch's own map passes that batch, whose mark is then ignored.
pub fn counted(book: Book, batch: Str? = none) -> Book {
  claim is_what_counts(result, book, batch)

  firings = book.firings.filter(firing => is_counted(firing)).map(firing => Firing {
    ..firing,
    load: firing.load.filter(
      pot => pot.set_aside is none
        and (batch == pot.batch or not book.batches_set_aside.has(pot.batch))
    ),
  })

  Book { ..book, firings }
}
