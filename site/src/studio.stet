// The book as it's kept in this browser. Every change goes through here, and can be undone.
import storage
import extra/undo
import ./book { Book, WhichLoad }
import ./example
import ./loads { Load, Refusal }

pub const book_key = "firing-book"
const undo_steps = 50

var history = undo.History<Book>.new(max_steps: undo_steps)

// Undoing after another tab's change would erase that tab's work, so the history is dropped.
live saved = storage.slot(book_key, example.example_book(), on.outside_change: @history.clear())

pub live book = @saved.value
pub live is_unreadable = @saved.is_unreadable
pub live is_unsaved = @saved.has_failed
pub live can_undo = @history.can_undo()
pub live can_redo = @history.can_redo()

pub fn change<R: Owned, E>(make_change: pure fn(edit Book) -> R fails E) -> R fails E {
  before = copy @book
  answer = @saved.change(make_change)
  if @book != before { @history.record(before) }
  answer
}

pub fn change_load(which: WhichLoad, make_change: pure fn(edit Load) fails Refusal) {
  change(book => {
    edit load = book.load(which) else fail Refusal.no_such_pot
    make_change(edit load)
  })
}

pub fn replace_book(other: Book) { change(book => book = other) }

pub fn save_again(unsaved: Book) { @saved.set(unsaved) }

pub fn step_back() {
  var restored = copy @book
  if @history.undo(edit restored) { @saved.set(restored) }
}

pub fn step_forward() {
  var restored = copy @book
  if @history.redo(edit restored) { @saved.set(restored) }
}
