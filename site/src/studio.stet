// The book as it's kept in this browser. Every change goes through here, and can be undone.
import storage
import extra/undo
import ./book { Book, WhichLoad }
import ./example
import ./loads { Load, Refusal }

pub const book_key = "firing-book"
const undo_steps = 50

var history = undo.History<Book>.new(max_steps: undo_steps)
var times_outdated = 0

// What the browser held when this tab last looked or saved.
var known_text = stored_text()

live saved = storage.slot(book_key, example.example_book(), on.outside_change: drop_history())
live other_tabs = storage.watch(book_key, on.outside_change: catch_up())

pub live book = @saved.value
pub live is_unreadable = @saved.is_unreadable
pub live is_unsaved = @saved.has_failed
pub live can_undo = @history.can_undo()
pub live can_redo = @history.can_redo()

fn stored_text() -> Text? { Storage.get(:local, book_key) }

// Undoing after another tab's change would erase that tab's work.
fn drop_history() {
  @history.clear()
  @times_outdated += 1
}

// A slot with unsaved work reports no other tab's change, and a frozen tab hears of none.
fn catch_up() {
  text = stored_text()
  if text == @known_text { return }
  @known_text = text
  drop_history()
  @saved.read_again()
}

// Unlike the slot's `set`, its `change` never puts unsaved work in place of another tab's book.
fn save<R: Owned, E>(make_change: pure fn(edit Book) -> R fails E) -> R fails E {
  answer = @saved.change(make_change)
  @known_text = stored_text()
  answer
}

pub fn change<R: Owned, E>(make_change: pure fn(edit Book) -> R fails E) -> R fails E {
  catch_up()
  (before, times) = (copy @book, @times_outdated)
  answer = save(make_change)

  // A change that cancels the unsaved work lets another tab's book in, and `before` lacks its work.
  if @book != before and @times_outdated == times { @history.record(before) }
  answer
}

pub fn change_load(which: WhichLoad, make_change: pure fn(edit Load) fails Refusal) {
  change(book => {
    edit load = book.load(which) else fail Refusal.no_such_pot
    make_change(edit load)
  })
}

pub fn replace_book(other: Book) { change(book => book = other) }

pub fn save_again(unsaved: Book) {
  @saved.set(unsaved)
  @known_text = stored_text()
}

pub fn step_back() {
  catch_up()
  var restored = copy @book
  if @history.undo(edit restored) { save(book => book = copy restored) }
}

pub fn step_forward() {
  catch_up()
  var restored = copy @book
  if @history.redo(edit restored) { save(book => book = copy restored) }
}
