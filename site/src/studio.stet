// The book as it's kept in this browser, and Undo. No other file writes to the book's key.
//
// Every tab shares the saved book. A step of Undo is a whole earlier book, so once another tab has
// saved, taking one would erase that tab's work. Hence one rule: another tab's change ends Undo.
//
// The slot reports each book that it takes from another tab, and that's usually all it needs. But
// it takes none in a tab that was frozen, nor while it holds unsaved work, so `catch_up` looks at
// the stored text for it. It can also take one in the middle of a change: if that change cancels
// the unsaved work, the other tab's book comes in. That change then makes no step of Undo.
import json
import storage
import extra/undo
import ./book { Book, WhichLoad }
import ./example
import ./loads { Load, Refusal }

pub const book_key = "firing-book"
const undo_steps = 50

var history = undo.History<Book>.new(max_steps: undo_steps)

// Whether another tab's book has come in since this tab's latest change began.
var is_overtaken = false

// What the browser held when this tab last looked or saved.
var known_text = stored_text()

live saved = storage.slot(book_key, example.example_book(), on.outside_change: end_undo())
live other_tabs = storage.watch(book_key, on.outside_change: catch_up())

pub live book = @saved.value
pub live is_unreadable = @saved.is_unreadable
pub live is_unsaved = @saved.has_failed
pub live can_undo = @history.can_undo()
pub live can_redo = @history.can_redo()

fn stored_text() -> Text? { Storage.get(:local, book_key) }

fn end_undo() {
  @history.clear()
  @is_overtaken = true
}

// This runs when another tab writes, and before each change, Undo or Redo.
fn catch_up() {
  text = stored_text()
  if text == @known_text { return }
  @known_text = text
  end_undo()
  @saved.read_again()
}

// Unlike the slot's `set`, its `change` never puts unsaved work in place of another tab's book.
fn save<R: Owned, E>(make_change: pure fn(edit Book) -> R fails E) -> R fails E {
  answer = @saved.change(make_change)
  @known_text = stored_text()
  answer
}

// Makes a change to the latest book, as one step to undo.
pub fn change<R: Owned, E>(make_change: pure fn(edit Book) -> R fails E) -> R fails E {
  catch_up()
  before = copy @book
  @is_overtaken = false
  answer = save(make_change)
  if not @is_overtaken and @book != before { @history.record(before) }
  answer
}

pub fn change_load(which: WhichLoad, make_change: pure fn(edit Load) fails Refusal) {
  change(book => {
    edit load = book.load(which) else fail Refusal.no_such_pot
    make_change(edit load)
  })
}

pub fn replace_book(other: Book) { change(book => book = other) }

pub type Direction = undo | redo

pub fn step(direction: Direction) {
  catch_up()
  var restored = copy @book
  has_stepped = match direction {
    :undo => @history.undo(edit restored)
    :redo => @history.redo(edit restored)
  }

  if has_stepped { save(book => book = copy restored) }
}

// Gives the text that's in the book's place, if it isn't a book. It's read afresh, since another
// tab may just have saved a sound book over it.
pub fn damaged_text() -> Text? {
  if not @is_unreadable { return none }
  text = try stored_text()
  if json.try_decode<Book>(text) is none { text } else { none }
}

// Tries a failed save again, and gives up any damaged text for the room, so keep that elsewhere
// first. This alone needs `set`, since `change` would take the removal of that text for another
// tab's change, and save nothing.
pub fn save_over_damaged() {
  unsaved = copy @book
  if damaged_text() is not none { _ = Storage.set(:local, book_key, none) }
  @saved.set(unsaved)
  @known_text = stored_text()
}
