// Keeps the latest saved book that couldn't be read, so that its records can be rescued.
//
// Its text stays in the book's slot until the next save, when the slot copies it to a key of its
// own. If room runs short, it goes on to the browser's files, which hold far more.
import browser
import json
import ./book { Book }
import ./studio { book_key }

const file_key = "damaged-firing-book.json"

// The slot's copies end in ".unread", ".unread.2" and so on. The last of these is the latest.
fn copy_keys() -> List<Text> {
  keys = Storage.keys(:local).filter(key => key.starts_with("{book_key}.unread"))
  keys.sorted_by(key => key.size)
}

// The text is read afresh, since another tab may just have saved a sound book over it.
fn text_in_slot() -> Text? {
  if not studio.is_unreadable { return none }
  text = try Storage.get(:local, book_key)
  if json.try_decode<Book>(text) is none { text } else { none }
}

fn local_text() -> Text? {
  text_in_slot() else Storage.get(:local, try copy_keys().last())
}

pub fn find() -> File? {
  if local_text() is some(text) { return File([text], file_key) }
  if await Storage.get_file(file_key) is :found(file) { file } else { none }
}

// The slot doesn't copy the same text twice, so an older copy could otherwise pass for the latest.
task drop_older_copies {
  run while studio.is_unreadable

  latest = text_in_slot() else return
  for key in copy_keys() {
    if Storage.get(:local, key) != latest { _ = Storage.set(:local, key, none) }
  }
}

// A damaged book mustn't keep a sound one from being saved. It's only removed once it's on disk.
task make_room {
  run while studio.is_unsaved

  text = local_text() else return
  is_kept = await Storage.set_file(file_key, File([text], file_key))
  if not is_kept or local_text() != text { return }
  unsaved = copy studio.book
  for key in copy_keys() { _ = Storage.set(:local, key, none) }
  if text_in_slot() is not none { _ = Storage.set(:local, book_key, none) }
  studio.save_again(unsaved)
}
