// Keeps the latest saved book that couldn't be read, so that its records can be rescued.
//
// Its text stays in the book's slot until the next save, when the slot copies it to a key of its
// own. If room runs short, it goes on to the browser's files, which hold far more.
import browser
import ./studio { book_key }

const file_key = "damaged-firing-book.json"

// The slot's copies end in ".unread", ".unread.2" and so on. The last of these is the latest.
fn copy_keys() -> List<Text> {
  keys = Storage.keys(:local).filter(key => key.starts_with("{book_key}.unread"))
  keys.sorted_by(key => key.size)
}

fn local_text() -> Text? {
  studio.damaged_text() else Storage.get(:local, try copy_keys().last())
}

pub fn find() -> File? {
  if local_text() is some(text) { return File([text], file_key) }
  if await Storage.get_file(file_key) is :found(file) { file } else { none }
}

// The slot doesn't copy the same text twice, so an older copy could otherwise pass for the latest.
task drop_older_copies {
  run while studio.is_unreadable

  latest = studio.damaged_text() else return
  for key in copy_keys() {
    if Storage.get(:local, key) != latest { _ = Storage.set(:local, key, none) }
  }
}

// A damaged book mustn't keep a sound one from being saved. It's only removed once it's on disk.
task make_room {
  run while studio.is_unsaved

  text = local_text() else return
  is_kept = await Storage.set_file(file_key, File([text], file_key))
  if not is_kept or local_text() != text { return }
  for key in copy_keys() { _ = Storage.set(:local, key, none) }
  studio.save_over_damaged()
}
