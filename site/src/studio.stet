// The book as it's kept in this browser.
import storage
import ./example

live saved = storage.slot("firing-book", example.example_book())

pub live book = @saved.value
