import test_tabs { css, open_tab }
import ./helpers { day }
import ./page_helpers { offer_backup, open_book, open_text, small_book }

with test_tabs

test "starting one's own book leaves the example for an empty kiln" {
  tab = open_tab("/firings")
  tab.click("Start your own")
  tab.type("Rows from door to back", "2")
  tab.click("Start the book")
  tab.reload()
  expect tab.count(css(".spot")) == 48 and tab.count(css(".spot .unknown")) == 48
  expect tab.is_visible("Plan a load") and not tab.is_visible("Start your own")
}

test "starting over warns what it erases, and can be undone" {
  tab = open_book(small_book())
  tab.click("Your book")
  tab.click("Start a new book")
  expect tab.has_text(css("dialog"), "This erases your book, with its 2 firings.")
  tab.click("Start the book")
  expect tab.is_visible("Pooled from 0 pots in 0 firings")
  tab.click("Undo")
  expect tab.is_visible("Pooled from 3 pots in 2 firings")
}

test "a backup holds the whole book" {
  tab = open_book(small_book())
  tab.click("Your book")
  tab.click("Download a backup")
  expect read_backup(tab.downloads()[0].text()) == small_book()
}

test "a backup is only restored after a yes" {
  tab = open_tab("/")
  tab.click("Your book")
  offer_backup(tab, json.encode(small_book()))
  expect tab.is_visible("The backup has 2 firings, and this book has 16.")
  tab.click("Cancel")
  expect tab.is_visible("Start your own")
  offer_backup(tab, json.encode(small_book()))
  tab.click("Replace")
  expect tab.is_visible("Pooled from 3 pots in 2 firings") and tab.count(css("dialog")) == 0
}

test "a file that isn't a book, or that breaks a rule, changes nothing" {
  good = json.encode(small_book())
  too_tall = good.replace(`"height":5`, `"height":31`)
  same_spot = good.replace(`"column":1`, `"column":0`)
  same_id = good.replace(`"id":2`, `"id":1`)
  tab = open_book(small_book())
  for text in ["", `{}`, good[..40], too_tall, same_spot, same_id] {
    tab.click("Your book")
    offer_backup(tab, text)
    expect tab.has_text(css("dialog [role=alert]"), "That file isn't a firing book")
    tab.click("Close")
  }

  expect tab.is_disabled("Undo")
}

test "a backup in which two repairs share an id is refused" {
  var book = small_book()
  book.add_repair(day("2020-05-15"), "New door")
  expect read_backup(json.encode(book)) == book
  book.repairs.push(copy book.repairs[0])
  expect read_backup(json.encode(book)) is none
}

test "a saved book that can't be read is reported" {
  tab = open_text("scribbles")
  expect tab.has_text(css("main > .alert"), "couldn't be read")
}
