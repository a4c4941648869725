// The book lives only in this browser, so it can be saved to a file and brought back.
import browser
import icons { Icon }
import json
import uploads
import widgets/dialog
import widgets/toasts
import ./book { Book }
import ./damaged_book
import ./studio
import ./words

fn read_backup(text: Str) -> Book? {
  book = try json.try_decode<Book>(text)
  if book.has_distinct_ids() { book } else { none }
}

pub view BackupsDialog(on.new_book, on.close) {
  var problem: Text? = none
  var has_damaged = false

  task look_for_damaged {
    restart on studio.is_unreadable

    @has_damaged = await damaged_book.find() is not none
  }

  action restore(file: File) {
    skip if running

    book = read_backup(await Files.read_text(file) else "") else {
      @problem = "That file isn't a firing book, or it's damaged. Nothing was changed."
      return
    }

    @problem = none
    detail = "The backup has {words.firing_count(book.firings.size)}, and this book has {studio.book.firings.size}."
    if await dialog.confirm(
      "Replace this book?",
      detail: detail,
      accept: "Replace",
      is_destructive: true,
    ) {
      studio.replace_book(book)
      toasts.show("The backup was restored.", kind: :success)
      await on.close()
    }
  }

  <dialog.Dialog aria-label="Your book" on.close={on.close()}>
    <div class="stack backups">
      <h2>"Your book"</h2>
      <p>
        "It's kept in this browser alone. Download a backup after each firing, or to move it to another device."
      </p>
      <button on.click={Files.download(File([json.encode(studio.book)], "firing-book.json"))}>
        <Icon name={icons.download}/>"Download a backup"
      </button>
      if @has_damaged {
        <button on.click={if await damaged_book.find() is some(file) { Files.download(file) }}>
          <Icon name={icons.life_buoy}/>"Download the damaged book"
        </button>
      }
      <uploads.FileButton
        accept=".json,application/json"
        multiple={false}
        on.files={for file in value { restore(file) }}
      >
        <Icon name={icons.upload}/>"Restore a backup"
      </uploads.FileButton>
      if @problem is some(message) { <p class="alert danger" role="alert">{message}</p> }
      <button on.click={on.new_book()}><Icon name={icons.book_plus}/>"Start a new book"</button>
      <button class="ghost" on.click={on.close()}>"Close"</button>
    </div>
  </dialog.Dialog>
}
