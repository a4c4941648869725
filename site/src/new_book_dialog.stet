// Starts an empty book for the studio's own kiln.
import router
import ./book { Book }
import ./form_dialog { FormDialog }
import ./shelves_dialog { KilnDraft, KilnFields }
import ./studio
import ./words

pub view NewBookDialog(on.close) {
  var draft = KilnDraft(studio.book.next_load.kiln)

  fn submit() {
    studio.replace_book(Book(@draft.finished() else return))
    router.push("/")
    on.close()
  }

  <FormDialog
    title="Describe your kiln"
    accept="Start the book"
    on.submit={submit()}
    on.close={on.close()}
  >
    if studio.book.is_example {
      <p class="muted">
        "Your book replaces the example, with anything that you've added to it. You can change the shelves later."
      </p>
    } else {
      <p class="alert warning">
        "This erases your book, with its {words.firing_count(studio.book.firings.size)}. Download a backup first if you may want it again."
      </p>
    }
    <KilnFields draft={edit @draft}/>
  </FormDialog>
}
