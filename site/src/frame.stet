// What surrounds every screen.
import icons { Icon }
import router
import widgets/dialog
import widgets/toasts
import widgets/tooltips
import ./backups { BackupsDialog }
import ./new_book_dialog { NewBookDialog }
import ./pot_figure { Gloss }
import ./studio

type Question = backups | new_book

pub view Frame(children: view()) {
  var question: Question? = none
  live section = router.segments().first() else ""

  <div class="shell">
    <header>
      <a class="brand" href="/">
        <img src="/icon.svg" alt="" width="28" height="28"/>"Celadon Firing Book"
      </a>
      <nav>
        <Section href="/" is_current={@section == ""}><Icon name={icons.map}/>"Map"</Section>
        <Section href="/load" is_current={@section == "load"}>
          <Icon name={icons.amphora}/>"Next load"
        </Section>
        <Section href="/firings" is_current={@section == "firings"}>
          <Icon name={icons.flame}/>"Firings"
        </Section>
        <Section href="/repairs" is_current={@section == "repairs"}>
          <Icon name={icons.hammer}/>"Repairs"
        </Section>
      </nav>
      <div class="row tools">
        <Tool label="Undo" disabled={not studio.can_undo} on.click={studio.step(:undo)}>
          <Icon name={icons.undo_2}/>
        </Tool>
        <Tool label="Redo" disabled={not studio.can_redo} on.click={studio.step(:redo)}>
          <Icon name={icons.redo_2}/>
        </Tool>
        <Tool label="Your book" on.click={@question = :backups}>
          <Icon name={icons.book_open}/>
        </Tool>
      </div>
    </header>
    <main class="flow">
      // The slot has a notice too, but that doesn't come back once it has been dismissed.
      if studio.is_unsaved {
        <p class="alert danger" role="alert">
          "Your latest changes couldn't be saved in this browser, and will be lost when the page closes. Download a backup from “Your book” to keep them."
        </p>
      }
      if studio.is_unreadable {
        <p class="alert danger" role="alert">
          "The book that's saved in this browser couldn't be read. To rescue its records, choose “Download the damaged book” in “Your book”. You can restore a backup there too."
        </p>
      }
      if studio.book.is_example {
        <p class="example-note">
          "This is an example studio's book, so try anything. "
          <button class="link" on.click={@question = :new_book}>"Start your own"</button>
        </p>
      }
      children()
    </main>
    match @question {
      some(:backups) => <BackupsDialog
        on.new_book={@question = :new_book}
        on.close={@question = none}
      />
      some(:new_book) => <NewBookDialog on.close={@question = none}/>
      none => {}
    }
    <dialog.ConfirmDialog/>
    <toasts.ToastList/>
    <tooltips.Tooltips popup_class="tip"/>
    <Gloss/>
  </div>
}

view Section(href: Href, is_current: Bool, children: view()) {
  <a href={href} aria-current={if is_current { "page" }}>
    children()
  </a>
}

// A click leaves the focus where it was, so that a screen's keys still work after Undo.
view Tool(label: Str, children: view(), ...button) {
  <button
    class="ghost icon"
    aria-label={label}
    data-tip={label}
    on.mousedown={event.prevent_default()}
    ...
  >
    children()
  </button>
}
