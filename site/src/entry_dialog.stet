// Asks for the date and the note of a firing or a repair.
import locale
import time { Date }
import unicode
import ./edits { merged }
import ./form_dialog { FormDialog }

pub data Entry { date: Date, note: Text }

fn today() -> Date? { locale.local_date(Clock.now()) }

pub view EntryDialog(
  title: Str,
  accept: Str,
  hint: Str,
  entry: Entry? = none,
  on.save: Entry,
  on.close,
) {
  var opened = entry
  var date: Date? = if entry is some(known) { known.date } else { today() }
  var note: Text = entry?.note else ""
  var problem: Text? = none

  fn to_save(typed: Entry) -> Entry {
    (some(first), some(current)) = (@opened, entry) else return typed
    Entry {
      date: merged(first.date, typed.date, current.date),
      note: merged(first.note, typed.note, current.note),
    }
  }

  // A mistyped year would otherwise stay the newest thing in the book, and mislead the map.
  fn submit() {
    day = @date else return
    if today() is some(latest) and day > latest {
      @problem = "That day hasn't come yet."
      return
    }

    on.save(to_save(Entry { date: day, note: unicode.trim(@note) }))
    on.close()
  }

  <FormDialog
    title={title}
    accept={accept}
    problem={@problem}
    on.submit={submit()}
    on.close={on.close()}
  >
    <p class="muted">{hint}</p>
    <label>"Date" <input type="date" required value={edit @date}/></label>
    <label>"Note" <input autofocus maxlength="120" value={edit @note}/></label>
  </FormDialog>
}
