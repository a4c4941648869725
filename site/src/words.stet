// Phrases that several screens use.
import locale
import unicode
import ./book { Book, Period, Repair }
import ./loads { Refusal }
import ./pots { Origin, Pot }
import ./set_aside { Mark }

pub fn pot_count(count: Int) -> Text { count.with_noun("pot", "pots") }

pub fn firing_count(count: Int) -> Text { count.with_noun("firing", "firings") }

pub fn figure(number: Int?) -> Text { number.map(it => "{it}") else "–" }

pub fn signed(gap: Int) -> Text {
  if gap > 0 { "+{gap}" } else if gap < 0 { "−{-gap}" } else { "0" }
}

pub fn batch_name(batch: Str) -> Text {
  if batch.is_empty() { "No batch" } else { batch }
}

pub fn repair_name(repair: Repair) -> Text {
  if repair.note.is_empty() { "Repair" } else { repair.note }
}

pub fn fault_names(pot: Pot, origin: Origin) -> Text {
  pot.faults_from(origin).map(fault => unicode.lower(fault.label)).join(", ")
}

pub fn color_name(pot: Pot) -> Text {
  pot.shade?.label else (if pot.is_logged() { "No color" } else { "Not logged" })
}

// Says how a pot came out, as in "Jade, glaze run (before firing: crack)".
pub fn outcome(pot: Pot) -> Text {
  var text = color_name(pot)
  (harm, earlier) = (fault_names(pot, :firing), fault_names(pot, :before))
  if not harm.is_empty() { text.add(", {harm}") }
  if not earlier.is_empty() { text.add(" (before firing: {earlier})") }
  text
}

// Says why a pot is set aside, as in "Firing: Wet wood · Pot: Glazed too thin".
pub fn reasons(marks: [Mark]) -> Text {
  marks.map(mark => "{mark.scope.label}: {mark.reason}").join(" · ")
}

pub fn period_name(book: Book, period: Period) -> Text {
  repairs = book.repairs_by_date()
  start = if period > 0 { repairs.get(period - 1)?.date } else { none }
  match (start, repairs.get(period)?.date) {
    (some(from), some(to)) => "{locale.date(from)} to {locale.date(to)}"
    (some(from), none) => "Since the repair of {locale.date(from)}"
    (none, some(to)) => "Before the repair of {locale.date(to)}"
    (none, none) => "All firings"
  }
}

pub fn explain(refusal: Refusal) -> Text {
  match refusal {
    :no_such_spot => "The kiln has no such spot."
    :too_low(headroom) => "That shelf is too low. It takes pots up to {headroom} cm."
    :taken => "That spot already has a pot."
    :no_such_pot => "That pot is no longer in the book."
  }
}
