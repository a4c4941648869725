// A column of colors for each firing, in order, with the repairs between them.
import icons { Icon }
import locale
import ./book { Book, Firing }
import ./set_aside { set_aside_count }
import ./swatches { ShadeBar }
import ./tally { Tally }
import ./words

pub view Timeline(book: Book) {
  live repairs = book.repairs_by_date()

  <figure class="card timeline">
    <figcaption>"Each firing's share of colors, with its score above"</figcaption>
    <div class="scroller">
      <ol>
        for period in 0..=book.latest_period() {
          for firing in book.firings_in(period) {
            tally = Tally(firing.load.pots.values())
            score = words.figure(tally.score())
            aside = aside_note(book, firing)
            <li class="firing" class.set-aside={firing.set_aside is not none}>
              <a
                href="/firings/{firing.id}"
                aria-label={
                  "{locale.date(firing.date)}, color {score}" + (aside.map(it => ", {it}") else "")
                }
              >
                <b>{score}</b>
                <ShadeBar class="upright" amount_of={shade => tally.count_of(shade)}/>
                <small>{locale.date(firing.date, :month_and_day)}</small>
                if aside is some(note) { <small class="aside-note">{note}</small> }
              </a>
            </li>
          }
          if @repairs.get(period) is some(repair) {
            <li class="repair" data-tip="{locale.date(repair.date)}: {words.repair_name(repair)}">
              <Icon name={icons.hammer}/><span>{words.repair_name(repair)}</span>
            </li>
          }
        }
      </ol>
    </div>
  </figure>
}

fn aside_note(book: Book, firing: Firing) -> Text? {
  if firing.set_aside is not none { return "Set aside" }
  count = set_aside_count(book, firing)
  if count > 0 { "{count} aside" } else { none }
}
