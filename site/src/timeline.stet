// A column of colors for each firing, in order, with the repairs between them.
import icons { Icon }
import locale
import ./book { Book }
import ./swatches { ShadeBar }
import ./tally { Tally }
import ./words

pub view Timeline(book: Book) {
  live repairs = book.repairs_by_date()

  <figure class="card timeline">
    <figcaption>"Each firing's share of colors, with its score above"</figcaption>
    <div class="scroller">
      <ol>
        for period in 0..=book.latest_period() {
          for firing in book.firings_in(period) {
            tally = Tally(firing.load.pots.values())
            score = words.figure(tally.score())
            <li class="firing">
              <a href="/firings/{firing.id}" aria-label="{locale.date(firing.date)}, color {score}">
                <b>{score}</b>
                <ShadeBar class="upright" amount_of={shade => tally.count_of(shade)}/>
                <small>{locale.date(firing.date, :month_and_day)}</small>
              </a>
            </li>
          }
          if @repairs.get(period) is some(repair) {
            <li class="repair" data-tip="{locale.date(repair.date)}: {words.repair_name(repair)}">
              <Icon name={icons.hammer}/><span>{words.repair_name(repair)}</span>
            </li>
          }
        }
      </ol>
    </div>
  </figure>
}
