// The map of the kiln, through a choice of lenses.
import ./book { Book, Period }
import ./evidence { Reading, Verdict, kiln_in, left_out_of, reading_at, samples_in, verdict_of }
import ./frame { Frame }
import ./kiln { Spot }
import ./kiln_view { KilnView }
import ./lenses { Caution, Lens, SpotDisc }
import ./set_aside_button { BatchSetAsideButton }
import ./spot_panel { KilnSummary, SpotPanel }
import ./studio
import ./words

pub view MapScreen() at "/" in Frame {
  var lens = Lens.color
  var selected: Spot? = none
  var chosen_period: Period? = none
  var chosen_batch: Text? = none

  // Undo or another tab can take away what was chosen, and the map then goes back to its default.
  live periods = periods_to_offer(studio.book)
  live period = if @chosen_period is some(it) and @periods.has(it) {
    it
  } else {
    studio.book.latest_period()
  }

  live batches = studio.book.batches()
  live batch = @batches.first_where(it => @chosen_batch == it)

  live samples = samples_in(studio.book, @period, batch: @batch)
  live left_out = left_out_of(studio.book, @period, batch: @batch)
  live firing_count = Set.of(@samples.map(sample => sample.firing)).size
  live kiln = kiln_in(studio.book, @period)

  <title>"Map · Celadon Firing Book"</title>
  <header>
    <hgroup>
      <h1>"Where the green comes from"</h1>
      <p>
        "Pooled from {words.pot_count(@samples.size)} in {words.firing_count(@firing_count)}"
        if not @left_out.is_empty() {
          ". {@left_out.size.with_noun("pot is", "pots are")} set aside."
        }
      </p>
    </hgroup>
    <div class="row">
      <div class="segmented" role="group" aria-label="Lens">
        for choice in Lens.all {
          <button aria-pressed={@lens == choice} on.click={@lens = choice}>{choice.label}</button>
        }
      </div>
      <select aria-label="Period" value={@period} on.change={@chosen_period = value}>
        for period in reverse @periods {
          <option value="{period}">{words.period_name(studio.book, period)}</option>
        }
      </select>
      <select aria-label="Glaze batch" value={@batch} on.change={@chosen_batch = value}>
        <option value="">"All glaze batches"</option>
        for batch in @batches { <option value={batch}>{batch}</option> }
      </select>
      if @batch is some(batch) { <BatchSetAsideButton batch={batch}/> }
    </div>
  </header>
  if @batch is some(batch) and studio.book.batches_set_aside.get(batch) is some(reason) {
    <p class="alert warning" role="status">
      "This map shows a batch that's set aside, so it doesn't guide the loading. The reason: {reason}"
    </p>
  }
  if @samples.is_empty() and @batch is none {
    <p class="alert" role="status">
      <span>
        if @left_out.is_empty() {
          "No pot has been logged"
        } else {
          "Every logged pot is set aside"
        }
        if not studio.book.repairs.is_empty() { " in this period" }
        ", so every spot is unknown. "
        <a href="/load">"Plan a load"</a>
        " with some test tiles, or "
        <a href="/firings">"log a firing"</a>"."
      </span>
    </p>
  }
  <div class="workspace">
    <div class="stack">
      <KilnView
        kiln={@kiln}
        selected={@selected}
        describe={spot => describe(reading_at(@samples, spot))}
        on.pick={@selected = if @selected == value { none } else { value }}
      >
        view content(spot) {
          reading = reading_at(@samples, spot)
          <SpotDisc reading={reading} lens={@lens}/>
          if @lens == :color { <Caution verdict={verdict_of(reading)}/> }
        }
      </KilnView>
      <p class="muted caption">{@lens.meaning}</p>
    </div>
    if @selected is some(spot) and @kiln.has(spot) {
      <SpotPanel spot={spot} samples={@samples} left_out={@left_out} on.close={@selected = none}/>
    } else {
      <KilnSummary kiln={@kiln} samples={@samples} on.pick={@selected = value}/>
    }
  </div>
}

// The present is always on offer, even if the kiln hasn't been fired since its last repair.
fn periods_to_offer(book: Book) -> List<Period> {
  book.fired_periods().filter(period => period != book.latest_period()) + [book.latest_period()]
}

fn describe(found: Reading?) -> Text {
  reading = found else return Verdict.unknown.label
  color = reading.score().map(score => "color {score}") else "no color"
  "{verdict_of(reading).label}, {color}, faults {reading.fault_percent()}%"
}
