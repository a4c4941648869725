// The panel beside the map, which explains one spot or sums up the whole kiln.
import locale
import ./evidence { LeftOut, Reading, Sample, Verdict, nearness, reading_at, verdict_of }
import ./glaze
import ./kiln { Kiln, Spot }
import ./kiln_view { Disc, UnknownDisc }
import ./lenses { Caution }
import ./pot_figure { PotFigure }
import ./pots { Shade }
import ./set_aside { Mark }
import ./studio
import ./swatches { ShadeBar, ShadeLegend }
import ./words

pub view VerdictBadge(verdict: Verdict) {
  <span class="badge verdict" data-verdict={verdict}>{verdict.label}</span>
}

pub view SpotPanel(spot: Spot, samples: [Sample], left_out: [LeftOut], on.close) {
  live reading = reading_at(samples, spot)
  live verdict = verdict_of(@reading)

  <aside class="card stack panel risen" aria-label="Spot {spot.name()}">
    <div class="row">
      <h2>"Spot {spot.name()}"</h2>
      <VerdictBadge verdict={@verdict}/>
      <button class="ghost small end" on.click={on.close()}>"Close"</button>
    </div>
    <p>{@verdict.advice}</p>
    if @reading is some(reading) {
      <dl class="figures">
        <div>
          <dt>"Color"</dt>
          <dd>
            if reading.score() is some(score) { "{score}" } else { <small>"no color"</small> }
          </dd>
        </div>
        <div><dt>"Faults"</dt><dd>"{reading.fault_percent()}%"</dd></div>
        <div><dt>"Pots here"</dt><dd>"{reading.own().size}"</dd></div>
        <div><dt>"Next to it"</dt><dd>"{reading.nearby.size - reading.own().size}"</dd></div>
      </dl>
      <ShadeBar amount_of={shade => reading.shade_percent(shade)}/>
      <p class="muted shade-shares">{shade_shares(reading)}</p>
      <h3>"The pots behind these figures"</h3>
      <Witnesses reading={reading}/>
    }
    <LeftOutNear spot={spot} left_out={left_out}/>
  </aside>
}

fn shade_shares(reading: Reading) -> Text {
  present = Shade.all.filter(shade => reading.shade_percent(shade) > 0)
  present.map(shade => "{shade.label} {reading.shade_percent(shade)}%").join(" · ")
}

// The nearest pots come first, and among those the newest.
view Witnesses(reading: Reading) {
  live samples = reading.nearby.reversed().sorted_by(it => -nearness(it.spot, reading.spot))

  <ul class="list pot-list witnesses" tabindex="0" aria-label="Pots near {reading.spot.name()}">
    for sample in @samples key (sample.firing, sample.pot) {
      <li>
        <FiredPot sample={sample}/>
        <span class="muted" data-tip="How much this pot counts">
          "×{nearness(sample.spot, reading.spot)}"
        </span>
      </li>
    }
  </ul>
}

view LeftOutNear(spot: Spot, left_out: [LeftOut]) {
  live nearby = left_out.filter(it => nearness(it.sample.spot, spot) > 0)
  live in_order = @nearby.reversed().sorted_by(it => -nearness(it.sample.spot, spot))

  if not @nearby.is_empty() {
    <h3>"Set aside, and not counted"</h3>
    <ul class="list pot-list left-out" tabindex="0" aria-label="Pots set aside near {spot.name()}">
      for it in @in_order key (it.sample.firing, it.sample.pot) {
        <li><FiredPot sample={it.sample} marks={it.marks}/></li>
      }
    </ul>
  }
}

view FiredPot(sample: Sample, marks: [Mark] = []) {
  firing = studio.book.firing(sample.firing) else return
  pot = firing.load.pots.get(sample.pot) else return

  <PotFigure pot={pot}/>
  <div>
    {words.outcome(pot)}
    <small>"{pot.name} at {sample.spot.name()}, {locale.date(firing.date)}"</small>
    if not marks.is_empty() { <small class="reasons">{words.reasons(marks)}</small> }
  </div>
}

const best_spots_shown = 5

fn merit(proven: Reading) -> Int {
  (proven.score() else panic("a proven spot has a color")) - proven.fault_percent()
}

pub view KilnSummary(kiln: Kiln, samples: [Sample], on.pick: Spot) {
  live readings = kiln.spots().filter_map(spot => reading_at(samples, spot))
  live verdicts = Map.of(@readings, it => (it.spot, verdict_of(it)))
  live proven = @readings.filter(it => @verdicts[it.spot] == :proven).sorted_by(it => -merit(it))
  live slipping_count = @verdicts.values().count(it => it == :slipping)
  live faulty_count = @verdicts.values().count(it => it == :faulty)
  live thin_count = @verdicts.values().count(it => it == :thin)

  <aside class="card stack panel" aria-label="Summary">
    <h2>"Reading the map"</h2>
    <p>
      "Celadon turns green only where the kiln is hot and starved of oxygen. Choose a spot to see the pots behind its figures."
    </p>
    <ul class="tally">
      <li>
        <Disc color={glaze.color_of(:jade)} data-verdict="proven">""</Disc>"{@proven.size} proven"
      </li>
      <li>
        <Disc color={glaze.color_of(:jade)}><Caution verdict={:slipping}/></Disc>
        "{@slipping_count} slipping"
      </li>
      <li>
        <Disc color={glaze.color_of(:jade)}><Caution verdict={:faulty}/></Disc>
        "{@faulty_count} prone to faults"
      </li>
      <li>
        <Disc color={glaze.color_of(:green)} data-verdict="thin">""</Disc>"{@thin_count} thin"
      </li>
      <li><UnknownDisc/>"{kiln.spots().size - @readings.size} unknown"</li>
    </ul>
    <h3>"Best spots"</h3>
    if @proven.is_empty() {
      <p class="muted">
        "None is proven yet. That takes two green, sound pots from the same spot."
      </p>
    }
    <div class="best-spots">
      for reading in @proven[..min(best_spots_shown, @proven.size)] key reading.spot {
        <button class="small" on.click={on.pick(reading.spot)}>{reading.spot.name()}</button>
      }
    </div>
    <h3>"Colors"</h3>
    <ShadeLegend/>
  </aside>
}
