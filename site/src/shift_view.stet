// Draws the kiln before a repair, after it, or as the difference between the two.
import ./book { Repair }
import ./evidence { reading_at, samples_of }
import ./glaze
import ./kiln { Spot }
import ./kiln_view { Disc, KilnView, UnknownDisc }
import ./lenses { Lens, SpotDisc }
import ./shifts { Change, Measure, Trend, finding_of, least_shift }
import ./studio
import ./words

table Side | label: Str {
  before   | "Before"
  shift    | "Shift"
  after    | "After"
}

// The children go at the foot of the panel.
pub view ShiftView(repair: Repair, children: view()) {
  var side = Side.shift
  var measure = Measure.color
  var selected: Spot? = none
  live comparison = shifts.around(studio.book, repair)
  live kiln = studio.book.kiln_for(@comparison.before + @comparison.after)
  live changes = @comparison.changes(@kiln.spots(), @measure)
  live samples = samples_of(if @side == :before { @comparison.before } else { @comparison.after })
  live lens: Lens = if @measure == :color { :color } else { :faults }

  <div class="workspace">
    <div class="stack">
      <div class="row">
        <div class="segmented" role="group" aria-label="Time">
          for side in Side.all {
            <button aria-pressed={@side == side} on.click={@side = side}>{side.label}</button>
          }
        </div>
        <div class="segmented" role="group" aria-label="Measure">
          for measure in Measure.all {
            <button aria-pressed={@measure == measure} on.click={@measure = measure}>
              {measure.label}
            </button>
          }
        </div>
      </div>
      <KilnView
        kiln={@kiln}
        selected={@selected}
        describe={spot => describe(@changes.get(spot), @measure)}
        on.pick={@selected = if @selected == value { none } else { value }}
      >
        view content(spot) {
          if @side == :shift {
            <ChangeDisc change={@changes.get(spot)}/>
          } else {
            <SpotDisc reading={reading_at(@samples, spot)} lens={@lens}/>
          }
        }
      </KilnView>
    </div>
    <aside class="card stack panel" aria-label="Shift">
      <h2>{finding_of(@changes.values()).label}</h2>
      <p class="compared">
        "{@measure.label} in {words.firing_count(@comparison.before.size)} before “{words.repair_name(repair)}”, and {@comparison.after.size} after."
      </p>
      <TrendCounts changes={@changes.values()} spot_count={@kiln.spots().size}/>
      if @selected is some(spot) and @kiln.has(spot) {
        <p class="alert" role="status">"{spot.name()}: {describe(@changes.get(spot), @measure)}"</p>
      }
      <small class="muted">
        "A spot has changed if it moved by at least {least_shift} points, and by more than luck would explain. One that's thinly known on either side is unclear."
      </small>
      children()
    </aside>
  </div>
}

view TrendCounts(changes: [Change], spot_count: Int) {
  <dl class="figures">
    for trend in Trend.all {
      <div><dt>{trend.label}</dt><dd>"{changes.count(change => change.trend == trend)}"</dd></div>
    }
    <div><dt>"Unclear"</dt><dd>"{spot_count - changes.size}"</dd></div>
  </dl>
}

fn describe(found: Change?, measure: Measure) -> Text {
  change = found else return "Too little evidence to compare"
  unit = if measure == :faults { "%" } else { "" }
  "{change.trend.label}. {measure.label} went from {change.before}{unit} to {change.after}{unit}"
}

view ChangeDisc(change: Change?) {
  if change is some(known) {
    figure = words.signed(known.after - known.before)
    match known.trend {
      :better => <Disc color={glaze.color_of(:jade)} class="better">{figure}</Disc>
      :worse => <Disc color={glaze.ember} class="worse">{figure}</Disc>
      :steady => <span class="disc steady">"="</span>
    }
  } else {
    <UnknownDisc/>
  }
}
