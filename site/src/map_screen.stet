// The map of the kiln, through a choice of lenses.
import ./evidence { Reading, Sample, Verdict, reading_at, samples_of, verdict_of }
import ./frame { Frame }
import ./glaze
import ./kiln { Spot }
import ./kiln_view { Disc, KilnView, UnknownDisc }
import ./studio

table Lens | label: Str | meaning: Str {
  color    | "Color"    | "Each spot has the mixed color of the pots near it, and a score from 10 to 100 for how green they were."
  faults   | "Faults"   | "Each spot has the share of nearby pots that the firing harmed. Faults from before the firing aren't counted."
  evidence | "Evidence" | "Each spot has the number of pots that were fired in it or next to it. The bluer it is, the more is known."
}

pub view MapScreen() at "/" in Frame {
  var lens = Lens.color
  var selected: Spot? = none
  live firings = studio.book.firings_in(studio.book.latest_period())
  live samples = samples_of(@firings)
  live kiln = studio.book.next_load.kiln

  <title>"Map · Celadon Firing Book"</title>
  <header>
    <hgroup>
      <h1>"Where the green comes from"</h1>
      <p>
        "{@samples.size.with_noun("pot", "pots")} from {@firings.size.with_noun("firing", "firings")}"
      </p>
    </hgroup>
  </header>
  <div class="workspace">
    <div class="stack">
      <div class="segmented" role="group" aria-label="Lens">
        for choice in Lens.all {
          <button aria-pressed={@lens == choice} on.click={@lens = choice}>{choice.label}</button>
        }
      </div>
      <KilnView
        kiln={@kiln}
        selected={@selected}
        describe={spot => describe(reading_at(@samples, spot))}
        on.pick={@selected = if @selected == value { none } else { value }}
      >
        view content(spot) {
          <SpotDisc reading={reading_at(@samples, spot)} lens={@lens}/>
        }
      </KilnView>
      <p class="muted">{@lens.meaning}</p>
    </div>
  </div>
}

fn describe(found: Reading?) -> Text {
  reading = found else return Verdict.unknown.label
  "{verdict_of(reading).label}, color {reading.score()}, faults {reading.fault_percent()}%"
}

view SpotDisc(reading: Reading?, lens: Lens) {
  if reading is some(known) {
    (color, figure) = match lens {
      :color => (glaze.blend(known), "{known.score()}")
      :faults => (glaze.tint(glaze.ember, 2 * known.fault_percent()), "{known.fault_percent()}%")
      :evidence => (glaze.tint(glaze.cobalt, 2 * known.weight()), "{known.nearby.size}")
    }
    <Disc color={color} data-verdict={verdict_of(known)}>{figure}</Disc>
  } else {
    <UnknownDisc/>
  }
}
