// The ways of drawing what's known of a spot.
import icons { Icon }
import ./evidence { Reading, Verdict, verdict_of }
import ./glaze
import ./kiln_view { Disc, UnknownDisc }
import ./words

pub table Lens | label: Str | meaning: Str {
  color        | "Color"    | "Each spot has the mixed color of the pots near it, and a score from 10 to 100 for how green they were. A dash means no color. A falling arrow marks a slipping spot, and a warning sign one that's prone to faults."
  faults       | "Faults"   | "Each spot has the share of nearby pots that the firing harmed. Faults from before the firing aren't counted."
  evidence     | "Evidence" | "Each spot has the number of pots that were fired in it or next to it. The bluer it is, the more is known."
}

pub view SpotDisc(reading: Reading?, lens: Lens) {
  if reading is some(known) {
    (color, figure) = match lens {
      :color => (glaze.blend(known), words.figure(known.score()))
      :faults => (glaze.tint(glaze.ember, 2 * known.fault_percent()), "{known.fault_percent()}%")
      :evidence => (glaze.tint(glaze.cobalt, 2 * known.weight()), "{known.nearby.size}")
    }
    <Disc color={color} data-verdict={verdict_of(known)}>{figure}</Disc>
  } else {
    <UnknownDisc/>
  }
}

// A spot can be green and still not be trusted. Each kind has its own shape as well as its color.
pub view Caution(verdict: Verdict) {
  if verdict is :slipping | :faulty {
    <span class="caution" data-caution={verdict}>
      <Icon name={if verdict == :slipping { icons.trending_down } else { icons.triangle_alert }}/>
    </span>
  }
}
