// Draws a pot's outline in its glaze.
import ./glaze
import ./pots { Form, Pot }

// Each outline is 100 units high.
table width_of(form: Form) -> Int {
  :maebyeong => 60
  :bottle    => 58
  :jar       => 100
  :teapot    => 150
  :bowl      => 190
  :cup       => 120
  :tile      => 80
}

table outline_of(form: Form) -> Literal {
  :maebyeong => "M22 0h16v4l-3 2v4c16 2 25 11 25 25 0 22-16 38-14 65H14C16 73 0 57 0 35c0-14 9-23 25-25V6l-3-2z"
  :bottle    => "M19 0h20c-4 4-5 9-5 20 0 24 24 30 24 54 0 11-6 18-14 22v4H14v-4C6 92 0 85 0 74c0-24 24-30 24-54 0-11-1-16-5-20z"
  :jar       => "M28 0h44l-2 10c19 6 30 20 30 39 0 21-14 38-28 51H28C14 87 0 70 0 49c0-19 11-33 30-39z"
  :teapot    => "M70 0h12v9c13 1 20 6 24 14 22-12 44-2 44 22 0 20-14 31-32 34-4 9-10 16-18 21H52C42 94 36 86 33 77 12 72 16 42 0 26l10-4c11 9 11 24 22 28 3-24 14-39 38-41zm43 33c5 10 8 22 8 35 12-4 19-11 19-23 0-15-13-19-27-12z"
  :bowl      => "M0 0h190c-8 42-32 72-64 86v14H64V86C32 72 8 42 0 0z"
  :cup       => "M0 0h120c0 42-14 66-42 76l8 24H34l8-24C14 66 0 42 0 0z"
  :tile      => "M14 0h52v82h14v18H0V82h14zm26 14a7 7 0 1 0 .1 0z"
}

pub view PotFigure(pot: Pot) {
  color = pot.shade.map(shade => glaze.color_of(shade)) else glaze.bisque

  <svg
    class="pot"
    viewBox="0 0 {width_of(pot.form)} 100"
    preserveAspectRatio="xMidYMax meet"
    style.--height={pot.height}
    aria-hidden="true"
  >
    <path
      d={outline_of(pot.form)}
      fill-rule="evenodd"
      fill="rgb({color.red} {color.green} {color.blue})"
    />
    <path d={outline_of(pot.form)} fill-rule="evenodd" fill="url(#gloss)"/>
  </svg>
}

// A pot on a shelf, with a sign if it's valuable and another if the firing harmed it.
pub view StandingPot(pot: Pot, ...span) {
  <span class="standing" class.valuable={pot.role == :valuable} ...>
    <PotFigure pot={pot}/>
    if pot.is_harmed() { <span class="harmed">"!"</span> }
  </span>
}

// Every pot shares this shine, so the page draws it once.
pub view Gloss() {
  <svg class="sr-only" aria-hidden="true">
    <linearGradient id="gloss">
      <stop offset="0" stop-color="#fff" stop-opacity="0.05"/>
      <stop offset="0.28" stop-color="#fff" stop-opacity="0.42"/>
      <stop offset="0.55" stop-color="#fff" stop-opacity="0"/>
      <stop offset="1" stop-color="#000" stop-opacity="0.35"/>
    </linearGradient>
  </svg>
}
