// Draws the kiln as seen through its open door, with a button for each spot.
import page
import ./glaze { Rgb }
import ./kiln { Kiln, Spot, row_name }

// The spots are one stop for the Tab key, and the arrow keys move among them.
pub view KilnView(
  kiln: Kiln,
  selected: Spot?,
  describe: fn(Spot) -> Text,
  content: view(Spot),
  on.pick: Spot,
) {
  var last_focused: Spot? = none
  live tab_stop = if @last_focused is some(spot) and kiln.has(spot) {
    spot
  } else {
    Spot { shelf: 0, row: 0, column: 0 }
  }

  <div class="kiln" style.--rows={kiln.rows} style.--columns={kiln.columns}>
    <div class="chimney"></div>
    <div class="chamber">
      for shelf in reverse 0..kiln.headrooms.size {
        <div
          class="shelf"
          role="group"
          aria-label="Shelf {shelf + 1}"
          style.--headroom={kiln.headrooms[shelf]}
        >
          <p class="shelf-name"><b>"Shelf {shelf + 1}"</b>" {kiln.headrooms[shelf]} cm"</p>
          <div class="slab">
            for row in reverse 0..kiln.rows {
              <div class="spots" style.--row={row}>
                for column in 0..kiln.columns {
                  spot = Spot { shelf, row, column }
                  <button
                    class="plain spot"
                    id="spot-{shelf + 1}-{row + 1}-{column + 1}"
                    data-spot={spot.name()}
                    aria-label="{spot.name()}: {describe(spot)}"
                    data-tip="{spot.name()}: {describe(spot)}"
                    aria-pressed={selected == spot}
                    tabindex={if spot == @tab_stop { 0 } else { -1 }}
                    on.focus={@last_focused = spot}
                    on.keydown={
                      if focus_neighbor(kiln, spot, event.key) { event.prevent_default() }
                    }
                    on.click={on.pick(spot)}
                  >
                    content(spot)
                  </button>
                }
                <span class="row-name" aria-hidden="true">{row_name(row)}</span>
              </div>
            }
          </div>
        </div>
      }
      <div class="column-names" aria-hidden="true">
        for column in 1..=kiln.columns { <span>"{column}"</span> }
      </div>
    </div>
    <Flames/>
    <p class="bearings">
      <span>"← Firebox"</span><span>"Row A is by the door"</span><span>"Chimney →"</span>
    </p>
  </div>
}

// Finds the spot that's drawn at a point in the window.
pub fn spot_under(kiln: Kiln, x: F64, y: F64) -> Spot? {
  kiln.spots().first_where(spot => {
    box = page.rect("[data-spot='{spot.name()}']") else return false
    box.x <= x < box.x + box.width and box.y <= y < box.y + box.height
  })
}

// Up and Down go through a shelf's rows, and then on to the next shelf, as they're drawn.
fn focus_neighbor(kiln: Kiln, spot: Spot, key: Str) -> Bool {
  (up, right) = match key {
    "ArrowUp" => (1, 0)
    "ArrowDown" => (-1, 0)
    "ArrowLeft" => (0, -1)
    "ArrowRight" => (0, 1)
    else => return false
  }

  line = (spot.shelf * kiln.rows + spot.row + up).clamp(0, kiln.headrooms.size * kiln.rows - 1)
  column = (spot.column + right).clamp(0, kiln.columns - 1)
  Window.focus("spot-{line / kiln.rows + 1}-{line % kiln.rows + 1}-{column + 1}")
  true
}

view Flames() {
  <svg class="flames" viewBox="0 0 60 130" aria-hidden="true">
    <path
      fill="#d9482b"
      d="M8 130C-8 96 14 84 10 54c10 8 12 16 13 24C30 52 18 34 32 2c0 30 24 44 18 80 4-3 6-8 6-14 8 24 4 46-4 62z"
    />
    <path
      fill="#f59331"
      d="M15 130c-9-22 4-30 3-46 5 5 7 10 8 16 6-16 1-30 8-48 2 26 22 44 11 78z"
    />
    <path fill="#ffdc7a" d="M23 130c-5-14 6-22 8-36 6 12 12 22 7 36z"/>
  </svg>
}

// A pool of glaze on a spot, with a figure in it.
pub view Disc(color: Rgb, children: view(), ...span) {
  <span class="disc" style.--glaze="rgb({color.red} {color.green} {color.blue})" ...>
    children()
  </span>
}

pub view UnknownDisc(...span) {<span class="disc unknown" ...>"?"</span>}
