// Small samples of the shades, for legends and lists.
import ./glaze
import ./pots { Shade }

pub view Swatch(shade: Shade, ...span) {
  color = glaze.color_of(shade)
  <span class="swatch" style.--glaze="rgb({color.red} {color.green} {color.blue})" ...></span>
}

// A bar that's split among the shades, from the greenest on, in proportion to their amounts.
pub view ShadeBar(amount_of: fn(Shade) -> Int, ...div) {
  live present = Shade.all.filter(shade => amount_of(shade) > 0)

  <div class="shade-bar" ...>
    for shade in @present {
      <Swatch shade={shade} data-shade={shade} style.flex-grow={amount_of(shade)}/>
    }
  </div>
}

pub view ShadeLegend() {
  <ul class="legend">
    for shade in Shade.all {
      <li><Swatch shade={shade}/><b>{shade.label}</b>" "<small>{shade.meaning}</small></li>
    }
  </ul>
}
