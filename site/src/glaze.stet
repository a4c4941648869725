// The colors in which shades are drawn.
import ./evidence { Reading }
import ./pots { Shade }

pub data Rgb { red: Int, green: Int, blue: Int }

pub table color_of(shade: Shade) -> Rgb {
  :jade  => Rgb { red: 92, green: 184, blue: 160 }
  :green => Rgb { red: 160, green: 204, blue: 166 }
  :olive => Rgb { red: 168, green: 164, blue: 88 }
  :straw => Rgb { red: 218, green: 170, blue: 94 }
  :gray  => Rgb { red: 158, green: 162, blue: 168 }
  :milky => Rgb { red: 234, green: 228, blue: 220 }
}

// How a pot or a spot is drawn while it has no color.
pub const bisque = Rgb { red: 222, green: 184, blue: 164 }

// Mixes the shades of the pots near a spot, in the proportions in which they count.
pub fn blend(reading: Reading) -> Rgb {
  Rgb {
    red: reading.color_mean(shade => color_of(shade).red) else bisque.red,
    green: reading.color_mean(shade => color_of(shade).green) else bisque.green,
    blue: reading.color_mean(shade => color_of(shade).blue) else bisque.blue,
  }
}

// Runs from pale ash at 0 to a full color at 100.
pub fn tint(full: Rgb, percent: Int) -> Rgb {
  share = percent.clamp(0, 100)
  Rgb {
    red: (226 * (100 - share) + full.red * share) / 100,
    green: (222 * (100 - share) + full.green * share) / 100,
    blue: (212 * (100 - share) + full.blue * share) / 100,
  }
}

pub const ember = Rgb { red: 236, green: 104, blue: 68 }
pub const cobalt = Rgb { red: 98, green: 148, blue: 222 }
