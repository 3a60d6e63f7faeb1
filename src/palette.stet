// Chooses each pixel's color. Only roots have hues, and everything else is a gray.
import colors
import ./basins { Pixel }
import ./complex
import ./formula { max_degree }
import ./orbit { Ending }

pub data Rgb { red: u8, green: u8, blue: u8 }

pub const shade_count = 24

// 0 is for the fewest steps, and is the lightest.
pub type Shade = Int where 0 <= it < shade_count

pub fn Rgb.is_gray(self) -> Bool { @red == @green and @green == @blue }

// Weighs the three parts as the eye does.
fn Rgb.brightness(self) -> Int { 21 * Int(@red) + 72 * Int(@green) + 7 * Int(@blue) }

pub spec fn Rgb.is_shade_of(self, root: Int) -> Bool {
  0 <= root < max_degree and any shade in 0..shade_count { root_colors[root][shade] == self }
}

pub fn Rgb.hex(self) -> Text { "#{Int(@red).hex(2)}{Int(@green).hex(2)}{Int(@blue).hex(2)}" }

// The method isn't a parameter, so a root has the same colors in every map.
pub fn color(ending: Ending, shade: Shade) -> Rgb {
  claim result.is_gray() == (ending is not :root(_))

  // A guess that reaches a root gets a shade of that root, and no guess gets one of another root.
  claim every root: Int {
    result.is_shade_of(root) == (ending is :root(own) and own == root)
  }

  // The grays are those that README.md lists.
  claim match ending {
    :root(_) => true
    :cycle(_) => result.red >= 180
    :undecided(:out_of_steps) => 120 <= result.red <= 150
    :undecided(:rounding) => 60 <= result.red <= 100
    :undecided(:ran_away) => result.red == 0
  }

  match ending {
    :root(root) => root_colors[root][shade]
    :cycle(_) => gray(u8(255 - 3 * shade))
    :undecided(:out_of_steps) => gray(140)
    :undecided(:rounding) => gray(90)
    :undecided(:ran_away) => gray(0)
  }
}

pub proof fn higher_shades_are_darker(ending: Ending, low: Shade, high: Shade) {
  require low < high, ending is :cycle(_) or (ending is :root(root) and 0 <= root < max_degree)

  claim color(ending, high).brightness() < color(ending, low).brightness()
}

fn gray(level: u8) -> Rgb { Rgb { red: level, green: level, blue: level } }

type Hued = Rgb where not it.is_gray()

type Shades = List<Hued>
  where it.size == shade_count and every high in 0..it.size {
    every low in 0..high { it[high].brightness() < it[low].brightness() }
  }

// No two roots share a color, in any of their shades.
type RootColors = List<Shades>
  where it.size == max_degree and every root in 0..it.size {
    every other in 0..root {
      every rgb in it[root] {
        every theirs in it[other] { rgb != theirs }
      }
    }
  }

const root_colors: RootColors =
  List.filled_by(max_degree, root => List.filled_by(shade_count, shade => mix(root, shade)))

// In degrees. The first few are the easiest to tell apart, and later rounds fill the gaps.
const hues = [245.0, 65.0, 155.0, 335.0, 290.0, 20.0, 200.0, 110.0]
const hue_offsets = [0.0, 22.5, 11.25, 33.75, 5.625, 28.125, 16.875, 39.375]

fn mix(root: Int, shade: Int) -> Hued {
  round = root / hues.size
  hue = hues[root % hues.size] + hue_offsets[round]
  darkness = F64(shade) / F64(shade_count - 1)
  chroma = (0.145 - 0.045 * darkness) * if round % 2 == 0 { 1.0 } else { 0.6 }
  tint = complex.polar(chroma, hue.to_radians())
  mixed = colors.oklab(0.82 - 0.42 * darkness, tint.re, tint.im)
  Rgb { red: mixed.red(), green: mixed.green(), blue: mixed.blue() }
}

// The step counts that get the lightest and the darkest shade.
pub data Shading { fewest: Int, most: Int } where 1 <= fewest < most

// Each map has its own scale, or a slow method's would be too dark to read. The fastest and slowest
// half percent are left off its ends, or a few pixels would take up most of the shades.
pub fn Shading.fit(pixels: [Pixel]) -> Shading {
  var steps =
    pixels.filter_map(pixel => if pixel.ending is :undecided(_) { none } else { some(pixel.steps) })
  if steps.is_empty() { return Shading { fewest: 1, most: 7 } }

  steps.sort_by_int(count => count)
  fewest = max(steps[steps.size / 200], 1)
  Shading { fewest, most: max(steps[steps.size - 1 - steps.size / 200], fewest + 6) }
}

// The scale is logarithmic, since most guesses take few steps and the borders take many.
pub fn Shading.shade(self, steps: Int) -> Shade {
  position = (F64(steps) / F64(@fewest)).ln() / (F64(@most) / F64(@fewest)).ln()
  (position * F64(shade_count - 1)).round().to_int_clamped(0, shade_count - 1)
}
