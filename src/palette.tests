import math { tau }
import ./complex { Complex }
import ./cycle
import ./orbit { Doubt }

expect Rgb { red: 255, green: 10, blue: 0 }.hex() == "#ff0a00"

test "no two roots share a color, in any of their shades" {
  var owners = Map<Rgb, Int>()
  for root in 0..max_degree {
    for shade in 0..shade_count {
      expect owners.get_or_insert(color(:root(root), shade), root) == root
    }
  }
}

test "every root's color is clearly not a gray" {
  for rgb in root_colors.flat_map(shades => shades) {
    expect max(max(rgb.red, rgb.green), rgb.blue) - min(min(rgb.red, rgb.green), rgb.blue) >= 20
  }
}

// Returns how far apart two colors are on the color wheel, in degrees.
fn hue_gap(first: Rgb, second: Rgb) -> F64 {
  [from, to] = [first, second].map(rgb => {
    (_, a, b) = colors.rgb(rgb.red, rgb.green, rgb.blue).to_oklab()
    b.atan2(a) / tau
  }) else panic("there are two colors")

  (to - from - (to - from).round()).abs() * 360.0
}

// A screen can't show the lightest blues, so they're clamped, which turns them by up to 12.3
// degrees.
test "a root's shades keep its hue, and the first eight roots' hues are far apart" {
  middles = List.filled_by(max_degree, root => color(:root(root), shade_count / 2))
  for root, middle in middles {
    for shade in 0..shade_count { expect hue_gap(color(:root(root), shade), middle) < 13.0 }
    if root < 8 {
      expect middles[..root].all(other => hue_gap(other, middle) > 40.0)
    }
  }
}

test "a cycle never has an undecided pixel's gray" (shade: Shade, doubt: Doubt) {
  expect color(:cycle(cycle.of([Complex(1.0, 0.0)])), shade) != color(:undecided(doubt), shade)
}

test "more steps are darker" {
  shading = Shading { fewest: 2, most: 200 }
  expect [0, 2, 21, 200, 5000].map(steps => shading.shade(steps)) == [0, 0, 12, 23, 23]
  expect color(:root(0), 0).blue > color(:root(0), 23).blue
}

type Steps = Int where 0 <= it <= 100_000

test "a scale runs from the lightest shade to the darkest, and never back" (a: Steps, b: Steps) {
  shading = Shading { fewest: max(min(a, b), 1), most: max(a, b) + 2 }
  shades = List.filled_by(2000, k => shading.shade(k * shading.most / 1000))
  expect shades.is_sorted()
  expect shading.shade(0) == 0 and shading.shade(shading.fewest) == 0
  expect shading.shade(shading.most) == shade_count - 1
}

test "a scale leaves out undecided pixels, and the fastest and slowest half percent" {
  settled = List.filled_by(1000, k => Pixel { ending: :root(0), steps: 1000 - k })
  stopped = List.filled(50, Pixel { ending: :undecided(:out_of_steps), steps: 5000 })
  expect Shading.fit(stopped + settled) == Shading { fewest: 6, most: 995 }
  expect Shading.fit([Pixel { ending: :root(0), steps: 0 }]) == Shading { fewest: 1, most: 7 }
}
