import ./complex { Complex }
import ./cycle
import ./orbit { Doubt }

expect Rgb { red: 255, green: 10, blue: 0 }.hex() == "#ff0a00"

test "no two roots share a color, in any of their shades" {
  var owners = Map<Rgb, Int>()
  for root in 0..max_degree {
    for shade in 0..shade_count {
      expect owners.get_or_insert(color(:root(root), shade), root) == root
    }
  }
}

test "every root's color is clearly not a gray" {
  for rgb in root_colors {
    expect max(max(rgb.red, rgb.green), rgb.blue) - min(min(rgb.red, rgb.green), rgb.blue) >= 20
  }
}

test "a cycle never has an undecided pixel's gray" (shade: Shade, doubt: Doubt) {
  expect color(:cycle(cycle.of([Complex(1.0, 0.0)])), shade) != color(:undecided(doubt), shade)
}

test "more steps are darker" {
  shading = Shading { fewest: 2, most: 200 }
  expect [0, 2, 21, 200, 5000].map(steps => shading.shade(steps)) == [0, 0, 12, 23, 23]
  expect color(:root(0), 0).blue > color(:root(0), 23).blue
}
