// The square of the complex plane that the maps show, and its pixels.
import ./complex { Complex }

// Pixels along each side of a map.
pub type Side = Int where 1 <= it <= 2048

// `radius` is the distance from the center to each edge.
pub data View { center: Complex, radius: F64, side: Side }

// How much farther than the outermost root or start a view reaches when nobody chose its radius.
const margin = 1.6
const start_margin = 1.15

// Frames the roots, unless the center or the radius is given. A traced start only changes the view
// if it would be out of sight, so that adding a trace seldom changes the counts.
pub fn framing(
  roots: [Complex],
  starts: [Complex],
  center: Complex?,
  radius: F64?,
  side: Side,
) -> View {
  middle = center else Complex(midrange(roots.map(z => z.re)), midrange(roots.map(z => z.im)))
  spread = reach(roots, middle)
  for_roots = if spread > 0.0 { margin * spread } else { margin * max(middle.abs(), 1.0) }
  fitted = to_two_digits(max(for_roots, start_margin * reach(starts, middle)))
  View { center: middle, radius: radius else fitted, side }
}

fn reach(points: [Complex], middle: Complex) -> F64 {
  points.map(z => max((z.re - middle.re).abs(), (z.im - middle.im).abs())).max() else 0.0
}

fn midrange(values: [F64]) -> F64 {
  (some(low), some(high)) = (values.min(), values.max()) else panic("there's nothing to frame")
  (low + high) / 2.0
}

fn to_two_digits(x: F64) -> F64 {
  Complex(x, 0.0).format(2).to_float() else panic("a real number reads back")
}

pub fn View.pixel_count(self) -> Int { @side * @side }

// Returns the guess at the middle of a pixel. Pixels are numbered in rows, from the top left.
pub fn View.guess(self, pixel: Int) -> Complex {
  across = F64(2 * (pixel % @side) + 1 - @side)
  up = F64(@side - 1 - 2 * (pixel / @side))
  @center + Complex(across, up) * (@radius / F64(@side))
}

// Returns how far across and how far down the map a point is, each from 0 to 1 if it's in view.
pub fn View.locate(self, z: Complex) -> (F64, F64) {
  offset = (z - @center) / (2.0 * @radius)
  (0.5 + offset.re, 0.5 - offset.im)
}

test "pixels run in rows from the top left" {
  view = View { center: Complex(10.0, 0.0), radius: 2.0, side: 2 }
  expect List.filled_by(4, k => view.guess(k).format(6)) == ["9 + i", "11 + i", "9 - i", "11 - i"]
  expect view.locate(view.guess(1)) == (0.75, 0.25)
}

test "a view frames its points, unless it's told otherwise" {
  points = [Complex(1.0, 0.0), Complex(5.0, 1.0)]
  expect framing(points, [], none, none, 9)
    == View { center: Complex(3.0, 0.5), radius: 3.2, side: 9 }
  expect framing(points, [], complex.zero, none, 9).radius == 8.0
  expect framing(points, [], none, 0.123, 9).radius == 0.123
  expect framing([complex.zero], [], none, none, 9).radius == 1.6
}

test "a trace widens the view only if it has to" {
  roots = [Complex(-1.0, 0.0), complex.one]
  expect framing(roots, [Complex(0.3, 1.2)], none, none, 9) == framing(roots, [], none, none, 9)
  expect framing(roots, [Complex(0.0, 20.0)], none, none, 9).radius == 23.0
}
