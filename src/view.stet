// The square of the complex plane that the maps show, and its pixels.
import ./complex { Complex }

// Pixels along each side of a map.
pub type Side = Int where 1 <= it <= 2048

// `radius` is the distance from the center to each edge.
pub data View { center: Complex, radius: F64, side: Side }

// How much farther than the outermost point a view reaches when nobody chose its radius.
const margin = 1.6

// Frames the points, unless the center or the radius is given.
pub fn framing(points: [Complex], center: Complex?, radius: F64?, side: Side) -> View {
  middle = center else Complex(midrange(points.map(z => z.re)), midrange(points.map(z => z.im)))

  var reach = 0.0
  for z in points {
    reach = max(reach, max((z.re - middle.re).abs(), (z.im - middle.im).abs()))
  }

  if reach == 0.0 { reach = max(middle.abs(), 1.0) }

  View { center: middle, radius: radius else to_two_digits(margin * reach), side }
}

fn midrange(values: [F64]) -> F64 {
  (some(low), some(high)) = (values.min(), values.max()) else panic("there's nothing to frame")
  (low + high) / 2.0
}

fn to_two_digits(x: F64) -> F64 {
  Complex(x, 0.0).format(2).to_float() else panic("a real number reads back")
}

pub fn View.pixel_count(self) -> Int { @side * @side }

// Returns the guess at the middle of a pixel. Pixels are numbered in rows, from the top left.
pub fn View.guess(self, pixel: Int) -> Complex {
  across = F64(2 * (pixel % @side) + 1 - @side)
  up = F64(@side - 1 - 2 * (pixel / @side))
  @center + Complex(across, up) * (@radius / F64(@side))
}

// Returns how far across and how far down the map a point is, each from 0 to 1 if it's in view.
pub fn View.locate(self, z: Complex) -> (F64, F64) {
  offset = (z - @center) / (2.0 * @radius)
  (0.5 + offset.re, 0.5 - offset.im)
}

test "pixels run in rows from the top left" {
  view = View { center: Complex(10.0, 0.0), radius: 2.0, side: 2 }
  expect List.filled_by(4, k => view.guess(k).format(6)) == ["9 + i", "11 + i", "9 - i", "11 - i"]
  expect view.locate(view.guess(1)) == (0.75, 0.25)
}

test "a view frames its points, unless it's told otherwise" {
  points = [Complex(1.0, 0.0), Complex(5.0, 1.0)]
  expect framing(points, none, none, 9) == View { center: Complex(3.0, 0.5), radius: 3.2, side: 9 }
  expect framing(points, complex.zero, none, 9).radius == 8.0
  expect framing(points, none, 0.123, 9).radius == 0.123
  expect framing([complex.zero], none, none, 9).radius == 1.6
}
