// The square of the complex plane that the maps show, or the part of the real line, and its pixels.
import ./complex { Complex }
import ./digits
import ./formula { parse_fraction }
import ./gaussian { Fraction }

// Pixels along each side of a map.
pub type Side = Int where 1 <= it <= 2048

// Where the guesses come from. The real line has a single row of pixels.
pub type Domain = plane | real_line

pub type View {
  pub readonly domain: Domain,
  pub readonly center: Complex,
  pub readonly radius: F64,  // the distance from the center to each edge
  pub readonly side: Side,
  diagonal: List<Complex>,  // the middles of the pixels from the bottom left to the top right
}

// Each middle is only rounded once. Otherwise one that's near 0 would keep the center's rounding
// error, which can be most of it, and could be moved off a border. The radius has to be real.
pub fn View.new(center: Fraction, radius: Fraction, side: Side, domain: Domain = :plane) -> View {
  claim result.side == side and result.domain == domain

  diagonal = List.filled_by(side, k => {
    half_pixels = 2 * k + 1 - side
    offset = Fraction {
      numerator: radius.numerator.times(gaussian.of(half_pixels, half_pixels)),
      denominator: radius.denominator.mul_int(side),
    }

    center.plus(offset).rounded()
  })

  // Rounding may leave the middle of a real polynomial's roots just off the real line.
  var middle = center.rounded()
  if domain is :real_line { middle.im = 0.0 }

  View { domain, center: middle, radius: radius.rounded().re, side, diagonal }
}

// How much farther than the outermost root or start a view reaches when nobody chose its radius.
const margin = 1.6
const start_margin = 1.15

// Frames the roots, unless the center or the radius is given. A traced start only changes the view
// if it would be out of sight or close to the edge, so that adding one seldom changes the counts.
pub fn framing(
  roots: [Complex],
  starts: [Complex],
  center: Fraction?,
  radius: Fraction?,
  side: Side,
  domain: Domain = :plane,
) -> View {
  claim result.side == side and result.domain == domain

  between = Complex(midrange(roots.map(z => z.re)), midrange(roots.map(z => z.im)))
  exact_middle = center else Fraction.of(between)
  var middle = exact_middle.rounded()

  // A center counts as on the only root if floats couldn't hold a view of the gap between them.
  closest = to_two_digits(margin * reach(roots, middle)).rounded().re
  if is_too_fine(middle, closest, side) { middle = between }

  spread = reach(roots, middle)
  for_roots = if spread > 0.0 { margin * spread } else { margin * max(middle.abs(), 1.0) }
  fitted = to_two_digits(max(for_roots, start_margin * reach(starts, middle)))
  View(exact_middle, radius else fitted, side, domain)
}

// Whether a view's pixels would be too close together for floating point.
pub fn is_too_fine(center: Complex, radius: F64, side: Side) -> Bool {
  radius / F64(side) < 1e-15 * center.abs()
}

fn reach(points: [Complex], middle: Complex) -> F64 {
  points.map(z => max((z.re - middle.re).abs(), (z.im - middle.im).abs())).max() else 0.0
}

fn midrange(values: [F64]) -> F64 {
  (some(low), some(high)) = (values.min(), values.max()) else panic("there's nothing to frame")
  (low + high) / 2.0
}

// A fitted radius is an exact decimal, so that typing it back in as --radius gives the same pixels.
// No float holds one such as 1.6, so it's written out and read just as a typed one is.
fn to_two_digits(x: F64) -> Fraction {
  parse_fraction(digits.real(x, 2)) catch _ { panic("a real number reads back") }
}

pub fn View.pixel_count(self) -> Int {
  claim result == if @domain is :real_line { @side } else { @side * @side }

  match @domain {
    :plane => @side * @side
    :real_line => @side
  }
}

// Returns the guess at the middle of a pixel. Pixels are numbered in rows, from the top left.
pub fn View.guess(self, pixel: Int) -> Complex {
  claim if @domain is :real_line { result.im == 0.0 }

  im = match @domain {
    :plane => @diagonal[@side - 1 - pixel / @side].im
    :real_line => 0.0
  }

  Complex(@diagonal[pixel % @side].re, im)
}

// Returns how far across and how far down the map a point is, each from 0 to 1 if it's in view.
pub fn View.locate(self, z: Complex) -> (F64, F64) {
  offset = (z - @center) / (2.0 * @radius)
  (0.5 + offset.re, 0.5 - offset.im)
}

test "pixels run in rows from the top left" {
  view = View(parse_fraction("10"), parse_fraction("2"), 2)
  expect List.filled_by(4, k => view.guess(k).format(6)) == ["9 + i", "11 + i", "9 - i", "11 - i"]
  expect view.locate(view.guess(1)) == (0.75, 0.25)
}

test "the real line has one row of pixels, and none of its center's rounding" {
  view = View(parse_fraction("10 + 1e-17i"), parse_fraction("3"), 3, :real_line)
  expect List.filled_by(view.pixel_count(), k => view.guess(k))
    == [Complex(8.0, 0.0), Complex(10.0, 0.0), Complex(12.0, 0.0)]
  expect view.center == Complex(10.0, 0.0)
}

test "a view frames its points, unless it's told otherwise" {
  points = [Complex(1.0, 0.0), Complex(5.0, 1.0)]
  expect framing(points, [], none, none, 9)
    == View(parse_fraction("3 + 0.5i"), parse_fraction("3.2"), 9)
  expect framing(points, [], parse_fraction("0"), none, 9).radius == 8.0
  expect framing(points, [], none, parse_fraction("0.123"), 9).radius == 0.123
  expect framing([complex.zero], [], none, none, 9).radius == 1.6
  expect framing([complex.one], [], parse_fraction("1 + 1e-12"), none, 9).radius == 1.6e-12
}

test "a trace widens the view only if it has to" {
  roots = [Complex(-1.0, 0.0), complex.one]
  expect framing(roots, [Complex(0.3, 1.2)], none, none, 9) == framing(roots, [], none, none, 9)
  expect framing(roots, [Complex(0.0, 20.0)], none, none, 9).radius == 23.0
}
