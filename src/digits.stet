// The rules for how many significant digits each number is written with.
import ./complex { Complex }

// A number gets this many, unless it needs more to tell it from another.
const usual = 6

// That takes this many past the first one in which the two may differ.
const spare = 3.0

// No two floats read alike with this many.
const all_of_a_float = 17

// A trace's start gets this many, and so does the point where a guess stands still.
const for_single_point = 15

const for_damping = 12

// A guess that was worked out has rounding errors past this many.
const max_for_guess = 13

// A cycle's points are written down to this digit of its width.
const of_cycle_width = 4

// A width of 1 mustn't get another digit because it was found to be 0.9999999.
const width_allowance = 1.00001

// What's left when a step cancels nearly all of a guess is rounding noise, which begins some 14
// digits below the step's length. That's where the usual six digits of this share of it end.
const stride_share = 1e-8

pub fn real(x: F64, count: Int = usual) -> Text { Complex(x, 0.0).format(count) }

pub fn damping(factor: Complex) -> Text { factor.format(for_damping) }

// `gap` is the distance to the next nearest root.
pub fn root(at: Complex, gap: F64) -> Text { at.format(to_tell_apart(at, gap)) }

// Writes a view's center, or the place of one of its ticks.
pub fn in_view(z: Complex, center: Complex, radius: F64) -> Text {
  z.format(to_tell_apart(center, radius))
}

// Writes the start in a trace's verdict.
pub fn start(z: Complex) -> Text { z.format(for_single_point) }

// Writes a guess of a trace's path. `stride` is the length of the step that led to it, and `gap` is
// that of its nearest root.
pub fn path_guess(z: Complex, stride: F64, gap: F64) -> Text {
  z.format(min(to_tell_apart(z, gap), max_for_guess), scale: stride_share * stride)
}

// Writes the guess at an end of a stretch, with the fewest digits that tell it from its neighbors.
pub fn stretch_end(guess: Complex, neighbors: [Complex]) -> Text {
  var count = usual
  while count < all_of_a_float and neighbors.any(z => z.format(count) == guess.format(count)) {
    count += 1
  }

  guess.format(count)
}

// Takes all of a cycle's points, and writes the first `listed` of them.
pub fn cycle_points(points: [Complex], listed: Size) -> List<Text> {
  if points is [only] { return [only.format(for_single_point)] }

  width = width_allowance * greatest_distance(points)
  points.first_items(listed).map(z => {
    largest = max(max(z.re.abs(), z.im.abs()), width)
    count = of_cycle_width + complex.decimal_exponent(largest) - complex.decimal_exponent(width)
    z.format(min(count, max_for_guess), scale: width)
  })
}

fn greatest_distance(points: [Complex]) -> F64 {
  var greatest = 0.0
  for k, z in points {
    for other in points[..k] { greatest = max(greatest, z.distance(other)) }
  }

  greatest
}

// Returns enough digits to tell z from a number that's `detail` away.
fn to_tell_apart(z: Complex, detail: F64) -> Int {
  ((z.abs() / detail).log10().ceil() + spare).to_int_clamped(usual, all_of_a_float)
}
