// Finds all the roots of a polynomial at once, by Aberth's method. The polynomial is evaluated
// exactly, so even a badly conditioned root comes out right to a float's last digits.
import big { Integer }
import math { tau }
import ./complex { Complex }
import ./gaussian { Gaussian }
import ./polynomial { Polynomial }

pub type Failure = out_of_range | unsettled

// A root's size has to be within about 1e-90 to 1e90, so that its square is far from overflowing.
const max_binary_exponent = 300.0
const max_rounds = 5_000
const settled_error = 1e-15

// Rounding can put guesses right on the mirror line between two close roots, and their steps would
// never leave it. So once in this many rounds, the steps are turned aside.
const rounds_per_turn = 500
const turn = Complex { re: 0.8, im: 0.45 }

// The polynomial mustn't have a repeated root.
pub fn solve(simple: Polynomial) -> List<Complex> {
  require not simple.is_zero()

  var guesses = first_guesses(simple)
  var is_settled = List.filled(guesses.size, false)
  for round in 1..=max_rounds {
    is_turned = round % rounds_per_turn == 0
    for k in 0..guesses.size {
      if not is_settled[k] { is_settled[k] = improve(simple, edit guesses, k, is_turned) }
    }

    if not is_settled.has(false) { return guesses }
  }

  fail Failure.unsettled
}

// Moves one guess, and returns whether it has settled on a root.
fn improve(simple: Polynomial, edit guesses: [Complex], k: Int, is_turned: Bool) -> Bool {
  guess = guesses[k]
  pull = slope_over_value(simple, guess) else return true

  var push = complex.zero
  for other in guesses {
    if other != guess { push += (guess - other).reciprocal() }
  }

  step = (pull - push).reciprocal()
  moved = guess - if is_turned { step * turn } else { step }

  // If the pull and the push cancel, it waits for the other guesses to move.
  if moved.is_finite() { guesses[k] = snapped(moved) }

  not is_turned and pull.abs() * guess.abs() * settled_error >= 1.0
}

// Spreads the guesses over circles whose sizes are read off the upper convex hull of the
// coefficients' logarithms, so that roots of very different sizes each get a guess nearby.
fn first_guesses(simple: Polynomial) -> List<Complex> {
  var heights = List<(Int, F64)>()
  for power, numerator in simple.numerators {
    if numerator.is_zero() { continue }
    heights.push((power, F64(numerator.abs_squared().magnitude.bit_length()) / 2.0))
  }

  var guesses = List.filled(heights[0].0, complex.zero), corner = 0
  while corner + 1 < heights.size {
    (power, height) = heights[corner]
    falls = heights[corner + 1..].map(later => (height - later.1) / F64(later.0 - power))
    gentlest = falls.find_min_by(fall => fall) else panic("there's a later coefficient")
    if falls[gentlest].abs() > max_binary_exponent { fail Failure.out_of_range }

    corner += gentlest + 1
    count = heights[corner].0 - power
    for k in 0..count {
      // The offset breaks any symmetry, which the guesses could otherwise never leave.
      angle = tau * F64(k) / F64(count) + 0.7 + F64(power)
      guesses.push(snapped(complex.polar(falls[gentlest].exp2(), angle)))
    }
  }

  guesses
}

// Returns the exponent of the last bit of z's larger part.
fn last_bit(z: Complex) -> Int { max(z.re.abs(), z.im.abs()).frexp().1 - 53 }

// Rounds both parts at the same bit, which makes a real root exactly real.
fn snapped(z: Complex) -> Complex {
  bit = last_bit(z)
  Complex(z.re.ldexp(-bit).round().ldexp(bit), z.im.ldexp(-bit).round().ldexp(bit))
}

// Returns p'(z) / p(z) for a snapped z, rounded only once. It's none if z is a root.
fn slope_over_value(simple: Polynomial, z: Complex) -> Complex? {
  (value, slope) = value_and_slope(simple, z)
  slope.times(value.conjugate()).divide_to_complex(value.abs_squared())
}

// Whether one of `solve`'s results is the root itself, and not a rounding of it.
pub fn is_exact_root(simple: Polynomial, z: Complex) -> Bool {
  value_and_slope(simple, z).0.is_zero()
}

// Returns p(z) and p'(z) for a snapped z, both times one factor that makes them whole.
fn value_and_slope(simple: Polynomial, z: Complex) -> (Gaussian, Gaussian) {
  shift = max(-last_bit(z), 0)
  (some(re), some(im)) = (
    Integer.from_float(z.re.ldexp(shift)),
    Integer.from_float(z.im.ldexp(shift)),
  ) else panic("a guess is finite")
  scaled_z = Gaussian { re, im }

  // This is Horner's rule, with each round's results scaled up by another 2^shift.
  var value = gaussian.of(0, 0), slope = gaussian.of(0, 0)
  for power, numerator in reverse simple.numerators {
    slope = slope.times(scaled_z).plus(value)
    value = value.times(scaled_z).plus(numerator.shifted(shift * (simple.degree() - power)))
  }

  (value, slope.shifted(shift))
}
