// The root-finding methods. A step is worked out from the roots and not from the coefficients,
// whose sum is mostly rounding noise near a repeated root.
import big { Integer }
import ./complex { Complex }
import ./digits
import ./gaussian { Fraction }
import ./roots { Roots }

// Both methods step by 1 / (p'/p - bend p''/p').
pub table Kind | title: Str | bend: F64 {
  newton       | "Newton"   | 0.0
  halley       | "Halley"   | 0.5
}

// Every step is multiplied by this. With a real part of 0 or less, no root could attract a guess.
pub type Damping = Complex where it.re > 0.0

pub type Method { pub readonly kind: Kind, pub readonly damping: Damping, exact_damping: Fraction }
  claim identical(@damping, @exact_damping.rounded())

pub data Step {
  // The next guess is this much less.
  size: Complex,
  // A small error e in the guess leaves an error of stretch * e in the next guess.
  stretch: F64,
  // It changes the step itself by sway * e. Beside a simple root, Newton's step takes the whole
  // error back, so its sway is about 1 and its stretch about 0.
  sway: F64,
  // The step's own rounding errors are in proportion to this length.
  blur: F64,
}

pub fn Method.new(kind: Kind, damping: Fraction) -> Method {
  claim result.kind == kind and result.exact_damping == damping

  Method { kind, damping: damping.rounded(), exact_damping: damping }
}

pub fn Method.title(self) -> Text {
  if @damping == complex.one { return @kind.title }

  "{@kind.title}, damped by {digits.damping(@damping)}"
}

// z mustn't be a root. If the method divides by zero there, the step's size isn't finite.
pub fn Method.step(self, roots: Roots, z: Complex) -> Step {
  var slope = Complex(F64(roots.degree), 0.0)  // p'/p
  var curve = complex.zero                     // p''/p'
  var curve_fall = complex.zero                // -(p''/p')'

  // These add up the squared sizes of curve's terms, for repeated roots and for flat points.
  var repeat_bulk = 0.0, flat_bulk = 0.0
  for k, root in roots.distinct {
    inverse = (z - root.at).reciprocal()
    slope = slope * inverse
    if root.multiplicity > 1 {
      term = inverse * F64(root.multiplicity - 1)
      curve += term
      repeat_bulk += term.abs_squared()
      curve_fall += inverse * inverse * F64(root.multiplicity - 1)
    }

    // Taking the roots and the flat points in turn keeps the product from overflowing.
    flat = roots.flat_points.get(k) else continue
    offset = z - flat
    if offset.abs_squared() == 0.0 { return @step_at_flat_point() }

    flat_inverse = offset.reciprocal()
    slope = slope * offset
    curve += flat_inverse
    flat_bulk += flat_inverse.abs_squared()
    curve_fall += flat_inverse * flat_inverse
  }

  undamped = (slope - curve * @kind.bend).reciprocal()
  size = @damping * undamped
  divisor_rise = slope * (curve - slope) + curve_fall * @kind.bend

  // If the terms of Halley's divisor nearly cancel, what's left of it is mostly rounding.
  bulk = slope.abs_squared() + (repeat_bulk + flat_bulk) * @kind.bend * @kind.bend
  cancellation = max(bulk * undamped.abs_squared(), 1.0)

  // The flat points are rounded too, so z's offset from one that's close by has few true digits.
  // `stretch` doesn't show this where their effects cancel, since their errors don't.
  crowding = max(z.abs_squared() * flat_bulk / F64(roots.degree), 1.0)
  size_fall = divisor_rise * undamped * size
  Step {
    // Rounding mustn't lift a real guess off the real line, to roots that it can never reach.
    size: if roots.is_real and @damping.im == 0.0 and z.im == 0.0 {
      Complex(size.re, 0.0)
    } else {
      size
    },
    stretch: (complex.one + size_fall).abs(),
    sway: size_fall.abs(),
    blur: (size.abs_squared() * cancellation * crowding).sqrt(),
  }
}

pub fn Method.next(self, roots: Roots, z: Complex) -> Complex { z - @step(roots, z).size }

// Newton's method divides by the slope, and Halley's multiplies by it.
fn Method.step_at_flat_point(self) -> Step {
  match @kind {
    :newton => Step {
      size: Complex(F64.infinity(), 0.0),
      stretch: F64.infinity(),
      sway: F64.infinity(),
      blur: 0.0,
    }
    :halley => Step { size: complex.zero, stretch: 1.0, sway: 0.0, blur: 0.0 }
  }
}

// On z^n, a step damped by a multiplies a guess by 1 - a/n for Newton, and by 1 - 2a/(n + 1) for
// Halley. This has the sign of that factor's size less 1, with the fractions multiplied out.
pub spec fn Method.growth(self, n: Int) -> Int {
  re = @exact_damping.numerator.re.value()
  im = @exact_damping.numerator.im.value()
  one = @exact_damping.denominator.value()
  match @kind {
    :newton => squared(n * one - re) + squared(im) - squared(n * one)
    :halley => squared((n + 1) * one - 2 * re) + squared(2 * im) - squared((n + 1) * one)
  }
}

spec fn squared(x: Int) -> Int { x * x }

// Whether the method pushes distant guesses farther out. Far from its roots, a polynomial of degree
// n looks like z^n.
pub fn Method.pushes_out(self, degree: Int) -> Bool {
  claim result == (@growth(degree) > 0)

  @pull(degree).sign() < 0
}

// Whether the method draws in the guesses beside a root. There, a polynomial looks like z^m, where
// m is the root's multiplicity.
pub fn Method.attracts(self, multiplicity: Int) -> Bool {
  claim result == (@growth(multiplicity) < 0)

  @pull(multiplicity).sign() > 0
}

// On z^n, a step damped by a multiplies a guess by 1 - 2a/d, for this d.
fn Method.divisor(self, n: Int) -> Int {
  match @kind {
    :newton => 2 * n
    :halley => n + 1
  }
}

// That factor's size is below 1 just if d Re a - |a|^2 is above 0. This returns that difference,
// times the square of a's denominator. It's exact, since rounding would tip a tie such as
// a = 0.8 + 1.6i, d = 4.
fn Method.pull(self, n: Int) -> Integer {
  Fraction { numerator, denominator } = @exact_damping
  numerator.re.mul(denominator).mul_int(@divisor(n)).sub(numerator.abs_squared())
}

// Returns a distance from the root within which every guess converges to it. It's 0 if the root
// doesn't attract this method, since a guess can pass very close to such a root and leave again.
//
// At a distance e from a root of multiplicity m, let u be e times the sum of 1 / distance over the
// other roots. While u <= 1/4, an undamped step covers a share of e that's within 2u of `share`. So
// a step multiplies e by at most rate + 2u |damping|, which is below 1 for u <= slack.
pub fn Method.safe_radius(self, roots: Roots, root: Int) -> F64 {
  claim if @growth(roots.distinct[root].multiplicity) >= 0 { result == 0.0 }

  multiplicity = roots.distinct[root].multiplicity
  if not @attracts(multiplicity) { return 0.0 }

  share = 2.0 / F64(@divisor(multiplicity))
  rate = complex.one.distance(@damping * share)

  // 1 - rate may be lost to rounding, but 1 - rate^2 is the pull times share^2.
  denominator = @exact_damping.denominator
  pull =
    @pull(multiplicity).divide_to_float(denominator.mul(denominator)) else panic("it's below d^2")
  slack = pull * share * share / (1.0 + rate) / (4.0 * @damping.abs())
  roots.gap(root) * slack / (F64(roots.degree - multiplicity) + slack)
}
