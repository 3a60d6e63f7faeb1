// The methods as a textbook gives them, on the expanded polynomial, to check the program against.
import ./complex { Complex }
import ./method { Kind, Method }
import ./polynomial { Polynomial }

pub const polynomials: List<Text> = [
  "z^3 - 1",
  "z^3 - 2z + 2",
  "(z - 1)^3 (z^2 + 2)",
  "z^6 + (1 + i) z^2 - 0.3i",
  "(z - i)^2",
]

pub const dampings: List<Text> = ["1", "0.5", "1.5", "1 + 0.4i"]

// Lists p, p' and p'' by their coefficients, starting with the constant term.
pub type Textbook { derivatives: List<List<Complex>> }

pub fn Textbook.new(polynomial: Polynomial) -> Textbook {
  exact = [polynomial, polynomial.derivative(), polynomial.derivative().derivative()]
  Textbook { derivatives: exact.map(each => coefficients(each)) }
}

fn coefficients(polynomial: Polynomial) -> List<Complex> {
  polynomial.numerators.map(
    n => n.divide_to_complex(polynomial.denominator) else panic("too large")
  )
}

pub fn Textbook.value(self, z: Complex, derivative: Int = 0) -> Complex {
  var sum = complex.zero
  for coefficient in reverse @derivatives[derivative] { sum = sum * z + coefficient }
  sum
}

pub fn Textbook.next(self, method: Method, z: Complex) -> Complex {
  (p, p1, p2) = (@value(z), @value(z, 1), @value(z, 2))
  match method.kind {
    :newton => z - method.damping * (p / p1)
    :halley => z - method.damping * ((p * p1 * 2.0) / (p1 * p1 * 2.0 - p * p2))
  }
}

// Takes the step from `start` with no rounding but the last. It's none if it divides by zero.
pub fn exact_next(p: Polynomial, kind: Kind, damping: Polynomial, start: Polynomial) -> Complex? {
  rounded(start.minus(try exact_step(p, kind, damping, start)))
}

pub fn rounded(constant: Polynomial) -> Complex { coefficients(constant).first() else complex.zero }

// The next guess is this much less than `start`.
pub fn exact_step(
  p: Polynomial,
  kind: Kind,
  damping: Polynomial,
  start: Polynomial,
) -> Polynomial? {
  value = exact_value(p, start)
  slope = exact_value(p.derivative(), start)
  curve = exact_value(p.derivative().derivative(), start)
  twice_slope = slope.plus(slope)
  (dividend, divisor) = match kind {
    :newton => (value, slope)
    :halley => (value.times(twice_slope), slope.times(twice_slope).minus(value.times(curve)))
  }

  if divisor.is_zero() { return none }

  damping.times(dividend).times(divisor.leading_reciprocal())
}

fn exact_value(p: Polynomial, z: Polynomial) -> Polynomial {
  var sum = polynomial.of([])
  for numerator in reverse p.numerators {
    sum = sum.times(z).plus(polynomial.constant(numerator, p.denominator))
  }

  sum
}
