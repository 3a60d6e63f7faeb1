// Polynomials with exact complex fractions for coefficients. Rounding would split a repeated root
// into several close ones, so nothing here rounds.
import big { Integer }
import ./gaussian { Gaussian }

// numerators[k] / denominator is the coefficient of z^k. The fraction is in its lowest terms, the
// denominator is positive and the last numerator isn't zero, so `==` compares values.
pub type Polynomial { pub readonly numerators: List<Gaussian>, pub readonly denominator: Integer }

pub fn Polynomial.new(take numerators: List<Gaussian>, denominator: Integer) -> Polynomial {
  require denominator.sign() > 0

  while numerators.last() is some(last) and last.is_zero() { _ = numerators.pop() }

  var common = copy denominator.magnitude
  for numerator in numerators {
    common = common.gcd(numerator.re.magnitude).gcd(numerator.im.magnitude)
  }

  divisor = common.to_integer()
  Polynomial {
    numerators: numerators.map(numerator => numerator.divide_exactly(divisor)),
    denominator: gaussian.divide_exactly(denominator, divisor),
  }
}

// Takes whole coefficients, starting with the constant term.
pub fn of(coefficients: [Int]) -> Polynomial {
  Polynomial(coefficients.map(n => gaussian.of(n, 0)), Integer.from_int(1))
}

pub fn constant(numerator: Gaussian, denominator: Integer = Integer.from_int(1)) -> Polynomial {
  Polynomial([numerator], denominator)
}

pub fn Polynomial.is_zero(self) -> Bool { @numerators.is_empty() }

// The zero polynomial has degree -1.
pub fn Polynomial.degree(self) -> Int { @numerators.size - 1 }

pub fn Polynomial.is_real(self) -> Bool { @numerators.all(numerator => numerator.im.is_zero()) }

pub fn Polynomial.negated(self) -> Polynomial { @times(of([-1])) }

pub fn Polynomial.plus(self, other: Polynomial) -> Polynomial {
  var sums = List.filled(max(@numerators.size, other.numerators.size), gaussian.of(0, 0))
  for k, numerator in @numerators { sums[k] = numerator.scaled(other.denominator) }
  for k, numerator in other.numerators { sums[k] = sums[k].plus(numerator.scaled(@denominator)) }

  Polynomial(sums, @denominator.mul(other.denominator))
}

pub fn Polynomial.minus(self, other: Polynomial) -> Polynomial { @plus(other.negated()) }

pub fn Polynomial.times(self, other: Polynomial) -> Polynomial {
  var products = List.filled(@numerators.size + other.numerators.size, gaussian.of(0, 0))
  for j, left in @numerators {
    for k, right in other.numerators { products[j + k] = products[j + k].plus(left.times(right)) }
  }

  Polynomial(products, @denominator.mul(other.denominator))
}

// Returns the constant that's one over the leading coefficient.
pub fn Polynomial.leading_reciprocal(self) -> Polynomial {
  lead = @numerators.last() else panic("zero has no leading coefficient")
  constant(lead.conjugate().scaled(@denominator), lead.abs_squared())
}

pub fn Polynomial.derivative(self) -> Polynomial {
  var numerators = List<Gaussian>()
  for k in 1..@numerators.size { numerators.push(@numerators[k].scaled(Integer.from_int(k))) }

  Polynomial(numerators, @denominator)
}

// Returns the multiple of this polynomial whose leading coefficient is 1. Zero stays zero.
pub fn Polynomial.monic(self) -> Polynomial {
  lead = @numerators.last() else return self
  if lead.im.is_zero() {
    sign = Integer.from_int(lead.re.sign())
    return Polynomial(@numerators.map(numerator => numerator.scaled(sign)), lead.re.abs())
  }

  Polynomial(@numerators.map(numerator => numerator.times(lead.conjugate())), lead.abs_squared())
}

// Returns the quotient and the remainder.
pub fn Polynomial.divide(self, monic_divisor: Polynomial) -> (Polynomial, Polynomial) {
  require monic_divisor.numerators.last() == gaussian.of(1, 0).scaled(monic_divisor.denominator)

  // Scaling up first keeps each step whole, and reducing fractions is the slow part.
  lead = monic_divisor.denominator
  degree = monic_divisor.degree()
  steps = max(@degree() - degree + 1, 0)
  scale = lead.pow(steps)
  var rest = @numerators.map(numerator => numerator.scaled(scale))
  var quotient = List.filled(steps, gaussian.of(0, 0))
  for shift in reverse 0..steps {
    quotient[shift] = rest[shift + degree]
    multiple = quotient[shift].divide_exactly(lead.neg())
    for k, numerator in monic_divisor.numerators {
      rest[shift + k] = rest[shift + k].plus(numerator.times(multiple))
    }
  }

  denominator = @denominator.mul(scale)
  (Polynomial(quotient, denominator), Polynomial(rest, denominator))
}
