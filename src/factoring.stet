// Finds out exactly how often each root repeats, before any root is looked for.
import ./polynomial { Polynomial }

// Each root of `polynomial` is a simple one, and repeats `multiplicity` times in the whole.
pub data Factor { polynomial: Polynomial, multiplicity: Int }

// Splits a polynomial into monic factors that share no root, by Musser's algorithm.
pub fn square_free_factors(whole: Polynomial) -> List<Factor> {
  require not whole.is_zero()

  var factors = List<Factor>(), multiplicity = 1
  var repeats = gcd(whole, whole.derivative())
  var remaining = quotient(whole.monic(), repeats)
  while remaining.degree() > 0 {
    // `remaining` has one copy of each root that repeats at least `multiplicity` times, and
    // `repeats` has the copies beyond that many.
    repeating_more = gcd(remaining, repeats)
    factor = quotient(remaining, repeating_more)
    if factor.degree() > 0 { factors.push(Factor { polynomial: factor, multiplicity }) }

    repeats = quotient(repeats, repeating_more)
    remaining = repeating_more
    multiplicity += 1
  }

  factors
}

// Returns the derivative without the roots that it shares with the polynomial, given the latter's
// square-free factors. Its roots are the points where the graph is flat but not zero.
pub fn flat_part(whole: Polynomial, factors: [Factor]) -> Polynomial {
  var slope = whole.derivative()
  for factor in factors {
    for _ in 1..factor.multiplicity { slope = quotient(slope, factor.polynomial) }
  }

  slope
}

// The result is monic.
fn gcd(first: Polynomial, second: Polynomial) -> Polynomial {
  var larger = first.monic(), smaller = second.monic()
  while not smaller.is_zero() {
    (_, remainder) = larger.divide(smaller)
    larger = replace(edit smaller, remainder.monic())
  }

  larger
}

fn quotient(dividend: Polynomial, monic_divisor: Polynomial) -> Polynomial {
  (exact, remainder) = dividend.divide(monic_divisor)
  if not remainder.is_zero() { panic("the divisor isn't a factor") }

  exact
}
