// A polynomial's roots. They're found and numbered once, and every method works from that list.
import ./aberth
import ./complex { Complex }
import ./factoring { Factor }
import ./polynomial { Polynomial }
import ./view { Domain }

// Unless it's exact, `at` is a rounding of the true point.
pub data Zero { at: Complex, is_exact: Bool, multiplicity: Int }

pub type Roots {
  // Each root appears once, from left to right and then from bottom to top.
  pub readonly distinct: List<Zero>,
  // The other points where the derivative is zero, with repeats. They're one fewer than `distinct`.
  pub readonly flat_points: List<Complex>,
  pub readonly degree: Int,
  pub readonly is_real: Bool,
}

pub table Refusal | message: Str {
  constant        | "a constant has no roots to find"
  too_close       | "two different roots are too close together to tell apart in floating point"
  out_of_range    | "a root of it or of its derivative is too large or too small for floating point"
  unsettled       | "the search for its roots didn't settle"
}

// As a share of the roots' size. It leaves some 100,000 floats between any two roots.
const min_gap = 1e-10

// This is exact for a real polynomial. If a root isn't real, its conjugate is a root too, and
// `find` has made sure that the two are over `min_gap` apart.
pub fn Zero.is_real(self) -> Bool { @at.im.abs() <= min_gap / 4.0 * @at.abs() }

pub fn find(whole: Polynomial) -> Roots {
  if whole.degree() < 1 { fail Refusal.constant }

  factors = factoring.square_free_factors(whole)
  flat_zeros = zeros_of(factoring.square_free_factors(factoring.flat_part(whole, factors)))
  roots = Roots {
    distinct: zeros_of(factors),
    flat_points: flat_zeros.flat_map(zero => List.filled(zero.multiplicity, zero.at)),
    degree: whole.degree(),
    is_real: whole.monic().is_real(),
  }

  // This also shows that no two guesses settled on the same root, and so that none was missed.
  for k, root in roots.distinct {
    if roots.gap(k) <= min_gap * root.at.abs() { fail Refusal.too_close }
  }

  roots
}

fn zeros_of(factors: [Factor]) -> List<Zero> {
  var zeros = List<Zero>()
  for factor in factors {
    points = aberth.solve(factor.polynomial) catch failure {
      match failure {
        :out_of_range => fail Refusal.out_of_range
        :unsettled => fail Refusal.unsettled
      }
    }

    for at in points {
      is_exact = aberth.is_exact_root(factor.polynomial, at)
      zeros.push(Zero { at, is_exact, multiplicity: factor.multiplicity })
    }
  }

  put_in_order(edit zeros)
  zeros
}

// Being in one column isn't transitive, so it can't be a sort's key. Each zero sinks in its column
// afterward.
fn put_in_order(edit zeros: [Zero]) {
  zeros.sort_by(zero => zero.at.re)
  for next in 1..zeros.size {
    for k in reverse 0..next {
      if not is_straight_below(zeros[k + 1].at, zeros[k].at) { break }
      zeros.swap(k, k + 1)
    }
  }
}

// A zero's real part is rounded at the last digit of its larger part, so equal ones may differ.
fn is_straight_below(z: Complex, other: Complex) -> Bool {
  z.im < other.im and (z.re - other.re).abs() <= F64.epsilon() * (z.abs() + other.abs())
}

// Returns the distance from a root to the next nearest. A lone root gets one that suits its size.
pub fn Roots.gap(self, root: Int) -> F64 {
  at = @distinct[root].at
  if @distinct.size == 1 { return max(at.abs(), 1.0) }

  var gap = F64.infinity()
  for k, other in @distinct {
    if k != root { gap = min(gap, at.distance(other.at)) }
  }

  gap
}

// Returns the index of the root that's nearest to z.
pub fn Roots.nearest(self, z: Complex) -> Int {
  @distinct.find_min_by(root => (z - root.at).abs_squared()) else panic("there's always a root")
}

fn Roots.nearest_real(self, z: Complex) -> Int? {
  real = List.filled_by(@distinct.size, k => k).filter(k => @distinct[k].is_real())
  real.min_by(k => (z - @distinct[k].at).abs_squared())
}

// Returns the domain's root that's nearest to z, if it's nearer than `root` by more than rounding.
pub fn Roots.nearer_than(self, root: Int, z: Complex, domain: Domain) -> Int? {
  claim if domain is :real_line and result is some(k) { @distinct[k].is_real() }

  nearest = match domain {
    :plane => @nearest(z)
    :real_line => try @nearest_real(z)
  }

  is_nearer = z.distance(@distinct[nearest].at) < (1.0 - 1e-12) * z.distance(@distinct[root].at)
  if is_nearer { nearest } else { none }
}
