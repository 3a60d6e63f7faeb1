// A real polynomial's graph over the view, and the vertical scale that all the panels share.
import ./complex { Complex }
import ./digits
import ./polynomial { Polynomial }
import ./roots { Roots }
import ./study { Request }

// A value may have thousands of digits, which no float holds, so its size is kept as a logarithm.
// For 0 that's minus infinity.
data Value { sign: F64, log10: F64 }

// Values are worked out from the roots, as the steps are, so the two agree at any zoom.
data Factored { lead: F64, roots: Roots }

// `across` is a share of the view's width.
pub data Point { across: F64, height: F64 }

// Heights are in units of 10^power. The scale runs from `bottom` to `top`.
pub type Graph {
  pub readonly power: Int,
  pub readonly bottom: F64,
  pub readonly top: F64,
  pub readonly curve: List<Point>,  // from left to right
  factored: Factored,
}

const intervals = 960

// The scale reaches this many times as far as the tallest bend, or as the median without one.
const headroom = 2.0

// It reaches up to this many times farther again to take in the start of a trace.
const trace_headroom = 4.0

// Bends only set the scale if that leaves this many of the even samples in sight.
const min_in_sight = intervals / 40

// This share of the scale is added at each end, which leaves room for labels beside the axis.
const margin = 0.08

pub fn Graph.new(request: Request) -> Graph {
  factored = Factored { lead: leading_coefficient(request.polynomial), roots: request.roots }
  center = request.view.center.re
  radius = request.view.radius

  // These are all offsets from the center. The curve goes through every root and bend, since a
  // narrow one could hide between two even samples.
  evens = List.filled_by(intervals + 1, k => radius * (2.0 * F64(k) / F64(intervals) - 1.0))
  bends = offsets_in_view(request.roots.flat_points, center, radius)
  crossings = offsets_in_view(request.roots.distinct.map(root => root.at), center, radius)

  reach = choose_reach(
    evens.map(offset => factored.value(center, offset).log10),
    bends.map(offset => factored.value(center, offset).log10),
    offsets_in_view(request.starts, center, radius).map(x => factored.value(center, x).log10),
  )
  power = reach.floor().to_int() else panic("a polynomial is only 0 at its roots")
  curve = (evens + bends + crossings).sorted_by(offset => offset).map(offset => {
    Point {
      across: 0.5 + offset / (2.0 * radius),
      height: factored.value(center, offset).over(power),
    }
  })

  limit = Value { sign: 1.0, log10: reach }.over(power)
  var low = 0.0, high = 0.0
  for point in curve {
    low = min(low, max(point.height, -limit))
    high = max(high, min(point.height, limit))
  }

  room = margin * (high - low)
  Graph { power, bottom: low - room, top: high + room, curve, factored }
}

fn leading_coefficient(polynomial: Polynomial) -> F64 {
  numerator = polynomial.numerators[polynomial.degree()].re
  numerator.divide_to_float(polynomial.denominator) else panic("it has at most 300 digits")
}

// A point that's very near the real line shapes the curve as if it were on it.
fn offsets_in_view(points: [Complex], center: F64, radius: F64) -> List<F64> {
  points
    .filter(z => (z.re - center).abs() <= radius and z.im.abs() < radius / F64(intervals))
    .map(z => z.re - center)
}

// Returns how far from 0 the scale may reach. It and the arguments are logarithms of values' sizes.
fn choose_reach(evens: [F64], bends: [F64], starts: [F64]) -> F64 {
  sizes = evens.sorted_by(size => size)
  reach = if bends.max() is some(tallest) and tallest + headroom.log10() >= sizes[min_in_sight] {
    tallest + headroom.log10()
  } else {
    sizes[intervals / 2] + headroom.log10()
  }

  starts.filter(size => reach < size <= reach + trace_headroom.log10()).max() else reach
}

// Takes x in two parts, since a narrow view has few floats in it.
fn Factored.value(self, base: F64, offset: F64) -> Value {
  var value = Value { sign: @lead.sign(), log10: @lead.abs().log10() }
  for root in @roots.distinct {
    past = (base - root.at.re) + offset
    value.log10 += F64(root.multiplicity) * past.hypot(root.at.im).log10()

    // The other roots come in conjugate pairs, whose product is positive.
    if root.is_real() and past < 0.0 and root.multiplicity % 2 == 1 { value.sign = -value.sign }
  }

  value
}

fn Value.over(self, power: Int) -> F64 { @sign * F64(10).pow(@log10 - F64(power)) }

// Returns the curve's height at x. Like those in `curve`, it's infinite if a float can't hold it.
pub fn Graph.height(self, x: F64) -> F64 { @factored.value(x, 0.0).over(@power) }

// Writes the value that a height stands for.
pub fn Graph.label(self, height: F64) -> Text {
  if height == 0.0 { return "0" }
  if @power.abs() < 300 { return digits.real(height * F64(10).powi(@power)) }

  shift = complex.decimal_exponent(height)
  mantissa = digits.real(height / F64(10).powi(shift))
  "{mantissa}e{if @power > 0 { "+" } else { "" }}{@power + shift}"
}
