import ./formula { parse, parse_fraction }
import ./method { Kind, method_of }
import ./roots { roots_of }
import ./textbook { Textbook }

fn solver(
  text: Str,
  kind: Kind = :newton,
  damping: Str = "1",
  max_steps: StepLimit = 500,
  tolerance: Tolerance? = none,
) -> Solver {
  Solver(roots_of(text), method_of(kind, damping), max_steps, tolerance)
}

fn Solver.ending(self, start: Str) -> Ending { @follow(parse_fraction(start).rounded()).ending }

test "Newton finds the square root of 2 as in the textbook" {
  orbit = solver("z^2 - 2").follow(complex.one)
  expect orbit.path.map(z => z.format(6)) == ["1", "1.5", "1.41667", "1.41422", "1.41421"]
  expect orbit.ending == :root(1)
}

test "a nearby guess needn't find the nearest root" {
  expect solver("z^3 - z").ending("0.5") == :root(0)
  expect solver("z^3 - z", :halley).ending("0.55") == :root(1)
}

test "a start on a root takes no steps" {
  orbit = solver("z^2 - 1", each(Kind.all), each("1", "3")).follow(complex.one)
  expect orbit.ending == :root(1)
  expect orbit.steps() == 0
}

type Small = Int where 1 <= it <= 64

test "a root that doesn't attract gets a guess just if it's exactly on it" (n: Small, d: Small) {
  repeats = each(1, 2)
  tested = solver("(z - {n}i/{d})^{repeats} (z + 1)", each(Kind.all), each("4", "5 + i"))
  is_float = 64 * n % d == 0
  expect (tested.ending("{n}i/{d}") == :root(1)) == is_float
}

test "a repeated root is reached, and so is one of two close roots" {
  expect solver("(z - 1)^12 (z + 1)", each(Kind.all)).ending("2 + i") == :root(1)
  expect solver("(z - 1)(z - 1.000000001)", damping: "0.5").ending("2") == :root(1)
}

test "a distant second root doesn't loosen what counts as arriving" {
  orbit = solver("(z - 1)(z - 1e12)").follow(Complex(5.0, 0.0))
  expect orbit.path.map(z => z.format(8)) == ["5", "1"]
}

test "the step limit is exact" {
  expect solver("z^2 - 2", max_steps: 4).ending("1") == :root(1)
  orbit = solver("z^2 - 2", max_steps: 3).follow(complex.one)
  expect orbit.ending == :undecided(:out_of_steps)
  expect orbit.steps() == 3
}

test "a guess runs away if it divides by zero or keeps overshooting, but not if it comes back" {
  expect solver("z^2 + 1").ending("1") == :undecided(:ran_away)
  expect solver("z^3 - 1", damping: each("6.5", "100")).ending("2 + i") == :undecided(:ran_away)
  expect solver("z^3 - 1").ending("1e-6") == :root(2)
}

test "passing very close to a root that repels isn't converging" {
  overshooting = solver("z^2 - 1", damping: each("2", "2.01", "2.5", "1 + 1.1i"))
  expect overshooting.ending(each("1 + 1e-9", "1 + 1e-13i", "0.3 + i")) is not :root(_)
}

// Each of these lines is a mirror of the roots, and has none on it. The true path can't leave it.
test "rounding doesn't tip a guess off the border between two basins" {
  (text, origin, direction) = each(
    ("z^2 + 1", "0", "1"),
    ("z^4 + z + 1", "0", "1"),
    ("z^4 - 1", "0", "1 + i"),
    ("(z^2 - 2)(z^2 - 3)", "0", "i"),
    ("(z - 1)(z - 2i)", "0.5 + i", "2 + i"),
  )
  mirrored = solver(text, each(Kind.all), each("1", "0.5"), max_steps: 5000)
  for k in -40..40 {
    expect mirrored.ending("{origin} + ({direction}) * ({k}/16)") is not :root(_)
  }
}

test "a guess that's said to reach a root reaches it under the textbook's method" {
  text = each(textbook.polynomials)
  tested = solver(text, each(Kind.all), each(textbook.dampings))
  book = Textbook(parse(text))
  var arrivals = 0
  for k in 1..=100 {
    var z = complex.polar(F64(k) / 40.0, F64(k))
    orbit = tested.follow(z)
    :root(root) = orbit.ending else continue
    arrivals += 1

    // The textbook's arithmetic is only noise within about 1e-5 of a triple root.
    at = tested.roots.distinct[root].at
    for _ in 0..orbit.steps() + 200 {
      if z.distance(at) > 1e-3 { z = book.next(tested.method, z) }
    }

    expect z.distance(at) <= 1e-3
  }

  expect arrivals >= 90
}

test "a guess that's lost to rounding while it's far out hasn't run away" {
  // Far from the roots, this damping still shrinks a guess at every step.
  chaotic = solver("z^12 - 1", damping: "2.2", max_steps: 5000)
  for k in 1..=300 {
    expect chaotic.follow(complex.polar(0.5 + F64(k) / 300.0, F64(k))).ending
      != :undecided(:ran_away)
  }
}

const flinging_polynomials: List<Text> =
  textbook.polynomials + ["z^2 - 1", "z^12 - 1", "(z - 1)^3 (z + 1)"]

// Starts close to where the slope is zero, from which a step goes far.
fn starts_to_fling(found: Roots) -> List<Complex> {
  center = found.flat_points.first() else complex.zero
  List.filled_by(24, k => center + complex.polar(F64(0.6).powi(k), F64(k)))
}

test "fewer steps never make a runaway of a guess that settles, if far ones are drawn back" {
  // Each of these draws distant guesses back, at any degree from 2.
  factor = each("1", "0.5", "0.2", "1.5", "1.9", "2.5", "1 + 0.4i", "0.5 - 0.6i")
  patient = solver(each(flinging_polynomials), each(Kind.all), factor, max_steps: 5000)
  hasty = [1, 2, 3, 10, 50, 500].map(limit => Solver(patient.roots, patient.method, limit))
  for start in starts_to_fling(patient.roots) {
    if patient.follow(start).ending is :undecided(_) { continue }

    for stopped in hasty { expect stopped.follow(start).ending != :undecided(:ran_away) }
  }
}

test "a stopped guess has run away just if it's far out, and the textbook pushes far ones out" {
  text = each(flinging_polynomials)
  factor = each("1", "0.5", "3.5", "4.5", "7.5", "30", "1 + 2i", "0.1 - 3i")
  max_steps = each(1..=20)
  tested = solver(text, each(Kind.all), factor, max_steps)

  // Much farther out, the textbook's own arithmetic overflows at degree 12.
  distant = Complex(1e5, 0.0)
  is_pushed = Textbook(parse(text)).next(tested.method, distant).abs() > 1.001 * distant.abs()

  first_root = tested.roots.distinct[0].at
  for start in starts_to_fling(tested.roots) {
    orbit = tested.follow(start)
    :undecided(doubt) = orbit.ending else continue
    if doubt is :rounding or orbit.steps() < max_steps { continue }

    nearby = tested.roots.distinct.map(root => root.at) + [start]
    distance = first_root.distance(orbit.path[max_steps])
    is_far = distance > 1000.0 * tested.roots.gap(0)
      and nearby.all(z => distance > 1000.0 * first_root.distance(z))
    expect (doubt is :ran_away) == (is_far and is_pushed)
  }
}

test "where Halley's method divides by zero, rounding doesn't make up a step" {
  // At 0 each of these has 2p'^2 = p p'', and that difference is flat there too.
  text = each(
    "z^3 + z^2 + z + 1",
    "z^5 + z^4 + z^3 + z^2 + z + 1",
    "z^3 + 3z^2 + 9z + 27",
    "z^3 - (1 + i) z^2 + 2i z + 2 - 2i",
  )
  expect solver(text, :halley, each("1", "0.5", "4")).ending("0")
    is :undecided(:rounding | :ran_away)
}

test "a step that's mostly rounding doesn't choose a root" {
  // The true steps are to 1e20 and -1e20, but the terms of p''/p' that cancel are far larger than
  // p'/p.
  expect solver(each("z^20 + 1e-20 z - 1", "z^20 - 1e-20 z - 1"), :halley).ending("0")
    == :undecided(:rounding)
}

test "rounding in the flat points doesn't tip a guess off a border" {
  // Each start is on a mirror of the roots that has none on it, amid three flat points.
  (text, start) = each(
    ("(z - i)^4 + 1e-9 (z - i) + 1", "i"),
    ("((z - 1)/(2 + i))^4 + 1e-12 (z - 1)/(2 + i) + 1", "1"),
  )
  expect solver(text, :halley).ending(start) == :undecided(:rounding)
}

type Power = Int where 2 <= it <= 6
type Digits = Int where 0 <= it <= 15
type Pick = Int where 0 <= it < 3

test "a step's true error is within its estimate" (
  power: Power,
  repeats: Pick,
  place: Pick,
  tilt: Digits,
  offset: Digits?,
  is_damped: Bool,
) {
  // The flat points are in a cluster around the center, and the start is in it or beside it.
  center = ["0", "i", "3 - 0.7i"][place]
  text = "((z - ({center}))^{power} + 1e-{tilt} (z - ({center})) + 1)^{repeats + 1}"
  start = if offset is some(digits) { "{center} + 1e-{digits} (2 + i)" } else { "{center}" }
  damping = if is_damped { "2.5 + i" } else { "1" }
  tested = solver(text, each(Kind.all), damping)
  orbit = tested.follow(parse_fraction(start).rounded())
  if orbit.steps() == 0 { return }

  truth =
    textbook.exact_next(parse(text), tested.method.kind, parse(damping), parse(start)) else return

  // An estimate that's as long as the step says that none of it is known, so the guess is lost.
  var error = orbit.path[1].distance(truth)
  if orbit.ending is :undecided(:rounding) {
    error = min(error, orbit.path[1].distance(orbit.path[0]))
  }

  z = orbit.path[0]
  distance = z.distance(tested.roots.distinct[tested.roots.nearest(z)].at)
  step = tested.method.step(tested.roots, z)
  expect error <= rounding.cautious_error_after(step, z, distance, tested.roots.degree, 0.0)
}

test "a real guess stays real, and never reaches a root that isn't, however near the line it is" (
  depth: Digits,
  offset: Digits,
  repeats: Pick,
  kind: Kind,
) {
  // The roots 1 ± 1e-10i are about as close as roots are allowed to be.
  text = "((x - 1)^2 + 1e-{5 + depth})^{repeats + 1} (x + 2)"
  tested = solver(text, kind, each("1", "0.5", "2", "3.5"))
  orbit = tested.follow(parse_fraction(each("1", "1 + 1e-{offset}", "-{offset}")).rounded())
  expect orbit.path.all(z => z.im == 0.0)
  expect orbit.ending is not :root(1 | 2)
}
