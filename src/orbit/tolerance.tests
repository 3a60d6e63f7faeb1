import ../formula { parse, parse_fraction }
import ../method { Kind }
import ../textbook { Textbook }

fn Solver.outcome(self, start: Str) -> (Ending, Int) {
  orbit = @follow(parse_fraction(start).rounded())
  (orbit.ending, orbit.steps())
}

test "with a tolerance, a guess reaches its root at the first short step" {
  expect solver("z^2 - 2", tolerance: 0.01).outcome("1") == (:root(1), 3)
  expect solver("z^2 - 2", damping: "0.5", tolerance: 0.01).outcome("1") == (:root(1), 5)

  // It's within 1e-8 after four steps, but the fifth is still 1.6e-12 long.
  expect solver("z^2 - 2", tolerance: 1e-12).outcome("1") == (:root(1), 6)
}

test "the short step has to be among those that are allowed" {
  expect solver("z^2 - 2", max_steps: 5, tolerance: 1e-6).outcome("1") == (:root(1), 5)
  expect solver("z^2 - 2", max_steps: 4, tolerance: 1e-6).outcome("1")
    == (:undecided(:out_of_steps), 4)

  // This guess can't leave its root, but it swings around it for far longer than the limit.
  expect solver("z^2 - 1", damping: "1.9999999999", tolerance: 1e-12).outcome("1 + 1e-11")
    == (:undecided(:out_of_steps), 500)
}

test "a step of exactly the tolerance isn't short, however it's rounded" {
  (length, tolerance) = each(("1e-7", 1e-7), ("1e-12", 1e-12), ("13/1024", 13.0 / 1024.0))
  expect solver("z", tolerance: tolerance).outcome(length) == (:root(0), 2)
  expect solver("z", tolerance: tolerance).outcome("0.9999999999 * {length}") == (:root(0), 1)
  expect solver("z - 1", damping: "0.5", tolerance: 0.1).outcome("1.2") == (:root(0), 2)
  expect solver("z - 1", tolerance: 1e-6).outcome(each("1.000001", "0.999999")) == (:root(0), 2)
}

type Digit = Int where 1 <= it <= 9
type Scale = Int where -11 <= it <= 3

test "a step isn't short if T is its true length, but is if T is clearly longer" (
  place: Digit,
  factor: Digit,
  digit: Digit,
  scale: Scale,
  kind: Kind,
) {
  center = ["0", "1", "10", "-7.3", "1/3", "63.9", "1000.1", "-1e6", "3 - 0.7i"][place - 1]
  damping = ["1", "1", "0.5", "0.1", "0.9999", "0.999999", "1.5", "1.9", "1 + 0.6i"][factor - 1]

  // Unless it's a power, a polynomial's exact guesses grow too long to take many steps.
  (shape, steps) = each(("w", 30), ("w^2", 30), ("w^3", 30), ("w^2 - w", 3), ("w^3 - w", 2))
  text = shape.replace("w", "(z - ({center}))")
  start = "{center} + {each("", "-", "0.5 + ", "(0.6 + 0.8i) * ")}{digit}e{scale}"
  plain = solver(text, kind, damping)
  var z = parse(start), shortest = F64.infinity()
  for n in 1..=steps {
    step = textbook.exact_step(parse(text), kind, parse(damping), z) else return
    length = textbook.rounded(step).abs()
    size = textbook.rounded(z).abs()
    if length < 1.1e-14 * size { return }

    // Each step before this one is longer, so the guess has no reason to stop sooner.
    if length < shortest and Tolerance.of(length) is some(tie) {
      (ending, taken) = Solver(plain.roots, plain.method, 500, tie).outcome(start)
      if ending is :root(_) { expect taken > n }
    }

    if Tolerance.of(1.001 * length + 1e-14 * size) is some(longer) and scale <= 0 {
      (ending, taken) = Solver(plain.roots, plain.method, 500, longer).outcome(start)
      if ending is :root(_) { expect taken <= n }
    }

    shortest = min(shortest, length)
    z = z.minus(step)
  }
}

test "a step under half of the tolerance is short, whatever error it may have" {
  // The first step may leave an error of 1e-9, and the second is 1e-13 long.
  expect solver("z", damping: "1 + 1e-19i", tolerance: 1e-12).outcome("2^20") == (:root(0), 2)
}

test "a step that's under 1e-14 of its guess's size is always short" {
  // Step n is 2^-n of the root's size, and 2^-47 is the first that's under 1e-14.
  expect solver("z - 2^40", damping: "0.5", tolerance: 1e-12).outcome("2^41") == (:root(0), 47)

  // That goes for a step of exactly the tolerance too.
  expect solver("z - 1000", tolerance: 1e-12).outcome("1000 {each("+", "-")} 1e-12")
    == (:root(0), 1)
}

test "a guess that's right on a root takes a step of 0" {
  tested = solver("(z - 1)^{each(1, 3)} (z + 1)", each(Kind.all), each("1", "9"), 1, 1e-12)
  expect tested.follow(complex.one) == Orbit { path: [complex.one, complex.one], ending: :root(1) }

  // The square of this distance is too small to divide by.
  expect solver("z - 1", tolerance: 0.1).outcome("1 + 1e-158i") == (:root(0), 1)
}

test "short steps don't give a root to a guess that never converges" {
  (text, kind, damping, start) = each(
    ("z^2 + 0.0001", Kind.newton, "1", "0.3"),      // wanders along the real line
    ("z^3 - 2e-6z + 2e-9", Kind.newton, "1", "0"),  // is in a small cycle
    ("z^2 - 1", Kind.halley, "1", "0"),             // stands still
    ("z^2 - 1", Kind.halley, "1", "0.001i"),        // creeps off along a border
    ("z^2 - 1", Kind.newton, "2.5", "1.001"),       // is pushed away from a root
    ("z - 1", Kind.newton, "0.4 + 0.8i", "1.001"),  // turns around a root
    ("z^2 + 1", Kind.newton, "0.001", "2"),         // is damped, with no real root
  )
  z = parse_fraction(start).rounded()
  plain = solver(text, kind, damping).follow(z)
  expect plain.path.size > 1 and plain.ending is not :root(_)
  expect any k in 1..plain.path.size { plain.path[k].distance(plain.path[k - 1]) < 0.1 }
  expect solver(text, kind, damping, tolerance: 0.1).follow(z) == plain
}

test "a short step counts for the root that the guess goes on to, and not for the nearest" {
  // Halley's steps are short beside the flat point at 0.57735, which is nearest to the root at 1.
  expect solver("z^3 - z", :halley).ending("0.577") == :root(1)
  expect solver("z^3 - z", :halley, tolerance: 0.01).outcome("0.577") == (:root(1), 1)
}

test "a short step within the limit counts, though it takes more steps to tell where it leads" {
  expect solver("z^3 - z", :halley, max_steps: 1, tolerance: 0.01).outcome("0.577") == (:root(1), 1)
  expect solver("z^2 - 2", damping: "0.0001", tolerance: 0.01).outcome("30") == (:root(1), 1)

  // This one goes on into a cycle.
  expect solver("z^3 - 2e-6z + 2e-9", max_steps: 1, tolerance: 0.01).outcome("1e-4")
    == (:undecided(:out_of_steps), 1)
}

test "a guess gets 1,000 steps to find its root if another doesn't attract, or else --steps" {
  // Each step leaves 0.99 or 0.999 of the distance to the double root. The simple root repels.
  text = "(z - 1)^2 (z + 2)"
  expect solver(text, :newton, "3.98", 1, 0.1).outcome("1.01") == (:root(1), 1)
  expect solver(text, :newton, "3.998", 1, 0.1).outcome("1.01") == (:undecided(:out_of_steps), 1)
  expect solver(text, :newton, "3.998", 5000, 0.1).outcome("1.01") == (:root(1), 1)

  // Here every root attracts, and just as slowly.
  expect solver("(z - 1)^2 (z + 2)^2", :newton, "3.998", 1, 0.1).outcome("1.01") == (:root(1), 1)
}

type Places = Int where 1 <= it <= 12
type Limit = Int where 1 <= it <= 60

fn ten_to_minus(places: Places) -> Tolerance { 1.0 / F64(Int(10).pow(places)) }

// The last two have a trap with short steps, and roots that are closer than a loose tolerance.
const class_polynomials: List<Text> =
  textbook.polynomials + ["z^2 + 0.0001", "z^3 - 2e-6z + 2e-9", "z^3 - 1e-8z"]

test "a guess that converges stops where a student's program does, and no other gets a root" {
  text = each(class_polynomials)
  patient = solver(text, each(Kind.all), each(textbook.dampings + ["0.05"]), max_steps: 100_000)
  tolerance = ten_to_minus(each(1, 2, 4))
  limit = each(2, 9, 200)
  tested = Solver(patient.roots, patient.method, limit, tolerance)
  plain = Solver(patient.roots, patient.method, limit)
  book = Textbook(parse(text))
  for k in 1..=30 {
    start = complex.polar(F64(0.8).powi(k) * 4.0, if k % 3 == 0 { 0.0 } else { F64(k) })
    orbit = tested.follow(start)
    :root(root) = patient.follow(start).ending else {
      expect orbit == plain.follow(start)
      continue
    }

    at = patient.roots.distinct[root].at
    var z = copy start, steps = 0, is_done = false
    while not is_done and steps < limit {
      // The textbook would divide 0 by 0 for a guess that has landed on a repeated root.
      next = if z.distance(at) < 1e-14 { z } else { book.next(patient.method, z) }
      is_done = next.distance(replace(edit z, next)) < tolerance
      steps += 1
    }

    expect orbit.ending == if is_done { :root(root) } else { :undecided(:out_of_steps) }
    expect orbit.steps() == steps

    // Rounding takes the textbook's path apart from the program's, whose own steps it has to be.
    for n in 0..steps {
      guess = orbit.path[n]
      expect orbit.path[n + 1] == if guess == at { guess } else { plain.next(guess) }
    }
  }
}

test "a looser tolerance gives a guess the same root, in no more steps" (
  first: Places,
  second: Places,
  limit: Limit,
  kind: Kind,
  size: Digits,
  angle: u8,
) {
  text = each(class_polynomials)
  tight = solver(text, kind, each("1", "0.5", "2.5"), limit, ten_to_minus(max(first, second)))
  loose = Solver(tight.roots, tight.method, limit, ten_to_minus(min(first, second)))
  start = complex.polar(F64(0.5).powi(size) * 8.0, F64(angle))
  slow = tight.follow(start)
  quick = loose.follow(start)
  if slow.ending is :root(_) {
    expect quick.ending == slow.ending and quick.steps() <= slow.steps()
  }
}
