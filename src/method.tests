import ./formula { parse, parse_fraction }
import ./roots { roots_of }
import ./textbook { Textbook }

pub fn method_of(kind: Kind, damping: Str = "1") -> Method { Method(kind, parse_fraction(damping)) }

expect method_of(:halley).title() == "Halley"
expect method_of(:newton, "0.5").title() == "Newton, damped by 0.5"

test "a step, its stretch and its sway are the textbook's" {
  text = each(textbook.polynomials)
  method = method_of(each(Kind.all), each(textbook.dampings))
  book = Textbook(parse(text))
  found = roots_of(text)
  for k in 1..40 {
    z = complex.polar(F64(k) / 13.0, F64(k))
    step = method.step(found, z)
    expect (z - step.size).distance(book.next(method, z)) < 1e-10 * step.size.abs()

    nudge = Complex(1e-6, 0.0)
    stretch = book.next(method, z + nudge).distance(book.next(method, z - nudge)) / 2e-6
    expect step.stretch.is_near(stretch, 1e-5 * (1.0 + stretch))

    sway =
      (book.next(method, z + nudge) - nudge).distance(book.next(method, z - nudge) + nudge) / 2e-6
    expect step.sway.is_near(sway, 1e-5 * (1.0 + sway))
  }
}

test "a step is accurate beside a repeated root, and where the graph is nearly flat" {
  newton = method_of(:newton)
  offset = F64(2).powi(-40)
  beside = newton.step(roots_of("(z - 1)^9 (z + 1)"), Complex(1.0 + offset, 0.0))
  expect beside.size.re.is_near(offset / 9.0, 1e-24)
  expect newton.step(roots_of("z^20 - 1"), Complex(0.1, 0.0)).size.re.is_near(-5e17, 1e5)
}

test "where the slope is zero, Newton divides by zero and Halley stands still" {
  expect not method_of(:newton).step(roots_of("z^2 - 1"), complex.zero).size.is_finite()
  expect method_of(:halley).step(roots_of("z^2 - 1"), complex.zero).size == complex.zero
}

test "every step within the safe radius comes closer to the root" {
  found = roots_of(each(textbook.polynomials + ["(z - 1)^2 (z - 1.01)^30", "z^40 - 1"]))
  damping = each(textbook.dampings + ["0.01", "1.99", "0.1 + 0.4i", "3.5"])
  method = method_of(each(Kind.all), damping)
  for k, root in found.distinct {
    radius = method.safe_radius(found, k)
    if radius == 0.0 { continue }

    for angle in 0..24 {
      z = root.at + complex.polar(radius, F64(angle))
      expect (z - method.step(found, z).size).distance(root.at) < z.distance(root.at)
    }
  }
}

test "a root that repels has no safe radius" {
  found = roots_of("z (z - 1)^2")
  overshooting = method_of(:newton, "2.5")
  expect overshooting.safe_radius(found, 0) == 0.0
  expect overshooting.safe_radius(found, 1) > 0.0
}

test "keeping distant guesses at their distance isn't pushing them out, but a hair more is" {
  // Each of these is exactly 1 in size.
  turn = each("-1", "i", "0.6 + 0.8i", "-0.6 - 0.8i", "0.96 - 0.28i", "(5 + 12i)/13")
  for n in 1..=64 {
    for (kind, scale) in [(Kind.newton, "{n}"), (Kind.halley, "({n} + 1)/2")] {
      // With this damping, a step multiplies a distant guess by `turn` times the size.
      sizes = ["0.5", "1 - 1e-40", "1", "1 + 1e-40", "1.0001"]
      expect sizes.map(size => method_of(kind, "{scale} (1 - ({turn})({size}))").pushes_out(n))
        == [false, false, false, true, true]
    }
  }
}

test "the smallest and largest factors can push guesses out or not" {
  kind = each(Kind.all)
  expect not method_of(kind, each("1e-100", "1e-100 + 1e-60i")).pushes_out(3)
  expect method_of(kind, each("1e100", "1e-100 + 1e-40i")).pushes_out(3)
}

test "a root that a method only circles has no safe radius, but one that's a hair inside does" {
  turn = each("-1", "i", "0.6 + 0.8i", "-0.6 - 0.8i", "0.96 - 0.28i", "(5 + 12i)/13")
  for m in 1..64 {
    found = roots_of("z^{m} (z - 1)")
    for (kind, scale) in [(Kind.newton, "{m}"), (Kind.halley, "({m} + 1)/2")] {
      // With this damping, a step multiplies a guess beside 0 by `turn` times the size.
      methods = ["0.5", "1 - 1e-40", "1", "1 + 1e-40"].map(
        size => method_of(kind, "{scale} (1 - ({turn})({size}))")
      )
      expect methods.map(method => method.safe_radius(found, 0) > 0.0) == [true, true, false, false]
    }
  }
}

test "the safe radius is the one that its argument gives" {
  // A step halves the distance, so the slack is 1/4. Two other roots are 3 away.
  expect method_of(:newton, "0.5").safe_radius(roots_of("z (z - 3)^2"), 0).is_near(1.0 / 3.0, 1e-15)

  // At the double root a step leaves 2/3 of the distance, so the slack is 1/6.
  expect method_of(:halley, "0.5").safe_radius(roots_of("z (z - 3)^2"), 1).is_near(3.0 / 7.0, 1e-15)
}

test "a step's blur counts each term of Halley's divisor, and the flat points' rounding" {
  // At i, p'/p is -9i. The terms of p''/p' are 8/(i - 1), 8/(i + 1) and -i, so the divisor
  // is -4.5i.
  cancelled = method_of(:halley).step(roots_of("(z^2 - 1)^9"), Complex(0.0, 1.0))
  expect cancelled.blur.is_near((81.0 + 65.0 / 4.0).sqrt() / (4.5 * 4.5), 1e-15)

  // The flat points are 9 and 11, each of which is ten times as near to 10 as 0 is.
  crowded = method_of(:newton).step(roots_of("(z - 10)^3 - 3(z - 10) + 3"), Complex(10.0, 0.0))
  expect crowded.blur.is_near((200.0 / 3.0).sqrt(), 1e-12)
}
