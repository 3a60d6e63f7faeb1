import ./complex
import ./formula { parse_fraction }
import ./method { Kind, method_of }
import ./roots { roots_of }

type Exponent = Int where -14 <= it <= 14

test "a written trace has each guess, to five digits or to near a step's rounding" (
  exponent: Exponent,
  angle: u8,
  kind: Kind,
) {
  found = roots_of(each("z - 1", "z^2 - 1", "z^3 - 2z + 2"))
  solver = Solver(found, method_of(kind, each("1", "2", "3")), 8)
  orbit = solver.follow(complex.polar(F64(10).powi(exponent), F64(angle)))
  written = path_lines(found, orbit).split_text("→").map(guess => parse_fraction(guess).rounded())
  expect written.size == orbit.path.size
  for k, z in orbit.path {
    stride = z.distance(orbit.path[max(k - 1, 0)])
    expect written[k].distance(z) <= 2e-5 * z.abs() + 1000.0 * F64.epsilon() * stride
  }
}

// Counts the digits of a written number's longer part, from its first to its last that isn't 0.
fn significant_digits(written: Str) -> Int {
  parts = written.words().map(part => part.cut('e').0.replace(".", "").trim_chars(padding).size)
  parts.max() else 0
}

const padding = ascii_set("+-0i")

expect ["-0.0102", "4500 - 1.25e+17i"].map(written => significant_digits(written)) == [3, 3]

test "no guess of a written trace has over 13 digits" (exponent: Exponent, angle: u8, kind: Kind) {
  found = roots_of(each("z^20 - 1", "z^3 - 2z + 2", "(z - 1)(z - 1 - 2e-10)"))
  solver = Solver(found, method_of(kind, each("1", "0.5", "30")), 8)
  orbit = solver.follow(complex.polar(F64(10).powi(exponent), F64(angle)))
  for guess in path_lines(found, orbit).split_text("→") { expect significant_digits(guess) <= 13 }
}

type Far = Int where 0 <= it <= 11

test "a cycle is listed to the fourth digit of its width, or to 13 digits, wherever it lies" (
  exponent: Exponent,
  far: Far,
  angle: u8,
) {
  // Each of these has a cycle through w = start, whose width is in the comment.
  (shape, kind, damping, start) = each(
    ("w^3 - 2w + 2", Kind.newton, "1", "0"),                // 1
    ("w^3 - 2w + 2", Kind.halley, "2 + 0.5i", "0"),         // 1.87
    ("w^2 - 1", Kind.newton, "2", "2 + 1i/3"),              // 1.56
    ("w", Kind.newton, "1 + i", "0.5123456 + 0.2345678i"),  // 1.13, though its steps are only 0.8
  )
  center = complex.polar(F64(10).powi(far), F64(angle))
  unit = F64(10).powi(exponent)
  text = shape.replace("w", "(z / 1e{exponent} - ({center.format(17)}))")
  found = roots_of(text) catch :too_close {
    expect far >= 10
    return
  }

  solver = Solver(found, method_of(kind, damping), 500)
  first = parse_fraction("({center.format(17)} + {start}) * 1e{exponent}").rounded()
  :cycle(trap) = solver.follow(first).ending else {
    // Only far out can rounding hide the cycle.
    expect far > 4
    return
  }

  listed = cycle_label(solver, trap).cut(':').1 else panic("a period has its points")
  for k, written in listed.trim_suffix(" → …").split_text("→") {
    point = solver.points(trap)[k]
    read_back = parse_fraction(written).rounded()
    expect significant_digits(written) <= 13
    for (part, truth) in [(read_back.re, point.re), (read_back.im, point.im)] {
      thousandths = 1000.0 * part / unit
      expect thousandths.is_near(thousandths.round(), 1e-15 * thousandths.abs())
      expect part.is_near(truth, max(1e-3 * unit, 1e-12 * point.abs()))
    }
  }
}

expect [(0, 0), (1, 1), (0, 1), (1200, 3400)].map(((fewest, most)) => step_range(fewest, most))
  == ["0 steps", "1 step", "0 to 1 steps", "1,200 to 3,400 steps"]

fn real_guesses(center: Str, radius: Str, side: view.Side) -> List<Text> {
  line = View(parse_fraction(center), parse_fraction(radius), side, :real_line)
  List.filled_by(side, k => real_guess(line, k))
}

test "a guess only gets more than six digits where its neighbors call for them" {
  expect real_guesses("1/3", "1e-9", 1) == ["0.333333"]
  expect real_guesses("1/3", "1.5e-6", 3) == ["0.333332", "0.333333", "0.333334"]
  expect real_guesses("1/3", "1.5e-9", 3) == ["0.333333332", "0.333333333", "0.333333334"]
  expect real_guesses("1", "1e-5", 5) == ["0.999992", "0.999996", "1", "1.000004", "1.00001"]
}

type Zoom = Int where 0 <= it <= 14

test "a written guess is nearer to its own guess than to any other" (
  center: i16,
  exponent: Exponent,
  zoom: Zoom,
) {
  size = "{Int(center).abs() + 1}e{exponent}"
  radius = parse_fraction("{size} * 1e-{zoom}")
  line = View(parse_fraction("{center}e{exponent}"), radius, 7, :real_line)
  guesses = List.filled_by(7, k => line.guess(k))
  for k in 0..7 {
    written = parse_fraction(real_guess(line, k)).rounded()
    expect guesses.find_min_by(guess => guess.distance(written)) == k
  }
}
