import ./formula { parse, parse_fraction }
import ./method { Kind, Method }

type Exponent = Int where -14 <= it <= 14

test "a written trace has each guess, to five digits or to near a step's rounding" (
  exponent: Exponent,
  angle: u8,
  kind: Kind,
) {
  found = roots.find(parse(each("z - 1", "z^2 - 1", "z^3 - 2z + 2")))
  solver = Solver(found, Method(kind, parse_fraction(each("1", "2", "3"))), 8)
  orbit = solver.follow(complex.polar(F64(10).powi(exponent), F64(angle)))
  written = path_lines(found, orbit).split_text("→").map(guess => parse_fraction(guess).rounded())
  expect written.size == orbit.path.size
  for k, z in orbit.path {
    stride = z.distance(orbit.path[max(k - 1, 0)])
    expect written[k].distance(z) <= 2e-5 * z.abs() + 1000.0 * F64.epsilon() * stride
  }
}

expect [(0, 0), (1, 1), (0, 1), (1200, 3400)].map(((fewest, most)) => step_range(fewest, most))
  == ["0 steps", "1 step", "0 to 1 steps", "1,200 to 3,400 steps"]

fn real_guesses(center: Str, radius: Str, side: view.Side) -> List<Text> {
  line = View(parse_fraction(center), parse_fraction(radius), side, :real_line)
  List.filled_by(side, k => real_guess(line, k))
}

test "a guess only gets more than six digits where its neighbors call for them" {
  expect real_guesses("1/3", "1e-9", 1) == ["0.333333"]
  expect real_guesses("1/3", "1.5e-6", 3) == ["0.333332", "0.333333", "0.333334"]
  expect real_guesses("1/3", "1.5e-9", 3) == ["0.333333332", "0.333333333", "0.333333334"]
  expect real_guesses("1", "1e-5", 5) == ["0.999992", "0.999996", "1", "1.000004", "1.00001"]
}

type Zoom = Int where 0 <= it <= 14

test "a written guess is nearer to its own guess than to any other" (
  center: i16,
  exponent: Exponent,
  zoom: Zoom,
) {
  size = "{Int(center).abs() + 1}e{exponent}"
  radius = parse_fraction("{size} * 1e-{zoom}")
  line = View(parse_fraction("{center}e{exponent}"), radius, 7, :real_line)
  guesses = List.filled_by(7, k => line.guess(k))
  for k in 0..7 {
    written = parse_fraction(real_guess(line, k)).rounded()
    expect guesses.find_min_by(guess => guess.distance(written)) == k
  }
}
