import ./formula { parse, parse_fraction }
import ./method { Kind, Method }

type Exponent = Int where -14 <= it <= 14

test "a written trace has each guess, to five digits or to near a step's rounding" (
  exponent: Exponent,
  angle: u8,
  kind: Kind,
) {
  found = roots.find(parse(each("z - 1", "z^2 - 1", "z^3 - 2z + 2")))
  solver = Solver(found, Method(kind, parse_fraction(each("1", "2", "3"))), 8)
  orbit = solver.follow(complex.polar(F64(10).powi(exponent), F64(angle)))
  written = path_lines(found, orbit).split_text("→").map(guess => parse_fraction(guess).rounded())
  expect written.size == orbit.path.size
  for k, z in orbit.path {
    stride = z.distance(orbit.path[max(k - 1, 0)])
    expect written[k].distance(z) <= 2e-5 * z.abs() + 1000.0 * F64.epsilon() * stride
  }
}
