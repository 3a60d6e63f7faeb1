import ./formula { parse, parse_fraction }

pub fn roots_of(text: Str) -> Roots { find(parse(text)) }

fn listed_roots(text: Str) -> Text {
  roots_of(text).distinct.map(root => "{root.at.format(12)} ({root.multiplicity})").join(", ")
}

test "roots are listed from left to right" {
  expect listed_roots("2z - 1") == "0.5 (1)"
  expect listed_roots("z^3 - z") == "-1 (1), 0 (1), 1 (1)"
  expect listed_roots("z^3 - 1") == "-0.5 - 0.866025403784i (1), -0.5 + 0.866025403784i (1), 1 (1)"
  expect listed_roots("z^2 - 2i") == "-1 - i (1), 1 + i (1)"
}

test "a repeated root is listed once" {
  expect listed_roots("z^3 - 3z + 2") == "-2 (1), 1 (2)"
  expect listed_roots("(z - 0.1)^64") == "0.1 (64)"
  expect listed_roots("(z^2 - 2)^9 z^3") == "-1.41421356237 (9), 0 (3), 1.41421356237 (9)"
}

test "close roots and roots of very different sizes stay apart" {
  expect listed_roots("(z - 1)^2 (z - 1.000000001)") == "1 (2), 1.000000001 (1)"
  expect listed_roots("(z - 1e-40)(z - 1)(z + 1e40)") == "-1e+40 (1), 1e-40 (1), 1 (1)"
}

test "the roots of Wilkinson's polynomial are exact" {
  wilkinson = List.filled_by(20, k => "(z - {k + 1})").join("")
  expect find(parse(wilkinson)).distinct.map(root => root.at)
    == List.filled_by(20, k => Complex(F64(k + 1), 0.0))
}

test "flat points are found with their multiplicities" {
  expect find(parse("z^5 - 1")).flat_points == List.filled(4, complex.zero)
  expect find(parse("(z - 1)^3 (z + 3)")).flat_points == [Complex(-2.0, 0.0)]
}

test "a polynomial is real if a multiple of it is" {
  expect find(parse(each("z^2 + 1", "(2 + i)(z^2 + 1)"))).is_real
  expect not find(parse("z^2 + i")).is_real
}

test "roots have to differ by over 1e-10 of their size" {
  expect find(parse("(z - 5)(z - 5 - 6e-10)")).distinct.size == 2
  expect find(parse("(z - 5)(z - 5 - 4e-10)")) fails Refusal.too_close
}

test "what floats can't show is refused" {
  expect find(parse("0")) fails Refusal.constant
  expect find(parse("z - z + 3")) fails Refusal.constant
  expect find(parse("(z - 1)(z - 1 - 1e-12)")) fails Refusal.too_close
  expect find(parse("(z - 1)^2 - 1e-60")) fails Refusal.too_close
  expect find(parse("(z - 1)^2 (z - 1 - 1e-60)")) fails Refusal.too_close
  expect find(parse("z - 1e200")) fails Refusal.out_of_range
}

type Coordinate = Int where -3 <= it <= 3
type Planted = List<(Coordinate, Coordinate)> where 1 <= it.size <= 8

test "planted roots are each found once, with the number of times that they were planted" (
  planted: Planted,
) {
  found = find(parse(planted.map(((re, im)) => "(z - ({re} + {im}i) / 7)").join(""))).distinct
  expect found.size == Set.of(planted).size
  for (re, im) in planted {
    at = Complex(F64(re), F64(im)) / 7.0
    root = found.first_where(root => root.at.distance(at) < 1e-15) else panic("a root is missing")
    expect root.multiplicity == planted.count(other => other == (re, im))
  }
}

test "planted roots are listed from left to right, and then from bottom to top" (planted: Planted) {
  found = find(parse(planted.map(((re, im)) => "(z - {re}/7 - {im}i)").join(""))).distinct
  places = found.map(root => ((7.0 * root.at.re).round(), root.at.im.round()))
  expect places == Set.of(planted).keys().sorted().map(((re, im)) => (F64(re), F64(im)))
}

test "roots in one column are listed from bottom to top" {
  expect listed_roots("(z - 0.1)((z - 0.1)^2 + 1)") == "0.1 - i (1), 0.1 (1), 0.1 + i (1)"
}

type Depth = Int where 0 <= it <= 10

test "a root is real just if it was planted on the real line, however close the others are" (
  planted: Planted,
  depth: Depth,
) {
  // Each point off the line is planted with its conjugate, at most 3e-depth away.
  text = planted.map(((re, im)) => "((x - {re}/7)^2 + ({im}e-{depth})^2)").join("")
  found = find(parse(text)).distinct
  on_line = Set.of(planted.filter(((_, im)) => im == 0)).keys().sorted()
  expect found.filter(root => root.is_real()).map(root => root.at)
    == on_line.map(((re, _)) => Complex(F64(re) / 7.0, 0.0))
}

test "on the real line, only a real root is nearer" {
  found = find(parse("(x + 3)(x^2 + 1)(x - 2)"))
  expect found.nearer_than(3, complex.zero, :plane) is some(1 | 2)
  expect found.nearer_than(3, complex.zero, :real_line) is none
  expect found.nearer_than(0, complex.zero, :real_line) == 3
}

type Radius = Int where 1 <= it <= 9
type Gap = Int where 4 <= it <= 20

test "two close roots are both found if they're within the limit, and are refused if not" (
  radius: Radius,
  digits: Gap,
) {
  // The search is likeliest to be caught between them if the roots are symmetric in some way.
  middle = "({radius} * {each("1", "-1", "i", "(1 + i)", "(0.6 + 0.8i)", "2^40")})"
  offset = "({middle} * {each("1", "i")} * 1e-{digits} / 3)"
  others = each("", "(z + {middle})", "(z^2 + {middle}^2)", "(z + {middle})^2 (z - 100i)")
  text = "((z - {middle})^2 - {offset}^2) {others}"
  if digits >= 10 {
    expect find(parse(text)) fails Refusal.too_close
    return
  }

  found = find(parse(text)).distinct
  for sign in ["+", "-"] {
    at = parse_fraction("{middle} {sign} {offset}").rounded()
    expect found.count(root => root.at.distance(at) <= 1e-15 * at.abs()) == 1
  }
}

test "close flat points don't get a polynomial refused" (radius: Radius, digits: Gap) {
  // The derivative is 12 ((z - middle)^2 - offset^2)(z + middle).
  middle = "({radius} * {each("1", "-1", "i", "(1 + i)")})"
  rest = "({middle}^2 - 1e-{2 * digits} * {middle}^2)"
  terms = "3z^4 - 4{middle} z^3 + 6({rest} - 2{middle}^2) z^2 + 12{rest}{middle} z"
  found = find(parse("{terms} + {middle}^4"))
  at = parse_fraction("{middle} * (1 + 1e-{digits})").rounded()
  expect found.flat_points.any(flat => flat.distance(at) <= 1e-14 * at.abs())
}
