import ./complex { Complex }

fn complaint(text: Str) -> Text {
  _ = parse(text) catch e { return "{e.column}: {e.message}" }
  "accepted"
}

test "a polynomial can be expanded or factored" {
  expect parse("z^3 - 2z + 2") == polynomial.of([2, -2, 0, 1])
  expect parse(" x**3-2*x+2 ") == polynomial.of([2, -2, 0, 1])
  expect parse("(z - 1)^2 (z + 2)") == polynomial.of([2, -3, 0, 1])
  expect parse("(z - i)(z + i)") == polynomial.of([1, 0, 1])
  expect parse("-z^2 + -3") == polynomial.of([-3, 0, -1])
  expect parse("z^0") == polynomial.of([1])
}

test "decimals and fractions are exact" {
  expect parse("z^2 - 0.2z + 0.01") == parse("(z - 1/10)^2")
  expect parse("3 * (1/3) z") == parse("z")
  expect parse("1/2z") == parse("z/2")
  expect parse("2.5e-3 + 1e2 + .5") == parse("100.5025")
  expect parse("1/(1 + i)") == parse("0.5 - 0.5i")
}

test "a number is a formula with no variable" {
  expect parse_fraction("-1/4 + 0.1i").rounded() == Complex(-0.25, 0.1)
  expect parse_fraction("0").rounded() == complex.zero
  expect parse_fraction("2z") fails scan.ParseError { .. }
}

test "a mistake is reported with its column" {
  expect complaint("") == "1: expected a number, z, i or ("
  expect complaint("z^2 + y") == "7: expected a number, z, i or ("
  expect complaint("z2") == "2: expected +, -, * or /"
  expect complaint("z^2.5") == "4: expected +, -, * or /"
  expect complaint("(z + 1") == "7: expected )"
  expect complaint("z^-1") == "3: expected a whole exponent from 0 to 300"
  expect complaint("1/z") == "3: a polynomial can't divide by z"
  expect complaint("z/(1 - 1)") == "3: can't divide by zero"
}

test "a formula that's too large is refused" {
  expect complaint("z^64 + 1e299") == "accepted"
  expect complaint("z^65") == "5: the degree is over 64"
  expect complaint("z^64 z") == "7: the degree is over 64"
  expect complaint("1e300") == "6: a coefficient needs more than 300 digits"
  expect complaint("(9^300)^300") == "12: a coefficient needs more than 300 digits"
  expect complaint("(".repeat(1000)).ends_with("too many brackets")
}

test "no text makes the reader panic" (picks: List<u8>) {
  tokens = ["z", "i", "(", ")", "+", "-", "*", "/", "^", "0", "2", "9", ".", "e", " ", "é"]
  text = picks.map(pick => tokens[Int(pick) % tokens.size]).join("")
  _ = parse_fraction(text).rounded() catch _ { complex.zero }
}
