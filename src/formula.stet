// Reads polynomials and numbers as people type them, such as "(z - 1)^2 (z + 0.5i)".
import big { Integer }
import scan { Scanner }
import ./gaussian { Fraction }
import ./polynomial { Polynomial }

// Every root needs a color of its own, and exact arithmetic slows down quickly with size.
pub const max_degree = 64
const max_digits = 300

const digits = ascii_set("0123456789")

// Fails with a scan.ParseError.
pub fn parse(text: Str) -> Polynomial {
  var input = scan.new(text)
  sum = parse_sum(edit input) catch TooDeep(_) { fail input.error("too many brackets") }
  if input.skip_to_token() is not none { fail input.error("expected +, -, * or /") }

  sum
}

// Reads a formula with no variable, such as "1/2 - 3i".
pub fn parse_fraction(text: Str) -> Fraction {
  number = parse(text)
  if number.degree() > 0 { fail scan.new(text).error("expected a number, with no z") }

  numerator = number.numerators.first() else gaussian.of(0, 0)
  Fraction { numerator, denominator: number.denominator }
}

fn parse_sum(edit input: Scanner) -> Polynomial {
  max_depth 200

  var sum = parse_product(edit input)
  loop {
    if input.eat_token("+") {
      sum = sum.plus(parse_product(edit input))
    } else if input.eat_token("-") {
      sum = sum.minus(parse_product(edit input))
    } else {
      return sum
    }

    check_size(sum, input)
  }
}

fn parse_product(edit input: Scanner) -> Polynomial {
  var product = parse_signed(edit input)
  loop {
    if input.eat_token("/") {
      start = input.offset()
      divisor = parse_signed(edit input)
      if divisor.is_zero() { fail input.error_at(start, "can't divide by zero") }
      if divisor.degree() > 0 { fail input.error_at(start, "a polynomial can't divide by z") }

      product = product.times(divisor.leading_reciprocal())
    } else if input.eat_token("*") or input.skip_to_token() is some('z' | 'x' | 'i' | '(') {
      // A digit can't begin a factor without a *, since "z2" is more likely a slip for "z^2".
      product = product.times(parse_signed(edit input))
    } else {
      return product
    }

    check_size(product, input)
  }
}

fn parse_signed(edit input: Scanner) -> Polynomial {
  if input.eat_token("-") { return parse_power(edit input).negated() }

  _ = input.eat_token("+")
  parse_power(edit input)
}

fn parse_power(edit input: Scanner) -> Polynomial {
  base = parse_atom(edit input)
  if not (input.eat_token("^") or input.eat_token("**")) { return base }

  _ = input.skip_to_token()
  var power = polynomial.of([1])
  for _ in 0..parse_exponent(edit input) {
    power = power.times(base)
    check_size(power, input)
  }

  power
}

fn parse_atom(edit input: Scanner) -> Polynomial {
  if input.eat_token("z") or input.eat_token("x") { return polynomial.of([0, 1]) }
  if input.eat_token("i") { return polynomial.constant(gaussian.of(0, 1)) }
  if not input.eat_token("(") { return parse_decimal(edit input) }

  sum = parse_sum(edit input)
  if not input.eat_token(")") { fail input.error("expected )") }

  sum
}

// Reads a number such as "12", ".5" or "2.5e-3".
fn parse_decimal(edit input: Scanner) -> Polynomial {
  whole = input.eat_while(digits)
  fraction = if input.eat(".") { input.eat_while(digits) } else { "" }
  if whole.is_empty() and fraction.is_empty() { fail input.error("expected a number, z, i or (") }

  var shift = -fraction.size
  if input.eat("e-") {
    shift -= parse_exponent(edit input)
  } else if input.eat("e+") or input.eat("e") {
    shift += parse_exponent(edit input)
  }

  significand = Integer.parse_decimal("{whole}{fraction}") else fail too_many_digits(input)
  ten = Integer.from_int(10)
  number = polynomial.constant(
    gaussian.of(1, 0).scaled(significand.mul(ten.pow(max(shift, 0)))),
    ten.pow(max(-shift, 0)),
  )
  check_size(number, input)
  number
}

fn parse_exponent(edit input: Scanner) -> Int {
  start = input.offset()
  if input.eat_while(digits).to_int() is some(exponent) and exponent <= max_digits {
    return exponent
  }

  fail input.error_at(start, "expected a whole exponent from 0 to {max_digits}")
}

fn check_size(value: Polynomial, input: Scanner) {
  if value.degree() > max_degree { fail input.error("the degree is over {max_degree}") }

  fits = is_short(value.denominator)
    and value.numerators.all(numerator => is_short(numerator.re) and is_short(numerator.im))
  if not fits { fail too_many_digits(input) }
}

fn is_short(number: Integer) -> Bool { number.magnitude.decimal().size <= max_digits }

fn too_many_digits(input: Scanner) -> scan.ParseError {
  input.error("a coefficient needs more than {max_digits} digits")
}
