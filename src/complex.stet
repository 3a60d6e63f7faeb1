// Complex numbers in floating point.
import printf

pub data Complex { re: F64, im: F64 }

pub Complex is vector

pub const zero = Complex { re: 0.0, im: 0.0 }
pub const one = Complex { re: 1.0, im: 0.0 }

pub fn Complex.new(re: F64, im: F64) -> Complex { Complex { re, im } }

pub fn polar(radius: F64, angle: F64) -> Complex {
  Complex(radius * angle.cos(), radius * angle.sin())
}

pub fn Complex.times(self, other: Complex) -> Complex {
  Complex(@re * other.re - @im * other.im, @re * other.im + @im * other.re)
}

// This squares its argument, so it only suits sizes from about 1e-150 to 1e150.
pub fn Complex.reciprocal(self) -> Complex { Complex(@re, -@im) * (1.0 / @abs_squared()) }

pub fn Complex.over(self, other: Complex) -> Complex { self * other.reciprocal() }

pub fn Complex.abs_squared(self) -> F64 { @re * @re + @im * @im }

pub fn Complex.abs(self) -> F64 { @abs_squared().sqrt() }

pub fn Complex.distance(self, other: Complex) -> F64 { (self - other).abs() }

pub fn Complex.is_finite(self) -> Bool { @re.is_finite() and @im.is_finite() }

// Writes the number as in "1.5 - 2i", to `digits` significant digits of its larger part, or of
// `scale` if that's larger still. So rounding noise beside a larger number prints as nothing.
pub fn Complex.format(self, digits: Int, scale: F64 = 0.0) -> Text {
  require @is_finite()

  largest = max(max(@re.abs(), @im.abs()), scale)
  re = format_part(@re, digits, largest)
  im = format_part(@im.abs(), digits, largest)
  if im == "0" { return re }

  imaginary = if im == "1" { "i" } else { "{im}i" }
  if re == "0" {
    return if @im < 0.0 { "-{imaginary}" } else { imaginary }
  }

  if @im < 0.0 { "{re} - {imaginary}" } else { "{re} + {imaginary}" }
}

fn format_part(part: F64, digits: Int, largest: F64) -> Text {
  if part == 0.0 { return "0" }

  digits_left = digits - (decimal_exponent(largest) - decimal_exponent(part))
  if digits_left < 1 { return "0" }

  // %g turns to an exponent if it has too few digits for the whole part, as in 1e+02.
  rounded = printf.format_double(part, 'e', digits_left - 1).to_float() else panic("not a number")
  printf.format_double(rounded, 'g', digits)
}

pub fn decimal_exponent(x: F64) -> Int {
  x.abs().log10().floor().to_int(-400, 400) else panic("zero has no exponent")
}

expect Complex(1.0, 2.0) * Complex(3.0, -1.0) == Complex(5.0, 5.0)
expect Complex(5.0, 5.0) / Complex(1.0, 1.0) == Complex(5.0, 0.0)
expect Complex(1.0, 1.0).distance(Complex(4.0, 5.0)) == 5.0

test "a number is written as a student would write it" {
  expect zero.format(6) == "0"
  expect Complex(-0.0, -1.0).format(6) == "-i"
  expect Complex(0.0, 2.5).format(6) == "2.5i"
  expect Complex(-0.5, 0.8660254).format(6) == "-0.5 + 0.866025i"
  expect Complex(1234.5678, -0.98765).format(6) == "1234.57 - 0.99i"
  expect Complex(2.5e-20, 0.0).format(6) == "2.5e-20"
}

test "rounding noise isn't written" {
  expect Complex(1.0, -1e-17).format(6) == "1"
  expect Complex(3e-12, 0.0).format(6, scale: 1.0) == "0"
}
