// Gaussian integers: complex numbers whose two parts are whole numbers of any size.
import big { Integer }
import ./complex { Complex }

pub data Gaussian { re: Integer, im: Integer }

pub fn of(re: Int, im: Int) -> Gaussian {
  Gaussian { re: Integer.from_int(re), im: Integer.from_int(im) }
}

pub fn Gaussian.is_zero(self) -> Bool { @re.is_zero() and @im.is_zero() }

pub fn Gaussian.conjugate(self) -> Gaussian { Gaussian { re: @re, im: @im.neg() } }

pub fn Gaussian.abs_squared(self) -> Integer { @re.mul(@re).add(@im.mul(@im)) }

pub fn Gaussian.plus(self, other: Gaussian) -> Gaussian {
  Gaussian { re: @re.add(other.re), im: @im.add(other.im) }
}

pub fn Gaussian.times(self, other: Gaussian) -> Gaussian {
  Gaussian {
    re: @re.mul(other.re).sub(@im.mul(other.im)),
    im: @re.mul(other.im).add(@im.mul(other.re)),
  }
}

pub fn Gaussian.scaled(self, factor: Integer) -> Gaussian {
  Gaussian { re: @re.mul(factor), im: @im.mul(factor) }
}

pub fn Gaussian.shifted(self, bits: Size) -> Gaussian {
  Gaussian { re: @re.shl(bits), im: @im.shl(bits) }
}

// Returns none if the divisor is zero, or the result is too large for a float.
pub fn Gaussian.divide_to_complex(self, divisor: Integer) -> Complex? {
  Complex(try @re.divide_to_float(divisor), try @im.divide_to_float(divisor))
}

pub fn Gaussian.divide_exactly(self, divisor: Integer) -> Gaussian {
  Gaussian { re: divide_exactly(@re, divisor), im: divide_exactly(@im, divisor) }
}

pub fn divide_exactly(dividend: Integer, divisor: Integer) -> Integer {
  division = dividend.div_rem_truncated(divisor) else panic("division by zero")
  if not division.remainder.is_zero() { panic("the division isn't exact") }

  division.quotient
}

// An exact complex number. Its denominator is positive.
pub data Fraction { numerator: Gaussian, denominator: Integer }

// Every float is a whole number of 2^-float_bits, even before its last zeros are dropped.
const float_bits = 1074 + 53

pub fn Fraction.of(z: Complex) -> Fraction {
  Fraction {
    numerator: Gaussian { re: scaled_to_whole(z.re), im: scaled_to_whole(z.im) },
    denominator: Integer.from_int(1).shl(float_bits),
  }
}

fn scaled_to_whole(x: F64) -> Integer {
  (fraction, exponent) = x.frexp()
  digits = Integer.from_float(fraction.ldexp(53)) else panic("the number is finite")
  digits.shl(exponent - 53 + float_bits)
}

pub fn Fraction.plus(self, other: Fraction) -> Fraction {
  Fraction {
    numerator: @numerator.scaled(other.denominator).plus(other.numerator.scaled(@denominator)),
    denominator: @denominator.mul(other.denominator),
  }
}

pub fn Fraction.rounded(self) -> Complex {
  @numerator.divide_to_complex(@denominator) else panic("a number that was read fits in a float")
}

expect of(1, 2).times(of(3, -1)) == of(5, 5)
expect Fraction.of(Complex(-5e-324, 1e300)).rounded() == Complex(-5e-324, 1e300)
expect of(3, 4).abs_squared() == Integer.from_int(25)
