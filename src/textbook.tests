// The methods as a textbook gives them, on the expanded polynomial, to check the program against.
import ./complex { Complex }
import ./method { Method }
import ./polynomial { Polynomial }

pub const polynomials: List<Text> = [
  "z^3 - 1",
  "z^3 - 2z + 2",
  "(z - 1)^3 (z^2 + 2)",
  "z^6 + (1 + i) z^2 - 0.3i",
  "(z - i)^2",
]

pub const dampings: List<Text> = ["1", "0.5", "1.5", "1 + 0.4i"]

// Lists p, p' and p'' by their coefficients, starting with the constant term.
pub type Textbook { derivatives: List<List<Complex>> }

pub fn Textbook.new(polynomial: Polynomial) -> Textbook {
  exact = [polynomial, polynomial.derivative(), polynomial.derivative().derivative()]
  Textbook { derivatives: exact.map(each => coefficients(each)) }
}

fn coefficients(polynomial: Polynomial) -> List<Complex> {
  polynomial.numerators.map(
    n => n.divide_to_complex(polynomial.denominator) else panic("too large")
  )
}

pub fn Textbook.value(self, z: Complex, derivative: Int = 0) -> Complex {
  var sum = complex.zero
  for coefficient in reverse @derivatives[derivative] { sum = sum * z + coefficient }
  sum
}

pub fn Textbook.next(self, method: Method, z: Complex) -> Complex {
  (p, p1, p2) = (@value(z), @value(z, 1), @value(z, 2))
  match method.kind {
    :newton => z - method.damping * (p / p1)
    :halley => z - method.damping * ((p * p1 * 2.0) / (p1 * p1 * 2.0 - p * p2))
  }
}
