data Term { re: i8, im: i8 }
data Sample { terms: List<Term>, denominator: u8 } where terms.size <= 6

fn Sample.polynomial(self) -> Polynomial {
  Polynomial(
    @terms.map(term => gaussian.of(term.re, term.im)),
    Integer.from_int(Int(@denominator) + 1),
  )
}

expect of([-1, 1]).times(of([1, 1])) == of([-1, 0, 1])
expect of([2, -2, 0, 1]).derivative() == of([-2, 0, 3])
expect of([1, 2, 3]).minus(of([0, 0, 3])).degree() == 1
expect of([0, 0]).is_zero()

expect constant(gaussian.of(2, 4), Integer.from_int(6))
  == constant(gaussian.of(1, 2), Integer.from_int(3))

test "products distribute over sums, and follow the product rule" (a: Sample, b: Sample) {
  p = a.polynomial()
  q = b.polynomial()
  expect p.plus(q).times(p.minus(q)) == p.times(p).minus(q.times(q))
  expect p.times(q).derivative() == p.derivative().times(q).plus(p.times(q.derivative()))
}

test "a quotient and its remainder give back the dividend" (a: Sample, b: Sample) {
  divisor = b.polynomial().monic()
  if divisor.is_zero() { return }

  (quotient, remainder) = a.polynomial().divide(divisor)
  expect quotient.times(divisor).plus(remainder) == a.polynomial()
  expect remainder.degree() < divisor.degree()
}
