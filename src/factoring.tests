import ./formula { parse }

fn factor(text: Str, multiplicity: Int) -> Factor {
  Factor { polynomial: parse(text), multiplicity }
}

test "repeated roots are found in an expanded polynomial" {
  expect square_free_factors(parse("z^3 - 3z + 2")) == [factor("z + 2", 1), factor("z - 1", 2)]
  expect square_free_factors(parse("5z^2 - z + 0.05")) == [factor("z - 0.1", 2)]
  expect square_free_factors(parse("2i (z^2 - i)^3 z^7")) == [factor("z^2 - i", 3), factor("z", 7)]
  expect square_free_factors(parse("7")).is_empty()
}

test "roots that are only close aren't merged" {
  expect square_free_factors(parse("z^2 - 1e-200")) == [factor("z^2 - 1e-200", 1)]
}

test "the flat part leaves out repeated roots" {
  whole = parse("(z - 1)^3 (z + 3)")
  expect flat_part(whole, square_free_factors(whole)) == parse("4z + 8")
}
