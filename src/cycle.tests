// Returns the cycle that's noticed at the end of `path`, if the guesses in `later` come next.
fn noticed(path: [F64], later: [F64]) -> Cycle? {
  all = (path + later).map(x => Complex(x, 0.0))
  detect(
    all[..path.size],
    0,
    z => all[
      1 + (all[..all.size - 1].find_where(known => known == z) else panic("no guess is next"))
    ],
  )
}

test "one long step doesn't hide the short ones of a cycle" {
  expect noticed([1.0, 2.0, 1e7, 1.0], [2.0, 1e7, 1.0])?.period == 3
}

test "a cycle is only noticed if the next lap retraces the last one" {
  expect noticed([1.0, 1e12, 2.0], [3.0, 2.5]) is none
  expect noticed([1.0, 1e12, 2.0], [1e12 + 1.0, 2.5])?.period == 2
}

test "a guess has to return to within 1e-9 of a step, and no farther on the next lap" {
  expect noticed([0.0, 1.0, 9e-10], [1.0 + 1e-10, 1e-9])?.period == 2
  expect noticed([0.0, 1.0, 2e-9], [1.0 + 1e-10, 2.1e-9]) is none
  expect noticed([0.0, 1.0, 9e-10], [1.0 + 1e-10, 2e-9]) is none
}

test "cycles of different periods aren't the same, even if they share a point" {
  points = [complex.zero, complex.one, Complex(2.0, 0.0)]
  expect not of(points[..2]).is_same(of(points), z => z)
}
