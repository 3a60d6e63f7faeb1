import ./complex { Complex }
import ./cycle

fn circling(points: [F64]) -> Pixel {
  Pixel { ending: :cycle(cycle.of(points.map(x => Complex(x, 0.0)))), steps: 9 }
}

test "a stretch has one root, one period or one reason" {
  pixels = [
    Pixel { ending: :root(0), steps: 3 },
    Pixel { ending: :root(0), steps: 7 },
    Pixel { ending: :root(0), steps: 2 },
    Pixel { ending: :root(2), steps: 4 },
    circling([0.0, 1.0]),
    circling([5.0, 6.0]),
    circling([0.0, 1.0, 2.0]),
    Pixel { ending: :undecided(:rounding), steps: 1 },
    Pixel { ending: :undecided(:ran_away), steps: 1 },
  ]
  expect find(pixels) == [
    Stretch { first: 0, last: 2, fate: :root(0), fewest: 2, most: 7 },
    Stretch { first: 3, last: 3, fate: :root(2), fewest: 4, most: 4 },
    Stretch { first: 4, last: 5, fate: :cycle(2), fewest: 9, most: 9 },
    Stretch { first: 6, last: 6, fate: :cycle(3), fewest: 9, most: 9 },
    Stretch { first: 7, last: 7, fate: :undecided(:rounding), fewest: 1, most: 1 },
    Stretch { first: 8, last: 8, fate: :undecided(:ran_away), fewest: 1, most: 1 },
  ]
}

type Length = Int where 1 <= it <= 4

test "a stretch is listed just if fewer than 20 are longer, or as long and to its left" (
  pattern: [Length; 40],
) {
  var pixels = List<Pixel>()
  for k, length in pattern[..each(1, 20, 21, 40)] {
    pixels.grow_by(length, Pixel { ending: :root(k % 2), steps: 1 })
  }

  all = find(pixels)
  expect longest(all) == all.filter(run => {
    rank = (run.last - run.first, -run.first)
    all.count(other => (other.last - other.first, -other.first) > rank) < 20
  })
}
