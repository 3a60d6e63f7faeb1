import ./complex { Complex }
import ./formula { parse, parse_fraction }
import ./method { Method, method_of }
import ./roots { roots_of }
import ./textbook { Textbook }
import ./view { Side }

fn newton(text: Str, side: Side, damping: Str = "1") -> Basins {
  method = method_of(:newton, damping)
  framed = View(parse_fraction("0"), parse_fraction("2"), side)
  Basins(Solver(roots_of(text), method, 500), framed)
}

test "a quadratic's basins are half planes, and their border belongs to neither" {
  basins = newton("z^2 - 1", 11)
  expect basins.counts.by_root == [55, 55]
  expect basins.counts.cycles + basins.counts.undecided == 11
  expect basins.count_strays() == 0
  expect basins.pixels[0].ending == :root(0)
}

test "the diagonals of z^4 - 1 never converge" {
  basins = newton("z^4 - 1", 30)
  expect basins.counts == Counts { by_root: [210, 210, 210, 210], cycles: 0, undecided: 60 }
  expect Doubt.all.sum(doubt => basins.count_doubt(doubt)) == 60
  expect basins.count_strays() > 0
}

test "all the pixels of one trap are counted together" {
  basins = newton("z^3 - 2z + 2", 80)
  [trap] = basins.traps else panic("expected one trap")
  expect trap.cycle.period == 2
  expect trap.pixels == basins.counts.cycles
}

test "countless different cycles are all counted, but not all listed" {
  basins = newton("z^2 - 1", 20, damping: "2")
  expect basins.counts == Counts { by_root: [0, 0], cycles: 400, undecided: 0 }
  expect basins.traps.size == 100
}

// Returns the period of the textbook's path once it has long settled, and its farthest guess.
fn settled_cycle(book: Textbook, method: Method, start: Complex) -> (Int, Complex) {
  var path: List<Complex> = [start]
  for k in 0..3000 { path.push(book.next(method, path[k])) }

  far = path.last_items(20).max_by(z => z.abs()) else panic("the path has guesses")
  var z = far
  for period in 1..=20 {
    z = book.next(method, z)
    if z.distance(far) < 1e-7 * far.abs() { return (period, far) }
  }

  panic("it isn't in a short cycle")
}

test "the traps have the periods and the pixels of the textbook's cycles" {
  (text, damping, radius) = each(
    ("z^3 - 2z + 2", "1", "0.1"),
    ("z^2 - 1", "2", each("0.5", "0.05", "0.005")),
    ("z^3 + 1e-{each(2..=6)} z - 1", "3", "1"),
    ("z^3 + 0.001z - 1", each("3.00001", "3.00003", "3.0001"), "1"),
    ("z^5 + 0.5z^3 + i z^2 + 2", "5.001", "1"),
  )
  method = method_of(:newton, damping)
  framed = View(parse_fraction("0"), parse_fraction(radius), 6)
  basins = Basins(Solver(roots_of(text), method, 3000), framed)
  book = Textbook(parse(text))

  var fars = List<Complex>(), traps = List<(Int, Int)>()
  for k, pixel in basins.pixels {
    if pixel.ending is not :cycle(_) { continue }

    (period, far) = settled_cycle(book, method, framed.guess(k))
    if fars.find_where(known => known.distance(far) < 1e-6 * far.abs()) is some(known) {
      traps[known].1 += 1
    } else {
      fars.push(far)
      traps.push((period, 1))
    }
  }

  expect basins.counts.cycles >= 10
  expect basins.traps.map(trap => (trap.cycle.period, trap.pixels)).sorted() == traps.sorted()
}

test "a guess has strayed if another root was nearer than the one that it reaches" {
  basins = newton("z^3 - 2z + 2", 40)
  var strays = 0
  for k, pixel in basins.pixels {
    :root(root) = pixel.ending else continue
    distances = basins.solver.roots.distinct.map(zero => zero.at.distance(basins.view.guess(k)))
    if distances.any(distance => distance < distances[root]) { strays += 1 }
  }

  expect strays > 100 and basins.count_strays() == strays
}
