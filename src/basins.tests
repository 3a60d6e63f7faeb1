import ./formula { parse, parse_fraction }
import ./method { Method }
import ./roots
import ./view { Side }

fn newton(text: Str, side: Side, damping: Str = "1") -> Basins {
  method = Method(:newton, parse_fraction(damping))
  framed = View(parse_fraction("0"), parse_fraction("2"), side)
  Basins(Solver(roots.find(parse(text)), method, 500), framed)
}

test "a quadratic's basins are half planes, and their border belongs to neither" {
  basins = newton("z^2 - 1", 11)
  expect basins.counts.by_root == [55, 55]
  expect basins.counts.cycles + basins.counts.undecided == 11
  expect basins.count_strays() == 0
  expect basins.pixels[0].ending == :root(0)
}

test "the diagonals of z^4 - 1 never converge" {
  basins = newton("z^4 - 1", 30)
  expect basins.counts == Counts { by_root: [210, 210, 210, 210], cycles: 0, undecided: 60 }
  expect Doubt.all.sum(doubt => basins.count_doubt(doubt)) == 60
  expect basins.count_strays() > 0
}

test "all the pixels of one trap are counted together" {
  basins = newton("z^3 - 2z + 2", 80)
  [trap] = basins.traps() else panic("expected one trap")
  expect trap.cycle.period == 2
  expect trap.pixels == basins.counts.cycles
}

test "countless different cycles are all counted, but not all listed" {
  basins = newton("z^2 - 1", 20, damping: "2")
  expect basins.counts == Counts { by_root: [0, 0], cycles: 400, undecided: 0 }
  expect basins.traps().size == 100
}

test "a guess has strayed if another root was nearer than the one that it reaches" {
  basins = newton("z^3 - 2z + 2", 40)
  var strays = 0
  for k, pixel in basins.pixels {
    :root(root) = pixel.ending else continue
    distances = basins.solver.roots.distinct.map(zero => zero.at.distance(basins.view.guess(k)))
    if distances.any(distance => distance < distances[root]) { strays += 1 }
  }

  expect strays > 100 and basins.count_strays() == strays
}
