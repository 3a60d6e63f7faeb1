// Finds, compares and lists the cycles of a method's steps. src/cycle.stet has the rules.
part of orbit

// This takes no Solver, since src/course.stet calls it too, and has none.
pub fn find_cycle(roots: Roots, method: Method, path: [Complex], landmark: Int) -> Cycle? {
  cycle.detect(path, landmark, z => method.next(roots, z))
}

pub fn Solver.is_same_cycle(self, first: Cycle, second: Cycle) -> Bool {
  first.is_same(second, z => @next(z))
}

// Lists a cycle's points in the order that they're visited.
pub fn Solver.points(self, trap: Cycle) -> List<Complex> {
  var points: List<Complex> = [trap.anchor]
  for k in 1..trap.period { points.push(@next(points[k - 1])) }
  points
}
