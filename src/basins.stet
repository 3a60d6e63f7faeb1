// Runs one method from every pixel, and counts how the guesses end.
import parallel
import ./cycle { Cycle }
import ./orbit { Doubt, Ending, Solver }
import ./view { View }

pub data Pixel { ending: Ending, steps: Int }

pub type Basins {
  pub readonly solver: Solver,
  pub readonly view: View,
  pub readonly pixels: List<Pixel>,
  pub readonly counts: Counts,
  pub readonly traps: List<Trap>,
}
  claim @pixels.size == @view.pixel_count()
  claim @counts.by_root.size == @solver.roots.distinct.size

  // Each pixel ends as a trace from its middle does, and after as many steps.
  claim every k in 0..@pixels.size {
    identical(@pixels[k].ending, @solver.follow(@view.guess(k)).ending)
      and @pixels[k].steps == @solver.follow(@view.guess(k)).path.size - 1
  }

  // The counts for roots, cycles and undecided pixels add up to the picture's size.
  claim @counts.by_root.sum() + @counts.cycles + @counts.undecided == @view.pixel_count()
  claim @counts.are_of(@pixels)

pub data Counts { by_root: List<Int>, cycles: Int, undecided: Int }

pub spec fn Counts.are_of(self, pixels: [Pixel]) -> Bool {
  @cycles == pixels.count(pixel => pixel.ending is :cycle(_))
    and @undecided == pixels.count(pixel => pixel.ending is :undecided(_))
    and every k in 0..@by_root.size {
      @by_root[k] == pixels.count(pixel => pixel.ending is :root(root) and root == k)
    }
}

pub fn Basins.new(solver: Solver, view: View) -> Basins {
  claim identical(result.solver, solver) and identical(result.view, view)

  pixels = parallel.filled_by(view.pixel_count(), k => {
    orbit = solver.follow(view.guess(k))
    Pixel { ending: orbit.ending, steps: orbit.steps() }
  })

  counts = count(pixels, solver.roots.distinct.size)
  traps = find_traps(solver, pixels)
  Basins { solver, view, pixels, counts, traps }
}

fn count(pixels: [Pixel], root_count: Size) -> Counts {
  claim result.by_root.size == root_count and result.are_of(pixels)
  claim result.by_root.sum() + result.cycles + result.undecided == pixels.size

  var counts = Counts { by_root: List.filled(root_count, 0), cycles: 0, undecided: 0 }
  for pixel in pixels {
    match pixel.ending {
      :root(root) => counts.by_root[root] += 1
      :cycle(_) => counts.cycles += 1
      :undecided(_) => counts.undecided += 1
    }
  }

  counts
}

pub fn Basins.count_doubt(self, doubt: Doubt) -> Int {
  @pixels.count(pixel => pixel.ending == :undecided(doubt))
}

// Counts the guesses that reach a root although another root was nearer.
pub fn Basins.count_strays(self) -> Int {
  var strays = 0
  for k, pixel in @pixels {
    :root(root) = pixel.ending else continue
    if @solver.roots.nearer_than(root, @view.guess(k), @view.domain) is not none { strays += 1 }
  }

  strays
}

pub data Trap { cycle: Cycle, pixels: Int }

// A method can have as many different cycles as there are pixels, so only this many are told apart.
const max_traps = 100

// Returns the different cycles, starting with the one that catches the most pixels.
fn find_traps(solver: Solver, pixels: [Pixel]) -> List<Trap> {
  var traps = List<Trap>()
  for pixel in pixels {
    :cycle(cycle) = pixel.ending else continue
    if traps.find_where(trap => solver.is_same_cycle(trap.cycle, cycle)) is some(known) {
      traps[known].pixels += 1
    } else if traps.size < max_traps {
      traps.push(Trap { cycle, pixels: 1 })
    }
  }

  traps.sorted_by(trap => -trap.pixels)
}
