// Follows one starting guess until it's clear how it ends. `Solver.follow` is the way in, and its
// claims say what it does. The parts in src/orbit/ do the work.
part orbit/settle, orbit/tolerance, orbit/cycles, orbit/guarantees

import ./complex { Complex }
import ./course { Course }
import ./cycle { Cycle }
import ./method { Method }
import ./roots { Roots }
import ./rounding

const highest_limit = 100_000

pub type StepLimit = Int where 1 <= it <= highest_limit

pub table Doubt | label: Str {
  ran_away      | "ran away"
  out_of_steps  | "out of steps"
  rounding      | "lost to rounding"
}

// A root is given by its index in `Roots.distinct`.
pub type Ending = root(Int) | cycle(Cycle) | undecided(Doubt)

// The path holds the start, and then the guess after each step. It goes around a cycle once.
pub data Orbit { path: List<Complex>, ending: Ending }

pub fn Orbit.steps(self) -> Int { @path.size - 1 }

pub type Solver {
  pub readonly roots: Roots,
  pub readonly method: Method,
  pub readonly max_steps: StepLimit,
  pub readonly tolerance: Tolerance?,
  targets: List<Target>,
  pushes_out: Bool,
  search_limit: StepLimit,
}
  claim @search_limit == course.search_limit(@roots, @method, @max_steps)
  claim @pushes_out == (@method.growth(@roots.degree) > 0)
  claim @targets.size == @roots.distinct.size
  claim every k in 0..@targets.size {
    identical(@targets[k].safe_radius, @method.safe_radius(@roots, k))
      and identical(@targets[k].gap, @roots.gap(k))
      and identical(@targets[k].nearness, nearness(@roots, k))
  }

pub fn Solver.new(
  roots: Roots,
  method: Method,
  max_steps: StepLimit,
  tolerance: Tolerance? = none,
) -> Solver {
  claim identical(result.roots, roots) and identical(result.method, method)
  claim result.max_steps == max_steps and identical(result.tolerance, tolerance)

  targets = List.filled_by(roots.distinct.size, k => {
    Target {
      gap: roots.gap(k),
      nearness: nearness(roots, k),
      safe_radius: method.safe_radius(roots, k),
    }
  })

  Solver {
    roots,
    method,
    max_steps,
    tolerance,
    targets,
    pushes_out: method.pushes_out(roots.degree),
    search_limit: search_limit(roots, method, max_steps),
  }
}

pub fn Solver.next(self, z: Complex) -> Complex { @method.next(@roots, z) }

// Whether `path` is what the method does from `start`. With a tolerance, it may stay on a root.
pub spec fn Solver.takes(self, start: Complex, path: [Complex]) -> Bool {
  path.size >= 1 and identical(path[0], start) and every k in 1..path.size {
    identical(path[k], path[k - 1] - @method.step(@roots, path[k - 1]).size)
      or (@tolerance is not none and @is_on_root(path[k - 1]) and identical(path[k], path[k - 1]))
  }
}

pub spec fn Solver.course(self, start: Complex) -> Course {
  Course { roots: @roots, method: @method, start, has_tolerance: @tolerance is not none }
}

pub fn Solver.follow(self, start: Complex) -> Orbit {
  claim @takes(start, result.path)

  // It never takes too many steps, and is only out of steps if it took them all.
  claim result.path.size - 1 <= @max_steps
  claim if result.ending is :undecided(:out_of_steps) { result.path.size - 1 == @max_steps }

  // A guess may linger forever by a root that doesn't attract, so it isn't followed for long then.
  claim before Solver.settle(_, _, limit) {
    limit <= max(@max_steps, 1000) or @course(start).every_root_attracts()
  }

  // It's as `settle` leaves it, unless there's a tolerance and it converges.
  claim if @tolerance is none or @course(start).destination(@max_steps) is none {
    identical(result, @settle(start, @max_steps))
  }

  // With a tolerance, it reaches a root just if it converges to that root, and takes a short step
  // within the limit. Its steps are counted up to the first such step.
  claim if @tolerance is some(tolerance) {
    plan = @course(start)
    match result.ending {
      :root(root) => plan.destination(@max_steps) == root
        and result.path.size >= 2
        and plan.is_short(result.path.size - 2, tolerance)
        and every n in 0..result.path.size - 2 { not plan.is_short(n, tolerance) }
      else => plan.destination(@max_steps) is none or not plan.has_short_step(@max_steps, tolerance)
    }
  }

  // Without that step, a guess that `settle` gives a root is out of steps. The rest end as they
  // did.
  claim if result.ending is not :root(_) {
    settled = @settle(start, @max_steps)
    if settled.ending is :root(_) {
      result.ending is :undecided(:out_of_steps)
    } else {
      identical(result, settled)
    }
  }

  // However short its steps, it's only said to reach a root if it comes within the safe radius.
  claim if result.ending is :root(k) {
    0 <= k < @roots.distinct.size and any n in 0..=100_000 {
      @course(start).guess(n).distance(@roots.distinct[k].at) <= @method.safe_radius(@roots, k)
    }
  }

  claim if result.ending is :root(k) and @method.growth(@roots.distinct[k].multiplicity) >= 0 {
    @roots.distinct[k].is_exact
  }

  settled = @settle(start, @max_steps)
  tolerance = @tolerance else return settled
  @recount(start, settled, tolerance)
}
