// Follows one starting guess until it's clear how it ends.
part orbit/cycles, orbit/guarantees

import ./complex { Complex }
import ./course { Course }
import ./cycle { Cycle }
import ./method { Method }
import ./roots { Roots }
import ./rounding

const highest_limit = 100_000

pub type StepLimit = Int where 1 <= it <= highest_limit

// Guesses may linger forever by a root that doesn't attract. If there is one, a guess that has
// taken its short step is only followed for this many steps to find its root.
const lingering_limit = 1_000

// A student's program stops at the first step that's shorter than this.
pub type Tolerance = F64 where 1e-12 <= it <= 0.1

pub table Doubt | label: Str {
  ran_away      | "ran away"
  out_of_steps  | "out of steps"
  rounding      | "lost to rounding"
}

// A root is given by its index in `Roots.distinct`.
pub type Ending = root(Int) | cycle(Cycle) | undecided(Doubt)

// The path holds the start, and then the guess after each step. It goes around a cycle once.
pub data Orbit { path: List<Complex>, ending: Ending }

data Target { gap: F64, nearness: F64, safe_radius: F64 }

pub type Solver {
  pub readonly roots: Roots,
  pub readonly method: Method,
  pub readonly max_steps: StepLimit,
  pub readonly tolerance: Tolerance?,
  targets: List<Target>,
  pushes_out: Bool,
  search_limit: StepLimit,
}
  claim @search_limit == course.search_limit(@roots, @method, @max_steps)
  claim @pushes_out == (@method.growth(@roots.degree) > 0)
  claim @targets.size == @roots.distinct.size
  claim every k in 0..@targets.size {
    identical(@targets[k].safe_radius, @method.safe_radius(@roots, k))
      and identical(@targets[k].gap, @roots.gap(k))
      and identical(@targets[k].nearness, nearness(@roots, k))
  }

// A guess is lost when rounding may have moved it by this share of the distances around it.
const lost_share = 0.01

// A guess that's flung far may still come back, so it's followed for as long as floats can hold it.
// At the step limit it's far out if it's this many times farther out than it began.
const runaway_factor = 1000.0
const overflow_size = 1e140

// A step that's under this share of its guess's size is short, since floats hold little more.
const always_short_share = 1e-14

// A step ties with the tolerance if it's under it by no more than a margin. This gives the margin's
// fixed part, which is 1e-12 of the tolerance. The rest is the step's estimated rounding error.
const tie_factor = 1.0 + 1e-12

// Any closer to a root, and working out a step would overflow.
const on_root_distance = 1e-150

pub fn Solver.new(
  roots: Roots,
  method: Method,
  max_steps: StepLimit,
  tolerance: Tolerance? = none,
) -> Solver {
  claim identical(result.roots, roots) and identical(result.method, method)
  claim result.max_steps == max_steps and identical(result.tolerance, tolerance)

  targets = List.filled_by(roots.distinct.size, k => {
    Target {
      gap: roots.gap(k),
      nearness: nearness(roots, k),
      safe_radius: method.safe_radius(roots, k),
    }
  })

  Solver {
    roots,
    method,
    max_steps,
    tolerance,
    targets,
    pushes_out: method.pushes_out(roots.degree),
    search_limit: search_limit(roots, method, max_steps),
  }
}

// Returns how many steps in all a guess gets to find the root that its short step counts for.
fn search_limit(roots: Roots, method: Method, max_steps: StepLimit) -> StepLimit {
  claim result == course.search_limit(roots, method, max_steps)

  if roots.distinct.all(root => method.attracts(root.multiplicity)) { return highest_limit }
  if roots.distinct.any(root => method.attracts(root.multiplicity)) {
    return max(max_steps, lingering_limit)
  }

  // No root attracts, so more steps would all be wasted.
  max_steps
}

// Returns how close a guess has to come to a root. That's 8 digits of it, or of the gap if another
// root is close by, but never more digits than a float can be relied on for.
fn nearness(roots: Roots, root: Int) -> F64 {
  size = roots.distinct[root].at.abs()
  max(1e-8 * min(max(size, 1.0), roots.gap(root)), 1e-12 * size)
}

// Whether `path` is what the method does from `start`. With a tolerance, it may stay on a root.
pub spec fn Solver.takes(self, start: Complex, path: [Complex]) -> Bool {
  path.size >= 1 and identical(path[0], start) and every k in 1..path.size {
    identical(path[k], path[k - 1] - @method.step(@roots, path[k - 1]).size)
      or (@tolerance is not none and @is_on_root(path[k - 1]) and identical(path[k], path[k - 1]))
  }
}

pub spec fn Solver.course(self, start: Complex) -> Course {
  Course { roots: @roots, method: @method, start, has_tolerance: @tolerance is not none }
}

pub fn Solver.follow(self, start: Complex) -> Orbit {
  claim @takes(start, result.path)

  // It never takes too many steps, and is only out of steps if it took them all.
  claim result.path.size - 1 <= @max_steps
  claim if result.ending is :undecided(:out_of_steps) { result.path.size - 1 == @max_steps }

  // A guess may linger forever by a root that doesn't attract, so it isn't followed for long then.
  claim before Solver.settle(_, _, limit) {
    limit <= max(@max_steps, 1000) or @course(start).every_root_attracts()
  }

  // It's as `settle` leaves it, unless there's a tolerance and it converges.
  claim if @tolerance is none or @course(start).destination(@max_steps) is none {
    identical(result, @settle(start, @max_steps))
  }

  // With a tolerance, it reaches a root just if it converges to that root, and takes a short step
  // within the limit. Its steps are counted up to the first such step.
  claim if @tolerance is some(tolerance) {
    plan = @course(start)
    match result.ending {
      :root(root) => plan.destination(@max_steps) == root
        and result.path.size >= 2
        and plan.is_short(result.path.size - 2, tolerance)
        and every n in 0..result.path.size - 2 { not plan.is_short(n, tolerance) }
      else => plan.destination(@max_steps) is none or not plan.has_short_step(@max_steps, tolerance)
    }
  }

  // Without that step, a guess that `settle` gives a root is out of steps. The rest end as they
  // did.
  claim if result.ending is not :root(_) {
    settled = @settle(start, @max_steps)
    if settled.ending is :root(_) {
      result.ending is :undecided(:out_of_steps)
    } else {
      identical(result, settled)
    }
  }

  // However short its steps, it's only said to reach a root if it comes within the safe radius.
  claim if result.ending is :root(k) {
    0 <= k < @roots.distinct.size and any n in 0..=100_000 {
      @course(start).guess(n).distance(@roots.distinct[k].at) <= @method.safe_radius(@roots, k)
    }
  }

  claim if result.ending is :root(k) and @method.growth(@roots.distinct[k].multiplicity) >= 0 {
    @roots.distinct[k].is_exact
  }

  orbit = @settle(start, @max_steps)
  proof course.ending_stays(@course(start), 0, @max_steps, @search_limit)
  tolerance = @tolerance else return orbit

  // A guess may take a short step and never converge, so that alone doesn't give it a root.
  if orbit.ending is :root(root) { return @stop_at_short_step(start, root, tolerance) }

  // Only the short step has to be within the limit, so it may take more steps to find its root.
  was_stopped =
    orbit.steps() == @max_steps and orbit.ending is :undecided(:out_of_steps | :ran_away)
  if not (was_stopped and @search_limit > @max_steps) { return orbit }
  if not @may_have_short_step(orbit.path, tolerance) { return orbit }

  :root(root) = @settle(start, @search_limit).ending else return orbit
  stopped = @stop_at_short_step(start, root, tolerance)
  if stopped.ending is :root(_) { stopped } else { orbit }
}

// This takes no steps, so it can't tell a tie from a short step.
fn Solver.may_have_short_step(self, path: [Complex], tolerance: Tolerance) -> Bool {
  proved require path.size == @max_steps + 1
  proved require every n in 0..path.size { identical(path[n], @course(path[0]).guess(n)) }
  claim if @course(path[0]).has_short_step(@max_steps, tolerance) { result }

  for n in 0..@max_steps {
    invariant every k in 0..n { not @course(path[0]).is_short(k, tolerance) }

    if @is_on_root(path[n]) or looks_short(path[n], path[n + 1], tolerance) { return true }
  }

  false
}

// Follows a guess that's known to converge to `root`, as far as a student's program would.
fn Solver.stop_at_short_step(self, start: Complex, root: Int, tolerance: Tolerance) -> Orbit {
  proved require @tolerance is not none
  claim @takes(start, result.path) and 2 <= result.path.size <= @max_steps + 1
  claim every n in 0..result.path.size - 2 { not @course(start).is_short(n, tolerance) }
  claim if @course(start).is_short(result.path.size - 2, tolerance) {
    result.ending is :root(own) and own == root
  } else {
    result.ending is :undecided(:out_of_steps) and result.path.size - 1 == @max_steps
  }

  var path: List<Complex> = [start], lean_error = 0.0
  spec plan = @course(start)
  while path.size <= @max_steps {
    invariant identical(path[path.size - 1], plan.guess(path.size - 1))
    invariant identical(lean_error, plan.lean_error(path.size - 1))

    // No step has been short yet, so the one that it stops at is the first.
    invariant every k in 0..path.size - 1 { not plan.is_short(k, tolerance) }

    z = path[path.size - 1]
    spec n = path.size - 1
    if @is_on_root(z) {
      prove plan.is_short(n, tolerance)
      path.push(z)
      return Orbit { path, ending: :root(root) }
    }

    step = @method.step(@roots, z)
    next = z - step.size
    path.push(next)

    step_error = rounding.step_error(step, z, @roots.degree, lean_error)
    prove is_short(z, next, tolerance, step_error) == plan.is_short(n, tolerance)
    if is_short(z, next, tolerance, step_error) { return Orbit { path, ending: :root(root) } }

    lean_error = rounding.lean_error_after(step, z, @roots.degree, lean_error)
  }

  Orbit { path, ending: :undecided(:out_of_steps) }
}

fn Solver.is_on_root(self, z: Complex) -> Bool {
  z.distance(@roots.distinct[@roots.nearest(z)].at) <= on_root_distance
}

fn looks_short(z: Complex, next: Complex, tolerance: Tolerance) -> Bool {
  length = z.distance(next)
  length < tolerance or length < always_short_share * z.abs()
}

// A step that's within its error of the tolerance is a tie, and isn't short. One under half of it
// is never a tie, or a guess whose error has outgrown the tolerance might never stop.
fn is_short(z: Complex, next: Complex, tolerance: Tolerance, step_error: F64) -> Bool {
  length = z.distance(next)
  is_clear = 2.0 * length < tolerance or tie_factor * length + step_error < tolerance
  (length < tolerance and is_clear) or length < always_short_share * z.abs()
}

// Follows a guess until it's clear how it ends, however short its steps are.
fn Solver.settle(self, start: Complex, limit: StepLimit) -> Orbit {
  claim @takes(start, result.path)
  claim every n in 0..result.path.size { identical(result.path[n], @course(start).guess(n)) }

  // A guess is only said to reach a root if it ends within that root's safe radius.
  claim if result.ending is :root(k) {
    0 <= k < @roots.distinct.size
      and result.path[result.path.size - 1].distance(@roots.distinct[k].at)
        <= @method.safe_radius(@roots, k)
  }

  // A root that doesn't attract only gets a guess that's on the true root, and so stays there.
  claim if result.ending is :root(k) and @method.growth(@roots.distinct[k].multiplicity) >= 0 {
    @roots.distinct[k].is_exact
      and result.path[result.path.size - 1].distance(@roots.distinct[k].at) <= 0.0
  }

  // Unless the method pushes distant guesses out, a runaway is a guess that can't take another
  // step, so no higher step limit could bring it home.
  claim if result.ending is :undecided(:ran_away) and not @pushes_out {
    not (@next(result.path[result.path.size - 1]).abs() < 1e140)
  }

  // It ends by the first rule that applies. If none does, it takes every step that it's allowed,
  // and has then run away just if it's far out and being pushed.
  claim match @course(start).ending(0, limit) {
    some(ending) => identical(result.ending, ending)
    none => result.path.size - 1 == limit
      and result.ending is :undecided(doubt)
      and doubt
        == if @pushes_out and @is_far_out(start, result.path[limit]) {
          :ran_away
        } else {
          :out_of_steps
        }
  }

  // It never takes too many steps, and is only out of steps if it took them all.
  claim result.path.size - 1 <= limit
  claim if result.ending is :undecided(:out_of_steps) { result.path.size - 1 == limit }

  // The steps to a root are counted up to the first guess that has arrived.
  claim if result.ending is :root(_) {
    every n in 0..result.path.size { @course(start).has_arrived(n) == (n == result.path.size - 1) }
  }

  // It's only in a cycle if its path ends with a whole lap, which comes back to where it began.
  claim if result.ending is :cycle(trap) {
    1 <= trap.period < result.path.size
      and @course(start).has_come_back(result.path.size - 1, trap.period)
  }

  var path: List<Complex> = [start], landmark = 0

  // On the border between two basins the true path never converges, and only rounding would tip it
  // into one of them. So the guess's error is followed too.
  var cautious_error = 0.0
  spec plan = @course(start)
  loop {
    invariant 1 <= path.size <= limit + 1
    invariant identical(path[..], plan.path(path.size - 1))
    invariant identical(path[path.size - 1], plan.guess(path.size - 1))
    invariant identical(cautious_error, plan.cautious_error(path.size - 1))
    invariant every k in 0..path.size - 1 { not plan.has_arrived(k) }
    invariant landmark == course.landmark(path.size - 1)
    invariant identical(plan.ending(0, limit), plan.ending(path.size - 1, limit))

    z = path[path.size - 1]
    nearest = @roots.nearest(z)
    distance = z.distance(@roots.distinct[nearest].at)
    spec n = path.size - 1
    prove nearest == plan.nearest(n) and identical(distance, plan.distance(n))
    prove @has_arrived(nearest, distance, cautious_error) == plan.has_arrived(n) by {
      arrives_as_planned(self, start, n)
    }

    if @has_arrived(nearest, distance, cautious_error) {
      return Orbit { path, ending: :root(nearest) }
    }

    // A guess that's exactly on a root here is on one that repels, so its error decides the rest.
    is_reliable =
      distance > 0.0 and cautious_error <= lost_share * (distance + @targets[nearest].gap)
    prove is_reliable == not plan.is_lost(n)
    if not is_reliable { return Orbit { path, ending: :undecided(:rounding) } }
    prove plan.ending_at(n) is none
    if path.size > limit {
      prove plan.ending(n, limit) is none

      // A guess that's far out is only leaving if the method keeps pushing it.
      doubt: Doubt = if @pushes_out and @is_far_out(start, z) { :ran_away } else { :out_of_steps }
      return Orbit { path, ending: :undecided(doubt) }
    }

    step = @method.step(@roots, z)
    prove identical(step, plan.step(n))
    next = z - step.size
    prove identical(next, plan.guess(n + 1))
    if not (next.abs() < overflow_size) {
      prove plan.ending_by_step(n) is some(:undecided(:ran_away))
      prove plan.ending(n, limit) is some(:undecided(:ran_away))
      return Orbit { path, ending: :undecided(:ran_away) }
    }

    cautious_error = rounding.cautious_error_after(step, z, distance, @roots.degree, cautious_error)
    path.push(next)
    prove identical(cautious_error, plan.cautious_error(n + 1))
    prove identical(path[..], plan.path(n + 1))

    if step.size == complex.zero and step.blur == 0.0 {
      prove plan.has_come_back(n + 1, 1)
      return Orbit { path, ending: :cycle(cycle.of([z])) }
    }

    if find_cycle(@roots, @method, path, landmark) is some(trap) {
      prove identical(plan.trap(n + 1), some(trap))
      prove plan.has_come_back(n + 1, trap.period)

      // A guess that lands on a root may be left circling it at the distance of a rounding error.
      if trap.stride <= cautious_error { return Orbit { path, ending: :undecided(:rounding) } }

      end = trap.first_lap_end(path)
      prove identical(path[end - 1], plan.guess(end - 1))
      prove identical(path[end - 2], plan.guess(end - 2))
      prove identical(path[end - 1 - trap.period], plan.guess(end - 1 - trap.period))
      prove plan.has_come_back(end - 1, trap.period)
      path.truncate(end)
      return Orbit { path, ending: :cycle(trap) }
    }

    prove plan.ending_by_step(n) is none
    landmark = cycle.next_landmark(landmark, path.size - 1)
  }
}

pub fn Solver.next(self, z: Complex) -> Complex { @method.next(@roots, z) }

fn Solver.has_arrived(self, root: Int, distance: F64, cautious_error: F64) -> Bool {
  claim if result and @targets[root].safe_radius == 0.0 { @roots.distinct[root].is_exact }

  target = @targets[root]
  zero = @roots.distinct[root]

  // With a tolerance, all that's needed here is which root the guess will converge to.
  is_certain = @tolerance is not none and cautious_error <= lost_share * (distance + target.gap)
  (distance <= target.nearness or is_certain)
    and distance <= target.safe_radius
    and cautious_error <= target.safe_radius - distance
    and (zero.is_exact or rounding.noise(zero.at.abs()) < target.safe_radius)
}

proof fn arrives_as_planned(solver: Solver, start: Complex, n: Int) {
  require 0 <= solver.course(start).nearest(n) < solver.roots.distinct.size

  claim {
    plan = solver.course(start)
    solver.has_arrived(plan.nearest(n), plan.distance(n), plan.cautious_error(n))
      == plan.has_arrived(n)
  }
}

fn Solver.is_far_out(self, start: Complex, end: Complex) -> Bool {
  center = @roots.distinct[0].at
  var reach = max(center.distance(start), @targets[0].gap)
  for root in @roots.distinct { reach = max(reach, center.distance(root.at)) }

  center.distance(end) > runaway_factor * reach
}

pub fn Orbit.steps(self) -> Int { @path.size - 1 }
