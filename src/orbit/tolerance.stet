// Stops a guess at its first short step, as a student's program does.
//
// A guess may take a short step and never converge, so that alone doesn't give it a root. `settle`
// first finds the root, and the guess is then followed again to count its steps. `is_short` is the
// rule for a short step.
part of orbit

// A student's program stops at the first step that's shorter than this.
pub type Tolerance = F64 where 1e-12 <= it <= 0.1

// A step that's under this share of its guess's size is short, since floats hold little more.
const always_short_share = 1e-14

// A step ties with the tolerance if it's under it by no more than a margin. This gives the margin's
// fixed part, which is 1e-12 of the tolerance. The rest is the step's estimated rounding error.
const tie_factor = 1.0 + 1e-12

// Any closer to a root, and working out a step would overflow.
const on_root_distance = 1e-150

// Guesses may linger forever by a root that doesn't attract. If there is one, a guess that has
// taken its short step is only followed for this many steps to find its root.
const lingering_limit = 1_000

// Counts a converging guess's steps as a student's program does. Any other stays as it settled.
fn Solver.recount(self, start: Complex, take settled: Orbit, tolerance: Tolerance) -> Orbit {
  proved require @tolerance is not none
  proved require settled.path.size >= 1
  proved require every n in 0..settled.path.size {
    identical(settled.path[n], @course(start).guess(n))
  }

  proof course.ending_stays(@course(start), 0, @max_steps, @search_limit)
  if settled.ending is :root(root) { return @stop_at_short_step(start, root, tolerance) }

  // Only the short step has to be within the limit, so it may take more steps to find its root.
  was_stopped =
    settled.steps() == @max_steps and settled.ending is :undecided(:out_of_steps | :ran_away)
  if not (was_stopped and @search_limit > @max_steps) { return settled }
  if not @may_have_short_step(settled.path, tolerance) { return settled }

  :root(root) = @settle(start, @search_limit).ending else return settled
  stopped = @stop_at_short_step(start, root, tolerance)
  if stopped.ending is :root(_) { stopped } else { settled }
}

// Follows a guess that's known to converge to `root`, as far as a student's program would.
fn Solver.stop_at_short_step(self, start: Complex, root: Int, tolerance: Tolerance) -> Orbit {
  proved require @tolerance is not none
  claim @takes(start, result.path) and 2 <= result.path.size <= @max_steps + 1
  claim every n in 0..result.path.size - 2 { not @course(start).is_short(n, tolerance) }
  claim if @course(start).is_short(result.path.size - 2, tolerance) {
    result.ending is :root(own) and own == root
  } else {
    result.ending is :undecided(:out_of_steps) and result.path.size - 1 == @max_steps
  }

  var path: List<Complex> = [start], lean_error = 0.0
  spec plan = @course(start)
  while path.size <= @max_steps {
    invariant identical(path[path.size - 1], plan.guess(path.size - 1))
    invariant identical(lean_error, plan.lean_error(path.size - 1))

    // No step has been short yet, so the one that it stops at is the first.
    invariant every k in 0..path.size - 1 { not plan.is_short(k, tolerance) }

    z = path[path.size - 1]
    spec n = path.size - 1
    if @is_on_root(z) {
      prove plan.is_short(n, tolerance)
      path.push(z)
      return Orbit { path, ending: :root(root) }
    }

    step = @method.step(@roots, z)
    next = z - step.size
    path.push(next)
    step_error = rounding.step_error(step, z, @roots.degree, lean_error)
    prove is_short(z, next, tolerance, step_error) == plan.is_short(n, tolerance)
    if is_short(z, next, tolerance, step_error) { return Orbit { path, ending: :root(root) } }

    lean_error = rounding.lean_error_after(step, z, @roots.degree, lean_error)
  }

  Orbit { path, ending: :undecided(:out_of_steps) }
}

// A step that's within its error of the tolerance is a tie, and isn't short. One under half of it
// is never a tie, or a guess whose error has outgrown the tolerance might never stop.
fn is_short(z: Complex, next: Complex, tolerance: Tolerance, step_error: F64) -> Bool {
  length = z.distance(next)
  is_clear = 2.0 * length < tolerance or tie_factor * length + step_error < tolerance
  (length < tolerance and is_clear) or length < always_short_share * z.abs()
}

// A guess that's on a root takes a step of 0, which is short.
fn Solver.is_on_root(self, z: Complex) -> Bool {
  z.distance(@roots.distinct[@roots.nearest(z)].at) <= on_root_distance
}

// Returns how many steps in all a guess gets to find the root that its short step counts for.
fn search_limit(roots: Roots, method: Method, max_steps: StepLimit) -> StepLimit {
  claim result == course.search_limit(roots, method, max_steps)

  if roots.distinct.all(root => method.attracts(root.multiplicity)) { return highest_limit }
  if roots.distinct.any(root => method.attracts(root.multiplicity)) {
    return max(max_steps, lingering_limit)
  }

  // No root attracts, so more steps would all be wasted.
  max_steps
}

// This only saves time, by ruling out a long search that couldn't change the ending. It has the
// guesses but not their errors, so it lets ties through, but it never misses a short step.
fn Solver.may_have_short_step(self, path: [Complex], tolerance: Tolerance) -> Bool {
  proved require path.size == @max_steps + 1
  proved require every n in 0..path.size { identical(path[n], @course(path[0]).guess(n)) }
  claim if @course(path[0]).has_short_step(@max_steps, tolerance) { result }

  for n in 0..@max_steps {
    invariant every k in 0..n { not @course(path[0]).is_short(k, tolerance) }

    z = path[n]
    length = z.distance(path[n + 1])
    if @is_on_root(z) or length < tolerance or length < always_short_share * z.abs() { return true }
  }

  false
}
