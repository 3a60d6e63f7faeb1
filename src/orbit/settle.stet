// Decides whether a guess reaches a root, is caught in a cycle, runs away or is lost to rounding.
part of orbit

// A guess is lost when rounding may have moved it by this share of the distances around it.
const lost_share = 0.01

// A guess that's flung far may still come back, so it's followed for as long as floats can hold it.
// At the step limit it's far out if it's this many times farther out than it began.
const runaway_factor = 1000.0
const overflow_size = 1e140

// What's worked out once for each root, to tell when a guess has arrived there.
data Target { gap: F64, nearness: F64, safe_radius: F64 }

// Returns how close a guess has to come to a root. That's 8 digits of it, or of the gap if another
// root is close by, but never more digits than a float can be relied on for.
fn nearness(roots: Roots, root: Int) -> F64 {
  size = roots.distinct[root].at.abs()
  max(1e-8 * min(max(size, 1.0), roots.gap(root)), 1e-12 * size)
}

// Follows a guess until it's clear how it ends, however short its steps are.
fn Solver.settle(self, start: Complex, limit: StepLimit) -> Orbit {
  claim @takes(start, result.path)
  claim every n in 0..result.path.size { identical(result.path[n], @course(start).guess(n)) }

  // A guess is only said to reach a root if it ends within that root's safe radius.
  claim if result.ending is :root(k) {
    0 <= k < @roots.distinct.size
      and result.path[result.path.size - 1].distance(@roots.distinct[k].at)
        <= @method.safe_radius(@roots, k)
  }

  // A root that doesn't attract only gets a guess that's on the true root, and so stays there.
  claim if result.ending is :root(k) and @method.growth(@roots.distinct[k].multiplicity) >= 0 {
    @roots.distinct[k].is_exact
      and result.path[result.path.size - 1].distance(@roots.distinct[k].at) <= 0.0
  }

  // Unless the method pushes distant guesses out, a runaway is a guess that can't take another
  // step, so no higher step limit could bring it home.
  claim if result.ending is :undecided(:ran_away) and not @pushes_out {
    not (@next(result.path[result.path.size - 1]).abs() < 1e140)
  }

  // It ends by the first rule that applies. If none does, it takes every step that it's allowed,
  // and has then run away just if it's far out and being pushed.
  claim match @course(start).ending(0, limit) {
    some(ending) => identical(result.ending, ending)
    none => result.path.size - 1 == limit
      and result.ending is :undecided(doubt)
      and doubt
        == if @pushes_out and @is_far_out(start, result.path[limit]) {
          :ran_away
        } else {
          :out_of_steps
        }
  }

  // It never takes too many steps, and is only out of steps if it took them all.
  claim result.path.size - 1 <= limit
  claim if result.ending is :undecided(:out_of_steps) { result.path.size - 1 == limit }

  // The steps to a root are counted up to the first guess that has arrived.
  claim if result.ending is :root(_) {
    every n in 0..result.path.size { @course(start).has_arrived(n) == (n == result.path.size - 1) }
  }

  // It's only in a cycle if its path ends with a whole lap, which comes back to where it began.
  claim if result.ending is :cycle(trap) {
    1 <= trap.period < result.path.size
      and @course(start).has_come_back(result.path.size - 1, trap.period)
  }

  var path: List<Complex> = [start], landmark = 0

  // On the border between two basins the true path never converges, and only rounding would tip it
  // into one of them. So the guess's error is followed too.
  var cautious_error = 0.0
  spec plan = @course(start)
  loop {
    invariant 1 <= path.size <= limit + 1
    invariant identical(path[..], plan.path(path.size - 1))
    invariant identical(path[path.size - 1], plan.guess(path.size - 1))
    invariant identical(cautious_error, plan.cautious_error(path.size - 1))
    invariant every k in 0..path.size - 1 { not plan.has_arrived(k) }
    invariant landmark == course.landmark(path.size - 1)
    invariant identical(plan.ending(0, limit), plan.ending(path.size - 1, limit))

    z = path[path.size - 1]
    nearest = @roots.nearest(z)
    distance = z.distance(@roots.distinct[nearest].at)
    spec n = path.size - 1
    prove nearest == plan.nearest(n) and identical(distance, plan.distance(n))
    prove @has_arrived(nearest, distance, cautious_error) == plan.has_arrived(n) by {
      arrives_as_planned(self, start, n)
    }

    if @has_arrived(nearest, distance, cautious_error) {
      return Orbit { path, ending: :root(nearest) }
    }

    // A guess that's exactly on a root here is on one that repels, so its error decides the rest.
    is_reliable =
      distance > 0.0 and cautious_error <= lost_share * (distance + @targets[nearest].gap)
    prove is_reliable == not plan.is_lost(n)
    if not is_reliable { return Orbit { path, ending: :undecided(:rounding) } }
    prove plan.ending_at(n) is none
    if path.size > limit {
      prove plan.ending(n, limit) is none

      // A guess that's far out is only leaving if the method keeps pushing it.
      doubt: Doubt = if @pushes_out and @is_far_out(start, z) { :ran_away } else { :out_of_steps }
      return Orbit { path, ending: :undecided(doubt) }
    }

    step = @method.step(@roots, z)
    prove identical(step, plan.step(n))
    next = z - step.size
    prove identical(next, plan.guess(n + 1))
    if not (next.abs() < overflow_size) {
      prove plan.ending_by_step(n) is some(:undecided(:ran_away))
      prove plan.ending(n, limit) is some(:undecided(:ran_away))
      return Orbit { path, ending: :undecided(:ran_away) }
    }

    cautious_error = rounding.cautious_error_after(step, z, distance, @roots.degree, cautious_error)
    path.push(next)
    prove identical(cautious_error, plan.cautious_error(n + 1))
    prove identical(path[..], plan.path(n + 1))

    if step.size == complex.zero and step.blur == 0.0 {
      prove plan.has_come_back(n + 1, 1)
      return Orbit { path, ending: :cycle(cycle.of([z])) }
    }

    if find_cycle(@roots, @method, path, landmark) is some(trap) {
      prove identical(plan.trap(n + 1), some(trap))
      prove plan.has_come_back(n + 1, trap.period)

      // A guess that lands on a root may be left circling it at the distance of a rounding error.
      if trap.stride <= cautious_error { return Orbit { path, ending: :undecided(:rounding) } }

      end = trap.first_lap_end(path)
      prove identical(path[end - 1], plan.guess(end - 1))
      prove identical(path[end - 2], plan.guess(end - 2))
      prove identical(path[end - 1 - trap.period], plan.guess(end - 1 - trap.period))
      prove plan.has_come_back(end - 1, trap.period)
      path.truncate(end)
      return Orbit { path, ending: :cycle(trap) }
    }

    prove plan.ending_by_step(n) is none
    landmark = cycle.next_landmark(landmark, path.size - 1)
  }
}

fn Solver.has_arrived(self, root: Int, distance: F64, cautious_error: F64) -> Bool {
  claim if result and @targets[root].safe_radius == 0.0 { @roots.distinct[root].is_exact }

  target = @targets[root]
  zero = @roots.distinct[root]

  // With a tolerance, all that's needed here is which root the guess will converge to.
  is_certain = @tolerance is not none and cautious_error <= lost_share * (distance + target.gap)
  (distance <= target.nearness or is_certain)
    and distance <= target.safe_radius
    and cautious_error <= target.safe_radius - distance
    and (zero.is_exact or rounding.noise(zero.at.abs()) < target.safe_radius)
}

proof fn arrives_as_planned(solver: Solver, start: Complex, n: Int) {
  require 0 <= solver.course(start).nearest(n) < solver.roots.distinct.size

  claim {
    plan = solver.course(start)
    solver.has_arrived(plan.nearest(n), plan.distance(n), plan.cautious_error(n))
      == plan.has_arrived(n)
  }
}

fn Solver.is_far_out(self, start: Complex, end: Complex) -> Bool {
  center = @roots.distinct[0].at
  var reach = max(center.distance(start), @targets[0].gap)
  for root in @roots.distinct { reach = max(reach, center.distance(root.at)) }

  center.distance(end) > runaway_factor * reach
}
