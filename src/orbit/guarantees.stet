// Proofs about whole runs of `Solver.follow`. None of this is run.
part of orbit

// Compares two runs from one start, which differ only in their step limits.
pub proof fn more_steps(hasty: Solver, patient: Solver, start: Complex) {
  require identical(hasty.roots, patient.roots), identical(hasty.method, patient.method)
  require identical(hasty.tolerance, patient.tolerance), hasty.max_steps <= patient.max_steps

  // A higher limit only changes the ending of a guess that the lower one stopped.
  claim if hasty.follow(start) returns short and patient.follow(start) returns long {
    identical(short.ending, long.ending)
      or (short.path.size - 1 == hasty.max_steps
        and short.ending is :undecided(:out_of_steps | :ran_away))
  }

  // A guess that reaches a root or a cycle when given more steps is never called a runaway when
  // given fewer, unless its method pushes distant guesses out.
  claim if hasty.follow(start) returns short and patient.follow(start) returns long {
    if long.ending is :root(_) | :cycle(_) and hasty.method.growth(hasty.roots.degree) <= 0 {
      short.ending is not :undecided(:ran_away)
    }
  }

  course.ending_stays(hasty.course(start), 0, hasty.max_steps, patient.max_steps)
  course.ending_stays(hasty.course(start), 0, hasty.max_steps, hasty.search_limit)
  course.ending_stays(hasty.course(start), 0, hasty.search_limit, patient.search_limit)
}

// Compares two runs from one start, which differ only in their tolerances.
pub proof fn looser_tolerance(tight: Solver, loose: Solver, start: Complex) {
  require identical(tight.roots, loose.roots), identical(tight.method, loose.method)
  require tight.max_steps == loose.max_steps
  require tight.tolerance is some(small) and loose.tolerance is some(large) and small <= large

  // A guess that reaches a root still reaches that root, and in no more steps.
  claim if tight.follow(start) returns slow and loose.follow(start) returns quick {
    if slow.ending is :root(_) {
      identical(quick.ending, slow.ending) and quick.path.size <= slow.path.size
    }
  }

  (some(tighter), some(looser)) = (tight.tolerance, loose.tolerance) else return
  plan = tight.course(start)

  // Both runs take the same steps, and one that's short for the tighter is short for the looser.
  prove every n in 0..tight.max_steps {
    if plan.is_short(n, tighter) { plan.is_short(n, looser) }
  }
}

// With a real polynomial and damping factor, every guess that follows a real one is real.
pub proof fn stays_real(solver: Solver, start: Complex) {
  require solver.roots.is_real, solver.method.damping.im == 0.0, start.im == 0.0

  claim if solver.follow(start) returns orbit {
    every k in 0..orbit.path.size { orbit.path[k].im == 0.0 }
  }

  orbit = solver.follow(start)
  prove every k in 0..orbit.path.size { orbit.path[k].im == 0.0 } by {
    is_real_at(solver, start, orbit.path, k)
  }
}

proof fn is_real_at(solver: Solver, start: Complex, path: [Complex], k: Int) {
  require solver.roots.is_real, solver.method.damping.im == 0.0, start.im == 0.0
  require solver.takes(start, path), 0 <= k < path.size
  decreases k

  claim path[k].im == 0.0

  if k > 0 {
    is_real_at(solver, start, path, k - 1)
    if not identical(path[k], path[k - 1]) {
      difference_is_real(path[k - 1], solver.method.step(solver.roots, path[k - 1]).size, path[k])
    }
  }
}

proof fn difference_is_real(z: Complex, step: Complex, next: Complex) {
  require z.im == 0.0, step.im == 0.0, identical(next, z - step)

  claim next.im == 0.0
}
