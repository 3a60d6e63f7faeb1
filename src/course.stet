// The rules for how a guess ends, as README.md and NOTES.md give them. None of this is run.
// `Solver.follow` is proved to keep them, so they use numbers of their own and not its constants.
import ./complex { Complex }
import ./cycle { Cycle }
import ./method { Method, Step }
import ./orbit { Ending, StepLimit, Tolerance }
import ./roots { Roots }

// All that a method does from one start, with no step limit. Below, n counts the steps taken.
pub spec data Course { roots: Roots, method: Method, start: Complex, has_tolerance: Bool }

pub spec fn Course.guess(self, n: Int) -> Complex {
  if n <= 0 { @start } else { @guess(n - 1) - @method.step(@roots, @guess(n - 1)).size }
}

pub spec fn Course.path(self, n: Int) -> [Complex] {
  claim result.size == max(n, 0) + 1
  claim every k in 0..=n { identical(result[k], @guess(k)) }

  if n <= 0 { [@start] } else { @path(n - 1) + [@guess(n)] }
}

pub spec fn Course.step(self, n: Int) -> Step { @method.step(@roots, @guess(n)) }

pub spec fn Course.nearest(self, n: Int) -> Int { @roots.nearest(@guess(n)) }

// There's always a root, but a spec needs a value for every input.
spec fn Course.nearest_point(self, n: Int) -> Complex {
  @roots.distinct.get(@nearest(n))?.at else complex.zero
}

pub spec fn Course.distance(self, n: Int) -> F64 { @guess(n).distance(@nearest_point(n)) }

// Estimates how far rounding has taken the guess from its true path, with room to spare.
pub spec fn Course.cautious_error(self, n: Int) -> F64 {
  if n <= 0 { return 0.0 }

  share = 4.0 * F64.epsilon()
  step = @step(n - 1)
  noise = share * (@guess(n - 1).abs() + @distance(n - 1))
  step.stretch * (@cautious_error(n - 1) + noise) + noise + share * F64(@roots.degree) * step.blur
}

// It's within 1e-8 of a root, and so close that it can't leave, even allowing for its error and the
// root's. With a tolerance it needn't be within 1e-8, so long as its error hasn't passed 1%.
pub spec fn Course.has_arrived(self, n: Int) -> Bool {
  root = @nearest(n)
  size = @nearest_point(n).abs()
  radius = @method.safe_radius(@roots, root)
  is_near = @distance(n) <= max(1e-8 * min(max(size, 1.0), @roots.gap(root)), 1e-12 * size)
  (is_near or (@has_tolerance and @cautious_error(n) <= 0.01 * (@distance(n) + @roots.gap(root))))
    and @distance(n) <= radius
    and @cautious_error(n) <= radius - @distance(n)
    and (@roots.distinct.get(root)?.is_exact == true or 4.0 * F64.epsilon() * size < radius)
}

// It's right on a root, or its error has passed 1% of the distances around it.
pub spec fn Course.is_lost(self, n: Int) -> Bool {
  not (@distance(n) > 0.0 and @cautious_error(n) <= 0.01 * (@distance(n) + @roots.gap(@nearest(n))))
}

pub spec fn landmark(n: Int) -> Int {
  claim 0 <= result <= max(n, 0)

  if n <= 0 { return 0 }
  if n - landmark(n - 1) > landmark(n - 1) / 4 + 4 { n } else { landmark(n - 1) }
}

// The cycle that's noticed at this guess, by comparing it with the last landmark before it.
pub spec fn Course.trap(self, n: Int) -> Cycle? {
  orbit.find_cycle(@roots, @method, @path(n), landmark(n - 1))
}

// It's back where it was `period` steps ago, to within 1e-5 of its last step. For a period of 1,
// that step has to be 0.
pub spec fn Course.has_come_back(self, n: Int, period: Int) -> Bool {
  if period == 1 { return @step(n - 1).size == complex.zero }
  @guess(n).distance(@guess(n - period)) <= 1e-5 * @guess(n).distance(@guess(n - 1))
}

// How the guess ends without another step, if it does.
pub spec fn Course.ending_at(self, n: Int) -> Ending? {
  if @has_arrived(n) { return :root(@nearest(n)) }
  if @is_lost(n) { return :undecided(:rounding) }
  none
}

// How its next step ends it, if that does.
pub spec fn Course.ending_by_step(self, n: Int) -> Ending? {
  if not (@guess(n + 1).abs() < 1e140) { return :undecided(:ran_away) }
  if @step(n).size == complex.zero and @step(n).blur == 0.0 { return :cycle(cycle.of([@guess(n)])) }

  trap = try @trap(n + 1)
  if trap.stride <= @cautious_error(n + 1) { :undecided(:rounding) } else { :cycle(trap) }
}

// How a guess that has lasted n steps ends within the limit. It's none if the limit stops it.
pub spec fn Course.ending(self, n: Int, limit: StepLimit) -> Ending? {
  decreases limit - n

  if @ending_at(n) is some(ending) { return ending }
  if n >= limit { return none }
  if @ending_by_step(n) is some(ending) { return ending }
  @ending(n + 1, limit)
}

spec fn Course.last_digit(self, n: Int) -> F64 { F64.epsilon() * @guess(n).abs() }

spec fn Course.own_error(self, n: Int) -> F64 {
  4.0 * F64.epsilon() * F64(@roots.degree) * @step(n).blur
}

// Estimates the same as `cautious_error`, but with nothing to spare.
pub spec fn Course.lean_error(self, n: Int) -> F64 {
  if n <= 0 { return 0.0 }
  @step(n - 1).stretch * (@lean_error(n - 1) + @last_digit(n - 1)) + @own_error(n - 1)
}

// Estimates how much rounding has changed the length of the step from guess n.
spec fn Course.step_error(self, n: Int) -> F64 {
  @step(n).sway * (@lean_error(n) + @last_digit(n)) + @own_error(n) + 0.5 * @last_digit(n)
}

// The step from guess n is short. One from a root is 0, and one that ties with the tolerance isn't.
pub spec fn Course.is_short(self, n: Int, tolerance: Tolerance) -> Bool {
  length = @guess(n).distance(@guess(n + 1))
  is_clear = 2.0 * length < tolerance or (1.0 + 1e-12) * length + @step_error(n) < tolerance
  @distance(n) <= 1e-150 or (length < tolerance and is_clear) or length < 1e-14 * @guess(n).abs()
}

pub spec fn Course.has_short_step(self, limit: StepLimit, tolerance: Tolerance) -> Bool {
  any n in 0..limit { @is_short(n, tolerance) }
}

pub spec fn Course.every_root_attracts(self) -> Bool {
  every root in @roots.distinct { @method.growth(root.multiplicity) < 0 }
}

// How far a guess is followed to find its root. If every root attracts, the limit doesn't matter.
pub spec fn search_limit(roots: Roots, method: Method, limit: StepLimit) -> StepLimit {
  if every root in roots.distinct { method.growth(root.multiplicity) < 0 } { return 100_000 }
  if any root in roots.distinct { method.growth(root.multiplicity) < 0 } { return max(limit, 1000) }
  limit
}

// The root that it's found to converge to.
pub spec fn Course.destination(self, limit: StepLimit) -> Int? {
  some(:root(root)) = @ending(0, search_limit(@roots, @method, limit)) else return none
  root
}

// An ending that a lower limit allows is found under a higher one too.
pub proof fn ending_stays(course: Course, n: Int, few: StepLimit, many: StepLimit) {
  require few <= many
  decreases few - n

  claim if course.ending(n, few) is not none {
    identical(course.ending(n, many), course.ending(n, few))
  }

  if n < few { ending_stays(course, n + 1, few, many) }
}
