// Estimates how far rounding has taken a guess from its true path. There are two estimates. Each is
// 0 at the start, is stretched by every step, and gains that step's own error. They differ on
// purpose, in how much they add for the rounding of the guess itself.
//
// The cautious error decides whether a guess has reached a root, or is lost to rounding. If it were
// too small, a guess that only rounding tipped off a border would get a root's color. If it's too
// large, a pixel is merely gray. So it adds several last digits, before each step and after it.
//
// The lean error decides whether a step ties with the tolerance. Too large a margin miscounts steps
// just as too small a one does, so it has nothing to spare, and adds one last digit for each step.
import ./complex { Complex }
import ./method { Step }

// A few operations may leave an error of this share of a number's size.
const noise_share = 4.0 * F64.epsilon()

// Returns a cautious estimate of the rounding in a number of this size.
pub fn noise(size: F64) -> F64 { noise_share * size }

// Carries the cautious error over a step from z, which is `distance` from the nearest root.
pub fn cautious_error_after(step: Step, z: Complex, distance: F64, degree: Int, error: F64) -> F64 {
  added = noise(z.abs() + distance)
  step.stretch * (error + added) + added + own_error(step, degree)
}

// Carries the lean error over a step from z.
pub fn lean_error_after(step: Step, z: Complex, degree: Int, error: F64) -> F64 {
  step.stretch * (error + last_digit(z)) + own_error(step, degree)
}

// Estimates how much rounding has changed the length of a step from z. The guess and its root are
// each rounded by half of a last digit, and so is the next guess.
pub fn step_error(step: Step, z: Complex, degree: Int, lean_error: F64) -> F64 {
  step.sway * (lean_error + last_digit(z)) + own_error(step, degree) + 0.5 * last_digit(z)
}

// Returns the error that's made in working out a step, even from an exact guess.
fn own_error(step: Step, degree: Int) -> F64 { noise_share * F64(degree) * step.blur }

fn last_digit(z: Complex) -> F64 { F64.epsilon() * z.abs() }
