// Notices when a path has begun to repeat itself.
import ./complex { Complex }

pub data Cycle {
  period: Int,
  anchor: Complex,  // one of its points, and the same one wherever the cycle was entered
  stride: F64,      // the length of the step that leads to the anchor
}

// These are shares of a step's length, so that a guess that's creeping along, or spiraling slowly
// into a root, isn't taken for one that has come back.
const return_share = 1e-9
const match_share = 1e-5

// A gap this small beside the guess itself is only rounding.
const negligible_gap_share = 1e-12

// Returns the step whose guess the later ones are compared with. As in Brent's algorithm, it moves
// on less and less often, so that a cycle of any period is noticed in the end.
pub fn next_landmark(landmark: Int, steps: Int) -> Int {
  if steps - landmark > landmark / 4 + 4 { steps } else { landmark }
}

// Returns the cycle that the path is caught in, if it has just come back to the landmark.
pub fn detect(path: [Complex], landmark: Int, next: fn(Complex) -> Complex) -> Cycle? {
  require 0 <= landmark < path.size - 1

  // The guess is back where it was at the landmark, and where it was one period ago.
  claim if result is some(cycle) {
    last = path.size - 1
    2 <= cycle.period <= last - landmark
      and not (path[last].distance(path[landmark]) > 1e-9 * path[last].distance(path[last - 1]))
      and path[last].distance(path[last - cycle.period])
        <= 1e-5 * path[last].distance(path[last - 1])
  }

  z = path[path.size - 1]
  stride = z.distance(path[path.size - 2])
  gap = z.distance(path[landmark])
  if stride == 0.0 or gap > return_share * stride { return none }

  // These are the lap since the landmark, and the one after it.
  lap = path.size - 1 - landmark
  var laps = copy path[landmark..]
  for k in 0..lap {
    invariant laps.size == lap + 1 + k and identical(laps[..=lap], path[landmark..])

    // One long step would hide a guess's gap, so each has to return as closely as this one did.
    laps.push(next(laps[lap + k]))
    if not comes_back(laps, lap + k + 1, lap, return_share) { return none }
  }

  // If the gap grows, the guess is only passing a cycle that repels it.
  if not (z.distance(laps[2 * lap]) <= max(gap, negligible_gap_share * (z.abs() + stride))) {
    return none
  }

  // A guess that closes in from alternate sides comes back closer after two laps than after one.
  for period in 2..=lap {
    if repeats(laps, period) { return of(laps[lap..lap + period]) }
  }

  none
}

// Every guess has to come back, and not just one. After a very long step, any two guesses would
// seem close.
fn repeats(guesses: [Complex], period: Int) -> Bool {
  every k in period..guesses.size { comes_back(guesses, k, period) }
}

fn comes_back(guesses: [Complex], k: Int, period: Int, share: F64 = match_share) -> Bool {
  guesses[k].distance(guesses[k - period]) <= share * guesses[k].distance(guesses[k - 1])
}

pub fn of(points: [Complex]) -> Cycle {
  claim result.period == points.size

  // The odd slant avoids ties between points that mirror each other.
  first = points.find_min_by(z => z.re + 0.318_309 * z.im) else panic("a cycle has a point")
  anchor = points[first]
  Cycle {
    period: points.size,
    anchor,
    stride: anchor.distance(points[(first + points.size - 1) % points.size]),
  }
}

// Every point has to match, since the step that leads to the anchor may be a very long one.
pub fn Cycle.is_same(self, other: Cycle, next: fn(Complex) -> Complex) -> Bool {
  if @period != other.period or @anchor.distance(other.anchor) > match_share * @stride {
    return false
  }

  var own = @anchor, theirs = other.anchor
  for _ in 1..@period {
    before = replace(edit own, next(own))
    theirs = next(theirs)
    if own.distance(theirs) > match_share * own.distance(before) { return false }
  }

  true
}

// Returns how much of the path it takes to reach this cycle and go around it once. That lap is the
// first one after which every guess comes back.
pub fn Cycle.first_lap_end(self, path: [Complex]) -> Int {
  require 1 <= @period < path.size
  claim @period < result <= path.size
  claim result == path.size or comes_back(path, result - 1, @period)

  var end = path.size
  while end - 1 > @period and comes_back(path, end - 2, @period) { end -= 1 }
  end
}
