// Splits the real line into stretches, whose guesses end alike.
import ./basins { Pixel }
import ./orbit { Doubt, Ending }

// What the guesses of a stretch have in common. They may be in different cycles of one period.
pub type Fate = root(Int) | cycle(period: Int) | undecided(Doubt)

// It has the pixels from `first` to `last`, and each took from `fewest` to `most` steps.
pub data Stretch { first: Int, last: Int, fate: Fate, fewest: Int, most: Int }

const max_listed = 20

fn fate_of(ending: Ending) -> Fate {
  match ending {
    :root(root) => :root(root)
    :cycle(cycle) => :cycle(cycle.period)
    :undecided(doubt) => :undecided(doubt)
  }
}

spec fn Stretch.is_true_of(self, pixel: Pixel) -> Bool {
  @fewest <= pixel.steps <= @most and match @fate {
    :root(root) => pixel.ending is :root(own) and own == root
    :cycle(period) => pixel.ending is :cycle(cycle) and cycle.period == period
    :undecided(doubt) => pixel.ending is :undecided(own) and own == doubt
  }
}

// What it says is true of every guess in it, and some guess took its fewest steps and its most.
spec fn Stretch.describes(self, pixels: [Pixel]) -> Bool {
  0 <= @first <= @last < pixels.size
    and (every k in @first..=@last { @is_true_of(pixels[k]) })
    and (any k in @first..=@last { pixels[k].steps == @fewest })
    and (any k in @first..=@last { pixels[k].steps == @most })
}

pub fn find(pixels: [Pixel]) -> List<Stretch> {
  // Every guess is in exactly one stretch.
  claim every k in 0..pixels.size { result.count(run => run.first <= k <= run.last) == 1 }
  claim every run in result { run.describes(pixels) }

  // They go from left to right, and each is a whole run.
  claim every k in 1..result.size {
    result[k].first == result[k - 1].last + 1 and result[k].fate != result[k - 1].fate
  }

  var found = List<Stretch>(), first = 0
  while first < pixels.size {
    invariant every k in 0..pixels.size {
      found.count(run => run.first <= k <= run.last) == if k < first { 1 } else { 0 }
    }

    invariant if found.last() is some(before) {
      before.last + 1 == first
        and (first >= pixels.size or fate_of(pixels[first].ending) != before.fate)
    }

    run = starting_at(pixels, first)
    found.push(run)
    first = run.last + 1
  }

  found
}

fn starting_at(pixels: [Pixel], first: Int) -> Stretch {
  claim result.describes(pixels)
  claim result.first == first and result.fate == fate_of(pixels[first].ending)
  claim result.last + 1 == pixels.size or fate_of(pixels[result.last + 1].ending) != result.fate

  Pixel { ending, steps } = pixels[first]
  var run = Stretch { first, last: first, fate: fate_of(ending), fewest: steps, most: steps }
  while pixels.get(run.last + 1) is some(next) and fate_of(next.ending) == run.fate {
    run.last += 1
    run.fewest = min(run.fewest, next.steps)
    run.most = max(run.most, next.steps)
  }

  run
}

// Returns those with the most guesses, from left to right. Sorts are stable, so ties go left.
pub fn longest(all: [Stretch]) -> List<Stretch> {
  all.sorted_by(run => run.first - run.last).first_items(max_listed).sorted_by(run => run.first)
}
