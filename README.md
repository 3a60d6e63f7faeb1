# Which Root Wins

Colors every starting guess by the root that Newton's or Halley's method reaches from it, and shows
the traps where a guess circles forever. It saves the maps side by side as an SVG picture, and prints
the roots, the counts and any traced paths.

    stet release -o out/which-root-wins

    # Newton, Halley and damped Newton, saved as roots.svg. Only Newton has a trap.
    out/which-root-wins "z^3 - 2z + 2"

    # A close look at that trap, with the path from 0.1.
    out/which-root-wins "z^3 - 2z + 2" -m newton --center 0 --radius 0.3 --trace 0.1 -o trap.svg

    # A double root, and a complex damping factor.
    out/which-root-wins "(z - 1)^2 (z^4 + 1)" -m halley:0.5 -m newton:1+0.6i -t 0.2+0.1i

A polynomial is written in `z` or `x`, expanded or factored, with decimals, fractions and `i`. Each
`-m` adds a map, and `newton:0.5` multiplies every step by 0.5. `--help` lists all the options.

| A pixel that's | is a guess that |
|-|-|
| colored | reaches the root of that hue. Darker means more steps, by the scale under its map |
| white or pale gray | is caught in a cycle, which is drawn as a dashed line |
| black | is undecided, because it ran away |
| mid gray | is undecided, because it ran out of steps (`--steps`) |
| dark gray | is undecided, because rounding errors would decide its end, as on a border between roots |

More steps may bring a mid gray guess home. With `"z^20 - 1" -m newton`, 0.1 is flung out to 5e17,
is still undecided after the default 500 steps, and reaches a root in 800.

A guess has run away if a step divides by zero or passes 1e140, which is as far as it's followed. One
that's stopped by `--steps` has only run away if it's far out, and its method pushes distant guesses
farther out. With damping factor a (1 if undamped) and degree n, counting repeated roots, that means
|1 - a/n| > 1 for Newton, and |1 - 2a/(n + 1)| > 1 for Halley.

## The real line
`--real` studies only real guesses: `--size` of them, from center - radius to center + radius. The
coefficients, the center, the traced starts and the damping factors then have to be real.

    out/which-root-wins "x^3 - 2x^2 - 11x + 12" --real -m newton -s 11 -c 0 -r 5.5 -t 2.5

Only real roots count as nearest, and the report says which starts reach which root:

    9.1% of guesses reach a root that isn't their nearest.
    -5 to -2: root 1 in 0 to 5 steps
    -1: root 3 in 1 step
    0 to 2: root 2 in 0 to 4 steps
    3 to 5: root 3 in 0 to 6 steps

Each line is a stretch of neighboring guesses that end alike. It says nothing of the starts between
those guesses, so a larger `--size` may find more stretches. The 20 longest are listed.

The polynomial's graph takes the place of each map, above a strip that has a column for each guess,
colored as a pixel is. Ticks under the strip are halfway between neighboring real roots. A trace goes
from each guess to the curve, and then straight to the next guess, which for undamped Newton is along
the tangent. Trace A's first guesses are numbered A0, A1 and so on, and cycles are dashed.

## A class's own tolerance
A guess ordinarily reaches its root by coming within 1e-8 of it. With `--tolerance T` it does so at
the first step that's shorter than T, as in a student's program. T is from 1e-12 to 0.1.

    out/which-root-wins "x^2 - 2" --real -m newton -t 1 --tolerance 0.01

The short step is counted, and has to be among those that `--steps` allows. So a start on a root takes
1 step, and this trace takes 3 in place of 4:

    1 reaches root 2 in 3 steps.
    1 → 1.5 → 1.41667 → 1.41422

A step of exactly T isn't short, and one that rounding can't tell from T counts as exactly T. That margin
is 1e-12 of T, plus an estimate of the step's rounding error. The estimate is ordinarily about 3e-16 of
the guess's size, and is more if earlier steps have left an error in the guess, as a very long one does.
The margin is never over half of T. A step under 1e-14 of its guess's size is short whatever T is.

A short step doesn't show that a guess converges. A student's program stops on `x^2 + 0.0001`, which
has no real root, but here such a guess stays gray, and ends as it does without `--tolerance`. One that
does converge gets the root that it goes on to, even if its short step is far from there.

## Limits
- A guess that drifts too slowly to see is said to circle forever. Every guess of `z^2 - 1` is under
  `newton:1.9999999999`, though its roots attract. So is 1 + 1e-15 on `z^3 - 5z`, beside a cycle that
  repels.
- Past 16 roots, some colors look alike. No color is shared, but roots 2 and 18 have shades within 5
  of 255 in each of red, green and blue.
- The graph's scale fits the tallest bend in view. To see a far smaller one, zoom in with `--center`
  and `--radius`.
- With `--tolerance`, a guess that has taken its short step is followed past `--steps` to find its root,
  and stays gray if that isn't enough. If every root attracts, it gets 100,000 steps in all. Most guesses
  under `newton:1e-9` use them up, so that map takes minutes. A smaller `--size` helps.
- If some root doesn't attract, as with `newton:2` and a simple root, it gets only 1,000 steps in all, or
  `--steps` if that's more. So raise `--steps` if the other roots attract very slowly.
- A step of exactly T can still be short in two cases. It may be a few percent over 1e-14 of its guess's
  size, and be rounded to under that. Or rounding may have taken over half of it, which needs an earlier
  step some 1e15 times as long, or errors that have grown as much.

## What's proved
The proofs are about the program's floating-point steps, in runs that finish. They begin once the
formula is read and its roots are found, and stop at the pixels' colors, the rows of counts and the
stretches. What they say of a map and its pixels holds for a strip and its columns too.

A pixel that never converges must never get a root's color, and that's only partly proved. The program
works out a *safe radius* for each root, within which every guess should converge to it. It's proved
that a guess only gets a root's color by coming within that radius. It's only tested that the radius is
safe, as src/method.stet argues, and that it wasn't rounding that brought the guess there.

**Maps and counts**
- Map k is of the k-th method asked for, with the step limit and the size asked for, and the
  tolerance that was read. All the maps use one list of roots, in one order.
- Each pixel ends as the path from its guess does, and after as many steps. That this guess is the
  pixel's middle is only tested.
- The counts for roots, cycles and undecided pixels are those of the map's pixels, and they add up
  to its size. So do the main rows of the table of counts, and each root's row has its own count.

**Colors**
- A pixel that reached a root has one of that root's 24 shades, whatever the method. No two roots
  share a color. Every other pixel has the gray that the table above gives it.
- A pixel's shade is the one that the map's scale gives for its steps, and a higher shade is darker.
  That the scale gives more steps a higher shade is only tested.

**How a guess ends, without `--tolerance`**
- A path begins at its guess, follows the program's steps, and never takes more than `--steps`.
- A guess ends as soon as it reaches a root, is lost to rounding, runs away or is found in a cycle.
  It's only out of steps if none of those happened, and it took them all. src/course.stet has the
  exact rules. They take the program's word for each step and its error, the nearest root, the safe
  radius and whether there's a cycle.
- A guess is only said to reach a root if its path ends within that root's safe radius. Its steps are
  counted up to the first guess that's close enough.
- With damping factor a, a root of multiplicity n is said to attract just if |1 - a/n| < 1 for Newton,
  or |1 - 2a/(n + 1)| < 1 for Halley. One that doesn't attract only gets a guess that's right on it,
  and only if the root was found to be exactly a float. Finding that out is only tested.
- A guess is only said to be in a cycle if its trace ends by standing still, or by coming back to
  where it was one period earlier, to within 1e-5 of its last step. That the rest of that lap is
  retraced too is only tested.
- A method is found to push distant guesses out just when the formula above says so. Otherwise a
  guess is only called a runaway if its next step divides by zero or passes 1e140.
- A higher step limit only changes the ending of a guess that the lower one stopped. So unless its
  method pushes distant guesses out, a guess that settles with more steps is never a runaway with
  fewer.

**With `--tolerance`**
- A path still follows the program's steps, except that it may stay on a root, and never takes more
  than `--steps`. What's said above of cycles, runaways and a higher step limit still holds.
- A guess reaches a root just if it takes a short step within the limit, and is found to converge to
  that root. Its steps are counted up to the first short one.
- A step is short if it's under T by more than the margin, or under 1e-14 of its guess's size. The proof
  measures it between rounded guesses. That the margin covers their rounding, so that a step of exactly
  T isn't short, is only tested, against steps in exact arithmetic.
- A guess is only found to converge if it comes within the root's safe radius in the 100,000 or 1,000
  steps that the limits above give it, and isn't lost to rounding first. So one that does converge may
  stay gray, though it took a short step. No guess is followed for longer than that.
- A root that doesn't attract still only gets a guess that's right on it.
- A guess that's found to converge within the limit, but takes no short step, is out of steps.
- With a looser tolerance, a guess that reaches a root still reaches that root, in no more steps.

**The real line**
- With `--real`, every column's guess, traced start and damping factor is real. If the polynomial was
  found to be real, so is every guess that follows them.
- Every guess is in exactly one stretch. The stretches go from left to right, and two neighbors never
  end alike.
- Each guess of a stretch has its root, its period or its reason, and the stretch's fewest and most
  steps are those of its guesses. Choosing the 20 to list, and writing their lines, is only tested.

## What's checked on every run
- That the roots found are apart. If they aren't, the polynomial is refused.

## What's only tested
- Reading the formula and the options, and finding the roots, their order and their multiplicities,
  which is what gives a repeated root one color.
- That the steps are the textbook's.
- The estimate of rounding errors, by comparing random steps with the same steps in exact arithmetic.
  It's cautious, so a guess that wanders for long may be lost to rounding though it would converge.
- That `--tolerance` doesn't change the ending of a guess that never converges.
- That the search for a cycle finds one, and its shortest period. Telling cycles apart, and whether
  a guess is far out.
- Which roots are real, that a real guess never reaches another, and which real root is nearest.
- That a strip has the same guesses as the middle row of a map, and so the same endings.
- The graph and its scale, and that each drawn step starts on the curve and aims at the next guess.
  src/picture.tests and src/plot.tests read them back, and compare them with the polynomial's values.
- That a root's shades look like one hue.
- Writing the report and the SVG. src/picture.tests reads the picture back, and checks its pixels,
  swatches, scales, tables and marks against each other and against the maps.
  src/report.tests reads traces and cycles back, and checks their digits.

test/reference.py compares saved pictures with the textbook methods, run with 55 digits or more, for
real and complex coefficients and damping. It checks each pixel's root and shade, or its kind of gray.
It checks strips in the same way, and the report's stretches with them, with `--tolerance` and without.

NOTES.md has the finer rules, and the limits on input.
