# Which Root Wins

This command is for a lecturer in numerical methods, whose students expect a nearby guess to find the
nearest root. You give it a polynomial, and it colors every starting guess by the root that Newton's or
Halley's method reaches from there. It also shows the traps, where a guess circles forever. It saves the
methods' maps side by side as a picture, and prints the roots, the counts and any paths that you trace.

## A first run
Build the program once, in this folder. Then compare two methods on a cubic, and trace the guess 0.

    stet release -o out/which-root-wins
    out/which-root-wins "z^3 - 2z + 2" -m newton -m halley --trace 0

The second command saves two maps as roots.svg, which a browser opens, and prints this report. Only
Newton's method has a trap.

    Roots of z^3 - 2z + 2
      root 1 = -1.76929
      root 2 = 0.884646 - 0.589743i
      root 3 = 0.884646 + 0.589743i

    480 x 480 guesses, center -0.442323, radius 2.1, at most 500 steps each

    Newton
      root 1              71,142   30.9%
      root 2              78,521   34.1%
      root 3              78,521   34.1%
      cycles               2,216    1.0%
        period 2: 0 → 1    2,216    1.0%
      undecided                0    0.0%
      total              230,400  100.0%
      20.6% of guesses reach a root that isn't their nearest.

    Halley
      root 1      78,812   34.2%
      root 2      75,794   32.9%
      root 3      75,794   32.9%
      cycles           0    0.0%
      undecided        0    0.0%
      total      230,400  100.0%
      13.6% of guesses reach a root that isn't their nearest.

    Trace A by Newton
      0 circles forever, with period 2: 0 → 1.
      0 → 1 → 0

    Trace A by Halley
      0 reaches root 1 in 7 steps, though root 2 was nearer.
      0 → 1 → 1.5 → 0.55 → -1.50847 → -1.75949 → -1.76929 → -1.76929

## Choosing what to show
Write the polynomial in quotes, expanded or factored, with decimals, fractions and `i`. You may call
its variable `z` or `x`. They are one variable, so `z^2 + x` is z^2 + z.

- Each `-m` adds a map, and `newton:0.5` multiplies every step by 0.5. Without `-m`, you get Newton,
  Halley and `newton:0.5`.
- Each `--trace`, or `-t`, prints and draws the path from one guess. A trace's path ordinarily has six
  digits, whatever the tolerance T is, so different guesses may read alike.
- `--center` and `--radius` choose the view, and `--size` is the number of pixels along its side.
- `-o` names the picture. The picture is SVG whatever its name, even `a.ppm`.
- `--help` lists all the options.

Here are two more commands to try.

    # This looks closely at Newton's trap, and traces the path from 0.1 into it.
    out/which-root-wins "z^3 - 2z + 2" -m newton --center 0 --radius 0.3 --trace 0.1 -o trap.svg

    # This has a double root, and a complex damping factor.
    out/which-root-wins "(z - 1)^2 (z^4 + 1)" -m halley:0.5 -m newton:1+0.6i -t 0.2+0.1i

## Reading a map
| A pixel that's | is a guess that |
|-|-|
| colored | reaches the root of that hue. Darker means more steps, by the scale under its map |
| white or pale gray | is caught in a cycle, which is drawn as a dashed line |
| black | is undecided, because it ran away |
| mid gray | is undecided, because it ran out of steps (`--steps`) |
| dark gray | is undecided, because rounding errors would decide its end, as on a border between roots |

More steps may bring a mid gray guess home. With `"z^20 - 1" -m newton`, 0.1 is flung out to 5e17,
is still undecided after the default 500 steps, and reaches a root in 800.

## The real line
`--real` studies only real guesses: `--size` of them, from center - radius to center + radius. The
coefficients, the center, the traced starts and the damping factors then have to be real.

    out/which-root-wins "x^3 - 2x^2 - 11x + 12" --real -m newton -s 11 -c 0 -r 5.5 -t 2.5

Only real roots count as nearest, and the report says which starts reach which root. This is an excerpt:

    9.1% of guesses reach a root that isn't their nearest.
    -5 to -2: root 1 in 0 to 5 steps
    -1: root 3 in 1 step
    0 to 2: root 2 in 0 to 4 steps
    3 to 5: root 3 in 0 to 6 steps

Each line after the first is a stretch of neighboring guesses that end alike, with their fewest and most
steps. It says nothing of the starts between those guesses, so a larger `--size` may find more stretches.
The 20 longest are listed.

The polynomial's graph takes the place of each map, above a strip that has a column for each guess,
colored as a pixel is. Ticks under the strip are halfway between neighboring real roots. A trace goes
from each guess to the curve, and then straight to the next guess, which for undamped Newton is along
the tangent. Trace A's first guesses are numbered A0, A1 and so on, and cycles are dashed.

## A class's own tolerance
A guess ordinarily reaches its root by coming within 1e-8 of it. With `--tolerance T` it does so at
the first step that's shorter than T, as in a student's program. T is from 1e-12 to 0.1.

    out/which-root-wins "x^2 - 2" --real -m newton -t 1 --tolerance 0.01

The short step is counted, ends the trace, and has to be among those that `--steps` allows. So a start on
a root takes 1 step, and this trace takes 3 in place of 4. This excerpt is the end of the report:

    1 reaches root 2 in 3 steps.
    1 → 1.5 → 1.41667 → 1.41422

A short step doesn't show that a guess converges. `x^2 + 0.0001` has no real root, yet a student's Newton
program may stop on it from a real start. It only does so if T is above 0.01, since no step there is
shorter than that. Here such a guess stays gray, and ends as it does without `--tolerance`. One that does
converge gets the root that it goes on to, even if its short step is far from there.

## How far to trust it
It's proved that the counts are those of the pixels and add up to the picture's size, that each root keeps
its own color in every map, and that a pixel ends as a trace from its guess does. That a pixel which never
converges gets no root's color is partly proved and partly tested. Finding the roots, the formulas for the
steps, and writing the report and the picture are only tested. The sections from "What's proved" on have
the details.

## The fine print
### Runaways
A guess has run away if a step divides by zero or passes 1e140, which is as far as it's followed. One
that's stopped by `--steps` has only run away if it's far out, and its method pushes distant guesses
farther out. With damping factor a (1 if undamped) and degree n, counting repeated roots, that means
|1 - a/n| > 1 for Newton, and |1 - 2a/(n + 1)| > 1 for Halley.

### The margin for a step of exactly T
A step of exactly T isn't short, and one that rounding can't tell from T counts as exactly T. That margin
is 1e-12 of T, plus an estimate of the step's rounding error. The estimate is ordinarily about 3e-16 of
the guess's size, and is more if earlier steps have left an error in the guess, as a very long one does.
The margin is never over half of T. A step under 1e-14 of its guess's size is short whatever T is.

### Limits
- A guess that drifts too slowly to see is said to circle forever. Every guess of `z^2 - 1` is under
  `newton:1.9999999999`, though its roots attract. So is 1 + 1e-15 on `z^3 - 5z`, beside a cycle that
  repels.
- Past 16 roots, some colors look alike. No color is shared, but roots 2 and 18 have shades within 5
  of 255 in each of red, green and blue.
- The graph's scale fits the tallest bend in view. To see a far smaller one, zoom in with `--center`
  and `--radius`.
- With `--tolerance`, a guess that has taken its short step is followed past `--steps` to find its root,
  and stays gray if that isn't enough. If every root attracts, it gets 100,000 steps in all. Most guesses
  under `newton:1e-9` use them up, so that map takes minutes. A smaller `--size` helps.
- If some root doesn't attract, as with `newton:2` and a simple root, it gets only 1,000 steps in all, or
  `--steps` if that's more. So raise `--steps` if the other roots attract very slowly.
- A step of exactly T can still be short in two cases. It may be a few percent over 1e-14 of its guess's
  size, and be rounded to under that, as the step from 99.999999999999 on `x - 100` is with T = 1e-12. Or
  rounding may have taken over half of it, which needs an earlier step some 1e15 times as long, or errors
  that have grown as much.

NOTES.md has the finer rules, and the limits on input.

## What's proved
The proofs are about the program's floating-point steps, in runs that finish. They begin once the
formula is read and its roots are found, and stop at the pixels' colors, the rows of counts and the
stretches. What they say of a map and its pixels holds for a strip and its columns too.

A pixel that never converges must never get a root's color, and that's only partly proved. The program
works out a *safe radius* for each root, within which every guess should converge to it. It's proved
that a guess only gets a root's color by coming within that radius. It's only tested that the radius is
safe, as src/method.stet argues, and that it wasn't rounding that brought the guess there.

**Maps and counts**
- Map k is of the k-th method asked for, with the step limit and the size asked for, and the
  tolerance that was read. All the maps use one list of roots, in one order.
- Each pixel ends as the path from its guess does, and after as many steps. That this guess is the
  pixel's middle is only tested.
- The counts for roots, cycles and undecided pixels are those of the map's pixels, and they add up
  to its size. So do the main rows of the table of counts, and each root's row has its own count.

**Colors**
- A pixel that reached a root has one of that root's 24 shades, whatever the method. No two roots
  share a color. Every other pixel has the gray that the table above gives it.
- A pixel's shade is the one that the map's scale gives for its steps, and a higher shade is darker.
  That the scale gives more steps a higher shade is only tested.

**How a guess ends, without `--tolerance`**
- A path begins at its guess, follows the program's steps, and never takes more than `--steps`.
- A guess ends as soon as it reaches a root, is lost to rounding, runs away or is found in a cycle.
  It's only out of steps if none of those happened, and it took them all. src/course.stet has the
  exact rules. They take the program's word for each step and its error, the nearest root, the safe
  radius and whether there's a cycle.
- A guess is only said to reach a root if its path ends within that root's safe radius. Its steps are
  counted up to the first guess that's close enough.
- With damping factor a, a root of multiplicity n is said to attract just if |1 - a/n| < 1 for Newton,
  or |1 - 2a/(n + 1)| < 1 for Halley. One that doesn't attract only gets a guess that's right on it,
  and only if the root was found to be exactly a float. Finding that out is only tested.
- A guess is only said to be in a cycle if its trace ends by standing still, or by coming back to
  where it was one period earlier, to within 1e-5 of its last step. That the rest of that lap is
  retraced too is only tested.
- A method is found to push distant guesses out just when the formula above says so. Otherwise a
  guess is only called a runaway if its next step divides by zero or passes 1e140.
- A higher step limit only changes the ending of a guess that the lower one stopped. So unless its
  method pushes distant guesses out, a guess that settles with more steps is never a runaway with
  fewer.

**With `--tolerance`**
- A path still follows the program's steps, except that it may stay on a root, and never takes more
  than `--steps`. What's said above of cycles, runaways and a higher step limit still holds.
- A guess reaches a root just if it takes a short step within the limit, and is found to converge to
  that root. Its steps are counted up to the first short one.
- A step is short if it's under T by more than the margin, or under 1e-14 of its guess's size. The proof
  measures it between rounded guesses. That the margin covers their rounding, so that a step of exactly
  T isn't short, is only tested, against steps in exact arithmetic.
- A guess is only found to converge if it comes within the root's safe radius in the 100,000 or 1,000
  steps that the limits above give it, and isn't lost to rounding first. So one that does converge may
  stay gray, though it took a short step. No guess is followed for longer than that.
- A root that doesn't attract still only gets a guess that's right on it.
- A guess that's found to converge within the limit, but takes no short step, is out of steps.
- With a looser tolerance, a guess that reaches a root still reaches that root, in no more steps.

**The real line**
- With `--real`, every column's guess, traced start and damping factor is real. If the polynomial was
  found to be real, so is every guess that follows them.
- Every guess is in exactly one stretch. The stretches go from left to right, and two neighbors never
  end alike.
- Each guess of a stretch has its root, its period or its reason, and the stretch's fewest and most
  steps are those of its guesses. Choosing the 20 to list, and writing their lines, is only tested.

## What's checked on every run
Every run checks that the roots that it found are apart. If they aren't, the polynomial is refused.

## What's only tested
Tests check each of these, but no proof does.
- The formula and the options are read correctly. The roots, their order and their multiplicities are
  found, which is what gives a repeated root one color.
- The steps are the textbook's.
- The estimate of rounding errors covers the true error of random steps, as exact arithmetic gives it.
  It's cautious, so a guess that wanders for long may be lost to rounding though it would converge.
- `--tolerance` doesn't change the ending of a guess that never converges.
- The search for a cycle finds one, and its shortest period. Different cycles are told apart, and so are
  the guesses that are far out from those that aren't.
- The real roots are told from the others, a real guess never reaches another, and the nearest real root
  is found.
- A strip has the same guesses as the middle row of a map, and so the same endings.
- The graph and its scale are the polynomial's, and each drawn step starts on the curve and aims at the
  next guess. src/picture.tests and src/plot.tests read them back, and compare them with its values.
- A root's shades look like one hue.
- The report and the SVG say what was found. src/picture.tests reads the picture back, and checks its
  pixels, swatches, scales, tables and marks against each other and against the maps. src/report.tests
  reads traces and cycles back, and checks their digits.

test/reference.py compares saved pictures with the textbook methods, run with 55 digits or more, for
real and complex coefficients and damping. It checks each pixel's root and shade, or its kind of gray.
It checks strips in the same way, and the report's stretches with them, with `--tolerance` and without.

## For the next programmer
`stet test` runs the quick tests. A change has to pass `stet prove --thorough`, and then
`stet test --thorough --scripts`. These files are all in src/.

| To change | start in |
|-|-|
| what's read from the command line | options.stet and formula.stet |
| how the roots are found | roots.stet |
| a method's step | method.stet |
| how a guess ends | orbit.stet, its parts in orbit/, cycle.stet and rounding.stet |
| the counts and the stretches | basins.stet and stretches.stet |
| the report's words, or its digits | report.stet, or digits.stet |
| the picture's layout, or its colors | picture.stet, or palette.stet |
| what's drawn on a map, or on a graph | overlay.stet, or plot.stet. They share canvas.stet, ticks.stet and marks.stet |

A module's tests are beside it, and the tests of whole commands are in src/command/, with a file for each
subject. src/course.stet, the other spec functions, src/textbook.tests and test/reference.py restate the
rules on purpose, with numbers of their own. Keep them apart from the code that they check.
