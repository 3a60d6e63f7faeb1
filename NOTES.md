# Notes

## Rules that must always hold
1. A pixel that never converges is never given a root's color, however soon it's given up on.
2. Each root has one color, even if it's repeated, and keeps it across all methods. Two different roots
   never share one.
3. The counts for roots, cycles and undecided pixels add up to the picture's size.
4. A trace is the path that the method takes. A guess ends the same way, after as many steps, in a trace,
   in a map and on a strip.
5. With a real polynomial and damping factor, a real guess never reaches a root that isn't real.
6. A guess that reaches a root or a cycle when given more steps is never called a runaway when given
   fewer, under a method that draws distant guesses back.
7. Every guess is in exactly one stretch, and a stretch's line is true of every guess in it.
8. Each drawn step starts on the curve and aims at the guess that the method takes next.
9. A looser tolerance never makes a guess take more steps to its root.
10. A step of exactly T is never short, unless it's under 1e-14 of its guess's size. The 1e-14 rule wins
    where rounding can't tell it from a step of exactly T. README.md's limits have that case, and the one
    other in which rounding defeats this rule.

## Other rules
These are the ones that neither SPEC.md nor README.md gives.

### Roots and the view
- Coefficients are exact, so `z^2 - 0.2z + 0.01` has one double root, and roots that are only close
  stay two. `1/2z` means `z/2`.
- Roots are numbered from left to right, and then from bottom to top. Two are in one column if their
  real parts differ by no more than a float's last digit at the roots' size.
- A pixel's guess is its exact middle, rounded to a float just as a traced start is. So only an odd
  `--size` puts guesses on a centered view's axes.
- The view frames the roots, and widens for a traced start that would be out of sight or close to
  its edge.
- A radius that wasn't given is never refused. A `--center` that's on the only root, or too near it for
  floats to hold a view of the gap, gets the radius that there is without `--center`.

### How a guess ends
- The 1e-8 within which a guess reaches a root grows with a root larger than 1, and shrinks when another
  root is nearer than that size.
- A root that doesn't attract a method, as with `newton:2.5`, is marked so. A start on one that no float
  holds, such as 0.1, is lost to rounding. A guess that lands on one later is undecided, as 5 is on
  `z^2 - 1` under `newton:2.5`.
- Whether a root attracts, and whether a method pushes distant guesses out, are decided exactly, from the
  damping factor as it was typed. So a simple root attracts `newton:1e-30`, and a triple root doesn't
  attract `newton:4.8+2.4i`, which only turns a guess around it. On a quadratic, `newton:4` and
  `newton:0.8+1.6i` don't push guesses out, and anything above `newton:4` does.
- At the step limit, a guess is far out if it's 1,000 times farther out than the roots and its start.
- A guess is lost to rounding when its estimated error passes 1% of the distances around it, or is
  as large as the cycle that it seems to be in.
- A step that divides by zero is a runaway, even if it was rounding that put the guess on that spot.
- Halley's method stands still where the slope is zero, even if only rounding makes it so. That's a
  cycle of period 1.

### Cycles
- A guess is in a cycle when each guess of a lap returns to within 1e-9 of the step that leads there,
  and it isn't drifting off.
- To tell a cycle's period, where a trace has gone around it and whether two cycles are the same,
  each guess is matched to within 1e-5 of the step that leads there. If rounding moves a cycle's
  points by more than that, it may be listed more than once, or with a multiple of its period.
- Each map lists and draws the four largest of the first 100 cycles that it meets, from the top
  left. The rest are counted as "other cycles".

### Digits
- A cycle's points are listed down to the fourth digit of its width, wherever it lies, so close cycles
  may read alike. Its width is the greatest distance between two of its points.
- A guess in a trace's path, or a point of a cycle of period 2 or more, gets 13 significant digits at
  most. The point of period 1, and the start in a trace's verdict, get 15.
- A trace leaves out a guess's digits that are some 14 places below the step that led to it.
- A stretch's ends get six digits, or the fewest more at which each reads unlike the guesses beside it.

### With `--real`
- A polynomial is refused if a coefficient isn't real once it's multiplied out. So `(x - i)(x + i)` is
  accepted, and `i x^2 - i` isn't, though its roots are real.
- The view is the one that a map would have, so roots that aren't real help to frame it.
- Whether a root is real is exact. The row of one that isn't has the note "(not real)" and no other.
- Guesses end alike, and so share a stretch, if they reach one root, are in cycles of one period, or are
  undecided for one reason. Only a root's stretch gives steps.
- A stretch's length is its number of guesses, and a tie for the 20 longest goes to the leftmost.
- The vertical scale always includes 0, and follows the curve to twice the height of the tallest bend
  in view, plus a margin. If there's no bend, or that would leave under 1/40 of the curve's width in
  sight, the curve's median height takes its place. The scale is linear.
- The scale reaches up to four times as far, if that takes in the curve's point at a traced start.
- A line that leaves the panel is cut off at its edge, and keeps its slope. A step that divides by
  zero or passes 1e140 has no next guess, and isn't drawn.
- Only a trace's first five guesses are numbered. A number is left out if it would cover another, and
  the starts are numbered first.

### With `--tolerance T`
- A guess that's right on a root, or within 1e-150 of it, takes a step of 0.
- With `--real`, the roots that aren't real still count in deciding when a guess is too close to a root
  to leave, so that a strip agrees with its map.
- A trace that never converges doesn't say where a student's program would stop. One whose short step
  is far from its root shows that by its last guess alone.
- T's range is checked exactly as it was typed. The setting ends with T, written as the radius is.

### Saving and exiting
- The picture replaces any file of its name. Bad input exits with 2, and a failed save with 1.

### Limits
Input beyond these is refused with a message.
- The degree is at most 64, so that each root has colors of its own.
- A coefficient has at most 300 digits over the common denominator, an exponent is at most 300, and
  brackets nest some 200 deep. The longest polynomial takes about two minutes to solve.
- Floats have to hold the result: different roots differ by over 1e-10 of their size, and the roots
  of the polynomial and of its derivative are 0, or from about 1e-90 to 1e90 in size.
- Each part of any other number is 0, or from 1e-100 to 1e100 in size, and pixels are at least 1e-15
  of the center's size apart.
- A damping factor's real part is above 0.
- A map is at most 2,048 pixels a side, which takes about 270 MB, and a guess gets at most 100,000
  steps.
