# Which Root Wins

Colors every starting guess by the root that Newton's or Halley's method reaches from it, and shows
the traps where a guess circles forever. It saves the maps side by side as an SVG picture, and prints
the roots, the counts and any traced paths.

    stet release -o out/which-root-wins

    # Newton, Halley and damped Newton, saved as roots.svg. Only Newton has a trap.
    out/which-root-wins "z^3 - 2z + 2"

    # A close look at that trap, with the path from 0.1.
    out/which-root-wins "z^3 - 2z + 2" -m newton --center 0 --radius 0.3 --trace 0.1 -o trap.svg

    # A double root, and a complex damping factor.
    out/which-root-wins "(z - 1)^2 (z^4 + 1)" -m halley:0.5 -m newton:1+0.6i -t 0.2+0.1i

A polynomial is written in `z` or `x`, expanded or factored, with decimals, fractions and `i`. Each
`-m` adds a map, and `newton:0.5` multiplies every step by 0.5. `--help` lists all the options.

| A pixel that's | is a guess that |
|-|-|
| colored | reaches the root of that hue. Darker means more steps, by the scale under its map |
| white or pale gray | is caught in a cycle, which is drawn as a dashed line |
| black | is undecided, because it ran away |
| mid gray | is undecided, because it ran out of steps (`--steps`) |
| dark gray | is undecided, because rounding errors would decide its end, as on a border between roots |

More steps may bring a mid gray guess home. With `"z^20 - 1" -m newton`, 0.1 is flung out to 5e17,
is still undecided after the default 500 steps, and reaches a root in 800.

A guess has run away if a step divides by zero or passes 1e140, which is as far as it's followed. One
that's stopped by `--steps` has only run away if it's far out, and its method pushes distant guesses
farther out. With damping factor a (1 if undamped) and degree n, counting repeated roots, that means
|1 - a/n| > 1 for Newton, and |1 - 2a/(n + 1)| > 1 for Halley.

## What's proved
- The counts for roots, cycles and undecided pixels are those of the map's pixels, and they add up
  to its size. So do the main rows of the table of counts.
- A pixel is gray, black or white unless it reached a root, and then it never is.
- A guess is only said to reach a root if its path ends within the safe radius worked out for that
  root. That every guess within this radius converges is argued in src/method.stet, and only tested.
- A path begins at its guess and follows the program's steps, and each pixel ends as the path from
  its middle does.
- Unless its method was found to push distant guesses out, a guess is only called a runaway if its
  next step divides by zero or passes 1e140. Finding which methods do that is only tested.
- All the maps use one list of roots, in one order.

## What's only tested
- Finding the roots and their multiplicities. That the roots found are apart is checked on every run.
- That the steps are the textbook's, and that rounding doesn't give a root's color to a guess that
  never converges. test/reference.py compares saved pictures with a 55-digit calculation.
- Noticing cycles and runaways, and that fewer steps never make a runaway of a guess that settles,
  under a method that draws distant guesses back.
- That a root's hue is the same in every map, and that no two roots share a color.
- Reading the formula, and writing the SVG and the report.

NOTES.md has the finer rules and the limits.
