# Reviews

## 2027-01-07, at 45dea96
I found two bugs, both with `--tolerance`.

### Bugs
**1. With a tolerance, `newton:2` on a double root takes minutes in place of a second.**

    which-root-wins "(z - 1)^2 (z - 2)(z - 3)" -m newton:2 --tolerance 0.1

- Right: a few seconds. Doubling the step is the textbook's cure for a double root, the size and step
  limit are the defaults, and without `--tolerance` the same counts take 1.1 s. README.md warns of
  minutes only where guesses creep to a root, as under `newton:1e-9`.
- Seen: 228 s on four cores, with nothing printed meanwhile. Not one count differs from that of the
  1.1 s run: 108,878 reach root 1, and 121,522 are out of steps.
- Likewise `"x^3 - 3x + 2" -m newton:2 --tolerance 0.1` takes 58 s in place of 0.5 s, and
  `"z^2 (z - 0.1)" -m newton:2 --tolerance 0.01` takes 58 s in place of 0.3 s. `halley:2` is slow too.

**2. A step of exactly T can count as short, so the count is one too low.**

    which-root-wins "(x - 10)^2" -m newton -s 1 -t 10.0016 --tolerance 0.0001

- Right: 5 steps. They are 0.0008, 0.0004, 0.0002, 0.0001 and 0.00005 long. The ticket says "A step of
  exactly T isn't short enough", and NOTES.md says "Rounding doesn't make a step of exactly T short".
- Seen: `10.0016 reaches root 1 in 4 steps.` The same steps from 3.0016 on `(x - 3)^2` count as 5.
- Likewise on `x - 1` with `--tolerance 1e-6`, 1.000001 takes 1 step and its mirror image 0.999999
  takes 2. Both should take 2. Strips have it too:
  `"x - 5" --real -m newton -s 3 -c 5 -r 0.000015 --tolerance 1e-5` says "in 1 step" for "in 1 to 2 steps".

### Known gaps, for the owner to decide
README.md or NOTES.md allows each of these, but they could mislead a class.
1. Homework that's right can be "lost to rounding". On `x^3 - 2x + 2` with `--tolerance 1e-6`, Newton
   from -0.74 is lost after 46 steps. Plain floats and 300 digits both reach -1.769 in 54. Of the 401
   starts from -2 to 2 by 0.01, Halley loses 59. All 59 converge with 300 digits, and for 15 of them
   plain floats give the same count.
2. A student's program stops where the report gives no count. Newton from 0.3 on `x^2 + 0.0001`, with
   T = 0.1, is "lost to rounding after 42 steps", where a student stops after 2. This is NOTES.md's
   question 1.
3. A trace can "reach" a root that it's far from. Halley from 0.001 on `x^2 - 1`, with T = 0.01,
   "reaches root 2 in 1 step" at 0.003. This is NOTES.md's question 2.
4. A start on a root doesn't always take the ticket's 1 step. 0.1 on `(x - 1)^2 (x - 0.1)`, under
   `newton:2` with T = 0.01, is "lost to rounding after 0 steps".
5. Slow drift is called a cycle under an ordinary factor too. -2.00001 on `x^3 - 3x + 2` "circles
   forever" under `newton:2`, while -2.001, which closes in on -2 in the same way, is "still undecided".
6. Halley from 0 on `x^3 - 1` "circles forever, with period 1", though the textbook's step there is 0/0.

### What I tried
- 24,000 traces on 3,000 drawn polynomials, real and complex starts, with and without a tolerance,
  against the textbook steps with 150 digits. None got a wrong root or a false one. Four counts were
  off by one, where T was close to the last digits of a large root.
- 3,712 starts on borders, or on a real line with no root, with a tolerance. None reached a root.
- 12,000 drawn commands with sizes from 1e-100 to 1e100. None panicked or hung, and each picture was
  well-formed XML with no NaN.
- Hard roots up to degree 64: Chebyshev, Laguerre, Wilkinson, Mignotte, Taylor sums and tight clusters.
  Each took under a second, as a strip of 101 guesses.
- Odd formulas, the ends of T's range, saving through a link, to a folder and to a full disk, and four
  pictures in a browser. One blemish: `x^4 + 4x^2 + 5x + 9` has "center 1.11022e-16" in place of 0.

## 2027-01-07, a second review, at 01f1c71
I found two more bugs. Each refuses input that's within the limits, so neither gives a wrong answer.
The code hasn't changed since the review above, so its two bugs are still open.

### Bugs
**1. A cubic with two close roots is refused, though they're far enough apart.**

    which-root-wins "(z - 3.99999999)(z - 4.00000001)(z + 4)"

- Right: the roots -4, 3.99999999 and 4.00000001, and their maps. NOTES.md says that "roots that are
  only close stay two", if they differ by over 1e-10 of their size. These differ by 5e-9 of it.
- Seen: `the search for its roots didn't settle`, exit 2, and no picture. No option gets around it.
  With `(z + 5)` as the last factor, the same pair is found, and so is one that's ten times closer.
- Likewise `"(z - 2)^2 (z + 2) - 1e-18"`, a double root that's nudged apart, though it works with
  1e-17 or 2e-18. It's rare: 8 of some 10,500 polynomials with close roots were refused like this.

**2. Centering the view on a polynomial's only root is often refused, if that root is complex.**

    which-root-wins "(z - 1 - 0.1i)^3" --center 1+0.1i

- Right: a map around 1 + 0.1i. Without `--center`, the program chooses that very center, with radius
  1.6. `"(z - 1 - 0.5i)^3" --center 1+0.5i` works too.
- Seen: `the pixels are too close together for floating point; raise --radius`, exit 2, and no
  picture, though no radius was given. It's so even with `--size 1`. Giving `--radius` gets around it.
- Likewise `"z - 2 - 0.3i" -c 2+0.3i`. Of the 930 roots a + bi, with a from 0 and b from 0.1, both up
  to 3 by 0.1, 418 are refused as the center of their own square.

### Known gaps, for the owner to decide
1. A cycle that's far from 0 is listed too coarsely to find it again. Under `halley:2+0.5i`,
   `z^3 - 2z + 2` has "period 2: 0.071 - 0.456i → 1.881 - 0.007i". With `(z - 1000)` for z, it's
   "period 2: 1000 → 1002", which reads as a real cycle. NOTES.md promises "about four digits of its
   size". If that means the cycle's width, and not its distance from 0, this is a bug.
2. A guess that converges can "run away" under plain Newton, whatever `--steps` is. 0.005 on
   `z^64 - 1` "runs away: step 1 divides by zero or overflows" with `--steps 100000`. With 300 digits
   it reaches 1 in 20,936 steps. README.md allows this, since that step passes 1e140.
3. `-o picture.ppm` saves SVG under that name, with no warning. README.md only offers SVG, but SPEC.md
   names PPM too.

### What I tried
- Finding roots: every monic cubic with whole coefficients from -9 to 9, and every such quartic from
  -4 to 4. None was refused. Some 23,700 polynomials with close roots turned up bug 1. For 1,355 that
  were accepted I checked where the roots lie, and none had a stray one.
- 6,720 polynomials whose derivative has a tight cluster of roots. Each first Newton step was right.
- 4,478 traces that end in a cycle, run away or are out of steps, on drawn polynomials and with real
  and complex damping, against 80 digits. No period was wrong, and no cycle or runaway false, but for
  one more case of gap 6 in the review above. Textbook cycles, such as 1 on `x^3 - 5x`, are found.
- 900 drawn commands without `--tolerance`, against a build from before that option (8565c58). Every
  report and picture was the same, byte for byte.
- Complex coefficients up to degree 64, expanded and factored. The slowest took 20 s to solve.
- Formulas and starts that begin with a minus, control characters, and options given twice.
- Four runs saving to one file at once left a whole picture. Bad input, and a run that was stopped
  while it worked, left the old picture as it was.
- In a browser: a map of 2,048 pixels a side (37 MB), a zoom to radius 1e-11, and two sets of graphs
  with traces and cycles. All were drawn properly.
