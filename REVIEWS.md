# Reviews

## 2027-01-07, at 45dea96
I found two bugs, both with `--tolerance`.

### Bugs
**1. With a tolerance, `newton:2` on a double root takes minutes in place of a second.**

    which-root-wins "(z - 1)^2 (z - 2)(z - 3)" -m newton:2 --tolerance 0.1

- Right: a few seconds. Doubling the step is the textbook's cure for a double root, the size and step
  limit are the defaults, and without `--tolerance` the same counts take 1.1 s. README.md warns of
  minutes only where guesses creep to a root, as under `newton:1e-9`.
- Seen: 228 s on four cores, with nothing printed meanwhile. Not one count differs from that of the
  1.1 s run: 108,878 reach root 1, and 121,522 are out of steps.
- Likewise `"x^3 - 3x + 2" -m newton:2 --tolerance 0.1` takes 58 s in place of 0.5 s, and
  `"z^2 (z - 0.1)" -m newton:2 --tolerance 0.01` takes 58 s in place of 0.3 s. `halley:2` is slow too.

**2. A step of exactly T can count as short, so the count is one too low.**

    which-root-wins "(x - 10)^2" -m newton -s 1 -t 10.0016 --tolerance 0.0001

- Right: 5 steps. They are 0.0008, 0.0004, 0.0002, 0.0001 and 0.00005 long. The ticket says "A step of
  exactly T isn't short enough", and NOTES.md says "Rounding doesn't make a step of exactly T short".
- Seen: `10.0016 reaches root 1 in 4 steps.` The same steps from 3.0016 on `(x - 3)^2` count as 5.
- Likewise on `x - 1` with `--tolerance 1e-6`, 1.000001 takes 1 step and its mirror image 0.999999
  takes 2. Both should take 2. Strips have it too:
  `"x - 5" --real -m newton -s 3 -c 5 -r 0.000015 --tolerance 1e-5` says "in 1 step" for "in 1 to 2 steps".

### Known gaps, for the owner to decide
README.md or NOTES.md allows each of these, but they could mislead a class.
1. Homework that's right can be "lost to rounding". On `x^3 - 2x + 2` with `--tolerance 1e-6`, Newton
   from -0.74 is lost after 46 steps. Plain floats and 300 digits both reach -1.769 in 54. Of the 401
   starts from -2 to 2 by 0.01, Halley loses 59. All 59 converge with 300 digits, and for 15 of them
   plain floats give the same count.
2. A student's program stops where the report gives no count. Newton from 0.3 on `x^2 + 0.0001`, with
   T = 0.1, is "lost to rounding after 42 steps", where a student stops after 2. This is NOTES.md's
   question 1.
3. A trace can "reach" a root that it's far from. Halley from 0.001 on `x^2 - 1`, with T = 0.01,
   "reaches root 2 in 1 step" at 0.003. This is NOTES.md's question 2.
4. A start on a root doesn't always take the ticket's 1 step. 0.1 on `(x - 1)^2 (x - 0.1)`, under
   `newton:2` with T = 0.01, is "lost to rounding after 0 steps".
5. Slow drift is called a cycle under an ordinary factor too. -2.00001 on `x^3 - 3x + 2` "circles
   forever" under `newton:2`, while -2.001, which closes in on -2 in the same way, is "still undecided".
6. Halley from 0 on `x^3 - 1` "circles forever, with period 1", though the textbook's step there is 0/0.

### What I tried
- 24,000 traces on 3,000 drawn polynomials, real and complex starts, with and without a tolerance,
  against the textbook steps with 150 digits. None got a wrong root or a false one. Four counts were
  off by one, where T was close to the last digits of a large root.
- 3,712 starts on borders, or on a real line with no root, with a tolerance. None reached a root.
- 12,000 drawn commands with sizes from 1e-100 to 1e100. None panicked or hung, and each picture was
  well-formed XML with no NaN.
- Hard roots up to degree 64: Chebyshev, Laguerre, Wilkinson, Mignotte, Taylor sums and tight clusters.
  Each took under a second, as a strip of 101 guesses.
- Odd formulas, the ends of T's range, saving through a link, to a folder and to a full disk, and four
  pictures in a browser. One blemish: `x^4 + 4x^2 + 5x + 9` has "center 1.11022e-16" in place of 0.
