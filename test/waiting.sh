#!/bin/sh
# A tolerance mustn't turn a second into minutes, where guesses linger by a root that doesn't attract.
set -eu

timeout 30 "$PROGRAM" "(z - 1)^2 (z - 2)(z - 3)" -m newton:2 --tolerance 0.1 > report
grep -q 'root 1  *108,878 ' report
grep -q 'out of steps  *121,522 ' report

"$PROGRAM" "(z - 1)^2 (z - 2)(z - 3)" -m newton:2 -s 200 --tolerance 0.1 > report
diff - report <<'END'
Roots of (z - 1)^2 (z - 2)(z - 3)
  root 1 = 1 (multiplicity 2)
  root 2 = 2
  root 3 = 3

200 x 200 guesses, center 2, radius 1.6, at most 500 steps each, tolerance 0.1

Newton, damped by 2
  root 1                    18,922   47.3%
  root 2 (doesn't attract)       0    0.0%
  root 3 (doesn't attract)       0    0.0%
  cycles                         0    0.0%
  undecided                 21,078   52.7%
    out of steps            21,078   52.7%
  total                     40,000  100.0%
  12.8% of guesses reach a root that isn't their nearest.
END

# Under these methods a simple root turns guesses around it, or barely repels them, and a repeated
# one attracts. Each map takes under a second.
for polynomial in "x^3 - 3x + 2" "z^2 (z - 0.1)" "(z - i)^3 (z^2 - 2)"; do
  for method in newton:2 halley:2 newton:0.4+0.8i halley:1+i newton:2.0001; do
    timeout 12 "$PROGRAM" "$polynomial" -m "$method" -s 240 --tolerance 0.1 > report
    grep -q 'total  *57,600 ' report
  done
done
