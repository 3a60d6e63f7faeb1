#!/bin/sh
# Solves the longest polynomial that's accepted: degree 64, with complex coefficients of 300 digits.
# It takes a minute or two. Set PROGRAM to the built program.
set -eu

polynomial=$(python3 -c '
import random
random.seed(1)
number = lambda: random.randrange(10**299, 10**300)
print(" + ".join(f"({number()} - {number()}i) z^{k}" for k in range(65)))')
"$PROGRAM" "$polynomial" --size 20 --out /dev/null | grep -c '^  root [0-9]* = ' | grep -qx 64
