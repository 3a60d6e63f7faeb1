#!/bin/sh
# Runs the largest map, the highest degree and the most steps through the built program.
set -eu

"$PROGRAM" "z^3 - 2z + 2" -m newton --size 2048 > report
grep -q 'total  *4,194,304' report

wilkinson=$(for k in $(seq 64); do printf '(z - %s)' "$k"; done)
"$PROGRAM" "$wilkinson" --size 40 > report
for k in $(seq 64); do grep -qx "  root $k = $k" report; done

"$PROGRAM" "z^2 - 1" -m newton:1e-9 --size 8 --steps 100000 --trace 2 > report
grep -q 'out of steps  *64 ' report
grep -q 'still undecided after 100,\?000 steps' report
