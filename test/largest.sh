#!/bin/sh
# Runs the largest map, the highest degree and the most steps through the built program.
set -eu

"$PROGRAM" "z^3 - 2z + 2" -m newton --size 2048 > report
grep -q 'total  *4,194,304' report

wilkinson=$(for k in $(seq 64); do printf '(z - %s)' "$k"; done)
"$PROGRAM" "$wilkinson" --size 40 > report
for k in $(seq 64); do grep -qx "  root $k = $k" report; done

"$PROGRAM" "z^2 - 1" -m newton:1e-9 --size 8 --steps 100000 --trace 2 > report
grep -q 'out of steps  *64 ' report
grep -q 'still undecided after 100,\?000 steps' report

"$PROGRAM" "$wilkinson" --real --size 2048 --trace 0.5 > report
[ "$(grep -c 'total  *2,048 ' report)" = 3 ]
[ "$(grep -c "class='curve' d='M" roots.svg)" = 3 ]

"$PROGRAM" "1e299 (x^64 - 1)" --real -m newton:1e-9 -c 1e99 -r 1e90 -s 8 --steps 100000 -t 1e99 > report
grep -q 'e+98 to .*e+99: out of steps' report
grep -q '>1e+6635<' roots.svg

"$PROGRAM" "z^3 - 2z + 2" -m newton --size 2048 --tolerance 1e-12 > report
grep -q 'total  *4,194,304' report

# Every first step is short, and each guess is then followed for all the steps there are.
"$PROGRAM" "$wilkinson" --real -m newton:1e-9 -c 100 -r 1 --size 8 --steps 1 --tolerance 0.1 > report
grep -q 'out of steps  *8 ' report

# No root attracts, so no guess is followed past the limit. That would take minutes.
timeout 60 "$PROGRAM" "z^3 - 1" -m newton:2 --tolerance 0.1 > report
grep -q 'undecided  *230,400' report
