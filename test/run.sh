#!/bin/sh
# Tests the output and exit codes of the built program, $PROGRAM. It runs in an empty folder.
set -eu

"$PROGRAM" "z^3 - 2z + 2" > report
grep -q 'period 2: 0 → 1' report
[ "$(grep -c 'total  *230,400' report)" = 3 ]

code=0
"$PROGRAM" "z^" 2> complaint || code=$?
[ "$code" = 2 ]
grep -q 'column 3' complaint

"$PROGRAM" --help > help
grep -q usage help
