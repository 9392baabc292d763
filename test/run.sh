#!/bin/sh
# Runs the built program, $PROGRAM, in an empty folder.
set -eu

printf 'waist 0.5 mm\ngap 100 mm\nplane 100 mm\nmode 0 0 weight 1 phase 0 deg\n' > good.bench
"$PROGRAM" good.bench good > table
test -s good/side.ppm
test -s good/plane-1.ppm

printf 'waist 0.5 mm\ngap -100 mm\n' > bad.bench
code=0
"$PROGRAM" bad.bench bad 2> error || code=$?
test "$code" = 1
grep -q 'line 2: ' error
test ! -e bad
