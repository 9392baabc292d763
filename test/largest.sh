#!/bin/sh
# Runs the built program, $PROGRAM, on every mode that it allows, and on a very long bench.
set -eu

expect_whole_ppm() {
  size=$(head -n 2 "$1" | tail -n 1)
  header_bytes=$(printf 'P6\n%s\n255\n' "$size" | wc -c)
  test "$(wc -c < "$1")" -eq $((header_bytes + 3 * ${size% *} * ${size#* }))
}

awk 'BEGIN {
  print "waist 1 mm\ngap 1 m\nlens 1 m\ngap 2 m\nplane 2 m"
  for (m = 0; m <= 100; m++) for (n = 0; n <= 100; n++) print "mode", m, n, "weight 1 phase", m * n, "deg"
}' > modes.bench
"$PROGRAM" modes.bench modes > table
expect_whole_ppm modes/side.ppm
expect_whole_ppm modes/plane-1.ppm

# The plane is a quarter turn of Gouy phase from the input, which is 201 quarters for HG100,100.
grep -q '^plane 1 .* 18090\.00$' table

# Every three of these cells image the input, and add half a turn.
awk 'BEGIN {
  print "waist 1 mm\nmode 0 0 weight 1 phase 0 deg\nplane 9999.9 m"
  print "plane waist 99999\nplane gouy 5999940 deg\nscale 0.5 W/mm2"
  for (cell = 0; cell < 99999; cell++) print "gap 0.1 m\nlens 0.1 m"
}' > long.bench
"$PROGRAM" long.bench long > table 2> warnings
test "$(cat warnings)" = "beam-modes: line 6: warning: brighter than the scale, \
up to 0.6367 W/mm2: plane-1.ppm, plane-2.ppm, plane-3.ppm"
expect_whole_ppm long/side.ppm
expect_whole_ppm long/plane-1.ppm
test "$(grep -B 3 '^$' table | tail -n 4 | grep -c '^plane [123]  *9999900 .* 5999940\.00$')" = 3
tail -n 1 table | grep -Eq '^waist 99999 +yes +9999900 +1 +4964.6 +9999900 +1 +9999900 +1$'
