#!/bin/sh
# Runs the built program on sketches that are far larger than any real knot.
set -eu

# A traced line with 200,000 points.
awk 'BEGIN { for (i = 0; i < 200000; i++) print "rope " i / 200 "," 100 * sin(i / 20000) }' > traced
"$PROGRAM" lesson traced -o traced.svg
grep -q 'Nothing holds' traced.svg

# Twenty overhand knots in a row, which need nearly the thinnest rope.
awk 'BEGIN {
  n = split("0 250 130 250 250 225 340 150 335 55 250 15 170 60 160 160 195 265 260 305 " \
    "305 260 275 170 300 115 380 105 450 170", p, " ")
  for (k = 0; k < 20; k++) {
    for (i = 1; i < n; i += 2) print "rope " p[i] + 520 * k "," p[i + 1]
    print "crossings over under over"
  }
}' > row
"$PROGRAM" steps row > steps
[ "$(grep -c 'up through the loop' steps)" = 20 ]
grep -q 'until the knot is snug' steps

# A tangle with thousands of crossings is mapped, and refused for want of overs and unders.
awk 'BEGIN { for (i = 0; i < 300; i++) print "rope " sin(i * i) "," cos(i * i * i) }' > tangle
"$PROGRAM" map tangle -o tangle.svg
code=0
"$PROGRAM" lesson tangle 2> err || code=$?
[ "$code" = 1 ]
grep -q 'says over or under for 0' err

# A rope that weaves round forty posts, in a field of two thousand others.
awk 'BEGIN {
  print "rope -100,0"
  for (i = 0; i < 40; i++) print "rope " 100 * i "," (i % 2 ? 90 : -90)
  print "rope 4000,0"
  for (i = 0; i < 40; i++) print "post " 100 * i "," (i % 2 ? 40 : -40) " radius 5"
  for (i = 0; i < 2000; i++) print "post " 40 * (i % 100) "," 300 + 40 * int(i / 100) " radius 5"
}' > field
"$PROGRAM" steps field > steps
[ "$(sed -n 's/.* round post \([0-9]*\)\./\1/p' steps)" = "$(seq 40)" ]
