#!/bin/sh
# Runs the built program on two ropes that are far larger than any real bend.
set -eu

# Two traced lines with 100,000 points each, which never meet.
awk 'BEGIN {
  for (i = 0; i < 100000; i++) {
    print "rope " i / 100 "," 100 * sin(i / 10000)
    print "second " i / 100 "," 100 * sin(i / 10000) + 20
  }
}' > traced
"$PROGRAM" lesson traced -o traced.svg
grep -q 'Nothing joins' traced.svg

# A second rope that's wound a dozen times round the first.
awk 'BEGIN {
  print "rope -300,0 1740,0"
  print "second -100,-200"
  for (i = 0; i <= 24; i++) print "second " 60 * i "," (i % 2 ? 90 : -90)
  print "second 1540,-200"
  for (i = 0; i < 12; i++) print "crossings over under"
}' > wound
"$PROGRAM" lesson wound -o wound.svg
grep -q 'until the knot is snug' wound.svg

# Two tangles with thousands of crossings are mapped.
awk 'BEGIN {
  for (i = 0; i < 300; i++) print (i < 150 ? "rope " : "second ") sin(i * i) "," cos(i * i * i)
}' > tangle
"$PROGRAM" map tangle -o tangle.svg
grep -q 'second-pencil' tangle.svg
