#!/bin/sh
# Runs the built program on a reef knot with 100,000 names, of which only the last is ever used.
set -eu

cat > named <<'END'
rope 0,240 140,240 260,270 360,310 440,280 465,200 440,120 360,90 260,130 140,160 40,160
second 620,240 460,240 340,270 240,310 160,280 135,200 160,120 240,90 340,130 460,160 570,160
crossings under over under under over under
END
awk 'BEGIN { for (i = 1; i < 100000; i++) print "name 0,240 " i / 1000 ",240 part " i }' >> named
echo 'name 0,240 40,160 the hook' >> named

"$PROGRAM" steps named > steps
[ "$(grep -c 'the hook' steps)" = 3 ]
"$PROGRAM" lesson named -o named.svg
[ "$(grep -o 'the hook' named.svg | wc -l)" -eq 3 ]
"$PROGRAM" map named -o map.svg
"$PROGRAM" crossings named > crossings
[ "$(wc -l < crossings)" -eq 6 ]
