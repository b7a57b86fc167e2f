#!/bin/sh
# Runs the built program on a bowline whose kept loop is so long that it needs very thin rope.
set -eu

cat > long_loop <<'END'
post 7000,200 radius 70
rope 0,170 100,190 220,240 320,245 380,170 360,60 280,20 215,80 220,190 270,300 380,345 520,335
rope 1000,700 4000,2500 9000,2500 11000,200 9000,-2100 4000,-2100 1000,-300 640,60 500,75
rope 370,90 220,95 110,100 55,160 65,235 125,245 160,170 220,150 380,150 470,160
crossings over under over under over over under
keep 11000,200
END
"$PROGRAM" lesson long_loop -o long_loop.svg
grep -q 'Keep the loop open' long_loop.svg
