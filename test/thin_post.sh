#!/bin/sh
# Runs the built program on two ropes that are caught on a thin post. Each run takes seconds, and the
# limits leave room for a slow machine.
set -eu

cat > small <<'END'
post 50,0 radius 6
rope -150,50 -50,40 40,35 85,0 50,-35 15,0 60,35 150,40 250,50
second 200,-90 110,-30 74,-8 74,8 110,20 130,70 140,140
crossings over under over under
END
cat > expected <<'END'
1. Lay out the first rope.
2. Take the end counterclockwise round the post.
3. Pass the end over the standing part, to close an overhand loop.
4. Now lay out the standing part of the second rope.
5. Tuck the end up through the loop: under one side, then over the other.
6. Tuck the end under the first rope.
7. Hold the first rope, and pull the second until the ropes are taut.
END
timeout 20 "$PROGRAM" steps small > steps
cmp steps expected

cat > large <<'END'
post -150,90 radius 5
rope -430,0 -165,-50 -95,5 -90,95 -155,155 -245,145 -285,65 -240,-15 -150,-15 -70,-60 220,-400
second 430,-30 190,90 160,175 75,200 0,155 -60,90 -100,5 -45,-65 45,-55 175,-180 155,-265 -20,-315
crossings over under over under
END
timeout 90 "$PROGRAM" steps large > steps
grep -q 'until the ropes are taut' steps
timeout 90 "$PROGRAM" lesson large -o large.svg
grep -q 'are taut' large.svg

# This copy is shaken a little, which makes it need much thinner rope.
cat > shaken <<'END'
post -154,94 radius 2
rope -427,-3 -165,-51 -93,9 -95,89 -151,154 -242,139 -286,68 -243,-10 -145,-21 -76,-60 225,-401
second 427,-31 184,87 159,175 72,197 -3,155 -63,84 -96,6 -43,-69 51,-51 171,-182 158,-263 -15,-316
crossings over under over under
END
timeout 90 "$PROGRAM" steps shaken > steps
grep -q 'until the ropes are taut' steps
