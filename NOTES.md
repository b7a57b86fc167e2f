# Notes

## Open questions
- The line between a wavy bight's ends can cut across the bight. If the second rope crosses within a thousandth of the sketch's size of that spot, "into" and "out of" can be swapped, because `bight.is_entered_at` looks from the middle of the crossed link. Looking from the crossing itself mends it, but you asked that steps with one post or none stay unchanged. May I mend it?

## What must always hold
1. The rope visits every crossing exactly twice, once over and once under, the way I said.
2. A caption never names rope that hasn't been laid yet. So it uses my name only if that whole stretch is laid when the step begins.
3. The steps take me along the whole rope, and tell me about every crossing, in order.
4. Pulling never takes a rope through itself, the other rope or a post, even while a loop is kept.
5. The picture shows on top the strand that is on top. README.md gives the one exception, beside a post.
6. A sketch that can't be tied is refused with the reason, and never turned into some other knot.
7. A lesson that says to keep the loop open ends with it open, and with the knot that I sketched.
8. Keeping loops changes nothing in how a sketch with no `keep` line is threaded and pulled.
9. A lesson calls two ropes snug or taut only if they're joined, and it ends with them joined the way I sketched.
10. A second rope that goes only over the first, only under it, or never meets it, isn't joined to it.
11. Joining ropes changes no caption and no frame of a sketch with one rope.
12. A caption uses my name only for crossings that really lie on that stretch.
13. Names change only words and glow. The steps, their overs and unders, and the pull stay as they are without them.
14. The steps go round posts in the rope's own order, and skip any that it only runs straight past.
15. A single rope that ends up not crossing itself is never called a knot.

## Other rules
- Numbers in a sketch lie between minus a billion and a billion. A point within a 500th of the sketch's size of the one before it is skipped.
- The rope is between a 28th and a 250th of the sketch's size thick. If the thinnest doesn't fit, the sketch is refused, with the spot where there is one.
- The standing part is the rope of step 1. It runs just past the first crossing, unless the rope goes round a post first.
- A crossing makes a named loop only if the loop shares no rope with an earlier one.
- With one post, the rope goes round it once it has swept 0.7 of a circle about it, and again with each further circle. README.md has the rule for several, which are numbered in the sketch's order.
- With several posts, a turn comes before or after a crossing according to where the middle of its bend is. Its step runs on to the end of the bend, unless something else happens first.
- With one rope and no `keep` line, the standing end is held still. The moving end is pulled the way it points, but swerves round posts and climbs over rope. If that changes the knot, it's pulled away from the standing end instead. If that does too, a real knot is refused. A rope that can be read as knotless is first tried three more ways: under the rope ahead, and off to each side.
- With a `keep` line, the moving end is held and the standing end is drawn out, so the tail stays short. If that leaves no loop, the ends swap jobs, and after that each is drawn out sideways.
- A kept loop has about the shape that was sketched, with its two ends drawn together. The crossings before and after it may be the same one.
- A loop counts as kept if it's at least two rope thicknesses wide on average, touches rope only at its ends, and has at least three crossings at its neck. Both ends of the rope have to stick out of the knot. Its length has to be within a fifth of the stretch's, which leaves room inside the promised quarter.
- With one rope, the last caption says whether the knot came snug, or the rope came taut, came straight or jammed. A post that bends the rope by less than half its thickness doesn't hold it.
- With no `title` line, a picture is headed "A knot". But a lesson whose single rope ends up not crossing itself is headed "A rope".
- The first rope is laid whole, and then the second is threaded. A second rope needs two different points, and can't go with a `keep` line.
- A first rope is a bight if it never crosses itself, goes round no post, and has its ends closer together than a third of its length. It's crossed in the words for a loop, but isn't counted as one. Its inside is what a straight line between its ends would enclose.
- In the second rope's steps, "the end", "the standing part" and "again" are about that rope alone. Loops are counted over both ropes, any other part of the first is "the first rope", and crossing it never makes a loop.
- The second rope's standing part runs just past the spot where it will first cross itself, if it gets there before it meets anything. Otherwise it runs halfway to what it first meets.
- Two ropes are drawn away from each other by all four ends. The last caption says that nothing joins them, or else that they jam, or else that they're taut if there are fewer than six crossings in all, or else that the knot is snug. If rope slips over an end, the sketch is refused.
- Each rope's two ends are drawn out 40 degrees apart, opposite the other rope's. If the ends take turns round the knot, as after an odd number of twists, they're drawn out in a cross. They swerve round posts. If rope slips, they're turned 50 degrees each way before the sketch is refused.
- Ropes that can be parted by lifting one over or under the other aren't joined, even if both hang on one post. A post joins them if it keeps them caught on each other.
- Ropes that aren't joined are shown whole, from above, and the pull stops once they're clear of each other.
- The second rope is purple. Once it appears, only its moving end is red, and the first rope's turns white. Both standing ends are green.
- A name's length is counted in the characters that a reader sees, once its runs of spaces are made one. A tab counts as a space, and `#` is part of the name.
- A name never replaces "itself", since that rope isn't laid when the step begins. A line whose stretch isn't all laid yet gives way to a later line whose stretch is.
- A name's spots have to be on the same rope even if the name is never used. Several lines can give the same name, and each is a stretch of its own.
- The animation repeats. A viewer that can't animate shows the loose knot.
- A picture is never saved over its own sketch, or an exact copy of it, even if the sketch came on standard input.
