# Notes

## What must always hold
1. The rope visits every crossing exactly twice, once over and once under, the way I said.
2. A caption names only rope that has been laid, and that its step really crosses. So it uses my name only if that whole stretch is laid when the step begins, and the step's crossings lie on it.
3. The steps take me along the whole rope in its own order. They tell me about every crossing and each post that it goes round, and skip any post that it only runs straight past.
4. Pulling never takes a rope through itself, the other rope or a post, even while a loop is kept.
5. The picture shows on top the strand that is on top. README.md gives the one exception, beside a post.
6. A sketch that can't be tied is refused with the reason, and never turned into some other knot.
7. A lesson that says to keep the loop open ends with it open, and with the knot that I sketched.
8. A lesson calls two ropes snug or taut only if they end up joined the way I sketched. A second rope that goes only over the first, only under it, or never meets it, isn't joined to it.
9. A single rope that ends up not crossing itself is never called a knot.
10. Names change only words and glow. The steps, their overs and unders, and the pull stay as they are without them.

## Other rules
- Numbers in a sketch lie between minus a billion and a billion. A point within a 500th of the sketch's size of the one before it is skipped.
- The rope is between a 28th and a 250th of the sketch's size thick. If the thinnest doesn't fit, the sketch is refused, with the spot where there is one.
- The standing part is the rope of step 1. It runs just past the first crossing, unless the rope goes round a post first.
- A crossing makes a named loop only if the loop shares no rope with an earlier one.
- With one post, the rope goes round it once it has swept 0.7 of a circle about it, and again with each further circle.
- With several posts, a turn comes before or after a crossing according to where the middle of its bend is. Its step runs on to the end of the bend, unless something else happens first.
- With one rope and no `keep` line, the standing end is held still. The moving end is pulled the way it points, but swerves round posts and climbs over rope. If that changes the knot, it's pulled away from the standing end instead. If that does too, a real knot is refused. A rope that can be read as knotless is first tried three more ways: under the rope ahead, and off to each side.
- With a `keep` line, the moving end is held and the standing end is drawn out, so the tail stays short. If that leaves no loop, the ends swap jobs, and after that each is drawn out sideways.
- A kept loop has about the shape that was sketched, with its two ends drawn together. The crossings before and after it may be the same one.
- A loop counts as kept if it's at least two rope thicknesses wide on average, touches rope only at its ends, and has at least three crossings at its neck. Both ends of the rope have to stick out of the knot. Its length has to be within a fifth of the stretch's, which leaves room inside the promised quarter.
- A post that bends a single rope by less than half its thickness doesn't hold it.
- With no `title` line, a picture is headed "A knot". But a lesson whose single rope ends up not crossing itself is headed "A rope".
- Each rope needs two different points.
- A bight is crossed in the words for a loop, but isn't counted as one. Its inside is what a straight line between its ends would enclose.
- In the second rope's steps, "the end", "the standing part" and "again" are about that rope alone. Loops are counted over both ropes, any other part of the first is "the first rope", and crossing it never makes a loop.
- The second rope's standing part runs just past the spot where it will first cross itself, if it gets there before it meets anything. Otherwise it runs halfway to what it first meets.
- With two ropes, each one's two ends are drawn out 40 degrees apart, opposite the other rope's. If the ends take turns round the knot, as after an odd number of twists, they're drawn out in a cross. They swerve round posts. If rope slips, they're turned 50 degrees each way before the sketch is refused.
- Ropes that can be parted by lifting one over or under the other aren't joined, even if both hang on one post. A post joins them if it keeps them caught on each other.
- Ropes that aren't joined are shown whole, from above, and the pull stops once they're clear of each other.
- Once the second rope appears, only its moving end is red, and the first rope's turns white. Both standing ends are green.
- A name's length is counted in the characters that a reader sees, once its runs of spaces are made one. A tab counts as a space, and `#` is part of the name.
- A name never replaces "itself", since that rope isn't laid when the step begins.
- A name's spots have to be on the same rope even if the name is never used. Several lines can give the same name, and each is a stretch of its own.
- The animation repeats. A viewer that can't animate shows the loose knot.
- For `-o`, any exact copy of the sketch counts as the sketch, even if the sketch came on standard input.
