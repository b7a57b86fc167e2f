# Notes

## Open questions
- SPEC.md doesn't say how a sketch is written. It's a text file of points, with one word for each crossing: what the moving end does when it meets rope that's already there.
- A post is taken to stand upright, so it's a circle in the sketch, and rope goes round it but never over it. A spar that lies on the page can't be sketched.
- SPEC.md doesn't mention friction, and the rope has none. So a bowline's big loop closes onto its post, where a real one would keep its size, and a bowline with no post closes altogether.
- Rule 5 has one known exception. A post is painted in one piece, so if rope climbs steeply beside one, most often a thin one, no order may be right. Then the parts of one turn are painted in any order, and if that isn't enough, the rope behind covers the edge of the post for a few frames of the tilt. Is that worth drawing posts in slices?
- With no friction, a real knot can also slide off the standing end, if its tail is laid far back past that end. Such a sketch is refused. Should the standing end be drawn out too, so that it can be taught?
- If an end is sketched inside a loop, the knot can depend on which side of the loop the end comes out. Either is accepted, so the lesson may say that nothing holds. Should it warn of that?

## What must always hold
1. The rope visits every crossing exactly twice, once over and once under, the way I said.
2. A caption never names rope that hasn't been laid yet.
3. The steps take me along the whole rope, and tell me about every crossing, in order.
4. Pulling never takes the rope through itself or through a post.
5. The picture shows on top the strand that is on top.
6. A sketch that can't be tied is refused with the reason, and never turned into some other knot.

## Other rules
- Numbers in a sketch lie between minus a billion and a billion. A point within a 500th of the sketch's size of the one before it is skipped.
- The rope is between a 28th and a 250th of the sketch's size thick. If the thinnest doesn't fit, the sketch is refused, with the spot where there is one.
- The standing part is the rope of step 1. It runs just past the first crossing, unless the rope goes round a post first.
- A crossing makes a named loop only if the loop shares no rope with an earlier one.
- The rope goes round a post once it has swept 0.7 of a circle about it, and again with each further circle. Posts are numbered in the sketch's order.
- The standing end is held still. The moving end is pulled the way it points, but swerves round posts and climbs over rope. If that loses the knot, it's pulled away from the standing end instead, and if that loses it too, the sketch is refused.
- The last caption says whether the knot came snug, or the rope came taut, came straight or jammed. A post that bends the rope by less than half its thickness doesn't hold it.
- The animation repeats. A viewer that can't animate shows the loose knot.
- A picture is never saved over its own sketch, or an exact copy of it, even if the sketch came on standard input.
