# Notes

## Open questions
- SPEC.md doesn't say how a sketch is written. It's a text file of points, with one word for each crossing: what the moving end does when it meets rope that's already there.
- A post is taken to stand upright, so it's a circle in the sketch, and rope goes round it but never over it. A spar that lies on the page can't be sketched.

## What must always hold
1. The rope visits every crossing exactly twice, once over and once under, the way I said.
2. A caption never names rope that hasn't been laid yet.
3. The steps take me along the whole rope, and tell me about every crossing, in order.
4. Pulling never takes the rope through itself or through a post.
5. The picture shows on top the strand that is on top.
6. A sketch that can't be tied is refused with the reason, and never turned into some other knot.
