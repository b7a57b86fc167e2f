// Judges whether a pull has left some beads as an open loop. Lengths are in rope diameters.
import math { pi, tau }
import ./beads
import ./chain { Chain }
import ./crossings
import ./knots
import ./polyline { Point }
import ./sketch { Post }
import ./stretch { Run }

// Strands touch if their middles are nearer than this.
const contact = 1.15

// A loop's length is promised to within a quarter. This leaves room to differ on where it begins.
const length_tolerance = 0.2

// A loop is open if it's at least this wide on average, between the middles of its sides.
const least_width = 2.0

// The crossings that hold a loop are within this distance of its neck.
const knot_reach = 4.0

// An end with fewer beads than this is all but lost in the knot.
const shortest_end = 4

fn middle_of(run: Run) -> Int { (run.start + run.last()) / 2 }

fn length_of(run: Run) -> F64 { F64(run.size() - 1) * beads.spacing }

// Whether a run could make an open loop at all, even as a circle.
pub fn is_long_enough(run: Run) -> Bool {
  length_of(run) * (1.0 + length_tolerance) >= tau * least_width
}

// Whether some rope is straight, apart from where it bends round posts.
fn is_taut(points: [Point], posts: [Post]) -> Bool {
  free = points.split_where(
    point => posts.any(post => (point.xy() - post.center).length() < post.radius + contact / 2.0)
  )
  free.all(part => part.all(point => {
    line = (part[part.size - 1] - part[0]).normalize_or_zero()
    (point - part[0]).cross(line).length() < 1.0
  }))
}

// Returns the beads that touch another strand, in order.
fn touching_beads(points: [Point]) -> List<Int> {
  pairs = polyline.close_pairs(points, contact, chain.strand_gap)
  Set.of(pairs.flat_map(((i, j)) => [i, j])).keys().sorted()
}

// Returns the run between two spots where the rope touches itself that isn't taut, if it's the only
// slack in the rope, and both ends stick out of the knot.
fn only_slack_run(points: [Point], posts: [Post]) -> Run? {
  touching = touching_beads(points)
  (first, last) = (try touching.first(), try touching.last())
  for end in [points[..=first], points[last..]] {
    if end.size < shortest_end or not is_taut(end, posts) { return none }
  }

  runs = List.filled_by(touching.size - 1, k => Run.through(touching[k], touching[k + 1]))
  [slack] = runs.filter(run => not is_taut(run.slice(points), posts)) else return none
  slack
}

fn goes_round(ring: [Point], post: Post) -> Bool {
  var swept = 0.0
  for link in 0..ring.size { swept += polyline.sweep_of_link(ring, link, post.center) }
  swept.abs() > pi
}

// Whether a run's two ends come together in a knot, which takes at least three crossings.
fn is_tied_at_neck(points: [Point], run: Run) -> Bool {
  claim if result { crossings.find(points).size > 0 }

  (a, b) = (points[run.start], points[run.last()])
  neck = a.mix(b, 0.5).xy()
  (b - a).length() < length_of(run) / 4.0
    and crossings.find(points).count(crossing => (crossing.point - neck).length() < knot_reach) >= 3
}

// A knot that's tied in a doubled rope counts as no knot, since its loop could be drawn back
// through it. So the rope on each side of the loop has to keep its own knot too.
fn has_same_knot(loose: Chain, kept: Run, tight: Chain, open: Run) -> Bool {
  knots.is_kept(loose.beads, tight.beads)
    and knots.is_kept(loose.beads[..=middle_of(kept)], tight.beads[..=middle_of(open)])
    and knots.is_kept(loose.beads[middle_of(kept)..], tight.beads[middle_of(open)..])
}

// Returns the loop that a pull has left in place of the kept beads, if it's all that a lesson
// promises, and the rest of the rope is taut.
pub fn loop_left(loose: Chain, kept: Run, tight: Chain) -> Run? {
  claim if result is not none { knots.crosses_itself(tight.beads) }

  points = beads.to_points(tight.beads)
  posts = beads.posts_of(tight)
  open = try only_slack_run(points, posts)

  (sketched, ring) = (beads.to_points(kept.slice(loose.beads)), open.slice(points))
  is_right = (length_of(open) - length_of(kept)).abs() <= length_tolerance * length_of(kept)
    and 2.0 * polyline.ring_area(ring[0].xy(), ring).abs() >= least_width * length_of(open)
    and posts.all(post => goes_round(ring, post) or not goes_round(sketched, post))
    and is_tied_at_neck(points, open)
    and has_same_knot(loose, kept, tight, open)
  if is_right { open } else { none }
}
