// What moves each bead as the rope is pulled. Tension draws it toward the line between its
// neighbors, while strands and posts push back. Lengths are in diameters.
import ./beads
import ./chain
import ./polyline { Point }
import ./sketch { Post }

// Strands start to push on each other a little before they touch.
pub const cushion = 1.12

// Much more tension would crush the cushion, and much more stiffness would make the beads rattle.
pub const tension = 0.2
const strand_stiffness = 0.2
const post_stiffness = 0.6

// How much of its speed a bead keeps at each tick. Without this, a large loop takes ages to shrink.
const free_momentum = 0.985
const pressed_momentum = 0.7

// Tension hardly moves a long, gentle bow, so that's also drawn straight toward the line between
// its ends. Any stronger, with `free_momentum`, and it would swing past the line.
const straightening = 6e-5

// Returns the push of strands and posts on each bead, or none for a bead that's free of them.
pub fn pushes_on(
  points: [Point],
  second: Int?,
  posts: [Post],
  reach: F64 = cushion,
) -> List<Point?> {
  var pushes = List<Point?>.filled(points.size, none)
  for (i, j) in polyline.close_pairs(points, reach, chain.strand_gap, second) {
    apart = points[j] - points[i]
    push = apart * (strand_stiffness * (reach / apart.length() - 1.0))
    pushes[i] = (pushes[i] else Point.zero()) - push
    pushes[j] = (pushes[j] else Point.zero()) + push
  }

  for post in posts {
    for i, point in points {
      away = Point.of(point.xy() - post.center, 0.0)
      depth = post.radius + reach / 2.0 - away.length()
      if depth > 0.0 {
        pushes[i] = (pushes[i] else Point.zero()) + away * (post_stiffness * depth / away.length())
      }
    }
  }

  pushes
}

// A straight rope may lie right beside a post, but it doesn't press on it.
pub fn pressed_beads(points: [Point], posts: [Post], second: Int? = none) -> List<Int> {
  line = (points[points.size - 1] - points[0]).normalize_or_zero()
  if points.all(point => (point - points[0]).cross(line).length() < 0.5) { return [] }

  var pressed = List<Int>()
  for i, push in pushes_on(points, second, posts) {
    if push is not none { pressed.push(i) }
  }

  pressed
}

// Returns the way from each bead to where it would be if its stretch of rope were taut. A stretch
// runs between beads that are held or pressed. One that still curls is left to tension, so it gets
// zeros.
pub fn bows(points: [Point], pushes: [Point?]) -> List<Point> {
  var offsets = List.filled(points.size, Point.zero()), from = 0
  for to in 1..points.size {
    if pushes[to] is none and to < points.size - 1 { continue }
    links = F64(to - from)
    if (points[to] - points[from]).length() > 0.8 * links * beads.spacing {
      for i in from + 1..to {
        offsets[i] = points[from].mix(points[to], F64(i - from) / links) - points[i]
      }
    }

    from = to
  }

  offsets
}

// Tension takes ages to swing a straight end of this many beads the last of the way into line with
// its hand. So that's helped along as a bow is, but never so fast as to outrun the chain.
const long_end = 150
const widest_swing = 35.0.to_radians()
const farthest_swing = 12.0

// Adds to the bows of the beads from one that's pressed to an end that's pulled `toward`.
pub fn swing(edit offsets: [Point], points: [Point], pressed: Int, end: Int, toward: Point) {
  reach = points[end] - points[pressed]
  links = (end - pressed).abs()
  is_straight = reach.length() > 0.97 * F64(links) * beads.spacing
  is_nearly_there = reach.dot(toward) > widest_swing.cos() * reach.length()
  if not (links >= long_end and is_straight and is_nearly_there) { return }

  way = toward * reach.length() - reach
  most = way.normalize_or_zero() * min(way.length(), farthest_swing)
  for i in min(pressed, end)..=max(pressed, end) {
    offsets[i] += most * (F64(i - pressed) / F64(end - pressed))
  }
}

// Returns the velocity of the middle one of three beads, a tick later.
pub fn next_velocity(
  velocity: Point,
  three: [Point],
  push: Point?,
  bow: Point,
  effort: F64,
) -> Point {
  tug = (three[0].mix(three[2], 0.5) - three[1]) * (tension * effort)
  match push {
    some(amount) => velocity * pressed_momentum + tug + amount
    none => velocity * free_momentum + tug + bow * straightening
  }
}

// If an end sticks out by fewer beads than this, its rope slides that way, at up to this speed.
const short_end = 16
const sliding_speed = 0.01

// Returns how fast one of two ropes slides along itself, toward its moving end.
pub fn sliding(pushes: [Point?]) -> F64 {
  before = pushes.find_where(push => push is not none) else return 0.0
  after = pushes.size - 1 - (pushes.find_last_where(push => push is not none) else before)
  if min(before, after) >= short_end { return 0.0 }
  (2.0 * F64(before - after) / F64(short_end)).clamp(-1.0, 1.0) * sliding_speed
}
