// Paths that are lists of points, joined by straight links.
//
// Two ropes share one list, the first before the second. Here and in other modules, `second` is the
// position of the second rope's first point, which no link joins to the point before it.
import vectors { Vec2, Vec3 }
import ./stretch { Run }

pub type Point = Vec3<F64>

// Returns where each rope starts and stops in a list of this size.
pub fn ropes(size: Int, second: Int?) -> List<Run> {
  start = second else return [Run { start: 0, end: size }]
  [Run { start: 0, end: start }, Run { start, end: size }]
}

// Steps along the path from its first point, as with a pair of dividers that are set to `spacing`.
// It passes on each point that it lands on, and the link that it's on. What's left at the end is
// too short for a step.
pub fn step_along(path: [Point], spacing: F64, land: fn(Point, Int)) {
  require path.size > 0, spacing > 0.0

  var last = path[0]
  land(last, 0)
  for link in 0..path.size - 1 {
    (from, to) = (path[link], path[link + 1])
    while (to - last).length_squared() >= spacing * spacing {
      // Solve for where the link leaves the sphere around the last point.
      (along, offset) = (to - from, from - last)
      (a, b) = (along.length_squared(), along.dot(offset))
      c = offset.length_squared() - spacing * spacing
      last = from + along * (((b * b - a * c).sqrt() - b) / a)
      land(last, link)
    }
  }
}

// Returns a path of the same shape, whose links are all `spacing` long.
pub fn respace(path: [Point], spacing: F64) -> List<Point> {
  claim result.size > 0

  var points = List<Point>()
  step_along(path, spacing, (point, _) => points.push(point))
  points
}

pub fn length(points: [Point]) -> F64 {
  var total = 0.0
  for i in 1..points.size { total += (points[i] - points[i - 1]).length() }
  total
}

// The angle that a straight link sweeps, seen from a center. It's positive if that's clockwise.
pub fn sweep(center: Vec2<F64>, from: Vec2<F64>, to: Vec2<F64>) -> F64 {
  (a, b) = (from - center, to - center)
  a.cross(b).atan2(a.dot(b))
}

// The angle that one link of a ring sweeps, seen from above. The last link leads to the first
// point.
pub fn sweep_of_link(ring: [Point], link: Int, center: Vec2<F64>) -> F64 {
  sweep(center, ring[link].xy(), ring[(link + 1) % ring.size].xy())
}

// The area of the ring that runs from a corner, along the path and back to the corner, seen from
// above. It's positive if the ring runs clockwise.
pub fn ring_area(corner: Vec2<F64>, path: [Point]) -> F64 {
  var total = 0.0
  for i in 1..path.size {
    total += (path[i - 1].xy() - corner).cross(path[i].xy() - corner)
  }

  total / 2.0
}

pub fn longest_link(points: [Point], second: Int? = none) -> F64 {
  var longest = 0.0
  for rope in ropes(points.size, second) {
    for i in rope.start + 1..rope.end {
      longest = max(longest, (points[i] - points[i - 1]).length())
    }
  }

  longest
}

// Returns each pair of positions (i, j), with i < j, whose points are nearer than `reach`. On one
// rope, they also have to be at least `gap` links apart.
pub fn close_pairs(
  points: [Point],
  reach: F64,
  gap: Size,
  second: Int? = none,
) -> List<(Int, Int)> {
  stride = longest_link(points, second)
  var pairs = List<(Int, Int)>()
  for rope in ropes(points.size, second) {
    for i, point in points[..rope.end] {
      var j = if i < rope.start { rope.start } else { i + gap }
      while j < rope.end {
        distance = (points[j] - point).length()
        if distance < reach { pairs.push((i, j)) }

        // From far away, the path needs many links to come back within reach.
        j += ((distance - reach) / stride).to_int_clamped(1, points.size)
      }
    }
  }

  pairs
}

// One point of a centripetal Catmull-Rom spline, the fraction `t` of the way from b to c. This kind
// of spline never makes a cusp or a loop between two points, which would add a stray crossing.
fn spline_point(a: Point, b: Point, c: Point, d: Point, t: F64) -> Point {
  before = (b - a).length().sqrt()
  span = (c - b).length().sqrt()
  after = (d - c).length().sqrt()
  time = t * span

  first = a.mix(b, (time + before) / before)
  middle = b.mix(c, t)
  last = c.mix(d, (time - span) / after)
  left = first.mix(middle, (time + before) / (before + span))
  right = middle.mix(last, time / (span + after))
  left.mix(right, t)
}

// Returns a smooth curve through the points, with links of `spacing`. Neighboring points must
// differ.
pub fn smooth_through(points: [Point], spacing: F64) -> List<Point> {
  require points.size >= 2
  claim result.size > 0

  var curve: List<Point> = [points[0]]
  for i in 1..points.size {
    (b, c) = (points[i - 1], points[i])
    a = if i >= 2 { points[i - 2] } else { b * 2.0 - c }
    d = if i + 1 < points.size { points[i + 1] } else { c * 2.0 - b }
    samples = ((c - b).length() / spacing).ceil().to_int() else panic("a point isn't finite")
    for k in 1..=samples { curve.push(spline_point(a, b, c, d, F64(k) / F64(samples))) }
  }

  respace(curve, spacing)
}
