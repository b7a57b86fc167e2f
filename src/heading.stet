// Chooses the direction in which to pull the moving end. Lengths are in rope diameters.
import vectors { Vec2, vec2, vec3 }
import ./chain
import ./crossings
import ./polyline { Point }
import ./sketch { Level, Post }

// How wide a berth the end gives to what's in its way.
const berth = 2.0

// Returns how far along the ray a circle is, if the ray comes too near it.
fn distance_ahead(from: Vec2<F64>, direction: Vec2<F64>, center: Vec2<F64>, radius: F64) -> F64? {
  along = direction.dot(center - from)
  if along > 0.0 and direction.cross(center - from).abs() < radius + berth { along } else { none }
}

// Returns the direction nearest to `wanted` that misses every post.
pub fn steer(from: Vec2<F64>, wanted: Vec2<F64>, posts: [Post]) -> Vec2<F64>? {
  for degrees in 0..=180 by 5 {
    for side in [1.0, -1.0] {
      angle = (side * F64(degrees)).to_radians()
      direction = wanted.rotate(vec2(angle.cos(), angle.sin()))
      if posts.all(post => distance_ahead(from, direction, post.center, post.radius) is none) {
        return direction
      }
    }
  }

  none
}

// The end goes the way that's wanted, but swerves round posts and goes over or under rope. If posts
// fence it in, it goes straight up or down.
fn aim(points: [Point], posts: [Post], wanted: Vec2<F64>, level: Level = :over) -> Point {
  require points.size > chain.strand_gap

  end = points[points.size - 1]
  rise = if level is :over { 1.0 } else { -1.0 }
  flat = wanted.normalize() else return vec3(0.0, 0.0, rise)
  direction = steer(end.xy(), flat, posts) else return vec3(0.0, 0.0, rise)

  var slope = 0.0
  for point in points[..points.size - chain.strand_gap] {
    along = distance_ahead(end.xy(), direction, point.xy(), 0.0) else continue
    slope = max(slope, (rise * point.z + berth - rise * end.z) / max(along, berth))
  }

  Point.of(direction, rise * slope).normalize_or_zero()
}

// The way that the end was drawn pointing.
pub fn as_drawn(points: [Point], posts: [Post]) -> Point {
  aim(points, posts, (points[points.size - 1] - points[points.size - 2]).xy())
}

// An end that climbs over a loop as it closes can make a tuck that wasn't sketched. These ways go
// under the rope that's ahead instead, or off to either side of it.
pub fn evasive(points: [Point], posts: [Post]) -> List<Point> {
  ahead = (points[points.size - 1] - points[points.size - 2]).xy()
  side = vec2(-ahead.y, ahead.x)
  [aim(points, posts, ahead, :under), aim(points, posts, side), aim(points, posts, -side)]
}

fn toward_crossings(points: [Point]) -> Vec2<F64> {
  var total = vec2(0.0, 0.0)
  for crossing in crossings.find(points) { total += crossing.point - points[0].xy() }
  total
}

// The way from the standing end through the middle of the crossings, which keeps a knot between the
// ends.
pub fn away_from_standing_end(points: [Point], posts: [Post]) -> Point {
  aim(points, posts, toward_crossings(points))
}

// At right angles to the line from the held end to the crossings, which parts the two ends.
pub fn sideways(points: [Point], posts: [Post]) -> Point {
  line = toward_crossings(points)
  side = vec2(-line.y, line.x)
  apart = (points[points.size - 1] - points[0]).xy()
  aim(points, posts, if side.dot(apart) < 0.0 { -side } else { side })
}
