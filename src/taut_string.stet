// Takes the slack out of a path, as if it were a string that's held at both ends, and finds where
// it then wraps posts. The string slides freely over itself. Angles are in radians, and grow
// clockwise.
import math { pi, tau }
import vectors { Vec2, vec2 }
import ./diagram { link_length }
import ./polyline { Point }
import ./sketch { Post }

// What a straight stretch of string touches. The radius is negative if it's on the string's left,
// and zero for an end.
data Peg { center: Vec2<F64>, radius: F64 = 0.0 }

pub type Wrap {
  pub readonly post: Int,
  // How far the string wraps the post.
  pub readonly angle: F64 = 0.0,
  peg: Peg,
  // The string's heading as it arrives.
  heading: F64,
  // How far along the path the end was when the string caught on the post.
  caught: Int,
}

pub fn Wrap.is_clockwise(self) -> Bool { @peg.radius > 0.0 }

// Returns the shortest turn from one heading to another, counted the way that this wrap goes.
fn Wrap.turn_between(self, from: F64, to: F64) -> F64 {
  turn = to - from - tau * ((to - from) / tau).round()
  if @is_clockwise() { turn } else { -turn }
}

// Winds the string on or off a little, so that it leaves on this heading.
fn Wrap.leave_on(edit self, heading: F64) {
  @angle += @turn_between(@heading + if @is_clockwise() { @angle } else { -@angle }, heading)
}

fn bearing(offset: Vec2<F64>) -> F64 { offset.y.atan2(offset.x) }

// The square of the length of a straight stretch. It's negative if there's no room for one.
fn span_squared(from: Peg, to: Peg) -> F64 {
  (to.center - from.center).length_squared() - (to.radius - from.radius).powi(2)
}

fn heading_between(from: Peg, to: Peg) -> F64 {
  span = max(span_squared(from, to), 0.0).sqrt()
  bearing(to.center - from.center) - (to.radius - from.radius).atan2(span)
}

// Returns the post that deflects the last straight stretch the most, if any is in its way.
fn next_caught(from: Peg, end: Peg, posts: [Post], caught: Int) -> Wrap? {
  heading = heading_between(from, end)
  way = vec2(heading.cos(), heading.sin())
  var in_the_way = List<Wrap>()
  for number, post in posts {
    // With this much room round a post, the string can't jump it as the end goes along one link.
    (offset, radius) = (post.center - end.center, post.radius + link_length)
    peg = Peg {
      center: post.center,
      radius: if way.cross(offset) > 0.0 { radius } else { -radius },
    }

    is_between = way.dot(offset) < 0.0 and span_squared(peg, end) < span_squared(from, end)
    if is_between and way.cross(offset).abs() < radius {
      in_the_way.push(Wrap { post: number, peg, heading: heading_between(from, peg), caught })
    }
  }

  try in_the_way.max_by(wrap => wrap.turn_between(wrap.heading, heading))
}

// Leads the end along the path, and keeps the string taut behind it. Returns the wraps in order.
pub fn wraps(path: [Point], posts: [Post]) -> List<Wrap> {
  var found = List<Wrap>()
  for i in 1..path.size {
    (start, end) = (Peg { center: path[0].xy() }, Peg { center: path[i].xy() })
    while edit found.last() is some(wrap) {
      wrap.leave_on(heading_between(wrap.peg, end))
      if wrap.angle >= 0.0 { break }
      _ = found.pop()
    }

    // Each post that catches the string is nearer the end than the last, so this loop ends.
    while next_caught(found.last()?.peg else start, end, posts, i) is some(next) {
      if edit found.last() is some(wrap) { wrap.leave_on(next.heading) }
      found.push(next)
      found[found.size - 1].leave_on(heading_between(next.peg, end))
    }
  }

  found
}

// Returns the point where the slack path has come this far round the wrap, as seen from its post.
pub fn Wrap.reached_at(self, angle: F64, path: [Point]) -> Int {
  claim 0 <= result < path.size

  bearings = path.map(point => bearing(point.xy() - @peg.center))
  arrival = @heading + if @is_clockwise() { -pi / 2.0 } else { pi / 2.0 }
  var i = @caught, swept = @turn_between(arrival, bearings[i])
  while swept > angle and i > 0 {
    swept -= @turn_between(bearings[i - 1], bearings[i])
    i -= 1
  }

  while swept < angle and i + 1 < path.size {
    swept += @turn_between(bearings[i], bearings[i + 1])
    i += 1
  }

  i
}
