// The tests' own ways to measure rope. They share no code with the program, which they judge.
import vectors { Vec2 }
import ./polyline { Point }

// How many circles a path sweeps about a center, seen from above. It's positive if that's
// clockwise.
pub fn turns_round(center: Vec2<F64>, path: [Point]) -> F64 {
  var angle = 0.0
  for i in 1..path.size {
    (from, to) = (path[i - 1].xy() - center, path[i].xy() - center)
    angle += from.cross(to).atan2(from.dot(to))
  }

  angle.to_degrees() / 360.0
}

// Whether a center is inside a ring, whose last point is joined to its first.
pub fn goes_round(center: Vec2<F64>, ring: [Point]) -> Bool {
  turns_round(center, ring + [ring[0]]).round() != 0.0
}
