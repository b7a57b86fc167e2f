// The tests' own ways to measure rope. They're kept apart from the program's, which they judge.
import vectors { Vec2 }
import ./layout
import ./polyline { Point }

// How many circles a path sweeps about a center, seen from above. It's positive if that's
// clockwise.
pub fn turns_round(center: Vec2<F64>, path: [Point]) -> F64 {
  var angle = 0.0
  for i in 1..path.size {
    (from, to) = (path[i - 1].xy() - center, path[i].xy() - center)
    angle += from.cross(to).atan2(from.dot(to))
  }

  angle.to_degrees() / 360.0
}

// Whether a center is inside a ring, whose last point is joined to its first.
pub fn goes_round(center: Vec2<F64>, ring: [Point]) -> Bool {
  turns_round(center, ring + [ring[0]]).round() != 0.0
}

// How far a stretch of rope strays from the line through its ends.
pub fn sag(points: [Point]) -> F64 {
  line = (points[points.size - 1] - points[0]).normalize_or_zero()
  points.map(point => (point - points[0]).cross(line).length()).max_by(it => it) else panic("empty")
}

// A knot's determinant is worked out from its overs and unders. No amount of pushing the rope about
// changes it, but passing one strand through another usually does.
pub fn determinant(points: [Point]) -> F64 {
  route = layout.read_route(points)
  size = route.size / 2
  var matrix = List.filled(size, List.filled(size, 0.0)), arc = 0
  for visit in route {
    if visit.level is :over {
      matrix[visit.crossing][arc % size] += 2.0
    } else {
      matrix[visit.crossing][arc] -= 1.0
      arc += 1
      matrix[visit.crossing][arc % size] -= 1.0
    }
  }

  // Gaussian elimination, without the first row and column.
  var product = 1.0
  for k in 1..size {
    pivot = matrix[k..].find_max_by(row => row[k].abs()) else panic("no rows")
    matrix.swap(k, k + pivot)
    product *= matrix[k][k]
    for row in k + 1..size {
      factor = matrix[row][k] / matrix[k][k]
      for column in k..size { matrix[row][column] -= factor * matrix[k][column] }
    }
  }

  product.abs().round()
}
