// Tells one knot from another, by a number called its determinant. That's worked out from the overs
// and unders, and stays the same however the rope is moved, unless something slips over an end.
// Different knots usually have different determinants, and a rope with no knot in it has 1.
import vectors { vec3 }
import ./beads
import ./chain { Bead }
import ./crossings
import ./layout
import ./polyline { Point }
import ./sketch { Level }
import ./weave { Visit }

// A determinant can be huge, so it's worked out modulo this prime.
const prime = 2_147_483_647

pub table lift(level: Level) -> F64 {
  :over  => 1e9
  :under => -1e9
}

// Leads the two ends away from each other, each over or under everything. They go as far as the
// rope is long, which takes them clear of it.
fn lead_out(points: [Point], standing: Level, moving: Level) -> List<Point> {
  (first, last) = (points[0], points[points.size - 1])
  step = if first.x < last.x { beads.spacing } else { -beads.spacing }
  distances = List.filled_by(points.size, i => step * F64(i + 1))
  before = distances.reversed().map(x => vec3(first.x - x, first.y, lift(standing)))
  after = distances.map(x => vec3(last.x + x, last.y, lift(moving)))
  before + points + after
}

// There's a row for each crossing, and a column for each arc from one under to the next.
fn matrix_of(route: [Visit]) -> List<List<Int>> {
  size = route.size / 2
  var rows = List.filled(size, List.filled(size, 0)), arc = 0
  for visit in route {
    edit row = rows[visit.crossing]
    if visit.level is :over {
      row[arc] += 2
    } else {
      row[arc] -= 1
      arc = (arc + 1) % size
      row[arc] -= 1
    }
  }

  rows
}

// Returns the determinant of a square matrix, without its rows and columns before `first`.
pub fn determinant_from(take rows: List<List<Int>>, first: Size) -> Int {
  // Clear below the diagonal by Euclid's algorithm.
  var product = 1
  for k in first..rows.size {
    for other in k + 1..rows.size {
      while rows[other][k] != 0 {
        times = rows[k][k] / rows[other][k]
        for i in k..rows.size { rows[k][i] = (rows[k][i] - times * rows[other][i]) % prime }
        rows.swap(k, other)
      }
    }

    product = (product * rows[k][k]).floor_mod(prime)
  }

  // The sign means nothing.
  min(product, prime - product)
}

fn determinant(route: [Visit]) -> Int { determinant_from(matrix_of(route), 1) }

// Returns the knots that a rope can be taken for. There's just one, unless an end lies inside a
// loop, where it can matter whether the end is led out over the loop or under it.
fn readings(row: [Bead]) -> Set<Int> {
  points = beads.to_points(row)
  var found = Set<Int>()
  for standing in Level.all {
    for moving in Level.all {
      found.add(determinant(layout.read_route(lead_out(points, standing, moving))))
    }
  }

  found
}

// Seen from above. If it doesn't, it's neither a knot nor a hitch.
pub fn crosses_itself(row: [Bead]) -> Bool { crossings.find(beads.to_points(row)).size > 0 }

pub fn may_be_knotless(row: [Bead]) -> Bool { readings(row).has(1) }

// Whether a rope still has the knot that it had.
pub fn is_kept(before: [Bead], after: [Bead]) -> Bool {
  (was, now) = (readings(before), readings(after))

  // An end that's buried in plain turns can be taken for a knot. If there was a knot, though, a
  // buried end means that it's half off the rope.
  if was == Set.of([1]) { now.has(1) } else { was.has_all(now) }
}
