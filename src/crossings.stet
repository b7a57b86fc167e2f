// Finds where one or two ropes cross, seen from above.
import vectors { Vec2 }
import ./polyline { Point }

// A place is a distance along a path, in thousandths of a link. A second rope's places come after
// the first's.
pub const places_per_link = 1000

pub data Crossing {
  // The places where the path comes here for the first time, and for the second.
  earlier: Int,
  later: Int,
  point: Vec2<F64>,
  // Whether the later strand heads to the right of the earlier one, as that one was laid.
  heads_right: Bool,
} where 0 <= earlier < later

// On a grid of whole numbers, the cross products below are exact.
fn snap(point: Point) -> Vec2<F64> { (point.xy() * 4096.0).map(F64.round) }

// Whether `offset` points to the right of `link`. If it lies along the link, it's treated as if it
// had been nudged a hair along x, and much less along y, in the direction `nudge`. So a path that
// crosses exactly at a joint is counted once, and not twice or never.
fn is_right_of(link: Vec2<F64>, offset: Vec2<F64>, nudge: F64) -> Bool {
  side = link.cross(offset)
  if side != 0.0 { return side > 0.0 }
  if link.y != 0.0 { link.y * nudge < 0.0 } else { link.x * nudge > 0.0 }
}

pub fn place_on(link: Int, fraction: F64) -> Int {
  link * places_per_link + (fraction * F64(places_per_link)).to_int_clamped(0, places_per_link - 1)
}

// Returns the crossing of the links that start at i and at j, if there is one, and exactly how far
// it is along link j.
fn crossing_of(path: [Point], i: Int, j: Int) -> (Crossing, F64)? {
  (a, b, c, d) = (snap(path[i]), snap(path[i + 1]), snap(path[j]), snap(path[j + 1]))
  (first, second) = (b - a, d - c)
  heads_right = is_right_of(first, d - a, 1.0)
  if is_right_of(first, c - a, 1.0) == heads_right { return none }
  if is_right_of(second, a - c, -1.0) == is_right_of(second, b - c, -1.0) { return none }

  along_first = (c - a).cross(second) / first.cross(second)
  along_second = (c - a).cross(first) / first.cross(second)
  crossing = Crossing {
    earlier: place_on(i, along_first),
    later: place_on(j, along_second),
    point: path[i].mix(path[i + 1], along_first).xy(),
    heads_right,
  }

  (crossing, along_second)
}

// Whether the crossings are on a path of this many points, in the order that its end makes them.
pub spec fn are_in_order(found: [Crossing], point_count: Int) -> Bool {
  (every crossing in found { crossing.later < (point_count - 1) * places_per_link })
    and every i in 0..found.size {
      every j in i..found.size { found[i].later <= found[j].later }
    }
}

pub fn find(path: [Point], second: Int? = none) -> List<Crossing> {
  claim are_in_order(result, path.size)

  shadow = path.map(point => Point.of(point.xy(), 0.0))
  reach = 2.1 * polyline.longest_link(shadow, second)
  var hits = List<(Crossing, F64)>()
  for (i, j) in polyline.close_pairs(shadow, reach, 2, second) {
    are_links = second != i + 1 and second != j + 1 and j + 1 < path.size
    if are_links and crossing_of(path, i, j) is some(hit) { hits.push(hit) }
  }

  // Places are rounded, so the exact distance settles a tie. The second sort is stable.
  var found = hits.sorted_by(((_, along)) => along).map(((crossing, _)) => crossing)
  found.sort_by(crossing => crossing.later)
  found
}
