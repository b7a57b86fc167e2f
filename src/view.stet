// Looks at the rope from above or at a slant, and decides what to paint over what.
// Lengths are in rope diameters.
import vectors { vec3 }
import ./chain
import ./polyline { Point }
import ./sketch { Post }

// Beads that are nearer than this in a picture may paint on each other.
const paint_reach = 1.4

// Returns where a point appears when the camera has tilted from overhead toward the bottom of the
// page, by an angle in radians. The result's z grows toward the camera.
pub fn project(point: Point, tilt: F64) -> Point {
  (cos, sin) = (tilt.cos(), tilt.sin())
  vec3(point.x, point.y * cos - point.z * sin, point.y * sin + point.z * cos)
}

// The layer of each bead and of each post. Higher layers are painted later.
pub data Layers { beads: List<Int>, posts: List<Int> }

// Returns each pair of overlapping beads as (farther, nearer), from the back to the front.
fn find_overlaps(seen: [Point]) -> List<(Int, Int)> {
  flat = seen.map(point => Point.of(point.xy(), 0.0))
  var pairs = polyline.close_pairs(flat, paint_reach, chain.strand_gap)
    .map(((i, j)) => if seen[i].z <= seen[j].z { (i, j) } else { (j, i) })
  pairs.sort_by(((_, nearer)) => (seen[nearer].z, nearer))
  pairs
}

fn raise_nearer_beads(edit layers: [Int], overlaps: [(Int, Int)]) {
  for (farther, nearer) in overlaps { layers[nearer] = max(layers[nearer], layers[farther] + 1) }
}

// Keeps each bead as low as it can be, so that long stretches of rope share a layer.
pub fn stack(points: [Point], posts: [Post], tilt: F64) -> Layers {
  overlaps = find_overlaps(points.map(point => project(point, tilt)))
  var layers = Layers { beads: List.filled(points.size, 0), posts: List.filled(posts.size, -1) }
  raise_nearer_beads(edit layers.beads, overlaps)
  if tilt == 0.0 { return layers }

  // At a slant, a post hides the rope that's behind it, and is hidden by the rope in front.
  var level = -1
  for number in List.filled_by(posts.size, i => i).sorted_by(i => posts[i].center.y) {
    post = posts[number]
    var in_front = List<Int>()
    for i, point in points {
      if (point.x - post.center.x).abs() >= post.radius + paint_reach / 2.0 { continue }
      if point.y > post.center.y { in_front.push(i) } else { level = max(level, layers.beads[i]) }
    }

    level += 1
    layers.posts[number] = level
    for i in in_front { layers.beads[i] = max(layers.beads[i], level + 1) }
    raise_nearer_beads(edit layers.beads, overlaps)
  }

  layers
}
