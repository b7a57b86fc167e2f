// Looks at the rope from above or at a slant, and decides what to paint over what.
// Lengths are in rope diameters.
import vectors { vec3 }
import ./chain
import ./polyline { Point }
import ./sketch { Post }

// How near a bead has to be in a picture to another bead, or to a post's side, for it to matter
// which is painted first. It never matters for beads that are fewer than `gap` links apart.
data Reach { bead: F64, post: F64, gap: Size = chain.strand_gap }

// The first leaves plenty of room. But round a thin post, that can ask for the impossible: the rope
// behind is painted over the rope in front, which is painted over the post. So the others ask for
// less and less, and the last treats most of a turn round the post as one strand.
const reaches = [
  Reach { bead: 1.4, post: 0.7 },
  Reach { bead: 1.2, post: 0.6 },
  Reach { bead: 1.1, post: 0.5 },
  Reach { bead: 1.1, post: 0.35 },
  Reach { bead: 1.1, post: 0.35, gap: 8 },
]

// Returns where a point appears when the camera has tilted from overhead toward the bottom of the
// page, by an angle in radians. The result's z grows toward the camera.
pub fn project(point: Point, tilt: F64) -> Point {
  (cos, sin) = (tilt.cos(), tilt.sin())
  vec3(point.x, point.y * cos - point.z * sin, point.y * sin + point.z * cos)
}

// The layer of each bead and of each post. Higher layers are painted later.
pub data Layers { beads: List<Int>, posts: List<Int> }

// Returns each pair of overlapping beads as (farther, nearer), from the back to the front.
fn find_overlaps(seen: [Point], second: Int?, reach: Reach) -> List<(Int, Int)> {
  flat = seen.map(point => Point.of(point.xy(), 0.0))
  var pairs = polyline.close_pairs(flat, reach.bead, reach.gap, second)
    .map(((i, j)) => if seen[i].z <= seen[j].z { (i, j) } else { (j, i) })
  pairs.sort_by(((_, nearer)) => (seen[nearer].z, nearer))
  pairs
}

fn raise_nearer_beads(edit layers: [Int], overlaps: [(Int, Int)]) {
  for (farther, nearer) in overlaps { layers[nearer] = max(layers[nearer], layers[farther] + 1) }
}

// Keeps each bead as low as it can be, so that long stretches of rope share a layer.
fn stack_within(points: [Point], posts: [Post], tilt: F64, second: Int?, reach: Reach) -> Layers {
  overlaps = find_overlaps(points.map(point => project(point, tilt)), second, reach)
  var layers = Layers { beads: List.filled(points.size, 0), posts: List.filled(posts.size, -1) }
  raise_nearer_beads(edit layers.beads, overlaps)
  if tilt == 0.0 { return layers }

  // At a slant, a post hides the rope that's behind it, and is hidden by the rope in front.
  var level = -1
  for number in List.filled_by(posts.size, i => i).sorted_by(i => posts[i].center.y) {
    post = posts[number]
    var in_front = List<Int>()
    for i, point in points {
      if (point.x - post.center.x).abs() >= post.radius + reach.post { continue }
      if point.y > post.center.y { in_front.push(i) } else { level = max(level, layers.beads[i]) }
    }

    level += 1
    layers.posts[number] = level
    for i in in_front { layers.beads[i] = max(layers.beads[i], level + 1) }
    raise_nearer_beads(edit layers.beads, overlaps)
  }

  layers
}

// Whether every post is painted after the rope that runs behind it, apart from a mere fringe.
fn posts_hide_rope(layers: Layers, points: [Point], posts: [Post]) -> Bool {
  for number, post in posts {
    for i, point in points {
      is_behind = (point.x - post.center.x).abs() < post.radius + 0.3 and point.y <= post.center.y
      if is_behind and layers.beads[i] >= layers.posts[number] { return false }
    }
  }

  true
}

// Uses the widest reach that lets each post hide the rope behind it.
pub fn stack(points: [Point], posts: [Post], tilt: F64, second: Int? = none) -> Layers {
  for reach in reaches[..reaches.size - 1] {
    layers = stack_within(points, posts, tilt, second, reach)
    if tilt == 0.0 or posts_hide_rope(layers, points, posts) { return layers }
  }

  stack_within(points, posts, tilt, second, reaches[reaches.size - 1])
}
