// Converts between the chain's whole numbers and points, which are measured in rope diameters.
import vectors { vec2, vec3 }
import ./chain { Bead, Chain, Pillar }
import ./polyline { Point }
import ./sketch { Post }

// The length of a link. It leaves a little room below the chain's limit.
pub const spacing = 0.38

const units = F64(chain.diameter)

pub fn length_of(amount: Int) -> F64 { F64(amount) / units }

fn to_units(length: F64) -> Int {
  (length * units).round().to_int() else panic("a bead's position isn't finite")
}

pub fn from_points(points: [Point]) -> List<Bead> {
  points.map(point => Bead { x: to_units(point.x), y: to_units(point.y), z: to_units(point.z) })
}

pub fn to_point(bead: Bead) -> Point {
  vec3(length_of(bead.x), length_of(bead.y), length_of(bead.z))
}

pub fn to_points(row: [Bead]) -> List<Point> { row.map(bead => to_point(bead)) }

pub fn from_post(post: Post) -> Pillar {
  Pillar { x: to_units(post.center.x), y: to_units(post.center.y), radius: to_units(post.radius) }
}

pub fn to_post(post: Pillar) -> Post {
  Post { center: vec2(length_of(post.x), length_of(post.y)), radius: length_of(post.radius) }
}

pub fn posts_of(rope: Chain) -> List<Post> { rope.posts.map(post => to_post(post)) }
