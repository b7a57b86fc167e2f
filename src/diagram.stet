// A sketch as it lies on the page: a smooth curve for each rope, the posts and the crossings.
import vectors { Vec2, vec2 }
import ./crossings { Crossing, places_per_link }
import ./polyline { Point }
import ./sketch { Post, Refusal, Sketch }
import ./stretch { Stretch }

// Whatever its own units, a sketch is scaled so that its longer side is this long.
pub const page_size = 1000.0

// The length of each link of the curve.
pub const link_length = 2.0

pub data Bounds { low: Vec2<F64>, high: Vec2<F64> }

pub fn Bounds.around(points: [Vec2<F64>]) -> Bounds {
  require points.size > 0

  var low = points[0], high = points[0]
  for point in points { (low, high) = (low.min(point), high.max(point)) }
  Bounds { low, high }
}

// Returns the bounds of some rope and posts.
pub fn Bounds.of(rope: [Vec2<F64>], posts: [Post]) -> Bounds {
  var points = copy rope
  for post in posts {
    corner = vec2(post.radius, post.radius)
    points.extend([post.center - corner, post.center + corner])
  }

  Bounds.around(points)
}

pub fn Bounds.longer_side(self) -> F64 { (@high - @low).max_abs_component() }

pub fn Bounds.padded(self, margin: F64) -> Bounds {
  Bounds { low: @low - vec2(margin, margin), high: @high + vec2(margin, margin) }
}

pub type Diagram {
  pub readonly curve: List<Point>,
  // Where a second rope starts in `curve`.
  pub readonly second: Int?,
  pub readonly posts: List<Post>,
  pub readonly crossings: List<Crossing>,
  // What the page covers, in the sketch's own units.
  source: Bounds,
}
  claim @curve.size > 0 and crossings.are_in_order(@crossings, @curve.size)
  claim if @second is some(start) { 0 < start < @curve.size }

fn to_page(source: Bounds, point: Vec2<F64>) -> Vec2<F64> {
  (point - source.low) / source.longer_side() * page_size
}

// Returns the curve of one rope, or none if it's a mere speck on the page.
fn trace_rope(source: Bounds, drawn: [Vec2<F64>]) -> List<Point>? {
  claim if result is some(curve) { curve.size > 0 }

  // Points that nearly coincide, as a pen leaves where it rests, give the curve no direction.
  var points = List<Point>()
  for point in drawn {
    next = Point.of(to_page(source, point), 0.0)
    if points.last() is some(last) and (next - last).length() < link_length { continue }
    points.push(next)
  }

  if points.size < 2 { none } else { polyline.smooth_through(points, link_length) }
}

pub fn Diagram.of(drawn: Sketch) -> Diagram {
  claim if succeeds { (result.second is none) == (drawn.second is none) }

  source = Bounds.of(drawn.points + (drawn.second else []), drawn.posts)
  posts = drawn.posts.map(post => Post {
    center: to_page(source, post.center),
    radius: post.radius / source.longer_side() * page_size,
  })

  others = if drawn.second is none { "the posts" } else { "the rest of the sketch" }
  var curve = trace_rope(source, drawn.points)
    else fail Refusal { message: "the rope is too short to see beside {others}" }
  var second: Int? = none
  if drawn.second is some(points) {
    second = curve.size
    more = trace_rope(source, points)
      else fail Refusal { message: "the second rope is too short to see beside {others}" }
    curve.append(more)
  }

  Diagram { curve, second, posts, crossings: crossings.find(curve, second), source }
}

// The place where the last rope ends.
pub fn Diagram.end(self) -> Int { (@curve.size - 1) * places_per_link }

// The place where a second rope starts. The first rope's places run up to it.
pub fn Diagram.second_start(self) -> Int? { @second.map(start => start * places_per_link) }

// Returns the whole of the rope that has this place. The place `end()` counts as on the last rope.
pub fn Diagram.rope_at(self, place: Int) -> Stretch {
  start = @second_start() else return Stretch { start: 0, end: @end() }
  if place < start { Stretch { start: 0, end: start } } else { Stretch { start, end: @end() } }
}

// Returns the place on either rope that's nearest to a point, which is in the sketch's own units.
pub fn Diagram.nearest_place(self, point: Vec2<F64>) -> Int {
  // From a million pages away, only the direction matters, and much farther would overflow.
  offset = point - @source.low
  target = offset / max(@source.longer_side(), offset.max_abs_component() / 1e6) * page_size

  var nearest = 0, least = F64.infinity()
  for link in 0..@curve.size - 1 {
    // No rope runs from the end of the first to the start of the second.
    if @second == link + 1 { continue }

    (from, along) = (@curve[link].xy(), (@curve[link + 1] - @curve[link]).xy())
    fraction = ((target - from).dot(along) / along.length_squared()).clamp(0.0, 1.0)
    distance = (from + along * fraction - target).length()
    if distance < least {
      (nearest, least) = (crossings.place_on(link, fraction), distance)
    }
  }

  nearest
}

// Writes a point of the page as the sketch would, to about a thousandth of the sketch's size.
pub fn Diagram.locate(self, point: Vec2<F64>) -> Text {
  side = @source.longer_side()
  original = @source.low + point / page_size * side
  decimals = (2.0 - side.log10().floor()).to_int_clamped(0, 15)
  "{original.x.to_fixed(decimals)},{original.y.to_fixed(decimals)}"
}

// Lists the crossings, in the order that a sketch's overs and unders apply to them.
pub fn Diagram.list_crossings(self) -> Text {
  if @crossings.is_empty() { return "The rope never crosses itself.\n" }

  var text = ""
  for index, crossing in @crossings { text.add("{index + 1}. at {@locate(crossing.point)}\n") }
  text
}
