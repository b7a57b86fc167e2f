// Lifts the flat diagram into a loose chain of beads, which rises and dips at each crossing.
import math { pi }
import vectors { Vec2 }
import ./beads
import ./chain { Chain }
import ./crossings { places_per_link }
import ./diagram { Diagram, page_size }
import ./polyline { Point }
import ./sketch { Level, Post, Refusal }
import ./stretch { Run, Stretch }
import ./weave { Visit }

// The rope is made as thick as the sketch has room for. Any thinner than this, it couldn't be seen.
const thickest = page_size / 28.0
const thinnest = page_size / 250.0

pub data Layout {
  rope: Chain,
  // The rope's diameter on the page.
  thickness: F64,
  // The place on the diagram's curve that each bead stands for.
  places: List<Int>,
}

// The beads whose places are in a stretch. Stretches that join up, as the steps do, share out the
// beads with none laid twice, but a very short one may get none.
pub fn Layout.beads_in(self, wanted: Stretch) -> Run {
  Run {
    start: @places.partition_point(place => place < wanted.start),
    end: @places.partition_point(place => place < wanted.end),
  }
}

// The same, but from the last bead at or before the start. This is for a stretch that the sketch
// picks out, which needs a bead to stand for it however short it is.
pub fn Layout.beads_covering(self, wanted: Stretch) -> Run {
  Run {
    start: @places.partition_point(place => place <= wanted.start) - 1,
    end: @places.partition_point(place => place < wanted.end),
  }
}

// In diameters.
table height_of(level: Level) -> F64 {
  :over  => 0.65
  :under => -0.65
}

// The rope eases from the height of one visit to that of the next.
fn height_at(route: [Visit], place: Int) -> F64 {
  if route.is_empty() { return 0.0 }
  passed = route.partition_point(visit => visit.place <= place)
  if passed == 0 { return height_of(route[0].level) }
  from = route[passed - 1]
  to = route.get(passed) else return height_of(from.level)

  eased = (1.0 - (pi * F64(place - from.place) / F64(to.place - from.place)).cos()) / 2.0
  height_of(from.level) + (height_of(to.level) - height_of(from.level)) * eased
}

// Reads the overs and unders back from a rope's shape, as someone who looks down on it would.
pub fn read_route(points: [Point], second: Int? = none) -> List<Visit> {
  found = crossings.find(points, second)
  levels = found.map(crossing => {
    is_over = point_at(points, crossing.later).z > point_at(points, crossing.earlier).z
    if is_over { Level.over } else { Level.under }
  })

  weave.visits(found, levels) catch _ { panic("there's a level for each crossing") }
}

fn point_at(points: [Point], place: Int) -> Point {
  link = place / places_per_link
  points[link].mix(points[link + 1], F64(place % places_per_link) / F64(places_per_link))
}

// Whether the chain meets the same crossings as the route, in the same order and at the same
// levels.
pub fn follows(rope: Chain, route: [Visit]) -> Bool {
  seen = read_route(beads.to_points(rope.beads), rope.second)
  seen.map(visit => (visit.crossing, visit.level))
    == route.map(visit => (visit.crossing, visit.level))
}

fn no_room_at(page: Diagram, point: Vec2<F64>, thickness: F64) -> Refusal {
  is_at_post = page.posts.any(post => (point - post.center).length() < post.radius + thickness)
  problem = if is_at_post { "runs into a post" } else { "is too crowded, or bends too sharply," }
  Refusal { message: "the rope {problem} near {page.locate(point)}" }
}

// Returns the beads for one rope of the page's curve, each with its place.
fn string_beads(page: Diagram, route: [Visit], thickness: F64, rope: Run) -> List<(Point, Int)> {
  own = route.filter(visit => rope.has(visit.place / places_per_link))
  lifted = List.filled_by(rope.size(), i => {
    at = rope.start + i
    Point.of(page.curve[at].xy() / thickness, height_at(own, at * places_per_link))
  })

  var strung = List<(Point, Int)>()
  polyline.step_along(lifted, beads.spacing, (point, link) => {
    strung.push((point, (rope.start + link) * places_per_link))
  })

  strung
}

fn with_thickness(page: Diagram, route: [Visit], thickness: F64) -> Layout {
  claim if succeeds {
    follows(result.rope, route)
      and result.rope.posts.size == page.posts.size
      and (result.rope.second is none) == (page.second is none)
      and chain.has_long_ropes(result.rope.beads.size, result.rope.second)
  }

  ropes = polyline.ropes(page.curve.size, page.second)
  var strung = string_beads(page, route, thickness, ropes[0])
  if strung.size <= chain.strand_gap { fail Refusal { message: "the rope is too short to tie" } }

  var second: Int? = none
  if page.second is not none {
    second = strung.size
    more = string_beads(page, route, thickness, ropes[1])
    if more.size <= chain.strand_gap {
      fail Refusal { message: "the second rope is too short to tie" }
    }

    strung.append(more)
  }

  (points, places) = (strung.map(((point, _)) => point), strung.map(((_, place)) => place))
  posts = page.posts.map(post => {
    beads.from_post(Post { center: post.center / thickness, radius: post.radius / thickness })
  })

  rope = Chain(beads.from_points(points), posts, second) catch fault {
    fail no_room_at(page, points[fault.bead].xy() * thickness, thickness)
  }

  if not follows(rope, route) {
    fail Refusal { message: "the rope only grazes itself somewhere, so its crossings are unclear" }
  }

  Layout { rope, thickness, places }
}

pub fn lay_out(page: Diagram, route: [Visit]) -> Layout {
  claim if succeeds {
    follows(result.rope, route)
      and result.rope.posts.size == page.posts.size
      and (result.rope.second is none) == (page.second is none)
      and chain.has_long_ropes(result.rope.beads.size, result.rope.second)
  }

  var thickness = thickest
  while thickness > thinnest {
    laid = with_thickness(page, route, thickness) catch _ {
      thickness *= 0.88
      continue
    }

    return laid
  }

  // If even this fails, its reason is the one to give.
  with_thickness(page, route, thinnest)
}
