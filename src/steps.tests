import math { pi }
import random
import vectors { Vec2, vec2 }
import ./polyline { Point }
import ./samples

test "an overhand knot is a loop, and a tuck through it" {
  drawn = sketch.parse(samples.overhand)
  [first, second, third] =
    divide(Diagram.of(drawn), drawn.levels) else panic("expected three steps")
  expect first.action is :lay_out(:only_rope)
  expect second.action is :make_loop(pass, closed)
    and pass.strand == :laid_in(0)
    and not closed.is_clockwise
  expect third.passes().map(pass => (pass.level, pass.strand))
    == [(:under, :loop(1)), (:over, :loop(1))]
}

test "each crossing is told once, in order, by the step that makes it" (seed: u32, size: u8) {
  drawn = samples.scribble(seed, 2 + size % 14)
  page = Diagram.of(drawn)
  steps = divide(page, drawn.levels)
  passes = steps.flat_map(step => step.passes())
  expect passes.map(pass => pass.crossing) == page.crossings
  expect passes.map(pass => pass.level) == drawn.levels

  for step in steps {
    expect step.start <= step.end
    for pass in step.passes() {
      expect step.start <= pass.crossing.later <= step.end
      if pass.strand is :loop(at) {
        expect (steps[at].closed_loop()?.end else page.end()) <= step.start
      }
    }
  }
}

// Whether a point is in a ring, by the number of its edges that a ray from the point crosses.
fn is_inside(ring: [Vec2<F64>], probe: Vec2<F64>) -> Bool {
  edges = List.filled_by(ring.size, i => (ring[i] - probe, ring[(i + 1) % ring.size] - probe))
  edges.count(((a, b)) => (a.y > 0.0) != (b.y > 0.0) and a.cross(b) / (b.y - a.y) > 0.0) % 2 == 1
}

// Where the end is, a hair after it makes a crossing.
fn just_past(page: Diagram, crossing: Crossing) -> Vec2<F64> {
  link = crossing.later / places_per_link
  crossing.point + (page.curve[link + 1] - page.curve[link]).xy() * 1e-6
}

// Where the first links of two paths meet. A crossing's own point is rounded, and may be off one.
fn meeting_of(a: [Point], b: [Point]) -> Vec2<F64> {
  (along, across) = ((a[1] - a[0]).xy(), (b[1] - b[0]).xy())
  a[0].xy() + along * ((b[0] - a[0]).xy().cross(across) / along.cross(across))
}

test "the end is said to enter a loop just when it ends up inside" (seed: u32) {
  expect_loops_entered(seed)
}

test "the end is said to enter a loop just when it does, even if it cuts the very corner" {
  expect_loops_entered(266_873_660)
}

fn expect_loops_entered(seed: Int) {
  drawn = samples.scribble(seed, 8)
  page = Diagram.of(drawn)
  steps = divide(page, drawn.levels)
  for pass in steps.flat_map(step => step.passes()) {
    :loop(at) = pass.strand else continue
    closed = steps[at].closed_loop() else panic("not a loop")
    (first, last) = (closed.start / places_per_link, closed.end / places_per_link)
    corner = meeting_of(page.curve[first..], page.curve[last..])
    ring = [corner] + page.curve[first + 1..=last].map(point => point.xy())
    expect closed.is_entered_at(pass.crossing) == is_inside(ring, just_past(page, pass.crossing))
  }
}

// Returns the spots where the line between a rope's ends cuts across the rope.
fn cuts_across(rope: [Point]) -> List<Vec2<F64>> {
  ends = [rope[0], rope[rope.size - 1]]
  (start, line) = (ends[0].xy(), (ends[1] - ends[0]).xy())
  var spots = List<Vec2<F64>>()
  for i in 1..rope.size - 2 {
    if line.cross(rope[i].xy() - start) * line.cross(rope[i + 1].xy() - start) > 0.0 { continue }
    spot = meeting_of(ends, rope[i..])
    if 0.0 < line.dot(spot - start) < line.length_squared() { spots.push(spot) }
  }

  spots
}

test "the end is said to enter a bight just when it ends up inside" (seed: u32) {
  expect_bights_entered(seed)
}

test "a wavy bight may get either word only right where the line between its ends cuts it" {
  expect_bights_entered(60_272)
}

// The line between the ends of the wavy bight cuts across one of its sides.
fn expect_bights_entered(seed: Int) {
  wavy = "rope 30,0 5,20 30,40 90,30 95,70 60,80 35,60"
  text = each("rope 0,40 60,20 90,50 60,80 0,60", wavy)
  var drawn = sketch.parse(text)
  if each(false, true) { drawn.points.reverse() }
  drawn.second = samples.scribble(seed, 6).points
  page = Diagram.of(drawn)
  steps = divide(page, page.crossings.map(_ => :over))
  expect steps[0].action is :lay_out(:bight)

  rope = page.curve[..page.second else 0]
  (ring, cuts) = (rope.map(point => point.xy()), cuts_across(rope))
  expect cuts.size == if text == wavy { 1 } else { 0 }
  for pass in steps.flat_map(step => step.passes()) {
    expect (pass.strand == :bight) == (pass.crossing.earlier < steps[1].start)
    if pass.strand != :bight { continue }

    // README.md gives this as a limit.
    is_at_cut = cuts.any(cut => (cut - pass.crossing.point).length() <= diagram.page_size / 1000.0)
    expect is_at_cut or pass.is_inward == is_inside(ring, just_past(page, pass.crossing))
  }
}

// The rope zigzags down the page, with a post inside each bend. A far-off post sets the scale, and
// so how close together the turns are.
test "turns are told in the order that they're made, however the posts are listed" (seed: u32) {
  var rng = random.new(seed)
  count = 2 + rng.below(4)
  var drawn = sketch.parse("rope -60,-10 -30,-10\npost {100 + rng.below(900)},0 radius 1")
  for bend in 0..count {
    side = if bend % 2 == 0 { 1.0 } else { -1.0 }
    center = vec2(side * 15.0, 20.0 * F64(bend))
    drawn.posts.push(sketch.Post { center, radius: 2.0 })
    for k in 0..=4 {
      angle = F64(k) * pi / 4.0
      drawn.points.push(center + vec2(side * angle.sin(), -angle.cos()) * 10.0)
    }
  }

  drawn.points.push(vec2(0.0, 20.0 * F64(count) - 10.0))
  expected = drawn.posts[1..].map(post => post.center)
  rng.shuffle(edit drawn.posts)

  told = divide(Diagram.of(drawn), []).filter_map(step => {
    if step.action is :go_round(turn) { drawn.posts[turn.post].center } else { none }
  })

  expect told == expected
}

// A bend that a route is made to have, and a point in the middle of it.
data Corner { post: Int, is_clockwise: Bool, middle: Vec2<F64> }

data Route { points: List<Vec2<F64>>, posts: List<sketch.Post>, corners: List<Corner> }

fn distance_to_leg(point: Vec2<F64>, from: Vec2<F64>, to: Vec2<F64>) -> F64 {
  along = ((point - from).dot(to - from) / (to - from).length_squared()).clamp(0.0, 1.0)
  (from.mix(to, along) - point).length()
}

// Draws straight legs among two to five posts, with a wide bend round some of them, and some more
// than once. Returns none if a bend is slight, or a leg comes near a post that it should just pass.
fn try_route(edit rng: random.Rng) -> Route? {
  count = 2 + rng.below(4)
  spots = List.filled_by(count + 2, _ => vec2(rng.float(), rng.float()) * 1000.0)
  stops = [count] + List.filled_by(1 + rng.below(5), _ => rng.below(count)) + [count + 1]
  for k in 1..stops.size {
    (from, to) = (spots[stops[k - 1]], spots[stops[k]])
    if (to - from).length() < 200.0 { return none }
    for post in 0..count {
      is_passed = post != stops[k - 1] and post != stops[k]
      if is_passed and distance_to_leg(spots[post], from, to) < 70.0 { return none }
    }
  }

  posts = spots[..count].map(center => sketch.Post { center, radius: 1.0 + 14.0 * rng.float() })
  var route = Route { points: [spots[count]], posts, corners: [] }
  for k in 1..stops.size - 1 {
    center = spots[stops[k]]
    (inward, outward) = (center - spots[stops[k - 1]], spots[stops[k + 1]] - center)
    angle = inward.cross(outward).atan2(inward.dot(outward))
    if angle.abs() < 0.5 { return none }

    arm = vec2(inward.y, -inward.x).normalize_or_zero() * if angle > 0.0 { 40.0 } else { -40.0 }
    arc = List.filled_by(7, i => {
      turned = angle * F64(i) / 6.0
      center + arm.rotate(vec2(turned.cos(), turned.sin()))
    })

    route.points.append([center + arm - inward * 0.3] + arc + [arc[6] + outward * 0.3])
    route.corners.push(Corner { post: stops[k], is_clockwise: angle > 0.0, middle: arc[3] })
  }

  route.points.push(spots[count + 1])
  route
}

fn random_route(seed: Int) -> Route {
  var rng = random.new(seed)
  loop {
    if try_route(edit rng) is some(route) { return route }
  }
}

test "either rope is taken round just the posts that its route bends on, each as it gets there" (
  seed: u32,
  is_second: Bool,
) {
  route = random_route(seed)
  var drawn = sketch.Sketch {
    title: "A route",
    points: route.points,
    posts: route.posts,
    levels: [],
  }

  if is_second {
    (drawn.points, drawn.second) = ([vec2(0.0, -99.0), vec2(300.0, -99.0)], route.points)
  }

  page = Diagram.of(drawn)
  plan = divide(page, page.crossings.map(_ => :over))
  told = plan.filter_map(step => if step.action is :go_round(turn) { (step, turn) } else { none })
  expect told.map(((_, turn)) => (turn.post, turn.is_clockwise))
    == route.corners.map(corner => (corner.post, corner.is_clockwise))

  // A post glows all through its step, so that step has to lay the middle of the bend.
  source = diagram.Bounds.of(drawn.points + (drawn.second else []), drawn.posts)
  for k, (step, _) in told {
    middle = (route.corners[k].middle - source.low) / source.longer_side() * diagram.page_size
    laid = page.curve[step.start / places_per_link..=step.end / places_per_link]
    expect laid.any(point => (point.xy() - middle).length() < 15.0 * 1000.0 / source.longer_side())
  }
}

test "a second rope's standing part meets nothing, and no loop is made of both" (
  seed: u32,
  size: u8,
) {
  drawn = samples.two_scribbles(seed, 2 + size % 7)
  page = Diagram.of(drawn)
  steps = divide(page, drawn.levels)
  [standing] = steps.filter(step => step.takes_up_second_rope()) else panic("expected one")
  expect standing.start == page.second_start()
  expect page.crossings.all(crossing => not (standing.start < crossing.later < standing.end))
  expect steps.flat_map(step => step.passes()).map(pass => pass.crossing) == page.crossings
  for closed in steps.filter_map(step => step.closed_loop()) {
    expect not (closed.start < standing.start <= closed.end)
  }
}
