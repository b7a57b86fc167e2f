// The four hands that draw two ropes away from each other. Lengths are in rope diameters.
//
// Every end is pulled equally hard, and each is balanced by one that's pulled the opposite way. So
// ropes that catch on each other come to rest, and don't drift.
import math { pi }
import vectors { Vec2, vec2, vec3 }
import ./beads
import ./chain { Chain }
import ./heading
import ./polyline { Point }
import ./sketch { Level, Post }
import ./tangles { Headings, Pair }

// Half the angle between the two ends of one rope.
const spread = 20.0.to_radians()

// The ways that the ends go, if each rope's two are side by side, and if the ropes take turns.
const side_by_side = [-spread, spread, pi - spread, pi + spread]
const crosswise = [0.0, 0.5 * pi, pi, 1.5 * pi]

// How steeply one rope is lifted off the other.
table slope_of(second_goes: Level) -> F64 {
  :over  => 0.4
  :under => -0.4
}

// A hand that fends off rope keeps it this far away, seen from above. It lets be this many beads of
// its own rope.
const fending_reach = 1.5
const fending_stiffness = 0.05
const beads_in_hand = 8

// A hand swerves round a post once it's this near.
const post_warning = 6.0

// Ropes are apart once there's a gap this wide between all of one and all of the other.
const clearance = 3.0

pub data Hands {
  headings: Headings,
  // How steeply the second rope's ends climb. The first's sink as steeply.
  slope: F64 = 0.0,
  // Whether the hands keep rope from passing over or under the ends.
  are_fending: Bool = false,
}

fn direction(angle: F64) -> Vec2<F64> { vec2(angle.cos(), angle.sin()) }

fn is_on_second(end: Int) -> Bool { end >= 2 }

// Returns the way to turn a pattern so that the ends, in this order, have to swing as little as
// they can to match it. It's longer if they match it better.
fn fit(outward: Headings, order: [Int], pattern: [F64]) -> Vec2<F64> {
  var total = vec2(0.0, 0.0)
  for k, end in order { total += outward[end].rotate(direction(-pattern[k])) }
  total
}

// Gives each end its heading from the pattern, turned by `rotation` from where it fits best.
fn arrange(outward: Headings, order: [Int], pattern: [F64], rotation: F64) -> Headings {
  best = fit(outward, order, pattern)
  var headings = outward
  for k, end in order {
    headings[end] = direction(best.y.atan2(best.x) + rotation + pattern[k])
  }

  headings
}

// Hands that stay level, and keep the ends in the order that they lead out of the knot. If one is
// buried, it has to pass over or under rope to get out, so they don't fend any off.
pub fn Hands.tightening(ropes: Pair, rotation: F64) -> Hands {
  (outward, as_led) = (ropes.outward(), ropes.ends_in_order())
  var order = as_led else [0, 1, 2, 3].sorted_by(end => outward[end].y.atan2(outward[end].x))
  if is_on_second(order[0]) == is_on_second(order[3]) { order = order[1..] + order[..1] }
  pattern = if is_on_second(order[0]) == is_on_second(order[1]) { side_by_side } else { crosswise }
  Hands { headings: arrange(outward, order, pattern, rotation), are_fending: as_led is not none }
}

// Hands that take the second rope off to the nearest side, over the first or under it.
pub fn Hands.parting(ropes: Pair, rotation: F64, second_goes: Level) -> Hands {
  outward = ropes.outward()
  orders = [[0, 1, 2, 3], [0, 1, 3, 2], [1, 0, 2, 3], [1, 0, 3, 2]]
  order =
    orders.max_by(order => fit(outward, order, side_by_side).length()) else panic("there are four")
  Hands { headings: arrange(outward, order, side_by_side, rotation), slope: slope_of(second_goes) }
}

fn Hands.sloping(self, end: Int, flat: Vec2<F64>) -> Point {
  Point.of(flat, if is_on_second(end) { @slope } else { -@slope }).normalize_or_zero()
}

// The way that an end is pulled when it's at this spot. If posts fence it in, it pushes on them.
pub fn Hands.toward(self, end: Int, spot: Point, posts: [Post]) -> Point {
  near = posts.filter(post => (spot.xy() - post.center).length() < post.radius + post_warning)
  @sloping(end, heading.steer(spot.xy(), @headings[end], near) else @headings[end])
}

// How far the ends have got, all told.
pub fn Hands.progress(self, ropes: Chain) -> F64 {
  ends = polyline.ropes(ropes.beads.size, ropes.second).flat_map(rope => [rope.start, rope.last()])
  var total = 0.0
  for end, bead in ends {
    total += beads.to_point(ropes.beads[bead]).dot(@sloping(end, @headings[end]))
  }

  total
}

// Adds to the pushes on the beads, as if each hand held an upright rod.
pub fn Hands.fend_off(self, ropes: Pair, edit pushes: [Point?]) {
  if not @are_fending { return }
  for (held, _) in ropes.ends() {
    for i, point in ropes.points {
      away = Point.of((point - ropes.points[held]).xy(), 0.0)
      is_in_hand = (i - held).abs() < beads_in_hand and (i < ropes.second) == (held < ropes.second)
      if is_in_hand or away.length_squared() >= fending_reach * fending_reach { continue }

      push = away.normalize_or_zero() * (fending_stiffness * (fending_reach - away.length()))
      pushes[i] = (pushes[i] else Point.zero()) + push
      pushes[held] = (pushes[held] else Point.zero()) - push
    }
  }
}

// Whether all of the second rope is well beyond all of the first, in some direction.
fn is_clear_along(ropes: Pair, axis: Point) -> Bool {
  var farthest = -F64.infinity()
  for point in ropes.points[..ropes.second] { farthest = max(farthest, point.dot(axis)) }
  ropes.points[ropes.second..].all(point => point.dot(axis) > farthest + clearance)
}

pub fn Hands.have_drawn_apart(self, ropes: Pair) -> Bool {
  is_clear_along(ropes, Point.of((@headings[2] + @headings[3]).normalize_or_zero(), 0.0))
}

pub fn Hands.have_lifted_apart(self, ropes: Pair) -> Bool {
  is_clear_along(ropes, vec3(0.0, 0.0, @slope).normalize_or_zero())
}
