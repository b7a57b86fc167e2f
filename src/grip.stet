// Says how a rope's ends are held and drawn out, and how far that has got. Lengths are in
// diameters.
import ./beads
import ./chain { Chain }
import ./hands { Hands }
import ./hoop { Hoop }
import ./polyline { Point }
import ./tangles { Pair }

pub type End = standing | moving

// Turns the chain's order into the one that starts at the held end, or back again.
pub fn reordered(held: End, take points: List<Point>) -> List<Point> {
  if held is :moving { points.reverse() }
  points
}

pub fn points_from(held: End, rope: Chain) -> List<Point> {
  reordered(held, beads.to_points(rope.beads))
}

fn drawn_end(held: End, rope: Chain) -> Point {
  beads.to_point(rope.beads[if held is :standing { rope.beads.size - 1 } else { 0 }])
}

// One end is held still, and the other is drawn out in a straight line, from where it lay at
// `origin`. To keep a loop open, there's a hoop, and the two ends may swap jobs.
pub data OneEnd { held: End, origin: Point, toward: Point, hoop: Hoop? }

pub type Grip =
  | one_end(OneEnd)  // for one rope
  | all_ends(Hands)  // for two

pub fn Grip.on_one_end(
  loose: Chain,
  toward: Point,
  held: End = :standing,
  take hoop: Hoop? = none,
) -> Grip {
  :one_end(OneEnd { held, origin: drawn_end(held, loose), toward, hoop })
}

// Returns the rope's points, which are counted from the held end if there is one.
pub fn Grip.points_of(self, rope: Chain) -> List<Point> {
  match self {
    :one_end(hand) => points_from(hand.held, rope)
    :all_ends(_) => beads.to_points(rope.beads)
  }
}

// How far the ends have got. Only a change in this means anything.
pub fn Grip.progress(self, rope: Chain) -> F64 {
  match self {
    :one_end(hand) => (drawn_end(hand.held, rope) - hand.origin).dot(hand.toward)
    :all_ends(hands) => hands.progress(rope)
  }
}

pub fn Grip.has_drawn_apart(self, rope: Chain) -> Bool {
  self is :all_ends(hands) and hands.have_drawn_apart(Pair.of(rope))
}

pub fn Grip.has_lifted_apart(self, rope: Chain) -> Bool {
  self is :all_ends(hands) and hands.have_lifted_apart(Pair.of(rope))
}

// Whether the ends got less than `gain` farther between two moments.
pub fn Grip.gained_less_than(self, gain: F64, before: Chain, now: Chain) -> Bool {
  // Ropes that posts hold back could slide up and down them forever, so that doesn't count.
  if self is :all_ends(hands) and @has_lifted_apart(now) {
    level = Hands { ..hands, slope: 0.0 }
    return level.progress(now) < level.progress(before) + gain
  }

  @progress(now) < @progress(before) + gain
}
