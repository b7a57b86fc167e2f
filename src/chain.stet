// A chain of beads that can't pass through itself or a post. It may be two ropes, and then no link
// joins the bead at `second` to the one before it.
//
// Other modules propose where the beads should go, and this one decides. It works in whole numbers,
// so that rounding has no part in the decision.

part links

// How wide a bead is. All lengths here are in the same units.
pub const diameter = 100_000

// Neighbors are between `min_link` and `max_link` apart, and along each axis, a bead moves at most
// `max_move` at a time. `strands_never_meet` needs max_link + 2 * max_move to be less than
// diameter / √3.
pub const min_link = 34_000
pub const max_link = 42_000
pub const max_move = 7_000

// Beads overlap their neighbors to make a smooth rope. Those that are this many links apart, or
// more, count as different strands, and so do beads of different ropes.
pub const strand_gap = 4

pub data Bead { x: Int, y: Int, z: Int }

// An upright post, which is too tall for the rope to get over.
pub data Pillar { x: Int, y: Int, radius: Size }

spec fn squared(n: Int) -> Int { n * n }

spec fn is_within(a: Bead, b: Bead, limit: Int) -> Bool {
  (a.x - b.x).abs() <= limit and (a.y - b.y).abs() <= limit and (a.z - b.z).abs() <= limit
}

spec fn distance_squared(a: Bead, b: Bead) -> Int {
  squared(a.x - b.x) + squared(a.y - b.y) + squared(a.z - b.z)
}

spec fn are_apart(a: Bead, b: Bead) -> Bool { distance_squared(a, b) >= squared(diameter) }

spec fn is_link(a: Bead, b: Bead) -> Bool {
  is_within(a, b, max_link) and squared(min_link) <= distance_squared(a, b) <= squared(max_link)
}

spec fn is_outside(bead: Bead, post: Pillar) -> Bool {
  squared(bead.x - post.x) + squared(bead.y - post.y) >= squared(post.radius + diameter / 2)
}

spec fn is_linked(beads: [Bead], second: Int?) -> Bool {
  every i in 1..beads.size { second == i or is_link(beads[i - 1], beads[i]) }
}

// Whether bead i is on the first rope, and bead j on the second.
spec fn are_on_two_ropes(i: Int, j: Int, second: Int?) -> Bool {
  second is some(start) and i < start <= j
}

spec fn are_strands(i: Int, j: Int, second: Int?) -> Bool {
  i + strand_gap <= j or are_on_two_ropes(i, j, second)
}

spec fn is_clear(beads: [Bead], second: Int?, posts: [Pillar]) -> Bool {
  is_linked(beads, second)
    and (every i in 0..beads.size {
      every j in 0..beads.size {
        if are_strands(i, j, second) { are_apart(beads[i], beads[j]) }
      }
    })
    and every bead in beads {
      every post in posts { is_outside(bead, post) }
    }
}

spec fn is_small_move(before: [Bead], after: [Bead]) -> Bool {
  before.size == after.size
    and every i in 0..before.size { is_within(before[i], after[i], max_move) }
}

// The distance along whichever axis has the most.
fn axis_distance(a: Bead, b: Bead) -> Int {
  max((a.x - b.x).abs(), max((a.y - b.y).abs(), (a.z - b.z).abs()))
}

fn overlap(a: Bead, b: Bead) -> Bool {
  claim result == not are_apart(a, b)

  (x, y, z) = (a.x - b.x, a.y - b.y, a.z - b.z)
  axis_distance(a, b) < diameter and x * x + y * y + z * z < diameter * diameter
}

fn can_be_linked(a: Bead, b: Bead) -> Bool {
  claim result == is_link(a, b)

  (x, y, z) = (a.x - b.x, a.y - b.y, a.z - b.z)
  axis_distance(a, b) <= max_link
    and min_link * min_link <= x * x + y * y + z * z <= max_link * max_link
}

fn touches(bead: Bead, post: Pillar) -> Bool {
  claim result == not is_outside(bead, post)

  (x, y, reach) = (bead.x - post.x, bead.y - post.y, post.radius + diameter / 2)
  x.abs() < reach and y.abs() < reach and x * x + y * y < reach * reach
}

// A few links can't take the chain far.
proof fn stays_near(beads: [Bead], second: Int?, from: Int, to: Int) {
  require is_linked(beads, second), 0 <= from <= to < beads.size
  require not are_on_two_ropes(from, to, second)
  claim is_within(beads[from], beads[to], (to - from) * max_link)

  if from < to { stays_near(beads, second, from, to - 1) }
}

proof fn far_is_apart(a: Bead, b: Bead) { claim is_within(a, b, diameter - 1) or are_apart(a, b) }

// Whether bead i overlaps any of the beads in from..to, which are all on one rope.
fn overlaps_any(beads: [Bead], second: Int?, i: Int, from: Int, to: Int) -> Bool {
  proved require is_linked(beads, second), 0 <= i < beads.size, 0 <= from, to <= beads.size
  proved require not are_on_two_ropes(from, to - 1, second)
  claim result == not every j in from..to { are_apart(beads[i], beads[j]) }

  var j = from
  while j < to {
    invariant j >= from and every k in from..min(j, to) { are_apart(beads[i], beads[k]) }

    if overlap(beads[i], beads[j]) { return true }

    // The beads after a distant one are distant too, so they needn't be looked at.
    next = j + 1 + max(axis_distance(beads[i], beads[j]) - diameter, 0) / max_link
    prove every k in j + 1..min(next, to) { are_apart(beads[i], beads[k]) } by {
      stays_near(beads, second, j, k)
      far_is_apart(beads[i], beads[k])
    }

    j = next
  }

  false
}

fn overlaps_later_strand(beads: [Bead], second: Int?, i: Int) -> Bool {
  proved require is_linked(beads, second), 0 <= i < beads.size
  claim result == not every j in 0..beads.size {
    if are_strands(i, j, second) { are_apart(beads[i], beads[j]) }
  }

  if second is some(start) and i < start < beads.size {
    overlaps_any(beads, second, i, i + strand_gap, start)
      or overlaps_any(beads, second, i, start, beads.size)
  } else {
    overlaps_any(beads, second, i, i + strand_gap, beads.size)
  }
}

// Returns a bead that's too near or too far from its neighbor, or that overlaps another strand or a
// post.
fn find_fault(beads: [Bead], second: Int?, posts: [Pillar]) -> Int? {
  claim (result is none) == is_clear(beads, second, posts)

  for i in 1..beads.size {
    if second != i and not can_be_linked(beads[i - 1], beads[i]) { return i }
  }

  for i, bead in beads {
    if overlaps_later_strand(beads, second, i) or posts.any(post => touches(bead, post)) {
      return i
    }
  }

  none
}

pub type Chain {
  pub readonly beads: List<Bead>,
  pub readonly second: Int?,
  pub readonly posts: List<Pillar>,
  // Everywhere that the beads have been since the chain was made.
  history: ProofOnly<List<List<Bead>>>,
}
  claim is_clear(@beads, @second, @posts)
  claim @history.size > 0 and @history[@history.size - 1] == @beads
  claim every row in @history { is_clear(row, @second, @posts) }
  claim every i in 1..@history.size { is_small_move(@history[i - 1], @history[i]) }

// Whether this is the other chain, after any number of moves. A new chain has no history, so making
// one isn't a way to skip a move.
pub spec fn Chain.comes_from(self, earlier: Chain) -> Bool {
  @second == earlier.second and @posts == earlier.posts and earlier.history.is_prefix_of(@history)
}

// The position of a bead that keeps some beads from being a chain.
pub data Fault { bead: Int }

pub fn Chain.new(beads: [Bead], posts: [Pillar], second: Int? = none) -> Chain {
  claim succeeds == is_clear(beads, second, posts)
  claim if succeeds {
    result.beads == beads and result.second == second and result.posts == posts
  }

  if find_fault(beads, second, posts) is some(bead) { fail Fault { bead } }
  Chain { beads, second, posts, history: proof_only([beads]) }
}

// Whether the beads could get there in one move, if nothing were in the way.
pub fn Chain.is_in_reach(self, proposed: [Bead]) -> Bool {
  claim result == is_small_move(@beads, proposed)

  if proposed.size != @beads.size { return false }
  for i, bead in proposed {
    if axis_distance(@beads[i], bead) > max_move { return false }
  }

  true
}

// Moves the beads if it's safe to, and returns whether it was. Nothing else can move them.
pub fn Chain.move_to(edit self, proposed: [Bead]) -> Bool {
  claim result == (is_small_move(old @beads, proposed) and is_clear(proposed, @second, @posts))
  claim @beads == if result { proposed } else { old @beads }
  claim @comes_from(old self)

  if not @is_in_reach(proposed) or find_fault(proposed, @second, @posts) is not none {
    return false
  }

  @beads = proposed
  @history = proof_only(@history + [proposed])
  true
}

// The rest of this file is about the harm: that rope might jump through something during a move,
// or slip between two beads, though it's clear both before and after.

// Whether `value` is between the least and the greatest of the others.
spec fn is_among(value: Int, a: Int, b: Int, c: Int, d: Int) -> Bool {
  min(min(a, b), min(c, d)) <= value <= max(max(a, b), max(c, d))
}

// The middle of the rope is made of half links, each from a bead halfway to a neighbor. This says
// whether a point is in the box around all that one of them sweeps as the chain moves. It doubles
// each coordinate, so that the halfway points are whole numbers.
spec fn is_swept(point: Bead, before: [Bead], after: [Bead], bead: Int, neighbor: Int) -> Bool {
  if not (before.size == after.size and 0 <= bead < before.size and 0 <= neighbor < before.size) {
    return false
  }

  (a, b, c, d) = (before[bead], before[neighbor], after[bead], after[neighbor])
  (bead - neighbor).abs() == 1
    and is_among(2 * point.x, 2 * a.x, a.x + b.x, 2 * c.x, c.x + d.x)
    and is_among(2 * point.y, 2 * a.y, a.y + b.y, 2 * c.y, c.y + d.y)
    and is_among(2 * point.z, 2 * a.z, a.z + b.z, 2 * c.z, c.z + d.z)
}

proof fn square_at_most(n: Int, limit: Int) {
  claim squared(n) >= 0
  claim if n.abs() <= limit { squared(n) <= squared(limit) }
}

proof fn apart_is_far(a: Bead, b: Bead) {
  require are_apart(a, b)
  claim not is_within(a, b, 57_700)
}

// The idea behind both proofs below: a half link never strays far from where its bead started.
proof fn sweeps_little(
  point: Bead,
  before: [Bead],
  after: [Bead],
  second: Int?,
  bead: Int,
  neighbor: Int,
) {
  require is_linked(before, second), is_linked(after, second), is_small_move(before, after)
  require second != max(bead, neighbor)
  require is_swept(point, before, after, bead, neighbor)
  claim is_within(point, before[bead], max_link / 2 + max_move)
}

// At no moment of a chain's history do two strands come within a hundredth of a diameter of each
// other, whether they're on one rope or two.
pub proof fn strands_never_meet(
  rope: Chain,
  move: Int,
  p: Bead,
  i: Int,
  beside_i: Int,
  q: Bead,
  j: Int,
  beside_j: Int,
) {
  require 1 <= move < rope.history.size, are_strands(i, j, rope.second)
  require rope.second != max(i, beside_i), rope.second != max(j, beside_j)
  require is_swept(p, rope.history[move - 1], rope.history[move], i, beside_i)
  require is_swept(q, rope.history[move - 1], rope.history[move], j, beside_j)
  claim not is_within(p, q, diameter / 100)

  (before, after) = (rope.history[move - 1], rope.history[move])

  // Point p is near where its bead started, and the two beads were a diameter apart.
  sweeps_little(p, before, after, rope.second, i, beside_i)
  sweeps_little(q, before, after, rope.second, j, beside_j)  // The same goes for q.
  apart_is_far(before[i], before[j])
}

// From a point within a circle, a step of 0.28 diameters along each axis doesn't get 0.49 diameters
// beyond it.
proof fn stays_beside_post(x: Int, y: Int, step_x: Int, step_y: Int, radius: Int) {
  require radius >= 0, x * x + y * y <= radius * radius
  require step_x.abs() <= 28_000, step_y.abs() <= 28_000
  claim squared(x + step_x) + squared(y + step_y) < squared(radius + 49_000)

  prove squared(x.abs() - y.abs()) >= 0
  prove 2 * (x.abs() + y.abs()) <= 3 * radius
}

// At no moment of a chain's history is the middle of the rope within a hundredth of a diameter of a
// post. That margin covers the points that lie between whole numbers.
pub proof fn rope_never_enters_post(
  rope: Chain,
  move: Int,
  point: Bead,
  bead: Int,
  neighbor: Int,
  post: Pillar,
) {
  require 1 <= move < rope.history.size, rope.posts.has(post), rope.second != max(bead, neighbor)
  require is_swept(point, rope.history[move - 1], rope.history[move], bead, neighbor)
  claim squared(point.x - post.x) + squared(point.y - post.y)
    > squared(post.radius + diameter / 100)

  (before, after) = (rope.history[move - 1], rope.history[move])
  sweeps_little(point, before, after, rope.second, bead, neighbor)
  center = before[bead]
  (x, y) = (point.x - post.x, point.y - post.y)
  radius = post.radius + diameter / 100
  if x * x + y * y <= radius * radius {
    stays_beside_post(x, y, center.x - point.x, center.y - point.y, radius)
  }
}
