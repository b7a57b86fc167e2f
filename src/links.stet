// Proves that a chain's links never meet, even those too few beads apart to be checked against each
// other. For two of those to meet, the rope would have to curl up so tightly that the beads on
// either side of them overlapped.
part of chain

// Fractions are kept whole by scaling everything up, so these numbers have no limit.
spec data Spot { x: Int, y: Int, z: Int }

spec fn spot_of(bead: Bead) -> Spot { Spot { x: bead.x, y: bead.y, z: bead.z } }

spec fn gap_squared(a: Spot, b: Spot) -> Int {
  squared(a.x - b.x) + squared(a.y - b.y) + squared(a.z - b.z)
}

spec fn is_near(a: Spot, b: Spot, reach: Int) -> Bool {
  opaque
  reach >= 0 and gap_squared(a, b) <= squared(reach)
}

// The spot that's k/n of the way from a to b, scaled up by n.
spec fn mix(a: Spot, b: Spot, k: Int, n: Int) -> Spot {
  Spot { x: a.x * (n - k) + b.x * k, y: a.y * (n - k) + b.y * k, z: a.z * (n - k) + b.z * k }
}

// Where the beads are, k/n of the way through a move. It's scaled up by n.
spec fn partway(before: [Bead], after: [Bead], k: Int, n: Int) -> [Spot] {
  range_list(0, min(before.size, after.size))
    .map(i => mix(spot_of(before[i]), spot_of(after[i]), k, n))
}

// The proof below needs a few beads in each rope.
pub spec fn has_long_ropes(size: Int, second: Int?) -> Bool {
  if second is some(start) {
    start > strand_gap and size - start > strand_gap
  } else {
    size > strand_gap
  }
}

// Take any two points that are on different ropes, or have a whole link between them. At no moment
// of a chain's history are they within a hundredth of a diameter of each other. So links that don't
// share a bead never meet, and those that do never fold flat.
//
// The moment is time/n of the way through a move, and the points are s/n of the way along link i,
// and t/n of the way along link j. That covers every fraction, since n can be anything.
pub proof fn links_never_meet(
  rope: Chain,
  move: Int,
  time: Int,
  i: Int,
  s: Int,
  j: Int,
  t: Int,
  n: Int,
) {
  require has_long_ropes(rope.beads.size, rope.second), 1 <= move < rope.history.size
  require n > 0, 0 <= time <= n, 0 <= s <= n, 0 <= t <= n
  require 0 <= i < j < rope.beads.size - 1, j > i + 1 or s == 0 or t == n
  require rope.second != i + 1, rope.second != j + 1

  spec row = partway(rope.history[move - 1], rope.history[move], time, n)
  claim row.size == rope.beads.size
    and not is_near(
      mix(row[i], row[i + 1], s, n),
      mix(row[j], row[j + 1], t, n),
      diameter / 100 * n * n,
    )

  keeps_its_beads(rope, move)
  stays_spread(rope.history[move - 1], rope.history[move], rope.second, rope.posts, time, n)
  spread_links_are_apart(row, rope.second, n, i, s, j, t)
}

// The rest of this file is the proof.

proof fn keeps_its_beads(rope: Chain, move: Int) {
  require 0 <= move < rope.history.size
  claim rope.history[move].size == rope.beads.size
  decreases rope.history.size - move

  if move + 1 < rope.history.size { keeps_its_beads(rope, move + 1) }
}

// Partway through a move, links can be a little shorter than they are at rest, and strands a little
// nearer.
const shortest_link = 31_000
const nearest_strand = 99_000

spec fn is_spread(row: [Spot], second: Int?, scale: Int) -> Bool {
  (every i in 1..row.size {
    if second != i {
      is_near(row[i - 1], row[i], max_link * scale)
        and not is_near(row[i - 1], row[i], shortest_link * scale)
    }
  })
    and every i in 0..row.size {
      every j in 0..row.size {
        if are_strands(i, j, second) { not is_near(row[i], row[j], nearest_strand * scale) }
      }
    }
}

proof fn stays_spread(
  before: [Bead],
  after: [Bead],
  second: Int?,
  posts: [Pillar],
  k: Int,
  n: Int,
) {
  require is_clear(before, second, posts), is_clear(after, second, posts)
  require is_small_move(before, after), 0 <= k <= n, n > 0
  claim is_spread(partway(before, after, k, n), second, n)

  row = partway(before, after, k, n)
  prove every i in 1..row.size {
    if second != i { is_near(row[i - 1], row[i], max_link * n) }
  } by {
    stays_close(before[i - 1], before[i], after[i - 1], after[i], k, n)
  }

  prove every i in 1..row.size {
    if second != i { not is_near(row[i - 1], row[i], shortest_link * n) }
  } by {
    stays_far(before[i - 1], before[i], after[i - 1], after[i], k, n, min_link, shortest_link)
  }

  prove every i in 0..row.size {
    every j in 0..row.size {
      if are_strands(i, j, second) { not is_near(row[i], row[j], nearest_strand * n) }
    }
  } by {
    stays_far(before[i], before[j], after[i], after[j], k, n, diameter, nearest_strand)
  }
}

// The square of how much the line from a to b changes, as they move to c and d.
spec fn change_squared(a: Bead, b: Bead, c: Bead, d: Bead) -> Int {
  squared(a.x - b.x - c.x + d.x) + squared(a.y - b.y - c.y + d.y) + squared(a.z - b.z - c.z + d.z)
}

// The gap partway through a move is a blend of the gaps before and after, less a small dip.
proof fn gap_partway(a: Bead, b: Bead, c: Bead, d: Bead, k: Int, n: Int) {
  claim gap_squared(mix(spot_of(a), spot_of(c), k, n), mix(spot_of(b), spot_of(d), k, n))
    == n * (n - k) * distance_squared(a, b)
      + n * k * distance_squared(c, d)
      - k * (n - k) * change_squared(a, b, c, d)

  axis_partway(a.x, b.x, c.x, d.x, k, n)
  axis_partway(a.y, b.y, c.y, d.y, k, n)
  axis_partway(a.z, b.z, c.z, d.z, k, n)
}

proof fn axis_partway(a: Int, b: Int, c: Int, d: Int, k: Int, n: Int) {
  claim squared(a * (n - k) + c * k - (b * (n - k) + d * k))
    == n * (n - k) * squared(a - b) + n * k * squared(c - d) - k * (n - k) * squared(a - b - c + d)
}

proof fn blend_at_most(first: Int, last: Int, change: Int, k: Int, n: Int, limit: Int) {
  require 0 <= k <= n, first <= limit, last <= limit, change >= 0
  claim n * (n - k) * first + n * k * last - k * (n - k) * change <= n * n * limit
}

proof fn blend_at_least(first: Int, last: Int, change: Int, k: Int, n: Int, limit: Int, dip: Int) {
  require 0 <= k <= n, first >= limit, last >= limit, 0 <= change <= 4 * dip
  claim n * (n - k) * first + n * k * last - k * (n - k) * change >= n * n * (limit - dip)

  prove 4 * (k * (n - k)) <= n * n
}

proof fn product_at_most(a: Int, b: Int, c: Int, d: Int) {
  claim if 0 <= a <= c and 0 <= b <= d { a * b <= c * d }
}

proof fn stays_close(a: Bead, b: Bead, c: Bead, d: Bead, k: Int, n: Int) {
  require is_link(a, b), is_link(c, d), 0 <= k <= n
  claim is_near(mix(spot_of(a), spot_of(c), k, n), mix(spot_of(b), spot_of(d), k, n), max_link * n)

  gap_partway(a, b, c, d, k, n)
  blend_at_most(
    distance_squared(a, b),
    distance_squared(c, d),
    change_squared(a, b, c, d),
    k,
    n,
    squared(max_link),
  )
}

proof fn changes_little(a: Bead, b: Bead, c: Bead, d: Bead) {
  require is_within(a, c, max_move), is_within(b, d, max_move)
  claim 0 <= change_squared(a, b, c, d) <= 12 * squared(max_move)

  square_at_most(a.x - b.x - c.x + d.x, 2 * max_move)
  square_at_most(a.y - b.y - c.y + d.y, 2 * max_move)
  square_at_most(a.z - b.z - c.z + d.z, 2 * max_move)
}

proof fn stays_far(a: Bead, b: Bead, c: Bead, d: Bead, k: Int, n: Int, at_rest: Int, least: Int) {
  require is_within(a, c, max_move), is_within(b, d, max_move), 0 <= k <= n, n > 0
  require distance_squared(a, b) >= squared(at_rest), distance_squared(c, d) >= squared(at_rest)
  require squared(least) < squared(at_rest) - 3 * squared(max_move)
  claim not is_near(mix(spot_of(a), spot_of(c), k, n), mix(spot_of(b), spot_of(d), k, n), least * n)

  gap_partway(a, b, c, d, k, n)
  changes_little(a, b, c, d)
  blend_at_least(
    distance_squared(a, b),
    distance_squared(c, d),
    change_squared(a, b, c, d),
    k,
    n,
    squared(at_rest),
    3 * squared(max_move),
  )
  prove squared(least * n) < n * n * (squared(at_rest) - 3 * squared(max_move))
}

// In a row that's spread, no few links can bring their two ends close together.
proof fn has_no_curl(row: [Spot], second: Int?, scale: Int, i: Int, j: Int, reach: Int) {
  require is_spread(row, second, scale), scale > 0, has_long_ropes(row.size, second)
  require 0 <= i < j < row.size, is_near(row[i], row[j], reach)
  claim reach + max(strand_gap - (j - i), 0) * max_link * scale > nearest_strand * scale
  decreases strand_gap - (j - i)

  if are_strands(i, j, second) {
    reaches_farther(row[i], row[j], reach, nearest_strand * scale)
  } else if i > 0 and second != i {
    triangle(row[i - 1], row[i], row[j], max_link * scale, reach)
    has_no_curl(row, second, scale, i - 1, j, max_link * scale + reach)
  } else {
    // There's no link before a rope's first bead, so take in the next one instead.
    triangle(row[i], row[j], row[j + 1], reach, max_link * scale)
    has_no_curl(row, second, scale, i, j + 1, reach + max_link * scale)
  }
}

spec fn scaled(a: Spot, n: Int) -> Spot { Spot { x: a.x * n, y: a.y * n, z: a.z * n } }

proof fn scaling_keeps_nearness(a: Spot, b: Spot, reach: Int, n: Int) {
  require n > 0
  claim is_near(scaled(a, n), scaled(b, n), reach * n) == is_near(a, b, reach)

  prove gap_squared(scaled(a, n), scaled(b, n)) == squared(n) * gap_squared(a, b)
}

proof fn scale_inequality(gap: Int, reach: Int, n: Int) {
  claim if gap <= squared(reach) { squared(n) * gap <= squared(reach * n) }
  claim if gap > squared(reach) and n > 0 { squared(n) * gap > squared(reach * n) }
}

proof fn on_link(a: Spot, b: Spot, k: Int, n: Int, length: Int) {
  require is_near(a, b, length), 0 <= k <= n
  claim is_near(scaled(a, n), mix(a, b, k, n), length * k)

  prove gap_squared(scaled(a, n), mix(a, b, k, n)) == squared(k) * gap_squared(a, b)

  scale_inequality(gap_squared(a, b), length, k)
}

// This is `links_never_meet` for one moment. It scales the row up to match the two points.
proof fn spread_links_are_apart(row: [Spot], second: Int?, n: Int, i: Int, s: Int, j: Int, t: Int) {
  require is_spread(row, second, n), has_long_ropes(row.size, second)
  require n > 0, 0 <= s <= n, 0 <= t <= n, second != i + 1, second != j + 1
  require 0 <= i < j < row.size - 1, j > i + 1 or s == 0 or t == n
  claim not is_near(
    mix(row[i], row[i + 1], s, n),
    mix(row[j], row[j + 1], t, n),
    diameter / 100 * n * n,
  )

  big = row.map(spot => scaled(spot, n))
  scaling_keeps_spread(row, second, n)
  (p, q, length) = (mix(row[i], row[i + 1], s, n), mix(row[j], row[j + 1], t, n), max_link * n)
  splits_link(row[i], row[i + 1], s, n, length)
  splits_link(row[j], row[j + 1], t, n, length)
  if is_near(p, q, diameter / 100 * n * n) {
    cannot_meet(big, second, n * n, p, i, length * s, q, j, length * t)
  }
}

proof fn scaling_keeps_spread(row: [Spot], second: Int?, n: Int) {
  require is_spread(row, second, n), n > 0
  claim is_spread(row.map(spot => scaled(spot, n)), second, n * n)

  big = row.map(spot => scaled(spot, n))
  prove every i in 1..row.size {
    if second != i {
      is_near(big[i - 1], big[i], max_link * (n * n))
        and not is_near(big[i - 1], big[i], shortest_link * (n * n))
    }
  } by {
    scaling_keeps_nearness(row[i - 1], row[i], max_link * n, n)
    scaling_keeps_nearness(row[i - 1], row[i], shortest_link * n, n)
  }

  prove every i in 0..row.size {
    every j in 0..row.size {
      if are_strands(i, j, second) { not is_near(big[i], big[j], nearest_strand * (n * n)) }
    }
  } by {
    scaling_keeps_nearness(row[i], row[j], nearest_strand * n, n)
  }
}

// A point on a link divides the link's length between its two beads.
proof fn splits_link(a: Spot, b: Spot, k: Int, n: Int, length: Int) {
  require is_near(a, b, length), 0 <= k <= n
  claim is_near(scaled(a, n), mix(a, b, k, n), length * k)
  claim is_near(mix(a, b, k, n), scaled(b, n), length * n - length * k)

  on_link(b, a, n - k, n, length)
}

// Point p is at most x along link i, and q at most y along link j.
proof fn cannot_meet(
  row: [Spot],
  second: Int?,
  scale: Int,
  p: Spot,
  i: Int,
  x: Int,
  q: Spot,
  j: Int,
  y: Int,
) {
  require is_spread(row, second, scale), has_long_ropes(row.size, second), scale > 0
  require second != i + 1, second != j + 1
  require 0 <= i < j < row.size - 1, j > i + 1 or x == 0 or y == max_link * scale
  require is_near(row[i], p, x), is_near(p, row[i + 1], max_link * scale - x)
  require is_near(row[j], q, y), is_near(q, row[j + 1], max_link * scale - y)
  claim not is_near(p, q, diameter / 100 * scale)

  (length, gap) = (max_link * scale, diameter / 100 * scale)
  if not is_near(p, q, gap) { return }

  // By way of p and q, there's a short cut between the links' outer beads.
  triangle(row[i], p, q, x, gap)
  has_no_curl(row, second, scale, i, j + 1, x + gap + length - y)

  // It's shorter still if the links are close, since p and q have to span the whole link between.
  both_ways(p, row[i + 1], length - x)
  if j > i + 1 {
    triangle(row[i + 1], q, row[j], length - x + gap, y)
    reaches_farther(row[i + 1], row[j], length - x + gap + y, shortest_link * scale)
  } else if x == 0 {
    triangle(row[i], q, row[j], gap, y)
    reaches_farther(row[i], row[j], gap + y, shortest_link * scale)
  } else {
    triangle(row[j], q, row[j + 1], length - x + gap, 0)
    reaches_farther(row[j], row[j + 1], length - x + gap, shortest_link * scale)
  }
}

proof fn both_ways(a: Spot, b: Spot, reach: Int) {
  claim is_near(a, b, reach) == is_near(b, a, reach)
}

proof fn reaches_farther(a: Spot, b: Spot, reach: Int, farther: Int) {
  claim if is_near(a, b, reach) { reach >= 0 }
  claim if is_near(a, b, reach) and reach <= farther { is_near(a, b, farther) }
}

// The triangle inequality, without square roots.
proof fn triangle(a: Spot, b: Spot, c: Spot, r: Int, s: Int) {
  require is_near(a, b, r), is_near(b, c, s)
  claim is_near(a, c, r + s)

  adds_lengths(a.x - b.x, a.y - b.y, a.z - b.z, b.x - c.x, b.y - c.y, b.z - c.z, r, s)
}

proof fn adds_lengths(x: Int, y: Int, z: Int, u: Int, v: Int, w: Int, r: Int, s: Int) {
  require r >= 0, x * x + y * y + z * z <= r * r
  require s >= 0, u * u + v * v + w * w <= s * s
  claim squared(x + u) + squared(y + v) + squared(z + w) <= squared(r + s)

  dot = x * u + y * v + z * w
  cauchy_schwarz(x, y, z, u, v, w)
  product_at_most(x * x + y * y + z * z, u * u + v * v + w * w, r * r, s * s)
  root_at_most(dot, r * s)
}

proof fn cauchy_schwarz(x: Int, y: Int, z: Int, u: Int, v: Int, w: Int) {
  claim squared(x * u + y * v + z * w) <= (x * x + y * y + z * z) * (u * u + v * v + w * w)

  square_at_most(x * v - y * u, 0)
  square_at_most(y * w - z * v, 0)
  square_at_most(z * u - x * w, 0)
}

proof fn root_at_most(a: Int, b: Int) {
  claim if b >= 0 and squared(a) <= squared(b) { a <= b }
}
