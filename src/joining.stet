// Draws two ropes away from each other by all four ends, and finds whether they're joined.
part of tighten

// If rope slips over an end, the hands start again, turned by the next of these angles.
const turns = [0.0, 50.0.to_radians(), (-50.0).to_radians()]

// If an end sticks out by fewer beads than this, its rope slides that way, at up to this speed.
const short_end = 16
const sliding_speed = 0.01

fn sliding(pushes: [Point?]) -> F64 {
  before = pushes.find_where(push => push is not none) else return 0.0
  after = pushes.size - 1 - (pushes.find_last_where(push => push is not none) else before)
  if min(before, after) >= short_end { return 0.0 }
  (2.0 * F64(before - after) / F64(short_end)).clamp(-1.0, 1.0) * sliding_speed
}

// Tension takes ages to swing a straight end of this many beads the last of the way into line with
// its hand. So that's helped along as a bow is, but never so fast as to outrun the chain.
const long_end = 150
const widest_swing = 35.0.to_radians()
const farthest_swing = 12.0

// Adds to the bows of the beads from one that's pressed to an end that's pulled `toward`.
fn swing(edit offsets: [Point], points: [Point], pressed: Int, end: Int, toward: Point) {
  reach = points[end] - points[pressed]
  links = (end - pressed).abs()
  is_straight = reach.length() > 0.97 * F64(links) * beads.spacing
  is_nearly_there = reach.dot(toward) > widest_swing.cos() * reach.length()
  if not (links >= long_end and is_straight and is_nearly_there) { return }

  way = toward * reach.length() - reach
  most = way.normalize_or_zero() * min(way.length(), farthest_swing)
  for i in min(pressed, end)..=max(pressed, end) {
    offsets[i] += most * (F64(i - pressed) / F64(end - pressed))
  }
}

fn Motion.draw_all_ends(edit self, hands: Hands, points: [Point], edit pushes: [Point?]) {
  hands.fend_off(Pair.of(@rope), edit pushes)
  for k, rope in polyline.ropes(points.size, @rope.second) {
    (path, pushed) = (rope.slice(points), rope.slice(pushes))

    // Each hand is like one more bead, just beyond the end.
    (first, last) = (points[rope.start], points[rope.last()])
    (back, onward) = (hands.toward(2 * k, first, @posts), hands.toward(2 * k + 1, last, @posts))
    held = [first + back * beads.spacing] + path + [last + onward * beads.spacing]
    var offsets = bows(path, pushed)
    if pushed.find_where(push => push is not none) is some(pressed) {
      swing(edit offsets, path, pressed, 0, back)
    }

    if pushed.find_last_where(push => push is not none) is some(pressed) {
      swing(edit offsets, path, pressed, path.size - 1, onward)
    }

    for i, bow in offsets {
      edit velocity = @velocities[rope.start + i]
      velocity = next_velocity(velocity, held[i..i + 3], pushed[i], bow, @effort)
    }

    // The beads are spaced out from the middle one, so the whole rope slides with it.
    middle = (rope.start + rope.end) / 2
    along = (points[middle + 1] - points[middle - 1]).normalize_or_zero()
    @velocities[middle] += along * (sliding(pushed) - @velocities[middle].dot(along))
  }
}

// Each half of each rope lets its slack out at its own end.
fn Motion.propose_for_all_ends(self, hands: Hands, points: [Point]) -> List<Point> {
  var proposed = List<Point>()
  for k, rope in polyline.ropes(points.size, @rope.second) {
    middle = (rope.start + rope.end) / 2
    (before, after) = (Run.through(rope.start, middle), Run { ..rope, start: middle })
    back = hands.toward(2 * k, points[rope.start], @posts)
    onward = hands.toward(2 * k + 1, points[rope.last()], @posts)
    half = propose(before.slice(points).reversed(), before.slice(@velocities).reversed(), back)
    proposed.append(half[1..].reversed())
    proposed.append(propose(after.slice(points), after.slice(@velocities), onward))
  }

  proposed
}

// Draws the ropes up tight, as they lie.
fn Tug.tightened(self, turn: F64) -> Tug {
  proved require @album.snapshots.size > 0, @album.leads(@album.snapshots[0], @rope)
  claim result.album.leads(@album.snapshots[0], result.rope)
  claim result.outcome is :snug | :jammed | :apart

  hands = Hands.tightening(Pair.of(@rope), turn)
  drawn = @drawn_by(:all_ends(hands))
  if drawn.outcome is :apart or not hands.are_fending { return drawn }

  // Rope may have come to rest on a hand, which is no part of the knot.
  drawn.drawn_by(:all_ends(Hands { ..hands, are_fending: false }))
}

fn are_touching(ropes: Chain) -> Bool {
  pair = Pair.of(ropes)
  polyline.close_pairs(pair.points, cushion, chain.strand_gap, pair.second)
    .any(((i, j)) => i < pair.second <= j)
}

// Takes the second rope off the first, which it only lies on or beneath.
fn lift_off(loose: Chain, second_goes: Level) -> Pull? {
  claim if result is some(pulled) {
    identical(pulled.snapshots[0], loose) and pulled.outcome is :apart
  }

  // A post or a buried end can keep them from getting clear one way, though nothing joins them.
  var hindered: Pull? = none
  for turn in turns {
    parted = Tug.of(loose).drawn_by(:all_ends(Hands.parting(Pair.of(loose), turn, second_goes)))
    if not tangles.has_own_knots(loose, parted.rope) { continue }
    if parted.outcome is :apart { return parted.finished(:apart) }
    hindered = parted.finished(:apart)
  }

  hindered
}

// Draws the ropes up tight, and then parts them if they can be parted.
fn draw_up(loose: Chain, turn: F64) -> Pull? {
  claim if result is some(pulled) {
    identical(pulled.snapshots[0], loose)
      and pulled.outcome is :snug | :jammed | :apart
      and (pulled.outcome is :apart or tangles.is_kept(loose, pulled.tight()))
  }

  tight = Tug.of(loose).tightened(turn)
  if not tangles.is_kept(loose, tight.rope) { return none }

  // The ropes may only have come to rest across each other, or on posts.
  if tight.outcome is not :apart and not tangles.is_interlocked(tight.rope) {
    for second_goes in Level.all {
      parted = tight.drawn_by(:all_ends(Hands.parting(Pair.of(tight.rope), 0.0, second_goes)))
      if parted.outcome is :snug and are_touching(parted.rope) { continue }
      return if tangles.has_own_knots(loose, parted.rope) { parted.finished(:apart) } else { none }
    }
  }

  tight.finished(tight.outcome)
}

const slipped =
  "rope slips over an end as the two are pulled, so draw all four ends leading well out"

// `levels` says what the second rope does each time that it meets the first.
pub fn pull_apart(loose: Chain, levels: [Level]) -> Pull {
  require loose.second is not none
  claim if succeeds {
    identical(result.snapshots[0], loose) and result.outcome is :snug | :jammed | :apart
  }

  claim if succeeds and result.outcome is not :apart {
    levels.has(:over) and levels.has(:under) and tangles.is_kept(loose, result.tight())
  }

  if not (levels.has(:over) and levels.has(:under)) {
    return lift_off(loose, levels.first() else :over) else fail Refusal { message: slipped }
  }

  for turn in turns {
    if draw_up(loose, turn) is some(pulled) { return pulled }
  }

  fail Refusal { message: slipped }
}
