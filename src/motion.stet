// Moves the rope by one tick of a pull.
//
// The forces give each bead a velocity. The slack that this gains slides along the rope, and out at
// the ends that are drawn. All of that is only a proposal, which the chain refuses if it isn't
// safe. Lengths are in diameters, and with one rope, points are counted from the end that's held.
import ./beads
import ./chain { Chain }
import ./forces { bows, next_velocity, pushes_on, sliding, swing, tension }
import ./grip { Grip }
import ./hands { Hands }
import ./polyline { Point }
import ./sketch { Post }
import ./stretch { Run }
import ./tangles { Pair }

// Turns that lie on one another add up their tension, and can crush the cushion. So the pull eases
// off whenever it's blocked, and builds up again slowly.
const easing = 0.8
const recovery = 1.0005
const least_effort = 0.05

// Rope that's crushed against something may still move if it's slowed enough, but then it only
// crawls. That counts as blocked, once it has happened at this many more ticks than it hasn't.
const patience = 100

pub type Motion {
  pub readonly rope: Chain,
  grip: Grip,
  posts: List<Post>,
  velocities: List<Point>,
  // How much of the full tension is in use.
  effort: F64 = 1.0,
  // How many more of the recent ticks were slowed by an obstacle than weren't.
  hindered_ticks: Int = 0,
}

pub fn Motion.at_rest(rope: Chain, take holding: Grip) -> Motion {
  claim identical(result.rope, rope)

  velocities = List.filled(rope.beads.size, Point.zero())
  Motion { rope, grip: holding, posts: beads.posts_of(rope), velocities }
}

fn Motion.draw_one_end(edit self, points: [Point], edit pushes: [Point?]) {
  if edit @grip is :one_end(hand) and edit hand.hoop is some(hoop) {
    hoop.hold(points, tension * @effort, edit pushes)
  }

  offsets = bows(points, pushes)
  last = points.size - 1
  for i in 1..last {
    @velocities[i] =
      next_velocity(@velocities[i], points[i - 1..=i + 1], pushes[i], offsets[i], @effort)
  }

  @velocities[last] = pushes[last] else Point.zero()
}

fn Motion.draw_all_ends(edit self, hands: Hands, points: [Point], edit pushes: [Point?]) {
  hands.fend_off(Pair.of(@rope), edit pushes)
  for k, rope in polyline.ropes(points.size, @rope.second) {
    (path, pushed) = (rope.slice(points), rope.slice(pushes))

    // Each hand is like one more bead, just beyond the end.
    (first, last) = (points[rope.start], points[rope.last()])
    (back, onward) = (hands.toward(2 * k, first, @posts), hands.toward(2 * k + 1, last, @posts))
    held = [first + back * beads.spacing] + path + [last + onward * beads.spacing]
    var offsets = bows(path, pushed)
    if pushed.find_where(push => push is not none) is some(pressed) {
      swing(edit offsets, path, pressed, 0, back)
    }

    if pushed.find_last_where(push => push is not none) is some(pressed) {
      swing(edit offsets, path, pressed, path.size - 1, onward)
    }

    for i, bow in offsets {
      edit velocity = @velocities[rope.start + i]
      velocity = next_velocity(velocity, held[i..i + 3], pushed[i], bow, @effort)
    }

    // The beads are spaced out from the middle one, so the whole rope slides with it.
    middle = (rope.start + rope.end) / 2
    along = (points[middle + 1] - points[middle - 1]).normalize_or_zero()
    @velocities[middle] += along * (sliding(pushed) - @velocities[middle].dot(along))
  }
}

// Returns a point of a smooth curve through the path, where path[i] is at position i. Beyond the
// last three links, which must be straight and equal, the curve carries straight on.
fn along_curve(path: [Point], position: F64) -> Point {
  i = position.to_int_clamped(1, path.size - 3)
  t = position - F64(i)
  (a, b, c, d) = (path[i - 1], path[i], path[i + 1], path[i + 2])
  cubic = (b - c) * 3.0 + d - a
  square = a * 2.0 - b * 5.0 + c * 4.0 - d
  b + (c - a + (square + cubic * t) * t) * (t / 2.0)
}

// Moves the beads, and then slides them along the rope until their links are the right length
// again. They slide on a smooth curve. On the straight links they'd cut each corner, which frees
// more slack to cut the next, and a rope with many bends could hardly move at all.
fn propose(points: [Point], velocities: [Point], toward: Point) -> List<Point> {
  var path = List.filled_by(points.size, i => points[i] + velocities[i])

  // Carry the path on past the end, so that there's somewhere for the slack to go. It turns only
  // gradually to the heading, which may be behind it.
  end = path[path.size - 1]
  onward = ((end - path[path.size - 2]).normalize_or_zero() + toward * 0.7).normalize_or_zero()
  for k in 1..=3 { path.push(end + onward * (F64(k) * beads.spacing)) }

  var proposed: List<Point> = [path[0]], position = 0.0
  for i in 1..points.size {
    position += 1.0
    for _ in 0..3 {
      position += 1.0 - (along_curve(path, position) - proposed[i - 1]).length() / beads.spacing
    }

    proposed.push(along_curve(path, position))
  }

  proposed
}

// Each half of each rope lets its slack out at its own end.
fn Motion.propose_for_all_ends(self, hands: Hands, points: [Point]) -> List<Point> {
  var proposed = List<Point>()
  for k, rope in polyline.ropes(points.size, @rope.second) {
    middle = (rope.start + rope.end) / 2
    (before, after) = (Run.through(rope.start, middle), Run { ..rope, start: middle })
    back = hands.toward(2 * k, points[rope.start], @posts)
    onward = hands.toward(2 * k + 1, points[rope.last()], @posts)
    half = propose(before.slice(points).reversed(), before.slice(@velocities).reversed(), back)
    proposed.append(half[1..].reversed())
    proposed.append(propose(after.slice(points), after.slice(@velocities), onward))
  }

  proposed
}

type Progress =
  | free      // nothing but the chain's top speed held the rope back
  | hindered  // it had to slow down for something in its way
  | blocked

// Moves the rope by its velocities, slowed as much as the chain demands.
fn Motion.try_moving(edit self, points: [Point]) -> Progress {
  claim @rope.comes_from(old @rope)

  var progress = Progress.free
  for _ in 0..10 {
    proposed = match @grip {
      :one_end(hand) => grip.reordered(hand.held, propose(points, @velocities, hand.toward))
      :all_ends(hands) => @propose_for_all_ends(hands, points)
    }

    row = beads.from_points(proposed)
    if @rope.move_to(row) { return progress }
    if @rope.is_in_reach(row) { progress = :hindered }
    for edit velocity in @velocities { velocity *= 0.6 }
  }

  :blocked
}

// Returns false if the rope couldn't be pulled at this tick.
pub fn Motion.tick(edit self) -> Bool {
  claim @rope.comes_from(old @rope)

  points = @grip.points_of(@rope)
  var pushes = pushes_on(points, @rope.second, @posts)
  match @grip {
    :one_end(_) => @draw_one_end(points, edit pushes)
    :all_ends(hands) => @draw_all_ends(hands, points, edit pushes)
  }

  progress = @try_moving(points)
  @hindered_ticks = max(@hindered_ticks + if progress is :hindered { 1 } else { -1 }, 0)
  if progress is not :blocked and @hindered_ticks < patience {
    @effort = min(@effort * recovery, 1.0)
    return true
  }

  @effort = max(@effort * easing, least_effort)

  // Let go for a moment, so that the most crushed strands can spring apart for the next tick.
  now = @grip.points_of(@rope)
  for reach in [1.05, 1.01] {
    relief = pushes_on(now, @rope.second, @posts, reach)
    first = if @grip is :one_end(_) { 1 } else { 0 }
    for i in first..points.size { @velocities[i] = relief[i] else Point.zero() }
    if @try_moving(now) is not :blocked { break }
  }

  false
}
