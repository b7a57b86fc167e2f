// Pulls a loose chain snug. The standing end is held, and the moving end is drawn out.
//
// At each tick, tension draws every bead toward the line between its neighbors, while strands and
// posts push back. The slack that this gains slides along the rope and out at the moving end. All
// of that is only a proposal, which the chain refuses if it isn't safe. Lengths are in diameters.
//
// To keep a loop open, the two ends may swap jobs. So points are counted from the end that's held.
// Two ropes move in the same way, but joining.stet draws out all four of their ends.
part joining

import ./beads
import ./chain { Chain }
import ./grip { End, Grip }
import ./hands { Hands }
import ./heading
import ./hoop { Hoop }
import ./keeping
import ./knots
import ./polyline { Point }
import ./sketch { Level, Post, Refusal }
import ./stretch { Run }
import ./tangles { Pair }

// Strands start to push on each other a little before they touch.
const cushion = 1.12

// Much more tension would crush the cushion, and much more stiffness would make the beads rattle.
const tension = 0.2
const strand_stiffness = 0.2
const post_stiffness = 0.6

// How much of its speed a bead keeps at each tick. Without this, a large loop takes ages to shrink.
const free_momentum = 0.985
const pressed_momentum = 0.7

// Tension hardly moves a long, gentle bow, so that's also drawn straight toward the line between
// its ends. Any stronger, with `free_momentum`, and it would swing past the line.
const straightening = 6e-5

// Turns that lie on one another add up their tension, and can crush the cushion. So the pull eases
// off whenever it's blocked, and builds up again slowly.
const easing = 0.8
const recovery = 1.0005
const least_effort = 0.05

// Rope that's crushed against something may still move if it's slowed enough, but then it only
// crawls. That counts as blocked, once it has happened at this many more ticks than it hasn't.
const patience = 100

// The pull is over when the end gains less than this much in this many ticks. That's long enough to
// outlast a pause, and for what's left of a bow to straighten.
const least_gain = 0.1
const ticks_per_check = 600

// Even ropes that lie well apart are drawn this far, so that there's a pull to see.
const least_draw = 10.0

// A pull keeps up to twice this many snapshots.
const least_snapshots = 40

pub type Outcome =
  | snug      // the slack is out, and the rope presses on itself or on a post
  | looped    // the knot is snug, and the loop that was to be kept stands out from it
  | straight  // nothing held
  | apart     // nothing joins two ropes
  | jammed    // pulling any farther would take the rope into something

// Whether each of these ropes is the one before it, after any number of safe moves.
pub spec fn are_one_rope(ropes: [Chain]) -> Bool {
  every i in 0..ropes.size {
    every j in i..ropes.size { ropes[j].comes_from(ropes[i]) }
  }
}

pub type Pull {
  // From the loose rope to the tight one, about evenly spaced by how far the end has moved.
  pub readonly snapshots: List<Chain>,
  // The beads that end up pressed against another strand or a post.
  pub readonly pressed: List<Int>,
  pub readonly outcome: Outcome,
  // The beads that end up in the loop, if one was kept.
  pub readonly open_loop: Run? = none,
}
  claim @snapshots.size >= 2 and are_one_rope(@snapshots)

pub fn Pull.tight(self) -> Chain { @snapshots[@snapshots.size - 1] }

// Returns the push of strands and posts on each bead, or none for a bead that's free of them.
fn pushes_on(points: [Point], second: Int?, posts: [Post], reach: F64 = cushion) -> List<Point?> {
  var pushes = List<Point?>.filled(points.size, none)
  for (i, j) in polyline.close_pairs(points, reach, chain.strand_gap, second) {
    apart = points[j] - points[i]
    push = apart * (strand_stiffness * (reach / apart.length() - 1.0))
    pushes[i] = (pushes[i] else Point.zero()) - push
    pushes[j] = (pushes[j] else Point.zero()) + push
  }

  for post in posts {
    for i, point in points {
      away = Point.of(point.xy() - post.center, 0.0)
      depth = post.radius + reach / 2.0 - away.length()
      if depth > 0.0 {
        pushes[i] = (pushes[i] else Point.zero()) + away * (post_stiffness * depth / away.length())
      }
    }
  }

  pushes
}

// Returns the way from each bead to where it would be if its stretch of rope were taut. A stretch
// runs between beads that are held or pressed. One that still curls is left to tension, so it gets
// zeros.
fn bows(points: [Point], pushes: [Point?]) -> List<Point> {
  var offsets = List.filled(points.size, Point.zero()), from = 0
  for to in 1..points.size {
    if pushes[to] is none and to < points.size - 1 { continue }
    links = F64(to - from)
    if (points[to] - points[from]).length() > 0.8 * links * beads.spacing {
      for i in from + 1..to {
        offsets[i] = points[from].mix(points[to], F64(i - from) / links) - points[i]
      }
    }

    from = to
  }

  offsets
}

// Returns a point of a smooth curve through the path, where path[i] is at position i. Beyond the
// last three links, which must be straight and equal, the curve carries straight on.
fn along_curve(path: [Point], position: F64) -> Point {
  i = position.to_int_clamped(1, path.size - 3)
  t = position - F64(i)
  (a, b, c, d) = (path[i - 1], path[i], path[i + 1], path[i + 2])
  cubic = (b - c) * 3.0 + d - a
  square = a * 2.0 - b * 5.0 + c * 4.0 - d
  b + (c - a + (square + cubic * t) * t) * (t / 2.0)
}

// Moves the beads, and then slides them along the rope until their links are the right length
// again. They slide on a smooth curve. On the straight links they'd cut each corner, which frees
// more slack to cut the next, and a rope with many bends could hardly move at all.
fn propose(points: [Point], velocities: [Point], toward: Point) -> List<Point> {
  var path = List.filled_by(points.size, i => points[i] + velocities[i])

  // Carry the path on past the end, so that there's somewhere for the slack to go. It turns only
  // gradually to the heading, which may be behind it.
  end = path[path.size - 1]
  onward = ((end - path[path.size - 2]).normalize_or_zero() + toward * 0.7).normalize_or_zero()
  for k in 1..=3 { path.push(end + onward * (F64(k) * beads.spacing)) }

  var proposed: List<Point> = [path[0]], position = 0.0
  for i in 1..points.size {
    position += 1.0
    for _ in 0..3 {
      position += 1.0 - (along_curve(path, position) - proposed[i - 1]).length() / beads.spacing
    }

    proposed.push(along_curve(path, position))
  }

  proposed
}

type Motion {
  rope: Chain,
  grip: Grip,
  posts: List<Post>,
  velocities: List<Point>,
  // How much of the full tension is in use.
  effort: F64 = 1.0,
  // How many more of the recent ticks were slowed by an obstacle than weren't.
  hindered_ticks: Int = 0,
}

fn Motion.at_rest(rope: Chain, take holding: Grip) -> Motion {
  claim identical(result.rope, rope)

  velocities = List.filled(rope.beads.size, Point.zero())
  Motion { rope, grip: holding, posts: beads.posts_of(rope), velocities }
}

type Progress =
  | free      // nothing but the chain's top speed held the rope back
  | hindered  // it had to slow down for something in its way
  | blocked

// Moves the rope by its velocities, slowed as much as the chain demands.
fn Motion.try_moving(edit self, points: [Point]) -> Progress {
  claim @rope.comes_from(old @rope)

  var progress = Progress.free
  for _ in 0..10 {
    proposed = match @grip {
      :one_end(hand) => grip.reordered(hand.held, propose(points, @velocities, hand.toward))
      :all_ends(hands) => @propose_for_all_ends(hands, points)
    }

    row = beads.from_points(proposed)
    if @rope.move_to(row) { return progress }
    if @rope.is_in_reach(row) { progress = :hindered }
    for edit velocity in @velocities { velocity *= 0.6 }
  }

  :blocked
}

// Returns the velocity of the middle one of three beads, a tick later.
fn next_velocity(velocity: Point, three: [Point], push: Point?, bow: Point, effort: F64) -> Point {
  tug = (three[0].mix(three[2], 0.5) - three[1]) * (tension * effort)
  match push {
    some(amount) => velocity * pressed_momentum + tug + amount
    none => velocity * free_momentum + tug + bow * straightening
  }
}

fn Motion.draw_one_end(edit self, points: [Point], edit pushes: [Point?]) {
  if edit @grip is :one_end(hand) and edit hand.hoop is some(hoop) {
    hoop.hold(points, tension * @effort, edit pushes)
  }

  offsets = bows(points, pushes)
  last = points.size - 1
  for i in 1..last {
    @velocities[i] =
      next_velocity(@velocities[i], points[i - 1..=i + 1], pushes[i], offsets[i], @effort)
  }

  @velocities[last] = pushes[last] else Point.zero()
}

// Returns false if the rope couldn't be pulled at this tick.
fn Motion.tick(edit self) -> Bool {
  claim @rope.comes_from(old @rope)

  points = @grip.points_of(@rope)
  var pushes = pushes_on(points, @rope.second, @posts)
  match @grip {
    :one_end(_) => @draw_one_end(points, edit pushes)
    :all_ends(hands) => @draw_all_ends(hands, points, edit pushes)
  }

  progress = @try_moving(points)
  @hindered_ticks = max(@hindered_ticks + if progress is :hindered { 1 } else { -1 }, 0)
  if progress is not :blocked and @hindered_ticks < patience {
    @effort = min(@effort * recovery, 1.0)
    return true
  }

  @effort = max(@effort * easing, least_effort)

  // Let go for a moment, so that the most crushed strands can spring apart for the next tick.
  now = @grip.points_of(@rope)
  for reach in [1.05, 1.01] {
    relief = pushes_on(now, @rope.second, @posts, reach)
    first = if @grip is :one_end(_) { 1 } else { 0 }
    for i in first..points.size { @velocities[i] = relief[i] else Point.zero() }
    if @try_moving(now) is not :blocked { break }
  }

  false
}

// Keeps evenly spaced snapshots of a pull whose length isn't known in advance.
type Album { snapshots: List<Chain>, interval: F64 = 0.05 }

spec fn Album.leads(self, from: Chain, to: Chain) -> Bool {
  @snapshots.size > 0
    and identical(@snapshots[0], from)
    and are_one_rope(@snapshots)
    and every snapshot in @snapshots { to.comes_from(snapshot) }
}

fn Album.offer(edit self, rope: Chain, gained: F64) {
  proved require @snapshots.size > 0, @leads(@snapshots[0], rope)
  claim @leads((old @snapshots)[0], rope)

  if gained < F64(@snapshots.size) * @interval { return }
  @snapshots.push(rope)
  if @snapshots.size == 2 * least_snapshots {
    @snapshots = List.filled_by(least_snapshots, i => @snapshots[2 * i])
    @interval *= 2.0
  }
}

// A straight rope may lie right beside a post, but it doesn't press on it.
fn pressed_beads(points: [Point], posts: [Post], second: Int? = none) -> List<Int> {
  line = (points[points.size - 1] - points[0]).normalize_or_zero()
  if points.all(point => (point - points[0]).cross(line).length() < 0.5) { return [] }

  var pressed = List<Int>()
  for i, push in pushes_on(points, second, posts) {
    if push is not none { pressed.push(i) }
  }

  pressed
}

// A pull, as far as it has got.
type Tug { rope: Chain, album: Album, gained: F64 = 0.0, outcome: Outcome = :snug }

fn Tug.of(loose: Chain) -> Tug { Tug { rope: loose, album: Album { snapshots: [loose] } } }

// Carries on with this grip, until the rope comes to rest or two ropes come apart.
fn Tug.drawn_by(self, holding: Grip) -> Tug {
  proved require @album.snapshots.size > 0, @album.leads(@album.snapshots[0], @rope)
  claim result.album.leads(@album.snapshots[0], result.rope)
  claim result.outcome is :snug | :jammed or (result.outcome is :apart and holding is :all_ends(_))

  var motion = Motion.at_rest(@rope, holding), album = @album, gained = 0.0
  start = holding.progress(@rope)

  // Either one end is held or the hands balance. So they can't gain forever unless two ropes come
  // apart, and this loop ends.
  loop {
    invariant album.leads(@album.snapshots[0], motion.rope)

    before = copy motion.rope
    var blocked_ticks = 0
    for _ in 0..ticks_per_check {
      if not motion.tick() { blocked_ticks += 1 }
      gained = holding.progress(motion.rope) - start
      album.offer(motion.rope, @gained + gained)
      if gained > least_draw and holding.has_drawn_apart(motion.rope) { break }
    }

    is_drawn_apart = holding.has_drawn_apart(motion.rope)
    if not (is_drawn_apart or holding.gained_less_than(least_gain, before, motion.rope)) {
      continue
    }

    outcome: Outcome = if is_drawn_apart or holding.has_lifted_apart(motion.rope) {
      :apart
    } else if blocked_ticks > ticks_per_check / 2 {
      :jammed
    } else {
      :snug
    }

    return Tug { rope: motion.rope, album, gained: @gained + gained, outcome }
  }
}

fn Tug.finished(self, outcome: Outcome) -> Pull {
  proved require @album.snapshots.size > 0, @album.leads(@album.snapshots[0], @rope)
  claim identical(result.snapshots[0], @album.snapshots[0]) and identical(result.tight(), @rope)
  claim result.outcome == outcome

  pressed = pressed_beads(beads.to_points(@rope.beads), beads.posts_of(@rope), @rope.second)
  Pull { snapshots: @album.snapshots + [@rope], pressed, outcome }
}

// Draws out one end of a single rope, until it comes to rest.
fn draw_out(loose: Chain, holding: Grip) -> Pull {
  proved require holding is :one_end(_)
  claim identical(result.snapshots[0], loose) and result.outcome is :snug | :straight | :jammed

  drawn = Tug.of(loose).drawn_by(holding)
  pulled = drawn.finished(drawn.outcome)
  if pulled.outcome is :snug and pulled.pressed.is_empty() {
    return Pull { ..pulled, outcome: :straight }
  }

  pulled
}

// Returns the first pull that leaves the rope with the knot that it had.
fn pull_any_way(loose: Chain, ways: [Point]) -> Pull? {
  claim if result is some(pulled) {
    identical(pulled.snapshots[0], loose) and pulled.outcome is :snug | :straight | :jammed
  }

  for toward in ways {
    pulled = draw_out(loose, Grip.on_one_end(loose, toward))
    if knots.is_kept(loose.beads, pulled.tight().beads) { return pulled }
  }

  none
}

const slips_off =
  "the knot slips off an end as it's pulled, so draw its ends leading out on opposite sides"

const ties_itself =
  "the rope tangles as it's pulled, so draw its ends leading well away from its loops"

pub fn pull(loose: Chain) -> Pull {
  require loose.beads.size > chain.strand_gap
  claim if succeeds {
    identical(result.snapshots[0], loose) and result.outcome is :snug | :straight | :jammed
  }

  // Nobody is told that a knot slipped off a rope that may have had none.
  claim if fails Refusal { message } and message.contains("knot slips") {
    not knots.may_be_knotless(loose.beads)
  }

  // An end that's pulled back past the standing end can drag the knot along the rope and off it.
  points = beads.to_points(loose.beads)
  posts = beads.posts_of(loose)
  usual = [heading.as_drawn(points, posts), heading.away_from_standing_end(points, posts)]
  if pull_any_way(loose, usual) is some(pulled) { return pulled }
  if not knots.may_be_knotless(loose.beads) { fail Refusal { message: slips_off } }

  pull_any_way(loose, heading.evasive(points, posts)) else fail Refusal { message: ties_itself }
}

fn pull_on_hoop(loose: Chain, kept: Run, held: End, is_sideways: Bool) -> Pull {
  claim identical(result.snapshots[0], loose)

  points = grip.points_from(held, loose)
  posts = beads.posts_of(loose)
  toward = if is_sideways {
    heading.sideways(points, posts)
  } else {
    heading.as_drawn(points, posts)
  }

  run = if held is :standing { kept } else { kept.reversed_in(points.size) }
  draw_out(loose, Grip.on_one_end(loose, toward, held, Hoop.along(points, run)))
}

const not_kept = "that stretch can't be kept as an open loop that stands out from a snug knot"

// Pulls the knot snug while a run of its beads is held open as a loop.
pub fn pull_keeping(loose: Chain, kept: Run) -> Pull {
  require loose.beads.size > chain.strand_gap
  claim if succeeds {
    identical(result.snapshots[0], loose)
      and result.outcome is :looped
      and result.open_loop is some(open)
      and keeping.loop_left(loose, kept, result.tight()) == open
  }

  if not keeping.is_long_enough(kept) { fail Refusal { message: not_kept } }

  // Holding the moving end keeps the tail short, but the knot may slip off it. And if the two ends
  // lie side by side, nothing draws the knot up to the loop until they're pulled apart.
  ways = [(End.moving, false), (End.standing, false), (End.standing, true), (End.moving, true)]
  for (held, is_sideways) in ways {
    pulled = pull_on_hoop(loose, kept, held, is_sideways)
    if pulled.outcome is :snug and keeping.loop_left(loose, kept, pulled.tight()) is some(open) {
      return Pull { ..pulled, outcome: :looped, open_loop: open }
    }
  }

  fail Refusal { message: not_kept }
}
