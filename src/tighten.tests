import math { tau }
import random
import vectors { vec2, vec3 }
import ./diagram { Diagram }
import ./layout
import ./loading { laid_out, rope_of }
import ./measuring { turns_round }
import ./motion { Motion }
import ./samples
import ./sketch { Level, Post }

fn final_points(pulled: Pull) -> List<Point> { beads.to_points(pulled.tight().beads) }

// How much rope a knot uses up: its length, less the distance between its ends.
fn rope_in_knot(points: [Point]) -> F64 {
  F64(points.size - 1) * beads.spacing - (points[points.size - 1] - points[0]).length()
}

// A knot's determinant is worked out from its overs and unders. No amount of pushing the rope about
// changes it, but passing one strand through another usually does.
fn determinant(points: [Point]) -> F64 {
  route = layout.read_route(points)
  size = route.size / 2
  var matrix = List.filled(size, List.filled(size, 0.0)), arc = 0
  for visit in route {
    if visit.level is :over {
      matrix[visit.crossing][arc % size] += 2.0
    } else {
      matrix[visit.crossing][arc] -= 1.0
      arc += 1
      matrix[visit.crossing][arc % size] -= 1.0
    }
  }

  // Gaussian elimination, without the first row and column.
  var product = 1.0
  for k in 1..size {
    pivot = matrix[k..].find_max_by(row => row[k].abs()) else panic("no rows")
    matrix.swap(k, k + pivot)
    product *= matrix[k][k]
    for row in k + 1..size {
      factor = matrix[row][k] / matrix[k][k]
      for column in k..size { matrix[row][column] -= factor * matrix[k][column] }
    }
  }

  product.abs().round()
}

// The tightest possible overhand knot uses about 10 diameters of rope, and a figure-eight 13.7.
test "knots pull tight, and are still the same knots" {
  (text, expected, least) = each((samples.overhand, 3.0, 10.0), (samples.figure_eight, 5.0, 13.7))
  pulled = pull(rope_of(text))
  expect pulled.outcome == :snug
  expect least < rope_in_knot(final_points(pulled)) < 1.3 * least
  expect pulled.snapshots.all(rope => determinant(beads.to_points(rope.beads)) == expected)
}

test "whatever the overs and unders, a real knot holds and a false one comes straight" {
  set_time_limit(120s)
  var drawn = sketch.parse(samples.figure_eight)
  drawn.levels = [:over, each(Level.all), each(Level.all), each(Level.all)]
  loose = laid_out(drawn).rope
  before = determinant(beads.to_points(loose.beads))

  pulled = pull(loose)
  expect determinant(final_points(pulled)) == before
  expect pulled.outcome == if before == 1.0 { :straight } else { :snug }
}

test "a hitch hugs its post, and keeps both turns round it" {
  loose = rope_of(samples.clove_hitch)
  post = beads.to_post(loose.posts[0])
  tight = final_points(pull(loose))
  expect 2.0 < turns_round(post.center, tight).abs() < 2.5

  hugging = tight.filter(point => (point.xy() - post.center).length() < post.radius + 0.7)
  expect F64(hugging.size) * beads.spacing > 1.4 * 6.28 * (post.radius + 0.5)
}

test "the rope keeps its length, its held end stays put, and nothing overlaps" {
  set_time_limit(120s)
  loose = rope_of(samples.bowline)
  post = beads.to_post(loose.posts[0])
  pulled = pull(loose)
  expect pulled.outcome == :snug
  expect album.least_snapshots <= pulled.snapshots.size <= 2 * album.least_snapshots

  for rope in pulled.snapshots {
    expect rope.beads.size == loose.beads.size and rope.beads[0] == loose.beads[0]
    points = beads.to_points(rope.beads)
    for i, point in points {
      if i > 0 {
        expect ((point - points[i - 1]).length() - beads.spacing).abs() < 1e-4
      }

      expect (point.xy() - post.center).length() >= post.radius + 0.5
      expect points[min(i + 4, points.size)..].all(other => (other - point).length() >= 1.0)
    }
  }
}

test "a rope with no slack stays as it is" {
  pulled = pull(rope_of("rope 0,0 9,0"))
  expect pulled.outcome == :straight and pulled.snapshots.size == 2
}

// This rope's many tight bends once stopped it from moving at all.
test "three overhand knots in a row all pull tight" {
  one = sketch.parse(samples.overhand)
  var drawn = sketch.Sketch { ..one, points: [], levels: one.levels + one.levels + one.levels }
  for i in 0..3 {
    shape = one.points[..one.points.size - 1] + [vec2(450.0, 170.0)]
    drawn.points.append(shape.map(point => point + vec2(520.0 * F64(i), 0.0)))
  }

  pulled = pull(laid_out(drawn).rope)
  expect pulled.outcome == :snug and determinant(final_points(pulled)) == 27.0
  expect rope_in_knot(final_points(pulled)) < 3.0 * 13.0
}

// And this one jammed while it was still loose.
test "a braid round a post pulls snug" {
  set_time_limit(120s)
  var drawn = sketch.parse("post 0,0 radius 30\nrope 0,0 1,1")
  drawn.points = List.filled_by(201, i => {
    angle = 0.15 + F64(i) * (3.0 * tau - 0.3) / 200.0
    vec2(angle.cos(), angle.sin()) * (100.0 + 35.0 * (7.0 * angle / 3.0).cos())
  })

  drawn.levels = List.filled_by(Diagram.of(drawn).crossings.size, i => Level.all[i % 2])

  loose = laid_out(drawn).rope
  pulled = pull(loose)
  expect pulled.outcome == :snug
  post = beads.to_post(loose.posts[0])
  expect 2.5 < turns_round(post.center, final_points(pulled)).abs() < 3.5
}

// How far a stretch of rope strays from the line through its ends.
fn sag(points: [Point]) -> F64 {
  line = (points[points.size - 1] - points[0]).normalize_or_zero()
  points.map(point => (point - points[0]).cross(line).length()).max_by(it => it) else panic("empty")
}

test "however long and gentle a bow is, the pull takes it out" {
  set_time_limit(120s)
  (length, height) = (each(20.0, 80.0, 250.0, 600.0), each(0.004, 0.02, 0.1))
  corners = [vec3(0.0, 0.0, 0.0), vec3(0.5, height, 0.0), vec3(1.0, 0.0, 0.0)]
  points = polyline.smooth_through(corners.map(corner => corner * length), beads.spacing)
  pulled = pull(Chain(beads.from_points(points), []))
  expect pulled.outcome == :straight and sag(final_points(pulled)) < 0.5
}

test "the rope on each side of a snug knot is taut, however long it is" {
  set_time_limit(120s)
  var drawn = sketch.parse(samples.overhand)
  reach = each(300.0, 2500.0)
  drawn.points.insert(0, vec2(-reach, 250.0))
  drawn.points.extend([vec2(500.0 + reach, 105.0), vec2(500.0 + 1.5 * reach, reach)])
  pulled = pull(laid_out(drawn).rope)
  points = final_points(pulled)
  expect sag(points[..pulled.pressed[0]]) < 0.5
  expect sag(points[pulled.pressed[pulled.pressed.size - 1]..]) < 0.5
}

// The tail swings round the knot, either way, by up to five twelfths of a circle.
test "a knot is still the same knot after the pull, wherever its end points" {
  set_time_limit(120s)
  (text, expected) = each((samples.overhand, 3.0), (samples.figure_eight, 5.0))
  var drawn = sketch.parse(text)
  side = each(1.0, -1.0)
  for twelfths in 0..=each(0..=5) {
    angle = side * tau * F64(twelfths) / 12.0
    drawn.points.push(vec2(280.0, 130.0) + vec2(angle.cos(), angle.sin()) * 370.0)
  }

  pulled = pull(laid_out(drawn).rope)
  expect pulled.outcome == :snug and determinant(final_points(pulled)) == expected
}

// A flat coil round a post, which is laid from the inside out.
fn coil(turn_count: Int, radius: F64) -> sketch.Sketch {
  points = List.filled_by(12 * turn_count + 1, i => {
    turn = F64(i) / 12.0
    vec2((turn * tau).cos(), (turn * tau).sin()) * (radius + 40.0 + 40.0 * turn)
  })

  sketch.Sketch {
    title: "A coil",
    points,
    posts: [Post { center: vec2(0.0, 0.0), radius }],
    levels: [],
  }
}

// The most that the rope sags between two spots where it's held or pressed.
fn worst_sag(pulled: Pull) -> F64 {
  points = final_points(pulled)
  stops = [0] + pulled.pressed + [points.size - 1]
  var worst = 0.0
  for i in 1..stops.size { worst = max(worst, sag(points[stops[i - 1]..=stops[i]])) }
  worst
}

test "four turns round a post are all snug when the pull says so" {
  set_time_limit(120s)
  pulled = pull(laid_out(coil(4, 60.0)).rope)
  expect pulled.outcome == :snug and worst_sag(pulled) < 1.0
}

test "a coil pulls taut, however many turns it has and whichever end is inside" {
  set_time_limit(480s)
  var drawn = coil(each(2, 3, 5), each(10.0, 60.0))
  if each(false, true) { drawn.points.reverse() }
  pulled = pull(laid_out(drawn).rope)
  expect pulled.outcome == :snug and worst_sag(pulled) < 1.0
}

fn pull_both(drawn: sketch.Sketch) -> Pull {
  page = Diagram.of(drawn)
  start = page.second_start() else panic("expected two ropes")
  shared = List
    .filled_by(drawn.levels.size, i => i)
    .filter(i => page.crossings[i].earlier < start <= page.crossings[i].later)
  pull_apart(laid_out(drawn).rope, shared.map(i => drawn.levels[i]))
}

fn outcome_of(text: Str) -> Outcome { pull_both(sketch.parse(text)).outcome }

fn each_rope(ropes: Chain) -> List<List<Point>> {
  polyline.ropes(ropes.beads.size, ropes.second)
    .map(rope => beads.to_points(rope.slice(ropes.beads)))
}

// The least distance between the middles of the two ropes.
fn gap_between(ropes: Chain) -> F64 {
  [first, second] = each_rope(ropes) else panic("expected two ropes")
  first.flat_map(a => second.map(b => (a - b).length())).min_by(it => it) else panic("no beads")
}

// Checks that the knot is small and tight, and that four straight ends stick well out of it.
fn expect_drawn_up(pulled: Pull, crossing_count: Int) {
  expect pulled.outcome == :snug and gap_between(pulled.tight()) < forces.cushion
  var in_knot = 0
  for rope in polyline.ropes(pulled.tight().beads.size, pulled.tight().second) {
    pressed = pulled.pressed.filter(bead => rope.has(bead))
    (first, last) = (pressed[0], pressed[pressed.size - 1])
    in_knot += last - first
    for end in [pulled.tight().beads[rope.start..first], pulled.tight().beads[last..rope.end]] {
      expect end.size >= 10 and sag(beads.to_points(end)) < 0.5
    }
  }

  expect F64(in_knot) * beads.spacing < 5.0 * F64(crossing_count) + 4.0
}

// Splices each end of the first rope to the nearer end of the second, by way of the far distance,
// and returns the determinant. That's 9 for a reef knot and for a granny.
fn determinant_when_spliced(ropes: Chain) -> F64 {
  [first, second] = each_rope(ropes) else panic("expected two ropes")
  (from, to) = (first[first.size - 1], second[second.size - 1])
  arch = [from, vec3(from.x, -100.0, 0.0), vec3(to.x, -100.0, 0.0), to]
  determinant(first + polyline.respace(arch, 0.5)[1..] + second.reversed())
}

test "a reef knot and a sheet bend are drawn up tight, and are the same knots all the way" {
  (text, count, expected) = each((samples.reef, 6, 9.0), (samples.sheet_bend, 7, 11.0))
  pulled = pull_both(sketch.parse(text))
  expect_drawn_up(pulled, count)
  for ropes in pulled.snapshots {
    expect determinant_when_spliced(ropes) == expected and gap_between(ropes) >= 1.0
  }
}

// Unjoined ropes make no knot when they're spliced, and nor does a hook. But a hook's ropes are
// linked.
test "whatever a reef knot's overs and unders, the ropes part just if they aren't wound together" {
  set_time_limit(120s)
  var drawn = sketch.parse(samples.reef)
  drawn.levels = drawn.levels.map(_ => each(Level.all))
  var linking = 0
  for i, crossing in Diagram.of(drawn).crossings {
    linking += if crossing.heads_right == (drawn.levels[i] is :over) { 1 } else { -1 }
  }

  pulled = pull_both(drawn)
  if linking == 0 and determinant_when_spliced(pulled.snapshots[0]) == 1.0 {
    expect pulled.outcome == :apart and gap_between(pulled.tight()) > 3.0
  } else {
    expect_drawn_up(pulled, 6)
  }
}

test "two ropes are joined by a twist, unless it untwists to a single crossing or none" {
  set_time_limit(120s)
  levels = List.filled_by(each(1..=5), _ => each(Level.all))

  // The ropes swap sides at each crossing, so the same word twice is a twist and its undoing.
  var twists = 0
  for i, level in levels {
    twists += if (level is :over) == (i % 2 == 0) { 1 } else { -1 }
  }

  pulled = pull_both(sketch.parse(samples.twisted(levels.map(level => "{level}").join(" "))))
  if twists.abs() >= 2 {
    expect_drawn_up(pulled, levels.size)
  } else {
    expect pulled.outcome == :apart and gap_between(pulled.tight()) > 3.0
  }
}

test "a bend is drawn up even if an end is short, or curls round in front of another" {
  set_time_limit(120s)
  text = each(samples.reef, samples.sheet_bend)
  changed = each(
    text.replace(" 140,160 40,160", " 140,160 118,160"),
    "{text}rope -80,200 -140,330 -100,480",
    text.replace("rope 0,240", "rope 100,-80 -90,0 -120,160 0,240"),
    text.replace("second ", "second 600,-120 760,0 740,180 "),
  )
  drawn = sketch.parse(changed)
  expect_drawn_up(pull_both(drawn), drawn.levels.size)
}

test "a post can join two ropes, but not if one only lies on the other" {
  set_time_limit(120s)
  expect outcome_of(samples.toggled) == :snug
  expect outcome_of(samples.toggled.replace("post 360,0 radius 15\n", "")) == :apart
  expect outcome_of(samples.toggled.replace("under over over under", "over over over over"))
    == :apart
}

test "ropes that both hang on one post aren't joined by that" {
  set_time_limit(120s)
  levels = each("over over under under over over", "under under under under under under")
  expect outcome_of("{samples.reef_with(levels)}post 300,200 radius 30") == :apart
}

test "an end swerves round posts that are in its way" {
  posts = "post 700,230 radius 25\npost 700,280 radius 25\npost -90,130 radius 40"
  pulled = pull_both(sketch.parse("{samples.reef}{posts}"))
  expect pulled.outcome == :snug and determinant_when_spliced(pulled.tight()) == 9.0
}

test "a rope keeps its own knot as it's drawn away from the other" {
  second = each("second 0,400 500,400", "second 420,0 420,300\ncrossings {each(Level.all)}")
  pulled = pull_both(sketch.parse("{samples.overhand}{second}"))
  expect pulled.outcome == :apart and gap_between(pulled.tight()) > 3.0
  expect knots.is_kept(
    rope_of(samples.overhand).beads,
    pulled.tight().beads[..pulled.tight().second else 0],
  )
}

test "a straight rope that lies across another is taken off to one side, and isn't doubled up" {
  pulled = pull_both(sketch.parse(samples.across_a_loop))
  second = each_rope(pulled.tight())[1]
  expect (second[second.size - 1] - second[0]).length() > 0.5 * polyline.length(second)
}

test "a rope that's closed round a post stays on it while the bend is drawn up" {
  set_time_limit(120s)
  turn =
    "rope -420,290 -280,290 -160,270 -130,180 -210,120 -290,180 -260,260 -170,330 -70,290 0,240"
  text =
    samples.reef.replace("rope 0,240", turn).replace("crossings", "crossings {each(Level.all)}")
  pulled = pull_both(sketch.parse("{text}post -210,200 radius 30"))
  expect pulled.outcome == :snug
  post = beads.to_post(pulled.tight().posts[0])
  expect turns_round(post.center, each_rope(pulled.tight())[0]).abs() > 1.0
}

// How far the hands get in the time of one check, as they start to part ropes that are drawn tight.
fn gained_in_parting(tight: Chain) -> F64 {
  hands = Hands.parting(Pair.of(tight), 0.0, :over)
  var motion = Motion.at_rest(tight, :all_ends(hands))
  for _ in 0..tug.ticks_per_check { _ = motion.tick() }
  hands.progress(motion.rope) - hands.progress(tight)
}

// The ends start in a cross, so they have some 50 diameters to go. This counts ticks and not time,
// so it's the same on any machine.
test "however thin the post, rope that's squeezed against it doesn't slow the ends to a crawl" {
  set_time_limit(120s)
  var drawn = sketch.parse(samples.on_a_thin_post), rng = random.new(each(0..4))
  drawn.posts[0].radius = each(0.5, 3.0, 5.0, 6.0, 8.0)
  for edit point in drawn.points { point += vec2(rng.float() - 0.5, rng.float() - 0.5) * 4.0 }

  tight = tightened(laid_out(drawn).rope, 0.0)
  expect tight.outcome == :snug and gained_in_parting(tight.rope) > 15.0
}

// Two crossings are too few for any knot, if the ends are outside the loops.
test "a rope with no knot comes straight, even if its end points at a loop" {
  set_time_limit(120s)
  var drawn = sketch.parse(samples.untucked), rng = random.new(each(0..6))
  drawn.levels = [each(Level.all), each(Level.all)]
  for edit point in drawn.points { point += vec2(rng.float() - 0.5, rng.float() - 0.5) * 20.0 }
  expect pull(laid_out(drawn).rope).outcome == :straight
}
