import random
import vectors { vec2, vec3 }
import ./beads
import ./diagram { Diagram }
import ./knots
import ./loading { laid_out, rope_of }
import ./measuring { determinant, sag, turns_round }
import ./motion { Motion }
import ./polyline { Point }
import ./samples
import ./tug { Outcome }

fn pull_both(drawn: sketch.Sketch) -> Pull {
  page = Diagram.of(drawn)
  start = page.second_start() else panic("expected two ropes")
  shared = List
    .filled_by(drawn.levels.size, i => i)
    .filter(i => page.crossings[i].earlier < start <= page.crossings[i].later)
  pull_two_ropes(laid_out(drawn).rope, shared.map(i => drawn.levels[i]))
}

fn outcome_of(text: Str) -> Outcome { pull_both(sketch.parse(text)).outcome }

fn each_rope(ropes: Chain) -> List<List<Point>> {
  polyline.ropes(ropes.beads.size, ropes.second)
    .map(rope => beads.to_points(rope.slice(ropes.beads)))
}

// The least distance between the middles of the two ropes.
fn gap_between(ropes: Chain) -> F64 {
  [first, second] = each_rope(ropes) else panic("expected two ropes")
  first.flat_map(a => second.map(b => (a - b).length())).min_by(it => it) else panic("no beads")
}

// Checks that the knot is small and tight, and that four straight ends stick well out of it.
fn expect_drawn_up(pulled: Pull, crossing_count: Int) {
  expect pulled.outcome == :snug and gap_between(pulled.tight()) < forces.cushion
  var in_knot = 0
  for rope in polyline.ropes(pulled.tight().beads.size, pulled.tight().second) {
    pressed = pulled.pressed.filter(bead => rope.has(bead))
    (first, last) = (pressed[0], pressed[pressed.size - 1])
    in_knot += last - first
    for end in [pulled.tight().beads[rope.start..first], pulled.tight().beads[last..rope.end]] {
      expect end.size >= 10 and sag(beads.to_points(end)) < 0.5
    }
  }

  expect F64(in_knot) * beads.spacing < 5.0 * F64(crossing_count) + 4.0
}

// Splices each end of the first rope to the nearer end of the second, by way of the far distance,
// and returns the determinant. That's 9 for a reef knot and for a granny.
fn determinant_when_spliced(ropes: Chain) -> F64 {
  [first, second] = each_rope(ropes) else panic("expected two ropes")
  (from, to) = (first[first.size - 1], second[second.size - 1])
  arch = [from, vec3(from.x, -100.0, 0.0), vec3(to.x, -100.0, 0.0), to]
  determinant(first + polyline.respace(arch, 0.5)[1..] + second.reversed())
}

test "a reef knot and a sheet bend are drawn up tight, and are the same knots all the way" {
  (text, count, expected) = each((samples.reef, 6, 9.0), (samples.sheet_bend, 7, 11.0))
  pulled = pull_both(sketch.parse(text))
  expect_drawn_up(pulled, count)
  for ropes in pulled.snapshots {
    expect determinant_when_spliced(ropes) == expected and gap_between(ropes) >= 1.0
  }
}

// Unjoined ropes make no knot when they're spliced, and nor does a hook. But a hook's ropes are
// linked.
test "whatever a reef knot's overs and unders, the ropes part just if they aren't wound together" {
  set_time_limit(120s)
  var drawn = sketch.parse(samples.reef)
  drawn.levels = drawn.levels.map(_ => each(Level.all))
  var linking = 0
  for i, crossing in Diagram.of(drawn).crossings {
    linking += if crossing.heads_right == (drawn.levels[i] is :over) { 1 } else { -1 }
  }

  pulled = pull_both(drawn)
  if linking == 0 and determinant_when_spliced(pulled.snapshots[0]) == 1.0 {
    expect pulled.outcome == :apart and gap_between(pulled.tight()) > 3.0
  } else {
    expect_drawn_up(pulled, 6)
  }
}

test "two ropes are joined by a twist, unless it untwists to a single crossing or none" {
  set_time_limit(120s)
  levels = List.filled_by(each(1..=5), _ => each(Level.all))

  // The ropes swap sides at each crossing, so the same word twice is a twist and its undoing.
  var twists = 0
  for i, level in levels {
    twists += if (level is :over) == (i % 2 == 0) { 1 } else { -1 }
  }

  pulled = pull_both(sketch.parse(samples.twisted(levels.map(level => "{level}").join(" "))))
  if twists.abs() >= 2 {
    expect_drawn_up(pulled, levels.size)
  } else {
    expect pulled.outcome == :apart and gap_between(pulled.tight()) > 3.0
  }
}

test "a bend is drawn up even if an end is short, or curls round in front of another" {
  set_time_limit(120s)
  text = each(samples.reef, samples.sheet_bend)
  changed = each(
    text.replace(" 140,160 40,160", " 140,160 118,160"),
    "{text}rope -80,200 -140,330 -100,480",
    text.replace("rope 0,240", "rope 100,-80 -90,0 -120,160 0,240"),
    text.replace("second ", "second 600,-120 760,0 740,180 "),
  )
  drawn = sketch.parse(changed)
  expect_drawn_up(pull_both(drawn), drawn.levels.size)
}

test "a post can join two ropes, but not if one only lies on the other" {
  set_time_limit(120s)
  expect outcome_of(samples.toggled) == :snug
  expect outcome_of(samples.toggled.replace("post 360,0 radius 15\n", "")) == :apart
  expect outcome_of(samples.toggled.replace("under over over under", "over over over over"))
    == :apart
}

test "ropes that both hang on one post aren't joined by that" {
  set_time_limit(120s)
  levels = each("over over under under over over", "under under under under under under")
  expect outcome_of("{samples.reef_with(levels)}post 300,200 radius 30") == :apart
}

test "an end swerves round posts that are in its way" {
  posts = "post 700,230 radius 25\npost 700,280 radius 25\npost -90,130 radius 40"
  pulled = pull_both(sketch.parse("{samples.reef}{posts}"))
  expect pulled.outcome == :snug and determinant_when_spliced(pulled.tight()) == 9.0
}

test "a rope keeps its own knot as it's drawn away from the other" {
  second = each("second 0,400 500,400", "second 420,0 420,300\ncrossings {each(Level.all)}")
  pulled = pull_both(sketch.parse("{samples.overhand}{second}"))
  expect pulled.outcome == :apart and gap_between(pulled.tight()) > 3.0
  expect knots.is_kept(
    rope_of(samples.overhand).beads,
    pulled.tight().beads[..pulled.tight().second else 0],
  )
}

test "a straight rope that lies across another is taken off to one side, and isn't doubled up" {
  pulled = pull_both(sketch.parse(samples.across_a_loop))
  second = each_rope(pulled.tight())[1]
  expect (second[second.size - 1] - second[0]).length() > 0.5 * polyline.length(second)
}

test "a rope that's closed round a post stays on it while the bend is drawn up" {
  set_time_limit(120s)
  turn =
    "rope -420,290 -280,290 -160,270 -130,180 -210,120 -290,180 -260,260 -170,330 -70,290 0,240"
  text =
    samples.reef.replace("rope 0,240", turn).replace("crossings", "crossings {each(Level.all)}")
  pulled = pull_both(sketch.parse("{text}post -210,200 radius 30"))
  expect pulled.outcome == :snug
  post = beads.to_post(pulled.tight().posts[0])
  expect turns_round(post.center, each_rope(pulled.tight())[0]).abs() > 1.0
}

// How far the hands get in the time of one check, as they start to part ropes that are drawn tight.
fn gained_in_parting(tight: Chain) -> F64 {
  hands = Hands.parting(Pair.of(tight), 0.0, :over)
  var motion = Motion.at_rest(tight, :all_ends(hands))
  for _ in 0..tug.ticks_per_check { _ = motion.tick() }
  hands.progress(motion.rope) - hands.progress(tight)
}

// The ends start in a cross, so they have some 50 diameters to go. This counts ticks and not time,
// so it's the same on any machine.
test "however thin the post, rope that's squeezed against it doesn't slow the ends to a crawl" {
  set_time_limit(120s)
  var drawn = sketch.parse(samples.on_a_thin_post), rng = random.new(each(0..4))
  drawn.posts[0].radius = each(0.5, 3.0, 5.0, 6.0, 8.0)
  for edit point in drawn.points { point += vec2(rng.float() - 0.5, rng.float() - 0.5) * 4.0 }

  tight = tightened(laid_out(drawn).rope, 0.0)
  expect tight.outcome == :snug and gained_in_parting(tight.rope) > 15.0
}
