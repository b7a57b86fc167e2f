import math { tau }
import random
import vectors { vec2, vec3 }
import ./diagram { Diagram }
import ./loading { laid_out, rope_of }
import ./measuring { determinant, sag, turns_round }
import ./samples
import ./sketch { Level, Post }

fn final_points(pulled: Pull) -> List<Point> { beads.to_points(pulled.tight().beads) }

// How much rope a knot uses up: its length, less the distance between its ends.
fn rope_in_knot(points: [Point]) -> F64 {
  F64(points.size - 1) * beads.spacing - (points[points.size - 1] - points[0]).length()
}

// The tightest possible overhand knot uses about 10 diameters of rope, and a figure-eight 13.7.
test "knots pull tight, and are still the same knots" {
  (text, expected, least) = each((samples.overhand, 3.0, 10.0), (samples.figure_eight, 5.0, 13.7))
  pulled = pull_one_rope(rope_of(text))
  expect pulled.outcome == :snug
  expect least < rope_in_knot(final_points(pulled)) < 1.3 * least
  expect pulled.snapshots.all(rope => determinant(beads.to_points(rope.beads)) == expected)
}

test "whatever the overs and unders, a real knot holds and a false one comes straight" {
  set_time_limit(120s)
  var drawn = sketch.parse(samples.figure_eight)
  drawn.levels = [:over, each(Level.all), each(Level.all), each(Level.all)]
  loose = laid_out(drawn).rope
  before = determinant(beads.to_points(loose.beads))

  pulled = pull_one_rope(loose)
  expect determinant(final_points(pulled)) == before
  expect pulled.outcome == if before == 1.0 { :straight } else { :snug }
}

test "a hitch hugs its post, and keeps both turns round it" {
  loose = rope_of(samples.clove_hitch)
  post = beads.to_post(loose.posts[0])
  tight = final_points(pull_one_rope(loose))
  expect 2.0 < turns_round(post.center, tight).abs() < 2.5

  hugging = tight.filter(point => (point.xy() - post.center).length() < post.radius + 0.7)
  expect F64(hugging.size) * beads.spacing > 1.4 * 6.28 * (post.radius + 0.5)
}

test "the rope keeps its length, its held end stays put, and nothing overlaps" {
  set_time_limit(120s)
  loose = rope_of(samples.bowline)
  post = beads.to_post(loose.posts[0])
  pulled = pull_one_rope(loose)
  expect pulled.outcome == :snug
  expect album.least_snapshots <= pulled.snapshots.size <= 2 * album.least_snapshots

  for rope in pulled.snapshots {
    expect rope.beads.size == loose.beads.size and rope.beads[0] == loose.beads[0]
    points = beads.to_points(rope.beads)
    for i, point in points {
      if i > 0 {
        expect ((point - points[i - 1]).length() - beads.spacing).abs() < 1e-4
      }

      expect (point.xy() - post.center).length() >= post.radius + 0.5
      expect points[min(i + 4, points.size)..].all(other => (other - point).length() >= 1.0)
    }
  }
}

test "a rope with no slack stays as it is" {
  pulled = pull_one_rope(rope_of("rope 0,0 9,0"))
  expect pulled.outcome == :straight and pulled.snapshots.size == 2
}

// This rope's many tight bends once stopped it from moving at all.
test "three overhand knots in a row all pull tight" {
  one = sketch.parse(samples.overhand)
  var drawn = sketch.Sketch { ..one, points: [], levels: one.levels + one.levels + one.levels }
  for i in 0..3 {
    shape = one.points[..one.points.size - 1] + [vec2(450.0, 170.0)]
    drawn.points.append(shape.map(point => point + vec2(520.0 * F64(i), 0.0)))
  }

  pulled = pull_one_rope(laid_out(drawn).rope)
  expect pulled.outcome == :snug and determinant(final_points(pulled)) == 27.0
  expect rope_in_knot(final_points(pulled)) < 3.0 * 13.0
}

// This rope once jammed while it was still loose.
test "a braid round a post pulls snug" {
  set_time_limit(120s)
  var drawn = sketch.parse("post 0,0 radius 30\nrope 0,0 1,1")
  drawn.points = List.filled_by(201, i => {
    angle = 0.15 + F64(i) * (3.0 * tau - 0.3) / 200.0
    vec2(angle.cos(), angle.sin()) * (100.0 + 35.0 * (7.0 * angle / 3.0).cos())
  })

  drawn.levels = List.filled_by(Diagram.of(drawn).crossings.size, i => Level.all[i % 2])

  loose = laid_out(drawn).rope
  pulled = pull_one_rope(loose)
  expect pulled.outcome == :snug
  post = beads.to_post(loose.posts[0])
  expect 2.5 < turns_round(post.center, final_points(pulled)).abs() < 3.5
}

test "however long and gentle a bow is, the pull takes it out" {
  set_time_limit(120s)
  (length, height) = (each(20.0, 80.0, 250.0, 600.0), each(0.004, 0.02, 0.1))
  corners = [vec3(0.0, 0.0, 0.0), vec3(0.5, height, 0.0), vec3(1.0, 0.0, 0.0)]
  points = polyline.smooth_through(corners.map(corner => corner * length), beads.spacing)
  pulled = pull_one_rope(Chain(beads.from_points(points), []))
  expect pulled.outcome == :straight and sag(final_points(pulled)) < 0.5
}

test "the rope on each side of a snug knot is taut, however long it is" {
  set_time_limit(120s)
  var drawn = sketch.parse(samples.overhand)
  reach = each(300.0, 2500.0)
  drawn.points.insert(0, vec2(-reach, 250.0))
  drawn.points.extend([vec2(500.0 + reach, 105.0), vec2(500.0 + 1.5 * reach, reach)])
  pulled = pull_one_rope(laid_out(drawn).rope)
  points = final_points(pulled)
  expect sag(points[..pulled.pressed[0]]) < 0.5
  expect sag(points[pulled.pressed[pulled.pressed.size - 1]..]) < 0.5
}

// The tail swings round the knot, either way, by up to five twelfths of a circle.
test "a knot is still the same knot after the pull, wherever its end points" {
  set_time_limit(120s)
  (text, expected) = each((samples.overhand, 3.0), (samples.figure_eight, 5.0))
  var drawn = sketch.parse(text)
  side = each(1.0, -1.0)
  for twelfths in 0..=each(0..=5) {
    angle = side * tau * F64(twelfths) / 12.0
    drawn.points.push(vec2(280.0, 130.0) + vec2(angle.cos(), angle.sin()) * 370.0)
  }

  pulled = pull_one_rope(laid_out(drawn).rope)
  expect pulled.outcome == :snug and determinant(final_points(pulled)) == expected
}

// A flat coil round a post, which is laid from the inside out.
fn coil(turn_count: Int, radius: F64) -> sketch.Sketch {
  points = List.filled_by(12 * turn_count + 1, i => {
    turn = F64(i) / 12.0
    vec2((turn * tau).cos(), (turn * tau).sin()) * (radius + 40.0 + 40.0 * turn)
  })

  sketch.Sketch {
    title: "A coil",
    points,
    posts: [Post { center: vec2(0.0, 0.0), radius }],
    levels: [],
  }
}

// The most that the rope sags between two spots where it's held or pressed.
fn worst_sag(pulled: Pull) -> F64 {
  points = final_points(pulled)
  stops = [0] + pulled.pressed + [points.size - 1]
  var worst = 0.0
  for i in 1..stops.size { worst = max(worst, sag(points[stops[i - 1]..=stops[i]])) }
  worst
}

test "four turns round a post are all snug when the pull says so" {
  set_time_limit(120s)
  pulled = pull_one_rope(laid_out(coil(4, 60.0)).rope)
  expect pulled.outcome == :snug and worst_sag(pulled) < 1.0
}

test "a coil pulls taut, however many turns it has and whichever end is inside" {
  set_time_limit(480s)
  var drawn = coil(each(2, 3, 5), each(10.0, 60.0))
  if each(false, true) { drawn.points.reverse() }
  pulled = pull_one_rope(laid_out(drawn).rope)
  expect pulled.outcome == :snug and worst_sag(pulled) < 1.0
}

// Two crossings are too few for any knot, if the ends are outside the loops.
test "a rope with no knot comes straight, even if its end points at a loop" {
  set_time_limit(120s)
  var drawn = sketch.parse(samples.untucked), rng = random.new(each(0..6))
  drawn.levels = [each(Level.all), each(Level.all)]
  for edit point in drawn.points { point += vec2(rng.float() - 0.5, rng.float() - 0.5) * 20.0 }
  expect pull_one_rope(laid_out(drawn).rope).outcome == :straight
}
