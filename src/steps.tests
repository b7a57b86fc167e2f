import math { pi }
import random
import vectors { vec2 }
import ./samples

test "an overhand knot is a loop, and a tuck through it" {
  drawn = sketch.parse(samples.overhand)
  [first, second, third] =
    divide(Diagram.of(drawn), drawn.levels) else panic("expected three steps")
  expect first.action is :lay_out
  expect second.action is :make_loop(pass, closed)
    and pass.strand == :laid_in(0)
    and not closed.is_clockwise
  expect third.passes().map(pass => (pass.level, pass.strand))
    == [(:under, :loop(1)), (:over, :loop(1))]
}

test "each crossing is told once, in order, by the step that makes it" (seed: u32, size: u8) {
  drawn = samples.scribble(seed, 2 + size % 14)
  page = Diagram.of(drawn)
  steps = divide(page, drawn.levels)
  passes = steps.flat_map(step => step.passes())
  expect passes.map(pass => pass.crossing) == page.crossings
  expect passes.map(pass => pass.level) == drawn.levels

  for step in steps {
    expect step.start <= step.end
    for pass in step.passes() {
      expect step.start <= pass.crossing.later <= step.end
      if pass.strand is :loop(at) {
        expect (steps[at].closed_loop()?.end else page.end()) <= step.start
      }
    }
  }
}

// This decides what's inside a loop by counting the edges that a ray from the point crosses.
test "the end is said to enter a loop just when it ends up inside" (seed: u32) {
  drawn = samples.scribble(seed, 8)
  page = Diagram.of(drawn)
  steps = divide(page, drawn.levels)
  for pass in steps.flat_map(step => step.passes()) {
    :loop(at) = pass.strand else continue
    closed = steps[at].closed_loop() else panic("not a loop")
    link = pass.crossing.later / places_per_link
    probe = pass.crossing.point + (page.curve[link + 1] - page.curve[link]).xy() * 1e-6

    first = closed.start / places_per_link
    corner = page.crossings.first_where(c => c.later == closed.end)?.point else panic("no crossing")
    ring =
      [corner] + page.curve[first + 1..=closed.end / places_per_link].map(p => p.xy()) + [corner]
    var is_inside = false
    for i in 1..ring.size {
      (a, b) = (ring[i - 1] - probe, ring[i] - probe)
      if (a.y > 0.0) != (b.y > 0.0) and a.cross(b) / (b.y - a.y) > 0.0 { is_inside = not is_inside }
    }

    expect closed.is_entered_at(pass.crossing) == is_inside
  }
}

// The rope zigzags down the page, with a post inside each bend. A far-off post sets the scale, and
// so how close together the turns are.
test "turns are told in the order that they're made, however the posts are listed" (seed: u32) {
  var rng = random.new(seed)
  count = 2 + rng.below(4)
  var drawn = sketch.parse("rope -60,-10 -30,-10\npost {100 + rng.below(900)},0 radius 1")
  for bend in 0..count {
    side = if bend % 2 == 0 { 1.0 } else { -1.0 }
    center = vec2(side * 15.0, 20.0 * F64(bend))
    drawn.posts.push(sketch.Post { center, radius: 2.0 })
    for k in 0..=4 {
      angle = F64(k) * pi / 4.0
      drawn.points.push(center + vec2(side * angle.sin(), -angle.cos()) * 10.0)
    }
  }

  drawn.points.push(vec2(0.0, 20.0 * F64(count) - 10.0))
  expected = drawn.posts[1..].map(post => post.center)
  rng.shuffle(edit drawn.posts)

  told = divide(Diagram.of(drawn), []).filter_map(step => {
    if step.action is :go_round(turn) { drawn.posts[turn.post].center } else { none }
  })

  expect told == expected
}
