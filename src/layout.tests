import vectors { vec2 }
import ./loading { laid_out }
import ./samples

fn refusal_of(text: Str) -> Text {
  _ = laid_out(sketch.parse(text)) catch e { return e.message }
  "accepted"
}

test "at each crossing, the strand that was sketched on top is higher by a diameter" {
  drawn = sketch.parse(
    each(
      samples.overhand, samples.figure_eight, samples.bowline, samples.clove_hitch, samples.reef,
      samples.sheet_bend,
    )
  )
  laid = laid_out(drawn)
  points = beads.to_points(laid.rope.beads)
  expect laid.thickness > 20.0

  for i, crossing in Diagram.of(drawn).crossings {
    earlier = points[laid.places.partition_point(place => place < crossing.earlier)]
    later = points[laid.places.partition_point(place => place < crossing.later)]
    expect (earlier.xy() - crossing.point / laid.thickness).length() < 0.5
    expect (later.xy() - crossing.point / laid.thickness).length() < 0.5
    expect (if drawn.levels[i] is :over { later.z - earlier.z } else { earlier.z - later.z }) >= 1.0
  }
}

test "a chain with one crossing the wrong way doesn't follow the sketch" {
  drawn = sketch.parse(samples.overhand)
  other = weave.visits(Diagram.of(drawn).crossings, [:over, :over, :over])
  expect not follows(laid_out(drawn).rope, other)
}

test "a narrow gap gets thinner rope" {
  laid = laid_out(sketch.parse("rope 0,0 1000,0\npost 500,30 radius 20"))
  expect 17.0 < laid.thickness <= 20.0
}

test "a sketch with no room for rope is refused, with the spot" {
  expect refusal_of("rope 0,0 100,0\npost 50,0 radius 10") == "the rope runs into a post near 40,0"
  expect refusal_of("rope 0,0 100,0 0,0.1")
    == "the rope is too crowded, or bends too sharply, near 0,0"
  expect refusal_of("rope 0,0 3,0\npost 1000,0 radius 1") == "the rope is too short to tie"
}

test "a chain that meets the crossings in another order doesn't follow the sketch" {
  drawn = sketch.parse(samples.overhand)
  var route = weave.visits(Diagram.of(drawn).crossings, drawn.levels)
  rope = laid_out(drawn).rope
  expect follows(rope, route)
  expect not follows(rope, route[..5])

  route.swap(0, 2)
  expect not follows(rope, route)
}

test "a sketch whose crossings no rope can copy is refused, and not tied as some other knot" {
  text = """
    rope 0,0 30,0 60,0 90,1 120,3 150,4 180,7 209,15 222,42 240,66 263,85 289,100 318,109 347,111
    rope 377,108 399,129 395,159 368,171 344,152 349,122 377,112 400,132 393,161 365,170 343,149
    crossings under under under
    """
  expect refusal_of(text) == "the rope only grazes itself somewhere, so its crossings are unclear"
}

// This checks the layout without `follows`, which doesn't look at posts or notice a mirror image.
test "the loose rope and the posts are where the sketch has them" (seed: u32, size: u8) {
  var drawn = samples.scribble(seed, 2 + size % 5)
  drawn.posts.push(Post { center: vec2(-20.0, 30.0), radius: 7.0 })
  drawn.levels =
    List.filled_by(Diagram.of(drawn).crossings.size, i => drawn.levels.get(i) else :over)
  laid = laid_out(drawn) catch Refusal(_) { return }

  // In the sketch's units.
  source = diagram.Bounds.of(drawn.points, drawn.posts)
  diameter = laid.thickness / page_size * source.longer_side()
  rope = beads.to_points(laid.rope.beads).map(point => source.low + point.xy() * diameter)

  // The rope passes each point in turn.
  var passed = 0
  for point in drawn.points {
    passed += rope[passed..].find_where(
      bead => (bead - point).length() < 0.5 * diameter + 0.005 * source.longer_side()
    ) else panic("a point is missed")
  }

  expect laid.rope.posts.size == drawn.posts.size
  for i, post in beads.posts_of(laid.rope) {
    expect (source.low + post.center * diameter - drawn.posts[i].center).length() < 0.001
    expect (post.radius * diameter - drawn.posts[i].radius).abs() < 0.001
  }
}

test "each of two ropes is laid from its own first point to its own last" {
  laid = laid_out(sketch.parse("rope 0,0 1000,0\nsecond 1000,15 0,15"))
  points = beads.to_points(laid.rope.beads).map(point => point.xy() * laid.thickness)
  second = laid.rope.second else panic("no second rope")
  expect 13.0 < laid.thickness <= 15.0
  ends = [points[0], points[second - 1], points[second], points[points.size - 1]]
  for i, sketched in [vec2(0.0, 0.0), vec2(1000.0, 0.0), vec2(1000.0, 15.0), vec2(0.0, 15.0)] {
    expect (ends[i] - sketched).length() < 0.5 * laid.thickness
  }
}

test "two ropes are refused if one lies on the other, or is too short" {
  expect refusal_of("rope 0,0 100,0\nsecond 100,0 200,0").contains("too crowded")
  expect refusal_of("rope 0,0 1000,0\nsecond 0,50 3,50") == "the second rope is too short to tie"
}

test "stretches that join up share out the beads, and even the shortest is covered by one" {
  laid = laid_out(sketch.parse(samples.overhand))
  place = laid.places[each(0, 40)] + each(0, 1)
  before = laid.beads_in(Stretch { start: 0, end: place })
  after = laid.beads_in(Stretch { start: place, end: Int.max_value() })
  expect before.start == 0 and before.end == after.start and after.end == laid.places.size

  [covering] = laid.beads_covering(Stretch.through(place, place)).slice(laid.places)
    else panic("expected one bead")
  expect place - 1 <= covering <= place
}
