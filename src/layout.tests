import ./samples

fn refusal_of(text: Str) -> Text {
  _ = samples.laid_out(sketch.parse(text)) catch e { return e.message }
  "accepted"
}

test "at each crossing, the strand that was sketched on top is higher by a diameter" {
  drawn =
    sketch.parse(each(samples.overhand, samples.figure_eight, samples.bowline, samples.clove_hitch))
  laid = samples.laid_out(drawn)
  points = beads.to_points(laid.rope.beads)
  expect laid.thickness > 20.0

  for i, crossing in Diagram.of(drawn).crossings {
    earlier = points[laid.places.partition_point(place => place < crossing.earlier)]
    later = points[laid.places.partition_point(place => place < crossing.later)]
    expect (earlier.xy() - crossing.point / laid.thickness).length() < 0.5
    expect (later.xy() - crossing.point / laid.thickness).length() < 0.5
    expect (if drawn.levels[i] is :over { later.z - earlier.z } else { earlier.z - later.z }) >= 1.0
  }
}

test "a chain with one crossing the wrong way doesn't follow the sketch" {
  drawn = sketch.parse(samples.overhand)
  other = weave.visits(Diagram.of(drawn).crossings, [:over, :over, :over])
  expect not follows(samples.laid_out(drawn).rope, other)
}

test "a narrow gap gets thinner rope" {
  laid = samples.laid_out(sketch.parse("rope 0,0 1000,0\npost 500,30 radius 20"))
  expect 17.0 < laid.thickness <= 20.0
}

test "a sketch with no room for rope is refused, with the spot" {
  expect refusal_of("rope 0,0 100,0\npost 50,0 radius 10") == "the rope runs into a post near 40,0"
  expect refusal_of("rope 0,0 100,0 0,0.1")
    == "the rope is too crowded, or bends too sharply, near 0,0"
  expect refusal_of("rope 0,0 3,0\npost 1000,0 radius 1") == "the rope is too short to tie"
}
