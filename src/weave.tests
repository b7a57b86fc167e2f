import ./loading { page_of }
import ./samples { overhand }
import ./diagram { Diagram }

test "an overhand knot goes under and over by turns" {
  drawn = sketch.parse(overhand)
  route = visits(Diagram.of(drawn).crossings, drawn.levels)
  expect route.map(visit => "{visit.level} {visit.crossing + 1}").join(", ")
    == "under 1, over 2, under 3, over 1, under 2, over 3"
}

test "each crossing needs exactly one word" {
  found = page_of(overhand).crossings
  count = each(0, 2, 4)
  _ = visits(found, List.filled(count, Level.over)) catch e {
    expect e.message == "the rope has 3 crossings, but the sketch says over or under for {count}"
    return
  }

  expect false
}
