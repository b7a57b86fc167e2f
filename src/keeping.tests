import vectors { vec2 }
import ./diagram { Diagram }
import ./samples

// Returns where the stretch nearest to a point starts and ends, as the crossings are numbered.
fn ends_of(text: Str, x: F64, y: F64) -> (Int, Int) {
  drawn = sketch.parse(text)
  page = Diagram.of(drawn)
  route = weave.visits(page.crossings, drawn.levels)
  kept = stretch_at(route, page.nearest_place(vec2(x, y)))
  [start, end] =
    route.filter(visit => kept.start <= visit.place < kept.end) else panic("expected two visits")
  (start.crossing + 1, end.crossing + 1)
}

test "the stretch runs from the crossing before the nearest spot to the crossing after it" {
  expect ends_of(samples.bowline, 735.0, 200.0) == (1, 2)
  expect ends_of(samples.bowline, 600.0, 400.0) == (1, 2)
  expect ends_of(samples.bowline, 1e9, 0.0) == (1, 2)
  expect ends_of(samples.bowline, 280.0, 20.0) == (2, 3)
  expect ends_of(samples.plain_turn, 50.0, -35.0) == (1, 1)
}

test "a spot on either end, or on a rope that never crosses itself, is refused" {
  expect ends_of(samples.bowline, each(0.0, 470.0), 160.0) fails Refusal { .. }
  expect ends_of("rope 0,0 9,0", 4.0, 0.0) fails Refusal { .. }
}
