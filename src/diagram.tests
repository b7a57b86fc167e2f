import ./loading { page_of }
import ./samples { overhand }

fn listing(text: Str) -> Text { page_of(text).list_crossings() }

test "lists crossings in the order that they're made, in the sketch's units" {
  expect listing(overhand) == "1. at 182,244\n2. at 286,205\n3. at 348,106\n"
  expect listing("rope 0,0 5,5") == "The rope never crosses itself.\n"
}

test "the sketch's size and position don't change its crossings" {
  var drawn = sketch.parse(overhand)
  (scale, shift) = each((1e-200, 0.0), (0.01, -7.0), (1e6, 1e8))
  for edit point in drawn.points { point = point * scale + vec2(shift, shift) }
  expect Diagram.of(drawn).crossings.size == 3
}

test "a rope that's a speck beside a post is refused" {
  expect listing("rope 0,0 1,1\npost 9000,0 radius 5") fails Refusal { .. }
}

test "finds the nearest place on the rope, at any scale and from any distance" {
  scale = each(1e-200, 1.0, 1e5)
  var drawn = sketch.parse("rope 0,0 1000,0")
  for edit point in drawn.points { point = point * scale }
  page = Diagram.of(drawn)
  expect (page.nearest_place(vec2(301.0, 70.0) * scale) - 150_500).abs() <= 1
  expect page.nearest_place(vec2(-1e9, 0.0)) == 0
  expect page.nearest_place(vec2(1e9, 0.0)) == page.end() - 1
}

// Both points lie on the line from the first rope's end to the second's start.
test "the nearest place is on one of two ropes, and never in the gap between them" {
  page = page_of("rope 0,0 1000,0\nsecond 0,500 1000,500")
  second = page.second_start() else panic("expected two ropes")
  expect (page.nearest_place(vec2(801.0, 99.5)) - 400_500).abs() <= 1
  expect (page.nearest_place(vec2(201.0, 399.5)) - second - 100_500).abs() <= 1
}

test "a rope that's a speck beside the other rope is refused" {
  expect listing("rope 0,0 9000,0\nsecond 0,5 1,5") fails Refusal {
    message: "the second rope is too short to see beside the rest of the sketch",
  }

  expect listing("second 0,0 9000,0\nrope 0,5 1,5") fails Refusal {
    message: "the rope is too short to see beside the rest of the sketch",
  }
}
