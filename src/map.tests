import vectors { vec2 }
import ./loading { page_of }
import ./samples
import ./viewer

fn is_near(a: Dot, b: Dot, reach: Int) -> Bool {
  max((a.x - b.x).abs(), (a.y - b.y).abs()) <= reach
}

// Returns each number on a map, with the middle of the tag that it's written on.
fn labels(svg: Str) -> List<(Text, Dot)> {
  tags = viewer.tags(svg, "tag").map(tag => viewer.dot_at(tag, "cx", "cy"))
  var found = List<(Text, Dot)>()
  for i, text in viewer.tags(svg, "label") {
    expect is_near(viewer.dot_at(text, "x", "y"), tags[i], 30)
    found.push((viewer.words(text), tags[i]))
  }

  found
}

fn dots_of(svg: Str, class: Str) -> List<Dot> {
  viewer.curves(viewer.tags(svg, class)[0]).map(((dot, _)) => dot)
}

// This does what the map's legend tells a leader to do, and looks only at the picture.
fn numbers_reached_again(svg: Str, rope: [Dot]) -> List<Text> {
  numbers = labels(svg)
  var reached = List<Text>(), reached_again = List<Text>()
  for i in 1..rope.size {
    for (number, dot) in numbers {
      if is_near(rope[i - 1], dot, 10) or not is_near(rope[i], dot, 10) { continue }
      if reached.has(number) { reached_again.push(number) } else { reached.push(number) }
    }
  }

  reached_again
}

test "from green to red, the rope reaches the numbers for the second time in order" {
  (text, count) = each(
    (samples.overhand, 3),
    (samples.figure_eight, 4),
    (samples.bowline, 7),
    (samples.clove_hitch, 4),
  )
  svg = render("A knot", page_of(text))
  rope = dots_of(svg, "pencil")
  expect viewer.marks(svg).has(:whipping("standing", rope[0]))
  expect viewer.marks(svg).has(:whipping("moving", rope[rope.size - 1]))
  expect numbers_reached_again(svg, rope) == List.filled_by(count, i => "{i + 1}")
}

test "two ropes reach the numbers in order, one after the other, and only the last end is red" {
  (text, count) = each((samples.reef, 6), (samples.sheet_bend, 7), (samples.across_a_loop, 4))
  svg = render("A bend", page_of(text))
  (first, second) = (dots_of(svg, "pencil"), dots_of(svg, "second-pencil"))
  expect svg.contains(".second-pencil \{")
  expect viewer.marks(svg) == [
    :whipping("standing", first[0]),
    :whipping("resting", first[first.size - 1]),
    :whipping("standing", second[0]),
    :whipping("moving", second[second.size - 1]),
  ]

  expect numbers_reached_again(svg, first + second) == List.filled_by(count, i => "{i + 1}")
}

test "each number is on the crossing that takes that word of the sketch" (seed: u32, size: u8) {
  page = Diagram.of(samples.scribble(seed, 2 + size % 10))
  numbers = labels(render("A scribble", page))
  expect numbers.size == page.crossings.size

  // The page is 4000 of the map's units wide.
  for i, (number, dot) in numbers {
    expect number == "{i + 1}"
    expect (vec2(F64(dot.x), F64(dot.y)) - page.crossings[i].point * 4.0).length() < 2.0
  }
}
