import vectors { vec2, vec3 }

fn path_of(points: [(Int, Int)]) -> List<Point> {
  points.map(((x, y)) => vec3(F64(x), F64(y), 0.0))
}

test "finds where a loop closes" {
  expect find(path_of([(0, 0), (4, 0), (4, 2), (1, 2), (1, -2)]))
    == [Crossing { earlier: 250, later: 3500, point: vec2(1.0, 0.0), heads_right: false }]
}

test "a crossing at a joint of one strand, or of both, counts once" {
  expect find(path_of([(0, 0), (1, 0), (4, 0), (4, 2), (1, 2), (1, -2)])).size == 1
  expect find(path_of([(0, 0), (4, 0), (4, 2), (1, 2), (1, 0), (1, -2)])).size == 1
  expect find(path_of([(0, 0), (1, 0), (4, 0), (4, 2), (1, 2), (1, 0), (1, -2)])).size == 1
}

// Two strands that run between opposite sides of a box must cross an odd number of times. Each one
// keeps heading for its far side, on a tiny grid where they often share joints and whole links.
test "strands that must cross do so an odd number of times" (across: [u8; 4], down: [u8; 4]) {
  var points: List<(Int, Int)> = [(-1, 1)]
  for x, y in across { points.push((x, y % 4)) }
  points.extend([(5, 1), (5, -3), (1, -3), (1, -1)])
  for y, x in down { points.push((x % 4, y)) }
  points.push((1, 5))

  expect find(path_of(points)).size % 2 == 1
}
