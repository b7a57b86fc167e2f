import vectors { vec2, vec3 }
import ./samples

fn path_of(points: [(Int, Int)]) -> List<Point> {
  points.map(((x, y)) => vec3(F64(x), F64(y), 0.0))
}

test "finds where a loop closes" {
  expect find(path_of([(0, 0), (4, 0), (4, 2), (1, 2), (1, -2)]))
    == [Crossing { earlier: 250, later: 3500, point: vec2(1.0, 0.0), heads_right: false }]
}

test "a crossing at a joint of one strand, or of both, counts once" {
  expect find(path_of([(0, 0), (1, 0), (4, 0), (4, 2), (1, 2), (1, -2)])).size == 1
  expect find(path_of([(0, 0), (4, 0), (4, 2), (1, 2), (1, 0), (1, -2)])).size == 1
  expect find(path_of([(0, 0), (1, 0), (4, 0), (4, 2), (1, 2), (1, 0), (1, -2)])).size == 1
}

// Two strands that run between opposite sides of a box must cross an odd number of times. Each one
// keeps heading for its far side, on a tiny grid where they often share joints and whole links.
test "strands that must cross do so an odd number of times" (across: [u8; 4], down: [u8; 4]) {
  var points: List<(Int, Int)> = [(-1, 1)]
  for x, y in across { points.push((x, y % 4)) }
  points.extend([(5, 1), (5, -3), (1, -3), (1, -1)])
  for y, x in down { points.push((x % 4, y)) }
  points.push((1, 5))

  expect find(path_of(points)).size % 2 == 1
}

// A slow model, which solves for where each pair of links meets. It returns the two places.
fn try_every_pair(path: [Point]) -> List<(F64, F64)> {
  var found = List<(F64, F64)>()
  for j in 2..path.size - 1 {
    for i in 0..j - 1 {
      offset = (path[j] - path[i]).xy()
      (first, second) = ((path[i + 1] - path[i]).xy(), (path[j + 1] - path[j]).xy())
      (s, t) =
        (offset.cross(second) / first.cross(second), offset.cross(first) / first.cross(second))
      if 0.0 <= s < 1.0 and 0.0 <= t < 1.0 { found.push((F64(i) + s, F64(j) + t)) }
    }
  }

  found.sorted_by(((_, later)) => later)
}

test "finds the same crossings as trying every pair of links" (seed: u32, size: u8) {
  // Longer links than a diagram's keep the model quick.
  points = samples.scribble(seed, 2 + size % 10).points.map(point => Point.of(point * 10.0, 0.0))
  path = polyline.smooth_through(points, 25.0)
  (found, expected) = (find(path), try_every_pair(path))
  expect found.size == expected.size
  for i, (earlier, later) in expected {
    expect (F64(found[i].earlier) / 1000.0 - earlier).abs() < 0.01
    expect (F64(found[i].later) / 1000.0 - later).abs() < 0.01
  }
}

// The rope's link 216 meets link 144 just before link 111, in the same thousandth of its length.
test "crossings that are a hair apart are still listed in the order that they're made" {
  points = samples.scribble(2036192546, 11).points.map(point => Point.of(point * 10.0, 0.0))
  found = find(polyline.smooth_through(points, 25.0)).last_items(2)
  expect found.map(crossing => (crossing.earlier, crossing.later))
    == [(144451, 216290), (111520, 216290)]
}

// An X, and then a strand that passes a hair from its middle, on either side and either way.
test "a strand that nearly hits a crossing meets its two strands in order" (offset: u8) {
  (y, side) = (each(1.0, -1.0) * (1.0 + F64(offset)) / 1000.0, each(900.0, -900.0))
  x = path_of([(-100, -100), (100, 100), (100, -100), (-100, 100), (0, 2000)])
  path = x + [vec3(side, y, 0.0), vec3(-0.7 * side, y, 0.0)]
  expect find(path).map(crossing => crossing.earlier / places_per_link)
    == try_every_pair(path).map(((earlier, _)) => earlier.to_int_clamped(0, path.size))
}

test "with two ropes, finds the same crossings, and none in the gap between them" (
  seed: u32,
  size: u8,
) {
  drawn = samples.two_scribbles(seed, 2 + size % 5)
  [first, other] = [drawn.points, drawn.second else []].map(points => {
    polyline.smooth_through(points.map(point => Point.of(point * 10.0, 0.0)), 25.0)
  }) else panic("expected two")

  gap = first.size - 1
  expected = try_every_pair(first + other)
    .filter(((earlier, later)) => earlier.floor() != F64(gap) and later.floor() != F64(gap))
  found = find(first + other, first.size)
  expect found.size == expected.size
  for i, (earlier, later) in expected {
    expect (F64(found[i].earlier) / 1000.0 - earlier).abs() < 0.01
    expect (F64(found[i].later) / 1000.0 - later).abs() < 0.01
  }
}

test "the first rope's last link can cross the second's first" {
  expect find(path_of([(0, 0), (4, 0), (3, -1), (3, 1)]), 2).map(crossing => crossing.point)
    == [vec2(3.0, 0.0)]
}
