import vectors { vec2, vec3 }

fn flat(x: F64, y: F64) -> Point { vec3(x, y, 0.0) }

test "respacing makes links of one length, even round a corner" {
  path = [flat(0.0, 0.0), flat(8.0, 0.0), flat(8.0, 0.0), flat(8.0, 8.0)]
  expect respace(path, 5.0) == [flat(0.0, 0.0), flat(5.0, 0.0), flat(8.0, 4.0)]
}

test "the smooth curve passes through every point" {
  points = [flat(0.0, 0.0), flat(50.0, 0.0), flat(52.0, 30.0), flat(-10.0, 20.0)]
  curve = smooth_through(points, 1.0)
  expect points.all(point => curve.any(near => (near - point).length() <= 1.0))
  expect longest_link(curve) <= 1.0001
}

test "skipping ahead misses no close pair" (moves: List<(i8, i8, i8)>, reach: u8) {
  var points: List<Point> = [flat(0.0, 0.0)]
  for i, (x, y, z) in moves { points.push(points[i] + vec3(F64(x), F64(y), F64(z))) }

  var expected = List<(Int, Int)>()
  for i in 0..points.size {
    for j in i + 2..points.size {
      if (points[j] - points[i]).length() < F64(reach) { expected.push((i, j)) }
    }
  }

  expect close_pairs(points, F64(reach), 2) == expected
}

test "skipping ahead misses no close pair of two ropes, even where one ends and the next starts" (
  moves: List<(i8, i8, i8)>,
  reach: u8,
  cut: u8,
) {
  var points: List<Point> = [flat(0.0, 0.0), flat(1.0, 0.0)]
  for i, (x, y, z) in moves { points.push(points[i + 1] + vec3(F64(x), F64(y), F64(z))) }
  second = 1 + Int(cut) % (points.size - 1)

  var expected = List<(Int, Int)>()
  for i in 0..points.size {
    for j in i + 1..points.size {
      are_strands = j >= i + 4 or i < second <= j
      if are_strands and (points[j] - points[i]).length() < F64(reach) { expected.push((i, j)) }
    }
  }

  expect close_pairs(points, F64(reach), 4, second).sorted() == expected
}

test "sweeps and areas are positive clockwise, as on a page whose y grows downward" {
  square: List<Point> = [flat(0.0, 0.0), flat(2.0, 0.0), flat(2.0, 2.0), flat(0.0, 2.0)]
  (ring, sign) = each((square, 1.0), (square.reversed(), -1.0))
  expect ring_area(ring[0].xy(), ring[1..]) == sign * 4.0
  expect (sweep_of_link(ring, each(0..4), vec2(1.0, 1.0)).to_degrees() - sign * 90.0).abs() < 1e-9
}
