fn straight_line() -> List<Point> { List.filled_by(20, i => vec3(F64(i) * 0.38, 0.0, 0.0)) }

test "with nothing in the way, the end goes the way it points" {
  expect as_drawn(straight_line(), []) == vec3(1.0, 0.0, 0.0)
}

test "the end swerves round a post" {
  toward = as_drawn(straight_line(), [Post { center: vec2(20.0, 1.0), radius: 3.0 }])
  expect toward.x > 0.9 and toward.y < -0.2 and toward.z == 0.0
}

test "the end climbs over rope that lies across its path" {
  toward = as_drawn([vec3(15.0, 0.0, 0.0)] + straight_line(), [])
  expect toward.y == 0.0 and toward.z > 0.2
}

test "an end that's fenced in goes straight up" {
  fence = [vec2(3.0, 0.0), vec2(-3.0, 0.0), vec2(0.0, 3.0), vec2(0.0, -3.0)]
  posts = fence.map(offset => Post { center: vec2(7.2, 0.0) + offset, radius: 1.0 })
  expect as_drawn(straight_line(), posts) == vec3(0.0, 0.0, 1.0)
}
