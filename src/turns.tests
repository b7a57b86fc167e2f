import vectors { vec2, vec3 }

const post = Post { center: vec2(0.0, 0.0), radius: 1.0 }

// A path round the origin that sweeps each of these angles in turn. Positive is clockwise.
fn sweeping(degrees: [Int]) -> List<Point> {
  var path: List<Point> = [vec3(5.0, 0.0, 0.0)], angle = 0.0
  for sweep in degrees {
    for _ in 0..sweep.abs() {
      angle += F64(sweep.sign()).to_radians()
      path.push(vec3(5.0 * angle.cos(), 5.0 * angle.sin(), 0.0))
    }
  }

  path
}

fn directions(degrees: [Int]) -> List<Bool> {
  find(sweeping(degrees), [post]).map(turn => turn.is_clockwise)
}

test "counts each turn round a post, with its direction" {
  expect directions([179]).is_empty()
  expect directions([340]) == [true]
  expect directions([-540]) == [false]
  expect directions([900]) == [true, true]
  expect directions([300, -300]) == [true, false]
}

test "a wobble doesn't hide a turn, or add one" {
  expect directions([150, -10, 150]) == [true]
  expect directions([200, -200, 200]).is_empty()
}
