import vectors { vec2, vec3 }
import ./loading { page_of }
import ./polyline { Point }
import ./sketch { Post }

const post = Post { center: vec2(0.0, 0.0), radius: 1.0 }

// A path round the origin that sweeps each of these angles in turn. Positive is clockwise.
fn sweeping(degrees: [Int]) -> List<Point> {
  var path: List<Point> = [vec3(5.0, 0.0, 0.0)], angle = 0.0
  for sweep in degrees {
    for _ in 0..sweep.abs() {
      angle += F64(sweep.sign()).to_radians()
      path.push(vec3(5.0 * angle.cos(), 5.0 * angle.sin(), 0.0))
    }
  }

  path
}

fn directions(degrees: [Int]) -> List<Bool> {
  path = sweeping(degrees)
  lone_post.swept_turns(path, post, Run { start: 0, end: path.size }).map(turn => turn.is_clockwise)
}

test "counts each turn round a post, with its direction" {
  expect directions([179]).is_empty()
  expect directions([340]) == [true]
  expect directions([-540]) == [false]
  expect directions([900]) == [true, true]
  expect directions([300, -300]) == [true, false]
}

test "a wobble doesn't hide a turn, or add one" {
  expect directions([150, -10, 150]) == [true]
  expect directions([200, -200, 200]).is_empty()
}

// The post and the direction of each turn, when there's a second post far away.
fn ways_among_two(degrees: [Int]) -> List<(Int, Bool)> {
  (path, posts) = (sweeping(degrees), [post, Post { center: vec2(90.0, 0.0), radius: 1.0 }])
  several_posts.taut_turns(path, posts, Run { start: 0, end: path.size })
    .map(turn => (turn.post, turn.is_clockwise))
}

test "among several posts, a turn is made again once it's well past a whole circle" {
  // A path that sweeps an angle at this distance wraps the post by 106 degrees less.
  (sweep, count) = each((120, 0), (135, 1), (520, 1), (560, 2), (920, 3))
  side = each(1, -1)
  expect ways_among_two([side * sweep]) == List.filled(count, (0, side > 0))
  expect ways_among_two([side * sweep, -side * sweep]).is_empty()
}

fn posts_told(text: Str) -> List<Int> { find(page_of(text), []).map(turn => turn.post + 1) }

const u_turn = "rope 0,100 300,100 600,100 700,0 600,-100 300,-100 0,-100\n"

// The rope only brushes the middle one of a row, and a thick post keeps it off a thin one.
test posts_told {
  u_turn + "post 600,50 radius 9\npost 600,0 radius 9\npost 600,-50 radius 9" => [1, 3]
  u_turn + "post 500,0 radius 9\npost 500,0 radius 9"                         => [1]
  u_turn + "post 450,50 radius 5\npost 560,0 radius 70"                       => [2]
  u_turn + "post 800,0 radius 9\npost 300,200 radius 9"                       => []
}
