// Sketches for the tests of several modules.
import random
import vectors { vec2 }
import ./sketch { Level, Sketch }
import ./diagram { Diagram }
import ./layout
import ./weave

pub const overhand: Str = embed "../knots/overhand.knot"
pub const figure_eight: Str = embed "../knots/figure-eight.knot"
pub const bowline: Str = embed "../knots/bowline.knot"
pub const clove_hitch: Str = embed "../knots/clove-hitch.knot"

pub const plain_turn = """
  title A turn round a post
  post 50,0 radius 15
  rope -50,40 40,35 85,0 50,-35 15,0 60,35 150,40
  crossings under
  """

// Two loops, of which the first goes round the second post.
pub const two_posts = """
  post 0,200 radius 5
  post 110,40 radius 5
  rope 0,100 100,90 140,40 110,10 80,40 120,90 200,100 280,90 320,40 290,10 260,40 300,90
  rope 360,90 360,40 295,40
  crossings over under over
  """

// The end is sketched heading for a row of posts, and jams as it's pulled.
pub const jamming = """
  rope 0,0 30,0 54,18 62,47 51,75 41,103 31,132
  post 16,149 radius 4
  post 34,156 radius 1
  post 52,158 radius 1
  """

// A rope through random points, with random overs and unders, and sometimes a post.
pub fn scribble(seed: Int, point_count: Size) -> Sketch {
  var rng = random.new(seed)
  var drawn = Sketch { title: "A scribble", points: [], posts: [], levels: [] }
  for _ in 0..point_count { drawn.points.push(vec2(rng.float(), rng.float()) * 100.0) }
  if rng.chance(0.5) {
    drawn.posts.push(sketch.Post { center: vec2(50.0, 50.0), radius: 4.0 })
  }

  for _ in Diagram.of(drawn).crossings {
    drawn.levels.push(if rng.chance(0.5) { Level.over } else { Level.under })
  }

  drawn
}

pub fn laid_out(drawn: Sketch) -> layout.Layout {
  page = Diagram.of(drawn)
  layout.lay_out(page, weave.visits(page.crossings, drawn.levels))
}
