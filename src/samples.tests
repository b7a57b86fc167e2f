// Sketches for the tests of several modules.
import random
import vectors { vec2 }
import ./sketch { Level, Sketch }
import ./diagram { Diagram }
import ./polyline

pub const overhand: Str = embed "../knots/overhand.knot"
pub const figure_eight: Str = embed "../knots/figure-eight.knot"
pub const kept_bowline: Str = embed "../knots/bowline.knot"
pub const named_bowline: Str = embed "../knots/named-bowline.knot"
pub const clove_hitch: Str = embed "../knots/clove-hitch.knot"
pub const reef: Str = embed "../knots/reef.knot"
pub const sheet_bend: Str = embed "../knots/sheet-bend.knot"

// The bowline, with neither its keep line nor its comments.
pub const bowline: Text = without_lines(kept_bowline, ["keep", "#"])

fn without_lines(text: Str, starts: [Str]) -> Text {
  text.lines().filter(line => not starts.any(start => line.starts_with(start))).join("\n") + "\n"
}

// The first rope of the reef knot and of the sheet bend.
pub const bight =
  "rope 0,240 140,240 260,270 360,310 440,280 465,200 440,120 360,90 260,130 140,160 40,160\n"

pub const hook = bight
  + "second 760,240 600,240 460,240 370,240 330,200 370,160 460,160 600,160 720,160\n"
  + "crossings under over\n"

pub const carrick_bend = """
  rope -80,20 40,90 160,180 260,270 360,310 450,280 480,200 450,120 360,90 260,130 160,220 40,310
  rope -80,380
  second 700,380 580,310 460,220 360,130 260,90 170,120 140,200 170,280 260,310 360,270 460,180
  second 580,90 700,20
  crossings over over over under over under over under

  """

// A bight of the second rope is pushed through the first, and only the post keeps it there.
pub const toggled = bight
  + "post 360,0 radius 15\n"
  + "second 330,480 330,300 325,100 315,0 360,-45 405,0 395,100 390,300 390,480\n"
  + "crossings under over over under\n"

// Two ropes side by side, which swap places once for each of these words.
pub fn twisted(levels: Str) -> Text {
  points =
    List.filled_by(levels.words().count() + 1, i => (200 * i, if i % 2 == 0 { 60 } else { -60 }))
  first = points.map(((x, y)) => "{x},{y}").join(" ")
  second = points.map(((x, y)) => "{x},{-y}").join(" ")
  "rope {first}\nsecond {second}\ncrossings {levels}\n"
}

// The reef knot's sketch, with other overs and unders.
pub fn reef_with(levels: Str) -> Text { reef.replace("under over under under over under", levels) }

// A straight second rope that lies across a first one with a loop in it.
pub const across_a_loop = """
  second 450,-5
  second -30,300
  rope 0,250 130,250 250,225 340,150 335,55 250,15 170,60 160,160 195,320
  crossings under over over over
  """

// An overhand knot that's tied round its own standing part. Only the post keeps it from coming
// undone.
pub const noose = """
  post 850,200 radius 50
  rope 0,200 200,200 400,200 650,200 760,280 900,320 990,220 940,90 780,60 500,70 350,70 240,90
  rope 190,200 240,290 350,290 420,200 430,70 400,-20 330,-20 310,60 280,140 180,130 60,90
  crossings over under under over under
  """

// An overhand knot in a doubled rope, whose two ends lie side by side.
pub const overhand_loop = """
  post 604,105 radius 40
  rope 0,263 43,264 87,265 131,263 173,258 216,251 255,237 293,216 328,188 352,156 360,119 358,81
  rope 346,48 320,24 285,8 250,2 216,10 184,28 159,53 147,87 144,125 147,162 154,200 166,240
  rope 184,273 207,295 233,312 261,318 286,307 306,287 318,261 312,228 296,195 288,169 291,153
  rope 298,136 307,126 324,120 350,118 380,118 418,117 539,218 604,235 669,218 717,170 734,105
  rope 717,40 669,-8 604,-25 539,-8 418,91 380,92 350,92 320,94 293,104 276,123 266,145 262,171
  rope 271,204 287,236 292,259 285,272 271,286 259,292 244,288 223,275 206,257 190,230 179,194
  rope 173,158 170,125 172,92 181,67 199,49 225,34 250,28 277,32 305,45 324,62 333,86 334,117
  rope 328,144 309,170 278,194 245,213 209,226 170,233 129,237 87,239 44,238 0,237
  crossings over under over over under over under under over over under under
  """

pub const plain_turn = """
  title A turn round a post
  post 50,0 radius 15
  rope -50,40 40,35 85,0 50,-35 15,0 60,35 150,40
  crossings under
  """

// The end goes round the post, hooks round the standing part, and goes back the way that it came.
pub const cow_hitch = """
  post 400,0 radius 30
  rope -200,0 0,0 150,-5 300,-50 400,-75 475,0 400,75 280,75 180,55 145,-20 130,-110 85,-150 35,-110
  rope 20,-20 25,60 90,125 250,140 410,135 530,50 520,-80 400,-140 280,-105 170,-65 0,-60 -200,-60
  crossings over under under over
  """

// Two loops, of which the first goes round the second post.
pub const two_posts = """
  post 0,200 radius 5
  post 110,40 radius 5
  rope 0,100 100,90 140,40 110,10 80,40 120,90 200,100 280,90 320,40 290,10 260,40 300,90
  rope 360,90 360,40 295,40
  crossings over under over
  """

// The end is sketched heading for a row of posts, and jams as it's pulled.
pub const jamming = """
  rope 0,0 30,0 54,18 62,47 51,75 41,103 31,132
  post 16,149 radius 4
  post 34,156 radius 1
  post 52,158 radius 1
  """

// A rope through random points, with random overs and unders, and sometimes a post.
pub fn scribble(seed: Int, point_count: Size) -> Sketch {
  var rng = random.new(seed)
  var drawn = Sketch { title: "A scribble", points: [], posts: [], levels: [] }
  for _ in 0..point_count { drawn.points.push(vec2(rng.float(), rng.float()) * 100.0) }
  if rng.chance(0.5) {
    drawn.posts.push(sketch.Post { center: vec2(50.0, 50.0), radius: 4.0 })
  }

  for _ in Diagram.of(drawn).crossings {
    drawn.levels.push(if rng.chance(0.5) { Level.over } else { Level.under })
  }

  drawn
}

// The same with two ropes, each through this many points.
pub fn two_scribbles(seed: Int, point_count: Size) -> Sketch {
  var drawn = scribble(seed, 2 * point_count), rng = random.new(seed + 1)
  drawn.second = drawn.points.split_off(point_count)
  drawn.levels =
    Diagram.of(drawn).crossings.map(_ => if rng.chance(0.5) { Level.over } else { Level.under })
  drawn
}

// Returns a dozen names for random stretches of a sketch, and the places of each one's two spots.
pub fn random_names(seed: Int, drawn: Sketch) -> (List<sketch.Name>, List<(Int, Int)>) {
  page = Diagram.of(drawn)
  source = diagram.Bounds.of(drawn.points + (drawn.second else []), drawn.posts)
  ropes = polyline.ropes(page.curve.size, page.second)
  var rng = random.new(seed + 2), names = List<sketch.Name>(), spots = List<(Int, Int)>()
  for number in 0..12 {
    rope = ropes[number % ropes.size]
    links = List.filled_by(2, _ => rope.start + rng.below(rope.size() - 1))
    points = links.map(link => {
      middle = page.curve[link].mix(page.curve[link + 1], 0.5005).xy()
      source.low + middle / diagram.page_size * source.longer_side()
    })

    names.push(sketch.Name { from: points[0], to: points[1], text: "part {number.zero_pad(2)}" })
    spots.push((links[0] * 1000 + 500, links[1] * 1000 + 500))
  }

  (names, spots)
}

// A rope round three corners of a square, which only passes the post at the fourth.
pub const roped_square = """
  post 100,100 radius 30
  post 700,100 radius 30
  post 700,500 radius 30
  post 100,500 radius 30
  rope -150,20 100,20 400,20 700,20 780,100 780,300 780,500 700,580 400,580 100,580 20,500 20,300
  rope 20,100 20,-150
  crossings over
  """

// The first rope's turn squeezes the second against a post that's about as thin as they are.
pub const on_a_thin_post = """
  post 50,0 radius 6
  rope -150,50 -50,40 40,35 85,0 50,-35 15,0 60,35 150,40 250,50
  second 200,-90 110,-30 74,-8 74,8 110,20 130,70 140,140
  crossings over under over under
  """

// A figure-eight without its last tuck, whose end points at the loop.
pub const untucked = """
  rope 0,0 119,7 231,28 320,43 397,56 466,78 566,116 668,159 716,226 714,345 632,427 535,432 474,384
  rope 459,286 517,194 617,147 629,45 537,-32 465,-19 433,85 495,168
  crossings over under
  """
