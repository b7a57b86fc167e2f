import ./beads
import ./knots
import ./measuring { goes_round }
import ./polyline { Point }
import ./loading { laid_out, lesson_of }
import ./samples
import ./sketch { Level, Post, Refusal }

const until_taut = "Hold the standing part, and pull the end until the rope is taut."

fn last_caption(text: Str) -> Text { lesson_of(text).captions.last() else panic("no captions") }

test last_caption {
  samples.overhand    => "Hold the standing part, and pull the end until the knot is snug."
  samples.jamming     => "Hold the standing part, and pull the end until the rope jams."
  "rope 0,0 5,3 10,0" => "Hold the standing part, and pull the end. Nothing holds, so the rope comes straight."
}

test "the last caption is true of the rope that the pull ends with" {
  set_time_limit(120s)
  drawn = samples.scribble(each(0..60), 5)

  // Only thick rope is pulled here, to save time.
  laid = laid_out(drawn) catch Refusal(_) { return }
  if laid.rope.beads.size > 400 { return }

  taught = Lesson.of(drawn)
  points = beads.to_points(taught.pull.tight().beads)
  posts = beads.posts_of(laid.rope)
  slack = F64(points.size - 1) * beads.spacing - (points[points.size - 1] - points[0]).length()

  // A post holds only rope that it bends by half a diameter or more.
  chord = points[points.size - 1] - points[0]
  is_bent = points.any(point => (point - points[0]).cross(chord).length() >= 0.5 * chord.length())
  is_held = is_bent
    and points.any(
      point => posts.any(post => (point.xy() - post.center).length() < post.radius + 0.6)
    )

  // With no post to hold it, even the simplest knot takes up 10 diameters of rope.
  said = taught.captions[taught.steps.size]
  expect if said.contains("straight") {
    slack < 0.5 and not is_held
  } else {
    slack > 10.0 or is_held
  }
}

// The second post is so near that the rope has to be thin. The first is in its way as it
// straightens.
test "a long, thin rope is pulled until it reaches the post that holds it" {
  text = "rope 0,0 500,-40 1000,0\npost 500,-5 radius 5\npost 500,-53 radius 10"
  expect last_caption(text) == until_taut
}

test "a straight rope that merely lies beside a post isn't called a snug knot" {
  expect last_caption("rope 0,0 100,0\npost -7,0 radius 5").contains("straight")
}

// The rope is made as thick as the gap allows, so it often all but touches the posts.
test "a straight rope comes straight, however near the posts are" (gap: u8) {
  y = 13.0 + F64(gap) / 16.0
  posts = each(
    "post {-y},0 radius 10",
    "post {each(0, 30, 500, 1000)},{y} radius 10",
    "post 500,{y} radius 10\npost 500,{-y} radius 10",
  )
  expect last_caption("rope 0,0 1000,0\n{posts}").contains("straight")
}

test "an overhand knot holds, even if its end is sketched curving back" {
  expect last_caption("{samples.overhand}\nrope 560,250 400,380 0,380").contains("snug")
}

test "a knot that slips off whichever way it's pulled is refused, and not taught as no knot" {
  set_time_limit(120s)
  expect last_caption("{samples.figure_eight}\nrope 650,250 500,420 0,420 -708,208") fails Refusal {
    message: "the knot slips off an end as it's pulled, so draw its ends leading out on opposite sides",
  }
}

test "a plain turn round a post, or a mere bend, isn't called a knot" {
  text =
    each(samples.plain_turn, "post 100,0 radius 20\nrope 0,-40 80,-40 140,-10 140,20 80,40 0,40")
  expect last_caption(text) == until_taut
}

// Tries every pair of links, seen from above.
fn has_crossing(points: [Point]) -> Bool {
  for i in 1..points.size {
    for j in i + 2..points.size {
      (a, b, c, d) = (points[i - 1].xy(), points[i].xy(), points[j - 1].xy(), points[j].xy())
      if (b - a).cross(c - a) * (b - a).cross(d - a) < 0.0
          and (d - c).cross(a - c) * (d - c).cross(b - c) < 0.0 {
        return true
      }
    }
  }

  false
}

// Rope that's always laid on top of what's there, or always beneath it, can't be knotted.
test "rope that's wound round a post is called a knot only if it goes both over and under" {
  set_time_limit(120s)
  var drawn = sketch.parse(each(samples.plain_turn, samples.clove_hitch, samples.two_posts))
  drawn.levels = drawn.levels.map(_ => each(sketch.Level.all))
  taught = Lesson.of(drawn)
  said = taught.captions[taught.steps.size]
  expect taught.pull.outcome == :snug

  // The end of the last one points back, so its turn may be pulled open into a plain U.
  is_crossed = has_crossing(beads.to_points(taught.pull.tight().beads))
  expect is_crossed or drawn.posts.size == 2
  if drawn.levels.has(:over) and drawn.levels.has(:under) and is_crossed {
    expect said == "Hold the standing part, and pull the end until the knot is snug."
  } else {
    expect said == until_taut
  }
}

fn beads_on_strands(points: [Point]) -> List<Int> {
  List.filled_by(points.size, i => i).filter(i => {
    (points[..max(i - 3, 0)] + points[min(i + 4, points.size)..]).any(
      other => (other - points[i]).length() < 1.15
    )
  })
}

// Returns the longest run of beads that starts and ends on another strand, and touches none on the
// way.
fn longest_free_run(points: [Point]) -> List<Point> {
  touching = beads_on_strands(points)
  k = List.filled_by(touching.size - 1, k => touching[k + 1] - touching[k]).find_max_by(gap => gap)
    else panic("no knot")
  points[touching[k]..=touching[k + 1]]
}

fn length_of(points: [Point]) -> F64 { F64(points.size - 1) * beads.spacing }

test "a bowline ends with its loop open, with or without its post" {
  set_time_limit(120s)
  text = each(samples.bowline, samples.bowline.replace("post 620,200 radius 70", ""))
  taught = lesson_of("{text}keep 735,200")

  // The stretch is about 1,060 units long, in a sketch that's 735 wide.
  kept = 1060.0 / 735.0 * diagram.page_size / taught.loose.thickness
  open = longest_free_run(beads.to_points(taught.pull.tight().beads))
  expect 0.75 * kept < length_of(open) < 1.25 * kept
  expect taught.captions.last() == "Keep the loop open, and pull until the knot is snug."
}

// The radius of the widest gap between two beads of a ring, inside it and seen from above.
fn widest_gap(ring: [Point]) -> F64 {
  var widest = 0.0
  for i in 0..ring.size / 2 by 2 {
    center = ring[i].mix(ring[ring.size - 1 - i], 0.5).xy()
    gap = ring.map(point => (point.xy() - center).length()).min_by(it => it) else 0.0
    if goes_round(center, ring) { widest = max(widest, gap) }
  }

  widest
}

// Keeps the stretch that follows a visit to a crossing, and checks all that the lesson promises.
fn expect_loop_kept(text: Str, visit: Int) {
  drawn = sketch.parse(text)
  page = Diagram.of(drawn)
  route = weave.visits(page.crossings, drawn.levels)
  sketched = page.curve[route[visit].place / 1000..=route[visit + 1].place / 1000]
  taught = lesson_of("{text}\nkeep {page.locate(sketched[sketched.size / 2].xy())}")
  expect taught.captions[..taught.steps.size]
    == captions.write(steps.divide(page, drawn.levels), page.posts.size)
  expect knots.is_kept(taught.loose.rope.beads, taught.pull.tight().beads)

  points = beads.to_points(taught.pull.tight().beads)
  touching = beads_on_strands(points)
  posts = beads.posts_of(taught.loose.rope)

  // Between the spots where it's pressed, the rope is either taut or the one loop.
  var slack = List<List<Point>>()
  stops = [0] + touching + [points.size - 1]
  for k in 1..stops.size {
    run = points[stops[k - 1]..=stops[k]]
    if not is_taut(run, posts) { slack.push(run) }
  }

  expect slack.size == 1

  // Strands that lie along each other look taut even in a loose knot, so count the rope in it too.
  against_posts = points.count(
    point => posts.any(post => (point.xy() - post.center).length() < post.radius + 0.6)
  )
  expect F64(touching.size - against_posts) * beads.spacing < 4.0 * F64(drawn.levels.size)
  (open, kept) = (slack[0], F64(sketched.size - 1) * diagram.link_length / taught.loose.thickness)
  expect 0.75 * kept < length_of(open) < 1.25 * kept
  expect widest_gap(open) > 1.0 and (open[0] - open[open.size - 1]).length() < 0.25 * kept
  for i, post in posts {
    expect goes_round(post.center, open) or not goes_round(page.posts[i].center, sketched)
  }

  expect taught.captions.last() == "Keep the loop open, and pull until the knot is snug."
}

// Whether a run of rope is straight, apart from where it bends round posts.
fn is_taut(run: [Point], posts: [Post]) -> Bool {
  run
    .split_where(
      point => posts.any(post => (point.xy() - post.center).length() < post.radius + 0.6)
    )
    .all(part => {
      part.size < 2 or length_of(part) < (part[part.size - 1] - part[0]).length() + 1.0
    })
}

// A bowline whose loop reaches out to `far`.
fn bowline_out_to(far: Int) -> Text {
  samples.bowline.replace(
    "650,320 735,250 730,140 640,80",
    "{far - 85},320 {far},250 {far - 5},140 {far - 95},80",
  )
}

test "a bowline keeps its loop, whatever its size and whichever way its tail lies" {
  set_time_limit(120s)
  text = each(
    samples.bowline,
    bowline_out_to(1400),
    bowline_out_to(640).replace("post 620,200 radius 70", ""),
    samples.bowline.replace("380,150 470,160", "380,150 410,152"),
    samples.bowline.replace(
      "over under over under over over under",
      "under over under over under under over",
    ),
    samples.bowline.replace(
      "post 620,200 radius 70",
      "post 600,150 radius 20\npost 650,250 radius 30\npost 100,0 radius 20",
    ),
  )
  expect_loop_kept(text, 7)
}

test "any stretch of any knot ends as an open loop, or else is refused" {
  set_time_limit(120s)
  text = each(samples.overhand, samples.figure_eight, samples.bowline, samples.clove_hitch)
  visit = each(0..2 * sketch.parse(text).levels.size - 1)
  expect_loop_kept(text, visit) catch Refusal(refusal) {
    expect refusal.message.contains("can't be kept")
  }
}

test "other loop knots keep their loops too, even with their ends side by side" {
  set_time_limit(120s)
  (text, visit) = each((samples.noose, 1), (samples.overhand_loop, 11))
  expect_loop_kept(text, visit)
}

test "a curl that's nowhere near the knot can't be kept, and nor can a very short stretch" {
  set_time_limit(120s)
  text = each(
    "{samples.overhand}rope 650,120 760,60 740,-50 640,-50 620,60 720,140 900,150\ncrossings over\nkeep 700,-60",
    "{samples.bowline}keep 380,120",
  )
  expect last_caption(text) fails Refusal {
    message: "that stretch can't be kept as an open loop that stands out from a snug knot",
  }
}

const until_joined = "Hold the first rope, and pull the second until the "
const nothing_joins = "Hold the first rope, and pull the second. Nothing joins the two ropes."

test "two ropes make a knot only with six crossings or more, counting their own" {
  set_time_limit(120s)
  (text, ending) = each(
    (samples.twisted("over under over under over"), "ropes are taut."),
    (samples.twisted("over under over under over under"), "knot is snug."),
    (samples.toggled, "ropes are taut."),
    (
      "{samples.overhand}second 440,0 440,150 470,150 470,0\ncrossings over under",
      "ropes are taut.",
    ),
    (
      "{samples.figure_eight}second 480,60 480,200 520,200 520,60\ncrossings over under",
      "knot is snug.",
    ),
  )
  expect last_caption(text) == until_joined + ending
}

// These posts fence in the standing end of the reef knot's second rope.
const fence = """
  post 607,203 radius 8
  post 631,198 radius 8
  post 654,207 radius 2
  post 669,229 radius 4
  post 668,252 radius 4
  post 654,272 radius 4
  post 640,280 radius 8
  post 619,280 radius 2
  """

test "two ropes are said to jam only if they're joined" {
  set_time_limit(120s)
  expect last_caption(samples.reef + fence) == until_joined + "ropes jam."
  unjoined = each("over over under under over over", "over over over over over over")
  expect last_caption(samples.reef_with(unjoined) + fence) == nothing_joins
}

test "nothing joins a second rope that only goes over the first, or only under it" {
  set_time_limit(120s)
  var drawn = samples.two_scribbles(each(0..30), 4)
  (page, level) = (Diagram.of(drawn), each(Level.all))
  for i, crossing in page.crossings {
    if crossing.earlier < (page.second_start() else 0) <= crossing.later { drawn.levels[i] = level }
  }

  // Only thick rope is pulled here, to save time.
  laid = laid_out(drawn) catch Refusal(_) { return }
  if laid.rope.beads.size > 600 { return }
  expect Lesson.of(drawn).captions.last() == nothing_joins
}

// Here an end is buried, and comes out over some strands and under others.
test "two ropes that slip whichever way they're pulled are refused" {
  set_time_limit(120s)
  text = """
    rope 272.3,353.9 293.8,266.5 342.8,191 432.4,182.5 494.8,247.4 491,337.3 418.2,390.2 330.2,371.1
    rope 290.5,290.3
    second 174.6,382.7 248.5,434.1 338.1,442.5 402.6,379.6 393.4,290.1 317.5,241.6 228.5,255.2
    second 163.1,317 160,407 185.3,493.3 252.9,552.8 341.4,536.7 383.9,457.4 364.6,369.5 327.7,287.4
    second 310.3,199.1 310.1,109.1 366.8,39.3 446.4,-2.8
    crossings over over over under under over
    """
  expect last_caption(text) fails Refusal {
    message: "rope slips over an end as the two are pulled, so draw all four ends leading well out",
  }
}
