import ./beads
import ./polyline { Point }
import ./samples
import ./sketch { Refusal }

const until_taut = "Hold the standing part, and pull the end until the rope is taut."

fn last_caption(text: Str) -> Text {
  Lesson.of(sketch.parse(text)).captions.last() else panic("no captions")
}

test last_caption {
  samples.overhand    => "Hold the standing part, and pull the end until the knot is snug."
  samples.jamming     => "Hold the standing part, and pull the end until the rope jams."
  "rope 0,0 5,3 10,0" => "Hold the standing part, and pull the end. Nothing holds, so the rope comes straight."
}

test "the last caption is true of the rope that the pull ends with" {
  set_time_limit(120s)
  drawn = samples.scribble(each(0..60), 5)

  // Only thick rope is pulled here, to save time.
  laid = samples.laid_out(drawn) catch Refusal(_) { return }
  if laid.rope.beads.size > 400 { return }

  taught = Lesson.of(drawn)
  points = beads.to_points(taught.pull.tight().beads)
  posts = laid.rope.posts.map(post => beads.to_post(post))
  slack = F64(points.size - 1) * beads.spacing - (points[points.size - 1] - points[0]).length()

  // A post holds only rope that it bends by half a diameter or more.
  chord = points[points.size - 1] - points[0]
  is_bent = points.any(point => (point - points[0]).cross(chord).length() >= 0.5 * chord.length())
  is_held = is_bent
    and points.any(
      point => posts.any(post => (point.xy() - post.center).length() < post.radius + 0.6)
    )

  // With no post to hold it, even the simplest knot takes up 10 diameters of rope.
  said = taught.captions[taught.steps.size]
  expect if said.contains("straight") {
    slack < 0.5 and not is_held
  } else {
    slack > 10.0 or is_held
  }
}

// The second post is so near that the rope has to be thin. The first is in its way as it
// straightens.
test "a long, thin rope is pulled until it reaches the post that holds it" {
  text = "rope 0,0 500,-40 1000,0\npost 500,-5 radius 5\npost 500,-53 radius 10"
  expect last_caption(text) == until_taut
}

test "a straight rope that merely lies beside a post isn't called a snug knot" {
  expect last_caption("rope 0,0 100,0\npost -7,0 radius 5").contains("straight")
}

// The rope is made as thick as the gap allows, so it often all but touches the posts.
test "a straight rope comes straight, however near the posts are" (gap: u8) {
  y = 13.0 + F64(gap) / 16.0
  posts = each(
    "post {-y},0 radius 10",
    "post {each(0, 30, 500, 1000)},{y} radius 10",
    "post 500,{y} radius 10\npost 500,{-y} radius 10",
  )
  expect last_caption("rope 0,0 1000,0\n{posts}").contains("straight")
}

test "an overhand knot holds, even if its end is sketched curving back" {
  expect last_caption("{samples.overhand}\nrope 560,250 400,380 0,380").contains("snug")
}

test "a knot that slips off whichever way it's pulled is refused, and not taught as no knot" {
  set_time_limit(120s)
  expect last_caption("{samples.figure_eight}\nrope 650,250 500,420 0,420 -708,208") fails Refusal {
    message: "the knot slips off an end as it's pulled, so draw its ends leading out on opposite sides",
  }
}

test "a plain turn round a post, or a mere bend, isn't called a knot" {
  text =
    each(samples.plain_turn, "post 100,0 radius 20\nrope 0,-40 80,-40 140,-10 140,20 80,40 0,40")
  expect last_caption(text) == until_taut
}

// Rope that's always laid on top of what's there, or always beneath it, can't be knotted.
test "rope that's wound round a post is called a knot only if it goes both over and under" {
  set_time_limit(120s)
  var drawn = sketch.parse(each(samples.plain_turn, samples.clove_hitch, samples.two_posts))
  drawn.levels = drawn.levels.map(_ => each(sketch.Level.all))
  taught = Lesson.of(drawn)
  said = taught.captions[taught.steps.size]
  expect taught.pull.outcome == :snug
  if drawn.levels.has(:over) and drawn.levels.has(:under) {
    expect said == "Hold the standing part, and pull the end until the knot is snug."
  } else {
    expect said == until_taut
  }
}

// Returns the longest run of beads that starts and ends on another strand, and touches none on the
// way.
fn longest_free_run(points: [Point]) -> List<Point> {
  touching = List.filled_by(points.size, i => i).filter(i => {
    (points[..max(i - 3, 0)] + points[min(i + 4, points.size)..]).any(
      other => (other - points[i]).length() < 1.15
    )
  })

  k = List.filled_by(touching.size - 1, k => touching[k + 1] - touching[k]).find_max_by(gap => gap)
    else panic("no knot")
  points[touching[k]..=touching[k + 1]]
}

fn length_of(points: [Point]) -> F64 { F64(points.size - 1) * beads.spacing }

test "a bowline ends with its loop open, with or without its post" {
  set_time_limit(120s)
  text = each(samples.bowline, samples.bowline.replace("post 620,200 radius 70", ""))
  taught = Lesson.of(sketch.parse("{text}keep 735,200"))

  // The stretch is about 1,060 units long, in a sketch that's 735 wide.
  kept = 1060.0 / 735.0 * diagram.page_size / taught.loose.thickness
  open = longest_free_run(beads.to_points(taught.pull.tight().beads))
  expect 0.75 * kept < length_of(open) < 1.25 * kept
  expect taught.captions.last() == "Keep the loop open, and pull until the knot is snug."
}
