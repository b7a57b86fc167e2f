// Animates the end as it threads through the knot, a bead at a time.
import markup
import ./beads
import ./diagram { Bounds }
import ./layout { Layout }
import ./lesson { Lesson }
import ./naming
import ./picture { Camera, Dot, Piece, whipped_beads }
import ./polyline
import ./steps { Step, Strand }
import ./stretch { Run, Stretch }
import ./timeline { Reel, Span, Timeline }
import ./view

pub fn schedule(taught: Lesson) -> Timeline {
  Timeline.of(taught.steps.map(step => Size(taught.loose.beads_in(step.rope_laid()).size())))
}

pub fn camera(loose: Layout) -> Camera {
  rope = beads.to_points(loose.rope.beads).map(point => point.xy())
  Camera { bounds: Bounds.of(rope, beads.posts_of(loose.rope)).padded(1.5) }
}

// Returns the rope that a caption means by a strand.
fn rope_named(plan: [Step], strand: Strand) -> Stretch? {
  match strand {
    :loop(at) =>
      plan[at].closed_loop().map(closed => Stretch { start: closed.start, end: closed.end })
    :laid_in(at) => plan[at].rope_laid()
    :itself => none
    :first_rope(at) => Stretch { start: 0, end: plan[at].start }
    :bight => plan[0].rope_laid()
  }
}

// A named part glows in place of its strand.
fn glowing_beads(taught: Lesson, step: Step) -> Run? {
  if naming.crossed_by(step, taught.parts) is some(part) {
    return taught.loose.beads_covering(part.stretch)
  }

  pass = try step.passes().first()
  taught.loose.beads_in(try rope_named(taught.steps, pass.strand))
}

// A glow on what the step's caption names, and a dotted line where the end is about to go.
fn hints(taught: Lesson, step: Step, dots: [Dot]) -> Html {
  second = taught.loose.rope.second
  var marks = List<Html>()
  if glowing_beads(taught, step) is some(named) { marks.push(picture.glow(dots, named, second)) }

  if step.action is :go_round(turn) {
    marks.push(picture.glow_round(beads.to_post(taught.loose.rope.posts[turn.post])))
  }

  ahead = taught.loose.beads_in(step.rope_laid())
  marks.push(picture.guide(dots, ahead, second))
  Html.join(marks)
}

// A bead is red while it's at the moving end of the rope that's being laid.
fn moving_end(dot: Dot, bead: Int, rope: Run, times: Timeline, reel: Reel) -> Html {
  (tip, start) = (picture.whipping(dot, :moving), times.beads[bead])
  if bead + whipped_beads < rope.end {
    return reel.show(Span { start, end: times.beads[bead + whipped_beads] }, tip)
  }

  second_appears =
    times.beads.get(rope.end) else return reel.show_in_still(Span { start, end: times.end }, tip)
  Html.join([
    reel.show(Span { start, end: second_appears }, tip),
    reel.show_in_still(
      Span { start: second_appears, end: times.end },
      picture.whipping(dot, :resting),
    ),
  ])
}

pub fn draw(taught: Lesson, times: Timeline, reel: Reel) -> Html {
  points = beads.to_points(taught.loose.rope.beads)
  posts = beads.posts_of(taught.loose.rope)
  dots = points.map(point => Dot.of(point, 0.0))

  // Each bead has its final layer from the start, so the end slips beneath earlier rope.
  var pieces = List<Piece>()
  second = taught.loose.rope.second
  layers = view.stack(points, posts, 0.0, second).beads
  for rope in polyline.ropes(dots.size, second) {
    for bead in rope.start..rope.end {
      layer = layers[bead]
      laid = Span { start: times.beads[bead], end: times.end }
      svg = reel.show_in_still(laid, picture.rope(dots, Run.through(bead, bead), second))
      pieces.push(Piece { layer, svg })
      if bead < rope.start + whipped_beads {
        pieces.push(Piece {
          layer,
          svg: reel.show_in_still(laid, picture.whipping(dots[bead], :standing)),
        })
      }

      pieces.push(Piece { layer, svg: moving_end(dots[bead], bead, rope, times, reel) })
    }
  }

  var content = List<Html>()
  for i, step in taught.steps {
    content.push(reel.show(times.steps[i], hints(taught, step, dots)))
  }

  for post in posts { content.push(picture.post(post, 0.0, 0.0, 0.0)) }
  content.append(picture.in_painting_order(pieces))
  reel.show_in_still(Span { start: 0, end: times.end }, camera(taught.loose).frame(content))
}
