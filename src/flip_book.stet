// Animates the pull as a flip book. The camera closes in on the knot, and then tilts to show its
// side.
import markup
import vectors { vec3 }
import ./beads
import ./chain { Chain }
import ./diagram { Bounds }
import ./lesson { Lesson }
import ./picture { Camera, Dot, End, Piece, whipped_beads }
import ./polyline { Point }
import ./sketch { Post }
import ./stretch { Run }
import ./threading
import ./timeline { Reel, Span, reading_time }
import ./view

const frame_time = 60
const admiring_time = 2500
const tilt_frames = 24
const full_tilt = 62.0.to_radians()

// In diameters: the space that's left round the snug knot, and how far a post sticks out of it.
const margin = 3.5
const post_overhang = 2.0

// One page of the flip book.
pub data Frame { rope: Chain, camera: Camera, duration: Int }

// What the camera closes in on: the rope that's pressed together, any loop that's kept, and the
// posts that they're on. Ropes that come apart are shown whole.
data Subject { points: List<Point>, posts: List<Post>, low: F64, high: F64 }

fn Subject.of(taught: Lesson) -> Subject {
  tight = taught.pull.tight()
  all = beads.to_points(tight.beads)
  pressed = taught.pull.pressed.map(bead => all[bead])
  var points = if pressed.is_empty() or taught.pull.outcome is :apart { all } else { pressed }
  if taught.pull.open_loop is some(open) { points.extend(open.slice(all)) }

  posts = beads.posts_of(tight).filter(post => {
    points.any(point => (point.xy() - post.center).length() < post.radius + 1.0)
  })

  var low = points[0].z, high = points[0].z
  for point in points { (low, high) = (min(low, point.z), max(high, point.z)) }
  Subject { points, posts, low: low - post_overhang, high: high + post_overhang }
}

fn Subject.camera(self, tilt: F64) -> Camera {
  var seen = @points.map(point => view.project(point, tilt).xy())
  for post in @posts {
    corner = vec3(post.radius, post.radius, 0.0)
    seen.push(view.project(Point.of(post.center, @high) - corner, tilt).xy())
    seen.push(view.project(Point.of(post.center, @low) + corner, tilt).xy())
  }

  Camera { bounds: Bounds.around(seen).padded(margin), tilt }
}

pub fn frames(taught: Lesson) -> List<Frame> {
  // The book starts with the threaded rope, and only safe moves lie between one page and the next.
  claim result.size > 0 and identical(result[0].rope, taught.loose.rope)
  claim every i in 1..result.size { result[i].rope.comes_from(result[i - 1].rope) }

  subject = Subject.of(taught)
  (wide, close) = (threading.camera(taught.loose).bounds, subject.camera(0.0).bounds)
  last = taught.pull.snapshots.size - 1

  var book = List<Frame>()
  for i, rope in taught.pull.snapshots {
    // So far, there's a page for each snapshot.
    invariant book.size == i
      and every k in 0..i { identical(book[k].rope, taught.pull.snapshots[k]) }

    // The camera lags behind the rope, so that the knot never outgrows the picture.
    zoom = (F64(i) / F64(last)).powi(2)
    bounds = Bounds { low: wide.low.mix(close.low, zoom), high: wide.high.mix(close.high, zoom) }
    duration = if i == 0 { reading_time } else if i == last { admiring_time } else { frame_time }
    book.push(Frame { rope, camera: Camera { bounds }, duration })
  }

  if taught.pull.outcome is :straight | :apart { return book }
  for i in 1..=tilt_frames {
    t = F64(i) / F64(tilt_frames)
    camera = subject.camera(full_tilt * t * t * (3.0 - 2.0 * t))
    duration = if i == tilt_frames { admiring_time } else { frame_time }
    book.push(Frame { rope: taught.pull.tight(), camera, duration })
  }

  book
}

fn draw_frame(frame: Frame, subject: Subject) -> Html {
  tilt = frame.camera.tilt
  points = beads.to_points(frame.rope.beads)
  posts = beads.posts_of(frame.rope)
  dots = points.map(point => Dot.of(point, tilt))
  layers = view.stack(points, posts, tilt, frame.rope.second)

  var pieces = List<Piece>()
  for i, post in posts {
    pieces.push(Piece {
      layer: layers.posts[i],
      svg: picture.post(post, subject.low, subject.high, tilt),
    })
  }

  for rope in polyline.ropes(dots.size, frame.rope.second) {
    // Neighboring beads in one layer are drawn as one curve.
    var start = rope.start
    for same in rope.slice(layers.beads).chunks_by(layer => layer) {
      run = Run { start, end: start + same.size }
      pieces.push(Piece { layer: same[0], svg: picture.rope(dots, run, frame.rope.second) })
      start = run.end
    }

    tip: End = if rope.end == dots.size { :moving } else { :resting }
    for bead in rope.start..rope.end {
      layer = layers.beads[bead]
      if bead < rope.start + whipped_beads {
        pieces.push(Piece { layer, svg: picture.whipping(dots[bead], :standing) })
      }

      if bead >= rope.end - whipped_beads {
        pieces.push(Piece { layer, svg: picture.whipping(dots[bead], tip) })
      }
    }
  }

  frame.camera.frame(picture.in_painting_order(pieces))
}

// Shows the frames one after another, from the time `start`.
pub fn draw(taught: Lesson, book: [Frame], start: Int, reel: Reel) -> Html {
  subject = Subject.of(taught)
  var pages = List<Html>(), now = start
  for frame in book {
    pages.push(
      reel.show(Span { start: now, end: now + frame.duration }, draw_frame(frame, subject))
    )
    now += frame.duration
  }

  Html.join(pages)
}
