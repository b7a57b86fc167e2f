import ./beads
import ./chain { Chain }
import ./picture { Dot }
import ./polyline { Point }
import ./loading { laid_out, lesson_of }
import ./samples
import ./sketch { Refusal }
import ./viewer { Mark }

// Returns each span in which something is shown, as fractions of the whole animation.
fn shown_spans(svg: Str) -> List<(F64, F64)> {
  svg.split_text("keyTimes='0;").list()[1..].map(rest => {
    (start, some(end)) = rest.cut('\'').0.cut(';') else panic("expected two times")
    (start.to_float() else panic("not a time"), end.to_float() else panic("not a time"))
  })
}

test "one caption is on show at every moment, in order" {
  taught = lesson_of(samples.figure_eight)
  svg = render(taught)
  expect shown_spans(svg).all(((start, end)) => 0.0 <= start < end <= 1.0)

  var now = 0.0
  for (start, end) in shown_spans(svg).last_items(taught.captions.size) {
    expect start == now
    now = end
  }

  expect now == 1.0
}

// Checks that a scene shows this rope, with each thing painted after whatever it hides. In
// the threading, the moving end's whipping passes over every bead.
fn expect_nearest_on_top(scene: Str, rope: Chain, tilt: F64, gap: Int, is_threading: Bool = false) {
  painted = viewer.marks(scene)
  points = beads.to_points(rope.beads)
  dots = points.map(point => Dot.of(point, tilt))
  nearness = points.map(point => point.y * tilt.sin() + point.z * tilt.cos())
  expect painted.count(mark => mark is :bead(_, _)) == dots.size

  // When each bead is painted, and when it's finished, which is later if it has a whipping. Where
  // turns of rope lie exactly on top of each other, their marks are the same, and either will do.
  var started = List.filled(dots.size, -1), finished = List.filled(dots.size, -1)
  for i in List.filled_by(dots.size, i => i).sorted_by(i => nearness[i]) {
    own = polyline.ropes(dots.size, rope.second).first_where(it => it.has(i)) else panic("no rope")
    (dot, next) = (dots[i], dots[min(i + 1, own.last())])
    mark = Mark.bead(dot, Dot { x: (dot.x + next.x) / 2, y: (dot.y + next.y) / 2 })
    var at = painted.find(mark) else panic("a bead isn't drawn")
    while started.has(at) {
      at += 1 + (painted[at + 1..].find(mark) else panic("a bead isn't drawn"))
    }

    started[i] = at

    if i < own.start + 3 {
      at += painted[at..].find(:whipping("standing", dot)) else panic("an end is hidden")
    }

    if is_threading or i >= dots.size - 3 {
      at += painted[at..].find(:whipping("moving", dot)) else panic("an end is hidden")
    }

    if own.end < dots.size and i >= own.end - 3 {
      at += painted[at..].find(:whipping("resting", dot)) else panic("an end is hidden")
    }

    finished[i] = at
  }

  for i, a in dots {
    next_strand = if rope.second is some(start) and i < start {
      min(i + gap, start)
    } else {
      i + gap
    }

    for j in next_strand..dots.size {
      (x, y) = (a.x - dots[j].x, a.y - dots[j].y)
      if x * x + y * y >= 106 * 106 { continue }
      (farther, nearer) = if nearness[i] <= nearness[j] { (i, j) } else { (j, i) }
      expect finished[farther] < started[nearer]
    }
  }

  for post in beads.posts_of(rope) {
    at = painted.find_where(mark => {
      mark is :post(top) and (F64(top.x) - 100.0 * post.center.x).abs() <= 1.0
    }) else panic("a post isn't drawn")

    for i, point in points {
      if tilt == 0.0 or (point.x - post.center.x).abs() >= post.radius + 0.3 { continue }
      expect if point.y > post.center.y { at < started[i] } else { finished[i] < at }
    }
  }
}

// Beads that are `gap` links apart, or more, are taken to be different strands.
fn expect_every_scene_right(taught: Lesson, svg: Str, gap: Int = 4) {
  scenes = viewer.scenes(svg)
  book = flip_book.frames(taught)
  expect scenes.size == 1 + book.size

  expect_nearest_on_top(scenes[0], taught.loose.rope, 0.0, gap, is_threading: true)
  for i, frame in book {
    expect_nearest_on_top(scenes[i + 1], frame.rope, frame.camera.tilt, gap)
    viewer.expect_outlined(scenes[i + 1])
  }
}

test "in every scene, the nearer of two strands, or of a strand and a post, is on top" {
  set_time_limit(120s)
  text = each(
    samples.overhand, samples.figure_eight, samples.bowline, samples.kept_bowline,
    samples.clove_hitch, samples.reef, samples.sheet_bend, samples.across_a_loop, samples.toggled,
  )
  taught = lesson_of(text)
  expect_every_scene_right(taught, render(taught))
}

// In each of these, the rope behind the post was once painted over it while the view tilted.
test "a thin post hides the rope that's wound behind it" {
  set_time_limit(120s)
  text = each(
    """
      rope 0,0 30,0 60,0 87,13 110,-7 100,-36 86,-62 94,-91 87,-120 111,-138 137,-124 144,-94
      rope 127,-70 97,-75 70,-89 48,-109 32,-134 23,-163 19,-193 22,-222 31,-251 46,-277
      post 115,-106 radius 1
      post 191,-98 radius 1
      crossings under
      """,
    """
      rope 0,0 30,0 60,0 90,0 120,0 150,3 167,27 160,56 134,70 106,59 96,30 102,1 121,-22 149,-32
      rope 151,-62 124,-76 101,-56 110,-28 140,-24
      post 139,31 radius 1
      crossings under under
      """,
  )
  taught = lesson_of(text)
  expect_every_scene_right(taught, render(taught))
}

// Here each part of the turn overlaps the next, so no order is right for all of them and the post.
test "a thin post hides the rope behind it, even where the rope climbs steeply round" {
  set_time_limit(120s)
  text = """
    rope 0,0 29,-7 56,-20 79,-40 97,-64 109,-91 111,-121 105,-151 90,-177 68,-197 40,-209 11,-213
    rope -18,-220 -46,-232 -72,-246 -96,-264 -125,-255 -133,-226 -114,-203 -84,-205 -69,-231 -59,-259 -29,-263 -12,-238
    post -105,-160 radius 4
    post 76,-229 radius 10
    post 91,-16 radius 1
    post 65,-94 radius 4
    post 97,-1 radius 4
    post -7,-300 radius 4
    post 17,-281 radius 10
    post -156,-192 radius 10
    crossings under
    """
  taught = lesson_of(text)
  expect_every_scene_right(taught, render(taught), gap: 8)
}

test "the last picture doesn't show the rope cut through where a bend is seen edge on" {
  set_time_limit(120s)
  cut_short =
    samples.overhand.replace("300,115 380,105 500,105", "270,110").replace("under over", "under")
  scenes = viewer.scenes(render(lesson_of(each(cut_short, samples.carrick_bend))))
  viewer.expect_outlined(scenes[scenes.size - 1])
}

// Returns the number and the words of the caption in a still.
fn caption_in(still: Str) -> Text {
  (viewer.tags(still, "number") + viewer.tags(still, "caption"))
    .map(tag => viewer.words(tag))
    .join(" ")
}

// Returns the beads that a still's paths of one class go through.
fn dots_in(still: Str, class: Str) -> Set<Dot> {
  Set.of(viewer.tags(still, class).flat_map(tag => viewer.curves(tag)).map(((dot, _)) => dot))
}

fn rope_in(still: Str) -> Set<Dot> { dots_in(still, "rope").union(dots_in(still, "second-rope")) }

// Returns the beads of the loose rope that come before a place.
fn dots_before(taught: Lesson, place: Int) -> List<Dot> {
  count = taught.loose.places.count(other => other < place)
  beads.to_points(taught.loose.rope.beads[..count]).map(point => Dot.of(point, 0.0))
}

fn expect_steps_played(taught: Lesson, svg: Str) {
  for i, span in threading.schedule(taught).steps {
    step = taught.steps[i]
    (opening, closing) = (viewer.still(svg, span.start + 5), viewer.still(svg, span.end - 5))
    expect caption_in(opening) == "{i + 1} {taught.captions[i]}"
    expect caption_in(closing) == caption_in(opening)
    expect rope_in(opening) == Set.of(dots_before(taught, step.start))
    expect rope_in(closing) == Set.of(dots_before(taught, step.end))

    // What glows is the post that the end goes round, or rope that's laid and is about to be
    // crossed.
    glows = viewer.tags(opening, "glow")
    if step.action is :go_round(turn) {
      center = Point.of(beads.to_post(taught.loose.rope.posts[turn.post]).center, 0.0)
      expect glows.map(tag => viewer.dot_at(tag, "cx", "cy")) == [Dot.of(center, 0.0)]
      continue
    }

    glowing = dots_in(opening, "glow")
    expect rope_in(opening).has_all(glowing)
    expect glows.size == if step.passes().any(pass => pass.strand != :itself) { 1 } else { 0 }
    for pass in step.passes() {
      // The crossing is between the last of these beads and the next.
      near =
        dots_before(taught, step.end)[dots_before(taught, pass.crossing.earlier).size - 1..][..2]
      expect pass.strand == :itself or near.any(dot => glowing.has(dot))
    }
  }
}

test "each step shows its caption, lights up what that names, and lays just its own rope" {
  set_time_limit(120s)
  text = each(
    samples.figure_eight, samples.bowline, samples.clove_hitch, samples.two_posts,
    samples.sheet_bend, samples.across_a_loop, samples.toggled, samples.named_bowline,
  )
  taught = lesson_of(text)
  expect_steps_played(taught, render(taught))
}

test "the pull plays one frame at a time, in order, under the last caption" {
  set_time_limit(120s)
  taught = lesson_of(samples.overhand)
  svg = render(taught)
  scenes = viewer.scenes(svg)

  var now = threading.schedule(taught).end
  for i, frame in flip_book.frames(taught) {
    for time in [now + 5, now + frame.duration - 5] {
      still = viewer.still(svg, time)
      expect viewer.marks(still) == viewer.marks(scenes[i + 1])
      expect caption_in(still) == "4 {taught.captions[3]}"
    }

    now += frame.duration
  }
}

test "a scribble is either refused or taught from start to finish" {
  set_time_limit(120s)
  drawn = samples.scribble(each(0..40), 5)

  // Only thick rope is pulled here, to save time. test/largest.sh pulls the thinnest.
  laid = laid_out(drawn) catch Refusal(_) { return }
  if laid.rope.beads.size > 400 { return }

  taught = Lesson.of(drawn)
  expect taught.pull.outcome != :jammed
  svg = render(taught)
  expect shown_spans(svg).all(((start, end)) => 0.0 <= start < end <= 1.0)
  expect_every_scene_right(taught, svg)
  expect_steps_played(taught, svg)
}

test "a keep line changes nothing that's shown before the pull" {
  set_time_limit(120s)
  (plain, kept) = (lesson_of(samples.bowline), lesson_of(samples.kept_bowline))
  expect kept.steps == plain.steps and kept.loose.rope.beads == plain.loose.rope.beads
  expect_steps_played(kept, render(kept))
}

fn red_in(still: Str) -> Set<Dot> {
  Set.of(viewer.tags(still, "moving").map(tag => viewer.dot_at(tag, "cx", "cy")))
}

test "the second rope has its own color, and once it appears, only its moving end is red" {
  set_time_limit(120s)
  taught = lesson_of(each(samples.reef, samples.across_a_loop))
  (svg, times) = (render(taught), threading.schedule(taught))
  second = taught.loose.rope.second else panic("expected two ropes")
  dots = dots_before(taught, Int.max_value())
  expect svg.contains(".second-rope \{")

  // Just before it appears, as its first beads do, and when it's all laid.
  expect red_in(viewer.still(svg, times.beads[second] - 5)) == Set.of(dots[second - 3..second])
  for laid in [second + 1, second + 5, dots.size] {
    still = viewer.still(svg, times.beads[laid - 1] + 5)
    expect dots_in(still, "rope") == Set.of(dots[..second])
    expect dots_in(still, "second-rope") == Set.of(dots[second..laid])
    expect red_in(still) == Set.of(dots[second..laid].last_items(3))
  }

  scenes = viewer.scenes(svg)
  for i, frame in flip_book.frames(taught) {
    seen = beads.to_points(frame.rope.beads).map(point => Dot.of(point, frame.camera.tilt))
    expect dots_in(scenes[i + 1], "rope") == Set.of(seen[..second])
    expect dots_in(scenes[i + 1], "second-rope") == Set.of(seen[second..])
    expect red_in(scenes[i + 1]) == Set.of(seen.last_items(3))
  }
}

test "the whole first rope glows when it's named, or the bight is" {
  (text, step) = each((samples.reef, 2), (samples.across_a_loop, 4))
  taught = lesson_of(text)
  still = viewer.still(render(taught), threading.schedule(taught).steps[step].start + 5)
  expect dots_in(still, "glow") == dots_in(still, "rope")
}

test "a lesson with one rope has nothing of a second in it" {
  expect not render(lesson_of(samples.overhand)).contains("second")
}

fn glows_at(taught: Lesson, svg: Str, step: Int) -> List<Text> {
  viewer.tags(viewer.still(svg, threading.schedule(taught).steps[step].start + 5), "glow")
}

test "names change only words and glow, and what glows is the stretch that's named" {
  set_time_limit(120s)
  drawn = sketch.parse(each(samples.bowline, samples.clove_hitch, samples.carrick_bend))
  (names, spots) = samples.random_names(each(0..3), drawn)
  (plain, named) = (Lesson.of(drawn), Lesson.of(sketch.Sketch { ..drawn, names }))
  (plain_svg, svg) = (render(plain), render(named))
  expect named.steps == plain.steps and named.captions.last() == plain.captions.last()
  expect viewer.scenes(svg).map(scene => viewer.marks(scene))
    == viewer.scenes(plain_svg).map(scene => viewer.marks(scene))
  expect shown_spans(svg) == shown_spans(plain_svg)
  expect_steps_played(named, svg)

  expect named.captions != plain.captions
  for i in 0..named.steps.size {
    glows = glows_at(named, svg, i)
    used = names.find_where(name => named.captions[i].contains(name.text)) else {
      expect named.captions[i] == plain.captions[i]
      expect glows == glows_at(plain, plain_svg, i)
      continue
    }

    // The glow starts on the last bead before the stretch.
    (a, b) = spots[used]
    first = dots_before(named, min(a, b)).size - 1
    expect glows.flat_map(tag => viewer.curves(tag)).map(((dot, _)) => dot)
      == dots_before(named, max(a, b))[first..]
  }
}

// Each of these stretches is much shorter than a link of the chain.
test "even a very short stretch glows" {
  x = each(500..510)
  text =
    "rope 0,0 1000,0\nsecond {x},-300 {x},300\ncrossings over\nname {x - 2},0 {x + 2},0 the mark"
  taught = lesson_of(text)
  expect taught.captions[2] == "Pass the end over the mark."
  [glow] = glows_at(taught, render(taught), 2) else panic("expected one glow")
  expect viewer.curves(glow).size <= 2
}

fn rows_of(text: Str) -> List<Text> {
  viewer.tags(caption(1, 1, text).text(), "caption").map(tag => viewer.words(tag))
}

test "a caption with a wide name is wrapped sooner, in no more than the three rows that fit" {
  (start, end) = ("Curl the end counterclockwise and tuck it under", "to make an underhand loop.")
  expect rows_of("{start} the standing part, {end}") == ["{start} the standing part,", end]

  name = each("W", "木", "🐇").repeat(30)
  expect rows_of("{start} {name}, {end}") == [start, "{name}, to", "make an underhand loop."]
}
