import ./samples
import ./sketch { Refusal }

// Returns each span in which something is shown, as fractions of the whole animation.
fn shown_spans(svg: Str) -> List<(F64, F64)> {
  svg.split_text("keyTimes='0;").list()[1..].map(rest => {
    (start, some(end)) = rest.cut('\'').0.cut(';') else panic("expected two times")
    (start.to_float() else panic("not a time"), end.to_float() else panic("not a time"))
  })
}

test "one caption is on show at every moment, in order" {
  taught = Lesson.of(sketch.parse(samples.figure_eight))
  svg = render(taught)
  expect shown_spans(svg).all(((start, end)) => 0.0 <= start < end <= 1.0)

  var now = 0.0
  for (start, end) in shown_spans(svg).last_items(taught.captions.size) {
    expect start == now
    now = end
  }

  expect now == 1.0
}

test "a scribble is either refused or taught from start to finish" {
  set_time_limit(120s)
  drawn = samples.scribble(each(0..40), 5)

  // Only thick rope is pulled here, to save time. test/largest.sh pulls the thinnest.
  laid = samples.laid_out(drawn) catch Refusal(_) { return }
  if laid.rope.beads.size > 400 { return }

  taught = Lesson.of(drawn)
  expect taught.pull.outcome != :jammed
  expect shown_spans(render(taught)).all(((start, end)) => 0.0 <= start < end <= 1.0)
}
