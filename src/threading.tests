import ./loading { lesson_of }
import ./samples

test "beads are laid in order, and what a caption names is on show before the caption is" {
  taught = lesson_of(each(samples.figure_eight, samples.bowline, samples.clove_hitch))
  times = schedule(taught)
  expect times.beads.size == taught.loose.rope.beads.size and times.beads.is_sorted()

  for i, step in taught.steps {
    for pass in step.passes() {
      named = taught.loose.beads_in(rope_named(taught.steps, pass.strand) else continue)
      expect named.start < named.end and times.beads[named.end - 1] < times.steps[i].start

      crossed_at =
        times.beads[taught.loose.places.partition_point(place => place < pass.crossing.later)]
      expect times.steps[i].start < crossed_at < times.steps[i].end
    }
  }
}

test "at each crossing, the strand that was sketched on top is painted later" {
  taught = lesson_of(each(samples.overhand, samples.bowline))
  times = schedule(taught)
  svg = draw(taught, times, Reel { length: times.end }).into_text()
  dots = beads.to_points(taught.loose.rope.beads).map(point => Dot.of(point, 0.0))

  for pass in taught.steps.flat_map(step => step.passes()) {
    [earlier, later] = [pass.crossing.earlier, pass.crossing.later].map(place => {
      bead = taught.loose.places.partition_point(other => other < place)
      svg.find_bytes(picture.rope(dots, Run.through(bead, bead)).text())
        else panic("a bead isn't drawn")
    }) else panic("expected two")

    expect (later > earlier) == (pass.level is :over)
  }
}
