import ./loading { lesson_of }
import ./samples

fn is_inside(point: Point, camera: Camera) -> Bool {
  seen = view.project(point, camera.tilt).xy()
  seen.max(camera.bounds.low).min(camera.bounds.high) == seen
}

test "the flip book starts where the threading stops, and ends on the snug knot from the side" {
  taught = lesson_of(each(samples.overhand, samples.clove_hitch))
  book = frames(taught)
  expect book[0].rope.beads == taught.loose.rope.beads
  expect book[0].camera == threading.camera(taught.loose)

  last = book[book.size - 1]
  tight = beads.to_points(last.rope.beads)
  expect last.rope.beads == taught.pull.tight().beads and last.camera.tilt == full_tilt
  expect taught.pull.pressed.all(bead => is_inside(tight[bead], last.camera))
  expect last.camera.bounds.longer_side() < 0.7 * book[0].camera.bounds.longer_side()
}

test "a rope that comes straight is shown whole, from above" {
  book = frames(lesson_of("rope 0,0 5,3 10,0"))
  last = book[book.size - 1]
  expect last.camera.tilt == 0.0
  expect beads.to_points(last.rope.beads).all(point => is_inside(point, last.camera))
}

test "a kept loop is shown whole with its knot, from above and all through the tilt" {
  set_time_limit(120s)
  taught = lesson_of(each(samples.kept_bowline, "{samples.noose}\nkeep 990,220"))
  tight = beads.to_points(taught.pull.tight().beads)
  pressed = taught.pull.pressed
  knot_and_loop = tight[pressed[0]..=pressed[pressed.size - 1]]
  for frame in frames(taught).last_items(tilt_frames + 1) {
    expect knot_and_loop.all(point => is_inside(point, frame.camera))
  }
}

test "a snug bend is shown whole and close up, with a length of all four ends leading out of it" {
  taught = lesson_of(each(samples.reef, samples.sheet_bend))
  tight = beads.to_points(taught.pull.tight().beads)
  book = frames(taught)
  for rope in polyline.ropes(tight.size, taught.pull.tight().second) {
    pressed = taught.pull.pressed.filter(bead => rope.has(bead))
    (first, last) = (pressed[0] - 8, pressed[pressed.size - 1] + 8)
    expect rope.has(first) and rope.has(last)
    for frame in book.last_items(tilt_frames + 1) {
      expect tight[first..=last].all(point => is_inside(point, frame.camera))
      expect frame.camera.bounds.longer_side() < 0.7 * book[0].camera.bounds.longer_side()
    }
  }
}

test "two ropes that come apart are both shown whole, from above, even if one has a knot in it" {
  book = frames(lesson_of("{samples.overhand}second 0,400 500,400"))
  last = book[book.size - 1]
  expect last.camera.tilt == 0.0
  expect beads.to_points(last.rope.beads).all(point => is_inside(point, last.camera))
}
