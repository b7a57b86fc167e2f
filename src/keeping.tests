import vectors { vec2 }
import ./chain { Bead }
import ./diagram { Diagram }
import ./loading { laid_out }
import ./samples
import ./sketch
import ./tighten

// Returns where the stretch nearest to a point starts and ends, as the crossings are numbered.
fn ends_of(text: Str, x: F64, y: F64) -> (Int, Int) {
  drawn = sketch.parse(text)
  page = Diagram.of(drawn)
  route = weave.visits(page.crossings, drawn.levels)
  kept = stretch_at(route, page.nearest_place(vec2(x, y)))
  [start, end] =
    route.filter(visit => kept.start <= visit.place < kept.end) else panic("expected two visits")
  (start.crossing + 1, end.crossing + 1)
}

test "the stretch runs from the crossing before the nearest spot to the crossing after it" {
  expect ends_of(samples.bowline, 735.0, 200.0) == (1, 2)
  expect ends_of(samples.bowline, 600.0, 400.0) == (1, 2)
  expect ends_of(samples.bowline, 1e9, 0.0) == (1, 2)
  expect ends_of(samples.bowline, 280.0, 20.0) == (2, 3)
  expect ends_of(samples.plain_turn, 50.0, -35.0) == (1, 1)
}

test "a spot on either end, or on a rope that never crosses itself, is refused" {
  expect ends_of(samples.bowline, each(0.0, 470.0), 160.0) fails Refusal { .. }
  expect ends_of("rope 0,0 9,0", 4.0, 0.0) fails Refusal { .. }
}

// Returns a sketch's loose rope, and the beads of the stretch that's nearest to a point.
fn loose_with_run(text: Str, x: F64, y: F64) -> (Chain, Run) {
  drawn = sketch.parse(text)
  page = Diagram.of(drawn)
  kept = stretch_at(weave.visits(page.crossings, drawn.levels), page.nearest_place(vec2(x, y)))
  loose = laid_out(drawn)
  (loose.rope, loose.beads_covering(kept))
}

test "a loop doesn't pass if it's closed, the wrong length, off its post or not the only slack" {
  set_time_limit(120s)
  (loose, kept) = loose_with_run(samples.bowline, 735.0, 200.0)
  pulled = tighten.pull_keeping(loose, kept)
  expect loop_left(loose, kept, pulled.tight()) is not none

  expect loop_left(loose, kept, tighten.pull(loose).tight()) is none
  expect loop_left(loose, Run { ..kept, start: kept.start + 25 }, pulled.tight()) is none
  expect loop_left(loose, Run { ..kept, start: kept.start - 40 }, pulled.tight()) is none
  expect loop_left(loose, kept, pulled.snapshots[pulled.snapshots.size / 4]) is none

  moved = pulled.tight().beads.map(bead => Bead { ..bead, y: bead.y + 50 * chain.diameter })
  expect loop_left(loose, kept, Chain(moved, loose.posts)) is none
}

test "a noose that has come undone isn't the same knot, though its determinant is" {
  (noose, kept) = loose_with_run(samples.noose, 990.0, 220.0)
  (turn, left) = loose_with_run(samples.plain_turn, 50.0, -35.0)
  expect knots.is_kept(noose.beads, turn.beads)
  expect has_same_knot(noose, kept, noose, kept) and not has_same_knot(noose, kept, turn, left)
}
