import vectors { vec2 }
import ./chain { Bead }
import ./diagram { Diagram }
import ./keeping
import ./loading { laid_out }
import ./pulling
import ./samples
import ./weave

// Returns a sketch's loose rope, and the beads of the stretch that's nearest to a point.
fn loose_with_run(text: Str, x: F64, y: F64) -> (Chain, Run) {
  drawn = sketch.parse(text)
  page = Diagram.of(drawn)
  kept =
    keeping.stretch_at(weave.visits(page.crossings, drawn.levels), page.nearest_place(vec2(x, y)))
  loose = laid_out(drawn)
  (loose.rope, loose.beads_covering(kept))
}

test "a loop doesn't pass if it's closed, the wrong length, off its post or not the only slack" {
  set_time_limit(120s)
  (loose, kept) = loose_with_run(samples.bowline, 735.0, 200.0)
  pulled = keeping.pull_keeping(loose, kept)
  expect loop_left(loose, kept, pulled.tight()) is not none

  expect loop_left(loose, kept, pulling.pull_one_rope(loose).tight()) is none
  expect loop_left(loose, Run { ..kept, start: kept.start + 25 }, pulled.tight()) is none
  expect loop_left(loose, Run { ..kept, start: kept.start - 40 }, pulled.tight()) is none
  expect loop_left(loose, kept, pulled.snapshots[pulled.snapshots.size / 4]) is none

  moved = pulled.tight().beads.map(bead => Bead { ..bead, y: bead.y + 50 * chain.diameter })
  expect loop_left(loose, kept, Chain(moved, loose.posts)) is none
}

test "a noose that has come undone isn't the same knot, though its determinant is" {
  (noose, kept) = loose_with_run(samples.noose, 990.0, 220.0)
  (turn, left) = loose_with_run(samples.plain_turn, 50.0, -35.0)
  expect knots.is_kept(noose.beads, turn.beads)
  expect has_same_knot(noose, kept, noose, kept) and not has_same_knot(noose, kept, turn, left)
}
