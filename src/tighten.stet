// Pulls a loose chain snug, and tries again another way if that changes its knot.
part joining

import ./album { are_one_rope }
import ./beads
import ./chain { Chain }
import ./forces
import ./grip { End, Grip }
import ./hands { Hands }
import ./heading
import ./hoop { Hoop }
import ./keeping
import ./knots
import ./polyline { Point }
import ./sketch { Level, Refusal }
import ./stretch { Run }
import ./tangles { Pair }
import ./tug { Outcome, Tug }

pub type Pull {
  // From the loose rope to the tight one, about evenly spaced by how far the end has moved.
  pub readonly snapshots: List<Chain>,
  // The beads that end up pressed against another strand or a post.
  pub readonly pressed: List<Int>,
  pub readonly outcome: Outcome,
  // The beads that end up in the loop, if one was kept.
  pub readonly open_loop: Run? = none,
}
  claim @snapshots.size >= 2 and are_one_rope(@snapshots)

pub fn Pull.of(drawn: Tug, outcome: Outcome) -> Pull {
  claim identical(result.snapshots[0], drawn.loose()) and identical(result.tight(), drawn.rope)
  claim result.outcome == outcome

  tight = drawn.rope
  pressed = forces.pressed_beads(beads.to_points(tight.beads), beads.posts_of(tight), tight.second)
  Pull { snapshots: drawn.album.snapshots + [tight], pressed, outcome }
}

pub fn Pull.tight(self) -> Chain { @snapshots[@snapshots.size - 1] }

// Draws out one end of a single rope, until it comes to rest.
fn draw_out(loose: Chain, holding: Grip) -> Pull {
  proved require holding is :one_end(_)
  claim identical(result.snapshots[0], loose) and result.outcome is :snug | :straight | :jammed

  drawn = Tug.of(loose).drawn_by(holding)
  pulled = Pull.of(drawn, drawn.outcome)
  if pulled.outcome is :snug and pulled.pressed.is_empty() {
    return Pull { ..pulled, outcome: :straight }
  }

  pulled
}

// Returns the first pull that leaves the rope with the knot that it had.
fn pull_any_way(loose: Chain, ways: [Point]) -> Pull? {
  claim if result is some(pulled) {
    identical(pulled.snapshots[0], loose) and pulled.outcome is :snug | :straight | :jammed
  }

  for toward in ways {
    pulled = draw_out(loose, Grip.on_one_end(loose, toward))
    if knots.is_kept(loose.beads, pulled.tight().beads) { return pulled }
  }

  none
}

const slips_off =
  "the knot slips off an end as it's pulled, so draw its ends leading out on opposite sides"

const ties_itself =
  "the rope tangles as it's pulled, so draw its ends leading well away from its loops"

pub fn pull(loose: Chain) -> Pull {
  require loose.beads.size > chain.strand_gap
  claim if succeeds {
    identical(result.snapshots[0], loose) and result.outcome is :snug | :straight | :jammed
  }

  // Nobody is told that a knot slipped off a rope that may have had none.
  claim if fails Refusal { message } and message.contains("knot slips") {
    not knots.may_be_knotless(loose.beads)
  }

  // An end that's pulled back past the standing end can drag the knot along the rope and off it.
  points = beads.to_points(loose.beads)
  posts = beads.posts_of(loose)
  usual = [heading.as_drawn(points, posts), heading.away_from_standing_end(points, posts)]
  if pull_any_way(loose, usual) is some(pulled) { return pulled }
  if not knots.may_be_knotless(loose.beads) { fail Refusal { message: slips_off } }

  pull_any_way(loose, heading.evasive(points, posts)) else fail Refusal { message: ties_itself }
}

fn pull_on_hoop(loose: Chain, kept: Run, held: End, is_sideways: Bool) -> Pull {
  claim identical(result.snapshots[0], loose)

  points = grip.points_from(held, loose)
  posts = beads.posts_of(loose)
  toward = if is_sideways {
    heading.sideways(points, posts)
  } else {
    heading.as_drawn(points, posts)
  }

  run = if held is :standing { kept } else { kept.reversed_in(points.size) }
  draw_out(loose, Grip.on_one_end(loose, toward, held, Hoop.along(points, run)))
}

const not_kept = "that stretch can't be kept as an open loop that stands out from a snug knot"

// Pulls the knot snug while a run of its beads is held open as a loop.
pub fn pull_keeping(loose: Chain, kept: Run) -> Pull {
  require loose.beads.size > chain.strand_gap
  claim if succeeds {
    identical(result.snapshots[0], loose)
      and result.outcome is :looped
      and result.open_loop is some(open)
      and keeping.loop_left(loose, kept, result.tight()) == open
  }

  if not keeping.is_long_enough(kept) { fail Refusal { message: not_kept } }

  // Holding the moving end keeps the tail short, but the knot may slip off it. And if the two ends
  // lie side by side, nothing draws the knot up to the loop until they're pulled apart.
  ways = [(End.moving, false), (End.standing, false), (End.standing, true), (End.moving, true)]
  for (held, is_sideways) in ways {
    pulled = pull_on_hoop(loose, kept, held, is_sideways)
    if pulled.outcome is :snug and keeping.loop_left(loose, kept, pulled.tight()) is some(open) {
      return Pull { ..pulled, outcome: :looped, open_loop: open }
    }
  }

  fail Refusal { message: not_kept }
}
