// Pulls a loose rope snug, and tries another way if that changes its knot.
//
// keeping.stet does the same while a loop is held open, and joining.stet for two ropes. Each try is
// a Tug, which runs a Motion tick by tick and keeps an Album of snapshots for flip_book.stet to
// draw.
import ./album { are_one_rope }
import ./beads
import ./chain { Chain }
import ./forces
import ./grip { Grip }
import ./heading
import ./knots
import ./polyline { Point }
import ./sketch { Refusal }
import ./stretch { Run }
import ./tug { Outcome, Tug }

pub type Pull {
  // From the loose rope to the tight one, about evenly spaced by how far the end has moved.
  pub readonly snapshots: List<Chain>,
  // The beads that end up pressed against another strand or a post.
  pub readonly pressed: List<Int>,
  pub readonly outcome: Outcome,
  // The beads that end up in the loop, if one was kept.
  pub readonly open_loop: Run? = none,
}
  claim @snapshots.size >= 2 and are_one_rope(@snapshots)

pub fn Pull.of(drawn: Tug, outcome: Outcome) -> Pull {
  claim identical(result.snapshots[0], drawn.loose()) and identical(result.tight(), drawn.rope)
  claim result.outcome == outcome

  tight = drawn.rope
  pressed = forces.pressed_beads(beads.to_points(tight.beads), beads.posts_of(tight), tight.second)
  Pull { snapshots: drawn.album.snapshots + [tight], pressed, outcome }
}

pub fn Pull.tight(self) -> Chain { @snapshots[@snapshots.size - 1] }

pub fn Pull.with_open_loop(take self, open: Run) -> Pull {
  Pull { ..self, outcome: :looped, open_loop: open }
}

// Draws out one end of a single rope, until it comes to rest.
pub fn draw_out(loose: Chain, holding: Grip) -> Pull {
  proved require holding is :one_end(_)
  claim identical(result.snapshots[0], loose) and result.outcome is :snug | :straight | :jammed

  drawn = Tug.of(loose).drawn_by(holding)
  pulled = Pull.of(drawn, drawn.outcome)
  if pulled.outcome is :snug and pulled.pressed.is_empty() {
    return Pull { ..pulled, outcome: :straight }
  }

  pulled
}

// Returns the first pull that leaves the rope with the knot that it had.
fn pull_any_way(loose: Chain, ways: [Point]) -> Pull? {
  claim if result is some(pulled) {
    identical(pulled.snapshots[0], loose) and pulled.outcome is :snug | :straight | :jammed
  }

  for toward in ways {
    pulled = draw_out(loose, Grip.on_one_end(loose, toward))
    if knots.is_kept(loose.beads, pulled.tight().beads) { return pulled }
  }

  none
}

const slips_off =
  "the knot slips off an end as it's pulled, so draw its ends leading out on opposite sides"

const ties_itself =
  "the rope tangles as it's pulled, so draw its ends leading well away from its loops"

pub fn pull_one_rope(loose: Chain) -> Pull {
  require loose.beads.size > chain.strand_gap
  claim if succeeds {
    identical(result.snapshots[0], loose) and result.outcome is :snug | :straight | :jammed
  }

  // Nobody is told that a knot slipped off a rope that may have had none.
  claim if fails Refusal { message } and message.contains("knot slips") {
    not knots.may_be_knotless(loose.beads)
  }

  // An end that's pulled back past the standing end can drag the knot along the rope and off it.
  points = beads.to_points(loose.beads)
  posts = beads.posts_of(loose)
  usual = [heading.as_drawn(points, posts), heading.away_from_standing_end(points, posts)]
  if pull_any_way(loose, usual) is some(pulled) { return pulled }
  if not knots.may_be_knotless(loose.beads) { fail Refusal { message: slips_off } }

  pull_any_way(loose, heading.evasive(points, posts)) else fail Refusal { message: ties_itself }
}
