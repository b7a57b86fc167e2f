// Finds the stretch of rope that a sketch asks to keep, and pulls the knot snug while that's held
// open as a loop.
import ./beads
import ./chain { Chain }
import ./grip { End, Grip }
import ./heading
import ./hoop { Hoop }
import ./kept_loop
import ./pulling { Pull }
import ./sketch { Refusal }
import ./stretch { Run, Stretch }
import ./weave { Visit }

// Returns the rope from the crossing before a place to the crossing after it, including both.
pub fn stretch_at(route: [Visit], spot: Int) -> Stretch {
  claim succeeds
    == (route.any(visit => visit.place <= spot) and route.any(visit => visit.place > spot))
  claim if succeeds {
    result.start <= spot < result.last()
      and route.any(visit => visit.place == result.start)
      and route.any(visit => visit.place == result.last())
      and every visit in route { not (result.start < visit.place < result.last()) }
  }

  places = route.map(visit => visit.place)
  (some(before), some(after)) = (
    places.filter(place => place <= spot).max(),
    places.filter(place => place > spot).min(),
  ) else fail Refusal { message: "the spot to keep doesn't lie between two crossings" }

  Stretch.through(before, after)
}

fn pull_on_hoop(loose: Chain, kept: Run, held: End, is_sideways: Bool) -> Pull {
  claim identical(result.snapshots[0], loose)

  points = grip.points_from(held, loose)
  posts = beads.posts_of(loose)
  toward = if is_sideways {
    heading.sideways(points, posts)
  } else {
    heading.as_drawn(points, posts)
  }

  run = if held is :standing { kept } else { kept.reversed_in(points.size) }
  pulling.draw_out(loose, Grip.on_one_end(loose, toward, held, Hoop.along(points, run)))
}

const not_kept = "that stretch can't be kept as an open loop that stands out from a snug knot"

// Pulls the knot snug while a run of its beads is held open as a loop.
pub fn pull_keeping(loose: Chain, kept: Run) -> Pull {
  require loose.beads.size > chain.strand_gap
  claim if succeeds {
    identical(result.snapshots[0], loose)
      and result.outcome is :looped
      and result.open_loop is some(open)
      and kept_loop.loop_left(loose, kept, result.tight()) == open
  }

  if not kept_loop.is_long_enough(kept) { fail Refusal { message: not_kept } }

  // Holding the moving end keeps the tail short, but the knot may slip off it. And if the two ends
  // lie side by side, nothing draws the knot up to the loop until they're pulled apart.
  ways = [(End.moving, false), (End.standing, false), (End.standing, true), (End.moving, true)]
  for (held, is_sideways) in ways {
    pulled = pull_on_hoop(loose, kept, held, is_sideways)
    if pulled.outcome is :snug and kept_loop.loop_left(loose, kept, pulled.tight()) is some(open) {
      return pulled.with_open_loop(open)
    }
  }

  fail Refusal { message: not_kept }
}
