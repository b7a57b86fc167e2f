// Draws out the ends, tick after tick, until there's no more to gain. Lengths are in diameters.
import ./album { Album }
import ./chain { Chain }
import ./grip { Grip }
import ./motion { Motion }

// The pull is over when the end gains less than this much in this many ticks. That's long enough to
// outlast a pause, and for what's left of a bow to straighten.
const least_gain = 0.1
pub const ticks_per_check = 600

// Even ropes that lie well apart are drawn this far, so that there's a pull to see.
const least_draw = 10.0

pub type Outcome =
  | snug      // the slack is out, and the rope presses on itself or on a post
  | looped    // the knot is snug, and the loop that was to be kept stands out from it
  | straight  // nothing held
  | apart     // nothing joins two ropes
  | jammed    // pulling any farther would take the rope into something

// A pull, as far as it has got.
pub type Tug {
  pub readonly rope: Chain,
  pub readonly album: Album,
  pub readonly outcome: Outcome = :snug,
  gained: F64 = 0.0,
}
  claim @album.snapshots.size > 0 and @album.leads(@album.snapshots[0], @rope)

// The rope that it started with.
pub spec fn Tug.loose(self) -> Chain { @album.snapshots[0] }

pub fn Tug.of(loose: Chain) -> Tug {
  claim identical(result.loose(), loose)

  Tug { rope: loose, album: Album.starting_with(loose) }
}

// Carries on with this grip, until the rope comes to rest or two ropes come apart.
pub fn Tug.drawn_by(self, holding: Grip) -> Tug {
  claim identical(result.loose(), @loose())
  claim result.outcome is :snug | :jammed or (result.outcome is :apart and holding is :all_ends(_))

  var motion = Motion.at_rest(@rope, holding), album = @album, gained = 0.0
  start = holding.progress(@rope)

  // Either one end is held or the hands balance. So they can't gain forever unless two ropes come
  // apart, and this loop ends.
  loop {
    invariant album.leads(@loose(), motion.rope)

    before = copy motion.rope
    var blocked_ticks = 0
    for _ in 0..ticks_per_check {
      if not motion.tick() { blocked_ticks += 1 }
      gained = holding.progress(motion.rope) - start
      album.offer(motion.rope, @gained + gained)
      if gained > least_draw and holding.has_drawn_apart(motion.rope) { break }
    }

    is_drawn_apart = holding.has_drawn_apart(motion.rope)
    if not (is_drawn_apart or holding.gained_less_than(least_gain, before, motion.rope)) {
      continue
    }

    outcome: Outcome = if is_drawn_apart or holding.has_lifted_apart(motion.rope) {
      :apart
    } else if blocked_ticks > ticks_per_check / 2 {
      :jammed
    } else {
      :snug
    }

    return Tug { rope: motion.rope, album, gained: @gained + gained, outcome }
  }
}
