// Draws two ropes away from each other by all four ends, and finds whether they're joined.
import ./chain { Chain }
import ./forces
import ./hands { Hands }
import ./polyline
import ./pulling { Pull }
import ./sketch { Level, Refusal }
import ./tangles { Pair }
import ./tug { Tug }
import ./weave

// If rope slips over an end, the hands start again, turned by the next of these angles.
const rotations = [0.0, 50.0.to_radians(), (-50.0).to_radians()]

// Draws the ropes up tight, as they lie.
fn tightened(loose: Chain, rotation: F64) -> Tug {
  claim identical(result.loose(), loose)
  claim result.outcome is :snug | :jammed | :apart

  hands = Hands.tightening(Pair.of(loose), rotation)
  drawn = Tug.of(loose).drawn_by(:all_ends(hands))
  if drawn.outcome is :apart or not hands.are_fending { return drawn }

  // Rope may have come to rest on a hand, which is no part of the knot.
  drawn.drawn_by(:all_ends(Hands { ..hands, are_fending: false }))
}

fn are_touching(ropes: Chain) -> Bool {
  pair = Pair.of(ropes)
  polyline.close_pairs(pair.points, forces.cushion, chain.strand_gap, pair.second)
    .any(((i, j)) => i < pair.second <= j)
}

// Takes the second rope off the first, which it only lies on or beneath.
fn lift_off(loose: Chain, second_goes: Level) -> Pull? {
  claim if result is some(pulled) {
    identical(pulled.snapshots[0], loose) and pulled.outcome is :apart
  }

  // A post or a buried end can keep them from getting clear one way, though nothing joins them.
  var hindered: Pull? = none
  for rotation in rotations {
    parted = Tug.of(loose).drawn_by(:all_ends(Hands.parting(Pair.of(loose), rotation, second_goes)))
    if not tangles.has_own_knots(loose, parted.rope) { continue }
    if parted.outcome is :apart { return Pull.of(parted, :apart) }
    hindered = Pull.of(parted, :apart)
  }

  hindered
}

// Draws the ropes up tight, and then parts them if they can be parted.
fn draw_up(loose: Chain, rotation: F64) -> Pull? {
  claim if result is some(pulled) {
    identical(pulled.snapshots[0], loose)
      and pulled.outcome is :snug | :jammed | :apart
      and (pulled.outcome is :apart or tangles.is_kept(loose, pulled.tight()))
  }

  tight = tightened(loose, rotation)
  if not tangles.is_kept(loose, tight.rope) { return none }

  // The ropes may only have come to rest across each other, or on posts.
  if tight.outcome is not :apart and not tangles.is_interlocked(tight.rope) {
    for second_goes in Level.all {
      parted = tight.drawn_by(:all_ends(Hands.parting(Pair.of(tight.rope), 0.0, second_goes)))
      if parted.outcome is :snug and are_touching(parted.rope) { continue }
      return if tangles.has_own_knots(loose, parted.rope) { Pull.of(parted, :apart) } else { none }
    }
  }

  Pull.of(tight, tight.outcome)
}

const slipped =
  "rope slips over an end as the two are pulled, so draw all four ends leading well out"

// Draws the ropes up tight if they're joined, and apart if they aren't. `levels` says what the
// second rope does each time that it meets the first.
pub fn pull_two_ropes(loose: Chain, levels: [Level]) -> Pull {
  require loose.second is not none
  claim if succeeds {
    identical(result.snapshots[0], loose) and result.outcome is :snug | :jammed | :apart
  }

  claim if succeeds and result.outcome is not :apart {
    levels.has(:over) and levels.has(:under) and tangles.is_kept(loose, result.tight())
  }

  if not weave.is_woven(levels) {
    return lift_off(loose, levels.first() else :over) else fail Refusal { message: slipped }
  }

  for rotation in rotations {
    if draw_up(loose, rotation) is some(pulled) { return pulled }
  }

  fail Refusal { message: slipped }
}
