// The rule for turns round a sketch's only post, which goes by the angle that the rope sweeps.
import math { tau }
import ./crossings { places_per_link }
import ./diagram { Diagram }
import ./polyline { Point }
import ./sketch { Post }
import ./steps { follow_through }
import ./stretch { Run }
import ./turns { Turn }

// Seen from the post, a straight rope sweeps less than half a circle. Well beyond that, it's going
// round the post. Each further turn in the same direction takes a whole circle.
const first_turn = 0.7 * tau

// Returns a turn at each point where the rope has swept far enough.
pub fn swept_turns(curve: [Point], post: Post, rope: Run) -> List<Turn> {
  var found = List<Turn>()

  // How far the rope has swept each way since it last turned back, or finished a turn.
  var clockwise = 0.0, counterclockwise = 0.0
  var clockwise_needed = first_turn, counterclockwise_needed = first_turn
  for i in rope.start + 1..rope.end {
    angle = polyline.sweep(post.center, curve[i - 1].xy(), curve[i].xy())
    clockwise = max(clockwise + angle, 0.0)
    counterclockwise = max(counterclockwise - angle, 0.0)

    is_clockwise = clockwise >= clockwise_needed
    if is_clockwise or counterclockwise >= counterclockwise_needed {
      place = i * places_per_link
      found.push(Turn { post: 0, place, until: place, is_clockwise })
      (clockwise, counterclockwise) = (0.0, 0.0)
      clockwise_needed = if is_clockwise { tau } else { first_turn }
      counterclockwise_needed = if is_clockwise { first_turn } else { tau }
    }
  }

  found
}

// Such a turn has no exact spot, so it makes way for crossings. Otherwise a step could stop with
// the end halfway across a strand.
fn clear_of_crossings(page: Diagram, turn: Turn) -> Turn {
  claim 0 <= result.place <= page.end()

  made = page.crossings.partition_point(crossing => crossing.later <= turn.place)
  rope = page.rope_at(turn.place)
  previous = max(page.crossings.get(made - 1)?.later else rope.start, rope.start)
  next = min(page.crossings.get(made)?.later else rope.end, rope.end)
  room = min(2 * follow_through, (next - previous) / 2)
  place = turn.place.clamp(previous + room, next - room)
  Turn { ..turn, place, until: place }
}

pub fn find(page: Diagram, post: Post, rope: Run) -> List<Turn> {
  swept_turns(page.curve, post, rope).map(turn => clear_of_crossings(page, turn))
}
