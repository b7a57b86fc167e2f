// Finds where the rope goes round a post.
import math { tau }
import ./crossings { places_per_link }
import ./polyline { Point }
import ./sketch { Post }

// Seen from a post, a straight rope sweeps less than half a circle. Well beyond that, it's going
// round the post. Each further turn in the same direction takes a whole circle.
const first_turn = 0.7 * tau

pub data Turn { post: Int, place: Int, is_clockwise: Bool }

// Returns the turns in the order that they're made.
pub fn find(curve: [Point], posts: [Post], second: Int? = none) -> List<Turn> {
  polyline.ropes(curve.size, second).flat_map(((from, to)) => find_between(curve, posts, from, to))
}

fn find_between(curve: [Point], posts: [Post], start: Int, end: Int) -> List<Turn> {
  var found = List<Turn>()
  for number, post in posts {
    // How far the rope has swept each way since it last turned back, or finished a turn.
    var clockwise = 0.0, counterclockwise = 0.0
    var clockwise_needed = first_turn, counterclockwise_needed = first_turn
    for i in start + 1..end {
      (from, to) = (curve[i - 1].xy() - post.center, curve[i].xy() - post.center)
      angle = from.cross(to).atan2(from.dot(to))
      clockwise = max(clockwise + angle, 0.0)
      counterclockwise = max(counterclockwise - angle, 0.0)

      is_clockwise = clockwise >= clockwise_needed
      if is_clockwise or counterclockwise >= counterclockwise_needed {
        found.push(Turn { post: number, place: i * places_per_link, is_clockwise })
        (clockwise, counterclockwise) = (0.0, 0.0)
        clockwise_needed = if is_clockwise { tau } else { first_turn }
        counterclockwise_needed = if is_clockwise { first_turn } else { tau }
      }
    }
  }

  found.sort_by(turn => turn.place)
  found
}
