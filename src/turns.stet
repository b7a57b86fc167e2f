// Finds where the rope goes round a post.
import math { tau }
import ./bends { Bend }
import ./crossings { Crossing, places_per_link }
import ./polyline { Point }
import ./sketch { Post }
import ./stretch { Run }

// Seen from a lone post, a straight rope sweeps less than half a circle. Well beyond that, it's
// going round the post. Each further turn in the same direction takes a whole circle.
const first_turn = 0.7 * tau

// Among several posts, rope that goes round one sweeps the others too, so what counts is how far it
// would bend on each. It goes round again once it's this far past a whole circle.
const least_bend = 20.0.to_radians()
const least_lap = 0.2 * tau

pub data Turn {
  post: Int,
  place: Int,
  is_clockwise: Bool,
  // Among several posts, `place` is the middle of the bend, and the end is past it here.
  until: Int? = none,
}

// Returns the turns in the order that they're made. At each of `hooks`, the end catches on rope.
pub fn find(
  curve: [Point],
  posts: [Post],
  second: Int? = none,
  hooks: [Crossing] = [],
) -> List<Turn> {
  polyline.ropes(curve.size, second).flat_map(rope => {
    if posts is [_, _, ..] {
      find_among(curve, posts, hooks, rope)
    } else {
      posts.flat_map(post => find_round(curve, post, rope))
    }
  })
}

fn find_round(curve: [Point], post: Post, rope: Run) -> List<Turn> {
  var found = List<Turn>()

  // How far the rope has swept each way since it last turned back, or finished a turn.
  var clockwise = 0.0, counterclockwise = 0.0
  var clockwise_needed = first_turn, counterclockwise_needed = first_turn
  for i in rope.start + 1..rope.end {
    angle = polyline.sweep(post.center, curve[i - 1].xy(), curve[i].xy())
    clockwise = max(clockwise + angle, 0.0)
    counterclockwise = max(counterclockwise - angle, 0.0)

    is_clockwise = clockwise >= clockwise_needed
    if is_clockwise or counterclockwise >= counterclockwise_needed {
      found.push(Turn { post: 0, place: i * places_per_link, is_clockwise })
      (clockwise, counterclockwise) = (0.0, 0.0)
      clockwise_needed = if is_clockwise { tau } else { first_turn }
      counterclockwise_needed = if is_clockwise { first_turn } else { tau }
    }
  }

  found
}

// Returns the angles at which each of a bend's turns starts and stops.
fn laps(bend: Bend) -> List<(F64, F64)> {
  if bend.angle < least_bend { return [] }
  var found = List<(F64, F64)>(), from = 0.0
  while bend.angle >= from + tau + least_lap {
    found.push((from, from + tau))
    from += tau
  }

  found + [(from, bend.angle)]
}

// Returns the turns that are left once the slack is taken out of a run of the curve.
fn taut_turns(curve: [Point], posts: [Post], run: Run) -> List<Turn> {
  path = run.slice(curve)
  var found = List<Turn>()
  for bend in bends.find(path, posts) {
    for (from, to) in laps(bend) {
      // Where the path wanders, it may be level with one bend before the last, but they keep their
      // order.
      middle = (run.start + bend.reached_at((from + to) / 2.0, path)) * places_per_link
      found.push(Turn {
        post: bend.post,
        place: max(middle, found.last()?.place else middle),
        is_clockwise: bend.is_clockwise(),
        until: (run.start + bend.reached_at(to, path)) * places_per_link,
      })
    }
  }

  found
}

// Returns the points of one rope that its hooks hold, in order. A knot with no post in it holds
// none, since it would just slide along with the slack.
fn held_points(curve: [Point], posts: [Post], hooks: [Crossing], rope: Run) -> List<Int> {
  var held = List<Int>()
  for hook in hooks {
    (earlier, later) = (hook.earlier / places_per_link, hook.later / places_per_link)
    if not rope.has(later) { continue }
    if earlier < rope.start {
      held.push(later)
    } else if not taut_turns(curve, posts, Run.through(earlier, later)).is_empty() {
      held.extend([earlier, later])
    }
  }

  held.sorted()
}

// Turns that are made before a hook stay made, even if later ones would undo them, as in a cow
// hitch.
fn find_among(curve: [Point], posts: [Post], hooks: [Crossing], rope: Run) -> List<Turn> {
  var found = List<Turn>(), from = rope.start, rest = taut_turns(curve, posts, rope)
  for held in held_points(curve, posts, hooks, rope) {
    made = taut_turns(curve, posts, Run.through(from, held))
    if ways(made) == ways(rest.first_items(made.size)) { continue }
    found.append(made)
    (from, rest) = (held, taut_turns(curve, posts, Run { ..rope, start: held }))
  }

  found + rest
}

fn ways(made: [Turn]) -> List<(Int, Bool)> { made.map(turn => (turn.post, turn.is_clockwise)) }
