// The rule for turns among several posts. Rope that goes round one of them sweeps the others too,
// so what counts is how far it would wrap each once its slack was taken in.
import math { tau }
import ./crossings { Crossing, places_per_link }
import ./diagram { Diagram }
import ./polyline { Point }
import ./sketch { Level, Post }
import ./stretch { Run }
import ./taut_string { Wrap }
import ./turns { Turn }

// A slighter wrap isn't told.
const least_wrap = 20.0.to_radians()

// The rope goes round again once it's this far past a whole circle.
const least_lap = 0.2 * tau

// Returns the angles at which each of a wrap's turns starts and stops.
fn laps(wrap: Wrap) -> List<(F64, F64)> {
  if wrap.angle < least_wrap { return [] }
  var found = List<(F64, F64)>(), from = 0.0
  while wrap.angle >= from + tau + least_lap {
    found.push((from, from + tau))
    from += tau
  }

  found + [(from, wrap.angle)]
}

// Returns the turns that are left once the slack is taken out of a run of the curve. Each is
// told at the middle of its wrap.
pub fn taut_turns(curve: [Point], posts: [Post], run: Run) -> List<Turn> {
  claim turns.lie_on(result, curve)

  path = run.slice(curve)
  var found = List<Turn>()
  for wrap in taut_string.wraps(path, posts) {
    for (from, to) in laps(wrap) {
      // Where the path wanders, it may be level with one wrap before the last, but they keep their
      // order.
      middle = (run.start + wrap.reached_at((from + to) / 2.0, path)) * places_per_link
      found.push(Turn {
        post: wrap.post,
        place: max(middle, found.last()?.place else middle),
        is_clockwise: wrap.is_clockwise(),
        until: (run.start + wrap.reached_at(to, path)) * places_per_link,
      })
    }
  }

  found
}

// Returns the crossings where the end catches on rope, by going over it and straight back under, or
// the other way about.
fn hooks(page: Diagram, levels: [Level]) -> List<Crossing> {
  var found = List<Crossing>()
  for i in 1..levels.size {
    (there, back) = (page.crossings[i - 1], page.crossings[i])
    is_back = there.heads_right != back.heads_right
      and page.rope_at(there.later) == page.rope_at(back.later)
    if is_back and levels[i - 1] != levels[i] { found.push(back) }
  }

  found
}

// Returns the points of one rope that its hooks hold, in order. A knot with no post in it holds
// none, since it would just slide along with the slack.
fn held_points(page: Diagram, levels: [Level], rope: Run) -> List<Int> {
  var held = List<Int>()
  for hook in hooks(page, levels) {
    (earlier, later) = (hook.earlier / places_per_link, hook.later / places_per_link)
    if not rope.has(later) { continue }
    if earlier < rope.start {
      held.push(later)
    } else if not taut_turns(page.curve, page.posts, Run.through(earlier, later)).is_empty() {
      held.extend([earlier, later])
    }
  }

  held.sorted()
}

fn ways(made: [Turn]) -> List<(Int, Bool)> { made.map(turn => (turn.post, turn.is_clockwise)) }

// Turns that are made before a hook stay made, even if later ones would undo them, as in a cow
// hitch.
pub fn find(page: Diagram, levels: [Level], rope: Run) -> List<Turn> {
  claim turns.lie_on(result, page.curve)

  (curve, posts) = (page.curve[..], page.posts[..])
  var found = List<Turn>(), from = rope.start, rest = taut_turns(curve, posts, rope)
  for held in held_points(page, levels, rope) {
    made = taut_turns(curve, posts, Run.through(from, held))
    if ways(made) == ways(rest.first_items(made.size)) { continue }
    found.append(made)
    (from, rest) = (held, taut_turns(curve, posts, Run { ..rope, start: held }))
  }

  found + rest
}
