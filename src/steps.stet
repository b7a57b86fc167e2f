// Divides the tying into steps, and works out which rope each one passes over or under.
import ./crossings { Crossing, places_per_link }
import ./diagram { Diagram }
import ./sketch { Level }
import ./turns { Turn }

// How far the end travels past the last thing that a step does, if there's room.
const follow_through = 35 * places_per_link

// Rope that runs from a crossing back to the same crossing, without crossing itself on the way.
pub data Loop { start: Int, end: Int, is_clockwise: Bool }

// The rope that the end meets, named by the position of an earlier step.
pub type Strand =
  | loop(Int)     // the loop that the step closed
  | laid_in(Int)  // the rope that the step laid, which for the first step is the standing part
  | itself        // rope that was laid earlier in this same step

// The end going over or under rope.
pub data Pass { crossing: Crossing, level: Level, strand: Strand }

pub type Action =
  | lay_out
  | go_round(Turn)
  | make_loop(Pass, Loop)
  | cross(Pass)
  | cross_loop(Pass, Pass)  // in at one side of a loop, and out at another

// A step lays the rope between two places.
pub data Step { start: Int, end: Int, action: Action }

pub fn Step.closed_loop(self) -> Loop? {
  if @action is :make_loop(_, closed) { closed } else { none }
}

pub fn Step.passes(self) -> List<Pass> {
  match @action {
    :lay_out | :go_round(_) => []
    :make_loop(pass, _) | :cross(pass) => [pass]
    :cross_loop(first, second) => [first, second]
  }
}

// The inside of a clockwise loop is on its right.
pub fn Loop.is_entered_at(self, crossing: Crossing) -> Bool {
  crossing.heads_right == @is_clockwise
}

// Whether the strand is one that these steps have already laid, and the crossing really is on it.
spec fn is_laid(laid: [Step], pass: Pass) -> Bool {
  place = pass.crossing.earlier
  match pass.strand {
    :loop(at) => 0 <= at < laid.size
      and laid[at].action is :make_loop(_, closed)
      and closed.start < place < closed.end
    :laid_in(at) => 0 <= at < laid.size and laid[at].start <= place < laid[at].end
    :itself => every step in laid { not (step.start <= place < step.end) }
  }
}

spec fn names_only_laid_rope(laid: [Step], action: Action) -> Bool {
  match action {
    :lay_out | :go_round(_) => true
    :make_loop(pass, _) | :cross(pass) => is_laid(laid, pass)
    :cross_loop(first, second) => is_laid(laid, first) and is_laid(laid, second)
  }
}

fn pass_over(laid: [Step], crossing: Crossing, level: Level) -> Pass {
  claim is_laid(laid, result)

  place = crossing.earlier
  in_loop = laid.find_where(step => {
    step.action is :make_loop(_, closed) and closed.start < place < closed.end
  })

  in_step = laid.find_where(step => step.start <= place < step.end)
  strand: Strand = match (in_loop, in_step) {
    (some(at), _) => :loop(at)
    (none, some(at)) => :laid_in(at)
    (none, none) => :itself
  }

  Pass { crossing, level, strand }
}

// Something that the end does, which a caption has to mention.
type Event = meets(Crossing, Level) | turns(Turn)

fn Event.place(self) -> Int {
  match self {
    :meets(crossing, _) => crossing.later
    :turns(turn) => turn.place
  }
}

fn loop_closed_at(page: Diagram, crossing: Crossing) -> Loop {
  var area = 0.0
  for i in crossing.earlier / places_per_link + 1..crossing.later / places_per_link {
    area += (page.curve[i].xy() - crossing.point).cross(page.curve[i + 1].xy() - crossing.point)
  }

  Loop { start: crossing.earlier, end: crossing.later, is_clockwise: area > 0.0 }
}

// Chooses what the next step does about an event. It may deal with the following event too.
fn choose_action(page: Diagram, laid: [Step], event: Event, following: Event?) -> Action {
  claim names_only_laid_rope(laid, result)

  match event {
    :turns(turn) => :go_round(turn)
    :meets(crossing, level) => {
      pass = pass_over(laid, crossing, level)

      // Every crossing closes a ring of rope, but it's only called a loop if it's all new rope.
      if laid.all(step => (step.closed_loop()?.end else 0) <= crossing.earlier) {
        return :make_loop(pass, loop_closed_at(page, crossing))
      }

      if pass.strand is :loop(at) and following is some(:meets(exit, exit_level)) {
        second = pass_over(laid, exit, exit_level)
        is_entering = laid[at].closed_loop() is some(closed) and closed.is_entered_at(crossing)
        if is_entering and second.strand == pass.strand { return :cross_loop(pass, second) }
      }

      :cross(pass)
    }
  }
}

// Where to pause after `place`, when the next thing happens at `next`.
fn pause_between(place: Int, next: Int) -> Int { place + min((next - place) / 2, follow_through) }

// The standing part runs just past the spot where the first crossing will be made, unless the rope
// goes round a post before that.
fn end_of_standing_part(page: Diagram, events: [Event]) -> Int {
  first = events.first() else return page.end()
  if page.crossings.first() is some(crossing) and crossing.earlier < first.place() {
    pause_between(crossing.earlier, first.place())
  } else {
    first.place() / 2
  }
}

// A turn has no exact spot, so it makes way for crossings. Otherwise a step could stop with the end
// halfway across a strand.
fn clear_of_crossings(page: Diagram, turn: Turn) -> Turn {
  made = page.crossings.partition_point(crossing => crossing.later <= turn.place)
  previous = page.crossings.get(made - 1)?.later else 0
  next = page.crossings.get(made)?.later else page.end()
  room = min(2 * follow_through, (next - previous) / 2)
  Turn { ..turn, place: turn.place.clamp(previous + room, next - room) }
}

fn list_events(page: Diagram, levels: [Level]) -> List<Event> {
  var events =
    turns.find(page.curve, page.posts).map(turn => Event.turns(clear_of_crossings(page, turn)))
  for i, crossing in page.crossings { events.push(:meets(crossing, levels[i])) }
  events.sort_by(event => event.place())
  events
}

pub fn divide(page: Diagram, levels: [Level]) -> List<Step> {
  require levels.size == page.crossings.size

  claim every i, step in result { names_only_laid_rope(result[..i], step.action) }

  // Each step starts where the one before it stopped, from one end of the rope to the other.
  claim result.size > 0 and result[0].start == 0 and result[result.size - 1].end == page.end()
  claim every i in 1..result.size { result[i].start == result[i - 1].end }

  events = list_events(page, levels)
  var steps: List<Step> = [
    Step { start: 0, end: end_of_standing_part(page, events), action: :lay_out },
  ]
  var done = 0
  while done < events.size {
    invariant done < events.size or steps[steps.size - 1].end == page.end()

    action = choose_action(page, steps, events[done], events.get(done + 1))
    done += if action is :cross_loop(_, _) { 2 } else { 1 }
    end = if done < events.size {
      pause_between(events[done - 1].place(), events[done].place())
    } else {
      page.end()
    }

    steps.push(Step { start: steps[steps.size - 1].end, end, action })
  }

  steps
}
