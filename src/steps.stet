// Divides the tying into steps, and works out which rope each one passes over or under.
import ./bight
import ./crossings { Crossing, places_per_link }
import ./diagram { Diagram }
import ./polyline
import ./sketch { Level }
import ./stretch { Stretch }
import ./turns { Turn }

// How far the end travels past the last thing that a step does, if there's room.
pub const follow_through = 35 * places_per_link

// Rope that runs from a crossing back to the same crossing, without crossing itself on the way.
pub data Loop { start: Int, end: Int, is_clockwise: Bool }

// The rope that the end meets, named by the position of an earlier step.
pub type Strand =
  | loop(Int)  // the loop that the step closed
  | laid_in(Int)  // the rope that the step laid, which for a rope's first step is its standing part
  | itself  // rope that was laid earlier in this same step
  | first_rope(Int)  // all that was laid before the step, which took up the second rope
  | bight  // the first rope, which the first step folded

// The end going over or under rope. It goes inward if that takes it into a loop or a bight.
pub data Pass { crossing: Crossing, level: Level, strand: Strand, is_inward: Bool }

// What a rope's first step starts on.
pub type Opening = only_rope | first_rope | bight | second_rope

pub type Action =
  | lay_out(Opening)
  | go_round(Turn)
  | make_loop(Pass, Loop)
  | cross(Pass)
  | cross_loop(Pass, Pass)  // in at one side of a loop or a bight, and out at another

// A step lays the rope between two places.
pub data Step { start: Int, end: Int, action: Action }

pub fn Step.rope_laid(self) -> Stretch { Stretch { start: @start, end: @end } }

pub fn Step.closed_loop(self) -> Loop? {
  if @action is :make_loop(_, closed) { closed } else { none }
}

pub fn Step.passes(self) -> List<Pass> {
  match @action {
    :lay_out(_) | :go_round(_) => []
    :make_loop(pass, _) | :cross(pass) => [pass]
    :cross_loop(first, second) => [first, second]
  }
}

pub fn Step.takes_up_second_rope(self) -> Bool { @action is :lay_out(:second_rope) }

// The inside of a clockwise loop is on its right.
pub fn Loop.is_entered_at(self, crossing: Crossing) -> Bool {
  crossing.heads_right == @is_clockwise
}

// Whether each step runs forward from where the one before it stopped, and together they lay the
// rope from its standing end to the place `end`.
pub spec fn lay_rope_up_to(plan: [Step], end: Int) -> Bool {
  plan.size > 0
    and plan[0].start == 0
    and plan[plan.size - 1].end == end
    and (every i in 1..plan.size { plan[i].start == plan[i - 1].end })
    and every step in plan { 0 <= step.start <= step.end <= end }
}

// Whether the crossing really is on the strand that's named, and that strand is there to be named.
// It's all laid when the step begins, at `start`, or else the step lays it before it crosses it.
pub spec fn is_laid(laid: [Step], start: Int, pass: Pass) -> Bool {
  place = pass.crossing.earlier
  match pass.strand {
    :loop(at) => 0 <= at < laid.size
      and laid[at].action is :make_loop(_, closed)
      and closed.start < place < closed.end <= start
    :laid_in(at) => 0 <= at < laid.size
      and laid[at].start <= place < laid[at].end <= start
      and every later in at + 1..laid.size { not laid[later].takes_up_second_rope() }
    :itself => start <= place < pass.crossing.later
    :first_rope(at) =>
      0 <= at < laid.size and laid[at].takes_up_second_rope() and place < laid[at].start <= start
    :bight => laid.size > 0 and laid[0].action is :lay_out(:bight) and place < laid[0].end <= start
  }
}

// A step that makes a loop names that too, and one that crosses a loop has one name for both sides.
// Only a rope's own strands close a loop.
pub spec fn names_only_laid_rope(laid: [Step], start: Int, action: Action) -> Bool {
  match action {
    :lay_out(_) | :go_round(_) => true
    :cross(pass) => is_laid(laid, start, pass)
    :make_loop(pass, closed) => is_laid(laid, start, pass)
      and pass.strand is :laid_in(_) | :itself
      and closed.start == pass.crossing.earlier
      and closed.end == pass.crossing.later
    :cross_loop(first, second) => is_laid(laid, start, first)
      and is_laid(laid, start, second)
      and first.strand is :loop(_) | :bight
      and second.strand == first.strand
  }
}

// Whether the end does all of this between two places.
spec fn happens_between(action: Action, start: Int, end: Int) -> Bool {
  match action {
    :lay_out(_) => true
    :go_round(turn) => start <= turn.place <= end
    :make_loop(pass, _) | :cross(pass) => start <= pass.crossing.later <= end
    :cross_loop(first, second) => start <= first.crossing.later <= second.crossing.later <= end
  }
}

// Whether someone can follow these steps one by one, along a rope that ends at the place `end`.
pub spec fn can_be_followed(plan: [Step], end: Int) -> Bool {
  lay_rope_up_to(plan, end)
    and (every step in plan { happens_between(step.action, step.start, step.end) })
    and every i, step in plan { names_only_laid_rope(plan[..i], step.start, step.action) }
}

// Whether a step takes up the second rope only at the place where that starts.
pub spec fn change_ropes_only_at(plan: [Step], second_start: Int?) -> Bool {
  every step in plan {
    if step.takes_up_second_rope() { second_start == step.start }
  }
}

// A crossing, and what the end does there.
spec data Meeting { crossing: Crossing, level: Level }

spec fn sketched(found: [Crossing], levels: [Level]) -> [Meeting] {
  range_list(0, min(found.size, levels.size))
    .map(i => Meeting { crossing: found[i], level: levels[i] })
}

spec fn told_by(action: Action) -> [Meeting] {
  match action {
    :lay_out(_) | :go_round(_) => []
    :make_loop(pass, _) | :cross(pass) => [Meeting { crossing: pass.crossing, level: pass.level }]
    :cross_loop(first, second) => [
      Meeting { crossing: first.crossing, level: first.level },
      Meeting { crossing: second.crossing, level: second.level },
    ]
  }
}

// Whether the steps tell of these crossings and no others, once each, in order and at these levels.
pub spec fn tell_every_crossing(plan: [Step], found: [Crossing], levels: [Level]) -> Bool {
  found.size == levels.size
    and identical(plan.flat_map(step => told_by(step.action)), sketched(found, levels))
}

fn strand_at(laid: [Step], place: Int) -> Strand {
  in_loop = laid.find_where(step => {
    step.action is :make_loop(_, closed) and closed.start < place < closed.end
  })

  if in_loop is some(at) { return :loop(at) }
  if laid.find_where(step => step.takes_up_second_rope() and place < step.start) is some(at) {
    return if laid[0].action is :lay_out(:bight) and place < laid[0].end {
      :bight
    } else {
      :first_rope(at)
    }
  }

  at = laid.find_where(step => step.start <= place < step.end) else return :itself
  :laid_in(at)
}

fn pass_over(page: Diagram, laid: [Step], crossing: Crossing, level: Level) -> Pass {
  proved require laid.size > 0, can_be_followed(laid, laid[laid.size - 1].end)
  claim is_laid(laid, laid[laid.size - 1].end, result)

  strand = strand_at(laid, crossing.earlier)
  is_inward = match strand {
    :loop(at) => laid[at].closed_loop() is some(closed) and closed.is_entered_at(crossing)
    :bight => bight.is_entered_at(page, crossing)
    :laid_in(_) | :itself | :first_rope(_) => false
  }

  Pass { crossing, level, strand, is_inward }
}

// Something that the end does, which a caption has to mention.
type Event = meets(Crossing, Level) | turns(Turn) | second_rope_starts(Int)

fn Event.place(self) -> Int {
  match self {
    :meets(crossing, _) => crossing.later
    :turns(turn) => turn.place
    :second_rope_starts(place) => place
  }
}

spec fn meetings(events: [Event]) -> [Meeting] {
  events.flat_map(event => {
    if event is :meets(crossing, level) { [Meeting { crossing, level }] } else { [] }
  })
}

fn loop_closed_at(page: Diagram, crossing: Crossing) -> Loop {
  ring = page.curve[crossing.earlier / places_per_link + 1..=crossing.later / places_per_link]
  area = polyline.ring_area(crossing.point, ring)
  Loop { start: crossing.earlier, end: crossing.later, is_clockwise: area > 0.0 }
}

// Chooses what the next step does about an event. It may deal with the following event too.
fn choose_action(page: Diagram, laid: [Step], event: Event, following: Event?) -> Action {
  proved require laid.size > 0, can_be_followed(laid, laid[laid.size - 1].end)
  claim names_only_laid_rope(laid, laid[laid.size - 1].end, result)

  match event {
    :turns(turn) => :go_round(turn)
    :second_rope_starts(_) => :lay_out(:second_rope)
    :meets(crossing, level) => {
      pass = pass_over(page, laid, crossing, level)

      // A rope that crosses itself closes a ring, but that's only called a loop if it's all new
      // rope.
      is_own = pass.strand is :laid_in(_) | :itself
      if is_own and laid.all(step => (step.closed_loop()?.end else 0) <= crossing.earlier) {
        return :make_loop(pass, loop_closed_at(page, crossing))
      }

      // The end can leave a bight by its mouth, so its next crossing may take it in again.
      if pass.is_inward and following is some(:meets(exit, exit_level)) {
        second = pass_over(page, laid, exit, exit_level)
        if second.strand == pass.strand and not second.is_inward {
          return :cross_loop(pass, second)
        }
      }

      :cross(pass)
    }
  }
}

// Where to pause after `place`, when the next thing happens at `next`.
fn pause_between(place: Int, next: Int) -> Int { place + min((next - place) / 2, follow_through) }

// A standing part runs just past the spot where its rope will first cross itself, unless the end
// goes round a post or meets the other rope before that, at `next`.
fn end_of_standing_part(page: Diagram, start: Int, next: Int) -> Int {
  end = page.rope_at(start).end
  own = page.crossings.first_where(crossing => start <= crossing.earlier and crossing.later < end)
  if own is some(crossing) and crossing.earlier < next {
    pause_between(crossing.earlier, next)
  } else {
    start + (next - start) / 2
  }
}

// Returns where a step stops, given the place of the last thing that it does.
fn end_of_step(page: Diagram, action: Action, place: Int, following: Event?) -> Int {
  next = following else return page.end()
  if next is :second_rope_starts(start) { return start }
  match action {
    :lay_out(_) => end_of_standing_part(page, place, next.place())
    // The end finishes going round while its post glows, unless something else is about to happen.
    :go_round(turn) =>
      pause_between(max(place, min(turn.until, next.place() - 2 * follow_through)), next.place())
    else => pause_between(place, next.place())
  }
}

// Puts in something that's no crossing, ahead of whatever else is at its place.
fn insert_in_order(edit events: List<Event>, added: Event) {
  proved require added is not :meets(_, _)
  proved require every i in 1..events.size { events[i - 1].place() <= events[i].place() }
  claim identical(meetings(events), meetings(old events))
  claim every i in 1..events.size { events[i - 1].place() <= events[i].place() }
  claim every event in events {
    identical(event, added) or (old events).any(other => identical(other, event))
  }

  events.insert(events.partition_point(event => event.place() < added.place()), added)
}

fn list_events(page: Diagram, levels: [Level]) -> List<Event> {
  require levels.size == page.crossings.size
  claim identical(meetings(result), sketched(page.crossings, levels))
  claim every event in result { 0 <= event.place() <= page.end() }
  claim every event in result {
    if event is :second_rope_starts(place) { page.second_start() == place }
  }

  claim every i in 1..result.size { result[i - 1].place() <= result[i].place() }

  var events = List<Event>()
  for i, crossing in page.crossings { events.push(:meets(crossing, levels[i])) }

  // Turns go in from the last to the first, so those that were moved to the same place keep their
  // order.
  for turn in reverse turns.find(page, levels) { insert_in_order(edit events, :turns(turn)) }

  if page.second_start() is some(start) { insert_in_order(edit events, :second_rope_starts(start)) }

  events
}

fn first_opening(page: Diagram, levels: [Level]) -> Opening {
  if page.second is none { return :only_rope }
  if bight.is_first_rope(page, levels) { :bight } else { :first_rope }
}

pub fn divide(page: Diagram, levels: [Level]) -> List<Step> {
  require levels.size == page.crossings.size
  claim can_be_followed(result, page.end())
  claim change_ropes_only_at(result, page.second_start())
  claim tell_every_crossing(result, page.crossings, levels)

  events = list_events(page, levels)
  opening = Action.lay_out(first_opening(page, levels))
  var steps: List<Step> = [
    Step { start: 0, end: end_of_step(page, opening, 0, events.get(0)), action: opening },
  ]
  var done = 0
  while done < events.size {
    invariant steps.size > 0 and can_be_followed(steps, steps[steps.size - 1].end)
    invariant 0 <= done <= events.size and change_ropes_only_at(steps, page.second_start())
    invariant if events.get(done) is some(:second_rope_starts(place)) {
      steps[steps.size - 1].end == place
    }

    invariant identical(steps.flat_map(step => told_by(step.action)), meetings(events[..done]))
    invariant if done < events.size {
      steps[steps.size - 1].end <= events[done].place()
    } else {
      steps[steps.size - 1].end == page.end()
    }

    action = choose_action(page, steps, events[done], events.get(done + 1))
    done += if action is :cross_loop(_, _) { 2 } else { 1 }
    end = end_of_step(page, action, events[done - 1].place(), events.get(done))
    steps.push(Step { start: steps[steps.size - 1].end, end, action })
  }

  steps
}
