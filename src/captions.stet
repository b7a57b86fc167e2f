// Puts each step into words.
import ./naming { Part }
import ./sketch { Level }
import ./steps { Action, Opening, Pass, Step, Strand }
import ./turns { Turn }

table verb(level: Level) -> Str {
  :over  => "Pass"
  :under => "Tuck"
}

fn direction(is_clockwise: Bool) -> Str {
  if is_clockwise { "clockwise" } else { "counterclockwise" }
}

fn loop_count(laid: [Step]) -> Int { laid.count(step => step.closed_loop() is not none) }

fn name(laid: [Step], strand: Strand, part: Part?) -> Text {
  if part is some(named) { return named.name }

  match strand {
    :loop(at) => if loop_count(laid) == 1 { "the loop" } else { "the loop from step {at + 1}" }
    :laid_in(at) if laid[at].action is :lay_out(_) => "the standing part"
    :laid_in(at) => "the rope from step {at + 1}"
    :itself => "itself"
    :first_rope(_) => "the first rope"
    :bight => "the bight"
  }
}

table laying_out(opening: Opening) -> Str {
  :only_rope   => "Lay out the standing part of the rope."
  :first_rope  => "Lay out the first rope."
  :bight       => "Fold the first rope into a bight."
  :second_rope => "Now lay out the standing part of the second rope."
}

fn going_round(laid: [Step], turn: Turn, post_count: Int) -> Text {
  post = if post_count == 1 { "the post" } else { "post {turn.post + 1}" }
  this_rope = laid[laid.find_where(step => step.takes_up_second_rope()) else 0..]
  is_repeat = this_rope.any(step => {
    step.action is :go_round(before)
      and before.post == turn.post
      and before.is_clockwise == turn.is_clockwise
  })

  again = if is_repeat { " again" } else { "" }
  "Take the end {direction(turn.is_clockwise)} round {post}{again}."
}

fn making_loop(laid: [Step], pass: Pass, is_clockwise: Bool, part: Part?) -> Text {
  strand = name(laid, pass.strand, part)

  // If other steps have already taken the end round, all that's left is to close the loop.
  if laid.any(step => step.start > pass.crossing.earlier) {
    return "{verb(pass.level)} the end {pass.level} {strand}, to close an {pass.level}hand loop."
  }

  action = verb(pass.level).lower_ascii()
  "Curl the end {direction(is_clockwise)} and {action} it {pass.level} {strand}, "
    + "to make an {pass.level}hand loop."
}

fn crossing(laid: [Step], pass: Pass, part: Part?) -> Text {
  start = "{verb(pass.level)} the end {pass.level}"
  strand = name(laid, pass.strand, part)
  if pass.strand is :loop(_) | :bight {
    way = if pass.is_inward { "into" } else { "out of" }
    return "{start} the edge of {strand}, and {way} it."
  }

  "{start} {strand}."
}

table crossing_loop(first: Level, second: Level, strand: Str) -> Text {
  :under | :over  | _ => "Tuck the end up through {strand}: under one side, then over the other."
  :over  | :under | _ => "Tuck the end down through {strand}: over one side, then under the other."
  :over  | :over  | _ => "Pass the end over both sides of {strand}."
  :under | :under | _ => "Tuck the end under both sides of {strand}."
}

spec fn says_level(text: [u8], level: Level) -> Bool {
  match level {
    :over => text.starts_with("Pass the end over ")
      or text.starts_with("Curl the end clockwise and pass it over ")
      or text.starts_with("Curl the end counterclockwise and pass it over ")
    :under => text.starts_with("Tuck the end under ")
      or text.starts_with("Curl the end clockwise and tuck it under ")
      or text.starts_with("Curl the end counterclockwise and tuck it under ")
  }
}

// Whether a caption says over where the end goes over, and under where it goes under.
pub spec fn says_levels(text: [u8], action: Action) -> Bool {
  match action {
    :lay_out(_) | :go_round(_) => true
    :make_loop(pass, _) | :cross(pass) => says_level(text, pass.level)
    :cross_loop(first, second) => match (first.level, second.level) {
      (:under, :over) => text.ends_with(": under one side, then over the other.")
      (:over, :under) => text.ends_with(": over one side, then under the other.")
      (:over, :over) => text.starts_with("Pass the end over both sides of ")
      (:under, :under) => text.starts_with("Tuck the end under both sides of ")
    }
  }
}

// A caption is given only the steps that came before it, and any named part that its step crosses.
fn caption(laid: [Step], action: Action, post_count: Int, part: Part?) -> Text {
  claim says_levels(result, action)
  claim if part is some(named) and action is not :lay_out(_) | :go_round(_) {
    result.contains(named.name)
  }

  match action {
    :lay_out(opening) => laying_out(opening)
    :go_round(turn) => going_round(laid, turn, post_count)
    :make_loop(pass, closed) => making_loop(laid, pass, closed.is_clockwise, part)
    :cross(pass) => crossing(laid, pass, part)
    :cross_loop(first, second) =>
      crossing_loop(first.level, second.level, name(laid, first.strand, part))
  }
}

// Returns a caption for each step.
pub fn write(plan: [Step], post_count: Int, parts: [Part] = []) -> List<Text> {
  claim result.size == plan.size
  claim every i, step in plan { says_levels(result[i], step.action) }
  claim every i, step in plan {
    match naming.crossed_by(step, parts) {
      some(part) => result[i].contains(part.name)
      none => result[i] == caption(plan[..i], step.action, post_count, none)
    }
  }

  List.filled_by(plan.size, i => {
    caption(plan[..i], plan[i].action, post_count, naming.crossed_by(plan[i], parts))
  })
}

pub fn numbered(lines: [Text]) -> Text {
  var text = ""
  for index, line in lines { text.add("{index + 1}. {line}\n") }
  text
}
