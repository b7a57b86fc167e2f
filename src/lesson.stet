// Works out everything about a knot that its lesson shows.
import ./beads
import ./captions
import ./chain { Chain }
import ./crossings { places_per_link }
import ./diagram { Diagram }
import ./joining
import ./keeping
import ./kept_loop
import ./knots
import ./layout { Layout }
import ./naming { Part }
import ./pulling { Pull }
import ./sketch { Level, Refusal, Sketch }
import ./steps { Step }
import ./stretch { Stretch }
import ./tangles
import ./tug { Outcome }
import ./weave

pub type Lesson {
  pub readonly title: Text,
  pub readonly steps: List<Step>,
  pub readonly parts: List<Part>,
  // One for each step, and a last one for the pull.
  pub readonly captions: List<Text>,
  pub readonly loose: Layout,
  pub readonly pull: Pull,
}
  // The rope that's pulled is the one that was threaded.
  claim identical(@pull.snapshots[0], @loose.rope)

// Two ropes with fewer crossings than this are merely hooked or twisted together.
const crossings_in_a_bend = 6

// A post can hold a rope that has no knot left in it.
fn could_be_knot(drawn: Sketch, tight: Chain) -> Bool {
  if drawn.second is none {
    weave.is_woven(drawn.levels) and knots.crosses_itself(tight.beads)
  } else {
    drawn.levels.size >= crossings_in_a_bend
  }
}

fn title_of(drawn: Sketch, tight: Chain) -> Text {
  is_plain_rope = drawn.second is none and not knots.crosses_itself(tight.beads)
  drawn.title else if is_plain_rope { "A rope" } else { sketch.usual_title }
}

table pull_caption(outcome: Outcome, is_knot: Bool, has_second: Bool) -> Str {
  :snug     | true  | false => "Hold the standing part, and pull the end until the knot is snug."
  :snug     | false | false => "Hold the standing part, and pull the end until the rope is taut."
  :looped   | _     | _     => "Keep the loop open, and pull until the knot is snug."
  :straight | _     | _     => "Hold the standing part, and pull the end. Nothing holds, so the rope comes straight."
  :jammed   | _     | false => "Hold the standing part, and pull the end until the rope jams."
  :apart    | _     | _     => "Hold the first rope, and pull the second. Nothing joins the two ropes."
  :jammed   | _     | true  => "Hold the first rope, and pull the second until the ropes jam."
  :snug     | false | true  => "Hold the first rope, and pull the second until the ropes are taut."
  :snug     | true  | true  => "Hold the first rope, and pull the second until the knot is snug."
}

// A learner is told how the pull really turns out, and never that it turns out another way.
claim every outcome: Outcome, is_knot: Bool, has_second: Bool {
  said = pull_caption(outcome, is_knot, has_second)
  said.contains("snug") == (outcome is :looped or (outcome is :snug and is_knot))
    and said.contains("loop open") == (outcome is :looped)
    and said.contains("taut") == (outcome is :snug and not is_knot)
    and said.contains("straight") == (outcome is :straight)
    and said.contains("jam") == (outcome is :jammed)
    and said.contains("Nothing joins") == (outcome is :apart)
}

proof fn names_no_other_knot(outcome: Outcome, is_knot: Bool, has_second: Bool) {
  spec said = pull_caption(outcome, is_knot, has_second)
  claim if said.contains("knot") { (is_knot and outcome is :snug) or outcome is :looped }
  claim if said.contains("snug") or said.contains("taut") { outcome is :snug | :looped }
}

// Whether the sketch has the second rope go this way past the first anywhere.
spec fn passes_first_rope(page: Diagram, levels: [Level], level: Level) -> Bool {
  page.second is some(start) and any i in 0..min(levels.size, page.crossings.size) {
    levels[i] == level
      and page.crossings[i].earlier < start * places_per_link <= page.crossings[i].later
  }
}

// Returns what the second rope does each time that it meets the first.
fn levels_between_ropes(page: Diagram, levels: [Level]) -> List<Level> {
  require levels.size == page.crossings.size
  claim every level in result { passes_first_rope(page, levels, level) }

  start = page.second_start() else return []
  var shared = List<Level>()
  for i, crossing in page.crossings {
    if crossing.earlier < start <= crossing.later { shared.push(levels[i]) }
  }

  shared
}

// A loop can be kept only in a knot that would hold without it.
fn pull_with_loop(drawn: Sketch, loose: Layout, kept: Stretch) -> Pull {
  require drawn.second is none
  claim if succeeds {
    could_be_knot(drawn, result.tight())
      and identical(result.snapshots[0], loose.rope)
      and result.outcome is :looped
      and result.open_loop is some(open)
      and kept_loop.loop_left(loose.rope, loose.beads_covering(kept), result.tight()) == open
  }

  plain = pulling.pull_one_rope(loose.rope)
  if not (plain.outcome is :snug and could_be_knot(drawn, plain.tight())) {
    fail Refusal {
      message: "nothing holds the loop, since this rope doesn't pull into a snug knot",
    }
  }

  keeping.pull_keeping(loose.rope, loose.beads_covering(kept))
}

pub fn Lesson.of(drawn: Sketch) -> Lesson {
  // The steps and the loose rope both have the sketch's own crossings, overs and unders, and no
  // post is left out.
  claim if succeeds and Diagram.of(drawn) returns page {
    steps.can_be_followed(result.steps, page.end())
      and steps.change_ropes_only_at(result.steps, page.second_start())
      and steps.tell_every_crossing(result.steps, page.crossings, drawn.levels)
      and layout.follows(result.loose.rope, weave.visits(page.crossings, drawn.levels))
      and result.loose.rope.posts.size == drawn.posts.size
      and chain.has_long_ropes(result.loose.rope.beads.size, result.loose.rope.second)
  }

  claim if succeeds {
    result.captions.size == result.steps.size + 1
      and (every i, step in result.steps { captions.says_levels(result.captions[i], step.action) })
      and result.captions[result.steps.size] == pull_caption(
        result.pull.outcome,
        could_be_knot(drawn, result.pull.tight()),
        drawn.second is not none,
      )
  }

  // Rope that never goes both over and under has no knot in it, so no learner is told of one.
  claim if succeeds and result.captions[result.steps.size].contains("knot") {
    drawn.levels.has(:over) and drawn.levels.has(:under)
  }

  // Nor is a learner told of a knot in a single rope that ends up not crossing itself.
  claim if succeeds
      and drawn.second is none
      and result.captions[result.steps.size].contains("knot") {
    crossings.find(beads.to_points(result.pull.tight().beads)).size > 0
  }

  // A lesson says to keep the loop open just when the sketch asks for that, and then its last rope
  // has passed the check on the loop.
  claim if succeeds { (result.pull.outcome is :looped) == (drawn.keep is not none) }

  claim if succeeds and drawn.keep is some(point) and Diagram.of(drawn) returns page {
    kept = keeping.stretch_at(weave.visits(page.crossings, drawn.levels), page.nearest_place(point))
    result.pull.open_loop is some(open)
      and kept_loop.loop_left(
        result.loose.rope,
        result.loose.beads_covering(kept),
        result.pull.tight(),
      ) == open
  }

  // The chain has as many ropes as the sketch, and the last caption is one for that many.
  claim if succeeds {
    (result.loose.rope.second is none) == (drawn.second is none)
      and if drawn.second is none {
        result.pull.outcome is not :apart
      } else {
        result.pull.outcome is :snug | :jammed | :apart
      }
  }

  // No learner is told that two ropes are snug or taut unless the second goes both over and under
  // the first, and the last frame has passed the check that they're joined as they were threaded.
  claim if succeeds and drawn.second is not none and Diagram.of(drawn) returns page {
    said = result.captions[result.steps.size]
    if said.contains("snug") or said.contains("taut") {
      passes_first_rope(page, drawn.levels, :over)
        and passes_first_rope(page, drawn.levels, :under)
        and tangles.is_kept(result.loose.rope, result.pull.tight())
    }
  }

  // Each name stands for the rope between its own two spots. A caption has the earliest one that
  // would do, and if none would, it's the caption that the step has without names.
  claim if succeeds and Diagram.of(drawn) returns page {
    result.parts.size == drawn.names.size and every i, name in drawn.names {
      (from, to) = (page.nearest_place(name.from), page.nearest_place(name.to))
      naming.is_as_named(result.parts[i], name.text, from, to, page.second_start())
    }
  }

  claim if succeeds and captions.write(result.steps, drawn.posts.size) returns usual {
    every i, step in result.steps {
      chosen = naming.crossed_by(step, result.parts)
      naming.is_earliest(chosen, step, result.parts) and match chosen {
        some(part) => result.captions[i].contains(part.name)
        none => result.captions[i] == usual[i]
      }
    }
  }

  has_second = drawn.second is not none
  if has_second and drawn.keep is not none {
    fail Refusal { message: "a loop can be kept only in a sketch with one rope" }
  }

  page = Diagram.of(drawn)
  route = weave.visits(page.crossings, drawn.levels)
  loose = layout.lay_out(page, route)
  parts = naming.locate_all(page, drawn.names)
  plan = steps.divide(page, drawn.levels)
  pull = match drawn.keep {
    none if has_second =>
      joining.pull_two_ropes(loose.rope, levels_between_ropes(page, drawn.levels))
    none => pulling.pull_one_rope(loose.rope)
    some(point) =>
      pull_with_loop(drawn, loose, keeping.stretch_at(route, page.nearest_place(point)))
  }

  is_knot = could_be_knot(drawn, pull.tight())
  proof names_no_other_knot(pull.outcome, is_knot, has_second)

  var lines = captions.write(plan, page.posts.size, parts)
  lines.push(pull_caption(pull.outcome, is_knot, has_second))
  Lesson { title: title_of(drawn, pull.tight()), steps: plan, parts, captions: lines, loose, pull }
}

// Names change no step, no bead and no frame of the pull.
pub proof fn names_change_only_words(drawn: Sketch) {
  claim if Lesson.of(drawn) returns named
      and Lesson.of(Sketch { ..drawn, names: [] }) returns plain {
    identical(named.steps, plain.steps)
      and identical(named.loose, plain.loose)
      and identical(named.pull, plain.pull)
      and named.captions[named.steps.size] == plain.captions[plain.steps.size]
  }
}
