// Works out everything about a knot that its lesson shows.
import ./captions
import ./diagram { Diagram }
import ./keeping { Stretch }
import ./layout { Layout }
import ./sketch { Level, Refusal, Sketch }
import ./steps { Step }
import ./tighten { Outcome, Pull }
import ./weave

pub type Lesson {
  pub readonly title: Text,
  pub readonly steps: List<Step>,
  // One for each step, and a last one for the pull.
  pub readonly captions: List<Text>,
  pub readonly loose: Layout,
  pub readonly pull: Pull,
}
  // The rope that's pulled is the one that was threaded.
  claim identical(@pull.snapshots[0], @loose.rope)

// Rope that's only ever laid on top of what's there, or only ever beneath it, has no knot in it.
fn is_woven(levels: [Level]) -> Bool { levels.has(:over) and levels.has(:under) }

table pull_caption(outcome: Outcome, woven: Bool) -> Str {
  :snug     | true  => "Hold the standing part, and pull the end until the knot is snug."
  :snug     | false => "Hold the standing part, and pull the end until the rope is taut."
  :looped   | _     => "Keep the loop open, and pull until the knot is snug."
  :straight | _     => "Hold the standing part, and pull the end. Nothing holds, so the rope comes straight."
  :apart    | _     => "Hold the first rope, and pull the second. Nothing joins the two ropes."
  :jammed   | _     => "Hold the standing part, and pull the end until the rope jams."
}

// A learner is told how the pull really turns out, and never that it turns out another way.
claim every outcome: Outcome, woven: Bool {
  pull_caption(outcome, woven).contains("snug")
      == (outcome is :looped or (outcome is :snug and woven))
    and pull_caption(outcome, woven).contains("loop open") == (outcome is :looped)
    and pull_caption(outcome, woven).contains("taut") == (outcome is :snug and not woven)
    and pull_caption(outcome, woven).contains("straight") == (outcome is :straight)
    and pull_caption(outcome, woven).contains("jams") == (outcome is :jammed)
}

proof fn names_no_other_knot(outcome: Outcome, woven: Bool) {
  claim if pull_caption(outcome, woven).contains("knot") { woven or outcome is :looped }
}

// A loop can be kept only in a knot that would hold without it.
fn pull_with_loop(loose: Layout, stretch: Stretch, woven: Bool) -> Pull {
  claim if succeeds {
    woven
      and identical(result.snapshots[0], loose.rope)
      and result.outcome is :looped
      and result.open_loop is some(open)
      and keeping.loop_left(loose.rope, stretch.beads_of(loose), result.tight()) == open
  }

  plain = tighten.pull(loose.rope)
  if not (woven and plain.outcome is :snug) {
    fail Refusal {
      message: "nothing holds the loop, since this rope doesn't pull into a snug knot",
    }
  }

  tighten.pull_keeping(loose.rope, stretch.beads_of(loose))
}

pub fn Lesson.of(drawn: Sketch) -> Lesson {
  // The steps and the loose rope both have the sketch's own crossings, overs and unders, and no
  // post is left out.
  claim if succeeds and Diagram.of(drawn) returns page {
    steps.can_be_followed(result.steps, page.end())
      and steps.tell_every_crossing(result.steps, page.crossings, drawn.levels)
      and layout.follows(result.loose.rope, weave.visits(page.crossings, drawn.levels))
      and result.loose.rope.posts.size == drawn.posts.size
  }

  claim if succeeds {
    result.captions.size == result.steps.size + 1
      and (every i, step in result.steps { captions.says_levels(result.captions[i], step.action) })
      and result.captions[result.steps.size]
        == pull_caption(result.pull.outcome, is_woven(drawn.levels))
  }

  // Rope that never goes both over and under has no knot in it, so no learner is told of one.
  claim if succeeds and result.captions[result.steps.size].contains("knot") {
    drawn.levels.has(:over) and drawn.levels.has(:under)
  }

  // A lesson says to keep the loop open just when the sketch asks for that, and then its last rope
  // has passed the check on the loop.
  claim if succeeds { (result.pull.outcome is :looped) == (drawn.keep is not none) }

  claim if succeeds and drawn.keep is some(point) and Diagram.of(drawn) returns page {
    stretch =
      keeping.stretch_at(weave.visits(page.crossings, drawn.levels), page.nearest_place(point))
    result.pull.open_loop is some(open)
      and keeping.loop_left(result.loose.rope, stretch.beads_of(result.loose), result.pull.tight())
        == open
  }

  if drawn.second is not none {
    fail Refusal { message: "only one rope can be taught so far" }
  }

  page = Diagram.of(drawn)
  route = weave.visits(page.crossings, drawn.levels)
  loose = layout.lay_out(page, route)
  plan = steps.divide(page, drawn.levels)
  woven = is_woven(drawn.levels)
  pull = match drawn.keep {
    none => tighten.pull(loose.rope)
    some(point) =>
      pull_with_loop(loose, keeping.stretch_at(route, page.nearest_place(point)), woven)
  }

  proof names_no_other_knot(pull.outcome, woven)

  var lines = captions.write(plan, page.posts.size)
  lines.push(pull_caption(pull.outcome, woven))
  Lesson { title: drawn.title, steps: plan, captions: lines, loose, pull }
}
