// Works out everything about a knot that its lesson shows.
import ./captions
import ./diagram { Diagram }
import ./layout { Layout }
import ./sketch { Sketch }
import ./steps { Step }
import ./tighten { Outcome, Pull }
import ./weave

pub type Lesson {
  pub readonly title: Text,
  pub readonly steps: List<Step>,
  // One for each step, and a last one for the pull.
  pub readonly captions: List<Text>,
  pub readonly loose: Layout,
  pub readonly pull: Pull,
}
  // The rope that's pulled is the one that was threaded.
  claim identical(@pull.snapshots[0], @loose.rope)

table pull_caption(outcome: Outcome) -> Str {
  :snug     => "Hold the standing part, and pull the end until the knot is snug."
  :straight => "Hold the standing part, and pull the end. Nothing holds, so the rope comes straight."
  :jammed   => "Hold the standing part, and pull the end until the rope jams."
}

// A learner is told how the pull really turns out, and never that it turns out another way.
claim every outcome: Outcome {
  pull_caption(outcome).contains("snug") == (outcome is :snug)
    and pull_caption(outcome).contains("straight") == (outcome is :straight)
    and pull_caption(outcome).contains("jams") == (outcome is :jammed)
}

pub fn Lesson.of(drawn: Sketch) -> Lesson {
  // The steps and the loose rope both have the sketch's own crossings, overs and unders, and no
  // post is left out.
  claim if succeeds and Diagram.of(drawn) returns page {
    steps.can_be_followed(result.steps, page.end())
      and steps.tell_every_crossing(result.steps, page.crossings, drawn.levels)
      and layout.follows(result.loose.rope, weave.visits(page.crossings, drawn.levels))
      and result.loose.rope.posts.size == drawn.posts.size
  }

  claim if succeeds {
    result.captions.size == result.steps.size + 1
      and (every i, step in result.steps { captions.says_levels(result.captions[i], step.action) })
      and result.captions[result.steps.size] == pull_caption(result.pull.outcome)
  }

  // Rope that never goes both over and under has no knot in it, so no learner is told of one.
  claim if succeeds and result.captions[result.steps.size].contains("knot") {
    drawn.levels.has(:over) and drawn.levels.has(:under)
  }

  page = Diagram.of(drawn)
  loose = layout.lay_out(page, weave.visits(page.crossings, drawn.levels))
  plan = steps.divide(page, drawn.levels)
  pull = tighten.pull(loose.rope)

  var lines = captions.write(plan, page.posts.size)
  lines.push(pull_caption(pull.outcome))
  Lesson { title: drawn.title, steps: plan, captions: lines, loose, pull }
}
