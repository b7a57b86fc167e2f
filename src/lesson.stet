// Works out everything about a knot that its lesson shows.
import ./captions
import ./diagram { Diagram }
import ./layout { Layout }
import ./sketch { Sketch }
import ./steps { Step }
import ./tighten { Outcome, Pull }
import ./weave

pub data Lesson {
  title: Text,
  steps: List<Step>,
  // One for each step, and a last one for the pull.
  captions: List<Text>,
  loose: Layout,
  pull: Pull,
}

table pull_caption(outcome: Outcome) -> Str {
  :snug     => "Hold the standing part, and pull the end until the knot is snug."
  :straight => "Hold the standing part, and pull the end. Nothing holds, so the rope comes straight."
  :jammed   => "Hold the standing part, and pull the end until the rope jams."
}

// A learner is told how the pull really turns out, and never that it turns out another way.
claim every outcome: Outcome {
  pull_caption(outcome).contains("snug") == (outcome is :snug)
    and pull_caption(outcome).contains("straight") == (outcome is :straight)
    and pull_caption(outcome).contains("jams") == (outcome is :jammed)
}

pub fn Lesson.of(drawn: Sketch) -> Lesson {
  page = Diagram.of(drawn)
  loose = layout.lay_out(page, weave.visits(page.crossings, drawn.levels))
  plan = steps.divide(page, drawn.levels)
  pull = tighten.pull(loose.rope)

  var lines = captions.write(plan, page.posts.size)
  lines.push(pull_caption(pull.outcome))
  Lesson { title: drawn.title, steps: plan, captions: lines, loose, pull }
}
