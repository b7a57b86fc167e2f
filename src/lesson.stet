// Works out everything about a knot that its lesson shows.
import ./captions
import ./diagram { Diagram }
import ./ending
import ./joining
import ./keeping
import ./kept_loop
import ./layout { Layout }
import ./naming { Part }
import ./promises
import ./pulling { Pull }
import ./sketch { Level, Refusal, Sketch }
import ./steps { Step }
import ./stretch { Stretch }
import ./weave

pub type Lesson {
  pub readonly title: Text,
  pub readonly steps: List<Step>,
  pub readonly parts: List<Part>,
  // One for each step, and a last one for the pull.
  pub readonly captions: List<Text>,
  pub readonly loose: Layout,
  pub readonly pull: Pull,
}
  // The rope that's pulled is the one that was threaded.
  claim identical(@pull.snapshots[0], @loose.rope)

pub fn Lesson.of(drawn: Sketch) -> Lesson {
  claim if succeeds { promises.threading_is_as_sketched(result, drawn) }
  claim if succeeds { promises.names_are_as_sketched(result, drawn) }
  claim if succeeds { promises.pull_is_as_sketched(result, drawn) }
  claim if succeeds { promises.last_caption_is_true(result, drawn) }

  has_second = drawn.second is not none
  if has_second and drawn.keep is not none {
    fail Refusal { message: "a loop can be kept only in a sketch with one rope" }
  }

  page = Diagram.of(drawn)
  route = weave.visits(page.crossings, drawn.levels)
  loose = layout.lay_out(page, route)
  parts = naming.locate_all(page, drawn.names)
  plan = steps.divide(page, drawn.levels)
  pull = match drawn.keep {
    none if has_second =>
      joining.pull_two_ropes(loose.rope, levels_between_ropes(page, drawn.levels))
    none => pulling.pull_one_rope(loose.rope)
    some(point) =>
      pull_with_loop(drawn, loose, keeping.stretch_at(route, page.nearest_place(point)))
  }

  shape = ending.shape_of(drawn, pull.tight())
  proof ending.names_no_other_knot(pull.outcome, shape is :knot, has_second)

  var lines = captions.write(plan, page.posts.size, parts)
  lines.push(ending.pull_caption(pull.outcome, shape is :knot, has_second))
  title = drawn.shown_title(is_plain_rope: shape is :plain_rope)
  Lesson { title, steps: plan, parts, captions: lines, loose, pull }
}

// Names change no step, no bead and no frame of the pull.
pub proof fn names_change_only_words(drawn: Sketch) {
  claim if Lesson.of(drawn) returns named
      and Lesson.of(Sketch { ..drawn, names: [] }) returns plain {
    identical(named.steps, plain.steps)
      and identical(named.loose, plain.loose)
      and identical(named.pull, plain.pull)
      and named.captions[named.steps.size] == plain.captions[plain.steps.size]
  }
}

// Returns what the second rope does each time that it meets the first.
fn levels_between_ropes(page: Diagram, levels: [Level]) -> List<Level> {
  require levels.size == page.crossings.size
  claim every level in result { promises.passes_first_rope(page, levels, level) }

  start = page.second_start() else return []
  var shared = List<Level>()
  for i, crossing in page.crossings {
    if crossing.earlier < start <= crossing.later { shared.push(levels[i]) }
  }

  shared
}

// A loop can be kept only in a knot that would hold without it.
fn pull_with_loop(drawn: Sketch, loose: Layout, kept: Stretch) -> Pull {
  require drawn.second is none
  claim if succeeds {
    ending.shape_of(drawn, result.tight()) is :knot
      and identical(result.snapshots[0], loose.rope)
      and result.outcome is :looped
      and result.open_loop is some(open)
      and kept_loop.loop_left(loose.rope, loose.beads_covering(kept), result.tight()) == open
  }

  plain = pulling.pull_one_rope(loose.rope)
  if not (plain.outcome is :snug and ending.shape_of(drawn, plain.tight()) is :knot) {
    fail Refusal {
      message: "nothing holds the loop, since this rope doesn't pull into a snug knot",
    }
  }

  keeping.pull_keeping(loose.rope, loose.beads_covering(kept))
}
