// Spells out what Lesson.of claims of every lesson. None of this runs, and it's kept apart from the
// code that it judges.
import ./beads
import ./captions
import ./chain
import ./crossings { places_per_link }
import ./diagram { Diagram }
import ./ending
import ./keeping
import ./kept_loop
import ./layout
import ./lesson { Lesson }
import ./naming
import ./sketch { Level, Sketch }
import ./steps
import ./tangles
import ./weave

pub spec fn threading_is_as_sketched(taught: Lesson, drawn: Sketch) -> Bool {
  has_sketched_crossings(taught, drawn) and has_caption_for_each_step(taught)
}

// The steps and the loose rope both have the sketch's own crossings, overs and unders, and no post
// is left out.
spec fn has_sketched_crossings(taught: Lesson, drawn: Sketch) -> Bool {
  if Diagram.of(drawn) returns page {
    steps.can_be_followed(taught.steps, page.end())
      and steps.change_ropes_only_at(taught.steps, page.second_start())
      and steps.tell_every_crossing(taught.steps, page.crossings, drawn.levels)
      and weave.visits(page.crossings, drawn.levels) returns route
      and layout.follows(taught.loose.rope, route)
      and taught.loose.rope.posts.size == drawn.posts.size
      and chain.has_long_ropes(taught.loose.rope.beads.size, taught.loose.rope.second)
  }
}

// Each says its step's overs and unders, and there's one more for the pull.
spec fn has_caption_for_each_step(taught: Lesson) -> Bool {
  taught.captions.size == taught.steps.size + 1
    and every i, step in taught.steps { captions.says_levels(taught.captions[i], step.action) }
}

pub spec fn names_are_as_sketched(taught: Lesson, drawn: Sketch) -> Bool {
  has_part_for_each_name(taught, drawn) and uses_earliest_names(taught, drawn)
}

// Each name stands for the rope between its own two spots.
spec fn has_part_for_each_name(taught: Lesson, drawn: Sketch) -> Bool {
  if Diagram.of(drawn) returns page {
    taught.parts.size == drawn.names.size and every i, name in drawn.names {
      (from, to) = (page.nearest_place(name.from), page.nearest_place(name.to))
      naming.is_as_named(taught.parts[i], name.text, from, to, page.second_start())
    }
  }
}

// A caption has the earliest name that would do, and if none would, it's the caption that the step
// has without names.
spec fn uses_earliest_names(taught: Lesson, drawn: Sketch) -> Bool {
  if captions.write(taught.steps, drawn.posts.size) returns usual {
    every i, step in taught.steps {
      chosen = naming.crossed_by(step, taught.parts)
      naming.is_earliest(chosen, step, taught.parts) and match chosen {
        some(part) => taught.captions[i].contains(part.name)
        none => taught.captions[i] == usual[i]
      }
    }
  }
}

pub spec fn pull_is_as_sketched(taught: Lesson, drawn: Sketch) -> Bool {
  pulls_every_rope(taught, drawn) and keeps_loop_just_if_asked(taught, drawn)
}

// The chain has as many ropes as the sketch, and the outcome is one for that many.
spec fn pulls_every_rope(taught: Lesson, drawn: Sketch) -> Bool {
  (taught.loose.rope.second is none) == (drawn.second is none)
    and if drawn.second is none {
      taught.pull.outcome is not :apart
    } else {
      taught.pull.outcome is :snug | :jammed | :apart
    }
}

// If a loop is kept, the pulled rope has passed the check on the stretch that was asked for.
spec fn keeps_loop_just_if_asked(taught: Lesson, drawn: Sketch) -> Bool {
  (taught.pull.outcome is :looped) == (drawn.keep is not none)
    and if drawn.keep is some(point) and Diagram.of(drawn) returns page {
      weave.visits(page.crossings, drawn.levels) returns route
        and keeping.stretch_at(route, page.nearest_place(point)) returns kept
        and taught.pull.open_loop is some(open)
        and kept_loop.loop_left(
          taught.loose.rope,
          taught.loose.beads_covering(kept),
          taught.pull.tight(),
        ) == open
    }
}

pub spec fn last_caption_is_true(taught: Lesson, drawn: Sketch) -> Bool {
  says_outcome(taught, drawn)
    and names_no_false_knot(taught, drawn)
    and names_no_false_join(taught, drawn)
}

spec fn says_outcome(taught: Lesson, drawn: Sketch) -> Bool {
  is_knot = ending.shape_of(drawn, taught.pull.tight()) is :knot
  taught.captions[taught.steps.size]
    == ending.pull_caption(taught.pull.outcome, is_knot, drawn.second is not none)
}

// No learner is told of a knot in rope that never goes both over and under, or in a single rope
// that ends up not crossing itself.
spec fn names_no_false_knot(taught: Lesson, drawn: Sketch) -> Bool {
  if taught.captions[taught.steps.size].contains("knot") {
    drawn.levels.has(:over)
      and drawn.levels.has(:under)
      and if drawn.second is none {
        crossings.find(beads.to_points(taught.pull.tight().beads)).size > 0
      }
  }
}

// No learner is told that two ropes are snug or taut unless the second goes both over and under the
// first, and the pulled ropes have passed the check that they're joined as they were threaded.
spec fn names_no_false_join(taught: Lesson, drawn: Sketch) -> Bool {
  if drawn.second is not none and Diagram.of(drawn) returns page {
    said = taught.captions[taught.steps.size]
    if said.contains("snug") or said.contains("taut") {
      passes_first_rope(page, drawn.levels, :over)
        and passes_first_rope(page, drawn.levels, :under)
        and tangles.is_kept(taught.loose.rope, taught.pull.tight())
    }
  }
}

// Whether the sketch has the second rope go this way past the first anywhere.
pub spec fn passes_first_rope(page: Diagram, levels: [Level], level: Level) -> Bool {
  page.second is some(start) and any i in 0..min(levels.size, page.crossings.size) {
    levels[i] == level
      and page.crossings[i].earlier < start * places_per_link <= page.crossings[i].later
  }
}
