// Decides what the pulled rope amounts to, and what the last caption says of it.
import ./chain { Chain }
import ./knots
import ./sketch { Sketch }
import ./tug { Outcome }
import ./weave

pub type Shape =
  | plain_rope  // one rope that no longer crosses itself
  | twist       // rope that's only wound, hooked or twisted
  | knot

// Two ropes with fewer crossings than this are merely hooked or twisted together.
const crossings_in_a_bend = 6

pub fn shape_of(drawn: Sketch, tight: Chain) -> Shape {
  // Two ropes go by the sketch alone, since it's the pull that says whether they're joined.
  if drawn.second is not none {
    return if drawn.levels.size >= crossings_in_a_bend { :knot } else { :twist }
  }

  // That one rope held doesn't make it a knot. A post can hold it though all its crossings have
  // come out, or though it was only ever laid on top of itself.
  if not knots.crosses_itself(tight.beads) { return :plain_rope }
  if weave.is_woven(drawn.levels) { :knot } else { :twist }
}

pub table pull_caption(outcome: Outcome, is_knot: Bool, has_second: Bool) -> Str {
  :snug     | true  | false => "Hold the standing part, and pull the end until the knot is snug."
  :snug     | false | false => "Hold the standing part, and pull the end until the rope is taut."
  :looped   | _     | _     => "Keep the loop open, and pull until the knot is snug."
  :straight | _     | _     => "Hold the standing part, and pull the end. Nothing holds, so the rope comes straight."
  :jammed   | _     | false => "Hold the standing part, and pull the end until the rope jams."
  :apart    | _     | _     => "Hold the first rope, and pull the second. Nothing joins the two ropes."
  :jammed   | _     | true  => "Hold the first rope, and pull the second until the ropes jam."
  :snug     | false | true  => "Hold the first rope, and pull the second until the ropes are taut."
  :snug     | true  | true  => "Hold the first rope, and pull the second until the knot is snug."
}

// A learner is told how the pull really turns out, and never that it turns out another way.
claim every outcome: Outcome, is_knot: Bool, has_second: Bool {
  said = pull_caption(outcome, is_knot, has_second)
  said.contains("snug") == (outcome is :looped or (outcome is :snug and is_knot))
    and said.contains("loop open") == (outcome is :looped)
    and said.contains("taut") == (outcome is :snug and not is_knot)
    and said.contains("straight") == (outcome is :straight)
    and said.contains("jam") == (outcome is :jammed)
    and said.contains("Nothing joins") == (outcome is :apart)
}

pub proof fn names_no_other_knot(outcome: Outcome, is_knot: Bool, has_second: Bool) {
  spec said = pull_caption(outcome, is_knot, has_second)
  claim if said.contains("knot") { (is_knot and outcome is :snug) or outcome is :looped }
  claim if said.contains("snug") or said.contains("taut") { outcome is :snug | :looped }
}
