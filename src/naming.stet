// Finds the stretches of rope that a sketch names, and chooses the one that each step speaks of.
import ./diagram { Diagram }
import ./sketch { Name, Refusal }
import ./steps { Step }
import ./stretch { Stretch }

// A stretch of one rope, and what the sketch calls it.
pub data Part { name: Text, stretch: Stretch }

// Whether the part has this name and runs between these two places and includes both, on one rope.
pub spec fn is_as_named(part: Part, text: [u8], from: Int, to: Int, second_start: Int?) -> Bool {
  part.name.bytes == text
    and part.stretch.start == min(from, to)
    and part.stretch.last() == max(from, to)
    and not (second_start is some(start) and part.stretch.start < start < part.stretch.end)
}

// Whether the step crosses the part and nothing else, and the part is all laid by then.
pub spec fn would_do(part: Part, step: Step) -> Bool {
  step.passes().size > 0
    and (every pass in step.passes() {
      part.stretch.start <= pass.crossing.earlier < part.stretch.end
    })
    and part.stretch.end <= step.start
}

// Whether this is the earliest of the parts that would do, or none would.
pub spec fn is_earliest(chosen: Part?, step: Step, parts: [Part]) -> Bool {
  match chosen {
    none => every part in parts { not would_do(part, step) }
    some(part) => would_do(part, step) and any i in 0..parts.size {
      parts[i] == part and every before in 0..i { not would_do(parts[before], step) }
    }
  }
}

fn locate(page: Diagram, name: Name) -> Part {
  claim fails
    == (page.second_start() is some(start)
      and (page.nearest_place(name.from) < start) != (page.nearest_place(name.to) < start))

  (from, to) = (page.nearest_place(name.from), page.nearest_place(name.to))
  if page.rope_at(from) != page.rope_at(to) {
    fail Refusal { message: "the two spots for '{name.text}' have to be on the same rope" }
  }

  Part { name: name.text, stretch: Stretch.through(min(from, to), max(from, to)) }
}

pub fn locate_all(page: Diagram, names: [Name]) -> List<Part> {
  claim if succeeds {
    result.size == names.size and every i, name in names {
      (from, to) = (page.nearest_place(name.from), page.nearest_place(name.to))
      is_as_named(result[i], name.text, from, to, page.second_start())
    }
  }

  names.map(name => locate(page, name))
}

// Returns the first part that has all of a step's crossings on it. A caption never names rope that
// isn't there yet, so the whole part has to be laid when the step begins.
pub fn crossed_by(step: Step, parts: [Part]) -> Part? {
  claim is_earliest(result, step, parts)

  places = step.passes().map(pass => pass.crossing.earlier)
  (low, high) = (try places.min(), try places.max())
  parts.first_where(part => part.stretch.start <= low and high < part.stretch.end <= step.start)
}
