// Finds the stretches of rope that a sketch names, and chooses the one that each step speaks of.
import ./diagram { Diagram }
import ./keeping { Stretch }
import ./sketch { Name, Refusal }
import ./steps { Step }

// A stretch of one rope, including both of its ends, and what the sketch calls it.
pub data Part { name: Text, stretch: Stretch }

fn locate(page: Diagram, name: Name) -> Part {
  (from, to) = (page.nearest_place(name.from), page.nearest_place(name.to))
  if page.rope_at(from) != page.rope_at(to) {
    fail Refusal { message: "the two spots for '{name.text}' have to be on the same rope" }
  }

  Part { name: name.text, stretch: Stretch { start: min(from, to), end: max(from, to) } }
}

pub fn locate_all(page: Diagram, names: [Name]) -> List<Part> {
  names.map(name => locate(page, name))
}

// Returns the first part that has all of a step's crossings on it. A caption never names rope that
// isn't there yet, so the whole part has to be laid when the step begins.
pub fn crossed_by(step: Step, parts: [Part]) -> Part? {
  places = step.passes().map(pass => pass.crossing.earlier)
  (low, high) = (try places.min(), try places.max())
  parts.first_where(part => part.stretch.start <= low and high <= part.stretch.end < step.start)
}
