// Takes a sketch as far through the program as a test needs.
import ./chain { Chain }
import ./diagram { Diagram }
import ./layout { Layout }
import ./lesson { Lesson }
import ./sketch { Sketch }
import ./weave

pub fn page_of(text: Str) -> Diagram { Diagram.of(sketch.parse(text)) }

pub fn laid_out(drawn: Sketch) -> Layout {
  page = Diagram.of(drawn)
  layout.lay_out(page, weave.visits(page.crossings, drawn.levels))
}

// The loose chain, with both ropes if there are two.
pub fn rope_of(text: Str) -> Chain { laid_out(sketch.parse(text)).rope }

pub fn lesson_of(text: Str) -> Lesson { Lesson.of(sketch.parse(text)) }
