// Puts a whole lesson together as one animated SVG.
import markup
import unicode
import unicode/wrapping
import ./lesson { Lesson }
import ./picture
import ./flip_book
import ./threading
import ./timeline { Reel, Span }

const caption_columns = 66.0

// A name may be all capitals, or in another script, and such letters can be twice as wide. The
// columns leave room for a capital at the start of a word.
fn columns_in(word: Str) -> F64 {
  var columns = 0.0
  for letter in unicode.graphemes(word) {
    is_wide = not letter.is_ascii() or (columns > 0.0 and letter[0] is 'A'..='Z')
    columns += if is_wide { 2.0 } else { 1.0 }
  }

  columns
}

fn caption(number: Int, count: Int, text: Str) -> Html {
  lines = wrapping.at_spaces(text, caption_columns, columns_in)
  var rows = List<Html>()
  for i, line in lines {
    y = 692 + 28 * i - 14 * lines.size
    rows.push("<text class='caption' x='110' y='{y}'>{line}</text>")
  }

  """
    <circle cx='60' cy='670' r='28' fill='#f2c14e'/><text class='number' x='60' y='678'>{number}</text>
    <rect y='620' width='{960 * number / count}' height='5' fill='#f2c14e'/>{rows}
    """
}

pub fn render(taught: Lesson) -> Text {
  times = threading.schedule(taught)
  book = flip_book.frames(taught)
  reel = Reel { length: times.end + book.sum(frame => frame.duration) }

  var captions = List<Html>()
  for i, span in times.steps + [Span { start: times.end, end: reel.length }] {
    captions.push(reel.show(span, caption(i + 1, taught.captions.size, taught.captions[i])))
  }

  scenes = [threading.draw(taught, times, reel), flip_book.draw(taught, book, times.end, reel)]
  picture.page(
    taught.title,
    Html.join(scenes),
    Html.join(captions),
    taught.loose.rope.second is not none,
  )
}
