// Reads a sketch: the points that each rope passes through, the posts, and the overs and unders.
import unicode
import vectors { Vec2, vec2 }

// Far beyond any page, but small enough that squared distances stay finite.
const max_coordinate = 1e9

const max_name_length = 30

pub type Level = over | under

pub fn Level.opposite(self) -> Level {
  claim result != self

  match self {
    :over => :under
    :under => :over
  }
}

// An upright post, seen from above.
pub data Post { center: Vec2<F64>, radius: F64 }

// The sketcher's own words for the rope between the spots that are nearest to two points.
pub data Name { from: Vec2<F64>, to: Vec2<F64>, text: Text }

// As on a screen, x grows to the right and y grows downward.
pub data Sketch {
  title: Text? = none,
  // From the standing end to the moving end.
  points: List<Vec2<F64>>,
  // The same for a second rope, which is threaded once the first is laid.
  second: List<Vec2<F64>>? = none,
  posts: List<Post>,
  // What the moving end does each time it meets rope that's already laid.
  levels: List<Level>,
  // A point near the stretch of rope that's to stay an open loop.
  keep: Vec2<F64>? = none,
  // In the order of their lines.
  names: List<Name> = [],
}

// What a picture is headed. Only a lesson can tell that it's of a plain rope, by pulling it.
pub fn Sketch.shown_title(self, is_plain_rope: Bool = false) -> Text {
  @title else if is_plain_rope { "A rope" } else { "A knot" }
}

// Why a sketch can't be tied, in words for the person who drew it.
pub data Refusal { message: Text }

fn parse_number(word: Str) -> F64 {
  number = word.to_float() else fail Refusal { message: "expected a number, but found '{word}'" }
  if not (number.abs() <= max_coordinate) {
    fail Refusal { message: "{word} isn't between minus a billion and a billion" }
  }

  number
}

fn parse_point(word: Str) -> Vec2<F64> {
  (x, some(y)) = word.cut(',')
    else fail Refusal { message: "expected a point such as 40,25, but found '{word}'" }

  vec2(parse_number(x), parse_number(y))
}

fn parse_post(text: Str) -> Post {
  [center, "radius", size] = text.words().list()
    else fail Refusal { message: "expected a post such as 'post 40,25 radius 10'" }

  radius = parse_number(size)
  if radius <= 0.0 {
    fail Refusal { message: "a post's radius must be more than 0" }
  }

  Post { center: parse_point(center), radius }
}

fn parse_level(word: Str) -> Level {
  Level.from_name(word) else fail Refusal { message: "expected over or under, but found '{word}'" }
}

fn parse_keep(text: Str) -> Vec2<F64> {
  [point] = text.words().list()
    else fail Refusal { message: "expected one point, as in 'keep 40,25'" }

  parse_point(point)
}

fn parse_name(line: Str) -> Name {
  words = line.words().list()
  [first, second, ..] = words
    else fail Refusal { message: "expected two points and a name, as in 'name 0,0 40,25 the tree'" }

  (from, to) = (parse_point(first), parse_point(second))
  text = words[2..].join(" ")
  if not (1 <= unicode.grapheme_count(text) <= max_name_length) {
    fail Refusal {
      message: "expected a name of 1 to {max_name_length} characters after the two points",
    }
  }

  Name { from, to, text }
}

fn Sketch.add_line(edit self, line: Str) {
  keyword = line.words().first() else return
  if keyword.starts_with("#") { return }

  rest = line.trim().trim_prefix(keyword).trim()
  match keyword {
    "title" => @title = rest
    "post" => @posts.push(parse_post(rest))
    "rope" => for word in rest.words() { @points.push(parse_point(word)) }
    "second" => {
      var points = @second.take() else []
      for word in rest.words() { points.push(parse_point(word)) }
      @second = points
    }
    "crossings" => for word in rest.words() { @levels.push(parse_level(word)) }
    "keep" if @keep is none => @keep = parse_keep(rest)
    "keep" => fail Refusal { message: "a sketch can have only one keep line" }
    "name" => @names.push(parse_name(rest))
    else => fail Refusal {
      message: "expected title, post, rope, second, crossings, keep or name, but found '{keyword}'",
    }
  }
}

pub fn parse(text: Str) -> Sketch {
  var sketch = Sketch { points: [], posts: [], levels: [] }
  for index, line in text.trim_prefix("\u{feff}").lines() {
    sketch.add_line(line) catch e { fail Refusal { message: "line {index + 1}: {e.message}" } }
  }

  if edit sketch.second is some(points) {
    points.dedup()
    if points.size < 2 {
      fail Refusal { message: "the second rope needs at least two different points" }
    }
  }

  sketch.points.dedup()
  if sketch.points.size < 2 {
    fail Refusal { message: "the rope needs at least two different points" }
  }

  sketch
}
