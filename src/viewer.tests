// Reads a picture back from its SVG text, so that tests can judge what a viewer would show.
import ./picture { Dot }

// Something that's painted. Two beads may be at one spot, so each is also known by where it stops.
pub type Mark =
  | bead(Dot, Dot)
  | whipping(Text, Dot)  // with its class
  | post(Dot)            // the middle of its top

// Returns the tags that have one of the picture's classes, each with the text that follows it.
pub fn tags(svg: Str, class: Str) -> List<Text> {
  svg.split('<').filter(tag => tag.contains(" class='{class}'")).map(tag => "{tag}")
}

pub fn attribute(tag: Str, name: Str) -> Str {
  rest = tag.cut_text(" {name}='").1 else panic("an attribute is missing")
  rest.cut('\'').0
}

// Returns the text that follows a tag.
pub fn words(tag: Str) -> Str { tag.cut('>').1 else "" }

fn numbers(text: Str) -> List<Int> {
  text.split_in(ascii_set("MQt ")).filter_map(word => word.to_int())
}

pub fn dot_at(tag: Str, x: Str, y: Str) -> Dot {
  Dot { x: numbers(attribute(tag, x))[0], y: numbers(attribute(tag, y))[0] }
}

// Follows a path as SVG does, and returns each curve's control point and end.
pub fn curves(tag: Str) -> List<(Dot, Dot)> {
  data = numbers(attribute(tag, "d"))
  var control = Dot { x: data[2], y: data[3] }, end = Dot { x: data[4], y: data[5] }
  var found: List<(Dot, Dot)> = [(control, end)]
  for i in 6..data.size by 2 {
    control = Dot { x: 2 * end.x - control.x, y: 2 * end.y - control.y }
    end = Dot { x: end.x + data[i], y: end.y + data[i + 1] }
    found.push((control, end))
  }

  found
}

// Returns what's painted, from the bottom to the top.
pub fn marks(svg: Str) -> List<Mark> {
  var found = List<Mark>(), outline = ""
  for tag in svg.split('<') {
    if not tag.contains(" class='") { continue }
    class = attribute(tag, "class")
    match class {
      "edge" => outline = attribute(tag, "d")
      "rope" | "second-rope" => {
        // A rope is all one color, so only its dark edge shows which strand is on top.
        expect attribute(tag, "d") == outline
        for (control, end) in curves(tag) { found.push(:bead(control, end)) }
      }
      "standing" | "moving" | "resting" => found.push(:whipping(class, dot_at(tag, "cx", "cy")))
      "grain" => found.push(:post(dot_at(tag, "cx", "cy")))
      else => {}
    }
  }

  found
}

// Returns the text of each scene: the threading, and then each frame of the pull.
pub fn scenes(svg: Str) -> List<Str> { copy svg.split_text("<g transform=").list()[1..] }

// Whether an <animate> tag has its group on show at a time, in milliseconds.
fn is_displayed(tag: Str, time: Int) -> Bool {
  expect attribute(tag, "attributeName") == "display" and attribute(tag, "calcMode") == "discrete"
  length = attribute(tag, "dur").trim_suffix("ms").to_float() else panic("not a length")
  keys = attribute(tag, "keyTimes").split(';').map(key => key.to_float() else panic("not a time"))
  passed = keys.count(key => key * length <= F64(time))
  attribute(tag, "values").split(';').list()[passed - 1] != "none"
}

// Returns the part of an animation that's on show at a time.
pub fn still(svg: Str, time: Int) -> Text {
  var shown = "", groups = List<Bool>()
  for tag in svg.split('<') {
    if tag.starts_with("g>") or tag.starts_with("g ") { groups.push(true) }
    if tag.starts_with("/g>") { _ = groups.pop() }
    if tag.starts_with("animate ") { groups[groups.size - 1] = is_displayed(tag, time) }
    if not groups.has(false) { shown.add("<{tag}") }
  }

  shown
}
