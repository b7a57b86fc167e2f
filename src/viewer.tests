// Reads a picture back from its SVG text, so that tests can judge what a viewer would show.
import vectors { Vec2, vec2 }
import ./picture { Dot }

// Something that's painted. Two beads may be at one spot, so each is also known by where it stops.
pub type Mark =
  | bead(Dot, Dot)
  | whipping(Text, Dot)  // with its class
  | post(Dot)            // the middle of its top

// Returns the tags that have one of the picture's classes, each with the text that follows it.
pub fn tags(svg: Str, class: Str) -> List<Text> {
  svg.split('<').filter(tag => tag.contains(" class='{class}'")).map(tag => "{tag}")
}

pub fn attribute(tag: Str, name: Str) -> Str {
  rest = tag.cut_text(" {name}='").1 else panic("an attribute is missing")
  rest.cut('\'').0
}

// Returns the text that follows a tag.
pub fn words(tag: Str) -> Str { tag.cut('>').1 else "" }

fn numbers(text: Str) -> List<Int> {
  text.split_in(ascii_set("MLQt ")).filter_map(word => word.to_int())
}

pub fn dot_at(tag: Str, x: Str, y: Str) -> Dot {
  Dot { x: numbers(attribute(tag, x))[0], y: numbers(attribute(tag, y))[0] }
}

// Follows a path as SVG does, and returns each curve's control point and end.
pub fn curves(tag: Str) -> List<(Dot, Dot)> {
  data = numbers(attribute(tag, "d"))
  var control = Dot { x: data[2], y: data[3] }, end = Dot { x: data[4], y: data[5] }
  var found: List<(Dot, Dot)> = [(control, end)]
  for i in 6..data.size by 2 {
    control = Dot { x: 2 * end.x - control.x, y: 2 * end.y - control.y }
    end = Dot { x: end.x + data[i], y: end.y + data[i + 1] }
    found.push((control, end))
  }

  found
}

fn spot(dot: Dot) -> Vec2<F64> { vec2(F64(dot.x), F64(dot.y)) }

// Returns the corners of a path. Those of a curve give it the right direction at both ends.
fn corners(tag: Str) -> List<Vec2<F64>> {
  data = numbers(attribute(tag, "d"))
  var dots = data.chunks(2).map(pair => Dot { x: pair[0], y: pair[1] })
  if attribute(tag, "d").contains("Q") {
    dots = dots[..1] + curves(tag).flat_map(((control, end)) => [control, end])
  }

  dots.dedup()
  dots.map(dot => spot(dot))
}

// Whether a point is under a stroke that's as wide as the outline, with square ends and round
// joins.
fn is_stroked(path: [Vec2<F64>], point: Vec2<F64>) -> Bool {
  for i in 1..path.size {
    (link, past) = (path[i] - path[i - 1], point - path[i])
    is_beside = -link.length_squared() <= link.dot(past) <= 0.0
    if is_beside and link.cross(past).abs() <= 53.0 * link.length() { return true }

    next = path.get(i + 1) else break
    is_at_join = link.dot(past) >= 0.0 and (next - path[i]).dot(past) <= 0.0
    if is_at_join and past.length() <= 53.0 { return true }
  }

  false
}

// Checks that the outline goes all round each spot where one piece of rope meets the next. The
// texture that's drawn there reaches out 50 units. A rope's own ends are under its whippings.
pub fn expect_outlined(svg: Str) {
  outlines = (tags(svg, "edge") + tags(svg, "bend-edge")).map(tag => corners(tag))
  ends = (tags(svg, "standing") + tags(svg, "moving") + tags(svg, "resting")).map(
    tag => spot(dot_at(tag, "cx", "cy"))
  )
  for tag in tags(svg, "edge") {
    joint = corners(tag)[0]
    if ends.any(end => (end - joint).length() < 50.0) { continue }
    near = outlines.filter(path => path.any(corner => (corner - joint).length() < 110.0))
    for degrees in 5..360 by 30 {
      angle = F64(degrees).to_radians()
      expect near.any(path => is_stroked(path, joint + vec2(angle.cos(), angle.sin()) * 50.0))
    }
  }
}

// Returns what's painted, from the bottom to the top.
pub fn marks(svg: Str) -> List<Mark> {
  var found = List<Mark>(), outline = ""
  for tag in svg.split('<') {
    if not tag.contains(" class='") { continue }
    class = attribute(tag, "class")
    match class {
      "edge" => outline = attribute(tag, "d")
      "rope" | "second-rope" => {
        // A rope is all one color, so only its dark edge shows which strand is on top.
        expect attribute(tag, "d") == outline
        for (control, end) in curves(tag) { found.push(:bead(control, end)) }
      }
      "standing" | "moving" | "resting" => found.push(:whipping(class, dot_at(tag, "cx", "cy")))
      "grain" => found.push(:post(dot_at(tag, "cx", "cy")))
      else => {}
    }
  }

  found
}

// Returns the text of each scene: the threading, and then each frame of the pull.
pub fn scenes(svg: Str) -> List<Str> { copy svg.split_text("<g transform=").list()[1..] }

// Whether an <animate> tag has its group on show at a time, in milliseconds.
fn is_displayed(tag: Str, time: Int) -> Bool {
  expect attribute(tag, "attributeName") == "display" and attribute(tag, "calcMode") == "discrete"
  length = attribute(tag, "dur").trim_suffix("ms").to_float() else panic("not a length")
  keys = attribute(tag, "keyTimes").split(';').map(key => key.to_float() else panic("not a time"))
  passed = keys.count(key => key * length <= F64(time))
  attribute(tag, "values").split(';').list()[passed - 1] != "none"
}

// Returns the part of an animation that's on show at a time.
pub fn still(svg: Str, time: Int) -> Text {
  var shown = "", groups = List<Bool>()
  for tag in svg.split('<') {
    if tag.starts_with("g>") or tag.starts_with("g ") { groups.push(true) }
    if tag.starts_with("/g>") { _ = groups.pop() }
    if tag.starts_with("animate ") { groups[groups.size - 1] = is_displayed(tag, time) }
    if not groups.has(false) { shown.add("<{tag}") }
  }

  shown
}
