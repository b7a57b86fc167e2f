// Draws rope and posts as SVG. Inside a `Camera.frame`, a unit is a hundredth of a rope diameter.
import markup
import vectors { Vec2, vec2, vec3 }
import ./diagram { Bounds }
import ./polyline { Point }
import ./sketch { Post }
import ./stretch { Run }
import ./view

// The part of the page that the rope is drawn in, in pixels.
const stage = Bounds { low: vec2(0.0, 64.0), high: vec2(960.0, 620.0) }

const styles: Html = embed "styles.svg"
const second_rope_styles: Html = embed "second_rope.svg"

// Returns a whole SVG file. The bands above and below the stage cover any rope that runs off it.
pub fn page(title: Str, scene: Html, captions: Html, has_second: Bool) -> Text {
  // A long title is set smaller, to fit.
  size = min(30, 1300 / max(title.char_count(), 1))
  more_styles: Html = if has_second { second_rope_styles } else { "" }
  svg: Html = """
    <svg xmlns='http://www.w3.org/2000/svg' viewBox='0 0 960 720'>
    <title>{title}</title>
    {styles}{more_styles}<rect width='960' height='720' fill='#fbf5e6'/>
    <g class='scene'>{scene}</g>
    <rect width='960' height='64' fill='#efe4c8'/>
    <text class='title' x='32' y='43' font-size='{size}'>{title}</text>
    <rect y='620' width='960' height='100' fill='#22392d'/>
    {captions}
    </svg>

    """
  svg.xml()
}

// `bounds` is what has to fit on the stage, after the tilt.
pub data Camera { bounds: Bounds, tilt: F64 = 0.0 }

pub fn Camera.frame(self, content: [Html]) -> Html {
  fit = (stage.high - stage.low) / (@bounds.high - @bounds.low)
  scale = min(fit.x, fit.y)
  shift = stage.low.mix(stage.high, 0.5) - @bounds.low.mix(@bounds.high, 0.5) * scale
  transform =
    "translate({shift.x.to_fixed(1)} {shift.y.to_fixed(1)}) scale({(scale / 100.0).to_fixed(6)})"
  "<g transform='{transform}'>{content}</g>"
}

// A point of the picture. Both numbers are even, so that the point halfway between two is exact.
pub data Dot { x: Int, y: Int }

fn to_units(length: F64) -> Int {
  2 * ((length * 50.0).round().to_int() else panic("a point isn't finite"))
}

pub fn Dot.of(point: Point, tilt: F64) -> Dot {
  seen = view.project(point, tilt)
  Dot { x: to_units(seen.x), y: to_units(seen.y) }
}

// The point halfway between a bead and the one before it. At either end, it's the end itself.
fn joint_before(dots: [Dot], bead: Int) -> Dot {
  (a, b) = (dots[max(bead - 1, 0)], dots[min(bead, dots.size - 1)])
  Dot { x: (a.x + b.x) / 2, y: (a.y + b.y) / 2 }
}

// Returns SVG path data for a smooth curve along a run of beads. Two such curves meet
// without a kink. Each `t` reflects the last control point in a joint, which gives the next bead.
// The beads have to be on one rope.
pub fn curve(dots: [Dot], run: Run, second: Int? = none) -> Text {
  require run.start < run.end <= dots.size

  if second is some(start) {
    return if run.start < start {
      curve(dots[..start], run)
    } else {
      curve(dots[start..], Run { start: run.start - start, end: run.end - start })
    }
  }

  (start, first) = (joint_before(dots, run.start), dots[run.start])
  var last = joint_before(dots, run.start + 1)
  var path = "M{start.x} {start.y}Q{first.x} {first.y} {last.x} {last.y}"
  for bead in run.start + 1..run.end {
    next = joint_before(dots, bead + 1)
    path.add("t{next.x - last.x} {next.y - last.y}")
    last = next
  }

  path
}

// Something to paint, and the layer that it goes in.
pub data Piece { layer: Int, svg: Html }

pub fn in_painting_order(pieces: [Piece]) -> List<Html> {
  pieces.sorted_by(piece => piece.layer).map(piece => piece.svg)
}

// Where the rope is seen end on, its curve stops dead or doubles back, and a stroke along that is
// left square. Returns path data for a corner to put there, which a stroke will round.
fn corner_at(dots: [Dot], bead: Int) -> Text? {
  dot = dots[bead]
  before = try dots[..bead].find_last_where(other => other != dot)
  after = bead + (try dots[bead..].find_where(other => other != dot))
  (a, b) = (dots[before], dots[after])
  doubles_back = (a.x - dot.x) * (b.x - dot.x) + (a.y - dot.y) * (b.y - dot.y) > 0
  if after - before == 2 and not doubles_back { return none }

  (start, end) = (joint_before(dots, before + 1), joint_before(dots, after))
  "M{start.x} {start.y}L{dot.x} {dot.y} {end.x} {end.y}"
}

data Stroke { color: Text, width: Text }

// Reads a class's stroke from its rule in a style sheet, when the program is built.
fn stroke_of(sheet: Html, class: Str) -> Stroke {
  rule = sheet.text().lines().first_where(line => line.starts_with(".{class} \{"))
    else panic("the class has no rule of its own")
  Stroke { color: property(rule, "stroke"), width: property(rule, "stroke-width") }
}

fn property(rule: Str, name: Str) -> Text {
  rest = rule.cut_text(" {name}: ").1 else panic("the rule lacks a property")
  rest[..rest.find_in(ascii_set("; ")) else rest.size]
}

const edge_stroke = stroke_of(styles, "edge")
const rope_stroke = stroke_of(styles, "rope")
const second_rope_stroke = stroke_of(second_rope_styles, "second-rope")

// A corner is stroked like the rope, but can't take the rope's class, which would add its texture.
// It's styled in place, since a rule of its own would be in every map too, which has no corners.
fn corner(class: Str, path: Str, stroke: Stroke) -> Html {
  "<path class='{class}' d='{path}' fill='none' stroke='{stroke.color}' stroke-width='{stroke.width}' stroke-linejoin='round'/>"
}

pub fn rope(dots: [Dot], run: Run, second: Int? = none) -> Html {
  path = curve(dots, run, second)
  whole = polyline.ropes(dots.size, second).first_where(it => it.has(run.start))
    else panic("a bead is on a rope")
  class = if whole.start == 0 { "rope" } else { "second-rope" }
  stroke = if whole.start == 0 { rope_stroke } else { second_rope_stroke }

  corners = List
    .filled_by(run.size(), i => run.start + i - whole.start)
    .filter_map(bead => corner_at(whole.slice(dots), bead))
  edges = corners.map(it => corner("bend-edge", it, edge_stroke))
  fills = corners.map(it => corner("bend", it, stroke))
  "{edges}<path class='edge' d='{path}'/>{fills}<path class='{class}' d='{path}'/>"
}

// A very short step may have no beads to mark.
pub fn glow(dots: [Dot], run: Run, second: Int?) -> Html {
  if run.size() == 0 { "" } else { "<path class='glow' d='{curve(dots, run, second)}'/>" }
}

pub fn guide(dots: [Dot], run: Run, second: Int?) -> Html {
  if run.size() == 0 { "" } else { "<path class='guide' d='{curve(dots, run, second)}'/>" }
}

pub fn glow_round(drawn: Post) -> Html {
  center = Dot.of(Point.of(drawn.center, 0.0), 0.0)
  "<circle class='glow' cx='{center.x}' cy='{center.y}' r='{to_units(max(drawn.radius - 0.5, 0.1))}'/>"
}

// Each end of the rope is whipped with twine, for this many beads.
pub const whipped_beads = 3

pub type End =
  | standing
  | moving
  | resting  // the first rope's moving end, once there's a second rope

pub fn whipping(dot: Dot, end: End) -> Html {
  "<circle class='{end.name}' cx='{dot.x}' cy='{dot.y}' r='50'/>"
}

// Draws the part of a post that's between two heights.
pub fn post(drawn: Post, low: F64, high: F64, tilt: F64) -> Html {
  top = Dot.of(vec3(drawn.center.x, drawn.center.y, high), tilt)
  length = Dot.of(vec3(drawn.center.x, drawn.center.y, low), tilt).y - top.y
  (wide, deep) = (to_units(drawn.radius), to_units(drawn.radius * tilt.cos()))
  side = "M{top.x - wide} {top.y}v{length}a{wide} {deep} 0 0 0 {2 * wide} 0v{-length}z"
  """
    <path class='bark' d='{side}'/><ellipse class='grain' cx='{top.x}' cy='{top.y}' rx='{wide}' ry='{deep}'/>
    """
}
