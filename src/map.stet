// Draws a sketch with its crossings numbered, to help in choosing the overs and unders. It needs
// none of them, and works even if there's no room for rope.
import markup
import vectors { Vec2 }
import ./diagram { Bounds, Diagram, page_size }
import ./picture { Camera, Dot, End }
import ./polyline { Point }
import ./sketch { Post }

// The picture's sizes go by the rope's diameter, so suppose that it's this much of the page.
const diameter = page_size / 40.0

fn dot_at(point: Vec2<F64>) -> Dot { Dot.of(Point.of(point / diameter, 0.0), 0.0) }

fn label(point: Vec2<F64>, number: Int) -> Html {
  dot = dot_at(point)
  """
    <circle class='tag' cx='{dot.x}' cy='{dot.y}' r='62'/><text class='label' x='{dot.x}' y='{dot.y + 27}'>{number}</text>
    """
}

const legend: Html = """
  <text class='caption' x='32' y='664'>Follow the rope from green to red. The second time you reach each number,</text>
  <text class='caption' x='32' y='692'>say whether the end goes over or under.</text>
  """

const legend_for_two: Html = """
  <text class='caption' x='32' y='664'>Follow the brown rope from green, and then the purple from green to red.</text>
  <text class='caption' x='32' y='692'>The second time you reach each number, say over or under.</text>
  """

pub fn render(title: Str, page: Diagram) -> Text {
  posts =
    page.posts.map(post => Post { center: post.center / diameter, radius: post.radius / diameter })
  dots = page.curve.map(point => dot_at(point.xy()))

  var content = posts.map(post => picture.post(post, 0.0, 0.0, 0.0))
  for rope in polyline.ropes(dots.size, page.second) {
    class = if rope.start == 0 { "pencil" } else { "second-pencil" }
    tip: End = if rope.end == dots.size { :moving } else { :resting }
    content.push("<path class='{class}' d='{picture.curve(dots, rope, page.second)}'/>")
    content.push(picture.whipping(dots[rope.start], :standing))
    content.push(picture.whipping(dots[rope.last()], tip))
  }

  for i, crossing in page.crossings { content.push(label(crossing.point, i + 1)) }

  bounds = Bounds.of(page.curve.map(point => point.xy() / diameter), posts).padded(1.5)
  has_second = page.second is not none
  words = if has_second { legend_for_two } else { legend }
  picture.page(title, Camera { bounds }.frame(content), words, has_second)
}
