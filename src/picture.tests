import random
import ./viewer

const dots = [Dot { x: 0, y: 0 }, Dot { x: 40, y: 0 }, Dot { x: 60, y: 20 }, Dot { x: 60, y: 60 }]

test "a curve runs from joint to joint, and the next one starts where it stops" {
  expect curve(dots, Run { start: 0, end: 2 }) == "M0 0Q0 0 20 0t30 10"
  expect curve(dots, Run { start: 2, end: 4 }) == "M50 10Q60 20 60 40t0 20"
}

test "the camera centers its bounds on the stage, as large as they'll fit" {
  camera = Camera { bounds: Bounds { low: vec2(10.0, -1.0), high: vec2(58.0, 1.0) } }
  expect camera.frame([]).text() == "<g transform='translate(-200.0 342.0) scale(0.200000)'></g>"
}

test "pieces are painted from the lowest layer up, and otherwise in the order given" {
  pieces = [
    Piece { layer: 1, svg: "c" },
    Piece { layer: 0, svg: "a" },
    Piece { layer: 0, svg: "b" },
  ]
  expect Html.join(in_painting_order(pieces)).text() == "abc"
}

test "a post is a circle from above, and shows its side at a slant" {
  upright = Post { center: vec2(1.0, 2.0), radius: 3.0 }
  expect post(upright, -1.0, 1.0, 0.0).text().contains("cx='100' cy='200' rx='300' ry='300'")
  expect post(upright, -1.0, 1.0, 60.0.to_radians()).text().contains("v172a300 150")
}

// A U of rope whose plane is at any slant, up to exactly edge on. It may run straight away from the
// viewer for a while at its tip, and its beads are split into pieces at random.
test "a bend is rounded and outlined, however it's seen and wherever its pieces meet" (seed: u32) {
  var rng = random.new(seed)
  (phase, slant) = (each(0.0, 0.5, rng.float()), each(0.0, 0.1 * rng.float(), rng.float()))
  turned = 6.3 * rng.float()
  var seen = List<Dot>()
  for i in -12..=12 {
    along = (F64(i) + phase) * 0.38
    angle = along.clamp(-1.57, 1.57)
    flat = vec2(angle.cos() - (along - angle).abs(), angle.sin() * slant)
    dot = Dot.of(Point.of(flat.rotate(vec2(turned.cos(), turned.sin())), 0.0), 0.0)
    seen.grow_by(if i == 0 { 1 + rng.below(3) } else { 1 }, dot)
  }

  var parts: List<Html> = [whipping(seen[0], :standing), whipping(seen[seen.size - 1], :moving)]
  var from = 0
  while from < seen.size {
    to = min(from + 1 + rng.below(3), seen.size)
    parts.push(rope(seen, Run { start: from, end: to }))
    from = to
  }

  viewer.expect_outlined(Html.join(parts).text())
}

test "a corner has the colors and widths of the rope that it's on" {
  folded = [dots[0], dots[1], dots[0]]
  (from, color) = each((0, "#d3a35c"), (3, "#a568c4"))
  svg = rope(folded[..] + folded, Run.through(from, from + 2), 3).into_text()
  strokes = (viewer.tags(svg, "bend-edge") + viewer.tags(svg, "bend")).map(
    tag => "{viewer.attribute(tag, "stroke")} {viewer.attribute(tag, "stroke-width")}"
  )
  expect strokes == ["#4a3116 106", "{color} 88"]
}
