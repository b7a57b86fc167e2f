const dots = [Dot { x: 0, y: 0 }, Dot { x: 40, y: 0 }, Dot { x: 60, y: 20 }, Dot { x: 60, y: 60 }]

test "a curve runs from joint to joint, and the next one starts where it stops" {
  expect curve(dots, 0, 2) == "M0 0Q0 0 20 0t30 10"
  expect curve(dots, 2, 4) == "M50 10Q60 20 60 40t0 20"
}

test "the camera centers its bounds on the stage, as large as they'll fit" {
  camera = Camera { bounds: Bounds { low: vec2(10.0, -1.0), high: vec2(58.0, 1.0) } }
  expect camera.frame([]).text() == "<g transform='translate(-200.0 342.0) scale(0.200000)'></g>"
}

test "pieces are painted from the lowest layer up, and otherwise in the order given" {
  pieces = [
    Piece { layer: 1, svg: "c" },
    Piece { layer: 0, svg: "a" },
    Piece { layer: 0, svg: "b" },
  ]
  expect Html.join(in_painting_order(pieces)).text() == "abc"
}

test "a post is a circle from above, and shows its side at a slant" {
  upright = Post { center: vec2(1.0, 2.0), radius: 3.0 }
  expect post(upright, -1.0, 1.0, 0.0).text().contains("cx='100' cy='200' rx='300' ry='300'")
  expect post(upright, -1.0, 1.0, 60.0.to_radians()).text().contains("v172a300 150")
}
