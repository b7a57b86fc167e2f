fn refusal_of(text: Str) -> Text {
  _ = parse(text) catch e { return e.message }
  "accepted"
}

test "reads every kind of line, and joins those that repeat" {
  text = """
    # A comment
    title  Hitch #2
    post 5,-6.5 radius 2

    rope 0,0 1,2
      rope 1,2 3,4
    crossings over
    keep 7,-8
    crossings under over
    """
  expect parse(text) == Sketch {
    title: "Hitch #2",
    points: [vec2(0.0, 0.0), vec2(1.0, 2.0), vec2(3.0, 4.0)],
    posts: [Post { center: vec2(5.0, -6.5), radius: 2.0 }],
    levels: [:over, :under, :over],
    keep: vec2(7.0, -8.0),
  }
}

test "reads a file that was saved on Windows" {
  expect parse("\u{feff}rope 0,0\r\nrope 1,1\r\n").points.size == 2
}

test "says what's wrong, and on which line" {
  expect refusal_of("") == "the rope needs at least two different points"
  expect refusal_of("rope 1,1 1,1") == "the rope needs at least two different points"
  expect refusal_of("\nrope 1 2") == "line 2: expected a point such as 40,25, but found '1'"
  expect refusal_of("rope 1,x") == "line 1: expected a number, but found 'x'"
  expect refusal_of("rope 1,2e9") == "line 1: 2e9 isn't between minus a billion and a billion"
  expect refusal_of("post 1,1 4") == "line 1: expected a post such as 'post 40,25 radius 10'"
  expect refusal_of("post 1,1 radius 0") == "line 1: a post's radius must be more than 0"
  expect refusal_of("crossings up") == "line 1: expected over or under, but found 'up'"
  expect refusal_of("cord")
    == "line 1: expected title, post, rope, second, crossings, keep or name, but found 'cord'"
}

test "a keep line is one point, and there's only one such line" {
  expect refusal_of(each("keep", "keep 1,2 3,4", "keep 1, 2"))
    == "line 1: expected one point, as in 'keep 40,25'"
  expect refusal_of("keep 12") == "line 1: expected a point such as 40,25, but found '12'"
  expect refusal_of("keep 1,2,3") == "line 1: expected a number, but found '2,3'"
  expect refusal_of("keep 1,2\nrope 0,0 9,0\nkeep 1,2")
    == "line 3: a sketch can have only one keep line"
}

test "refuses numbers that aren't finite" {
  expect parse("rope 0,0 1,{each("nan", "NaN", "inf", "-inf", "1e999")}") fails Refusal { .. }
}

test "a second rope's lines are joined too, wherever they are" {
  drawn = parse("second 0,1 2,3\nrope 0,0 9,0\nsecond 2,3 4,5")
  expect drawn.points == [vec2(0.0, 0.0), vec2(9.0, 0.0)]
  expect drawn.second == [vec2(0.0, 1.0), vec2(2.0, 3.0), vec2(4.0, 5.0)]
}

test "a name is the rest of its line, with runs of spaces made one" {
  drawn = parse("name 1,2  3,4  the \t <Big>  #1 & 5,6 \r\nrope 0,0 9,0\nname 3,4 1,2 x")
  expect drawn.names == [
    Name { from: vec2(1.0, 2.0), to: vec2(3.0, 4.0), text: "the <Big> #1 & 5,6" },
    Name { from: vec2(3.0, 4.0), to: vec2(1.0, 2.0), text: "x" },
  ]
}

test "a name line needs two points" {
  expect refusal_of(each("name", "name 1,2", "name tree"))
    == "line 1: expected two points and a name, as in 'name 0,0 40,25 the tree'"
  expect refusal_of(each("name 1,2 the tree", "name the tree", "name 1,2 the"))
    == "line 1: expected a point such as 40,25, but found 'the'"
}

test "a name has 1 to 30 characters, however many bytes they take" {
  letter = each("x", "é", "e\u{301}", "木", "🐇")
  start = "rope 0,0 9,0\nname 1,2 3,4 "
  expect refusal_of(start + each(letter.repeat(30), "{letter.repeat(28)}    {letter}  "))
    == "accepted"
  expect refusal_of(start + each("", letter.repeat(31), "{letter.repeat(29)} {letter}"))
    == "line 2: expected a name of 1 to 30 characters after the two points"
}
