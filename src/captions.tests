import vectors { vec2 }
import ./diagram { Diagram }
import ./samples

fn captions_of(text: Str) -> List<Text> {
  drawn = sketch.parse(text)
  page = Diagram.of(drawn)
  write(steps.divide(page, drawn.levels), drawn.posts.size, naming.locate_all(page, drawn.names))
}

fn overhand_with(levels: Str) -> List<Text> {
  captions_of(samples.overhand.replace("over under over", levels))
}

test "a figure-eight knot" {
  expect captions_of(samples.figure_eight) == [
    "Lay out the standing part of the rope.",
    "Curl the end counterclockwise and pass it over the standing part, to make an overhand loop.",
    "Tuck the end under the standing part.",
    "Tuck the end down through the loop: over one side, then under the other.",
  ]
}

test "a clove hitch" {
  expect captions_of(samples.clove_hitch) == [
    "Lay out the standing part of the rope.",
    "Take the end counterclockwise round the post.",
    "Pass the end over the standing part, to close an overhand loop.",
    "Tuck the end under the edge of the loop, and into it.",
    "Take the end counterclockwise round the post again.",
    "Tuck the end under the edge of the loop, and out of it.",
    "Pass the end over the rope from step 4, to close an overhand loop.",
  ]
}

test "the words follow the overs and unders" {
  expect overhand_with("under over under")[1]
    == "Curl the end counterclockwise and tuck it under the standing part, to make an underhand loop."
  expect overhand_with("over over over")[2] == "Pass the end over both sides of the loop."
  expect overhand_with("over under under")[2] == "Tuck the end under both sides of the loop."
}

test "loops and posts are told apart when there are several" {
  expect captions_of(samples.two_posts)[1..] == [
    "Take the end counterclockwise round post 2.",
    "Pass the end over the standing part, to close an overhand loop.",
    "Curl the end counterclockwise and tuck it under itself, to make an underhand loop.",
    "Pass the end over the edge of the loop from step 4, and into it.",
  ]
}

test "a caption only mentions earlier steps, and loops that are closed" (seed: u32, size: u8) {
  drawn = samples.scribble(seed, 2 + size % 14)
  lines = write(steps.divide(Diagram.of(drawn), drawn.levels), drawn.posts.size)
  for index, line in lines {
    if line.contains("the loop") {
      expect lines[..index].any(before => before.contains("hand loop"))
    }

    (before, some(after)) = line.cut_text("from step ") else continue
    number = after[..after.bytes.skip(0, ascii_set("0123456789"))].to_int() else panic("no number")
    expect 1 <= number <= index
    if before.ends_with("loop ") { expect lines[number - 1].contains("hand loop") }
  }
}

test "the captions say the sketch's overs and unders, in order, and no others" (
  seed: u32,
  size: u8,
) {
  drawn = samples.scribble(seed, 2 + size % 14)
  var said = List<Level>()
  for line in write(steps.divide(Diagram.of(drawn), drawn.levels), drawn.posts.size) {
    for word in line.words() {
      level = Level.from_name(word) else continue
      said.grow_by(if line.contains("both sides") { 2 } else { 1 }, level)
    }
  }

  expect said == drawn.levels
}

// Returns the places between which a reader would look for the rope that a caption names.
fn rope_named(plan: [Step], index: Int, line: Str) -> (Int, Int) {
  if line.contains("itself") { return (plan[index].start, plan[index].end) }
  if line.contains("the standing part") { return (plan[0].start, plan[0].end) }

  var meant = plan[..index].filter(step => step.closed_loop() is not none)
  if line.cut_text("from step ").1 is some(after) {
    number = after[..after.bytes.skip(0, ascii_set("0123456789"))].to_int() else panic("no number")
    meant = [plan[..index][number - 1]]
  }

  [step] = meant else panic("it isn't clear which loop is meant")
  if line.contains("the rope from") { return (step.start, step.end) }
  closed = step.closed_loop() else panic("that step made no loop")
  (closed.start, closed.end)
}

test "each crossing is on the rope that its caption names" (seed: u32, size: u8) {
  drawn = samples.scribble(seed, 2 + size % 14)
  plan = steps.divide(Diagram.of(drawn), drawn.levels)
  for index, line in write(plan, drawn.posts.size) {
    for pass in plan[index].passes() {
      (start, end) = rope_named(plan, index, line)
      expect start <= pass.crossing.earlier < end
    }
  }
}

test "a turn is only made again if it's round the same post, the same way" {
  turn = Turn { post: 0, place: 0, until: 0, is_clockwise: true }
  laid = [Step { start: 0, end: 0, action: :go_round(turn) }]
  expect going_round(laid, turn, 2) == "Take the end clockwise round post 1 again."
  expect going_round(laid, Turn { ..turn, post: 1 }, 2) == "Take the end clockwise round post 2."
  expect going_round(laid, Turn { ..turn, is_clockwise: false }, 2)
    == "Take the end counterclockwise round post 1."
}

test "two turns that are close together are told in the rope's order, and not the posts'" {
  text = """
    rope -589,0 -60,0 -30,0 0,0 8,3 11,10 9,18 2,22 -13,24 -22,29 -24,38 -20,46 -11,50 4,50
    post -11,36 radius 3
    post 0,11 radius 3
    """
  expect captions_of(text)[1..]
    == ["Take the end clockwise round post 2.", "Take the end counterclockwise round post 1."]
}

test "a post that stands well away from a hitch changes none of its steps" {
  text = each(
    samples.plain_turn, samples.clove_hitch, samples.bowline, samples.noose, samples.toggled,
    samples.cow_hitch,
  )
  expect captions_of("{text}\npost 0,-300 radius 5")
    == captions_of(text).map(line => line.replace("the post", "post 1"))
}

test "a sheet bend, whose bight isn't counted as a loop" {
  expect captions_of(
    "{samples.sheet_bend}second 400,-60 345,60 335,130 290,200\ncrossings over over"
  )[4..]
    == [
      "Pass the end over the edge of the bight, and into it.",
      "Tuck the end under the rope from step 3, to close an underhand loop.",
      "Pass the end over the edge of the bight, and out of it.",
      "Pass the end over the edge of the bight, and into it.",
      "Pass the end over the edge of the loop, and into it.",
    ]
}

test "loops are counted over both ropes, and the rest of the first is just the first rope" {
  curl = "second -200,380 -300,330 -240,260 -160,290 -150,480\ncrossings over\n"
  expect captions_of("{samples.across_a_loop}\n{curl}second 250,420 250,180\ncrossings under") == [
    "Lay out the first rope.",
    "Curl the end counterclockwise and tuck it under the standing part, to make an underhand loop.",
    "Now lay out the standing part of the second rope.",
    "Pass the end over both sides of the loop.",
    "Pass the end over the first rope.",
    "Curl the end clockwise and pass it over itself, to make an overhand loop.",
    "Tuck the end under the edge of the loop from step 2, and into it.",
  ]
}

fn first_caption(first_rope: Str) -> Text { captions_of("{first_rope}\nsecond 0,-300 100,-300")[0] }

test first_caption {
  "rope 0,0 100,25 0,50"                       => "Fold the first rope into a bight."
  "rope 0,0 100,32 0,64"                       => "Fold the first rope into a bight."
  "rope 0,0 100,38 0,76"                       => "Lay out the first rope."
  "rope 0,0 100,0"                             => "Lay out the first rope."
  "rope 0,0 100,25 0,50\npost 150,25 radius 5" => "Fold the first rope into a bight."
  "rope 0,0 100,25 0,50\npost 70,25 radius 5"  => "Lay out the first rope."
  "rope 0,0 100,40 100,0 0,40\ncrossings over" => "Lay out the first rope."
}

test "an end that leaves a bight by its mouth, and comes in again, isn't said to go through it" {
  second = "second 200,400 200,200 0,200 -40,100 200,40 220,180\ncrossings under over"
  expect captions_of("{samples.bight}{second}")[2..] == [
    "Tuck the end under the edge of the bight, and into it.",
    "Pass the end over the edge of the bight, and into it.",
  ]
}

test "each rope counts only its own turns, and has its own standing part" {
  text = """
    post 0,0 radius 10
    rope -200,30 0,30 30,0 0,-30 -200,-30
    second -200,70 0,70 70,0 0,-70 -250,-70 -280,60 -150,130 -140,50 -130,0
    crossings over under
    """
  expect captions_of(text) == [
    "Lay out the first rope.",
    "Take the end counterclockwise round the post.",
    "Now lay out the standing part of the second rope.",
    "Take the end counterclockwise round the post.",
    "Pass the end over the standing part, to close an overhand loop.",
    "Tuck the end under the first rope.",
  ]
}

test "the first rope's steps are those that it has by itself" (seed: u32, size: u8) {
  var both = samples.two_scribbles(seed, 2 + size % 7)

  // These two posts set the scale, with or without the second rope.
  for at in [-50.0, 150.0] {
    both.posts.push(sketch.Post { center: vec2(at, at), radius: 1.0 })
  }

  both.levels = Diagram.of(both).crossings.map(crossing => Level.all[crossing.later % 2])
  page = Diagram.of(sketch.Sketch { ..both, second: none })
  alone = write(steps.divide(page, both.levels[..page.crossings.size]), both.posts.size)
  lines = write(steps.divide(Diagram.of(both), both.levels), both.posts.size)
  expect lines[1..alone.size] == alone[1..]
  expect lines[alone.size] == "Now lay out the standing part of the second rope."
}

test "a name isn't used until its whole stretch is laid, and till then a later line may do" {
  names = "name 0,170 470,160 my rope\nname 0,170 320,245 the tree\n"
  expect captions_of(samples.bowline + names)[1..] == [
    "Curl the end counterclockwise and pass it over the standing part, to make an overhand loop.",
    "Take the end counterclockwise round the post.",
    "Tuck the end up through the loop: under one side, then over the other.",
    "Tuck the end under the tree.",
    "Pass the end over the tree.",
    "Tuck the end down through the loop: over one side, then under the other.",
  ]
}

test "the two sides of a bight take no name from two lines, even if it's the same name" {
  halves = samples.reef + "name 0,240 465,200 the leg\nname 465,200 40,160 the leg\n"
  expect captions_of(halves)[2..] == [
    "Tuck the end up through the leg: under one side, then over the other.",
    "Tuck the end under both sides of the bight.",
    "Tuck the end down through the leg: over one side, then under the other.",
  ]

  expect captions_of(halves + "name 0,240 40,160 the hook")[3]
    == "Tuck the end under both sides of the hook."
}

test "a name whose two spots are the same is never used" {
  expect captions_of(samples.bowline + "name 0,170 0,170 the tip") == captions_of(samples.bowline)
}

// Puts a name in place of a caption's usual words for the rope that it crosses.
fn renamed(line: Str, name: Str) -> Text {
  var usual: List<Text> = ["the standing part", "the first rope", "the bight", "the loop", "itself"]
  if line.cut_text("from step ").1 is some(after) {
    number = after[..after.bytes.skip(0, ascii_set("0123456789"))]
    usual = ["the loop from step {number}", "the rope from step {number}"]
  }

  [words] = usual.filter(it => line.contains(it)) else panic("the caption names no rope")
  line.replace(words, name)
}

// Each name's points lie on the curve itself, so its places are known without a search.
test "a caption takes the first name whose stretch is laid and has all its crossings" (
  seed: u32,
  size: u8,
  has_second: Bool,
) {
  count = 3 + size % 6
  drawn = if has_second {
    samples.two_scribbles(seed, count)
  } else {
    samples.scribble(seed, 2 * count)
  }

  page = Diagram.of(drawn)
  (names, spots) = samples.random_names(seed, drawn)
  plan = steps.divide(page, drawn.levels)
  plain = write(plan, drawn.posts.size)

  for i, line in write(plan, drawn.posts.size, naming.locate_all(page, names)) {
    crossed = plan[i].passes().map(pass => pass.crossing.earlier)
    first = spots.find_where(((a, b)) => {
      crossed.size > 0
        and crossed.all(place => a <= place <= b or b <= place <= a)
        and max(a, b) < plan[i].start
    })

    expect line == if first is some(k) { renamed(plain[i], names[k].text) } else { plain[i] }
  }
}
