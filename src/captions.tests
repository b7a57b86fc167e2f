import ./diagram { Diagram }
import ./samples

fn captions_of(text: Str) -> List<Text> {
  drawn = sketch.parse(text)
  write(steps.divide(Diagram.of(drawn), drawn.levels), drawn.posts.size)
}

fn overhand_with(levels: Str) -> List<Text> {
  captions_of(samples.overhand.replace("over under over", levels))
}

test "a figure-eight knot" {
  expect captions_of(samples.figure_eight) == [
    "Lay out the standing part of the rope.",
    "Curl the end counterclockwise and pass it over the standing part, to make an overhand loop.",
    "Tuck the end under the standing part.",
    "Tuck the end down through the loop: over one side, then under the other.",
  ]
}

test "a bowline" {
  expect captions_of(samples.bowline) == [
    "Lay out the standing part of the rope.",
    "Curl the end counterclockwise and pass it over the standing part, to make an overhand loop.",
    "Take the end counterclockwise round the post.",
    "Tuck the end up through the loop: under one side, then over the other.",
    "Tuck the end under the standing part.",
    "Pass the end over the standing part.",
    "Tuck the end down through the loop: over one side, then under the other.",
  ]
}

test "a clove hitch" {
  expect captions_of(samples.clove_hitch) == [
    "Lay out the standing part of the rope.",
    "Take the end counterclockwise round the post.",
    "Pass the end over the standing part, to close an overhand loop.",
    "Tuck the end under the edge of the loop, and into it.",
    "Take the end counterclockwise round the post again.",
    "Tuck the end under the edge of the loop, and out of it.",
    "Pass the end over the rope from step 4, to close an overhand loop.",
  ]
}

test "the words follow the overs and unders" {
  expect overhand_with("under over under")[1]
    == "Curl the end counterclockwise and tuck it under the standing part, to make an underhand loop."
  expect overhand_with("over over over")[2] == "Pass the end over both sides of the loop."
  expect overhand_with("over under under")[2] == "Tuck the end under both sides of the loop."
}

test "loops and posts are told apart when there are several" {
  expect captions_of(samples.two_posts)[1..] == [
    "Take the end counterclockwise round post 2.",
    "Pass the end over the standing part, to close an overhand loop.",
    "Curl the end counterclockwise and tuck it under itself, to make an underhand loop.",
    "Pass the end over the edge of the loop from step 4, and into it.",
  ]
}

test "a caption only mentions earlier steps, and loops that are closed" (seed: u32, size: u8) {
  drawn = samples.scribble(seed, 2 + size % 14)
  lines = write(steps.divide(Diagram.of(drawn), drawn.levels), drawn.posts.size)
  for index, line in lines {
    if line.contains("the loop") {
      expect lines[..index].any(before => before.contains("hand loop"))
    }

    (before, some(after)) = line.cut_text("from step ") else continue
    number = after[..after.bytes.skip(0, ascii_set("0123456789"))].to_int() else panic("no number")
    expect 1 <= number <= index
    if before.ends_with("loop ") { expect lines[number - 1].contains("hand loop") }
  }
}

test "the captions say the sketch's overs and unders, in order, and no others" (
  seed: u32,
  size: u8,
) {
  drawn = samples.scribble(seed, 2 + size % 14)
  var said = List<Level>()
  for line in write(steps.divide(Diagram.of(drawn), drawn.levels), drawn.posts.size) {
    for word in line.words() {
      level = Level.from_name(word) else continue
      said.grow_by(if line.contains("both sides") { 2 } else { 1 }, level)
    }
  }

  expect said == drawn.levels
}

// Returns the places between which a reader would look for the rope that a caption names.
fn rope_named(plan: [Step], index: Int, line: Str) -> (Int, Int) {
  if line.contains("itself") { return (plan[index].start, plan[index].end) }
  if line.contains("the standing part") { return (plan[0].start, plan[0].end) }

  var meant = plan[..index].filter(step => step.closed_loop() is not none)
  if line.cut_text("from step ").1 is some(after) {
    number = after[..after.bytes.skip(0, ascii_set("0123456789"))].to_int() else panic("no number")
    meant = [plan[..index][number - 1]]
  }

  [step] = meant else panic("it isn't clear which loop is meant")
  if line.contains("the rope from") { return (step.start, step.end) }
  closed = step.closed_loop() else panic("that step made no loop")
  (closed.start, closed.end)
}

test "each crossing is on the rope that its caption names" (seed: u32, size: u8) {
  drawn = samples.scribble(seed, 2 + size % 14)
  plan = steps.divide(Diagram.of(drawn), drawn.levels)
  for index, line in write(plan, drawn.posts.size) {
    for pass in plan[index].passes() {
      (start, end) = rope_named(plan, index, line)
      expect start <= pass.crossing.earlier < end
    }
  }
}

test "a turn is only made again if it's round the same post, the same way" {
  turn = Turn { post: 0, place: 0, is_clockwise: true }
  laid = [Step { start: 0, end: 0, action: :go_round(turn) }]
  expect going_round(laid, turn, 2) == "Take the end clockwise round post 1 again."
  expect going_round(laid, Turn { ..turn, post: 1 }, 2) == "Take the end clockwise round post 2."
  expect going_round(laid, Turn { ..turn, is_clockwise: false }, 2)
    == "Take the end counterclockwise round post 1."
}

test "two turns that are close together are told in the rope's order, and not the posts'" {
  text = """
    rope -589,0 -60,0 -30,0 0,0 8,3 11,10 9,18 2,22 -13,24 -22,29 -24,38 -20,46 -11,50 4,50
    post -11,36 radius 3
    post 0,11 radius 3
    """
  expect captions_of(text)[1..]
    == ["Take the end clockwise round post 2.", "Take the end counterclockwise round post 1."]
}
