// These tests run the real main on a simulated machine.
import server/scenarios { CommandResult, run_command }
import ./samples

fn with_tool(scene: fn()) {
  scenarios.run(main, autostart: false, files: [("line", "rope 0,0 9,0\n")], scene)
}

test "reads a sketch from a file or from standard input" with scenarios {
  with_tool(() => {
    expect run_command("crossings line")
      == CommandResult { stdout: "The rope never crosses itself.\n" }
    expect run_command("crossings -", input: "rope 0,0 9,0")
      == CommandResult { stdout: "The rope never crosses itself.\n" }
  })
}

test "a bad sketch exits with 1, and a missing one with 2" with scenarios {
  with_tool(() => {
    expect run_command("crossings -", input: "rope 0,0") == CommandResult {
      exit_code: 1,
      stderr: "knot: the rope needs at least two different points\n",
    }

    scenarios.write_file("latin", [u8(0xe9)])
    expect run_command("steps latin")
      == CommandResult { exit_code: 1, stderr: "knot: the sketch isn't UTF-8 text\n" }

    expect run_command("crossings x")
      == CommandResult { exit_code: 2, stderr: "knot: \"x\": no such file or folder\n" }
  })
}

test "prints the steps of an overhand knot" with scenarios {
  expected = """
    1. Lay out the standing part of the rope.
    2. Curl the end counterclockwise and pass it over the standing part, to make an overhand loop.
    3. Tuck the end up through the loop: under one side, then over the other.
    4. Hold the standing part, and pull the end until the knot is snug.

    """
  with_tool(() => {
    expect run_command("steps -", input: samples.overhand) == CommandResult { stdout: expected }
  })
}

test "says so when the overs and unders make no knot" with scenarios {
  with_tool(() => {
    input = samples.overhand.replace("over under over", "over over over")
    expect run_command("steps -", input: input).stdout.ends_with("so the rope comes straight.\n")
  })
}

test "prints the lesson or saves it, but never over the sketch" with scenarios {
  with_tool(() => {
    printed = run_command("lesson line").stdout
    expect printed.starts_with("<svg ") and printed.contains("Lay out the standing part")
    expect run_command("lesson line -o out.svg") == CommandResult {}
    expect scenarios.read_file("out.svg") == printed

    expect run_command("lesson line -o ./line")
      == CommandResult { exit_code: 1, stderr: "knot: the picture would overwrite the sketch\n" }
    expect scenarios.read_file("line") == "rope 0,0 9,0\n"
  })
}

test "the map is never saved over the sketch either" with scenarios {
  with_tool(() => {
    expect run_command("map line -o line")
      == CommandResult { exit_code: 1, stderr: "knot: the picture would overwrite the sketch\n" }
    expect scenarios.read_file("line") == "rope 0,0 9,0\n"
  })
}

test "however the sketch is given, a picture replaces any file but the sketch" with scenarios {
  with_tool(() => {
    text = "rope 0,0 9,0\n"
    command = "{each("lesson", "map")} {each("line", "./line", "-")}"
    expect run_command("{command} -o {each("line", "./line")}", input: text)
      == CommandResult { exit_code: 1, stderr: "knot: the picture would overwrite the sketch\n" }
    expect scenarios.read_file("line") == text

    scenarios.write_file("out.svg", each("", "<svg/>", "x".repeat(text.size)))
    expect run_command("{command} -o out.svg", input: text) == CommandResult {}
    expect scenarios.read_file("out.svg") == run_command(command, input: text).stdout
  })
}

test "a title can't add markup to the picture" with scenarios {
  with_tool(() => {
    svg = run_command("lesson -", input: "title <script>&\nrope 0,0 9,0").stdout
    expect svg.contains("&lt;script&gt;&amp;") and not svg.contains("<script")
  })
}

test "the map numbers the crossings of a sketch that has no overs or unders yet" with scenarios {
  with_tool(() => {
    input = samples.overhand.replace("crossings over under over", "")
    expect run_command("lesson -", input: input) == CommandResult {
      exit_code: 1,
      stderr: "knot: the rope has 3 crossings, but the sketch says over or under for 0\n",
    }

    svg = run_command("map -", input: input).stdout
    expect svg.count("<circle class='tag'") == 3 and svg.contains(">3</text>")
  })
}

test "every command refuses a wrong keep line, or a second one" with scenarios {
  with_tool(() => {
    command = "{each("lesson", "steps", "map", "crossings")} -"
    expect run_command(command, input: "rope 0,0 9,0\nkeep 1,1 2,2") == CommandResult {
      exit_code: 1,
      stderr: "knot: line 2: expected one point, as in 'keep 40,25'\n",
    }

    expect run_command(command, input: "{samples.bowline}keep 735,200\nkeep 280,20\n")
      == CommandResult {
        exit_code: 1,
        stderr: "knot: line 8: a sketch can have only one keep line\n",
      }
  })
}

test "a keep line changes nothing in the map or the crossings, wherever it points" with scenarios {
  with_tool(() => {
    command = each("map -", "crossings -")
    input = "{samples.bowline}keep {each("735,200", "470,160", "-9000,9000")}\n"
    expect run_command(command, input: input)
      == CommandResult { stdout: run_command(command, input: samples.bowline).stdout }
  })
}

test "a loop is kept only between two crossings, and in a knot that would hold" with scenarios {
  set_time_limit(120s)
  between = "knot: the spot to keep doesn't lie between two crossings\n"
  nothing_holds = "knot: nothing holds the loop, since this rope doesn't pull into a snug knot\n"
  no_knot = samples.overhand.replace("over under over", "over over under")
  (input, stderr) = each(
    ("{samples.bowline}keep 470,160", between),
    ("{no_knot}keep 0,250", between),
    ("{samples.jamming}\nkeep 62,47", between),
    ("{no_knot}keep 250,15", nothing_holds),
    ("{samples.plain_turn}\nkeep 50,-35", nothing_holds),
  )
  with_tool(() => {
    expect run_command(each("steps -", "lesson -"), input: input)
      == CommandResult { exit_code: 1, stderr }
  })
}

test "prints the steps of a bowline whose loop is kept, wherever the line is" with scenarios {
  set_time_limit(120s)
  with_post = """
    1. Lay out the standing part of the rope.
    2. Curl the end counterclockwise and pass it over the standing part, to make an overhand loop.
    3. Take the end counterclockwise round the post.
    4. Tuck the end up through the loop: under one side, then over the other.
    5. Tuck the end under the standing part.
    6. Pass the end over the standing part.
    7. Tuck the end down through the loop: over one side, then under the other.
    8. Keep the loop open, and pull until the knot is snug.

    """
  without_post = """
    1. Lay out the standing part of the rope.
    2. Curl the end counterclockwise and pass it over the standing part, to make an overhand loop.
    3. Tuck the end up through the loop: under one side, then over the other.
    4. Tuck the end under the standing part.
    5. Pass the end over the standing part.
    6. Tuck the end down through the loop: over one side, then under the other.
    7. Keep the loop open, and pull until the knot is snug.

    """
  with_tool(() => {
    expect run_command("steps -", input: samples.kept_bowline)
      == CommandResult { stdout: with_post }
    input = "keep 600,400\n" + samples.bowline.replace("post 620,200 radius 70\n", "")
    expect run_command("steps -", input: input) == CommandResult { stdout: without_post }
  })
}

test "lists the first rope's own crossings, and then those that the second makes" with scenarios {
  with_tool(() => {
    expect run_command("crossings -", input: samples.across_a_loop)
      == CommandResult { stdout: "1. at 176,245\n2. at 340,65\n3. at 162,178\n4. at 47,251\n" }
  })
}

test "every command refuses a second rope without two different points" with scenarios {
  with_tool(() => {
    command = "{each("lesson", "steps", "map", "crossings")} -"
    input = "rope 0,100 400,100\n{each("second", "second 200,0", "second 200,0 200,0")}\n"
    expect run_command(command, input: input) == CommandResult {
      exit_code: 1,
      stderr: "knot: the second rope needs at least two different points\n",
    }
  })
}

test "prints the steps of a reef knot" with scenarios {
  expected = """
    1. Fold the first rope into a bight.
    2. Now lay out the standing part of the second rope.
    3. Tuck the end up through the bight: under one side, then over the other.
    4. Tuck the end under both sides of the bight.
    5. Tuck the end down through the bight: over one side, then under the other.
    6. Hold the first rope, and pull the second until the knot is snug.

    """
  with_tool(() => {
    expect run_command("steps -", input: samples.reef) == CommandResult { stdout: expected }
  })
}

test "prints the steps of a sheet bend" with scenarios {
  expected = """
    1. Fold the first rope into a bight.
    2. Now lay out the standing part of the second rope.
    3. Tuck the end up through the bight: under one side, then over the other.
    4. Tuck the end under both sides of the bight.
    5. Pass the end over the edge of the bight, and into it.
    6. Tuck the end under the rope from step 3, to close an underhand loop.
    7. Pass the end over the edge of the bight, and out of it.
    8. Hold the first rope, and pull the second until the knot is snug.

    """
  with_tool(() => {
    expect run_command("steps -", input: samples.sheet_bend) == CommandResult { stdout: expected }
  })
}

test "says that nothing joins two ropes that go over and under, but don't catch" with scenarios {
  expected = """
    1. Fold the first rope into a bight.
    2. Now lay out the standing part of the second rope.
    3. Pass the end over both sides of the bight.
    4. Tuck the end under both sides of the bight.
    5. Pass the end over both sides of the bight.
    6. Hold the first rope, and pull the second. Nothing joins the two ropes.

    """
  with_tool(() => {
    expect run_command("steps -", input: samples.reef_with("over over under under over over"))
      == CommandResult { stdout: expected }
  })
}

test "calls two ropes that are only hooked together taut" with scenarios {
  expected = """
    1. Fold the first rope into a bight.
    2. Now lay out the standing part of the second rope.
    3. Tuck the end up through the bight: under one side, then over the other.
    4. Hold the first rope, and pull the second until the ropes are taut.

    """
  with_tool(() => {
    expect run_command("steps -", input: samples.hook) == CommandResult { stdout: expected }
  })
}

test "says that nothing joins a rope to one that it only lies on" with scenarios {
  expected = """
    1. Lay out the first rope.
    2. Curl the end counterclockwise and tuck it under the standing part, to make an underhand loop.
    3. Now lay out the standing part of the second rope.
    4. Pass the end over both sides of the loop.
    5. Pass the end over the first rope.
    6. Hold the first rope, and pull the second. Nothing joins the two ropes.

    """
  with_tool(() => {
    expect run_command("steps -", input: samples.across_a_loop)
      == CommandResult { stdout: expected }
  })
}

test "a keep line with a second rope is refused, but only where it would matter" with scenarios {
  with_tool(() => {
    input = "{samples.reef}keep 465,200\n"
    expect run_command(each("steps -", "lesson -"), input: input) == CommandResult {
      exit_code: 1,
      stderr: "knot: a loop can be kept only in a sketch with one rope\n",
    }

    command = each("map -", "crossings -")
    expect run_command(command, input: input)
      == CommandResult { stdout: run_command(command, input: samples.reef).stdout }
  })
}

test "every command refuses a name line without two points and a short name" with scenarios {
  wrong_length = "expected a name of 1 to 30 characters after the two points"
  (line, reason) = each(
    ("name 620,240 560,240 the second rope's standing part", wrong_length),
    ("name 620,240 560,240", wrong_length),
    ("name 620,240 the end", "expected a point such as 40,25, but found 'the'"),
  )
  with_tool(() => {
    command = "{each("lesson", "steps", "map", "crossings")} -"
    expect run_command(command, input: samples.reef + line)
      == CommandResult { exit_code: 1, stderr: "knot: line 5: {reason}\n" }
  })
}

test "a name changes nothing in the map or the crossings, wherever it points" with scenarios {
  expected = """
    1. at 460,240
    2. at 300,288
    3. at 140,240
    4. at 140,160
    5. at 300,112
    6. at 460,160

    """
  with_tool(() => {
    input = "{samples.reef}name 0,240 {each("620,240", "360,310", "-9000,9000")} the join\n"
    expect run_command("crossings -", input: input) == CommandResult { stdout: expected }
    expect run_command("map -", input: input)
      == CommandResult { stdout: run_command("map -", input: samples.reef).stdout }
  })
}

test "teaches a bowline with the rabbit hole and the tree" with scenarios {
  set_time_limit(120s)
  input = samples.named_bowline
  expected = """
    1. Lay out the standing part of the rope.
    2. Curl the end counterclockwise and pass it over the tree, to make an overhand loop.
    3. Take the end counterclockwise round the post.
    4. Tuck the end up through the rabbit hole: under one side, then over the other.
    5. Tuck the end under the tree.
    6. Pass the end over the tree.
    7. Tuck the end down through the rabbit hole: over one side, then under the other.
    8. Keep the loop open, and pull until the knot is snug.

    """
  with_tool(() => {
    expect run_command("steps -", input: input) == CommandResult { stdout: expected }
  })
}

test "names a bight and part of the second rope, from spots in either order" with scenarios {
  input = samples.sheet_bend
    + "name 40,160 0,240 the thick hook\n"
    + "name 640,215   330,175   its  own standing   part\n"
  expected = """
    1. Fold the first rope into a bight.
    2. Now lay out the standing part of the second rope.
    3. Tuck the end up through the thick hook: under one side, then over the other.
    4. Tuck the end under both sides of the thick hook.
    5. Pass the end over the edge of the thick hook, and into it.
    6. Tuck the end under its own standing part, to close an underhand loop.
    7. Pass the end over the edge of the thick hook, and out of it.
    8. Hold the first rope, and pull the second until the knot is snug.

    """
  with_tool(() => {
    expect run_command("steps -", input: input) == CommandResult { stdout: expected }
  })
}

test "tells the parts of the first rope apart by their names" with scenarios {
  input = samples.carrick_bend
    + "name -80,20 205,220 the first rope's standing part\n"
    + "name 165,215 -80,380 the tail\n"
  expected = """
    1. Lay out the first rope.
    2. Curl the end counterclockwise and pass it over the first rope's standing part, to make an overhand loop.
    3. Now lay out the standing part of the second rope.
    4. Pass the end over both sides of the loop.
    5. Tuck the end under the first rope's standing part.
    6. Pass the end over the tail.
    7. Tuck the end under the edge of the loop, and into it.
    8. Pass the end over the rope from step 4, to close an overhand loop.
    9. Tuck the end under the edge of the loop from step 2, and out of it.
    10. Hold the first rope, and pull the second until the knot is snug.

    """
  with_tool(() => {
    expect run_command("steps -", input: input) == CommandResult { stdout: expected }
  })
}

test "doesn't call both sides of a bight by the name of one" with scenarios {
  input = samples.reef + "name 0,240 360,310 the long leg\n"
  expected = """
    1. Fold the first rope into a bight.
    2. Now lay out the standing part of the second rope.
    3. Tuck the end up through the bight: under one side, then over the other.
    4. Tuck the end under both sides of the bight.
    5. Tuck the end down through the bight: over one side, then under the other.
    6. Hold the first rope, and pull the second until the knot is snug.

    """
  with_tool(() => {
    expect run_command("steps -", input: input) == CommandResult { stdout: expected }
  })
}

test "takes the earliest name that would do, just as it was typed" with scenarios {
  input = "name 0,150 150,155 the line to the boat\n"
    + samples.figure_eight
    + "name 0,150 250,190 the <main> line & reel\n"
  expected = """
    1. Lay out the standing part of the rope.
    2. Curl the end counterclockwise and pass it over the <main> line & reel, to make an overhand loop.
    3. Tuck the end under the line to the boat.
    4. Tuck the end down through the loop: over one side, then under the other.
    5. Hold the standing part, and pull the end until the knot is snug.

    """
  with_tool(() => {
    expect run_command("steps -", input: input) == CommandResult { stdout: expected }
  })
}

test "a name's two spots have to be on the same rope" with scenarios {
  with_tool(() => {
    input = "{samples.reef}name {each("0,240 620,240", "620,240 0,240")} the join\n"
    expect run_command(each("steps -", "lesson -"), input: input) == CommandResult {
      exit_code: 1,
      stderr: "knot: the two spots for 'the join' have to be on the same rope\n",
    }
  })
}

test "a name can't add markup to the picture" with scenarios {
  with_tool(() => {
    input = "{samples.overhand}name 0,250 200,240 <script>&amp;"
    svg = run_command("lesson -", input: input).stdout
    expect svg.contains("&lt;script&gt;&amp;amp;,") and not svg.contains("<script")
  })
}

test "goes round the corners of a square in the rope's order" with scenarios {
  expected = """
    1. Lay out the standing part of the rope.
    2. Take the end clockwise round post 2.
    3. Take the end clockwise round post 3.
    4. Take the end clockwise round post 4.
    5. Pass the end over the standing part, to close an overhand loop.
    6. Hold the standing part, and pull the end until the rope is taut.

    """
  with_tool(() => {
    expect run_command("steps -", input: samples.roped_square) == CommandResult { stdout: expected }
  })
}

test "goes round a post inside a U only if the end turns in behind it" with scenarios {
  start = """
    post 200,200 radius 40
    post 600,200 radius 40
    rope -100,290 200,290 600,290 690,200 600,110 200,110
    """
  past_it = """
    1. Lay out the standing part of the rope.
    2. Take the end counterclockwise round post 2.
    3. Hold the standing part, and pull the end until the rope is taut.

    """
  round_it = """
    1. Lay out the standing part of the rope.
    2. Take the end counterclockwise round post 2.
    3. Take the end counterclockwise round post 1.
    4. Pass the end over the standing part, to close an overhand loop.
    5. Hold the standing part, and pull the end until the rope is taut.

    """
  with_tool(() => {
    expect run_command("steps -", input: "{start} 110,200 60,420\ncrossings over")
      == CommandResult { stdout: round_it }
    expect run_command("steps -", input: "{start} -100,110") == CommandResult { stdout: past_it }
  })
}

test "a post beside the rope doesn't make a knot of one that's tied wrongly" with scenarios {
  tied = "{samples.overhand}post 450,170 radius 25\n"
  wrong = tied.replace("over under over", "over over under")
  snug = """
    1. Lay out the standing part of the rope.
    2. Curl the end counterclockwise and pass it over the standing part, to make an overhand loop.
    3. Tuck the end up through the loop: under one side, then over the other.
    4. Hold the standing part, and pull the end until the knot is snug.

    """
  taut = """
    1. Lay out the standing part of the rope.
    2. Curl the end counterclockwise and pass it over the standing part, to make an overhand loop.
    3. Tuck the end down through the loop: over one side, then under the other.
    4. Hold the standing part, and pull the end until the rope is taut.

    """
  nothing_holds = "knot: nothing holds the loop, since this rope doesn't pull into a snug knot\n"
  (input, expected) = each(
    (tied, CommandResult { stdout: snug }),
    (wrong, CommandResult { stdout: taut }),
    ("{wrong}keep 250,15", CommandResult { exit_code: 1, stderr: nothing_holds }),
  )
  with_tool(() => { expect run_command("steps -", input: input) == expected })
}

test "a lesson with no title isn't headed as a knot if its rope comes straight" with scenarios {
  with_tool(() => {
    expect not run_command("lesson line").stdout.contains("knot")
    expect run_command("map line").stdout.contains("<title>A knot</title>")

    input =
      each("title A knot\nrope 0,0 9,0", samples.overhand.replace("title ", "# "), samples.hook)
    expect run_command("lesson -", input: input).stdout.contains("<title>A knot</title>")
  })
}

test "teaches a figure-eight without its last tuck, which comes straight" with scenarios {
  set_time_limit(120s)
  expected = """
    1. Lay out the standing part of the rope.
    2. Curl the end clockwise and pass it over the standing part, to make an overhand loop.
    3. Tuck the end under the standing part.
    4. Hold the standing part, and pull the end. Nothing holds, so the rope comes straight.

    """
  with_tool(() => {
    expect run_command("steps -", input: samples.untucked) == CommandResult { stdout: expected }
  })
}
