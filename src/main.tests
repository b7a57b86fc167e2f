// The commands, their files and their exit codes. transcripts.tests has whole lessons.
import server/scenarios { CommandResult, run_command }
import ./running { with_tool }
import ./samples

fn refused(reason: Str) -> CommandResult {
  CommandResult { exit_code: 1, stderr: "knot: {reason}\n" }
}

// Input and output

test "reads a sketch from a file or from standard input" with scenarios {
  with_tool(() => {
    expect run_command("crossings line")
      == CommandResult { stdout: "The rope never crosses itself.\n" }
    expect run_command("crossings -", input: "rope 0,0 9,0")
      == CommandResult { stdout: "The rope never crosses itself.\n" }

    scenarios.write_file("line.knot", "# A slack line\nrope 0,0 50,20 100,0\n")
    expect run_command("crossings line.knot")
      == CommandResult { stdout: "The rope never crosses itself.\n" }
  })
}

test "a bad sketch exits with 1, and a missing one with 2" with scenarios {
  with_tool(() => {
    expect run_command("crossings -", input: "rope 0,0")
      == refused("the rope needs at least two different points")

    scenarios.write_file("latin", [u8(0xe9)])
    expect run_command("steps latin") == refused("the sketch isn't UTF-8 text")

    expect run_command("crossings x")
      == CommandResult { exit_code: 2, stderr: "knot: \"x\": no such file or folder\n" }
  })
}

test "says so when the overs and unders make no knot" with scenarios {
  with_tool(() => {
    input = samples.overhand.replace("over under over", "over over over")
    expect run_command("steps -", input: input).stdout.ends_with("so the rope comes straight.\n")
  })
}

test "the map numbers the crossings of a sketch that has no overs or unders yet" with scenarios {
  with_tool(() => {
    input = samples.overhand.replace("crossings over under over", "")
    expect run_command("lesson -", input: input)
      == refused("the rope has 3 crossings, but the sketch says over or under for 0")

    svg = run_command("map -", input: input).stdout
    expect svg.count("<circle class='tag'") == 3 and svg.contains(">3</text>")
  })
}

test "lists the first rope's own crossings, and then those that the second makes" with scenarios {
  with_tool(() => {
    expect run_command("crossings -", input: samples.across_a_loop)
      == CommandResult { stdout: "1. at 176,245\n2. at 340,65\n3. at 162,178\n4. at 47,251\n" }
  })
}

// Saving a picture

test "prints the lesson or saves it, but never over the sketch" with scenarios {
  with_tool(() => {
    printed = run_command("lesson line").stdout
    expect printed.starts_with("<svg ") and printed.contains("Lay out the standing part")
    expect run_command("lesson line -o out.svg") == CommandResult {}
    expect scenarios.read_file("out.svg") == printed

    expect run_command("lesson line -o ./line") == refused("the picture would overwrite the sketch")
    expect scenarios.read_file("line") == running.line
  })
}

test "a knot's own file is left as it was, when its lesson would replace it" with scenarios {
  with_tool(() => {
    scenarios.write_file("overhand.knot", samples.overhand)
    expect run_command("lesson overhand.knot -o overhand.knot")
      == refused("the picture would overwrite the sketch")
    expect scenarios.read_file("overhand.knot") == samples.overhand
  })
}

test "however the sketch is given, a picture replaces any file but the sketch" with scenarios {
  with_tool(() => {
    text = running.line
    command = "{each("lesson", "map")} {each("line", "./line", "-")}"
    expect run_command("{command} -o {each("line", "./line")}", input: text)
      == refused("the picture would overwrite the sketch")
    expect scenarios.read_file("line") == text

    scenarios.write_file("out.svg", each("", "<svg/>", "x".repeat(text.size)))
    expect run_command("{command} -o out.svg", input: text) == CommandResult {}
    expect scenarios.read_file("out.svg") == run_command(command, input: text).stdout
  })
}

// Words in a picture

test "a lesson with no title isn't headed as a knot if its rope comes straight" with scenarios {
  with_tool(() => {
    expect not run_command("lesson line").stdout.contains("knot")
    expect run_command("map line").stdout.contains("<title>A knot</title>")

    input =
      each("title A knot\nrope 0,0 9,0", samples.overhand.replace("title ", "# "), samples.hook)
    expect run_command("lesson -", input: input).stdout.contains("<title>A knot</title>")
  })
}

test "a title can't add markup to the picture" with scenarios {
  with_tool(() => {
    svg = run_command("lesson -", input: "title <script>&\nrope 0,0 9,0").stdout
    expect svg.contains("&lt;script&gt;&amp;") and not svg.contains("<script")
  })
}

test "a name can't add markup to the picture" with scenarios {
  with_tool(() => {
    input = "{samples.overhand}name 0,250 200,240 <script>&amp;"
    svg = run_command("lesson -", input: input).stdout
    expect svg.contains("&lt;script&gt;&amp;amp;,") and not svg.contains("<script")
  })
}

// Refusals

test "a sketch that can't be tied is refused with the reason, and no steps" with scenarios {
  set_time_limit(120s)
  (input, reason) = each(
    (
      samples.overhand.replace("over under over", "over under"),
      "the rope has 3 crossings, but the sketch says over or under for 2",
    ),
    ("rope 0,0 100,0\npost 50,0 radius 10\n", "the rope runs into a post near 40,0"),
    (
      "{samples.figure_eight}rope 650,250 500,420 0,420 -708,208\n",
      "the knot slips off an end as it's pulled, so draw its ends leading out on opposite sides",
    ),
  )
  with_tool(() => {
    expect run_command("steps -", input: input) == refused(reason)
  })
}

test "every command refuses a second rope without two different points" with scenarios {
  with_tool(() => {
    command = "{each("lesson", "steps", "map", "crossings")} -"
    input = "rope 0,100 400,100\n{each("second", "second 200,0", "second 200,0 200,0")}\n"
    expect run_command(command, input: input)
      == refused("the second rope needs at least two different points")
  })
}

test "every command refuses a wrong keep line, or a second one" with scenarios {
  with_tool(() => {
    command = "{each("lesson", "steps", "map", "crossings")} -"
    expect run_command(command, input: "rope 0,0 9,0\nkeep 1,1 2,2")
      == refused("line 2: expected one point, as in 'keep 40,25'")

    expect run_command(command, input: "{samples.bowline}keep 735,200\nkeep 280,20\n")
      == refused("line 8: a sketch can have only one keep line")
  })
}

test "every command refuses a name line without two points and a short name" with scenarios {
  wrong_length = "expected a name of 1 to 30 characters after the two points"
  (line, reason) = each(
    ("name 620,240 560,240 the second rope's standing part", wrong_length),
    ("name 620,240 560,240", wrong_length),
    ("name 620,240 the end", "expected a point such as 40,25, but found 'the'"),
  )
  with_tool(() => {
    command = "{each("lesson", "steps", "map", "crossings")} -"
    expect run_command(command, input: samples.reef + line) == refused("line 5: {reason}")
  })
}

test "a loop is kept only between two crossings, and in a knot that would hold" with scenarios {
  set_time_limit(120s)
  between = "the spot to keep doesn't lie between two crossings"
  nothing_holds = "nothing holds the loop, since this rope doesn't pull into a snug knot"
  no_knot = samples.overhand.replace("over under over", "over over under")
  (input, reason) = each(
    ("{samples.bowline}keep 470,160", between),
    ("{no_knot}keep 0,250", between),
    ("{samples.jamming}\nkeep 62,47", between),
    ("{no_knot}keep 250,15", nothing_holds),
    ("{no_knot}post 450,170 radius 25\nkeep 250,15", nothing_holds),
    ("{samples.plain_turn}\nkeep 50,-35", nothing_holds),
  )
  with_tool(() => {
    expect run_command(each("steps -", "lesson -"), input: input) == refused(reason)
  })
}

test "a keep line with a second rope is refused, but only where it would matter" with scenarios {
  with_tool(() => {
    input = "{samples.reef}keep 465,200\n"
    expect run_command(each("steps -", "lesson -"), input: input)
      == refused("a loop can be kept only in a sketch with one rope")

    command = each("map -", "crossings -")
    expect run_command(command, input: input)
      == CommandResult { stdout: run_command(command, input: samples.reef).stdout }
  })
}

test "a name's two spots have to be on the same rope" with scenarios {
  with_tool(() => {
    input = "{samples.reef}name {each("0,240 620,240", "620,240 0,240")} the join\n"
    expect run_command(each("steps -", "lesson -"), input: input)
      == refused("the two spots for 'the join' have to be on the same rope")
  })
}

// Lines that only a lesson heeds

test "a keep line changes nothing in the map or the crossings, wherever it points" with scenarios {
  with_tool(() => {
    command = each("map -", "crossings -")
    input = "{samples.bowline}keep {each("735,200", "470,160", "-9000,9000")}\n"
    expect run_command(command, input: input)
      == CommandResult { stdout: run_command(command, input: samples.bowline).stdout }
  })
}

test "a name changes nothing in the map or the crossings, wherever it points" with scenarios {
  expected = """
    1. at 460,240
    2. at 300,288
    3. at 140,240
    4. at 140,160
    5. at 300,112
    6. at 460,160

    """
  with_tool(() => {
    input = "{samples.reef}name 0,240 {each("620,240", "360,310", "-9000,9000")} the join\n"
    expect run_command("crossings -", input: input) == CommandResult { stdout: expected }
    expect run_command("map -", input: input)
      == CommandResult { stdout: run_command("map -", input: samples.reef).stdout }
  })
}
