// Whole lessons, word for word, as `steps` prints them. captions.tests has the rules behind the
// words.
import server/scenarios
import ./running { expect_steps }
import ./samples

// One rope

const overhand_steps = """
  1. Lay out the standing part of the rope.
  2. Curl the end counterclockwise and pass it over the standing part, to make an overhand loop.
  3. Tuck the end up through the loop: under one side, then over the other.
  4. Hold the standing part, and pull the end until the knot is snug.
  """

test "teaches an overhand knot" with scenarios { expect_steps(samples.overhand, overhand_steps) }

test "teaches a figure-eight without its last tuck, which comes straight" with scenarios {
  set_time_limit(120s)
  expected = """
    1. Lay out the standing part of the rope.
    2. Curl the end clockwise and pass it over the standing part, to make an overhand loop.
    3. Tuck the end under the standing part.
    4. Hold the standing part, and pull the end. Nothing holds, so the rope comes straight.
    """
  expect_steps(samples.untucked, expected)
}

// Posts

test "teaches a round turn, whose second time round the post is again" with scenarios {
  input = """
    post 0,0 radius 30
    rope 70,-350 70,-135 70,0 53,53 0,80 -60,60 -90,0 -67,-67 0,-100 74,-74 110,0 81,81 0,120
    rope -88,88 -130,0 -95,-95 0,-140 103,-103 150,0 150,135 150,350
    crossings over over
    """
  expected = """
    1. Lay out the standing part of the rope.
    2. Take the end clockwise round the post.
    3. Pass the end over the standing part, to close an overhand loop.
    4. Take the end clockwise round the post again.
    5. Pass the end over the standing part.
    6. Hold the standing part, and pull the end until the rope is taut.
    """
  expect_steps(input, expected)
}

test "says that a rope jams if posts are in its end's way" with scenarios {
  expected = """
    1. Lay out the standing part of the rope.
    2. Hold the standing part, and pull the end until the rope jams.
    """
  expect_steps(samples.jamming, expected)
}

test "a post beside the rope doesn't make a knot of one that's tied wrongly" with scenarios {
  tied = "{samples.overhand}post 450,170 radius 25\n"
  taut = """
    1. Lay out the standing part of the rope.
    2. Curl the end counterclockwise and pass it over the standing part, to make an overhand loop.
    3. Tuck the end down through the loop: over one side, then under the other.
    4. Hold the standing part, and pull the end until the rope is taut.
    """
  (levels, expected) = each(("over under over", overhand_steps), ("over over under", taut))
  expect_steps(tied.replace("over under over", levels), expected)
}

test "goes round the corners of a square in the rope's order" with scenarios {
  expected = """
    1. Lay out the standing part of the rope.
    2. Take the end clockwise round post 2.
    3. Take the end clockwise round post 3.
    4. Take the end clockwise round post 4.
    5. Pass the end over the standing part, to close an overhand loop.
    6. Hold the standing part, and pull the end until the rope is taut.
    """
  expect_steps(samples.roped_square, expected)
}

test "goes round a post inside a U only if the end turns in behind it" with scenarios {
  start = """
    post 200,200 radius 40
    post 600,200 radius 40
    rope -100,290 200,290 600,290 690,200 600,110 200,110
    """
  past_it = """
    1. Lay out the standing part of the rope.
    2. Take the end counterclockwise round post 2.
    3. Hold the standing part, and pull the end until the rope is taut.
    """
  round_it = """
    1. Lay out the standing part of the rope.
    2. Take the end counterclockwise round post 2.
    3. Take the end counterclockwise round post 1.
    4. Pass the end over the standing part, to close an overhand loop.
    5. Hold the standing part, and pull the end until the rope is taut.
    """
  (rest, expected) = each(("-100,110", past_it), ("110,200 60,420\ncrossings over", round_it))
  expect_steps("{start} {rest}", expected)
}

test "tells both turns of a cow hitch, though there's another post" with scenarios {
  expected = """
    1. Lay out the standing part of the rope.
    2. Take the end clockwise round post 2.
    3. Pass the end over the standing part, to close an overhand loop.
    4. Tuck the end under the standing part.
    5. Take the end counterclockwise round post 2.
    6. Tuck the end under the rope from step 4, to close an underhand loop.
    7. Pass the end over the edge of the loop from step 6, and out of it.
    8. Hold the standing part, and pull the end until the knot is snug.
    """
  expect_steps("title Cow hitch\npost 0,-300 radius 5\n{samples.cow_hitch}", expected)
}

// Kept loops

test "teaches a bowline whose loop is kept" with scenarios {
  set_time_limit(120s)
  expected = """
    1. Lay out the standing part of the rope.
    2. Curl the end counterclockwise and pass it over the standing part, to make an overhand loop.
    3. Take the end counterclockwise round the post.
    4. Tuck the end up through the loop: under one side, then over the other.
    5. Tuck the end under the standing part.
    6. Pass the end over the standing part.
    7. Tuck the end down through the loop: over one side, then under the other.
    8. Keep the loop open, and pull until the knot is snug.
    """
  expect_steps(samples.kept_bowline, expected)
}

test "keeps a bowline's loop with no post in it, and with the keep line first" with scenarios {
  set_time_limit(120s)
  input = "keep 600,400\n" + samples.bowline.replace("post 620,200 radius 70\n", "")
  expected = """
    1. Lay out the standing part of the rope.
    2. Curl the end counterclockwise and pass it over the standing part, to make an overhand loop.
    3. Tuck the end up through the loop: under one side, then over the other.
    4. Tuck the end under the standing part.
    5. Pass the end over the standing part.
    6. Tuck the end down through the loop: over one side, then under the other.
    7. Keep the loop open, and pull until the knot is snug.
    """
  expect_steps(input, expected)
}

// Two ropes

const reef_steps = """
  1. Fold the first rope into a bight.
  2. Now lay out the standing part of the second rope.
  3. Tuck the end up through the bight: under one side, then over the other.
  4. Tuck the end under both sides of the bight.
  5. Tuck the end down through the bight: over one side, then under the other.
  6. Hold the first rope, and pull the second until the knot is snug.
  """

test "teaches a reef knot" with scenarios { expect_steps(samples.reef, reef_steps) }

test "teaches a sheet bend" with scenarios {
  expected = """
    1. Fold the first rope into a bight.
    2. Now lay out the standing part of the second rope.
    3. Tuck the end up through the bight: under one side, then over the other.
    4. Tuck the end under both sides of the bight.
    5. Pass the end over the edge of the bight, and into it.
    6. Tuck the end under the rope from step 3, to close an underhand loop.
    7. Pass the end over the edge of the bight, and out of it.
    8. Hold the first rope, and pull the second until the knot is snug.
    """
  expect_steps(samples.sheet_bend, expected)
}

test "calls two ropes that are only hooked together taut" with scenarios {
  expected = """
    1. Fold the first rope into a bight.
    2. Now lay out the standing part of the second rope.
    3. Tuck the end up through the bight: under one side, then over the other.
    4. Hold the first rope, and pull the second until the ropes are taut.
    """
  expect_steps(samples.hook, expected)
}

test "says that nothing joins two ropes that go over and under, but don't catch" with scenarios {
  expected = """
    1. Fold the first rope into a bight.
    2. Now lay out the standing part of the second rope.
    3. Pass the end over both sides of the bight.
    4. Tuck the end under both sides of the bight.
    5. Pass the end over both sides of the bight.
    6. Hold the first rope, and pull the second. Nothing joins the two ropes.
    """
  expect_steps(samples.reef_with("over over under under over over"), expected)
}

test "says that nothing joins a rope to one that it only lies on" with scenarios {
  expected = """
    1. Lay out the first rope.
    2. Curl the end counterclockwise and tuck it under the standing part, to make an underhand loop.
    3. Now lay out the standing part of the second rope.
    4. Pass the end over both sides of the loop.
    5. Pass the end over the first rope.
    6. Hold the first rope, and pull the second. Nothing joins the two ropes.
    """
  expect_steps(samples.across_a_loop, expected)
}

// Names

test "teaches a bowline with the rabbit hole and the tree" with scenarios {
  set_time_limit(120s)
  input = samples.named_bowline
  expected = """
    1. Lay out the standing part of the rope.
    2. Curl the end counterclockwise and pass it over the tree, to make an overhand loop.
    3. Take the end counterclockwise round the post.
    4. Tuck the end up through the rabbit hole: under one side, then over the other.
    5. Tuck the end under the tree.
    6. Pass the end over the tree.
    7. Tuck the end down through the rabbit hole: over one side, then under the other.
    8. Keep the loop open, and pull until the knot is snug.
    """
  expect_steps(input, expected)
}

test "names a bight and part of the second rope, from spots in either order" with scenarios {
  input = samples.sheet_bend
    + "name 40,160 0,240 the thick hook\n"
    + "name 640,215   330,175   its  own standing   part\n"
  expected = """
    1. Fold the first rope into a bight.
    2. Now lay out the standing part of the second rope.
    3. Tuck the end up through the thick hook: under one side, then over the other.
    4. Tuck the end under both sides of the thick hook.
    5. Pass the end over the edge of the thick hook, and into it.
    6. Tuck the end under its own standing part, to close an underhand loop.
    7. Pass the end over the edge of the thick hook, and out of it.
    8. Hold the first rope, and pull the second until the knot is snug.
    """
  expect_steps(input, expected)
}

test "tells the parts of the first rope apart by their names" with scenarios {
  input = samples.carrick_bend
    + "name -80,20 205,220 the first rope's standing part\n"
    + "name 165,215 -80,380 the tail\n"
  expected = """
    1. Lay out the first rope.
    2. Curl the end counterclockwise and pass it over the first rope's standing part, to make an overhand loop.
    3. Now lay out the standing part of the second rope.
    4. Pass the end over both sides of the loop.
    5. Tuck the end under the first rope's standing part.
    6. Pass the end over the tail.
    7. Tuck the end under the edge of the loop, and into it.
    8. Pass the end over the rope from step 4, to close an overhand loop.
    9. Tuck the end under the edge of the loop from step 2, and out of it.
    10. Hold the first rope, and pull the second until the knot is snug.
    """
  expect_steps(input, expected)
}

test "takes the earliest name that would do, just as it was typed" with scenarios {
  input = "name 0,150 150,155 the line to the boat\n"
    + samples.figure_eight
    + "name 0,150 250,190 the <main> line & reel\n"
  expected = """
    1. Lay out the standing part of the rope.
    2. Curl the end counterclockwise and pass it over the <main> line & reel, to make an overhand loop.
    3. Tuck the end under the line to the boat.
    4. Tuck the end down through the loop: over one side, then under the other.
    5. Hold the standing part, and pull the end until the knot is snug.
    """
  expect_steps(input, expected)
}

test "doesn't call both sides of a bight by the name of one" with scenarios {
  expect_steps(samples.reef + "name 0,240 360,310 the long leg\n", reef_steps)
}
