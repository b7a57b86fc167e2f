import ./loading { rope_of }
import ./samples

fn read_as(text: Str) -> Reading { Pair.of(rope_of(text)).reading() }

// The first and last numbers are the determinant of the two rings that you get by splicing each
// rope's ends together. A reef knot's rings come apart, and only its other numbers show the knot.
test read_as {
  "rope 0,0 9,0\nsecond 0,5 9,5" => [0, 1, 1, 1, 1, 0]
  samples.hook                   => [2, 1, 1, 3, 1, 2]
  samples.reef                   => [0, 9, 9, 9, 9, 0]
  samples.reef_with("under over under over under over") => [6, 9, 3, 15, 9, 6]
}

test "ropes are interlocked only if no moves would part them" {
  (text, expected) = each(
    (samples.reef, true),
    (samples.sheet_bend, true),
    (samples.hook, true),
    (samples.reef_with("over over under under over over"), false),
    (samples.hook.replace("under over", "under under"), false),
    (samples.across_a_loop, false),
    ("{samples.overhand}second 0,400 500,400", false),
  )
  expect is_interlocked(rope_of(text)) == expected
}

test "a bend isn't kept if it comes undone, or turns into another" {
  reef = rope_of(samples.reef)
  expect is_kept(reef, reef)
  other = each(
    "over over under under over over",
    "under over under over under over",
    "under over over over over over",
  )
  expect not is_kept(reef, rope_of(samples.reef_with(other)))
}

test "an end is buried only if rope goes all the way round it" {
  (text, expected) = each(
    (samples.reef, false),
    (samples.sheet_bend, false),
    ("{samples.bight}second 300,400 300,200\ncrossings under", false),
    (samples.sheet_bend.replace(" 430,50 455,-20", "").replace("under over\n", "under\n"), true),
    ("{samples.overhand}second 230,-50 230,100\ncrossings over", true),
  )
  expect Pair.of(rope_of(text)).has_buried_end() == expected
}

fn order_of(text: Str) -> List<Int>? { Pair.of(rope_of(text)).ends_in_order() }

test "the ends are listed as they lead out of the knot, wherever they go after that" {
  expect order_of(samples.reef) == [0, 1, 3, 2]
  expect order_of("{samples.reef}second 700,200 720,330 600,420") == [0, 1, 3, 2]
  expect order_of("rope 0,0 100,0\nsecond 50,-50 50,50\ncrossings over") == [0, 2, 1, 3]
  expect order_of("{samples.overhand}second 230,-50 230,100\ncrossings over") is none
}
