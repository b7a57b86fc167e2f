import ./loading { rope_of }
import ./samples

fn known_as(text: Str) -> List<Int> { readings(rope_of(text).beads).keys().sorted() }

// A bowline has two readings, because its end lies inside its big loop.
test known_as {
  "rope 0,0 9,0"       => [1]
  samples.overhand.replace("over under over", "over over over") => [1]
  samples.overhand     => [3]
  samples.figure_eight => [5]
  samples.bowline      => [9, 13]
}

test "a knot isn't kept if it comes undone, or turns into another" {
  overhand = rope_of(samples.overhand).beads
  expect is_kept(overhand, overhand)
  expect not is_kept(overhand, rope_of(each("rope 0,0 9,0", samples.figure_eight)).beads)
  expect not is_kept(rope_of(samples.bowline).beads, overhand)
  expect not is_kept(rope_of("rope 0,0 9,0").beads, overhand)
}

test "an end may come out of a loop on either side, but only a knotless rope may bury one" {
  cut_short = samples.overhand.replace(" 380,105 500,105", "").replace("under over", "under")
  expect known_as(cut_short) == [1, 3]

  (half_tied, tied, straight) =
    (rope_of(cut_short).beads, rope_of(samples.overhand).beads, rope_of("rope 0,0 9,0").beads)
  expect is_kept(half_tied, tied) and is_kept(half_tied, straight)
  expect is_kept(straight, half_tied) and not is_kept(tied, half_tied)
}

// Two strands that are twisted together, and joined, have their number of crossings as determinant.
test "the determinant of a twist with any odd number of crossings" (half: u8) {
  count = 2 * Int(half % 40) + 1
  route = List.filled_by(2 * count, i => {
    Visit { crossing: i % count, place: i, level: Level.all[i % 2] }
  })

  expect determinant(route) == count
}
