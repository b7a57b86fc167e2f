const link = 40_000

// A hairpin of two strands that are `width` apart. It has no beads beyond x = 10 links.
fn hairpin(width: Int) -> List<Bead> {
  var beads = List.filled_by(10, i => Bead { x: i * link, y: 0, z: 0 })
  beads.extend([
    Bead { x: 9 * link + 22_000, y: 31_000, z: 0 },
    Bead { x: 9 * link + 22_000, y: width - 31_000, z: 0 },
  ])
  beads + List.filled_by(10, i => Bead { x: (9 - i) * link, y: width, z: 0 })
}

fn shifted(beads: [Bead], y: Int) -> List<Bead> {
  beads.map(bead => Bead { ..bead, y: bead.y + y })
}

test "strands may touch, but not overlap" {
  var rope = Chain(hairpin(diameter + 1), [])
  expect rope.move_to(hairpin(diameter))
  expect not rope.move_to(hairpin(diameter - 1))
  expect rope.beads == hairpin(diameter)
  expect Chain(hairpin(diameter - 1), []) fails Fault { bead: 0 }
}

test "rope stops at a post, and can't jump to its far side" {
  start = hairpin(diameter)
  var rope = Chain(start, [Pillar { x: link, y: -diameter, radius: diameter / 2 }])
  expect not rope.move_to(shifted(start, -1))
  expect not rope.move_to(shifted(start, -5 * diameter))
  expect rope.move_to(shifted(start, max_move))
}

test "a chain can't have a gap for a strand to slip through" {
  var beads = hairpin(diameter)
  beads[0].x -= link
  expect Chain(beads, []) fails Fault { bead: 1 }
}

// The chain once took these beads, since it only measured a link along each axis. The first link
// and the fourth cross at the origin.
test "a chain can't cross itself in a kink of a few beads" {
  beads = [(-40, -40, -40), (1, 1, 1), (0, 36, 0), (-1, 1, -1), (40, -40, 40)].map(
    ((x, y, z)) => Bead { x: 1000 * x, y: 1000 * y, z: 1000 * z }
  )
  expect Chain(beads, []) fails Fault { bead: 1 }
}

test "a move can't stretch a link or crush it" {
  (length, is_taken) =
    each((min_link - 1, false), (min_link, true), (max_link, true), (max_link + 1, false))
  var beads = hairpin(diameter), rope = Chain(beads, [])
  beads[0].x = beads[1].x - length
  expect rope.move_to(beads) == is_taken
}

test "a move can't drop a bead" {
  var rope = Chain(hairpin(diameter), [])
  expect not rope.move_to(hairpin(diameter)[..21])
}

fn line_from(x: Int, y: Int) -> List<Bead> {
  List.filled_by(10, i => Bead { x: x + i * link, y, z: 0 })
}

test "two ropes need no link between them, and may touch but not overlap" {
  first = line_from(0, 0)
  var ropes = Chain(first + line_from(0, diameter + 1), [], second: 10)
  expect ropes.move_to(first + line_from(0, diameter))
  expect not ropes.move_to(first + line_from(0, diameter - 1))
  expect not ropes.move_to(first + line_from(0, -diameter))
}

test "the end of one rope can't overlap the start of the other, though they're next in the list" {
  expect Chain(line_from(0, 0) + line_from(10 * link, 0), [], second: 10) fails Fault { bead: 8 }
}
