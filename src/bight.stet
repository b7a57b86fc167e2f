// A first rope that's only folded, which the second rope can go into and out of as if it were a
// loop.
import ./crossings { Crossing, places_per_link }
import ./diagram { Diagram }
import ./polyline
import ./sketch { Level }
import ./stretch { Run }
import ./turns

pub fn is_first_rope(page: Diagram, levels: [Level]) -> Bool {
  second = page.second else return false
  rope = page.curve[..second]
  page.crossings.all(crossing => crossing.later >= second * places_per_link)
    and turns.made_by(page, levels, Run { start: 0, end: second }).is_empty()
    and 3.0 * (rope[second - 1] - rope[0]).length() < polyline.length(rope)
}

// Whether the second rope goes into the bight at one of their crossings. The line that closes the
// bight may cut across it, so the inside isn't always on the same side of the rope.
pub fn is_entered_at(page: Diagram, crossing: Crossing) -> Bool {
  ring = page.curve[..page.second else panic("a bight has a second rope")]
  link = crossing.earlier / places_per_link
  spot = ring[link].mix(ring[link + 1], 0.5).xy()

  // Seen from the link that's crossed, the rest of the ring sweeps clockwise if the inside is on
  // the link's right.
  var swept = 0.0
  for other in 0..ring.size {
    if other != link { swept += polyline.sweep_of_link(ring, other, spot) }
  }

  crossing.heads_right == (swept > 0.0)
}
