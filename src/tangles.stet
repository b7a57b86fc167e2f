// Tells one way of joining two ropes from another, as knots.stet does for one rope. The numbers
// that it goes by stay the same however the ropes are moved, unless something slips over an end.
import math { pi }
import vectors { Vec2, vec2 }
import ./beads
import ./chain { Chain }
import ./crossings { Crossing, places_per_link }
import ./knots
import ./layout
import ./polyline { Point }
import ./sketch { Level }
import ./weave { Visit }

// A direction for each end: the first rope's standing and moving ends, and then the second's.
pub type Headings = [Vec2<F64>; 4]

// Two ropes, of which the second starts at `second`.
pub data Pair { points: List<Point>, second: Int }

pub fn Pair.of(ropes: Chain) -> Pair {
  Pair {
    points: beads.to_points(ropes.beads),
    second: ropes.second else panic("expected two ropes"),
  }
}

// The bead at each end, in the order of `Headings`, and the bead next to it.
pub fn Pair.ends(self) -> [(Int, Int); 4] {
  last = @points.size - 1
  [(0, 1), (@second - 1, @second - 2), (@second, @second + 1), (last, last - 1)]
}

// Returns the way to each end from the middle of where the ropes cross each other, or if they
// don't, from the middle of them both.
pub fn Pair.outward(self) -> Headings {
  var spots = crossings.find(@points, @second)
    .filter(crossing => crossing.earlier < @second * places_per_link <= crossing.later)
    .map(crossing => crossing.point)
  if spots.is_empty() { spots = @points.map(point => point.xy()) }

  var center = vec2(0.0, 0.0)
  for spot in spots { center += spot / F64(spots.size) }

  // An end that's right at the middle can go any way.
  var headings: Headings = [vec2(1.0, 0.0); 4]
  for k, (end, _) in @ends() {
    if (@points[end].xy() - center).normalize() is some(way) { headings[k] = way }
  }

  headings
}

// A determinant for each two of the four ends.
type Reading = List<Int>

// There's a row for each crossing, and a column for each arc from one under or end to the next.
fn reading_of(route: [Visit], second_start: Int) -> Reading {
  size = route.size / 2 + 2
  var rows = List.filled(size - 2, List.filled(size, 0)), unders = 0
  for visit in route {
    arc = if visit.place < second_start { unders } else { unders + 1 }
    edit row = rows[visit.crossing]
    if visit.level is :over {
      row[arc] += 2
    } else {
      row[arc] -= 1
      row[arc + 1] -= 1
      unders += 1
    }
  }

  // Two more rows, each of which picks out the arc at one end, make the matrix square.
  joint = route.count(visit => visit.place < second_start and visit.level is :under)
  picks = [0, joint, joint + 1, size - 1].map(end => {
    List.filled_by(size, arc => if arc == end { 1 } else { 0 })
  })

  var reading = List<Int>()
  for i in 0..4 {
    for j in i + 1..4 {
      reading.push(knots.determinant_from(copy rows + [picks[i], picks[j]], 0))
    }
  }

  reading
}

// Whether rope surrounds a spot. If it does, then some way along the ropes, from a crossing back to
// that crossing, sweeps a whole circle about the spot.
fn Pair.surrounds(self, found: [Crossing], spot: Vec2<F64>) -> Bool {
  var swept: List<F64> = [0.0]
  for i in 1..@points.size {
    swept.push(swept[i - 1] + polyline.sweep(spot, @points[i - 1].xy(), @points[i].xy()))
  }

  // Crossings between the two ropes close a ring only in pairs.
  var first_shared: F64? = none
  for crossing in found {
    (i, j) = (crossing.earlier / places_per_link, crossing.later / places_per_link)
    var sweep = swept[j]
      + polyline.sweep(spot, @points[j].xy(), crossing.point)
      - swept[i]
      - polyline.sweep(spot, @points[i].xy(), crossing.point)
    if i < @second <= j {
      base = first_shared else sweep
      (first_shared, sweep) = (base, sweep - base)
    }

    if sweep.abs() > pi { return true }
  }

  false
}

fn Pair.has_buried_end(self) -> Bool {
  found = crossings.find(@points, @second)
  @ends().any(((end, next)) => @surrounds(found, @points[next].mix(@points[end], 1.01).xy()))
}

type Stop = end(Int) | crossing(Visit)

// Returns the ends in the order that they lead out of the knot, clockwise. There's no such order if
// an end is buried, or the ropes don't meet.
pub fn Pair.ends_in_order(self) -> List<Int>? {
  if @has_buried_end() { return none }
  (found, route) = (crossings.find(@points, @second), @route())
  joint = route.count(visit => visit.place < @second * places_per_link)

  // Walk along the outside of the ropes, turning left at each crossing and back at each end.
  stops = [Stop.end(0)]
    + route[..joint].map(visit => Stop.crossing(visit))
    + [Stop.end(1), Stop.end(2)]
    + route[joint..].map(visit => Stop.crossing(visit))
    + [Stop.end(3)]
  var order: List<Int> = [0], at = 1, step = 1
  while at != 0 {
    match stops[at] {
      :end(end) => {
        order.push(end)
        step = -step
      }
      :crossing(visit) => {
        crossing = found[visit.crossing]
        if crossing.heads_right == (visit.place == crossing.earlier) { step = -step }
        at = stops.find_where(
          stop => stop is :crossing(other) and other.crossing == visit.crossing and other != visit
        ) else panic("a crossing is visited twice")
      }
    }

    at += step
  }

  if order.size == 4 { order } else { none }
}

// Leads each end outward, over or under everything. They go as far as the ropes are
// long, which takes them clear.
fn Pair.led_out(self, levels: [Level]) -> Pair {
  headings = @outward()
  leads = List.filled_by(4, k => {
    end = @points[@ends()[k].0].xy()
    List.filled_by(@points.size, i => {
      Point.of(end + headings[k] * (beads.spacing * F64(i + 1)), knots.lift(levels[k]))
    })
  })

  first = leads[0].reversed() + @points[..@second] + leads[1]
  Pair { points: first + leads[2].reversed() + @points[@second..] + leads[3], second: first.size }
}

fn Pair.route(self) -> List<Visit> { layout.read_route(@points, @second) }

fn Pair.reading(self) -> Reading { reading_of(@route(), @second * places_per_link) }

// Returns the ways that the ropes can be taken to lie. There's just one, unless an end lies inside
// a loop, where it can matter whether the end is led out over the loop or under it.
fn Pair.ways_out(self) -> List<Pair> {
  if not @has_buried_end() { return [self] }
  List.filled_by(16, choice => {
    @led_out(List.filled_by(4, k => Level.all[(choice >> k) & 1]))
  })
}

// Whether the ropes read just as they would if the second lay on top of the first, or beneath it.
fn Pair.reads_as_unjoined(self) -> Bool {
  (route, start) = (@route(), @second * places_per_link)
  on_first = Set.of(route.filter(visit => visit.place < start).map(visit => visit.crossing))
  on_second = Set.of(route.filter(visit => visit.place >= start).map(visit => visit.crossing))
  Level.all.any(level => {
    stacked = route.map(visit => {
      if not (on_first.has(visit.crossing) and on_second.has(visit.crossing)) { return visit }
      Visit { ..visit, level: if visit.place < start { level.opposite() } else { level } }
    })

    reading_of(stacked, start) == reading_of(route, start)
  })
}

// Whether the overs and unders alone show that the ropes can't be parted while their ends are held.
// If not, they almost always can be, unless posts are in the way.
pub fn is_interlocked(ropes: Chain) -> Bool {
  Pair.of(ropes).ways_out().all(pair => not pair.reads_as_unjoined())
}

// Whether each rope still has the knot that it had by itself.
pub fn has_own_knots(before: Chain, after: Chain) -> Bool {
  polyline.ropes(before.beads.size, before.second)
    .all(rope => knots.is_kept(rope.slice(before.beads), rope.slice(after.beads)))
}

// Whether two ropes are still joined as they were.
pub fn is_kept(before: Chain, after: Chain) -> Bool {
  was = Set.of(Pair.of(before).ways_out().map(pair => pair.reading()))
  Pair.of(after).ways_out().all(pair => was.has(pair.reading())) and has_own_knots(before, after)
}
