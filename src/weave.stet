// Applies the sketch's overs and unders to its crossings.
import ./crossings { Crossing }
import ./sketch { Level, Refusal }

// One of the two times that the rope passes a crossing.
pub data Visit { crossing: Int, place: Int, level: Level }

// Rope that's only ever laid on top of what's there, or only ever beneath it, has no knot in it.
pub fn is_woven(levels: [Level]) -> Bool { levels.has(:over) and levels.has(:under) }

spec fn times_visited(route: [Visit], crossing: Int, level: Level) -> Int {
  route.count(visit => visit.crossing == crossing and visit.level == level)
}

// The sketch gives the level of the later visit, and the earlier one has the other level.
spec fn is_as_sketched(visit: Visit, found: [Crossing], levels: [Level]) -> Bool {
  0 <= visit.crossing < min(found.size, levels.size)
    and visit.place
      == if visit.level == levels[visit.crossing] {
        found[visit.crossing].later
      } else {
        found[visit.crossing].earlier
      }
}

// Returns every visit to a crossing, in order along the rope.
pub fn visits(found: [Crossing], levels: [Level]) -> List<Visit> {
  claim fails == (found.size != levels.size)
  claim if succeeds {
    every crossing in 0..found.size {
      times_visited(result, crossing, :over) == 1 and times_visited(result, crossing, :under) == 1
    }
  }

  claim if succeeds {
    every visit in result { is_as_sketched(visit, found, levels) }
  }

  claim if succeeds {
    every i in 1..result.size { result[i - 1].place <= result[i].place }
  }

  if found.size != levels.size {
    count = found.size.with_noun("crossing", "crossings")
    fail Refusal {
      message: "the rope has {count}, but the sketch says over or under for {levels.size}",
    }
  }

  var route = List<Visit>()
  for crossing, level in levels {
    invariant every other: Int {
      times_visited(route, other, :over) == (if 0 <= other < crossing { 1 } else { 0 })
        and times_visited(route, other, :under) == (if 0 <= other < crossing { 1 } else { 0 })
    }

    route.push(Visit { crossing, place: found[crossing].earlier, level: level.opposite() })
    route.push(Visit { crossing, place: found[crossing].later, level })
  }

  route.sort_by(visit => visit.place)
  route
}
