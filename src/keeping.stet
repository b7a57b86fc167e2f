// Finds the stretch of rope that a sketch asks to keep as an open loop.
import ./sketch { Refusal }
import ./weave { Visit }

// The rope between two places.
pub data Stretch { start: Int, end: Int }

// Returns the rope from the crossing before a place to the crossing after it.
pub fn stretch_at(route: [Visit], spot: Int) -> Stretch {
  claim succeeds
    == (route.any(visit => visit.place <= spot) and route.any(visit => visit.place > spot))
  claim if succeeds {
    result.start <= spot < result.end
      and route.any(visit => visit.place == result.start)
      and route.any(visit => visit.place == result.end)
      and every visit in route { not (result.start < visit.place < result.end) }
  }

  places = route.map(visit => visit.place)
  (some(start), some(end)) = (
    places.filter(place => place <= spot).max(),
    places.filter(place => place > spot).min(),
  ) else fail Refusal { message: "the spot to keep doesn't lie between two crossings" }

  Stretch { start, end }
}
