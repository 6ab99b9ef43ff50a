// Weighs time against transfers.

import ./itinerary { Itinerary }
import ./journey { Journey }
import ./query { Goal }

// Drops each journey that another matches or beats on both counts. Of equals, the first is kept.
pub fn unbeaten(journeys: [Journey], goal: Goal) -> List<Journey> {
  var kept = List<Journey>()
  for journey in journeys {
    if kept.any(other => is_as_good(other.itinerary, journey.itinerary, goal)) { continue }
    kept.retain(other => not is_as_good(journey.itinerary, other.itinerary, goal))
    kept.push(journey)
  }

  kept
}

fn is_as_good(a: Itinerary, b: Itinerary, goal: Goal) -> Bool {
  a.transfers <= b.transfers and match goal {
    :arrive_early => a.arrives <= b.arrives
    :leave_late => a.leaves >= b.leaves
  }
}
