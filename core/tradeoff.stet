// Weighs time against transfers.

import ./itinerary { Itinerary }
import ./journey { Journey }
import ./network { Network }
import ./promises { answers }
import ./query { Goal, Query }

pub spec fn none_beats_another(offers: [Journey], goal: Goal) -> Bool {
  every a in offers {
    every b in offers {
      if matches_or_beats(a.itinerary, b.itinerary, goal) {
        matches_or_beats(b.itinerary, a.itinerary, goal)
      }
    }
  }
}

// However the traveler could get there, one of the offers is as good on both counts.
pub spec fn none_is_missed(network: Network, query: Query, offers: [Journey]) -> Bool {
  opaque

  every rival: Itinerary {
    if is_an_answer(network, query, rival) { is_matched_by(offers, query, rival) }
  }
}

// Nothing that the traveler could do beats an offer, whether or not the search found it.
pub spec fn none_is_beaten(network: Network, query: Query, offers: [Journey]) -> Bool {
  every rival: Itinerary {
    every offer in offers {
      if is_an_answer(network, query, rival)
          and matches_or_beats(rival, offer.itinerary, goal_of(query)) {
        matches_or_beats(offer.itinerary, rival, goal_of(query))
      }
    }
  }
}

// The search takes the largest Int to mean never.
pub spec fn is_an_answer(network: Network, query: Query, rival: Itinerary) -> Bool {
  answers(network, query, rival) and rival.arrives < Int.max_value()
}

pub spec fn is_matched_by(offers: [Journey], query: Query, rival: Itinerary) -> Bool {
  any offer in offers { matches_or_beats(offer.itinerary, rival, goal_of(query)) }
}

// Only someone who has a deadline and hasn't yet set off wants to leave late.
pub spec fn goal_of(query: Query) -> Goal {
  if query.arrive_by is none or query.from is :aboard(_) { :arrive_early } else { :leave_late }
}

spec fn matches_or_beats(a: Itinerary, b: Itinerary, goal: Goal) -> Bool {
  is_worse_on_time = if goal == :leave_late { a.leaves < b.leaves } else { a.arrives > b.arrives }
  not is_worse_on_time and not a.transfers > b.transfers
}

// Drops each journey that another matches or beats on both counts. Of equals, the first is kept.
pub fn unbeaten(journeys: [Journey], goal: Goal) -> List<Journey> {
  claim none_beats_another(result, goal)
  claim every offer in result { journeys.has(offer) }

  // A journey is only dropped in favor of one that's kept.
  claim every journey in journeys {
    any offer in result { matches_or_beats(offer.itinerary, journey.itinerary, goal) }
  }

  var kept = List<Journey>()
  for journey in journeys {
    if kept.any(other => is_as_good(other.itinerary, journey.itinerary, goal)) { continue }
    kept.retain(other => not is_as_good(journey.itinerary, other.itinerary, goal))
    kept.push(journey)
  }

  kept
}

fn is_as_good(a: Itinerary, b: Itinerary, goal: Goal) -> Bool {
  a.transfers <= b.transfers and match goal {
    :arrive_early => a.arrives <= b.arrives
    :leave_late => a.leaves >= b.leaves
  }
}
