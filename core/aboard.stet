// A traveler who's already on a bus or a ferry.

import ./itinerary { Leg, Ride }
import ./network { Network }
import ./scan { Start }
import ./timetable { Problem }

// `next_call` is the call that the trip is heading for, or standing at.
pub data Aboard { trip: Text, next_call: Int }

pub data Exits {
  // For each call at which they can still get off, the leg that gets them there, and the start
  // that it gives a search.
  legs: List<Leg>,
  starts: List<Start>,
  // Their trip, if it's later than the feed says. Its stale times mustn't be used to board it
  // again.
  overdue_trip: Size?,
}

pub fn Exits.new(network: Network, aboard: Aboard, now: Int) -> Exits fails Problem {
  number = network.trip_number(aboard.trip)
  trip = network.trips[number]
  next_call = trip.checked_call(aboard.next_call)

  // Nothing says where a canceled trip will put its passengers ashore.
  if trip.is_canceled() { fail Problem { kind: :trip_canceled, subject: aboard.trip } }

  // If the trip should have left that call by now, the traveler knows of a delay that we don't.
  overdue = max(now - trip.leaves(next_call), 0)
  var exits = Exits { legs: [], starts: [], overdue_trip: if overdue > 0 { number } else { none } }
  for call in next_call..trip.stops.size {
    if not trip.can_alight(call) { continue }

    arrives = max(trip.arrives(call) + overdue, now)
    exits.starts.push(Start { stop: trip.stops[call], time: arrives })
    exits.legs.push(Leg {
      from: trip.schedule.calls[next_call].stop,
      to: trip.schedule.calls[call].stop,
      leaves: now,
      arrives,
      ride: Ride { trip: aboard.trip, from_call: next_call, to_call: call, boarding_closes: none },
    })
  }

  exits
}
