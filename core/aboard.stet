// A traveler who's already on a bus or a ferry.

import ./itinerary { Leg, Ride }
import ./network { Network }
import ./promises { is_staying_aboard }
import ./scan { Start }
import ./timetable { Problem }

// `next_call` is the call that the trip is heading for, or standing at.
pub data Aboard { trip: Text, next_call: Int }

pub data Exits {
  // For each call at which they can still get off, the leg that gets them there, and the start
  // that it gives a search.
  legs: List<Leg>,
  starts: List<Start>,
  // Their trip, if it's later than the feed says. Its stale times mustn't be used to board it
  // again.
  overdue_trip: Size?,
}

pub spec fn is_under_way(network: Network, aboard: Aboard) -> Bool {
  network.trip(aboard.trip) is some(trip)
    and not trip.is_canceled()
    and 0 <= aboard.next_call < trip.stops.size
}

// Each exit is one that the traveler can really take.
pub spec fn Exits.are_real(self, network: Network, aboard: Aboard, now: Int) -> Bool {
  @starts.size == @legs.size and every at, leg in @legs {
    is_staying_aboard(network, aboard, now, leg)
      and network.stops.get(@starts[at].stop) == leg.to
      and @starts[at].time == leg.arrives
  }
}

// They include every way to get off before some call.
pub spec fn Exits.include_all(self, network: Network, aboard: Aboard, now: Int, end: Int) -> Bool {
  every leg: Leg {
    if is_staying_aboard(network, aboard, now, leg) and (leg.ride?.to_call else end) < end {
      @legs.has(leg)
    }
  }
}

// The leg is as late as the feed says, and no later than the feed or the traveler's own delay says.
spec fn is_as_late_as_known(network: Network, aboard: Aboard, now: Int, leg: Leg) -> Bool {
  trip = network.trip(aboard.trip) else return false
  ride = leg.ride else return false
  next = trip.schedule.calls.get(aboard.next_call) else return false
  exit = trip.schedule.calls.get(ride.to_call) else return false
  reported = trip.arrives(ride.to_call)
  reported <= leg.arrives <= max(now, max(reported, exit.arrives + (now - next.leaves)))
}

pub fn Exits.new(network: Network, aboard: Aboard, now: Int) -> Exits fails Problem {
  claim succeeds == is_under_way(network, aboard)
  claim if succeeds { result.are_real(network, aboard, now) }
  claim if succeeds { result.include_all(network, aboard, now, Int.max_value()) }
  claim if succeeds {
    every leg in result.legs { is_as_late_as_known(network, aboard, now, leg) }
  }

  claim if succeeds {
    network.trip_numbers.get(aboard.trip) is some(number)
      and 0 <= aboard.next_call < network.trips[number].stops.size
      and result.overdue_trip
        == if network.trips[number].leaves(aboard.next_call) < now { number } else { none }
  }

  number = network.trip_number(aboard.trip)
  trip = network.trips[number]
  next_call = trip.checked_call(aboard.next_call)

  // Nothing says where a canceled trip will put its passengers ashore.
  if trip.is_canceled() { fail Problem { kind: :trip_canceled, subject: aboard.trip } }

  // If the trip should have left that call by now, the traveler knows of a delay that we don't.
  overdue = max(now - trip.leaves(next_call), 0)
  their_delay = now - trip.schedule.calls[next_call].leaves
  var exits = Exits { legs: [], starts: [], overdue_trip: if overdue > 0 { number } else { none } }
  for call in next_call..trip.stops.size {
    invariant exits.are_real(network, aboard, now) and exits.include_all(network, aboard, now, call)

    if not trip.can_alight(call) { continue }

    // The feed may already have that delay at this call, and then it mustn't be counted twice.
    reported = trip.arrives(call)
    at_their_delay = trip.schedule.calls[call].arrives + their_delay
    arrives = max(at_their_delay.clamp(reported, reported + overdue), now)
    exits.starts.push(Start { stop: trip.stops[call], time: arrives })
    exits.legs.push(Leg {
      from: trip.schedule.calls[next_call].stop,
      to: trip.schedule.calls[call].stop,
      leaves: now,
      arrives,
      ride: Ride { trip: aboard.trip, from_call: next_call, to_call: call, boarding_closes: none },
    })
  }

  exits
}
