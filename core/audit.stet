// The last look at a journey before it's offered. It follows the journey by the ids and times that
// the traveler will read, against the trips themselves, and uses neither the index nor the search.

import ./aboard { Aboard }
import ./itinerary { Itinerary, Leg, Ride }
import ./journey { Connection, Journey }
import ./network { Network }
import ./promises { Terms }
import ./query { Query }

pub fn passes_audit(network: Network, query: Query, journey: Journey) -> Bool {
  claim result == promises.is_reliable(network, query, journey)

  terms = Terms { overdue_trip: overdue_trip(network, query) }
  answers_query(network, query, terms, journey.itinerary)
    and has_true_connections(network, query, terms, journey)
}

// Returns the trip that the traveler is on, if it should have left its next call by now.
fn overdue_trip(network: Network, query: Query) -> Text? {
  :aboard(aboard) = query.from else return none
  trip = try network.trip(aboard.trip)
  if not 0 <= aboard.next_call < trip.schedule.calls.size { return none }
  if query.leave_after > trip.leaves(aboard.next_call) { aboard.trip } else { none }
}

fn answers_query(network: Network, query: Query, terms: Terms, itinerary: Itinerary) -> Bool {
  proved require terms == promises.terms_for(network, query)
  claim result == promises.answers(network, query, itinerary)

  if query.arrive_by is some(deadline) and itinerary.arrives > deadline { return false }

  match query.from {
    :stop(stop) => is_possible(network, terms, itinerary, stop, query.leave_after, query.to)
    :aboard(aboard) => {
      current = itinerary.legs.first() else return false
      itinerary.leaves == query.leave_after
        and counts_its_transfers(itinerary)
        and can_stay_aboard(network, aboard, query.leave_after, current)
        and arrival(network, terms, itinerary.legs[1..], current.to, current.arrives, query.to)
          == itinerary.arrives
    }
  }
}

fn is_possible(
  network: Network,
  terms: Terms,
  itinerary: Itinerary,
  from: Str,
  ready: Int,
  to: Str,
) -> Bool {
  claim result == promises.can_make(network, terms, itinerary, from, ready, to)

  itinerary.leaves >= ready
    and counts_its_transfers(itinerary)
    and arrival(network, terms, itinerary.legs, from, itinerary.leaves, to) == itinerary.arrives
}

fn counts_its_transfers(itinerary: Itinerary) -> Bool {
  itinerary.transfers == max(itinerary.legs.count(leg => leg.ride is not none) - 1, 0)
}

// Returns when the legs get a traveler to their destination, or none if they don't.
fn arrival(network: Network, terms: Terms, legs: [Leg], from: Str, ready: Int, to: Str) -> Int? {
  claim (result is not none)
    == (promises.can_follow(network, terms, legs, from, ready)
      and promises.place_after(legs, legs.size, from) == to)
  claim if result is some(time) { time == promises.time_after(legs, legs.size, ready) }

  var place = from, time = ready
  for at, leg in legs {
    invariant place == promises.place_after(legs, at, from)
      and time == promises.time_after(legs, at, ready)

    // The traveler can make each leg so far.
    invariant promises.can_follow(network, terms, legs[..at], from, ready)

    if leg.from != place or leg.leaves < time { return none }

    is_real = if leg.ride is some(ride) {
      can_ride(network, terms, leg, ride, time)
    } else {
      can_walk(network, leg)
    }

    if not is_real { return none }
    place = leg.to
    time = leg.arrives
  }

  if place == to { time } else { none }
}

fn can_walk(network: Network, leg: Leg) -> Bool {
  network.walking_time(leg.from, leg.to) == leg.arrives - leg.leaves
}

fn can_ride(network: Network, terms: Terms, leg: Leg, ride: Ride, ready: Int) -> Bool {
  trip = network.trip(ride.trip) else return false
  calls = trip.schedule.calls
  Ride { from_call: on, to_call: off, .. } = ride
  if not 0 <= on < off < calls.size { return false }

  closes = trip.boarding_closes(on)
  trip.can_board(on)
    and calls[on].stop == leg.from
    and trip.leaves(on) == leg.leaves
    and trip.can_alight(off)
    and calls[off].stop == leg.to
    and trip.arrives(off) == leg.arrives
    and ride.boarding_closes == closes
    and ready <= closes <= terms.last_boarding
    and trip.embarks(on) <= terms.last_boarding
    and (terms.may_lie_over or not network.lies_over_between(trip, on, off))
    and terms.overdue_trip != ride.trip
}

fn can_stay_aboard(network: Network, aboard: Aboard, now: Int, leg: Leg) -> Bool {
  ride = leg.ride else return false
  trip = network.trip(aboard.trip) else return false
  off = ride.to_call
  if ride.trip != aboard.trip or not 0 <= aboard.next_call <= off < trip.schedule.calls.size {
    return false
  }

  calls = trip.schedule.calls
  as_overdue = trip.arrives(off) + (now - trip.leaves(aboard.next_call))
  as_scheduled = now + (calls[off].arrives - calls[aboard.next_call].leaves)
  ride.from_call == aboard.next_call
    and ride.boarding_closes is none
    and calls[aboard.next_call].stop == leg.from
    and leg.leaves == now
    and trip.can_alight(off)
    and calls[off].stop == leg.to
    and leg.arrives == max(now, max(trip.arrives(off), min(as_overdue, as_scheduled)))
}

// Each boarding has to have a connection, and that has to be marked or have a real fallback.
fn has_true_connections(network: Network, query: Query, terms: Terms, journey: Journey) -> Bool {
  proved require terms == promises.terms_for(network, query)
  claim result == promises.has_true_connections(network, query, journey)

  spec legs = journey.itinerary.legs
  var ready = query.leave_after, boardings = 0
  for position, leg in journey.itinerary.legs {
    invariant ready == promises.ready_for(legs, position, query.leave_after)
    invariant boardings == promises.boardings(legs, position)
    invariant every done in 0..position {
      promises.is_connected(network, query, legs, journey.connections, done)
    }

    if leg.ride is some(ride) and ride.boarding_closes is some(closes) {
      connection = journey.connections.get(boardings) else return false
      if connection.leg != position or ready + connection.spare_minutes * 60 > closes {
        return false
      }

      if not connection.is_last_tonight
          and not has_fallback(network, terms, connection, ride, query.to) {
        return false
      }

      boardings += 1
    }

    ready = if leg.ride is none { ready + (leg.arrives - leg.leaves) } else { leg.arrives }
  }

  boardings == journey.connections.size
}

fn has_fallback(
  network: Network,
  terms: Terms,
  connection: Connection,
  ride: Ride,
  to: Str,
) -> Bool {
  fallback = connection.fallback else return false
  closes = ride.boarding_closes else return false
  trip = network.trip(ride.trip) else return false
  call = trip.schedule.calls.get(ride.from_call) else return false

  // A delay doesn't move a ride into the next night, whose boats are no fallback for it.
  night_end = network.night_end(min(call.leaves - call.cutoff, closes)) else return false
  tonight = Terms { ..terms, last_boarding: night_end, may_lie_over: false }
  closes < night_end and is_possible(network, tonight, fallback, call.stop, closes + 1, to)
}
