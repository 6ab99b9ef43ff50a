// What a traveler is promised, in terms of the ids and times that they read, and the live trips.
// These are only words for claims, and use neither the index, the search nor the audit.

import ./aboard { Aboard }
import ./itinerary { Itinerary, Leg, Ride }
import ./journey { Connection, Journey }
import ./live { LiveTrip }
import ./network { Network }
import ./query { Query }
import ./timetable { Call }

// The rides that a traveler may take.
pub data Terms {
  last_boarding: Int = Int.max_value(),
  may_lie_over: Bool = true,
  overdue_trip: Text?,
}

pub spec fn is_reliable(network: Network, query: Query, journey: Journey) -> Bool {
  answers(network, query, journey.itinerary) and has_true_connections(network, query, journey)
}

// The traveler can make this itinerary, and it's what they asked for.
pub spec fn answers(network: Network, query: Query, itinerary: Itinerary) -> Bool {
  terms = terms_for(network, query)
  itinerary.arrives <= (query.arrive_by else itinerary.arrives) and match query.from {
    :stop(stop) => can_make(network, terms, itinerary, stop, query.leave_after, query.to)
    :aboard(aboard) => itinerary.legs.first() is some(current)
      and itinerary.leaves == query.leave_after
      and counts_transfers(itinerary)
      and is_staying_aboard(network, aboard, query.leave_after, current)
      and can_follow(network, terms, itinerary.legs[1..], current.to, current.arrives)
      and ends_at(itinerary.legs[1..], current.to, current.arrives, query.to, itinerary.arrives)
  }
}

// Someone on a trip that should have left its next call can't board it again at its stale times.
pub spec fn terms_for(network: Network, query: Query) -> Terms {
  if query.from is :aboard(aboard)
      and network.trip(aboard.trip) is some(trip)
      and 0 <= aboard.next_call < trip.stops.size
      and trip.leaves(aboard.next_call) < query.leave_after {
    Terms { overdue_trip: aboard.trip }
  } else {
    Terms { overdue_trip: none }
  }
}

pub spec fn can_make(
  network: Network,
  terms: Terms,
  itinerary: Itinerary,
  from: Str,
  ready: Int,
  to: Str,
) -> Bool {
  itinerary.leaves >= ready
    and counts_transfers(itinerary)
    and can_follow(network, terms, itinerary.legs, from, itinerary.leaves)
    and ends_at(itinerary.legs, from, itinerary.leaves, to, itinerary.arrives)
}

pub spec fn rides_in(legs: [Leg]) -> Int { legs.count(leg => leg.ride is not none) }

pub spec fn counts_transfers(itinerary: Itinerary) -> Bool {
  itinerary.transfers == max(rides_in(itinerary.legs) - 1, 0)
}

// Each leg starts where the last one ended, and there's time to get to it.
pub spec fn can_follow(network: Network, terms: Terms, legs: [Leg], from: Str, ready: Int) -> Bool {
  every at, leg in legs {
    leg.from == place_after(legs, at, from)
      and can_take(network, terms, leg, time_after(legs, at, ready))
  }
}

pub spec fn ends_at(legs: [Leg], from: Str, ready: Int, to: Str, arrives: Int) -> Bool {
  place_after(legs, legs.size, from) == to and time_after(legs, legs.size, ready) == arrives
}

pub spec fn place_after(legs: [Leg], count: Int, from: Str) -> Str {
  if 0 < count <= legs.size { legs[count - 1].to } else { from }
}

pub spec fn time_after(legs: [Leg], count: Int, ready: Int) -> Int {
  if 0 < count <= legs.size { legs[count - 1].arrives } else { ready }
}

pub spec fn can_take(network: Network, terms: Terms, leg: Leg, ready: Int) -> Bool {
  ready <= leg.leaves
    and if leg.ride is some(ride) {
      is_running(network, leg, ride)
        and ride.boarding_closes is some(closes)
        and ready <= closes <= terms.last_boarding
        and embarking_of(network, ride) is some(embarks)
        and embarks <= terms.last_boarding
        and (terms.may_lie_over or not has_a_night_aboard(network, ride))
        and terms.overdue_trip != ride.trip
    } else {
      network.walking_time(leg.from, leg.to) == leg.arrives - leg.leaves
    }
}

// The trip serves both of the leg's stops, at the leg's times.
pub spec fn is_running(network: Network, leg: Leg, ride: Ride) -> Bool {
  trip = network.trip(ride.trip) else return false
  calls = trip.schedule.calls
  0 <= ride.from_call < ride.to_call < calls.size
    and trip.can_board(ride.from_call)
    and trip.can_alight(ride.to_call)
    and leg.from == calls[ride.from_call].stop
    and leg.to == calls[ride.to_call].stop
    and leg.leaves == trip.leaves(ride.from_call)
    and leg.arrives == trip.arrives(ride.to_call)
    and ride.boarding_closes == trip.boarding_closes_spec(ride.from_call)
}

// The ride stays aboard through a call where its trip lies over.
pub spec fn has_a_night_aboard(network: Network, ride: Ride) -> Bool {
  trip = network.trip(ride.trip) else return false
  any call in 0..trip.stops.size {
    ride.from_call < call < ride.to_call and trip.is_lying_over(call, network.night_ends)
  }
}

// The leg gets off at a call that's still ahead, when someone aboard can expect to be there.
pub spec fn is_staying_aboard(network: Network, aboard: Aboard, now: Int, leg: Leg) -> Bool {
  trip = network.trip(aboard.trip) else return false
  ride = leg.ride else return false
  calls = trip.schedule.calls
  ride.trip == aboard.trip
    and ride.boarding_closes is none
    and ride.from_call == aboard.next_call
    and 0 <= ride.from_call <= ride.to_call < calls.size
    and trip.can_alight(ride.to_call)
    and leg.from == calls[ride.from_call].stop
    and leg.to == calls[ride.to_call].stop
    and leg.leaves == now
    and leg.arrives == max(trip.arrives(ride.to_call) + unreported_delay(trip, ride, now), now)
}

// How long the trip is overdue at its next call, less any further delay that the feed expects by
// the ride's end.
spec fn unreported_delay(trip: LiveTrip, ride: Ride, now: Int) -> Int {
  require 0 <= ride.from_call <= ride.to_call < trip.stops.size

  overdue = now - trip.leaves(ride.from_call)
  delay_here = trip.leaves(ride.from_call) - trip.schedule.calls[ride.from_call].leaves
  delay_there = trip.arrives(ride.to_call) - trip.schedule.calls[ride.to_call].arrives
  max(overdue - max(delay_there - delay_here, 0), 0)
}

// Where check-in is fixed, the traveler is there by the printed closing time, and is shown no later
// one. This only looks at the timetable, so no news can excuse it.
pub spec fn checks_in_on_time(network: Network, journey: Journey) -> Bool {
  keeps_printed_times(network, journey.itinerary) and every connection in journey.connections {
    if connection.fallback is some(way) { keeps_printed_times(network, way) }
  }
}

pub spec fn keeps_printed_times(network: Network, way: Itinerary) -> Bool {
  opaque

  every at, leg in way.legs {
    if leg.ride is some(ride)
        and ride.boarding_closes is some(closes)
        and call_of(network, ride) is some(call)
        and call.fixed_cutoff {
      time_after(way.legs, at, way.leaves) <= closes <= call.leaves - call.cutoff
    }
  }
}

// Each boarding has a connection, in order.
pub spec fn has_true_connections(network: Network, query: Query, journey: Journey) -> Bool {
  legs = journey.itinerary.legs
  journey.connections.size == boardings(legs, legs.size)
    and every at in 0..legs.size { is_connected(network, query, legs, journey.connections, at) }
}

// If this leg is boarded, its connection doesn't overstate the time to spare, and is either marked
// or has a fallback.
pub spec fn is_connected(
  network: Network,
  query: Query,
  legs: [Leg],
  connections: [Connection],
  at: Int,
) -> Bool {
  require 0 <= at < legs.size

  ride = legs[at].ride else return true
  closes = ride.boarding_closes else return true
  connection = connections.get(boardings(legs, at)) else return false
  connection.leg == at
    and ready_for(legs, at, query.leave_after) + connection.spare_minutes * 60 <= closes
    and (connection.is_last_tonight
      or (connection.fallback is some(way) and is_fallback(network, query, ride, way)))
}

// No connection is made out to be worse than it is, and just those with a night ashore or aboard
// are marked.
pub spec fn has_fair_connections(network: Network, query: Query, journey: Journey) -> Bool {
  every connection in journey.connections {
    is_fair(network, query, journey.itinerary.legs, connection)
  }
}

pub spec fn is_fair(network: Network, query: Query, legs: [Leg], connection: Connection) -> Bool {
  opaque

  ride = legs.get(connection.leg)?.ride else return false
  closes = ride.boarding_closes else return false
  embarks = embarking_of(network, ride) else return false
  ready = ready_for(legs, connection.leg, query.leave_after)
  is_waiting =
    query.arrive_by is none or query.from is :aboard(_) or boardings(legs, connection.leg) > 0
  waits_from = if is_waiting { ready } else { closes }
  has_a_night_ashore = any end in network.night_ends { waits_from <= end < embarks }
  closes < ready + (connection.spare_minutes + 1) * 60
    and connection.is_overnight == (has_a_night_ashore or has_a_night_aboard(network, ride))
    and is_the_best_fallback(network, query, ride, connection.fallback)
}

// If there's any fallback for a ride, this is one that arrives as soon.
pub spec fn is_the_best_fallback(
  network: Network,
  query: Query,
  ride: Ride,
  fallback: Itinerary?,
) -> Bool {
  opaque

  every rival: Itinerary {
    if is_fallback(network, query, ride, rival) and rival.arrives < Int.max_value() {
      fallback is some(way) and way.arrives <= rival.arrives
    }
  }
}

// How many of the first few legs are boarded.
pub spec fn boardings(legs: [Leg], count: Int) -> Int {
  require count <= legs.size
  claim 0 <= result <= max(count, 0)

  if count <= 0 { return 0 }
  boardings(legs, count - 1) + if legs[count - 1].ride?.boarding_closes is none { 0 } else { 1 }
}

// When a traveler who never lingers is at the start of a leg.
pub spec fn ready_for(legs: [Leg], at: Int, sets_off: Int) -> Int {
  require at <= legs.size

  if at <= 0 { return sets_off }
  last = legs[at - 1]
  if last.ride is none {
    ready_for(legs, at - 1, sets_off) + last.arrives - last.leaves
  } else {
    last.arrives
  }
}

// Someone who has just missed a ride can still make this, boards all of it that night, and is never
// aboard a trip while it lies over.
pub spec fn is_fallback(network: Network, query: Query, ride: Ride, way: Itinerary) -> Bool {
  call = call_of(network, ride) else return false
  closes = ride.boarding_closes else return false
  night_end = end_of_its_night(network, ride) else return false
  tonight = Terms { ..terms_for(network, query), last_boarding: night_end, may_lie_over: false }
  closes < night_end and can_make(network, tonight, way, call.stop, closes + 1, query.to)
}

// A ride belongs to the night in which its boarding was due to close, or closes if that's earlier.
pub spec fn end_of_its_night(network: Network, ride: Ride) -> Int? {
  call = try call_of(network, ride)
  network.night_end_spec(min(call.leaves - call.cutoff, try ride.boarding_closes))
}

// When the wait for a ride ends, which a fixed cutoff doesn't change.
spec fn embarking_of(network: Network, ride: Ride) -> Int? {
  trip = try network.trip(ride.trip)
  if 0 <= ride.from_call < trip.stops.size { trip.embarks_spec(ride.from_call) } else { none }
}

// The call at which a ride is boarded, as it was scheduled.
spec fn call_of(network: Network, ride: Ride) -> Call? {
  (try network.trip(ride.trip)).schedule.calls.get(ride.from_call)
}
