// An itinerary with its connections: how much time each has to spare, and what if it's missed.

import ./index { Index }
import ./itinerary { Itinerary, Ride, found_path_can_be_made }
import ./network { Network }
import ./overnight
import ./promises {
  Terms, answers, checks_in_on_time, keeps_printed_times, has_fair_connections, is_fair,
  is_the_best_fallback, boardings, has_true_connections, is_connected, is_fallback, ready_for,
  terms_for,
}
import ./query { Request }
import ./scan { Limits, Start, scan }
import ./way { legs_are_a_rival, rival_is_matched, way_of }

pub data Journey { itinerary: Itinerary, connections: List<Connection> }

// Each boarding is a connection, including the first, since that may be the last ferry.
pub data Connection {
  // The position of the leg that's boarded.
  leg: Int,
  // The whole minutes between reaching the stop and the close of boarding. For the first ride,
  // that's for a traveler who sets off at the query's leave_after.
  spare_minutes: Int,
  // The quickest way to the destination that night, for someone at the stop just as it's missed.
  fallback: Itinerary?,
  // There's no fallback.
  is_last_tonight: Bool,
  // There's no fallback, and less time to spare than the query's margin.
  is_at_risk: Bool,
  // The night ends while the traveler is waiting for this ride, even if they've checked in, or
  // while its trip lies over with them aboard.
  is_overnight: Bool,
}

// Just the connections with no fallback are marked, and just those of them that are tight are at
// risk.
pub spec fn is_marked(journey: Journey, margin_minutes: Int) -> Bool {
  every boarding in journey.connections {
    if boarding.fallback is none {
      boarding.is_last_tonight and boarding.is_at_risk == (boarding.spare_minutes < margin_minutes)
    } else {
      not boarding.is_last_tonight and not boarding.is_at_risk
    }
  }
}

// How likely a journey is to strand its traveler. The fields are compared from the top, so the
// worst kind of trouble comes first.
internal data Exposure { nights_on_the_way: Int, connections_at_risk: Int, last_connections: Int }

pub Exposure is Ordered

internal fn Exposure.is_safe(self) -> Bool {
  @nights_on_the_way == 0 and @connections_at_risk == 0 and @last_connections == 0
}

internal fn Journey.exposure(self, network: Network) -> Exposure {
  Exposure {
    nights_on_the_way: overnight.nights_on_the_way(network, self),
    connections_at_risk: @connections.count(connection => connection.is_at_risk),
    last_connections: @connections.count(connection => connection.is_last_tonight),
  }
}

pub fn assess(
  network: Network,
  index: Index,
  request: Request,
  take itinerary: Itinerary,
) -> Journey {
  proved require index.is_forward_of(network) and request.is_for(network)
  proved require answers(network, request.query, itinerary)
  claim result.itinerary == itinerary and has_true_connections(network, request.query, result)
  claim has_fair_connections(network, request.query, result)
  claim is_marked(result, request.query.margin_minutes)
  claim checks_in_on_time(network, result)

  query = request.query
  var connections = List<Connection>(), ready = query.leave_after
  for position, leg in itinerary.legs {
    invariant ready == ready_for(itinerary.legs, position, query.leave_after)
    invariant connections.size == boardings(itinerary.legs, position)
    invariant every done in 0..position {
      is_connected(network, query, itinerary.legs, connections, done)
    }

    invariant every done in connections { is_fair(network, query, itinerary.legs, done) }
    invariant every done in connections {
      if done.fallback is some(way) { keeps_printed_times(network, way) }
    }

    if leg.ride is some(ride) and ride.boarding_closes is some(closes) {
      fallback = fallback_for(network, index, request, ride, closes)
      waits_from = overnight.wait_starts(query, connections.is_empty(), ready, closes)
      is_overnight = overnight.is_overnight(network, ride, waits_from)
      connections.push(
        connection(position, closes - ready, query.margin_minutes, fallback, is_overnight)
      )
      ready = leg.arrives
    } else {
      ready += leg.arrives - leg.leaves
    }
  }

  Journey { itinerary, connections }
}

fn connection(
  leg: Int,
  spare_seconds: Int,
  margin_minutes: Int,
  take fallback: Itinerary?,
  is_overnight: Bool,
) -> Connection {
  spare_minutes = spare_seconds.floor_div(60)
  is_last_tonight = fallback is none
  is_at_risk = is_last_tonight and spare_minutes < margin_minutes
  Connection { leg, spare_minutes, fallback, is_last_tonight, is_at_risk, is_overnight }
}

fn fallback_for(
  network: Network,
  index: Index,
  request: Request,
  ride: Ride,
  closes: Int,
) -> Itinerary? {
  proved require index.is_forward_of(network) and request.is_for(network)
  proved require ride.boarding_closes == closes
  proved require network.trip(ride.trip) is some(trip) and 0 <= ride.from_call < trip.stops.size - 1
  claim is_the_best_fallback(network, request.query, ride, result)
  claim if result is some(way) { is_fallback(network, request.query, ride, way) }
  claim if result is some(way) { keeps_printed_times(network, way) }

  trip = ride.trip_in(network)
  call = trip.schedule.calls[ride.from_call]

  // The panic below can't happen.
  prove network.night_end_spec(min(call.leaves - call.cutoff, closes)) is not none

  // A ferry that's delayed until morning is still last night's, so the morning's isn't its
  // fallback.
  night_end = network.night_end(min(call.leaves - call.cutoff, closes))
    else panic("every scheduled departure has a night")
  missed = Start { stop: trip.stops[ride.from_call], time: closes + 1 }
  if missed.time > night_end { return none }

  limits = Limits {
    last_boarding: night_end,
    may_lie_over: false,
    avoided_trip: request.avoided_trip(),
  }

  paths = scan(index, [missed], request.target, limits)
  spec terms = Terms {
    ..terms_for(network, request.query),
    last_boarding: night_end,
    may_lie_over: false,
  }

  prove every rival: Itinerary {
    if is_fallback(network, request.query, ride, rival) and rival.arrives < Int.max_value() {
      paths.last() is some(path) and path.arrives <= rival.arrives
    }
  } by {
    legs_are_a_rival(
      network,
      index,
      limits,
      terms,
      [missed],
      request.target,
      rival.legs,
      missed.stop,
      rival.leaves,
    )
    rival_is_matched(
      index,
      [missed],
      request.target,
      limits,
      paths,
      way_of(network, rival.legs, missed.stop, rival.leaves),
    )
  }

  quickest = try paths.last()
  way = Itinerary.new(network, quickest, missed.time)
  proof found_path_can_be_made(network, index, limits, terms, missed, request.target, quickest, way)
  way
}
