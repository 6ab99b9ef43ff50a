// Which connections are marked as overnight, and how many nights a journey has on the way.

import ./itinerary { Ride }
import ./journey { Journey }
import ./network { Network }
import ./promises { has_a_night_aboard }
import ./query { Query }

// Returns when the wait for a ride starts, for a traveler who can be at its stop by `ready`.
// Someone who plans ahead for a deadline isn't waiting until their first boarding closes.
pub fn wait_starts(query: Query, is_first_ride: Bool, ready: Int, closes: Int) -> Int {
  if is_first_ride and query.goal() == :leave_late { closes } else { ready }
}

// Returns whether a night ends during the wait for a ride, or while its trip lies over on the way.
pub fn is_overnight(network: Network, ride: Ride, waits_from: Int) -> Bool {
  network.is_overnight_wait(ride.trip_in(network), ride.from_call, waits_from)
    or lies_over_during(network, ride)
}

// Counts the overnight connections. The wait for the first ride doesn't count as a night out, as
// it's spent where the traveler already is.
pub fn nights_on_the_way(network: Network, journey: Journey) -> Int {
  first = journey.connections.first() else return 0
  first_ride = journey.itinerary.legs[first.leg].ride else panic("a connection is a boarding")
  Int(lies_over_during(network, first_ride))
    + journey.connections[1..].count(connection => connection.is_overnight)
}

fn lies_over_during(network: Network, ride: Ride) -> Bool {
  claim result == has_a_night_aboard(network, ride)

  network.lies_over_between(ride.trip_in(network), ride.from_call, ride.to_call)
}
