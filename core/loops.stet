// A timetable that's given to the minute can put a bus at several calls at once. If there's also a
// way back to the first of them at that second, then by the times alone a traveler could get off at
// the last, and board the same bus at a call that it has left. Closing that call a second early
// rules this out. It costs a connection with no time to spare, so no other call closes early.

import ./instants { Instants, Place, boarding_place, is_closed, landing_place, still_matches }
import ./live { Update }
import ./network { Network }

pub fn close_loops(edit network: Network, instants: Instants) {
  proved require instants.matches(network)
  claim instants.matches(network) and network.runs_like(old network)

  for number in 0..network.trips.size {
    invariant instants.matches(network) and network.runs_like(old network)

    _ = review(edit network, instants, number)
  }
}

// Takes in an update, and returns the trips that it changed. It may make or break a way back for
// any trip that its own leads to, as that ran before or as it runs now.
pub fn follow_update(edit network: Network, edit instants: Instants, update: Update) -> List<Size> {
  proved require instants.matches(network)
  claim succeeds == (old network).accepts(update)
  claim if fails {
    identical(network, old network) and identical(instants, old instants)
  }

  claim if succeeds {
    network.has_taken(old network, update) and instants.matches(network)
  }

  claim if succeeds {
    every number, was in old network.trips { result.has(number) or network.trips[number] == was }
  }

  number = network.trip_number(update.trip)
  was = network.trips[number]
  led_to = places_after(network, instants, number)
  network.apply(update)
  instants.refile(number, was, network.trips[number])
  spec updated = network
  leads_to = places_after(network, instants, number)

  _ = review(edit network, instants, number)
  var changed: List<Size> = [number]
  for other in trips_among(led_to.union(leads_to)) {
    invariant instants.matches(network) and network.runs_like(updated)
    invariant every at, trip in old network.trips { changed.has(at) or network.trips[at] == trip }

    if review(edit network, instants, other) { changed.push(other) }
  }

  changed
}

// Returns where someone who makes one of a trip's hops in no time could be in the same second.
fn places_after(network: Network, instants: Instants, number: Size) -> Set<Place> {
  proved require instants.matches(network)

  trip = network.trips[number]
  var reached = Set<Place>()
  for call in 0..trip.stops.size {
    invariant is_closed(network, number, reached)

    start = landing_place(trip, call) else continue
    instants.explore(network, number, start, edit reached)
  }

  reached
}

fn trips_among(places: Set<Place>) -> Set<Size> {
  var trips = Set<Size>()
  for place in places {
    if place.spot is :aboard(hop) { trips.add(hop.trip) }
  }

  trips
}

// Brings a trip's early closings up to date, and returns whether they changed.
fn review(edit network: Network, instants: Instants, number: Size) -> Bool {
  proved require instants.matches(network)
  claim instants.matches(network) and network.runs_like(old network)
  claim every other, was in old network.trips {
    (result and other == number) or network.trips[other] == was
  }

  closes_early = ways_back(network, instants, number)
  if closes_early == network.trips[number].closes_early { return false }

  network.close_early(number, closes_early)
  proof still_matches(instants, old network, network)
  true
}

// Returns whether each of a trip's calls has a way back from two or more calls further on. Going
// back just one call gains nothing, so it's never offered.
fn ways_back(network: Network, instants: Instants, number: Size) -> List<Bool> {
  proved require instants.matches(network)

  trip = network.trips[number]
  var found = List.filled(trip.stops.size, false), reached = Set<Place>()
  for call in reverse 0..trip.stops.size - 2 {
    invariant is_closed(network, number, reached)

    if trip.arrives(call + 2) != trip.leaves(call) { continue }

    if landing_place(trip, call + 1) is some(start) {
      instants.explore(network, number, start, edit reached)
    }

    found[call] = boarding_place(trip, call) is some(place) and reached.has(place)
  }

  found
}
