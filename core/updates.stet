// Takes an update into the network: to its own trip, down the later trips of that trip's vessel,
// and then to each call whose early closing that may change.

part proofs/updates

import ./instants {
  Hop, Instants, Place, boards_at, can_reach, has_all_after, landing_place, reach_survives,
}
import ./live { LiveTrip, Update }
import ./loops { closes_just_loops, has_way_back, is_reviewed, leaving, review }
import ./network { Network, follows_vessels_alike, only_its_follower_lags, vessel_keeps_its_stop }
import ./onward { earlier_trips, lands_alike, runs_into, runs_through }

// Takes in an update, passes it down the vessel's later trips, and returns those that it changed.
pub fn follow_update(edit network: Network, edit instants: Instants, update: Update) -> List<Size> {
  proved require instants.matches(network) and closes_just_loops(network)
  proved require network.follows_vessels()
  claim closes_just_loops(network) and network.follows_vessels()
  claim succeeds == (old network).accepts(update)
  claim if update.change.is_delay() { network.goes_like(old network) }
  claim if fails {
    identical(network, old network) and identical(instants, old instants)
  }

  claim if succeeds {
    network.has_taken(old network, update) and instants.matches(network)
  }

  claim if succeeds {
    every number, was in old network.trips { result.has(number) or network.trips[number] == was }
  }

  var number = network.trip_number(update.trip)
  var trip = copy network.trips[number]
  trip.apply(update.issued, update.change)

  var changed: List<Size> = [number], affected = earlier_trips(network, number)
  swap_in(edit network, edit instants, number, trip, edit affected)
  proof only_its_follower_lags(old network, network, number)
  while network.knock_on(number) is some((next, follower)) {
    invariant instants.matches(network) and network.lags_only_after(number)
    invariant network.has_taken(old network, update)
    invariant if update.change.is_delay() { network.goes_like(old network) }
    invariant is_reviewed_except(network, changed, affected)
    invariant changed.has(number) and every other in 0..network.trips.size {
      if runs_into(network, other, number) { changed.has(other) or affected.has(other) }
    }

    invariant every at, was in old network.trips { changed.has(at) or network.trips[at] == was }

    proof if update.change.is_delay() {
      vessel_keeps_its_stop(old network, network, number, follower.vessel)
    }

    spec before = network
    proof runs_through(network, number, next)
    swap_in(edit network, edit instants, next, follower, edit affected)
    proof only_its_follower_lags(before, network, next)
    changed.push(next)
    number = next
  }

  spec passed_down = network
  review_all(edit network, instants, affected, edit changed)
  proof follows_vessels_alike(passed_down, network)
  changed
}

spec fn is_reviewed_except(network: Network, changed: [Size], affected: Set<Size>) -> Bool {
  every number in 0..network.trips.size {
    changed.has(number) or affected.has(number) or is_reviewed(network, number)
  }
}

// The trip has been reviewed, and doesn't run into the changed one.
spec fn is_clear_of(network: Network, number: Size, changed: Size) -> Bool {
  require number < network.trips.size

  is_reviewed(network, number) and not runs_into(network, number, changed)
}

// Swaps in a trip as it now runs. That may make or break a way back for any trip that it leads to,
// as it ran before or as it runs now, so those are added to the affected ones. The trips that run
// into it are left to the caller, who only has to find them once for all of a vessel's later trips.
fn swap_in(
  edit network: Network,
  edit instants: Instants,
  number: Size,
  take trip: LiveTrip,
  edit affected: Set<Size>,
) {
  proved require instants.matches(network)
  proved require number < network.trips.size and trip.is_same_trip(network.trips[number])
  claim instants.matches(network) and network.trips[number] == trip
  claim network.differs_only_in(old network, number)
  claim every other in old affected { affected.has(other) }
  claim every other in 0..network.trips.size {
    if other != number and not affected.has(other) and is_clear_of(old network, other, number) {
      is_clear_of(network, other, number)
    }
  }

  led_to = places_after(network, instants, number)
  instants.refile(number, network.trips[number], trip)
  network.replace_trip(number, trip)
  leads_to = places_after(network, instants, number)
  affected.add_all(trips_among(led_to))
  affected.add_all(trips_among(leads_to))
  prove every other in 0..network.trips.size {
    if other != number and not affected.has(other) and is_clear_of(old network, other, number) {
      is_clear_of(network, other, number)
    }
  } by {
    stays_reviewed(old network, network, number, led_to, leads_to, other)
  }
}

// Reviews the changed trips and the affected ones, and adds those that this changes.
fn review_all(
  edit network: Network,
  instants: Instants,
  affected: Set<Size>,
  edit changed: List<Size>,
) {
  proved require instants.matches(network) and is_reviewed_except(network, changed, affected)
  claim instants.matches(network) and network.runs_like(old network) and closes_just_loops(network)
  claim every number in old changed { changed.has(number) }
  claim every number, was in old network.trips {
    changed.has(number) or network.trips[number] == was
  }

  for done, number in changed {
    invariant is_reviewed_except(network, changed[done..], affected)
    invariant instants.matches(network) and network.runs_like(old network)
    invariant every at, was in old network.trips { changed.has(at) or network.trips[at] == was }

    _ = review(edit network, instants, number)
  }

  for other in affected {
    invariant every at in 0..network.trips.size { _rest.has(at) or is_reviewed(network, at) }
    invariant instants.matches(network) and network.runs_like(old network)
    invariant every at, was in old network.trips { changed.has(at) or network.trips[at] == was }

    if review(edit network, instants, other) { changed.push(other) }
  }
}

// Returns where someone who makes one of a trip's hops in no time could be in the same second.
fn places_after(network: Network, instants: Instants, number: Size) -> Set<Place> {
  proved require instants.matches(network)
  claim has_all_after(network, number, result)

  trip = network.trips[number]
  var reached = Set<Place>()
  for call in 0..trip.stops.size {
    start = landing_place(trip, call) else continue
    instants.explore(network, number, start, edit reached)
  }

  reached
}

fn trips_among(places: Set<Place>) -> Set<Size> {
  claim every place in places {
    if place.spot is :aboard(hop) { result.has(hop.trip) }
  }

  var trips = Set<Size>()
  for place in places {
    if place.spot is :aboard(hop) { trips.add(hop.trip) }
  }

  trips
}
