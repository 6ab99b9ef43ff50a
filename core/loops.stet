// A timetable that's given to the minute can put a bus at several calls at once. If there's also a
// way back to the first of them at that second, then by the times alone a traveler could get off at
// the last, and board the same bus at a call that it has left. Closing that call a second early
// rules this out, even where the bus has gone on to a later trip. It costs a connection with no
// time to spare, so no other call closes early.

part proofs/loops

import ./instants {
  Hop, Instants, Place, boarding_place, boards_at, can_reach, has_all_after, is_closed,
  landing_place, reach_survives, reaches_alike,
}
import ./live { LiveTrip, Update }
import ./network { Network, follows_vessels_alike, only_its_follower_lags, vessel_keeps_its_stop }
import ./onward { Landings, earlier_trips, lands_after, lands_alike, runs_into, runs_through }

// Just the calls that have a way back close a second early.
pub spec fn closes_just_loops(network: Network) -> Bool {
  opaque

  every number in 0..network.trips.size { is_reviewed(network, number) }
}

spec fn is_reviewed(network: Network, number: Size) -> Bool {
  require number < network.trips.size

  trip = network.trips[number]
  every at, is_early in trip.closes_early { is_early == has_way_back(network, number, at) }
}

// The call is open as the trip leaves. Someone could stay with the vessel for two hops or more, get
// off, and be back at the call in that same second by walks and other trips.
spec fn has_way_back(network: Network, number: Size, call: Size) -> Bool {
  opaque

  require number < network.trips.size and call < network.trips[number].stops.size

  trip = network.trips[number]
  on = leaving(trip, call)
  boards_at(trip, call, on) and is_reached_after(network, number, call + 2, on)
}

// Someone who gets off this many hops from the trip's first call, or more, can reach the place.
spec fn is_reached_after(network: Network, number: Size, least_hops: Int, place: Place) -> Bool {
  any hops: Size {
    hops >= least_hops and any off: Place {
      lands_after(network, number, hops, off) and can_reach(network, number, off, place)
    }
  }
}

spec fn leaving(trip: LiveTrip, call: Size) -> Place {
  require call < trip.stops.size

  Place { second: trip.leaves(call), spot: :ashore(trip.stops[call]) }
}

pub fn close_loops(edit network: Network, instants: Instants) {
  proved require instants.matches(network)
  claim instants.matches(network) and network.runs_like(old network)
  claim closes_just_loops(network)
  claim if (old network).follows_vessels() { network.follows_vessels() } by {
    follows_vessels_alike(old network, network)
  }

  for number in 0..network.trips.size { _ = review(edit network, instants, number) }
}

// Takes in an update, passes it down the vessel's later trips, and returns those that it changed.
pub fn follow_update(edit network: Network, edit instants: Instants, update: Update) -> List<Size> {
  proved require instants.matches(network) and closes_just_loops(network)
  proved require network.follows_vessels()
  claim closes_just_loops(network) and network.follows_vessels()
  claim succeeds == (old network).accepts(update)
  claim if update.change.is_delay() { network.goes_like(old network) }
  claim if fails {
    identical(network, old network) and identical(instants, old instants)
  }

  claim if succeeds {
    network.has_taken(old network, update) and instants.matches(network)
  }

  claim if succeeds {
    every number, was in old network.trips { result.has(number) or network.trips[number] == was }
  }

  var number = network.trip_number(update.trip)
  var trip = copy network.trips[number]
  trip.apply(update.issued, update.change)

  var changed: List<Size> = [number], affected = earlier_trips(network, number)
  replace_trip(edit network, edit instants, number, trip, edit affected)
  proof only_its_follower_lags(old network, network, number)
  while network.knock_on(number) is some((next, follower)) {
    invariant instants.matches(network) and network.lags_only_after(number)
    invariant network.has_taken(old network, update)
    invariant if update.change.is_delay() { network.goes_like(old network) }
    invariant is_reviewed_except(network, changed, affected)
    invariant changed.has(number) and every other in 0..network.trips.size {
      if runs_into(network, other, number) { changed.has(other) or affected.has(other) }
    }

    invariant every at, was in old network.trips { changed.has(at) or network.trips[at] == was }

    proof if update.change.is_delay() {
      vessel_keeps_its_stop(old network, network, number, follower.vessel)
    }

    spec before = network
    proof runs_through(network, number, next)
    replace_trip(edit network, edit instants, next, follower, edit affected)
    proof only_its_follower_lags(before, network, next)
    changed.push(next)
    number = next
  }

  spec passed_down = network
  review_all(edit network, instants, affected, edit changed)
  proof follows_vessels_alike(passed_down, network)
  changed
}

spec fn is_reviewed_except(network: Network, changed: [Size], affected: Set<Size>) -> Bool {
  every number in 0..network.trips.size {
    changed.has(number) or affected.has(number) or is_reviewed(network, number)
  }
}

// The trip has been reviewed, and doesn't run into the changed one.
spec fn is_clear_of(network: Network, number: Size, changed: Size) -> Bool {
  require number < network.trips.size

  is_reviewed(network, number) and not runs_into(network, number, changed)
}

// Puts in a trip as it now runs. That may make or break a way back for any trip that it leads to,
// as it ran before or as it runs now, so those are added to the affected ones. The trips that run
// into it are left to the caller, who only has to find them once for all of a vessel's later trips.
fn replace_trip(
  edit network: Network,
  edit instants: Instants,
  number: Size,
  take trip: LiveTrip,
  edit affected: Set<Size>,
) {
  proved require instants.matches(network)
  proved require number < network.trips.size and trip.is_same_trip(network.trips[number])
  claim instants.matches(network) and network.trips[number] == trip
  claim network.differs_only_in(old network, number)
  claim every other in old affected { affected.has(other) }
  claim every other in 0..network.trips.size {
    if other != number and not affected.has(other) and is_clear_of(old network, other, number) {
      is_clear_of(network, other, number)
    }
  }

  led_to = places_after(network, instants, number)
  instants.refile(number, network.trips[number], trip)
  network.replace_trip(number, trip)
  leads_to = places_after(network, instants, number)
  affected.add_all(trips_among(led_to))
  affected.add_all(trips_among(leads_to))
  prove every other in 0..network.trips.size {
    if other != number and not affected.has(other) and is_clear_of(old network, other, number) {
      is_clear_of(network, other, number)
    }
  } by {
    stays_reviewed(old network, network, number, led_to, leads_to, other)
  }
}

// Reviews the changed trips and the affected ones, and adds those that this changes.
fn review_all(
  edit network: Network,
  instants: Instants,
  affected: Set<Size>,
  edit changed: List<Size>,
) {
  proved require instants.matches(network) and is_reviewed_except(network, changed, affected)
  claim instants.matches(network) and network.runs_like(old network) and closes_just_loops(network)
  claim every number in old changed { changed.has(number) }
  claim every number, was in old network.trips {
    changed.has(number) or network.trips[number] == was
  }

  for done, number in changed {
    invariant is_reviewed_except(network, changed[done..], affected)
    invariant instants.matches(network) and network.runs_like(old network)
    invariant every at, was in old network.trips { changed.has(at) or network.trips[at] == was }

    _ = review(edit network, instants, number)
  }

  for other in affected {
    invariant every at in 0..network.trips.size { _rest.has(at) or is_reviewed(network, at) }
    invariant instants.matches(network) and network.runs_like(old network)
    invariant every at, was in old network.trips { changed.has(at) or network.trips[at] == was }

    if review(edit network, instants, other) { changed.push(other) }
  }
}

// Returns where someone who makes one of a trip's hops in no time could be in the same second.
fn places_after(network: Network, instants: Instants, number: Size) -> Set<Place> {
  proved require instants.matches(network)
  claim has_all_after(network, number, result)

  trip = network.trips[number]
  var reached = Set<Place>()
  for call in 0..trip.stops.size {
    start = landing_place(trip, call) else continue
    instants.explore(network, number, start, edit reached)
  }

  reached
}

fn trips_among(places: Set<Place>) -> Set<Size> {
  claim every place in places {
    if place.spot is :aboard(hop) { result.has(hop.trip) }
  }

  var trips = Set<Size>()
  for place in places {
    if place.spot is :aboard(hop) { trips.add(hop.trip) }
  }

  trips
}

// Brings a trip's early closings up to date, and returns whether they changed.
fn review(edit network: Network, instants: Instants, number: Size) -> Bool {
  proved require instants.matches(network)
  claim instants.matches(network) and network.runs_like(old network)
  claim every other, was in old network.trips {
    (result and other == number) or network.trips[other] == was
  }

  claim is_reviewed(network, number)
  claim every other in 0..network.trips.size {
    if is_reviewed(old network, other) { is_reviewed(network, other) }
  }

  closes_early = ways_back(network, instants, number)
  if closes_early == network.trips[number].closes_early { return false }

  network.close_early(number, closes_early)
  proof same_ways_back(old network, network)
  true
}

// Returns whether each of a trip's calls has a way back from two or more calls further on. Going
// back just one call gains nothing, so it's never offered.
fn ways_back(network: Network, instants: Instants, number: Size) -> List<Bool> {
  proved require instants.matches(network)
  claim result.size == network.trips[number].stops.size
  claim every call, is_found in result { is_found == has_way_back(network, number, call) }

  trip = network.trips[number]
  landings = Landings.new(network, number)
  var found = List.filled(trip.stops.size, false), reached = Set<Place>()
  for call in reverse 0..trip.stops.size - 1 {
    // What's reached from two hops after one call is reached from two or more after those before
    // it.
    invariant is_closed(network, number, reached)
    invariant every place in reached { is_reached_after(network, number, call + 2, place) }
    invariant every place: Place {
      if call > 0
          and place.second <= trip.leaves(call - 1)
          and is_reached_after(network, number, call + 2, place) {
        reached.has(place)
      }
    }

    invariant found.size == trip.stops.size and every at, is_found in found {
      is_found == (at >= call and has_way_back(network, number, at))
    }

    if landings.by_hops.get(call + 2) is some(starts) {
      instants.explore_from_each(network, number, starts, edit reached)
    }

    found[call] = boarding_place(trip, call) is some(place) and reached.has(place)
  }

  found
}
