// A timetable that's given to the minute can put a bus at several calls at once. If there's also a
// way back to the first of them at that second, then by the times alone a traveler could get off at
// the last, and board the same bus at a call that it has left. Closing that call a second early
// rules this out, even where the bus has gone on to a later trip. It costs a connection with no
// time to spare, so no other call closes early.

part proofs/loops

import ./instants {
  Instants, Place, boarding_place, boards_at, can_reach, is_closed, reaches_alike,
}
import ./live { LiveTrip }
import ./network { Network, follows_vessels_alike }
import ./onward { Landings, lands_after, lands_alike }

// Just the calls that have a way back close a second early.
pub spec fn closes_just_loops(network: Network) -> Bool {
  opaque

  every number in 0..network.trips.size { is_reviewed(network, number) }
}

pub spec fn is_reviewed(network: Network, number: Size) -> Bool {
  require number < network.trips.size

  trip = network.trips[number]
  every at, is_early in trip.closes_early { is_early == has_way_back(network, number, at) }
}

// The call is open as the trip leaves. Someone could stay with the vessel for two hops or more, get
// off, and be back at the call in that same second by walks and other trips.
pub spec fn has_way_back(network: Network, number: Size, call: Size) -> Bool {
  opaque

  require number < network.trips.size and call < network.trips[number].stops.size

  trip = network.trips[number]
  on = leaving(trip, call)
  boards_at(trip, call, on) and is_reached_after(network, number, call + 2, on)
}

// Someone who gets off this many hops from the trip's first call, or more, can reach the place.
spec fn is_reached_after(network: Network, number: Size, least_hops: Int, place: Place) -> Bool {
  any hops: Size {
    hops >= least_hops and any off: Place {
      lands_after(network, number, hops, off) and can_reach(network, number, off, place)
    }
  }
}

pub spec fn leaving(trip: LiveTrip, call: Size) -> Place {
  require call < trip.stops.size

  Place { second: trip.leaves(call), spot: :ashore(trip.stops[call]) }
}

pub fn close_loops(edit network: Network, instants: Instants) {
  proved require instants.matches(network)
  claim instants.matches(network) and network.runs_like(old network)
  claim closes_just_loops(network)
  claim if (old network).follows_vessels() { network.follows_vessels() } by {
    follows_vessels_alike(old network, network)
  }

  for number in 0..network.trips.size { _ = review(edit network, instants, number) }
}

// Brings a trip's early closings up to date, and returns whether they changed.
pub fn review(edit network: Network, instants: Instants, number: Size) -> Bool {
  proved require instants.matches(network)
  claim instants.matches(network) and network.runs_like(old network)
  claim every other, was in old network.trips {
    (result and other == number) or network.trips[other] == was
  }

  claim is_reviewed(network, number)
  claim every other in 0..network.trips.size {
    if is_reviewed(old network, other) { is_reviewed(network, other) }
  }

  closes_early = ways_back(network, instants, number)
  if closes_early == network.trips[number].closes_early { return false }

  network.close_early(number, closes_early)
  proof same_ways_back(old network, network)
  true
}

// Returns whether each of a trip's calls has a way back from two or more hops on. Going
// back just one call gains nothing, so it's never offered.
fn ways_back(network: Network, instants: Instants, number: Size) -> List<Bool> {
  proved require instants.matches(network)
  claim result.size == network.trips[number].stops.size
  claim every call, is_found in result { is_found == has_way_back(network, number, call) }

  trip = network.trips[number]
  landings = Landings.new(network, number)

  // What's two hops on from a call is further on from those before it, so one set serves them all.
  var found = List.filled(trip.stops.size, false), reached = Set<Place>()
  for call in reverse 0..trip.stops.size - 1 {
    invariant is_closed(network, number, reached)
    invariant every place in reached { is_reached_after(network, number, call + 2, place) }
    invariant every place: Place {
      if call > 0
          and place.second <= trip.leaves(call - 1)
          and is_reached_after(network, number, call + 2, place) {
        reached.has(place)
      }
    }

    invariant found.size == trip.stops.size and every at, is_found in found {
      is_found == (at >= call and has_way_back(network, number, at))
    }

    if landings.by_hops.get(call + 2) is some(starts) {
      instants.explore_from_each(network, number, starts, edit reached)
    }

    found[call] = boarding_place(trip, call) is some(place) and reached.has(place)
  }

  found
}
