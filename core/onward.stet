// Where someone who stays with a vessel can get off in no time. That may be on the trip that they
// boarded, or on one that the vessel goes on to in the very second that it makes that one's last
// hop.

part proofs/onward

import ./instants { Place, landing_place, lands_at }
import ./live { LiveTrip }
import ./network { Network }

spec data Handovers { count: Int }

// The trip that's handed the vessel in that second, after some others have handed it on.
spec fn trip_after(network: Network, number: Size, others: Int) -> Size? {
  decreases others
  claim if result is some(later) { later < network.trips.size }

  if others <= 0 {
    if not (try network.trips.get(number)).ends_in_no_time() { return none }
    return network.followers.get(number)
  }

  before = try trip_after(network, number, others - 1)
  if network.trips[before].hands_on_at_once() { network.followers.get(before) } else { none }
}

pub spec fn runs_into(network: Network, number: Size, later: Size) -> Bool {
  opaque

  claim if result { later < network.trips.size }

  any handovers: Handovers {
    handovers.count >= 0 and trip_after(network, number, handovers.count) == later
  }
}

// Someone who stays with a trip's vessel can get off at this place in no time, this many hops on
// from the trip's first call.
pub spec fn lands_after(network: Network, number: Size, hops: Size, place: Place) -> Bool {
  opaque

  claim if result { place.spot is :ashore(_) }

  trip = network.trips.get(number) else return false
  lands_at(trip, hops - 1, place) or any at, later in network.trips {
    runs_into(network, number, at) and lands_from(later, trip, hops, place)
  }
}

// The same, from one of the later trips.
spec fn lands_from(later: LiveTrip, trip: LiveTrip, hops: Size, place: Place) -> Bool {
  any call in 0..later.stops.size {
    lands_at_once(later, call, place) and hops_to(later, call, trip) == hops
  }
}

// Someone aboard can get off at this call's place, in the second that the trip is handed its
// vessel.
spec fn lands_at_once(trip: LiveTrip, call: Size, place: Place) -> Bool {
  first = trip.carries_on_from() else return false
  first <= call < trip.stops.size
    and place.spot == :ashore(trip.stops[call])
    and trip.can_alight(call)
    and trip.vessel.arrives == place.second
    and trip.arrives(call) <= place.second
}

// Going from one trip to the next isn't a hop. So a later trip's joining call is no further on than
// the trip's last call, if it's at the same stop. Any other counts as one hop more.
spec fn hops_to(later: LiveTrip, call: Size, trip: LiveTrip) -> Int? {
  require call < later.stops.size

  last = try trip.last_call()
  is_where_it_ended = later.carries_on_from() == call and later.stops[call] == trip.stops[last]
  if is_where_it_ended { last } else { last + 1 }
}

// The places where someone can get off, by how many hops on from a trip's first call they are.
pub data Landings { by_hops: Map<Size, List<Place>> = Map() }

pub spec fn Landings.has(self, hops: Size, place: Place) -> Bool {
  @by_hops.get(hops) is some(places) and places.has(place)
}

// Each of these is one of the trip's landings, and none that could start a way back is left out.
pub spec fn Landings.are_for(self, network: Network, number: Size) -> Bool {
  trip = network.trips.get(number) else return false
  every hops: Size {
    every place: Place {
      if @has(hops, place) {
        lands_after(network, number, hops, place) and hops <= trip.stops.size
      } else {
        not lands_after(network, number, hops, place) or starts_no_way_back(trip, hops, place)
      }
    }
  }
}

// The landing isn't two hops on from any call, or it's later than the trip leaves each of those.
spec fn starts_no_way_back(trip: LiveTrip, hops: Size, place: Place) -> Bool {
  hops < 2 or (hops <= trip.stops.size and place.second > trip.leaves(hops - 2))
}

pub fn Landings.new(network: Network, number: Size) -> Landings {
  claim result.are_for(network, number)

  trip = network.trips[number]
  var landings = Landings {}
  landings.add_own(trip)
  spec own = landings
  trips = later_trips(network, number)
  for at, later in trips {
    invariant every hops: Size {
      every place: Place {
        landings.has(hops, place)
          == (own.has(hops, place)
            or any done in trips[..at] { lands_from(network.trips[done], trip, hops, place) })
      }
    }

    landings.add_later(network.trips[later], trip)
  }

  landings
}

// A lone hop that takes no time is common, and is left out so that nothing is explored from it.
fn Landings.add_own(edit self, trip: LiveTrip) {
  claim every hops: Size {
    every place: Place {
      @has(hops, place)
        == ((old self).has(hops, place)
          or (lands_at(trip, hops - 1, place) and not starts_no_way_back(trip, hops, place)))
    }
  }

  for end in 2..trip.stops.size {
    invariant every hops: Size {
      every place: Place {
        @has(hops, place)
          == ((old self).has(hops, place)
            or (hops < end
              and lands_at(trip, hops - 1, place)
              and not starts_no_way_back(trip, hops, place)))
      }
    }

    if trip.arrives(end) != trip.leaves(end - 2) { continue }
    if landing_place(trip, end - 1) is some(place) { @by_hops.get_or_insert(end, []).push(place) }
  }
}

fn Landings.add_later(edit self, later: LiveTrip, trip: LiveTrip) {
  claim every hops: Size {
    every place: Place {
      @has(hops, place) == ((old self).has(hops, place) or lands_from(later, trip, hops, place))
    }
  }

  last = trip.last_call() else return
  first = later.carries_on_from() else return
  second = later.vessel.arrives else return
  for call in first..later.stops.size {
    invariant every hops: Size {
      every place: Place {
        @has(hops, place)
          == ((old self).has(hops, place) or any done in 0..call {
            lands_at_once(later, done, place) and hops_to(later, done, trip) == hops
          })
      }
    }

    if not later.can_alight(call) or later.arrives(call) > second { continue }

    stop = later.stops[call]
    hops = if call == first and stop == trip.stops[last] { last } else { last + 1 }
    @by_hops.get_or_insert(hops, []).push(Place { second, spot: :ashore(stop) })
  }
}

fn later_trips(network: Network, number: Size) -> List<Size> {
  claim every later: Size { result.has(later) == runs_into(network, number, later) }

  var trips = List<Size>()
  var next: Size? = if network.trips[number].ends_in_no_time() {
    network.followers.get(number)
  } else {
    none
  }

  while next is some(later) {
    invariant next == trip_after(network, number, trips.size)

    // The list has the trips so far, in the order that they're handed the vessel.
    invariant every others, known in trips { trip_after(network, number, others) == known }

    trips.push(later)
    next = if network.trips[later].hands_on_at_once() { network.followers.get(later) } else { none }
  }

  proof runs_into_just(network, number, trips)
  trips
}

// Returns the trips that run into this one.
pub fn earlier_trips(network: Network, number: Size) -> Set<Size> {
  claim every other: Size {
    if runs_into(network, other, number) { result.has(other) }
  }

  var trips = Set<Size>(), next = network.trip_before(number)
  spec var handed: [Size] = [number]
  while next is some(earlier) {
    invariant every other: Size { next == other or is_traced(network, handed, trips, other) }

    trip = network.trips[earlier]
    if trip.ends_in_no_time() { trips.add(earlier) }
    spec handed = if trip.hands_on_at_once() { handed + [earlier] } else { handed }
    next = if trip.hands_on_at_once() { network.trip_before(earlier) } else { none }
  }

  proof all_are_traced(network, handed, trips, number)
  trips
}
