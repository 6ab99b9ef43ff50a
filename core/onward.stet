// The trips that a vessel goes on to in the very second that it makes a trip's last hop.

part proofs/onward

import ./instants { Place }
import ./live { LiveTrip }
import ./network { Network }

spec data Steps { count: Int }

// The trip that's handed the vessel in that second, after some others have handed it on.
spec fn trip_after(network: Network, number: Size, others: Int) -> Size? {
  decreases others
  claim if result is some(later) { later < network.trips.size }

  if others <= 0 {
    if not (try network.trips.get(number)).ends_in_no_time() { return none }
    return network.followers.get(number)
  }

  before = try trip_after(network, number, others - 1)
  if network.trips[before].hands_on_at_once() { network.followers.get(before) } else { none }
}

pub spec fn runs_into(network: Network, number: Size, later: Size) -> Bool {
  opaque

  claim if result { later < network.trips.size }

  any steps: Steps {
    steps.count >= 0 and trip_after(network, number, steps.count) == later
  }
}

// Someone can get off at this place from one of the trips that this one runs into. It doesn't count
// if that's the passed stop, and their trip has only just started there.
pub spec fn lands_later(network: Network, number: Size, passed: Size?, place: Place) -> Bool {
  opaque

  claim if result { place.spot is :ashore(_) }

  any later, trip in network.trips {
    runs_into(network, number, later) and lands_at_once(trip, passed, place)
  }
}

// Someone aboard can get off at this place, in the second that the trip is handed its vessel.
spec fn lands_at_once(trip: LiveTrip, passed: Size?, place: Place) -> Bool {
  any call in 0..trip.stops.size { is_landing(trip, passed, call, place) }
}

spec fn is_landing(trip: LiveTrip, passed: Size?, call: Size, place: Place) -> Bool {
  first = trip.carries_on_from() else return false
  first <= call < trip.stops.size
    and place.spot == :ashore(trip.stops[call])
    and trip.can_alight(call)
    and trip.vessel.arrives == place.second
    and trip.arrives(call) <= place.second
    and (call > first or passed != trip.stops[call])
}

pub fn later_landings(network: Network, number: Size, passed: Size?) -> List<Place> {
  claim every place: Place {
    result.has(place) == lands_later(network, number, passed, place)
  }

  trips = later_trips(network, number)
  var places = List<Place>()
  for at, later in trips {
    invariant every place: Place {
      places.has(place)
        == any done in trips[..at] { lands_at_once(network.trips[done], passed, place) }
    }

    places.append(landings_at_once(network.trips[later], passed))
  }

  places
}

fn landings_at_once(trip: LiveTrip, passed: Size?) -> List<Place> {
  claim every place: Place { result.has(place) == lands_at_once(trip, passed, place) }

  first = trip.carries_on_from() else return []
  second = trip.vessel.arrives else return []
  var places = List<Place>()
  for call in first..trip.stops.size {
    invariant every place: Place {
      places.has(place) == any done in 0..call { is_landing(trip, passed, done, place) }
    }

    if call == first and passed == trip.stops[call] { continue }
    if trip.can_alight(call) and trip.arrives(call) <= second {
      places.push(Place { second, spot: :ashore(trip.stops[call]) })
    }
  }

  places
}

fn later_trips(network: Network, number: Size) -> List<Size> {
  claim every later: Size { result.has(later) == runs_into(network, number, later) }

  var trips = List<Size>()
  var next: Size? = if network.trips[number].ends_in_no_time() {
    network.followers.get(number)
  } else {
    none
  }

  while next is some(later) {
    invariant next == trip_after(network, number, trips.size)

    // The list has the trips so far, in the order that they're handed the vessel.
    invariant every others, known in trips { trip_after(network, number, others) == known }

    trips.push(later)
    next = if network.trips[later].hands_on_at_once() { network.followers.get(later) } else { none }
  }

  proof runs_into_just(network, number, trips)
  trips
}

// Returns the trips that run into this one.
pub fn earlier_trips(network: Network, number: Size) -> Set<Size> {
  claim every other: Size {
    if runs_into(network, other, number) { result.has(other) }
  }

  var trips = Set<Size>(), next = network.trip_before(number)
  spec var handed: [Size] = [number]
  while next is some(earlier) {
    invariant every other: Size { next == other or is_traced(network, handed, trips, other) }

    trip = network.trips[earlier]
    if trip.ends_in_no_time() { trips.add(earlier) }
    spec handed = if trip.hands_on_at_once() { handed + [earlier] } else { handed }
    next = if trip.hands_on_at_once() { network.trip_before(earlier) } else { none }
  }

  proof all_are_traced(network, handed, trips, number)
  trips
}
