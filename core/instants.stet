// Where a traveler can get to in no time, by the hops and walks that take none.

import ./live { LiveTrip }
import ./network { Network }

pub type Instants {
  // The hops that take no time, by the place from which each can be boarded as it leaves.
  boardings: Map<Place, List<Hop>> = Map(),
  // For each stop, the stops that it takes no time to walk to.
  walks: List<List<Size>>,
}

// A trip's hop from this call to the next.
pub data Hop { trip: Size, call: Size }

pub data Place { second: Int, spot: Spot }

pub type Spot = ashore(Size) | aboard(Hop)

fn Place.is_on(self, trip: Size) -> Bool { @spot is :aboard(hop) and hop.trip == trip }

pub fn Instants.new(network: Network) -> Instants {
  var walks = List.filled(network.stops.size, List<Size>())
  for (from, to), seconds in network.links {
    if seconds == 0 { walks[from].push(to) }
  }

  var instants = Instants { walks }
  for number, trip in network.trips { instants.file(number, trip) }

  instants
}

pub fn Instants.file(edit self, number: Size, trip: LiveTrip) {
  for call in 0..trip.stops.size {
    place = boarding_place(trip, call) else continue
    @boardings.get_or_insert(place, []).push(Hop { trip: number, call })
  }
}

// Takes the trip as it was when it was filed.
pub fn Instants.unfile(edit self, number: Size, trip: LiveTrip) {
  for call in 0..trip.stops.size {
    place = boarding_place(trip, call) else continue
    edit hops = @boardings.get(place) else continue
    hops.retain(hop => hop.trip != number)
    if hops.is_empty() { _ = @boardings.swap_remove(place) }
  }
}

// Returns where and when a hop starts, if it takes no time and the timetable lets a traveler board
// it at that second.
pub fn boarding_place(trip: LiveTrip, call: Size) -> Place? {
  second = try instant_of(trip, call)
  if not trip.can_board(call) or trip.schedule.calls[call].cutoff != 0 { return none }
  Place { second, spot: :ashore(trip.stops[call]) }
}

// Returns where and when a hop ends, if it takes no time and a traveler can get off there.
pub fn landing_place(trip: LiveTrip, call: Size) -> Place? {
  second = try instant_of(trip, call)
  if not trip.can_alight(call + 1) { return none }
  Place { second, spot: :ashore(trip.stops[call + 1]) }
}

// Returns the second at which a trip makes its hop from a call, if that takes no time.
fn instant_of(trip: LiveTrip, call: Size) -> Int? {
  if call + 1 >= trip.stops.size or trip.leaves(call) != trip.arrives(call + 1) { return none }
  trip.leaves(call)
}

// Adds the places that can be reached from the start without riding the avoided trip.
pub fn Instants.explore(
  self,
  network: Network,
  avoided: Size,
  start: Place,
  edit reached: Set<Place>,
) {
  var pending: List<Place> = [start]
  while pending.pop() is some(place) {
    if reached.has(place) or place.is_on(avoided) { continue }

    reached.add(place)
    pending.append(@moves(network, place))
  }
}

fn Instants.moves(self, network: Network, from: Place) -> List<Place> {
  match from.spot {
    :ashore(stop) => {
      on_foot = @walks[stop].map(to => Place { ..from, spot: :ashore(to) })
      hops = @boardings.get(from) else return on_foot
      on_foot + hops.map(hop => Place { ..from, spot: :aboard(hop) })
    }
    :aboard(hop) => {
      trip = network.trips[hop.trip]
      next = Hop { ..hop, call: hop.call + 1 }
      var places = List<Place>()
      if landing_place(trip, hop.call) is some(place) { places.push(place) }
      if instant_of(trip, next.call) == from.second {
        places.push(Place { ..from, spot: :aboard(next) })
      }

      places
    }
  }
}
