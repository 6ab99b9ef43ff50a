// Where a traveler can get to in no time, by the hops and walks that take none.

part proofs/instants

import ./live { LiveTrip }
import ./network { Network }
import ./timetable { Call }

// A trip's hop from this call to the next.
pub data Hop { trip: Size, call: Size }

pub data Place { second: Int, spot: Spot }

pub type Spot = ashore(Size) | aboard(Hop)

// On the latest information, the trip's hop from this call starts and ends at this second.
pub spec fn is_instant(trip: LiveTrip, call: Int, second: Int) -> Bool {
  0 <= call < trip.stops.size - 1 and trip.leaves(call) == second == trip.arrives(call + 1)
}

// The hop takes no time, and the timetable and the news let someone at this place get on.
pub spec fn boards_at(trip: LiveTrip, call: Int, place: Place) -> Bool {
  is_instant(trip, call, place.second)
    and place.spot == :ashore(trip.stops[call])
    and trip.can_board(call)
    and stays_open(trip.schedule.calls[call], place.second)
}

// The call's cutoff doesn't close it before a trip that leaves at this second.
spec fn stays_open(due: Call, leaves: Int) -> Bool {
  if due.fixed_cutoff { leaves <= due.leaves - due.cutoff } else { due.cutoff == 0 }
}

// The hop takes no time, and someone who makes it can get off at this place.
pub spec fn lands_at(trip: LiveTrip, call: Int, place: Place) -> Bool {
  is_instant(trip, call, place.second)
    and place.spot == :ashore(trip.stops[call + 1])
    and trip.can_alight(call + 1)
}

// In no time, a traveler can walk, get on, stay on or get off.
spec fn can_move(network: Network, from: Place, to: Place) -> Bool {
  if from.second != to.second { return false }
  match from.spot {
    :ashore(stop) => match to.spot {
      :ashore(other) => network.links.get((stop, other)) == 0
      :aboard(hop) => can_get_on(network, from, hop)
    }
    :aboard(hop) => {
      trip = network.trips.get(hop.trip) else return false
      next = hop.call + 1
      match to.spot {
        :aboard(on) => on.trip == hop.trip and on.call == next and is_instant(trip, next, to.second)
        :ashore(stop) => trip.stops.get(next) == stop and trip.can_alight(next)
      }
    }
  }
}

spec fn can_get_on(network: Network, place: Place, hop: Hop) -> Bool {
  network.trips.get(hop.trip) is some(trip) and boards_at(trip, hop.call, place)
}

spec data Trail { places: List<Place> }

spec fn Trail.leads(self, network: Network, avoided: Size, from: Place, to: Place) -> Bool {
  @places.first() == from
    and @places.last() == to
    and (every place in @places { place.second == from.second and not place.is_on(avoided) })
    and every at in 1..@places.size { can_move(network, @places[at - 1], @places[at]) }
}

// A traveler can get from one place to the other in no time, without riding the avoided trip.
pub spec fn can_reach(network: Network, avoided: Size, from: Place, to: Place) -> Bool {
  opaque

  claim if result { from.second == to.second }

  any trail: Trail { trail.leads(network, avoided, from, to) }
}

// No move leads out of these places, except onto the avoided trip.
pub spec fn is_closed(network: Network, avoided: Size, places: Set<Place>) -> Bool {
  every from in places {
    every to: Place {
      if can_move(network, from, to) { places.has(to) or to.is_on(avoided) }
    }
  }
}

// These include each place that one of a trip's hops leads to, by walks and other trips.
pub spec fn has_all_after(network: Network, number: Size, places: Set<Place>) -> Bool {
  trip = network.trips.get(number) else return false
  is_closed(network, number, places) and every call in 0..trip.stops.size {
    every place: Place {
      if lands_at(trip, call, place) { places.has(place) }
    }
  }
}

fn Place.is_on(self, trip: Size) -> Bool { @spot is :aboard(hop) and hop.trip == trip }

pub type Instants {
  // The hops that take no time, by the place from which each can be boarded as it leaves.
  boardings: Map<Place, List<Hop>> = Map(),
  // For each stop, the stops that it takes no time to walk to.
  walks: List<List<Size>>,
}

// It has just the network's walks and boardings that take no time.
pub spec fn Instants.matches(self, network: Network) -> Bool {
  opaque

  @has_walks_of(network) and every place: Place {
    every hop: Hop { @has(place, hop) == can_get_on(network, place, hop) }
  }
}

spec fn Instants.has_walks_of(self, network: Network) -> Bool {
  @walks.size == network.stops.size and every from, stops in @walks {
    every to: Size { stops.has(to) == (network.links.get((from, to)) == 0) }
  }
}

spec fn Instants.has(self, place: Place, hop: Hop) -> Bool {
  @boardings.get(place) is some(hops) and hops.has(hop)
}

pub fn Instants.new(network: Network) -> Instants {
  claim result.matches(network)

  var walks = List.filled(network.stops.size, List<Size>())
  for (from, to), seconds in network.links {
    invariant walks.size == network.stops.size and every start, stops in walks {
      every end: Size {
        stops.has(end) == (network.links.get((start, end)) == 0 and not _rest.has((start, end)))
      }
    }

    if seconds == 0 { walks[from].push(to) }
  }

  var instants = Instants { walks }
  for number, trip in network.trips {
    // It has just the boardings of the trips so far.
    invariant every place: Place {
      every hop: Hop {
        instants.has(place, hop) == (hop.trip < number and can_get_on(network, place, hop))
      }
    }

    instants.file(number, trip)
  }

  instants
}

// Follows a change to one trip.
pub fn Instants.refile(edit self, number: Size, was: LiveTrip, trip: LiveTrip) {
  proved require @has_filed(number, was)
  claim @has_filed(number, trip) and @differs_only_in(old self, number)

  @unfile(number, was)
  @file(number, trip)
}

spec fn Instants.has_filed(self, number: Size, trip: LiveTrip) -> Bool {
  every place: Place {
    every hop: Hop {
      if hop.trip == number { @has(place, hop) == boards_at(trip, hop.call, place) }
    }
  }
}

spec fn Instants.differs_only_in(self, other: Instants, number: Size) -> Bool {
  @walks == other.walks and every place: Place {
    every hop: Hop {
      hop.trip == number or @has(place, hop) == other.has(place, hop)
    }
  }
}

fn Instants.file(edit self, number: Size, trip: LiveTrip) {
  claim @walks == old @walks
  claim every place: Place {
    every hop: Hop {
      @has(place, hop)
        == ((old self).has(place, hop) or (hop.trip == number and boards_at(trip, hop.call, place)))
    }
  }

  for call in 0..trip.stops.size {
    invariant every place: Place {
      every hop: Hop {
        is_filed = hop.trip == number and hop.call < call and boards_at(trip, hop.call, place)
        @has(place, hop) == ((old self).has(place, hop) or is_filed)
      }
    }

    place = boarding_place(trip, call) else continue
    @boardings.get_or_insert(place, []).push(Hop { trip: number, call })
  }
}

fn Instants.unfile(edit self, number: Size, trip: LiveTrip) {
  proved require @has_filed(number, trip)
  claim @walks == old @walks
  claim every place: Place {
    every hop: Hop {
      @has(place, hop) == ((old self).has(place, hop) and hop.trip != number)
    }
  }

  for call in 0..trip.stops.size {
    invariant @differs_only_in(old self, number)
    invariant every place: Place {
      every hop: Hop {
        if hop.trip == number and @has(place, hop) {
          hop.call >= call and boards_at(trip, hop.call, place)
        }
      }
    }

    place = boarding_place(trip, call) else continue
    edit hops = @boardings.get(place) else continue
    hops.retain(hop => hop.trip != number)
    if hops.is_empty() { _ = @boardings.swap_remove(place) }
  }
}

pub fn boarding_place(trip: LiveTrip, call: Size) -> Place? {
  claim every place: Place { (result == place) == boards_at(trip, call, place) }

  second = try instant_of(trip, call)
  if not trip.can_board(call) or not trip.is_open_as_it_leaves(call) { return none }
  Place { second, spot: :ashore(trip.stops[call]) }
}

pub fn landing_place(trip: LiveTrip, call: Size) -> Place? {
  claim every place: Place { (result == place) == lands_at(trip, call, place) }

  second = try instant_of(trip, call)
  if not trip.can_alight(call + 1) { return none }
  Place { second, spot: :ashore(trip.stops[call + 1]) }
}

// Returns the second at which a trip makes its hop from a call, if that takes no time.
fn instant_of(trip: LiveTrip, call: Size) -> Int? {
  if call + 1 >= trip.stops.size or trip.leaves(call) != trip.arrives(call + 1) { return none }
  trip.leaves(call)
}

// Adds the places that can be reached from the start without riding the avoided trip.
pub fn Instants.explore(
  self,
  network: Network,
  avoided: Size,
  start: Place,
  edit reached: Set<Place>,
) {
  proved require @matches(network) and is_closed(network, avoided, reached)
  claim is_closed(network, avoided, reached) and (reached.has(start) or start.is_on(avoided))
  claim every place: Place {
    reached.has(place) == ((old reached).has(place) or can_reach(network, avoided, start, place))
  }

  var pending: List<Place> = [start]
  proof reaches_itself(network, avoided, start)
  while pending.pop() is some(place) {
    invariant every known in old reached { reached.has(known) }
    invariant every known in reached {
      (old reached).has(known) or can_reach(network, avoided, start, known)
    }

    invariant every next in pending {
      next.is_on(avoided) or can_reach(network, avoided, start, next)
    }

    invariant reached.has(start) or pending.has(start) or start.is_on(avoided)
    invariant every from in reached {
      every to: Place {
        if can_move(network, from, to) { reached.has(to) or pending.has(to) or to.is_on(avoided) }
      }
    }

    if reached.has(place) or place.is_on(avoided) { continue }

    reached.add(place)
    prove every next: Place {
      if can_move(network, place, next) {
        next.is_on(avoided) or can_reach(network, avoided, start, next)
      }
    } by {
      reaches_further(network, avoided, start, place, next)
    }

    @add_moves(network, place, edit pending)
  }

  prove every place: Place {
    if can_reach(network, avoided, start, place) { reached.has(place) }
  } by {
    stays_inside(network, avoided, start, place, reached)
  }
}

// The same, from any of several starts.
pub fn Instants.explore_from_each(
  self,
  network: Network,
  avoided: Size,
  starts: [Place],
  edit reached: Set<Place>,
) {
  proved require @matches(network) and is_closed(network, avoided, reached)
  claim is_closed(network, avoided, reached)
  claim every place: Place {
    reached.has(place)
      == ((old reached).has(place)
        or any start in starts { can_reach(network, avoided, start, place) })
  }

  for start in starts { @explore(network, avoided, start, edit reached) }
}

// Adds the places that are one move away. This runs for each place that's reached, so it makes no
// list of its own.
fn Instants.add_moves(self, network: Network, from: Place, edit places: List<Place>) {
  proved require @matches(network)
  claim every to in places { (old places).has(to) or can_move(network, from, to) }
  claim every to: Place {
    if (old places).has(to) or can_move(network, from, to) { places.has(to) }
  }

  match from.spot {
    :ashore(stop) => {
      for to in @walks[stop] { places.push(Place { ..from, spot: :ashore(to) }) }
      hops = @boardings.get(from) else return
      for hop in hops { places.push(Place { ..from, spot: :aboard(hop) }) }
    }
    :aboard(hop) => {
      trip = network.trips[hop.trip]
      next = hop.call + 1
      if trip.can_alight(next) {
        places.push(Place { ..from, spot: :ashore(trip.stops[next]) })
      }

      if instant_of(trip, next) == from.second {
        places.push(Place { ..from, spot: :aboard(Hop { ..hop, call: next }) })
      }
    }
  }
}
