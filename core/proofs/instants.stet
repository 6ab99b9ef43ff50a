// What can be reached in no time, one move after another.

part of instants

proof fn reaches_itself(network: Network, avoided: Size, place: Place) {
  claim place.is_on(avoided) or can_reach(network, avoided, place, place)

  prove place.is_on(avoided) or Trail { places: [place] }.leads(network, avoided, place, place)
}

proof fn reaches_further(network: Network, avoided: Size, from: Place, via: Place, to: Place) {
  require can_reach(network, avoided, from, via) and can_move(network, via, to)
  claim to.is_on(avoided) or can_reach(network, avoided, from, to)

  prove every trail: Trail {
    if trail.leads(network, avoided, from, via) and not to.is_on(avoided) {
      can_reach(network, avoided, from, to)
    }
  } by {
    prove Trail { places: trail.places + [to] }.leads(network, avoided, from, to)
  }
}

proof fn stays_inside(network: Network, avoided: Size, from: Place, to: Place, places: Set<Place>) {
  require is_closed(network, avoided, places) and (places.has(from) or from.is_on(avoided))
  require can_reach(network, avoided, from, to)
  claim places.has(to)

  prove every trail: Trail {
    if trail.leads(network, avoided, from, to) { places.has(to) }
  } by {
    prove every at in 0..trail.places.size { places.has(trail.places[at]) }
  }
}

pub proof fn still_matches(instants: Instants, before: Network, network: Network) {
  require instants.matches(before) and network.runs_like(before)
  claim instants.matches(network)
}
