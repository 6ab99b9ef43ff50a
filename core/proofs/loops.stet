// Why closing one call early doesn't change which others have a way back.

part of loops

proof fn same_ways_back(before: Network, network: Network) {
  require network.runs_like(before)
  claim every number, trip in network.trips {
    every call in 0..trip.stops.size {
      has_way_back(network, number, call) == has_way_back(before, number, call)
    }
  }

  prove every number, trip in network.trips {
    every call in 0..trip.stops.size {
      has_way_back(network, number, call) == has_way_back(before, number, call)
    }
  } by {
    // Each network has the other's ways back.
    has_it_too(before, network, number, call)
    has_it_too(network, before, number, call)
  }
}

proof fn has_it_too(network: Network, other: Network, number: Size, call: Size) {
  require other.runs_like(network)
  require number < network.trips.size and call < network.trips[number].stops.size
  claim if has_way_back(network, number, call) { has_way_back(other, number, call) }

  lands_alike(network, other, number)
  on = leaving(network.trips[number], call)
  prove every off: Place {
    if can_reach(network, number, off, on) { can_reach(other, number, off, on) }
  } by {
    reaches_alike(network, other, number, off, on)
  }
}
