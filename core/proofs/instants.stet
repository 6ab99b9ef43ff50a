// What can be reached in no time, one move after another.

part of instants

proof fn reaches_itself(network: Network, avoided: Size, place: Place) {
  claim place.is_on(avoided) or can_reach(network, avoided, place, place)

  prove place.is_on(avoided) or Trail { places: [place] }.leads(network, avoided, place, place)
}

proof fn reaches_further(network: Network, avoided: Size, from: Place, via: Place, to: Place) {
  require can_reach(network, avoided, from, via) and can_move(network, via, to)
  claim to.is_on(avoided) or can_reach(network, avoided, from, to)

  prove every trail: Trail {
    if trail.leads(network, avoided, from, via) and not to.is_on(avoided) {
      can_reach(network, avoided, from, to)
    }
  } by {
    prove Trail { places: trail.places + [to] }.leads(network, avoided, from, to)
  }
}

proof fn stays_inside(network: Network, avoided: Size, from: Place, to: Place, places: Set<Place>) {
  require is_closed(network, avoided, places) and (places.has(from) or from.is_on(avoided))
  require can_reach(network, avoided, from, to)
  claim places.has(to)

  prove every trail: Trail {
    if trail.leads(network, avoided, from, to) { places.has(to) }
  } by {
    prove every at in 0..trail.places.size { places.has(trail.places[at]) }
  }
}

// Early closings make no difference to what can be reached.
pub proof fn reaches_alike(
  network: Network,
  other: Network,
  avoided: Size,
  from: Place,
  to: Place,
) {
  require other.runs_like(network) and can_reach(network, avoided, from, to)
  claim can_reach(other, avoided, from, to)

  prove every trail: Trail {
    if trail.leads(network, avoided, from, to) { trail.leads(other, avoided, from, to) }
  }
}

// A change to one trip can only put a place out of reach if that trip leads there.
pub proof fn reach_survives(
  network: Network,
  other: Network,
  changed: Size,
  after: Set<Place>,
  avoided: Size,
  from: Place,
  to: Place,
) {
  require other.differs_only_in(network, changed) and has_all_after(network, changed, after)
  require from.spot is :ashore(_)
    and to.spot is :ashore(_)
    and can_reach(network, avoided, from, to)
  claim after.has(to) or can_reach(other, avoided, from, to)

  prove every trail: Trail {
    if trail.leads(network, avoided, from, to) {
      after.has(to) or can_reach(other, avoided, from, to)
    }
  } by {
    // Once a trail has got on the changed trip, it's either still aboard or in a place after it.
    places = trail.places
    prove every at in 0..places.size {
      after.has(places[at])
        or (places[at].spot is :aboard(hop)
          and hop.trip == changed
          and is_instant(network.trips[changed], hop.call, from.second))
        or every before in 0..=at { not places[before].is_on(changed) }
    }

    prove after.has(to) or trail.leads(other, avoided, from, to)
  }
}
