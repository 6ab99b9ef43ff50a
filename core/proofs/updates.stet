// Why an update only has to review the trips that its own leads to.

part of updates

proof fn stays_reviewed(
  before: Network,
  network: Network,
  changed: Size,
  led_to: Set<Place>,
  leads_to: Set<Place>,
  number: Size,
) {
  require network.differs_only_in(before, changed)
    and identical(network.followers, before.followers)
  require has_all_after(before, changed, led_to) and has_all_after(network, changed, leads_to)
  require number < network.trips.size and number != changed and is_clear_of(before, number, changed)
  require has_none_on(led_to, number) and has_none_on(leads_to, number)
  claim is_clear_of(network, number, changed)

  lands_alike(before, network, number)
  prove every call in 0..network.trips[number].stops.size {
    has_way_back(network, number, call) == has_way_back(before, number, call)
  } by {
    way_back_survives(before, network, changed, led_to, number, call)
    way_back_survives(network, before, changed, leads_to, number, call)
  }
}

spec fn has_none_on(places: Set<Place>, number: Size) -> Bool {
  every place in places { not (place.spot is :aboard(hop) and hop.trip == number) }
}

proof fn way_back_survives(
  network: Network,
  other: Network,
  changed: Size,
  after: Set<Place>,
  number: Size,
  call: Size,
) {
  require other.differs_only_in(network, changed) and has_all_after(network, changed, after)
  require number < network.trips.size and number != changed and has_none_on(after, number)
  require call < network.trips[number].stops.size
  require identical(other.followers, network.followers) and not runs_into(network, number, changed)
  claim if has_way_back(network, number, call) { has_way_back(other, number, call) }

  lands_alike(network, other, number)
  trip = network.trips[number]
  on = leaving(trip, call)
  aboard = Place { ..on, spot: :aboard(Hop { trip: number, call }) }
  prove if boards_at(trip, call, on) and after.has(on) { after.has(aboard) }
  prove every off: Place {
    if off.spot is :ashore(_) and can_reach(network, number, off, on) {
      after.has(on) or can_reach(other, number, off, on)
    }
  } by {
    reach_survives(network, other, changed, after, number, off, on)
  }
}
