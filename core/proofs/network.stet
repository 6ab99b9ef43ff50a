// Why an update only has to pass down the later trips of its own vessel.

part of network

// News of a trip only leaves its follower behind, and so does telling a trip where its vessel is.
pub proof fn only_its_follower_lags(before: Network, network: Network, changed: Size) {
  require network.differs_only_in(before, changed)
    and identical(network.followers, before.followers)
  require changed < network.trips.size
    and network.trips[changed].is_same_trip(before.trips[changed])
  require (before.follows_vessels()
      and network.trips[changed].vessel == before.trips[changed].vessel)
    or any followed in 0..before.trips.size {
      before.lags_only_after(followed)
        and before.followers.get(followed) == changed
        and before.trips[followed].hands_on(network.trips[changed].vessel)
    }

  claim network.lags_only_after(changed)
}

pub proof fn follows_vessels_alike(before: Network, network: Network) {
  require network.runs_like(before) and before.follows_vessels()
  claim network.follows_vessels()

  prove every number, trip in network.trips { network.has_its_vessel(number) } by {
    prove before.has_its_vessel(number)
    if trip.schedule.follows is some(id) and before.trip_numbers.get(id) is some(followed) {
      hands_on_alike(before.trips[followed], network.trips[followed], trip.vessel)
    }
  }
}

// If delays are all that has changed, a trip leaves its vessel at the stop where its follower had
// it.
pub proof fn vessel_keeps_its_stop(
  before: Network,
  network: Network,
  number: Size,
  vessel: Vessel,
) {
  require before.follows_vessels() and network.goes_like(before)
  require network.followers.has(number) and network.trips[number].hands_on(vessel)
  claim network.followers.get(number) is some(next)
    and vessel.stop == before.trips[next].vessel.stop

  if network.followers.get(number) is some(next) {
    ends_alike(before.trips[number], before.trips[next].vessel, network.trips[number], vessel)
  }
}
