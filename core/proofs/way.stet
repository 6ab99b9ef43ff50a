// Where ways come from: an itinerary that can be made, or another way that's run backward.

part of way

// Whether a way is open doesn't depend on a search's deadline, or on how many rides it may take.
pub proof fn stays_open(index: Index, limits: Limits, others: Limits, way: Way) {
  require is_open(index, limits, way) and others.allow_any_ride()
  claim is_open(index, others, way)
}

// A way through one of a network's indexes can be run backward through the other.
pub proof fn mirror_is_open(
  network: Network,
  index: Index,
  limits: Limits,
  other: Index,
  others: Limits,
  way: Way,
) {
  require index.matches(network) and other.matches(network) and index.direction != other.direction
  require is_open(index, limits, way) and others.allow_any_ride()
  claim is_open(other, others, way.mirrored())

  mirror = way.mirrored()
  prove every at in 1..mirror.points.size {
    can_step(other, others, mirror.points[at - 1], mirror.points[at])
  } by {
    from = way.points[way.points.size - 1 - at]
    to = way.points[way.points.size - at]
    total = way.points[way.points.size - 1].rides
    prove every step: Step {
      if allows(index, limits, from, step, to) {
        can_step(other, others, to.mirrored(total), from.mirrored(total))
      }
    } by {
      step_has_a_mirror(network, index, limits, other, others, from, step, to, total)
    }
  }
}

proof fn step_has_a_mirror(
  network: Network,
  index: Index,
  limits: Limits,
  other: Index,
  others: Limits,
  from: Point,
  step: Step,
  to: Point,
  total: Int,
) {
  require index.matches(network) and other.matches(network) and index.direction != other.direction
  require allows(index, limits, from, step, to) and others.allow_any_ride()
  claim can_step(other, others, to.mirrored(total), from.mirrored(total))

  if step is :walk(link) {
    back = Link { from: link.to, to: link.from, seconds: link.seconds }
    prove network.links.get(index.direction.ends(link.from, link.to)) == link.seconds
    can_step_by(other, others, to.mirrored(total), :walk(back), from.mirrored(total))
  }

  if step is :ride(stretch) {
    trip = network.trips[stretch.trip]
    last = trip.stops.size - 1
    prove index.shows(stretch.trip, trip, network.night_ends)
      and other.shows(stretch.trip, trip, network.night_ends)
    back = Stretch {
      trip: stretch.trip,
      from_call: last - stretch.to_call,
      to_call: last - stretch.from_call,
    }

    can_step_by(other, others, to.mirrored(total), :ride(back), from.mirrored(total))
  }
}

proof fn can_step_by(index: Index, limits: Limits, from: Point, step: Step, to: Point) {
  require allows(index, limits, from, step, to)
  claim can_step(index, limits, from, to)
}

// The forward index has every walk and ride that a traveler could take.
pub proof fn legs_are_a_way(
  network: Network,
  index: Index,
  limits: Limits,
  terms: Terms,
  legs: [Leg],
  from: Size,
  ready: Int,
) {
  require index.is_forward_of(network) and limits.enforce(terms, network)
  require from < network.stops.size and can_follow(network, terms, legs, network.stops[from], ready)
  claim is_open(index, limits, way_of(network, legs, from, ready))

  way = way_of(network, legs, from, ready)
  prove every at in 1..way.points.size {
    can_step(index, limits, way.points[at - 1], way.points[at])
  } by {
    leg_is_a_step(network, index, limits, terms, way.points[at - 1], legs[at - 1], way.points[at])
  }
}

proof fn leg_is_a_step(
  network: Network,
  index: Index,
  limits: Limits,
  terms: Terms,
  from: Point,
  leg: Leg,
  to: Point,
) {
  require index.is_forward_of(network) and limits.enforce(terms, network)
  require can_take(network, terms, leg, from.time) and to.time == leg.arrives
  require from.stop == (network.stop_numbers.get(leg.from) else 0)
  require to.stop == (network.stop_numbers.get(leg.to) else 0)
  require to.rides == from.rides + if leg.ride is none { 0 } else { 1 }
  claim can_step(index, limits, from, to)

  if leg.ride is some(ride) and network.trip_numbers.get(ride.trip) is some(trip) {
    prove index.shows(trip, network.trips[trip], network.night_ends)
    stretch = Stretch { trip, from_call: ride.from_call, to_call: ride.to_call }
    can_step_by(index, limits, from, :ride(stretch), to)
  }

  if leg.ride is none and network.links.get((from.stop, to.stop)) is some(seconds) {
    can_step_by(index, limits, from, :walk(Link { from: from.stop, to: to.stop, seconds }), to)
  }
}

pub proof fn legs_are_a_rival(
  network: Network,
  index: Index,
  limits: Limits,
  terms: Terms,
  starts: [Start],
  target: Size,
  legs: [Leg],
  from: Size,
  ready: Int,
) {
  spec way = way_of(network, legs, from, ready)
  spec arrives = time_after(legs, legs.size, ready)

  require index.is_forward_of(network) and limits.enforce(terms, network)
  require from < network.stops.size and can_follow(network, terms, legs, network.stops[from], ready)
  require any start in starts { start.stop == from and start.time <= ready }
  require network.stops.get(target) == place_after(legs, legs.size, network.stops[from])
  require arrives <= limits.last_arrival
    and arrives < Int.max_value()
    and legs.size <= limits.max_rides

  claim is_rival(index, starts, target, limits, way)
  claim way.points.last() == Point { stop: target, time: arrives, rides: rides_in(legs) }

  legs_are_a_way(network, index, limits, terms, legs, from, ready)
}

pub proof fn rival_is_matched(
  index: Index,
  starts: [Start],
  target: Size,
  limits: Limits,
  paths: [Path],
  way: Way,
) {
  require miss_nothing(index, starts, target, limits, paths)
    and is_rival(index, starts, target, limits, way)
  claim is_matched(way, paths)
}
