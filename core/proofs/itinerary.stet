// A path through an index that matches the network is an itinerary that a traveler can make.

part of itinerary

pub proof fn found_path_can_be_made(
  network: Network,
  index: Index,
  limits: Limits,
  terms: Terms,
  start: Start,
  target: Size,
  path: Path,
  itinerary: Itinerary,
) {
  require index.is_forward_of(network) and limits.enforce(terms, network)
  require start.stop < network.stops.size and target < network.stops.size
  require is_sound(index, [start], target, limits, path)
  require itinerary.spells(network, path, start.time)
  claim can_make(
    network,
    terms,
    itinerary,
    network.stops[start.stop],
    start.time,
    network.stops[target],
  )

  spec wait = itinerary.leaves - start.time
  keeps_time(network, index, limits, path, itinerary.legs, wait)
  if path.steps.find_where(step => step is :ride(_)) is some(first) {
    step_can_be_taken(
      network,
      index,
      limits,
      terms,
      path.points[first],
      path.steps[first],
      path.points[first + 1],
      itinerary.legs[first],
    )
  }

  path_can_be_followed(network, index, limits, terms, path, itinerary.legs, wait)
}

// The traveler sets off some seconds late, which the wait for the first ride makes up for.
pub proof fn path_can_be_followed(
  network: Network,
  index: Index,
  limits: Limits,
  terms: Terms,
  path: Path,
  legs: [Leg],
  wait: Int,
) {
  require index.is_forward_of(network) and limits.enforce(terms, network)
  require is_traveled(index, limits, path) and path.points[0].stop < network.stops.size
  require spells_steps(network, legs, path.steps, path.points[0].time + wait)
  require wait == 0 or is_timed_for_its_first_ride(legs, path.steps, path.points[0].time + wait)

  spec from = network.stops[path.points[0].stop]
  spec leaves = path.points[0].time + wait
  claim can_follow(network, terms, legs, from, leaves)
  claim network.stops.get(path.points[legs.size].stop) is some(to)
    and ends_at(legs, from, leaves, to, path.arrives)

  keeps_time(network, index, limits, path, legs, wait)
  prove every at, leg in legs {
    is_step(network, terms, path.points[at], path.points[at + 1], leg)
  } by {
    step_can_be_taken(
      network,
      index,
      limits,
      terms,
      path.points[at],
      path.steps[at],
      path.points[at + 1],
      leg,
    )
  }
}

proof fn keeps_time(
  network: Network,
  index: Index,
  limits: Limits,
  path: Path,
  legs: [Leg],
  wait: Int,
) {
  require index.is_forward_of(network) and is_traveled(index, limits, path)
  require spells_steps(network, legs, path.steps, path.points[0].time + wait)

  spec first = path.steps.find_where(step => step is :ride(_)) else legs.size
  claim every at in 0..=legs.size {
    time_after(legs, at, path.points[0].time + wait)
      == path.points[at].time + if at <= first { wait } else { 0 }
  }

  prove every at, step in path.steps {
    match step {
      :walk(link) => path.points[at + 1].time == path.points[at].time + link.seconds
      :ride(_) => path.points[at + 1].time == legs[at].arrives
    }
  }
}

spec fn is_step(network: Network, terms: Terms, from: Point, to: Point, leg: Leg) -> Bool {
  network.stops.get(from.stop) == leg.from
    and network.stops.get(to.stop) == leg.to
    and can_take(network, terms, leg, if leg.ride is none { leg.leaves } else { from.time })
}

proof fn step_can_be_taken(
  network: Network,
  index: Index,
  limits: Limits,
  terms: Terms,
  from: Point,
  step: Step,
  to: Point,
  leg: Leg,
) {
  require index.is_forward_of(network) and limits.enforce(terms, network)
  require allows(index, limits, from, step, to) and spells_step(network, leg, step)
  claim is_step(network, terms, from, to, leg)
}
