// Why each kind of query misses nothing. Any itinerary that answers it is a way through the index,
// the search matches that way with a path, and the journey that's made of the path is no worse.

part of planner

// Searching backward

// A backward path is a way forward, from when it sets off until the deadline.
spec fn Planner.can_retrace(
  self,
  origin: Size,
  target: Size,
  backward: Path,
  deadline: Int,
) -> Bool {
  way = way_along(backward).mirrored()
  is_open(@forward, Limits {}, way)
    and way.points.first() == Point { stop: origin, time: -backward.arrives, rides: 0 }
    and way.points.last() == Point { stop: target, time: deadline, rides: rides_of(backward) }
}

// One of the backward paths sets off as late as the way does, with no more rides.
spec fn is_matched_backward(way: Way, paths: [Path]) -> Bool {
  way.points.first() is some(first)
    and way.points.last() is some(end)
    and any path in paths { -path.arrives >= first.time and rides_of(path) <= end.rides }
}

spec fn Planner.miss_nothing_backward(
  self,
  start: Start,
  target: Size,
  limits: Limits,
  paths: [Path],
) -> Bool {
  opaque

  every way: Way {
    if is_rival(@forward, [start], target, limits, way) { is_matched_backward(way, paths) }
  }
}

proof fn backward_search_mirrors_forward(
  islands: Planner,
  start: Start,
  end: Start,
  limits: Limits,
  backward: Limits,
  paths: [Path],
) {
  require start.time >= 0 and end.time == -limits.last_arrival and backward.allow_any_ride()
  require backward.last_arrival == -start.time and backward.max_rides == limits.max_rides
  require every path in paths {
    is_sound(islands.backward, [end], start.stop, backward, path)
  }

  require miss_nothing(islands.backward, [end], start.stop, backward, paths)
  claim every path in paths {
    islands.can_retrace(start.stop, end.stop, path, limits.last_arrival)
  }

  claim islands.miss_nothing_backward(start, end.stop, limits, paths)

  prove every path in paths {
    islands.can_retrace(start.stop, end.stop, path, limits.last_arrival)
  } by {
    mirror_is_open(
      islands.network,
      islands.backward,
      backward,
      islands.forward,
      Limits {},
      way_along(path),
    )
  }

  prove every way: Way {
    if is_rival(islands.forward, [start], end.stop, limits, way) { is_matched_backward(way, paths) }
  } by {
    mirror_is_open(islands.network, islands.forward, limits, islands.backward, backward, way)
  }
}

proof fn found_forward_is_found_backward(
  islands: Planner,
  start: Start,
  target: Size,
  path: Path,
  limits: Limits,
  backward: [Path],
) {
  require is_sound(islands.forward, [start], target, Limits {}, path) and limits.allow_any_ride()
  require limits.last_arrival == path.arrives and limits.max_rides >= rides_of(path)
  require islands.miss_nothing_backward(start, target, limits, backward)
  claim backward.size > 0

  stays_open(islands.forward, Limits {}, limits, way_along(path))
}

proof fn found_backward_is_found_forward(
  islands: Planner,
  start: Start,
  target: Size,
  backward: Path,
  limits: Limits,
  paths: [Path],
) {
  require islands.can_retrace(start.stop, target, backward, limits.last_arrival)
  require start.time == -backward.arrives and limits.last_arrival < Int.max_value()
  require limits.allow_any_ride() and limits.max_rides >= rides_of(backward)
  require miss_nothing(islands.forward, [start], target, limits, paths)
  claim paths.size > 0

  way = way_along(backward).mirrored()
  stays_open(islands.forward, Limits {}, limits, way)
}

// The three kinds of query

spec fn is_no_later(journey: Journey, path: Path, transfers: Int) -> Bool {
  journey.itinerary.arrives <= path.arrives and journey.itinerary.transfers <= max(transfers, 0)
}

proof fn arriving_early_misses_nothing(
  islands: Planner,
  request: Request,
  start: Start,
  paths: [Path],
  journeys: [Journey],
) {
  require request.is_for(islands.network) and request.position == :ashore(start)
  require request.query.arrive_by is none and journeys.size == paths.size
  require miss_nothing(islands.forward, [start], request.target, Limits {}, paths)
  require every at, path in paths { is_no_later(journeys[at], path, rides_of(path) - 1) }
  claim none_is_missed(islands.network, request.query, journeys)

  network = islands.network
  prove every rival: Itinerary {
    if is_an_answer(network, request.query, rival) { is_matched_by(journeys, request.query, rival) }
  } by {
    terms = terms_for(network, request.query)
    legs_are_a_rival(
      network,
      islands.forward,
      Limits {},
      terms,
      [start],
      request.target,
      rival.legs,
      start.stop,
      rival.leaves,
    )
  }
}

proof fn leaving_late_misses_nothing(
  islands: Planner,
  request: Request,
  start: Start,
  deadline: Int,
  paths: [Path],
  journeys: [Journey],
) {
  spec limits = Limits { last_arrival: deadline }

  require request.is_for(islands.network) and request.position == :ashore(start)
  require request.query.arrive_by == deadline and journeys.size == paths.size
  require islands.miss_nothing_backward(start, request.target, limits, paths)
  require every at, path in paths {
    journeys[at].itinerary.leaves >= -path.arrives
      and journeys[at].itinerary.transfers <= max(rides_of(path) - 1, 0)
  }

  claim none_is_missed(islands.network, request.query, journeys)

  network = islands.network
  prove every rival: Itinerary {
    if is_an_answer(network, request.query, rival) { is_matched_by(journeys, request.query, rival) }
  } by {
    terms = terms_for(network, request.query)
    legs_are_a_rival(
      network,
      islands.forward,
      limits,
      terms,
      [start],
      request.target,
      rival.legs,
      start.stop,
      rival.leaves,
    )
  }
}

proof fn carrying_on_misses_nothing(
  islands: Planner,
  request: Request,
  exits: Exits,
  limits: Limits,
  paths: [Path],
  journeys: [Journey],
) {
  require request.is_for(islands.network) and request.position == :aboard(exits)
  require limits.enforce(terms_for(islands.network, request.query), islands.network)
  require limits.last_arrival == (request.query.arrive_by else Int.max_value())
  require limits.max_rides == Int.max_value() and journeys.size == paths.size
  require miss_nothing(islands.forward, exits.starts, request.target, limits, paths)
  require every at, path in paths { is_no_later(journeys[at], path, rides_of(path)) }
  claim none_is_missed(islands.network, request.query, journeys)

  network = islands.network
  prove every rival: Itinerary {
    if is_an_answer(network, request.query, rival) { is_matched_by(journeys, request.query, rival) }
  } by {
    terms = terms_for(network, request.query)
    current = rival.legs[0]
    onward = rival.legs[1..]
    if exits.legs.find_where(leg => leg == current) is some(exit) {
      start = exits.starts[exit]
      legs_are_a_rival(
        network, islands.forward, limits, terms, exits.starts, request.target, onward, start.stop,
        start.time,
      )
      way = way_of(network, onward, start.stop, start.time)
      rival_is_matched(islands.forward, exits.starts, request.target, limits, paths, way)
    }
  }
}
