// Keeps the network and its index in step, and answers a traveler's query.

part proofs/planner

import ./aboard { Exits }
import ./audit { passes_audit }
import ./index { Index }
import ./instants { Instants }
import ./itinerary { Itinerary, found_path_can_be_made, path_can_be_followed }
import ./journey { Journey, assess, is_marked }
import ./live { Update }
import ./loops { close_loops, closes_just_loops }
import ./network { Network }
import ./promises {
  Terms, answers, can_make, checks_in_on_time, has_fair_connections, is_reliable, terms_for,
}
import ./query { Query, Request }
import ./scan { Limits, Path, Start, scan }
import ./timetable { Problem, Timetable }
import ./tradeoff {
  goal_of, is_an_answer, is_matched_by, none_beats_another, none_is_beaten, none_is_missed,
  unbeaten,
}
import ./updates { follow_update }
import ./way {
  Point, Way, is_open, is_rival, is_sound, legs_are_a_rival, mirror_is_open, miss_nothing, rides_of,
  rival_is_matched, stays_open, way_along, way_of,
}

// A timetable and the latest news of its trips, ready to be searched.
pub type Planner { network: Network, instants: Instants, forward: Index, backward: Index }
  // After any update, both indexes still match the live trips.
  claim @forward.direction == :forward and @forward.matches(@network)
  claim @backward.direction == :backward and @backward.matches(@network)
  claim @instants.matches(@network)
  // Each trip has its vessel where the latest news of the trips before it leaves that.
  claim @network.follows_vessels()
  // Only a way back that's running at that very second costs anyone a boarding.
  claim closes_just_loops(@network)

export fn Planner.new(timetable: Timetable) -> Planner fails Problem {
  claim if succeeds { result.network.is_fresh_from(timetable) }

  var network = Network.new(timetable)
  instants = Instants.new(network)
  close_loops(edit network, instants)
  forward = Index.new(network, :forward)
  backward = Index.new(network, :backward)
  Planner { network, instants, forward, backward }
}

// Takes in a delay, a cancellation or a relief. An update that's refused changes nothing.
export fn Planner.apply(edit self, update: Update) fails Problem {
  claim succeeds == (old @network).accepts(update)
  claim if succeeds { @network.has_taken(old @network, update) } else { identical(self, old self) }

  // A delay never brings back a canceled trip or a skipped call, and never takes one away.
  claim if update.change.is_delay() { @network.goes_like(old @network) }

  changed = follow_update(edit @network, edit @instants, update)
  for done, number in changed {
    invariant @forward.lags_only_on(@network, changed[done..])
    invariant @backward.lags_only_on(@network, changed[done..])

    @forward.refile(@network, number)
    @backward.refile(@network, number)
  }
}

// Returns each journey that no other beats on both time and transfers, fewest transfers first.
export fn Planner.plan(self, query: Query) -> List<Journey> fails Problem {
  claim succeeds == query.is_valid(@network)
  claim if succeeds { none_beats_another(result, goal_of(query)) }
  claim if succeeds { none_is_beaten(@network, query, result) }
  claim if succeeds { none_is_missed(@network, query, result) }
  claim if succeeds {
    every offer in result { is_marked(offer, query.margin_minutes) }
  }

  claim if succeeds {
    every offer in result { is_reliable(@network, query, offer) }
  }

  claim if succeeds {
    every offer in result { has_fair_connections(@network, query, offer) }
  }

  claim if succeeds {
    every offer in result { checks_in_on_time(@network, offer) }
  }

  // The audit is a second line of defense, which never has to stop a query.
  claim passes_audit never returned false

  // The search counts rides, but a walk and a single ride both have no transfers.
  offers = unbeaten(@candidates(Request.new(@network, query)), query.goal())
  if not offers.all(offer => passes_audit(@network, query, offer)) {
    panic("the search found a journey that can't be relied on")
  }

  offers
}

spec fn Planner.can_offer(self, request: Request, journey: Journey) -> Bool {
  opaque

  is_reliable(@network, request.query, journey)
    and has_fair_connections(@network, request.query, journey)
    and checks_in_on_time(@network, journey)
    and is_marked(journey, request.query.margin_minutes)
}

fn Planner.candidates(self, request: Request) -> List<Journey> {
  proved require request.is_for(@network)
  claim every journey in result { @can_offer(request, journey) }
  claim none_is_missed(@network, request.query, result)

  match request.position {
    :aboard(exits) => @carrying_on(request, exits)
    :ashore(start) if request.query.arrive_by is some(deadline) =>
      @leaving_late(request, start, deadline)
    :ashore(start) => @arriving_early(request, start)
  }
}

fn Planner.carrying_on(self, request: Request, exits: Exits) -> List<Journey> {
  proved require request.is_for(@network) and request.position == :aboard(exits)
  claim every journey in result { @can_offer(request, journey) }
  claim none_is_missed(@network, request.query, result)

  last_arrival = request.query.arrive_by else Int.max_value()
  limits = Limits { last_arrival, avoided_trip: request.avoided_trip() }
  paths = scan(@forward, exits.starts, request.target, limits)
  journeys = paths.map(path => {
    itinerary = Itinerary.after(@network, exits.legs[path.start], path)
    spec terms = terms_for(@network, request.query)
    proof path_can_be_followed(@network, @forward, limits, terms, path, itinerary.legs[1..], 0)
    @journey(request, itinerary)
  })

  proof carrying_on_misses_nothing(self, request, exits, limits, paths, journeys)
  journeys
}

fn Planner.arriving_early(self, request: Request, start: Start) -> List<Journey> {
  proved require request.is_for(@network) and request.position == :ashore(start)
  proved require request.query.arrive_by is none
  claim every journey in result { @can_offer(request, journey) }
  claim none_is_missed(@network, request.query, result)

  paths = scan(@forward, [start], request.target, Limits {})
  journeys = paths.map(path => @without_needless_waits(request, start, path))
  proof arriving_early_misses_nothing(self, request, start, paths, journeys)
  journeys
}

// The search boards the first bus, even if that means hours on a pier. A later one that makes the
// same arrival is better, unless it's likelier to leave the traveler stranded.
fn Planner.without_needless_waits(self, request: Request, start: Start, path: Path) -> Journey {
  proved require request.is_for(@network) and request.position == :ashore(start)
  proved require request.query.arrive_by is none
  proved require is_sound(@forward, [start], request.target, Limits {}, path)
  claim @can_offer(request, result) and is_no_later(result, path, rides_of(path) - 1)

  max_rides = path.transfers() + 1
  backward = @scan_back(start, request.target, path.arrives, max_rides)
  spec limits = Limits { last_arrival: path.arrives, max_rides }

  // The panic below can't happen.
  prove backward.size > 0 by {
    found_forward_is_found_backward(self, start, request.target, path, limits, backward)
  }

  latest = backward.last() else panic("a way that was found forward can be found backward")
  late = @journey(request, @retrace(start.stop, request.target, latest, path.arrives))
  if late.exposure(@network).is_safe() { return late }

  first_rides = Itinerary.new(@network, path, start.time)
  spec terms = terms_for(@network, request.query)
  proof found_path_can_be_made(
    @network,
    @forward,
    Limits {},
    terms,
    start,
    request.target,
    path,
    first_rides,
  )
  early = @journey(request, first_rides)
  if early.exposure(@network) < late.exposure(@network) { early } else { late }
}

fn Planner.leaving_late(self, request: Request, start: Start, deadline: Int) -> List<Journey> {
  proved require request.is_for(@network) and request.position == :ashore(start)
  proved require request.query.arrive_by == deadline
  claim every journey in result { @can_offer(request, journey) }
  claim none_is_missed(@network, request.query, result)

  paths = @scan_back(start, request.target, deadline, Int.max_value())
  journeys =
    paths.map(path => @journey(request, @retrace(start.stop, request.target, path, deadline)))
  proof leaving_late_misses_nothing(self, request, start, deadline, paths, journeys)
  journeys
}

fn Planner.scan_back(
  self,
  start: Start,
  target: Size,
  deadline: Int,
  max_rides: Int,
) -> List<Path> {
  proved require start.stop < @network.stops.size and start.time >= 0
  spec forward = Limits { last_arrival: deadline, max_rides }
  claim every path in result {
    -path.arrives >= start.time and rides_of(path) <= max(max_rides, 0)
  }

  claim every path in result { @can_retrace(start.stop, target, path, deadline) }
  claim @miss_nothing_backward(start, target, forward, result)

  limits = Limits { last_arrival: -start.time, max_rides }
  end = Start { stop: target, time: -deadline }
  paths = scan(@backward, [end], start.stop, limits)
  proof backward_search_mirrors_forward(self, start, end, forward, limits, paths)
  paths
}

// A backward path takes the last ride that it can at every stage. This sets off at the same time,
// but takes the first, which arrives as early as it can and leaves the later rides as fallbacks.
fn Planner.retrace(self, origin: Size, target: Size, backward: Path, deadline: Int) -> Itinerary {
  proved require origin < @network.stops.size and target < @network.stops.size
  proved require @can_retrace(origin, target, backward, deadline) and deadline < Int.max_value()
  claim can_make(
    @network,
    Terms { overdue_trip: none },
    result,
    @network.stops[origin],
    -backward.arrives,
    @network.stops[target],
  )
  claim result.arrives <= deadline and result.transfers <= max(rides_of(backward) - 1, 0)

  start = Start { stop: origin, time: -backward.arrives }
  limits = Limits { last_arrival: deadline, max_rides: backward.transfers() + 1 }
  paths = scan(@forward, [start], target, limits)

  // The panic below can't happen.
  prove paths.size > 0 by {
    found_backward_is_found_forward(self, start, target, backward, limits, paths)
  }

  quickest = paths.last() else panic("a way that was found backward can be traveled forward")
  itinerary = Itinerary.new(@network, quickest, start.time)
  spec terms = Terms { overdue_trip: none }
  proof found_path_can_be_made(
    @network, @forward, limits, terms, start, target, quickest, itinerary,
  )
  itinerary
}

fn Planner.journey(self, request: Request, take itinerary: Itinerary) -> Journey {
  proved require request.is_for(@network) and answers(@network, request.query, itinerary)
  claim result.itinerary == itinerary and @can_offer(request, result)

  assess(@network, @forward, request, itinerary)
}
