// Keeps the network and its index in step, and answers a traveler's query.

import ./aboard { Exits }
import ./audit { passes_audit }
import ./index { Index }
import ./itinerary { Itinerary }
import ./journey { Journey, assess, is_marked }
import ./live { Update }
import ./network { Network }
import ./promises { is_reliable }
import ./query { Query, Request }
import ./scan { Limits, Path, Start, scan }
import ./timetable { Problem, Timetable }
import ./tradeoff { none_beats_another, unbeaten }

// A timetable and the latest news of its trips, ready to be searched.
pub type Planner { network: Network, forward: Index, backward: Index }
  // After any update, both indexes still match the live trips.
  claim @forward.direction == :forward and @forward.matches(@network)
  claim @backward.direction == :backward and @backward.matches(@network)

export fn Planner.new(timetable: Timetable) -> Planner fails Problem {
  claim if succeeds { result.network.is_fresh_from(timetable) }

  network = Network.new(timetable)
  forward = Index.new(network, :forward)
  backward = Index.new(network, :backward)
  Planner { network, forward, backward }
}

// Takes in a delay or a cancellation. An update that's refused changes nothing.
export fn Planner.apply(edit self, update: Update) fails Problem {
  claim succeeds == (old @network).accepts(update)
  claim if succeeds { @network.has_taken(old @network, update) } else { identical(self, old self) }

  number = @network.trip_number(update.trip)
  @network.apply(update)
  @forward.refile(number, @network.trips[number])
  @backward.refile(number, @network.trips[number])
}

// Returns each journey that no other beats on both time and transfers, fewest transfers first.
export fn Planner.plan(self, query: Query) -> List<Journey> fails Problem {
  claim if succeeds { none_beats_another(result, query.goal()) }
  claim if succeeds {
    every offer in result { is_marked(offer, query.margin_minutes) }
  }

  claim if succeeds {
    every offer in result { is_reliable(@network, query, offer) }
  }

  request = Request.new(@network, query)
  journeys = match request.position {
    :aboard(exits) => @carrying_on(request, exits)
    :ashore(start) if query.arrive_by is some(deadline) => @leaving_late(request, start, deadline)
    :ashore(start) => @arriving_early(request, start)
  }

  // The search counts rides, but a walk and a single ride both have no transfers.
  offers = unbeaten(journeys, query.goal())
  if not offers.all(offer => passes_audit(@network, query, offer)) {
    panic("the search found a journey that can't be relied on")
  }

  offers
}

fn Planner.carrying_on(self, request: Request, exits: Exits) -> List<Journey> {
  last_arrival = request.query.arrive_by else Int.max_value()
  limits = Limits { last_arrival, avoided_trip: request.avoided_trip() }
  paths = scan(@forward, exits.starts, request.target, limits)
  paths.map(path => @journey(request, Itinerary.after(@network, exits.legs[path.start], path)))
}

fn Planner.arriving_early(self, request: Request, start: Start) -> List<Journey> {
  paths = scan(@forward, [start], request.target, Limits {})
  paths.map(path => @without_needless_waits(request, start, path))
}

// The search boards the first bus, even if that means hours on a pier. A later one that makes the
// same arrival is better, unless it's likelier to leave the traveler stranded.
fn Planner.without_needless_waits(self, request: Request, start: Start, path: Path) -> Journey {
  backward = @scan_back(start, request.target, path.arrives, path.transfers() + 1)
  latest = backward.last() else panic("a way that was found forward can be found backward")
  late = @journey(request, @retrace(start.stop, request.target, latest, path.arrives))
  if late.exposure() == (0, 0, 0) { return late }

  early = @journey(request, Itinerary.new(@network, path, start.time))
  if early.exposure() < late.exposure() { early } else { late }
}

fn Planner.leaving_late(self, request: Request, start: Start, deadline: Int) -> List<Journey> {
  paths = @scan_back(start, request.target, deadline, Int.max_value())
  paths.map(path => @journey(request, @retrace(start.stop, request.target, path, deadline)))
}

fn Planner.scan_back(
  self,
  start: Start,
  target: Size,
  deadline: Int,
  max_rides: Int,
) -> List<Path> {
  limits = Limits { last_arrival: -start.time, max_rides }
  scan(@backward, [Start { stop: target, time: -deadline }], start.stop, limits)
}

// A backward path takes the last ride that it can at every stage. This sets off at the same time,
// but takes the first, which arrives as early as it can and leaves the later rides as fallbacks.
fn Planner.retrace(self, origin: Size, target: Size, backward: Path, deadline: Int) -> Itinerary {
  start = Start { stop: origin, time: -backward.arrives }
  limits = Limits { last_arrival: deadline, max_rides: backward.transfers() + 1 }
  paths = scan(@forward, [start], target, limits)
  quickest = paths.last() else panic("a way that was found backward can be traveled forward")
  Itinerary.new(@network, quickest, start.time)
}

fn Planner.journey(self, request: Request, take itinerary: Itinerary) -> Journey {
  assess(@network, @forward, request, itinerary)
}
