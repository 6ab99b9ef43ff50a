// Keeps the network and its index in step, and answers a traveler's query.

import ./index { Index }
import ./itinerary { Itinerary }
import ./journey { Journey, assess }
import ./live { Update }
import ./network { Network }
import ./query { Query, Request }
import ./scan { Limits, Path, Start, scan }
import ./timetable { Problem, Timetable }
import ./tradeoff { unbeaten }

// A timetable and the latest news of its trips, ready to be searched.
pub type Planner { network: Network, forward: Index, backward: Index }

export fn Planner.new(timetable: Timetable) -> Planner fails Problem {
  network = Network.new(timetable)
  forward = Index.new(network, :forward)
  backward = Index.new(network, :backward)
  Planner { network, forward, backward }
}

// Takes in a delay or a cancellation. An update that's refused changes nothing.
export fn Planner.apply(edit self, update: Update) fails Problem {
  number = @network.trip_number(update.trip)
  @network.apply(update)
  @forward.refile(number, @network.trips[number])
  @backward.refile(number, @network.trips[number])
}

// Returns each journey that no other beats on both time and transfers, fewest transfers first.
export fn Planner.plan(self, query: Query) -> List<Journey> fails Problem {
  request = Request.new(@network, query)

  // The search counts rides, but a walk and a single ride both have no transfers.
  if query.arrive_by is some(deadline) {
    unbeaten(@leaving_late(request, deadline), :leave_late)
  } else {
    unbeaten(@arriving_early(request), :arrive_early)
  }
}

fn Planner.arriving_early(self, request: Request) -> List<Journey> {
  paths = scan(@forward, [request.start], request.target, Limits {})
  paths.map(path => @without_needless_waits(request, path))
}

// The search boards the first bus, even if that means hours on a pier. A later one that makes the
// same arrival is better, unless it's likelier to leave the traveler stranded.
fn Planner.without_needless_waits(self, request: Request, path: Path) -> Journey {
  backward = @scan_back(request, path.arrives, path.transfers() + 1)
  latest = backward.last() else panic("a way that was found forward can be found backward")
  late = @journey(request, @retrace(request, latest, path.arrives))
  if late.exposure() == (0, 0, 0) { return late }

  early = @journey(request, Itinerary.new(@network, path, request.start.time))
  if early.exposure() < late.exposure() { early } else { late }
}

fn Planner.leaving_late(self, request: Request, deadline: Int) -> List<Journey> {
  paths = @scan_back(request, deadline, Int.max_value())
  paths.map(path => @journey(request, @retrace(request, path, deadline)))
}

fn Planner.scan_back(self, request: Request, deadline: Int, max_rides: Int) -> List<Path> {
  end = Start { stop: request.target, time: -deadline }
  scan(@backward, [end], request.start.stop, Limits {
    last_arrival: -request.start.time,
    max_rides,
  })
}

// A backward path takes the last ride that it can at every stage. This sets off at the same time,
// but takes the first, which arrives as early as it can and leaves the later rides as fallbacks.
fn Planner.retrace(self, request: Request, backward: Path, deadline: Int) -> Itinerary {
  start = Start { stop: request.start.stop, time: -backward.arrives }
  limits = Limits { last_arrival: deadline, max_rides: backward.transfers() + 1 }
  paths = scan(@forward, [start], request.target, limits)
  quickest = paths.last() else panic("a way that was found backward can be traveled forward")
  Itinerary.new(@network, quickest, start.time)
}

fn Planner.journey(self, request: Request, take itinerary: Itinerary) -> Journey {
  assess(@network, @forward, request, itinerary)
}
