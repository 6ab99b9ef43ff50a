// Keeps the network and its index in step, and answers a traveler's query.

import ./index { Index }
import ./itinerary { Itinerary }
import ./journey { Journey, assess }
import ./live { Update }
import ./network { Network }
import ./query { Query, Request }
import ./scan { Limits, scan }
import ./timetable { Problem, Timetable }

// A timetable and the latest news of its trips, ready to be searched.
pub type Planner { network: Network, forward: Index }

export fn Planner.new(timetable: Timetable) -> Planner fails Problem {
  network = Network.new(timetable)
  forward = Index.new(network)
  Planner { network, forward }
}

// Takes in a delay or a cancellation. An update that's refused changes nothing.
export fn Planner.apply(edit self, update: Update) fails Problem {
  number = @network.trip_number(update.trip)
  @network.apply(update)
  @forward.refile(number, @network.trips[number])
}

// Returns each journey that no other beats on both time and transfers, fewest transfers first.
export fn Planner.plan(self, query: Query) -> List<Journey> fails Problem {
  request = Request.new(@network, query)
  paths = scan(@forward, [request.start], request.target, Limits {})
  options = unbeaten(paths.map(path => Itinerary.new(@network, path, query.leave_after)))
  options.map(option => assess(@network, @forward, request, option))
}

// The search counts rides, but a walk and a single ride both have no transfers.
fn unbeaten(options: [Itinerary]) -> List<Itinerary> {
  options.filter(option => not options.any(other => beats(other, option)))
}

fn beats(a: Itinerary, b: Itinerary) -> Bool {
  a.arrives <= b.arrives
    and a.transfers <= b.transfers
    and (a.arrives < b.arrives or a.transfers < b.transfers)
}
