// Keeps the network and its index in step, and answers a traveler's query.

import ./index { Index }
import ./itinerary { Itinerary }
import ./live { Update }
import ./network { Network }
import ./scan { Start, scan }
import ./timetable { Problem, Timetable, is_in_range }

pub data Query {
  from: Text,
  to: Text,
  // The traveler can't set off before this. It's often the time now.
  leave_after: Int,
}

// A timetable and the latest news of its trips, ready to be searched.
pub type Planner { network: Network, forward: Index }

export fn Planner.new(timetable: Timetable) -> Planner fails Problem {
  network = Network.new(timetable)
  forward = Index.new(network)
  Planner { network, forward }
}

// Takes in a delay or a cancellation. An update that's refused changes nothing.
export fn Planner.apply(edit self, update: Update) fails Problem {
  number = @network.trip_number(update.trip)
  @network.apply(update)
  @forward.refile(number, @network.trips[number])
}

// Returns each journey that no other beats on both time and transfers, fewest transfers first.
export fn Planner.plan(self, query: Query) -> List<Itinerary> fails Problem {
  if not is_in_range(query.leave_after) { fail Problem { kind: :out_of_range, subject: "query" } }

  start = Start { stop: @network.stop_number(query.from), time: query.leave_after }
  paths = scan(@forward, [start], @network.stop_number(query.to))
  unbeaten(paths.map(path => Itinerary.new(@network, path, start.time)))
}

// The search counts rides, but a walk and a single ride both have no transfers.
fn unbeaten(options: [Itinerary]) -> List<Itinerary> {
  options.filter(option => not options.any(other => beats(other, option)))
}

fn beats(a: Itinerary, b: Itinerary) -> Bool {
  a.arrives <= b.arrives
    and a.transfers <= b.transfers
    and (a.arrives < b.arrives or a.transfers < b.transfers)
}
