// The network arranged for searching: its trips in lanes, and what leaves from each stop.

import ./lane { Halt, Lane, Run, TimedCall }
import ./live { LiveTrip }
import ./network { Link, Network }

// A backward index has every trip and walk reversed, and every time negated. The search for the
// earliest arrival then finds the latest departure.
pub type Direction = forward | backward

pub type Index {
  direction: Direction,
  pub readonly lanes: List<Lane> = [],
  // For each stop, the calls that lanes make there.
  pub readonly visits: List<List<Visit>>,
  // For each stop, the walks that start there.
  pub readonly walks: List<List<Link>>,
  // For each trip, its lane, or none if it's canceled.
  lane_of: List<Size?>,
  // Lanes that have emptied are used again, so that a long stream of updates doesn't pile them up.
  unused_lanes: List<Size> = [],
}

pub data Visit { lane: Size, call: Size }

pub fn Index.new(network: Network, direction: Direction) -> Index {
  var index = Index {
    direction,
    visits: List.filled(network.stops.size, List<Visit>()),
    walks: List.filled(network.stops.size, List<Link>()),
    lane_of: List<Size?>.filled(network.trips.size, none),
  }

  for (from, to), seconds in network.links {
    walk = match direction {
      :forward => Link { from, to, seconds }
      :backward => Link { from: to, to: from, seconds }
    }

    index.walks[walk.from].push(walk)
  }

  for number, trip in network.trips { index.refile(number, trip) }

  index
}

// Moves a trip to a lane that suits its latest times and calls.
pub fn Index.refile(edit self, number: Size, trip: LiveTrip) {
  if @lane_of[number].take() is some(lane) {
    @lanes[lane].remove(number)
    if @lanes[lane].trips.is_empty() { @close_lane(lane) }
  }

  if trip.is_canceled() { return }

  run = run_of(number, trip)
  @lane_of[number] = match @direction {
    :forward => @file(run)
    :backward => @file(run.mirrored())
  }
}

fn Index.file(edit self, run: Run) -> Size {
  for visit in @visits[run.calls[0].halt.stop] {
    if visit.call == 0 and @lanes[visit.lane].admit(run) { return visit.lane }
  }

  @open_lane(run)
}

fn Index.open_lane(edit self, run: Run) -> Size {
  lane = @unused_lanes.pop() else @lanes.size
  if lane < @lanes.size { @lanes[lane] = Lane.new(run) } else { @lanes.push(Lane.new(run)) }
  for at, call in run.calls { @visits[call.halt.stop].push(Visit { lane, call: at }) }

  lane
}

fn Index.close_lane(edit self, lane: Size) {
  for column in @lanes[lane].columns {
    @visits[column.halt.stop].retain(visit => visit.lane != lane)
  }

  @unused_lanes.push(lane)
}

fn run_of(number: Size, trip: LiveTrip) -> Run {
  calls = List.filled_by(trip.stops.size, call => TimedCall {
    halt: Halt {
      stop: trip.stops[call],
      can_board: trip.can_board(call),
      can_alight: trip.can_alight(call),
    },
    closes: trip.boarding_closes(call),
    arrives: trip.arrives(call),
  })

  Run { trip: number, calls }
}
