// The network arranged for searching: its trips in lanes, and what leaves from each stop.

import ./lane { Column, Halt, Lane, Run, TimedCall }
import ./live { LiveTrip }
import ./network { Link, Network }

// A backward index has every trip and walk reversed, and every time negated. The search for the
// earliest arrival then finds the latest departure.
pub type Direction = forward | backward

pub type Index {
  pub readonly direction: Direction,
  pub readonly lanes: List<Lane> = [],
  // For each stop, the calls that lanes make there.
  pub readonly visits: List<List<Visit>>,
  // For each stop, the walks that start there.
  pub readonly walks: List<List<Link>>,
  // For each trip, its lane, or none if it's canceled.
  pub readonly lane_of: List<Size?>,
  // For each trip that keeps people waiting after a fixed cutoff, when they embark at each call.
  // Only fallbacks need this, so a backward index has none.
  pub readonly embarkings: Map<Size, List<Int>> = Map(),
  // Lanes that have emptied are used again, so that a long stream of updates doesn't pile them up.
  unused_lanes: List<Size> = [],
  // For each trip, the run that was last filed, or none if it's canceled.
  pub readonly runs: ProofOnly<List<Run?>>,
}
  claim @walks.size == @visits.size and @runs.size == @lane_of.size
  claim every stop, links in @walks {
    every link in links {
      link.from == stop and link.to < @walks.size and link.seconds >= 0
    }
  }
  // Each run is in its lane, and the lanes hold nothing else.
  claim every trip, filed in @runs {
    if filed is some(run) {
      run.trip == trip
        and @lane_of[trip] is some(lane)
        and lane < @lanes.size
        and @lanes[lane].runs.has(run)
    } else {
      @lane_of[trip] is none
    }
  }
  claim every number, lane in @lanes {
    every run in lane.runs {
      run.trip < @runs.size
        and @runs[run.trip] == run
        and @lane_of[run.trip] == number
        and run.goes_forward()
    }
  }
  // A lane that has trips can be found from each of its stops.
  claim every number, lane in @lanes {
    every call, column in lane.columns {
      column.halt.stop < @visits.size
        and (lane.trips.is_empty() or @visits[column.halt.stop].has(Visit { lane: number, call }))
    }
  }
  // A lane that may be used again has no trips, and can't be found.
  claim every stop, visits in @visits {
    every visit in visits {
      visit.lane < @lanes.size
        and not @lanes[visit.lane].trips.is_empty()
        and visit.call < @lanes[visit.lane].columns.size
        and @lanes[visit.lane].columns[visit.call].halt.stop == stop
    }
  }
  claim every lane in @unused_lanes { lane < @lanes.size and @lanes[lane].trips.is_empty() }
  claim every at in 0..@unused_lanes.size {
    every before in 0..at { @unused_lanes[before] != @unused_lanes[at] }
  }

pub data Visit { lane: Size, call: Size }

// The index has just the network's walks, and each trip that's running, as it's running now.
pub spec fn Index.matches(self, network: Network) -> Bool {
  @visits.size == network.stops.size
    and @runs.size == network.trips.size
    and @has_walks_of(network)
    and every number, trip in network.trips { @shows(number, trip, network.night_ends) }
}

// The same, except that these trips have yet to be refiled.
pub spec fn Index.lags_only_on(self, network: Network, stale: [Size]) -> Bool {
  @visits.size == network.stops.size
    and @runs.size == network.trips.size
    and @has_walks_of(network)
    and every number, trip in network.trips {
      stale.has(number) or @shows(number, trip, network.night_ends)
    }
}

pub spec fn Index.is_forward_of(self, network: Network) -> Bool {
  @direction == :forward and @matches(network)
}

pub spec fn Index.has_walks_of(self, network: Network) -> Bool {
  (every links in @walks {
    every link in links {
      network.links.get(@direction.ends(link.from, link.to)) == link.seconds
    }
  })
    and every ends, seconds in network.links {
      (from, to) = @direction.ends(ends.0, ends.1)
      from < @walks.size and @walks[from].has(Link { from, to, seconds })
    }
}

pub spec fn Direction.ends(self, from: Size, to: Size) -> (Size, Size) {
  if self == :forward { (from, to) } else { (to, from) }
}

pub spec fn Index.shows(self, number: Int, trip: LiveTrip, night_ends: [Int]) -> Bool {
  require 0 <= number < @runs.size

  run = @runs[number] else return trip.is_canceled()
  run.calls.size == trip.stops.size and every at, call in run.calls {
    match @direction {
      :forward => is_call_of(trip, at, call)
        and call.halt.lies_over == trip.is_lying_over(at, night_ends)
        and @boarded_at(number, at, call.closes) == max(call.closes, trip.embarks_spec(at))
      :backward => is_mirrored_call_of(trip, trip.stops.size - 1 - at, call)
    }
  }
}

spec fn is_call_of(trip: LiveTrip, at: Size, call: TimedCall) -> Bool {
  require at < trip.stops.size

  call.halt.stop == trip.stops[at]
    and call.halt.can_board == trip.can_board(at)
    and call.halt.can_alight == trip.can_alight(at)
    and call.closes == trip.boarding_closes_spec(at)
    and call.arrives == trip.arrives(at)
}

spec fn is_mirrored_call_of(trip: LiveTrip, at: Size, call: TimedCall) -> Bool {
  require at < trip.stops.size

  call.halt.stop == trip.stops[at]
    and call.halt.can_board == trip.can_alight(at)
    and call.halt.can_alight == trip.can_board(at)
    and -call.arrives == trip.boarding_closes_spec(at)
    and -call.closes == trip.arrives(at)
}

// Returns when a ride counts as boarded, given when its boarding closes.
pub fn Index.boarded_at(self, trip: Size, call: Size, closes: Int) -> Int {
  times = @embarkings.get(trip) else return closes
  if times.get(call) is some(embarks) { max(closes, embarks) } else { closes }
}

// Returns whether any trip keeps people waiting after its boarding closes, as a late one does where
// the cutoff is fixed. If none does, each ride counts as boarded when its boarding closes.
pub fn Index.has_waits_after_closing(self) -> Bool { not @embarkings.is_empty() }

pub fn Index.new(network: Network, direction: Direction) -> Index {
  claim result.direction == direction and result.matches(network)

  var index = Index {
    direction,
    visits: List.filled(network.stops.size, List<Visit>()),
    walks: walks_by_stop(network, direction),
    lane_of: List<Size?>.filled(network.trips.size, none),
    runs: proof_only(network.trips.map(_ => none)),
  }

  order = filing_order(network.trips, direction)
  for at, number in order {
    invariant index.runs.size == network.trips.size and index.visits.size == network.stops.size
    invariant every done in order[..at] {
      index.shows(done, network.trips[done], network.night_ends)
    }

    index.refile(network, number)
  }

  index
}

// In this order each trip joins the end of its lane, so the lane's other rows don't have to move.
// Trips from one stop are filed together, while their lanes are in the cache.
fn filing_order(trips: [LiveTrip], direction: Direction) -> List<Size> {
  claim every number in result { number < trips.size }
  claim every number in 0..trips.size { result.has(number) }

  sign = if direction == :forward { 1 } else { -1 }
  keys = trips.map(trip => (trip.stops[0], sign * trip.arrives(0)))
  List.filled_by(trips.size, number => Size(number)).sorted_by(number => keys[number])
}

fn walks_by_stop(network: Network, direction: Direction) -> List<List<Link>> {
  var walks = List.filled(network.stops.size, List<Link>())
  for (from, to), seconds in network.links {
    invariant walks.size == network.stops.size
    invariant every stop, links in walks {
      every link in links {
        link.from == stop and network.links.get(direction.ends(link.from, link.to)) == link.seconds
      }
    }

    invariant every ends, time in network.links {
      (start, end) = direction.ends(ends.0, ends.1)
      _rest.has(ends) or walks[start].has(Link { from: start, to: end, seconds: time })
    }

    walk = match direction {
      :forward => Link { from, to, seconds }
      :backward => Link { from: to, to: from, seconds }
    }

    walks[walk.from].push(walk)
  }

  walks
}

// Moves a trip to a lane that suits its latest times and calls.
pub fn Index.refile(edit self, network: Network, number: Size) {
  require number < network.trips.size
  proved require @runs.size == network.trips.size and @visits.size == network.stops.size
  claim @runs == (old @runs).with_item_at(number, @runs[number])
  claim @shows(number, network.trips[number], network.night_ends)
  claim @direction == old @direction and @walks == old @walks
  claim every other: Size {
    other == number or @embarkings.get(other) == (old @embarkings).get(other)
  }

  @unfile(number)
  trip = network.trips[number]
  if trip.is_canceled() { return }

  run = run_of(network, number, trip)
  match @direction {
    :forward => {
      @file(run)
      @note_embarkings(number, trip)
    }
    :backward => @file(run.mirrored())
  }
}

fn Index.note_embarkings(edit self, number: Size, trip: LiveTrip) {
  for call in 0..trip.stops.size {
    if trip.embarks(call) > trip.boarding_closes(call) {
      @embarkings[number] = List.filled_by(trip.stops.size, at => trip.embarks(at))
      return
    }
  }

  _ = @embarkings.swap_remove(number)
}

fn Index.unfile(edit self, number: Size) {
  proved require number < @runs.size
  claim @runs == (old @runs).with_item_at(number, none)

  lane = @lane_of[number].take() else return
  @runs = proof_only(@runs.with_item_at(number, none))
  @lanes[lane].remove(number)
  if @lanes[lane].trips.is_empty() {
    forget_visits(edit @visits, lane, @lanes[lane].columns)
    @unused_lanes.push(lane)
  }
}

fn forget_visits(edit visits: [List<Visit>], lane: Size, columns: [Column]) {
  claim every stop, calls in visits {
    every visit in calls {
      (old visits)[stop].has(visit)
        and (visit.lane != lane or every column in columns { column.halt.stop != stop })
    }
  }

  claim every stop, calls in old visits {
    every visit in calls { visit.lane == lane or visits[stop].has(visit) }
  }

  for column in columns { visits[column.halt.stop].retain(visit => visit.lane != lane) }
}

// The run's trip has no lane yet, and the run is one that the search can follow.
spec fn Index.can_file(self, run: Run) -> Bool {
  run.trip < @runs.size
    and @runs[run.trip] is none
    and run.goes_forward()
    and every call in run.calls { call.halt.stop < @visits.size }
}

fn Index.file(edit self, run: Run) {
  proved require @can_file(run)
  claim @runs == (old @runs).with_item_at(run.trip, run)

  for visit in @visits[run.calls[0].halt.stop] {
    invariant identical(self, old self)

    if visit.call == 0 and @lanes[visit.lane].admit(run) {
      @lane_of[run.trip] = visit.lane
      @runs = proof_only(@runs.with_item_at(run.trip, run))
      return
    }
  }

  @open_lane(run)
}

fn Index.open_lane(edit self, run: Run) {
  proved require @can_file(run)
  claim @runs == (old @runs).with_item_at(run.trip, run)

  lane = @unused_lanes.pop() else @lanes.size
  if lane < @lanes.size { @lanes[lane] = Lane.new(run) } else { @lanes.push(Lane.new(run)) }
  note_visits(edit @visits, lane, run)
  @lane_of[run.trip] = lane
  @runs = proof_only(@runs.with_item_at(run.trip, run))
}

fn note_visits(edit visits: [List<Visit>], lane: Size, run: Run) {
  proved require every call in run.calls { call.halt.stop < visits.size }
  claim every at, call in run.calls { visits[call.halt.stop].has(Visit { lane, call: at }) }
  claim every stop, calls in old visits {
    every visit in calls { visits[stop].has(visit) }
  }

  claim every stop, calls in visits {
    every visit in calls {
      (old visits)[stop].has(visit)
        or (visit.lane == lane and run.calls.get(visit.call)?.halt.stop == stop)
    }
  }

  for at, call in run.calls { visits[call.halt.stop].push(Visit { lane, call: at }) }
}

fn run_of(network: Network, number: Size, trip: LiveTrip) -> Run {
  claim result.trip == number and result.calls.size == trip.stops.size
  claim every at, call in result.calls { is_call_of(trip, at, call) }
  claim every at, call in result.calls {
    call.halt.lies_over == trip.is_lying_over(at, network.night_ends)
  }

  claim result.goes_forward()

  calls = List.filled_by(trip.stops.size, call => TimedCall {
    halt: Halt {
      stop: trip.stops[call],
      can_board: trip.can_board(call),
      can_alight: trip.can_alight(call),
      lies_over: network.lies_over(trip, call),
    },
    closes: trip.boarding_closes(call),
    arrives: trip.arrives(call),
  })

  Run { trip: number, calls }
}
