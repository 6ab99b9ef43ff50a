// The search, which works in rounds as RAPTOR does. Round n finds the earliest arrival at each stop
// with n rides, by scanning the lanes that call at the stops that round n - 1 reached sooner.

import ./index { Index }
import ./lane { Lane }
import ./network { Link }

pub data Start { stop: Size, time: Int }

// A way to the target from one of the starts, which is given by its position.
pub data Path { start: Size, hops: List<Hop>, arrives: Int }

pub type Hop = walk(Link) | ride(Stretch)

pub fn Path.rides(self) -> Int { @hops.count(hop => hop is :ride(_)) }

pub fn Path.transfers(self) -> Int { max(@rides() - 1, 0) }

// A part of a trip, between two of its calls.
pub data Stretch { trip: Size, from_call: Size, to_call: Size }

pub data Limits {
  last_arrival: Int = Int.max_value(),
  max_rides: Int = Int.max_value(),
  // A ride is only taken if its boarding closes by then.
  last_boarding: Int = Int.max_value(),
  avoided_trip: Size? = none,
}

// Returns a path for each number of rides that gets there sooner than fewer would, fewest first.
pub fn scan(index: Index, starts: [Start], target: Size, limits: Limits) -> List<Path> {
  var search = Search {
    target,
    limits,
    horizon: limits.last_arrival,
    earliest: List.filled(index.visits.size, Int.max_value()),
    best_labels: List<Size?>.filled(index.visits.size, none),
    boarding_labels: List<Size?>.filled(index.visits.size, none),
    first_calls: List<Size?>.filled(index.lanes.size, none),
  }

  for position, start in starts { _ = search.reach(start.stop, start.time, :start(position)) }

  var paths = List<Path>(), round_start = 0, rides = 0
  loop {
    search.walk(index, round_start)
    if search.best_labels[target] is some(label) and label >= round_start {
      paths.push(search.path_to(label))
    }

    round_end = search.labels.size
    if round_end == round_start or rides >= limits.max_rides { return paths }
    search.ride(index, round_start)
    round_start = round_end
    rides += 1
  }
}

type Search {
  target: Size,
  limits: Limits,
  // An arrival after this is no use, wherever it is.
  horizon: Int,
  // Every arrival that was an improvement, in the order that they were found.
  labels: List<Label> = [],
  // For each stop, the earliest arrival so far, and its label.
  earliest: List<Int>,
  best_labels: List<Size?>,
  // These two are only filled in during a round's rides. They give the label that each stop got in
  // the round before, and the first call at which each lane visits such a stop.
  boarding_labels: List<Size?>,
  first_calls: List<Size?>,
}

data Label { stop: Size, time: Int, cause: Cause }

type Cause = start(Size) | hop(Size, Hop)

// Where the traveler got on the trip in a lane's row, and with how many seconds to spare.
data Seat { row: Size, call: Size, label: Size, spare: Int }

// Records an arrival if it's an improvement, and returns its label.
inline fn Search.reach(edit self, stop: Size, time: Int, cause: Cause) -> Size? {
  if time > @horizon or time >= @earliest[stop] { return none }
  if stop == @target { @horizon = time - 1 }

  label = @labels.size
  @labels.push(Label { stop, time, cause })
  @earliest[stop] = time
  @best_labels[stop] = label
  label
}

// Walks on from this round's arrivals, along any number of links, nearest first.
fn Search.walk(edit self, index: Index, round_start: Size) {
  var pending = Heap<(Int, Size)>()
  for label in @current_labels(round_start) {
    arrival = @labels[label]
    if not index.walks[arrival.stop].is_empty() { pending.push((arrival.time, label), is_sooner) }
  }

  while pending.pop(is_sooner) is some((time, label)) {
    stop = @labels[label].stop
    if time > @earliest[stop] { continue }

    for link in index.walks[stop] {
      arrives = time + link.seconds
      next = @reach(link.to, arrives, :hop(label, :walk(link))) else continue
      pending.push((arrives, next), is_sooner)
    }
  }
}

fn is_sooner(a: (Int, Size), b: (Int, Size)) -> Bool { a < b }

// Returns the labels from a round that haven't been bettered, and could still lead somewhere.
fn Search.current_labels(self, round_start: Size) -> List<Size> {
  var current = List<Size>()
  for label in round_start..@labels.size {
    arrival = @labels[label]
    if arrival.time == @earliest[arrival.stop] and arrival.time <= @horizon { current.push(label) }
  }

  current
}

// Takes one more ride from each of the last round's arrivals.
fn Search.ride(edit self, index: Index, round_start: Size) {
  waiting = @current_labels(round_start)
  var lanes = List<Size>()
  for label in waiting {
    stop = @labels[label].stop
    @boarding_labels[stop] = label
    for visit in index.visits[stop] {
      // A storm leaves many lanes with only a few trips, and most of those run at another time.
      column = index.lanes[visit.lane].columns[visit.call]
      if not column.spans(@labels[label].time, @last_useful_boarding()) { continue }

      known = @first_calls[visit.lane]
      if known is none { lanes.push(visit.lane) }
      @first_calls[visit.lane] = if known is some(call) {
        min(call, visit.call)
      } else {
        visit.call
      }
    }
  }

  for lane in lanes {
    if @first_calls[lane].take() is some(call) { @ride_lane(index.lanes[lane], call) }
  }

  for label in waiting { @boarding_labels[@labels[label].stop] = none }
}

fn Search.last_useful_boarding(self) -> Int { min(@horizon, @limits.last_boarding) }

fn Search.ride_lane(edit self, lane: Lane, first_call: Size) {
  var held: Seat? = none
  for call in first_call..lane.columns.size {
    column = lane.columns[call]
    if column.halt.can_alight and held is some(seat) {
      stretch = Stretch { trip: lane.trips[seat.row], from_call: seat.call, to_call: call }
      _ = @reach(column.halt.stop, column.arrives[seat.row], :hop(seat.label, :ride(stretch)))
    }

    if not column.halt.can_board { continue }
    label = @boarding_labels[column.halt.stop] else continue
    ready = @labels[label].time
    if held is some(seat) and column.closes[seat.row] < ready { continue }

    var row = column.first_catchable(ready, held?.row)
    if @limits.avoided_trip is some(trip) and lane.trips.get(row) == trip { row += 1 }
    closes = column.closes.get(row) else continue
    if closes > @last_useful_boarding() { continue }

    offered = Seat { row, call, label, spare: closes - ready }
    if held is some(seat) and not offered.is_better_than(seat) { continue }
    held = offered
  }
}

// An earlier trip is better. On the same one, it's better to board where there's more time to
// spare.
fn Seat.is_better_than(self, other: Seat) -> Bool {
  @row < other.row or (@row == other.row and @spare > other.spare)
}

fn Search.path_to(self, last: Size) -> Path {
  var hops = List<Hop>(), label = last
  loop {
    match @labels[label].cause {
      :start(start) => return Path { start, hops: hops.reversed(), arrives: @labels[last].time }
      :hop(previous, hop) => {
        hops.push(hop)
        label = previous
      }
    }
  }
}
