// The search, which works in rounds as RAPTOR does. Round n finds the earliest arrival at each stop
// with n rides, by scanning the lanes that call at the stops that round n - 1 reached sooner.

import ./index { Index }
import ./lane { Lane }
import ./network { Link, Network }
import ./promises { Terms }
import ./way { Point, is_sound, leads, rides_of }

pub data Start { stop: Size, time: Int }

// A way to the target from one of the starts, which is given by its position.
pub data Path {
  start: Size,
  hops: List<Hop>,
  arrives: Int,
  // Where the traveler is before each hop, and after the last.
  points: ProofOnly<List<Point>>,
}

pub type Hop = walk(Link) | ride(Stretch)

pub fn Path.rides(self) -> Int { @hops.count(hop => hop is :ride(_)) }

pub fn Path.transfers(self) -> Int { max(@rides() - 1, 0) }

// A part of a trip, between two of its calls.
pub data Stretch { trip: Size, from_call: Size, to_call: Size }

pub data Limits {
  last_arrival: Int = Int.max_value(),
  max_rides: Int = Int.max_value(),
  // A ride is only taken if its boarding closes by then.
  last_boarding: Int = Int.max_value(),
  avoided_trip: Size? = none,
}

// The limits allow just the rides that the terms do.
pub spec fn Limits.enforce(self, terms: Terms, network: Network) -> Bool {
  @last_boarding == terms.last_boarding and every number, trip in network.trips {
    (@avoided_trip == number) == (terms.overdue_trip == trip.schedule.id)
  }
}

// Returns a path for each number of rides that gets there sooner than fewer would, fewest first.
pub fn scan(index: Index, starts: [Start], target: Size, limits: Limits) -> List<Path> {
  claim every path in result { is_sound(index, starts, target, limits, path) }

  var search = Search {
    index: proof_only(index),
    starts: proof_only(starts),
    target,
    limits,
    horizon: limits.last_arrival,
    earliest: List.filled(index.visits.size, Int.max_value()),
    best_labels: List<Size?>.filled(index.visits.size, none),
    boarding_labels: List<Size?>.filled(index.visits.size, none),
    first_calls: List<Size?>.filled(index.lanes.size, none),
  }

  for position, start in starts { _ = search.reach(start.stop, start.time, :start(position)) }

  var paths = List<Path>(), round_start = 0
  loop {
    invariant 0 <= search.rides <= max(limits.max_rides, 0)
    invariant every path in paths { is_sound(index, starts, target, limits, path) }

    search.walk(index, round_start)
    if search.best_labels[target] is some(label) and label >= round_start {
      paths.push(search.path_to(label))
    }

    round_end = search.labels.size
    if round_end == round_start or search.rides >= limits.max_rides { return paths }
    search.ride(index, round_start)
    round_start = round_end
  }
}

type Search {
  index: ProofOnly<Index>,
  starts: ProofOnly<List<Start>>,
  target: Size,
  limits: Limits,
  // The round that it's in.
  rides: Int = 0,
  // An arrival after this is no use, wherever it is.
  horizon: Int,
  // Every arrival that was an improvement, in the order that they were found.
  labels: List<Label> = [],
  // For each stop, the earliest arrival so far, and its label.
  earliest: List<Int>,
  best_labels: List<Size?>,
  // These two are only filled in during a round's rides. They give the label that each stop got in
  // the round before, and the first call at which each lane visits such a stop.
  boarding_labels: List<Size?>,
  first_calls: List<Size?>,
}
  claim @best_labels.size == @earliest.size and @boarding_labels.size == @earliest.size
  claim @earliest.size == @index.visits.size and @first_calls.size == @index.lanes.size
  claim @horizon <= @limits.last_arrival and @rides >= 0
  // Every arrival that's recorded can really be made.
  claim every number, label in @labels {
    label.stop < @earliest.size
      and label.time <= @limits.last_arrival
      and label.time < Int.max_value()
      and 0 <= label.rides <= @rides
      and explains(@index, @starts, @limits, @labels, number, label.cause, label.point())
  }
  claim every stop, best in @best_labels {
    if best is some(label) {
      label < @labels.size
        and @labels[label].stop == stop
        and @labels[label].time == @earliest[stop]
    } else {
      @earliest[stop] == Int.max_value()
    }
  }
  claim every stop, boarding in @boarding_labels {
    if boarding is some(label) {
      label < @labels.size and @labels[label].stop == stop and @labels[label].rides < @rides
    }
  }

data Label { stop: Size, time: Int, cause: Cause, rides: ProofOnly<Int> }

spec fn Label.point(self) -> Point { Point { stop: @stop, time: @time, rides: @rides } }

// The point is one of the starts, or a hop leads to it from one of the first few labels.
spec fn explains(
  index: Index,
  starts: [Start],
  limits: Limits,
  labels: [Label],
  count: Int,
  cause: Cause,
  point: Point,
) -> Bool {
  match cause {
    :start(position) => starts.get(position) is some(start)
      and point == Point { stop: start.stop, time: start.time, rides: 0 }
    :hop(previous, hop) => previous < min(count, labels.size)
      and leads(index, limits, labels[previous].point(), hop, point)
  }
}

spec fn Search.rides_after(self, cause: Cause) -> Int {
  :hop(previous, hop) = cause else return 0
  before = @labels.get(previous) else return 0
  before.rides + if hop is :ride(_) { 1 } else { 0 }
}

type Cause = start(Size) | hop(Size, Hop)

// Where the traveler got on the trip in a lane's row, and with how many seconds to spare.
data Seat { row: Size, call: Size, label: Size, spare: Int }

// Records an arrival if it's an improvement, and returns its label.
inline fn Search.reach(edit self, stop: Size, time: Int, cause: Cause) -> Size? {
  proved require explains(@index, @starts, @limits, @labels, @labels.size, cause, Point {
    stop,
    time,
    rides: @rides_after(cause),
  })

  proved require 0 <= @rides_after(cause) <= @rides
  claim (old @labels).is_prefix_of(@labels)

  if time > @horizon or time >= @earliest[stop] { return none }
  if stop == @target { @horizon = time - 1 }

  label = @labels.size
  @labels.push(Label { stop, time, cause, rides: proof_only(@rides_after(cause)) })
  @earliest[stop] = time
  @best_labels[stop] = label
  label
}

// Walks on from this round's arrivals, along any number of links, nearest first.
fn Search.walk(edit self, index: Index, round_start: Size) {
  proved require identical(index, @index)

  var pending = Heap<(Int, Size)>()
  for label in @current_labels(round_start) {
    arrival = @labels[label]
    if not index.walks[arrival.stop].is_empty() { pending.push((arrival.time, label), is_sooner) }
  }

  while pending.pop(is_sooner) is some((time, label)) {
    invariant every item in pending.items() {
      item.1 < @labels.size and @labels[item.1].time == item.0
    }

    stop = @labels[label].stop
    if time > @earliest[stop] { continue }

    for link in index.walks[stop] {
      invariant every item in pending.items() {
        item.1 < @labels.size and @labels[item.1].time == item.0
      }

      invariant label < @labels.size and @labels[label].stop == stop and @labels[label].time == time

      arrives = time + link.seconds
      next = @reach(link.to, arrives, :hop(label, :walk(link))) else continue
      pending.push((arrives, next), is_sooner)
    }
  }
}

fn is_sooner(a: (Int, Size), b: (Int, Size)) -> Bool { a < b }

// Returns the labels from a round that haven't been bettered, and could still lead somewhere.
fn Search.current_labels(self, round_start: Size) -> List<Size> {
  var current = List<Size>()
  for label in round_start..@labels.size {
    arrival = @labels[label]
    if arrival.time == @earliest[arrival.stop] and arrival.time <= @horizon { current.push(label) }
  }

  current
}

// Takes one more ride from each of the last round's arrivals.
fn Search.ride(edit self, index: Index, round_start: Size) {
  proved require identical(index, @index)
  claim @rides == old @rides + 1

  @rides += 1
  waiting = @current_labels(round_start)
  var lanes = List<Size>()
  for label in waiting {
    stop = @labels[label].stop
    @boarding_labels[stop] = label
    for visit in index.visits[stop] {
      // A storm leaves many lanes with only a few trips, and most of those run at another time.
      column = index.lanes[visit.lane].columns[visit.call]
      if not column.spans(@labels[label].time, @last_useful_boarding()) { continue }

      known = @first_calls[visit.lane]
      if known is none { lanes.push(visit.lane) }
      @first_calls[visit.lane] = if known is some(call) {
        min(call, visit.call)
      } else {
        visit.call
      }
    }
  }

  for lane in lanes {
    if @first_calls[lane].take() is some(call) { @ride_lane(index.lanes[lane], call) }
  }

  for label in waiting { @boarding_labels[@labels[label].stop] = none }
}

fn Search.last_useful_boarding(self) -> Int { min(@horizon, @limits.last_boarding) }

fn Search.ride_lane(edit self, lane: Lane, first_call: Size) {
  proved require @index.lanes.has(lane)

  var held: Seat? = none
  for call in first_call..lane.columns.size {
    invariant if held is some(seat) {
      seat.call < call
        and @boarding_labels.get(lane.columns[seat.call].halt.stop) is some(some(label))
        and label == seat.label
        and @can_catch(lane, seat.row, seat.call)
    }

    column = lane.columns[call]
    if column.halt.can_alight and held is some(seat) {
      stretch = Stretch { trip: lane.trips[seat.row], from_call: seat.call, to_call: call }
      _ = @reach(column.halt.stop, column.arrives[seat.row], :hop(seat.label, :ride(stretch)))
    }

    if not column.halt.can_board { continue }
    label = @boarding_labels[column.halt.stop] else continue
    ready = @labels[label].time
    if held is some(seat) and column.closes[seat.row] < ready { continue }

    var row = column.first_catchable(ready, held?.row)
    if @limits.avoided_trip is some(trip) and lane.trips.get(row) == trip { row += 1 }
    closes = column.closes.get(row) else continue
    if closes > @last_useful_boarding() { continue }

    offered = Seat { row, call, label, spare: closes - ready }
    if held is some(seat) and not offered.is_better_than(seat) { continue }
    held = offered
  }
}

// A traveler from the last round can board the trip in this row, at this call.
spec fn Search.can_catch(self, lane: Lane, row: Int, call: Int) -> Bool {
  0 <= row < lane.trips.size
    and lane.columns.get(call) is some(column)
    and column.halt.can_board
    and @boarding_labels.get(column.halt.stop) is some(some(label))
    and @labels[label].time <= column.closes[row] <= @limits.last_boarding
    and @limits.avoided_trip != lane.trips[row]
}

// An earlier trip is better. On the same one, it's better to board where there's more time to
// spare.
fn Seat.is_better_than(self, other: Seat) -> Bool {
  @row < other.row or (@row == other.row and @spare > other.spare)
}

fn Search.path_to(self, last: Size) -> Path {
  proved require last < @labels.size
  claim if @rides <= max(@limits.max_rides, 0) {
    is_sound(@index, @starts, @labels[last].stop, @limits, result)
  }

  claim result.arrives == @labels[last].time and rides_of(result) == @labels[last].rides

  var hops = List<Hop>(), label = last
  spec var points: [Point] = [@labels[last].point()]
  loop {
    invariant label < @labels.size and points.size == hops.size + 1
    invariant points[0] == @labels[label].point() and points[hops.size] == @labels[last].point()
    invariant @labels[last].rides == @labels[label].rides + hops.count(hop => hop is :ride(_))
    invariant every at in 0..hops.size {
      leads(@index, @limits, points[at], hops[hops.size - 1 - at], points[at + 1])
    }

    match @labels[label].cause {
      :start(start) => return Path {
        start,
        hops: hops.reversed(),
        arrives: @labels[last].time,
        points: proof_only(points),
      }
      :hop(previous, hop) => {
        hops.push(hop)
        label = previous
        spec points = [@labels[label].point()] + points
      }
    }
  }
}
