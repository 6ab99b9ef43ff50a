// The search, which works in rounds as RAPTOR does. Round n finds the earliest arrival at each stop
// with n rides, by scanning the lanes that call at the stops that round n - 1 reached sooner.

part first_ride, proofs/scan

import ./index { Index }
import ./lane { Lane }
import ./network { Link, Network }
import ./promises { Terms }
import ./way {
  Point, Way, allows, can_step, is_matched, is_open, is_rival, is_sound, leads, miss_nothing,
  rides_of, sets_off_from,
}

pub data Start { stop: Size, time: Int }

// A way to the target from one of the starts, which is given by its position.
pub data Path {
  start: Size,
  steps: List<Step>,
  arrives: Int,
  // Where the traveler is before each step, and after the last.
  points: ProofOnly<List<Point>>,
}

// A whole walking link, or a whole ride. A hop, elsewhere, is from one call to the next.
pub type Step = walk(Link) | ride(Stretch)

pub fn Path.rides(self) -> Int { @steps.count(step => step is :ride(_)) }

pub fn Path.transfers(self) -> Int { max(@rides() - 1, 0) }

// A part of a trip, between two of its calls.
pub data Stretch { trip: Size, from_call: Size, to_call: Size }

pub data Limits {
  last_arrival: Int = Int.max_value(),
  max_rides: Int = Int.max_value(),
  // A ride is only taken if its boarding closes by then, and its wait at the stop is over.
  last_boarding: Int = Int.max_value(),
  // A ride may stay aboard through a call where its trip lies over.
  may_lie_over: Bool = true,
  avoided_trip: Size? = none,
}

pub fn Limits.allow(self, index: Index, trip: Size, call: Size, closes: Int) -> Bool {
  @avoided_trip != trip and index.boarded_at(trip, call, closes) <= @last_boarding
}

// Returns whether the limits allow just the rides that close by the last boarding, as they usually
// do. The first row that can be caught is then the only one to try. That isn't so if a trip has to
// be avoided, or if one that closed in time can keep people waiting too long.
fn Limits.go_by_closing_time(self, index: Index) -> Bool {
  @avoided_trip is none and not index.has_waits_after_closing()
}

pub spec fn Limits.allow_any_ride(self) -> Bool {
  @last_boarding == Int.max_value() and @may_lie_over and @avoided_trip is none
}

// The limits allow just the rides that the terms do.
pub spec fn Limits.enforce(self, terms: Terms, network: Network) -> Bool {
  @last_boarding == terms.last_boarding
    and @may_lie_over == terms.may_lie_over
    and every number, trip in network.trips {
      (@avoided_trip == number) == (terms.overdue_trip == trip.schedule.id)
    }
}

// Returns a path for each number of rides that gets there sooner than fewer would, fewest first.
pub fn scan(index: Index, starts: [Start], target: Size, limits: Limits) -> List<Path> {
  claim every path in result { is_sound(index, starts, target, limits, path) }
  claim miss_nothing(index, starts, target, limits, result)
  claim every path in result { result[result.size - 1].arrives <= path.arrives }
  proved require target < index.visits.size

  var search = Search {
    index: proof_only(index),
    starts: proof_only(starts),
    target,
    limits,
    horizon: limits.last_arrival,
    earliest: List.filled(index.visits.size, Int.max_value()),
    best_labels: List<Size?>.filled(index.visits.size, none),
    boarding_labels: List<Size?>.filled(index.visits.size, none),
    first_calls: List<Size?>.filled(index.lanes.size, none),
  }

  spec var before = search
  for position, start in starts {
    invariant every done in starts[..position] { search.bounds().covers(done.stop, done.time) }

    _ = search.reach(start.stop, start.time, :start(position))
  }

  var paths = List<Path>(), round_start = 0
  loop {
    invariant 0 <= search.rides <= max(limits.max_rides, 0)
    invariant identical(before.index, index)
      and before.starts == starts
      and before.limits == limits
      and before.target == target
    invariant search.builds_on(before)
      and round_start == before.labels.size
      and search.is_between_rides()

    // The last path is the quickest that the earlier rounds found.
    invariant before.has_reported(paths, round_start) and before.rides <= search.rides

    // The earlier rounds have matched every way that has fewer rides.
    invariant search.rides == 0
      or (before.covers_ways(search.rides - 1) and before.matches_ways(paths, search.rides - 1))

    // Every walk and ride has been taken from each of their arrivals.
    invariant search.has_walked(round_start) and search.has_ridden(round_start)

    spec earlier = paths
    search.walk(index, round_start)
    if search.best_labels[target] is some(label) and label >= round_start {
      paths.push(search.path_to(index, label))
    }

    prove search.has_reported(paths, search.labels.size)
    proof round_matches_ways(before, search, earlier, paths)
    round_end = search.labels.size
    if round_end == round_start or search.rides >= limits.max_rides {
      proof last_round_misses_nothing(search, paths)
      return paths
    }

    spec before = search
    search.ride(index, round_start)
    round_start = round_end
  }
}

type Search {
  index: ProofOnly<Index>,
  starts: ProofOnly<List<Start>>,
  target: Size,
  limits: Limits,
  // The round that it's in.
  rides: Int = 0,
  // An arrival after this is no use, wherever it is.
  horizon: Int,
  // Every arrival that was an improvement, in the order that they were found.
  labels: List<Label> = [],
  // For each stop, the earliest arrival so far, and its label.
  earliest: List<Int>,
  best_labels: List<Size?>,
  // These two are only filled in during a round's rides. They give the label that each stop got in
  // the round before, and the first call at which each lane visits such a stop.
  boarding_labels: List<Size?>,
  first_calls: List<Size?>,
}
  claim @best_labels.size == @earliest.size and @boarding_labels.size == @earliest.size
  claim @earliest.size == @index.visits.size and @first_calls.size == @index.lanes.size
  claim @target < @earliest.size and @rides >= 0
  claim @horizon <= @limits.last_arrival
  claim @horizon
    == if @best_labels[@target] is none { @limits.last_arrival } else { @earliest[@target] - 1 }
  // Every arrival that's recorded can really be made.
  claim every number, label in @labels {
    label.stop < @earliest.size
      and @earliest[label.stop] <= label.time <= @limits.last_arrival
      and label.time < Int.max_value()
      and 0 <= label.rides <= @rides
      and explains(@index, @starts, @limits, @labels, number, label.cause, label.point())
  }
  claim every stop, best in @best_labels {
    if best is some(label) {
      label < @labels.size
        and @labels[label].stop == stop
        and @labels[label].time == @earliest[stop]
    } else {
      @earliest[stop] == Int.max_value()
    }
  }
  claim every stop, boarding in @boarding_labels {
    if boarding is some(label) {
      label < @labels.size and @labels[label].stop == stop and @labels[label].rides < @rides
    }
  }

data Label { stop: Size, time: Int, cause: Cause, rides: Int }

spec fn Label.point(self) -> Point { Point { stop: @stop, time: @time, rides: @rides } }

// The point is one of the starts, or a step leads to it from one of the first few labels.
spec fn explains(
  index: Index,
  starts: [Start],
  limits: Limits,
  labels: [Label],
  count: Int,
  cause: Cause,
  point: Point,
) -> Bool {
  match cause {
    :start(position) => starts.get(position) is some(start)
      and point == Point { stop: start.stop, time: start.time, rides: 0 }
    :step(previous, step) => previous < min(count, labels.size)
      and leads(index, limits, labels[previous].point(), step, point)
  }
}

fn Search.rides_after(self, cause: Cause) -> Int {
  :step(previous, step) = cause else return 0
  @labels[previous].rides + if step is :ride(_) { 1 } else { 0 }
}

type Cause = start(Size) | step(Size, Step)

// Where the traveler got on the trip in a lane's row, and with how many seconds to spare.
data Seat { row: Size, call: Size, label: Size, spare: Int }

// Records an arrival if it's an improvement, and returns its label.
inline fn Search.reach(edit self, stop: Size, time: Int, cause: Cause) -> Size? {
  proved require explains(@index, @starts, @limits, @labels, @labels.size, cause, Point {
    stop,
    time,
    rides: @rides_after(cause),
  })

  proved require 0 <= @rides_after(cause) <= @rides
  claim @builds_on(old self) and @bounds().covers(stop, time)
  claim if result is some(label) {
    label == old @labels.size and @labels.size == label + 1 and @labels[label].time == time
  } else {
    identical(self, old self)
  }

  if time > @horizon or time >= @earliest[stop] { return none }

  label = @labels.size
  @labels.push(Label { stop, time, cause, rides: @rides_after(cause) })
  @earliest[stop] = time
  @best_labels[stop] = label
  if stop == @target { @horizon = time - 1 }
  label
}

// Walks on from this round's arrivals, along any number of links, nearest first.
fn Search.walk(edit self, index: Index, round_start: Size) {
  proved require identical(index, @index) and round_start <= @labels.size
  proved require @has_walked(round_start) and @has_ridden(round_start)
  claim @builds_on(old self) and @has_walked(@labels.size) and @has_ridden(round_start)

  var pending = Heap<(Int, Size)>()
  current = @current_labels(round_start)
  for at, label in current {
    invariant every done in current[..at] {
      @is_walked(done) or pending.items().has((@labels[done].time, done))
    }

    arrival = @labels[label]
    if not index.walks[arrival.stop].is_empty() { pending.push((arrival.time, label), is_sooner) }
  }

  while pending.pop(is_sooner) is some((time, label)) {
    invariant @builds_on(old self) and @can_walk_from(pending.items())
    invariant every number, other in @labels {
      @is_walked(number) or pending.items().has((other.time, number))
    }

    stop = @labels[label].stop
    if time > @earliest[stop] { continue }

    for at, link in index.walks[stop] {
      invariant every done in index.walks[stop][..at] {
        @bounds().covers(done.to, time + done.seconds)
      }

      invariant every number, other in @labels {
        number == label or @is_walked(number) or pending.items().has((other.time, number))
      }

      arrives = time + link.seconds
      next = @reach(link.to, arrives, :step(label, :walk(link))) else continue
      pending.push((arrives, next), is_sooner)
    }
  }

  prove every label in @labels { @best_labels[label.stop] is some(best) and @is_walked(best) }
  proof still_ridden(old self, self, round_start)
}

fn is_sooner(a: (Int, Size), b: (Int, Size)) -> Bool { a < b }

// Returns the labels from a round that haven't been bettered, and could still lead somewhere.
fn Search.current_labels(self, round_start: Size) -> List<Size> {
  claim every label in result {
    label < @labels.size and @labels[label].time == @earliest[@labels[label].stop]
  }

  claim every number, label in @labels {
    if number >= round_start and label.time == @earliest[label.stop] <= @horizon {
      result.has(number)
    }
  }

  var current = List<Size>()
  for label in round_start..@labels.size {
    arrival = @labels[label]
    if arrival.time == @earliest[arrival.stop] and arrival.time <= @horizon { current.push(label) }
  }

  current
}

// Takes one more ride from each of the last round's arrivals.
fn Search.ride(edit self, index: Index, round_start: Size) {
  proved require identical(index, @index) and @is_between_rides()
  proved require @has_ridden(round_start) and @has_walked(@labels.size)
  claim @rides == old @rides + 1 and @builds_on(old self) and @is_between_rides()
  claim @has_ridden(old @labels.size) and @has_walked(old @labels.size)

  @rides += 1
  waiting = @current_labels(round_start)
  var lanes = List<Size>()
  for at, label in waiting {
    invariant every boarding in @boarding_labels {
      if boarding is some(other) { waiting.has(other) }
    }

    invariant every done in waiting[..at] { @boarding_labels[@labels[done].stop] is not none }

    @wait_for_rides(index, label, edit lanes)
  }

  for at, lane in lanes {
    invariant @builds_on(old self) and @will_ride(lanes[at..])

    if @first_calls[lane].take() is some(call) { @ride_lane(index, index.lanes[lane], call) }
  }

  proof all_ridden(old self, self, round_start)
  for at, label in waiting {
    invariant every boarding in @boarding_labels {
      if boarding is some(other) { waiting[at..].has(other) }
    }

    @boarding_labels[@labels[label].stop] = none
  }
}

// Notes that a traveler is at a stop, and adds the lanes that they might board there.
inline fn Search.wait_for_rides(edit self, index: Index, label: Size, edit lanes: List<Size>) {
  proved require identical(index, @index) and @will_ride(lanes)
  proved require label < @labels.size and @labels[label].rides < @rides
  claim @boarding_labels == (old @boarding_labels).with_item_at(@labels[label].stop, label)
  claim @will_ride(lanes)

  stop = @labels[label].stop
  @boarding_labels[stop] = label
  for at, visit in index.visits[stop] {
    invariant every number, first in old @first_calls {
      if first is some(call) { @first_calls[number] is some(now) and now <= call }
    }

    invariant every done in index.visits[stop][..at] {
      (@first_calls[done.lane] is some(first) and first <= done.call)
        or @has_ridden_from(index.lanes[done.lane], done.call, index.lanes[done.lane].columns.size)
    }

    // A storm leaves many lanes with only a few trips, and most of those run at another time.
    column = index.lanes[visit.lane].columns[visit.call]
    proof lanes_go_forward(index, index.lanes[visit.lane])
    if not column.spans(@labels[label].time, @last_useful_boarding()) { continue }

    known = @first_calls[visit.lane]
    if known is none { lanes.push(visit.lane) }
    @first_calls[visit.lane] = if known is some(call) { min(call, visit.call) } else { visit.call }
  }
}

fn Search.last_useful_boarding(self) -> Int { min(@horizon, @limits.last_boarding) }

fn Search.ride_lane(edit self, index: Index, lane: Lane, first_call: Size) {
  proved require identical(index, @index) and @index.lanes.has(lane)
  claim @builds_on(old self)
  claim every on in first_call..lane.columns.size { @has_ridden_from(lane, on, lane.columns.size) }

  proof lanes_go_forward(@index, lane)
  may_pass_over = not @limits.go_by_closing_time(index)
  var held: Seat? = none
  for call in first_call..lane.columns.size {
    invariant if held is some(seat) { seat.call < call and @can_take(lane, seat) }
    invariant if held is some(seat) { can_stay_on(@limits, lane, seat.call, call) }
    invariant @holds_the_best(lane, held, first_call, call)
    invariant every on in first_call..lane.columns.size { @has_ridden_from(lane, on, call) }

    column = lane.columns[call]
    if column.halt.can_alight and held is some(seat) {
      stretch = Stretch { trip: lane.trips[seat.row], from_call: seat.call, to_call: call }
      _ = @reach(column.halt.stop, column.arrives[seat.row], :step(seat.label, :ride(stretch)))
    }

    prove every on in first_call..lane.columns.size { @has_ridden_from(lane, on, call + 1) }
    prove @holds_the_best(lane, held, first_call, call)
    if column.halt.lies_over and not @limits.may_lie_over { held = none }
    if not column.halt.can_board { continue }
    label = @boarding_labels[column.halt.stop] else continue
    ready = @labels[label].time
    if held is some(seat) and column.closes[seat.row] < ready { continue }

    var row = column.first_catchable(ready, held?.row)
    if may_pass_over { row = @first_allowed(index, lane, call, row) }
    closes = column.closes.get(row) else continue
    if closes > @last_useful_boarding() { continue }

    offered = Seat { row, call, label, spare: closes - ready }
    if held is some(seat) and not offered.is_better_than(seat) { continue }
    held = offered
  }
}

// Passes over the rows that the limits rule out at a call, but stops at one that's too late anyway.
fn Search.first_allowed(self, index: Index, lane: Lane, call: Size, from: Size) -> Size {
  proved require call < lane.columns.size and from <= lane.trips.size
  spec times = lane.columns[call].closes
  claim from <= result <= lane.trips.size
  claim every row in from..result { not @limits.allow(index, lane.trips[row], call, times[row]) }
  claim if times.get(result) is some(time) and time <= @last_useful_boarding() {
    @limits.allow(index, lane.trips[result], call, time)
  }

  for row in from..lane.trips.size {
    closes = lane.columns[call].closes[row]
    if closes > @last_useful_boarding() { return row }
    if @limits.allow(index, lane.trips[row], call, closes) { return row }
  }

  lane.trips.size
}

// An earlier trip is better. On the same one, it's better to board where there's more time to
// spare.
fn Seat.is_better_than(self, other: Seat) -> Bool {
  @row < other.row or (@row == other.row and @spare > other.spare)
}

fn Search.path_to(self, index: Index, last: Size) -> Path {
  proved require identical(index, @index) and last < @labels.size
  claim if @rides <= max(@limits.max_rides, 0) {
    is_sound(@index, @starts, @labels[last].stop, @limits, result)
  }

  claim result.arrives == @labels[last].time and rides_of(result) == @labels[last].rides

  var steps = List<Step>(), label = last
  spec var points: [Point] = [@labels[last].point()]
  loop {
    invariant points[0] == @labels[label].point() and points[steps.size] == @labels[last].point()
    invariant @labels[last].rides == @labels[label].rides + steps.count(step => step is :ride(_))
    invariant every at in 0..steps.size {
      leads(@index, @limits, points[at], steps[steps.size - 1 - at], points[at + 1])
    }

    match @labels[label].cause {
      :start(start) => return Path {
        start,
        steps: steps.reversed(),
        arrives: @labels[last].time,
        points: proof_only(points),
      }
      :step(previous, :walk(link)) => {
        steps.push(:walk(link))
        label = previous
      }
      :step(previous, :ride(stretch)) => {
        first = @first_ride(index, Boarding { label: previous, stretch }, @labels[label])
        steps.push(:ride(first.stretch))
        label = first.label
      }
    }

    spec points = [@labels[label].point()] + points
  }
}
