// Why the search misses nothing.
//
// A search *covers* a stop and a time if it has got there by then, or if that's too late to be of
// use. Each round covers whatever is one ride and any walks from the last round's arrivals. So by
// induction along a way, round n covers each of its points that takes n rides or fewer.

part of scan

spec data Bounds { earliest: [Int], horizon: Int }

spec fn Search.bounds(self) -> Bounds { Bounds { earliest: @earliest, horizon: @horizon } }

spec fn Bounds.covers(self, stop: Int, time: Int) -> Bool {
  time > @horizon or (0 <= stop < @earliest.size and @earliest[stop] <= time)
}

spec fn Bounds.are_within(self, before: Bounds) -> Bool {
  @horizon <= before.horizon
    and @earliest.size == before.earliest.size
    and every stop, time in @earliest { time <= before.earliest[stop] }
}

spec fn Search.builds_on(self, before: Search) -> Bool {
  before.labels.is_prefix_of(@labels) and @bounds().are_within(before.bounds())
}

// Walks

spec fn Bounds.cover_walks(self, index: Index, stop: Size, time: Int) -> Bool {
  stop < index.walks.size
    and every link in index.walks[stop] { @covers(link.to, time + link.seconds) }
}

spec fn Search.has_walked(self, count: Int) -> Bool {
  every number, label in @labels {
    number >= count or @bounds().cover_walks(@index, label.stop, label.time)
  }
}

// A label needs no more walks if they've been taken, or if it has been bettered.
spec fn Search.is_walked(self, number: Int) -> Bool {
  label = @labels.get(number) else return true
  label.time > @earliest[label.stop] or @bounds().cover_walks(@index, label.stop, label.time)
}

spec fn Search.can_walk_from(self, pending: [(Int, Size)]) -> Bool {
  every item in pending { item.1 < @labels.size and @labels[item.1].time == item.0 }
}

// Rides

// Whatever can be boarded at this call by someone who's ready then is covered, up to another call.
spec fn Bounds.cover_rides(
  self,
  index: Index,
  limits: Limits,
  lane: Lane,
  on: Int,
  ready: Int,
  end: Int,
) -> Bool {
  every off, column in lane.columns {
    every row in 0..lane.trips.size {
      if on < off < end
          and can_stay_on(limits, lane, on, off)
          and column.halt.can_alight
          and is_catchable(index, limits, lane, row, on, ready) {
        @covers(column.halt.stop, column.arrives[row])
      }
    }
  }
}

spec fn can_stay_on(limits: Limits, lane: Lane, on: Int, off: Int) -> Bool {
  limits.may_lie_over
    or every at, column in lane.columns { not (on < at < off and column.halt.lies_over) }
}

spec fn is_catchable(
  index: Index,
  limits: Limits,
  lane: Lane,
  row: Int,
  call: Int,
  ready: Int,
) -> Bool {
  0 <= row < lane.trips.size
    and 0 <= call < lane.columns.size
    and lane.columns[call].halt.can_board
    and ready <= lane.columns[call].closes[row] <= limits.last_boarding
    and limits.allow(index, lane.trips[row], call, lane.columns[call].closes[row])
}

spec fn Bounds.cover_all_rides(self, index: Index, limits: Limits, stop: Size, ready: Int) -> Bool {
  opaque

  every lane in index.lanes {
    every on, column in lane.columns {
      if column.halt.stop == stop {
        @cover_rides(index, limits, lane, on, ready, lane.columns.size)
      }
    }
  }
}

spec fn Search.has_ridden(self, count: Int) -> Bool {
  every number, label in @labels {
    number >= count or @bounds().cover_all_rides(@index, @limits, label.stop, label.time)
  }
}

// When the last round left a traveler at a lane's call, if it did.
spec fn Search.ready_at(self, lane: Lane, call: Int) -> Int? {
  column = try lane.columns.get(call)
  @labels[try (try @boarding_labels.get(column.halt.stop))].time
}

spec fn Search.has_ridden_from(self, lane: Lane, on: Int, end: Int) -> Bool {
  if @ready_at(lane, on) is some(ready) {
    @bounds().cover_rides(@index, @limits, lane, on, ready, end)
  } else {
    true
  }
}

// Each call where someone is waiting has been ridden from, unless its lane is still to be scanned.
spec fn Search.will_ride(self, lanes: [Size]) -> Bool {
  (every number, first in @first_calls { first is none or lanes.has(number) })
    and every number, lane in @index.lanes {
      every on in 0..lane.columns.size {
        (@first_calls[number] is some(first) and first <= on)
          or @has_ridden_from(lane, on, lane.columns.size)
      }
    }
}

spec fn Search.is_between_rides(self) -> Bool {
  (every label in @boarding_labels { label is none })
    and every call in @first_calls { call is none }
}

spec fn Search.can_take(self, lane: Lane, seat: Seat) -> Bool {
  @ready_at(lane, seat.call) is some(ready)
    and is_catchable(@index, @limits, lane, seat.row, seat.call, ready)
    and @boarding_labels[lane.columns[seat.call].halt.stop] == seat.label
}

// The seat is on the first trip that could be caught at any of these calls, and be of use.
spec fn Search.holds_the_best(self, lane: Lane, held: Seat?, first_call: Int, end: Int) -> Bool {
  every on in first_call..end {
    every row in 0..lane.trips.size {
      if @ready_at(lane, on) is some(ready)
          and is_catchable(@index, @limits, lane, row, on, ready)
          and can_stay_on(@limits, lane, on, end) {
        lane.columns[on].closes[row] > @horizon or (held is some(seat) and seat.row <= row)
      }
    }
  }
}

spec fn goes_forward(lane: Lane) -> Bool {
  every off, later in lane.columns {
    every on in 0..off {
      every row in 0..lane.trips.size { lane.columns[on].closes[row] <= later.arrives[row] }
    }
  }
}

proof fn lanes_go_forward(index: Index, lane: Lane) {
  require index.lanes.has(lane)
  claim goes_forward(lane)
}

proof fn rides_stay_covered(
  before: Bounds,
  after: Bounds,
  index: Index,
  limits: Limits,
  stop: Size,
  ready: Int,
  later: Int,
) {
  require after.are_within(before) and ready <= later
  require ready > before.horizon or before.cover_all_rides(index, limits, stop, ready)
  claim after.cover_all_rides(index, limits, stop, later)
}

proof fn still_ridden(before: Search, after: Search, count: Int) {
  require identical(after.index, before.index) and after.limits == before.limits
  require after.builds_on(before) and count <= before.labels.size and before.has_ridden(count)
  claim after.has_ridden(count)
}

// A label that wasn't waiting was too late, or was bettered by one that has been ridden from.
proof fn all_ridden(before: Search, after: Search, round_start: Size) {
  require identical(after.index, before.index) and after.limits == before.limits
  require after.builds_on(before) and before.has_ridden(round_start) and after.will_ride([])
  require every number, label in before.labels {
    if number >= round_start and label.time == before.earliest[label.stop] <= before.horizon {
      after.boarding_labels[label.stop] is some(waiting)
        and after.labels[waiting].time == label.time
    }
  }

  claim after.has_ridden(before.labels.size)

  prove every label in before.labels {
    after.bounds().cover_all_rides(after.index, after.limits, label.stop, label.time)
  } by {
    best = before.best_labels[label.stop] else 0
    time = before.earliest[label.stop]
    if best < round_start or time > before.horizon {
      rides_stay_covered(
        before.bounds(),
        after.bounds(),
        after.index,
        after.limits,
        label.stop,
        time,
        label.time,
      )
    } else {
      prove after.bounds().cover_all_rides(after.index, after.limits, label.stop, time) by {
        unfold after.bounds().cover_all_rides(after.index, after.limits, label.stop, time)
      }
    }
  }
}

// Ways

spec fn Bounds.cover_way(self, way: Way, rides: Int) -> Bool {
  every point in way.points { point.rides > rides or @covers(point.stop, point.time) }
}

spec fn Search.covers_ways(self, rides: Int) -> Bool {
  opaque

  every way: Way {
    if sets_off_from(@starts, way) and is_open(@index, @limits, way) {
      @bounds().cover_way(way, rides)
    }
  }
}

// The search has finished a round, which went on from an earlier state.
spec fn Search.is_round_after(self, before: Search) -> Bool {
  identical(@index, before.index)
    and @limits == before.limits
    and @starts == before.starts
    and @builds_on(before)
    and @has_ridden(before.labels.size)
    and @has_walked(@labels.size)
    and every start in @starts { @bounds().covers(start.stop, start.time) }
}

proof fn step_is_covered(before: Search, after: Search, from: Point, to: Point) {
  require after.is_round_after(before) and can_step(after.index, after.limits, from, to)
  claim to.rides >= from.rides
  claim if before.bounds().covers(from.stop, from.time) { after.bounds().covers(to.stop, to.time) }
  claim if to.rides == from.rides and after.bounds().covers(from.stop, from.time) {
    after.bounds().covers(to.stop, to.time)
  }

  prove every step: Step {
    if allows(after.index, after.limits, from, step, to) {
      to.rides >= from.rides
        and (if before.bounds().covers(from.stop, from.time) {
          after.bounds().covers(to.stop, to.time)
        })
        and (if to.rides == from.rides and after.bounds().covers(from.stop, from.time) {
          after.bounds().covers(to.stop, to.time)
        })
    }
  } by {
    if step is :ride(stretch) and before.bounds().covers(from.stop, from.time) {
      ride_is_covered(before, after, from, stretch, to)
    }
  }
}

proof fn ride_is_covered(before: Search, after: Search, from: Point, stretch: Stretch, to: Point) {
  require after.is_round_after(before)
    and allows(after.index, after.limits, from, :ride(stretch), to)
  require before.bounds().covers(from.stop, from.time)
  claim after.bounds().covers(to.stop, to.time)

  index = after.index
  if index.runs[stretch.trip] is some(run) and index.lane_of[stretch.trip] is some(number) {
    lane = index.lanes[number]
    if lane.runs.find_where(other => other == run) is some(row) {
      prove can_stay_on(after.limits, lane, stretch.from_call, stretch.to_call)
      if from.time <= before.horizon and before.best_labels[from.stop] is some(best) {
        time = after.labels[best].time
        prove after.bounds()
          .cover_rides(after.index, after.limits, lane, stretch.from_call, time, lane.columns.size)
      }
    }
  }
}

// If the earlier state is this one, the search has nothing left to find, however many rides it
// takes.
proof fn way_is_covered(before: Search, after: Search, way: Way, rides: Int, at: Int) {
  require after.is_round_after(before)
  require sets_off_from(after.starts, way) and is_open(after.index, after.limits, way)
  require rides == 0
    or before.bounds().cover_way(way, rides - 1)
    or before.bounds() == after.bounds()
  require 0 <= at < way.points.size
  decreases at
  claim way.points[at].rides >= 0
  claim if way.points[at].rides <= rides {
    after.bounds().covers(way.points[at].stop, way.points[at].time)
  }

  if at > 0 {
    way_is_covered(before, after, way, rides, at - 1)
    step_is_covered(before, after, way.points[at - 1], way.points[at])
  }
}

proof fn round_covers_ways(before: Search, after: Search, rides: Int) {
  require after.is_round_after(before)
  require rides == 0 or before.covers_ways(rides - 1) or before.bounds() == after.bounds()
  claim after.covers_ways(rides)

  prove every way: Way {
    if sets_off_from(after.starts, way) and is_open(after.index, after.limits, way) {
      after.bounds().cover_way(way, rides)
    }
  } by {
    prove every at, point in way.points {
      point.rides > rides or after.bounds().covers(point.stop, point.time)
    } by {
      way_is_covered(before, after, way, rides, at)
    }
  }
}

// Paths

// The last path is the quickest way to the target that's known, if it's among the first few labels.
spec fn Search.has_reported(self, paths: [Path], count: Int) -> Bool {
  (every path in paths {
    rides_of(path) <= @rides and path.arrives >= @earliest[@target]
  })
    and if @best_labels[@target] is some(label) and label < count {
      paths.last() is some(path) and path.arrives == @labels[label].time
    } else {
      true
    }
}

spec fn Search.matches_ways(self, paths: [Path], rides: Int) -> Bool {
  opaque

  every way: Way {
    if is_rival(@index, @starts, @target, @limits, way)
        and way.points[way.points.size - 1].rides <= rides {
      is_matched(way, paths)
    }
  }
}

proof fn round_matches_ways(before: Search, after: Search, earlier: [Path], paths: [Path]) {
  require after.is_round_after(before) and after.target == before.target
  require after.rides == 0
    or (before.covers_ways(after.rides - 1) and before.matches_ways(earlier, after.rides - 1))
  require earlier.is_prefix_of(paths) and after.has_reported(paths, after.labels.size)
  claim after.covers_ways(after.rides) and after.matches_ways(paths, after.rides)

  round_covers_ways(before, after, after.rides)
  prove every way: Way {
    if is_rival(after.index, after.starts, after.target, after.limits, way)
        and way.points[way.points.size - 1].rides <= after.rides {
      is_matched(way, paths)
    }
  } by {
    unfold before.covers_ways(after.rides - 1)
  }
}

proof fn last_round_misses_nothing(search: Search, paths: [Path]) {
  require search.matches_ways(paths, search.rides)
    and search.has_reported(paths, search.labels.size)
  require search.rides >= search.limits.max_rides or search.is_round_after(search)
  claim miss_nothing(search.index, search.starts, search.target, search.limits, paths)

  prove every way: Way {
    if is_rival(search.index, search.starts, search.target, search.limits, way) {
      is_matched(way, paths)
    }
  } by {
    last = way.points.size - 1
    if way.points[last].rides > search.rides {
      way_is_covered(search, search, way, way.points[last].rides, last)
    }
  }
}
