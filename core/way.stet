// Words for claims about the search: the ways that an index lets a traveler go.

part proofs/way

import ./index { Index }
import ./itinerary { Leg }
import ./network { Link, Network }
import ./promises { Terms, can_follow, can_take, place_after, rides_in, time_after }
import ./scan { Limits, Path, Start, Step, Stretch }

// A traveler is at a stop by a time, and has taken no more than some number of rides.
pub spec data Point { stop: Size, time: Int, rides: Int }

// The step gets a traveler from one point to the other, perhaps with time or rides to spare.
pub spec fn allows(index: Index, limits: Limits, from: Point, step: Step, to: Point) -> Bool {
  match step {
    :walk(link) => from.stop < index.walks.size
      and index.walks[from.stop].has(link)
      and to.stop == link.to
      and to.time >= from.time + link.seconds
      and to.rides >= from.rides
    :ride(stretch) => {
      run = index.runs.get(stretch.trip) else return false
      calls = run?.calls else return false
      on = calls.get(stretch.from_call) else return false
      off = calls.get(stretch.to_call) else return false
      stretch.from_call < stretch.to_call
        and limits.allow(index, stretch.trip, stretch.from_call, on.closes)
        and on.halt.can_board
        and on.halt.stop == from.stop
        and from.time <= on.closes
        and (limits.may_lie_over
          or every at in stretch.from_call + 1..stretch.to_call { not calls[at].halt.lies_over })
        and off.halt.can_alight
        and to.stop == off.halt.stop
        and to.time >= off.arrives
        and to.rides > from.rides
    }
  }
}

// The same, with nothing to spare.
pub spec fn leads(index: Index, limits: Limits, from: Point, step: Step, to: Point) -> Bool {
  opaque

  claim if result { allows(index, limits, from, step, to) }

  allows(index, limits, from, step, to) and match step {
    :walk(link) => to.time == from.time + link.seconds and to.rides == from.rides
    :ride(stretch) => index.runs[stretch.trip] is some(run)
      and to.time == run.calls[stretch.to_call].arrives
      and to.rides == from.rides + 1
  }
}

// Each of the path's steps leads from one of its points to the next.
pub spec fn is_traveled(index: Index, limits: Limits, path: Path) -> Bool {
  path.points.size == path.steps.size + 1
    and path.points[0].rides == 0
    and path.points[path.steps.size].time == path.arrives
    and path.points[path.steps.size].rides == path.steps.count(step => step is :ride(_))
    and every at, step in path.steps {
      leads(index, limits, path.points[at], step, path.points[at + 1])
    }
}

// The path goes from its start to the target, within the limits.
pub spec fn is_sound(
  index: Index,
  starts: [Start],
  target: Size,
  limits: Limits,
  path: Path,
) -> Bool {
  is_traveled(index, limits, path)
    and path.start < starts.size
    and path.points[0].stop == starts[path.start].stop
    and path.points[0].time == starts[path.start].time
    and path.points[path.steps.size].stop == target
    and path.arrives <= limits.last_arrival
    and path.arrives < Int.max_value()
    and rides_of(path) <= max(limits.max_rides, 0)
}

pub spec fn rides_of(path: Path) -> Int { path.steps.count(step => step is :ride(_)) }

// Any way that a traveler might go, whether or not the search finds it.
pub spec data Way { points: [Point] }

pub spec fn can_step(index: Index, limits: Limits, from: Point, to: Point) -> Bool {
  opaque

  any step: Step { allows(index, limits, from, step, to) }
}

pub spec fn is_open(index: Index, limits: Limits, way: Way) -> Bool {
  every at in 1..way.points.size { can_step(index, limits, way.points[at - 1], way.points[at]) }
}

pub spec fn sets_off_from(starts: [Start], way: Way) -> Bool {
  way.points.first() is some(first)
    and first.rides >= 0
    and any start in starts { start.stop == first.stop and start.time <= first.time }
}

// The way goes from one of the starts to the target, within the limits.
pub spec fn is_rival(
  index: Index,
  starts: [Start],
  target: Size,
  limits: Limits,
  way: Way,
) -> Bool {
  sets_off_from(starts, way)
    and is_open(index, limits, way)
    and way.points.last() is some(end)
    and end.stop == target
    and end.time <= limits.last_arrival
    and end.time < Int.max_value()
    and end.rides <= limits.max_rides
}

// One of the paths arrives as soon as the way does, with no more rides.
pub spec fn is_matched(way: Way, paths: [Path]) -> Bool {
  way.points.last() is some(end)
    and any path in paths { path.arrives <= end.time and rides_of(path) <= end.rides }
}

pub spec fn miss_nothing(
  index: Index,
  starts: [Start],
  target: Size,
  limits: Limits,
  paths: [Path],
) -> Bool {
  opaque

  every way: Way {
    if is_rival(index, starts, target, limits, way) { is_matched(way, paths) }
  }
}

pub spec fn way_along(path: Path) -> Way { Way { points: path.points } }

// The way that some legs go, for a traveler who's at a stop by `ready`.
pub spec fn way_of(network: Network, legs: [Leg], from: Size, ready: Int) -> Way {
  opaque

  claim result.points.size == legs.size + 1
  claim result.points[0] == Point { stop: from, time: ready, rides: 0 }
  claim every at, leg in legs {
    result.points[at + 1] == Point {
      stop: network.stop_numbers.get(leg.to) else 0,
      time: leg.arrives,
      rides: rides_in(legs[..at + 1]),
    }
  }

  Way {
    points: range_list(0, legs.size + 1).map(count => Point {
      stop: if 0 < count <= legs.size {
        network.stop_numbers.get(legs[count - 1].to) else 0
      } else {
        from
      },
      time: time_after(legs, count, ready),
      rides: if 0 < count <= legs.size { rides_in(legs[..count]) } else { 0 },
    }),
  }
}

// The same way with time flowing backward, and its rides counted from the other end.
pub spec fn Way.mirrored(self) -> Way {
  opaque

  claim result.points.size == @points.size
  claim every at, point in result.points {
    point == @points[@points.size - 1 - at].mirrored(@points[@points.size - 1].rides)
  }

  total = @points.last()?.rides else 0
  Way { points: @points.reversed().map(point => point.mirrored(total)) }
}

pub spec fn Point.mirrored(self, total: Int) -> Point {
  Point { stop: @stop, time: -@time, rides: total - @rides }
}
