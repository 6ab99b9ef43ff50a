// A timetable that's given to the minute can put a bus at several calls at once. If there's also a
// way back to the first of them that takes no time, then by the times alone a traveler could get
// off at the last, and board the same bus at a call that it has left. A cutoff of one second at
// that call rules this out. It costs a connection with no time to spare, so no other call gets one.

import graph
import ./timetable { Call, Timetable, Trip }

pub fn without_instant_loops(timetable: Timetable) -> Timetable {
  claim identical(result, Timetable { ..timetable, trips: result.trips })
  claim are_as_given(result.trips, timetable.trips)

  groups = instant_groups(timetable)
  trips = timetable.trips.map(trip => Trip {
    id: trip.id,
    calls: List.filled_by(trip.calls.size, at => {
      call = trip.calls[at]
      if call.cutoff == 0 and starts_a_loop(trip.calls[at..], groups) {
        Call { ..call, cutoff: 1 }
      } else {
        call
      }
    }),
  })

  Timetable { ..timetable, trips }
}

pub spec fn are_as_given(trips: [Trip], given: [Trip]) -> Bool {
  trips.size == given.size and every number, trip in trips { is_as_given(trip, given[number]) }
}

// At most, a call that had no cutoff has one of a second, if its next two hops take no time.
spec fn is_as_given(trip: Trip, given: Trip) -> Bool {
  trip.id == given.id and trip.calls.size == given.calls.size and every at, call in given.calls {
    trip.calls[at] == call
      or (call.cutoff == 0
        and trip.calls[at] == Call { ..call, cutoff: 1 }
        and at + 2 < given.calls.size
        and call.leaves == given.calls[at + 1].arrives
        and given.calls[at + 1].leaves == given.calls[at + 2].arrives)
  }
}

// Going back just one call gains nothing, so it's never offered. A wait between the two hops
// doesn't help, since a delay can use it up.
fn starts_a_loop(calls: [Call], groups: Map<Text, Size>) -> Bool {
  [first, second, third, ..] = calls else return false
  is_instant(first, second)
    and is_instant(second, third)
    and groups.get(first.stop) == groups.get(third.stop)
}

// A delay never makes a hop instant, so the schedule settles this.
fn is_instant(from: Call, to: Call) -> Bool { from.leaves == to.arrives }

// Gives two stops the same number if each can be reached from the other in no time.
fn instant_groups(timetable: Timetable) -> Map<Text, Size> {
  var hops = Set<(Text, Text)>()
  for walk in timetable.walks {
    if walk.seconds == 0 { hops.add((walk.from, walk.to)) }
  }

  for trip in timetable.trips {
    for at in 1..trip.calls.size {
      from = trip.calls[at - 1]
      to = trip.calls[at]
      if is_instant(from, to) { hops.add((from.stop, to.stop)) }
    }
  }

  var groups = Map<Text, Size>()
  for number, stops in graph.strongly_connected_components(timetable.stops, hops.keys()) {
    for stop in stops { groups[stop] = number }
  }

  groups
}
