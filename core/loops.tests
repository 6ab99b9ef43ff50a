import ./islands { at, bus, with_trips }
import ./planner { Planner }
import ./timetable { Problem, WalkingLink }

fn at_nine(id: Str, stops: [Str]) -> Trip { bus(id, stops.map(stop => (stop, at(9, 0)))) }

fn first_cutoffs(timetable: Timetable) -> List<Int> {
  without_instant_loops(timetable).trips[0].calls.map(call => call.cutoff)
}

test "a call only gets a cutoff if a ride or a walk leads back to it in no time" {
  var timetable = with_trips([at_nine("out", ["Kirkton", "Mill", "Harbor", "Pier"])])
  expect first_cutoffs(timetable) == [0, 0, 0, 0]

  if each(true, false) {
    timetable.trips.push(at_nine("back", ["Pier", "Mill"]))
  } else {
    timetable.walks.push(WalkingLink { from: "Pier", to: "Mill", seconds: 0 })
  }

  expect first_cutoffs(timetable) == [0, 1, 0, 0]
}

test "a wait that a delay could use up doesn't break a loop" {
  var spur = bus("spur", [("Mill", at(9, 0)), ("Harbor", at(9, 0)), ("Mill", at(9, 5))])
  spur.calls[1].leaves = at(9, 5)
  expect first_cutoffs(with_trips([spur])) == [1, 0, 0]
}

test "a loop doesn't hide a bad timetable" {
  var timetable = with_trips([at_nine("spur", ["Mill", "Oz", "Mill"])])
  expect Planner.new(timetable) fails Problem { kind: :unknown_stop, .. }

  timetable.stops.push("Oz")
  timetable.trips[0].calls[0].cutoff = -1
  expect Planner.new(timetable) fails Problem { kind: :out_of_range, .. }

  timetable.stops.push("Oz")
  expect Planner.new(timetable) fails Problem { kind: :duplicate_stop, .. }
}

test "a trip that's too short for a loop is still refused" {
  trip = if each(true, false) { at_nine("none", []) } else { at_nine("one", ["Mill"]) }
  expect Planner.new(with_trips([trip])) fails Problem { kind: :too_few_calls, .. }
}
