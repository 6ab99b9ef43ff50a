import ./live { Change, Update }
import ./planner { Planner }
import ./query { Query }
import ./timetable { Problem, Timetable, WalkingLink }
import ./updates { follow_update }
import /tests/support/islands { all_at, at, bus, with_trips }
import /tests/support/news { leaves_late }

const nine = 9 * 3600

// Returns how long before it leaves each of the first trip's calls closes, after some news of it.
fn first_cutoffs(timetable: Timetable, news: [Change] = []) -> List<Int> {
  var network = Network.new(timetable), instants = Instants.new(network)
  close_loops(edit network, instants)
  for issued, change in news {
    update = Update { trip: timetable.trips[0].id, issued, change }
    _ = follow_update(edit network, edit instants, update)
  }

  trip = network.trips[0]
  List.filled_by(trip.stops.size, call => trip.leaves(call) - trip.boarding_closes(call))
}

test "a call only gets a cutoff if a ride or a walk leads back to it in no time" {
  var timetable = with_trips([all_at(nine, "out", ["Kirkton", "Mill", "Harbor", "Pier"])])
  expect first_cutoffs(timetable) == [0, 0, 0, 0]

  if each(true, false) {
    timetable.trips.push(all_at(nine, "back", ["Pier", "Mill"]))
  } else {
    timetable.walks.push(WalkingLink { from: "Pier", to: "Mill", seconds: 0 })
  }

  expect first_cutoffs(timetable) == [0, 1, 0, 0]
}

test "a wait breaks a loop, until the news uses it up" {
  var spur = bus("spur", [("Mill", at(9, 0)), ("Harbor", at(9, 0)), ("Mill", at(9, 5))])
  spur.calls[1].leaves = at(9, 5)
  expect first_cutoffs(with_trips([spur])) == [0, 0, 0]

  no_wait = leaves_late(1, -300)
  expect first_cutoffs(with_trips([spur]), [no_wait]) == [1, 0, 0]
}

test "a hop that a trip has already made is no way back to it" {
  ring = all_at(nine, "ring", ["Kirkton", "Mill", "Harbor", "Kirkton"])
  expect first_cutoffs(with_trips([ring])) == [1, 0, 0, 0]
}

test "a way back still counts if it starts beyond a call that's skipped" {
  timetable = with_trips([
    all_at(nine, "out", ["Kirkton", "Mill", "Harbor", "Pier"]),
    all_at(nine, "back", ["Pier", "Kirkton"]),
  ])

  expect first_cutoffs(timetable, [:skip_call(2)]) == [1, 0, 0, 0]
  expect first_cutoffs(timetable, [:skip_call(3)]) == [0, 0, 0, 0]
}

test "a fixed cutoff closes early too, if the trip leaves by then and there's a way back" {
  var ring = all_at(nine, "ring", ["Kirkton", "Mill", "Kirkton"])
  cutoff = each(0, 60)
  ring.calls[0].cutoff = cutoff
  ring.calls[0].fixed_cutoff = true

  // The ring leaves this long after its printed closing time.
  lag = each(-30, 0, 30)
  news = leaves_late(0, lag - cutoff)
  expect first_cutoffs(with_trips([ring]), [news]) == [max(lag, 1), 0, 0]
}

test "a ride with a fixed cutoff is only a way back if it's still open as it leaves" {
  (due, cutoff, is_open) =
    each((at(9, 0), 0, true), (at(8, 59), 0, false), (at(9, 1), 60, true), (at(9, 1), 61, false))

  var back = bus("back", [("Harbor", due), ("Kirkton", due)])
  back.calls[0].cutoff = cutoff
  back.calls[0].fixed_cutoff = true
  var town = Planner.new(with_trips([all_at(nine, "out", ["Kirkton", "Mill", "Harbor"]), back]))
  change = leaves_late(0, at(9, 0) - due)
  town.apply(Update { trip: "back", issued: 1, change })
  query = Query { from: :stop("Kirkton"), to: "Mill", leave_after: at(9, 0) }
  expect town.plan(query).is_empty() == is_open
}

test "a loop doesn't hide a bad timetable" {
  var timetable = with_trips([all_at(nine, "spur", ["Mill", "Oz", "Mill"])])
  expect Planner.new(timetable) fails Problem { kind: :unknown_stop, .. }

  timetable.stops.push("Oz")
  timetable.trips[0].calls[0].cutoff = -1
  expect Planner.new(timetable) fails Problem { kind: :out_of_range, .. }

  timetable.stops.push("Oz")
  expect Planner.new(timetable) fails Problem { kind: :duplicate_stop, .. }
}

test "a trip that's too short for a loop is still refused" {
  trip = if each(true, false) { all_at(nine, "none", []) } else { all_at(nine, "one", ["Mill"]) }
  expect Planner.new(with_trips([trip])) fails Problem { kind: :too_few_calls, .. }
}
