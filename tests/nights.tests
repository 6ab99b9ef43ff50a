// A night on a pier or aboard at another island, by what a traveler is offered.

import ferry { Change, Planner, Query, Timetable, Trip, WalkingLink }
import ./support/islands { at, bus, evening, minutes, timetable_of }
import ./support/news { arrives_late, leaves_late, planner_for }
import ./support/outlines { connections, offers }
import ./support/queries { aboard, arriving, leaving }

fn evening_ferry(is_fixed: Bool = true) -> Trip {
  var trip = bus("ferry", [("Pier", at(21, 0)), ("Skerry", at(21, 30)), ("Holm", at(22, 0))])
  trip.calls[0].cutoff = minutes(20)
  trip.calls[0].fixed_cutoff = is_fixed
  trip
}

fn launch() -> Trip {
  bus("launch", [("Pier", at(22, 0)), ("Skerry", at(22, 25)), ("Holm", at(22, 50))])
}

// The launch lies at Skerry until 08:25, once by a delay and once by the timetable.
fn with_launch_held(others: [Trip] = []) -> Planner {
  var trips: List<Trip> = [evening_ferry(), launch()]
  trips.extend(others)
  if each(true, false) {
    return planner_for(timetable_of(trips), [("launch", leaves_late(1, minutes(600)))])
  }

  trips[1] = bus("launch", [("Pier", at(22, 0)), ("Skerry", at(32, 25)), ("Holm", at(32, 50))])
  trips[1].calls[1].arrives = at(22, 25)
  planner_for(timetable_of(trips))
}

fn to_holm(planner: Planner) -> List<Text> {
  connections(planner, leaving("Pier", "Holm", at(20, 38)))
}

const last_ferry: List<Text> = ["Pier by 20:40 for 21:00 +2 last at risk"]

test "a boat that lies over on the way is only a fallback as far as that call" {
  planner = with_launch_held()
  expect offers(planner, leaving("Pier", "Holm", at(20, 38))) == ["20:40 ferry 22:00"]
  expect to_holm(planner) == last_ferry
  expect connections(planner, leaving("Pier", "Skerry", at(20, 38)))
    == ["Pier by 20:40 for 21:00 +2 or 22:00 launch 22:25"]
}

test "it doesn't hide a later boat on its route that's under way as the night ends" {
  cargo = bus("cargo", [("Pier", at(27, 30)), ("Skerry", at(32, 30)), ("Holm", at(33, 0))])
  expect to_holm(with_launch_held([cargo])) == ["Pier by 20:40 for 21:00 +2 or 27:30 cargo 33:00"]
}

test "a fallback may get off where its trip lies over, and go on by another" {
  barge = bus("barge", [("Skerry", at(23, 0)), ("Holm", at(34, 0))])
  expect to_holm(with_launch_held([barge]))
    == ["Pier by 20:40 for 21:00 +2 or 22:00 launch barge 34:00"]
}

test "a boat lies over if it's in by the night's end, and its cutoff is after that" {
  var boat = launch()
  cutoff = each(0, 5)
  boat.calls[1].cutoff = minutes(cutoff)
  boat.calls[1].fixed_cutoff = each(false, true)
  trips: List<Trip> = [evening_ferry(), boat]

  var planner =
    planner_for(timetable_of(trips), [("launch", leaves_late(1, minutes(335 + cutoff)))])
  expect to_holm(planner) == ["Pier by 20:40 for 21:00 +2 or 22:00 launch 28:{25 + cutoff}"]

  planner = planner_for(timetable_of(trips), [("launch", leaves_late(1, minutes(336 + cutoff)))])
  expect to_holm(planner) == last_ferry

  at_sea = arrives_late(1, minutes(336))

  planner = planner_for(timetable_of(trips), [("launch", at_sea)])
  expect to_holm(planner) == ["Pier by 20:40 for 21:00 +2 or 22:00 launch 28:26"]

  just_in = arrives_late(1, minutes(335))

  planner = planner_for(timetable_of(trips), [
    ("launch", just_in),
    ("launch", leaves_late(1, minutes(600))),
  ])
  expect to_holm(planner) == last_ferry
}

test "a boat lies over even at a call that's skipped or closed to boarding" {
  var boat = launch()
  boat.calls[1].no_boarding = each(false, true)
  change = each(Change.skip_call(1), Change.restore_call(1))
  planner = planner_for(timetable_of([evening_ferry(), boat]), [
    ("launch", leaves_late(1, minutes(600))),
    ("launch", change),
  ])
  expect to_holm(planner) == last_ferry
}

test "a boat that lies over the next night is no fallback either" {
  var slow = bus("slow", [("Pier", at(22, 0)), ("Skerry", at(55, 0)), ("Holm", at(56, 0))])
  slow.calls[1].arrives = at(46, 0)
  expect to_holm(planner_for(timetable_of([evening_ferry(), slow]))) == last_ferry
}

test "a boat that's no longer held is a fallback again" {
  planner = planner_for(timetable_of([evening_ferry(), launch()]), [
    ("launch", leaves_late(1, minutes(600))),
    ("launch", leaves_late(1, 0)),
  ])
  expect to_holm(planner) == ["Pier by 20:40 for 21:00 +2 or 22:00 launch 22:50"]
}

test "arriving by a time, the wait for the first ride starts when its boarding closes" {
  query = Query { ..leaving("Pier", "Holm", at(19, 50)), arrive_by: at(33, 0) }
  news: List<(Str, Change)> = [("launch", :cancel), ("ferry", leaves_late(0, minutes(600)))]
  fixed = planner_for(timetable_of([evening_ferry(), launch()]), news)
  expect offers(fixed, query) == ["20:40 ferry 32:00"]
  expect connections(fixed, query) == ["Pier by 20:40 for 31:00 +50 last overnight"]

  moving = planner_for(timetable_of([evening_ferry(is_fixed: false), launch()]), news)
  expect offers(moving, query) == ["30:40 ferry 32:00"]
  expect connections(moving, query) == ["Pier by 30:40 for 31:00 +650 last"]
}

test "a ride that stays aboard while its trip lies over is offered, and is overnight" {
  planner = with_launch_held()
  var query = leaving("Pier", "Holm", at(21, 30))
  if each(false, true) { query.arrive_by = at(33, 0) }
  expect offers(planner, query) == ["22:00 launch 32:50"]
  expect connections(planner, query) == ["Pier by 22:00 for 22:00 +30 last overnight"]
  expect connections(planner, Query { ..query, to: "Skerry" })
    == ["Pier by 22:00 for 22:00 +30 last"]
}

test "it isn't overnight for someone who boards in the morning, where the trip lay over" {
  expect connections(with_launch_held(), leaving("Skerry", "Holm", at(32, 0)))
    == ["Skerry by 32:25 for 32:25 +25 last"]
}

test "someone who's already aboard has no connection for that ride" {
  planner = with_launch_held()
  query = aboard("launch", 1, "Holm", at(22, 10))
  expect offers(planner, query) == ["22:10 launch 32:50"] and connections(planner, query) == []
}

test "in a tie, lying over is a night on the way, even on the first ride" {
  // The barge is at risk and the launch isn't, but a night on the way counts for more.
  barge = bus("barge", [("Pier", at(21, 35)), ("Holm", at(32, 50))])
  query = leaving("Pier", "Holm", at(21, 30))
  expect offers(with_launch_held([barge]), query) == ["21:35 barge 32:50"]

  // The launch has a fallback and the morning boat has none.
  morning = bus("morning", [("Pier", at(32, 0)), ("Holm", at(32, 50))])
  cargo = bus("cargo", [("Pier", at(23, 0)), ("Holm", at(34, 0))])
  expect offers(with_launch_held([morning, cargo]), query) == ["32:00 morning 32:50"]
}

test "a wait for the morning's ferry is marked" {
  expect connections(Planner.new(evening()), leaving("Pier", "Holm", at(24, 11)))
    == ["Pier by 30:50 for 31:00 +399 last overnight"]
}

test "a night that ends on the walk to the pier isn't marked" {
  (walk, expected) =
    each((5, "Pier by 9:00 for 9:00 +300 last overnight"), (6, "Pier by 9:00 for 9:00 +299 last"))
  islands = Planner.new(Timetable {
    stops: ["Town", "Harbor", "Pier", "Holm"],
    trips: [
      bus("bus", [("Town", at(3, 30)), ("Harbor", at(3, 55))]),
      bus("boat", [("Pier", at(9, 0)), ("Holm", at(10, 0))]),
    ],
    walks: [WalkingLink { from: "Harbor", to: "Pier", seconds: minutes(walk) }],
    night_ends: [at(4, 0), at(28, 0)],
  })

  expect connections(islands, leaving("Town", "Holm", at(3, 0)))[1] == expected
}

test "planning tonight for tomorrow's deadline isn't a wait overnight" {
  expect connections(Planner.new(evening()), arriving("Pier", "Holm", at(33, 0)))
    == ["Pier by 30:50 for 31:00 +1130 last"]
}
