// Follows one boat through an evening, by what a traveler is offered.

import ferry { Aboard, Change, Delay, Journey, Planner, Problem, Query, Timetable, Update }
import ../core/islands { at, bus, minutes, one_boat }

const on_time: List<Text> = ["B 20:10-21:00", "C 21:15-22:05", "D 22:30-23:20"]

fn clock(time: Int) -> Text { "{time / 3600}:{(time / 60 % 60).zero_pad(2)}" }

// Each piece of news is newer than the one before it.
fn after(news: [(Str, Change)], timetable: Timetable = one_boat()) -> Planner {
  var updates = List<Update>()
  for issued, (trip, change) in news { updates.push(Update { trip, issued, change }) }
  delivered(updates, timetable)
}

// Tries the trips listed both ways, and the updates delivered in every order.
fn delivered(take updates: List<Update>, take timetable: Timetable = one_boat()) -> Planner {
  if each(false, true) { timetable.trips.reverse() }

  var planner = Planner.new(timetable)
  while not updates.is_empty() { planner.apply(updates.remove(each(0..updates.size))) }
  planner
}

fn journeys(planner: Planner, from: Str, to: Str, leave_after: Int) -> List<Journey> {
  planner.plan(Query { from: :stop(from), to, leave_after })
}

// Returns each direct ride that's offered, to someone who misses one after another.
fn sailings(planner: Planner, from: Str, to: Str) -> List<Text> {
  var found = List<Text>(), time = 0
  while journeys(planner, from, to, time).first() is some(journey) {
    [leg] = journey.itinerary.legs else break
    ride = leg.ride else panic("there are no walks")
    found.push("{ride.trip} {clock(leg.leaves)}-{clock(leg.arrives)}")
    time = journey.itinerary.leaves + 1
  }

  found
}

// Returns those of B, C and D that can be ridden from end to end.
fn later_trips(planner: Planner) -> List<Text> {
  both_ways = sailings(planner, "Main", "Holm") + sailings(planner, "Holm", "Main")
  both_ways.filter(line => not line.starts_with("A")).sorted()
}

fn leaves_late(call: Int, count: Int) -> Change {
  :leaves_late(Delay { call, seconds: minutes(count) })
}

fn aboard(trip: Str, next_call: Int, to: Str, now: Int) -> Query {
  Query { from: :aboard(Aboard { trip, next_call }), to, leave_after: now }
}

test "with no news, the boat works each of its trips" { expect later_trips(after([])) == on_time }

test "a boat that never goes out doesn't come back, whatever the news of its return" {
  planner = match each(0..3) {
    0 => after([("A", :cancel)])
    1 => after([("A", :cancel), ("B", :reinstate)])
    else => after([("A", :cancel), ("B", leaves_late(0, 5))])
  }

  expect later_trips(planner) == on_time[1..]
  expect sailings(planner, "Holm", "Main") == ["D 22:30-23:20"]
  expect sailings(planner, "Skerry", "Main") == ["D 23:00-23:20"]
  expect planner.plan(aboard("B", 1, "Main", at(20, 30))) fails Problem { kind: :trip_canceled, .. }
}

test "reinstating the trip out brings back its return" {
  planner = after([("A", :cancel), ("A", :reinstate)])
  expect sailings(planner, "Main", "Holm")[0] == "A 19:00-19:50"
  expect later_trips(planner) == on_time
}

test "a boat that stays on the island is no fallback for the trip that took it there" {
  usual = journeys(after([]), "Main", "Holm", at(18, 0))[0].connections[0]
  expect usual.fallback is some(way) and way.legs[0].ride?.trip == "C"

  planner = after([("B", :cancel)])
  expect later_trips(planner) == on_time[2..]
  expect sailings(planner, "Main", "Holm") == ["A 19:00-19:50"]

  connection = journeys(planner, "Main", "Holm", at(18, 0))[0].connections[0]
  expect connection.spare_minutes == 55 and connection.is_last_tonight
}

test "a boat that turns back early joins its return on the way" {
  planner = after([("A", :skip_call(2))])
  expect later_trips(planner) == on_time[1..]
  expect sailings(planner, "Holm", "Skerry") == ["D 22:30-23:00"]
  expect sailings(planner, "Skerry", "Main")[0] == "B 20:40-21:00"
}

test "a trip that skips every call after the joining one leaves the boat where it was" {
  expect later_trips(after([("B", :skip_call(1)), ("B", :skip_call(2))])) == on_time[2..]

  // The boat stays at Skerry, and doesn't go back to Holm, though B hasn't skipped that.
  planner = after([("A", :skip_call(2)), ("B", :skip_call(1)), ("B", :skip_call(2))])
  expect later_trips(planner) == on_time[2..]
  expect sailings(planner, "Skerry", "Holm") == ["C 21:35-22:05"]
}

test "a trip that calls twice where the boat is can be boarded at both" {
  var timetable = one_boat()
  timetable.trips[1].calls = bus("B", [
    ("Holm", at(20, 10)),
    ("Skerry", at(20, 20)),
    ("Town", at(20, 30)),
    ("Skerry", at(20, 40)),
    ("Main", at(21, 0)),
  ]).calls

  planner = after([("A", :skip_call(2))], timetable)
  expect sailings(planner, "Skerry", "Town") == ["B 20:20-20:30"]
  expect sailings(planner, "Skerry", "Main").has("B 20:40-21:00")
}
