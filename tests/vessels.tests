// Follows one boat through an evening, by what a traveler is offered.

import ferry { Aboard, Change, Delay, Journey, Planner, Problem, Query, Timetable, Update }
import ./support/islands { at, bus, minutes, one_boat }

const on_time: List<Text> = ["B 20:10-21:00", "C 21:15-22:05", "D 22:30-23:20"]
const held_up: List<Text> = ["B 20:40-21:30", "C 21:40-22:30", "D 22:40-23:30"]

fn clock(time: Int) -> Text { "{time / 3600}:{(time / 60 % 60).zero_pad(2)}" }

// Each piece of news is newer than the one before it.
fn after(news: [(Str, Change)], timetable: Timetable = one_boat()) -> Planner {
  var updates = List<Update>()
  for issued, (trip, change) in news { updates.push(Update { trip, issued, change }) }
  delivered(updates, timetable)
}

// Tries the trips listed both ways, and the updates delivered in every order.
fn delivered(take updates: List<Update>, take timetable: Timetable = one_boat()) -> Planner {
  if each(false, true) { timetable.trips.reverse() }

  var planner = Planner.new(timetable)
  while not updates.is_empty() { planner.apply(updates.remove(each(0..updates.size))) }
  planner
}

fn journeys(planner: Planner, from: Str, to: Str, leave_after: Int) -> List<Journey> {
  planner.plan(Query { from: :stop(from), to, leave_after })
}

// Returns each direct ride that's offered, to someone who misses one after another.
fn sailings(planner: Planner, from: Str, to: Str) -> List<Text> {
  var found = List<Text>(), time = 0
  while journeys(planner, from, to, time).first() is some(journey) {
    [leg] = journey.itinerary.legs else break
    ride = leg.ride else panic("there are no walks")
    found.push("{ride.trip} {clock(leg.leaves)}-{clock(leg.arrives)}")
    time = journey.itinerary.leaves + 1
  }

  found
}

// Returns those of B, C and D that can be ridden from end to end.
fn later_trips(planner: Planner) -> List<Text> {
  both_ways = sailings(planner, "Main", "Holm") + sailings(planner, "Holm", "Main")
  both_ways.filter(line => not line.starts_with("A")).sorted()
}

fn leaves_late(call: Int, count: Int) -> Change {
  :leaves_late(Delay { call, seconds: minutes(count) })
}

fn arrives_late(call: Int, count: Int) -> Change {
  :arrives_late(Delay { call, seconds: minutes(count) })
}

fn aboard(trip: Str, next_call: Int, to: Str, now: Int) -> Query {
  Query { from: :aboard(Aboard { trip, next_call }), to, leave_after: now }
}

test "with no news, the boat works each of its trips" { expect later_trips(after([])) == on_time }

test "a boat that never goes out doesn't come back, whatever the news of its return" {
  planner = match each(0..3) {
    0 => after([("A", :cancel)])
    1 => after([("A", :cancel), ("B", :reinstate)])
    else => after([("A", :cancel), ("B", leaves_late(0, 5))])
  }

  expect later_trips(planner) == on_time[1..]
  expect sailings(planner, "Holm", "Main") == ["D 22:30-23:20"]
  expect sailings(planner, "Skerry", "Main") == ["D 23:00-23:20"]
  expect planner.plan(aboard("B", 1, "Main", at(20, 30))) fails Problem { kind: :trip_canceled, .. }
}

test "reinstating the trip out brings back its return" {
  planner = after([("A", :cancel), ("A", :reinstate)])
  expect sailings(planner, "Main", "Holm")[0] == "A 19:00-19:50"
  expect later_trips(planner) == on_time
}

test "a boat that stays on the island is no fallback for the trip that took it there" {
  usual = journeys(after([]), "Main", "Holm", at(18, 0))[0].connections[0]
  expect usual.fallback is some(way) and way.legs[0].ride?.trip == "C"

  planner = after([("B", :cancel)])
  expect later_trips(planner) == on_time[2..]
  expect sailings(planner, "Main", "Holm") == ["A 19:00-19:50"]

  connection = journeys(planner, "Main", "Holm", at(18, 0))[0].connections[0]
  expect connection.spare_minutes == 55 and connection.is_last_tonight
}

test "a boat that turns back early joins its return on the way" {
  planner = after([("A", :skip_call(2))])
  expect later_trips(planner) == on_time[1..]
  expect sailings(planner, "Holm", "Skerry") == ["D 22:30-23:00"]
  expect sailings(planner, "Skerry", "Main")[0] == "B 20:40-21:00"
}

test "a trip that skips every call after the joining one leaves the boat where it was" {
  expect later_trips(after([("B", :skip_call(1)), ("B", :skip_call(2))])) == on_time[2..]

  // The boat stays at Skerry, and doesn't go back to Holm, though B hasn't skipped that.
  planner = after([("A", :skip_call(2)), ("B", :skip_call(1)), ("B", :skip_call(2))])
  expect later_trips(planner) == on_time[2..]
  expect sailings(planner, "Skerry", "Holm") == ["C 21:35-22:05"]
}

test "a trip that calls twice where the boat is can be boarded at both" {
  var timetable = one_boat()
  timetable.trips[1].calls = bus("B", [
    ("Holm", at(20, 10)),
    ("Skerry", at(20, 20)),
    ("Town", at(20, 30)),
    ("Skerry", at(20, 40)),
    ("Main", at(21, 0)),
  ]).calls

  planner = after([("A", :skip_call(2))], timetable)
  expect sailings(planner, "Skerry", "Town") == ["B 20:20-20:30"]
  expect sailings(planner, "Skerry", "Main").has("B 20:40-21:00")
}

test "a late boat holds up its later trips, until their slack absorbs the wait" {
  planner = after([("A", leaves_late(0, 40))])
  expect later_trips(planner) == held_up

  [journey] = journeys(planner, "Holm", "Town", at(22, 0)) else panic("one journey is offered")
  expect journey.itinerary.legs.filter_map(leg => leg.ride?.trip) == ["D", "bus"]
  expect journey.connections.map(connection => connection.spare_minutes) == [35, 0]
  expect journey.connections[1].is_last_tonight and journey.connections[1].is_at_risk

  expect journeys(after([("A", leaves_late(0, 41))]), "Holm", "Town", at(22, 0)).is_empty()
  expect later_trips(after([("A", leaves_late(0, 10))])) == on_time
}

test "a wait goes when the news improves" {
  expect later_trips(after([("A", leaves_late(0, 40)), ("A", arrives_late(2, 0))])) == on_time
}

test "a trip's own news beats a wait, if it's at least as new" {
  out = Update { trip: "A", issued: 1, change: leaves_late(0, 40) }
  back = Update {
    trip: "B",
    issued: each(1, 2),
    change: each(leaves_late(0, 10), arrives_late(0, 10)),
  }

  expect later_trips(delivered([out, back])) == ["B 20:20-21:10", "C 21:20-22:10", "D 22:30-23:20"]
}

test "a wait beats older news, and newer news that agrees with it" {
  expect later_trips(after([("B", leaves_late(0, 10)), ("A", leaves_late(0, 40))])) == held_up
  expect later_trips(after([("A", leaves_late(0, 40)), ("B", arrives_late(2, 30))])) == held_up
}

test "a wait passes on how new it is" {
  expect later_trips(after([("C", leaves_late(0, 0)), ("A", leaves_late(0, 40))])) == held_up
}

test "a trip that doesn't wait doesn't make its own old delay any newer" {
  planner = after([("B", leaves_late(0, 30)), ("C", leaves_late(0, 0)), ("A", leaves_late(0, 40))])
  expect later_trips(planner) == [held_up[0], on_time[1], on_time[2]]
}

test "a trip's own news stands where it's later than a wait, however old it is" {
  planner = after([("B", leaves_late(1, 45)), ("A", leaves_late(0, 20))])
  expect later_trips(planner) == ["B 20:20-21:45", "C 21:55-22:45", "D 22:55-23:45"]
  expect sailings(planner, "Holm", "Skerry")[0] == "B 20:20-20:50"
  expect sailings(planner, "Skerry", "Main")[0] == "B 21:25-21:45"
}

test "a boat that turns back early is waited for where it joins" {
  planner = after([("A", :skip_call(2)), ("A", leaves_late(0, 80))])
  expect sailings(planner, "Skerry", "Main")[0] == "B 20:50-21:10"
  expect later_trips(planner) == ["C 21:20-22:10", "D 22:30-23:20"]
}

test "a wait passes over the trips that the boat doesn't work" {
  expect later_trips(after([("A", leaves_late(0, 160)), ("B", :cancel)])) == ["D 22:40-23:30"]
}

test "a layover absorbs a wait" {
  var timetable = one_boat()
  timetable.trips[1].calls[1].arrives = at(20, 20)
  planner = after([("A", leaves_late(0, 40))], timetable)
  expect later_trips(planner) == ["B 20:40-21:20", "C 21:30-22:20", "D 22:30-23:20"]
}

test "news of an early arrival needn't have a trip leave before a boat that's on time is ready" {
  expect later_trips(after([("B", arrives_late(2, -14))]))[0] == "B 20:00-20:46"
}

test "going on by the boat's next trip is a transfer, which an overdue boat isn't known to hold" {
  planner = after([])
  for (now, onward) in [(at(19, 20), "B"), (at(20, 0), "D")] {
    [journey] = planner.plan(aboard("A", 2, "Main", now + minutes(30))) else panic("one is offered")
    expect journey.itinerary.legs[1].ride?.trip == onward and journey.itinerary.transfers == 1
  }
}

test "a relief waits for nothing, and works the later trips" {
  news = each(Change.cancel, Change.skip_call(2), leaves_late(0, 40))
  expect later_trips(after([("A", news), ("B", :relieve)])) == on_time
}

test "the later trips follow the old boat if the relief goes nowhere" {
  expect later_trips(after([("B", :cancel), ("B", :relieve)])) == on_time[2..]
  expect later_trips(after([("A", :cancel), ("B", :relieve), ("B", :cancel)])) == on_time[1..]

  // A leaves the old boat at Skerry, where C picks it up.
  planner =
    after([("A", :skip_call(2)), ("B", :relieve), ("B", :skip_call(1)), ("B", :skip_call(2))])
  expect later_trips(planner) == on_time[2..]
  expect sailings(planner, "Skerry", "Holm") == ["C 21:35-22:05"]
}

test "a relief undoes no delay or skip" {
  expect later_trips(after([("B", leaves_late(0, 30)), ("B", :relieve)])) == held_up
  expect later_trips(after([("B", :skip_call(0)), ("B", :relieve)])) == on_time[1..]
}

test "a relief is withdrawn by news that's at least as new" {
  late = Update { trip: "A", issued: 1, change: leaves_late(0, 40) }
  issued = each(2, Int.min_value())
  relief = Update { trip: "B", issued, change: :relieve }
  withdrawal = Update { trip: "B", issued: issued + each(0, 1), change: :withdraw_relief }
  expect later_trips(delivered([late, relief])) == on_time
  expect later_trips(delivered([late, relief, withdrawal])) == held_up
}

test "an older withdrawal doesn't undo a relief" {
  expect later_trips(after([("A", :cancel), ("B", :withdraw_relief), ("B", :relieve)])) == on_time
}

test "a relief and its withdrawal are accepted for any known trip" {
  var planner = Planner.new(one_boat())
  change = each(Change.relieve, Change.withdraw_relief)
  planner.apply(Update { trip: each("A", "D", "bus"), issued: 1, change })
  expect later_trips(planner) == on_time
  expect sailings(planner, "Main", "Town") == ["bus 23:30-23:55"]
  expect planner.apply(Update { trip: "ark", issued: 1, change }) fails Problem {
    kind: :unknown_trip,
    ..,
  }
}

test "once a relief is withdrawn, reporting the old boat's delay again brings back the wait" {
  late = leaves_late(0, 40)
  var planner =
    after([("A", late), ("B", :relieve), ("C", leaves_late(0, 0)), ("B", :withdraw_relief)])
  expect later_trips(planner) == [held_up[0], on_time[1], on_time[2]]

  planner.apply(Update { trip: "A", issued: 4, change: late })
  expect later_trips(planner) == held_up
}

test "reporting a departure again with an arrival keeps it where it was" {
  held = Update { trip: "B", issued: 1, change: leaves_late(0, 30) }
  arrival = Update { trip: "B", issued: 2, change: arrives_late(0, 0) }
  expect later_trips(delivered([held, arrival])) == on_time
  expect later_trips(delivered([held, arrival, Update { ..held, issued: 2 }])) == held_up
}
