// Follows one boat through an evening, by what a traveler is offered.

import ferry { Change, Planner, Problem, Update }
import ./support/islands { at, bus, ferry_to_voe, minutes, one_boat }
import ./support/news { arrives_late, delivered, leaves_late, news_of, planner_for }
import ./support/outlines { clock, connections, offers }
import ./support/queries { aboard, leaving }

const on_time: List<Text> = ["B 20:10-21:00", "C 21:15-22:05", "D 22:30-23:20"]
const held_up: List<Text> = ["B 20:40-21:30", "C 21:40-22:30", "D 22:40-23:30"]

// Returns each direct ride that's offered, to someone who misses one after another.
fn sailings(planner: Planner, from: Str, to: Str) -> List<Text> {
  var found = List<Text>(), time = 0
  while planner.plan(leaving(from, to, time)).first() is some(journey) {
    [leg] = journey.itinerary.legs else break
    ride = leg.ride else panic("there are no walks")
    found.push("{ride.trip} {clock(leg.leaves)}-{clock(leg.arrives)}")
    time = journey.itinerary.leaves + 1
  }

  found
}

// Returns those of B, C and D that can be ridden from end to end.
fn later_trips(planner: Planner) -> List<Text> {
  both_ways = sailings(planner, "Main", "Holm") + sailings(planner, "Holm", "Main")
  both_ways.filter(line => not line.starts_with("A")).sorted()
}

test "with no news, the boat works each of its trips" {
  expect later_trips(planner_for(one_boat())) == on_time
}

test "a boat that never goes out doesn't come back, whatever the news of its return" {
  planner = match each(0..3) {
    0 => planner_for(one_boat(), [("A", :cancel)])
    1 => planner_for(one_boat(), [("A", :cancel), ("B", :reinstate)])
    else => planner_for(one_boat(), [("A", :cancel), ("B", leaves_late(0, minutes(5)))])
  }

  expect later_trips(planner) == on_time[1..]
  expect sailings(planner, "Holm", "Main") == ["D 22:30-23:20"]
  expect sailings(planner, "Skerry", "Main") == ["D 23:00-23:20"]
  expect planner.plan(aboard("B", 1, "Main", at(20, 30))) fails Problem { kind: :trip_canceled, .. }
}

test "reinstating the trip out brings back its return" {
  planner = planner_for(one_boat(), [("A", :cancel), ("A", :reinstate)])
  expect sailings(planner, "Main", "Holm")[0] == "A 19:00-19:50"
  expect later_trips(planner) == on_time
}

test "a boat that stays on the island is no fallback for the trip that took it there" {
  usual = planner_for(one_boat()).plan(leaving("Main", "Holm", at(18, 0)))[0].connections[0]
  expect usual.fallback is some(way) and way.legs[0].ride?.trip == "C"

  planner = planner_for(one_boat(), [("B", :cancel)])
  expect later_trips(planner) == on_time[2..]
  expect sailings(planner, "Main", "Holm") == ["A 19:00-19:50"]

  connection = planner.plan(leaving("Main", "Holm", at(18, 0)))[0].connections[0]
  expect connection.spare_minutes == 55 and connection.is_last_tonight
}

test "a boat that turns back early joins its return on the way" {
  planner = planner_for(one_boat(), [("A", :skip_call(2))])
  expect later_trips(planner) == on_time[1..]
  expect sailings(planner, "Holm", "Skerry") == ["D 22:30-23:00"]
  expect sailings(planner, "Skerry", "Main")[0] == "B 20:40-21:00"
}

test "a trip that skips every call after the joining one leaves the boat where it was" {
  var planner = planner_for(one_boat(), [("B", :skip_call(1)), ("B", :skip_call(2))])
  expect later_trips(planner) == on_time[2..]

  // The boat stays at Skerry, and doesn't go back to Holm, though B hasn't skipped that.
  planner =
    planner_for(one_boat(), [("A", :skip_call(2)), ("B", :skip_call(1)), ("B", :skip_call(2))])
  expect later_trips(planner) == on_time[2..]
  expect sailings(planner, "Skerry", "Holm") == ["C 21:35-22:05"]
}

test "a trip that calls twice where the boat is can be boarded at both" {
  var timetable = one_boat()
  timetable.trips[1].calls = bus("B", [
    ("Holm", at(20, 10)),
    ("Skerry", at(20, 20)),
    ("Town", at(20, 30)),
    ("Skerry", at(20, 40)),
    ("Main", at(21, 0)),
  ]).calls

  planner = planner_for(timetable, [("A", :skip_call(2))])
  expect sailings(planner, "Skerry", "Town") == ["B 20:20-20:30"]
  expect sailings(planner, "Skerry", "Main").has("B 20:40-21:00")
}

test "a late boat holds up its later trips, until their slack absorbs the wait" {
  var planner = planner_for(one_boat(), [("A", leaves_late(0, minutes(40)))])
  expect later_trips(planner) == held_up

  [journey] = planner.plan(leaving("Holm", "Town", at(22, 0))) else panic("one journey is offered")
  expect journey.itinerary.legs.filter_map(leg => leg.ride?.trip) == ["D", "bus"]
  expect journey.connections.map(connection => connection.spare_minutes) == [35, 0]
  expect journey.connections[1].is_last_tonight and journey.connections[1].is_at_risk

  planner = planner_for(one_boat(), [("A", leaves_late(0, minutes(41)))])
  expect planner.plan(leaving("Holm", "Town", at(22, 0))).is_empty()
  expect later_trips(planner_for(one_boat(), [("A", leaves_late(0, minutes(10)))])) == on_time
}

test "a wait goes when the news improves" {
  planner = planner_for(one_boat(), [("A", leaves_late(0, minutes(40))), ("A", arrives_late(2, 0))])
  expect later_trips(planner) == on_time
}

test "a trip's own news beats a wait, if it's at least as new" {
  out = Update { trip: "A", issued: 1, change: leaves_late(0, minutes(40)) }
  back = Update {
    trip: "B",
    issued: each(1, 2),
    change: each(leaves_late(0, minutes(10)), arrives_late(0, minutes(10))),
  }

  expect later_trips(delivered(one_boat(), [out, back]))
    == ["B 20:20-21:10", "C 21:20-22:10", "D 22:30-23:20"]
}

test "a wait beats older news, and newer news that agrees with it" {
  var planner = planner_for(one_boat(), [
    ("B", leaves_late(0, minutes(10))),
    ("A", leaves_late(0, minutes(40))),
  ])
  expect later_trips(planner) == held_up

  planner = planner_for(one_boat(), [
    ("A", leaves_late(0, minutes(40))),
    ("B", arrives_late(2, minutes(30))),
  ])
  expect later_trips(planner) == held_up
}

test "a wait passes on how new it is" {
  planner = planner_for(one_boat(), [("C", leaves_late(0, 0)), ("A", leaves_late(0, minutes(40)))])
  expect later_trips(planner) == held_up
}

test "a trip that doesn't wait doesn't make its own old delay any newer" {
  planner = planner_for(one_boat(), [
    ("B", leaves_late(0, minutes(30))),
    ("C", leaves_late(0, 0)),
    ("A", leaves_late(0, minutes(40))),
  ])
  expect later_trips(planner) == [held_up[0], on_time[1], on_time[2]]
}

test "a trip's own news stands where it's later than a wait, however old it is" {
  planner = planner_for(one_boat(), [
    ("B", leaves_late(1, minutes(45))),
    ("A", leaves_late(0, minutes(20))),
  ])
  expect later_trips(planner) == ["B 20:20-21:45", "C 21:55-22:45", "D 22:55-23:45"]
  expect sailings(planner, "Holm", "Skerry")[0] == "B 20:20-20:50"
  expect sailings(planner, "Skerry", "Main")[0] == "B 21:25-21:45"
}

test "a boat that turns back early is waited for where it joins" {
  planner = planner_for(one_boat(), [("A", :skip_call(2)), ("A", leaves_late(0, minutes(80)))])
  expect sailings(planner, "Skerry", "Main")[0] == "B 20:50-21:10"
  expect later_trips(planner) == ["C 21:20-22:10", "D 22:30-23:20"]
}

test "a wait passes over the trips that the boat doesn't work" {
  planner = planner_for(one_boat(), [("A", leaves_late(0, minutes(160))), ("B", :cancel)])
  expect later_trips(planner) == ["D 22:40-23:30"]
}

test "a layover absorbs a wait" {
  var timetable = one_boat()
  timetable.trips[1].calls[1].arrives = at(20, 20)
  planner = planner_for(timetable, [("A", leaves_late(0, minutes(40)))])
  expect later_trips(planner) == ["B 20:40-21:20", "C 21:30-22:20", "D 22:30-23:20"]
}

test "news of an early arrival needn't have a trip leave before a boat that's on time is ready" {
  planner = planner_for(one_boat(), [("B", arrives_late(2, minutes(-14)))])
  expect later_trips(planner)[0] == "B 20:00-20:46"
}

test "going on by the boat's next trip is a transfer, which an overdue boat isn't known to hold" {
  planner = planner_for(one_boat())
  for (now, onward) in [(at(19, 20), "B"), (at(20, 0), "D")] {
    [journey] = planner.plan(aboard("A", 2, "Main", now + minutes(30))) else panic("one is offered")
    expect journey.itinerary.legs[1].ride?.trip == onward and journey.itinerary.transfers == 1
  }
}

test "a relief waits for nothing, and works the later trips" {
  news = each(Change.cancel, Change.skip_call(2), leaves_late(0, minutes(40)))
  expect later_trips(planner_for(one_boat(), [("A", news), ("B", :relieve)])) == on_time
}

test "the later trips follow the old boat if the relief goes nowhere" {
  expect later_trips(planner_for(one_boat(), [("B", :cancel), ("B", :relieve)])) == on_time[2..]

  var planner = planner_for(one_boat(), [("A", :cancel), ("B", :relieve), ("B", :cancel)])
  expect later_trips(planner) == on_time[1..]

  // A leaves the old boat at Skerry, where C picks it up.
  planner = planner_for(one_boat(), [
    ("A", :skip_call(2)),
    ("B", :relieve),
    ("B", :skip_call(1)),
    ("B", :skip_call(2)),
  ])
  expect later_trips(planner) == on_time[2..]
  expect sailings(planner, "Skerry", "Holm") == ["C 21:35-22:05"]
}

test "a relief undoes no delay or skip" {
  var planner = planner_for(one_boat(), [("B", leaves_late(0, minutes(30))), ("B", :relieve)])
  expect later_trips(planner) == held_up

  planner = planner_for(one_boat(), [("B", :skip_call(0)), ("B", :relieve)])
  expect later_trips(planner) == on_time[1..]
}

test "a relief is withdrawn by news that's at least as new" {
  late = news_of("A", leaves_late(0, minutes(40)))
  issued = each(2, Int.min_value())
  relief = Update { trip: "B", issued, change: :relieve }
  withdrawal = Update { trip: "B", issued: issued + each(0, 1), change: :withdraw_relief }
  expect later_trips(delivered(one_boat(), [late, relief])) == on_time
  expect later_trips(delivered(one_boat(), [late, relief, withdrawal])) == held_up
}

test "an older withdrawal doesn't undo a relief" {
  planner = planner_for(one_boat(), [("A", :cancel), ("B", :withdraw_relief), ("B", :relieve)])
  expect later_trips(planner) == on_time
}

test "a relief and its withdrawal are accepted for any known trip" {
  var planner = Planner.new(one_boat())
  change = each(Change.relieve, Change.withdraw_relief)
  planner.apply(news_of(each("A", "D", "bus"), change))
  expect later_trips(planner) == on_time
  expect sailings(planner, "Main", "Town") == ["bus 23:30-23:55"]
  expect planner.apply(news_of("ark", change)) fails Problem { kind: :unknown_trip, .. }
}

test "once a relief is withdrawn, reporting the old boat's delay again brings back the wait" {
  late = leaves_late(0, minutes(40))
  var planner = planner_for(one_boat(), [
    ("A", late),
    ("B", :relieve),
    ("C", leaves_late(0, 0)),
    ("B", :withdraw_relief),
  ])
  expect later_trips(planner) == [held_up[0], on_time[1], on_time[2]]

  planner.apply(Update { trip: "A", issued: 4, change: late })
  expect later_trips(planner) == held_up
}

test "reporting a departure again with an arrival keeps it where it was" {
  held = Update { trip: "B", issued: 1, change: leaves_late(0, minutes(30)) }
  arrival = Update { trip: "B", issued: 2, change: arrives_late(0, 0) }
  expect later_trips(delivered(one_boat(), [held, arrival])) == on_time
  expect later_trips(delivered(one_boat(), [held, arrival, Update { ..held, issued: 2 }]))
    == held_up
}

test "staying on for the boat's next trip is a change, and its cutoff applies" {
  var islands = Planner.new(ferry_to_voe())
  query = aboard("ferry", 1, "Voe", at(21, 30))
  islands.apply(news_of("ferry", leaves_late(0, minutes(10))))
  expect offers(islands, query) == ["21:30 ferry onward 23:00"]
  expect islands.plan(query)[0].itinerary.transfers == 1
  expect connections(islands, query) == ["Holm by 22:10 for 22:30 +0 last at risk"]

  islands.apply(news_of("ferry", leaves_late(0, minutes(11))))
  expect offers(islands, query).is_empty()
}
