// A connection's spare minutes and fallback, and when it's the last tonight or at risk.

import ferry { Planner, Query, Timetable, WalkingLink }
import ./support/islands { at, bus, evening, minutes }
import ./support/news { leaves_late, news_of }
import ./support/outlines { connections }
import ./support/queries { leaving }

test "each connection has its spare minutes and its fallback" {
  expect connections(Planner.new(evening()), leaving("Kirkton", "Skerry", at(19, 50))) == [
    "Kirkton by 20:00 for 20:00 +10 or 20:20 bus2 walk slow 22:00",
    "Pier by 20:40 for 20:50 +5 or 21:10 slow 22:00",
  ]
}

test "the last ferry is marked, and so is the bus that feeds it, as tomorrow's is no fallback" {
  expect connections(Planner.new(evening()), leaving("Kirkton", "Holm", at(23, 0)))
    == ["Kirkton by 23:20 for 23:20 +20 last", "Pier by 24:10 for 24:20 +15 last"]
}

test "a delay puts the last ferry at risk" {
  var islands = Planner.new(evening())
  query = leaving("Kirkton", "Holm", at(23, 0))
  islands.apply(news_of("bus3", leaves_late(1, minutes(5))))
  expect connections(islands, query)[1] == "Pier by 24:10 for 24:20 +10 last"

  islands.apply(news_of("bus3", leaves_late(1, minutes(5) + 1)))
  expect connections(islands, query)[1] == "Pier by 24:10 for 24:20 +9 last at risk"
  expect connections(islands, Query { ..query, margin_minutes: 9 })[1]
    == "Pier by 24:10 for 24:20 +9 last"
}

test "a sailing after midnight is a fallback, until it's canceled" {
  var islands = Planner.new(evening())
  query = leaving("Pier", "Holm", at(21, 5))
  expect connections(islands, query) == ["Pier by 21:10 for 21:20 +5 or 24:10 last 25:20"]

  islands.apply(news_of("last", :cancel))
  expect connections(islands, query) == ["Pier by 21:10 for 21:20 +5 last at risk"]
}

test "a later ferry is no fallback if it doesn't get the traveler all the way" {
  var islands = Planner.new(evening())
  query = leaving("Pier", "Lighthouse", at(21, 0))
  expect connections(islands, query)
    == ["Pier by 21:10 for 21:20 +10 or 24:10 last owl 25:50", "Holm by 25:30 for 25:30 +170 last"]

  islands.apply(news_of("last", leaves_late(0, minutes(11))))
  expect connections(islands, query)
    == ["Pier by 21:10 for 21:20 +10 last", "Holm by 25:30 for 25:30 +170 last"]
}

test "a last ferry that's delayed past the night's end doesn't gain a fallback" {
  var islands = Planner.new(evening())
  islands.apply(news_of("last", leaves_late(0, minutes(240))))
  expect connections(islands, leaving("Pier", "Holm", at(24, 0)))
    == ["Pier by 28:10 for 28:20 +250 last overnight"]
}

test "a walk is a fallback, unless the ride closes at or after the night's end" {
  var islands = Planner.new(Timetable {
    stops: ["Town", "Kirk"],
    trips: [bus("bus", [("Town", at(3, 50)), ("Kirk", at(4, 10))])],
    walks: [WalkingLink { from: "Town", to: "Kirk", seconds: minutes(60) }],
    night_ends: [at(4, 0), at(28, 0)],
  })

  query = leaving("Town", "Kirk", at(3, 45))
  islands.apply(news_of("bus", leaves_late(0, minutes(9))))
  expect connections(islands, query) == ["Town by 3:59 for 3:59 +14 or 3:59 walk 4:59"]
  expect islands.plan(query)[0].connections[0].fallback?.arrives == at(4, 59) + 1

  islands.apply(news_of("bus", leaves_late(0, minutes(10))))
  expect connections(islands, query) == ["Town by 4:00 for 4:00 +15 last"]
}
