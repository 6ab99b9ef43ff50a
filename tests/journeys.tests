// Which journeys are offered to someone who leaves a stop after a time.

import ferry { Planner, Timetable, WalkingLink }
import ./support/islands { at, bus, evening, minutes, with_trips }
import ./support/news { leaves_late, news_of }
import ./support/outlines { offers }
import ./support/queries { leaving }

test "an earlier arrival is weighed against fewer transfers" {
  expect offers(Planner.new(evening()), leaving("Kirkton", "Holm", at(20, 0)))
    == ["20:20 bus2 walk slow 22:40", "20:00 bus1 walk fast hop 21:45"]
}

test "the walk and the cutoff count to the second" {
  var islands = Planner.new(evening())
  query = leaving("Kirkton", "Skerry", at(20, 0))
  islands.apply(news_of("bus1", leaves_late(0, minutes(5))))
  expect offers(islands, query) == ["20:05 bus1 walk fast 21:10"]

  islands.apply(news_of("bus1", leaves_late(0, minutes(5) + 1)))
  expect offers(islands, query) == ["20:05 bus1 walk slow 22:00"]
}

test "a journey carries on past midnight" {
  expect offers(Planner.new(evening()), leaving("Kirkton", "Lighthouse", at(23, 0)))
    == ["23:20 bus3 walk last owl 25:50"]
}

test "a delayed bus is overtaken by the one behind it" {
  var islands = Planner.new(evening())
  islands.apply(news_of("bus1", leaves_late(1, minutes(40))))
  expect offers(islands, leaving("Kirkton", "Harbor", at(20, 0))) == ["20:20 bus2 20:50"]
  expect offers(islands, leaving("Kirkton", "Mill", at(20, 0))) == ["20:00 bus1 20:15"]
}

test "a late ferry can be caught by someone who would have missed it" {
  var islands = Planner.new(evening())
  islands.apply(news_of("fast", leaves_late(0, minutes(20))))
  expect offers(islands, leaving("Pier", "Skerry", at(21, 0))) == ["21:00 fast 21:30"]
}

test "a canceled trip or a skipped pier isn't offered, but a ferry can be ridden past it" {
  var islands = Planner.new(evening())
  islands.apply(news_of("fast", :cancel))
  islands.apply(news_of("slow", :skip_call(1)))
  expect offers(islands, leaving("Pier", "Skerry", at(20, 0))).is_empty()
  expect offers(islands, leaving("Pier", "Holm", at(20, 0))) == ["21:10 slow 22:40"]
}

test "of a walk and a direct bus, only the one that arrives first is offered" {
  islands = Planner.new(with_trips([bus("shuttle", [("Harbor", at(9, 0)), ("Pier", at(9, 2))])]))
  expect offers(islands, leaving("Harbor", "Pier", at(8, 59))) == ["9:00 shuttle 9:02"]
  expect offers(islands, leaving("Harbor", "Pier", at(8, 50))) == ["8:50 walk 8:55"]
}

test "walking links are joined up, and the walk is timed to end as boarding closes" {
  var schedule = evening()
  schedule.walks.push(WalkingLink { from: "Mill", to: "Harbor", seconds: minutes(20) })
  islands = Planner.new(schedule)
  expect offers(islands, leaving("Mill", "Skerry", at(19, 0))) == ["20:15 walk walk fast 21:10"]
  expect offers(islands, leaving("Harbor", "Mill", at(19, 0))).is_empty()
}

test "someone who's already there has a journey with no legs" {
  expect offers(Planner.new(evening()), leaving("Mill", "Mill", at(9, 0))) == ["9:00 9:00"]
}

test "there's no limit on the number of transfers" {
  stops = List.filled_by(101, n => "s{n}")
  trips = List.filled_by(100, n => bus("b{n}", [(stops[n], n), (stops[n + 1], n + 1)]))
  islands = Planner.new(Timetable { stops, trips, night_ends: [at(4, 0)] })
  expect islands.plan(leaving("s0", "s100", 0)).map(journey => journey.itinerary.transfers) == [99]
}
