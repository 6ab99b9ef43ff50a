// Which of two rides that arrive together is offered, and which of two journeys that tie.

import ferry { Planner, Query, Trip }
import ./support/islands { at, bus, evening, minutes, sailing, timetable_of, with_trips }
import ./support/news { leaves_late, news_of, planner_for }
import ./support/outlines { connections, offers }
import ./support/queries { aboard, arriving, leaving }

// Both boats reach Holm at 22:00.
fn two_boats() -> List<Trip> {
  [
    bus("slow", [("Pier", at(21, 0)), ("Skerry", at(21, 30)), ("Holm", at(22, 0))]),
    bus("fast", [("Pier", at(21, 5)), ("Holm", at(22, 0))]),
    bus("bus", [("Town", at(20, 30)), ("Pier", at(20, 58))]),
  ]
}

// Tries each thing that should make no difference: news that a boat is on time, and a morning
// sailing.
fn come_what_may(take trips: List<Trip>) -> Planner {
  if each(false, true) {
    trips.push(bus("morning", [("Pier", at(8, 0)), ("Holm", at(8, 55))]))
  }

  if each(true, false) { return planner_for(timetable_of(trips)) }

  planner_for(timetable_of(trips), [(each("slow", "fast"), leaves_late(0, 0))])
}

fn from_town() -> Query { leaving("Town", "Holm", at(20, 15)) }

test "the boat whose boarding closes first is the first ride, with the other as its fallback" {
  planner = come_what_may(two_boats())
  query = leaving("Pier", "Holm", at(20, 58))
  expect offers(planner, query) == ["21:00 slow 22:00"]
  expect connections(planner, query) == ["Pier by 21:00 for 21:00 +2 or 21:05 fast 22:00"]
}

test "arriving by a time, the boat that sets off later is still offered" {
  query = Query { ..leaving("Pier", "Holm", at(20, 58)), arrive_by: at(22, 0) }
  expect offers(come_what_may(two_boats()), query) == ["21:05 fast 22:00"]
}

test "after a change, the first ride is offered in every kind of query" {
  planner = come_what_may(two_boats())
  var query = each(from_town(), aboard("bus", 1, "Holm", at(20, 30)))
  if each(false, true) { query.arrive_by = at(22, 0) }
  expect offers(planner, query) == ["20:30 bus slow 22:00"]
  expect connections(planner, query).last() == "Pier by 21:00 for 21:00 +2 or 21:05 fast 22:00"
}

test "a fallback takes the first ride too" {
  early = bus("early", [("Town", at(20, 20)), ("Holm", at(21, 0))])
  expect connections(come_what_may(two_boats() + [early]), from_town())
    == ["Town by 20:20 for 20:20 +5 or 20:30 bus slow 22:00"]
}

test "the first ride is the one that closes first, and not the one that leaves first" {
  (cutoff, expected) = each((7, "20:30 bus fast 22:00"), (8, "20:30 bus slow 22:00"))
  var trips = two_boats()
  trips[1].calls[0].cutoff = minutes(cutoff)
  expect offers(come_what_may(trips), from_town()) == [expected]
}

test "the first ride is still boarded where there's most time to spare" {
  var trips = two_boats()
  trips[2] = bus("bus", [("Town", at(20, 30)), ("Pier", at(20, 58)), ("Skerry", at(21, 10))])
  expect connections(come_what_may(trips), from_town())[1] == "Skerry by 21:30 for 21:30 +20 last"
}

test "a fallback's first ride isn't one that lies over" {
  var held = bus("held", [("Pier", at(21, 0)), ("Skerry", at(31, 30)), ("Holm", at(32, 0))])
  held.calls[1].arrives = at(21, 30)
  planner = planner_for(timetable_of([
    bus("ferry", [("Pier", at(20, 0)), ("Holm", at(21, 0))]),
    held,
    bus("barge", [("Pier", at(21, 5)), ("Holm", at(32, 0))]),
  ]))

  expect connections(planner, leaving("Pier", "Holm", at(20, 0)))
    == ["Pier by 20:00 for 20:00 +0 or 21:05 barge 32:00"]
}

test "a ferry that can be caught at two piers is boarded where there's more time to spare" {
  (skerry_at, expected) = each(
    (at(9, 10), "Skerry by 9:40 for 9:50 +30 last"),
    (at(9, 35), "Pier by 9:10 for 9:20 +10 last"),
  )
  islands = Planner.new(with_trips([
    bus("causeway", [("Kirkton", at(8, 0)), ("Pier", at(9, 0)), ("Skerry", skerry_at)]),
    sailing("ferry", [("Pier", at(9, 20)), ("Skerry", at(9, 50)), ("Holm", at(10, 30))]),
  ]))

  expect connections(islands, leaving("Kirkton", "Holm", at(7, 0)))[1] == expected
}

test "a later bus that makes the same ferry is preferred, unless it has no fallback" {
  var islands = Planner.new(evening())
  islands.apply(news_of("fast", :cancel))
  query = leaving("Kirkton", "Holm", at(19, 0))
  expect offers(islands, query) == ["20:20 bus2 walk slow 22:40"]

  islands.apply(news_of("bus3", :cancel))
  expect offers(islands, query) == ["20:00 bus1 walk slow 22:40"]
}

test "a later bus that puts the last ferry at risk isn't preferred" {
  var islands = Planner.new(evening())
  islands.apply(news_of("fast", :cancel))
  islands.apply(news_of("bus2", leaves_late(1, minutes(6))))
  expect connections(islands, leaving("Kirkton", "Skerry", at(19, 0))) == [
    "Kirkton by 20:00 for 20:00 +60 or 20:20 bus2 walk slow 22:00",
    "Pier by 21:10 for 21:20 +35 last",
  ]
}

test "nor is it when neither bus has a fallback" {
  islands = Planner.new(with_trips([
    bus("express", [("Pier", at(9, 0)), ("Mill", at(9, 20))]),
    bus("stopper", [("Harbor", at(9, 2)), ("Mill", at(9, 45))]),
    sailing("ferry", [("Mill", at(10, 0)), ("Holm", at(11, 0))]),
  ]))

  query = leaving("Harbor", "Holm", at(8, 0))
  expect offers(islands, query) == ["8:55 walk express ferry 11:00"]
  expect offers(islands, Query { ..query, margin_minutes: 5 }) == ["9:02 stopper ferry 11:00"]
}

test "nobody is sent to sleep on the pier when the morning's bus would do, even if it's tight" {
  var schedule = evening()
  schedule.trips.push(bus("early", [("Kirkton", at(30, 10)), ("Harbor", at(30, 44))]))
  var islands = Planner.new(schedule)
  islands.apply(news_of("last", :cancel))
  query = leaving("Kirkton", "Holm", at(23, 0))
  expect offers(islands, query) == ["30:10 early walk dawn 32:00"]
  expect connections(islands, query)
    == ["Kirkton by 30:10 for 30:10 +430 last overnight", "Pier by 30:50 for 31:00 +1 last at risk"]

  islands.apply(news_of("early", :cancel))
  expect connections(islands, query)
    == ["Kirkton by 23:20 for 23:20 +20 last", "Pier by 30:50 for 31:00 +415 last overnight"]
}

test "arriving by a time, of two ways that set off together, the quicker is offered" {
  islands = Planner.new(with_trips([bus("shuttle", [("Harbor", at(13, 0)), ("Pier", at(13, 2))])]))
  expect offers(islands, arriving("Harbor", "Pier", at(13, 5))) == ["13:00 shuttle 13:02"]
}
