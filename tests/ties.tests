// Two boats reach Holm together, by which of them a traveler is offered.

import ferry { Planner, Query, Trip }
import ./support/islands { at, bus, minutes, timetable_of }
import ./support/news { leaves_late, planner_for }
import ./support/outlines { connections, offers }
import ./support/queries { aboard, leaving }

fn two_boats() -> List<Trip> {
  [
    bus("slow", [("Pier", at(21, 0)), ("Skerry", at(21, 30)), ("Holm", at(22, 0))]),
    bus("fast", [("Pier", at(21, 5)), ("Holm", at(22, 0))]),
    bus("bus", [("Town", at(20, 30)), ("Pier", at(20, 58))]),
  ]
}

// Tries each thing that should make no difference: news that a boat is on time, and a morning
// sailing.
fn come_what_may(take trips: List<Trip>) -> Planner {
  if each(false, true) {
    trips.push(bus("morning", [("Pier", at(8, 0)), ("Holm", at(8, 55))]))
  }

  if each(true, false) { return planner_for(timetable_of(trips)) }

  planner_for(timetable_of(trips), [(each("slow", "fast"), leaves_late(0, 0))])
}

fn from_town() -> Query { leaving("Town", "Holm", at(20, 15)) }

test "the boat whose boarding closes first is the first ride, with the other as its fallback" {
  planner = come_what_may(two_boats())
  query = leaving("Pier", "Holm", at(20, 58))
  expect offers(planner, query) == ["21:00 slow 22:00"]
  expect connections(planner, query) == ["Pier by 21:00 for 21:00 +2 or 21:05 fast 22:00"]
}

test "arriving by a time, the boat that sets off later is still offered" {
  query = Query { ..leaving("Pier", "Holm", at(20, 58)), arrive_by: at(22, 0) }
  expect offers(come_what_may(two_boats()), query) == ["21:05 fast 22:00"]
}

test "after a change, the first ride is offered in every kind of query" {
  planner = come_what_may(two_boats())
  var query = each(from_town(), aboard("bus", 1, "Holm", at(20, 30)))
  if each(false, true) { query.arrive_by = at(22, 0) }
  expect offers(planner, query) == ["20:30 bus slow 22:00"]
  expect connections(planner, query).last() == "Pier by 21:00 for 21:00 +2 or 21:05 fast 22:00"
}

test "a fallback takes the first ride too" {
  early = bus("early", [("Town", at(20, 20)), ("Holm", at(21, 0))])
  expect connections(come_what_may(two_boats() + [early]), from_town())
    == ["Town by 20:20 for 20:20 +5 or 20:30 bus slow 22:00"]
}

test "the first ride is the one that closes first, and not the one that leaves first" {
  (cutoff, expected) = each((7, "20:30 bus fast 22:00"), (8, "20:30 bus slow 22:00"))
  var trips = two_boats()
  trips[1].calls[0].cutoff = minutes(cutoff)
  expect offers(come_what_may(trips), from_town()) == [expected]
}

test "the first ride is still boarded where there's most time to spare" {
  var trips = two_boats()
  trips[2] = bus("bus", [("Town", at(20, 30)), ("Pier", at(20, 58)), ("Skerry", at(21, 10))])
  expect connections(come_what_may(trips), from_town())[1] == "Skerry by 21:30 for 21:30 +20 last"
}

test "a fallback's first ride isn't one that lies over" {
  var held = bus("held", [("Pier", at(21, 0)), ("Skerry", at(31, 30)), ("Holm", at(32, 0))])
  held.calls[1].arrives = at(21, 30)
  planner = planner_for(timetable_of([
    bus("ferry", [("Pier", at(20, 0)), ("Holm", at(21, 0))]),
    held,
    bus("barge", [("Pier", at(21, 5)), ("Holm", at(32, 0))]),
  ]))

  expect connections(planner, leaving("Pier", "Holm", at(20, 0)))
    == ["Pier by 20:00 for 20:00 +0 or 21:05 barge 32:00"]
}
