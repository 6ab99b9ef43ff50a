// A car ferry whose check-in closes at the printed time, by what a traveler is offered.

import ferry { Planner, Query, Timetable }
import ./support/islands { at, bus, minutes }
import ./support/news { leaves_late, news_of, planner_for }
import ./support/outlines { connections, offers }
import ./support/queries { aboard, leaving }

fn car_ferry(cutoff: Int = minutes(20), is_fixed: Bool = true) -> Timetable {
  var out = bus("ferry", [("Pier", at(21, 0)), ("Skerry", at(21, 30)), ("Holm", at(22, 0))])
  out.calls[0].cutoff = cutoff
  out.calls[0].fixed_cutoff = is_fixed
  out.calls[1].cutoff = minutes(5)

  var launch = bus("launch", [("Pier", at(22, 0)), ("Holm", at(22, 50))])
  launch.calls[0].cutoff = minutes(5)

  var back = bus("return", [("Holm", at(22, 20)), ("Pier", at(23, 20))])
  back.calls[0].cutoff = minutes(20)
  back.calls[0].fixed_cutoff = true
  back.follows = "ferry"
  back.turnaround = minutes(10)

  Timetable {
    stops: ["Town", "Pier", "Skerry", "Holm"],
    trips: [
      bus("bus1", [("Town", at(20, 0)), ("Pier", at(20, 30))]),
      bus("bus2", [("Town", at(20, 40)), ("Pier", at(21, 10))]),
      out,
      launch,
      back,
    ],
    night_ends: [at(28, 0), at(52, 0)],
  }
}

fn delayed(timetable: Timetable = car_ferry(), seconds: Int = minutes(40)) -> Planner {
  planner_for(timetable, [("ferry", leaves_late(0, seconds))])
}

test "with no news, a fixed cutoff is like any other" {
  planner = Planner.new(car_ferry(is_fixed: each(true, false)))
  query = leaving("Town", "Holm", at(19, 50))
  expect offers(planner, query) == ["20:00 bus1 ferry 22:00"]
  expect connections(planner, query)[1] == "Pier by 20:40 for 21:00 +10 or 21:55 launch 22:50"
}

test "check-in for a late boat closes at the printed second, if it's fixed" {
  query = leaving("Pier", "Holm", at(20, 40))
  expect offers(delayed(), query) == ["20:40 ferry 22:40"]
  expect connections(delayed(), query) == ["Pier by 20:40 for 21:40 +0 or 21:55 launch 22:50"]
  expect offers(delayed(), leaving("Pier", "Holm", at(20, 40) + 1)) == ["21:55 launch 22:50"]

  moving = delayed(car_ferry(is_fixed: false))
  expect connections(moving, query) == ["Pier by 21:20 for 21:40 +40 or 21:55 launch 22:50"]
}

test "arriving by a time, a late boat is no reason to take a later bus" {
  query = Query { ..leaving("Town", "Holm", at(19, 50)), arrive_by: at(22, 45) }
  expect offers(delayed(), query) == ["20:00 bus1 ferry 22:40"]
  expect offers(delayed(car_ferry(is_fixed: false)), query) == ["20:40 bus2 ferry 22:40"]
}

test "a bus that gets in after check-in closes is no fallback" {
  var planner = delayed()
  planner.apply(news_of("launch", :cancel))
  query = leaving("Town", "Holm", at(19, 50))
  expect offers(planner, query) == ["20:00 bus1 ferry 22:40"]
  expect connections(planner, query)
    == ["Town by 20:00 for 20:00 +10 last", "Pier by 20:40 for 21:40 +10 last"]
}

test "someone aboard a bus can't change to a boat whose check-in has closed" {
  query = aboard("bus2", 1, "Holm", at(21, 0))
  expect offers(delayed(), query) == ["21:00 bus2 launch 22:50"]
  expect connections(delayed(), query) == ["Pier by 21:55 for 22:00 +45 last"]
}

test "someone aboard the boat stays on after check-in has closed" {
  expect offers(delayed(), aboard("ferry", 0, "Holm", at(21, 15))) == ["21:15 ferry 22:40"]
}

test "the same trip's other cutoffs still move" {
  expect connections(delayed(), leaving("Skerry", "Holm", at(22, 0)))
    == ["Skerry by 22:05 for 22:10 +5 last at risk"]
}

test "a wait for the boat doesn't move its return's check-in" {
  query = leaving("Holm", "Pier", at(21, 55))
  expect offers(delayed(), query) == ["22:00 return 23:50"]
  expect connections(delayed(), query) == ["Holm by 22:00 for 22:50 +5 last at risk"]
  expect offers(delayed(), leaving("Holm", "Pier", at(22, 1))) == []
}

test "a fixed cutoff of zero closes at the scheduled departure" {
  planner = delayed(car_ferry(cutoff: 0))
  expect connections(planner, leaving("Pier", "Holm", at(21, 0)))
    == ["Pier by 21:00 for 21:40 +0 or 21:55 launch 22:50"]
  expect offers(planner, leaving("Pier", "Holm", at(21, 0) + 1)) == ["21:55 launch 22:50"]
}

test "two trips of one route may have different kinds of cutoff" {
  var extra = bus("extra", [("Pier", at(20, 50)), ("Skerry", at(21, 20)), ("Holm", at(21, 50))])
  extra.calls[0].cutoff = minutes(20)
  var timetable = car_ferry()
  timetable.trips.push(extra)
  var planner = delayed(timetable)
  planner.apply(news_of("extra", leaves_late(0, minutes(40))))

  // The extra boat closes after the ferry, though it sails first.
  query = leaving("Pier", "Holm", each(at(20, 30), at(21, 10)))
  expect connections(planner, query)[0].ends_with("or 21:55 launch 22:50")
  expect offers(planner, query) == ["21:10 extra 22:30"]
}

test "an early boat keeps its printed closing time, unless it's gone by then" {
  query = leaving("Pier", "Holm", at(20, 30))
  expect connections(delayed(seconds: minutes(-10)), query)
    == ["Pier by 20:40 for 20:50 +10 or 21:55 launch 22:50"]

  gone = delayed(seconds: minutes(-25))
  expect connections(gone, query) == ["Pier by 20:35 for 20:35 +5 or 21:55 launch 22:50"]
  expect offers(gone, leaving("Pier", "Holm", at(20, 35) + 1)) == ["21:55 launch 22:50"]
}

// Boarding would close at 04:00 if the ferry were this late and its cutoff moved.
const until_dawn = (7 * 60 + 20) * 60

test "a fixed cutoff doesn't change the mark for an overnight wait" {
  over = each(0, 1)
  var planner = delayed(car_ferry(is_fixed: each(true, false)), until_dawn + over)
  planner.apply(news_of("launch", :cancel))
  journey = planner.plan(leaving("Pier", "Holm", at(20, 30)))[0]
  expect journey.connections[0].is_overnight == (over == 1)
}

test "a boat that's delayed until morning is no fallback, though its check-in closes tonight" {
  var timetable = car_ferry()
  timetable.trips[3].calls[0].fixed_cutoff = each(true, false)
  var planner = Planner.new(timetable)
  query = leaving("Pier", "Holm", at(20, 35))
  planner.apply(news_of("launch", leaves_late(0, minutes(365))))
  expect connections(planner, query)[0].ends_with("launch 28:55")

  planner.apply(news_of("launch", leaves_late(0, minutes(365) + 1)))
  expect connections(planner, query) == ["Pier by 20:40 for 21:00 +5 last at risk"]
}

test "such a boat doesn't hide a slower one that sails tonight" {
  var timetable = car_ferry()
  timetable.trips[3].calls[0].fixed_cutoff = true
  timetable.trips.push(bus("barge", [("Pier", at(23, 0)), ("Holm", at(31, 0))]))
  var planner = Planner.new(timetable)
  planner.apply(news_of("launch", leaves_late(0, minutes(420))))
  expect connections(planner, leaving("Pier", "Holm", at(20, 35)))
    == ["Pier by 20:40 for 21:00 +5 or 23:00 barge 31:00"]
  expect offers(planner, leaving("Pier", "Holm", at(21, 0))) == ["21:55 launch 29:50"]
}
