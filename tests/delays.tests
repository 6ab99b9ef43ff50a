// How a delay carries along a trip: what a layover absorbs, and how much a hop can make up.
// core/live.tests checks the same rules on one trip's own times.

import ferry { Change, Planner, Query, Timetable, Trip }
import ./support/islands { at, bus, ferry_to_voe, minutes, sailing, timetable_of }
import ./support/news { arrives_late, leaves_late, news_of, planner_for }
import ./support/outlines { clock, offers }
import ./support/queries { aboard, leaving }

// Sums up the first ride of each journey, with its spare minutes, as in "22:00-22:40 +50".
fn rides(islands: Planner, query: Query) -> List<Text> {
  islands.plan(query).map(journey => {
    boarding = journey.connections[0]
    leg = journey.itinerary.legs[boarding.leg]
    "{clock(leg.leaves)}-{clock(leg.arrives)} +{boarding.spare_minutes}"
  })
}

// It's due to leave Skerry at 22:00.
fn skerry_boat(due_in: Int) -> Trip {
  var boat = sailing("boat", [("Main", at(20, 0)), ("Skerry", at(22, 0)), ("Holm", at(22, 40))])
  boat.calls[1].arrives = due_in
  boat
}

fn from_skerry(due_in: Int, news: [Change], now: Int = at(21, 0)) -> List<Text> {
  planner = planner_for(timetable_of([skerry_boat(due_in)]), news.map(change => ("boat", change)))
  rides(planner, leaving("Skerry", "Holm", now))
}

test "a boat that's in ten minutes before its layover ends leaves on time" {
  news = each(
    arrives_late(1, minutes(20)),
    arrives_late(1, minutes(70)),
    arrives_late(1, minutes(-15)),
    leaves_late(0, minutes(20)),
  )
  expect from_skerry(at(20, 40), [news]) == ["22:00-22:40 +50"]
  expect from_skerry(at(20, 40), [news], now: at(22, 5)).is_empty()
}

test "a boat that's in later than that leaves ten minutes after it arrives" {
  expect from_skerry(at(20, 40), [arrives_late(1, minutes(85))]) == ["22:15-22:55 +65"]
}

test "a report of leaving a layover is believed, unless news from earlier in the trip is newer" {
  expect from_skerry(at(20, 40), [arrives_late(1, minutes(20)), leaves_late(1, minutes(30))])
    == ["22:30-23:10 +80"]
  expect from_skerry(at(20, 40), [leaves_late(1, minutes(30)), arrives_late(1, minutes(20))])
    == ["22:00-22:40 +50"]
}

test "a stop of ten minutes is no layover, and one that's a second longer is" {
  expect from_skerry(at(21, 50), [arrives_late(1, minutes(4))]) == ["22:04-22:44 +54"]
  expect from_skerry(at(21, 50), [arrives_late(1, minutes(-4))]) == ["21:56-22:36 +46"]
  expect from_skerry(at(21, 50) - 1, [arrives_late(1, minutes(-4))]) == ["22:00-22:40 +50"]
}

test "a layover doesn't absorb the delay of someone aboard an overdue boat" {
  islands =
    planner_for(timetable_of([skerry_boat(at(20, 40))]), [("boat", leaves_late(0, minutes(20)))])
  expect offers(islands, aboard("boat", 0, "Holm", at(20, 20))) == ["20:20 boat 22:40"]
  expect offers(islands, aboard("boat", 0, "Holm", at(20, 25))) == ["20:25 boat 22:45"]
}

fn hours_crossing(news: [Change], now: Int = at(20, 30)) -> List<Text> {
  boat = sailing("boat", [("Main", at(21, 0)), ("Holm", at(22, 0))])
  planner = planner_for(timetable_of([boat]), news.map(change => ("boat", change)))
  rides(planner, leaving("Main", "Holm", now))
}

test "an hour's crossing isn't offered as one minute" {
  news = [leaves_late(0, minutes(59)), arrives_late(1, 0)]
  expect hours_crossing(news) == ["21:00-22:00 +20"]
  expect hours_crossing(news, now: at(21, 30)).is_empty()
}

test "a long hop can make up a quarter of its time, and no more" {
  expect hours_crossing([leaves_late(0, minutes(20)), arrives_late(1, minutes(5))])
    == ["21:20-22:05 +40"]
  expect hours_crossing([leaves_late(0, minutes(20)), arrives_late(1, minutes(4))])
    == ["21:04-22:04 +24"]
}

test "a short hop can make up five minutes, and no more" {
  town_bus = bus("bus", [("Town", at(21, 0)), ("Pier", at(21, 8))])
  (still_late, expected) = each((5, "21:10-21:13 +40"), (4, "21:04-21:12 +34"))
  islands = planner_for(timetable_of([town_bus]), [
    ("bus", leaves_late(0, minutes(10))),
    ("bus", arrives_late(1, minutes(still_late))),
  ])

  expect rides(islands, leaving("Town", "Pier", at(20, 30))) == [expected]
}

test "time is only made up on the hop into a report" {
  stops: List<Text> = ["Pier", "Skerry", "Stack", "Calf", "Holm"]
  boat = bus("boat", List.filled_by(5, call => (stops[call][..], at(21, 20 * call))))
  var islands = Planner.new(Timetable { stops, trips: [boat], night_ends: [at(28, 0)] })
  query = leaving("Pier", "Holm", at(20, 30))
  for change in [leaves_late(0, minutes(8)), arrives_late(4, 0)] {
    islands.apply(news_of("boat", change))
  }

  expect rides(islands, query) == ["21:00-22:20 +30"]

  islands.apply(news_of("boat", arrives_late(2, minutes(4))))
  expect rides(islands, query) == ["21:08-22:20 +38"]
}

test "of two delays with the same issue time, the one that's delivered last wins" {
  (first, last, expected) = each((5, 15, at(21, 15)), (15, 5, at(21, 5)))
  var islands = Planner.new(ferry_to_voe())
  for count in [first, last] {
    islands.apply(news_of("ferry", leaves_late(0, minutes(count))))
  }

  expect islands.plan(leaving("Pier", "Holm", at(20, 30)))[0].itinerary.legs[0].leaves == expected
}
