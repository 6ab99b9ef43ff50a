// A call closes a second early if there's a way back to it in no time, by what a traveler is
// offered. core/loops.tests checks just which calls those are.

import ferry { Change, Planner, Query, Timetable, Trip, Update }
import ./support/islands { all_at, at, bus, minutes, timetable_of, with_trips }
import ./support/news { leaves_late, news_of, planner_for }
import ./support/outlines { connections, offers }
import ./support/queries { aboard, arriving, leaving }

const ten = 22 * 3600

// One bus works two runs whose calls share a second.
fn in_and_out() -> List<Trip> {
  out = bus("out", [("Pier", ten), ("Kirk", ten), ("Shop", ten), ("Town", at(22, 20))])
  [
    bus("in", [("Town", at(21, 40)), ("Shop", ten), ("Pier", ten)]),
    Trip { ..out, follows: "in" },
    bus("ferry", [("Pier", at(22, 15)), ("Holm", at(23, 0))]),
  ]
}

fn from_kirk() -> Query { leaving("Kirk", "Holm", at(21, 45)) }

fn can_board_at_shop(planner: Planner, time: Int = ten) -> Bool {
  offers(planner, leaving("Shop", "Holm", time)).any(offer => offer.ends_with(" in ferry 23:00"))
}

test "nobody is sent to a run that their bus has finished" {
  trips = in_and_out()
  var planner = planner_for(timetable_of(trips))
  expect offers(planner, from_kirk()) == []
  expect offers(planner, Query { ..from_kirk(), arrive_by: at(23, 30) }) == []
  expect offers(planner, aboard("out", 2, "Holm", ten)) == []

  planner = planner_for(timetable_of(trips), [("in", leaves_late(0, minutes(5)))])
  expect offers(planner, from_kirk()) == []
}

test "such a run is no fallback" {
  minibus = bus("minibus", [("Kirk", at(21, 47)), ("Pier", at(21, 50))])
  planner = planner_for(timetable_of(in_and_out() + [minibus]))
  expect offers(planner, from_kirk()) == ["21:47 minibus ferry 23:00"]
  expect connections(planner, from_kirk())[0] == "Kirk by 21:47 for 21:47 +2 last at risk"
}

test "a boarding is only lost at the last second, and while the same bus comes back in it" {
  expect can_board_at_shop(planner_for(timetable_of(in_and_out())), ten - each(30, 1))

  change = each(Change.cancel, leaves_late(0, minutes(1)), Change.relieve, Change.skip_call(2))
  expect can_board_at_shop(planner_for(timetable_of(in_and_out()), [("out", change)]))
}

test "a relief may be ridden to the old bus, until it's withdrawn" {
  var planner = planner_for(timetable_of(in_and_out()), [("out", :relieve)])
  expect offers(planner, from_kirk()) == ["22:00 out in ferry 23:00"]

  planner = planner_for(timetable_of(in_and_out()), [("out", :relieve), ("out", :withdraw_relief)])
  expect offers(planner, from_kirk()) == []
}

test "a relief for the first run works the second too" {
  expect offers(planner_for(timetable_of(in_and_out()), [("in", :relieve)]), from_kirk()) == []
}

test "it's the same bus after a run in between, unless a relief works that" {
  var trips = in_and_out()
  trips[1].follows = "spur"
  trips.push(Trip { ..all_at(ten, "spur", ["Pier", "Quay", "Pier"]), follows: "in" })
  expect offers(planner_for(timetable_of(trips)), from_kirk()) == []
  expect can_board_at_shop(planner_for(timetable_of(trips), [("spur", :relieve)]))

  relief = each(Change.relieve, Change.withdraw_relief)
  canceled = planner_for(timetable_of(trips), [("spur", relief), ("spur", :cancel)])
  skipped = planner_for(timetable_of(trips), [
    ("spur", relief),
    ("spur", :skip_call(1)),
    ("spur", :skip_call(2)),
  ])
  expect offers(canceled, from_kirk()) == [] and offers(skipped, from_kirk()) == []
}

test "a bus that turns back early has finished its run too" {
  var trips = in_and_out()
  trips[0].calls.push(bus("", [("Quay", at(22, 5))]).calls[0])
  trips[1].calls = all_at(at(22, 5), "", ["Quay", "Pier", "Kirk", "Shop"]).calls
  planner =
    planner_for(timetable_of(trips), [("in", :skip_call(3)), ("out", leaves_late(1, minutes(-5)))])
  expect offers(planner, leaving("Kirk", "Shop", at(21, 45))) == ["22:00 out 22:00"]
  expect offers(planner, from_kirk()) == []
}

test "going from one run to the next isn't a hop" {
  trips = in_and_out() + [all_at(ten, "van", ["Pier", "Shop"])]
  expect can_board_at_shop(planner_for(timetable_of(trips), [("out", :skip_call(2))]))
}

test "someone who's aboard as the next run starts isn't sent back to the last" {
  var trips: List<Trip> = [
    all_at(ten, "in", ["Shop", "Kirk", "Pier"]),
    Trip { ..bus("out", [("Pier", ten), ("Town", at(22, 20))]), follows: "in" },
    all_at(ten, "van", ["Pier", "Shop"]),
  ]

  trips[0].calls[2].no_alighting = true
  expect offers(planner_for(timetable_of(trips)), aboard("out", 0, "Kirk", ten)) == []
}

test "a bus that makes several calls in one minute can't be boarded at one that it has left" {
  nine = at(9, 0)
  islands = Planner.new(with_trips([
    bus("loop", [("Kirkton", nine), ("Mill", nine), ("Harbor", nine), ("Kirkton", nine)]),
  ]))

  query = each(
    leaving("Harbor", "Mill", at(8, 0)),
    Query { ..leaving("Harbor", "Mill", at(8, 0)), arrive_by: at(10, 0) },
    aboard("loop", 2, "Mill", nine),
  )

  expect offers(islands, query) == []
  expect islands.plan(leaving("Kirkton", "Mill", at(8, 0))).size == 1
}

// The boat meets the last bus, which makes three calls at 22:00. The morning's makes them at 08:00.
fn last_bus_home() -> Planner {
  (morning, night) = (at(8, 0), at(22, 0))
  Planner.new(Timetable {
    stops: ["Main", "Pier", "Shop", "Kirk", "Croft"],
    trips: [
      bus("boat", [("Main", at(21, 0)), ("Pier", night)]),
      bus("last", [("Pier", night), ("Shop", night), ("Kirk", night), ("Croft", at(22, 20))]),
      bus("first", [("Croft", at(7, 40)), ("Kirk", morning), ("Shop", morning), ("Pier", morning)]),
    ],
    night_ends: [at(28, 0)],
  })
}

test "a morning bus doesn't hide the last bus home" {
  islands = last_bus_home()
  query = leaving("Main", "Croft", at(20, 30))
  expect offers(islands, query) == ["21:00 boat last 22:20"]
  expect islands.plan(query)[0].itinerary.transfers == 1
  expect connections(islands, query)[1] == "Pier by 22:00 for 22:00 +0 last at risk"
}

test "a bus that's delayed into being a way back only costs a boarding while it is one" {
  var islands = last_bus_home()
  query = each(leaving("Main", "Croft", at(20, 30)), arriving("Main", "Croft", at(23, 0)))
  islands.apply(news_of("first", leaves_late(0, at(14, 0))))
  expect offers(islands, query).is_empty()
  expect offers(islands, leaving("Pier", "Croft", at(22, 0) - 1)) == ["21:59 last 22:20"]

  (trip, change) = each(
    ("first", Change.cancel),
    ("first", Change.skip_call(1)),
    ("first", Change.skip_call(3)),
    ("first", leaves_late(0, 0)),
    ("last", Change.skip_call(2)),
    ("last", leaves_late(1, minutes(1))),
  )

  islands.apply(Update { trip, issued: 2, change })
  expect offers(islands, query).size == 1
}
