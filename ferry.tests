import ./tests/support/islands {
  at, bus, evening, ferry_to_voe, minutes, sailing, timetable_of, with_trips,
}
import ./tests/support/news { arrives_late, leaves_late, news_of, planner_for }
import ./tests/support/outlines { clock, connections, offers }
import ./tests/support/queries { aboard, arriving, leaving }

test "an earlier arrival is weighed against fewer transfers" {
  expect offers(Planner.new(evening()), leaving("Kirkton", "Holm", at(20, 0)))
    == ["20:20 bus2 walk slow 22:40", "20:00 bus1 walk fast hop 21:45"]
}

test "the walk and the cutoff count to the second" {
  var islands = Planner.new(evening())
  query = leaving("Kirkton", "Skerry", at(20, 0))
  islands.apply(news_of("bus1", leaves_late(0, minutes(5))))
  expect offers(islands, query) == ["20:05 bus1 walk fast 21:10"]

  islands.apply(news_of("bus1", leaves_late(0, minutes(5) + 1)))
  expect offers(islands, query) == ["20:05 bus1 walk slow 22:00"]
}

test "a journey carries on past midnight" {
  expect offers(Planner.new(evening()), leaving("Kirkton", "Lighthouse", at(23, 0)))
    == ["23:20 bus3 walk last owl 25:50"]
}

test "a delayed bus is overtaken by the one behind it" {
  var islands = Planner.new(evening())
  islands.apply(news_of("bus1", leaves_late(1, minutes(40))))
  expect offers(islands, leaving("Kirkton", "Harbor", at(20, 0))) == ["20:20 bus2 20:50"]
  expect offers(islands, leaving("Kirkton", "Mill", at(20, 0))) == ["20:00 bus1 20:15"]
}

test "a late ferry can be caught by someone who would have missed it" {
  var islands = Planner.new(evening())
  islands.apply(news_of("fast", leaves_late(0, minutes(20))))
  expect offers(islands, leaving("Pier", "Skerry", at(21, 0))) == ["21:00 fast 21:30"]
}

// Sums up the first ride of each journey, with its spare minutes, as in "22:00-22:40 +50".
fn rides(islands: Planner, query: Query) -> List<Text> {
  islands.plan(query).map(journey => {
    boarding = journey.connections[0]
    leg = journey.itinerary.legs[boarding.leg]
    "{clock(leg.leaves)}-{clock(leg.arrives)} +{boarding.spare_minutes}"
  })
}

// It's due to leave Skerry at 22:00.
fn skerry_boat(due_in: Int) -> Trip {
  var boat = sailing("boat", [("Main", at(20, 0)), ("Skerry", at(22, 0)), ("Holm", at(22, 40))])
  boat.calls[1].arrives = due_in
  boat
}

fn from_skerry(due_in: Int, news: [Change], now: Int = at(21, 0)) -> List<Text> {
  planner = planner_for(timetable_of([skerry_boat(due_in)]), news.map(change => ("boat", change)))
  rides(planner, leaving("Skerry", "Holm", now))
}

test "a boat that's in ten minutes before its layover ends leaves on time" {
  news = each(
    arrives_late(1, minutes(20)),
    arrives_late(1, minutes(70)),
    arrives_late(1, minutes(-15)),
    leaves_late(0, minutes(20)),
  )
  expect from_skerry(at(20, 40), [news]) == ["22:00-22:40 +50"]
  expect from_skerry(at(20, 40), [news], now: at(22, 5)).is_empty()
}

test "a boat that's in later than that leaves ten minutes after it arrives" {
  expect from_skerry(at(20, 40), [arrives_late(1, minutes(85))]) == ["22:15-22:55 +65"]
}

test "a report of leaving a layover is believed, unless news from earlier in the trip is newer" {
  expect from_skerry(at(20, 40), [arrives_late(1, minutes(20)), leaves_late(1, minutes(30))])
    == ["22:30-23:10 +80"]
  expect from_skerry(at(20, 40), [leaves_late(1, minutes(30)), arrives_late(1, minutes(20))])
    == ["22:00-22:40 +50"]
}

test "a stop of ten minutes is no layover, and one that's a second longer is" {
  expect from_skerry(at(21, 50), [arrives_late(1, minutes(4))]) == ["22:04-22:44 +54"]
  expect from_skerry(at(21, 50), [arrives_late(1, minutes(-4))]) == ["21:56-22:36 +46"]
  expect from_skerry(at(21, 50) - 1, [arrives_late(1, minutes(-4))]) == ["22:00-22:40 +50"]
}

test "a layover doesn't absorb the delay of someone aboard an overdue boat" {
  islands =
    planner_for(timetable_of([skerry_boat(at(20, 40))]), [("boat", leaves_late(0, minutes(20)))])
  expect offers(islands, aboard("boat", 0, "Holm", at(20, 20))) == ["20:20 boat 22:40"]
  expect offers(islands, aboard("boat", 0, "Holm", at(20, 25))) == ["20:25 boat 22:45"]
}

fn hours_crossing(news: [Change], now: Int = at(20, 30)) -> List<Text> {
  boat = sailing("boat", [("Main", at(21, 0)), ("Holm", at(22, 0))])
  planner = planner_for(timetable_of([boat]), news.map(change => ("boat", change)))
  rides(planner, leaving("Main", "Holm", now))
}

test "an hour's crossing isn't offered as one minute" {
  news = [leaves_late(0, minutes(59)), arrives_late(1, 0)]
  expect hours_crossing(news) == ["21:00-22:00 +20"]
  expect hours_crossing(news, now: at(21, 30)).is_empty()
}

test "a long hop can make up a quarter of its time, and no more" {
  expect hours_crossing([leaves_late(0, minutes(20)), arrives_late(1, minutes(5))])
    == ["21:20-22:05 +40"]
  expect hours_crossing([leaves_late(0, minutes(20)), arrives_late(1, minutes(4))])
    == ["21:04-22:04 +24"]
}

test "a short hop can make up five minutes, and no more" {
  town_bus = bus("bus", [("Town", at(21, 0)), ("Pier", at(21, 8))])
  (still_late, expected) = each((5, "21:10-21:13 +40"), (4, "21:04-21:12 +34"))
  islands = planner_for(timetable_of([town_bus]), [
    ("bus", leaves_late(0, minutes(10))),
    ("bus", arrives_late(1, minutes(still_late))),
  ])

  expect rides(islands, leaving("Town", "Pier", at(20, 30))) == [expected]
}

test "a canceled trip or a skipped pier isn't offered, but a ferry can be ridden past it" {
  var islands = Planner.new(evening())
  islands.apply(news_of("fast", :cancel))
  islands.apply(news_of("slow", :skip_call(1)))
  expect offers(islands, leaving("Pier", "Skerry", at(20, 0))).is_empty()
  expect offers(islands, leaving("Pier", "Holm", at(20, 0))) == ["21:10 slow 22:40"]
}

test "of a walk and a direct bus, only the one that arrives first is offered" {
  islands = Planner.new(with_trips([bus("shuttle", [("Harbor", at(9, 0)), ("Pier", at(9, 2))])]))
  expect offers(islands, leaving("Harbor", "Pier", at(8, 59))) == ["9:00 shuttle 9:02"]
  expect offers(islands, leaving("Harbor", "Pier", at(8, 50))) == ["8:50 walk 8:55"]
}

test "walking links are joined up, and the walk is timed to end as boarding closes" {
  var schedule = evening()
  schedule.walks.push(WalkingLink { from: "Mill", to: "Harbor", seconds: minutes(20) })
  islands = Planner.new(schedule)
  expect offers(islands, leaving("Mill", "Skerry", at(19, 0))) == ["20:15 walk walk fast 21:10"]
  expect offers(islands, leaving("Harbor", "Mill", at(19, 0))).is_empty()
}

test "someone who's already there has a journey with no legs" {
  expect offers(Planner.new(evening()), leaving("Mill", "Mill", at(9, 0))) == ["9:00 9:00"]
}

test "a bad query or update is refused" {
  var islands = Planner.new(evening())
  expect islands.plan(leaving("Oz", "Holm", 0)) fails Problem { kind: :unknown_stop, .. }
  expect islands.plan(leaving("Holm", "Oz", 0)) fails Problem { kind: :unknown_stop, .. }
  expect islands.plan(leaving("Pier", "Holm", -1)) fails Problem { kind: :out_of_range, .. }
  expect islands.plan(Query { ..leaving("Pier", "Holm", 0), margin_minutes: -1 }) fails Problem {
    kind: :out_of_range,
    ..,
  }

  expect islands.plan(arriving("Pier", "Holm", Int.min_value())) fails Problem {
    kind: :out_of_range,
    ..,
  }

  expect islands.apply(news_of("ark", :cancel)) fails Problem { kind: :unknown_trip, .. }
}

test "each connection has its spare minutes and its fallback" {
  expect connections(Planner.new(evening()), leaving("Kirkton", "Skerry", at(19, 50))) == [
    "Kirkton by 20:00 for 20:00 +10 or 20:20 bus2 walk slow 22:00",
    "Pier by 20:40 for 20:50 +5 or 21:10 slow 22:00",
  ]
}

test "the last ferry is marked, and so is the bus that feeds it, as tomorrow's is no fallback" {
  expect connections(Planner.new(evening()), leaving("Kirkton", "Holm", at(23, 0)))
    == ["Kirkton by 23:20 for 23:20 +20 last", "Pier by 24:10 for 24:20 +15 last"]
}

test "a delay puts the last ferry at risk" {
  var islands = Planner.new(evening())
  query = leaving("Kirkton", "Holm", at(23, 0))
  islands.apply(news_of("bus3", leaves_late(1, minutes(5))))
  expect connections(islands, query)[1] == "Pier by 24:10 for 24:20 +10 last"

  islands.apply(news_of("bus3", leaves_late(1, minutes(5) + 1)))
  expect connections(islands, query)[1] == "Pier by 24:10 for 24:20 +9 last at risk"
  expect connections(islands, Query { ..query, margin_minutes: 9 })[1]
    == "Pier by 24:10 for 24:20 +9 last"
}

test "a sailing after midnight is a fallback, until it's canceled" {
  var islands = Planner.new(evening())
  query = leaving("Pier", "Holm", at(21, 5))
  expect connections(islands, query) == ["Pier by 21:10 for 21:20 +5 or 24:10 last 25:20"]

  islands.apply(news_of("last", :cancel))
  expect connections(islands, query) == ["Pier by 21:10 for 21:20 +5 last at risk"]
}

test "a later ferry is no fallback if it doesn't get the traveler all the way" {
  var islands = Planner.new(evening())
  query = leaving("Pier", "Lighthouse", at(21, 0))
  expect connections(islands, query)
    == ["Pier by 21:10 for 21:20 +10 or 24:10 last owl 25:50", "Holm by 25:30 for 25:30 +170 last"]

  islands.apply(news_of("last", leaves_late(0, minutes(11))))
  expect connections(islands, query)
    == ["Pier by 21:10 for 21:20 +10 last", "Holm by 25:30 for 25:30 +170 last"]
}

test "a wait for the morning's ferry is marked" {
  expect connections(Planner.new(evening()), leaving("Pier", "Holm", at(24, 11)))
    == ["Pier by 30:50 for 31:00 +399 last overnight"]
}

test "a last ferry that's delayed past the night's end doesn't gain a fallback" {
  var islands = Planner.new(evening())
  islands.apply(news_of("last", leaves_late(0, minutes(240))))
  expect connections(islands, leaving("Pier", "Holm", at(24, 0)))
    == ["Pier by 28:10 for 28:20 +250 last overnight"]
}

test "arriving by a time, leaving later is weighed against fewer transfers" {
  var schedule = evening()
  schedule.trips.push(bus("mail", [("Kirkton", at(18, 0)), ("Holm", at(22, 0))]))
  islands = Planner.new(schedule)
  expect offers(islands, arriving("Kirkton", "Holm", at(22, 40)))
    == ["18:00 mail 22:00", "20:20 bus2 walk slow 22:40"]
  expect offers(islands, arriving("Kirkton", "Holm", at(22, 40) - 1))
    == ["18:00 mail 22:00", "20:00 bus1 walk fast hop 21:45"]
}

test "arriving by a time, a journey that has already left isn't offered" {
  islands = Planner.new(evening())
  query = arriving("Kirkton", "Holm", at(23, 0))
  expect offers(islands, Query { ..query, leave_after: at(20, 20) }).size == 1
  expect offers(islands, Query { ..query, leave_after: at(20, 20) + 1 }).is_empty()
  expect offers(islands, arriving("Mill", "Mill", at(11, 0))).is_empty()
}

test "arriving by a time, a bus that's overtaken is passed over" {
  var islands = Planner.new(evening())
  islands.apply(news_of("bus1", leaves_late(1, minutes(40))))
  expect offers(islands, arriving("Kirkton", "Harbor", at(21, 0))) == ["20:20 bus2 20:50"]
  expect offers(islands, arriving("Mill", "Harbor", at(21, 10))) == ["20:55 bus1 21:10"]
}

test "arriving by a time, of two ways that set off together, the quicker is offered" {
  islands = Planner.new(with_trips([bus("shuttle", [("Harbor", at(13, 0)), ("Pier", at(13, 2))])]))
  expect offers(islands, arriving("Harbor", "Pier", at(13, 5))) == ["13:00 shuttle 13:02"]
}

test "planning tonight for tomorrow's deadline isn't a wait overnight" {
  expect connections(Planner.new(evening()), arriving("Pier", "Holm", at(33, 0)))
    == ["Pier by 30:50 for 31:00 +1130 last"]
}

test "a later bus that makes the same ferry is preferred, unless it has no fallback" {
  var islands = Planner.new(evening())
  islands.apply(news_of("fast", :cancel))
  query = leaving("Kirkton", "Holm", at(19, 0))
  expect offers(islands, query) == ["20:20 bus2 walk slow 22:40"]

  islands.apply(news_of("bus3", :cancel))
  expect offers(islands, query) == ["20:00 bus1 walk slow 22:40"]
}

test "a later bus that puts the last ferry at risk isn't preferred" {
  var islands = Planner.new(evening())
  islands.apply(news_of("fast", :cancel))
  islands.apply(news_of("bus2", leaves_late(1, minutes(6))))
  expect connections(islands, leaving("Kirkton", "Skerry", at(19, 0))) == [
    "Kirkton by 20:00 for 20:00 +60 or 20:20 bus2 walk slow 22:00",
    "Pier by 21:10 for 21:20 +35 last",
  ]
}

test "nor is it when neither bus has a fallback" {
  islands = Planner.new(with_trips([
    bus("express", [("Pier", at(9, 0)), ("Mill", at(9, 20))]),
    bus("stopper", [("Harbor", at(9, 2)), ("Mill", at(9, 45))]),
    sailing("ferry", [("Mill", at(10, 0)), ("Holm", at(11, 0))]),
  ]))

  query = leaving("Harbor", "Holm", at(8, 0))
  expect offers(islands, query) == ["8:55 walk express ferry 11:00"]
  expect offers(islands, Query { ..query, margin_minutes: 5 }) == ["9:02 stopper ferry 11:00"]
}

test "nobody is sent to sleep on the pier when the morning's bus would do, even if it's tight" {
  var schedule = evening()
  schedule.trips.push(bus("early", [("Kirkton", at(30, 10)), ("Harbor", at(30, 44))]))
  var islands = Planner.new(schedule)
  islands.apply(news_of("last", :cancel))
  query = leaving("Kirkton", "Holm", at(23, 0))
  expect offers(islands, query) == ["30:10 early walk dawn 32:00"]
  expect connections(islands, query)
    == ["Kirkton by 30:10 for 30:10 +430 last overnight", "Pier by 30:50 for 31:00 +1 last at risk"]

  islands.apply(news_of("early", :cancel))
  expect connections(islands, query)
    == ["Kirkton by 23:20 for 23:20 +20 last", "Pier by 30:50 for 31:00 +415 last overnight"]
}

test "a ferry that can be caught at two piers is boarded where there's more time to spare" {
  (skerry_at, expected) = each(
    (at(9, 10), "Skerry by 9:40 for 9:50 +30 last"),
    (at(9, 35), "Pier by 9:10 for 9:20 +10 last"),
  )
  islands = Planner.new(with_trips([
    bus("causeway", [("Kirkton", at(8, 0)), ("Pier", at(9, 0)), ("Skerry", skerry_at)]),
    sailing("ferry", [("Pier", at(9, 20)), ("Skerry", at(9, 50)), ("Holm", at(10, 30))]),
  ]))

  expect connections(islands, leaving("Kirkton", "Holm", at(7, 0)))[1] == expected
}

test "someone aboard stays on without a cutoff, or changes to arrive sooner" {
  var islands = Planner.new(evening())
  islands.apply(news_of("hop", leaves_late(0, minutes(45))))
  query = aboard("slow", 1, "Holm", at(21, 55))
  expect offers(islands, query) == ["21:55 slow 22:40", "21:55 slow hop 22:30"]
  expect connections(islands, query).is_empty()
  expect offers(islands, Query { ..query, arrive_by: at(22, 35) }) == ["21:55 slow hop 22:30"]
}

test "someone on a bus that's held up is told that the last ferry is at risk" {
  var islands = Planner.new(evening())
  islands.apply(news_of("bus3", leaves_late(1, minutes(12))))
  expect connections(islands, aboard("bus3", 1, "Holm", at(23, 40)))
    == ["Pier by 24:10 for 24:20 +3 last at risk"]
}

test "a bus that's overdue is known to be late, though no feed has said so" {
  islands = Planner.new(evening())
  expect connections(islands, aboard("bus3", 1, "Holm", at(23, 45)))
    == ["Pier by 24:10 for 24:20 +5 last at risk"]
  expect offers(islands, aboard("bus3", 1, "Holm", at(23, 51))) == ["23:51 bus3 walk dawn 32:00"]
}

test "a delay that's reported further along isn't counted again when the bus is overdue" {
  var islands = Planner.new(evening())
  islands.apply(news_of("bus3", arrives_late(2, minutes(12))))

  // The bus was due to leave the Mill at 23:35, so by 23:47 it's just as late as the feed says.
  now = each(at(23, 35), at(23, 40), at(23, 47))
  expect connections(islands, aboard("bus3", 1, "Holm", now))
    == ["Pier by 24:10 for 24:20 +3 last at risk"]
  expect connections(islands, aboard("bus3", 1, "Holm", at(23, 49)))
    == ["Pier by 24:10 for 24:20 +1 last at risk"]
}

test "an overdue bus can't be boarded again at its stale times" {
  var loop_line = bus("loop", [("Kirkton", at(9, 0)), ("Mill", at(9, 10)), ("Harbor", at(9, 50))])
  loop_line.calls[1].leaves = at(9, 40)
  islands = Planner.new(with_trips([loop_line]))
  expect offers(islands, aboard("loop", 0, "Harbor", at(9, 5))) == ["9:05 loop 9:55"]
}

test "someone aboard can't get off at a call that's past or skipped" {
  var islands = Planner.new(evening())
  expect offers(islands, aboard("slow", 2, "Skerry", at(22, 10))).is_empty()

  islands.apply(news_of("slow", :skip_call(1)))
  expect offers(islands, aboard("slow", 1, "Skerry", at(21, 30))).is_empty()
}

test "a bus that makes several calls in one minute can't be boarded at one that it has left" {
  nine = at(9, 0)
  islands = Planner.new(with_trips([
    bus("loop", [("Kirkton", nine), ("Mill", nine), ("Harbor", nine), ("Kirkton", nine)]),
  ]))

  query = each(
    leaving("Harbor", "Mill", at(8, 0)),
    Query { ..leaving("Harbor", "Mill", at(8, 0)), arrive_by: at(10, 0) },
    aboard("loop", 2, "Mill", nine),
  )

  expect offers(islands, query) == []
  expect islands.plan(leaving("Kirkton", "Mill", at(8, 0))).size == 1
}

// The boat meets the last bus, which makes three calls at 22:00. The morning's makes them at 08:00.
fn last_bus_home() -> Planner {
  (morning, night) = (at(8, 0), at(22, 0))
  Planner.new(Timetable {
    stops: ["Main", "Pier", "Shop", "Kirk", "Croft"],
    trips: [
      bus("boat", [("Main", at(21, 0)), ("Pier", night)]),
      bus("last", [("Pier", night), ("Shop", night), ("Kirk", night), ("Croft", at(22, 20))]),
      bus("first", [("Croft", at(7, 40)), ("Kirk", morning), ("Shop", morning), ("Pier", morning)]),
    ],
    night_ends: [at(28, 0)],
  })
}

test "a morning bus doesn't hide the last bus home" {
  islands = last_bus_home()
  query = leaving("Main", "Croft", at(20, 30))
  expect offers(islands, query) == ["21:00 boat last 22:20"]
  expect islands.plan(query)[0].itinerary.transfers == 1
  expect connections(islands, query)[1] == "Pier by 22:00 for 22:00 +0 last at risk"
}

test "a bus that's delayed into being a way back only costs a boarding while it is one" {
  var islands = last_bus_home()
  query = each(leaving("Main", "Croft", at(20, 30)), arriving("Main", "Croft", at(23, 0)))
  islands.apply(news_of("first", leaves_late(0, at(14, 0))))
  expect offers(islands, query).is_empty()
  expect offers(islands, leaving("Pier", "Croft", at(22, 0) - 1)) == ["21:59 last 22:20"]

  (trip, change) = each(
    ("first", Change.cancel),
    ("first", Change.skip_call(1)),
    ("first", Change.skip_call(3)),
    ("first", leaves_late(0, 0)),
    ("last", Change.skip_call(2)),
    ("last", leaves_late(1, minutes(1))),
  )

  islands.apply(Update { trip, issued: 2, change })
  expect offers(islands, query).size == 1
}

test "a traveler has to be aboard a trip that's running" {
  var islands = Planner.new(evening())
  islands.apply(news_of("slow", :cancel))
  expect islands.plan(aboard("slow", 1, "Holm", 0)) fails Problem { kind: :trip_canceled, .. }
  expect islands.plan(aboard("fast", 2, "Holm", 0)) fails Problem { kind: :unknown_call, .. }
  expect islands.plan(aboard("ark", 0, "Holm", 0)) fails Problem { kind: :unknown_trip, .. }
}

test "the largest times, delays, cutoffs and walks that are accepted can be planned with" {
  most = 253_402_300_799
  var schedule = with_trips([
    bus("long", [("Kirkton", 0), ("Harbor", each(0, most))]),
    bus("far", [("Pier", most), ("Holm", most)]),
  ])

  schedule.night_ends = [most]
  schedule.trips[1].calls[0].cutoff = each(0, most)
  schedule.trips[1].calls[0].fixed_cutoff = each(false, true)
  schedule.walks[0].seconds = each(0, most)
  var islands = Planner.new(schedule)
  islands.apply(news_of("far", leaves_late(0, each(-most, 0, most))))

  var query = each(leaving("Kirkton", "Holm", 0), aboard("long", 1, "Holm", most))
  query.arrive_by = if each(true, false) { most } else { none }
  query.margin_minutes = Int.max_value()
  for journey in islands.plan(query) { expect journey.connections.all(last => last.is_at_risk) }
}

test "there's no limit on the number of transfers" {
  stops = List.filled_by(101, n => "s{n}")
  trips = List.filled_by(100, n => bus("b{n}", [(stops[n], n), (stops[n + 1], n + 1)]))
  islands = Planner.new(Timetable { stops, trips, night_ends: [at(4, 0)] })
  expect islands.plan(leaving("s0", "s100", 0)).map(journey => journey.itinerary.transfers) == [99]
}

test "a fallback may arrive after the deadline" {
  islands = Planner.new(ferry_to_voe())
  query = Query { ..leaving("Pier", "Holm", at(20, 30)), arrive_by: at(22, 15) }
  expect offers(islands, query) == ["20:50 ferry 22:00"]
  expect connections(islands, query) == ["Pier by 20:50 for 21:00 +20 or 22:00 launch 22:50"]
}

test "of two delays with the same issue time, the one that's delivered last wins" {
  (first, last, expected) = each((5, 15, at(21, 15)), (15, 5, at(21, 5)))
  var islands = Planner.new(ferry_to_voe())
  for count in [first, last] {
    islands.apply(news_of("ferry", leaves_late(0, minutes(count))))
  }

  expect islands.plan(leaving("Pier", "Holm", at(20, 30)))[0].itinerary.legs[0].leaves == expected
}

test "staying on for the boat's next trip is a change, and its cutoff applies" {
  var islands = Planner.new(ferry_to_voe())
  query = aboard("ferry", 1, "Voe", at(21, 30))
  islands.apply(news_of("ferry", leaves_late(0, minutes(10))))
  expect offers(islands, query) == ["21:30 ferry onward 23:00"]
  expect islands.plan(query)[0].itinerary.transfers == 1
  expect connections(islands, query) == ["Holm by 22:10 for 22:30 +0 last at risk"]

  islands.apply(news_of("ferry", leaves_late(0, minutes(11))))
  expect offers(islands, query).is_empty()
}

test "a night that ends on the walk to the pier isn't marked" {
  (walk, expected) =
    each((5, "Pier by 9:00 for 9:00 +300 last overnight"), (6, "Pier by 9:00 for 9:00 +299 last"))
  islands = Planner.new(Timetable {
    stops: ["Town", "Harbor", "Pier", "Holm"],
    trips: [
      bus("bus", [("Town", at(3, 30)), ("Harbor", at(3, 55))]),
      bus("boat", [("Pier", at(9, 0)), ("Holm", at(10, 0))]),
    ],
    walks: [WalkingLink { from: "Harbor", to: "Pier", seconds: minutes(walk) }],
    night_ends: [at(4, 0), at(28, 0)],
  })

  expect connections(islands, leaving("Town", "Holm", at(3, 0)))[1] == expected
}

test "a walk is a fallback, unless the ride closes at or after the night's end" {
  var islands = Planner.new(Timetable {
    stops: ["Town", "Kirk"],
    trips: [bus("bus", [("Town", at(3, 50)), ("Kirk", at(4, 10))])],
    walks: [WalkingLink { from: "Town", to: "Kirk", seconds: minutes(60) }],
    night_ends: [at(4, 0), at(28, 0)],
  })

  query = leaving("Town", "Kirk", at(3, 45))
  islands.apply(news_of("bus", leaves_late(0, minutes(9))))
  expect connections(islands, query) == ["Town by 3:59 for 3:59 +14 or 3:59 walk 4:59"]
  expect islands.plan(query)[0].connections[0].fallback?.arrives == at(4, 59) + 1

  islands.apply(news_of("bus", leaves_late(0, minutes(10))))
  expect connections(islands, query) == ["Town by 4:00 for 4:00 +15 last"]
}

test "time is only made up on the hop into a report" {
  stops: List<Text> = ["Pier", "Skerry", "Stack", "Calf", "Holm"]
  boat = bus("boat", List.filled_by(5, call => (stops[call][..], at(21, 20 * call))))
  var islands = Planner.new(Timetable { stops, trips: [boat], night_ends: [at(28, 0)] })
  query = leaving("Pier", "Holm", at(20, 30))
  for change in [leaves_late(0, minutes(8)), arrives_late(4, 0)] {
    islands.apply(news_of("boat", change))
  }

  expect rides(islands, query) == ["21:00-22:20 +30"]

  islands.apply(news_of("boat", arrives_late(2, minutes(4))))
  expect rides(islands, query) == ["21:08-22:20 +38"]
}

expect describe(Problem { kind: :unknown_stop, subject: "Oz" }) == "unknown stop: Oz"
