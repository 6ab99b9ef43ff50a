// What's offered to someone who's already on a bus or a ferry.

import ferry { Planner, Problem, Query }
import ./support/islands { at, bus, evening, minutes, with_trips }
import ./support/news { arrives_late, leaves_late, news_of }
import ./support/outlines { connections, offers }
import ./support/queries { aboard }

test "someone aboard stays on without a cutoff, or changes to arrive sooner" {
  var islands = Planner.new(evening())
  islands.apply(news_of("hop", leaves_late(0, minutes(45))))
  query = aboard("slow", 1, "Holm", at(21, 55))
  expect offers(islands, query) == ["21:55 slow 22:40", "21:55 slow hop 22:30"]
  expect connections(islands, query).is_empty()
  expect offers(islands, Query { ..query, arrive_by: at(22, 35) }) == ["21:55 slow hop 22:30"]
}

test "someone on a bus that's held up is told that the last ferry is at risk" {
  var islands = Planner.new(evening())
  islands.apply(news_of("bus3", leaves_late(1, minutes(12))))
  expect connections(islands, aboard("bus3", 1, "Holm", at(23, 40)))
    == ["Pier by 24:10 for 24:20 +3 last at risk"]
}

test "a bus that's overdue is known to be late, though no feed has said so" {
  islands = Planner.new(evening())
  expect connections(islands, aboard("bus3", 1, "Holm", at(23, 45)))
    == ["Pier by 24:10 for 24:20 +5 last at risk"]
  expect offers(islands, aboard("bus3", 1, "Holm", at(23, 51))) == ["23:51 bus3 walk dawn 32:00"]
}

test "a delay that's reported further along isn't counted again when the bus is overdue" {
  var islands = Planner.new(evening())
  islands.apply(news_of("bus3", arrives_late(2, minutes(12))))

  // The bus was due to leave the Mill at 23:35, so by 23:47 it's just as late as the feed says.
  now = each(at(23, 35), at(23, 40), at(23, 47))
  expect connections(islands, aboard("bus3", 1, "Holm", now))
    == ["Pier by 24:10 for 24:20 +3 last at risk"]
  expect connections(islands, aboard("bus3", 1, "Holm", at(23, 49)))
    == ["Pier by 24:10 for 24:20 +1 last at risk"]
}

test "an overdue bus can't be boarded again at its stale times" {
  var loop_line = bus("loop", [("Kirkton", at(9, 0)), ("Mill", at(9, 10)), ("Harbor", at(9, 50))])
  loop_line.calls[1].leaves = at(9, 40)
  islands = Planner.new(with_trips([loop_line]))
  expect offers(islands, aboard("loop", 0, "Harbor", at(9, 5))) == ["9:05 loop 9:55"]
}

test "someone aboard can't get off at a call that's past or skipped" {
  var islands = Planner.new(evening())
  expect offers(islands, aboard("slow", 2, "Skerry", at(22, 10))).is_empty()

  islands.apply(news_of("slow", :skip_call(1)))
  expect offers(islands, aboard("slow", 1, "Skerry", at(21, 30))).is_empty()
}

test "a traveler has to be aboard a trip that's running" {
  var islands = Planner.new(evening())
  islands.apply(news_of("slow", :cancel))
  expect islands.plan(aboard("slow", 1, "Holm", 0)) fails Problem { kind: :trip_canceled, .. }
  expect islands.plan(aboard("fast", 2, "Holm", 0)) fails Problem { kind: :unknown_call, .. }
  expect islands.plan(aboard("ark", 0, "Holm", 0)) fails Problem { kind: :unknown_trip, .. }
}
