// What the library refuses, and the largest values that it accepts. Its rules are tested in tests/.

import ./tests/support/islands { bus, evening, with_trips }
import ./tests/support/news { leaves_late, news_of }
import ./tests/support/queries { aboard, arriving, leaving }

test "a bad query or update is refused" {
  var islands = Planner.new(evening())
  expect islands.plan(leaving("Oz", "Holm", 0)) fails Problem { kind: :unknown_stop, .. }
  expect islands.plan(leaving("Holm", "Oz", 0)) fails Problem { kind: :unknown_stop, .. }
  expect islands.plan(leaving("Pier", "Holm", -1)) fails Problem { kind: :out_of_range, .. }
  expect islands.plan(Query { ..leaving("Pier", "Holm", 0), margin_minutes: -1 }) fails Problem {
    kind: :out_of_range,
    ..,
  }

  expect islands.plan(arriving("Pier", "Holm", Int.min_value())) fails Problem {
    kind: :out_of_range,
    ..,
  }

  expect islands.apply(news_of("ark", :cancel)) fails Problem { kind: :unknown_trip, .. }
}

test "the largest times, delays, cutoffs and walks that are accepted can be planned with" {
  most = 253_402_300_799
  var schedule = with_trips([
    bus("long", [("Kirkton", 0), ("Harbor", each(0, most))]),
    bus("far", [("Pier", most), ("Holm", most)]),
  ])

  schedule.night_ends = [most]
  schedule.trips[1].calls[0].cutoff = each(0, most)
  schedule.trips[1].calls[0].fixed_cutoff = each(false, true)
  schedule.walks[0].seconds = each(0, most)
  var islands = Planner.new(schedule)
  islands.apply(news_of("far", leaves_late(0, each(-most, 0, most))))

  var query = each(leaving("Kirkton", "Holm", 0), aboard("long", 1, "Holm", most))
  query.arrive_by = if each(true, false) { most } else { none }
  query.margin_minutes = Int.max_value()
  for journey in islands.plan(query) { expect journey.connections.all(last => last.is_at_risk) }
}

expect describe(Problem { kind: :unknown_stop, subject: "Oz" }) == "unknown stop: Oz"
