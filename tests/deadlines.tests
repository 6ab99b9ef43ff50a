// Which journeys are offered to someone who has to arrive by a time.

import ferry { Planner, Query }
import ./support/islands { at, bus, evening, ferry_to_voe, minutes }
import ./support/news { leaves_late, news_of }
import ./support/outlines { connections, offers }
import ./support/queries { arriving, leaving }

test "arriving by a time, leaving later is weighed against fewer transfers" {
  var schedule = evening()
  schedule.trips.push(bus("mail", [("Kirkton", at(18, 0)), ("Holm", at(22, 0))]))
  islands = Planner.new(schedule)
  expect offers(islands, arriving("Kirkton", "Holm", at(22, 40)))
    == ["18:00 mail 22:00", "20:20 bus2 walk slow 22:40"]
  expect offers(islands, arriving("Kirkton", "Holm", at(22, 40) - 1))
    == ["18:00 mail 22:00", "20:00 bus1 walk fast hop 21:45"]
}

test "arriving by a time, a journey that has already left isn't offered" {
  islands = Planner.new(evening())
  query = arriving("Kirkton", "Holm", at(23, 0))
  expect offers(islands, Query { ..query, leave_after: at(20, 20) }).size == 1
  expect offers(islands, Query { ..query, leave_after: at(20, 20) + 1 }).is_empty()
  expect offers(islands, arriving("Mill", "Mill", at(11, 0))).is_empty()
}

test "arriving by a time, a bus that's overtaken is passed over" {
  var islands = Planner.new(evening())
  islands.apply(news_of("bus1", leaves_late(1, minutes(40))))
  expect offers(islands, arriving("Kirkton", "Harbor", at(21, 0))) == ["20:20 bus2 20:50"]
  expect offers(islands, arriving("Mill", "Harbor", at(21, 10))) == ["20:55 bus1 21:10"]
}

test "a fallback may arrive after the deadline" {
  islands = Planner.new(ferry_to_voe())
  query = Query { ..leaving("Pier", "Holm", at(20, 30)), arrive_by: at(22, 15) }
  expect offers(islands, query) == ["20:50 ferry 22:00"]
  expect connections(islands, query) == ["Pier by 20:50 for 21:00 +20 or 22:00 launch 22:50"]
}
