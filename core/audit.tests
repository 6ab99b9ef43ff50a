import ./live { Change }
import ./planner { Planner }
import ./timetable { Timetable }
import /tests/support/islands { at, bus, evening, minutes, take_in, with_trips }
import /tests/support/news { leaves_late, news_of }

// This is bus1, the walk to the pier and the fast ferry. Each boarding has a fallback.
fn to_skerry() -> Query {
  Query { from: :stop("Kirkton"), to: "Skerry", leave_after: at(19, 50) }
}

fn offered(query: Query) -> Journey { Planner.new(evening()).plan(query)[0] }

test "a journey doesn't pass once the news has changed it, or its fallback" {
  var network = Network.new(evening())
  journey = offered(to_skerry())
  expect passes_audit(network, to_skerry(), journey)

  change = each(Change.cancel, Change.skip_call(0), leaves_late(0, 1))
  take_in(edit network, news_of(each("bus1", "fast", "bus2", "slow"), change))
  expect not passes_audit(network, to_skerry(), journey)
}

test "a journey doesn't pass if the walk or the cutoff is longer than it allows" {
  var timetable = evening()
  if each(true, false) {
    timetable.walks[0].seconds += 1
  } else {
    timetable.trips[3].calls[0].cutoff = minutes(16)
  }

  expect not passes_audit(Network.new(timetable), to_skerry(), offered(to_skerry()))
}

test "a journey doesn't pass for another query" {
  query = each(
    Query { ..to_skerry(), from: :stop("Mill") },
    Query { ..to_skerry(), from: :aboard(Aboard { trip: "bus2", next_call: 0 }) },
    Query { ..to_skerry(), to: "Holm" },
    Query { ..to_skerry(), leave_after: at(20, 1) },
    Query { ..to_skerry(), arrive_by: at(21, 9) },
  )

  expect not passes_audit(Network.new(evening()), query, offered(to_skerry()))
}

test "a journey doesn't pass if a part is missing, or it promises too much" {
  var journey = offered(to_skerry())
  match each(0..9) {
    0 => _ = journey.itinerary.legs.remove(1)
    1 => journey.itinerary.arrives -= 1
    2 => journey.itinerary.leaves += 1
    3 => _ = journey.connections.pop()
    4 => journey.connections[1].spare_minutes += 1
    5 => journey.connections[1].fallback = none
    6 => journey.itinerary.transfers -= 1
    7 => if edit journey.connections[0].fallback is some(fallback) { fallback.transfers -= 1 }
    // The ferry that was missed can't be its own fallback.
    else => journey.connections[1].fallback =
      offered(Query { ..to_skerry(), from: :stop("Pier") }).itinerary
  }

  expect not passes_audit(Network.new(evening()), to_skerry(), journey)
}

test "tomorrow's ferry doesn't pass as a fallback" {
  query = Query { from: :stop("Pier"), to: "Holm", leave_after: at(24, 0) }
  var journey = offered(query)
  journey.connections[0].is_last_tonight = false
  journey.connections[0].fallback = offered(Query { ..query, leave_after: at(25, 0) }).itinerary
  expect not passes_audit(Network.new(evening()), query, journey)
}

test "nor does it when the last ferry is delayed until the night is over" {
  delay = news_of("last", leaves_late(0, minutes(each(230, 240))))
  var network = Network.new(evening()), islands = Planner.new(evening())
  take_in(edit network, delay)
  islands.apply(delay)
  query = Query { from: :stop("Pier"), to: "Holm", leave_after: at(24, 0) }
  var journey = copy islands.plan(query)[0]
  expect passes_audit(network, query, journey)

  journey.connections[0].is_last_tonight = false
  journey.connections[0].fallback = offered(Query { ..query, leave_after: at(29, 0) }).itinerary
  expect not passes_audit(network, query, journey)
}

test "nor does a ferry that's delayed until then, though its check-in closes on time" {
  var timetable = evening()
  timetable.trips[6].calls[0].fixed_cutoff = true
  delay = news_of("last", leaves_late(0, minutes(240)))
  var network = Network.new(timetable), islands = Planner.new(timetable)
  take_in(edit network, delay)
  islands.apply(delay)
  query = Query { from: :stop("Pier"), to: "Holm", leave_after: at(21, 0) }
  var journey = copy islands.plan(query)[0]
  expect passes_audit(network, query, journey)

  journey.connections[0].is_last_tonight = false
  journey.connections[0].fallback =
    islands.plan(Query { ..query, leave_after: at(24, 0) })[0].itinerary
  expect not passes_audit(network, query, journey)
}

test "nor does a ferry that lies over on the way" {
  delay = news_of("slow", leaves_late(1, minutes(600)))
  timetable = with_trips(evening().trips.filter(trip => trip.id == "slow"))
  var network = Network.new(evening())
  var islands = Planner.new(evening())
  var alone = Planner.new(timetable)
  take_in(edit network, delay)
  islands.apply(delay)
  alone.apply(delay)
  query = Query { from: :stop("Pier"), to: "Holm", leave_after: at(20, 30) }
  var journey = copy islands.plan(query)[1]
  expect passes_audit(network, query, journey)

  journey.connections[0].fallback = alone.plan(query)[0].itinerary
  expect not passes_audit(network, query, journey)
}

// The loop bus is due to leave Kirkton at 9:00, and waits half an hour at the Mill.
fn loop_line() -> Timetable {
  var trip = bus("loop", [("Kirkton", at(9, 0)), ("Mill", at(9, 10)), ("Harbor", at(9, 50))])
  trip.calls[1].leaves = at(9, 40)
  with_trips([trip, bus("express", [("Mill", at(9, 20)), ("Harbor", at(9, 30))])])
}

test "an overdue bus doesn't pass at its stale times, to stay on, board again or fall back on" {
  network = Network.new(loop_line())
  islands = Planner.new(loop_line())
  aboard = Aboard { trip: "loop", next_call: 0 }
  query = Query { from: :aboard(aboard), to: "Harbor", leave_after: at(9, 5) }
  [staying, changing] = islands.plan(query) else panic("there are two ways")
  expect passes_audit(network, query, staying) and passes_audit(network, query, changing)

  stale = islands.plan(Query { ..query, from: :stop("Mill"), leave_after: at(9, 21) })[0].itinerary
  var journey = copy changing
  match each(0..3) {
    0 => {
      journey = copy staying
      journey.itinerary.legs[0].arrives = stale.arrives
      journey.itinerary.arrives = stale.arrives
    }
    1 => {
      journey.itinerary.legs[1] = stale.legs[0]
      journey.itinerary.arrives = stale.arrives
      journey.connections[0].spare_minutes = 25
    }
    else => {
      journey.connections[0].is_last_tonight = false
      journey.connections[0].fallback = stale
    }
  }

  expect not passes_audit(network, query, journey)
}

test "a ride that's under way doesn't pass if it gets off at a call that's past or skipped" {
  var network = Network.new(evening())
  query = Query { ..to_skerry(), from: :aboard(Aboard { trip: "slow", next_call: 1 }) }
  journey = offered(query)
  expect passes_audit(network, query, journey)

  further = Query { ..query, from: :aboard(Aboard { trip: "slow", next_call: 2 }) }
  expect not passes_audit(network, further, journey)

  take_in(edit network, news_of("slow", :skip_call(1)))
  expect not passes_audit(network, query, journey)
}
