// Helpers for asking a query, and reading its answer as a few short lines.

import ferry { Aboard, Itinerary, Planner, Query }

pub fn leaving(from: Str, to: Str, leave_after: Int) -> Query {
  Query { from: :stop(from), to, leave_after }
}

pub fn aboard(trip: Str, next_call: Int, to: Str, now: Int) -> Query {
  Query { from: :aboard(Aboard { trip, next_call }), to, leave_after: now }
}

fn clock(time: Int) -> Text { "{time / 3600}:{(time / 60 % 60).zero_pad(2)}" }

// Gives the time to set off, the rides and the arrival, as in "20:00 bus1 ferry 22:00".
fn outline(way: Itinerary) -> Text {
  trips = way.legs.filter_map(leg => leg.ride?.trip).join(" ")
  "{clock(way.leaves)} {trips} {clock(way.arrives)}"
}

pub fn offers(planner: Planner, query: Query) -> List<Text> {
  planner.plan(query).map(journey => outline(journey.itinerary))
}

// Sums up each connection of the journey with the fewest transfers.
pub fn connections(planner: Planner, query: Query) -> List<Text> {
  journey = planner.plan(query)[0]
  journey.connections.map(connection => {
    leg = journey.itinerary.legs[connection.leg]
    closes = leg.ride?.boarding_closes else panic("a connection is a boarding")
    var line = "by {clock(closes)} for {clock(leg.leaves)} +{connection.spare_minutes}"
    if connection.fallback is some(fallback) { line.add(" or {outline(fallback)}") }
    if connection.is_last_tonight { line.add(" last") }
    if connection.is_at_risk { line.add(" at risk") }
    if connection.is_overnight { line.add(" overnight") }
    line
  })
}
