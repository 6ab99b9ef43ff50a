// Helpers for reading the answer to a query as a few short lines.

import ferry { Itinerary, Journey, Planner, Query }

pub fn clock(time: Int) -> Text { "{time / 3600}:{(time / 60 % 60).zero_pad(2)}" }

// Gives the time to set off, the legs and the arrival, as in "20:00 bus1 walk ferry 22:00".
fn outline(way: Itinerary) -> Text {
  legs = way.legs.map(leg => if leg.ride is some(ride) { ride.trip } else { "walk" })
  ([clock(way.leaves)] + legs + [clock(way.arrives)]).join(" ")
}

pub fn offers(planner: Planner, query: Query) -> List<Text> {
  planner.plan(query).map(journey => outline(journey.itinerary))
}

// Gives each offer's arrival and its number of transfers, as the model scores them.
pub fn arrivals(journeys: [Journey]) -> List<(Int, Int)> {
  journeys.map(journey => (journey.itinerary.arrives, journey.itinerary.transfers))
}

// Sums up each connection of the journey with the fewest transfers. Each line has the stop, when
// boarding closes, when the ride leaves, the spare minutes, and then the fallback and the marks, as
// in "Pier by 20:40 for 21:00 +5 last at risk".
pub fn connections(planner: Planner, query: Query) -> List<Text> {
  journey = planner.plan(query)[0]
  journey.connections.map(connection => {
    leg = journey.itinerary.legs[connection.leg]
    closes = leg.ride?.boarding_closes else panic("a connection is a boarding")
    var line = "{leg.from} by {clock(closes)} for {clock(leg.leaves)} +{connection.spare_minutes}"
    if connection.fallback is some(fallback) { line.add(" or {outline(fallback)}") }
    if connection.is_last_tonight { line.add(" last") }
    if connection.is_at_risk { line.add(" at risk") }
    if connection.is_overnight { line.add(" overnight") }
    line
  })
}
