// The model's rules for which of two journeys with the same time and transfers is offered.

import ferry { Call, Journey, Leg, Query }
import ./model { Model, Reach, closes }

// A journey's nights on the way, its connections at risk, and its connections with no fallback.
type Exposure = (Int, Int, Int)

fn exposure_of(model: Model, journey: Journey) -> Exposure {
  first = journey.connections.first()?.leg else return (0, 0, 0)
  ride = journey.itinerary.legs[first].ride else panic("a connection is a boarding")
  (
    Int(model.lies_over_between(ride.trip, ride.from_call, ride.to_call))
      + journey.connections[1..].count(connection => connection.is_overnight),
    journey.connections.count(connection => connection.is_at_risk),
    journey.connections.count(connection => connection.is_last_tonight),
  )
}

// Expects a journey to set off last, unless taking the first rides is safer, and then to take them.
// Any of the rides that arrive together will do here, as `closes_first` chooses between those.
pub fn check_setting_off(model: Model, offer: Journey, from: Str, query: Query) {
  way = offer.itinerary
  var latest = way.leaves
  while model.best_arrivals(from, latest + 1, query.to).has((way.arrives, way.transfers)) {
    latest += 1
  }

  offered = exposure_of(model, offer)
  early = first_rides(model, offer, from, query, query.leave_after)
  late = first_rides(model, offer, from, query, latest)
  is_rightly_late = way.leaves == latest and late.has(offered) and early.any(it => it >= offered)
  is_rightly_early = early.has(offered) and late.any(it => it > offered)
  expect is_rightly_late or is_rightly_early
}

// Returns the exposure of each way to match an offer that sets off by a time, and is at each of its
// stops as soon as can be.
fn first_rides(model: Model, offer: Journey, from: Str, query: Query, time: Int) -> List<Exposure> {
  start = model.on_foot(from, time)
  onward(model, offer, query, start, start, rides: 0, held_back: time - query.leave_after)
}

// `best` is the best that anyone can do with this many rides, and `mine` is what this way does.
fn onward(
  model: Model,
  offer: Journey,
  query: Query,
  best: Reach,
  mine: Reach,
  rides: Int,
  held_back: Int = 0,
) -> List<Exposure> {
  var found = List<Exposure>()
  if mine.get(query.to) == offer.itinerary.arrives { found.push((0, 0, 0)) }
  if rides > offer.itinerary.transfers { return found }

  next = model.after_a_ride(best)
  for trip in model.trips {
    for position, on in trip.calls {
      ready = mine.get(on.stop) else continue
      if on.no_boarding or ready > closes(on) or best.get(on.stop) != ready { continue }

      for exit in position + 1..trip.calls.size {
        off = trip.calls[exit]
        if off.no_alighting or next.get(off.stop) != off.arrives { continue }

        ashore = model.on_foot(off.stop, off.arrives)
        for rest in onward(model, offer, query, next, ashore, rides + 1) {
          is_overnight = model.lies_over_between(trip.id, position, exit)
            or (rides > 0 and model.ends_a_night(ready, model.wait_ends(trip.id, position)))
          is_last = model.fallback_score(trip.id, position, closes(on), query.to) is none
          is_at_risk = is_last and closes(on) - ready + held_back < query.margin_minutes * 60
          found.push((rest.0 + Int(is_overnight), rest.1 + Int(is_at_risk), rest.2 + Int(is_last)))
        }
      }
    }
  }

  found
}

// Returns whether each trip is boarded where there's most time to spare, given where the traveler
// can be before the first of them.
pub fn boards_with_most_to_spare(model: Model, legs: [Leg], start: Reach) -> Bool {
  var reach = model.after_walking(start)
  for leg in legs {
    ride = leg.ride else continue
    calls = model.trip(ride.trip).calls
    spare = spare_at(calls[ride.from_call], reach) else return false
    if calls[..ride.to_call].any(call => spare_at(call, reach) is some(other) and other > spare) {
      return false
    }

    reach = model.after_a_ride(reach)
  }

  true
}

// Returns whether each ride closes first, of the trips that would be boarded at its stop and reach
// its next one together.
pub fn closes_first(model: Model, legs: [Leg], start: Reach) -> Bool {
  var reach = model.after_walking(start)
  for leg in legs {
    closing = leg.ride?.boarding_closes else continue
    for trip in model.trips {
      for exit, off in trip.calls {
        if off.no_alighting or off.stop != leg.to or off.arrives != leg.arrives { continue }

        most = trip.calls[..exit].filter_map(on => spare_at(on, reach)).max() else continue
        boardings = trip.calls[..exit].filter(on => most >= 0 and spare_at(on, reach) == most)
        if boardings.any(on => on.stop == leg.from and closes(on) < closing) { return false }
      }
    }

    reach = model.after_a_ride(reach)
  }

  true
}

fn spare_at(call: Call, reach: Reach) -> Int? {
  if call.no_boarding { none } else { closes(call) - try reach.get(call.stop) }
}
