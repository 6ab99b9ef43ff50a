// Compares the planner with the model, on invented archipelagos in random storms. Their days last
// only a minute or two, so that ties, overtaking and near misses are common.

import ferry { Aboard, Call, Origin, Planner, Query, Timetable, Trip, Update, WalkingLink }
import random { Rng }
import ../support/draws { Weather, any_stop, any_update, fix_some_cutoffs, with_returns }
import ../support/model { Model, exits, never_goes_back }
import ../support/model_ties { boards_with_most_to_spare, check_setting_off, closes_first }
import ../support/outlines { arrivals }

const stops: List<Text> = ["s0", "s1", "s2", "s3", "s4", "s5"]

// Several trips share each route, at different speeds, and a route may loop.
fn archipelago(edit rng: Rng) -> Timetable {
  var trips = List<Trip>()
  for _ in 0..rng.between(3, 8) {
    route = List.filled_by(Size(rng.between(2, 4)), _ => any_stop(edit rng, stops))
    for _ in 0..rng.between(1, 5) { trips.push(trip_along(edit rng, "t{trips.size}", route)) }
  }

  walks = List.filled_by(Size(rng.below(5)), _ => {
    WalkingLink {
      from: any_stop(edit rng, stops),
      to: any_stop(edit rng, stops),
      seconds: rng.below(12),
    }
  })

  Timetable { stops, trips, walks, night_ends: [200, rng.between(30, 90)] }
}

fn trip_along(edit rng: Rng, id: Str, route: [Text]) -> Trip {
  var calls = List<Call>(), time = rng.between(10, 70)
  for stop in route {
    leaves = time + rng.below(3)
    calls.push(Call {
      stop,
      arrives: time,
      leaves,
      cutoff: rng.below(4),
      no_boarding: rng.chance(0.04),
      no_alighting: rng.chance(0.04),
    })

    time = leaves + rng.below(9)
  }

  Trip { id, calls }
}

// Rounds every time down, as a printed timetable does, so that many rides and walks take no time.
fn rounded(take timetable: Timetable, step: Int) -> Timetable {
  for edit walk in timetable.walks { walk.seconds -= walk.seconds % step }
  for edit trip in timetable.trips {
    for edit call in trip.calls {
      call.arrives -= call.arrives % step
      call.leaves -= call.leaves % step
      call.cutoff -= call.cutoff % step
    }
  }

  timetable
}

// Half of the time, a few more nights end while a trip is on its way, just as it gets to a call.
fn end_some_nights_at_calls(edit rng: Rng, edit timetable: Timetable) {
  if rng.chance(0.5) { return }

  for _ in 0..3 {
    timetable.night_ends.push(timetable.trips[rng.below(timetable.trips.size)].calls[1].arrives)
  }
}

fn some_seconds(edit rng: Rng) -> Int { rng.between(-5, 25) }

const weather = Weather { delays: 6, any_seconds: some_seconds }

// Asks questions before the storm, and after each burst of news.
fn through_a_storm(seed: u64, check: fn(Planner, Model, edit Rng)) {
  var rng = random.new(seed)
  var timetable = with_returns(edit rng, rounded(archipelago(edit rng), each(1, 15)))
  fix_some_cutoffs(edit rng, edit timetable)
  end_some_nights_at_calls(edit rng, edit timetable)
  var planner = Planner.new(timetable), updates = List<Update>()
  for _ in 0..4 {
    model = Model.new(timetable, updates)
    for _ in 0..5 { check(planner, model, edit rng) }
    for _ in 0..12 {
      update = any_update(edit rng, weather, timetable.trips, rng.below(5))
      planner.apply(update)
      updates.push(update)
    }
  }
}

fn any_query(edit rng: Rng, from: Origin) -> Query {
  Query {
    from,
    to: any_stop(edit rng, stops),
    leave_after: rng.below(50),
    margin_minutes: rng.below(3),
  }
}

test "leaving after a time, the journeys are possible, and are the best there are" (seed: u64) {
  through_a_storm(seed, (planner, model, edit rng) => {
    from = any_stop(edit rng, stops)
    query = any_query(edit rng, :stop(from))
    offers = planner.plan(query)
    expect arrivals(offers) == model.best_arrivals(from, query.leave_after, query.to)
    for offer in offers {
      model.travel(offer.itinerary, from, query.leave_after, query.to)
      model.check_connections(offer, query)
    }
  })
}

test "of journeys with the same arrival and transfers, the right one is offered" (seed: u64) {
  through_a_storm(seed, (planner, model, edit rng) => {
    from = any_stop(edit rng, stops)
    query = any_query(edit rng, :stop(from))
    for offer in planner.plan(query) {
      check_setting_off(model, offer, from, query)

      // The time to spare is that of someone who takes the first rides, or who sets off last.
      expect [query.leave_after, offer.itinerary.leaves].any(time => {
        boards_with_most_to_spare(model, offer.itinerary.legs, model.on_foot(from, time))
          and closes_first(model, offer.itinerary.legs, model.on_foot(from, time))
      })
    }
  })
}

test "arriving by a time, the journeys are possible, and are the best there are" (seed: u64) {
  through_a_storm(seed, (planner, model, edit rng) => {
    from = any_stop(edit rng, stops)
    asked = any_query(edit rng, :stop(from))
    deadline = asked.leave_after + rng.below(50)
    query = Query { ..asked, arrive_by: deadline }
    offers = planner.plan(query)
    expect offers.map(offer => (offer.itinerary.leaves, offer.itinerary.transfers))
      == model.best_departures(from, query.leave_after, query.to, deadline)
    for offer in offers {
      way = offer.itinerary
      expect way.arrives <= deadline
      expect model.best_arrivals(from, way.leaves, query.to).has((way.arrives, way.transfers))
      expect boards_with_most_to_spare(model, way.legs, model.on_foot(from, way.leaves))
      expect closes_first(model, way.legs, model.on_foot(from, way.leaves))
      model.travel(way, from, query.leave_after, query.to)
      model.check_connections(offer, query)
    }
  })
}

test "for someone aboard, the journeys are possible, and are the best there are" (seed: u64) {
  through_a_storm(seed, (planner, model, edit rng) => {
    trip = model.trips[rng.below(model.trips.size)]
    next_call = rng.below(trip.calls.size)
    now = max(trip.calls[next_call].arrives + rng.between(-8, 8), 0)
    asked = any_query(edit rng, :aboard(Aboard { trip: trip.id, next_call }))
    query = Query {
      ..asked,
      leave_after: now,
      arrive_by: if rng.chance(0.3) { now + 20 } else { none },
    }

    offers = planner.plan(query) catch problem {
      expect problem.kind == :trip_canceled and trip.calls.all(call => call.no_alighting)
      return
    }

    (ahead, rest) = model.for_passenger(trip.id, next_call, now)
    best = rest.best_onward(exits(ahead), query.to)
    expect arrivals(offers) == best.filter(score => score.0 <= (query.arrive_by else score.0))
    for offer in offers {
      legs = offer.itinerary.legs
      ride = legs[0].ride else panic("the first leg is the ride that they're on")
      exit = ahead[ride.to_call - next_call]
      expect ride.trip == trip.id and ride.boarding_closes is none and not exit.no_alighting
      expect (legs[0].leaves, legs[0].to, legs[0].arrives) == (now, exit.stop, exit.arrives)
      expect rest.follow(legs[1..], exit.stop, exit.arrives, query.to) == offer.itinerary.arrives
      expect offer.itinerary.transfers == offer.connections.size and never_goes_back(legs)
      expect boards_with_most_to_spare(rest, legs[1..], exits(ahead))
      expect closes_first(rest, legs[1..], exits(ahead))
      rest.check_connections(offer, query)
    }
  })
}
