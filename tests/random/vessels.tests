// Checks what a traveler is shown of one vessel's trips, under random news. They last hours, among
// a few stops, so that layovers matter and a vessel that's left somewhere is often picked up again.

import ferry { Call, Leg, Planner, Query, Timetable, Trip, Update }
import random { Rng }
import ../support/draws { Weather, any_delay, any_duration, any_update }
import ../support/model { Model, closes }
import ../support/outlines { arrivals }
import ../support/queries { aboard, leaving }

const stops: List<Text> = ["a", "b", "c", "d"]

// Returns the trips in the order that they're worked.
fn any_roster(edit rng: Rng) -> List<Trip> {
  var trips = List<Trip>(), stop = "a", time = 36_000
  for number in 0..rng.between(2, 6) {
    turnaround = any_duration(edit rng, 15)
    var calls = List<Call>(), leaves = time + turnaround + any_duration(edit rng, 10)
    calls.push(Call { stop, arrives: leaves - any_duration(edit rng, 25), leaves })
    for _ in 0..rng.between(1, 3) {
      stop = stops[rng.below(stops.size)]
      time = leaves + any_duration(edit rng, 40)
      leaves = time + any_duration(edit rng, 20)
      calls.push(Call { stop, arrives: time, leaves, cutoff: any_duration(edit rng, 5) })
    }

    trips.push(Trip { id: "t{number}", calls, follows: trips.last()?.id, turnaround })
  }

  trips
}

fn listed(edit rng: Rng, take trips: List<Trip>) -> Timetable {
  rng.shuffle(edit trips)
  Timetable { stops, trips, night_ends: [1_000_000] }
}

fn up_to_an_hour_or_so(edit rng: Rng) -> Int { any_duration(edit rng, 90) - 1200 }

const weather = Weather { skips: 2, delays: 7, any_seconds: up_to_an_hour_or_so }

// Returns the leg for staying aboard from just before a call, or none if nobody can get off there.
fn staying_on(planner: Planner, trip: Trip, call: Int) -> Leg? {
  query = aboard(trip.id, call, trip.calls[call].stop, 0)
  offers = planner.plan(query) catch problem {
    expect problem.kind == :trip_canceled
    return none
  }

  leg = (try offers.first()).itinerary.legs[0]
  if leg.ride?.to_call == call { leg } else { none }
}

test "each call is made, or not, at the times that the rules give" (seed: u64) {
  var rng = random.new(seed)
  timetable = listed(edit rng, any_roster(edit rng))
  var planner = Planner.new(timetable), updates = List<Update>()
  for _ in 0..15 {
    update = any_update(edit rng, weather, timetable.trips, rng.below(6))
    planner.apply(update)
    updates.push(update)
    model = Model.new(timetable, updates)
    for trip in model.trips {
      for at, call in trip.calls {
        arrives: Int? = if call.no_alighting { none } else { call.arrives }
        expect staying_on(planner, trip, at)?.arrives == arrives

        to = trip.calls.get(at + 1)?.stop else continue
        query = leaving(call.stop, to, closes(call))
        offers = planner.plan(query)
        expect arrivals(offers) == model.best_arrivals(call.stop, closes(call), to)
        for offer in offers { model.travel(offer.itinerary, call.stop, closes(call), to) }
      }
    }
  }
}

// The tests from here on don't use the model, so they can't share a mistake in the rules.

test "following a vessel never makes a trip earlier, or brings back a call" (seed: u64) {
  var rng = random.new(seed)
  trips = any_roster(edit rng)
  var following = Planner.new(listed(edit rng, trips))
  var alone = Planner.new(listed(edit rng, trips.map(trip => Trip { ..trip, follows: none })))
  for _ in 0..15 {
    update = any_update(edit rng, weather, trips, rng.below(6))
    following.apply(update)
    alone.apply(update)
    for trip in trips {
      for call in 0..trip.calls.size {
        leg = staying_on(following, trip, call) else continue
        expect staying_on(alone, trip, call) is some(usual) and usual.arrives <= leg.arrives
      }
    }
  }
}

test "if the newest news is of its first trip, a vessel is never in two places at once" (
  seed: u64,
) {
  var rng = random.new(seed)
  trips = any_roster(edit rng)
  var planner = Planner.new(listed(edit rng, trips))
  for issued in 0..5 {
    change = any_delay(edit rng, trips[0], up_to_an_hour_or_so(edit rng))
    planner.apply(Update { trip: trips[0].id, issued, change })
    for number in 1..trips.size {
      (before, trip) = (trips[number - 1], trips[number])
      gets_in = staying_on(planner, before, before.calls.size - 1) else panic("nothing is skipped")
      query = Query {
        from: :stop(gets_in.to),
        to: trip.calls[1].stop,
        leave_after: trip.calls[0].leaves,
      }

      for offer in planner.plan(query) {
        for leg in offer.itinerary.legs {
          if leg.ride?.trip == trip.id { expect leg.leaves >= gets_in.arrives + trip.turnaround }
        }
      }
    }
  }
}

test "the answers are the same in whatever order the news is delivered" (seed: u64) {
  var rng = random.new(seed)
  trips = any_roster(edit rng)
  var updates = List.filled_by(15, issued => any_update(edit rng, weather, trips, issued))
  var in_order = Planner.new(listed(edit rng, trips))
  var shuffled = Planner.new(listed(edit rng, trips))
  for update in updates { in_order.apply(update) }
  rng.shuffle(edit updates)
  for update in updates { shuffled.apply(update) }
  for trip in trips {
    for call in 0..trip.calls.size {
      expect staying_on(shuffled, trip, call) == staying_on(in_order, trip, call)
    }
  }
}
