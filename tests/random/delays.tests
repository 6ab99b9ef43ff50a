// Checks the times that a traveler is shown for one trip, under random news. The storms' days are
// too short for the rules that count in minutes, so these trips last hours.

import ferry { Call, Change, Delay, Leg, Planner, Query, Timetable, Trip, Update }
import random { Rng }
import ../support/draws { any_duration }
import ../support/model { Model }

fn any_trip(edit rng: Rng) -> Trip {
  var calls = List<Call>(), time = 36_000
  for number in 0..rng.between(2, 6) {
    leaves = time + any_duration(edit rng, 25)
    calls.push(Call { stop: "s{number}", arrives: time, leaves })
    time = leaves + any_duration(edit rng, 40)
  }

  Trip { id: "boat", calls }
}

fn any_delay(edit rng: Rng, trip: Trip) -> Update {
  delay = Delay { call: rng.below(trip.calls.size), seconds: any_duration(edit rng, 40) - 600 }
  change: Change = if rng.chance(0.5) { :arrives_late(delay) } else { :leaves_late(delay) }
  Update { trip: trip.id, issued: rng.below(5), change }
}

// After each update, checks the leg that's offered for each of the trip's hops.
fn through_delays(seed: u64, check: fn(Model, Int, Leg)) {
  var rng = random.new(seed)
  for _ in 0..10 {
    trip = any_trip(edit rng)
    stops = trip.calls.map(call => call.stop)
    timetable = Timetable { stops, trips: [trip], night_ends: [100_000] }
    var planner = Planner.new(timetable), updates = List<Update>()
    for _ in 0..6 {
      update = any_delay(edit rng, trip)
      planner.apply(update)
      updates.push(update)
      model = Model.new(timetable, updates)
      for at in 0..stops.size - 1 {
        offers = planner.plan(Query { from: :stop(stops[at]), to: stops[at + 1], leave_after: 0 })
        check(model, at, offers[0].itinerary.legs[0])
      }
    }
  }
}

test "each hop is shown at the times that the rules give" (seed: u64) {
  through_delays(seed, (model, at, leg) => {
    calls = model.trips[0].calls
    expect (leg.leaves, leg.arrives) == (calls[at].leaves, calls[at + 1].arrives)
  })
}
