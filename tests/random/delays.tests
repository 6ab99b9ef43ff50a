// Checks the times that a traveler is shown for one trip, under random news. The storms' days are
// too short for the rules that count in minutes, so these trips last hours.

import ferry { Call, Planner, Timetable, Trip, Update }
import random { Rng }
import ../support/draws { any_delay, any_duration }
import ../support/model { Model }
import ../support/queries { leaving }

fn any_long_trip(edit rng: Rng) -> Trip {
  var calls = List<Call>(), time = 36_000
  for number in 0..rng.between(2, 6) {
    leaves = time + any_duration(edit rng, 25)
    calls.push(Call { stop: "s{number}", arrives: time, leaves })
    time = leaves + any_duration(edit rng, 40)
  }

  Trip { id: "boat", calls }
}

test "each hop is shown at the times that the rules give" (seed: u64) {
  var rng = random.new(seed)
  for _ in 0..10 {
    trip = any_long_trip(edit rng)
    stops = trip.calls.map(call => call.stop)
    timetable = Timetable { stops, trips: [trip], night_ends: [100_000] }
    var planner = Planner.new(timetable), updates = List<Update>()
    for _ in 0..6 {
      change = any_delay(edit rng, trip, any_duration(edit rng, 40) - 600)
      update = Update { trip: trip.id, issued: rng.below(5), change }
      planner.apply(update)
      updates.push(update)
      calls = Model.new(timetable, updates).trips[0].calls
      for at in 0..stops.size - 1 {
        offers = planner.plan(leaving(stops[at], stops[at + 1], 0))
        leg = offers[0].itinerary.legs[0]
        expect (leg.leaves, leg.arrives) == (calls[at].leaves, calls[at + 1].arrives)
      }
    }
  }
}
