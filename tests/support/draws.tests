// Draws news, and the parts of an invented timetable, at random, for the tests in ../random.

import ferry { Call, Change, Timetable, Trip, Update }
import random { Rng }
import ./news { arrives_late, leaves_late }

pub fn any_stop(edit rng: Rng, stops: [Text]) -> Text { stops[rng.below(stops.size)] }

// Returns a multiple of five minutes, or a second or two more, so that limits are often just met.
pub fn any_duration(edit rng: Rng, max_minutes: Int) -> Int {
  300 * rng.between(0, max_minutes / 5) + if rng.chance(0.3) { rng.between(1, 2) } else { 0 }
}

// How many skips and delays there are for each update of any other kind, and how long a delay is.
pub data Weather { skips: Int = 1, delays: Int, any_seconds: fn(edit Rng) -> Int }

pub fn any_delay(edit rng: Rng, trip: Trip, seconds: Int) -> Change {
  call = rng.below(trip.calls.size)
  if rng.chance(0.5) { arrives_late(call, seconds) } else { leaves_late(call, seconds) }
}

pub fn any_update(edit rng: Rng, weather: Weather, trips: [Trip], issued: Int) -> Update {
  trip = trips[rng.below(trips.size)]
  change: Change = match rng.below(5 + weather.skips + weather.delays) {
    0 => :cancel
    1 => :reinstate
    2 => :relieve
    3 => :withdraw_relief
    4 => :restore_call(rng.below(trip.calls.size))
    kind if kind < 5 + weather.skips => :skip_call(rng.below(trip.calls.size))
    else => any_delay(edit rng, trip, weather.any_seconds(edit rng))
  }

  Update { trip: trip.id, issued, change }
}

// Half of the time, about half of the calls get a fixed cutoff.
pub fn fix_some_cutoffs(edit rng: Rng, edit timetable: Timetable) {
  if rng.chance(0.5) { return }

  for edit trip in timetable.trips {
    for edit call in trip.calls { call.fixed_cutoff = rng.chance(0.5) }
  }
}

// Half of the time, a few vessels go back the way that they came, some with no time to spare.
pub fn with_returns(edit rng: Rng, take timetable: Timetable) -> Timetable {
  if rng.chance(0.5) { return timetable }

  for _ in 0..4 {
    out = timetable.trips[rng.below(timetable.trips.size)]
    if timetable.trips.any(trip => trip.follows == out.id) { continue }

    slack = if rng.chance(0.5) { 0 } else { rng.below(8) }
    back = return_of(out, slack, rng.between(0, slack))
    if back.calls.all(call => timetable.night_ends.any(end => call.leaves <= end)) {
      timetable.trips.push(back)
    }
  }

  timetable
}

fn return_of(out: Trip, slack: Int, turnaround: Int) -> Trip {
  end = out.calls[out.calls.size - 1]
  mirror = 2 * end.arrives + slack
  calls = out.calls.reversed().map(call => {
    Call { ..call, arrives: max(mirror - call.leaves, 0), leaves: mirror - call.arrives }
  })

  Trip { id: "{out.id}, back", calls, follows: out.id, turnaround }
}
