// Draws the parts of an invented timetable at random, for the tests in ../random.

import ferry { Call, Timetable, Trip }
import random { Rng }

// Returns a multiple of five minutes, or a second or two more, so that limits are often just met.
pub fn any_duration(edit rng: Rng, max_minutes: Int) -> Int {
  300 * rng.between(0, max_minutes / 5) + if rng.chance(0.3) { rng.between(1, 2) } else { 0 }
}

// Half of the time, about half of the calls get a fixed cutoff.
pub fn fix_some_cutoffs(edit rng: Rng, edit timetable: Timetable) {
  if rng.chance(0.5) { return }

  for edit trip in timetable.trips {
    for edit call in trip.calls { call.fixed_cutoff = rng.chance(0.5) }
  }
}

// Half of the time, a few vessels go back the way that they came, some with no time to spare.
pub fn with_returns(edit rng: Rng, take timetable: Timetable) -> Timetable {
  if rng.chance(0.5) { return timetable }

  for _ in 0..4 {
    out = timetable.trips[rng.below(timetable.trips.size)]
    if timetable.trips.any(trip => trip.follows == out.id) { continue }

    slack = if rng.chance(0.5) { 0 } else { rng.below(8) }
    back = return_of(out, slack, rng.between(0, slack))
    if back.calls.all(call => timetable.night_ends.any(end => call.leaves <= end)) {
      timetable.trips.push(back)
    }
  }

  timetable
}

fn return_of(out: Trip, slack: Int, turnaround: Int) -> Trip {
  end = out.calls[out.calls.size - 1]
  mirror = 2 * end.arrives + slack
  calls = out.calls.reversed().map(call => {
    Call { ..call, arrives: max(mirror - call.leaves, 0), leaves: mirror - call.arrives }
  })

  Trip { id: "{out.id}, back", calls, follows: out.id, turnaround }
}
