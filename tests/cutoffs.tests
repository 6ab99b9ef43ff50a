// Gives an invented timetable some fixed cutoffs.

import ferry { Timetable }
import random { Rng }

// Half of the time, about half of the calls have one.
pub fn fix_some_cutoffs(edit rng: Rng, edit timetable: Timetable) {
  if rng.chance(0.5) { return }

  for edit trip in timetable.trips {
    for edit call in trip.calls { call.fixed_cutoff = rng.chance(0.5) }
  }
}
