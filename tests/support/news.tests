// Helpers for writing news, and for making a planner that has heard it.

import ferry { Change, Delay, Planner, Timetable, Update }

pub fn arrives_late(call: Int, seconds: Int) -> Change { :arrives_late(Delay { call, seconds }) }

pub fn leaves_late(call: Int, seconds: Int) -> Change { :leaves_late(Delay { call, seconds }) }

// For a test in which the issue time doesn't matter, or is always the same.
pub fn news_of(trip: Str, change: Change) -> Update { Update { trip, issued: 1, change } }

// Returns a planner that has heard some news, each piece of it newer than the one before.
pub fn planner_for(take timetable: Timetable, news: [(Str, Change)] = []) -> Planner {
  var updates = List<Update>()
  for issued, (trip, change) in news { updates.push(Update { trip, issued, change }) }
  delivered(timetable, updates)
}

// The same, for updates that have their own issue times. The test is run with the timetable listed
// both ways and the updates delivered in every order, since neither should make a difference.
pub fn delivered(take timetable: Timetable, take updates: List<Update>) -> Planner {
  if each(false, true) {
    timetable.stops.reverse()
    timetable.trips.reverse()
  }

  var planner = Planner.new(timetable)
  while not updates.is_empty() { planner.apply(updates.remove(each(0..updates.size))) }
  planner
}
