// What follows from the rules for one trip and its vessel.

part of live

proof fn settled_times_keep_the_rules(
  times: [Int],
  schedule: Trip,
  reports: [Report?],
  vessel: Vessel,
  joins_at: Size?,
  wait: Wait?,
) {
  require schedule.is_runnable() and are_settled(times, schedule, reports, wait)
  require times.is_sorted() and is_wait_for(wait, schedule, reports, vessel, joins_at)
  claim ends_layovers_on_time(times, schedule, with_wait(reports, wait))
  claim waits_until_ready(times, schedule, reports, vessel, joins_at)

  waiting = with_wait(reports, wait)
  prove every at, call in schedule.calls {
    if has_none_after(waiting, 2 * at) { times[2 * at + 1] == departure_after(call, times[2 * at]) }
  } by {
    prove has_none_after(reports, 2 * at)
    nothing_gives_way(schedule, reports, 2 * at)
    nothing_gives_way(schedule, waiting, 2 * at)
  }

  if wait is some(Wait { event, report }) and every known in reports {
    known is none or (known is some(own) and own.issued < report.issued)
  } {
    nothing_gives_way(schedule, waiting, event)
  }
}

// Early closings make no difference to the vessel.
pub proof fn hands_on_alike(trip: LiveTrip, other: LiveTrip, vessel: Vessel) {
  require other.runs_like(trip) and trip.hands_on(vessel)
  claim other.hands_on(vessel)
}

// A trip with no news leaves its vessel at its last call, on time.
pub proof fn fresh_trip_hands_on(trip: LiveTrip, vessel: Vessel) {
  require trip.is_fresh()

  spec last = trip.stops.size - 1
  claim trip.hands_on(vessel)
    == (vessel == Vessel { stop: trip.stops[last], arrives: trip.schedule.calls[last].arrives })
}

// Delays make no difference to where a trip leaves its vessel.
pub proof fn ends_alike(trip: LiveTrip, vessel: Vessel, other: LiveTrip, others: Vessel) {
  require other.goes_like(trip) and trip.hands_on(vessel) and other.hands_on(others)
  claim vessel.stop == others.stop
}
