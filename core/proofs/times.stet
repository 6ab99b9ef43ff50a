// Why the latest delay carries to the end of its trip.

part of live

proof fn latest_carries(trip: LiveTrip, event: Size, report: Report) {
  require trip.reports.get(event) is some(known) and known == report
  require is_latest(trip.reports, event, report.issued)
  require not trip.has_wait_newer_than(report.issued)
  claim trip.is_late_from(event, report.seconds)

  waiting = with_wait(trip.reports, trip.wait)
  prove every later in event..trip.times.size {
    news_for(trip.schedule, trip.reports, later).issued == report.issued
      and news_for(trip.schedule, waiting, later) == news_for(trip.schedule, trip.reports, later)
  }

  nothing_gives_way(trip.schedule, waiting, event)
}

// If no report further along is believed, each event from here on is as late as its news says.
proof fn nothing_gives_way(schedule: Trip, reports: [Report?], event: Int) {
  require schedule.is_runnable() and 0 <= event < reports.size == 2 * schedule.calls.size
  require every later in event + 1..reports.size {
    if reports[later] is some(known) { known.issued < news_for(schedule, reports, event).issued }
  }

  decreases reports.size - event
  claim every later in event..reports.size {
    time_by(schedule, reports, later)
      == due_times(schedule)[later] + news_for(schedule, reports, later).seconds
  }

  if event + 1 < reports.size { nothing_gives_way(schedule, reports, event + 1) }
}
