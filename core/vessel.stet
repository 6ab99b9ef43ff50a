// What a trip makes of the vessel that it's given, and where it leaves that for the next one.

part of live

// Where a vessel is between two of its trips.
pub data Vessel {
  stop: Size,
  // When it's expected there, or none if it has yet to work a trip, and is ready at any time.
  arrives: Int? = none,
  // When the newest delay of the trip that brought it was issued, counting any wait of that trip.
  issued: Int = Int.min_value(),
}

// A wait counts as a report of the departure from the joining call.
data Wait { event: Size, report: Report }

spec fn LiveTrip.has_relief(self) -> Bool { @relief is :sent(_) }

// The vessel that works the trip. A relief is at its first stop, ready at any time.
spec fn LiveTrip.worked_by(self) -> Vessel {
  if @has_relief() { Vessel { stop: @stops[0] } } else { @vessel }
}

fn working_vessel(vessel: Vessel, relief: Relief, stops: [Size]) -> Vessel {
  if relief.takes_over() { Vessel { stop: stops[0] } } else { vessel }
}

// The trip is joined at its first call at the vessel's stop, unless that's its last.
spec fn LiveTrip.joins_its_vessel(self) -> Bool {
  stop = @worked_by().stop
  end = @joins_at else @stops.size - 1
  end < @stops.size
    and (every call in 0..end { @stops[call] != stop })
    and if @joins_at is some(call) { call < @stops.size - 1 and @stops[call] == stop }
}

fn joining_call(stops: [Size], vessel: Vessel) -> Size? {
  stops[..stops.size - 1].find(vessel.stop)
}

pub spec fn LiveTrip.is_at_its_start(self) -> Bool { @vessel == Vessel { stop: @stops[0] } }

// The two are joined at the same call and make the same ones after it, though maybe at other times.
pub spec fn LiveTrip.goes_like(self, other: LiveTrip) -> Bool {
  @is_same_trip(other)
    and @cancellation == other.cancellation
    and @skips == other.skips
    and @vessel.stop == other.vessel.stop
    and @joins_at == other.joins_at
}

// The trip is as the timetable has it.
pub spec fn LiveTrip.is_fresh(self) -> Bool {
  @runs_as_scheduled() and @has_no_news() and @joins_at == 0
}

spec fn LiveTrip.is_in_time_for(self, vessel: Vessel) -> Bool {
  vessel.stop == @stops[0]
    and vessel.arrives is some(arrives)
    and arrives + @schedule.turnaround <= @schedule.calls[0].leaves
}

pub fn LiveTrip.take_vessel(edit self, vessel: Vessel) {
  claim @vessel == vessel and @has_same_news(old self)
  claim if vessel.stop == old @vessel.stop { @goes_like(old self) }
  claim if (old self).is_fresh() and @is_in_time_for(vessel) { @is_fresh() }

  @set_vessels(vessel, @relief)
}

fn LiveTrip.set_vessels(edit self, vessel: Vessel, relief: Relief) {
  working = working_vessel(vessel, relief, @stops)
  @vessel = vessel
  @relief = relief
  @joins_at = joining_call(@stops, working)
  (@wait, @times) = forecast(@schedule, @reports, working, @joins_at)
}

// The trip waits just if its vessel is ready later than it would leave on its own news.
spec fn is_wait_for(
  wait: Wait?,
  schedule: Trip,
  reports: [Report?],
  vessel: Vessel,
  joins_at: Size?,
) -> Bool {
  call = joins_at else return wait is none
  arrives = vessel.arrives else return wait is none
  if not 2 * call < reports.size == 2 * schedule.calls.size { return false }

  ready = arrives + schedule.turnaround
  if ready <= time_by(schedule, reports, 2 * call + 1) { return wait is none }
  wait is some(Wait { event, report })
    and event == 2 * call + 1
    and report.issued == vessel.issued
    and schedule.calls[call].leaves + report.seconds == ready
}

// The wait is among the reports, unless one that would carry to its event is at least as new.
spec fn with_wait(reports: [Report?], wait: Wait?) -> [Report?] {
  Wait { event, report } = wait else return reports
  is_outranked = any earlier, known in reports {
    earlier <= event and known is some(own) and own.issued >= report.issued
  }

  if is_outranked or event >= reports.size { reports } else { reports.with_item_at(event, report) }
}

spec fn LiveTrip.has_wait_newer_than(self, issued: Int) -> Bool {
  @wait is some(wait) and wait.report.issued > issued
}

// From the joining call on, the trip leaves once its vessel is ready, unless it has a delay of its
// own that's as new as the vessel's.
spec fn waits_until_ready(
  times: [Int],
  schedule: Trip,
  reports: [Report?],
  vessel: Vessel,
  joins_at: Size?,
) -> Bool {
  first = joins_at else return true
  arrives = vessel.arrives else return true
  (any report in reports { report is some(own) and own.issued >= vessel.issued })
    or every event, time in times { event <= 2 * first or time >= arrives + schedule.turnaround }
}

// Returns a trip's wait for its vessel, if it has one, and when each event is then expected.
fn forecast(
  schedule: Trip,
  reports: [Report?],
  vessel: Vessel,
  joins_at: Size?,
) -> (Wait?, List<Int>) {
  proved require schedule.is_runnable() and reports.size == 2 * schedule.calls.size
  proved require (joins_at else 0) < schedule.calls.size
  claim is_wait_for(result.0, schedule, reports, vessel, joins_at)
  claim are_settled(result.1, schedule, reports, result.0) and result.1.is_sorted()
  claim ends_layovers_on_time(result.1, schedule, with_wait(reports, result.0))
      and waits_until_ready(result.1, schedule, reports, vessel, joins_at) by {
    settled_times_keep_the_rules(result.1, schedule, reports, vessel, joins_at, result.0)
  }

  own_times = expected_times(schedule, reports)
  wait = wait_for(schedule, own_times, vessel, joins_at) else return (none, own_times)

  // The trip's own news wins a tie, though a report would otherwise win by being the nearer.
  if newest_issue(reports[..wait.event + 1]) is some(own) and own >= wait.report.issued {
    return (wait, own_times)
  }

  var all_reports = copy reports
  all_reports[wait.event] = wait.report
  times = expected_times(schedule, all_reports)
  (wait, List.filled_by(times.size, event => max(times[event], own_times[event])))
}

fn wait_for(schedule: Trip, own_times: [Int], vessel: Vessel, joins_at: Size?) -> Wait? {
  call = try joins_at
  event = 2 * call + 1
  ready = (try vessel.arrives) + schedule.turnaround
  if ready <= own_times[event] { return none }

  seconds = ready - schedule.calls[call].leaves
  Wait { event, report: Report { issued: vessel.issued, seconds } }
}

fn newest_issue(reports: [Report?]) -> Int? { reports.filter_map(report => report?.issued).max() }

// The trip runs, and this is its last unskipped call, which comes after the joining one.
spec fn LiveTrip.ends_at(self, call: Int) -> Bool {
  not @cancellation.is_withdrawn
    and @joins_at is some(first)
    and first < call < @skips.size
    and not @skips[call].is_withdrawn
    and every later in call + 1..@skips.size { @skips[later].is_withdrawn }
}

// The trip leaves its vessel where it ends. If it goes nowhere, the later trips follow the vessel
// as it was, and not a relief.
pub spec fn LiveTrip.hands_on(self, vessel: Vessel) -> Bool {
  opaque

  (vessel == @vessel or any call in 0..@stops.size { @ends_at(call) })
    and every call in 0..@stops.size {
      if @ends_at(call) {
        vessel.stop == @stops[call]
          and vessel.arrives == @arrives(call)
          and @has_newest_delay_of(vessel.issued)
      }
    }
}

// The trip's newest delay was issued at this time, counting its wait. If it has none, a wait for it
// is older than any news.
spec fn LiveTrip.has_newest_delay_of(self, issued: Int) -> Bool {
  not @has_wait_newer_than(issued)
    and (every report in @reports { (report?.issued else issued) <= issued })
    and (issued == Int.min_value()
      or @wait?.report.issued == issued
      or any report in @reports { report?.issued == issued })
}

pub fn LiveTrip.vessel_after(self) -> Vessel {
  claim @hands_on(result)

  last = @last_call() else return @vessel
  reported = newest_issue(@reports) else Int.min_value()
  issued = max(reported, @wait?.report.issued else reported)
  Vessel { stop: @stops[last], arrives: @arrives(last), issued }
}

// Returns the call at which the trip leaves its vessel, or none if it goes nowhere.
pub fn LiveTrip.last_call(self) -> Size? {
  claim never panics
  claim if result is some(call) { 0 < call < @stops.size }
  claim every call in 0..@stops.size { (result == call) == @ends_at(call) }

  first = try @joins_at
  last = try @skips.find_last_where(skip => not skip.is_withdrawn)
  if @is_canceled() or last <= first { none } else { last }
}

pub fn LiveTrip.ends_in_no_time(self) -> Bool {
  claim never panics

  @last_call() is some(last) and @leaves(last - 1) == @arrives(last)
}

// Returns the call from which the vessel of the earlier trips works this one. That's none if it has
// a relief, or if the news has it leave before the vessel is in.
pub fn LiveTrip.carries_on_from(self) -> Size? {
  claim never panics

  if @relief.takes_over() { return none }
  first = try @joins_at
  if @leaves(first) < try @vessel.arrives { none } else { first }
}

// Returns whether the next trip is handed the same vessel as this one, and in the same second.
pub fn LiveTrip.hands_on_at_once(self) -> Bool {
  claim never panics

  second = @vessel.arrives else return false
  last = @last_call() else return true
  @carries_on_from() is not none and @arrives(last) == second
}
