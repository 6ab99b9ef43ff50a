// A trip as it's running now: its schedule, with the delays and cancellations that were reported.
//
// Reports are kept and the times are worked out from them, so it doesn't matter in which order a
// feed delivers its news.

part vessel, proofs/vessel

import ./timetable { Call, Problem, Trip, max_seconds }

// A scheduled stop that's longer than this is a layover, which a late trip can cut to this long.
const turnaround_seconds = 10 * 60

// A trip can make up this much on one hop, or a quarter of the hop's scheduled time if that's more.
const catch_up_seconds = 5 * 60

pub data Update {
  trip: Text,
  // When the news was issued, in any unit. It's only compared with the trip's other updates.
  issued: Int,
  change: Change,
}

// A call is named by its position in the trip, from 0, since a trip may visit a stop twice.
pub type Change =
  // These delays carry on down the route, as far as a report that's at least as new, less what
  // each layover absorbs.
  | arrives_late(Delay)
  | leaves_late(Delay)
  | cancel
  | reinstate
  // The trip runs, but nobody can get on or off at this call.
  | skip_call(Int)
  | restore_call(Int)
  // Another vessel takes the trip, from its first call, and goes on to work the later ones.
  | relieve
  | withdraw_relief

pub spec fn Change.is_delay(self) -> Bool { self is :arrives_late(_) | :leaves_late(_) }

// The seconds are counted from the timetable, and are negative for a trip that's early.
pub data Delay { call: Int, seconds: Int }

// An event is an arrival or a departure. Call n's arrival is event 2n, and its departure is 2n + 1.
pub type LiveTrip {
  pub readonly schedule: Trip,
  // The number of each call's stop.
  pub readonly stops: List<Size>,
  cancellation: Withdrawal,
  skips: List<Withdrawal>,
  // The newest delay that was reported for each event.
  reports: List<Report?>,
  // The latest word on a relief, if there has been any.
  relief: Withdrawal?,
  // Where the trips before this one have left its vessel.
  pub readonly vessel: Vessel,
  // The call at which the vessel joins the trip, or none if it can't.
  joins_at: Size?,
  // The trip's wait for its vessel, if it has one.
  wait: Wait?,
  // When each event is now expected.
  times: List<Int>,
  // Whether boarding at each call closes a second early. loops.stet says why.
  pub readonly closes_early: List<Bool>,
}
  claim @schedule.is_runnable()
  claim @stops.size == @schedule.calls.size and @skips.size == @stops.size
  claim @closes_early.size == @stops.size
  claim @reports.size == 2 * @stops.size and @times.size == 2 * @stops.size
  claim @joins_its_vessel()
  // No mix of delays makes a trip go back in time.
  claim @times.is_sorted()
  // The times are never out of date.
  claim is_wait_for(@wait, @schedule, @reports, @worked_by(), @joins_at)
  claim are_settled(@times, @schedule, @reports, @wait)
  // No hop makes up more than five minutes, or a quarter of its scheduled time if that's more.
  claim every at in 1..@stops.size {
    due = @schedule.calls[at].arrives - @schedule.calls[at - 1].leaves
    made_up = due - (@times[2 * at] - @times[2 * at - 1])
    made_up <= 300 or 4 * made_up <= due
  }
  // A trip that's in ten minutes before a layover ends leaves on time, unless there's news of that
  // departure or of a later call. A wait counts as such news.
  claim ends_layovers_on_time(@times, @schedule, with_wait(@reports, @wait))
  // Waiting for a vessel never makes any time earlier.
  claim every event, time in @times { time >= time_by(@schedule, @reports, event) }
  // It never leaves before its vessel is ready, unless it has a relief or news that's at least as
  // new.
  claim @has_relief() or waits_until_ready(@times, @schedule, @reports, @vessel, @joins_at)
  // Nobody can board until it has called where its vessel is, unless it has a relief.
  claim @has_relief() or every call in 0..@stops.size {
    if not @is_out_of_service(call) {
      any earlier in 0..=call { @stops[earlier] == @vessel.stop }
    }
  }

data Report { issued: Int, seconds: Int }

// The latest word on whether a trip, a call or a relief has been taken out of service.
data Withdrawal { issued: Int = Int.min_value(), is_withdrawn: Bool = false }

spec fn ends_layovers_on_time(times: [Int], schedule: Trip, reports: [Report?]) -> Bool {
  times.size == 2 * schedule.calls.size and every at, call in schedule.calls {
    if call.leaves - call.arrives > 600
        and times[2 * at] <= call.leaves - 600
        and has_none_after(reports, 2 * at) {
      times[2 * at + 1] == call.leaves
    }
  }
}

spec fn has_none_after(reports: [Report?], event: Int) -> Bool {
  every other, report in reports { other <= event or report is none }
}

// Each event is as late as the trip's own news says, or as that says along with its wait.
spec fn are_settled(times: [Int], schedule: Trip, reports: [Report?], wait: Wait?) -> Bool {
  times.size == reports.size == 2 * schedule.calls.size and every event, time in times {
    time
      == max(time_by(schedule, reports, event), time_by(schedule, with_wait(reports, wait), event))
  }
}

// An event is as late as the delay that has carried to it, unless the trip then couldn't get to
// the next event by its time. If so it's as late as that allows, with no time made up under way.
spec fn time_by(schedule: Trip, reports: [Report?], event: Int) -> Int {
  require 0 <= event < reports.size == 2 * schedule.calls.size
  decreases reports.size - event

  scheduled = due_times(schedule)
  as_reported = scheduled[event] + news_for(schedule, reports, event).seconds
  if event + 1 == reports.size { return as_reported }

  next = time_by(schedule, reports, event + 1)
  if event % 2 == 0 { return min(as_reported, next) }

  due = scheduled[event + 1] - scheduled[event]
  made_up = due - (next - as_reported)
  if made_up < due and (made_up <= 300 or 4 * made_up <= due) { as_reported } else { next - due }
}

// When each event is due.
spec fn due_times(schedule: Trip) -> [Int] {
  opaque

  claim result.size == 2 * schedule.calls.size
  claim every at, call in schedule.calls {
    result[2 * at] == call.arrives and result[2 * at + 1] == call.leaves
  }

  claim if schedule.is_runnable() {
    every event in 1..result.size { result[event - 1] <= result[event] }
  }

  range_list(0, 2 * schedule.calls.size).map(event => {
    if event % 2 == 0 {
      schedule.calls[event / 2].arrives
    } else {
      schedule.calls[event / 2].leaves
    }
  })
}

// What's left of the newest report at an event or before it, or of the nearest on a tie.
spec fn news_for(schedule: Trip, reports: [Report?], event: Int) -> Report {
  require event < reports.size == 2 * schedule.calls.size
  decreases event + 1
  claim (result.issued == Int.min_value() and result.seconds == 0)
    or any earlier in 0..=event { reports[earlier]?.issued == result.issued }

  if event < 0 { return Report { issued: Int.min_value(), seconds: 0 } }

  carried = news_for(schedule, reports, event - 1)
  if reports[event] is some(here) and here.issued >= carried.issued { return here }

  call = schedule.calls[event / 2]
  if event % 2 == 0 { return carried }
  Report { ..carried, seconds: departure_after(call, call.arrives + carried.seconds) - call.leaves }
}

// When a trip leaves a call, if all that's known is when it arrives.
spec fn departure_after(call: Call, arrives: Int) -> Int {
  stop = call.leaves - call.arrives
  if stop > 600 { max(call.leaves, arrives + 600) } else { arrives + stop }
}

pub fn LiveTrip.new(schedule: Trip, take stops: List<Size>) -> LiveTrip {
  proved require schedule.is_runnable() and stops.size == schedule.calls.size
  claim result.schedule == schedule and result.stops == stops
  claim result.is_fresh() and result.is_at_its_start()

  vessel = Vessel { stop: stops[0] }
  times = scheduled_times(schedule)
  reports = List<Report?>.filled(times.size, none)
  LiveTrip {
    schedule,
    stops,
    cancellation: Withdrawal {},
    skips: List.filled(schedule.calls.size, Withdrawal {}),
    reports,
    relief: none,
    vessel,
    joins_at: 0,
    wait: none,
    times,
    closes_early: List.filled(schedule.calls.size, false),
  }
}

pub spec fn LiveTrip.runs_as_scheduled(self) -> Bool {
  every at, call in @schedule.calls {
    @arrives(at) == call.arrives
      and @leaves(at) == call.leaves
      and @can_board(at) == not call.no_boarding
      and @can_alight(at) == not call.no_alighting
  }
}

// Nothing that's known could outrank an update.
pub spec fn LiveTrip.has_no_news(self) -> Bool {
  @cancellation == Withdrawal {}
    and @relief is none
    and @wait is none
    and (every skip in @skips { skip == Withdrawal {} })
    and every report in @reports { report is none }
}

// A trip that its vessel can't join counts as canceled too.
pub fn LiveTrip.is_canceled(self) -> Bool { @cancellation.is_withdrawn or @joins_at is none }

pub fn LiveTrip.arrives(self, call: Size) -> Int {
  require call < @stops.size
  claim never panics

  @times[2 * call]
}

pub fn LiveTrip.leaves(self, call: Size) -> Int {
  require call < @stops.size
  claim never panics

  @times[2 * call + 1]
}

// Returns the last moment at which a traveler can reach the stop and still board.
pub fn LiveTrip.boarding_closes(self, call: Size) -> Int {
  require call < @stops.size
  claim result == @closing_time(call)

  // A trip that's early may be gone before a fixed cutoff.
  min(@cut_off_at(call), @leaves(call) - Int(@closes_early[call]))
}

// Returns whether the call's cutoff lets someone board at the second that the trip leaves.
pub fn LiveTrip.is_open_as_it_leaves(self, call: Size) -> Bool {
  require call < @stops.size

  @cut_off_at(call) >= @leaves(call)
}

fn LiveTrip.cut_off_at(self, call: Size) -> Int {
  require call < @stops.size

  due = @schedule.calls[call]
  departure = if due.fixed_cutoff { due.leaves } else { @leaves(call) }
  departure - due.cutoff
}

// Returns when the wait at the stop is taken to end. That moves with a delay even where the cutoff
// is fixed, since someone who has checked in is still on the pier.
pub fn LiveTrip.embarks(self, call: Size) -> Int {
  require call < @stops.size
  claim result == @embarking_time(call)

  @leaves(call) - max(@schedule.calls[call].cutoff, Int(@closes_early[call]))
}

// When boarding would close if the cutoff moved with the delay.
pub spec fn LiveTrip.embarking_time(self, call: Size) -> Int {
  require call < @stops.size

  cutoff = @schedule.calls[call].cutoff
  @leaves(call) - if cutoff == 0 and @closes_early[call] { 1 } else { cutoff }
}

// A wait for the trip at this call, from its arrival there, would be overnight.
pub spec fn LiveTrip.is_lying_over(self, call: Size, night_ends: [Int]) -> Bool {
  require call < @stops.size

  any end in night_ends { @arrives(call) <= end < @embarking_time(call) }
}

// A fixed cutoff closes at the printed time, unless the trip leaves by then.
pub spec fn LiveTrip.closing_time(self, call: Size) -> Int {
  require call < @stops.size

  due = @schedule.calls[call]
  if not due.fixed_cutoff { return @embarking_time(call) }

  printed = due.leaves - due.cutoff
  if printed < @leaves(call) { return printed }
  @leaves(call) - if @closes_early[call] { 1 } else { 0 }
}

pub fn LiveTrip.close_early(edit self, take calls: List<Bool>) {
  proved require calls.size == @stops.size
  claim @closes_early == calls and @runs_like(old self)

  @closes_early = calls
}

pub spec fn LiveTrip.is_same_trip(self, other: LiveTrip) -> Bool {
  @schedule == other.schedule and @stops == other.stops
}

pub spec fn LiveTrip.has_same_news(self, other: LiveTrip) -> Bool {
  @is_same_trip(other)
    and @cancellation == other.cancellation
    and @skips == other.skips
    and @reports == other.reports
    and @relief == other.relief
}

// The two are the same, but for which calls close early.
pub spec fn LiveTrip.runs_like(self, other: LiveTrip) -> Bool {
  @has_same_news(other)
    and @vessel == other.vessel
    and @joins_at == other.joins_at
    and @wait == other.wait
    and @times == other.times
}

pub fn LiveTrip.can_board(self, call: Size) -> Bool {
  require call < @stops.size
  claim never panics
  claim result == not (@is_out_of_service(call) or @schedule.calls[call].no_boarding)

  @serves(call) and not @schedule.calls[call].no_boarding
}

pub fn LiveTrip.can_alight(self, call: Size) -> Bool {
  require call < @stops.size
  claim never panics
  claim result == not (@is_out_of_service(call) or @schedule.calls[call].no_alighting)

  @serves(call) and not @schedule.calls[call].no_alighting
}

spec fn LiveTrip.is_out_of_service(self, call: Size) -> Bool {
  require call < @stops.size

  first = @joins_at else return true
  @cancellation.is_withdrawn or @skips[call].is_withdrawn or call < first
}

fn LiveTrip.serves(self, call: Size) -> Bool {
  first = @joins_at else return false
  first <= call and not @is_canceled() and not @skips[call].is_withdrawn
}

// Returns a call's position that came from outside, once it's known to be in this trip.
pub fn LiveTrip.checked_call(self, call: Int) -> Size fails Problem {
  if not 0 <= call < @stops.size {
    fail Problem { kind: :unknown_call, subject: "{@schedule.id}, call {call}" }
  }

  call
}

pub spec fn LiveTrip.accepts(self, change: Change) -> Bool {
  match change {
    :arrives_late(delay) | :leaves_late(delay) =>
      0 <= delay.call < @stops.size and -max_seconds <= delay.seconds <= max_seconds
    :skip_call(call) | :restore_call(call) => 0 <= call < @stops.size
    :cancel | :reinstate | :relieve | :withdraw_relief => true
  }
}

// The news has been recorded, unless what was known of the same thing is newer, and nothing else
// has changed.
pub spec fn LiveTrip.has_taken(self, before: LiveTrip, issued: Int, change: Change) -> Bool {
  @schedule == before.schedule
    and @stops == before.stops
    and @cancellation.is_revision_of(
      before.cancellation,
      issued,
      change is :cancel,
      change is :reinstate,
    )
    and is_relief_after(@relief, before.relief, issued, change)
    and (every call, known in before.skips {
      is_skipped = change is :skip_call(named) and named == call
      is_restored = change is :restore_call(named) and named == call
      @skips[call].is_revision_of(known, issued, is_skipped, is_restored)
    })
    and every event, known in before.reports {
      if delay_at(change, event) is some(seconds) and (known?.issued else issued) <= issued {
        @reports[event] is some(report) and report.issued == issued and report.seconds == seconds
      } else {
        @reports[event] == known
      }
    }
}

spec fn Withdrawal.is_revision_of(
  self,
  known: Withdrawal,
  issued: Int,
  withdraws: Bool,
  undoes: Bool,
) -> Bool {
  if (withdraws and issued >= known.issued) or (undoes and issued > known.issued) {
    @issued == issued and @is_withdrawn == withdraws
  } else {
    self == known
  }
}

spec fn is_relief_after(
  relief: Withdrawal?,
  known: Withdrawal?,
  issued: Int,
  change: Change,
) -> Bool {
  if change is not (:relieve | :withdraw_relief) { return relief == known }

  word = relief else return false
  before = known else return word == Withdrawal { issued, is_withdrawn: change is :withdraw_relief }
  word.is_revision_of(before, issued, change is :withdraw_relief, change is :relieve)
}

// The delay that a change reports for an event, if it's about that one.
spec fn delay_at(change: Change, event: Int) -> Int? {
  match change {
    :arrives_late(delay) if event == 2 * delay.call => delay.seconds
    :leaves_late(delay) if event == 2 * delay.call + 1 => delay.seconds
    else => none
  }
}

// No delay that's known is newer than this, and none that's further along is as new.
spec fn is_latest(reports: [Report?], event: Int, issued: Int) -> Bool {
  every other, report in reports {
    if report is some(known) {
      known.issued < issued or (known.issued == issued and other <= event)
    }
  }
}

// The event is this late. From there on, each hop takes its scheduled time, and so does each stop
// but a layover.
spec fn LiveTrip.is_late_from(self, event: Int, seconds: Int) -> Bool {
  require 0 <= event < @times.size

  due = due_times(@schedule)
  @times[event] == due[event] + seconds and every later in event + 1..@times.size {
    if later % 2 == 0 {
      @times[later] == @times[later - 1] + due[later] - due[later - 1]
    } else {
      @times[later] == departure_after(@schedule.calls[later / 2], @times[later - 1])
    }
  }
}

pub fn LiveTrip.apply(edit self, issued: Int, change: Change) fails Problem {
  claim succeeds == (old self).accepts(change)
  claim if succeeds { @has_taken(old self, issued, change) }
  claim if fails { identical(self, old self) }
  claim @vessel == old @vessel
  claim if change.is_delay() { @goes_like(old self) }

  // The latest delay takes effect, and what no layover absorbs carries to the end of the trip,
  // unless the trip has a wait that's newer still.
  claim if succeeds
      and change is :arrives_late(delay)
      and is_latest(old @reports, 2 * delay.call, issued)
      and not @has_wait_newer_than(issued) {
    @is_late_from(2 * delay.call, delay.seconds)
  }

  claim if succeeds
      and change is :leaves_late(delay)
      and is_latest(old @reports, 2 * delay.call + 1, issued)
      and not @has_wait_newer_than(issued) {
    @is_late_from(2 * delay.call + 1, delay.seconds)
  }

  // Nobody gets on or off a canceled trip, or at a call that's skipped, unless that's old news.
  claim if change is :cancel and issued >= old @cancellation.issued {
    every at in 0..@stops.size { not @can_board(at) and not @can_alight(at) }
  }

  claim if succeeds and change is :skip_call(at) and issued >= (old @skips)[at].issued {
    not @can_board(at) and not @can_alight(at)
  }

  // A cancellation takes effect unless it's old news, and only a newer reinstatement undoes it.
  claim if change is :cancel and issued >= old @cancellation.issued { @is_canceled() }
  claim if old @cancellation.is_withdrawn and not @is_canceled() {
    change is :reinstate and issued > old @cancellation.issued
  }

  // Of a trip's own news, only a relief brings it back while its vessel can't join it.
  claim if old @joins_at is none and not @is_canceled() { change is :relieve }

  // What's known of a cancellation, a skip or a delay is never replaced by older news.
  claim @cancellation == old @cancellation
    or @cancellation.issued == issued >= old @cancellation.issued
  claim @skips.size == (old @skips).size and every call, before in old @skips {
    @skips[call] == before or @skips[call].issued == issued >= before.issued
  }

  claim @reports.size == (old @reports).size and every event, before in old @reports {
    if before is some(known) and known.issued > issued { @reports[event] == before }
  }

  match change {
    :arrives_late(delay) => @report(2 * @checked_call(delay.call), issued, delay.seconds)
    :leaves_late(delay) => @report(2 * @checked_call(delay.call) + 1, issued, delay.seconds)
    :cancel => @cancellation.revise(issued, true)
    :reinstate => @cancellation.revise(issued, false)
    :skip_call(call) => @skips[@checked_call(call)].revise(issued, true)
    :restore_call(call) => @skips[@checked_call(call)].revise(issued, false)
    :relieve => @revise_relief(issued, false)
    :withdraw_relief => @revise_relief(issued, true)
  }
}

// A withdrawal wins a tie, since it's safer not to offer a ferry that may not sail.
fn Withdrawal.revise(edit self, issued: Int, is_withdrawn: Bool) {
  if issued > @issued or (issued == @issued and is_withdrawn) {
    self = Withdrawal { issued, is_withdrawn }
  }
}

fn LiveTrip.report(edit self, event: Size, issued: Int, seconds: Int) fails Problem {
  if not -max_seconds <= seconds <= max_seconds {
    fail Problem { kind: :out_of_range, subject: "delay of {@schedule.id}" }
  }

  if @reports[event] is some(known) and known.issued > issued { return }
  vessel = relief_or(@vessel, @relief, @stops)
  @reports[event] = Report { issued, seconds }
  (@wait, @times) = forecast(@schedule, @reports, vessel, @joins_at)
  proof if is_latest(@reports, event, issued) and not @has_wait_newer_than(issued) {
    latest_carries(self, event, Report { issued, seconds })
  }
}

proof fn latest_carries(trip: LiveTrip, event: Size, report: Report) {
  require trip.reports.get(event) is some(known) and known == report
  require is_latest(trip.reports, event, report.issued)
  require not trip.has_wait_newer_than(report.issued)
  claim trip.is_late_from(event, report.seconds)

  waiting = with_wait(trip.reports, trip.wait)
  prove every later in event..trip.times.size {
    news_for(trip.schedule, trip.reports, later).issued == report.issued
      and news_for(trip.schedule, waiting, later) == news_for(trip.schedule, trip.reports, later)
  }

  nothing_gives_way(trip.schedule, waiting, event)
}

// If no report further along is believed, each event from here on is as late as its news says.
proof fn nothing_gives_way(schedule: Trip, reports: [Report?], event: Int) {
  require schedule.is_runnable() and 0 <= event < reports.size == 2 * schedule.calls.size
  require every later in event + 1..reports.size {
    if reports[later] is some(known) { known.issued < news_for(schedule, reports, event).issued }
  }

  decreases reports.size - event
  claim every later in event..reports.size {
    time_by(schedule, reports, later)
      == due_times(schedule)[later] + news_for(schedule, reports, later).seconds
  }

  if event + 1 < reports.size { nothing_gives_way(schedule, reports, event + 1) }
}

fn scheduled_times(schedule: Trip) -> List<Int> {
  claim result == due_times(schedule)
  claim if schedule.is_runnable() { result.is_sorted() }

  var times = List<Int>()
  for call in schedule.calls {
    times.push(call.arrives)
    times.push(call.leaves)
  }

  times
}

// Gives each event the newest delay that was reported at it or before it, or the nearest on a tie.
// A layover absorbs what it can of a delay, and holds a trip that's early.
fn carried_delays(schedule: Trip, reports: [Report?]) -> List<Int> {
  proved require reports.size == 2 * schedule.calls.size
  claim result.size == reports.size
  claim every event, seconds in result { seconds == news_for(schedule, reports, event).seconds }

  var delays = List<Int>(), newest = Report { issued: Int.min_value(), seconds: 0 }
  for event, report in reports {
    invariant delays.size == event and newest == news_for(schedule, reports, event - 1)

    call = schedule.calls[event / 2]
    slack = call.leaves - call.arrives - turnaround_seconds
    ends_a_layover = event % 2 == 1 and slack > 0
    if ends_a_layover { newest.seconds = max(newest.seconds - slack, 0) }
    if report is some(here) and here.issued >= newest.issued { newest = here }
    delays.push(newest.seconds)
  }

  delays
}

// The news can have a trip leave a stop before it's there, or make a hop faster than it can. The
// delay further along is never the older news, so it's the earlier event that gives way.
fn expected_times(schedule: Trip, reports: [Report?]) -> List<Int> {
  proved require reports.size == 2 * schedule.calls.size
  claim result.size == reports.size
  claim every event, time in result { time == time_by(schedule, reports, event) }

  // No mix of delays makes a trip go back in time.
  claim if schedule.is_runnable() { result.is_sorted() }

  scheduled = scheduled_times(schedule)
  delays = carried_delays(schedule, reports)
  var times = List.filled_by(scheduled.size, event => scheduled[event] + delays[event])
  for next in reverse 1..times.size {
    invariant every i in 0..next - 1 { times[i] == scheduled[i] + delays[i] }
    invariant every i in next - 1..times.size { i < 0 or times[i] == time_by(schedule, reports, i) }

    event = next - 1
    is_arrival = event % 2 == 0
    running_time = scheduled[next] - scheduled[event]
    if is_arrival {
      times[event] = min(times[event], times[next])
    } else if not can_make_hop(running_time, times[next] - times[event]) {
      times[event] = times[next] - running_time
    }
  }

  times
}

fn can_make_hop(running_time: Int, seconds: Int) -> Bool {
  seconds > 0 and running_time - seconds <= max(catch_up_seconds, running_time / 4)
}
