// A trip as it's running now: its schedule, with the delays and cancellations that were reported.
//
// Reports are kept and the times are worked out from them, so it doesn't matter in which order a
// feed delivers its news.

part news, times, cutoffs, vessel, proofs/times, proofs/vessel

import ./timetable { Call, Problem, Trip, max_seconds }

// An event is an arrival or a departure. Call n's arrival is event 2n, and its departure is 2n + 1.
pub type LiveTrip {
  pub readonly schedule: Trip,
  // The number of each call's stop.
  pub readonly stops: List<Size>,
  cancellation: Withdrawal,
  skips: List<Withdrawal>,
  // The newest delay that was reported for each event.
  reports: List<Report?>,
  relief: Relief,
  // Where the trips before this one have left its vessel.
  pub readonly vessel: Vessel,
  // The call at which the vessel joins the trip, or none if it can't.
  joins_at: Size?,
  // The trip's wait for its vessel, if it has one.
  wait: Wait?,
  // When each event is now expected.
  times: List<Int>,
  // Whether boarding at each call closes a second early. loops.stet says why.
  pub readonly closes_early: List<Bool>,
}
  claim @schedule.is_runnable()
  claim @stops.size == @schedule.calls.size and @skips.size == @stops.size
  claim @closes_early.size == @stops.size
  claim @reports.size == 2 * @stops.size and @times.size == 2 * @stops.size
  claim @joins_its_vessel()
  // No mix of delays makes a trip go back in time.
  claim @times.is_sorted()
  // The times are never out of date.
  claim is_wait_for(@wait, @schedule, @reports, @worked_by(), @joins_at)
  claim are_settled(@times, @schedule, @reports, @wait)
  // No hop makes up more than five minutes, or a quarter of its scheduled time if that's more.
  claim every at in 1..@stops.size {
    due = @schedule.calls[at].arrives - @schedule.calls[at - 1].leaves
    made_up = due - (@times[2 * at] - @times[2 * at - 1])
    made_up <= 300 or 4 * made_up <= due
  }
  // A trip that's in ten minutes before a layover ends leaves on time, unless there's news of that
  // departure or of a later call. A wait counts as such news.
  claim ends_layovers_on_time(@times, @schedule, with_wait(@reports, @wait))
  // Waiting for a vessel never makes any time earlier.
  claim every event, time in @times { time >= time_by(@schedule, @reports, event) }
  // It never leaves before its vessel is ready, unless it has a relief or news that's at least as
  // new.
  claim @has_relief() or waits_until_ready(@times, @schedule, @reports, @vessel, @joins_at)
  // Nobody can board until it has called where its vessel is, unless it has a relief.
  claim @has_relief() or every call in 0..@stops.size {
    if not @is_out_of_service(call) {
      any earlier in 0..=call { @stops[earlier] == @vessel.stop }
    }
  }

pub fn LiveTrip.new(schedule: Trip, take stops: List<Size>) -> LiveTrip {
  proved require schedule.is_runnable() and stops.size == schedule.calls.size
  claim result.schedule == schedule and result.stops == stops
  claim result.is_fresh() and result.is_at_its_start()

  vessel = Vessel { stop: stops[0] }
  times = scheduled_times(schedule)
  reports = List<Report?>.filled(times.size, none)
  LiveTrip {
    schedule,
    stops,
    cancellation: Withdrawal {},
    skips: List.filled(schedule.calls.size, Withdrawal {}),
    reports,
    relief: :unreported,
    vessel,
    joins_at: 0,
    wait: none,
    times,
    closes_early: List.filled(schedule.calls.size, false),
  }
}

pub spec fn LiveTrip.runs_as_scheduled(self) -> Bool {
  every at, call in @schedule.calls {
    @arrives(at) == call.arrives
      and @leaves(at) == call.leaves
      and @can_board(at) == not call.no_boarding
      and @can_alight(at) == not call.no_alighting
  }
}

// A trip that its vessel can't join counts as canceled too.
pub fn LiveTrip.is_canceled(self) -> Bool { @cancellation.is_withdrawn or @joins_at is none }

pub fn LiveTrip.arrives(self, call: Size) -> Int {
  require call < @stops.size
  claim never panics

  @times[2 * call]
}

pub fn LiveTrip.leaves(self, call: Size) -> Int {
  require call < @stops.size
  claim never panics

  @times[2 * call + 1]
}

pub spec fn LiveTrip.is_same_trip(self, other: LiveTrip) -> Bool {
  @schedule == other.schedule and @stops == other.stops
}

// The two are the same, but for which calls close early.
pub spec fn LiveTrip.runs_like(self, other: LiveTrip) -> Bool {
  @has_same_news(other)
    and @vessel == other.vessel
    and @joins_at == other.joins_at
    and @wait == other.wait
    and @times == other.times
}

pub fn LiveTrip.can_board(self, call: Size) -> Bool {
  require call < @stops.size
  claim never panics
  claim result == not (@is_out_of_service(call) or @schedule.calls[call].no_boarding)

  @serves(call) and not @schedule.calls[call].no_boarding
}

pub fn LiveTrip.can_alight(self, call: Size) -> Bool {
  require call < @stops.size
  claim never panics
  claim result == not (@is_out_of_service(call) or @schedule.calls[call].no_alighting)

  @serves(call) and not @schedule.calls[call].no_alighting
}

spec fn LiveTrip.is_out_of_service(self, call: Size) -> Bool {
  require call < @stops.size

  first = @joins_at else return true
  @cancellation.is_withdrawn or @skips[call].is_withdrawn or call < first
}

fn LiveTrip.serves(self, call: Size) -> Bool {
  first = @joins_at else return false
  first <= call and not @is_canceled() and not @skips[call].is_withdrawn
}

// Returns a call's position that came from outside, once it's known to be in this trip.
pub fn LiveTrip.checked_call(self, call: Int) -> Size fails Problem {
  if not 0 <= call < @stops.size {
    fail Problem { kind: :unknown_call, subject: "{@schedule.id}, call {call}" }
  }

  call
}
