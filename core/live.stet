// A trip as it's running now: its schedule, with the delays and cancellations that were reported.
//
// Reports are kept and the times are worked out from them, so it doesn't matter in which order a
// feed delivers its news.

import ./timetable { Problem, Trip, max_seconds }

pub data Update {
  trip: Text,
  // When the news was issued, in any unit. It's only compared with the trip's other updates.
  issued: Int,
  change: Change,
}

// A call is named by its position in the trip, from 0, since a trip may visit a stop twice.
pub type Change =
  // These delays carry on down the route, as far as a report that's at least as new.
  | arrives_late(Delay)
  | leaves_late(Delay)
  | cancel
  | reinstate
  // The trip runs, but nobody can get on or off at this call.
  | skip_call(Int)
  | restore_call(Int)

// The seconds are counted from the timetable, and are negative for a trip that's early.
pub data Delay { call: Int, seconds: Int }

// An event is an arrival or a departure. Call n's arrival is event 2n, and its departure is 2n + 1.
pub type LiveTrip {
  pub readonly schedule: Trip,
  // The number of each call's stop.
  pub readonly stops: List<Size>,
  cancellation: Withdrawal,
  skips: List<Withdrawal>,
  // The newest delay that was reported for each event.
  reports: List<Report?>,
  // When each event is now expected.
  times: List<Int>,
}

data Report { issued: Int, seconds: Int }

// The latest word on whether a trip or a call has been taken out of service.
data Withdrawal { issued: Int = Int.min_value(), is_withdrawn: Bool = false }

pub fn LiveTrip.new(schedule: Trip, take stops: List<Size>) -> LiveTrip {
  times = scheduled_times(schedule)
  LiveTrip {
    schedule,
    stops,
    cancellation: Withdrawal {},
    skips: List.filled(schedule.calls.size, Withdrawal {}),
    reports: List<Report?>.filled(times.size, none),
    times,
  }
}

pub fn LiveTrip.is_canceled(self) -> Bool { @cancellation.is_withdrawn }

pub fn LiveTrip.arrives(self, call: Size) -> Int { @times[2 * call] }

pub fn LiveTrip.leaves(self, call: Size) -> Int { @times[2 * call + 1] }

// Returns the last moment at which a traveler can reach the stop and still board.
pub fn LiveTrip.boarding_closes(self, call: Size) -> Int {
  @leaves(call) - @schedule.calls[call].cutoff
}

pub fn LiveTrip.can_board(self, call: Size) -> Bool {
  @serves(call) and not @schedule.calls[call].no_boarding
}

pub fn LiveTrip.can_alight(self, call: Size) -> Bool {
  @serves(call) and not @schedule.calls[call].no_alighting
}

fn LiveTrip.serves(self, call: Size) -> Bool {
  not @is_canceled() and not @skips[call].is_withdrawn
}

// Returns a call's position that came from outside, once it's known to be in this trip.
pub fn LiveTrip.checked_call(self, call: Int) -> Size fails Problem {
  if not 0 <= call < @stops.size {
    fail Problem { kind: :unknown_call, subject: "{@schedule.id}, call {call}" }
  }

  call
}

pub fn LiveTrip.apply(edit self, issued: Int, change: Change) fails Problem {
  claim if fails { identical(self, old self) }

  // A cancellation takes effect unless it's old news, and only a newer reinstatement undoes it.
  claim if change is :cancel and issued >= old @cancellation.issued { @is_canceled() }
  claim if (old self).is_canceled() and not @is_canceled() {
    change is :reinstate and issued > old @cancellation.issued
  }

  // What's known of a cancellation, a skip or a delay is never replaced by older news.
  claim @cancellation == old @cancellation
    or @cancellation.issued == issued >= old @cancellation.issued
  claim @skips.size == (old @skips).size and every call, before in old @skips {
    @skips[call] == before or @skips[call].issued == issued >= before.issued
  }

  claim @reports.size == (old @reports).size and every event, before in old @reports {
    if before is some(known) and known.issued > issued { @reports[event] == before }
  }

  match change {
    :arrives_late(delay) => @report(2 * @checked_call(delay.call), issued, delay.seconds)
    :leaves_late(delay) => @report(2 * @checked_call(delay.call) + 1, issued, delay.seconds)
    :cancel => @cancellation.revise(issued, true)
    :reinstate => @cancellation.revise(issued, false)
    :skip_call(call) => @skips[@checked_call(call)].revise(issued, true)
    :restore_call(call) => @skips[@checked_call(call)].revise(issued, false)
  }
}

// A withdrawal wins a tie, since it's safer not to offer a ferry that may not sail.
fn Withdrawal.revise(edit self, issued: Int, is_withdrawn: Bool) {
  if issued > @issued or (issued == @issued and is_withdrawn) {
    self = Withdrawal { issued, is_withdrawn }
  }
}

fn LiveTrip.report(edit self, event: Size, issued: Int, seconds: Int) fails Problem {
  if not -max_seconds <= seconds <= max_seconds {
    fail Problem { kind: :out_of_range, subject: "delay of {@schedule.id}" }
  }

  if @reports[event] is some(known) and known.issued > issued { return }
  @reports[event] = Report { issued, seconds }
  @times = expected_times(scheduled_times(@schedule), carried_delays(@reports))
}

fn scheduled_times(schedule: Trip) -> List<Int> {
  schedule.calls.flat_map(call => [call.arrives, call.leaves])
}

// Gives each event the newest delay that was reported at it or before it, or the nearest on a tie.
fn carried_delays(reports: [Report?]) -> List<Int> {
  var delays = List<Int>(), newest = Report { issued: Int.min_value(), seconds: 0 }
  for report in reports {
    if report is some(here) and here.issued >= newest.issued { newest = here }
    delays.push(newest.seconds)
  }

  delays
}

// A trip that has made up time can seem to reach a stop before it left the last one. The delay
// further along is never the older news, so it's the earlier event that gives way.
fn expected_times(scheduled: [Int], delays: [Int]) -> List<Int> {
  // No mix of delays makes a trip go back in time.
  claim if scheduled.is_sorted() { result.is_sorted() }

  var times = List.filled_by(scheduled.size, event => scheduled[event] + delays[event])
  for next in reverse 1..times.size {
    invariant if scheduled.is_sorted() {
      every i in next..times.size { times[i - 1] <= times[i] }
    }

    event = next - 1
    if times[event] < times[next] { continue }

    is_departure = event % 2 == 1
    running_time = if is_departure { scheduled[next] - scheduled[event] } else { 0 }
    times[event] = times[next] - running_time
  }

  times
}
