// What a feed can say of a trip, and how that's recorded.

part of live

pub data Update {
  trip: Text,
  // When the news was issued, in any unit. It's only compared with the trip's other updates.
  issued: Int,
  change: Change,
}

// A call is named by its position in the trip, from 0, since a trip may visit a stop twice.
pub type Change =
  // These delays carry on down the route, as far as a report that's at least as new, less what
  // each layover absorbs.
  | arrives_late(Delay)
  | leaves_late(Delay)
  | cancel
  | reinstate
  // The trip runs, but nobody can get on or off at this call.
  | skip_call(Int)
  | restore_call(Int)
  // Another vessel takes the trip, from its first call, and goes on to work the later ones.
  | relieve
  | withdraw_relief

pub spec fn Change.is_delay(self) -> Bool { self is :arrives_late(_) | :leaves_late(_) }

// The seconds are counted from the timetable, and are negative for a trip that's early.
pub data Delay { call: Int, seconds: Int }

data Report { issued: Int, seconds: Int }

// The latest word on whether a trip or a call has been taken out of service.
data Withdrawal { issued: Int = Int.min_value(), is_withdrawn: Bool = false }

// The latest word on whether another vessel takes a trip, and when that was issued.
type Relief = unreported | sent(Int) | withdrawn(Int)

// Nothing that's known could outrank an update.
pub spec fn LiveTrip.has_no_news(self) -> Bool {
  @cancellation == Withdrawal {}
    and @relief == :unreported
    and @wait is none
    and (every skip in @skips { skip == Withdrawal {} })
    and every report in @reports { report is none }
}

pub spec fn LiveTrip.has_same_news(self, other: LiveTrip) -> Bool {
  @is_same_trip(other)
    and @cancellation == other.cancellation
    and @skips == other.skips
    and @reports == other.reports
    and @relief == other.relief
}

pub spec fn LiveTrip.accepts(self, change: Change) -> Bool {
  match change {
    :arrives_late(delay) | :leaves_late(delay) =>
      0 <= delay.call < @stops.size and -max_seconds <= delay.seconds <= max_seconds
    :skip_call(call) | :restore_call(call) => 0 <= call < @stops.size
    :cancel | :reinstate | :relieve | :withdraw_relief => true
  }
}

// The news has been recorded, unless what was known of the same thing is newer, and nothing else
// has changed.
pub spec fn LiveTrip.has_taken(self, before: LiveTrip, issued: Int, change: Change) -> Bool {
  @schedule == before.schedule
    and @stops == before.stops
    and @cancellation.is_revision_of(
      before.cancellation,
      issued,
      change is :cancel,
      change is :reinstate,
    )
    and is_relief_after(@relief, before.relief, issued, change)
    and (every call, known in before.skips {
      is_skipped = change is :skip_call(named) and named == call
      is_restored = change is :restore_call(named) and named == call
      @skips[call].is_revision_of(known, issued, is_skipped, is_restored)
    })
    and every event, known in before.reports {
      if delay_at(change, event) is some(seconds) and (known?.issued else issued) <= issued {
        @reports[event] is some(report) and report.issued == issued and report.seconds == seconds
      } else {
        @reports[event] == known
      }
    }
}

spec fn Withdrawal.is_revision_of(
  self,
  known: Withdrawal,
  issued: Int,
  withdraws: Bool,
  undoes: Bool,
) -> Bool {
  if (withdraws and issued >= known.issued) or (undoes and issued > known.issued) {
    @issued == issued and @is_withdrawn == withdraws
  } else {
    self == known
  }
}

spec fn is_relief_after(relief: Relief, known: Relief, issued: Int, change: Change) -> Bool {
  (is_newer, is_as_new) = match known {
    :unreported => (true, true)
    :sent(before) | :withdrawn(before) => (issued > before, issued >= before)
  }

  match change {
    :relieve if is_newer => relief == :sent(issued)
    :withdraw_relief if is_as_new => relief == :withdrawn(issued)
    else => relief == known
  }
}

// The delay that a change reports for an event, if it's about that one.
spec fn delay_at(change: Change, event: Int) -> Int? {
  match change {
    :arrives_late(delay) if event == 2 * delay.call => delay.seconds
    :leaves_late(delay) if event == 2 * delay.call + 1 => delay.seconds
    else => none
  }
}

// No delay that's known is newer than this, and none that's further along is as new.
spec fn is_latest(reports: [Report?], event: Int, issued: Int) -> Bool {
  every other, report in reports {
    if report is some(known) {
      known.issued < issued or (known.issued == issued and other <= event)
    }
  }
}

pub fn LiveTrip.apply(edit self, issued: Int, change: Change) fails Problem {
  claim succeeds == (old self).accepts(change)
  claim if fails { identical(self, old self) }
  claim @vessel == old @vessel
  claim if change.is_delay() { @goes_like(old self) }

  // Old news never replaces newer news.
  claim if succeeds { @has_taken(old self, issued, change) }

  // The latest delay takes effect, and what no layover absorbs carries to the end of the trip,
  // unless the trip has a wait that's newer still.
  claim if succeeds
      and change is :arrives_late(delay)
      and is_latest(old @reports, 2 * delay.call, issued)
      and not @has_wait_newer_than(issued) {
    @is_late_from(2 * delay.call, delay.seconds)
  }

  claim if succeeds
      and change is :leaves_late(delay)
      and is_latest(old @reports, 2 * delay.call + 1, issued)
      and not @has_wait_newer_than(issued) {
    @is_late_from(2 * delay.call + 1, delay.seconds)
  }

  // Nobody gets on or off a canceled trip, or at a call that's skipped, unless that's old news.
  claim if change is :cancel and issued >= old @cancellation.issued {
    every at in 0..@stops.size { not @can_board(at) and not @can_alight(at) }
  }

  claim if succeeds and change is :skip_call(at) and issued >= (old @skips)[at].issued {
    not @can_board(at) and not @can_alight(at)
  }

  // A cancellation takes effect unless it's old news, and only a newer reinstatement undoes it.
  claim if change is :cancel and issued >= old @cancellation.issued { @is_canceled() }
  claim if old @cancellation.is_withdrawn and not @is_canceled() {
    change is :reinstate and issued > old @cancellation.issued
  }

  // Of a trip's own news, only a relief brings it back while its vessel can't join it.
  claim if old @joins_at is none and not @is_canceled() { change is :relieve }

  match change {
    :arrives_late(delay) => @report(2 * @checked_call(delay.call), issued, delay.seconds)
    :leaves_late(delay) => @report(2 * @checked_call(delay.call) + 1, issued, delay.seconds)
    :cancel => @cancellation.revise(issued, true)
    :reinstate => @cancellation.revise(issued, false)
    :skip_call(call) => @skips[@checked_call(call)].revise(issued, true)
    :restore_call(call) => @skips[@checked_call(call)].revise(issued, false)
    :relieve => @set_vessels(@vessel, @relief.revised(issued, false))
    :withdraw_relief => @set_vessels(@vessel, @relief.revised(issued, true))
  }
}

// A withdrawal wins a tie, since it's safer not to offer a ferry that may not sail.
fn outranks(issued: Int, is_withdrawn: Bool, known: Int) -> Bool {
  issued > known or (issued == known and is_withdrawn)
}

fn Withdrawal.revise(edit self, issued: Int, is_withdrawn: Bool) {
  if outranks(issued, is_withdrawn, @issued) { self = Withdrawal { issued, is_withdrawn } }
}

fn Relief.revised(self, issued: Int, is_withdrawn: Bool) -> Relief {
  match self {
    :sent(known) | :withdrawn(known) if not outranks(issued, is_withdrawn, known) => self
    else => if is_withdrawn { :withdrawn(issued) } else { :sent(issued) }
  }
}

fn Relief.takes_over(self) -> Bool { self is :sent(_) }

fn LiveTrip.report(edit self, event: Size, issued: Int, seconds: Int) fails Problem {
  if not -max_seconds <= seconds <= max_seconds {
    fail Problem { kind: :out_of_range, subject: "delay of {@schedule.id}" }
  }

  if @reports[event] is some(known) and known.issued > issued { return }
  vessel = working_vessel(@vessel, @relief, @stops)
  @reports[event] = Report { issued, seconds }
  (@wait, @times) = forecast(@schedule, @reports, vessel, @joins_at)
  proof if is_latest(@reports, event, issued) and not @has_wait_newer_than(issued) {
    latest_carries(self, event, Report { issued, seconds })
  }
}
