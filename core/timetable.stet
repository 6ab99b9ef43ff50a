// The timetable as the server hands it over, and the reasons that it can be refused.
//
// Every time is a count of seconds since 1970 in UTC, so midnight and clock changes need no
// special handling. The numbers are plain Ints, and are checked as they come in, so that a bad
// one from a feed is a failure that names its trip and not a stopped call.

// The last second of the year 9999. It bounds times and durations, so that their sums can't
// overflow.
pub const max_seconds = 253_402_300_799

pub data Timetable {
  // The id of every bus stop and pier.
  stops: List<Text>,
  trips: List<Trip>,
  walks: List<WalkingLink> = [],
  // When each night ends, such as 04:00 local time on each day, in any order. A fallback has to be
  // boarded by then. The last of them can't be before any scheduled departure.
  night_ends: List<Int>,
}

// One run of a bus or a ferry, on one date.
pub data Trip {
  id: Text,
  calls: List<Call>,
  // The trip that its vessel works just before this one.
  follows: Text? = none,
  // The fewest seconds from the vessel's arrival to its departure on this trip.
  turnaround: Int = 0,
}

// A trip's visit to a stop.
pub data Call {
  stop: Text,
  arrives: Int,
  leaves: Int,
  // How many seconds before it leaves a traveler has to be at the stop.
  cutoff: Int = 0,
  no_boarding: Bool = false,
  no_alighting: Bool = false,
  // The cutoff counts from the scheduled departure, and doesn't move with a delay.
  fixed_cutoff: Bool = false,
}

// A walk in one direction.
pub data WalkingLink { from: Text, to: Text, seconds: Int }

// Why a timetable, an update or a query was refused.
pub data Problem { kind: ProblemKind, subject: Text }

pub table ProblemKind | description: Str {
  unknown_stop        | "unknown stop"
  unknown_trip        | "unknown trip"
  unknown_call        | "unknown call"
  duplicate_stop      | "stop listed twice"
  duplicate_trip      | "trip listed twice"
  too_few_calls       | "trip with fewer than two calls"
  times_out_of_order  | "times go backward"
  out_of_range        | "time or duration out of range"
  after_last_night    | "departure after the last night's end"
  trip_canceled       | "aboard a canceled trip"
  followed_twice      | "trip followed twice"
  starts_elsewhere    | "trip doesn't start where the one that it follows ends"
  no_time_to_turn     | "turnaround longer than the timetable leaves"
  follows_in_a_ring   | "trips follow one another in a ring"
}

pub Problem is Shown {
  fn text(self) -> Text { "{@kind.description}: {@subject}" }
}

pub fn is_in_range(seconds: Int) -> Bool { 0 <= seconds <= max_seconds }

// The trip goes somewhere, its times never go backward, and boarding never closes after it has
// left.
internal spec fn Trip.is_runnable(self) -> Bool {
  @calls.size >= 2 and every at, call in @calls {
    call.cutoff >= 0
      and call.arrives <= call.leaves
      and (at == 0 or @calls[at - 1].leaves <= call.arrives)
  }
}

internal spec fn Trip.leaves_by(self, time: Int?) -> Bool {
  every at in 0..@calls.size - 1 { time is some(end) and @calls[at].leaves <= end }
}

// Refuses a trip that no vehicle could run, or one whose night isn't known.
internal fn Trip.check(self, last_night_end: Int?) fails Problem {
  claim if succeeds { @is_runnable() and @leaves_by(last_night_end) }

  if @calls.size < 2 { fail Problem { kind: :too_few_calls, subject: @id } }
  if @turnaround < 0 {
    fail Problem { kind: :out_of_range, subject: "turnaround of {@id}" }
  }

  for at, call in @calls {
    if @call_problem(at, last_night_end) is some(kind) {
      fail Problem { kind, subject: "{@id}, call {at} at {call.stop}" }
    }
  }
}

fn Trip.call_problem(self, at: Size, last_night_end: Int?) -> ProblemKind? {
  call = @calls[at]
  if not [call.arrives, call.leaves, call.cutoff].all(is_in_range) { return :out_of_range }
  if call.leaves < call.arrives { return :times_out_of_order }
  if at > 0 and call.arrives < @calls[at - 1].leaves { return :times_out_of_order }

  is_last = at == @calls.size - 1
  has_a_night = last_night_end is some(end) and call.leaves <= end
  if is_last or has_a_night { none } else { :after_last_night }
}

// One vessel can work the other trip and then this one, both as scheduled.
internal spec fn Trip.can_follow(self, other: Trip) -> Bool {
  @calls.first() is some(start)
    and other.calls.last() is some(end)
    and start.stop == end.stop
    and end.arrives + @turnaround <= start.leaves
}

internal fn Trip.check_after(self, followed: Trip) fails Problem {
  proved require @is_runnable() and followed.is_runnable()
  claim succeeds == @can_follow(followed)

  start = @calls[0]
  end = followed.calls[followed.calls.size - 1]
  subject = "{@id}, after {followed.id}"
  if start.stop != end.stop { fail Problem { kind: :starts_elsewhere, subject } }
  if @turnaround > start.leaves - end.arrives { fail Problem { kind: :no_time_to_turn, subject } }
}
