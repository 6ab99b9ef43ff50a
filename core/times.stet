// When a trip is expected at each of its calls, given the delays that were reported. vessel.stet
// adds any wait for its vessel.

part of live

// A scheduled stop that's longer than this is a layover, which a late trip can cut to this long.
const shortest_layover_seconds = 10 * 60

// A trip can make up this much on one hop, or a quarter of the hop's scheduled time if that's more.
const catch_up_seconds = 5 * 60

spec fn ends_layovers_on_time(times: [Int], schedule: Trip, reports: [Report?]) -> Bool {
  times.size == 2 * schedule.calls.size and every at, call in schedule.calls {
    if call.leaves - call.arrives > 600
        and times[2 * at] <= call.leaves - 600
        and has_none_after(reports, 2 * at) {
      times[2 * at + 1] == call.leaves
    }
  }
}

spec fn has_none_after(reports: [Report?], event: Int) -> Bool {
  every other, report in reports { other <= event or report is none }
}

// Each event is as late as the trip's own news says, or as that says along with its wait.
spec fn are_settled(times: [Int], schedule: Trip, reports: [Report?], wait: Wait?) -> Bool {
  times.size == reports.size == 2 * schedule.calls.size and every event, time in times {
    time
      == max(time_by(schedule, reports, event), time_by(schedule, with_wait(reports, wait), event))
  }
}

// An event is as late as the delay that has carried to it, unless the trip then couldn't get to
// the next event by its time. If so it's as late as that allows, with no time made up under way.
spec fn time_by(schedule: Trip, reports: [Report?], event: Int) -> Int {
  require 0 <= event < reports.size == 2 * schedule.calls.size
  decreases reports.size - event

  scheduled = due_times(schedule)
  as_reported = scheduled[event] + news_for(schedule, reports, event).seconds
  if event + 1 == reports.size { return as_reported }

  next = time_by(schedule, reports, event + 1)
  if event % 2 == 0 { return min(as_reported, next) }

  due = scheduled[event + 1] - scheduled[event]
  made_up = due - (next - as_reported)
  if made_up < due and (made_up <= 300 or 4 * made_up <= due) { as_reported } else { next - due }
}

// When each event is due.
spec fn due_times(schedule: Trip) -> [Int] {
  opaque

  claim result.size == 2 * schedule.calls.size
  claim every at, call in schedule.calls {
    result[2 * at] == call.arrives and result[2 * at + 1] == call.leaves
  }

  claim if schedule.is_runnable() {
    every event in 1..result.size { result[event - 1] <= result[event] }
  }

  range_list(0, 2 * schedule.calls.size).map(event => {
    if event % 2 == 0 {
      schedule.calls[event / 2].arrives
    } else {
      schedule.calls[event / 2].leaves
    }
  })
}

// What's left of the newest report at an event or before it, or of the nearest on a tie.
spec fn news_for(schedule: Trip, reports: [Report?], event: Int) -> Report {
  require event < reports.size == 2 * schedule.calls.size
  decreases event + 1
  claim (result.issued == Int.min_value() and result.seconds == 0)
    or any earlier in 0..=event { reports[earlier]?.issued == result.issued }

  if event < 0 { return Report { issued: Int.min_value(), seconds: 0 } }

  carried = news_for(schedule, reports, event - 1)
  if reports[event] is some(here) and here.issued >= carried.issued { return here }

  call = schedule.calls[event / 2]
  if event % 2 == 0 { return carried }
  Report { ..carried, seconds: departure_after(call, call.arrives + carried.seconds) - call.leaves }
}

// When a trip leaves a call, if all that's known is when it arrives.
spec fn departure_after(call: Call, arrives: Int) -> Int {
  stop = call.leaves - call.arrives
  if stop > 600 { max(call.leaves, arrives + 600) } else { arrives + stop }
}

// The event is this late. From there on, each hop takes its scheduled time, and so does each stop
// but a layover.
spec fn LiveTrip.is_late_from(self, event: Int, seconds: Int) -> Bool {
  require 0 <= event < @times.size

  due = due_times(@schedule)
  @times[event] == due[event] + seconds and every later in event + 1..@times.size {
    if later % 2 == 0 {
      @times[later] == @times[later - 1] + due[later] - due[later - 1]
    } else {
      @times[later] == departure_after(@schedule.calls[later / 2], @times[later - 1])
    }
  }
}

fn scheduled_times(schedule: Trip) -> List<Int> {
  claim result == due_times(schedule)
  claim if schedule.is_runnable() { result.is_sorted() }

  var times = List<Int>()
  for call in schedule.calls {
    times.push(call.arrives)
    times.push(call.leaves)
  }

  times
}

// Gives each event the newest delay that was reported at it or before it, or the nearest on a tie.
// A layover absorbs what it can of a delay, and holds a trip that's early.
fn carried_delays(schedule: Trip, reports: [Report?]) -> List<Int> {
  proved require reports.size == 2 * schedule.calls.size
  claim result.size == reports.size
  claim every event, seconds in result { seconds == news_for(schedule, reports, event).seconds }

  var delays = List<Int>(), newest = Report { issued: Int.min_value(), seconds: 0 }
  for event, report in reports {
    invariant delays.size == event and newest == news_for(schedule, reports, event - 1)

    call = schedule.calls[event / 2]
    slack = call.leaves - call.arrives - shortest_layover_seconds
    ends_a_layover = event % 2 == 1 and slack > 0
    if ends_a_layover { newest.seconds = max(newest.seconds - slack, 0) }
    if report is some(here) and here.issued >= newest.issued { newest = here }
    delays.push(newest.seconds)
  }

  delays
}

// The news can have a trip leave a stop before it's there, or make a hop faster than it can. The
// delay further along is never the older news, so it's the earlier event that gives way.
fn expected_times(schedule: Trip, reports: [Report?]) -> List<Int> {
  proved require reports.size == 2 * schedule.calls.size
  claim result.size == reports.size
  claim every event, time in result { time == time_by(schedule, reports, event) }

  // No mix of delays makes a trip go back in time.
  claim if schedule.is_runnable() { result.is_sorted() }

  scheduled = scheduled_times(schedule)
  delays = carried_delays(schedule, reports)
  var times = List.filled_by(scheduled.size, event => scheduled[event] + delays[event])
  for next in reverse 1..times.size {
    invariant every i in 0..next - 1 { times[i] == scheduled[i] + delays[i] }
    invariant every i in next - 1..times.size { i < 0 or times[i] == time_by(schedule, reports, i) }

    event = next - 1
    is_arrival = event % 2 == 0
    running_time = scheduled[next] - scheduled[event]
    if is_arrival {
      times[event] = min(times[event], times[next])
    } else if not can_make_hop(running_time, times[next] - times[event]) {
      times[event] = times[next] - running_time
    }
  }

  times
}

fn can_make_hop(running_time: Int, seconds: Int) -> Bool {
  seconds > 0 and running_time - seconds <= max(catch_up_seconds, running_time / 4)
}
