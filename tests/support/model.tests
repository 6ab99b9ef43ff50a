// A slow, plain planner, written from the rules in SPEC.md, NOTES.md and README.md. It shares the
// library's types and none of its code, and tries every ride and walk again until nothing improves.

import ferry { Call, Delay, Itinerary, Journey, Leg, Query, Timetable, Trip, Update }

pub data Model {
  timetable: Timetable,
  trips: List<Trip>,
  // For each trip, how its vessel comes to it.
  duties: Map<Text, Duty> = Map(),
}

// The earliest time at which the traveler can be at each stop.
pub type Reach = Map<Text, Int>

// An offer's time and its number of transfers.
pub type Score = (Int, Int)

// The updates are in the order that they were delivered.
pub fn Model.new(timetable: Timetable, updates: [Update]) -> Model {
  var running = List<Trip>(), duties = Map<Text, Duty>()
  for trip in timetable.trips {
    (worked, _, duty) = with_its_vessel(timetable, updates, trip)
    running.push(with_fixed_cutoffs(trip, worked))
    duties[trip.id] = duty
  }

  trips = running.map(trip => {
    with_loop_cutoffs(trip, Model {
      timetable,
      trips: running.filter(other => other.id != trip.id),
      duties,
    })
  })

  Model { timetable, trips, duties }
}

// A fixed cutoff grows by the delay, or shrinks to nothing for a trip that's early.
fn with_fixed_cutoffs(schedule: Trip, take running: Trip) -> Trip {
  for at, due in schedule.calls {
    if due.fixed_cutoff {
      running.calls[at].cutoff = max(running.calls[at].leaves - closes(due), 0)
    }
  }

  running
}

// Boarding closes a second early at a call if someone could ride two hops or more from it, get off,
// and be back by the second that it leaves.
fn with_loop_cutoffs(trip: Trip, others: Model) -> Trip {
  var calls = copy trip.calls
  for at in 0..calls.size - 1 {
    on = trip.calls[at]
    var reach = exits(two_hops_on(trip, at, others).filter(off => off.arrives <= on.leaves))
    if reach.is_empty() { continue }

    for _ in others.timetable.stops { reach = others.after_a_ride(reach) }
    if reach.get(on.stop) == on.leaves { calls[at].cutoff = max(on.cutoff, 1) }
  }

  Trip { id: trip.id, calls }
}

// Returns the calls that are two hops or more on from one, along its trip and its vessel's later
// ones.
fn two_hops_on(trip: Trip, at: Int, others: Model) -> List<Call> {
  var calls = copy trip.calls[at + 2..]
  hops_left = (others.duty(trip.id).ends else 0) - at
  if hops_left <= 0 { return calls }

  for later in others.trips {
    Duty { boat, joins, .. } = others.duty(later.id)
    if not boat.finished.has(trip.id) or boat.arrives != trip.calls[at].leaves { continue }

    is_one_hop_on = hops_left == 1 and boat.stop == trip.calls[at + 1].stop
    for call in later.calls[joins + Int(is_one_hop_on)..] {
      // A trip may be due at its joining call before its boat is there.
      calls.push(Call { ..call, arrives: max(call.arrives, trip.calls[at].leaves) })
    }
  }

  calls
}

pub data Boat {
  stop: Text,
  arrives: Int? = none,
  // This is that of the newest delay of the trip that brought it.
  issued: Int = before_any_news,
  // The trips that it has worked since the news last put it in two places at once.
  finished: List<Text> = [],
}

// The boat that works a trip, and the calls at which it joins that and is left.
pub data Duty { boat: Boat, joins: Int, ends: Int? = none }

const before_any_news = -1_000_000

// Returns a trip as it runs, the vessel that the next trip follows, and the trip's duty.
fn with_its_vessel(timetable: Timetable, updates: [Update], trip: Trip) -> (Trip, Boat, Duty) {
  at_the_start = Boat { stop: trip.calls[0].stop }
  old_boat = match timetable.trips.first_where(other => trip.follows == other.id) {
    some(followed) => with_its_vessel(timetable, updates, followed).1
    none => at_the_start
  }

  // Issue times are spread out, so that a wait can be just older than the news that it ties with.
  var news = updates
    .filter(update => update.trip == trip.id)
    .map(update => { Update { ..update, issued: 2 * update.issued + 1 } })

  has_relief = news.any(update => update.change == :relieve)
    and not is_withdrawn(news, :withdraw_relief, :relieve)
  boat = if has_relief { at_the_start } else { old_boat }
  last = trip.calls.size - 1
  joins = trip.calls.find_where(call => call.stop == boat.stop) else last
  latest = news.map(update => update.issued + 1).max() else 0
  if joins == last {
    news.push(Update { trip: trip.id, issued: latest, change: :cancel })
  }

  for call in 0..joins {
    news.push(Update { trip: trip.id, issued: latest, change: :skip_call(call) })
  }

  alone = as_running(trip, news)
  if boat.arrives is some(arrives) and arrives + trip.turnaround > alone.calls[joins].leaves {
    wait = Delay { call: joins, seconds: arrives + trip.turnaround - trip.calls[joins].leaves }
    news.push(Update { trip: trip.id, issued: 2 * boat.issued, change: :leaves_late(wait) })
  }

  var running = as_running(trip, news)
  for at, call in alone.calls {
    running.calls[at].arrives = max(running.calls[at].arrives, call.arrives)
    running.calls[at].leaves = max(running.calls[at].leaves, call.leaves)
  }

  var duty = Duty { boat, joins }
  if boat.arrives is some(arrives) and running.calls[joins].leaves < arrives {
    duty.boat.finished = []
  }

  delays = news.filter(update => update.change is :arrives_late(_) | :leaves_late(_))
  issued = delays.map(update => update.issued.floor_div(2)).max() else before_any_news
  for at in reverse joins + 1..=last {
    if is_withdrawn(news, :cancel, :reinstate) { break }
    if is_withdrawn(news, :skip_call(at), :restore_call(at)) { continue }

    call = running.calls[at]
    finished = duty.boat.finished + [trip.id]
    return (
      running,
      Boat { stop: call.stop, arrives: call.arrives, issued, finished },
      Duty { ..duty, ends: at },
    )
  }

  (running, old_boat, duty)
}

fn as_running(trip: Trip, updates: [Update]) -> Trip {
  var calls = copy trip.calls
  for position, _ in trip.calls {
    edit call = calls[position]
    call.arrives += delay_at(trip, updates, (position, false))
    call.leaves += delay_at(trip, updates, (position, true))
    if is_withdrawn(updates, :cancel, :reinstate)
        or is_withdrawn(updates, :skip_call(position), :restore_call(position)) {
      call.no_boarding = true
      call.no_alighting = true
    }
  }

  for position in reverse 0..calls.size {
    if calls.get(position + 1)?.arrives is some(arrives) {
      due = trip.calls[position + 1].arrives - trip.calls[position].leaves
      takes = arrives - calls[position].leaves
      if takes <= 0 or due - takes > max(300, due / 4) { calls[position].leaves = arrives - due }
    }

    calls[position].arrives = min(calls[position].arrives, calls[position].leaves)
  }

  Trip { id: trip.id, calls }
}

// A place is a call's position, and whether it's the departure there.
fn delay_at(trip: Trip, updates: [Update], place: (Int, Bool)) -> Int {
  var reports = List<(Int, (Int, Bool), Int, Int)>()
  for delivered, update in updates {
    (delay, is_departure) = match update.change {
      :arrives_late(delay) => (delay, false)
      :leaves_late(delay) => (delay, true)
      else => continue
    }

    reported_at = (delay.call, is_departure)
    if reported_at <= place {
      reports.push((update.issued, reported_at, delivered, delay.seconds))
    }
  }

  (_, reported_at, _, seconds) = reports.max() else return 0

  // Each layover since the report ends on time, or ten minutes after the trip gets in.
  var delay = seconds
  for position, call in trip.calls {
    departure: (Int, Bool) = (position, true)
    if reported_at < departure <= place and call.leaves - call.arrives > 600 {
      delay = max(call.leaves, call.arrives + delay + 600) - call.leaves
    }
  }

  delay
}

fn is_withdrawn(updates: [Update], withdrawal: ferry.Change, undoing: ferry.Change) -> Bool {
  updates.any(update => {
    update.change == withdrawal
      and not updates.any(other => other.change == undoing and other.issued > update.issued)
  })
}

pub fn closes(call: Call) -> Int { call.leaves - call.cutoff }

// Returns when boarding would close at a running trip's call, if its cutoff moved with the delay.
pub fn Model.wait_ends(self, id: Str, position: Int) -> Int {
  call = @trip(id).calls[position]
  due = @schedule(id).calls[position]
  if call.leaves > due.leaves and due.fixed_cutoff { return call.leaves - due.cutoff }
  min(closes(call), call.leaves - due.cutoff)
}

fn improve(edit reach: Reach, stop: Str, time: Int) {
  if reach.get(stop) is some(known) and known <= time { return }
  reach[stop] = time
}

pub fn Model.trip(self, id: Str) -> Trip {
  @trips.first_where(trip => trip.id == id) else panic("no such trip")
}

fn Model.schedule(self, id: Str) -> Trip {
  @timetable.trips.first_where(trip => trip.id == id) else panic("no such trip")
}

pub fn Model.on_foot(self, from: Str, time: Int) -> Reach {
  @after_walking(Map.of_pairs([("{from}", time)]))
}

pub fn Model.after_walking(self, take start: Reach) -> Reach {
  var reach = start
  for _ in @timetable.stops {
    for walk in @timetable.walks {
      if reach.get(walk.from) is some(time) { improve(edit reach, walk.to, time + walk.seconds) }
    }
  }

  reach
}

pub fn Model.after_a_ride(self, before: Reach) -> Reach {
  var reach = copy before
  for trip in @trips {
    for position, call in trip.calls {
      ready = before.get(call.stop) else continue
      if call.no_boarding or ready > closes(call) { continue }
      for later in trip.calls[position + 1..] {
        if not later.no_alighting { improve(edit reach, later.stop, later.arrives) }
      }
    }
  }

  @after_walking(reach)
}

// Returns the arrivals that nothing beats, fewest transfers first.
pub fn Model.best_arrivals(self, from: Str, time: Int, to: Str) -> List<Score> {
  @best_onward(@after_a_ride(@on_foot(from, time)), to)
}

// The same, given where the traveler can get to with no transfers.
pub fn Model.best_onward(self, direct: Reach, to: Str) -> List<Score> {
  var reach = @after_walking(direct)
  var scores = List<Score>()
  for transfers, _ in @timetable.stops {
    if reach.get(to) is some(arrives) and scores.all(score => arrives < score.0) {
      scores.push((arrives, transfers))
    }

    reach = @after_a_ride(reach)
  }

  scores
}

// For someone aboard, returns when they'd reach each call from the next on, and the model that's
// left for them to use, which lacks their own trip if it's overdue.
pub fn Model.for_passenger(self, id: Str, next_call: Int, now: Int) -> (List<Call>, Model) {
  trip = @trip(id)
  overdue = max(now - trip.calls[next_call].leaves, 0)
  due = @schedule(id).calls
  delay_here = trip.calls[next_call].leaves - due[next_call].leaves
  var ahead = List<Call>()
  for at in next_call..due.size {
    call = trip.calls[at]
    further_delay = max(call.arrives - due[at].arrives - delay_here, 0)
    ahead.push(Call { ..call, arrives: max(call.arrives + max(overdue - further_delay, 0), now) })
  }

  (ahead, Model { ..self, trips: @trips.filter(other => other.id != id or overdue == 0) })
}

pub fn exits(calls: [Call]) -> Reach {
  var reach = Reach()
  for call in calls {
    if not call.no_alighting { improve(edit reach, call.stop, call.arrives) }
  }

  reach
}

// Returns the departures that nothing beats, fewest transfers first, by trying every second.
pub fn Model.best_departures(
  self,
  from: Str,
  earliest: Int,
  to: Str,
  deadline: Int,
) -> List<Score> {
  var scores = List<Score>()
  for time in reverse earliest..deadline + 1 {
    for (arrives, transfers) in @best_arrivals(from, time, to) {
      if arrives <= deadline and scores.all(score => transfers < score.1) {
        scores.insert(0, (time, transfers))
      }
    }
  }

  scores
}

// Follows an itinerary as a traveler would, and expects each thing that it says to be true.
pub fn Model.travel(self, itinerary: Itinerary, from: Str, ready: Int, to: Str) {
  expect itinerary.leaves >= ready
  expect @follow(itinerary.legs, from, itinerary.leaves, to) == itinerary.arrives
  expect itinerary.transfers == max(itinerary.legs.count(leg => leg.ride is not none) - 1, 0)

  // There's no slack before the first ride, so nobody is told to set off sooner than they must.
  first = itinerary.legs.find_where(leg => leg.ride is not none) else return
  walking = itinerary.legs[..first].sum(leg => leg.arrives - leg.leaves)
  expect itinerary.legs[first].ride?.boarding_closes == itinerary.leaves + walking
}

// Expects the legs to be possible, and returns when they end.
pub fn Model.follow(self, legs: [Leg], from: Str, ready: Int, to: Str) -> Int {
  var place = "{from}", time = ready
  for leg in legs {
    expect leg.from == place and leg.leaves >= time
    if leg.ride is some(ride) {
      trip = @trip(ride.trip)
      on = trip.calls[ride.from_call]
      off = trip.calls[ride.to_call]
      expect ride.from_call < ride.to_call and not on.no_boarding and not off.no_alighting
      expect (on.stop, on.leaves, off.stop, off.arrives)
        == (leg.from, leg.leaves, leg.to, leg.arrives)
      expect time <= closes(on) and ride.boarding_closes == closes(on)
    } else {
      expect @timetable.walks.any(walk => {
        walk.from == leg.from and walk.to == leg.to and walk.seconds == leg.arrives - leg.leaves
      })
    }

    place = leg.to
    time = leg.arrives
  }

  expect place == to and never_goes_back(legs) and @boards_no_finished_trip(legs)
  time
}

// A vessel works its trips in order, whatever their times say.
pub fn Model.boards_no_finished_trip(self, legs: [Leg]) -> Bool {
  var finished = Set<Text>()
  for ride in legs.filter_map(leg => leg.ride) {
    if finished.has(ride.trip) { return false }
    finished.extend(@duty(ride.trip).boat.finished)
  }

  true
}

pub fn Model.duty(self, id: Str) -> read Duty { @duties.get(id) else panic("no such trip") }

// A vehicle makes its calls in order, whatever their times say.
pub fn never_goes_back(legs: [Leg]) -> Bool {
  var reached = Map<Text, Int>()
  for ride in legs.filter_map(leg => leg.ride) {
    if reached.get(ride.trip) is some(call) and ride.from_call < call { return false }
    reached[ride.trip] = ride.to_call
  }

  true
}

// Returns the model with no boarding after a night's end.
fn Model.until(self, night_end: Int) -> Model {
  var trips = copy @trips
  for edit trip in trips {
    for position, edit call in trip.calls {
      if max(closes(call), @wait_ends(trip.id, position)) > night_end { call.no_boarding = true }
    }
  }

  Model { ..self, trips }
}

// Returns the model with each trip cut in two wherever it lies over.
fn Model.cut_at_nights(self) -> Model {
  var trips = List<Trip>()
  for trip in @trips {
    var first = 0
    for at in 1..trip.calls.size {
      if at == trip.calls.size - 1 or @lies_over(trip, at) {
        trips.push(Trip { id: trip.id, calls: trip.calls[first..at + 1] })
        first = at
      }
    }
  }

  Model { timetable: @timetable, trips }
}

fn Model.lies_over(self, trip: Trip, at: Int) -> Bool {
  @ends_a_night(trip.calls[at].arrives, @wait_ends(trip.id, at))
}

pub fn Model.lies_over_between(self, id: Str, on: Int, off: Int) -> Bool {
  for at in on + 1..off {
    if @lies_over(@trip(id), at) { return true }
  }

  false
}

// Expects a journey to have a connection for each boarding, with the right fallback and marks.
pub fn Model.check_connections(self, journey: Journey, query: Query) {
  var ready = query.leave_after, checked = 0
  for position, leg in journey.itinerary.legs {
    ride = leg.ride else {
      ready += leg.arrives - leg.leaves
      continue
    }

    closing = ride.boarding_closes else {
      ready = leg.arrives
      continue
    }

    connection = journey.connections[checked]
    is_waiting = checked > 0 or query.arrive_by is none or query.from is :aboard(_)
    waits_from = if is_waiting { ready } else { closing }
    spare = closing - ready
    expect connection.leg == position and connection.spare_minutes == spare / 60
    expect connection.is_overnight
      == (@ends_a_night(waits_from, @wait_ends(ride.trip, ride.from_call))
        or @lies_over_between(ride.trip, ride.from_call, ride.to_call))

    has_fallback = @check_fallback(connection.fallback, leg.from, ride, query.to)
    expect connection.is_last_tonight == not has_fallback
    expect connection.is_at_risk == (not has_fallback and spare < query.margin_minutes * 60)
    ready = leg.arrives
    checked += 1
  }

  expect journey.connections.size == checked
}

pub fn Model.ends_a_night(self, from: Int, until: Int) -> Bool {
  @timetable.night_ends.any(end => from <= end < until)
}

// Returns whether there's a way on that night, and expects the fallback to be the quickest.
fn Model.check_fallback(self, fallback: Itinerary?, stop: Str, ride: ferry.Ride, to: Str) -> Bool {
  closing = ride.boarding_closes else panic("only a boarding can be missed")
  score = @fallback_score(ride.trip, ride.from_call, closing, to)
  expect fallback.map(way => (way.arrives, way.transfers)) == score
  if fallback is some(way) {
    @until(@night_end(ride.trip, ride.from_call, closing)).travel(way, stop, closing + 1, to)
    for taken in way.legs.filter_map(leg => leg.ride) {
      expect not @lies_over_between(taken.trip, taken.from_call, taken.to_call)
    }
  }

  score is not none
}

// Returns the score of the quickest way on that night, for someone who has just missed a boarding.
pub fn Model.fallback_score(self, id: Str, call: Int, closing: Int, to: Str) -> Score? {
  night_end = @night_end(id, call, closing)
  if closing >= night_end { return none }
  tonight = @until(night_end).cut_at_nights()
  tonight.best_arrivals(@trip(id).calls[call].stop, closing + 1, to).last()
}

fn Model.night_end(self, id: Str, call: Int, closing: Int) -> Int {
  due = min(closes(@schedule(id).calls[call]), closing)
  @timetable.night_ends.filter(end => end >= due).min() else panic("no night")
}
