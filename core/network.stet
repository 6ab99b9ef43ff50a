// A timetable that has been checked and is kept up to date, with its stops and trips numbered.

part proofs/network

import ./live { LiveTrip, Update, Vessel, ends_alike, fresh_trip_hands_on, hands_on_alike }
import ./timetable { Problem, Timetable, Trip, WalkingLink, is_in_range }

pub type Network {
  pub readonly stops: List<Text> = [],
  pub readonly trips: List<LiveTrip> = [],
  // The quickest link from one stop to another.
  pub readonly links: Map<(Size, Size), Int> = Map(),
  pub readonly stop_numbers: Map<Text, Size> = Map(),
  pub readonly trip_numbers: Map<Text, Size> = Map(),
  pub readonly night_ends: List<Int>,
  // For each trip that's followed, the one that its vessel works next.
  pub readonly followers: Map<Size, Size> = Map(),
}
  // Ids and numbers name the same stops and trips.
  claim every number, id in @stops { @stop_numbers.get(id) == number }
  claim every id, number in @stop_numbers { number < @stops.size and @stops[number] == id }
  claim every number, trip in @trips { @trip_numbers.get(trip.schedule.id) == number }
  claim every id, number in @trip_numbers {
    number < @trips.size and @trips[number].schedule.id == id
  }
  claim every trip in @trips {
    every at, stop in trip.stops {
      stop < @stops.size and @stops[stop] == trip.schedule.calls[at].stop
    }
  }
  claim every ends, seconds in @links {
    ends.0 < @stops.size and ends.1 < @stops.size and seconds >= 0
  }
  claim every followed, follower in @followers {
    followed < @trips.size
      and follower < @trips.size
      and @trips[follower].schedule.follows == @trips[followed].schedule.id
  }
  claim @night_ends.is_sorted()
  // Every scheduled departure has a night.
  claim every trip in @trips { trip.schedule.leaves_by(@night_ends.last()) }

// A walking link between numbered stops.
pub data Link { from: Size, to: Size, seconds: Int }

// The network has just the timetable's stops, trips and nights, and the quickest of its walks.
pub spec fn Network.is_fresh_from(self, timetable: Timetable) -> Bool {
  @stops == timetable.stops
    and @night_ends == timetable.night_ends.sorted()
    and @has_trips(timetable.trips)
    and @has_walks(timetable.walks)
}

spec fn Network.has_trips(self, schedules: [Trip]) -> Bool {
  @trips.size == schedules.size
    and every number, trip in @trips { trip.schedule == schedules[number] and trip.is_fresh() }
}

spec fn Network.has_walks(self, walks: [WalkingLink]) -> Bool {
  (every walk in walks {
    @walking_time(walk.from, walk.to) is some(seconds) and seconds <= walk.seconds
  })
    and every ends, seconds in @links {
      any walk in walks {
        walk.from == @stops[ends.0] and walk.to == @stops[ends.1] and walk.seconds == seconds
      }
    }
}

// Each trip has its vessel as the trip that it follows leaves it.
pub spec fn Network.follows_vessels(self) -> Bool {
  opaque

  every number in 0..@trips.size { @has_its_vessel(number) }
}

// The same, except that the trip that follows this one may have yet to learn where its vessel is.
pub spec fn Network.lags_only_after(self, changed: Size) -> Bool {
  opaque

  claim if result { changed < @trips.size }

  changed < @trips.size and every number in 0..@trips.size {
    @has_its_vessel(number) or @followers.get(changed) == number
  }
}

// A vessel begins at its first trip's first stop.
pub spec fn Network.has_its_vessel(self, number: Size) -> Bool {
  require number < @trips.size

  trip = @trips[number]
  id = trip.schedule.follows else return trip.is_at_its_start()
  followed = @trip_numbers.get(id) else return false
  @followers.get(followed) == number and @trips[followed].hands_on(trip.vessel)
}

pub fn Network.new(timetable: Timetable) -> Network fails Problem {
  claim if succeeds { result.is_fresh_from(timetable) and result.follows_vessels() }

  if timetable.night_ends.first_where(end => not is_in_range(end)) is some(end) {
    fail Problem { kind: :out_of_range, subject: "night's end {end}" }
  }

  var network = Network { night_ends: timetable.night_ends.sorted() }
  for done, stop in timetable.stops {
    invariant network.stops == timetable.stops[..done]

    network.add_stop(stop)
  }

  for done, trip in timetable.trips {
    invariant network.has_trips(timetable.trips[..done])

    network.add_trip(trip)
  }

  network.add_followers()
  network.check_for_rings()

  for done, walk in timetable.walks {
    invariant network.has_walks(timetable.walks[..done])

    network.add_walk(walk)
  }

  network
}

fn Network.add_stop(edit self, id: Str) fails Problem {
  if @stop_numbers.has(id) { fail Problem { kind: :duplicate_stop, subject: id } }
  @stop_numbers[id] = @stops.size
  @stops.push(id)
}

fn Network.add_trip(edit self, trip: Trip) fails Problem {
  claim if succeeds {
    @trips.last() is some(added)
      and added.schedule == trip
      and added.is_fresh()
      and added.is_at_its_start()
      and @trips == old @trips + [added]
  }

  if @trip_numbers.has(trip.id) { fail Problem { kind: :duplicate_trip, subject: trip.id } }
  trip.check(@night_ends.last())
  stops = trip.calls.map(call => @stop_number(call.stop))

  @trip_numbers[trip.id] = @trips.size
  @trips.push(LiveTrip.new(trip, stops))
}

fn Network.add_followers(edit self) fails Problem {
  proved require every trip in @trips { trip.is_fresh() and trip.is_at_its_start() }
  claim if succeeds { @is_still_fresh(old self) and @follows_vessels() }

  for number in 0..@trips.size {
    invariant every other, trip in @trips {
      if other < number { @has_its_vessel(other) } else { trip.is_at_its_start() }
    }

    @add_follower(number)
  }
}

spec fn Network.is_still_fresh(self, before: Network) -> Bool {
  @trips.size == before.trips.size
    and every number, trip in @trips { trip.is_fresh() and trip.is_same_trip(before.trips[number]) }
}

fn Network.add_follower(edit self, number: Size) fails Problem {
  proved require number < @trips.size and @trips[number].is_at_its_start()
  proved require every trip in @trips { trip.is_fresh() }
  claim if succeeds { @is_still_fresh(old self) and @has_its_vessel(number) }
  claim if succeeds {
    every other, was in old @trips {
      other == number
        or (@trips[other] == was
          and (@has_its_vessel(other) or not (old self).has_its_vessel(other)))
    }
  }

  trip = @trips[number].schedule
  id = trip.follows else return
  followed = @trip_numbers.get(id)
    else fail Problem { kind: :unknown_trip, subject: "{id}, which {trip.id} follows" }
  if @followers.get(followed) is some(other) {
    subject = "{id}, by {@trips[other].schedule.id} and {trip.id}"
    fail Problem { kind: :followed_twice, subject }
  }

  trip.check_after(@trips[followed].schedule)
  @followers[followed] = number
  vessel = @trips[followed].vessel_after()
  proof fresh_trip_hands_on(@trips[followed], vessel)
  @trips[number].take_vessel(vessel)
  prove every handed: Vessel {
    @trips[number].hands_on(handed) == (old @trips)[number].hands_on(handed)
  } by {
    fresh_trip_hands_on(@trips[number], handed)
    fresh_trip_hands_on((old @trips)[number], handed)
  }
}

// No trip is followed twice, so any that no vessel comes to from its first trip is in a ring.
fn Network.check_for_rings(self) fails Problem {
  var is_worked = @trips.map(trip => trip.schedule.follows is none)
  for first, _ in @followers {
    if @trips[first].schedule.follows is not none { continue }

    var number = first
    while @followers.get(number) is some(next) {
      is_worked[next] = true
      number = next
    }
  }

  if is_worked.find(false) is some(number) {
    fail Problem { kind: :follows_in_a_ring, subject: @trips[number].schedule.id }
  }
}

fn Network.add_walk(edit self, walk: WalkingLink) fails Problem {
  if not is_in_range(walk.seconds) {
    fail Problem { kind: :out_of_range, subject: "walk from {walk.from} to {walk.to}" }
  }

  ends = (@stop_number(walk.from), @stop_number(walk.to))
  edit seconds = @links.get_or_insert(ends, walk.seconds)
  seconds = min(seconds, walk.seconds)
}

pub fn Network.stop_number(self, id: Str) -> Size fails Problem {
  @stop_numbers.get(id) else fail Problem { kind: :unknown_stop, subject: id }
}

pub fn Network.trip_number(self, id: Str) -> Size fails Problem {
  @trip_numbers.get(id) else fail Problem { kind: :unknown_trip, subject: id }
}

pub fn Network.trip(self, id: Str) -> read LiveTrip? { @trips[try @trip_numbers.get(id)] }

// Returns the trip that this one follows.
pub fn Network.trip_before(self, number: Size) -> Size? {
  claim every other: Size {
    if @followers.get(other) == number { result == other }
  }

  @trip_numbers.get(try @trips[number].schedule.follows)
}

pub fn Network.walking_time(self, from: Str, to: Str) -> Int? {
  @links.get((try @stop_numbers.get(from), try @stop_numbers.get(to)))
}

pub spec fn Network.accepts(self, update: Update) -> Bool {
  @trip_numbers.get(update.trip) is some(number) and @trips[number].accepts(update.change)
}

// The trip that the update names has taken it, and nothing else has changed, but for which calls
// close early, and what the trips that follow another make of their vessels.
pub spec fn Network.has_taken(self, before: Network, update: Update) -> Bool {
  @stops == before.stops
    and identical(@links, before.links)
    and @night_ends == before.night_ends
    and @trips.size == before.trips.size
    and every number, was in before.trips {
      if was.schedule.id == update.trip {
        @trips[number].has_taken(was, update.issued, update.change)
      } else if was.schedule.follows is none {
        @trips[number].runs_like(was)
      } else {
        @trips[number].has_same_news(was)
      }
    }
}

// If a trip's follower has yet to learn where the vessel now is, returns the follower's number, and
// the follower as it will then run.
pub fn Network.knock_on(self, number: Size) -> (Size, LiveTrip)? {
  proved require @lags_only_after(number)
  claim if result is none { @follows_vessels() }
  claim if result is some((next, follower)) {
    @followers.get(number) == next
      and follower.has_same_news(@trips[next])
      and (follower.vessel.stop != @trips[next].vessel.stop or follower.goes_like(@trips[next]))
      and @trips[number].hands_on(follower.vessel)
  }

  next = try @followers.get(number)
  vessel = @trips[number].vessel_after()
  if vessel == @trips[next].vessel { return none }

  var follower = copy @trips[next]
  follower.take_vessel(vessel)
  (next, follower)
}

pub fn Network.replace_trip(edit self, number: Size, take trip: LiveTrip) {
  proved require number < @trips.size and trip.is_same_trip(@trips[number])
  claim identical(self, Network { ..old self, trips: @trips })
  claim @trips[number] == trip and @differs_only_in(old self, number)

  @trips[number] = trip
}

// The two are the same, but for which calls close early.
pub spec fn Network.runs_like(self, other: Network) -> Bool {
  @stops == other.stops
    and identical(@links, other.links)
    and @night_ends == other.night_ends
    and identical(@followers, other.followers)
    and @trips.size == other.trips.size
    and every number, trip in @trips { trip.runs_like(other.trips[number]) }
}

// Each trip makes the same calls in both, or is canceled in both, though its times may differ.
pub spec fn Network.goes_like(self, other: Network) -> Bool {
  @trips.size == other.trips.size
    and every number, trip in @trips { trip.goes_like(other.trips[number]) }
}

// The two have the same walks, and the same trips but for one.
pub spec fn Network.differs_only_in(self, other: Network, changed: Size) -> Bool {
  identical(@links, other.links)
    and @trips.size == other.trips.size
    and every number, trip in @trips { number == changed or trip == other.trips[number] }
}

pub fn Network.close_early(edit self, number: Size, take calls: List<Bool>) {
  proved require number < @trips.size and calls.size == @trips[number].stops.size
  claim @runs_like(old self) and @trips[number].closes_early == calls
  claim every other, trip in @trips { other == number or trip == (old @trips)[other] }

  @trips[number].close_early(calls)
}

// The first night's end that isn't before this time.
pub spec fn Network.night_end_spec(self, time: Int) -> Int? {
  opaque

  claim if result is some(end) { end >= time and @night_ends.has(end) }
  claim every other in @night_ends { other < time or (result is some(end) and end <= other) }

  @night_ends[try @night_ends.find_where(end => end >= time)]
}

// Returns the end of the night that a time belongs to, or none if it's after the last night.
pub fn Network.night_end(self, time: Int) -> Int? {
  claim result == @night_end_spec(time)

  @night_ends.get(@night_ends.partition_point(end => end < time))
}

// Returns whether a night ends while someone who's at a call from some time waits for its trip.
pub fn Network.is_overnight_wait(self, trip: LiveTrip, call: Size, from: Int) -> Bool {
  require call < trip.stops.size
  claim result == any end in @night_ends { from <= end < trip.embarks_spec(call) }

  @night_end(from) is some(end) and end < trip.embarks(call)
}

pub fn Network.lies_over(self, trip: LiveTrip, call: Size) -> Bool {
  require call < trip.stops.size
  claim result == trip.is_lying_over(call, @night_ends)

  @is_overnight_wait(trip, call, trip.arrives(call))
}

// Returns whether a trip lies over after one of its calls and before another.
pub fn Network.lies_over_between(self, trip: LiveTrip, on: Size, off: Size) -> Bool {
  require off < trip.stops.size
  claim result == any call in on + 1..off { trip.is_lying_over(call, @night_ends) }

  for call in on + 1..off {
    if @lies_over(trip, call) { return true }
  }

  false
}
