// A timetable that has been checked and is kept up to date, with its stops and trips numbered.

import ./live { LiveTrip, Update }
import ./timetable { Problem, Timetable, Trip, WalkingLink, is_in_range }

pub type Network {
  pub readonly stops: List<Text> = [],
  pub readonly trips: List<LiveTrip> = [],
  // The quickest link from one stop to another.
  pub readonly links: Map<(Size, Size), Int> = Map(),
  stop_numbers: Map<Text, Size> = Map(),
  trip_numbers: Map<Text, Size> = Map(),
  night_ends: List<Int>,
}

// A walking link between numbered stops.
pub data Link { from: Size, to: Size, seconds: Int }

pub fn Network.new(timetable: Timetable) -> Network fails Problem {
  if timetable.night_ends.first_where(end => not is_in_range(end)) is some(end) {
    fail Problem { kind: :out_of_range, subject: "night's end {end}" }
  }

  var network = Network { night_ends: timetable.night_ends.sorted() }
  for stop in timetable.stops { network.add_stop(stop) }
  for trip in timetable.trips { network.add_trip(trip) }
  for walk in timetable.walks { network.add_walk(walk) }

  network
}

fn Network.add_stop(edit self, id: Str) fails Problem {
  if @stop_numbers.has(id) { fail Problem { kind: :duplicate_stop, subject: id } }
  @stop_numbers[id] = @stops.size
  @stops.push(id)
}

fn Network.add_trip(edit self, trip: Trip) fails Problem {
  if @trip_numbers.has(trip.id) { fail Problem { kind: :duplicate_trip, subject: trip.id } }
  trip.check(@night_ends.last())
  stops = trip.calls.map(call => @stop_number(call.stop))

  @trip_numbers[trip.id] = @trips.size
  @trips.push(LiveTrip.new(trip, stops))
}

fn Network.add_walk(edit self, walk: WalkingLink) fails Problem {
  if not is_in_range(walk.seconds) {
    fail Problem { kind: :out_of_range, subject: "walk from {walk.from} to {walk.to}" }
  }

  ends = (@stop_number(walk.from), @stop_number(walk.to))
  edit seconds = @links.get_or_insert(ends, walk.seconds)
  seconds = min(seconds, walk.seconds)
}

pub fn Network.stop_number(self, id: Str) -> Size fails Problem {
  @stop_numbers.get(id) else fail Problem { kind: :unknown_stop, subject: id }
}

pub fn Network.trip_number(self, id: Str) -> Size fails Problem {
  @trip_numbers.get(id) else fail Problem { kind: :unknown_trip, subject: id }
}

pub fn Network.trip(self, id: Str) -> read LiveTrip? { @trips[try @trip_numbers.get(id)] }

pub fn Network.walking_time(self, from: Str, to: Str) -> Int? {
  @links.get((try @stop_numbers.get(from), try @stop_numbers.get(to)))
}

pub fn Network.apply(edit self, update: Update) fails Problem {
  @trips[@trip_number(update.trip)].apply(update.issued, update.change)
}

// Returns the end of the night that a time belongs to, or none if it's after the last night.
pub fn Network.night_end(self, time: Int) -> Int? {
  @night_ends.get(@night_ends.partition_point(end => end < time))
}
