// Chooses between trips that reach a stop together. The search keeps whichever it scans first, and
// that depends on the order of the lanes, so each ride of a path is chosen again here.

part of scan

// A ride that can be taken from a label.
data Boarding { label: Size, stretch: Stretch }

// Someone can get off the trip in a lane's row at this call.
data Landing { lane: Size, row: Size, call: Size }

// The rule for ties, as an order on the rides that make one arrival. The fields are compared from
// the top, and the ride with the least is taken.
data Rank {
  // The first ride is the one whose boarding closes first, of those that can be caught at its stop.
  closes_after_another: Bool,
  // The change only moves to another stop to get such a ride.
  moves_the_change: Bool,
  // If no stop has one, the change stays, and takes the ride that comes nearest to closing first.
  seconds_after_the_first: Int,
  // Then it's the one with the most time to spare.
  spare_negated: Int,
  // Where nothing tells two rides apart, the search's own choice stands.
  replaces_the_found: Bool,
}

Rank is Ordered

// The least spare time at a stop is that of the ride that closes first there.
fn Rank.new(boarding: Boarding, spare: Int, least_spare: Int, found: Boarding) -> Rank {
  Rank {
    closes_after_another: spare > least_spare,
    moves_the_change: boarding.label != found.label,
    seconds_after_the_first: spare - least_spare,
    spare_negated: -spare,
    replaces_the_found: boarding != found,
  }
}

// Returns the ride that closes first, of those that make the same arrival as the one that was
// found. It's boarded at the same stop, unless its trip has more time to spare at another.
fn Search.first_ride(self, index: Index, found: Boarding, arrival: Label) -> Boarding {
  proved require identical(index, @index) and @gets_to(found, arrival)
  claim @gets_to(result, arrival)

  landings = landings_for(index, arrival)
  if landings.size == 1 { return found }

  waiting = @labels_of_round(arrival.rides - 1)
  var choices = List<(Boarding, Int)>(), least_spare = Map<Size, Int>()
  for landing in landings {
    invariant every choice in choices { @gets_to(choice.0, arrival) }

    seats = @seats_for(index, landing, waiting)
    most = seats.map(seat => seat.spare).max()
    for seat in seats {
      edit least = least_spare.get_or_insert(seat.label, seat.spare)
      least = min(least, seat.spare)

      // A trip is only boarded where it has the most time to spare.
      if seat.spare != most { continue }

      trip = index.lanes[landing.lane].trips[seat.row]
      stretch = Stretch { trip, from_call: seat.call, to_call: landing.call }
      choices.push((Boarding { label: seat.label, stretch }, seat.spare))
    }
  }

  first = choices.min_by(((boarding, spare)) => {
    least = least_spare.get(boarding.label) else panic("each choice's stop was noted")
    Rank.new(boarding, spare, least, found)
  })

  first?.0 else panic("the ride that was found is one of the choices")
}

spec fn Search.gets_to(self, boarding: Boarding, arrival: Label) -> Bool {
  from = @labels.get(boarding.label) else return false
  leads(@index, @limits, from.point(), :ride(boarding.stretch), arrival.point())
}

// Returns each way to get off at an arrival's stop and time.
fn landings_for(index: Index, arrival: Label) -> List<Landing> {
  claim every landing in result { landing.makes(index, arrival) }

  var landings = List<Landing>()
  for visit in index.visits[arrival.stop] {
    column = index.lanes[visit.lane].columns[visit.call]
    if visit.call == 0 or not column.halt.can_alight { continue }

    for row in column.arrives.partition_point(time => time < arrival.time)..column.arrives.size {
      if column.arrives[row] != arrival.time { break }
      landings.push(Landing { lane: visit.lane, row, call: visit.call })
    }
  }

  landings
}

spec fn Landing.makes(self, index: Index, arrival: Label) -> Bool {
  column = index.lanes.get(@lane)?.columns.get(@call) else return false
  column.halt.can_alight
    and column.halt.stop == arrival.stop
    and column.arrives.get(@row) == arrival.time
}

// Returns the best label that a round gave to each stop that it reached sooner.
fn Search.labels_of_round(self, rides: Int) -> Map<Size, Size> {
  claim every stop, label in result {
    label < @labels.size and @labels[label].stop == stop and @labels[label].rides == rides
  }

  var best = Map<Size, Size>()
  for number, label in @labels {
    if label.rides == rides { best[label.stop] = number }
  }

  best
}

// Returns the seat with the most time to spare at each stop where a landing's trip can be caught.
fn Search.seats_for(self, index: Index, landing: Landing, waiting: Map<Size, Size>) -> List<Seat> {
  proved require landing.lane < index.lanes.size
  spec its_lane = index.lanes[landing.lane]
  claim every seat in result {
    seat.row == landing.row
      and seat.call < landing.call
      and seat.label < @labels.size
      and is_catchable(index, @limits, its_lane, seat.row, seat.call, @labels[seat.label].time)
      and waiting.get(its_lane.columns[seat.call].halt.stop) == seat.label
      and can_stay_on(@limits, its_lane, seat.call, landing.call)
  }

  lane = index.lanes[landing.lane]
  row = landing.row
  var seats = Map<Size, Seat>()
  for call in 0..landing.call {
    column = lane.columns[call]
    if column.halt.lies_over and not @limits.may_lie_over { seats.clear() }
    if not column.halt.can_board { continue }

    label = waiting.get(column.halt.stop) else continue
    closes = column.closes[row]
    offered = Seat { row, call, label, spare: closes - @labels[label].time }
    if offered.spare < 0 or not @limits.allow(index, lane.trips[row], call, closes) { continue }
    if seats.get(label) is some(seat) and not offered.is_better_than(seat) { continue }
    seats[label] = offered
  }

  seats.values()
}
