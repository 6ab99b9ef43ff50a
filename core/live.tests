import /tests/support/islands { at, bus, minutes }
import /tests/support/news { arrives_late, leaves_late }

// It calls at 9:00, at 9:20 with a five-minute wait, at 9:40 and at 10:00.
fn coast_bus() -> LiveTrip {
  var trip = bus("coast", [("a", at(9, 0)), ("b", at(9, 20)), ("c", at(9, 40)), ("d", at(10, 0))])
  trip.calls[1].leaves += minutes(5)
  trip.calls[1].cutoff = minutes(2)
  LiveTrip.new(trip, [0, 1, 2, 3])
}

// Returns each event's time, in minutes after 9:00.
fn LiveTrip.timeline(self) -> List<Int> { @times.map(time => (time - at(9, 0)) / 60) }

test "a delay carries down the route, and moves the cutoffs" {
  var trip = coast_bus()
  trip.apply(1, arrives_late(1, minutes(7)))
  expect trip.timeline() == [0, 0, 27, 32, 47, 47, 67, 67]
  expect trip.boarding_closes(1) == at(9, 30)
}

test "a trip that's held at a stop still arrived there on time" {
  var trip = coast_bus()
  trip.apply(1, leaves_late(1, minutes(7)))
  expect trip.timeline() == [0, 0, 20, 32, 47, 47, 67, 67]
}

test "a newer report replaces older ones further along, and an older one doesn't" {
  var trip = coast_bus()
  trip.apply(5, arrives_late(2, minutes(10)))
  trip.apply(4, arrives_late(2, minutes(50)))
  trip.apply(4, leaves_late(0, minutes(3)))
  expect trip.timeline() == [0, 3, 23, 28, 50, 50, 70, 70]

  trip.apply(6, leaves_late(0, minutes(1)))
  expect trip.timeline() == [0, 1, 21, 26, 41, 41, 61, 61]
}

test "an old delay gives way where newer news makes it impossible" {
  var trip = coast_bus()
  trip.apply(1, leaves_late(0, minutes(15)))
  trip.apply(2, arrives_late(2, 0))
  expect trip.timeline() == [0, 5, 25, 25, 40, 40, 60, 60]
}

test "giving way only passes back as far as a hop that can make up the rest" {
  var trip = coast_bus()
  trip.apply(1, leaves_late(0, minutes(10)))
  trip.apply(2, arrives_late(2, 0))
  expect trip.timeline() == [0, 10, 25, 25, 40, 40, 60, 60]
}

test "a trip can run early" {
  var trip = coast_bus()
  trip.apply(1, leaves_late(1, minutes(-8)))
  expect trip.timeline() == [0, 0, 17, 17, 32, 32, 52, 52]
}

test "only newer news of a reinstatement undoes a cancellation" {
  var trip = coast_bus()
  trip.apply(5, :cancel)
  trip.apply(9, leaves_late(0, minutes(1)))
  trip.apply(9, :restore_call(0))
  trip.apply(each(4, 5), :reinstate)
  expect not trip.can_board(0) and not trip.can_alight(3)

  trip.apply(6, :reinstate)
  expect trip.can_board(0) and trip.can_alight(3) and trip.leaves(0) == at(9, 1)
}

test "a skipped call leaves the others in service" {
  var trip = coast_bus()
  trip.apply(1, :skip_call(1))
  expect not trip.can_board(1) and not trip.can_alight(1)
  expect trip.can_board(0) and trip.can_alight(2)

  trip.apply(2, :restore_call(1))
  expect trip.can_board(1) and trip.can_alight(1)
}

test "a bad update is refused" {
  var trip = coast_bus()
  call = each(-1, 4, Int.max_value())
  expect trip.apply(1, :skip_call(call)) fails Problem { kind: :unknown_call, .. }
  expect trip.apply(1, leaves_late(call, minutes(1))) fails Problem { kind: :unknown_call, .. }

  seconds = each(Int.min_value(), max_seconds + 1)
  expect trip.apply(1, arrives_late(0, seconds)) fails Problem { kind: :out_of_range, .. }

  expect trip == coast_bus()
}

test "news has the same effect in whichever order it's delivered" (news: List<(u8, u8, i8)>) {
  changes = news.map(((kind, place, count)) => {
    call = Int(place % 4)
    match kind % 6 {
      0 => arrives_late(call, minutes(count))
      1 => leaves_late(call, minutes(count))
      2 => Change.cancel
      3 => Change.reinstate
      4 => Change.skip_call(call)
      else => Change.restore_call(call)
    }
  })

  var in_order = coast_bus(), reversed = coast_bus()
  for issued, change in changes { in_order.apply(issued, change) }
  for issued, change in reverse changes { reversed.apply(issued, change) }
  expect in_order == reversed and in_order.times.is_sorted()
}
