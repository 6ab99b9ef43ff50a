import ./timetable { max_seconds }
import /tests/support/islands { at, bus, minutes, one_boat, sailing, with_trips }

fn one_bus() -> Timetable {
  with_trips([bus("b", [("Mill", at(9, 0)), ("Harbor", at(9, 10))])])
}

fn refusal(timetable: Timetable) -> Text {
  _ = Network.new(timetable) catch problem { return "{problem}" }
  "accepted"
}

test "an empty timetable is accepted" {
  expect refusal(Timetable { stops: [], trips: [], night_ends: [] }) == "accepted"
}

test "ids have to be known and distinct" {
  valid = one_bus()
  expect refusal(valid) == "accepted"
  expect refusal(Timetable { ..valid, stops: ["Mill", "Mill"] }) == "stop listed twice: Mill"
  expect refusal(Timetable { ..valid, stops: ["Mill"] }) == "unknown stop: Harbor"
  expect refusal(Timetable { ..valid, stops: ["Mill", "Harbor"] }) == "unknown stop: Pier"
  expect refusal(with_trips(valid.trips + valid.trips)) == "trip listed twice: b"
}

test "a trip has to go somewhere, and forward in time" {
  expect refusal(with_trips([bus("b", [("Mill", 5)])])) == "trip with fewer than two calls: b"

  // This is a sailing after midnight whose date wasn't moved on.
  wrapped = sailing("f", [("Pier", at(23, 50)), ("Holm", at(0, 40))])
  expect refusal(with_trips([wrapped])) == "times go backward: f, call 1 at Holm"

  var early = one_bus()
  early.trips[0].calls[0].leaves -= 1
  expect refusal(early) == "times go backward: b, call 0 at Mill"
}

test "a number that's out of range is refused wherever it is" {
  bad = each(-1, max_seconds + 1, Int.min_value(), Int.max_value())
  var timetable = one_bus()
  match each(0..5) {
    0 => timetable.trips[0].calls[0].arrives = bad
    1 => timetable.trips[0].calls[1].leaves = bad
    2 => timetable.trips[0].calls[0].cutoff = bad
    3 => timetable.walks[0].seconds = bad
    else => timetable.night_ends.push(bad)
  }

  expect Network.new(timetable) fails Problem { kind: :out_of_range, .. }
}

test "every departure needs a night, though a trip may arrive after the last one" {
  expect refusal(Timetable { ..one_bus(), night_ends: [at(9, 0)] }) == "accepted"
  for night_ends in [List<Int>(), [at(8, 59)]] {
    expect refusal(Timetable { ..one_bus(), night_ends })
      == "departure after the last night's end: b, call 0 at Mill"
  }
}

test "the small hours belong to the night before" {
  network = Network.new(Timetable { ..one_bus(), night_ends: [at(52, 0), at(28, 0)] })
  expect network.night_end(at(24, 30)) == at(28, 0)
  expect network.night_end(at(28, 0)) == at(28, 0)
  expect network.night_end(at(28, 0) + 1) == at(52, 0)
  expect network.night_end(at(52, 1)) is none
}

test "a vessel's trips may be listed in any order" {
  var timetable = one_boat()
  expect refusal(timetable) == "accepted"

  timetable.trips.reverse()
  expect refusal(timetable) == "accepted"
}

fn with_turnaround(trip: Size, seconds: Int) -> Timetable {
  var timetable = one_boat()
  timetable.trips[trip].turnaround = seconds
  timetable
}

test "a turnaround can't be negative, or longer than the timetable leaves" {
  expect refusal(with_turnaround(1, each(0, minutes(20)))) == "accepted"
  expect refusal(with_turnaround(1, each(minutes(20) + 1, minutes(21), Int.max_value())))
    == "turnaround longer than the timetable leaves: B, after A"

  negative = each(-1, minutes(-1), Int.min_value())
  expect refusal(with_turnaround(0, negative)) == "time or duration out of range: turnaround of A"
  expect refusal(with_turnaround(1, negative)) == "time or duration out of range: turnaround of B"
}

test "the time for a turnaround runs from the last arrival to the first departure" {
  var timetable = with_turnaround(1, minutes(20))
  timetable.trips[0].calls[2].leaves = at(20, 30)
  timetable.trips[1].calls[0].arrives = at(19, 30)
  expect refusal(timetable) == "accepted"
}

test "a followed trip has to be known, followed once, and end where its follower starts" {
  var unknown = one_boat(), twice = one_boat(), elsewhere = one_boat()
  unknown.trips[1].follows = "ark"
  expect refusal(unknown) == "unknown trip: ark, which B follows"

  twice.trips[4].follows = "B"
  expect refusal(twice) == "trip followed twice: B, by C and bus"

  elsewhere.trips[2].follows = "A"
  _ = elsewhere.trips.remove(1)
  expect refusal(elsewhere) == "trip doesn't start where the one that it follows ends: C, after A"
}

test "trips can't follow one another in a ring, even one that takes no time" {
  var timetable = one_boat()
  size = each(1, 2, 1000)
  for n in 0..size {
    noon = bus("ring{n}", [("Main", at(12, 0)), ("Main", at(12, 0))])
    timetable.trips.push(Trip { ..noon, follows: "ring{(n + 1) % size}" })
  }

  expect refusal(timetable) == "trips follow one another in a ring: ring0"
}
