import ./islands { at, bus, sailing, with_trips }
import ./timetable { max_seconds }

fn one_bus() -> Timetable {
  with_trips([bus("b", [("Mill", at(9, 0)), ("Harbor", at(9, 10))])])
}

fn refusal(timetable: Timetable) -> Text {
  _ = Network.new(timetable) catch problem { return "{problem}" }
  "accepted"
}

test "an empty timetable is accepted" {
  expect refusal(Timetable { stops: [], trips: [], night_ends: [] }) == "accepted"
}

test "ids have to be known and distinct" {
  valid = one_bus()
  expect refusal(valid) == "accepted"
  expect refusal(Timetable { ..valid, stops: ["Mill", "Mill"] }) == "stop listed twice: Mill"
  expect refusal(Timetable { ..valid, stops: ["Mill"] }) == "unknown stop: Harbor"
  expect refusal(Timetable { ..valid, stops: ["Mill", "Harbor"] }) == "unknown stop: Pier"
  expect refusal(with_trips(valid.trips + valid.trips)) == "trip listed twice: b"
}

test "a trip has to go somewhere, and forward in time" {
  expect refusal(with_trips([bus("b", [("Mill", 5)])])) == "trip with fewer than two calls: b"

  // This is a sailing after midnight whose date wasn't moved on.
  wrapped = sailing("f", [("Pier", at(23, 50)), ("Holm", at(0, 40))])
  expect refusal(with_trips([wrapped])) == "times go backward: f, call 1 at Holm"

  var early = one_bus()
  early.trips[0].calls[0].leaves -= 1
  expect refusal(early) == "times go backward: b, call 0 at Mill"
}

test "a number that's out of range is refused wherever it is" {
  bad = each(-1, max_seconds + 1, Int.min_value(), Int.max_value())
  var timetable = one_bus()
  match each(0..5) {
    0 => timetable.trips[0].calls[0].arrives = bad
    1 => timetable.trips[0].calls[1].leaves = bad
    2 => timetable.trips[0].calls[0].cutoff = bad
    3 => timetable.walks[0].seconds = bad
    else => timetable.night_ends.push(bad)
  }

  expect Network.new(timetable) fails Problem { kind: :out_of_range, .. }
}

test "every departure needs a night, though a trip may arrive after the last one" {
  expect refusal(Timetable { ..one_bus(), night_ends: [at(9, 0)] }) == "accepted"
  for night_ends in [List<Int>(), [at(8, 59)]] {
    expect refusal(Timetable { ..one_bus(), night_ends })
      == "departure after the last night's end: b, call 0 at Mill"
  }
}

test "the small hours belong to the night before" {
  network = Network.new(Timetable { ..one_bus(), night_ends: [at(52, 0), at(28, 0)] })
  expect network.night_end(at(24, 30)) == at(28, 0)
  expect network.night_end(at(28, 0)) == at(28, 0)
  expect network.night_end(at(28, 0) + 1) == at(52, 0)
  expect network.night_end(at(52, 1)) is none
}
