import ./live { Update }
import ./updates { follow_update }
import /tests/support/islands { at, bus, with_trips }
import /tests/support/news { leaves_late }

test "a long stream of updates doesn't pile up boardings" {
  var network = Network.new(with_trips([bus("b", [("Mill", at(9, 0)), ("Harbor", at(9, 0))])]))
  var instants = Instants.new(network)
  for issued in 0..100 {
    update = Update { trip: "b", issued, change: leaves_late(0, issued) }
    _ = follow_update(edit network, edit instants, update)
  }

  expect instants.boardings.values() == [[Hop { trip: 0, call: 0 }]]
}
