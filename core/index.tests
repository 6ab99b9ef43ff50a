import ./live { Change, Update }
import /tests/support/islands { at, bus, minutes, take_in, with_trips }
import /tests/support/news { arrives_late, leaves_late }

// Buses 0, 1 and 2 leave Kirkton at 9:00, 9:20 and 9:40.
fn three_buses() -> Network {
  Network.new(with_trips(List.filled_by(3, n => {
    start = at(9, 20 * n)
    bus("{n}", [("Kirkton", start), ("Mill", start + minutes(15)), ("Harbor", start + minutes(30))])
  })))
}

fn Index.follow(edit self, edit network: Network, trip: Size, issued: Int, change: Change) {
  take_in(edit network, Update { trip: "{trip}", issued, change })
  @refile(network, trip)
}

// Returns the trips of each lane that calls at Kirkton.
fn Index.rows(self) -> List<List<Size>> { @visits[0].map(visit => @lanes[visit.lane].trips) }

test "a bus that's late from the start changes places in its lane" {
  var network = three_buses(), index = Index.new(network, :forward)
  expect index.rows() == [[0, 1, 2]]

  index.follow(edit network, 0, 1, arrives_late(0, minutes(30)))
  expect index.rows() == [[1, 0, 2]]
}

test "a bus that's overtaken on the way gets a lane of its own, until it recovers" {
  var network = three_buses(), index = Index.new(network, :forward)
  index.follow(edit network, 0, 1, leaves_late(1, minutes(30)))
  expect index.rows() == [[1, 2], [0]]

  index.follow(edit network, 0, 2, leaves_late(1, 0))
  expect index.rows() == [[0, 1, 2]]
}

test "a canceled bus has no lane, and one that skips a stop has its own" {
  var network = three_buses(), index = Index.new(network, :forward)
  index.follow(edit network, 0, 1, :cancel)
  index.follow(edit network, 1, 1, :skip_call(1))
  expect index.rows() == [[2], [1]]
}

test "a long stream of updates doesn't pile up lanes" {
  var network = three_buses(), index = Index.new(network, :forward)
  for issued in 0..600 {
    call = issued / 2 % 3
    change: Change = if issued % 2 == 0 { :skip_call(call) } else { :restore_call(call) }
    index.follow(edit network, 1, issued, change)
  }

  expect index.lanes.size == 2 and index.rows() == [[0, 1, 2]]
}
