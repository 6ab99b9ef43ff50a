// A lane is a set of trips that make the same calls and never overtake one another, so the first
// of them that a traveler can catch is also the first to reach every later stop.

// A trip as the search sees it.
pub data Run { trip: Size, calls: List<TimedCall> }

pub data TimedCall { halt: Halt, closes: Int, arrives: Int }

pub data Halt { stop: Size, can_board: Bool, can_alight: Bool }

// Returns the run with time flowing backward, so that getting off becomes boarding.
pub fn Run.mirrored(self) -> Run {
  calls = @calls.reversed().map(call => TimedCall {
    halt: Halt {
      stop: call.halt.stop,
      can_board: call.halt.can_alight,
      can_alight: call.halt.can_board,
    },
    closes: -call.arrives,
    arrives: -call.closes,
  })

  Run { trip: @trip, calls }
}

// Each trip has a row, earliest first, and each call has a column.
pub type Lane { pub readonly trips: List<Size>, pub readonly columns: List<Column> }
  // No trip overtakes another in its lane.
  claim every column in @columns { column.is_in_order(@trips.size) }

// For each row, when boarding closes at this call, and when the trip arrives there.
pub data Column { halt: Halt, closes: List<Int>, arrives: List<Int> }

spec fn Column.is_in_order(self, rows: Int) -> Bool {
  @closes.size == rows and @arrives.size == rows and @closes.is_sorted() and @arrives.is_sorted()
}

pub fn Lane.new(run: Run) -> Lane {
  columns = run.calls.map(call => {
    Column { halt: call.halt, closes: [call.closes], arrives: [call.arrives] }
  })

  Lane { trips: [run.trip], columns }
}

// Adds a run, unless it makes other calls, or would overtake or be overtaken here.
pub fn Lane.admit(edit self, run: Run) -> Bool {
  row = @row_for(run) else return false
  @trips.insert(row, run.trip)
  for at, call in run.calls {
    @columns[at].closes.insert(row, call.closes)
    @columns[at].arrives.insert(row, call.arrives)
  }

  true
}

// Returns a row at which the run would keep every column in order.
fn Lane.row_for(self, run: Run) -> Size? {
  claim if result is some(row) {
    row <= @trips.size and run.calls.size == @columns.size and every at, call in run.calls {
      fits(@columns[at].closes, row, call.closes) and fits(@columns[at].arrives, row, call.arrives)
    }
  }

  if run.calls.size != @columns.size { return none }

  var first = 0, last = @trips.size
  for at, call in run.calls {
    invariant 0 <= first <= last <= @trips.size
    invariant every done in 0..at {
      fits_from(@columns[done].closes, first, last, run.calls[done].closes)
        and fits_from(@columns[done].arrives, first, last, run.calls[done].arrives)
    }

    column = @columns[at]
    if column.halt != call.halt { return none }

    first = max(first, count_before(column.closes, call.closes))
    first = max(first, count_before(column.arrives, call.arrives))
    last = min(last, count_up_to(column.closes, call.closes))
    last = min(last, count_up_to(column.arrives, call.arrives))
    if first > last { return none }
  }

  last
}

spec fn fits(times: [Int], row: Int, time: Int) -> Bool { fits_from(times, row, row, time) }

// The time could be inserted at any row from first to last, and the times would stay in order.
spec fn fits_from(times: [Int], first: Int, last: Int, time: Int) -> Bool {
  every row, other in times {
    (row >= last or other <= time) and (row < first or time <= other)
  }
}

pub fn Lane.remove(edit self, trip: Size) {
  row = @trips.find(trip) else panic("a trip is only removed from its own lane")
  _ = @trips.remove(row)
  for edit column in @columns {
    _ = column.closes.remove(row)
    _ = column.arrives.remove(row)
  }
}

// Returns the first row that a traveler can catch at this call, or the row count if there's none.
// The likely row is tried before a search, since a traveler can seldom better the trip they're on.
pub fn Column.first_catchable(self, ready: Int, likely: Size?) -> Size {
  if likely is some(row) and @closes[row] >= ready and (row == 0 or @closes[row - 1] < ready) {
    return row
  }

  count_before(@closes, ready)
}

// Returns false if nothing can be boarded here between two times.
pub fn Column.spans(self, from: Int, to: Int) -> Bool {
  @halt.can_board
    and @closes.first() is some(first)
    and first <= to
    and @closes[@closes.size - 1] >= from
}

fn count_before(times: [Int], limit: Int) -> Size { times.partition_point(time => time < limit) }

fn count_up_to(times: [Int], limit: Int) -> Size { times.partition_point(time => time <= limit) }
