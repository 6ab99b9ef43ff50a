// A lane is a set of trips that make the same calls and never overtake one another, so the first
// of them that a traveler can catch is also the first to reach every later stop.

// A trip as the search sees it.
pub data Run { trip: Size, calls: List<TimedCall> }

pub data TimedCall { halt: Halt, closes: Int, arrives: Int }

pub data Halt {
  stop: Size,
  can_board: Bool,
  can_alight: Bool,
  // A trip that lies over can't share a lane with one that doesn't, or it would hide that one from
  // a fallback. Fallbacks are only searched forward, so a mirrored run leaves this out.
  lies_over: Bool = false,
}

// Nobody arrives before they've boarded.
pub spec fn Run.goes_forward(self) -> Bool {
  every off in 0..@calls.size {
    every on in 0..off { @calls[on].closes <= @calls[off].arrives }
  }
}

pub spec fn TimedCall.mirrors(self, other: TimedCall) -> Bool {
  @halt.stop == other.halt.stop
    and @halt.can_board == other.halt.can_alight
    and @halt.can_alight == other.halt.can_board
    and @closes == -other.arrives
    and @arrives == -other.closes
}

// Returns the run with time flowing backward, so that getting off becomes boarding.
pub fn Run.mirrored(self) -> Run {
  claim result.trip == @trip and result.calls.size == @calls.size
  claim every at, call in result.calls { call.mirrors(@calls[@calls.size - 1 - at]) }
  claim if @goes_forward() { result.goes_forward() }

  calls = @calls.reversed().map(call => TimedCall {
    halt: Halt {
      stop: call.halt.stop,
      can_board: call.halt.can_alight,
      can_alight: call.halt.can_board,
    },
    closes: -call.arrives,
    arrives: -call.closes,
  })

  Run { trip: @trip, calls }
}

// Each trip has a row, earliest first, and each call has a column.
pub type Lane {
  pub readonly trips: List<Size>,
  pub readonly columns: List<Column>,
  // The run that each row was made from.
  pub readonly runs: ProofOnly<List<Run>>,
}
  // No trip overtakes another in its lane.
  claim every column in @columns { column.is_in_order(@trips.size) }
  // Each row has its own run's calls and times, and no trip has two rows.
  claim @runs.size == @trips.size
  claim every row, run in @runs { run.trip == @trips[row] and run.calls.size == @columns.size }
  claim every row, run in @runs {
    every at, column in @columns {
      run.calls[at].halt == column.halt
        and run.calls[at].closes == column.closes[row]
        and run.calls[at].arrives == column.arrives[row]
    }
  }
  claim every row in 0..@trips.size {
    every above in 0..row { @trips[above] != @trips[row] }
  }

// For each row, when boarding closes at this call, and when the trip arrives there.
pub data Column { halt: Halt, closes: List<Int>, arrives: List<Int> }

spec fn Column.is_in_order(self, rows: Int) -> Bool {
  @closes.size == rows and @arrives.size == rows and @closes.is_sorted() and @arrives.is_sorted()
}

pub spec fn Lane.has_same_halts(self, other: Lane) -> Bool {
  @columns.size == other.columns.size
    and every at, column in @columns { column.halt == other.columns[at].halt }
}

pub fn Lane.new(run: Run) -> Lane {
  claim result.runs == [run]

  columns = run.calls.map(call => {
    Column { halt: call.halt, closes: [call.closes], arrives: [call.arrives] }
  })

  Lane { trips: [run.trip], columns, runs: proof_only([run]) }
}

// Adds a run, unless it makes other calls, or would overtake or be overtaken here.
pub fn Lane.admit(edit self, run: Run) -> Bool {
  proved require every other in @runs { other.trip != run.trip }
  claim if not result { identical(self, old self) }
  claim @has_same_halts(old self)
  claim if result { @runs.has(run) }
  claim every other in old @runs { @runs.has(other) }
  claim every other in @runs { other == run or (old @runs).has(other) }

  row = @row_for(run) else return false
  @trips.insert(row, run.trip)
  @runs = proof_only(@runs[..row] + [run] + @runs[row..])
  for at, call in run.calls {
    @columns[at].closes.insert(row, call.closes)
    @columns[at].arrives.insert(row, call.arrives)
  }

  true
}

// Returns a row at which the run would keep every column in order.
fn Lane.row_for(self, run: Run) -> Size? {
  claim if result is some(row) {
    row <= @trips.size and run.calls.size == @columns.size and every at, call in run.calls {
      @columns[at].halt == call.halt
        and fits(@columns[at].closes, row, call.closes)
        and fits(@columns[at].arrives, row, call.arrives)
    }
  }

  if run.calls.size != @columns.size { return none }

  var first = 0, last = @trips.size
  for at, call in run.calls {
    invariant 0 <= first <= last <= @trips.size
    invariant every done in 0..at {
      @columns[done].halt == run.calls[done].halt
        and fits_from(@columns[done].closes, first, last, run.calls[done].closes)
        and fits_from(@columns[done].arrives, first, last, run.calls[done].arrives)
    }

    column = @columns[at]
    if column.halt != call.halt { return none }

    first = max(first, count_before(column.closes, call.closes))
    first = max(first, count_before(column.arrives, call.arrives))
    last = min(last, count_up_to(column.closes, call.closes))
    last = min(last, count_up_to(column.arrives, call.arrives))
    if first > last { return none }
  }

  last
}

spec fn fits(times: [Int], row: Int, time: Int) -> Bool { fits_from(times, row, row, time) }

// The time could be inserted at any row from first to last, and the times would stay in order.
spec fn fits_from(times: [Int], first: Int, last: Int, time: Int) -> Bool {
  every row, other in times {
    (row >= last or other <= time) and (row < first or time <= other)
  }
}

pub fn Lane.remove(edit self, trip: Size) {
  proved require @trips.has(trip)
  claim @has_same_halts(old self)
  claim every run in old @runs { run.trip == trip or @runs.has(run) }
  claim every run in @runs { run.trip != trip and (old @runs).has(run) }

  row = @trips.find(trip) else panic("a trip is only removed from its own lane")
  _ = @trips.remove(row)
  @runs = proof_only(@runs.without(row))
  for edit column in @columns {
    _ = column.closes.remove(row)
    _ = column.arrives.remove(row)
  }
}

// Returns the first row that a traveler can catch at this call, or the row count if there's none.
// The likely row is tried before a search, since a traveler can seldom better the trip they're on.
pub fn Column.first_catchable(self, ready: Int, likely: Size?) -> Size {
  proved require @closes.is_sorted()
  claim result <= @closes.size
  claim every row, closes in @closes { (row >= result) == (closes >= ready) }

  if likely is some(row) and @closes[row] >= ready and (row == 0 or @closes[row - 1] < ready) {
    return row
  }

  count_before(@closes, ready)
}

// Returns false if nothing can be boarded here between two times.
pub fn Column.spans(self, from: Int, to: Int) -> Bool {
  proved require @closes.is_sorted()
  claim if @halt.can_board and @closes.any(closes => from <= closes <= to) { result }

  @halt.can_board
    and @closes.first() is some(first)
    and first <= to
    and @closes[@closes.size - 1] >= from
}

fn count_before(times: [Int], limit: Int) -> Size { times.partition_point(time => time < limit) }

fn count_up_to(times: [Int], limit: Int) -> Size { times.partition_point(time => time <= limit) }
