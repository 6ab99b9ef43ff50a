// When boarding closes at a call, and when the wait for the trip there ends. A function whose name
// ends in _spec states a rule for the claims, and the one without that ending is proved to equal
// it.

part of live

// A fixed cutoff closes at the printed time, unless the trip leaves by then.
pub spec fn LiveTrip.boarding_closes_spec(self, call: Size) -> Int {
  require call < @stops.size

  due = @schedule.calls[call]
  if not due.fixed_cutoff { return @embarks_spec(call) }

  printed = due.leaves - due.cutoff
  if printed < @leaves(call) { return printed }
  @leaves(call) - if @closes_early[call] { 1 } else { 0 }
}

// Returns the last moment at which a traveler can reach the stop and still board.
pub fn LiveTrip.boarding_closes(self, call: Size) -> Int {
  require call < @stops.size
  claim result == @boarding_closes_spec(call)

  // A trip that's early may be gone before a fixed cutoff.
  min(@closes_by_cutoff(call), @leaves(call) - Int(@closes_early[call]))
}

// Returns when boarding would close if the cutoff were all that mattered.
fn LiveTrip.closes_by_cutoff(self, call: Size) -> Int {
  require call < @stops.size

  due = @schedule.calls[call]
  departure = if due.fixed_cutoff { due.leaves } else { @leaves(call) }
  departure - due.cutoff
}

// Returns whether the call's cutoff lets someone board at the second that the trip leaves.
pub fn LiveTrip.is_open_as_it_leaves(self, call: Size) -> Bool {
  require call < @stops.size

  @closes_by_cutoff(call) >= @leaves(call)
}

// When boarding would close if the cutoff moved with the delay.
pub spec fn LiveTrip.embarks_spec(self, call: Size) -> Int {
  require call < @stops.size

  cutoff = @schedule.calls[call].cutoff
  @leaves(call) - if cutoff == 0 and @closes_early[call] { 1 } else { cutoff }
}

// Returns when the wait at the stop is taken to end. That moves with a delay even where the cutoff
// is fixed, since someone who has checked in is still on the pier.
pub fn LiveTrip.embarks(self, call: Size) -> Int {
  require call < @stops.size
  claim result == @embarks_spec(call)

  @leaves(call) - max(@schedule.calls[call].cutoff, Int(@closes_early[call]))
}

// A wait for the trip at this call, from its arrival there, would be overnight.
pub spec fn LiveTrip.is_lying_over(self, call: Size, night_ends: [Int]) -> Bool {
  require call < @stops.size

  any end in night_ends { @arrives(call) <= end < @embarks_spec(call) }
}

pub fn LiveTrip.close_early(edit self, take calls: List<Bool>) {
  proved require calls.size == @stops.size
  claim @closes_early == calls and @runs_like(old self)

  @closes_early = calls
}
