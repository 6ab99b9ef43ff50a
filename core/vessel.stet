// What a trip makes of the vessel that it's given, and where it leaves that for the next one.

part of live

// Where a vessel is between two of its trips.
pub data Vessel { stop: Size }

// The trip is joined at its first call at the vessel's stop, unless that's its last.
spec fn LiveTrip.joins_its_vessel(self) -> Bool {
  end = @joins_at else @stops.size - 1
  end < @stops.size
    and (every call in 0..end { @stops[call] != @vessel.stop })
    and if @joins_at is some(call) { call < @stops.size - 1 and @stops[call] == @vessel.stop }
}

fn joining_call(stops: [Size], vessel: Vessel) -> Size? {
  stops[..stops.size - 1].find(vessel.stop)
}

pub fn LiveTrip.take_vessel(edit self, vessel: Vessel) {
  claim @vessel == vessel and @has_same_news(old self)

  @vessel = vessel
  @joins_at = joining_call(@stops, vessel)
}

// The trip runs, and this is its last unskipped call, which comes after the joining one.
spec fn LiveTrip.ends_at(self, call: Int) -> Bool {
  not @cancellation.is_withdrawn
    and @joins_at is some(first)
    and first < call < @skips.size
    and not @skips[call].is_withdrawn
    and every later in call + 1..@skips.size { @skips[later].is_withdrawn }
}

// The trip leaves its vessel where it ends. If it goes nowhere, the vessel stays as it was.
pub spec fn LiveTrip.hands_on(self, vessel: Vessel) -> Bool {
  (vessel == @vessel or any call in 0..@stops.size { @ends_at(call) })
    and every call in 0..@stops.size {
      if @ends_at(call) { vessel.stop == @stops[call] }
    }
}

pub fn LiveTrip.vessel_after(self) -> Vessel {
  claim @hands_on(result)

  first = @joins_at else return @vessel
  last = @skips.find_last_where(skip => not skip.is_withdrawn) else return @vessel
  if @is_canceled() or last <= first { return @vessel }

  Vessel { stop: @stops[last] }
}
