// Helpers for writing a query.

import ferry { Aboard, Query }
import ./islands { at }

pub fn leaving(from: Str, to: Str, leave_after: Int) -> Query {
  Query { from: :stop(from), to, leave_after }
}

// The traveler can set off at any time from noon.
pub fn arriving(from: Str, to: Str, arrive_by: Int) -> Query {
  Query { from: :stop(from), to, leave_after: at(12, 0), arrive_by }
}

pub fn aboard(trip: Str, next_call: Int, to: Str, now: Int) -> Query {
  Query { from: :aboard(Aboard { trip, next_call }), to, leave_after: now }
}
