// What a traveler asks for.

import ./network { Network }
import ./scan { Start }
import ./timetable { Problem, is_in_range }

export const default_margin_minutes = 10

pub data Query {
  from: Text,
  to: Text,
  // The traveler can't set off before this. It's often the time now.
  leave_after: Int,
  // With a deadline, it's leaving later that's traded against transfers, and not arriving earlier.
  arrive_by: Int? = none,
  // A connection with no fallback is at risk if it has fewer spare minutes than this.
  margin_minutes: Int = default_margin_minutes,
}

// A query that has been checked, in the search's terms.
pub data Request { query: Query, start: Start, target: Size }

pub fn Request.new(network: Network, query: Query) -> Request fails Problem {
  has_bad_deadline = query.arrive_by is some(deadline) and not is_in_range(deadline)
  if not is_in_range(query.leave_after) or has_bad_deadline or query.margin_minutes < 0 {
    fail Problem { kind: :out_of_range, subject: "query" }
  }

  start = Start { stop: network.stop_number(query.from), time: query.leave_after }
  Request { query, start, target: network.stop_number(query.to) }
}
