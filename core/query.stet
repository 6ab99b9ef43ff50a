// What a traveler asks for.

import ./aboard { Aboard, Exits, is_under_way }
import ./network { Network }
import ./promises { terms_for }
import ./scan { Limits, Start }
import ./timetable { Problem, is_in_range }

export const default_margin_minutes = 10

pub data Query {
  from: Origin,
  to: Text,
  // The traveler can't set off before this. For someone aboard, it's the time now.
  leave_after: Int,
  // With a deadline, it's leaving later that's traded against transfers, and not arriving earlier.
  // Someone aboard has already left, so for them it only rules out the journeys that are too slow.
  arrive_by: Int? = none,
  // A connection with no fallback is at risk if it has fewer spare minutes than this.
  margin_minutes: Int = default_margin_minutes,
}

pub type Origin = stop(Text) | aboard(Aboard)

// Which time a traveler weighs against transfers.
pub type Goal = arrive_early | leave_late

internal fn Query.goal(self) -> Goal {
  if @arrive_by is not none and @from is :stop(_) { :leave_late } else { :arrive_early }
}

internal spec fn Query.is_valid(self, network: Network) -> Bool {
  is_in_range(@leave_after)
    and is_in_range(@arrive_by else 0)
    and @margin_minutes >= 0
    and network.stops.has(@to)
    and match @from {
      :stop(id) => network.stops.has(id)
      :aboard(aboard) => is_under_way(network, aboard)
    }
}

// A query that has been checked, in the search's terms.
pub data Request { query: Query, position: Position, target: Size }

pub type Position = ashore(Start) | aboard(Exits)

// The request says what its query does.
pub spec fn Request.is_for(self, network: Network) -> Bool {
  network.stops.get(@target) == @query.to
    and is_in_range(@query.leave_after)
    and is_in_range(@query.arrive_by else 0)
    and Limits { avoided_trip: @avoided_trip() }.enforce(terms_for(network, @query), network)
    and match @position {
      :ashore(start) => @query.from is :stop(id)
        and network.stops.get(start.stop) == id
        and start.time == @query.leave_after
      :aboard(exits) => @query.from is :aboard(aboard)
        and exits.are_real(network, aboard, @query.leave_after)
        and exits.include_all(network, aboard, @query.leave_after, Int.max_value())
    }
}

pub fn Request.new(network: Network, query: Query) -> Request fails Problem {
  claim succeeds == query.is_valid(network)
  claim if succeeds { result.query == query and result.is_for(network) }

  has_bad_deadline = query.arrive_by is some(deadline) and not is_in_range(deadline)
  if not is_in_range(query.leave_after) or has_bad_deadline or query.margin_minutes < 0 {
    fail Problem { kind: :out_of_range, subject: "query" }
  }

  position: Position = match query.from {
    :stop(id) => :ashore(Start { stop: network.stop_number(id), time: query.leave_after })
    :aboard(aboard) => :aboard(Exits.new(network, aboard, query.leave_after))
  }

  Request { query, position, target: network.stop_number(query.to) }
}

// Returns a trip that the traveler can't board, whatever its times say.
pub fn Request.avoided_trip(self) -> Size? {
  if @position is :aboard(exits) { exits.overdue_trip } else { none }
}
