// Which trips run into which, one trip after another.

part of onward

proof fn runs_into_after(network: Network, number: Size, handovers: Handovers) {
  require handovers.count >= 0
  claim if trip_after(network, number, handovers.count) is some(later) {
    runs_into(network, number, later)
  }
}

proof fn stays_none(network: Network, number: Size, end: Int, others: Int) {
  require 0 <= end <= others and trip_after(network, number, end) is none
  decreases others
  claim trip_after(network, number, others) is none

  if others > end { stays_none(network, number, end, others - 1) }
}

proof fn runs_into_just(network: Network, number: Size, trips: [Size]) {
  require every others, known in trips { trip_after(network, number, others) == known }
  require trip_after(network, number, trips.size) is none
  claim every later: Size { trips.has(later) == runs_into(network, number, later) }

  prove every handovers: Handovers {
    if handovers.count >= trips.size { trip_after(network, number, handovers.count) is none }
  } by {
    stays_none(network, number, trips.size, handovers.count)
  }
}

// If a trip's follower is among the handed ones, the search back from those has dealt with it.
spec fn is_traced(network: Network, handed: [Size], found: Set<Size>, number: Size) -> Bool {
  trip = network.trips.get(number) else return true
  follower = network.followers.get(number) else return true
  if not handed.has(follower) { return true }
  (found.has(number) or not trip.ends_in_no_time())
    and (handed.has(number) or not trip.hands_on_at_once())
}

proof fn is_found(network: Network, handed: [Size], found: Set<Size>, number: Size, others: Int) {
  require every other: Size { is_traced(network, handed, found, other) }
  decreases others
  claim if trip_after(network, number, others) is some(later) and handed.has(later) {
    found.has(number)
  }

  if others > 0 and trip_after(network, number, others - 1) is some(before) {
    is_found(network, handed, found, number, others - 1)
  }
}

proof fn all_are_traced(network: Network, handed: [Size], found: Set<Size>, later: Size) {
  require handed.has(later) and every other: Size { is_traced(network, handed, found, other) }
  claim every number: Size {
    if runs_into(network, number, later) { found.has(number) }
  }

  prove every number: Size {
    every handovers: Handovers {
      if trip_after(network, number, handovers.count) == later { found.has(number) }
    }
  } by {
    is_found(network, handed, found, number, handovers.count)
  }
}

// The two have the same followers, and agree on this trip and on those that it runs into.
pub spec fn goes_on_alike(network: Network, other: Network, number: Size) -> Bool {
  identical(other.followers, network.followers)
    and other.trips.size == network.trips.size
    and every at, trip in network.trips {
      if at == number or runs_into(network, number, at) { other.trips[at].runs_like(trip) }
    }
}

proof fn same_trip_after(network: Network, other: Network, number: Size, others: Int) {
  require goes_on_alike(network, other, number) and others >= 0
  decreases others
  claim trip_after(other, number, others) == trip_after(network, number, others)

  if others > 0 {
    same_trip_after(network, other, number, others - 1)
    runs_into_after(network, number, Handovers { count: others - 1 })
  }
}

pub proof fn lands_alike(network: Network, other: Network, number: Size) {
  require goes_on_alike(network, other, number)
  claim every later: Size {
    runs_into(other, number, later) == runs_into(network, number, later)
  }

  claim every hops: Size {
    every place: Place {
      lands_after(other, number, hops, place) == lands_after(network, number, hops, place)
    }
  }

  prove every handovers: Handovers {
    if handovers.count >= 0 {
      trip_after(other, number, handovers.count) == trip_after(network, number, handovers.count)
    }
  } by {
    same_trip_after(network, other, number, handovers.count)
  }

  prove every later: Size {
    runs_into(other, number, later) == runs_into(network, number, later)
  }
}

// A trip only runs into a follower by way of the trip that it follows.
pub proof fn runs_through(network: Network, followed: Size, follower: Size) {
  require network.followers.get(followed) == follower
  claim every number: Size {
    if runs_into(network, number, follower) {
      number == followed or runs_into(network, number, followed)
    }
  }
}
