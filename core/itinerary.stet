// A way to get somewhere, leg by leg, with the latest times.

part proofs/itinerary

import ./index { Index }
import ./live { LiveTrip }
import ./network { Network }
import ./promises { Terms, can_follow, can_make, can_take, ends_at, rides_in, time_after }
import ./scan { Limits, Path, Start, Step, Stretch }
import ./way { Point, allows, is_sound, is_traveled, rides_of }

pub data Itinerary {
  // The last moment at which the traveler can set off.
  leaves: Int,
  arrives: Int,
  // One less than the number of rides, or 0 if it's all on foot.
  transfers: Int,
  legs: List<Leg>,
}

// A walk, or a ride if it has one.
pub data Leg { from: Text, to: Text, leaves: Int, arrives: Int, ride: Ride? }

pub data Ride {
  trip: Text,
  from_call: Int,
  to_call: Int,
  // The traveler has to be at the stop by then. It's none if they're already aboard, and the leg
  // then starts at the query's time, from the trip's next call.
  boarding_closes: Int?,
}

internal fn Ride.trip_in(self, network: Network) -> read LiveTrip {
  network.trip(@trip) else panic("a ride names a trip of its network")
}

internal spec fn Itinerary.spells(self, network: Network, path: Path, ready: Int) -> Bool {
  spells_steps(network, @legs, path.steps, @leaves)
    and @arrives == path.arrives
    and @transfers == max(rides_of(path) - 1, 0)
    and rides_in(@legs) == rides_of(path)
    and if rides_of(path) == 0 {
      @leaves == ready
    } else {
      is_timed_for_its_first_ride(@legs, path.steps, @leaves)
    }
}

// There's a leg for each step, and each walk starts as soon as it can.
internal spec fn spells_steps(network: Network, legs: [Leg], steps: [Step], ready: Int) -> Bool {
  legs.size == steps.size and every at, leg in legs {
    spells_step(network, leg, steps[at])
      and (leg.ride is not none or leg.leaves == time_after(legs, at, ready))
  }
}

spec fn spells_step(network: Network, leg: Leg, step: Step) -> Bool {
  match step {
    :walk(link) => leg.ride is none
      and network.stops.get(link.from) == leg.from
      and network.stops.get(link.to) == leg.to
      and leg.arrives == leg.leaves + link.seconds
    :ride(stretch) => leg.ride is some(ride)
      and network.trips.get(stretch.trip) is some(trip)
      and trip.schedule.calls.get(stretch.from_call) is some(on)
      and trip.schedule.calls.get(stretch.to_call) is some(off)
      and ride.trip == trip.schedule.id
      and ride.from_call == stretch.from_call
      and ride.to_call == stretch.to_call
      and ride.boarding_closes == trip.boarding_closes_spec(stretch.from_call)
      and leg.from == on.stop
      and leg.to == off.stop
      and leg.leaves == trip.leaves(stretch.from_call)
      and leg.arrives == trip.arrives(stretch.to_call)
  }
}

internal spec fn is_timed_for_its_first_ride(legs: [Leg], steps: [Step], leaves: Int) -> Bool {
  steps.find_where(step => step is :ride(_)) is some(first)
    and legs.get(first)?.ride?.boarding_closes == time_after(legs, first, leaves)
}

// Spells out a path for a traveler who's at its start by `ready`.
internal fn Itinerary.new(network: Network, path: Path, ready: Int) -> Itinerary {
  claim result.spells(network, path, ready)

  var legs = legs_of(network, path, ready)

  // The wait for the first ride is spent before the walk to it, and not after.
  wait = first_wait(legs, ready)
  spec unhurried = legs
  for at, edit leg in legs {
    invariant legs.size == unhurried.size
      and legs[at..] == unhurried[at..]
      and rides_in(legs) == rides_of(path)
    invariant every done in 0..at {
      legs[done].ride is none
        and unhurried[done].ride is none
        and legs[done].from == unhurried[done].from
        and legs[done].to == unhurried[done].to
        and legs[done].leaves == unhurried[done].leaves + wait
        and legs[done].arrives == unhurried[done].arrives + wait
    }

    if leg.ride is not none { break }
    leg.leaves += wait
    leg.arrives += wait
  }

  Itinerary { leaves: ready + wait, arrives: path.arrives, transfers: path.transfers(), legs }
}

// Spells out a path that starts where the traveler gets off the ride that they're on.
internal fn Itinerary.after(network: Network, current: Leg, path: Path) -> Itinerary {
  claim result.legs.first() == current and result.leaves == current.leaves
  claim spells_steps(network, result.legs[1..], path.steps, current.arrives)
  claim result.arrives == path.arrives and result.transfers == rides_of(path)
  claim rides_in(result.legs[1..]) == rides_of(path)

  var legs = legs_of(network, path, current.arrives)
  legs.insert(0, current)
  Itinerary { leaves: current.leaves, arrives: path.arrives, transfers: path.rides(), legs }
}

fn legs_of(network: Network, path: Path, ready: Int) -> List<Leg> {
  claim spells_steps(network, result, path.steps, ready) and rides_in(result) == rides_of(path)

  var legs = List<Leg>(), time = ready
  for at, step in path.steps {
    invariant spells_steps(network, legs, path.steps[..at], ready)
      and time == time_after(legs, at, ready)

    leg = match step {
      :walk(link) => Leg {
        from: network.stops[link.from],
        to: network.stops[link.to],
        leaves: time,
        arrives: time + link.seconds,
        ride: none,
      }
      :ride(stretch) => ride_leg(network, stretch)
    }

    time = leg.arrives
    legs.push(leg)
  }

  legs
}

fn ride_leg(network: Network, stretch: Stretch) -> Leg {
  Stretch { trip: number, from_call, to_call } = stretch
  trip = network.trips[number]
  boarding_closes = trip.boarding_closes(from_call)
  Leg {
    from: trip.schedule.calls[from_call].stop,
    to: trip.schedule.calls[to_call].stop,
    leaves: trip.leaves(from_call),
    arrives: trip.arrives(to_call),
    ride: Ride { trip: trip.schedule.id, from_call, to_call, boarding_closes },
  }
}

fn first_wait(legs: [Leg], ready: Int) -> Int {
  claim if legs.find_where(leg => leg.ride?.boarding_closes is not none) is some(first) {
    legs[first].ride?.boarding_closes == time_after(legs, first, ready) + result
  } else {
    result == 0
  }

  var time = ready
  for leg in legs {
    if leg.ride is some(ride) and ride.boarding_closes is some(closes) { return closes - time }
    time = leg.arrives
  }

  0
}
