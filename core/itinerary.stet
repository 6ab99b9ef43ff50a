// A way to get somewhere, leg by leg, with the latest times.

import ./network { Network }
import ./scan { Path, Stretch }

pub data Itinerary {
  // The last moment at which the traveler can set off.
  leaves: Int,
  arrives: Int,
  // One less than the number of rides, or 0 if it's all on foot.
  transfers: Int,
  legs: List<Leg>,
}

// A walk, or a ride if it has one.
pub data Leg { from: Text, to: Text, leaves: Int, arrives: Int, ride: Ride? }

pub data Ride {
  trip: Text,
  from_call: Int,
  to_call: Int,
  // The traveler has to be at the stop by then. It's none if they're already aboard, and the leg
  // then starts at the query's time, from the trip's next call.
  boarding_closes: Int?,
}

// Spells out a path for a traveler who's at its start by `ready`.
internal fn Itinerary.new(network: Network, path: Path, ready: Int) -> Itinerary {
  var legs = legs_of(network, path, ready)

  // The wait for the first ride is spent before the walk to it, and not after.
  wait = first_wait(legs, ready)
  for edit leg in legs {
    if leg.ride is not none { break }
    leg.leaves += wait
    leg.arrives += wait
  }

  Itinerary { leaves: ready + wait, arrives: path.arrives, transfers: path.transfers(), legs }
}

// Spells out a path that starts where the traveler gets off the ride that they're on.
internal fn Itinerary.after(network: Network, current: Leg, path: Path) -> Itinerary {
  var legs = legs_of(network, path, current.arrives)
  legs.insert(0, current)
  Itinerary { leaves: current.leaves, arrives: path.arrives, transfers: path.rides(), legs }
}

fn legs_of(network: Network, path: Path, ready: Int) -> List<Leg> {
  var legs = List<Leg>(), time = ready
  for hop in path.hops {
    leg = match hop {
      :walk(link) => Leg {
        from: network.stops[link.from],
        to: network.stops[link.to],
        leaves: time,
        arrives: time + link.seconds,
        ride: none,
      }
      :ride(stretch) => ride_leg(network, stretch)
    }

    time = leg.arrives
    legs.push(leg)
  }

  legs
}

fn ride_leg(network: Network, stretch: Stretch) -> Leg {
  Stretch { trip: number, from_call, to_call } = stretch
  trip = network.trips[number]
  boarding_closes = trip.boarding_closes(from_call)
  Leg {
    from: trip.schedule.calls[from_call].stop,
    to: trip.schedule.calls[to_call].stop,
    leaves: trip.leaves(from_call),
    arrives: trip.arrives(to_call),
    ride: Ride { trip: trip.schedule.id, from_call, to_call, boarding_closes },
  }
}

fn first_wait(legs: [Leg], ready: Int) -> Int {
  var time = ready
  for leg in legs {
    if leg.ride is some(ride) and ride.boarding_closes is some(closes) { return closes - time }
    time = leg.arrives
  }

  0
}
