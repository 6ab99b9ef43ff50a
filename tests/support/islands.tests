// An invented archipelago, and helpers for writing timetables in tests.
//
//   Kirkton --bus-- Mill --bus-- Harbor ..walk.. Pier ~~ferry~~ Skerry ~~ferry~~ Holm
//                                                                                 | bus
//                                                                               Lighthouse

import /core/live { Update }
import /core/network { Network }
import /core/timetable { Call, Timetable, Trip, WalkingLink }

// Returns a time on the first day of 1970. Hours from 24 on are after midnight.
pub fn at(hour: Int, minute: Int) -> Int { (hour * 60 + minute) * 60 }

pub fn minutes(count: Int) -> Int { count * 60 }

pub fn bus(id: Str, calls: [(Str, Int)]) -> Trip {
  Trip { id, calls: calls.map(((stop, time)) => Call { stop, arrives: time, leaves: time }) }
}

// The bus makes all of its calls in the same second.
pub fn all_at(time: Int, id: Str, stops: [Str]) -> Trip { bus(id, stops.map(stop => (stop, time))) }

// Boarding for a ferry closes ten minutes before it leaves.
pub fn sailing(id: Str, calls: [(Str, Int)]) -> Trip {
  var trip = bus(id, calls)
  for edit call in trip.calls { call.cutoff = minutes(10) }
  trip
}

// Returns a timetable with these trips and their stops, and no walks. Each night ends at 04:00.
pub fn timetable_of(take trips: List<Trip>) -> Timetable {
  stops = Set.of(trips.flat_map(trip => trip.calls.map(call => call.stop))).keys()
  Timetable { stops, trips, night_ends: [at(28, 0), at(52, 0), at(76, 0)] }
}

// Gives an update to its own trip, in a test that has no planner.
pub fn take_in(edit network: Network, update: Update) {
  number = network.trip_number(update.trip)
  var trip = copy network.trips[number]
  trip.apply(update.issued, update.change)
  network.replace_trip(number, trip)
}

// Returns the archipelago with these trips. The walk to the pier takes five minutes each way.
pub fn with_trips(take trips: List<Trip>) -> Timetable {
  Timetable {
    stops: ["Kirkton", "Mill", "Harbor", "Pier", "Skerry", "Holm", "Lighthouse"],
    trips,
    walks: [
      WalkingLink { from: "Harbor", to: "Pier", seconds: minutes(5) },
      WalkingLink { from: "Pier", to: "Harbor", seconds: minutes(5) },
    ],
    night_ends: [at(4, 0), at(28, 0), at(52, 0)],
  }
}

// An evening's service. The last ferry sails after midnight, and a bus waits for it on Holm.
pub fn evening() -> Timetable {
  with_trips([
    bus("bus1", [("Kirkton", at(20, 0)), ("Mill", at(20, 15)), ("Harbor", at(20, 30))]),
    bus("bus2", [("Kirkton", at(20, 20)), ("Mill", at(20, 35)), ("Harbor", at(20, 50))]),
    bus("bus3", [("Kirkton", at(23, 20)), ("Mill", at(23, 35)), ("Harbor", at(23, 50))]),
    sailing("fast", [("Pier", at(20, 50)), ("Skerry", at(21, 10))]),
    sailing("hop", [("Skerry", at(21, 25)), ("Holm", at(21, 45))]),
    sailing("slow", [("Pier", at(21, 20)), ("Skerry", at(22, 0)), ("Holm", at(22, 40))]),
    sailing("last", [("Pier", at(24, 20)), ("Holm", at(25, 20))]),
    bus("owl", [("Holm", at(25, 30)), ("Lighthouse", at(25, 50))]),
    sailing("dawn", [("Pier", at(31, 0)), ("Holm", at(32, 0))]),
  ])
}

// One boat works A, B, C and D, with turnarounds of ten minutes, and the last bus meets D.
pub fn one_boat() -> Timetable {
  var trips: List<Trip> = [
    bus("A", [("Main", at(19, 0)), ("Skerry", at(19, 20)), ("Holm", at(19, 50))]),
    bus("B", [("Holm", at(20, 10)), ("Skerry", at(20, 40)), ("Main", at(21, 0))]),
    bus("C", [("Main", at(21, 15)), ("Skerry", at(21, 35)), ("Holm", at(22, 5))]),
    bus("D", [("Holm", at(22, 30)), ("Skerry", at(23, 0)), ("Main", at(23, 20))]),
  ]

  for number in 0..trips.size {
    if number > 0 { trips[number].follows = trips[number - 1].id }
    trips[number].turnaround = minutes(10)
    for edit call in trips[number].calls { call.cutoff = minutes(5) }
  }

  trips.push(bus("bus", [("Main", at(23, 30)), ("Town", at(23, 55))]))
  Timetable { stops: ["Main", "Skerry", "Holm", "Town"], trips, night_ends: [at(28, 0)] }
}

// The ferry goes on from Holm to Voe as its next trip, and a launch crosses an hour behind it.
pub fn ferry_to_voe() -> Timetable {
  var ferry = bus("ferry", [("Pier", at(21, 0)), ("Holm", at(22, 0))])
  ferry.calls[0].cutoff = minutes(10)
  launch = bus("launch", [("Pier", at(22, 0)), ("Holm", at(22, 50))])
  var onward = bus("onward", [("Holm", at(22, 30)), ("Voe", at(23, 0))])
  onward.calls[0].cutoff = minutes(20)
  onward.follows = "ferry"
  onward.turnaround = minutes(10)
  Timetable {
    stops: ["Pier", "Holm", "Voe"],
    trips: [ferry, launch, onward],
    night_ends: [at(28, 0)],
  }
}
