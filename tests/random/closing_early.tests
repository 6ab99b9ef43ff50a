// Checks who gets on with no time to spare, in a small town where most hops take no time. Its
// delays are whole minutes, so the news is always making and breaking ways back.

import ferry { Call, Planner, Query, Timetable, Trip, Update, WalkingLink }
import random { Rng }
import ../support/draws { Weather, any_stop, any_update, fix_some_cutoffs, with_returns }
import ../support/model { Model, exits, never_goes_back }
import ../support/outlines { arrivals }
import ../support/queries { aboard, leaving }

const stops: List<Text> = ["a", "b", "c", "d", "e", "f", "g", "h"]
const night_end = 3600

fn maybe_a_minute(edit rng: Rng, chance: F64) -> Int {
  if rng.chance(chance) { 60 } else { 0 }
}

fn any_quick_trip(edit rng: Rng, id: Str, start: Int) -> Trip {
  var calls = List<Call>(), arrives = start
  for _ in 0..rng.between(2, 6) {
    arrives += maybe_a_minute(edit rng, 0.15)
    leaves = arrives + maybe_a_minute(edit rng, 0.1)
    calls.push(Call {
      stop: any_stop(edit rng, stops),
      arrives,
      leaves,
      cutoff: Int(rng.chance(0.1)),
      no_boarding: rng.chance(0.1),
      no_alighting: rng.chance(0.1),
    })

    arrives = leaves
  }

  Trip { id, calls }
}

fn town(edit rng: Rng) -> Timetable {
  trips = List.filled_by(Size(rng.between(1, 6)), n => any_quick_trip(edit rng, "t{n}", 600))
  walks = List.filled_by(Size(rng.below(4)), _ => {
    WalkingLink {
      from: any_stop(edit rng, stops),
      to: any_stop(edit rng, stops),
      seconds: rng.below(2),
    }
  })

  Timetable { stops, trips, walks, night_ends: [night_end, 2 * night_end] }
}

// A few buses each work several short runs, often with no time between one and the next.
fn rosters(edit rng: Rng) -> Timetable {
  var trips = List<Trip>()
  for number in 0..rng.between(3, 7) {
    followed = if rng.chance(0.75) { trips.last() } else { none }
    end = followed?.calls.last()
    var trip = any_quick_trip(edit rng, "t{number}", end?.arrives else 600)
    trip.calls.truncate(Size(rng.between(2, 4)))
    trip.follows = followed?.id
    if end is some(call) { trip.calls[0].stop = call.stop }

    // If a run comes back to a stop, its bus can go on though it's canceled or cut short.
    last = trip.calls.size - 1
    if rng.chance(0.3) { trip.calls[last].stop = trip.calls[rng.below(last)].stop }
    trips.push(trip)
  }

  rng.shuffle(edit trips)
  Timetable { ..town(edit rng), trips }
}

fn a_minute_either_way(edit rng: Rng) -> Int { 60 * rng.between(-1, 1) }

const weather = Weather { delays: 4, any_seconds: a_minute_either_way }

fn after_each_update(seed: u64, check: fn(Planner, Model, edit Rng)) {
  var rng = random.new(seed)
  var timetable = if each(true, false) {
    with_returns(edit rng, town(edit rng))
  } else {
    rosters(edit rng)
  }

  fix_some_cutoffs(edit rng, edit timetable)
  var planner = Planner.new(timetable), updates = List<Update>()
  for issued in 0..12 {
    check(planner, Model.new(timetable, updates), edit rng)
    update = any_update(edit rng, weather, timetable.trips, issued)
    planner.apply(update)
    updates.push(update)
  }
}

test "a boarding is only lost to a way back that's running at that second" (seed: u64) {
  after_each_update(seed, (planner, model, edit rng) => {
    from = any_stop(edit rng, stops)
    for to in stops {
      query = leaving(from, to, 60 * rng.between(9, 11))
      expect arrivals(planner.plan(query)) == model.best_arrivals(from, query.leave_after, to)
      for offer in planner.plan(query) {
        model.travel(offer.itinerary, from, query.leave_after, to)
        model.check_connections(offer, query)
      }
    }
  })
}

test "nobody who's arriving by a time is sent back to a call that a trip has left" (seed: u64) {
  after_each_update(seed, (planner, model, edit rng) => {
    from = any_stop(edit rng, stops)
    for to in stops {
      deadline = 60 * rng.between(10, 13)
      offers = planner.plan(Query { from: :stop(from), to, leave_after: 540, arrive_by: deadline })
      is_possible = model.best_arrivals(from, 540, to).any(score => score.0 <= deadline)
      expect offers.is_empty() == not is_possible
      for offer in offers { model.travel(offer.itinerary, from, 540, to) }
    }
  })
}

test "nobody aboard is sent back to a call that their trip has left" (seed: u64) {
  after_each_update(seed, (planner, model, edit rng) => {
    trip = model.trips[rng.below(model.trips.size)]
    if trip.calls.all(call => call.no_alighting) { return }

    next_call = rng.between(1, trip.calls.size - 1)
    now = trip.calls[next_call].arrives
    (ahead, rest) = model.for_passenger(trip.id, next_call, now)
    for to in stops {
      query = aboard(trip.id, next_call, to, now)
      expect planner.plan(query).all(offer => never_goes_back(offer.itinerary.legs))
      expect arrivals(planner.plan(query)) == rest.best_onward(exits(ahead), to)
    }
  })
}

// This only asks the model which trips a vessel has finished, and not which calls close early.
test "nobody rides a vessel and then boards a trip that it has finished" (seed: u64) {
  after_each_update(seed, (planner, model, edit rng) => {
    trip = model.trips[rng.below(model.trips.size)]
    if trip.calls.all(call => call.no_alighting) { return }

    // Nobody is aboard before the vessel is in, or their query would put it in two places at once.
    next_call = rng.below(trip.calls.size)
    call = trip.calls[next_call]
    now = max(call.arrives, model.duty(trip.id).boat.arrives else 0)
    for to in stops {
      ashore = leaving(call.stop, to, 480)
      afloat = aboard(trip.id, next_call, to, now)
      for query in [ashore, Query { ..ashore, arrive_by: night_end }, afloat] {
        for offer in planner.plan(query) {
          ways = offer.connections.filter_map(connection => connection.fallback) + [offer.itinerary]
          expect ways.all(way => model.boards_no_finished_trip(way.legs))
        }
      }
    }
  })
}

// This doesn't use the model, so it can't share a mistake in the rule.
test "trips that run at another time of day never stop anyone boarding" (seed: u64) {
  var rng = random.new(seed)
  quiet = town(edit rng)
  later = List.filled_by(6, n => any_quick_trip(edit rng, "later{n}", night_end + 600))
  var alone = Planner.new(quiet)
  var busy = Planner.new(Timetable { ..quiet, trips: quiet.trips + later })
  for issued in 0..12 {
    from = any_stop(edit rng, stops)
    for to in stops {
      query = leaving(from, to, 600)
      expect arrivals(busy.plan(query)).filter(score => score.0 < night_end)
        == arrivals(alone.plan(query))
    }

    update = any_update(edit rng, weather, quiet.trips, issued)
    alone.apply(update)
    busy.apply(update)
  }
}
