# ferry

A journey planner for island buses and ferries, written in Stet for a Go service to call. Give it a
timetable, and then a stream of delays and cancellations. It returns the journeys that trade time
against transfers, leaving after a time or arriving by one, from a stop or from aboard a trip. Each
connection has its spare minutes and its fallback, and is marked if it's the last one that night.

## Run it
You need Stet, Go 1.25 or later, and a C compiler.

    stet release ferry.stet --lib c -o go/lib
    cd go
    go run ./cmd/stormyday

That follows a traveler through a stormy evening:

    23:40, aboard the bus, with a tree across the road
      Arrive 01:20, transfers: 1
        23:40-00:02 late bus to Harbor
        00:02-00:07 walk to Pier
        00:20-01:20 night boat to Holm (3 min spare; AT RISK, and the last tonight)

## Call it from Go
Add `require islands/ferry v0.0.0` and `replace islands/ferry => PATH/TO/go` to your go.mod.

```go
package main

import (
	"fmt"
	"log"
	"time"

	"islands/ferry"
)

func main() {
	at := func(hour, minute int) time.Time { return time.Date(2027, 1, 6, hour, minute, 0, 0, time.UTC) }
	planner, err := ferry.New(ferry.Timetable{
		Stops: []string{"Harbor", "Pier", "Holm"},
		Trips: []ferry.Trip{{ID: "night boat", Calls: []ferry.Call{
			{Stop: "Pier", Arrives: at(24, 0), Leaves: at(24, 20), Cutoff: 10 * time.Minute},
			{Stop: "Holm", Arrives: at(25, 20), Leaves: at(25, 20)},
		}}},
		Walks:     []ferry.WalkingLink{{From: "Harbor", To: "Pier", Duration: 5 * time.Minute}},
		NightEnds: []time.Time{at(28, 0)}, // Tonight lasts until 04:00.
	})
	if err != nil {
		log.Fatal(err)
	}
	defer planner.Close()

	delay := ferry.Update{Trip: "night boat", Issued: at(23, 55), Change: ferry.LeavesLate, Call: 0, Delay: 4 * time.Minute}
	if err := planner.Apply(delay); err != nil {
		log.Print(err)
	}

	journeys, err := planner.Plan(ferry.Query{From: ferry.Stop("Harbor"), To: "Holm", LeaveAfter: at(24, 2)})
	if err != nil {
		log.Fatal(err)
	}
	for _, journey := range journeys {
		for _, c := range journey.Connections {
			fmt.Println(journey.Legs[c.Leg].Ride.Trip, c.SpareMinutes, c.LastTonight, c.AtRisk) // night boat 7 true true
		}
	}
}
```

- Goroutines may share a planner. Queries run side by side, and see a batch of updates whole.
- A trip is one run on one date. For a new timetable, make a new planner and apply the updates again.
- The library has no clock, so it believes each update's `Issued` time. One that's dated in the
  future outranks the news that follows it.
- `go doc -all` in go/ describes every field, and NOTES.md has the finer rules.

## How it works
The search works in rounds, as RAPTOR does. That needs trips that don't overtake, so the trips of a
route are kept in *lanes*, and an update moves its trip to a lane in which it overtakes nothing.
Arriving by a time is the same search, on a second index in which time runs backward.

| Where | What |
|-|-|
| ferry.stet, core/planner.stet | The library's types and calls |
| core/timetable, network, live | The timetable, and what updates do to it |
| core/lane, index, scan | The index and the search |
| core/query, aboard, itinerary, journey, tradeoff | From a query to journeys with fallbacks |
| core/audit | The check of each journey before it's offered |
| tests/ | A plain model, and the random storms that compare the planner with it |
| go/ | The Go package, its tests and the demo |

On an invented network of 1,984 stops and 116,000 trips, loading takes under a second, an update
about 30 µs, and a query about 2 ms. After 100,000 random delays and cancellations a query takes
about 13 ms. `go test -v -run Large` in go/ measures those.

## What's proved
- Of the journeys returned for a query, none beats another on time and transfers.
- A connection that's returned without a fallback is marked as the last tonight, and also as at risk
  if its spare minutes are under the margin. No other has those marks.
- On a trip, only a newer reinstatement undoes a cancellation. A stored delay, skip or cancellation
  is never replaced by an older one, and a refused update leaves the trip as it was.
- No trip overtakes another in its lane.

**Checked on every call,** against the trips' live times and without the search's help: each journey
can be made, with its walks and cutoffs; each boarding has a connection, whose spare minutes aren't
overstated; and each connection that isn't marked has a fallback that can be boarded before the
night ends. It's proved that no journey is returned without that check. One that failed it would
stop the query, with `ErrStopped`.

**Only tested,** by examples and against the plain model: that no better journey or fallback is
missed; how delays carry along a route into those live times; which night a connection belongs to;
overnight waits; the count of transfers; and whether it's arriving or leaving that a query weighs.
The Go package is tested by examples, and with many goroutines under the race detector.
