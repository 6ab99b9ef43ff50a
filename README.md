# ferry

This library plans journeys by island bus and ferry, and warns a traveler who may be stranded for the
night. It's written in Stet, for a Go server to call. The server gives it a timetable, and then a stream of
delays and cancellations. For each traveler, it returns the journeys that trade time against transfers. They
can leave after a time or arrive by one, and can start from a stop or from aboard a trip.

This page shows [how to plan a journey](#how-to-plan-a-journey), and then says [what's proved](#whats-proved)
and [what's only tested](#whats-only-tested). Before you build a server on it, read
[its limits](#limits-that-the-server-has-to-allow-for) and [what it guesses](#what-it-guesses). If you're
going to change it, see [how it works](#how-it-works).

## Words that this page uses
- A *trip* is one run of a bus or a ferry, on one date. Its *vessel* is the boat or bus that works it, and a
  *relief* is another vessel that takes it over.
- A *call* is a trip's visit to a stop, and a *hop* takes the trip from one call to the next.
- A call's *cutoff* is how long before the departure its boarding closes. It moves with a delay, unless it's
  *fixed*, as it is where check-in closes at the printed time.
- A *layover* is a call whose scheduled stop is longer than ten minutes.
- *News* is any update: a delay, a cancellation, a skipped call or a relief, or the undoing of one.
- A *ride* is the part of a journey that's spent on one trip. Each boarding is a *connection*, including the
  first, since that may be the last ferry.
- A connection's *fallback* is the quickest way to get there that night if it's missed. The timetable says when
  each night ends.
- A connection with no fallback is marked as *the last tonight*. It's also *at risk* if it has fewer spare
  minutes than the query's *margin*, which is ten by default.
- A connection is *overnight* if a night ends during the wait for it, or its trip lies over with the traveler
  aboard. A trip *lies over* at a call if a wait for it there, from its expected arrival, would be overnight.

## How to plan a journey
You need Stet, Go 1.25 or later, and a C compiler. First build the library, from this folder:

    stet release ferry.stet --lib c -o go/lib

Then make a folder for your own program, and give it this go.mod, with the path of this project's go folder:

```go.mod
module example

go 1.25

require islands/ferry v0.0.0

replace islands/ferry => PATH/TO/go
```

Save the program below as main.go. It loads a timetable with one boat, reports that the boat is four minutes
late, and asks how to get from Harbor to Holm just after midnight.

```go
package main

import (
	"fmt"
	"log"
	"time"

	"islands/ferry"
)

func main() {
	at := func(hour, minute int) time.Time { return time.Date(2027, 1, 6, hour, minute, 0, 0, time.UTC) }
	planner, err := ferry.New(ferry.Timetable{
		Stops: []string{"Harbor", "Pier", "Holm"},
		Trips: []ferry.Trip{{ID: "night boat", Calls: []ferry.Call{
			{Stop: "Pier", Arrives: at(24, 0), Leaves: at(24, 20), Cutoff: 10 * time.Minute},
			{Stop: "Holm", Arrives: at(25, 20), Leaves: at(25, 20)},
		}}},
		Walks:     []ferry.WalkingLink{{From: "Harbor", To: "Pier", Duration: 5 * time.Minute}},
		NightEnds: []time.Time{at(28, 0)}, // Tonight lasts until 04:00.
	})
	if err != nil {
		log.Fatal(err)
	}
	defer planner.Close()

	delay := ferry.Update{Trip: "night boat", Issued: at(23, 55), Change: ferry.LeavesLate, Call: 0, Delay: 4 * time.Minute}
	if err := planner.Apply(delay); err != nil {
		log.Print(err)
	}

	journeys, err := planner.Plan(ferry.Query{From: ferry.Stop("Harbor"), To: "Holm", LeaveAfter: at(24, 2)})
	if err != nil {
		log.Fatal(err)
	}
	for _, journey := range journeys {
		for _, c := range journey.Connections {
			fmt.Println(journey.Legs[c.Leg].Ride.Trip, c.SpareMinutes, c.LastTonight, c.AtRisk)
		}
	}
}
```

`go run .` prints the line below. The traveler has seven minutes to spare for the night boat, which is the
last tonight and is at risk.

```text
night boat 7 true true
```

- Set a query's `ArriveBy` to arrive by a time, or set its `From` to a `ferry.Aboard` for someone who's already
  on a trip.
- Set a call's `FixedCutoff` where check-in closes at the printed time, which is the scheduled departure less
  the `Cutoff`. That may be zero. Spare minutes, the time to set off and the fallback then go by that time.
- Goroutines may share a planner. Queries run side by side, and see a batch of updates whole.
- For a new timetable, make a new planner and apply the updates again.
- `go doc -all` in go/ describes every field, and NOTES.md has the finer rules.

For a longer example, run `go run ./cmd/stormyday` in go/. It follows a traveler through a stormy evening, and
prints the answers to six queries. This excerpt is the third:

    23:40, aboard the bus, with a tree across the road
      Arrive 01:20, transfers: 1
        23:40-00:02 late bus to Harbor
        00:02-00:07 walk to Pier
        00:20-01:20 night boat to Holm (3 min spare; AT RISK, and the last tonight)

## What's proved
In short, each journey that's offered can be made on the latest times, no other beats it on both time and
transfers, and each connection with no fallback is marked. The lists below say that exactly, and hold for every
timetable, stream of updates and query. Their claims are on `Planner` and its three functions in
core/planner.stet, on `LiveTrip` in core/live.stet and its parts, and on `Exits.new` in core/aboard.stet.

### Journeys
- Each journey that's offered can be made on each trip's live times, with its walks and cutoffs, and keeps
  to the query's times. Its transfers are one fewer than its rides, or none on foot. For two rides on one
  vessel, see "Where the proofs stop".
- Someone aboard only gets off at a call that's ahead. If their trip is overdue, that delay is allowed
  for, and they aren't told to board that trip again. They're never taken to be later than both the feed
  and their own delay say.
- No journey that the traveler could make beats one that's offered on time and transfers. And
  however they could get there, they're offered a journey that's as good on both.
- Boarding closes at the expected departure less the cutoff. Where that's fixed, it closes at the
  scheduled departure less the cutoff, or as the trip leaves if that's sooner. Whoever reaches the stop
  at that very second gets on.
- The one exception is a call that would close just as its trip leaves. It closes a second early just if,
  within that second on the live times, someone could ride two or more hops on and get back to it by
  walks or other trips. Those hops run into the later trips that the same vessel works.
- Where a cutoff is fixed, no journey or fallback has the traveler get there after the printed closing
  time, or shows a later one, whatever the news.
- A query is refused only if it has a time that's out of range or a negative margin, names an unknown
  stop, trip or call, or is from aboard a trip that's canceled or that its vessel can't join.

### Connections
- Each boarding has a connection, with its spare time in whole minutes, rounded down. The first ride's
  minutes count from the query's time, and not from the time to set off.
- A connection is marked as overnight just if a night ends during the wait for it, which lasts until the
  expected departure less the cutoff, fixed or not, or if its ride stays aboard through a call where the trip
  lies over. When arriving by a time from a stop, the wait for the first ride starts as its boarding closes.
- A fallback can be made after the ride is missed. Each of its boardings closes, and each wait for one
  ends, by the end of that ride's night, though it may arrive the next day. It never stays aboard through a
  call where its trip lies over. If there's any such way, a connection has the quickest. But one that closes
  at or after its night's end has none, even on foot.
- Just the connections with no fallback are marked as the last tonight, and just those of them whose
  spare minutes are under the margin are marked as at risk.

### News
- A new planner has the timetable's nights, its quickest walks, and its trips as scheduled, with no
  news.
- An update is refused only if it names an unknown trip or call, or its delay is out of range, and then it
  changes nothing. Otherwise it's recorded for its own trip alone, unless newer news of the same thing
  is known.
- The latest delay takes effect, unless the trip has a wait that's newer still, and what no layover
  absorbs carries to the end of the trip. With several, the times follow the rules under "What it guesses"
  and in NOTES.md, and never go backward.
- No hop makes up more than five minutes, or a quarter of its scheduled time if that's more.
- A trip that's in ten minutes or more before its layover ends leaves on time, unless a delay has been
  reported for that departure or a later call, or it waits for its vessel at one of those.
- Nobody gets on or off a canceled trip, or at a skipped call. Only a newer reinstatement undoes a
  reported cancellation. No delay changes which trips run, or which calls they make.
- After every update, both indexes match the live trips, and no trip overtakes another in its lane.

### Vessels
- After every update, each trip has its vessel where and when the trips before it leave that, and is
  joined, waits and is relieved by the rules under "What it guesses".
- No trip is shown leaving a call that it makes before its vessel is ready, unless it has a relief, or a
  delay of its own that's at least as new as the wait would be.
- Nobody is offered a boarding until the trip has called where its vessel is, unless it has a relief.
- No time is earlier than the trip's own news alone would make it.
- If a trip follows no other, news of other trips never changes its times or the calls that it makes.

An audit also follows each journey and fallback against the live trips before it's offered, without the
search's help. It's proved never to reject one, and stays as a second line of defense.

### Where the proofs stop
- "Can be made" goes by each trip's times alone. It doesn't say that a journey or a fallback takes one
  vessel's trips in order, which is only tested. They may not if the news or the query puts the vessel in two
  places at once, as when a trip's own news has it leave before its vessel is in. Someone aboard an overdue
  trip can also be offered their own boat's next trip at times that it can't keep. Report the delay again,
  or a relief.
- The proofs assume that each of the library's functions returns, which isn't proved. An index or a sum
  that's out of range would stop it with `ErrStopped`, as running out of memory does.
- Which times and delays are in range is taken from the code. A journey that arrives at the largest 64-bit
  time counts as never arriving.
- The proofs say nothing of the Go package.

## What's only tested
These rules are tested by examples, or in random storms against a slow, plain model, and most of them by both.
- Nobody is told to board a trip at a call that it has left, or one that their vessel has finished, where
  several calls share a second. It's proved which calls close early, but not that this is enough.
- The library rightly decides whether a trip carries on with the same vessel in the same second. The proof of
  those closings takes that from the code.
- The right one is offered of two journeys with the same time and transfers, or of two rides that arrive
  together, and each trip is boarded at the right call. NOTES.md has the rule for ties.
- Journeys come with the fewest transfers first, and each fallback has as few as it can.
- A journey's time to set off is the last moment for its first ride.
- A vessel's trips come out the same in whatever order the news is delivered.
- A good timetable is accepted and a bad one is refused, and each refusal gives the right reason.

The Go package is only tested too. Its tests follow each value to the library and back, load a large network,
and run many goroutines under the race detector. The example on this page is run as a test.

## Limits that the server has to allow for
### Loading a timetable
- **List the end of every night,** in local time. The library knows no time zone, so if one is left
  out, the next day's boats count as that night's fallbacks.
- **A cutoff moves with its delay, unless it's fixed.** Set `FixedCutoff` on each call where the operator
  closes check-in on time, or a traveler can be offered a late sailing that they can't check in for. No
  update reopens a fixed one, so a boat whose desk is held open isn't offered after the printed time.
- **Staying on for a vessel's next trip is a change,** and its cutoff applies, fixed or not. List a through
  sailing as one trip.
- **Someone with no time to spare can be refused where a bus could be circled in no time.** That takes
  three calls at the same second, on one trip or one vessel's trips, and a way back to the first at that
  second too. Give such hops a second or more to avoid it.
- **A new timetable doesn't know where a vessel was left.** Keep the vessel's earlier trips in it, and apply
  their updates again.

### Reporting news
- **Refuse news that's dated in the future.** The library has no clock, so it believes each `Issued`
  time. A reinstatement that's dated tomorrow would outrank tonight's cancellation.
- **News of an arrival moves the departure from that call too,** so it can clear a hold, or have a boat leave
  early. Report the departure again with any arrival at that call.
- **Time is only made up on the hop into a report,** and isn't spread over several. Report the calls between.
- **A crew or a vessel may not do what the library guesses.** Each guess [below](#what-it-guesses) says how it
  can go wrong, and what to report then.

### Asking for journeys
- **A query from a stop doesn't know who has checked in,** and offers no ride that has closed. Ask from
  aboard for them, with their boarding call as the next one.
- **Someone aboard is taken to be at their next call once it's expected there,** and to be overdue only
  once it should have left. Someone who's still at sea during a layover can be offered a connection
  that they can't make, so report late arrivals.
- **A query from aboard a canceled trip is refused,** since nothing says where that puts its passengers ashore.
  Ask again from that stop.
- **`ArriveBy` trades setting off later against transfers.** A journey that gets in sooner isn't offered
  for that alone, and a fallback may arrive after the deadline.
- **Of journeys that tie, the safest isn't always offered.** Only setting off last and taking the first rides
  are compared, and with a deadline it's always the last. A fallback is worth any wait that day. Ask again
  with other times to show more.
- **Parts of a second are rounded up** in `LeaveAfter`, walks, cutoffs and turnarounds. They're dropped from
  the timetable's times, `ArriveBy` and delays, so a connection with 0 spare minutes can be up to two seconds
  short.

### Showing the answers
- **The time to set off leaves nothing to spare.** The first ride's spare minutes count from
  `LeaveAfter`, so someone who sets off as shown has none of them, though the ride isn't marked at risk.
- **`AtRisk` means no fallback and less spare time than the margin.** A tight connection that has a
  fallback isn't marked, however slow that is, so show `SpareMinutes` and `LastTonight` too.
- **A boat that leaves before its fixed cutoff closes as it leaves,** with no time allowed for checking in.
- **Checking in doesn't end the wait.** `Overnight` goes by the expected departure less the cutoff, fixed
  or not, and a ride is no fallback if that's after the night's end. So a ride with no spare minutes can
  still mean hours on the pier. Show `Leaves` beside `BoardingCloses`.
- **Not every night away is marked.** A ride through a call where its trip lies over is offered as `Overnight`,
  and is never a fallback. But a night that ends at sea or on a walk isn't marked, and someone who's already
  aboard has no connection to mark, so show each leg's times.

## What it guesses
A feed doesn't report every time, so the library has to guess the rest. Each guess here is followed by the ways
in which it can mislead a traveler.

### What a crew will do
**A layover absorbs a delay.** A trip leaves a layover at its scheduled time, or ten minutes after it arrives,
whichever is later, and only the delay that's left carries on. A report of that departure is believed instead,
unless news from earlier in the trip is newer. Other calls carry a delay unchanged.
- A crew that turns around in less than ten minutes, or cuts a shorter stop, leaves before the time
  that's shown. One that takes longer arrives after it. Report the departure to correct either.
- A layover doesn't absorb a delay that's only known because someone is aboard an overdue trip.

**A trip can only make up so much.** On one hop, that's five minutes, or a quarter of the hop's scheduled
time in whole seconds rounded down, whichever is more. If the news would have it make up more, or take no
time or less, the earlier delay gives way and the hop takes its scheduled time. That passes back along the
trip, with the same limit on each hop.
- A crew that does make up more leaves after the time that's shown, so a ride that could still be caught
  may not be offered. An hour's crossing that's to leave 20 minutes late is shown so if it's to arrive
  5 late, but as leaving 4 late if it's to arrive 4 late.
- Within the limit, an old delay is still believed. If it's stale, the trip leaves before the time that's
  shown, so report the departure again.
- News of an early arrival can move a departure before its scheduled time, even from a layover.

### What a vessel will do
A trip may name the trip that it `Follows`, which its boat or bus works just before, and a `Turnaround`:
the least time from the vessel's arrival to its departure, zero by default. Trips may be listed in any
order. A timetable is refused, naming a trip at fault, if a followed trip is unknown, is followed twice
or doesn't end where its follower starts, if trips follow one another in a ring, or if a turnaround is
negative or longer than the timetable leaves for it.

**A vessel stays where it's left.** It begins at its first trip's first stop, ready at any time. It joins
each trip at that trip's first call at the stop where it is, and earlier calls count as skipped. If
there's no such call, or only the last, the trip counts as canceled until news puts the vessel back.
A trip leaves the vessel at its last unskipped call, at the expected arrival. If it's canceled, or has no
such call after the joining one, the vessel stays as it was.
- A vessel never moves empty, so a sailing that it goes to fetch isn't offered. Delaying or reinstating
  that trip doesn't help. Report a relief.
- Canceling a trip leaves its vessel where it started, even if it had sailed. For one that's cut short,
  skip the calls that it won't reach. A skipped last call is taken to mean that it never got there.
- Someone who's really aboard a trip that counts as canceled has their query refused.

**A trip waits for its vessel.** The vessel is ready at its arrival plus the turnaround of the trip that
it joins. If that's later than the trip would leave the joining call on its own news, the wait counts as
a report that it leaves then, with the usual rules for layovers, cutoffs and making up time. That report
is as new as the newest delay of the trip that brought the vessel, counting any wait of that trip, and
the waiting trip's own news wins a tie. Where its own news alone, however old, gives a later time, that
time stands. A wait passes down the vessel's trips until slack absorbs it, and shrinks or goes when the
news improves.
- A crew that turns around faster, or a spare boat that nobody reports, leaves before the time that's
  shown. Report the departure, or a relief.
- A trip's own news is believed if it's at least as new, even if it has the trip leave before its vessel
  is in. So a feed that keeps repeating "on time" for the return hides the wait. A cancellation, a skip
  or a relief doesn't make a wait any newer.
- An old delay of the waiting trip isn't cleared by better news of its vessel. Report it again.
- A delay that's only known because someone is aboard an overdue trip doesn't pass on, so they may not
  be offered their own boat's next trip. Going on by that is a transfer like any other.

**A relief takes over.** `Relieve` says that another vessel takes a trip, which then starts from its first
call and waits for nothing. Later trips follow the relief, or the old vessel if that trip is canceled or
skips every call after its first. `WithdrawRelief` undoes it. The newer wins, and on a tie the withdrawal
does. Both are accepted for any known trip.
- A relief undoes no reported cancellation, skip or delay, so undo those too.
- Nothing says where a relief comes from. If it's taken off other trips, report those.
- If the old vessel takes over again, report that as a relief too.
- Withdrawing a relief doesn't bring back a wait that newer news outranks, so report the old vessel's delay
  again.

## How it works
The search works in rounds, as the RAPTOR algorithm does, and each round takes one more ride. That needs trips
that don't overtake, so the trips of a route are kept in *lanes*, and an update moves its trip to a lane in which
it overtakes nothing. Arriving by a time is the same search, on a second index in which time runs backward.

| Where | What it has |
|-|-|
| ferry.stet, core/planner.stet | The library's types and functions |
| core/timetable, network | The timetable as it's given, and once it's checked and numbered |
| core/live | A trip as it's running now, whose parts are the next four files |
| core/news | The kinds of update, and how each is recorded |
| core/times | How delays carry along a trip |
| core/cutoffs | When boarding closes, and when the wait at a stop ends |
| core/vessel | Where a trip's vessel joins it, how long it waits, and where it leaves the vessel |
| core/updates | How an update passes down a vessel's trips, and which closings it may change |
| core/loops | Which calls close a second early, because a way back to them takes no time |
| core/onward, instants | Where such a way back can start, and where it can lead |
| core/lane, index, scan, first_ride | The index, the search, and its choice between rides that tie |
| core/query, aboard, itinerary, journey, tradeoff | How a query becomes journeys with fallbacks |
| core/overnight | Which connections are overnight |
| core/audit | The check of each journey before it's offered |
| core/promises | What a traveler is promised, in the words that the claims use |
| core/way, core/proofs/ | The lemmas, such as why the search finds only real journeys and misses none |
| proofs/found/ | Proofs that the prover has kept, to save it time |
| ferry.tests, core/*.tests | Tests of what the library refuses, and of single modules |
| tests/ | Examples of the rules, in a file for each subject, such as fallbacks, nights or ties |
| tests/random/ | Tests on invented timetables, in random storms |
| tests/support/ | The tests' helpers, in a file for each job, and the plain model |
| go/ | The Go package, its tests and the demo |
| test/hosts.sh | The script that runs the Go tests and this page's example |

A change has to pass `stet prove --thorough`, and then `stet test --thorough --scripts`.

On an invented network of 1,984 stops and 116,000 trips, loading takes under a second, an update takes about
30 µs, and a query takes about 2 ms. After 100,000 random delays and cancellations, a query takes about 13 ms.
`go test -v -run Large` in go/ measures those. An update takes longer in these cases:
- It takes about 1 ms on a route that has 20,000 trips, of 30 calls each.
- It takes about 2 ms if its wait passes down all of a vessel's thousand trips.
- It grows with the square of the number of trips that lead to one another within a single second. It takes
  about 5 ms if 100 make the same ten calls at once, and up to about half a second if one vessel works a
  thousand in that second.
