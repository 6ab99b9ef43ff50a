# Notes

## Open questions about the spec
None.

## Rules that must always hold
1. I can really make every journey that I'm offered, on the latest information: nothing in it is
   canceled, and there's time for each walk and each boarding cutoff, before or after midnight. I'm
   never told to board a trip at a call that it has already left with me aboard.
2. I'm never offered a journey when another beats it on both time and transfers, even when a
   delayed bus gets overtaken. And if there's a way to get there, I'm offered one.
3. If missing a connection would leave me with no way to get there that night, it's marked.
4. The spare minutes that I'm shown are never more than I have, and the fallback that I'm shown is
   one that I can still make after I've missed the connection.
5. Old news never replaces newer news, and a delay never brings back a canceled ferry.
6. A trip that's in ten minutes or more before its layover ends is shown leaving on time, unless
   there's news of that departure or of a later call. A wait for its vessel is news of the departure
   that waits.
7. I'm never shown a hop that makes up more time than a trip can.
8. A trip that runs at another time of day never stops me boarding mine, except by the rules for
   following a vessel, which README.md gives.
9. I'm never shown a trip leaving before its vessel is ready, unless it has a relief, or news of its
   own that's at least as new.
10. I'm never offered a boarding at a call that the vessel won't make, unless the trip has a relief.
11. Waiting for a vessel never makes any time earlier.
12. Where check-in is fixed, I'm never told that I can get there after the printed closing time, however
    late the boat is.
13. My fallback never keeps me aboard a trip while it lies over.
14. I'm never told to ride a vessel and then board a trip that it has already finished, unless the news or
    my query puts it in two places at once.
15. A connection is marked overnight whenever a night ends while I wait for it, or its trip lies over with me
    aboard.

## Other rules
These are the ones that neither SPEC.md nor README.md gives. README.md explains the words that they use.

### Timetables
- A walk may join any number of links. Walking isn't a transfer, so a journey on foot competes with a direct
  ride.
- A change takes no time beyond its walk and its cutoff, so a bus stop that needs a minimum gives its calls a
  cutoff.
- The timetable leaves a turnaround the time from the followed trip's last arrival to its follower's first
  departure. A trip that follows none, which from Go is one with an empty `Follows`, may give any turnaround
  that isn't negative, to no effect.

### News
- A delay carries to the end of its trip, or as far as a report that's at least as new, and only reaches the
  vessel's next trip as a wait. If such a report has a trip leave a call before it would get there, it arrives
  as it leaves.
- Of two updates with the same issue time, a cancellation or a skip beats its undoing, and for the same arrival
  or departure, the delay that's delivered last wins. From Go, issue times are compared to the microsecond, and
  one outside the years 1 to 9999 is refused.
- A vessel joins a trip, and is waited for, even at a call that's skipped or closed to boarding. The wait moves
  the departure from that call, and not the arrival there.
- A trip's own news wins a tie with a wait even if it's about an earlier call, or the arrival at the joining
  one. If the trip that brought the vessel has no delay, the wait is older than any news.

### Journeys
- **Someone aboard** may get off at their trip's next call or any later one, and each further ride is a transfer.
  If the trip should already have left that call, it's taken to be that much later, for them alone, less any
  further delay that the feed already expects by the call where they get off.
- **A fallback** starts at the connection's stop, one second after boarding closes, and may be on foot. Its night
  is the one in which the connection was due to close, or did close if that's earlier, so a connection that's
  delayed past that night's end has none. It may get off where a trip lies over.
- **Lying over** counts on any night, whether it's timetabled or comes from a delay, and even at a call that's
  skipped or closed to boarding.
- **Closing a second early** needs a way back to the call, which starts where I can get off two or more hops on,
  in the second that the trip leaves. The hops run into the vessel's later trips, passing over one that goes
  nowhere, and stopping at one that a relief works or that leaves before its vessel is in. Going from one trip
  to the next isn't a hop, though I can get off at the joining call. The way back is made of walks and other
  trips' rides that take no time. A ride counts even if its own call closes a second early, but not if it's
  canceled, skips either stop or has a cutoff that closes it before it leaves. A fixed cutoff closes early too.
- **A tie** between journeys with the same time and transfers is settled in three steps.
  1. *When to set off.* Leaving a stop after a time, the journey that sets off last is offered. But taking the
     first rides is offered instead if that has fewer nights on the way, or failing that fewer connections at
     risk, or failing that fewer with no fallback. Each overnight connection is one night, however many end
     during it, and the first ride only counts if its trip lies over with me aboard. Arriving by a time, of the
     journeys that set off together, the one that arrives first is offered.
  2. *Which trip.* Of two that I'd board at one stop, and that reach my next one together, the first ride is the
     one whose boarding closes first. After a change, that's the one offered, in every kind of query, and a
     fallback takes it too.
  3. *Where to board.* A trip that I could catch at several calls is boarded where there's most time to spare.
     If that's at another stop, the change moves to a stop where a tied trip both closes first and has its most
     time to spare, if there is one.
