// Stormyday follows a traveler from Kirkton to Holm, while a storm takes the ferries off.
package main

import (
	"fmt"
	"log"
	"time"

	"islands/ferry"
)

func main() {
	planner, err := ferry.New(timetable())
	if err != nil {
		log.Fatal(err)
	}
	defer planner.Close()

	report := func(updates ...ferry.Update) {
		if err := planner.Apply(updates...); err != nil {
			log.Fatal(err)
		}
	}
	ask := func(heading string, query ferry.Query) {
		journeys, err := planner.Plan(query)
		if err != nil {
			log.Fatal(err)
		}
		show(heading, journeys)
	}

	fromHome := ferry.Query{From: ferry.Stop("Kirkton"), To: "Holm", LeaveAfter: at(19, 45)}
	ask("19:45, in fair weather", fromHome)

	report(
		ferry.Update{Trip: "catamaran", Issued: at(19, 50), Change: ferry.Cancel},
		ferry.Update{Trip: "car ferry", Issued: at(19, 50), Change: ferry.Cancel},
	)
	fromHome.LeaveAfter, fromHome.ArriveBy = at(19, 50), at(26, 0)
	ask("19:50, two sailings are off, and home by 02:00 will do", fromHome)

	onTheBus := ferry.Query{From: ferry.Aboard{Trip: "late bus", NextCall: 1}, To: "Holm"}
	heldAtMill := func(now time.Time, delay time.Duration) {
		report(ferry.Update{Trip: "late bus", Issued: now, Change: ferry.LeavesLate, Call: 1, Delay: delay})
		onTheBus.LeaveAfter = now
	}

	heldAtMill(at(23, 40), 12*time.Minute)
	ask("23:40, aboard the bus, with a tree across the road", onTheBus)

	heldAtMill(at(23, 47), 25*time.Minute)
	ask("23:47, the tree is still there", onTheBus)

	report(ferry.Update{Trip: "night boat", Issued: at(23, 55), Change: ferry.LeavesLate, Delay: 30 * time.Minute})
	onTheBus.LeaveAfter = at(23, 55)
	ask("23:55, the night boat is held for the bus", onTheBus)

	// There's no news of the boat back, but it's the same boat.
	fromHolm := ferry.Query{From: ferry.Stop("Holm"), To: "Pier", LeaveAfter: at(25, 0)}
	ask("01:00, on Holm, the 01:40 boat back waits for the night boat to get in", fromHolm)
}

func show(heading string, journeys []ferry.Journey) {
	fmt.Println(heading)
	if len(journeys) == 0 {
		fmt.Println("  There's no way to get there.")
	}

	for _, journey := range journeys {
		fmt.Printf("  Arrive %s, transfers: %d\n", clock(journey.Arrives), journey.Transfers)
		notes := map[int]string{}
		for _, connection := range journey.Connections {
			notes[connection.Leg] = fmt.Sprintf(" (%d min spare; %s)", connection.SpareMinutes, advice(connection))
		}
		for i, leg := range journey.Legs {
			how := "walk"
			if leg.Ride != nil {
				how = leg.Ride.Trip
			}
			fmt.Printf("    %s-%s %s to %s%s\n", clock(leg.Leaves), clock(leg.Arrives), how, leg.To, notes[i])
		}
	}
}

func advice(connection ferry.Connection) string {
	if connection.Overnight {
		return "OVERNIGHT WAIT, then " + ifMissed(connection)
	}
	return ifMissed(connection)
}

func ifMissed(connection ferry.Connection) string {
	switch {
	case connection.AtRisk:
		return "AT RISK, and the last tonight"
	case connection.LastTonight:
		return "the last tonight"
	default:
		return "if missed, arrive " + clock(connection.Fallback.Arrives)
	}
}

func clock(t time.Time) string { return t.Format("15:04") }

// Hours from 24 on are after midnight.
func at(hour, minute int) time.Time { return time.Date(2027, 1, 6, hour, minute, 0, 0, time.UTC) }

func timetable() ferry.Timetable {
	// This trip takes the same time from each stop to the next.
	trip := func(id string, leaves time.Time, hop, cutoff time.Duration, stops ...string) ferry.Trip {
		var calls []ferry.Call
		for i, stop := range stops {
			when := leaves.Add(time.Duration(i) * hop)
			calls = append(calls, ferry.Call{Stop: stop, Arrives: when, Leaves: when, Cutoff: cutoff})
		}
		return ferry.Trip{ID: id, Calls: calls}
	}

	const minute = time.Minute
	boatBack := trip("boat back", at(25, 40), 60*minute, 10*minute, "Holm", "Pier")
	boatBack.Follows, boatBack.Turnaround = "night boat", 15*minute

	return ferry.Timetable{
		Stops: []string{"Kirkton", "Mill", "Harbor", "Pier", "Skerry", "Holm"},
		Trips: []ferry.Trip{
			trip("evening bus", at(20, 0), 15*minute, 0, "Kirkton", "Mill", "Harbor"),
			trip("late bus", at(23, 20), 15*minute, 0, "Kirkton", "Mill", "Harbor"),
			trip("catamaran", at(20, 50), 20*minute, 10*minute, "Pier", "Skerry"),
			trip("launch", at(21, 25), 20*minute, 5*minute, "Skerry", "Holm"),
			trip("car ferry", at(21, 20), 40*minute, 15*minute, "Pier", "Skerry", "Holm"),
			trip("night boat", at(24, 20), 60*minute, 10*minute, "Pier", "Holm"),
			boatBack,
			trip("morning boat", at(31, 0), 60*minute, 10*minute, "Pier", "Holm"),
		},
		Walks: []ferry.WalkingLink{
			{From: "Harbor", To: "Pier", Duration: 5 * minute},
			{From: "Pier", To: "Harbor", Duration: 5 * minute},
		},
		NightEnds: []time.Time{at(28, 0), at(52, 0)},
	}
}
