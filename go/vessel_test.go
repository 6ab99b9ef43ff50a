package ferry

import (
	"errors"
	"fmt"
	"slices"
	"testing"
	"time"
)

// oneBoat goes to and fro every half hour from 06:00, with twenty minutes to cross and ten to turn.
func oneBoat(trips int) Timetable {
	stops := []string{"Pier", "Hólm"}
	timetable := Timetable{Stops: stops, NightEnds: []time.Time{at(6, 30*trips)}}
	for n := range trips {
		trip := run(fmt.Sprint("nº", n), stops[n%2], at(6, 30*n), stops[1-n%2], at(6, 30*n+20), 0)
		if n > 0 {
			trip.Follows, trip.Turnaround = timetable.Trips[n-1].ID, 10*time.Minute
		}
		timetable.Trips = append(timetable.Trips, trip)
	}
	return timetable
}

func TestAReturnWaitsForItsBoatUnlessItHasARelief(t *testing.T) {
	planner := open(t, oneBoat(4))
	for i, step := range []struct {
		update Update
		leaves time.Time
	}{
		{Update{Trip: "nº0", Change: LeavesLate, Delay: 7 * time.Minute}, at(6, 37)},
		{Update{Trip: "nº1", Change: Relieve}, at(6, 30)},
		{Update{Trip: "nº1", Change: WithdrawRelief}, at(6, 37)},
		{Update{Trip: "nº0", Change: Cancel}, at(7, 30)},
	} {
		step.update.Issued = at(5, i)
		expect(t, planner.Apply(step.update), nil)
		expect(t, only(t, planner, Query{From: Stop("Hólm"), To: "Pier", LeaveAfter: at(6, 0)}).Leaves, step.leaves)
	}
}

func TestEachRefusalOfAVesselsTrips(t *testing.T) {
	loading := func(spoil func(trips []Trip)) error {
		timetable := oneBoat(4)
		spoil(timetable.Trips)
		_, err := New(timetable)
		return err
	}

	expectProblem(t, loading(func(trips []Trip) { trips[1].Follows = "ark" }),
		Problem{UnknownTrip, "unknown trip: ark, which nº1 follows"})
	expectProblem(t, loading(func(trips []Trip) { trips[3].Follows = "nº0" }),
		Problem{FollowedTwice, "trip followed twice: nº0, by nº1 and nº3"})
	expectProblem(t, loading(func(trips []Trip) { trips[3].Calls[0].Stop = "Pier" }),
		Problem{StartsElsewhere, "trip doesn't start where the one that it follows ends: nº3, after nº2"})
	expectProblem(t, loading(func(trips []Trip) { trips[1].Turnaround++ }),
		Problem{NoTimeToTurn, "turnaround longer than the timetable leaves: nº1, after nº0"})
	expectProblem(t, loading(func(trips []Trip) { trips[1].Turnaround = -1 }),
		Problem{OutOfRange, "time or duration out of range: turnaround of nº1"})
	expectProblem(t, loading(func(trips []Trip) {
		trips[3] = run("ring", "Pier", at(7, 0), "Pier", at(7, 0), 0)
		trips[3].Follows = "ring"
	}), Problem{FollowsInARing, "trips follow one another in a ring: ring"})
	expect(t, errors.Is(loading(func(trips []Trip) { trips[1].Follows = "\xff" }), ErrMalformed), true)
}

// Run this with -v to see the times. With no slack, each update changes every trip.
func TestAVesselThatWorksAThousandTrips(t *testing.T) {
	timetable := oneBoat(1000)
	lastLeaves := timetable.Trips[999].Calls[0].Leaves
	slices.Reverse(timetable.Trips)
	planner := open(t, timetable)
	lastTrip := Query{From: Aboard{"nº999", 1}, To: "Pier", LeaveAfter: lastLeaves}

	const updates = 200
	start := time.Now()
	for n := range updates {
		delay := time.Duration(n*37%100) * time.Minute
		expect(t, planner.Apply(Update{Trip: "nº0", Issued: at(5, n), Change: LeavesLate, Delay: delay}), nil)
		expect(t, only(t, planner, lastTrip).Arrives, lastLeaves.Add(delay+20*time.Minute))
	}
	t.Logf("updates: %v each", time.Since(start)/updates)

	// With every trip out canceled, the boat is never there for the last one back.
	for n := 998; n >= 0; n -= 2 {
		expect(t, planner.Apply(Update{Trip: fmt.Sprint("nº", n), Issued: at(9, 0), Change: Cancel}), nil)
	}
	_, err := planner.Plan(lastTrip)
	expectProblem(t, err, Problem{TripCanceled, "aboard a canceled trip: nº999"})
}
