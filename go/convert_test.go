package ferry

// These follow each value across to the library and back. Their timetable gives every field a value
// of its own, so that one which is sent in place of another changes the answer.

import (
	"errors"
	"slices"
	"testing"
	"time"
)

// The mail boat waits at each of its five calls, and the launches are quicker from end to end.
func mailBoat() Timetable {
	return Timetable{
		Stops: []string{"Pier", "Skerry", "Stack", "Calf", "Holm"},
		Trips: []Trip{
			{ID: "mail", Calls: []Call{
				{Stop: "Pier", Arrives: at(9, 50), Leaves: at(10, 0), Cutoff: 1 * time.Minute},
				{Stop: "Skerry", Arrives: at(10, 20), Leaves: at(10, 31), Cutoff: 2 * time.Minute},
				{Stop: "Stack", Arrives: at(10, 50), Leaves: at(11, 2), Cutoff: 3 * time.Minute},
				{Stop: "Calf", Arrives: at(11, 20), Leaves: at(11, 33), Cutoff: 4 * time.Minute},
				{Stop: "Holm", Arrives: at(11, 50), Leaves: at(12, 4), Cutoff: 5 * time.Minute},
			}},
			run("first launch", "Pier", at(9, 30), "Skerry", at(9, 40), 0),
			run("second launch", "Skerry", at(9, 45), "Holm", at(10, 15), 0),
			run("third launch", "Skerry", at(9, 41), "Calf", at(9, 50), 0),
			run("fourth launch", "Calf", at(9, 55), "Holm", at(10, 5), 0),
		},
		NightEnds: []time.Time{at(28, 0)},
	}
}

var stackToCalf = Query{From: Stop("Stack"), To: "Calf", LeaveAfter: at(10, 0)}

func plan(t *testing.T, planner *Planner, query Query) []Journey {
	t.Helper()
	journeys, err := planner.Plan(query)
	if err != nil {
		t.Fatal(err)
	}
	return journeys
}

func TestARideLeavesAfterTheWaitAndArrivesBeforeIt(t *testing.T) {
	expect(t, only(t, open(t, mailBoat()), stackToCalf).Legs, []Leg{
		{"Stack", "Calf", at(11, 2), at(11, 20), &Ride{"mail", 2, 3, at(10, 59)}},
	})
}

func TestEveryJourneyComesBackWithFewestTransfersFirst(t *testing.T) {
	var got [][]any
	for _, j := range plan(t, open(t, mailBoat()), Query{From: Stop("Pier"), To: "Holm", LeaveAfter: at(9, 0)}) {
		got = append(got, []any{j.Transfers, j.Arrives})
	}
	expect(t, got, [][]any{{0, at(11, 50)}, {1, at(10, 15)}, {2, at(10, 5)}})
}

func TestADelayKeepsItsSignItsSizeAndItsCall(t *testing.T) {
	for _, delay := range []time.Duration{-7*time.Minute - time.Second, -time.Second, 61 * time.Second, 30 * time.Hour} {
		// Stack is a layover of 12 minutes, and the hop from there can only make up five.
		afterLayover, givenWay := max(delay-2*time.Minute, 0), time.Duration(0)
		if delay < -5*time.Minute {
			givenWay = delay
		}

		for _, test := range []struct {
			change          Change
			call            int
			leaves, arrives time.Duration
		}{
			{ArrivesLate, 2, afterLayover, afterLayover},
			{LeavesLate, 2, delay, delay},
			{ArrivesLate, 3, givenWay, delay},
			{LeavesLate, 3, 0, 0},
		} {
			planner := open(t, mailBoat())
			expect(t, planner.Apply(Update{"mail", at(9, 0), test.change, test.call, delay}), nil)

			leg := only(t, planner, stackToCalf).Legs[0]
			expect(t, leg.Leaves, at(11, 2).Add(test.leaves))
			expect(t, leg.Arrives, at(11, 20).Add(test.arrives))
		}
	}
}

func TestASkipAndItsUndoingKeepTheirCall(t *testing.T) {
	for skipped := range 5 {
		for restored := range 5 {
			planner := open(t, mailBoat())
			expect(t, planner.Apply(
				Update{Trip: "mail", Issued: at(9, 0), Change: SkipCall, Call: skipped},
				Update{Trip: "mail", Issued: at(9, 1), Change: RestoreCall, Call: restored},
			), nil)

			isStranded := skipped != restored && (skipped == 2 || skipped == 3)
			expect(t, len(plan(t, planner, stackToCalf)) == 0, isStranded)
		}
	}
}

func TestOldNewsNeverReplacesNewer(t *testing.T) {
	late := Update{Change: LeavesLate, Call: 2, Delay: 20 * time.Minute}
	onTime := Update{Change: LeavesLate, Call: 2}
	skip, restore := Update{Change: SkipCall, Call: 3}, Update{Change: RestoreCall, Call: 3}
	answerAfter := func(updates ...Update) []Journey {
		planner := open(t, mailBoat())
		expect(t, planner.Apply(updates...), nil)
		return plan(t, planner, stackToCalf)
	}

	for _, pair := range [][2]Update{
		{late, onTime}, {onTime, late},
		{{Change: Cancel}, {Change: Reinstate}}, {{Change: Reinstate}, {Change: Cancel}},
		{skip, restore}, {restore, skip},
	} {
		for _, issued := range [][2]time.Time{
			{at(9, 0), at(9, 0).Add(time.Microsecond)},
			{at(9, 0).UTC(), at(9, 1)}, // The older one's clock reads later.
			{at(9, 0).AddDate(-500, 0, 0), at(9, 0)},
			{at(9, 0), at(9, 0).AddDate(500, 0, 0)},
		} {
			older, newer := pair[0], pair[1]
			older.Trip, older.Issued = "mail", issued[0]
			newer.Trip, newer.Issued = "mail", issued[1]

			want := answerAfter(newer)
			expect(t, answerAfter(older, newer), want)
			expect(t, answerAfter(newer, older), want)
		}
	}
}

func TestSomeoneAboardOnlyGetsOffAtACallThatIsAhead(t *testing.T) {
	planner := open(t, mailBoat())
	calls := mailBoat().Trips[0].Calls
	for next, ahead := range calls {
		now := ahead.Arrives.Add(-time.Minute)
		for off, call := range calls {
			var got, want []Leg
			for _, journey := range plan(t, planner, Query{From: Aboard{"mail", next}, To: call.Stop, LeaveAfter: now}) {
				got = append(got, journey.Legs...)
			}
			if off >= next {
				want = []Leg{{ahead.Stop, call.Stop, now, call.Arrives, &Ride{Trip: "mail", FromCall: next, ToCall: off}}}
			}
			expect(t, got, want)
		}
	}
}

func TestOnlyAFixedCutoffStaysPutWhenItsTripIsLate(t *testing.T) {
	for fixed, closes := range []time.Time{at(11, 39), at(11, 39), at(10, 59), at(11, 39)} {
		timetable := mailBoat()
		timetable.Trips[0].Calls[fixed].FixedCutoff = true
		planner := open(t, timetable)
		delay := Update{Trip: "mail", Issued: at(9, 0), Change: LeavesLate, Call: 2, Delay: 40 * time.Minute}
		expect(t, planner.Apply(delay), nil)
		expect(t, only(t, planner, stackToCalf).Legs, []Leg{
			{"Stack", "Calf", at(11, 42), at(12, 0), &Ride{"mail", 2, 3, closes}},
		})
	}
}

func TestAPartOfASecondNeverShortensACutoffOrExtendsADeadline(t *testing.T) {
	timetable := mailBoat()
	timetable.Trips[0].Calls[2].Cutoff++
	planner := open(t, timetable)
	expect(t, only(t, planner, stackToCalf).Leaves, at(10, 59).Add(-time.Second))

	query := stackToCalf
	query.ArriveBy = at(11, 20)
	expect(t, len(plan(t, planner, query)), 1)
	query.ArriveBy = at(11, 20).Add(-1)
	expect(t, len(plan(t, planner, query)), 0)
}

func TestAPartOfASecondIsDroppedFromADelayOrACall(t *testing.T) {
	const part = 900 * time.Millisecond
	leaves := func(due time.Time, delays ...time.Duration) time.Time {
		onward := run("onward", "Holm", at(22, 30), "Voe", at(23, 0), 20*time.Minute)
		onward.Follows, onward.Turnaround = "ferry", 10*time.Minute
		planner := open(t, Timetable{
			Stops: []string{"Pier", "Holm", "Voe"},
			Trips: []Trip{
				run("ferry", "Pier", due, "Holm", at(22, 0), 10*time.Minute),
				run("launch", "Pier", at(22, 0), "Holm", at(22, 50), 0),
				onward,
			},
			NightEnds: []time.Time{at(28, 0)},
		})
		for _, delay := range delays {
			expect(t, planner.Apply(Update{Trip: "ferry", Issued: at(20, 0), Change: LeavesLate, Delay: delay}), nil)
		}
		return only(t, planner, Query{From: Stop("Pier"), To: "Holm", LeaveAfter: at(20, 30)}).Legs[0].Leaves
	}

	expect(t, leaves(at(21, 0), 59*time.Second+part), at(21, 0).Add(59*time.Second))
	expect(t, leaves(at(21, 0), -part), at(21, 0))
	expect(t, leaves(at(21, 0).Add(part)), at(21, 0))
}

func TestTheDefaultMarginIsTenMinutes(t *testing.T) {
	planner, query := open(t, mailBoat()), stackToCalf
	query.LeaveAfter = at(10, 49)
	expect(t, only(t, planner, query).Connections, []Connection{{SpareMinutes: 10, LastTonight: true}})
	query.LeaveAfter = at(10, 50)
	expect(t, only(t, planner, query).Connections, []Connection{{SpareMinutes: 9, LastTonight: true, AtRisk: true}})
}

func TestEachRefusalHasItsKind(t *testing.T) {
	loading := func(spoil func(*Timetable)) error {
		timetable := mailBoat()
		spoil(&timetable)
		_, err := New(timetable)
		return err
	}
	planner := open(t, mailBoat())
	asking := func(from Origin, margin int) error {
		_, err := planner.Plan(Query{From: from, To: "Holm", LeaveAfter: at(9, 0), MarginMinutes: margin})
		return err
	}
	expect(t, planner.Apply(Update{Trip: "first launch", Issued: at(9, 0), Change: Cancel}), nil)

	for i, test := range []struct {
		want ProblemKind
		err  error
	}{
		{UnknownStop, asking(Stop("Oz"), 0)},
		{UnknownTrip, asking(Aboard{"ark", 0}, 0)},
		{UnknownCall, asking(Aboard{"mail", -1}, 0)},
		{UnknownCall, asking(Aboard{"mail", 5}, 0)},
		{UnknownCall, planner.Apply(Update{Trip: "mail", Issued: at(9, 0), Change: SkipCall, Call: -1})},
		{TripCanceled, asking(Aboard{"first launch", 1}, 0)},
		{OutOfRange, asking(Stop("Pier"), -1)},
		{OutOfRange, loading(func(t *Timetable) { t.Trips[0].Calls[0].Cutoff = -1 })},
		{DuplicateStop, loading(func(t *Timetable) { t.Stops = append(t.Stops, "Pier") })},
		{DuplicateTrip, loading(func(t *Timetable) { t.Trips[1].ID = "mail" })},
		{TooFewCalls, loading(func(t *Timetable) { t.Trips[0].Calls = t.Trips[0].Calls[:1] })},
		{TimesOutOfOrder, loading(func(t *Timetable) { slices.Reverse(t.Trips[0].Calls) })},
		{AfterLastNight, loading(func(t *Timetable) { t.NightEnds[0] = at(11, 0) })},
	} {
		var got *Problem
		if !errors.As(test.err, &got) || got.Kind != test.want {
			t.Errorf("case %d: got %v, want kind %d", i, test.err, test.want)
		}
	}
}
