package ferry

import (
	"errors"
	"reflect"
	"testing"
	"time"
)

var islandTime = time.FixedZone("islands", -3*60*60)

// Hours from 24 on are after midnight.
func at(hour, minute int) time.Time { return time.Date(2027, 1, 6, hour, minute, 0, 0, islandTime) }

func run(id, from string, leaves time.Time, to string, arrives time.Time, cutoff time.Duration) Trip {
	return Trip{ID: id, Calls: []Call{
		{Stop: from, Arrives: leaves, Leaves: leaves, Cutoff: cutoff},
		{Stop: to, Arrives: arrives, Leaves: arrives},
	}}
}

func evening() Timetable {
	return Timetable{
		Stops: []string{"Kirkton", "Harbor", "Pier", "Hólm"},
		Trips: []Trip{
			run("bus", "Kirkton", at(22, 0), "Harbor", at(22, 30), 0),
			run("evening", "Pier", at(22, 50), "Hólm", at(23, 50), 10*time.Minute),
			run("last", "Pier", at(24, 20), "Hólm", at(25, 20), 10*time.Minute),
			run("dawn", "Pier", at(31, 0), "Hólm", at(32, 0), 10*time.Minute),
		},
		Walks:     []WalkingLink{{"Harbor", "Pier", 5 * time.Minute}},
		NightEnds: []time.Time{at(28, 0), at(52, 0)},
	}
}

func open(t testing.TB, timetable Timetable) *Planner {
	t.Helper()
	planner, err := New(timetable)
	if err != nil {
		t.Fatal(err)
	}
	t.Cleanup(planner.Close)
	return planner
}

func only(t *testing.T, planner *Planner, query Query) Journey {
	t.Helper()
	journeys, err := planner.Plan(query)
	if err != nil || len(journeys) != 1 {
		t.Fatalf("got %+v and %v, and not one journey", journeys, err)
	}
	return journeys[0]
}

func expect[T any](t *testing.T, got, want T) {
	t.Helper()
	if !reflect.DeepEqual(got, want) {
		t.Errorf("got  %+v\nwant %+v", got, want)
	}
}

func expectProblem(t *testing.T, err error, want Problem) {
	t.Helper()
	var got *Problem
	if !errors.As(err, &got) || *got != want {
		t.Errorf("got %v, want %+v", err, want)
	}
}

func TestEveryFieldOfAJourney(t *testing.T) {
	journey := only(t, open(t, evening()), Query{From: Stop("Kirkton"), To: "Hólm", LeaveAfter: at(21, 51)})
	last := Leg{"Pier", "Hólm", at(24, 20), at(25, 20), &Ride{"last", 0, 1, at(24, 10)}}
	expect(t, journey, Journey{
		Itinerary{at(22, 0), at(23, 50), 1, []Leg{
			{"Kirkton", "Harbor", at(22, 0), at(22, 30), &Ride{"bus", 0, 1, at(22, 0)}},
			{"Harbor", "Pier", at(22, 30), at(22, 35), nil},
			{"Pier", "Hólm", at(22, 50), at(23, 50), &Ride{"evening", 0, 1, at(22, 40)}},
		}},
		[]Connection{
			{Leg: 0, SpareMinutes: 9, LastTonight: true, AtRisk: true},
			{Leg: 2, SpareMinutes: 5, Fallback: &Itinerary{at(24, 10), at(25, 20), 0, []Leg{last}}},
		},
	})
}

func TestDeadlineAndMargin(t *testing.T) {
	query := Query{From: Stop("Pier"), To: "Hólm", LeaveAfter: at(22, 0), ArriveBy: at(26, 0), MarginMinutes: 131}
	journey := only(t, open(t, evening()), query)
	expect(t, journey.Connections, []Connection{{SpareMinutes: 130, LastTonight: true, AtRisk: true}})
}

func TestAboard(t *testing.T) {
	journey := only(t, open(t, evening()), Query{From: Aboard{"bus", 1}, To: "Hólm", LeaveAfter: at(22, 10)})
	expect(t, journey.Legs[0], Leg{"Harbor", "Harbor", at(22, 10), at(22, 30), &Ride{Trip: "bus", FromCall: 1, ToCall: 1}})
}

func TestBoardingAndAlightingRules(t *testing.T) {
	timetable := evening()
	timetable.Trips[1].Calls[0].NoBoarding = true
	timetable.Trips[2].Calls[1].NoAlighting = true
	journey := only(t, open(t, timetable), Query{From: Stop("Pier"), To: "Hólm", LeaveAfter: at(22, 0)})
	expect(t, journey.Connections, []Connection{{SpareMinutes: 530, LastTonight: true, Overnight: true}})
}

func TestPartsOfASecondCountAgainstTheTraveler(t *testing.T) {
	timetable := evening()
	query := Query{From: Stop("Harbor"), To: "Hólm", LeaveAfter: at(22, 35)}
	expect(t, only(t, open(t, timetable), query).Arrives, at(23, 50))

	late := query
	late.LeaveAfter = late.LeaveAfter.Add(1)
	expect(t, only(t, open(t, timetable), late).Arrives, at(25, 20))

	timetable.Walks[0].Duration++
	expect(t, only(t, open(t, timetable), query).Arrives, at(25, 20))
}

func TestRefusals(t *testing.T) {
	timetable := evening()
	timetable.Trips[0].Calls[0].Arrives = time.Time{}
	_, err := New(timetable)
	expectProblem(t, err, Problem{OutOfRange, "time or duration out of range: bus, call 0 at Kirkton"})

	planner := open(t, Timetable{})
	_, err = planner.Plan(Query{From: Stop("Oz"), LeaveAfter: at(9, 0)})
	expectProblem(t, err, Problem{UnknownStop, "unknown stop: Oz"})

	for _, from := range []Origin{nil, Stop("\xff")} {
		_, err = planner.Plan(Query{From: from, LeaveAfter: at(9, 0)})
		expect(t, errors.Is(err, ErrMalformed), true)
	}

	planner.Close()
	_, err = planner.Plan(Query{From: Stop("Oz")})
	expect(t, err, ErrClosed)
}
