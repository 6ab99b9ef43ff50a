package ferry

import (
	"errors"
	"math"
	"math/rand"
	"slices"
	"sync"
	"testing"
	"time"
)

var fromThePier = Query{From: Stop("Pier"), To: "Hólm", LeaveAfter: at(22, 0)}

func TestEachKindOfUpdate(t *testing.T) {
	planner := open(t, evening())
	for i, step := range []struct {
		update          Update
		leaves, arrives time.Time
	}{
		{Update{Change: LeavesLate, Call: 1, Delay: 5 * time.Minute}, at(22, 40), at(23, 50)},
		{Update{Change: ArrivesLate, Call: 1, Delay: 5 * time.Minute}, at(22, 40), at(23, 55)},
		{Update{Change: LeavesLate, Call: 0, Delay: 7 * time.Minute}, at(22, 47), at(23, 57)},
		{Update{Change: Cancel}, at(24, 10), at(25, 20)},
		{Update{Change: Reinstate}, at(22, 47), at(23, 57)},
		{Update{Change: SkipCall, Call: 1}, at(24, 10), at(25, 20)},
		{Update{Change: RestoreCall, Call: 0}, at(24, 10), at(25, 20)},
		{Update{Change: RestoreCall, Call: 1}, at(22, 47), at(23, 57)},
	} {
		step.update.Trip = "evening"
		step.update.Issued = at(21, 0).Add(time.Duration(i) * time.Millisecond)
		expect(t, planner.Apply(step.update), nil)

		journey := only(t, planner, fromThePier)
		expect(t, []time.Time{journey.Leaves, journey.Arrives}, []time.Time{step.leaves, step.arrives})
	}
}

func TestBadUpdatesDoNotHideACancellation(t *testing.T) {
	planner := open(t, evening())
	err := planner.Apply(
		Update{Trip: "ark", Issued: at(21, 0), Change: Cancel},
		Update{Trip: "\xff", Issued: at(21, 0), Change: Cancel},
		Update{Trip: "last", Change: Cancel},
		Update{Trip: "last", Issued: at(21, 0)},
		Update{Trip: "evening", Issued: at(21, 0), Change: Cancel},
	)
	expectProblem(t, err, Problem{UnknownTrip, "unknown trip: ark"})
	expect(t, errors.Is(err, ErrMalformed), true)
	expect(t, only(t, planner, fromThePier).Arrives, at(25, 20))
}

// This feed gives milliseconds, and the server has read them as seconds.
func TestAnImpossibleIssueTimeDoesNotHideACancellation(t *testing.T) {
	planner := open(t, evening())
	err := planner.Apply(
		Update{Trip: "evening", Issued: time.Unix(at(20, 0).UnixMilli(), 0), Change: Reinstate},
		Update{Trip: "evening", Issued: at(21, 0), Change: Cancel},
	)
	expect(t, errors.Is(err, ErrMalformed), true)
	expect(t, only(t, planner, fromThePier).Arrives, at(25, 20))
}

// The issue times are of every size and sign.
func TestAnIssueTimeIsRefusedOrKeepsItsOrder(t *testing.T) {
	first, end := time.Time{}.Unix()+1, time.Date(10_000, 1, 1, 0, 0, 0, 0, time.UTC).Unix()
	seconds := []int64{first - 2, first, end - 1, end, math.MinInt64, math.MaxInt64}
	rng := rand.New(rand.NewSource(1))
	for range 1000 {
		seconds = append(seconds, int64(rng.Uint64())>>rng.Intn(64))
	}

	for _, issued := range seconds {
		planner := open(t, evening())
		expect(t, planner.Apply(Update{Trip: "evening", Issued: at(21, 0), Change: Cancel}), nil)
		err := planner.Apply(Update{Trip: "evening", Issued: time.Unix(issued, 0), Change: Reinstate})

		isReal := first <= issued && issued < end
		sails := only(t, planner, fromThePier).Arrives.Equal(at(23, 50))
		if (err == nil) != isReal || sails != (isReal && issued > at(21, 0).Unix()) {
			t.Fatalf("reinstated at %d: got %v, and the ferry sails: %v", issued, err, sails)
		}
	}
}

func TestAStoppedUpdateClosesThePlanner(t *testing.T) {
	// The trip is long enough that working out its new times needs more memory.
	timetable := evening()
	timetable.Trips[0].Calls = slices.Repeat(timetable.Trips[0].Calls[:1], 50_000)
	planner := open(t, timetable)
	planner.heap.limit = 1

	delay := Update{Trip: "bus", Issued: at(21, 0), Change: LeavesLate, Delay: time.Minute}
	expect(t, errors.Is(planner.Apply(delay, delay), ErrStopped), true)

	_, err := planner.Plan(fromThePier)
	expect(t, err, ErrClosed)
	expect(t, planner.Apply(delay), ErrClosed)
}

// Each batch cancels one of tonight's ferries and reinstates the other, so a traveler who saw half
// of a batch would find both or neither.
func TestTravelersAndFeedsAtOnce(t *testing.T) {
	planner := open(t, evening())
	swap := func(n int) error {
		trips, issued := []string{"evening", "last"}, at(21, 0).Add(time.Duration(n)*time.Second)
		return planner.Apply(
			Update{Trip: trips[n%2], Issued: issued, Change: Cancel},
			Update{Trip: trips[1-n%2], Issued: issued, Change: Reinstate},
		)
	}
	expect(t, swap(0), nil)

	var feeds, travelers sync.WaitGroup
	for feed := range 2 {
		feeds.Go(func() {
			for n := range 2000 {
				expect(t, swap(n+feed), nil)
			}
		})
	}
	for range 8 {
		travelers.Go(func() {
			for {
				journeys, err := planner.Plan(fromThePier)
				if err == ErrClosed {
					return
				}
				if len(journeys) != 1 || journeys[0].Arrives.After(at(28, 0)) || !journeys[0].Connections[0].LastTonight {
					t.Errorf("got %+v and %v", journeys, err)
					return
				}
			}
		})
	}

	feeds.Wait()
	planner.Close()
	travelers.Wait()
}
