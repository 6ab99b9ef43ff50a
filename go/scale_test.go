package ferry

import (
	"fmt"
	"math/rand"
	"slices"
	"syscall"
	"testing"
	"time"
)

const (
	gridSide       = 8 // The islands lie on a grid, with ferries along each row and column.
	stopsPerIsland = 30
	days           = 7
)

// largeArchipelago has 1,984 stops, and a week of about 110,000 trips.
func largeArchipelago(rng *rand.Rand) Timetable {
	var timetable Timetable
	line := func(stops []string, headway, hop int, cutoff time.Duration) {
		for range 2 {
			offset := rng.Intn(headway)
			for day := range days {
				for start := 6*60 + offset; start < 24*60; start += headway {
					trip := Trip{ID: fmt.Sprint("t", len(timetable.Trips))}
					for i, stop := range stops {
						when := at(24*day, start+i*hop)
						trip.Calls = append(trip.Calls, Call{Stop: stop, Arrives: when, Leaves: when, Cutoff: cutoff})
					}
					timetable.Trips = append(timetable.Trips, trip)
				}
			}
			slices.Reverse(stops)
		}
	}

	for island := range gridSide * gridSide {
		stops := make([]string, stopsPerIsland)
		for i := range stops {
			stops[i] = fmt.Sprintf("%d/%d", island, i)
		}
		harbor, pier := stops[0], fmt.Sprint("pier", island)
		timetable.Stops = append(append(timetable.Stops, stops...), pier)
		timetable.Walks = append(timetable.Walks,
			WalkingLink{harbor, pier, 5 * time.Minute}, WalkingLink{pier, harbor, 5 * time.Minute})
		line(append([]string{harbor}, stops[1:12]...), 20, 2, 0)
		line(append([]string{harbor}, stops[10:22]...), 30, 2, 0)
		line(append([]string{harbor}, stops[20:]...), 30, 3, 0)
	}

	for a := range gridSide {
		var row, column []string
		for b := range gridSide {
			row = append(row, fmt.Sprint("pier", a*gridSide+b))
			column = append(column, fmt.Sprint("pier", b*gridSide+a))
		}
		line(row, 60, 25, 10*time.Minute)
		line(column, 90, 20, 10*time.Minute)
	}

	for day := range days {
		timetable.NightEnds = append(timetable.NightEnds, at(24*day+28, 0))
	}
	return timetable
}

func stormUpdate(rng *rand.Rand, timetable Timetable, n int) Update {
	trip := timetable.Trips[rng.Intn(len(timetable.Trips))]
	update := Update{
		Trip:   trip.ID,
		Issued: at(0, 0).Add(time.Duration(n) * time.Second),
		Change: LeavesLate,
		Call:   rng.Intn(len(trip.Calls)),
		Delay:  time.Duration(rng.Intn(90*60)) * time.Second,
	}
	if rng.Intn(10) == 0 {
		update.Change = []Change{Cancel, Reinstate, SkipCall, RestoreCall}[rng.Intn(4)]
	}
	return update
}

// Run this with -v to see the times.
func TestALargeArchipelagoInAStorm(t *testing.T) {
	rng := rand.New(rand.NewSource(1))
	timetable := largeArchipelago(rng)
	timed := func(name string, count int, step func(n int)) {
		start := time.Now()
		for n := range count {
			step(n)
		}
		t.Logf("%s: %v each", name, time.Since(start)/time.Duration(count))
	}

	var planner *Planner
	timed(fmt.Sprint("loading ", len(timetable.Trips), " trips"), 1, func(int) { planner = open(t, timetable) })

	// Whatever a search forward finds, one backward from its arrival has to find too.
	thereAndBack := func(int) {
		from, to := timetable.Stops[rng.Intn(len(timetable.Stops))], timetable.Stops[rng.Intn(len(timetable.Stops))]
		query := Query{From: Stop(from), To: to, LeaveAfter: at(6, rng.Intn(4*24*60))}
		journeys, err := planner.Plan(query)
		if err != nil || len(journeys) == 0 {
			t.Fatalf("%+v: got no journeys, and %v", query, err)
		}

		quickest := journeys[len(journeys)-1]
		query.ArriveBy = quickest.Arrives
		journeys, err = planner.Plan(query)
		if err != nil || len(journeys) == 0 || journeys[0].Transfers != quickest.Transfers || journeys[0].Leaves.Before(quickest.Leaves) {
			t.Fatalf("%+v: got %+v and %v, which doesn't match %+v", query, journeys, err, quickest)
		}
	}

	timed("two queries in fair weather", 300, thereAndBack)
	timed("updates", 100_000, func(n int) { expect(t, planner.Apply(stormUpdate(rng, timetable, n)), nil) })
	timed("two queries in the storm", 300, thereAndBack)
}

// shuttle has one route, with a trip every twenty minutes.
func shuttle(trips int) Timetable {
	timetable := Timetable{Stops: []string{"Pier", "Holm"}, NightEnds: []time.Time{at(0, 20*trips)}}
	for n := range trips {
		timetable.Trips = append(timetable.Trips, run(fmt.Sprint(n), "Pier", at(0, 20*n), "Holm", at(0, 20*n+15), 0))
	}
	return timetable
}

// loadTime is the processor time for each trip, at its best, so that a busy machine doesn't sway it.
func loadTime(t *testing.T, timetable Timetable) time.Duration {
	used := func() time.Duration {
		var usage syscall.Rusage
		expect(t, syscall.Getrusage(syscall.RUSAGE_SELF, &usage), nil)
		return time.Duration(usage.Utime.Nano() + usage.Stime.Nano())
	}

	var times []time.Duration
	for range 3 {
		start := used()
		open(t, timetable).Close()
		times = append(times, used()-start)
	}
	return slices.Min(times) / time.Duration(len(timetable.Trips))
}

func TestALongTimetableLoadsInProportionToItsLength(t *testing.T) {
	for order, arrange := range map[string]func([]Trip){
		"earliest first": func([]Trip) {},
		"latest first":   slices.Reverse[[]Trip],
		"shuffled": func(trips []Trip) {
			rand.New(rand.NewSource(1)).Shuffle(len(trips), func(i, j int) { trips[i], trips[j] = trips[j], trips[i] })
		},
	} {
		short, long := shuttle(5_000), shuttle(200_000)
		arrange(short.Trips)
		arrange(long.Trips)

		usual, got := loadTime(t, short), loadTime(t, long)
		t.Logf("%s: each trip takes %v in a short timetable, and %v in a long one", order, usual, got)
		expect(t, got < 10*usual, true) // Forty times is quadratic, and the cache accounts for two or three.
	}
}
