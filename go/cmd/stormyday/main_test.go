package main

import (
	"strings"
	"testing"

	"islands/ferry"
)

func TestNoMarkHidesAnother(t *testing.T) {
	for _, connection := range []ferry.Connection{
		{Fallback: &ferry.Itinerary{Arrives: at(9, 30)}},
		{LastTonight: true},
		{LastTonight: true, AtRisk: true},
	} {
		for _, connection.Overnight = range []bool{false, true} {
			for words, isDue := range map[string]bool{
				"09:30":        connection.Fallback != nil,
				"last tonight": connection.LastTonight,
				"AT RISK":      connection.AtRisk,
				"OVERNIGHT":    connection.Overnight,
			} {
				if got := advice(connection); strings.Contains(got, words) != isDue {
					t.Errorf("%+v: got %q, which is wrong about %q", connection, got, words)
				}
			}
		}
	}
}

func Example() {
	main()
	// Output:
	// 19:45, in fair weather
	//   Arrive 22:40, transfers: 1
	//     20:00-20:30 evening bus to Harbor (15 min spare; if missed, arrive 01:20)
	//     20:30-20:35 walk to Pier
	//     21:20-22:40 car ferry to Holm (30 min spare; if missed, arrive 01:20)
	//   Arrive 21:45, transfers: 2
	//     20:00-20:30 evening bus to Harbor (15 min spare; if missed, arrive 01:20)
	//     20:30-20:35 walk to Pier
	//     20:50-21:10 catamaran to Skerry (5 min spare; if missed, arrive 22:40)
	//     21:25-21:45 launch to Holm (10 min spare; if missed, arrive 22:40)
	// 19:50, two sailings are off, and home by 02:00 will do
	//   Arrive 01:20, transfers: 1
	//     23:20-23:50 late bus to Harbor (210 min spare; the last tonight)
	//     23:50-23:55 walk to Pier
	//     00:20-01:20 night boat to Holm (15 min spare; the last tonight)
	// 23:40, aboard the bus, with a tree across the road
	//   Arrive 01:20, transfers: 1
	//     23:40-00:02 late bus to Harbor
	//     00:02-00:07 walk to Pier
	//     00:20-01:20 night boat to Holm (3 min spare; AT RISK, and the last tonight)
	// 23:47, the tree is still there
	//   Arrive 08:00, transfers: 1
	//     23:47-00:15 late bus to Harbor
	//     00:15-00:20 walk to Pier
	//     07:00-08:00 morning boat to Holm (390 min spare; OVERNIGHT WAIT, then the last tonight)
	// 23:55, the night boat is held for the bus
	//   Arrive 01:50, transfers: 1
	//     23:55-00:15 late bus to Harbor
	//     00:15-00:20 walk to Pier
	//     00:50-01:50 night boat to Holm (20 min spare; the last tonight)
	// 01:00, on Holm, the 01:40 boat back waits for the night boat to get in
	//   Arrive 03:05, transfers: 0
	//     02:05-03:05 boat back to Pier (55 min spare; the last tonight)
}
