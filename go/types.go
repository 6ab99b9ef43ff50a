package ferry

import "time"

// A Timetable is the scheduled service. Times are kept to the second.
type Timetable struct {
	Stops []string // The ID of every bus stop and pier.
	Trips []Trip
	Walks []WalkingLink

	// NightEnds says when each night ends, such as 04:00 local time on each day. A fallback has to
	// be boarded by then. The last of them can't be before any scheduled departure.
	NightEnds []time.Time
}

// A Trip is one run of a bus or a ferry, on one date.
type Trip struct {
	ID    string
	Calls []Call

	// Follows is the ID of the trip that the same vessel works just before this one, or is empty.
	// This trip then waits for the vessel, and doesn't make the calls that the vessel can't.
	Follows string

	// Turnaround is the least time from the vessel's arrival to its departure on this trip.
	Turnaround time.Duration
}

// A Call is a trip's visit to a stop. Elsewhere it's named by its index in Trip.Calls.
type Call struct {
	Stop                    string
	Arrives, Leaves         time.Time     // Both are needed, even at the ends of a trip.
	Cutoff                  time.Duration // How long before it leaves a traveler has to be there.
	NoBoarding, NoAlighting bool

	// With FixedCutoff, boarding closes at Leaves less Cutoff, however late the trip is, or as the
	// trip leaves if that's sooner. By default the cutoff moves with a delay.
	FixedCutoff bool
}

// A WalkingLink is a walk in one direction.
type WalkingLink struct {
	From, To string
	Duration time.Duration
}

// A Query is what a traveler asks for.
type Query struct {
	From Origin
	To   string

	// LeaveAfter is the earliest that the traveler can set off, and is always needed. For someone
	// aboard, it's the time now. The answer's times are in its location.
	LeaveAfter time.Time

	// ArriveBy is an optional deadline. With it, journeys from a stop trade leaving later against
	// transfers, and not arriving earlier.
	ArriveBy time.Time

	// A connection with no fallback is at risk if it has fewer spare minutes than MarginMinutes.
	// Zero means DefaultMarginMinutes.
	MarginMinutes int
}

// An Origin is where a traveler is: a Stop, or Aboard.
type Origin interface{ isOrigin() }

// A Stop is the origin of a traveler who's at the stop with this ID.
type Stop string

// Aboard is the origin of a traveler on a trip that's heading for NextCall, or standing at it.
type Aboard struct {
	Trip     string
	NextCall int
}

func (Stop) isOrigin()   {}
func (Aboard) isOrigin() {}

// A Journey is an itinerary that's offered, with a connection for each ride still to be boarded.
type Journey struct {
	Itinerary
	Connections []Connection
}

// An Itinerary is a way to get somewhere, with the latest times.
type Itinerary struct {
	Leaves    time.Time // The last moment at which the traveler can set off.
	Arrives   time.Time
	Transfers int
	Legs      []Leg
}

// A Leg is a ride, or a walk if Ride is nil.
type Leg struct {
	From, To        string
	Leaves, Arrives time.Time
	Ride            *Ride
}

// A Ride is a part of a trip, between two of its calls.
type Ride struct {
	Trip             string
	FromCall, ToCall int

	// The traveler has to be at the stop by BoardingCloses. It's zero if they're already aboard,
	// and the leg then starts at the query's time, from the trip's next call.
	BoardingCloses time.Time
}

// A Connection is a boarding. The first one counts too, since it may be the last ferry.
type Connection struct {
	Leg int // The index of the leg that's boarded.

	// SpareMinutes is the whole minutes between reaching the stop and the close of boarding. For
	// the first ride, that's for a traveler who sets off at the query's LeaveAfter.
	SpareMinutes int

	// Fallback is the quickest way to the destination that night, for someone who's at the stop
	// just as the ride is missed. It never stays aboard a trip that lies over at a call for the night.
	Fallback *Itinerary

	LastTonight bool // There's no fallback.
	AtRisk      bool // There's no fallback, and less time to spare than the query's margin.

	// Overnight means that a night ends while the traveler is waiting for this ride, even if checked
	// in, or while its trip lies over at a call with them aboard.
	Overnight bool
}
