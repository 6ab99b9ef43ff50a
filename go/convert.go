package ferry

// #include "library.h"
import "C"

import (
	"fmt"
	"time"
	"unicode/utf8"
	"unsafe"
)

func toList[From, To any](a *arena, items []From, convert func(From) To) (*To, C.size_t) {
	data := allocate[To](a, len(items))
	list := unsafe.Slice(data, len(items))
	for i, item := range items {
		list[i] = convert(item)
	}
	return data, C.size_t(len(items))
}

// The library stops a call that's given bad UTF-8, so it's refused here first.
func (a *arena) text(s string) C.ferry_Text {
	if !utf8.ValidString(s) {
		a.err = fmt.Errorf("%w: %q isn't UTF-8", ErrMalformed, s)
	}
	data := allocate[byte](a, len(s))
	copy(unsafe.Slice(data, len(s)), s)
	return C.ferry_Text{data: (*C.char)(unsafe.Pointer(data)), size: C.size_t(len(s))}
}

func toTime(t time.Time) C.int64_t { return C.int64_t(t.Unix()) }

// A part of a second counts as a whole one, so that a walk, a cutoff or a turnaround is never made shorter.
func toSeconds(d time.Duration) C.int64_t {
	seconds := C.int64_t(d / time.Second)
	if d%time.Second > 0 {
		seconds++
	} else if d%time.Second < 0 {
		seconds--
	}
	return seconds
}

func (a *arena) timetable(t Timetable) *C.ferry_Timetable {
	out := allocate[C.ferry_Timetable](a, 1)
	out.stops.data, out.stops.size = toList(a, t.Stops, a.text)
	out.trips.data, out.trips.size = toList(a, t.Trips, a.trip)
	out.walks.data, out.walks.size = toList(a, t.Walks, a.walk)
	out.night_ends.data, out.night_ends.size = toList(a, t.NightEnds, toTime)
	return out
}

func (a *arena) trip(t Trip) C.ferry_Trip {
	out := C.ferry_Trip{id: a.text(t.ID), turnaround: toSeconds(t.Turnaround)}
	out.calls.data, out.calls.size = toList(a, t.Calls, a.call)
	if t.Follows != "" {
		out.follows = C.ferry_TextOrNone{is_some: true, value: a.text(t.Follows)}
	}
	return out
}

func (a *arena) call(c Call) C.ferry_Call {
	return C.ferry_Call{
		stop:         a.text(c.Stop),
		arrives:      toTime(c.Arrives),
		leaves:       toTime(c.Leaves),
		cutoff:       toSeconds(c.Cutoff),
		no_boarding:  C.bool(c.NoBoarding),
		no_alighting: C.bool(c.NoAlighting),
		fixed_cutoff: C.bool(c.FixedCutoff),
	}
}

func (a *arena) walk(w WalkingLink) C.ferry_WalkingLink {
	return C.ferry_WalkingLink{from: a.text(w.From), to: a.text(w.To), seconds: toSeconds(w.Duration)}
}

func (a *arena) query(q Query) *C.ferry_Query {
	out := allocate[C.ferry_Query](a, 1)
	switch from := q.From.(type) {
	case Stop:
		out.from.kind = C.ferry_Origin_stop
		*member[C.ferry_Text](&out.from.anon0) = a.text(string(from))
	case Aboard:
		out.from.kind = C.ferry_Origin_aboard
		aboard := C.ferry_Aboard{trip: a.text(from.Trip), next_call: C.int64_t(from.NextCall)}
		*member[C.ferry_Aboard](&out.from.anon0) = aboard
	default:
		a.err = fmt.Errorf("%w: From has to be a Stop or an Aboard", ErrMalformed)
	}

	out.to = a.text(q.To)
	out.leave_after = toTime(q.LeaveAfter.Add(time.Second - 1)) // Rounded up: the second that has begun is gone.
	if !q.ArriveBy.IsZero() {
		out.arrive_by = C.ferry_IntOrNone{is_some: true, value: toTime(q.ArriveBy)}
	}
	out.margin_minutes = C.int64_t(q.MarginMinutes)
	if q.MarginMinutes == 0 {
		out.margin_minutes = C.ferry_default_margin_minutes
	}
	return out
}

// These are in seconds since 1970. The first is the zero Time.
const yearOne, yearTenThousand = -62_135_596_800, 253_402_300_800

func (a *arena) update(u Update) *C.ferry_Update {
	// A time in the wrong unit would outrank all real news, or overflow as microseconds.
	if issued := u.Issued.Unix(); issued <= yearOne || issued >= yearTenThousand {
		a.err = fmt.Errorf("%w: an update of %q has no Issued time in the years 1 to 9999", ErrMalformed, u.Trip)
	}

	out := allocate[C.ferry_Update](a, 1)
	out.trip = a.text(u.Trip)
	out.issued = C.int64_t(u.Issued.UnixMicro())

	change := &out.change
	delay := C.ferry_Delay{call: C.int64_t(u.Call), seconds: C.int64_t(u.Delay / time.Second)}
	switch u.Change {
	case ArrivesLate:
		change.kind, *member[C.ferry_Delay](&change.anon0) = C.ferry_Change_arrives_late, delay
	case LeavesLate:
		change.kind, *member[C.ferry_Delay](&change.anon0) = C.ferry_Change_leaves_late, delay
	case Cancel:
		change.kind = C.ferry_Change_cancel
	case Reinstate:
		change.kind = C.ferry_Change_reinstate
	case SkipCall:
		change.kind, *member[C.int64_t](&change.anon0) = C.ferry_Change_skip_call, delay.call
	case RestoreCall:
		change.kind, *member[C.int64_t](&change.anon0) = C.ferry_Change_restore_call, delay.call
	case Relieve:
		change.kind = C.ferry_Change_relieve
	case WithdrawRelief:
		change.kind = C.ferry_Change_withdraw_relief
	default:
		a.err = fmt.Errorf("%w: an update of %q has an unknown Change", ErrMalformed, u.Trip)
	}
	return out
}

func fromList[From, To any](data *From, size C.size_t, convert func(From) To) []To {
	items := make([]To, size)
	for i, item := range unsafe.Slice(data, size) {
		items[i] = convert(item)
	}
	return items
}

func fromText(text C.ferry_Text) string {
	return string(unsafe.Slice((*byte)(unsafe.Pointer(text.data)), text.size))
}

// A decoder copies results out of the library's memory, and gives their times a location.
type decoder struct{ location *time.Location }

func (d decoder) time(seconds C.int64_t) time.Time {
	return time.Unix(int64(seconds), 0).In(d.location)
}

func (d decoder) journey(j C.ferry_Journey) Journey {
	return Journey{d.itinerary(j.itinerary), fromList(j.connections.data, j.connections.size, d.connection)}
}

func (d decoder) itinerary(i C.ferry_Itinerary) Itinerary {
	return Itinerary{
		Leaves:    d.time(i.leaves),
		Arrives:   d.time(i.arrives),
		Transfers: int(i.transfers),
		Legs:      fromList(i.legs.data, i.legs.size, d.leg),
	}
}

func (d decoder) leg(l C.ferry_Leg) Leg {
	leg := Leg{From: fromText(l.from), To: fromText(l.to), Leaves: d.time(l.leaves), Arrives: d.time(l.arrives)}
	if l.ride.is_some {
		ride := l.ride.value
		leg.Ride = &Ride{Trip: fromText(ride.trip), FromCall: int(ride.from_call), ToCall: int(ride.to_call)}
		if ride.boarding_closes.is_some {
			leg.Ride.BoardingCloses = d.time(ride.boarding_closes.value)
		}
	}
	return leg
}

func (d decoder) connection(c C.ferry_Connection) Connection {
	connection := Connection{
		Leg:          int(c.leg),
		SpareMinutes: int(c.spare_minutes),
		LastTonight:  bool(c.is_last_tonight),
		AtRisk:       bool(c.is_at_risk),
		Overnight:    bool(c.is_overnight),
	}
	if c.fallback.is_some {
		fallback := d.itinerary(c.fallback.value)
		connection.Fallback = &fallback
	}
	return connection
}
