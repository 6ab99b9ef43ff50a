// Package ferry plans journeys by island bus and ferry, on the latest delays and cancellations.
//
// The planning is done by the Stet library in the folder above, which has to be built into lib/.
package ferry

// #cgo LDFLAGS: ${SRCDIR}/lib/libferry.a
// #include "library.h"
import "C"

import (
	_ "embed"
	"errors"
	"fmt"
	"runtime"
	"sync"
)

// Go's build cache ignores an archive in LDFLAGS, so this makes it notice a new one.
//
//go:embed lib/libferry.a
var _ string

// DefaultMarginMinutes is the margin of a Query that doesn't give one.
const DefaultMarginMinutes = int(C.ferry_default_margin_minutes)

// A Problem says why a timetable, an update or a query was refused.
type Problem struct {
	Kind    ProblemKind
	Message string
}

func (p *Problem) Error() string { return "ferry: " + p.Message }

// A ProblemKind tells one reason for a refusal from another.
type ProblemKind uint8

const (
	UnknownStop     ProblemKind = C.ferry_ProblemKind_unknown_stop
	UnknownTrip     ProblemKind = C.ferry_ProblemKind_unknown_trip
	UnknownCall     ProblemKind = C.ferry_ProblemKind_unknown_call
	DuplicateStop   ProblemKind = C.ferry_ProblemKind_duplicate_stop
	DuplicateTrip   ProblemKind = C.ferry_ProblemKind_duplicate_trip
	TooFewCalls     ProblemKind = C.ferry_ProblemKind_too_few_calls
	TimesOutOfOrder ProblemKind = C.ferry_ProblemKind_times_out_of_order
	OutOfRange      ProblemKind = C.ferry_ProblemKind_out_of_range
	AfterLastNight  ProblemKind = C.ferry_ProblemKind_after_last_night
	TripCanceled    ProblemKind = C.ferry_ProblemKind_trip_canceled
	FollowedTwice   ProblemKind = C.ferry_ProblemKind_followed_twice
	StartsElsewhere ProblemKind = C.ferry_ProblemKind_starts_elsewhere
	NoTimeToTurn    ProblemKind = C.ferry_ProblemKind_no_time_to_turn
	FollowsInARing  ProblemKind = C.ferry_ProblemKind_follows_in_a_ring
)

var (
	// ErrMalformed means that an ID isn't UTF-8, that a field that's needed was left out, or that
	// an update's Issued time isn't in the years 1 to 9999.
	ErrMalformed = errors.New("ferry: malformed argument")

	// ErrClosed means that the planner has been closed.
	ErrClosed = errors.New("ferry: planner is closed")

	// ErrStopped means that the library ran out of memory, or caught a bug of its own.
	ErrStopped = errors.New("ferry: call stopped")
)

// A Planner holds a timetable and the latest news of its trips. Goroutines may share one.
type Planner struct {
	mutex  sync.RWMutex
	heap   *C.ferry_Heap    // Owns all that the handle points to.
	handle *C.ferry_Planner // In C's memory, and nil once the planner is closed.
}

// New checks and indexes a timetable. The planner's memory is only freed by Close.
func New(timetable Timetable) (*Planner, error) {
	var memory arena
	defer memory.free()
	input := memory.timetable(timetable)
	if memory.err != nil {
		return nil, memory.err
	}

	heap := newHeap()
	result := allocate[C.ferry_PlannerOrProblem](&memory, 1)
	err := try(func() C.ferry_TryStatus { return C.ferry_try_Planner_new(heap, input, result) })
	if err == nil && result.kind != C.ferry_PlannerOrProblem_ok {
		err = problem(member[C.ferry_Problem](&result.anon0))
	}
	if err != nil {
		freeHeap(heap)
		return nil, err
	}

	handle := (*C.ferry_Planner)(C.malloc(C.sizeof_ferry_Planner))
	*handle = *member[C.ferry_Planner](&result.anon0)
	return &Planner{heap: heap, handle: handle}, nil
}

// Close frees the planner, once the calls that are under way have finished.
func (p *Planner) Close() {
	p.mutex.Lock()
	defer p.mutex.Unlock()
	p.release()
}

func (p *Planner) release() {
	if p.handle != nil {
		freeHeap(p.heap)
		free(p.handle)
		p.heap, p.handle = nil, nil
	}
}

// Plan returns each journey that no other beats on both time and transfers, fewest transfers
// first. There are none if the destination can't be reached.
func (p *Planner) Plan(query Query) ([]Journey, error) {
	var memory arena
	defer memory.free()
	input := memory.query(query)
	if memory.err != nil {
		return nil, memory.err
	}

	// A query has a heap of its own, so one that's stopped takes nothing else with it.
	heap := newHeap()
	defer freeHeap(heap)

	p.mutex.RLock()
	defer p.mutex.RUnlock()
	if p.handle == nil {
		return nil, ErrClosed
	}

	result := allocate[C.ferry_JourneyListOrProblem](&memory, 1)
	err := try(func() C.ferry_TryStatus { return C.ferry_try_Planner_plan(heap, p.handle, input, result) })
	if err != nil {
		return nil, err
	}
	if result.kind != C.ferry_JourneyListOrProblem_ok {
		return nil, problem(member[C.ferry_Problem](&result.anon0))
	}

	list := member[C.ferry_JourneyList](&result.anon0)
	return fromList(list.data, list.size, decoder{query.LeaveAfter.Location()}.journey), nil
}

// try makes a call to the library, and stays on one thread, since that's where it says why it stopped.
func try(call func() C.ferry_TryStatus) error {
	runtime.LockOSThread()
	defer runtime.UnlockOSThread()
	if call() != C.ferry_RETURNED {
		return fmt.Errorf("%w: %s", ErrStopped, C.GoString(C.ferry_stopped()))
	}
	return nil
}

func problem(refusal *C.ferry_Problem) error {
	heap := newHeap()
	defer freeHeap(heap)

	var message C.ferry_Text
	if err := try(func() C.ferry_TryStatus { return C.ferry_try_describe(heap, refusal, &message) }); err != nil {
		return err
	}
	return &Problem{Kind: ProblemKind(refusal.kind), Message: fromText(message)}
}
