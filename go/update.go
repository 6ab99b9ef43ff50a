package ferry

// #include "library.h"
import "C"

import (
	"errors"
	"time"
)

// An Update is one piece of news about a trip.
type Update struct {
	Trip   string
	Issued time.Time // Newer news wins, to the microsecond, in whatever order updates are applied.
	Change Change
	Call   int           // The index of the call, for a delay, SkipCall or RestoreCall.
	Delay  time.Duration // Counted from the timetable, in whole seconds. It's negative if early.
}

// A Change is what an Update reports.
type Change uint8

const (
	ArrivesLate Change = iota + 1 // The delay carries on down the route from the arrival at Call,
	LeavesLate                    // or from the departure there, less what each layover absorbs.
	Cancel
	Reinstate
	SkipCall // The trip runs, but nobody can get on or off at Call.
	RestoreCall
	Relieve        // Another vessel takes the trip from its first call, and works the later trips.
	WithdrawRelief // This wins a tie with Relieve.
)

// Apply takes in a batch of updates, which a query sees all together or not at all.
//
// An update that's refused changes nothing, and the others are still applied, so that one bad line
// of a feed can't hide a cancellation. The error joins the reasons. If it has ErrStopped, the
// planner is closed, and has to be made again.
func (p *Planner) Apply(updates ...Update) error {
	p.mutex.Lock()
	defer p.mutex.Unlock()
	if p.handle == nil {
		return ErrClosed
	}

	var errs []error
	for _, update := range updates {
		errs = append(errs, p.apply(update))
		if p.handle == nil {
			break
		}
	}
	return errors.Join(errs...)
}

func (p *Planner) apply(update Update) error {
	var memory arena
	defer memory.free()
	input := memory.update(update)
	if memory.err != nil {
		return memory.err
	}

	result := allocate[C.ferry_NothingOrProblem](&memory, 1)
	err := p.edit(func() C.ferry_TryStatus { return C.ferry_try_Planner_apply(p.heap, p.handle, input, result) })
	if err != nil || result.kind == C.ferry_NothingOrProblem_ok {
		return err
	}

	refusal := member[C.ferry_Problem](&result.anon0)
	reason := problem(refusal)
	return errors.Join(reason, p.edit(func() C.ferry_TryStatus { return C.ferry_try_drop_Problem(p.heap, refusal) }))
}

// edit makes a call that uses the planner's heap. If that's stopped, all that the heap held is lost.
func (p *Planner) edit(call func() C.ferry_TryStatus) error {
	err := try(call)
	if err != nil {
		p.release()
	}
	return err
}
