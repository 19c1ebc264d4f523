// Package milkround plans a dairy cooperative's tanker rounds.
//
// Times are whole minutes from a zero that you choose, such as midnight, and may be negative.
// Nothing is kept between calls, and any number of goroutines may call at once.
package milkround

/*
#cgo LDFLAGS: ${SRCDIR}/lib/libmilkround.a -lm
#include <stdlib.h>
#include "lib/milkround.h"

extern bool milkroundWatch(void *context, milkround_Progress *progress);
*/
import "C"

import (
	"context"
	_ "embed"
	"fmt"
	"runtime"
	"runtime/cgo"
	"unsafe"
)

// Go's cache doesn't look at an archive in LDFLAGS. This makes it notice each new build.
//
//go:embed lib/libmilkround.a
var _ string

// Task is what a step does.
type Task uint8

const (
	Drive  Task = C.milkround_Task_drive
	Pickup Task = C.milkround_Task_pickup
	Unload Task = C.milkround_Task_unload // It empties the tank, unless it's CutShort.
	Rest   Task = C.milkround_Task_rest
)

// Reason says why a farm is left out. It's the first of these that applies.
type Reason uint8

const (
	NoTanker     Reason = C.milkround_Reason_no_tanker
	TooMuchMilk  Reason = C.milkround_Reason_too_much_milk
	OutOfReach   Reason = C.milkround_Reason_out_of_reach
	SpoilsFirst  Reason = C.milkround_Reason_spoils_first
	Milking      Reason = C.milkround_Reason_milking
	PlantsClosed Reason = C.milkround_Reason_plants_closed
	NoBay        Reason = C.milkround_Reason_no_bay
	NoRoom       Reason = C.milkround_Reason_no_room
)

// String gives the reason in a dispatcher's words.
func (r Reason) String() string {
	var text C.milkround_Str
	if C.milkround_try_reason_text(nil, C.milkround_Reason(r), &text) != C.milkround_RETURNED {
		return fmt.Sprintf("Reason(%d)", uint8(r))
	}
	return C.GoStringN(text.data, C.int(text.size))
}

// InputError says which part of the input contradicts the rest.
type InputError struct{ Message string }

func (e *InputError) Error() string { return "milkround: " + e.Message }

// DefaultOptions suits a district of a few hundred farms.
func DefaultOptions() Options {
	return Options{Iterations: 50_000, FamiliarMinutes: 5, PrintedMinutes: 10}
}

// PlanDay plans a day's rounds. Once ctx is done, the search stops, and PlanDay returns the best
// plan so far with no error.
func PlanDay(ctx context.Context, district District, options Options) (Plan, error) {
	return run(ctx, district, nil, options)
}

// Replan plans the rest of a day that's under way, and stops as PlanDay does. The district may have
// changed since the last plan, as long as its items keep their positions.
func Replan(ctx context.Context, district District, situation Situation, options Options) (Plan, error) {
	return run(ctx, district, &situation, options)
}

func run(ctx context.Context, district District, situation *Situation, options Options) (Plan, error) {
	// Why a call stopped belongs to the thread, so stay on one.
	runtime.LockOSThread()
	defer runtime.UnlockOSThread()

	var memory arena
	defer memory.free()
	heap := &allocate[C.milkround_Heap](&memory, 1)[0]
	defer C.milkround_free_heap(heap)

	watch := &watcher{ctx: ctx, onProgress: options.OnProgress}
	handle := cgo.NewHandle(watch)
	defer handle.Delete()

	cDistrict, cOptions := districtToC(&memory, district), optionsToC(options)
	var result C.milkround_PlanOrInvalidInput
	var status C.milkround_TryStatus
	if situation == nil {
		status = C.milkround_try_plan(heap, &cDistrict, &cOptions,
			C.milkround_plan_watch(C.milkroundWatch), unsafe.Pointer(&handle), &result)
	} else {
		cSituation := situationToC(&memory, *situation)
		status = C.milkround_try_replan(heap, &cDistrict, &cSituation, &cOptions,
			C.milkround_replan_watch(C.milkroundWatch), unsafe.Pointer(&handle), &result)
	}
	if watch.panicked != nil {
		panic(watch.panicked)
	}
	if status != C.milkround_RETURNED {
		return Plan{}, stopped()
	}
	if result.kind != C.milkround_PlanOrInvalidInput_ok {
		return Plan{}, inputError(heap, (*C.milkround_InvalidInput)(unsafe.Pointer(&result.anon0)))
	}
	return planFromC((*C.milkround_Plan)(unsafe.Pointer(&result.anon0))), nil
}

// stopped explains a call that the library ended, as it does for a number that's out of range.
func stopped() error { return fmt.Errorf("milkround: %s", C.GoString(C.milkround_stopped())) }

func inputError(heap *C.milkround_Heap, problem *C.milkround_InvalidInput) error {
	var text C.milkround_Text
	if C.milkround_try_invalid_input_text(heap, problem, &text) != C.milkround_RETURNED {
		return stopped()
	}
	return &InputError{C.GoStringN(text.data, C.int(text.size))}
}

type watcher struct {
	ctx        context.Context
	onProgress func(Progress)
	panicked   any
}

//export milkroundWatch
func milkroundWatch(handle unsafe.Pointer, progress *C.milkround_Progress) (goOn C.bool) {
	watch := (*cgo.Handle)(handle).Value().(*watcher)

	// A panic mustn't unwind through the library. It stops the search, and is raised again after.
	defer func() { watch.panicked = recover() }()
	if watch.onProgress != nil {
		watch.onProgress(progressFromC(progress))
	}
	return watch.ctx.Err() == nil
}
