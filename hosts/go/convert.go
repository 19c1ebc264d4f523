package milkround

// #include <stdlib.h>
// #include "lib/milkround.h"
//
// // The header also defines each list's name as a macro, which confuses cgo.
// #undef milkround_IntList
// #undef milkround_SpanList
import "C"

import "unsafe"

// arena holds a call's input in C's memory, since C mayn't be given nested Go pointers.
type arena []unsafe.Pointer

func (a *arena) free() {
	for _, block := range *a {
		C.free(block)
	}
}

func allocate[T any](a *arena, count int) []T {
	var item T
	block := C.calloc(C.size_t(max(count, 1)), C.size_t(unsafe.Sizeof(item)))
	if block == nil {
		panic("milkround: out of memory")
	}
	*a = append(*a, block)
	return unsafe.Slice((*T)(block), count)
}

// toC returns the data and size of a list. Its capacity stays 0, so the library only reads it.
func toC[From, To any](a *arena, items []From, convert func(From) To) (*To, C.size_t) {
	list := allocate[To](a, len(items))
	for i, item := range items {
		list[i] = convert(item)
	}
	return unsafe.SliceData(list), C.size_t(len(list))
}

func fromC[From, To any](data *From, size C.size_t, convert func(From) To) []To {
	var list []To
	for _, item := range unsafe.Slice(data, size) {
		list = append(list, convert(item))
	}
	return list
}

func i64(n int) C.int64_t { return C.int64_t(n) }

func intsToC(a *arena, numbers []int) (list C.milkround_IntList) {
	list.data, list.size = toC(a, numbers, i64)
	return list
}

func spanToC(s Span) C.milkround_Span { return C.milkround_Span{start: i64(s.Start), end: i64(s.End)} }

func spansToC(a *arena, spans []Span) (list C.milkround_SpanList) {
	list.data, list.size = toC(a, spans, spanToC)
	return list
}

func districtToC(a *arena, d District) (c C.milkround_District) {
	c.farms.data, c.farms.size = toC(a, d.Farms, func(f Farm) C.milkround_Farm {
		return C.milkround_Farm{
			place:     i64(f.Place),
			litres:    i64(f.Litres),
			pumping:   i64(f.Pumping),
			milkings:  spansToC(a, f.Milkings),
			spoils_at: i64(f.SpoilsAt),
		}
	})
	c.plants.data, c.plants.size = toC(a, d.Plants, func(p Plant) C.milkround_Plant {
		return C.milkround_Plant{
			place:     i64(p.Place),
			unloading: i64(p.Unloading),
			hours:     spansToC(a, p.Hours),
			bays:      i64(p.Bays),
			bookings:  spansToC(a, p.Bookings),
		}
	})
	c.tankers.data, c.tankers.size = toC(a, d.Tankers, func(t Tanker) C.milkround_Tanker {
		return C.milkround_Tanker{yard: i64(t.Yard), capacity: i64(t.Capacity)}
	})
	c.shifts.data, c.shifts.size = toC(a, d.Shifts, func(s Shift) C.milkround_Shift {
		return C.milkround_Shift{
			tanker: i64(s.Tanker),
			hours:  spanToC(s.Hours),
			breaks: C.milkround_BreakRule{
				max_driving: i64(s.Breaks.MaxDriving),
				max_duty:    i64(s.Breaks.MaxDuty),
				length:      i64(s.Breaks.Length),
			},
			familiar_farms: intsToC(a, s.FamiliarFarms),
			overtime:       i64(s.Overtime),
		}
	})
	c.travel.data, c.travel.size = toC(a, d.Travel, func(row []int) C.milkround_IntList {
		return intsToC(a, row)
	})
	return c
}

func optionsToC(o Options) C.milkround_Options {
	return C.milkround_Options{
		iterations:       i64(o.Iterations),
		seed:             i64(o.Seed),
		familiar_minutes: i64(o.FamiliarMinutes),
		printed_minutes:  i64(o.PrintedMinutes),
	}
}

func progressFromC(p *C.milkround_Progress) Progress {
	return Progress{int(p.iteration), int(p.driving), int(p.farms_left_out), int(p.litres_left_out)}
}

// site points to the farm or the plant in a task's union.
func site(task *C.milkround_Task) *C.int64_t { return (*C.int64_t)(unsafe.Pointer(&task.anon0)) }

func stepToC(s Step) C.milkround_Step {
	c := C.milkround_Step{place: i64(s.Place), start: i64(s.Start), end: i64(s.End), litres: i64(s.Litres)}
	c.is_cut_short = C.bool(s.CutShort)
	c.task.kind = C.uint8_t(s.Task)
	*site(&c.task) = i64(s.Site)
	return c
}

func situationToC(a *arena, s Situation) C.milkround_Situation {
	c := C.milkround_Situation{now: i64(s.Now), broken_tankers: intsToC(a, s.BrokenTankers)}
	c.rounds.data, c.rounds.size = toC(a, s.Rounds, func(r Round) (round C.milkround_Round) {
		round.done.data, round.done.size = toC(a, r.Done, stepToC)
		round.planned.data, round.planned.size = toC(a, r.Planned, stepToC)
		return round
	})
	return c
}

func stepFromC(c C.milkround_Step) Step {
	step := Step{Task: Task(c.task.kind), Place: int(c.place), Start: int(c.start), End: int(c.end), Litres: int(c.litres)}
	step.CutShort = bool(c.is_cut_short)
	if step.Task == Pickup || step.Task == Unload {
		step.Site = int(*site(&c.task))
	}
	return step
}

func planFromC(c *C.milkround_Plan) Plan {
	return Plan{
		Rounds: fromC(c.rounds.data, c.rounds.size, func(r C.milkround_Round) Round {
			return Round{
				Done:    fromC(r.done.data, r.done.size, stepFromC),
				Planned: fromC(r.planned.data, r.planned.size, stepFromC),
			}
		}),
		LeftOut: fromC(c.left_out.data, c.left_out.size, func(l C.milkround_LeftOut) LeftOut {
			return LeftOut{int(l.farm), Reason(l.reason)}
		}),
		Stranded: fromC(c.stranded.data, c.stranded.size, func(s C.milkround_Stranded) Stranded {
			farms := fromC(s.farms.data, s.farms.size, func(farm C.int64_t) int { return int(farm) })
			return Stranded{int(s.tanker), bool(s.is_broken), int(s.place), int(s.litres), farms}
		}),
	}
}
