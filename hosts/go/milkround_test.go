package milkround_test

import (
	"context"
	"errors"
	"math"
	"reflect"
	"strings"
	"sync"
	"testing"

	. "milkround"
)

// valley has places 0 to 9 along a road, 10 minutes apart, with the yard and the plant at 0.
func valley(farmPlaces ...int) District {
	d := District{
		Plants:  []Plant{{Place: 0, Unloading: 20, Hours: []Span{{0, 1440}}}},
		Tankers: []Tanker{{Yard: 0, Capacity: 3000}},
		Shifts:  []Shift{{Hours: Span{0, 600}, Breaks: BreakRule{MaxDriving: 270, MaxDuty: 360, Length: 45}}},
	}
	for _, place := range farmPlaces {
		d.Farms = append(d.Farms, Farm{Place: place, Litres: 1000, Pumping: 10, SpoilsAt: 2880})
	}
	for from := range 10 {
		d.Travel = append(d.Travel, make([]int, 10))
		for to := range 10 {
			d.Travel[from][to] = 10 * max(from-to, to-from)
		}
	}
	return d
}

func mustPlan(t *testing.T, d District) Plan {
	t.Helper()
	plan, err := PlanDay(context.Background(), d, Options{Iterations: 1000, FamiliarMinutes: 5})
	if err != nil {
		t.Error(err)
	}
	return plan
}

func expectEqual(t *testing.T, got, want any) {
	t.Helper()
	if !reflect.DeepEqual(got, want) {
		t.Errorf("got %+v, want %+v", got, want)
	}
}

func TestEveryFieldCrossesOver(t *testing.T) {
	d := valley(1, 5)
	d.Farms[0].Litres = 3001
	d.Farms[1].Milkings = []Span{{-30, 100}}
	d.Plants = append([]Plant{{Place: 4, Unloading: 5}}, d.Plants...) // This one never opens.
	d.Shifts[0].Breaks.MaxDriving = 60
	d.Travel[5][0] = 55

	expectEqual(t, mustPlan(t, d), Plan{
		Rounds: []Round{{Planned: []Step{
			{Task: Drive, Place: 5, Start: 50, End: 100},
			{Task: Pickup, Site: 1, Place: 5, Start: 100, End: 110, Litres: 1000},
			{Task: Rest, Place: 5, Start: 110, End: 155},
			{Task: Drive, Place: 0, Start: 155, End: 210},
			{Task: Unload, Site: 1, Place: 0, Start: 210, End: 230, Litres: 1000},
		}}},
		LeftOut: []LeftOut{{Farm: 0, Reason: TooMuchMilk}},
	})
	expectEqual(t, TooMuchMilk.String(), "no available tanker is large enough for its milk")
	expectEqual(t, Reason(99).String(), "Reason(99)")
	expectEqual(t, mustPlan(t, District{}), Plan{})
}

func TestADriverKeepsAFamiliarFarm(t *testing.T) {
	d := valley(5)
	d.Tankers = append(d.Tankers, d.Tankers[0])
	d.Shifts = append(d.Shifts, d.Shifts[0])
	d.Shifts[1].Tanker, d.Shifts[1].FamiliarFarms = 1, []int{0}
	expectEqual(t, len(mustPlan(t, d).Rounds[0].Planned), 0)
}

func TestReplanningCrossesOver(t *testing.T) {
	d := valley(6, 5, 4)
	d.Tankers = append(d.Tankers, d.Tankers[0])
	d.Shifts = append(d.Shifts, Shift{Tanker: 1, Hours: d.Shifts[0].Hours, Breaks: d.Shifts[0].Breaks})
	broken := []Step{{Task: Drive, Place: 5, End: 50}, {Task: Pickup, Site: 1, Place: 5, Start: 50, End: 60, Litres: 900}}
	working := []Step{{Task: Drive, Place: 4, End: 40}, {Task: Pickup, Site: 2, Place: 4, Start: 40, End: 50, Litres: 1200}}
	situation := Situation{Now: 65, Rounds: []Round{{Done: working}, {Done: broken}}, BrokenTankers: []int{1}}

	plan, err := Replan(context.Background(), d, situation, Options{Iterations: 100})
	expectEqual(t, err, nil)
	expectEqual(t, plan, Plan{
		Rounds: []Round{{Done: working, Planned: []Step{
			{Task: Drive, Place: 6, Start: 65, End: 85},
			{Task: Pickup, Site: 0, Place: 6, Start: 85, End: 95, Litres: 1000},
			{Task: Drive, Place: 0, Start: 95, End: 155},
			{Task: Unload, Place: 0, Start: 155, End: 175, Litres: 2200},
		}}, {Done: broken}},
		Stranded: []Stranded{{Tanker: 1, IsBroken: true, Place: 5, Litres: 900, Farms: []int{1}}},
	})

	broken[0].Task = 9
	if _, err := Replan(context.Background(), d, situation, Options{}); err == nil {
		t.Error("a task that doesn't exist was accepted")
	}
}

func TestACompletedStepKeepsItsMark(t *testing.T) {
	rounds := []Round{{Done: []Step{{Task: Rest, End: 10, CutShort: true}, {Task: Rest, Start: 10, End: 20}}}}
	plan, err := Replan(context.Background(), valley(), Situation{Now: 20, Rounds: rounds}, Options{})
	expectEqual(t, err, nil)
	expectEqual(t, plan, Plan{Rounds: rounds})
}

func TestBadInputIsAnError(t *testing.T) {
	_, err := PlanDay(context.Background(), valley(1, 10), DefaultOptions())
	var refused *InputError
	if !errors.As(err, &refused) {
		t.Fatalf("got %v", err)
	}
	expectEqual(t, refused.Message, "farm 1 names a place that isn't in the travel table")

	d := valley(1)
	d.Plants[0].Bays = -1
	_, err = PlanDay(context.Background(), d, DefaultOptions())
	expectEqual(t, err, &InputError{"plant 0 has a negative number of bays"})

	d = valley(1)
	d.Shifts[0].Overtime = -1
	_, err = PlanDay(context.Background(), d, DefaultOptions())
	expectEqual(t, err, &InputError{"shift 0 has a negative number of minutes of overtime"})

	d = valley(1)
	d.Farms[0].Litres = -1
	_, err = PlanDay(context.Background(), d, DefaultOptions())
	if err == nil || !strings.Contains(err.Error(), "isn't a valid Litres") {
		t.Errorf("got %v", err)
	}
}

func TestStoppingGivesTheBestPlanSoFar(t *testing.T) {
	ctx, stop := context.WithCancel(context.Background())
	defer stop()

	var heard []int
	plan, err := PlanDay(ctx, valley(9, 1, 1, 9), Options{Iterations: math.MaxInt, OnProgress: func(p Progress) {
		if heard = append(heard, p.Iteration); p.Iteration == 200 {
			stop()
		}
	}})
	expectEqual(t, err, nil)
	expectEqual(t, heard, []int{0, 100, 200})
	expectEqual(t, len(plan.LeftOut), 0)
}

func TestAPanicInTheCallbackReachesTheCaller(t *testing.T) {
	defer func() {
		expectEqual(t, recover(), "printer on fire")
		mustPlan(t, valley(1))
	}()
	PlanDay(context.Background(), valley(1), Options{Iterations: math.MaxInt, OnProgress: func(Progress) {
		panic("printer on fire")
	}})
}

func TestCallsAtTheSameTimeDontMix(t *testing.T) {
	var calls sync.WaitGroup
	for place := range 8 {
		d := valley(place, 9, 1, 4, 6)
		alone := mustPlan(t, d)
		calls.Add(1)
		go func() {
			defer calls.Done()
			for range 20 {
				expectEqual(t, mustPlan(t, d), alone)
			}
		}()
	}
	calls.Wait()
}

func TestMilkThatAVisitLeftBehindIsPlannedFor(t *testing.T) {
	d := valley(1)
	d.Farms[0].Litres = 4500
	done := []Step{
		{Task: Drive, Place: 1, End: 10},
		{Task: Pickup, Place: 1, Start: 10, End: 20, Litres: 2000, CutShort: true},
		{Task: Drive, Place: 0, Start: 20, End: 30},
		{Task: Unload, Start: 30, End: 40, Litres: 1200, CutShort: true},
	}

	plan, err := Replan(context.Background(), d, Situation{Now: 40, Rounds: []Round{{Done: done}}}, Options{})
	expectEqual(t, err, nil)
	expectEqual(t, plan, Plan{Rounds: []Round{{Done: done, Planned: []Step{
		{Task: Unload, Start: 40, End: 60, Litres: 800},
		{Task: Drive, Place: 1, Start: 60, End: 70},
		{Task: Pickup, Place: 1, Start: 70, End: 80, Litres: 2500},
		{Task: Drive, Place: 0, Start: 80, End: 90},
		{Task: Unload, Start: 90, End: 110, Litres: 2500},
	}}}})
}

func TestBaysAndBookingsCrossOver(t *testing.T) {
	d := valley(1)
	d.Plants[0].Bays, d.Plants[0].Bookings = 2, []Span{{0, 600}, {20, 40}}
	expectEqual(t, mustPlan(t, d).Rounds[0].Planned[3], Step{Task: Unload, Start: 40, End: 60, Litres: 1000})

	d.Plants[0].Bays = 1
	expectEqual(t, mustPlan(t, d).LeftOut, []LeftOut{{Farm: 0, Reason: NoBay}})
	expectEqual(t, NoBay.String(), "no bay is free in time to take its milk")
}

func TestOvertimeCrossesOver(t *testing.T) {
	d := valley(1)
	d.Shifts[0].Hours.End, d.Shifts[0].Overtime = 15, 5
	done := []Step{{Task: Drive, Place: 1, End: 10}}
	situation := Situation{Now: 10, Rounds: []Round{{Done: done}}}

	plan, err := Replan(context.Background(), d, situation, Options{})
	expectEqual(t, err, nil)
	expectEqual(t, plan, Plan{
		Rounds:  []Round{{Done: done, Planned: []Step{{Task: Drive, Start: 10, End: 20}}}},
		LeftOut: []LeftOut{{Farm: 0, Reason: NoTanker}},
	})

	d.Shifts[0].Overtime = 4
	plan, err = Replan(context.Background(), d, situation, Options{})
	expectEqual(t, err, nil)
	expectEqual(t, plan.Stranded, []Stranded{{Place: 1}})
}
