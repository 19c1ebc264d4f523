package main

import (
	"context"
	"fmt"
	"math"
	"reflect"
	"testing"
	"time"

	"milkround"
)

// driveRound follows a round a minute at a time, and returns the first rule that it breaks.
// It knows nothing of the library's own check, and expects a round that begins and ends empty.
func driveRound(district milkround.District, shift milkround.Shift, steps []milkround.Step) error {
	if len(steps) == 0 {
		return nil
	}
	tanker := district.Tankers[shift.Tanker]
	place, tank, driven, onDuty := tanker.Yard, 0, 0, 0
	now := max(shift.Hours.Start, steps[0].Start)

	for _, step := range steps {
		if step.Start < now || step.End > shift.Hours.End {
			return fmt.Errorf("no time for %s", describe(step))
		}
		onDuty += step.End - now
		minutes := step.End - step.Start
		var ok bool
		switch step.Task {
		case milkround.Drive:
			ok = minutes == district.Travel[place][step.Place]
			place, driven = step.Place, driven+minutes
		case milkround.Rest:
			ok = minutes >= shift.Breaks.Length && onDuty-minutes <= shift.Breaks.MaxDuty
			driven, onDuty = 0, 0
		case milkround.Pickup:
			farm := district.Farms[step.Site]
			ok = place == farm.Place && minutes == farm.Pumping && step.End <= farm.SpoilsAt &&
				minutesIn(farm.Milkings, step) == 0
			tank += farm.Litres
		case milkround.Unload:
			plant := district.Plants[step.Site]
			ok = place == plant.Place && minutes == plant.Unloading && step.Litres == tank &&
				minutesIn(plant.Hours, step) == minutes
			tank = 0
		}
		if !ok || tank > tanker.Capacity || driven > shift.Breaks.MaxDriving || onDuty > shift.Breaks.MaxDuty {
			return fmt.Errorf("%s, with %d L, %d minutes driven and %d on duty", describe(step), tank, driven, onDuty)
		}
		now = step.End
	}

	if place != tanker.Yard || tank != 0 {
		return fmt.Errorf("ends at place %d with %d L", place, tank)
	}
	return nil
}

func minutesIn(spans []milkround.Span, step milkround.Step) (count int) {
	for minute := step.Start; minute < step.End; minute++ {
		for _, span := range spans {
			if span.Start <= minute && minute < span.End {
				count++
				break
			}
		}
	}
	return count
}

// audit drives each round of a working tanker, and expects each farm to be named exactly once.
func audit(t *testing.T, district milkround.District, plan milkround.Plan, brokenTanker int) {
	t.Helper()
	auditBays(t, district, plan)
	mentions := make([]int, len(district.Farms))
	for _, left := range plan.LeftOut {
		mentions[left.Farm]++
	}
	for i, round := range plan.Rounds {
		steps := append(round.Done[:len(round.Done):len(round.Done)], round.Planned...)
		for _, step := range steps {
			if step.Task == milkround.Pickup {
				mentions[step.Site]++
			}
		}
		if shift := district.Shifts[i]; shift.Tanker != brokenTanker {
			if err := driveRound(district, shift, steps); err != nil {
				t.Errorf("shift %d: %v", i, err)
			}
		} else if len(round.Planned) > 0 {
			t.Errorf("shift %d drives a broken tanker", i)
		}
	}
	for farm, count := range mentions {
		if count != 1 {
			t.Errorf("farm %d is named %d times", farm, count)
		}
	}
}

// planAndBreakDown audits a day's plan, and the one that's made when tanker 0 breaks down at dawn.
func planAndBreakDown(t *testing.T, district milkround.District, options milkround.Options) milkround.Plan {
	t.Helper()
	plan, err := milkround.PlanDay(context.Background(), district, options)
	if err != nil {
		t.Fatal(err)
	}
	audit(t, district, plan, -1)

	situation := followUntil(plan, dawn)
	situation.BrokenTankers = []int{0}
	again, err := milkround.Replan(context.Background(), district, situation, options)
	if err != nil {
		t.Fatal(err)
	}
	audit(t, district, again, 0)
	for i, round := range again.Rounds {
		if !reflect.DeepEqual(round.Done, situation.Rounds[i].Done) {
			t.Errorf("shift %d's completed steps changed", i)
		}
	}
	return plan
}

func iterations(count int) milkround.Options {
	options := milkround.DefaultOptions()
	options.Iterations = count
	return options
}

func TestInventedDaysCanBeDriven(t *testing.T) {
	for seed := range int64(20) {
		planAndBreakDown(t, inventDistrict(seed, 80, 1+int(seed)%5), iterations(1000))
	}
}

func TestTheSearchServesEveryFarmAndDrivesFarLess(t *testing.T) {
	var driving []int
	options := iterations(5000)
	options.OnProgress = func(p milkround.Progress) { driving = append(driving, p.Driving) }
	plan, err := milkround.PlanDay(context.Background(), inventDistrict(1, 120, 6), options)
	if err != nil {
		t.Fatal(err)
	}
	if first, last := driving[0], driving[len(driving)-1]; len(plan.LeftOut) > 0 || last > first*7/10 {
		t.Errorf("went from %d minutes to %d, and left out %v", first, last, plan.LeftOut)
	}
}

func TestADeadlineGivesADrivablePlan(t *testing.T) {
	ctx, cancel := context.WithTimeout(context.Background(), 100*time.Millisecond)
	defer cancel()
	district := inventDistrict(2, 400, 18)
	plan, err := milkround.PlanDay(ctx, district, iterations(math.MaxInt))
	if err != nil {
		t.Fatal(err)
	}
	audit(t, district, plan, -1)
}

func TestAVeryLargeDistrict(t *testing.T) {
	planAndBreakDown(t, inventDistrict(3, 3000, 150), iterations(500))
	planAndBreakDown(t, inventDistrict(3, 3000, 50), iterations(500))
}
