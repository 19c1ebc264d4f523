package main

import (
	"context"
	"testing"

	"milkround"
)

// auditMilk follows every litre of a plan, and knows nothing of the library's own check. It returns
// how many planned rounds end loaded.
func auditMilk(t *testing.T, district milkround.District, plan milkround.Plan) (broughtHome int) {
	t.Helper()
	tanks := make([]int, len(district.Tankers))
	atFarm := map[int]int{} // The litres at each farm that's still to be collected.
	for index, farm := range district.Farms {
		atFarm[index] = farm.Litres
	}

	// An invented district lists a tanker's shifts in order.
	for shift, round := range plan.Rounds {
		tank := &tanks[district.Shifts[shift].Tanker]
		for _, step := range round.Done {
			switch {
			case step.Task == milkround.Pickup && step.CutShort:
				*tank += step.Litres
				atFarm[step.Site] -= step.Litres
			case step.Task == milkround.Pickup:
				*tank += step.Litres
				delete(atFarm, step.Site)
			case step.Task == milkround.Unload && step.CutShort:
				*tank -= step.Litres
			case step.Task == milkround.Unload:
				*tank = 0
			}
		}
	}

	claim := func(farm int) int {
		litres, isWaiting := atFarm[farm]
		if !isWaiting {
			t.Errorf("farm %d is named again", farm)
		}
		delete(atFarm, farm)
		return litres
	}
	for shift, round := range plan.Rounds {
		tanker := district.Shifts[shift].Tanker
		for _, step := range round.Planned {
			var litres int
			switch step.Task {
			case milkround.Pickup:
				litres = claim(step.Site)
				tanks[tanker] += litres
			case milkround.Unload:
				litres, tanks[tanker] = tanks[tanker], 0
			}
			if step.Litres != litres || tanks[tanker] > district.Tankers[tanker].Capacity {
				t.Errorf("shift %d: %s, moving %d L and leaving %d", shift, describe(step), litres, tanks[tanker])
			}
		}
		if len(round.Planned) > 0 && tanks[tanker] > 0 {
			broughtHome++
		}
	}

	for _, left := range plan.LeftOut {
		claim(left.Farm)
	}
	if len(atFarm) > 0 {
		t.Errorf("these farms' litres are named nowhere: %v", atFarm)
	}
	for _, stranded := range plan.Stranded {
		tanks[stranded.Tanker] -= stranded.Litres
	}
	for tanker, litres := range tanks {
		if litres != 0 {
			t.Errorf("tanker %d has %d L that aren't unloaded or reported", tanker, litres)
		}
	}
	return broughtHome
}

// At nine, each driver's last visit turns out to have been cut short, and the plants shut until the
// late shifts begin.
func TestNoMilkIsLostOnABadDayInAVeryLargeDistrict(t *testing.T) {
	district := inventDistrict(3, 3000, 150)
	plan, err := milkround.PlanDay(context.Background(), district, iterations(0))
	if err != nil {
		t.Fatal(err)
	}

	situation := followUntil(plan, 9*hour)
	for _, round := range situation.Rounds {
		for at := len(round.Done) - 1; at >= 0; at-- {
			if step := &round.Done[at]; step.Litres > 0 {
				step.Litres, step.CutShort = step.Litres/3, true
				break
			}
		}
	}
	for _, plant := range district.Plants {
		plant.Hours[0].Start = 13*hour + 30
	}

	plan, err = milkround.Replan(context.Background(), district, situation, iterations(200))
	if err != nil {
		t.Fatal(err)
	}
	if broughtHome := auditMilk(t, district, plan); broughtHome < 50 || len(plan.Stranded) < 50 {
		t.Errorf("%d tankers brought milk home and %d are stranded", broughtHome, len(plan.Stranded))
	}
}
