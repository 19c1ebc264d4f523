package main

import (
	"slices"
	"testing"

	"milkround"
)

// replanLate plans again at noon, an hour before the early shifts end, when the drivers have made
// no headway since half past eleven. It returns the litres stranded and the shifts on overtime.
func replanLate(t *testing.T, district milkround.District, morning milkround.Plan, overtime int) (litres, late int) {
	t.Helper()
	district.Shifts = slices.Clone(district.Shifts)
	for i := range district.Shifts {
		district.Shifts[i].Overtime = overtime
	}
	situation := followUntil(morning, 11*hour+30)
	situation.Now = 12 * hour
	plan := mustReplan(t, district, situation, iterations(200))

	for i, round := range plan.Rounds {
		end := district.Shifts[i].Hours.End
		if len(round.Planned) == 0 || round.Planned[len(round.Planned)-1].End <= end {
			continue
		}
		late++
		for _, step := range round.Planned {
			if len(round.Done) == 0 || step.Task == milkround.Pickup || step.End > end+overtime {
				t.Errorf("shift %d can't stay on for %s", i, describe(step))
			}
		}
	}
	for _, stranded := range plan.Stranded {
		litres += stranded.Litres
	}
	return litres, late
}

func TestOvertimeSavesTheTankersOfALateDay(t *testing.T) {
	for _, district := range []milkround.District{
		inventDistrict(3, 3000, 150),
		withBays(inventDistrict(1, 400, 24), 2),
	} {
		morning := mustPlan(t, district, iterations(0))
		if litres, late := replanLate(t, district, morning, 0); litres == 0 || late > 0 {
			t.Errorf("with no overtime, %d L are stranded and %d shifts are late", litres, late)
		}
		if litres, late := replanLate(t, district, morning, 2*hour); litres > 0 || late == 0 {
			t.Errorf("with overtime, %d L are stranded and %d shifts are late", litres, late)
		}
	}
}
