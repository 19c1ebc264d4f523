package main

import (
	"testing"
)

// At nine, each driver's last visit turns out to have been cut short, and the plants shut until the
// late shifts begin.
func TestNoMilkIsLostOnABadDayInAVeryLargeDistrict(t *testing.T) {
	district := inventDistrict(3, 3000, 150)
	plan := mustPlan(t, district, iterations(0))

	situation := followUntil(plan, 9*hour)
	for _, round := range situation.Rounds {
		for at := len(round.Done) - 1; at >= 0; at-- {
			if step := &round.Done[at]; step.Litres > 0 {
				step.Litres, step.CutShort = step.Litres/3, true
				break
			}
		}
	}
	for _, plant := range district.Plants {
		plant.Hours[0].Start = 13*hour + 30
	}

	plan = mustReplan(t, district, situation, iterations(200))
	if broughtHome := auditMilk(t, district, plan); broughtHome < 50 || len(plan.Stranded) < 50 {
		t.Errorf("%d tankers brought milk home and %d are stranded", broughtHome, len(plan.Stranded))
	}
}
