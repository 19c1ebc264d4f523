package main

import (
	"testing"

	"milkround"
)

func TestInventedDaysWithFewBaysCanBeDriven(t *testing.T) {
	for seed := range int64(8) {
		planAndBreakDown(t, withBays(inventDistrict(seed, 200, 10), 1+int(seed)%2), iterations(200))
	}
}

func TestThreeBaysAreEnoughFor400Farms(t *testing.T) {
	plan := planAndBreakDown(t, withBays(inventDistrict(1, 400, 20), 3), iterations(1000))
	if len(plan.LeftOut) > 0 {
		t.Errorf("left out %v", plan.LeftOut)
	}
}

// At nine, most of the bays turn out to be booked for the rest of the early shifts.
func TestNoMilkIsLostWhenAVeryLargeDistrictLosesItsBays(t *testing.T) {
	district := withBays(inventDistrict(3, 3000, 150), 15)
	plan := mustPlan(t, district, iterations(0))
	audit(t, district, plan, -1)

	for i := range district.Plants {
		for range 12 {
			plant := &district.Plants[i]
			plant.Bookings = append(plant.Bookings, milkround.Span{Start: 9 * hour, End: 13 * hour})
		}
	}
	plan = mustReplan(t, district, followUntil(plan, 9*hour), iterations(0))
	if broughtHome := auditMilk(t, district, plan); broughtHome == 0 || len(plan.Stranded) == 0 {
		t.Errorf("%d tankers brought milk home and %d are stranded", broughtHome, len(plan.Stranded))
	}
}
