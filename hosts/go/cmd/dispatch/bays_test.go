package main

import (
	"context"
	"slices"
	"testing"

	"milkround"
)

// auditBays counts the unloads and bookings at each minute of each planned unload, and knows
// nothing of the library's own check.
func auditBays(t *testing.T, district milkround.District, plan milkround.Plan) {
	t.Helper()
	for index, plant := range district.Plants {
		taken, isPlanned := map[int]int{}, map[int]bool{}
		take := func(start, end int, planned bool) {
			for minute := start; minute < end; minute++ {
				taken[minute]++
				isPlanned[minute] = isPlanned[minute] || planned
			}
		}
		for _, booking := range plant.Bookings {
			take(booking.Start, booking.End, false)
		}
		for _, round := range plan.Rounds {
			for at, step := range slices.Concat(round.Done, round.Planned) {
				if step.Task == milkround.Unload && step.Site == index {
					take(step.Start, step.End, at >= len(round.Done))
				}
			}
		}
		for minute, count := range taken {
			if plant.Bays > 0 && isPlanned[minute] && count > plant.Bays {
				t.Fatalf("plant %d needs %d bays at %s", index, count, clock(minute))
			}
		}
	}
}

func TestInventedDaysWithFewBaysCanBeDriven(t *testing.T) {
	for seed := range int64(8) {
		planAndBreakDown(t, withBays(inventDistrict(seed, 200, 10), 1+int(seed)%2), iterations(200))
	}
}

func TestThreeBaysAreEnoughFor400Farms(t *testing.T) {
	plan := planAndBreakDown(t, withBays(inventDistrict(1, 400, 20), 3), iterations(1000))
	if len(plan.LeftOut) > 0 {
		t.Errorf("left out %v", plan.LeftOut)
	}
}

// At nine, most of the bays turn out to be booked for the rest of the early shifts.
func TestNoMilkIsLostWhenAVeryLargeDistrictLosesItsBays(t *testing.T) {
	district := withBays(inventDistrict(3, 3000, 150), 15)
	plan, err := milkround.PlanDay(context.Background(), district, iterations(0))
	if err != nil {
		t.Fatal(err)
	}
	audit(t, district, plan, -1)

	for i := range district.Plants {
		for range 12 {
			plant := &district.Plants[i]
			plant.Bookings = append(plant.Bookings, milkround.Span{Start: 9 * hour, End: 13 * hour})
		}
	}
	plan, err = milkround.Replan(context.Background(), district, followUntil(plan, 9*hour), iterations(0))
	if err != nil {
		t.Fatal(err)
	}
	auditBays(t, district, plan)
	if broughtHome := auditMilk(t, district, plan); broughtHome == 0 || len(plan.Stranded) == 0 {
		t.Errorf("%d tankers brought milk home and %d are stranded", broughtHome, len(plan.Stranded))
	}
}
