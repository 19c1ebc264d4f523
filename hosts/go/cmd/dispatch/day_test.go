package main

import (
	"context"
	"math"
	"testing"
	"time"

	"milkround"
)

func TestInventedDaysCanBeDriven(t *testing.T) {
	for seed := range int64(20) {
		planAndBreakDown(t, inventDistrict(seed, 80, 1+int(seed)%5), iterations(1000))
	}
}

func TestTheSearchServesEveryFarmAndDrivesFarLess(t *testing.T) {
	var driving []int
	options := iterations(5000)
	options.OnProgress = func(p milkround.Progress) { driving = append(driving, p.Driving) }
	plan := mustPlan(t, inventDistrict(1, 120, 6), options)
	if first, last := driving[0], driving[len(driving)-1]; len(plan.LeftOut) > 0 || last > first*7/10 {
		t.Errorf("went from %d minutes to %d, and left out %v", first, last, plan.LeftOut)
	}
}

func TestADeadlineGivesADrivablePlan(t *testing.T) {
	ctx, cancel := context.WithTimeout(context.Background(), 100*time.Millisecond)
	defer cancel()
	district := inventDistrict(2, 400, 18)
	plan, err := milkround.PlanDay(ctx, district, iterations(math.MaxInt))
	if err != nil {
		t.Fatal(err)
	}
	audit(t, district, plan, -1)
}

func TestAVeryLargeDistrict(t *testing.T) {
	planAndBreakDown(t, inventDistrict(3, 3000, 150), iterations(500))
	planAndBreakDown(t, inventDistrict(3, 3000, 50), iterations(500))
}
