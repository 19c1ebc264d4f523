package main

import (
	"fmt"
	"sync/atomic"
	"testing"

	"milkround"
)

// firstLoss returns when the first milk that a plan leaves out spoils, or false if it loses none.
func firstLoss(t *testing.T, district milkround.District) (int, bool) {
	t.Helper()
	plan := mustPlan(t, district, iterations(5000))
	audit(t, district, plan, -1)
	if len(plan.LeftOut) == 0 {
		return 0, false
	}
	return district.Farms[plan.LeftOut[0].Farm].SpoilsAt, true
}

// upTo drops the farms whose milk spoils after a minute. A plan for the rest would also be a plan
// for the whole district.
func upTo(district milkround.District, minute int) milkround.District {
	farms, shifts := district.Farms, district.Shifts
	district.Farms, district.Shifts = nil, nil
	for _, farm := range farms {
		if farm.SpoilsAt <= minute {
			district.Farms = append(district.Farms, farm)
		}
	}
	for _, shift := range shifts {
		shift.FamiliarFarms = nil
		district.Shifts = append(district.Shifts, shift)
	}
	return district
}

func TestLaterMilkDoesntCrowdOutUrgentMilk(t *testing.T) {
	district := inventDistrict(3, 120, 3)
	if _, loses := firstLoss(t, upTo(district, 26*hour)); loses {
		t.Fatal("three tankers should be enough for the urgent milk")
	}
	if minute, loses := firstLoss(t, district); loses && minute <= 26*hour {
		t.Errorf("milk that spoils at %s is left out", clock(minute))
	}
}

// The search is a heuristic, so a shorter list of farms can be luckier. That should be rare.
func TestDroppingLaterMilkSeldomPutsOffTheFirstLossByAnHour(t *testing.T) {
	var crowded atomic.Int32
	t.Run("district", func(t *testing.T) {
		for seed := range int64(12) {
			t.Run(fmt.Sprint(seed), func(t *testing.T) {
				t.Parallel()
				district := inventDistrict(seed, 120, 3)
				minute, loses := firstLoss(t, district)
				if !loses {
					t.Fatal("three tankers should be too few")
				}
				if _, loses := firstLoss(t, upTo(district, minute+hour)); !loses {
					crowded.Add(1)
				}
			})
		}
	})
	if crowded.Load() > 2 {
		t.Errorf("later milk crowded out urgent milk in %d of 12 districts", crowded.Load())
	}
}
