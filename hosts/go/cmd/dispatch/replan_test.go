package main

import (
	"slices"
	"testing"

	"milkround"
)

// fullSearch is the default options, which take over a minute for these tests. So test/hosts.sh
// cuts the search short, and slow/late_days.sh doesn't.
func fullSearch() milkround.Options {
	if testing.Short() {
		return iterations(100)
	}
	return milkround.DefaultOptions()
}

// lateDay plans a district with one bay at each plant, and plans again at noon, when the drivers
// have made no headway since half past ten.
func lateDay(t *testing.T, seed int64, overtime int) (milkround.District, milkround.Plan) {
	t.Helper()
	district := withBays(inventDistrict(seed, 200, 12), 1)
	situation := followUntil(mustPlan(t, district, iterations(200)), 10*hour+30)
	situation.Now = 12 * hour
	for i := range district.Shifts {
		district.Shifts[i].Overtime = overtime
	}
	return district, mustReplan(t, district, situation, fullSearch())
}

func minutesOfOvertime(district milkround.District, plan milkround.Plan) (minutes int) {
	for i, round := range plan.Rounds {
		if len(round.Planned) > 0 {
			minutes += max(round.Planned[len(round.Planned)-1].End-district.Shifts[i].Hours.End, 0)
		}
	}
	return minutes
}

func TestFollowingALateDaysPlanStrandsNobody(t *testing.T) {
	for _, seed := range []int64{204, 328} {
		district, noon := lateDay(t, seed, hour)
		again := mustReplan(t, district, followUntil(noon, 12*hour+15), fullSearch())
		if len(noon.Stranded) > 0 || len(again.Stranded) > 0 {
			t.Errorf("seed %d strands %v, and then %v", seed, noon.Stranded, again.Stranded)
		}
	}
}

func TestHandingALateDaysPlanStraightBackLosesNothing(t *testing.T) {
	district, noon := lateDay(t, 51, 2*hour)
	again := mustReplan(t, district, milkround.Situation{Now: 12 * hour, Rounds: noon.Rounds}, iterations(0))
	if len(noon.LeftOut) > 0 && !testing.Short() {
		t.Errorf("the full search left out %v", noon.LeftOut)
	}
	if !slices.Equal(again.LeftOut, noon.LeftOut) {
		t.Errorf("left out %d farms, and then %d", len(noon.LeftOut), len(again.LeftOut))
	}
	if before, after := minutesOfOvertime(district, noon), minutesOfOvertime(district, again); after > before {
		t.Errorf("overtime went from %d minutes to %d", before, after)
	}
}

func TestFiveMinutesDelayCostsAtMostOneSmallFarm(t *testing.T) {
	district := inventDistrict(8, 120, 4)
	plan := mustPlan(t, district, milkround.DefaultOptions())
	if len(plan.LeftOut) > 0 {
		t.Fatalf("the day's plan leaves out %v", plan.LeftOut)
	}

	situation := followUntil(plan, dawn)
	done := situation.Rounds[2].Done
	if last := &done[len(done)-1]; last.Task == milkround.Drive {
		last.End += 5
	} else {
		t.Fatalf("shift 2 isn't driving, but at %s", describe(*last))
	}

	// Striking off farm 72 would do, and no milk keeps longer.
	litres, struck := 0, district.Farms[72]
	for _, left := range mustReplan(t, district, situation, iterations(0)).LeftOut {
		farm := district.Farms[left.Farm]
		if litres += farm.Litres; farm.SpoilsAt < struck.SpoilsAt || litres > struck.Litres {
			t.Errorf("farm %d is left out, with %d L", left.Farm, farm.Litres)
		}
	}
}
