package main

import (
	"context"
	"reflect"
	"testing"

	"milkround"
)

func iterations(count int) milkround.Options {
	options := milkround.DefaultOptions()
	options.Iterations = count
	return options
}

func mustPlan(t *testing.T, district milkround.District, options milkround.Options) milkround.Plan {
	t.Helper()
	plan, err := milkround.PlanDay(context.Background(), district, options)
	if err != nil {
		t.Fatal(err)
	}
	return plan
}

// mustReplan also audits the replan's bays and its milk.
func mustReplan(t *testing.T, district milkround.District, situation milkround.Situation, options milkround.Options) milkround.Plan {
	t.Helper()
	plan, err := milkround.Replan(context.Background(), district, situation, options)
	if err != nil {
		t.Fatal(err)
	}
	auditBays(t, district, plan)
	auditMilk(t, district, plan)
	return plan
}

// planAndBreakDown audits a day's plan, and the one that's made when tanker 0 breaks down at dawn.
func planAndBreakDown(t *testing.T, district milkround.District, options milkround.Options) milkround.Plan {
	t.Helper()
	plan := mustPlan(t, district, options)
	audit(t, district, plan, -1)

	situation := followUntil(plan, dawn)
	situation.BrokenTankers = []int{0}
	again := mustReplan(t, district, situation, options)
	audit(t, district, again, 0)
	for i, round := range again.Rounds {
		if !reflect.DeepEqual(round.Done, situation.Rounds[i].Done) {
			t.Errorf("shift %d's completed steps changed", i)
		}
	}
	return plan
}
