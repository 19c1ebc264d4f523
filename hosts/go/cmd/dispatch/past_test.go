package main

import (
	"context"
	"reflect"
	"slices"
	"syscall"
	"testing"
	"time"

	"milkround"
)

// withPastYear repeats some spans for each of the 364 days before.
func withPastYear(today []milkround.Span) []milkround.Span {
	spans := slices.Clone(today)
	for days := 1; days <= 364; days++ {
		for _, span := range today {
			spans = append(spans, milkround.Span{Start: span.Start - days*24*hour, End: span.End - days*24*hour})
		}
	}
	return spans
}

func withPastMilkings(district milkround.District) milkround.District {
	district.Farms = slices.Clone(district.Farms)
	for i, farm := range district.Farms {
		district.Farms[i].Milkings = withPastYear(farm.Milkings)
	}
	return district
}

func withPastHours(district milkround.District) milkround.District {
	district.Plants = slices.Clone(district.Plants)
	for i, plant := range district.Plants {
		district.Plants[i].Hours = withPastYear(plant.Hours)
	}
	return district
}

type search func(context.Context, milkround.District) (milkround.Plan, error)

// timed measures the processor's time, which other work on the machine disturbs least.
func timed(t *testing.T, run search, district milkround.District) (milkround.Plan, time.Duration) {
	t.Helper()
	used := func() time.Duration {
		var usage syscall.Rusage
		if err := syscall.Getrusage(syscall.RUSAGE_SELF, &usage); err != nil {
			t.Fatal(err)
		}
		return time.Duration(usage.Utime.Nano() + usage.Stime.Nano())
	}

	ctx, cancel := context.WithTimeout(context.Background(), 30*time.Second)
	defer cancel()
	before := used()
	plan, err := run(ctx, district)
	if err != nil || ctx.Err() != nil {
		t.Fatal(err, ctx.Err())
	}
	return plan, used() - before
}

// expectNoCost expects the same plan in at most half as long again. Timings are noisy, so it makes
// up to five tries.
func expectNoCost(t *testing.T, run search, today, withPast milkround.District) {
	t.Helper()
	for try := 1; ; try++ {
		want, quick := timed(t, run, today)
		got, slow := timed(t, run, withPast)
		if !reflect.DeepEqual(got, want) {
			t.Fatal("the past changed the plan")
		}
		if slow <= quick*3/2 {
			return
		}
		if try == 5 {
			t.Fatalf("the past took it from %v to %v", quick, slow)
		}
	}
}

func TestAYearOfRecordsDoesntSlowTheSearch(t *testing.T) {
	for _, bays := range []int{2, 0} {
		district := withBays(inventDistrict(1, 120, 6), bays)
		expectNoCost(t, func(ctx context.Context, district milkround.District) (milkround.Plan, error) {
			return milkround.PlanDay(ctx, district, iterations(5000))
		}, district, withPastHours(withPastMilkings(district)))
	}
}

// withPastBookings washes a bay for ten minutes of every other hour, up to the day before.
func withPastBookings(district milkround.District) milkround.District {
	var washes []milkround.Span
	for start := 0; start < 24*hour; start += 2 * hour {
		washes = append(washes, milkround.Span{Start: start, End: start + 10})
	}
	district.Plants = slices.Clone(district.Plants)
	for i := range district.Plants {
		district.Plants[i].Bookings = withPastYear(washes)[len(washes):]
	}
	return district
}

// Most farms are left out, so finding their reasons and checking the plan take time too.
func TestNoKindOfPastRecordSlowsAPlanOrAReplan(t *testing.T) {
	district := withBays(inventDistrict(1, 300, 6), 1)
	plan := func(ctx context.Context, district milkround.District) (milkround.Plan, error) {
		return milkround.PlanDay(ctx, district, iterations(300))
	}

	// In the replan, a shift from a year ago is still listed, so only the time says what's past.
	situation := followUntil(mustPlan(t, district, iterations(0)), dawn)
	situation.Rounds = append(situation.Rounds, milkround.Round{})
	old := district.Shifts[0]
	old.Hours = withPastYear([]milkround.Span{old.Hours})[364]
	replan := func(ctx context.Context, district milkround.District) (milkround.Plan, error) {
		district.Shifts = append(slices.Clone(district.Shifts), old)
		return milkround.Replan(ctx, district, situation, iterations(300))
	}

	for kind, withPast := range map[string]milkround.District{
		"milkings": withPastMilkings(district),
		"hours":    withPastHours(district),
		"bookings": withPastBookings(district),
	} {
		t.Run("plan with "+kind, func(t *testing.T) { expectNoCost(t, plan, district, withPast) })
		t.Run("replan with "+kind, func(t *testing.T) { expectNoCost(t, replan, district, withPast) })
	}
}
