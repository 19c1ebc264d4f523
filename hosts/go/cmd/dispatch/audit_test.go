package main

import (
	"fmt"
	"slices"
	"testing"

	"milkround"
)

// driveRound follows a round a minute at a time, and returns the first rule that it breaks.
// It knows nothing of the library's own check, and expects a round that begins and ends empty.
func driveRound(district milkround.District, shift milkround.Shift, steps []milkround.Step) error {
	if len(steps) == 0 {
		return nil
	}
	tanker := district.Tankers[shift.Tanker]
	place, tank, driven, onDuty := tanker.Yard, 0, 0, 0
	now := max(shift.Hours.Start, steps[0].Start)

	for _, step := range steps {
		if step.Start < now || step.End > shift.Hours.End {
			return fmt.Errorf("no time for %s", describe(step))
		}
		onDuty += step.End - now
		minutes := step.End - step.Start
		var ok bool
		switch step.Task {
		case milkround.Drive:
			ok = minutes == district.Travel[place][step.Place]
			place, driven = step.Place, driven+minutes
		case milkround.Rest:
			ok = minutes >= shift.Breaks.Length && onDuty-minutes <= shift.Breaks.MaxDuty
			driven, onDuty = 0, 0
		case milkround.Pickup:
			farm := district.Farms[step.Site]
			ok = place == farm.Place && minutes == farm.Pumping && step.End <= farm.SpoilsAt &&
				minutesIn(farm.Milkings, step) == 0
			tank += farm.Litres
		case milkround.Unload:
			plant := district.Plants[step.Site]
			ok = place == plant.Place && minutes == plant.Unloading && step.Litres == tank &&
				minutesIn(plant.Hours, step) == minutes
			tank = 0
		}
		if !ok || tank > tanker.Capacity || driven > shift.Breaks.MaxDriving || onDuty > shift.Breaks.MaxDuty {
			return fmt.Errorf("%s, with %d L, %d minutes driven and %d on duty", describe(step), tank, driven, onDuty)
		}
		now = step.End
	}

	if place != tanker.Yard || tank != 0 {
		return fmt.Errorf("ends at place %d with %d L", place, tank)
	}
	return nil
}

func minutesIn(spans []milkround.Span, step milkround.Step) (count int) {
	for minute := step.Start; minute < step.End; minute++ {
		for _, span := range spans {
			if span.Start <= minute && minute < span.End {
				count++
				break
			}
		}
	}
	return count
}

// audit drives each round of a working tanker, and expects each farm to be named exactly once.
func audit(t *testing.T, district milkround.District, plan milkround.Plan, brokenTanker int) {
	t.Helper()
	auditBays(t, district, plan)
	mentions := make([]int, len(district.Farms))
	for _, left := range plan.LeftOut {
		mentions[left.Farm]++
	}
	for i, round := range plan.Rounds {
		steps := append(round.Done[:len(round.Done):len(round.Done)], round.Planned...)
		for _, step := range steps {
			if step.Task == milkround.Pickup {
				mentions[step.Site]++
			}
		}
		if shift := district.Shifts[i]; shift.Tanker != brokenTanker {
			if err := driveRound(district, shift, steps); err != nil {
				t.Errorf("shift %d: %v", i, err)
			}
		} else if len(round.Planned) > 0 {
			t.Errorf("shift %d drives a broken tanker", i)
		}
	}
	for farm, count := range mentions {
		if count != 1 {
			t.Errorf("farm %d is named %d times", farm, count)
		}
	}
}

// auditBays counts the unloads and bookings at each minute of each planned unload, and knows
// nothing of the library's own check.
func auditBays(t *testing.T, district milkround.District, plan milkround.Plan) {
	t.Helper()
	for index, plant := range district.Plants {
		taken, isPlanned := map[int]int{}, map[int]bool{}
		take := func(start, end int, planned bool) {
			for minute := start; minute < end; minute++ {
				taken[minute]++
				isPlanned[minute] = isPlanned[minute] || planned
			}
		}
		for _, booking := range plant.Bookings {
			take(booking.Start, booking.End, false)
		}
		for _, round := range plan.Rounds {
			for at, step := range slices.Concat(round.Done, round.Planned) {
				if step.Task == milkround.Unload && step.Site == index {
					take(step.Start, step.End, at >= len(round.Done))
				}
			}
		}
		for minute, count := range taken {
			if plant.Bays > 0 && isPlanned[minute] && count > plant.Bays {
				t.Fatalf("plant %d needs %d bays at %s", index, count, clock(minute))
			}
		}
	}
}

// auditMilk follows every litre of a plan, and knows nothing of the library's own check. It returns
// how many planned rounds end loaded.
func auditMilk(t *testing.T, district milkround.District, plan milkround.Plan) (broughtHome int) {
	t.Helper()
	tanks := make([]int, len(district.Tankers))
	atFarm := map[int]int{} // The litres at each farm that's still to be collected.
	for index, farm := range district.Farms {
		atFarm[index] = farm.Litres
	}

	// An invented district lists a tanker's shifts in order.
	for shift, round := range plan.Rounds {
		tank := &tanks[district.Shifts[shift].Tanker]
		for _, step := range round.Done {
			switch {
			case step.Task == milkround.Pickup && step.CutShort:
				*tank += step.Litres
				atFarm[step.Site] -= step.Litres
			case step.Task == milkround.Pickup:
				*tank += step.Litres
				delete(atFarm, step.Site)
			case step.Task == milkround.Unload && step.CutShort:
				*tank -= step.Litres
			case step.Task == milkround.Unload:
				*tank = 0
			}
		}
	}

	claim := func(farm int) int {
		litres, isWaiting := atFarm[farm]
		if !isWaiting {
			t.Errorf("farm %d is named again", farm)
		}
		delete(atFarm, farm)
		return litres
	}
	for shift, round := range plan.Rounds {
		tanker := district.Shifts[shift].Tanker
		for _, step := range round.Planned {
			var litres int
			switch step.Task {
			case milkround.Pickup:
				litres = claim(step.Site)
				tanks[tanker] += litres
			case milkround.Unload:
				litres, tanks[tanker] = tanks[tanker], 0
			}
			if step.Litres != litres || tanks[tanker] > district.Tankers[tanker].Capacity {
				t.Errorf("shift %d: %s, moving %d L and leaving %d", shift, describe(step), litres, tanks[tanker])
			}
		}
		if len(round.Planned) > 0 && tanks[tanker] > 0 {
			broughtHome++
		}
	}

	for _, left := range plan.LeftOut {
		claim(left.Farm)
	}
	if len(atFarm) > 0 {
		t.Errorf("these farms' litres are named nowhere: %v", atFarm)
	}
	for _, stranded := range plan.Stranded {
		tanks[stranded.Tanker] -= stranded.Litres
	}
	for tanker, litres := range tanks {
		if litres != 0 {
			t.Errorf("tanker %d has %d L that aren't unloaded or reported", tanker, litres)
		}
	}
	return broughtHome
}
