package main

import (
	"fmt"
	"io"

	"milkround"
)

func clock(minute int) string {
	if minute >= 24*hour {
		return clock(minute-24*hour) + " the next day"
	}
	return fmt.Sprintf("%02d:%02d", minute/hour, minute%hour)
}

func printSheet(out io.Writer, district milkround.District, shift int, round milkround.Round) {
	fmt.Fprintf(out, "\nShift %d, tanker %d\n", shift, district.Shifts[shift].Tanker)
	for _, step := range round.Done {
		fmt.Fprintf(out, "  %s (done)\n", describe(step))
	}
	for _, step := range round.Planned {
		fmt.Fprintf(out, "  %s\n", describe(step))
	}
}

func describe(step milkround.Step) string {
	var task string
	switch step.Task {
	case milkround.Drive:
		task = "drive"
	case milkround.Pickup:
		task = fmt.Sprintf("collect %d L at farm %d", step.Litres, step.Site)
	case milkround.Unload:
		task = fmt.Sprintf("unload %d L at plant %d", step.Litres, step.Site)
	case milkround.Rest:
		task = "break"
	}
	return fmt.Sprintf("%s-%s  %s", clock(step.Start), clock(step.End), task)
}

func printProblems(out io.Writer, district milkround.District, plan milkround.Plan) {
	for _, stranded := range plan.Stranded {
		load := "an empty tank"
		if stranded.Litres > 0 {
			load = fmt.Sprintf("%d L from farms %v", stranded.Litres, stranded.Farms)
		}
		fmt.Fprintf(out, "Tanker %d is stranded at place %d with %s.\n", stranded.Tanker, stranded.Place, load)
	}
	for _, left := range plan.LeftOut {
		farm := district.Farms[left.Farm]
		fmt.Fprintf(out, "Farm %d (%d L, keeps until %s) is left out: %s.\n",
			left.Farm, farm.Litres, clock(farm.SpoilsAt), left.Reason)
	}
	if len(plan.LeftOut) == 0 {
		fmt.Fprintln(out, "Every farm is served.")
	}
}
