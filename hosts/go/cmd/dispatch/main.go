// Dispatch stands in for the dispatch service. It invents a district, plans its day, and plans
// again when tanker 0 breaks down at dawn. Ctrl-C stops a search and takes its best plan so far.
package main

import (
	"context"
	"flag"
	"fmt"
	"log"
	"os"
	"os/signal"
	"time"

	"milkround"
)

const dawn = 5*hour + 30

func main() {
	log.SetFlags(0)
	options := milkround.DefaultOptions()
	farms := flag.Int("farms", 120, "how many farms to invent")
	tankers := flag.Int("tankers", 6, "how many tankers to invent")
	bays := flag.Int("bays", 0, "how many bays each plant has, or 0 for no limit")
	seed := flag.Int64("seed", 1, "which district to invent")
	limit := flag.Duration("limit", time.Minute, "the longest that each search may take")
	sheets := flag.Bool("sheets", false, "print the drivers' sheets")
	flag.IntVar(&options.Iterations, "iterations", options.Iterations, "how long to search")
	flag.Parse()
	if *farms < 0 || *tankers < 1 {
		log.Fatal("a district needs 0 or more farms, and 1 or more tankers")
	}

	district := withBays(inventDistrict(*seed, *farms, *tankers), *bays)
	search := func(title string, call func(context.Context) (milkround.Plan, error)) milkround.Plan {
		ctx, release := signal.NotifyContext(context.Background(), os.Interrupt)
		defer release()
		ctx, cancel := context.WithTimeout(ctx, *limit)
		defer cancel()

		fmt.Println(title)
		options.OnProgress = progressPrinter()
		plan, err := call(ctx)
		if err != nil {
			log.Fatal(err)
		}
		printProblems(os.Stdout, district, plan)
		if *sheets {
			for shift, round := range plan.Rounds {
				printSheet(os.Stdout, district, shift, round)
			}
		}
		return plan
	}

	plan := search("Planning tomorrow.", func(ctx context.Context) (milkround.Plan, error) {
		return milkround.PlanDay(ctx, district, options)
	})

	situation := followUntil(plan, dawn)
	situation.BrokenTankers = []int{0}
	search("\nTanker 0 broke down at "+clock(dawn)+".", func(ctx context.Context) (milkround.Plan, error) {
		return milkround.Replan(ctx, district, situation, options)
	})
}

// progressPrinter prints the first report, and then one each time that the iterations double.
func progressPrinter() func(milkround.Progress) {
	started, next := time.Now(), 0
	return func(p milkround.Progress) {
		if p.Iteration >= next {
			next = max(2*p.Iteration, 1500)
			fmt.Printf("  %5.2fs, iteration %5d: %d minutes of driving, %d farms (%d L) left out\n",
				time.Since(started).Seconds(), p.Iteration, p.Driving, p.FarmsLeftOut, p.LitresLeftOut)
		}
	}
}

// followUntil makes up the records of a day that has gone to plan. A real service has the drivers'.
func followUntil(plan milkround.Plan, now int) milkround.Situation {
	situation := milkround.Situation{Now: now}
	for _, round := range plan.Rounds {
		done, planned := append([]milkround.Step(nil), round.Done...), round.Planned
		for len(planned) > 0 && planned[0].Start <= now {
			done, planned = append(done, planned[0]), planned[1:]
		}
		situation.Rounds = append(situation.Rounds, milkround.Round{Done: done, Planned: planned})
	}
	return situation
}
