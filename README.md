# milkround

This library plans a dairy cooperative's tanker rounds, for a dispatch service that's written in Go. You give it the farms, the tankers, the drivers' shifts, the plants and the travel times. It gives back a timetable for each shift, with its pickups, its breaks and its trips to unload. If it has to leave a farm out, it names the farm and gives the reason. When a tanker breaks down or a driver runs late, you tell it what has happened, and it plans the rest of the day again.

The library keeps no records and never reads the clock. Those jobs stay with your service.

## Build it and try it

    stet release --lib c milkround.stet -o hosts/go/lib
    cd hosts/go
    go run ./cmd/dispatch -farms 40 -tankers 3 -sheets

That program is a small stand-in for the service. It invents a district, plans the day, and plans again when a tanker breaks down at dawn. Ctrl-C stops a search and takes the best plan so far. Add `-bays 3` to let each plant unload only three tankers at once.

## Plan a day, and replan it

The Go package is in hosts/go, and needs cgo. Build the library as above, and then add these lines to your go.mod, with the path of this folder in place of `PATH`:

    require milkround v0.0.0
    replace milkround => PATH/hosts/go

Times are minutes from a zero that you choose. Each farm, plant, tanker and shift is known by its position in its slice, and a place is a row of the travel table.

This program plans a morning with two farms. It then records that the first tanker collected one farm and broke down, and asks for a new plan.

```go
package main

import (
	"context"
	"fmt"
	"log"

	"milkround"
)

func main() {
	// Times are minutes after midnight. Place 0 has the yard and the plant.
	morning := milkround.Span{Start: 240, End: 720}
	breaks := milkround.BreakRule{MaxDriving: 270, MaxDuty: 360, Length: 45}
	district := milkround.District{
		Travel: [][]int{{0, 20, 30}, {20, 0, 15}, {30, 15, 0}},
		Farms: []milkround.Farm{
			{Place: 1, Litres: 4000, Pumping: 10, SpoilsAt: 280},
			{Place: 2, Litres: 3000, Pumping: 10, SpoilsAt: 900, Milkings: []milkround.Span{{Start: 200, End: 280}}},
		},
		Plants:  []milkround.Plant{{Place: 0, Unloading: 30, Hours: []milkround.Span{{Start: 300, End: 1080}}}},
		Tankers: []milkround.Tanker{{Yard: 0, Capacity: 20000}, {Yard: 0, Capacity: 3500}},
		Shifts: []milkround.Shift{
			{Tanker: 0, Hours: morning, Breaks: breaks},
			{Tanker: 1, Hours: morning, Breaks: breaks},
		},
	}

	ctx, options := context.Background(), milkround.DefaultOptions()
	plan, err := milkround.PlanDay(ctx, district, options)
	if err != nil {
		log.Fatal(err)
	}
	show("The day's plan", plan)

	// Shift 0 has taken its first two steps, so they move from Planned to Done. The pickup ran two
	// minutes over, and took 4,100 litres. Now it's 04:35, and that tanker won't start.
	round := &plan.Rounds[0]
	round.Done, round.Planned = round.Planned[:2], round.Planned[2:]
	round.Done[1].End, round.Done[1].Litres = 272, 4100
	situation := milkround.Situation{Now: 275, Rounds: plan.Rounds, BrokenTankers: []int{0}}

	plan, err = milkround.Replan(ctx, district, situation, options)
	if err != nil {
		log.Fatal(err)
	}
	show("After the breakdown", plan)
}

func show(title string, plan milkround.Plan) {
	fmt.Println(title)
	for shift, round := range plan.Rounds {
		for _, step := range round.Done {
			fmt.Printf("  Shift %d, done:    %s\n", shift, describe(step))
		}
		for _, step := range round.Planned {
			fmt.Printf("  Shift %d, planned: %s\n", shift, describe(step))
		}
	}
	for _, left := range plan.LeftOut {
		fmt.Printf("  Farm %d is left out: %s.\n", left.Farm, left.Reason)
	}
	for _, s := range plan.Stranded {
		state := "can't get home empty"
		if s.IsBroken {
			state = "has broken down"
		}
		fmt.Printf("  Tanker %d %s. It's at place %d, with %d L from farms %v.\n",
			s.Tanker, state, s.Place, s.Litres, s.Farms)
	}
}

func describe(step milkround.Step) string {
	task := "take a break"
	switch step.Task {
	case milkround.Drive:
		task = fmt.Sprintf("drive to place %d", step.Place)
	case milkround.Pickup:
		task = fmt.Sprintf("pump %d L at farm %d", step.Litres, step.Site)
	case milkround.Unload:
		task = fmt.Sprintf("unload %d L at plant %d", step.Litres, step.Site)
	}
	return fmt.Sprintf("%02d:%02d-%02d:%02d %s", step.Start/60, step.Start%60, step.End/60, step.End%60, task)
}
```

It prints this:

```text
The day's plan
  Shift 0, planned: 04:00-04:20 drive to place 1
  Shift 0, planned: 04:20-04:30 pump 4000 L at farm 0
  Shift 0, planned: 04:30-04:45 drive to place 2
  Shift 0, planned: 04:45-04:55 pump 3000 L at farm 1
  Shift 0, planned: 04:55-05:25 drive to place 0
  Shift 0, planned: 05:25-05:55 unload 7000 L at plant 0
After the breakdown
  Shift 0, done:    04:00-04:20 drive to place 1
  Shift 0, done:    04:20-04:32 pump 4100 L at farm 0
  Shift 1, planned: 04:35-05:05 drive to place 2
  Shift 1, planned: 05:05-05:15 pump 3000 L at farm 1
  Shift 1, planned: 05:15-05:45 drive to place 0
  Shift 1, planned: 05:45-06:15 unload 3000 L at plant 0
  Tanker 0 has broken down. It's at place 1, with 4100 L from farms [0].
```

hosts/go/types.go describes every field. NOTES.md has the finer rules and any open questions.

### Reading a plan

- `Rounds` has one round for each shift. Its `Planned` steps are the driver's *sheet*.
- `LeftOut` names each farm that's on no round, with the reason. The milk that spoils first comes first. A farm with 0 litres is called *dry*, and comes last.
- `Stranded` names each tanker that's broken, or that the plan can't bring home empty. It says where the tanker is, and whose milk is aboard.

### Recording the day

To replan, hand in the time, the broken tankers and a round for each shift. In each round, put what has happened in `Done`, with the real times and litres. That includes the drives, the breaks and any step that's under way. Leave the rest of the sheet in `Planned`, where this page calls it the *printed* sheet. The district may have changed since the last plan, as long as its items keep their positions.

Meters never quite agree, so litres alone can't show that a visit left milk behind. If one did, set `CutShort` on its step in `Done`. The mark is ignored on a drive, a rest or a planned step, and the library never sets it.

- An unload that's cut short takes out only its recorded litres. The rest stays aboard, and still comes from all the same farms. If it records the whole load or more, the tank is empty.
- A pickup that's cut short puts its litres aboard, and any tanker may collect the rest. The library subtracts all such pickups from the farm's `Litres`, so don't subtract them yourself. It uses what's left everywhere: on the sheet, for tank space, in ranking, in reasons and in progress reports. The farm's pumping time, milkings and spoiling time don't change.
- If that sum leaves nothing, the farm is dry. It's visited for 0 litres, no tank space is kept for it, and it ranks after all milk. So if the farm still has milk, raise its `Litres` to what was pumped plus what's there.

### Watching and stopping the search

Set `options.OnProgress` to hear about the first plan, and then about the best so far after every 100 iterations. To stop the search, cancel the context or give it a deadline. The call then returns the best plan so far, with no error. It can stop after any of those reports, but not before the first plan.

### Errors

Input that contradicts itself gives an `*InputError`, which names the item. So does a negative `Bays` or `Overtime`. Any other negative volume or length of time gives a plain error, and so does any number of litres or minutes beyond a billion.

## Warnings

**Mark every visit that's cut short.** Whatever litres it records, an unmarked unload empties the tank, and an unmarked pickup finishes the farm, on any round. If you forget the mark, the replan can overfill the tank, or leave milk at the farm and name it nowhere.

**A farm that's listed twice can be pumped twice in one visit.** A farm is planned whole, so you list it twice to split its milk or to collect from it twice. But nothing tells the library when each listing's milk is there, and it may pump the evening's milk straight after the morning's. To prevent that, give the later listing one long milking that lasts until its milk is there. For milk that's ready at 17:30, that's `Milkings: []milkround.Span{{Start: 0, End: 1050}}`.

**Round your spoiling times,** say down to the hour. The order of spoiling is strict, so one small farm outranks any number of large ones whose milk keeps a minute longer. Among farms that spoil at the same minute, the plan favors the most litres, and then the most farms. So rounding lets it save more litres when tankers are short.

**The search is a heuristic.** It may leave out a farm that some other plan could have served. The sections below say where it's exact.

## How plans are ranked

One plan is better than another if it wins on the first of these points where they differ:

1. It strands fewer litres, and then fewer tankers.
2. It puts fewer shifts on overtime.
3. It has fewer shifts that leave their milk for a later one.
4. It has fewer minutes of overtime.
5. It leaves out less of the milk that spoils soonest.
6. It has fewer minutes of driving and unloading. By default, a driver who knows a farm is worth 5 of those minutes. In a replan, leaving a farm on its printed sheet is worth 10.

## What a replan keeps

We say that all has gone to plan if the district is unchanged, no tanker has newly broken down, and every round has followed the last plan that was returned. In that case, a replan is no worse on points 1 to 5 than the sheets that you hand in. That holds for any number of tankers, however early you stop the search.

After a delay, a sheet may be impossible to drive. The replan then strikes one farm off it, if that's enough for the rest to be driven around the other sheets' unloads. Of the farms that would do, it picks the least urgent. That's a dry one, or else the one that spoils last, and then the one with the fewest litres. The farm may yet find another round.

Even the first plan ranks no worse than striking off that farm. That holds for one late sheet, or for any number if there's no limit on bays. Several late sheets that share bays are mended one after another, in the order of their tankers.

**The limit is one farm for each sheet.** If that isn't enough, the sheet's farms are placed afresh, the most urgent first. A search that's stopped early may then leave out many more farms than it has to.

## When a plant has few bays

Set a plant's `Bays` to how many tankers it can unload at once, or leave it at 0 for no limit. Each of its `Bookings` takes one bay, for another haulier or for washing. Bookings may overlap, outnumber the bays or lie outside the plant's hours, but a plant with no limit can't have any.

Each planned unload gets a *turn*, which is a bay that's free of bookings, recorded unloads and other rounds for the whole unload. To get one, a tanker may wait, use another plant or take its farms in another order. The first to arrive isn't always the first to unload. A wait counts as duty, unless it's long enough to be written down as a break.

A farm is left out as `NoBay` if the bookings and recorded unloads alone shut it out. If it loses its bay to another round, the reason is `NoRoom`.

In a replan, milk that's already aboard has first call on the bays, even over a printed sheet. When loaded tankers compete, the plan strands the fewest litres, then the fewest tankers, and then puts the fewest shifts on overtime. So one driver may stay late to save another's tanker.

**That's exact for up to four tankers that need a bay, and a heuristic for more.** Up to four, it tries each plant, each of a tanker's shifts and each order of turns. But if a tanker can only get home by a sheet with several unloads, it doesn't try every timing of the later ones. Beyond four, it takes on the largest loads first, and then tries each tanker that lost out against each other one.

## When a shift can't finish

A tanker makes a *straight trip* when it drives straight to a plant, unloads with a free bay, and drives straight home to its yard. If a shift can't finish its sheet or make a straight trip, the library has two ways to save its tanker. If neither works, it reports the tanker as stranded where it stands.

### Bringing milk home

A loaded tanker is driven home for a later driver when all of these hold:

- Its shift can't finish its sheet, even with a farm struck off, and can't make a straight trip.
- It can drive straight home within its hours and its break rule.
- A later shift of that tanker can then make a straight trip. If the drive home is already all that's on the printed sheet, it's enough that the later shift can finish its own sheet, with a free bay for each unload.

That round is only the drive home, with any break that it needs. The later shift takes the milk over, and is planned as usual. No other planned round ends loaded.

### Overtime

Set a shift's `Overtime` to the most minutes that its driver will stay after its end. Overtime is a last resort. It's only for a shift that has a completed step, and only where a tanker would otherwise be stranded. So bringing milk home within ordinary hours comes first.

- A round on overtime is a straight trip, or a drive straight home if the tank is empty, with any breaks that it needs.
- It takes the plant that gets the driver home soonest, given the other loaded tankers' unloads. A tie goes to the plant and the time home that are on its printed sheet, and then to the least driving and unloading.
- If it can't unload even on overtime, it may use its overtime to bring the milk home for a later shift.
- It collects no farms, and its shift doesn't count as available when a farm's reason is worked out. Its driving counts in progress reports.
- If it runs into the tanker's next shift, that shift starts once the tanker is home.
- It doesn't wait for milk that's still at a farm, so another round may lose a farm to get a late driver home sooner.

## How it searches, and how long that takes

The first plan places the farms in the order that their milk spoils. Each iteration then pulls out runs of neighbouring visits and puts them back, with any unloads that they need. An order of stops is accepted if any choice of times can drive it, even one with a late start or an early break. Where bays are limited, a round is fitted around the others' unloads, or goes ahead of one that can wait.

If a farm still has no place, the search tries a *handover*. A shift hands its whole sheet to an idle one, and fetches that farm itself. Neither shift may have begun, or be taking over milk.

When tankers are short, the search spends most of its time with the least urgent milk set aside, to make room for the next farm that would spoil. It then fills what room is left.

The default 50,000 iterations take 2 to 5 seconds for 120 farms, and 6 to 13 for 400, depending on the machine. The first plan for 3,000 farms takes about half a second.

Limits on bays make it slower. With them, 400 farms take from two to nearly four times as long, and the first plan for 3,000 takes several seconds. The worst of those 400-farm times was measured with 24 tankers, and two bays at each of two plants. If bays are so few that many tankers stand idle, handovers can make the first plan take two or three times as long.

You can pass past days' milkings, plant hours and bookings. Those that are over by `Now`, or by the start of the first shift, are dropped before the search. You get the same plan in about the same time as without them.

## What's proved, checked and tested

The library has two halves. The *planner* finds a plan. The *check* then judges it, from just the input and the finished plan. Some rules are checked on every call, some are proved for every input, and the rest are only tested.

### Checked on every call

It's proved that no plan is returned unless it passes the check, which starts in model/rules.stet. If a plan failed, you'd get an error and no plan, even if it could have been driven.

The check makes sure that the plan can be driven:

- No planned step overfills a tank. That counts any milk that a cut-short unload or pickup left in it.
- No planned step pumps during milking or after the milk spoils, or unloads at a closed plant.
- No driver skips a break. A break begins by the limit on duty, or at once if a replan finds the driver overdue.
- At no minute of a planned unload does its plant have more unloads and bookings than bays.
- Each drive has the time that it needs. Each planned round ends at the yard, within its shift and the overtime that the shift allows.
- Completed steps are unchanged. They count toward the tank and toward the next break.

It makes sure that no milk is forgotten:

- Each farm that's still to be collected is either on exactly one round, for the litres that are left there, or named as left out.
- The farms that are left out are listed with the soonest to spoil first, and each has the right reason.
- A tanker that doesn't end the day at home and empty is reported, with its litres and the farms that they came from.

It makes sure that a round only ends loaded for good cause:

- Such a round is only a drive home, and the plan has a later shift unload that milk.
- Its own shift couldn't have made a straight trip, with the other rounds' unloads as planned.
- Either the drive home was already printed, or a later shift could make a straight trip. That trip only has to fit around the bookings and the recorded unloads.

It makes sure that a working tanker is only stranded for good cause:

- None of its shifts could have made a straight trip, or driven it straight home for a later shift to make one. That counts the overtime of a shift that's under way.
- If the tanker is loaded, that's so even if it could have any bay that the plan holds only for milk that's still at a farm. The other loaded tankers' unloads are taken as planned.

It makes sure that overtime is a last resort. For these points, the only other rounds' unloads that count are those that their tankers need to get home, at the times that are planned.

- A round on overtime is a straight trip or a drive straight home. It only keeps its milk if it couldn't unload.
- No such round could have ended empty within ordinary hours. Nor could one, within those hours, have left the milk for a later shift's straight trip.
- No other plant or timing would get the driver home sooner.
- None would get the driver home as soon with less driving and unloading, unless the round keeps its printed plant and time home.

It makes sure that no small change would save a farm that's left out as `NoRoom`. For these points, the other rounds' unloads are taken as planned.

- The farm doesn't fit between any two stops.
- If it has any milk, it doesn't fit in place of a dry farm, or of one whose milk spoils later.
- No shift that's idle, or that only has milk that spoils later, could serve that farm alone.
- No shift could serve it alone after a handover. That's judged with every turn at the bays as planned, even those of the sheet that's handed over.

### Proved for every input

These are proved about writing a driver's sheet, once its stops have been chosen:

- The sheet makes just those stops, with time for each drive. It ends at the yard, empty, by the time that its driver was allowed. For a drive that only brings milk home, the proof covers its times and breaks, but not its load.
- It never overfills the tank.
- It never passes the limit on driving or on duty, counting the shift's completed steps. A driver who's already overdue rests at once.
- It only pumps and unloads at the times that were worked out for each farm and plant. For a farm, those are all the minutes outside milking, until its milk spoils. For a plant, they're its opening hours, before any are taken out for full bays.
- Once a round's stops have been accepted, there's always a time for each step of its sheet.
- For any one drive, pickup or unload, the planner overlooks no start or break that would let the driver finish. For a whole round, that's only tested.

These are proved about the check:

- It refuses any plan with a planned unload that overfills a plant's bays.
- It refuses any plan that keeps a driver beyond the shift's overtime. It also refuses overtime on a round that collects a farm or hasn't begun.
- It counts the driving and the duty since the last break exactly.
- It counts the litres aboard, and the farms that they came from, exactly, even after an unload that was cut short. The planner counts the litres of each completed step by the same rule.

These are proved about dropping past records:

- No shift could take a step before the minute that the records are dropped at.
- A list of spans that's cut there still covers each later minute as it did. It's only tested that each farm and plant is given its own cut lists.

### What the proofs leave out

- The planner works out where each tanker starts, what it holds, what's left at each farm and when a bay is free. That work isn't proved. If a slip there broke one of the checked rules, you'd get an error and no plan.
- Choosing the stops and sharing out the bays aren't proved, and the check only tries the small changes above. So a plan can pass, and still strand a tanker, use overtime or leave out a farm when a better plan wouldn't.
- Some mistakes would fool the check too, so only tests guard against them:
  - The check and the planner use the same code for the order of a tanker's shifts.
  - They use the same code for when overtime runs out. That time is proved not to be too late, but it could be too soon.
  - They drop the same past records, though the check judges each planned step against all of them.
  - The Go package copies the input and the plan outside the check.

### Only tested

Timing a round, and the check itself:

- The rest of the check is tested on both sides of its limits.
- The check's judgment of what a shift could have driven (model/trial.stet) matches a driver who tries every minute, on 20,000 short rounds.
- The planner accepts a whole round whenever it can be driven. It matches the check's judgment of that on 50,000 short rounds, and of how soon a driver can be home on 20,000.
- The planner's plans pass the check on generated days. Those have delays, surprises, breakdowns, visits that are cut short, few bays and overtime.

Stranding, bays and overtime:

- The plan strands the fewest litres. On 7,500 replans of two to four loaded tankers, it matches trying each unload at every minute. With six tankers, it matches in at least 296 of 300. Adding farms and printed sheets never strands more.
- The plan puts the fewest shifts on overtime. On 4,200 replans of two to four loaded tankers, it matches trying each unload at every minute. That compares the litres stranded, the tankers stranded and the shifts on overtime.
- With up to eight tankers, farms and printed sheets never make that outcome worse. Nor would any driver on overtime be home sooner if one other loaded tanker skipped its farms.
- With up to ten tankers, overtime is only used if that strands less.
- On a day with no overtime, no tanker waits at a plant for a bay that's free. If such a day has gone to plan, the sheets keep their turns in a replan.
- A shift finishes its sheet if it can, sooner than bring milk home or be stranded. A drive home has no needless break.

Replanning:

- If all has gone to plan, a replan is no worse than the sheets. That's tried on generated late days, and on rushes for the bays of up to ten tankers.
- After a delay, a replan is no worse than striking off one farm. The test finds that farm without the planner.
- What's left at a farm gets the same sheets, reasons and progress reports as if no more had been expected.
- Past records give the same plan as leaving them out, and a year of them takes at most half as long again.

Choosing the farms:

- The check doesn't try a left-out farm on a trip of its own, beside a shift's urgent farms. Only tests do.
- The check doesn't move a sheet's turns for a handover. A test does, by trying every minute.
- Beyond the check's small changes, it's only tested that the plan favors the milk that spoils first, and keeps rounds short. On 300 districts of four farms, the search matches trying every order of stops, with and without a dry farm. The test times and prices those orders without the planner. On 100 more districts, with one bay at each plant, it matches trying every turn too.
- On another district, the search may leave out a farm that some plan could have served, and may even serve later milk in its place. A test plans 12 districts of 120 farms and too few tankers, and then plans each without its later milk. That puts off the first loss by an hour in at most two of them.

Calling the library:

- Bad input is refused, and the search stops when it's told to. The last progress report describes the plan that's returned.
- The Go package's tests drive invented days a minute at a time, with up to 3,000 farms. They follow every litre through a day of visits cut short and plants shut, and through late days with overtime.
- The example on this page prints just what's shown.
