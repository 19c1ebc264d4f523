# milkround

Plans a dairy cooperative's tanker rounds, for a dispatch service in Go. You give it farms, tankers, shifts, plants and travel times. It gives back a timetable for each shift, with its breaks and its trips to unload, and names each farm that it had to leave out, with the reason. It keeps no records and never reads the clock.

## Build it and try it

    stet release --lib c milkround.stet -o hosts/go/lib
    cd hosts/go
    go run ./cmd/dispatch -farms 40 -tankers 3 -sheets

That's a small stand-in for the service. It invents a district, plans the day, and plans again when a tanker breaks down at dawn. Ctrl-C stops a search and takes the best plan so far. `-bays 3` gives each plant three bays.

## Call it

The Go package is hosts/go, and needs cgo. Add `require milkround v0.0.0` and `replace milkround => PATH/hosts/go` to your go.mod. Times are minutes from a zero that you choose, and everything is known by its position in its slice.

```go
package main

import (
	"context"
	"fmt"
	"log"
	"time"

	"milkround"
)

func main() {
	breaks := milkround.BreakRule{MaxDriving: 270, MaxDuty: 360, Length: 45}
	morning := milkround.Span{Start: 240, End: 720} // 04:00 to 12:00
	district := milkround.District{
		Travel: [][]int{{0, 20, 30}, {20, 0, 15}, {30, 15, 0}},
		Farms: []milkround.Farm{
			{Place: 1, Litres: 4000, Pumping: 12, SpoilsAt: 1440},
			{Place: 2, Litres: 3000, Pumping: 10, SpoilsAt: 900, Milkings: []milkround.Span{{Start: 240, End: 420}}},
		},
		Plants:  []milkround.Plant{{Place: 0, Unloading: 30, Hours: []milkround.Span{{Start: 360, End: 1080}}}},
		Tankers: []milkround.Tanker{{Yard: 0, Capacity: 20000}, {Yard: 0, Capacity: 5000}},
		Shifts: []milkround.Shift{
			{Tanker: 0, Hours: morning, Breaks: breaks, FamiliarFarms: []int{0, 1}},
			{Tanker: 1, Hours: morning, Breaks: breaks},
		},
	}

	// When ctx is done, the search stops and returns its best plan so far, with no error.
	ctx, stop := context.WithTimeout(context.Background(), 30*time.Second)
	defer stop()
	options := milkround.DefaultOptions() // Set options.OnProgress to hear how it's going.
	plan, err := milkround.PlanDay(ctx, district, options)
	if err != nil {
		log.Fatal(err)
	}

	// Tanker 0 won't start. Later in the day, first record in each round's Done what has
	// happened, with the real times and litres, and leave the rest of the sheet in Planned.
	situation := milkround.Situation{Now: 235, Rounds: plan.Rounds, BrokenTankers: []int{0}}
	plan, err = milkround.Replan(ctx, district, situation, options)
	if err != nil {
		log.Fatal(err)
	}

	for _, step := range plan.Rounds[1].Planned {
		if step.Task == milkround.Pickup {
			fmt.Printf("minute %d: collect farm %d\n", step.Start, step.Site)
		}
	}
	for _, left := range plan.LeftOut {
		fmt.Printf("farm %d is left out: %s\n", left.Farm, left.Reason)
	}
	for _, stranded := range plan.Stranded {
		fmt.Printf("tanker %d is stranded with %d litres\n", stranded.Tanker, stranded.Litres)
	}
}
```

Input that contradicts itself, or has a negative `Bays` or `Overtime`, gives an `*InputError`, which names the item. Any other negative volume or length of time, or any number of litres or minutes beyond a billion, gives a plain error. hosts/go/types.go describes every field, and NOTES.md has the finer rules and any open questions.

## What a replan keeps

Plans rank by the litres and then the tankers that they strand, then by the shifts on overtime, the shifts that leave their milk for a later one and the minutes of overtime, and then by the milk left out, the soonest to spoil first.

All has gone to plan if the district is unchanged, no tanker has newly broken down, and every round has followed the last plan that was returned. Then a replan ranks no worse than the sheets that you hand in, with any number of tankers, however early you stop it.

After a delay, a sheet that can't be driven loses one farm, if that's enough for it to be driven around the other sheets' turns at the bays. Of the farms that would do, it loses the least urgent: a dry one, or else the one that spoils last, and then the one with the fewest litres. Even the first plan ranks no worse than that, and the farm may yet find another round. That holds for one such sheet, or with no limit on bays, for any number. Several that share bays are mended one after another, in the order of their tankers.

**The limit is one farm for each sheet.** If that isn't enough, the sheet's farms are placed afresh, the most urgent first, and a search that's stopped early may leave out many more than it has to.

## Sharing a plant's bays

Set a plant's `Bays` to how many tankers it can unload at once, or leave it at 0 for no limit. Each of its `Bookings` takes one bay, for another haulier or for washing. They may overlap, outnumber the bays or lie outside the plant's hours, but a plant with no limit can't have any.

A planned unload has a free bay throughout, beside the bookings, the recorded unloads and the other rounds. A tanker may wait, use another plant or take its farms in another order, and the first to arrive isn't always the first to unload. A wait is duty, unless it's long enough to be written down as a break. A farm is left out as `NoBay` if the bookings and recorded unloads alone shut it out, and as `NoRoom` if it loses its bay to another round.

In a replan, milk that's already aboard has first call on the bays, even over a printed sheet. When loaded tankers compete, the plan strands as few litres as it can. **That's exact for up to four tankers that need a bay, and a heuristic for more.** The heuristic takes on the largest loads first, and then tries each tanker that lost out against each other one. The choices are each plant, each of the tanker's shifts and each order of turns. If a tanker can only get home by a sheet with several unloads, not every timing of the later ones is tried.

## When a visit is cut short

Meters never quite agree, so litres alone can't show that milk was left behind. Set `CutShort` on the step in `Done`. The mark is ignored on a drive, a rest or a planned step, and the library never sets it.

- **An unload that's cut short** takes out only its recorded litres. The rest stays aboard, and still comes from all the same farms. If it records the whole load or more, the tank is empty.
- **A pickup that's cut short** puts its litres aboard, and its farm is still to be collected, by any tanker. What's left is the farm's `Litres`, less those of all its pickups that were cut short, so don't subtract them yourself. That amount counts everywhere: on the sheet, for tank space, in ranking, in reasons and in progress reports. The pumping time, milkings and spoiling time are unchanged.
- **If nothing is left by that sum, it's a dry farm,** which is visited for 0 litres, with no tank space kept for it, and ranks after all milk. So if the farm still has milk, raise its `Litres` to what was pumped plus what's there.

**Warning: whatever litres it records, an unmarked unload empties the tank, and an unmarked pickup finishes the farm,** on any round. If you forget the mark, the replan can overfill the tank, or leave milk at the farm and name it nowhere.

## When a shift can't unload

A loaded tanker is driven home for a later driver when all of these hold:
- Its shift can neither finish its sheet, even with a farm struck off, nor drive straight to a plant and home.
- It can drive straight home within its hours and its break rule.
- A later shift of that tanker can then drive straight to a plant and home. If the drive home is already all that's on the printed sheet, the later shift may finish its own sheet instead.

Each of those unloads needs a free bay. That round is only the drive home, with any break that it needs. The later shift takes the milk over, and is planned as usual. No other planned round ends loaded. A tanker that can't be brought home, or whose milk no shift can unload, is reported as stranded where it stands, unless overtime saves it.

## Finishing on overtime

Set a shift's `Overtime` to the most minutes that its driver will stay after its end. It's a last resort: it's only for a shift that has a completed step, and only where a tanker would otherwise be stranded. So bringing milk home within ordinary hours for a later shift comes first.

- A round on overtime drives straight to a plant and home, or straight home if it's empty, with any breaks that it needs. It takes the plant that gets the driver home soonest, given the other loaded tankers' unloads. Ties go to the plant and the time home that are on its printed sheet, and then to the least driving and unloading.
- If it can't unload even on overtime, it may use its overtime to bring the milk home for a later shift.
- It collects no farms, and its shift doesn't count as available for reasons. Its driving counts in progress reports.
- If it runs into the tanker's next shift, that one starts once the tanker is home.
- It doesn't wait for milk that's still at a farm, so another round may lose a farm to get a late driver home sooner.

When loaded tankers compete for bays, the plan strands the fewest litres, then the fewest tankers, and then puts the fewest shifts on overtime. So one driver may stay on to save another's tanker. As above, that's exact for up to four tankers, and a heuristic for more.

## How it searches

The first plan places the farms in the order that their milk spoils. Each iteration then pulls out runs of neighbouring visits and puts them back, with any unloads that they need. An order of stops is accepted if any choice of times can drive it, even one with a late start or an early break. Where bays are limited, a round is fitted around the others' unloads, or goes ahead of one that can wait. If a farm still has no place, a shift may hand its whole sheet to an idle one and fetch that farm, provided that neither has begun or takes over milk. Plans are compared first by the milk that they leave out, the soonest to spoil first, and then by minutes of driving and unloading. When tankers are short, the search spends most of its time with the least urgent milk set aside, to make room for the next farm that would spoil, and then fills what room is left. By default, a driver who knows a farm is worth 5 minutes, and in a replan, leaving a farm on its printed sheet is worth 10.

The order of spoiling is strict, so a small farm outranks a large one whose milk keeps a minute longer. **Round your spoiling times,** say down to the hour. Of milk that spoils at the same minute the plan favors the most litres, so that lets it save more litres when tankers are short.

The default 50,000 iterations take 2 to 5 seconds for 120 farms, and 6 to 13 for 400, depending on the machine. The search can be stopped after every 100 iterations, but not before the first plan, which takes about half a second for 3,000 farms. With limits on bays, 400 farms take from two to nearly four times as long, and the first plan for 3,000 takes several seconds. Nearly four was measured with 24 tankers, and two bays at each of two plants. If bays are so few that many tankers stand idle, handing sheets over can make the first plan take two or three times as long.

You can pass past days' milkings, plant hours and bookings. Those that are over by `Now`, or by the start of the first shift, are dropped before the search, so you get the same plan in about the same time as without them.

## What's proved, checked and tested

**Checked on every call,** by model/rules.stet, which reads only the input and the finished plan. It's proved that no plan is returned without passing this check. One that failed it would be an error.
- No planned step overfills a tank, counting what a cut-short unload or pickup left in it. None skips a break, pumps during milking or after the milk spoils, or unloads at a closed plant. A break begins by the limit on duty, or at once if a replan finds the driver overdue.
- At no minute of a planned unload does its plant have more unloads and bookings than bays.
- Each drive has its time, and each planned round ends at the yard, within its shift and the overtime that it allows. It ends empty, unless it's only a drive home, by a shift that couldn't have gone straight to a plant and home, for a later one that can, or as already printed. The first shift's bays are judged with the other rounds' unloads as planned. The later one's straight trip only has to fit around bookings and records, but the plan has to unload that milk.
- A tanker that doesn't end the day at home and empty is reported, with its litres and the farms that they came from. Unless it's broken, none of its shifts could have driven it straight to a plant and home, or straight home for a later shift to do that, even on the overtime of a shift that's under way. If it's loaded, that's so even with the bays that the plan holds only for milk that's still at a farm. The other loaded tankers' unloads are taken as planned.
- A round on overtime goes straight to a plant and home, or straight home, and only keeps its milk if it couldn't unload. Within ordinary hours, no such round could have ended empty, or left the milk for a later shift that can go straight to a plant and home. No other plant or timing is home sooner, or, unless the round keeps its printed plant and time home, as soon with less driving and unloading. All that is judged with only the bays held that other tankers need to get home, at the times that are planned.
- Each farm that's still to be collected is on exactly one round, for the litres that are left there, or is named as left out. Those are listed with the soonest to spoil first, and each has the right reason.
- A farm that's left out as `no_room` doesn't fit between any two stops, with the other rounds' unloads as planned, and no shift could serve it alone that's idle or only has milk that spoils later. If it has any milk, it doesn't fit in place of a dry farm, or one whose milk spoils later, either. Whether it would fit with a trip of its own, beside a shift's urgent farms, is only tested.
- Nor could a shift serve that farm alone by handing its whole sheet to an idle one, where neither has begun or takes over milk. That's judged with every round's turns at the bays as planned, even that sheet's. Moving its turns is only tested, against trying every minute.
- Completed steps are unchanged, and count toward the tank and the next break.

**Proved,** for every input, about writing a driver's sheet:
- A sheet makes just the stops that were chosen for it, with time for each drive. It ends at the yard, empty, by the time that its driver was allowed. For a drive that only brings milk home, the proof covers its times and breaks, but not its load.
- It never overfills the tank.
- It never passes the limit on driving or on duty, counting the shift's completed steps. A driver who's already overdue rests at once.
- It only pumps and unloads at the times that were worked out for each farm and plant. For a farm, those are all the minutes outside milking, until its milk spoils. For a plant, they're its opening hours, before any are taken out for full bays.
- Once a round's stops have been accepted, there's always a time for each step of its sheet.
- For any one drive, pickup or unload, no start or break is overlooked that would let the driver finish. For a whole round, that's only tested.

**Also proved,** about the check above:
- It refuses any plan with a planned unload that overfills a plant's bays.
- It refuses any plan that keeps a driver beyond the shift's overtime, or has overtime on a round that collects a farm or hasn't begun.
- It counts the driving and the duty since the last break exactly. It does the same for the litres aboard and the farms that they came from, even after an unload that was cut short. The planner counts the litres of each completed step by the same rule.

**And about past records:** no shift could take a step before the minute that they're dropped at, and a list of spans that's cut there still covers each later minute as it did. That each farm and plant is given its own cut lists is only tested.

The proofs stop there, and leave three gaps:
- Where each tanker starts, what it holds, what's left at each farm and when a bay is free aren't proved. A slip there that broke one of the checked rules would give an error, and no plan.
- Choosing the stops and sharing out the bays aren't proved, and the check only tries the small changes above. So a plan can pass, and still strand a tanker, use overtime or leave out a farm when a better plan wouldn't.
- Some mistakes would fool the check too, so only tests guard against them. The check and the planner use the same code for the order of a tanker's shifts, and for when overtime runs out, which is proved not to be too late but could be too soon. They also drop the same past records, though the check judges each planned step against all of them. And the Go package copies the input and the plan outside the check.

**Only tested:**
- The rest of the check, on both sides of its limits. Its judgment of what a shift could have driven (model/trial.stet) matches a driver who tries every minute, on 20,000 short rounds.
- That a whole round is accepted whenever it can be driven. The planner matches that judgment on 50,000 short rounds, and on how soon a driver can be home on 20,000.
- That the planner's plans pass the check, through generated days with delays, surprises, breakdowns, visits that are cut short, few bays and overtime.
- Stranding the fewest litres. On 7,500 replans of two to four loaded tankers, it matches trying each unload at every minute. With six tankers, it does in at least 296 of 300. Adding farms and printed sheets never strands more.
- Putting the fewest shifts on overtime. On 4,200 replans of two to four loaded tankers, the litres and tankers stranded and the shifts on overtime all match trying each unload at every minute. With up to ten tankers, overtime is only used if that strands less. With up to eight, farms and printed sheets never make that outcome worse, and no driver would be home sooner if one other loaded tanker skipped its farms.
- On a day with no overtime, that no tanker waits at a plant for a bay that's free, and that sheets keep their turns in a replan if all has gone to plan.
- That a replan is no worse than the sheets if all has gone to plan, on generated late days and rushes of up to ten tankers. After a delay, that it's no worse than striking off one farm, found without the planner.
- That a shift finishes its sheet if it can, sooner than bring milk home or be stranded, and that the drive home has no needless break.
- That what's left at a farm gets the same sheets, reasons and progress reports as if no more had been expected.
- Favoring the milk that spoils first, beyond the small changes above, and keeping rounds short. On 300 districts of four farms, the search matches trying every order of stops, timed and priced without the planner, with and without a dry farm. On 100 more, with one bay at each plant, it matches trying every turn too. It's a heuristic, so on another district it may leave out a farm that some plan could have served, even for later milk. On 12 districts of 120 farms and too few tankers, dropping the later milk puts off the first loss by an hour in at most two.
- That past records give the same plan as leaving them out, and that a year of them takes at most half as long again.
- Refusing bad input, and stopping. The last progress report describes the plan that's returned.
- The Go package. Its tests also drive invented days a minute at a time, with up to 3,000 farms, and follow every litre through a day of visits cut short and plants shut, and through late days with overtime.
