# Reviews
Bugs 1 to 3 below have since been fixed, and so have the idle tanker and the small delay in the second review's points for the owner.

## 2027-01-07, at f3274a9
Two bugs. Both need a limit on bays, and a replan of a plan that has overtime.

**Tried,** through the Go package: 450,000 generated plans and replans of up to eight tankers, with delays, visits cut short, breakdowns, new bookings, shortened shifts and uneven roads. None failed the library's check. I compared answers with and without farms, sheets and overtime, with the shifts reversed, and with each plan handed back for another replan. I also tried five tankers against every order of turns, 400 identical farms, eight callers at once, and numbers out of range. Replans of 3,000 farms gave a first plan within 10 s, and four tankers competing for 20 plants took up to 6 s.

### Bug 1: A replan strands a tanker that's following its sheet on time
**Input.** The yard and the one plant are at kilometre 0 of a straight road, and a kilometre takes a minute. The plant is open 0–1440, has one bay, and takes 30 minutes to unload. Each of five tankers holds 20,000 L, drove straight to its own farm to arrive at 290, and pumped 290–300. There are no other farms. Each shift starts at 200, with a break of 45 after 270 of driving or 360 of duty. The options are the defaults.

| Tanker | Farm at km | Litres | Shift ends | Overtime | Unload, as replanned at 300 | As replanned at 310 |
|-|-|-|-|-|-|-|
| 0 | 20 | 5,000 | 440 | 30 | 320–350 | 320–350 |
| 1 | 40 | 3,000 | 450 | 0 | 350–380 | **stranded** |
| 2 | 50 | 4,000 | 460 | 0 | 410–440 | 390–420 |
| 3 | 10 | 5,000 | 440 | 30 | 440–470 | 440–470 |
| 4 | 60 | 5,000 | 350 | 60 | 380–410 | 360–390 |

Replan at 300, which strands nobody. Then replan with `followUntil(plan, 310)`, from hosts/go/cmd/dispatch, so that everything has gone to plan.

**Right answer.** Nobody is stranded, since the sheets that were handed in can all still be driven. README.md says that sheets keep their turns if all has gone to plan, and that a shift finishes its sheet sooner than be stranded. It allows a heuristic beyond four tankers, but no dispatcher would accept losing a load to a replan when nothing has changed.

**What it did.** It took away tanker 1's sheet, and reported it stranded at the plant with 3,000 L.

**On an invented day.** Plan `withBays(inventDistrict(204, 200, 12), 1)` with 200 iterations, and then give every shift 60 of overtime. Replan with the default options from `followUntil(plan, 630)`, with `Now` at 720. Nobody is stranded. Follow that plan until 735 and replan: tanker 11 is stranded with **16,740 L**. Seed 328 strands 8,730 L. Those were 2 of 1,071 such late days.

**It can also keep another driver late.** On the same road, take farms at km 50, 10, 20, 70 and 50, with 2,000, 3,000, 4,000, 3,000 and 2,000 L. The shifts end at 360, 460, 490, 410 and 460, with 90, 120, 120, 120 and 60 of overtime. At 300, only shift 0 is put on overtime. Followed until 301 and replanned, shift 4 is too: its unload moves from 410–440 to 440–470, which saves no tanker.

### Bug 2: A replan that's stopped early drops farms from sheets that can still be driven
**Input.** Plan `withBays(inventDistrict(51, 200, 12), 1)` with 200 iterations, and then give every shift 120 of overtime. Replan with the default options from `followUntil(plan, 630)`, with `Now` at 720. That leaves out no farm, and has two shifts on overtime. Hand those rounds straight back, still at 720, with `Iterations` at 0. That's the plan that a dispatcher gets by stopping at once.

**Right answer.** No farm is left out. Nothing has changed, and README.md says that sheets keep their turns.

**What it did.** It left out 8 farms, with the same 99 minutes of overtime as before. With no search in either replan, 40 of 1,071 such late days lost milk this way, and none did without overtime. The full default search won the farms back each time that I tried it.

### For the owner to decide
These are documented, but could hurt. The last four use the district in the overtime ticket's cases.
- **Five tankers can be enough to strand one needlessly.** On bug 1's road, with no overtime, take farms at km 60, 40, 60, 20 and 10, with 4,000, 1,000, 5,000, 1,000 and 5,000 L, and shifts that end at 410, 480, 440, 380 and 430. Tanker 3 is stranded, though the order 4, 3, 0, 2, 1 unloads all five. About 3% of my tight five-tanker rushes stranded a tanker when none had to be.
- **A tanker that could unload, but not get home, gets no sheet.** With the plant at B, a shift that ends at 300 and 44 of overtime, it's stranded at A with 3,000 L. It could have been empty by 315.
- **Standing idle isn't a break.** At 600, a driver who has stood at A since 270 has to rest first. So with a shift that ends at 620 and 60 of overtime, the tanker is stranded, though it could have been home and empty by 650.
- **Milk can wait in a tank for any length of time.** With a shift that ends at 290, 60 of overtime, a next shift at 3000 and the plant still open then, it waits 45 hours, to save 30 minutes of overtime.
- **A forgotten `CutShort` overfills a tank with no warning.** After an unmarked unload of 500 of the 3,000 L, a shift that ends at 600 is sent for B's 4,000 L, in a tank of 5,000.

## 2027-01-07, at cf885de
One more bug, which is slowness. I found no undrivable plan, and no milk that went unreported. The code hasn't changed, so bugs 1 and 2 are still open.

**Tried,** through the Go package, where the last review didn't look:
- 1.7 million generated plans and replans of up to four tankers, with up to three shifts each. They had a billion for "never" or "no road", drives of no minutes, shared places, and sheets that were swapped, doubled or reversed. None failed the library's check, and each disturbed replan gave the same answer twice.
- 51,000 districts of up to five farms. Where a farm was `no_room`, I compared the search with 500 random sets of sheets. It lost more milk once, by the rule on ties below.
- A week of shifts, 22 plants, far too few tankers or bays, days built from a known answer, and other days' milkings and plant hours.
- 300 callers at once, a callback that plans again or ends its goroutine, and memory over 33,000 calls.

### Bug 3: Past days' milkings make a search take minutes or hours
**Input.** Take `withBays(inventDistrict(1, 120, 6), 2)`, from hosts/go/cmd/dispatch. To each farm's two `Milkings`, add the same two for each of the 30 days before, at 1,440 minutes a day, as a service would that hands over its records. All the new ones end before any shift starts. Call `PlanDay` with the default options.

**Right answer.** The same plan in about the same time, since those milkings can't touch any round. README.md gives seconds for 120 farms, and doesn't say to pass only today's. Future milkings cost next to nothing.

**What it did.** It gave the same plan, but far more slowly:

| Other days' milkings | Bays | Time |
|-|-|-|
| None | 2 | 7.5 s |
| The next 30 days | 2 | 7.7 s |
| The last 30 days | 2 | **92 s** |
| The last 364 days | 2 | **stopped after 219 s, at iteration 1,200 of 50,000**, so over two hours at that rate |
| None | No limit | 4.0 s |
| The last 364 days | No limit | **59 s** |

Under a deadline, that costs milk. With 364 days, two bays and a 5-second deadline, the call returned after 21 s and left out a farm with 1,470 L. Without those milkings, 5,000 iterations take a second and serve every farm.

### For the owner to decide
These are documented, or allowed by a heuristic, but could hurt. In the first three, a kilometre of straight road takes a minute, the yard is at km 0, an unload takes 30 minutes, and a break of 45 is due after 270 of driving or 360 of duty.
- **A farm that's listed twice can be emptied twice in one visit.** NOTES.md says to list a farm twice to collect from it twice. Take one at km 20, with 3,000 L, 10 minutes of pumping and milkings at 300–400 and 960–1050. List it with `SpoilsAt` at 900, and again at 2000 for the evening's milk. With a plant at the yard, and a 20,000 L tanker on shifts of 240–720 and 840–1320, it's pumped at 260–270 and 270–280, and nobody goes in the evening. Nothing says when milk is ready. Giving each listing one long milking, from 0 until its milk is there, works, but no page says so.
- **A tanker can stand idle while 18,000 L is left out.** Take 32 farms at km 10 to 41, each with 450 L, 6 minutes of pumping and spoiling at 900. One more, at km -200, has 18,000 L, takes 30 minutes and spoils at 960. The plant is at the yard, open 0–1440. Tankers of 20,000 and 15,000 L both work 240–780. The default search gives the small farms to the large tanker, nothing to the other, and leaves out the large farm as `no_room`. Swapping the sheets serves every farm, and 500,000 iterations also do. It happens in a replan after a breakdown too. I only saw it with 30 or more farms on one trip.
- **A tie on litres is settled by the number of farms, before later milk counts.** Farms at km -60, 70, -50 and 80 have 1,000, 4,000, 3,000 and 5,000 L, and take 10 minutes each. The first three milk 360–450 and spoil at 420, and the last milks 390–480 and spoils at 600. The plant is at km 70, open 480–780 with one bay. Tankers of 7,000 and 10,000 L work 240–600. The plan serves the first and the third, and loses 9,000 L. Serving the other two would lose the same 4,000 L at 420, and nothing else.
- **After a small delay, a replan that's stopped early loses far more than the delay has to.** Plan `inventDistrict(8, 120, 4)`, which serves every farm. Take `followUntil(plan, 330)`, and end shift 2's last drive 5 minutes late. Stopped at once, the replan leaves out 14 farms with 46,070 L, and after 1,000 iterations, 8 farms. If farm 71 is first struck off that sheet by hand, the very first plan serves every farm. So does the full default search. Unlike bug 2, this needs no bays or overtime.
