# Reviews

## 2027-01-07, at f3274a9
Two bugs. Both need a limit on bays, and a replan of a plan that has overtime.

**Tried,** through the Go package: 450,000 generated plans and replans of up to eight tankers, with delays, visits cut short, breakdowns, new bookings, shortened shifts and uneven roads. None failed the library's check. I compared answers with and without farms, sheets and overtime, with the shifts reversed, and with each plan handed back for another replan. I also tried five tankers against every order of turns, 400 identical farms, eight callers at once, and numbers out of range. Replans of 3,000 farms gave a first plan within 10 s, and four tankers competing for 20 plants took up to 6 s.

### Bug 1: A replan strands a tanker that's following its sheet on time
**Input.** The yard and the one plant are at kilometre 0 of a straight road, and a kilometre takes a minute. The plant is open 0–1440, has one bay, and takes 30 minutes to unload. Each of five tankers holds 20,000 L, drove straight to its own farm to arrive at 290, and pumped 290–300. There are no other farms. Each shift starts at 200, with a break of 45 after 270 of driving or 360 of duty. The options are the defaults.

| Tanker | Farm at km | Litres | Shift ends | Overtime | Unload, as replanned at 300 | As replanned at 310 |
|-|-|-|-|-|-|-|
| 0 | 20 | 5,000 | 440 | 30 | 320–350 | 320–350 |
| 1 | 40 | 3,000 | 450 | 0 | 350–380 | **stranded** |
| 2 | 50 | 4,000 | 460 | 0 | 410–440 | 390–420 |
| 3 | 10 | 5,000 | 440 | 30 | 440–470 | 440–470 |
| 4 | 60 | 5,000 | 350 | 60 | 380–410 | 360–390 |

Replan at 300, which strands nobody. Then replan with `followUntil(plan, 310)`, from hosts/go/cmd/dispatch, so that everything has gone to plan.

**Right answer.** Nobody is stranded, since the sheets that were handed in can all still be driven. README.md says that sheets keep their turns if all has gone to plan, and that a shift finishes its sheet sooner than be stranded. It allows a heuristic beyond four tankers, but no dispatcher would accept losing a load to a replan when nothing has changed.

**What it did.** It took away tanker 1's sheet, and reported it stranded at the plant with 3,000 L.

**On an invented day.** Plan `withBays(inventDistrict(204, 200, 12), 1)` with 200 iterations, and then give every shift 60 of overtime. Replan with the default options from `followUntil(plan, 630)`, with `Now` at 720. Nobody is stranded. Follow that plan until 735 and replan: tanker 11 is stranded with **16,740 L**. Seed 328 strands 8,730 L. Those were 2 of 1,071 such late days.

**It can also keep another driver late.** On the same road, take farms at km 50, 10, 20, 70 and 50, with 2,000, 3,000, 4,000, 3,000 and 2,000 L. The shifts end at 360, 460, 490, 410 and 460, with 90, 120, 120, 120 and 60 of overtime. At 300, only shift 0 is put on overtime. Followed until 301 and replanned, shift 4 is too: its unload moves from 410–440 to 440–470, which saves no tanker.

### Bug 2: A replan that's stopped early drops farms from sheets that can still be driven
**Input.** Plan `withBays(inventDistrict(51, 200, 12), 1)` with 200 iterations, and then give every shift 120 of overtime. Replan with the default options from `followUntil(plan, 630)`, with `Now` at 720. That leaves out no farm, and has two shifts on overtime. Hand those rounds straight back, still at 720, with `Iterations` at 0. That's the plan that a dispatcher gets by stopping at once.

**Right answer.** No farm is left out. Nothing has changed, and README.md says that sheets keep their turns.

**What it did.** It left out 8 farms, with the same 99 minutes of overtime as before. With no search in either replan, 40 of 1,071 such late days lost milk this way, and none did without overtime. The full default search won the farms back each time that I tried it.

### For the owner to decide
These are documented, but could hurt. The last four use the district in the overtime ticket's cases.
- **Five tankers can be enough to strand one needlessly.** On bug 1's road, with no overtime, take farms at km 60, 40, 60, 20 and 10, with 4,000, 1,000, 5,000, 1,000 and 5,000 L, and shifts that end at 410, 480, 440, 380 and 430. Tanker 3 is stranded, though the order 4, 3, 0, 2, 1 unloads all five. About 3% of my tight five-tanker rushes stranded a tanker when none had to be.
- **A tanker that could unload, but not get home, gets no sheet.** With the plant at B, a shift that ends at 300 and 44 of overtime, it's stranded at A with 3,000 L. It could have been empty by 315.
- **Standing idle isn't a break.** At 600, a driver who has stood at A since 270 has to rest first. So with a shift that ends at 620 and 60 of overtime, the tanker is stranded, though it could have been home and empty by 650.
- **Milk can wait in a tank for any length of time.** With a shift that ends at 290, 60 of overtime, a next shift at 3000 and the plant still open then, it waits 45 hours, to save 30 minutes of overtime.
- **A forgotten `CutShort` overfills a tank with no warning.** After an unmarked unload of 500 of the 3,000 L, a shift that ends at 600 is sent for B's 4,000 L, in a tank of 5,000.
