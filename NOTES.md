# Notes

## Open questions
None.

## Rules that must always hold
1. No tank is overfilled, counting what a cut-short unload or pickup left in it.
2. No milk is pumped during milking or after it has spoiled, and none is unloaded at a closed plant.
3. No driver skips a break.
4. A driver can follow the sheet as written, even if it waits for a bay: there's time for each drive, and the round ends at the yard, within the shift and the overtime that it allows. It ends with an empty tank, unless it's only the drive that brings milk home for a later shift.
5. No milk is forgotten or collected twice. Milk that's left at a farm is on exactly one round, or the farm is named with its reason.
6. When farms have to be left out, the milk that would spoil first is favored.
7. Replanning leaves completed visits alone, and remembers the milk already aboard. That milk is unloaded by a planned step, or is reported with its stranded tanker.
8. At no minute of a planned unload does its plant have more unloads and bookings than bays, however early the search is stopped.
9. No tanker is stranded, and no driver works overtime, for the sake of milk that's still at a farm, even a farm on a printed sheet.
10. No working tanker is stranded if its shift is under way and could bring it home empty on overtime, given the other loaded tankers' unloads.
11. If all has gone to plan, a replan is never worse than the sheets handed in, however early it's stopped.
12. No farm is left out that a shift could serve by handing its whole sheet to an idle one, where neither has begun or takes over milk.

## Other rules
### Farms and reasons
- Milk is safe once it's pumped. A pickup has to end by the farm's `spoils_at`, even at a dry farm, but its unload doesn't.
- A second tanker may begin at a farm while a pickup that's cut short is under way there.
- A reason is about the farm alone, on an otherwise empty round of an available shift, and `no_room` means that such a round exists. A shift is available if it can finish its sheet, even with a farm struck off, or drive straight to a plant and home, with a free bay for each unload. It isn't if it only brings milk home, if it has ended by the time that its tanker is home, or if a later shift of its tanker has a completed step.
- In a district with no plants, milk that would fit a tanker is left out as `plants_closed`.

### Rounds and breaks
- A round only stops at its farms and plants, and takes its breaks at a stop. It never detours to rest or to take a quicker road, so no single drive is longer than the break rule allows.
- Each step is as early as it can be, given the other rounds' unloads. But a driver may start late, rest before a break is due, or rest for longer, if the round needs it or that shortens overtime.
- Duty begins with a round's first step, which is put off so that the driver doesn't wait at the first farm, unless the round needs a break there. Any later wait is duty or a break, as a wait for a bay is. Waits and breaks cost nothing in ranking, as long as they fit the shift.
- An unload takes the plant's full time, however little is aboard. A round never has a trip to unload an empty tank.

### Bays
- An unload holds a bay from its start to its end, and the next may start at that minute. A tanker that's waiting holds none. A recorded unload holds its bay until its recorded end, even if it's cut short or its tanker is broken. A record that overfills the bays is accepted.
- A round gives up its turn to save even a minute of another's overtime. It isn't stranded for that, even if it's empty and can only get home by way of a farm.

### Replanning
- A step that's under way runs to the end that's recorded for it, even a long rest. To call a driver back sooner, record an earlier end.
- Only a recorded rest of the full length counts as a break. Idle time before a replan doesn't.
- A farm is struck off a sheet whatever made the sheet too long or too full, and not only after a delay.
- A printed sheet that loses a bay keeps its earlier trips, if it can drive home after them. If the bay wasn't lost to a loaded tanker, striking off one farm is tried first.
- A tanker that's stranded for lack of time or a bay gets no more work until the dispatcher lengthens a shift, allows more overtime or frees a bay.
- A stranded tanker doesn't name a farm where nothing was pumped.

### Shifts
- A new driver takes over milk that was left in the tank, but only at the yard.
- Even a shift of no length can't lie inside another shift of its tanker.
- The library doesn't know who drives a shift. To move a driver to a spare tanker during the day, add a shift that starts after a break.
