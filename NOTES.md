# Notes

## Open questions
None.

## Rules that must always hold
1. No tank is overfilled, counting what a cut-short unload or pickup left in it.
2. No milk is pumped during milking or after it has spoiled, and none is unloaded at a closed plant.
3. No driver skips a break.
4. A driver can follow the sheet as written, even if it waits for a bay: there's time for each drive, and the round ends at the yard, within the shift and the overtime that it allows. It ends with an empty tank, unless it's only the drive that brings milk home for a later shift.
5. No milk is forgotten or collected twice. Milk that's left at a farm is on exactly one round, or the farm is named with its reason.
6. When farms have to be left out, the milk that would spoil first is favored.
7. Replanning leaves completed visits alone, and remembers the milk already aboard. That milk is unloaded by a planned step, or is reported with its stranded tanker.
8. At no minute of a planned unload does its plant have more unloads and bookings than bays, however early the search is stopped.
9. No tanker is stranded for the sake of milk that's still at a farm, even a farm on a printed sheet.
10. No driver works overtime for the sake of milk that's still at a farm.
11. No working tanker is stranded if its shift is under way and could bring it home empty on overtime, given the other loaded tankers' unloads.
12. If all has gone to plan, a replan is never worse than the sheets handed in, however early it's stopped.
13. No farm is left out that a shift could serve by handing its whole sheet to an idle one, where neither has begun or takes over milk.

## Other rules
- Milk is safe once it's pumped. A pickup has to end by the farm's `spoils_at`, but its unload doesn't.
- The order of spoiling is strict. One farm whose milk spoils sooner outweighs any number of later ones, however large.
- An unload holds a bay from its start to its end, and the next may start at that minute. A recorded one holds it until its recorded end, even if it's cut short or its tanker is broken. A record that overfills the bays is accepted.
- A tanker that waits for a bay holds none, and turns needn't follow the order of arrival.
- Of the ways to share out the bays that strand equally few litres, the plan favors the fewest stranded tankers, then the fewest shifts on overtime, then the fewest that leave their milk for a later one, and then the fewest minutes of overtime.
- When milk is brought home, no bay is kept free for the later shift's straight trip unless that's what is planned. That trip only has to fit around the bookings and the recorded unloads.
- A farm is struck off a sheet whatever made the sheet too long or too full, and not only after a delay.
- A printed sheet that loses a bay keeps its earlier trips, if it can drive home after them. If the bay wasn't lost to a loaded tanker, striking off one farm is tried first.
- A second tanker may begin at a farm while a pickup that's cut short is under way there.
- Another round gives up its turn at a bay, and any farms that need it, to save even a minute of overtime. It isn't stranded for that, even if it's empty and can only get home by way of a farm.
- Overtime may run into a later shift of the same tanker. That shift starts once the tanker is home, and isn't available if it has ended by then.
- A tanker that's stranded for lack of time or a bay gets no more work until the dispatcher lengthens a shift, allows more overtime or frees a bay.
- A plan that fails the library's own check is an error, even if it could be driven, and only gives a wrong reason or needlessly leaves out a farm.
- A farm is planned whole, in one visit. To split one, or to collect from it twice, list it twice.
- Of milk that spoils at the same minute, the plan favors the most litres, and then the most farms.
- A farm with 0 litres is still visited by its `spoils_at` if there's room, but it ranks after every farm that has milk.
- Breaks are taken at a stop and never at the roadside, so no single drive is longer than the break rule allows.
- A round only stops at its farms and plants. It never detours to rest, or to take a quicker road.
- A driver may start late, rest before a break is due, or rest for longer, if the round needs it or that shortens overtime. Otherwise each step is as early as it can be, given the other rounds' unloads.
- Duty begins with a round's first step, which is put off so that the driver doesn't wait at the first farm, unless the round needs a break there. A later wait counts as duty, unless it's long enough to be written down as a break.
- A reason is about the farm alone on an otherwise empty round. `no_room` means that such a round exists. So `no_bay` counts only bookings and recorded unloads, and a farm that loses its bay to another planned round is `no_room`. In a district with no plants, milk that would fit a tanker is left out as `plants_closed`.
- A shift is available if it can finish its sheet, even with a farm struck off, or drive straight to a plant and home, with a free bay for each unload. One that's on overtime or only brings milk home isn't, but its driving counts in progress reports.
- Rounds are shortened by their minutes of driving and unloading. Waiting and breaks cost nothing, as long as they fit the shift.
- A farm with an unmarked completed pickup is finished, even if its milk is in a broken tanker.
- A step that's under way runs to the end that's recorded for it, even a long rest. To call a driver back sooner, record an earlier end.
- A stranded tanker names the farms whose milk is still aboard, so not one where nothing was pumped.
- Unloading what's left in a tank takes the plant's full time.
- A round never has a trip to unload an empty tank.
- Only a recorded rest of the full length counts as a break. Idle time before a replan doesn't, and a driver who's overdue by then rests at once.
- Even a shift of no length can't lie inside another shift of its tanker.
- A shift is over once a later shift of its tanker has a completed step. A new driver takes over milk that was left in the tank, but only at the yard.
- The library doesn't know who drives a shift. To move a driver to a spare tanker during the day, add a shift that starts after a break.
