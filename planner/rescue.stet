// Gives a tanker that got no bay another chance, once the other rounds' unloads have moved.

part of fleet

// Returns a fleet with less of a setback, if a tanker that's stranded, on overtime or left for a
// later shift does better with a bay that's free, or else one that's only held for milk that's
// still at a farm. The other crews keep their stops where they can.
pub fn Fleet.with_one_rescued(self, outset: Outset) -> Fleet? {
  if not @rota.has_limit() { return none }
  wanted = outset.rivals(@rota)
    .flat_map(rival => rival.choices.filter(choice => choice.setback < @setbacks[rival.tanker]))
  if wanted.is_empty() { return none }

  current = Outset { ..outset, sheets: @sheets(outset) }
  for held in [@rota, @turns_to_get_home(outset, crew => crew.aboard > 0)] {
    for choice in wanted {
      if @with_choice(current, held, choice) is some(better) { return better }
    }
  }

  @with_less_overtime(current)
}

// A loaded tanker's farms may be why it unloads where or when it does. So the turns of each tanker
// on overtime and each of those are reassigned, as if both went straight to a plant.
fn Fleet.with_less_overtime(self, outset: Outset) -> Fleet? {
  if total(@setbacks).shifts_on_overtime == 0 { return none }
  Outset { district, sites, .. } = outset
  straight = outset.unprinted()
  rivals = List.filled_by(district.tankers.size, tanker => straight.rival(tanker, Set()))
  contest = Contest { outset: straight, rivals }

  var collecting = List<Int>()
  for at, crew in @crews {
    if crew.aboard > 0 and @first_stops[at].size > 1 {
      collecting.push(district.shifts[crew.shift].tanker)
    }
  }

  // An empty tanker may only get home by way of a farm and a bay, and then it keeps its turn too.
  needed = @turns_to_get_home(outset, crew => crew.legs(district, sites, []) is none)
  var best = Sharing { rota: needed, setbacks: @setbacks }
  for late, setback in @setbacks {
    if setback.shifts_on_overtime == 0 or setback == rivals[late].choices[0].setback { continue }
    contest.reassign_turns([late], edit best)
    for other in collecting {
      if other != late { contest.reassign_turns([late, other], edit best) }
    }
  }

  if total(best.setbacks) == total(@setbacks) { return none }
  @with_reserved(outset, best.rota)
}

// Books a choice around the turns that other tankers hold, and starts again from those, if that
// does better.
fn Fleet.with_choice(self, outset: Outset, held: Rota, choice: Choice) -> Fleet? {
  tanker = outset.district.shifts[choice.crew.shift].tanker
  var reserved = copy held
  for shift in outset.district.shifts_of(tanker) { reserved.release(shift) }
  booked = try outset.book_best(edit reserved, [choice])
  if booked.setback >= @setbacks[tanker] { return none }
  @with_reserved(outset, reserved)
}

// Returns each crew's stops as its sheet. Any other shift keeps its own, less the farms on those.
fn Fleet.sheets(self, outset: Outset) -> List<List<Task>> {
  var sheets = outset.sheets.map(sheet => {
    sheet.filter(task => if task is :pickup(farm) { @unplaced.has(farm) } else { true })
  })

  for at, crew in @crews {
    sheets[crew.shift] = @first_stops[at].map(stop => outset.sites[stop].task)
  }

  sheets
}

// Returns the turns that some crews can't do without. Each needs its first unload, and the others
// only if it can't go straight home from there. A late finish keeps its turn too.
fn Fleet.turns_to_get_home(self, outset: Outset, is_counted: fn(Crew) -> Bool) -> Rota {
  Outset { district, situation, sites, .. } = outset
  var held = Rota(district, situation.rounds)
  for round in @fixed_rounds {
    for turn in @rota.turns_of(round.shift) { held.add(turn) }
  }

  for at, crew in @crews {
    if not is_counted(crew) { continue }
    stops = @first_stops[at]
    first = stops.find_where(stop => sites[stop].task is :unload(_)) else continue
    turns = match @rota.sheet(district, sites, crew, stops[..=first]) {
      some(steps) => @rota.turns_in(crew.shift, steps)
      none => @rota.turns_of(crew.shift)
    }

    for turn in turns { held.add(turn) }
  }

  held
}
