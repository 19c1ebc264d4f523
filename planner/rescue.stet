// Gives a tanker that got no bay another chance, once the other rounds' unloads have moved.

part of fleet

// Returns a fleet with less of a setback, if a tanker that's stranded or left for a later shift can
// have a bay that's free, or else one that's only held for milk that's still at a farm. The other
// crews keep their stops where they can.
pub fn Fleet.with_one_rescued(self, outset: Outset) -> Fleet? {
  if not @rota.has_limit() { return none }
  wanted = outset.rivals(@rota)
    .flat_map(rival => rival.choices.filter(choice => not @has_crew_for(choice)))
  if wanted.is_empty() { return none }

  current = Outset { ..outset, sheets: @sheets(outset) }
  for held in [@rota, @turns_for_milk_aboard(outset)] {
    for choice in wanted {
      var reserved = copy held
      if not reserved.book(outset.district, outset.sites, choice.crew, choice.stops) { continue }
      reserved.add_those_that_fit(@rota.turns)
      other = Fleet.around(current, reserved)
      if other.setback(outset.district) < @setback(outset.district) { return other }
    }
  }

  none
}

// Returns each crew's stops as its sheet. Any other shift keeps its own, less the farms on those.
fn Fleet.sheets(self, outset: Outset) -> List<List<Task>> {
  var sheets = outset.sheets.map(sheet => {
    sheet.filter(task => if task is :pickup(farm) { @unplaced.has(farm) } else { true })
  })

  for at, crew in @crews {
    sheets[crew.shift] = @first_stops[at].map(stop => outset.sites[stop].task)
  }

  sheets
}

// A loaded crew needs its first unload, and the others only if it can't go straight home from
// there.
fn Fleet.turns_for_milk_aboard(self, outset: Outset) -> Rota {
  Outset { district, situation, sites, .. } = outset
  var held = Rota(district, situation.rounds)
  for at, crew in @crews {
    if crew.aboard == 0 { continue }
    stops = @first_stops[at]
    first =
      stops.find_where(stop => sites[stop].task is :unload(_)) else panic("a round ends empty")
    turns = match @rota.sheet(district, sites, crew, stops[..=first]) {
      some(steps) => @rota.turns_in(crew.shift, steps)
      none => @rota.turns_of(crew.shift)
    }

    for turn in turns { held.add(turn) }
  }

  held
}
