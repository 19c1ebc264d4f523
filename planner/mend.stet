// Strikes one farm off a sheet that can't be driven any more, if that saves the rest of it.

part of fleet

// Mends the sheets that have a farm among those that were dropped, and reserves their new turns.
// Returns false if none could be mended.
fn Outset.mend_sheets(edit self, edit reserved: Rota, dropped: Set<Int>) -> Bool {
  uncollected = Set.of(@farms)
  var is_changed = false
  for tanker in 0..@district.tankers.size {
    for shift in @standing(tanker).1 {
      farms = @sheets[shift]
        .filter_map(task => if task is :pickup(farm) and uncollected.has(farm) {
          farm
        } else {
          none
        })
        .sorted_by(farm => urgency.of(@district, @sites, farm))
      if not farms.any(farm => dropped.has(farm)) { continue }

      // The whole sheet is tried first, since another may have moved into the only turn for it.
      for struck in [none] + farms.reversed().map(farm => some(farm)) {
        var unplaced = copy uncollected
        if struck is some(farm) { _ = unplaced.swap_remove(farm) }
        reserved = @turns_if_kept(reserved, shift, unplaced) else continue
        if struck is some(farm) { @sheets[shift].retain(task => task != :pickup(farm)) }
        is_changed = true
        break
      }
    }
  }

  is_changed
}

// Starts a shift's tanker around the other sheets' turns. Returns the turns that there are then, or
// none unless the shift keeps all of its sheet that's for these farms.
fn Outset.turns_if_kept(self, reserved: Rota, shift: Int, unplaced: Set<Int>) -> Rota? {
  var alone = Fleet { unplaced, rota: copy reserved }
  alone.add(self, @district.shifts[shift].tanker)
  at = try alone.crews.find_where(crew => crew.shift == shift)
  if alone.first_stops[at] == @still_to_do(alone.crews[at], unplaced) { alone.rota } else { none }
}
