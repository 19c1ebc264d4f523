// Judges a plan's use of overtime.

part of effort

// Says whether a shift's overtime saves its tanker when nothing else could, and is as short as it
// can be. It may only have to wait for the unloads that other tankers need to get home.
fn Inquiry.is_last_resort(self, start: Start) -> Bool {
  tanker = @district.shifts[start.shift].tanker
  needed = @starts
    .filter(other => @district.shifts[other.shift].tanker != tanker)
    .filter(other => not trial.can_drive(@district, other, []))
    .flat_map(other => @unloads_to_get_home(other))
  queued = @behind(start, needed)
  not @is_stranded(start)
    and needs_overtime(@district, queued)
    and @goes_home_the_quickest_way(@staying_on(queued))
}

// A shift at the yard needs none if its tank is empty, or a later shift can unload it.
fn needs_overtime(district: District, start: Start) -> Bool {
  if can_get_home(district, start) { return false }
  start.place != district.tanker_of(start.shift).yard
    or (start.aboard > 0 and not can_later_shift_unload(district, start, start.time))
}

// Lets a start use its overtime, if its shift is under way.
fn Inquiry.staying_on(self, start: Start) -> Start {
  Start { ..start, stays_on: @has_begun(start) }
}

// A round on overtime goes straight to a plant and home, or straight home. It only keeps its milk
// if it couldn't unload.
fn Inquiry.goes_home_the_quickest_way(self, late: Start) -> Bool {
  if is_only_a_drive(@planned(late)) {
    return @is_as_quick_as(Start { ..late, aboard: 0 }, [])
      and (late.aboard == 0 or @has_to_bring_milk_home(late))
  }

  late.aboard > 0
    and is_only_an_unload(@planned(late))
    and every plant in 0..@district.plants.size { @is_as_quick_as(late, [plant]) }
}

// It may have breaks, and one drive there and one home.
fn is_only_an_unload(steps: [Step]) -> Bool {
  steps.map(step => step.task).filter(task => task is not :rest) is [:unload(_)]
    | [:drive, :unload(_)]
    | [:unload(_), :drive]
    | [:drive, :unload(_), :drive]
}

// Says whether going home by these plants would be no sooner than the planned steps are, or if it's
// as soon, no less driving and unloading. That tie can also go to the printed plant and time.
fn Inquiry.is_as_quick_as(self, start: Start, plants: [Int]) -> Bool {
  home =
    trial.soonest_home(@district, start, plants.map(plant => Task.unload(plant))) else return true
  planned = @planned(start)
  ends: Int = planned[planned.size - 1].end
  if ends != home { return ends < home }
  if @finishes_as_printed(start) { return true }

  var work = 0, here = start.place
  for index in plants {
    plant = @district.plants[index]
    work += @district.drive_time(here, plant.place) + plant.unloading
    here = plant.place
  }

  work += @district.drive_time(here, @district.tanker_of(start.shift).yard)
  planned.sum(step => if step.task is :rest { 0 } else { step.end - step.start }) <= work
}

// Says whether a round has the plant and the time home that are on its printed sheet.
fn Inquiry.finishes_as_printed(self, start: Start) -> Bool {
  (printed, planned) = (@printed(start), @planned(start))
  printed.last()?.end == planned.last()?.end
    and unloads_in(printed).map(step => step.task) == unloads_in(planned).map(step => step.task)
}
