// Judges a plan's use of overtime.

part of rules

// Lets a start use its overtime, if its shift is under way.
fn staying_on(plan: Plan, start: Start) -> Start {
  Start { ..start, stays_on: not plan.rounds[start.shift].done.is_empty() }
}

fn can_get_home(district: District, start: Start) -> Bool {
  trial.can_finish(district, start, [], start.aboard > 0) or can_bring_milk_home(district, start)
}

// Says whether a shift's overtime saves its tanker when nothing else could, and is as short as it
// can be. It may only have to wait for the unloads that other tankers need to get home.
fn is_last_resort(
  district: District,
  plan: Plan,
  starts: [Start],
  start: Start,
  printed: [Step],
) -> Bool {
  tanker = district.shifts[start.shift].tanker
  needed = starts
    .filter(other => district.shifts[other.shift].tanker != tanker)
    .filter(other => not trial.can_drive(district, other, []))
    .flat_map(other => unloads_to_get_home(district, plan, other))
  queued = behind(district, plan, start, needed)
  if is_stranded(district, plan, start) or can_get_home(district, queued) { return false }
  if start.place == district.tankers[tanker].yard
      and (start.aboard == 0 or can_hand_over(district, queued, start.time)) {
    return false
  }

  late = staying_on(plan, queued)
  planned = plan.rounds[start.shift].planned
  if is_only_a_drive(planned) {
    return is_quickest(district, Start { ..late, aboard: 0 }, [], planned, printed)
      and (start.aboard == 0
        or (not trial.can_finish(district, late, [], true)
          and may_bring_milk_home(district, plan, late, printed)))
  }

  start.aboard > 0 and is_only_an_unload(planned) and every plant in 0..district.plants.size {
    is_quickest(district, late, [plant], planned, printed)
  }
}

// It may have breaks, and one drive there and one home.
fn is_only_an_unload(steps: [Step]) -> Bool {
  steps.map(step => step.task).filter(task => task is not :rest) is [:unload(_)]
    | [:drive, :unload(_)]
    | [:unload(_), :drive]
    | [:drive, :unload(_), :drive]
}

// Says whether going home by these plants would be no sooner than the planned steps are, or if it's
// as soon, no less driving and unloading. That tie can also go to the printed plant and time.
fn is_quickest(
  district: District,
  start: Start,
  plants: [Int],
  planned: [Step],
  printed: [Step],
) -> Bool {
  home =
    trial.soonest_home(district, start, plants.map(plant => Task.unload(plant))) else return true
  ends: Int = planned[planned.size - 1].end
  if ends != home { return ends < home }
  if printed.last()?.end == ends
      and unloads_in(printed).map(step => step.task) == unloads_in(planned).map(step => step.task) {
    return true
  }

  var work = 0, here = start.place
  for index in plants {
    plant = district.plants[index]
    work += district.drive_time(here, plant.place) + plant.unloading
    here = plant.place
  }

  work += district.drive_time(here, district.tanker_of(start.shift).yard)
  planned.sum(step => if step.task is :rest { 0 } else { step.end - step.start }) <= work
}
