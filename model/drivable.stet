// Judges whether a plan can be driven as it's written. It shares no logic with the planner.

import ./crowding
import ./district { BreakRule, District, Farm, Plant, Shift }
import ./tally {
  driving_in, farms_aboard, is_break, is_on_overtime, is_only_a_drive, litres_aboard, place_after,
  ready_after, since_last_break,
}
import ./terms { driven_after, duty_after, is_full_break, is_in_time }
import ./timetable { Plan, Round, Situation, Step }

pub fn keeps_to_the_bays(plants: [Plant], rounds: [Round]) -> Bool {
  claim if result { terms.has_enough_bays(plants, rounds) }

  unloads = crowding.all_unloads(rounds)
  rounds.all(round => round.planned.all(step => crowding.has_bay(plants, unloads, step)))
}

pub fn keeps_to_the_hours(shifts: [Shift], rounds: [Round]) -> Bool {
  claim if result {
    terms.is_within_overtime(shifts, rounds) and terms.is_overtime_only_to_finish(shifts, rounds)
  }

  rounds.size == shifts.size and every index, round in rounds {
    not is_on_overtime(shifts[index], round.planned)
      or (not round.done.is_empty() and round.planned.all(step => {
        step.end <= shifts[index].latest_end() and step.task is not :pickup(_)
      }))
  }
}

// Follows one tanker through all of its shifts.
pub fn is_day_drivable(district: District, situation: Situation, plan: Plan, tanker: Int) -> Bool {
  var day = List<Step>(), has_planned_steps = false
  for shift in district.shifts_of(tanker) {
    round = plan.rounds[shift]
    if has_planned_steps and not round.done.is_empty() { return false }
    if not round.planned.is_empty() {
      if not is_round_drivable(district, situation.now, district.shifts[shift], day, round) {
        return false
      }

      has_planned_steps = true
    }

    day.extend(round.done)
    day.extend(round.planned)
  }

  yard = district.tankers[tanker].yard
  is_broken = situation.broken_tankers.has(tanker)
  (place, litres) = (place_after(yard, day), litres_aboard(day))
  reports = plan.stranded.filter(report => report.tanker == tanker)
  if not is_broken and place == yard and litres == 0 { return reports.is_empty() }
  [report] = reports else return false
  report.is_broken == is_broken
    and report.place == place
    and report.litres == litres
    and report.farms.sorted() == farms_aboard(day)
}

// `earlier` is what the tanker does in its earlier shifts.
fn is_round_drivable(
  district: District,
  now: Int,
  shift: Shift,
  earlier: [Step],
  round: Round,
) -> Bool {
  yard = district.tankers[shift.tanker].yard
  if round.done.is_empty() and place_after(yard, earlier) != yard { return false }

  day = (copy earlier) + round.done + round.planned
  for at in earlier.size + round.done.size..day.size {
    if not is_possible(district, shift, day[..at], day[at]) { return false }
    ready = ready_after(now, shift, day[..at])
    if not keeps_breaks(shift.breaks, day[earlier.size..at], ready, day[at]) { return false }
  }

  // effort.stet judges whether it's right to bring milk home.
  place_after(yard, day) == yard and (litres_aboard(day) == 0 or is_only_a_drive(round.planned))
}

// Says whether a tanker can take this step next, given all that it has done before.
fn is_possible(district: District, shift: Shift, before: [Step], step: Step) -> Bool {
  if not (shift.hours.start <= step.start <= step.end) { return false }
  if before.last() is some(previous) and step.start < previous.end { return false }
  if not (0 <= step.place < district.travel.size) { return false }
  if step.is_cut_short { return false }

  tanker = district.tankers[shift.tanker]
  here = place_after(tanker.yard, before)
  match step.task {
    :drive => step.litres == 0 and step.end - step.start >= district.travel[here][step.place]
    :rest => step.litres == 0 and step.place == here
    :pickup(farm) => {
      step.place == here
        and litres_aboard(before) + step.litres <= tanker.capacity
        and 0 <= farm < district.farms.size
        and suits_farm(district.farms[farm], step)
    }
    :unload(plant) => {
      step.place == here
        and step.litres == litres_aboard(before)
        and 0 <= plant < district.plants.size
        and suits_plant(district.plants[plant], step)
    }
  }
}

fn suits_farm(farm: Farm, step: Step) -> Bool {
  step.place == farm.place
    and step.litres == farm.litres
    and step.end - step.start >= farm.pumping
    and step.end <= farm.spoils_at
    and farm.milkings.all(milking => min(step.end, milking.end) <= max(step.start, milking.start))
}

fn suits_plant(plant: Plant, step: Step) -> Bool {
  step.place == plant.place
    and step.end - step.start >= plant.unloading
    and every minute in step.start..step.end {
      plant.hours.any(open => open.start <= minute < open.end)
    }
}

// Says whether a driver may take this step next, given the earlier steps of the shift. It couldn't
// have begun before `ready`.
fn keeps_breaks(rule: BreakRule, before: [Step], ready: Int, step: Step) -> Bool {
  claim result
    == is_in_time(rule, driven_after(rule, 0, before), duty_after(rule, none, before), ready, step)

  // Wherever a stretch of work with no break in it begins, it stays within the limit on driving.
  claim if result
      and not is_break(rule, step)
      and before.all(earlier => earlier.start <= earlier.end) {
    every from in 0..before.size {
      if not before[from..].any(earlier => is_break(rule, earlier)) {
        before[from..].sum(earlier => driving_in(earlier)) + driving_in(step) <= rule.max_driving
      }
    }
  }

  // It stays within the limit on duty too, with all of its waits.
  claim if result and not is_full_break(rule, step) and is_in_order(before) {
    every from in 0..before.size {
      if not before[from..].any(earlier => is_full_break(rule, earlier)) {
        step.end - before[from].start <= rule.max_duty
      }
    }
  }

  // Nor is a driver ever kept waiting beyond that limit, even for a break.
  claim if result and step.start > ready and is_in_order(before) and step.start <= step.end {
    every from in 0..before.size {
      if not before[from..].any(earlier => is_full_break(rule, earlier)) {
        step.start - before[from].start <= rule.max_duty
      }
    }
  }

  (driven, on_duty_from) = since_last_break(rule, before)
  due = (on_duty_from else step.start) + rule.max_duty

  // In a replan, a driver may be overdue already, and then has to rest at once.
  if is_break(rule, step) { return step.start <= max(due, ready) }
  driven + driving_in(step) <= rule.max_driving and step.end <= due
}

spec fn is_in_order(steps: [Step]) -> Bool {
  steps.all(step => step.start <= step.end)
    and every at in 1..steps.size { steps[at - 1].end <= steps[at].start }
}
