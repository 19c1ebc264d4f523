// The rules that every plan has to keep, judged from its steps alone.
//
// The planner's answers are checked against these, so they share no logic with it. Keep them
// plain, even where that's slow.

part overtime

import ./crowding { unloads_in }
import ./district { BreakRule, District, Farm, Plant, Shift }
import ./left_out
import ./past
import ./terms { aboard_after, driven_after, duty_after, is_full_break, is_in_time }
import ./timetable { Plan, Round, Situation, Step, Task }
import ./trial { Start }

pub fn is_sound(district: District, situation: Situation, plan: Plan) -> Bool {
  if not keeps_to_the_bays(district.plants, plan.rounds) { return false }
  if not keeps_to_the_hours(district.shifts, plan.rounds) { return false }
  farms = farms_as_left(district, situation)

  // A changed district needs its own copy of the travel table, which can be large.
  if farms == district.farms { return keeps_rules(district, situation, plan) }
  keeps_rules(District { ..district, farms }, situation, plan)
}

fn keeps_to_the_bays(plants: [Plant], rounds: [Round]) -> Bool {
  claim if result { terms.has_enough_bays(plants, rounds) }

  unloads = crowding.all_unloads(rounds)
  rounds.all(round => round.planned.all(step => crowding.has_bay(plants, unloads, step)))
}

// Returns the farms, with only the litres that the pickups that were cut short have left there.
fn farms_as_left(district: District, situation: Situation) -> List<Farm> {
  cut_short = situation.rounds.flat_map(round => round.done.filter(step => step.is_cut_short))
  List.filled_by(district.farms.size, index => {
    farm = district.farms[index]
    taken = cut_short.sum(step => if step.task == :pickup(index) { Int(step.litres) } else { 0 })
    Farm { ..farm, litres: max(farm.litres - taken, 0) }
  })
}

// From here on, a farm's litres are those that are left.
fn keeps_rules(district: District, situation: Situation, plan: Plan) -> Bool {
  respects_the_past(district, situation, plan)
    and accounts_for_every_farm(district, plan)
    and plan.left_out.map(entry => left_out.lost_at(district.farms[entry.farm])).is_sorted()
    and plan.stranded.all(report => 0 <= report.tanker < district.tankers.size)
    and every tanker in 0..district.tankers.size {
      is_day_drivable(district, situation, plan, tanker)
    }
    and does_what_it_can(past.dropped_from(district, situation.now) else district, situation, plan)
}

// Without this, a plan could keep every other rule by doing nothing.
fn does_what_it_can(district: District, situation: Situation, plan: Plan) -> Bool {
  starts = open_shifts(district, situation, plan)
  first_calls = starts
    .filter(start => start.aboard > 0)
    .flat_map(start => unloads_to_get_home(district, plan, start))
  var available = List<Start>()
  for start in starts {
    planned = plan.rounds[start.shift].planned
    printed = situation.rounds[start.shift].planned
    if is_on_overtime(district.shifts[start.shift], planned) {
      if not is_last_resort(district, plan, starts, start, printed) { return false }
      continue
    }

    // No tanker is stranded for the sake of milk that's still at a farm.
    queued = if start.aboard > 0 and is_stranded(district, plan, start) {
      behind(district, plan, start, first_calls)
    } else {
      behind_other_rounds(district, plan, start)
    }

    if start.aboard > 0 and is_only_a_drive(planned) {
      // The later shift has a bay for the round that it's really given, or the tanker is stranded.
      if is_stranded(district, plan, start)
          or trial.can_finish(district, queued, [], true)
          or not may_bring_milk_home(district, plan, start, printed) {
        return false
      }
    } else if planned.size > 0 or trial.can_finish(district, queued, [], start.aboard > 0) {
      available.push(start)
    } else if can_bring_milk_home(district, queued) {
      return false
    } else if is_stranded(district, plan, start)
        and can_get_home(district, staying_on(plan, queued)) {
      return false
    }
  }

  has_good_reasons(district, plan, available)
}

// A round that couldn't simply drive home needs its first unload, and the others only if it
// couldn't drive straight home from that one.
fn unloads_to_get_home(district: District, plan: Plan, start: Start) -> List<Step> {
  round = plan.rounds[start.shift]
  at = round.planned.find_where(step => step.task is :unload(_)) else return []
  first = round.planned[at]
  (driven, on_duty_from) =
    since_last_break(district.shifts[start.shift].breaks, round.done + round.planned[..=at])
  emptied = Start { shift: start.shift, place: first.place, time: first.end, driven, on_duty_from }
  if trial.can_drive(district, emptied, []) { [first] } else { unloads_in(round.planned) }
}

fn is_stranded(district: District, plan: Plan, start: Start) -> Bool {
  plan.stranded.any(report => report.tanker == district.shifts[start.shift].tanker)
}

// Leaves a start only the bays that are free of bookings, recorded unloads and these planned ones.
fn behind(district: District, plan: Plan, start: Start, planned: [Step]) -> Start {
  recorded = plan.rounds.flat_map(round => unloads_in(round.done))
  Start { ..start, full_spans: crowding.full_spans(district, recorded + planned) }
}

fn behind_other_rounds(district: District, plan: Plan, start: Start) -> Start {
  var unloads = List<Step>()
  for shift, round in plan.rounds {
    if shift != start.shift { unloads.append(unloads_in(round.planned)) }
  }

  behind(district, plan, start, unloads)
}

// A break may come before it.
fn is_only_a_drive(steps: [Step]) -> Bool {
  steps.map(step => step.task) is [:drive] | [:rest, :drive]
}

// The later shift's straight trip only has to fit around bookings and records. Those grow as the
// day goes on, so a drive home that's already printed doesn't need that trip.
fn may_bring_milk_home(district: District, plan: Plan, start: Start, printed: [Step]) -> Bool {
  is_only_a_drive(printed) or can_bring_milk_home(district, behind(district, plan, start, []))
}

// Says whether a shift can drive its milk straight home, for a later shift that can drive it
// straight to a plant and home.
fn can_bring_milk_home(district: District, start: Start) -> Bool {
  yard = district.tanker_of(start.shift).yard
  if start.aboard == 0 or start.place == yard { return false }

  // The load makes no difference to the drive.
  home = trial.soonest_home(district, Start { ..start, aboard: 0 }, []) else return false
  can_hand_over(district, start, home)
}

// Says whether a later shift can drive a start's milk straight to a plant and home, if the tanker
// is at the yard from this minute.
fn can_hand_over(district: District, start: Start, home: Int) -> Bool {
  yard = district.tanker_of(start.shift).yard
  shifts = district.shifts_of(district.shifts[start.shift].tanker)
  at = shifts.find(start.shift) else panic("a shift is one of its tanker's")
  shifts[at + 1..].any(shift => {
    time = max(district.shifts[shift].hours.start, home)
    later = Start {
      shift,
      place: yard,
      time,
      aboard: start.aboard,
      full_spans: copy start.full_spans,
    }

    trial.can_finish(district, later, [], true)
  })
}

// `starts` has each shift that's available.
fn has_good_reasons(district: District, plan: Plan, starts: [Start]) -> Bool {
  alone = starts.map(start => behind(district, plan, start, []))
  if plan.left_out.any(entry => entry.reason != left_out.true_reason(district, alone, entry.farm)) {
    return false
  }

  waiting = plan.left_out.filter(entry => entry.reason is :no_room).map(entry => entry.farm)
  if idles_needlessly(district, plan, starts, waiting) { return false }
  starts.all(start => {
    queued = behind_other_rounds(district, plan, start)
    not is_stranded(district, plan, start)
      and not left_out.could_save_any(district, queued, plan.rounds[start.shift].planned, waiting)
  })
}

// Says whether one of these farms could be saved by passing a whole sheet to an idle shift, where
// neither shift has begun or takes over milk.
fn idles_needlessly(district: District, plan: Plan, starts: [Start], farms: [Int]) -> Bool {
  fresh = starts.filter(start => start.aboard == 0 and plan.rounds[start.shift].done.is_empty())
  idle = fresh.filter(start => plan.rounds[start.shift].planned.is_empty())
  if idle.is_empty() or farms.is_empty() { return false }

  unloads = plan.rounds.flat_map(round => unloads_in(round.planned))
  fresh.any(start => {
    planned = plan.rounds[start.shift].planned
    if planned.is_empty() { return false }
    busy = behind(district, plan, start, unloads)
    left_out.could_save_by_passing_on(district, busy, planned, idle, farms)
  })
}

// Returns each shift that has a working tanker to drive, and hasn't been relieved by a later one.
fn open_shifts(district: District, situation: Situation, plan: Plan) -> List<Start> {
  var starts = List<Start>()
  for index, tanker in district.tankers {
    if situation.broken_tankers.has(index) { continue }
    shifts = district.shifts_of(index)
    var day = List<Step>()
    for at, shift in shifts {
      round = plan.rounds[shift]
      day.extend(round.done)
      start = start_after(district, situation.now, shift, day, round.done)
      day.extend(round.planned)

      if shifts[at + 1..].any(later => not plan.rounds[later].done.is_empty()) { continue }
      if round.done.is_empty() and start.place != tanker.yard { continue }
      starts.push(start)
    }
  }

  starts
}

// `day` is all that the tanker has done, and `done` is this shift's part of it.
fn start_after(district: District, now: Int, shift: Int, day: [Step], done: [Step]) -> Start {
  terms = district.shifts[shift]
  (driven, on_duty_from) = since_last_break(terms.breaks, done)
  Start {
    shift,
    place: place_after(district.tanker_of(shift).yard, day),
    time: ready_after(now, terms, day),
    aboard: litres_aboard(day),
    driven,
    on_duty_from,
  }
}

fn respects_the_past(district: District, situation: Situation, plan: Plan) -> Bool {
  every shift, round in plan.rounds {
    round.done == situation.rounds[shift].done
      and round.planned.all(step => step.start >= situation.now)
      and (round.planned.is_empty()
        or not situation.broken_tankers.has(district.shifts[shift].tanker))
  }
}

fn accounts_for_every_farm(district: District, plan: Plan) -> Bool {
  plan.left_out.all(entry => 0 <= entry.farm < district.farms.size)
    and every farm in 0..district.farms.size {
      is_collected = plan.rounds.any(round => {
        round.done.any(step => step.task == :pickup(farm) and not step.is_cut_short)
      })

      pickups = plan.rounds.sum(round => pickups_at(farm, round.planned))
      pickups + plan.left_out.count(entry => entry.farm == farm) == if is_collected { 0 } else { 1 }
    }
}

fn pickups_at(farm: Int, steps: [Step]) -> Int { steps.count(step => step.task == :pickup(farm)) }

// Follows one tanker through all of its shifts.
fn is_day_drivable(district: District, situation: Situation, plan: Plan, tanker: Int) -> Bool {
  var day = List<Step>(), has_planned_steps = false
  for shift in district.shifts_of(tanker) {
    round = plan.rounds[shift]
    if has_planned_steps and not round.done.is_empty() { return false }
    if not round.planned.is_empty() {
      if not is_round_drivable(district, situation.now, district.shifts[shift], day, round) {
        return false
      }

      has_planned_steps = true
    }

    day.extend(round.done)
    day.extend(round.planned)
  }

  yard = district.tankers[tanker].yard
  is_broken = situation.broken_tankers.has(tanker)
  (place, litres) = (place_after(yard, day), litres_aboard(day))
  reports = plan.stranded.filter(report => report.tanker == tanker)
  if not is_broken and place == yard and litres == 0 { return reports.is_empty() }
  [report] = reports else return false
  report.is_broken == is_broken
    and report.place == place
    and report.litres == litres
    and report.farms.sorted() == farms_aboard(day)
}

// `earlier` is what the tanker does in its earlier shifts.
fn is_round_drivable(
  district: District,
  now: Int,
  shift: Shift,
  earlier: [Step],
  round: Round,
) -> Bool {
  yard = district.tankers[shift.tanker].yard
  if round.done.is_empty() and place_after(yard, earlier) != yard { return false }

  day = (copy earlier) + round.done + round.planned
  for at in earlier.size + round.done.size..day.size {
    if not is_possible(district, shift, day[..at], day[at]) { return false }
    ready = ready_after(now, shift, day[..at])
    if not keeps_breaks(shift.breaks, day[earlier.size..at], ready, day[at]) { return false }
  }

  // `does_what_it_can` judges whether it's right to bring milk home.
  place_after(yard, day) == yard and (litres_aboard(day) == 0 or is_only_a_drive(round.planned))
}

// Says whether a tanker can take this step next, given all that it has done before.
fn is_possible(district: District, shift: Shift, before: [Step], step: Step) -> Bool {
  if not (shift.hours.start <= step.start <= step.end) { return false }
  if before.last() is some(previous) and step.start < previous.end { return false }
  if not (0 <= step.place < district.travel.size) { return false }
  if step.is_cut_short { return false }

  tanker = district.tankers[shift.tanker]
  here = place_after(tanker.yard, before)
  match step.task {
    :drive => step.litres == 0 and step.end - step.start >= district.travel[here][step.place]
    :rest => step.litres == 0 and step.place == here
    :pickup(farm) => {
      step.place == here
        and litres_aboard(before) + step.litres <= tanker.capacity
        and 0 <= farm < district.farms.size
        and suits_farm(district.farms[farm], step)
    }
    :unload(plant) => {
      step.place == here
        and step.litres == litres_aboard(before)
        and 0 <= plant < district.plants.size
        and suits_plant(district.plants[plant], step)
    }
  }
}

fn suits_farm(farm: Farm, step: Step) -> Bool {
  step.place == farm.place
    and step.litres == farm.litres
    and step.end - step.start >= farm.pumping
    and step.end <= farm.spoils_at
    and farm.milkings.all(milking => min(step.end, milking.end) <= max(step.start, milking.start))
}

fn suits_plant(plant: Plant, step: Step) -> Bool {
  step.place == plant.place
    and step.end - step.start >= plant.unloading
    and every minute in step.start..step.end {
      plant.hours.any(open => open.start <= minute < open.end)
    }
}

// Says whether a driver may take this step next, given the earlier steps of the shift. It couldn't
// have begun before `ready`.
fn keeps_breaks(rule: BreakRule, before: [Step], ready: Int, step: Step) -> Bool {
  claim result
    == is_in_time(rule, driven_after(rule, 0, before), duty_after(rule, none, before), ready, step)

  // Wherever a stretch of work with no break in it begins, it stays within the limit on driving.
  claim if result
      and not is_break(rule, step)
      and before.all(earlier => earlier.start <= earlier.end) {
    every from in 0..before.size {
      if not before[from..].any(earlier => is_break(rule, earlier)) {
        before[from..].sum(earlier => driving_in(earlier)) + driving_in(step) <= rule.max_driving
      }
    }
  }

  // It stays within the limit on duty too, with all of its waits.
  claim if result and not is_full_break(rule, step) and is_in_order(before) {
    every from in 0..before.size {
      if not before[from..].any(earlier => is_full_break(rule, earlier)) {
        step.end - before[from].start <= rule.max_duty
      }
    }
  }

  // Nor is a driver ever kept waiting beyond that limit, even for a break.
  claim if result and step.start > ready and is_in_order(before) and step.start <= step.end {
    every from in 0..before.size {
      if not before[from..].any(earlier => is_full_break(rule, earlier)) {
        step.start - before[from].start <= rule.max_duty
      }
    }
  }

  (driven, on_duty_from) = since_last_break(rule, before)
  due = (on_duty_from else step.start) + rule.max_duty

  // In a replan, a driver may be overdue already, and then has to rest at once.
  if is_break(rule, step) { return step.start <= max(due, ready) }
  driven + driving_in(step) <= rule.max_driving and step.end <= due
}

spec fn is_in_order(steps: [Step]) -> Bool {
  steps.all(step => step.start <= step.end)
    and every at in 1..steps.size { steps[at - 1].end <= steps[at].start }
}

// Returns the driving since a shift's last break, and when that stretch of duty began.
fn since_last_break(rule: BreakRule, before: [Step]) -> (Int, Int?) {
  claim result.0 == driven_after(rule, 0, before) and result.1 == duty_after(rule, none, before)

  var on_duty_from: Int? = none, driven = 0
  for at, earlier in before {
    invariant on_duty_from == duty_after(rule, none, before[..at])
    invariant if before.all(other => other.start <= other.end) {
      every from in 0..=at {
        if not before[from..at].any(other => is_break(rule, other)) {
          before[from..at].sum(other => driving_in(other)) <= driven
        }
      }
    }

    if on_duty_from is none { on_duty_from = earlier.start }
    driven += driving_in(earlier)
    if is_break(rule, earlier) { (on_duty_from, driven) = (earlier.end, 0) }
  }

  (driven, on_duty_from)
}

fn is_break(rule: BreakRule, step: Step) -> Bool {
  step.task is :rest and step.end - step.start >= rule.length
}

fn driving_in(step: Step) -> Int {
  if step.task is :drive { step.end - step.start } else { 0 }
}

fn place_after(yard: Int, steps: [Step]) -> Int { steps.last()?.place else yard }

// Returns the soonest that a shift's next planned step could begin.
fn ready_after(now: Int, shift: Shift, steps: [Step]) -> Int {
  max(max(now, shift.hours.start), steps.last()?.end else now)
}

// What a step's meter shows going into the tank, or below zero, out of it.
spec fn metered_in(step: Step) -> Int {
  match step.task {
    :pickup(_) => step.litres
    :unload(_) => -Int(step.litres)
    :drive | :rest => 0
  }
}

fn litres_aboard(steps: [Step]) -> Int {
  claim result == aboard_after(0, steps)

  // No milk is forgotten: all that was pumped in since any step, and wasn't pumped out, is counted
  // until an unload runs to its end.
  claim every from in 0..=steps.size {
    if not steps[from..].any(step => step.task is :unload(_) and not step.is_cut_short) {
      steps[from..].sum(step => metered_in(step)) <= result
    }
  }

  var litres = 0
  for step in steps { litres = litres_after(litres, step) }
  litres
}

fn litres_after(litres: Int, step: Step) -> Int {
  match step.task {
    :pickup(_) => litres + step.litres
    :unload(_) => if step.is_cut_short { max(litres - step.litres, 0) } else { 0 }
    :drive | :rest => litres
  }
}

// Returns the farms whose milk is in the tank after these steps, in order and once each.
fn farms_aboard(steps: [Step]) -> List<Int> {
  // They're the farms that have given any milk since the tank was last empty.
  claim any from in 0..=steps.size {
    was_last_empty(steps, from, steps.size)
      and every farm: Int { result.has(farm) == gave_milk(farm, steps[from..]) }
  }

  var farms = List<Int>(), litres = 0
  spec var since = 0
  for at, step in steps {
    invariant litres == aboard_after(0, steps[..at]) and litres >= 0
    invariant 0 <= since <= at and was_last_empty(steps, since, at)
    invariant every farm: Int { farms.has(farm) == gave_milk(farm, steps[since..at]) }

    litres = litres_after(litres, step)
    if step.task is :pickup(farm) and step.litres > 0 { farms.push_unique(farm) }
    if litres == 0 {
      farms.clear()
      spec since = at + 1
    }
  }

  farms.sorted()
}

// The tank is empty after `from` steps, and not again up to `to`.
spec fn was_last_empty(steps: [Step], from: Int, to: Int) -> Bool {
  aboard_after(0, steps[..from]) == 0
    and every until in from + 1..=to { aboard_after(0, steps[..until]) > 0 }
}

spec fn gave_milk(farm: Int, steps: [Step]) -> Bool {
  steps.any(step => step.task == :pickup(farm) and step.litres > 0)
}
