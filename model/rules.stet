// The rules that every plan has to keep, judged from its steps alone.
//
// The planner's answers are checked against these, so they share no logic with it. Keep them
// plain, even where that's slow.

part overtime

import ./crowding { unloads_in }
import ./district { District, Farm }
import ./drivable
import ./left_out
import ./past
import ./tally {
  is_on_overtime, is_only_a_drive, litres_aboard, place_after, ready_after, since_last_break,
}
import ./timetable { Plan, Situation, Step, Task }
import ./trial { Start }

pub fn is_sound(district: District, situation: Situation, plan: Plan) -> Bool {
  if not drivable.keeps_to_the_bays(district.plants, plan.rounds) { return false }
  if not drivable.keeps_to_the_hours(district.shifts, plan.rounds) { return false }
  farms = farms_as_left(district, situation)

  // A changed district needs its own copy of the travel table, which can be large.
  if farms == district.farms { return keeps_rules(district, situation, plan) }
  keeps_rules(District { ..district, farms }, situation, plan)
}

// Returns the farms, with only the litres that the pickups that were cut short have left there.
fn farms_as_left(district: District, situation: Situation) -> List<Farm> {
  cut_short = situation.rounds.flat_map(round => round.done.filter(step => step.is_cut_short))
  List.filled_by(district.farms.size, index => {
    farm = district.farms[index]
    taken = cut_short.sum(step => if step.task == :pickup(index) { Int(step.litres) } else { 0 })
    Farm { ..farm, litres: max(farm.litres - taken, 0) }
  })
}

// From here on, a farm's litres are those that are left.
fn keeps_rules(district: District, situation: Situation, plan: Plan) -> Bool {
  respects_the_past(district, situation, plan)
    and accounts_for_every_farm(district, plan)
    and plan.left_out.map(entry => left_out.lost_at(district.farms[entry.farm])).is_sorted()
    and plan.stranded.all(report => 0 <= report.tanker < district.tankers.size)
    and every tanker in 0..district.tankers.size {
      drivable.is_day_drivable(district, situation, plan, tanker)
    }
    and does_what_it_can(past.dropped_from(district, situation.now) else district, situation, plan)
}

// Without this, a plan could keep every other rule by doing nothing.
fn does_what_it_can(district: District, situation: Situation, plan: Plan) -> Bool {
  starts = open_shifts(district, situation, plan)
  first_calls = starts
    .filter(start => start.aboard > 0)
    .flat_map(start => unloads_to_get_home(district, plan, start))
  var available = List<Start>()
  for start in starts {
    planned = plan.rounds[start.shift].planned
    printed = situation.rounds[start.shift].planned
    if is_on_overtime(district.shifts[start.shift], planned) {
      if not is_last_resort(district, plan, starts, start, printed) { return false }
      continue
    }

    // No tanker is stranded for the sake of milk that's still at a farm.
    queued = if start.aboard > 0 and is_stranded(district, plan, start) {
      behind(district, plan, start, first_calls)
    } else {
      behind_other_rounds(district, plan, start)
    }

    if start.aboard > 0 and is_only_a_drive(planned) {
      // The later shift has a bay for the round that it's really given, or the tanker is stranded.
      if is_stranded(district, plan, start)
          or trial.can_finish(district, queued, [], true)
          or not may_bring_milk_home(district, plan, start, printed) {
        return false
      }
    } else if planned.size > 0 or trial.can_finish(district, queued, [], start.aboard > 0) {
      available.push(start)
    } else if can_bring_milk_home(district, queued) {
      return false
    } else if is_stranded(district, plan, start)
        and can_get_home(district, staying_on(plan, queued)) {
      return false
    }
  }

  has_good_reasons(district, plan, available)
}

// A round that couldn't simply drive home needs its first unload, and the others only if it
// couldn't drive straight home from that one.
fn unloads_to_get_home(district: District, plan: Plan, start: Start) -> List<Step> {
  round = plan.rounds[start.shift]
  at = round.planned.find_where(step => step.task is :unload(_)) else return []
  first = round.planned[at]
  (driven, on_duty_from) =
    since_last_break(district.shifts[start.shift].breaks, round.done + round.planned[..=at])
  emptied = Start { shift: start.shift, place: first.place, time: first.end, driven, on_duty_from }
  if trial.can_drive(district, emptied, []) { [first] } else { unloads_in(round.planned) }
}

fn is_stranded(district: District, plan: Plan, start: Start) -> Bool {
  plan.stranded.any(report => report.tanker == district.shifts[start.shift].tanker)
}

// Leaves a start only the bays that are free of bookings, recorded unloads and these planned ones.
fn behind(district: District, plan: Plan, start: Start, planned: [Step]) -> Start {
  recorded = plan.rounds.flat_map(round => unloads_in(round.done))
  Start { ..start, full_spans: crowding.full_spans(district, recorded + planned) }
}

fn behind_other_rounds(district: District, plan: Plan, start: Start) -> Start {
  var unloads = List<Step>()
  for shift, round in plan.rounds {
    if shift != start.shift { unloads.append(unloads_in(round.planned)) }
  }

  behind(district, plan, start, unloads)
}

// The later shift's straight trip only has to fit around bookings and records. Those grow as the
// day goes on, so a drive home that's already printed doesn't need that trip.
fn may_bring_milk_home(district: District, plan: Plan, start: Start, printed: [Step]) -> Bool {
  is_only_a_drive(printed) or can_bring_milk_home(district, behind(district, plan, start, []))
}

// Says whether a shift can drive its milk straight home, for a later shift that can drive it
// straight to a plant and home.
fn can_bring_milk_home(district: District, start: Start) -> Bool {
  yard = district.tanker_of(start.shift).yard
  if start.aboard == 0 or start.place == yard { return false }

  // The load makes no difference to the drive.
  home = trial.soonest_home(district, Start { ..start, aboard: 0 }, []) else return false
  can_hand_over(district, start, home)
}

// Says whether a later shift can drive a start's milk straight to a plant and home, if the tanker
// is at the yard from this minute.
fn can_hand_over(district: District, start: Start, home: Int) -> Bool {
  yard = district.tanker_of(start.shift).yard
  shifts = district.shifts_of(district.shifts[start.shift].tanker)
  at = shifts.find(start.shift) else panic("a shift is one of its tanker's")
  shifts[at + 1..].any(shift => {
    time = max(district.shifts[shift].hours.start, home)
    later = Start {
      shift,
      place: yard,
      time,
      aboard: start.aboard,
      full_spans: copy start.full_spans,
    }

    trial.can_finish(district, later, [], true)
  })
}

// `starts` has each shift that's available.
fn has_good_reasons(district: District, plan: Plan, starts: [Start]) -> Bool {
  alone = starts.map(start => behind(district, plan, start, []))
  if plan.left_out.any(entry => entry.reason != left_out.true_reason(district, alone, entry.farm)) {
    return false
  }

  waiting = plan.left_out.filter(entry => entry.reason is :no_room).map(entry => entry.farm)
  if idles_needlessly(district, plan, starts, waiting) { return false }
  starts.all(start => {
    queued = behind_other_rounds(district, plan, start)
    not is_stranded(district, plan, start)
      and not left_out.could_save_any(district, queued, plan.rounds[start.shift].planned, waiting)
  })
}

// Says whether one of these farms could be saved by passing a whole sheet to an idle shift, where
// neither shift has begun or takes over milk.
fn idles_needlessly(district: District, plan: Plan, starts: [Start], farms: [Int]) -> Bool {
  fresh = starts.filter(start => start.aboard == 0 and plan.rounds[start.shift].done.is_empty())
  idle = fresh.filter(start => plan.rounds[start.shift].planned.is_empty())
  if idle.is_empty() or farms.is_empty() { return false }

  unloads = plan.rounds.flat_map(round => unloads_in(round.planned))
  fresh.any(start => {
    planned = plan.rounds[start.shift].planned
    if planned.is_empty() { return false }
    busy = behind(district, plan, start, unloads)
    left_out.could_save_by_passing_on(district, busy, planned, idle, farms)
  })
}

// Returns each shift that has a working tanker to drive, and hasn't been relieved by a later one.
fn open_shifts(district: District, situation: Situation, plan: Plan) -> List<Start> {
  var starts = List<Start>()
  for index, tanker in district.tankers {
    if situation.broken_tankers.has(index) { continue }
    shifts = district.shifts_of(index)
    var day = List<Step>()
    for at, shift in shifts {
      round = plan.rounds[shift]
      day.extend(round.done)
      start = start_after(district, situation.now, shift, day, round.done)
      day.extend(round.planned)

      if shifts[at + 1..].any(later => not plan.rounds[later].done.is_empty()) { continue }
      if round.done.is_empty() and start.place != tanker.yard { continue }
      starts.push(start)
    }
  }

  starts
}

// `day` is all that the tanker has done, and `done` is this shift's part of it.
fn start_after(district: District, now: Int, shift: Int, day: [Step], done: [Step]) -> Start {
  terms = district.shifts[shift]
  (driven, on_duty_from) = since_last_break(terms.breaks, done)
  Start {
    shift,
    place: place_after(district.tanker_of(shift).yard, day),
    time: ready_after(now, terms, day),
    aboard: litres_aboard(day),
    driven,
    on_duty_from,
  }
}

fn respects_the_past(district: District, situation: Situation, plan: Plan) -> Bool {
  every shift, round in plan.rounds {
    round.done == situation.rounds[shift].done
      and round.planned.all(step => step.start >= situation.now)
      and (round.planned.is_empty()
        or not situation.broken_tankers.has(district.shifts[shift].tanker))
  }
}

fn accounts_for_every_farm(district: District, plan: Plan) -> Bool {
  plan.left_out.all(entry => 0 <= entry.farm < district.farms.size)
    and every farm in 0..district.farms.size {
      is_collected = plan.rounds.any(round => {
        round.done.any(step => step.task == :pickup(farm) and not step.is_cut_short)
      })

      pickups = plan.rounds.sum(round => pickups_at(farm, round.planned))
      pickups + plan.left_out.count(entry => entry.farm == farm) == if is_collected { 0 } else { 1 }
    }
}

fn pickups_at(farm: Int, steps: [Step]) -> Int { steps.count(step => step.task == :pickup(farm)) }
