// Judges whether a plan does all that it can. Otherwise it could keep every other rule by doing
// nothing. This shares no logic with the planner.

part hand_over, overtime

import ./crowding { unloads_in }
import ./district { District, Span, max_minutes }
import ./left_out
import ./tally {
  is_on_overtime, is_only_a_drive, litres_aboard, place_after, ready_after, since_last_break,
}
import ./timetable { Plan, Situation, Step, Task }
import ./trial { Limits, Start }

// The plan has to be one that can be driven.
pub fn does_all_it_can(district: District, situation: Situation, plan: Plan) -> Bool {
  inquiry = Inquiry { district, situation, plan, starts: open_shifts(district, situation, plan) }
  first_calls = inquiry.first_calls()
  var available = List<Start>()
  for start in inquiry.starts {
    queued = inquiry.queued(start, first_calls)
    role = inquiry.role_of(queued)
    if not inquiry.is_justified(role, queued) { return false }
    if role is :available { available.push(start) }
  }

  waiting = plan.left_out.filter(entry => entry.reason is :no_room).map(entry => entry.farm)
  inquiry.gives_true_reasons(available)
    and not inquiry.could_save_by_handover(available, waiting)
    and not inquiry.could_save_by_small_change(available, waiting)
}

// A plan, and what it's judged against.
type Inquiry {
  district: read District,
  situation: read Situation,
  plan: read Plan,
  // One for each shift that could still be given steps.
  starts: List<Start>,
}

// What a plan makes of a shift. One that's stuck has no steps, and can't finish within its hours.
type Role = on_overtime | brings_milk_home | available | stuck

fn Inquiry.role_of(self, queued: Start) -> Role {
  planned = @planned(queued)
  if is_on_overtime(@district.shifts[queued.shift], planned) { return :on_overtime }
  if queued.aboard > 0 and is_only_a_drive(planned) { return :brings_milk_home }
  if planned.size > 0 or trial.can_finish(@district, queued, [], queued.aboard > 0) {
    return :available
  }

  :stuck
}

fn Inquiry.is_justified(self, role: Role, queued: Start) -> Bool {
  match role {
    :on_overtime => @is_last_resort(queued)
    :brings_milk_home => @has_to_bring_milk_home(queued)
    :available => not @is_stranded(queued)
    :stuck => not @could_still_get_home(queued)
  }
}

// Milk is only brought home by a shift that can't unload it, and the plan has to unload it later.
fn Inquiry.has_to_bring_milk_home(self, queued: Start) -> Bool {
  not @is_stranded(queued)
    and not trial.can_finish(@district, queued, [], true)
    and @is_drive_home_printed_or_possible(queued)
}

// The later shift's straight trip only has to fit around bookings and records. Those grow as the
// day goes on, so a drive home that's already printed doesn't need that trip.
fn Inquiry.is_drive_home_printed_or_possible(self, start: Start) -> Bool {
  is_only_a_drive(@printed(start)) or can_bring_milk_home(@district, @behind(start, []))
}

// A shift has to bring its milk home if it can, and use its overtime if that saves its tanker.
fn Inquiry.could_still_get_home(self, queued: Start) -> Bool {
  can_bring_milk_home(@district, queued)
    or (@is_stranded(queued) and can_get_home(@district, @staying_on(queued)))
}

// A reason is about the farm alone, so the other rounds' planned unloads don't count.
fn Inquiry.gives_true_reasons(self, available: [Start]) -> Bool {
  alone = available.map(start => @behind(start, []))
  @plan.left_out.all(entry => entry.reason == left_out.true_reason(@district, alone, entry.farm))
}

fn Inquiry.could_save_by_small_change(self, available: [Start], farms: [Int]) -> Bool {
  available.any(start => {
    left_out.could_save_any(@district, @behind_other_rounds(start), @planned(start), farms)
  })
}

fn can_get_home(district: District, start: Start) -> Bool {
  trial.can_finish(district, start, [], start.aboard > 0) or can_bring_milk_home(district, start)
}

// Says whether a shift can drive its milk straight home, for a later shift that can drive it
// straight to a plant and home.
fn can_bring_milk_home(district: District, start: Start) -> Bool {
  yard = district.tanker_of(start.shift).yard
  if start.aboard == 0 or start.place == yard { return false }

  // The load makes no difference to the drive.
  home = trial.soonest_home(district, Start { ..start, aboard: 0 }, []) else return false
  can_later_shift_unload(district, start, home)
}

// Says whether a later shift can drive a start's milk straight to a plant and home, if the tanker
// is at the yard from this minute.
fn can_later_shift_unload(district: District, start: Start, home: Int) -> Bool {
  yard = district.tanker_of(start.shift).yard
  shifts = district.shifts_of(district.shifts[start.shift].tanker)
  at = shifts.find(start.shift) else panic("a shift is one of its tanker's")
  shifts[at + 1..].any(shift => {
    time = max(district.shifts[shift].hours.start, home)
    later = Start {
      shift,
      place: yard,
      time,
      aboard: start.aboard,
      full_spans: copy start.full_spans,
    }

    trial.can_finish(district, later, [], true)
  })
}

// Puts a start behind the unloads that it has to wait for. No tanker is stranded for the sake of
// milk that's still at a farm, so a stranded load only waits for the first calls.
fn Inquiry.queued(self, start: Start, first_calls: [Step]) -> Start {
  if start.aboard > 0 and @is_stranded(start) { return @behind(start, first_calls) }
  @behind_other_rounds(start)
}

// Returns the unloads that the loaded tankers need to get home.
fn Inquiry.first_calls(self) -> List<Step> {
  @starts.filter(start => start.aboard > 0).flat_map(start => @unloads_to_get_home(start))
}

// A round that couldn't simply drive home needs its first unload, and the others only if it
// couldn't drive straight home from that one.
fn Inquiry.unloads_to_get_home(self, start: Start) -> List<Step> {
  round = @plan.rounds[start.shift]
  at = round.planned.find_where(step => step.task is :unload(_)) else return []
  first = round.planned[at]
  (driven, on_duty_from) =
    since_last_break(@district.shifts[start.shift].breaks, round.done + round.planned[..=at])
  emptied = Start { shift: start.shift, place: first.place, time: first.end, driven, on_duty_from }
  if trial.can_drive(@district, emptied, []) { [first] } else { unloads_in(round.planned) }
}

// Leaves a start only the bays that are free of bookings, recorded unloads and these planned ones.
fn Inquiry.behind(self, start: Start, planned: [Step]) -> Start {
  recorded = @plan.rounds.flat_map(round => unloads_in(round.done))
  Start { ..start, full_spans: crowding.full_spans(@district, recorded + planned) }
}

fn Inquiry.behind_other_rounds(self, start: Start) -> Start {
  var unloads = List<Step>()
  for shift, round in @plan.rounds {
    if shift != start.shift { unloads.append(unloads_in(round.planned)) }
  }

  @behind(start, unloads)
}

fn Inquiry.is_stranded(self, start: Start) -> Bool {
  @plan.stranded.any(report => report.tanker == @district.shifts[start.shift].tanker)
}

fn Inquiry.has_begun(self, start: Start) -> Bool { not @plan.rounds[start.shift].done.is_empty() }

fn Inquiry.planned(self, start: Start) -> [Step] { @plan.rounds[start.shift].planned }

// Returns what's left of the sheet that was handed in for a shift.
fn Inquiry.printed(self, start: Start) -> [Step] { @situation.rounds[start.shift].planned }

// Returns each shift that has a working tanker to drive, unless a later one of its shifts has
// begun.
fn open_shifts(district: District, situation: Situation, plan: Plan) -> List<Start> {
  var starts = List<Start>()
  for index, tanker in district.tankers {
    if situation.broken_tankers.has(index) { continue }
    shifts = district.shifts_of(index)
    var day = List<Step>()
    for at, shift in shifts {
      round = plan.rounds[shift]
      day.extend(round.done)
      start = start_after(district, situation.now, shift, day, round.done)
      day.extend(round.planned)

      if shifts[at + 1..].any(later => not plan.rounds[later].done.is_empty()) { continue }
      if round.done.is_empty() and start.place != tanker.yard { continue }
      starts.push(start)
    }
  }

  starts
}

// `day` is all that the tanker has done, and `done` is this shift's part of it.
fn start_after(district: District, now: Int, shift: Int, day: [Step], done: [Step]) -> Start {
  terms = district.shifts[shift]
  (driven, on_duty_from) = since_last_break(terms.breaks, done)
  Start {
    shift,
    place: place_after(district.tanker_of(shift).yard, day),
    time: ready_after(now, terms, day),
    aboard: litres_aboard(day),
    driven,
    on_duty_from,
  }
}
