// The terms in which claims state the rules on breaks, hours, tanks and bays. None of this runs.
//
// Both the check and the planner are proved against these, and neither is defined by the other.

import ./district { BreakRule, Plant, Shift }
import ./timetable { Round, Step }

pub spec fn is_full_break(rule: BreakRule, step: Step) -> Bool {
  step.task is :rest and step.end - step.start >= rule.length
}

pub spec fn at_the_wheel(step: Step) -> Int {
  if step.task is :drive { step.end - step.start } else { 0 }
}

// The driving since the last break, for a driver who had `driven` before these steps.
pub spec fn driven_after(rule: BreakRule, driven: Int, steps: [Step]) -> Int {
  last = steps.last() else return driven
  if is_full_break(rule, last) { return 0 }
  driven_after(rule, driven, steps[..steps.size - 1]) + at_the_wheel(last)
}

// When the last break ended, or else when duty began. It's none until the first step.
pub spec fn duty_after(rule: BreakRule, on_duty_from: Int?, steps: [Step]) -> Int? {
  last = steps.last() else return on_duty_from
  if is_full_break(rule, last) { return last.end }
  some(duty_after(rule, on_duty_from, steps[..steps.size - 1]) else last.start)
}

// The milk in a tank that held `aboard` before these steps.
pub spec fn aboard_after(aboard: Int, steps: [Step]) -> Int {
  last = steps.last() else return aboard
  before = aboard_after(aboard, steps[..steps.size - 1])
  match last.task {
    :pickup(_) => before + last.litres
    :unload(_) => if last.is_cut_short and last.litres < before { before - last.litres } else { 0 }
    :drive | :rest => before
  }
}

// Says whether a driver may take a step, given the driving and the duty since the last break.
// `ready` is the soonest that the step could begin. A break is only late if it was put off.
pub spec fn is_in_time(
  rule: BreakRule,
  driven: Int,
  on_duty_from: Int?,
  ready: Int,
  step: Step,
) -> Bool {
  due = (on_duty_from else step.start) + rule.max_duty
  if is_full_break(rule, step) { return step.start <= max(due, ready) }
  driven + at_the_wheel(step) <= rule.max_driving and step.end <= due
}

// No driver is kept beyond the overtime that the shift allows.
pub spec fn is_within_overtime(shifts: [Shift], rounds: [Round]) -> Bool {
  rounds.size == shifts.size and every index, shift in shifts {
    every step in rounds[index].planned { step.end - shift.hours.end <= max(shift.overtime, 0) }
  }
}

// A round ends within ordinary hours if it collects any farm, or its shift hasn't begun.
pub spec fn is_overtime_only_to_finish(shifts: [Shift], rounds: [Round]) -> Bool {
  rounds.size == shifts.size and every index, round in rounds {
    if round.done.is_empty() or round.planned.any(step => step.task is :pickup(_)) {
      every step in round.planned { step.end <= shifts[index].hours.end }
    }
  }
}

pub spec fn holds_bay(step: Step, plant: Int, minute: Int) -> Bool {
  step.task == :unload(plant) and step.start <= minute < step.end
}

// At no minute of a planned unload does its plant have more unloads and bookings than bays.
pub spec fn has_enough_bays(plants: [Plant], rounds: [Round]) -> Bool {
  every index, plant in plants {
    every minute: Int {
      if plant.bays != 0
          and rounds.any(round => round.planned.any(step => holds_bay(step, index, minute))) {
        plant.bookings.count(span => span.start <= minute < span.end)
            + unloads_at(rounds, index, minute)
          <= plant.bays
      }
    }
  }
}

pub spec fn unloads_at(rounds: [Round], plant: Int, minute: Int) -> Int {
  rounds.sum(round => (round.done + round.planned).count(step => holds_bay(step, plant, minute)))
}

// Counting on from a shift's completed steps is the same as counting from its start.
pub proof fn count_on(rule: BreakRule, done: [Step], steps: [Step]) {
  claim driven_after(rule, 0, done + steps)
    == driven_after(rule, driven_after(rule, 0, done), steps)
  claim duty_after(rule, none, done + steps)
    == duty_after(rule, duty_after(rule, none, done), steps)
}
