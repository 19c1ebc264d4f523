// Reads off what some steps add up to: the load, the place, and the work since the last break.
//
// This is for judging the planner, so it shares no logic with it.

import ./district { BreakRule, Shift }
import ./terms { aboard_after, driven_after, duty_after }
import ./timetable { Step }

pub fn is_on_overtime(shift: Shift, planned: [Step]) -> Bool {
  planned.any(step => step.end > shift.hours.end)
}

// A break may come before it.
pub fn is_only_a_drive(steps: [Step]) -> Bool {
  steps.map(step => step.task) is [:drive] | [:rest, :drive]
}

// Returns the driving since a shift's last break, and when that stretch of duty began.
pub fn since_last_break(rule: BreakRule, before: [Step]) -> (Int, Int?) {
  claim result.0 == driven_after(rule, 0, before) and result.1 == duty_after(rule, none, before)

  var on_duty_from: Int? = none, driven = 0
  for at, earlier in before {
    invariant on_duty_from == duty_after(rule, none, before[..at])
    invariant if before.all(other => other.start <= other.end) {
      every from in 0..=at {
        if not before[from..at].any(other => is_break(rule, other)) {
          before[from..at].sum(other => driving_in(other)) <= driven
        }
      }
    }

    if on_duty_from is none { on_duty_from = earlier.start }
    driven += driving_in(earlier)
    if is_break(rule, earlier) { (on_duty_from, driven) = (earlier.end, 0) }
  }

  (driven, on_duty_from)
}

pub fn is_break(rule: BreakRule, step: Step) -> Bool {
  step.task is :rest and step.end - step.start >= rule.length
}

pub fn driving_in(step: Step) -> Int {
  if step.task is :drive { step.end - step.start } else { 0 }
}

pub fn place_after(yard: Int, steps: [Step]) -> Int { steps.last()?.place else yard }

// Returns the soonest that a shift's next planned step could begin.
pub fn ready_after(now: Int, shift: Shift, steps: [Step]) -> Int {
  max(max(now, shift.hours.start), steps.last()?.end else now)
}

// What a step's meter shows going into the tank, or below zero, out of it.
spec fn metered_in(step: Step) -> Int {
  match step.task {
    :pickup(_) => step.litres
    :unload(_) => -Int(step.litres)
    :drive | :rest => 0
  }
}

pub fn litres_aboard(steps: [Step]) -> Int {
  claim result == aboard_after(0, steps)

  // No milk is forgotten: all that was pumped in since any step, and wasn't pumped out, is counted
  // until an unload runs to its end.
  claim every from in 0..=steps.size {
    if not steps[from..].any(step => step.task is :unload(_) and not step.is_cut_short) {
      steps[from..].sum(step => metered_in(step)) <= result
    }
  }

  var litres = 0
  for step in steps { litres = litres_after(litres, step) }
  litres
}

fn litres_after(litres: Int, step: Step) -> Int {
  match step.task {
    :pickup(_) => litres + step.litres
    :unload(_) => if step.is_cut_short { max(litres - step.litres, 0) } else { 0 }
    :drive | :rest => litres
  }
}

// Returns the farms whose milk is in the tank after these steps, in order and once each.
pub fn farms_aboard(steps: [Step]) -> List<Int> {
  // They're the farms that have given any milk since the tank was last empty.
  claim any from in 0..=steps.size {
    was_last_empty(steps, from, steps.size)
      and every farm: Int { result.has(farm) == gave_milk(farm, steps[from..]) }
  }

  var farms = List<Int>(), litres = 0
  spec var since = 0
  for at, step in steps {
    invariant litres == aboard_after(0, steps[..at]) and litres >= 0
    invariant 0 <= since <= at and was_last_empty(steps, since, at)
    invariant every farm: Int { farms.has(farm) == gave_milk(farm, steps[since..at]) }

    litres = litres_after(litres, step)
    if step.task is :pickup(farm) and step.litres > 0 { farms.push_unique(farm) }
    if litres == 0 {
      farms.clear()
      spec since = at + 1
    }
  }

  farms.sorted()
}

// The tank is empty after `from` steps, and not again up to `to`.
spec fn was_last_empty(steps: [Step], from: Int, to: Int) -> Bool {
  aboard_after(0, steps[..from]) == 0
    and every until in from + 1..=to { aboard_after(0, steps[..until]) > 0 }
}

spec fn gave_milk(farm: Int, steps: [Step]) -> Bool {
  steps.any(step => step.task == :pickup(farm) and step.litres > 0)
}
