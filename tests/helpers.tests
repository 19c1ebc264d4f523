// Ways to plan a day, and to read the plan, that the tests in this folder share.

import /milkround
import /model/district { District, Minute }
import /model/options { Options, Progress }
import /model/timetable { Plan, Situation, Step }

const full_search = Options {}.iterations

// Makes a test run once with the full search, and once with none.
pub fn both_ways() -> Int { each(full_search, 0) }

pub fn planned(district: District, iterations: Int = full_search) -> Plan {
  milkround.plan(district, Options { iterations }, _ => true)
}

// Returns a replan and its last report of progress, which has to count all of the plan's driving.
pub fn reported(
  district: District,
  situation: Situation,
  iterations: Int = 200,
) -> (Plan, Progress) {
  var heard: Progress? = none
  plan = milkround.replan(district, situation, Options { iterations }, progress => {
    heard = progress
    true
  })

  last = heard else panic("the first plan is always reported")
  drives = plan.rounds.flat_map(round => round.planned.filter(step => step.task is :drive))
  expect last.driving == drives.sum(step => step.end - step.start)
  (plan, last)
}

pub fn replanned(district: District, situation: Situation, iterations: Int = 200) -> Plan {
  reported(district, situation, iterations).0
}

pub fn replanned_both_ways(district: District, situation: Situation) -> Plan {
  replanned(district, situation, both_ways())
}

// The first shift has done these steps, and no other has begun.
pub fn after(district: District, now: Minute, done: [Step]) -> Situation {
  var situation = Situation { ..Situation.before_the_day(district), now }
  situation.rounds[0].done = done
  situation
}

pub fn sheets(plan: Plan) -> List<List<Step>> { plan.rounds.map(round => round.planned) }
