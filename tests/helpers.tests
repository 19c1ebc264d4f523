// Ways to plan a day, follow the plan and read it, which the tests in this folder share.

import random
import /milkround
import /model/district { District, Minute }
import /model/options { Options, Progress }
import /model/timetable { Plan, Situation, Step }

pub const full_search = Options {}.iterations

// Makes a test run once with the full search, and once with none.
pub fn both_ways() -> Int { each(full_search, 0) }

pub fn planned(district: District, iterations: Int = full_search) -> Plan {
  milkround.plan(district, Options { iterations }, _ => true)
}

// Returns a replan and its last report of progress, which has to count all of the plan's driving.
pub fn reported(
  district: District,
  situation: Situation,
  iterations: Int = 200,
) -> (Plan, Progress) {
  var heard: Progress? = none
  plan = milkround.replan(district, situation, Options { iterations }, progress => {
    heard = progress
    true
  })

  last = heard else panic("the first plan is always reported")
  drives = plan.rounds.flat_map(round => round.planned.filter(step => step.task is :drive))
  expect last.driving == drives.sum(step => step.end - step.start)
  (plan, last)
}

pub fn replanned(district: District, situation: Situation, iterations: Int = 200) -> Plan {
  reported(district, situation, iterations).0
}

pub fn replanned_both_ways(district: District, situation: Situation) -> Plan {
  replanned(district, situation, both_ways())
}

// The first shift has done these steps, and no other has begun.
pub fn after(district: District, now: Minute, done: [Step]) -> Situation {
  var situation = Situation { ..Situation.before_the_day(district), now }
  situation.rounds[0].done = done
  situation
}

// Follows a plan until `now`. Each tanker runs late by up to `delay` at each step.
pub fn followed(
  district: District,
  plan: Plan,
  now: Minute,
  delay: Int,
  edit rng: random.Rng,
) -> Situation {
  var rounds = copy plan.rounds
  for tanker in 0..district.tankers.size {
    var late = 0, is_waiting = false
    for shift in district.shifts_of(tanker) {
      edit round = rounds[shift]
      for step in replace(edit round.planned, []) {
        is_waiting = is_waiting or step.start + late > now
        if is_waiting {
          round.planned.push(step)
        } else {
          start = step.start + late
          late += rng.between(0, delay)
          round.done.push(Step { ..step, start, end: step.end + late })
        }
      }
    }
  }

  Situation { now, rounds }
}

pub fn on_time(district: District, plan: Plan, now: Minute) -> Situation {
  var rng = random.new(0)
  followed(district, plan, now, 0, edit rng)
}

pub fn litres_stranded(plan: Plan) -> Int { plan.stranded.sum(report => report.litres) }

pub fn sheets(plan: Plan) -> List<List<Step>> { plan.rounds.map(round => round.planned) }
