// Plans a dairy cooperative's tanker rounds.

import ./model/district { District }
import ./model/options { Options, Progress }
import ./model/past
import ./model/rules
import ./model/terms
import ./model/timetable { Plan, Reason, Situation }
import ./model/validate { InvalidInput }
import ./planner/draft { Draft }
import ./planner/job { Job }
import ./planner/search

// Plans a day's rounds. `watch` hears of the first plan, and then of the best so far after every
// 100 iterations. If it returns false, the search stops, and that plan is the answer.
export fn plan(district: District, options: Options, watch: fn(Progress) -> Bool) -> Plan
    fails InvalidInput {
  claim if succeeds {
    rules.is_sound(district, Situation.before_the_day(district), result)
  }

  replan(district, Situation.before_the_day(district), options, watch)
}

// Plans the rest of a day that's under way. The district may have changed since the last plan, as
// long as its items keep their positions.
export fn replan(
  district: District,
  situation: Situation,
  options: Options,
  watch: fn(Progress) -> Bool,
) -> Plan fails InvalidInput {
  claim if succeeds { rules.is_sound(district, situation, result) }
  claim if succeeds { terms.has_enough_bays(district.plants, result.rounds) }
  claim if succeeds { terms.is_within_overtime(district.shifts, result.rounds) }
  claim if succeeds {
    terms.is_overtime_only_to_finish(district.shifts, result.rounds)
  }

  claim if succeeds {
    every shift, round in result.rounds { round.done == situation.rounds[shift].done }
  }

  validate.check_district(district)
  validate.check_situation(district, situation)

  found =
    best_plan(past.dropped_from(district, situation.now) else district, situation, options, watch)
  if not rules.is_sound(district, situation, found) {
    panic("the planner broke one of its own rules")
  }

  found
}

fn best_plan(
  district: District,
  situation: Situation,
  options: Options,
  watch: fn(Progress) -> Bool,
) -> Plan {
  var job = Job(district, situation, options)
  best = search.improve(edit job, Draft.first(job), options, watch)
  best.to_plan(job)
}

export fn reason_text(reason: Reason) -> Str { reason.words }

export fn invalid_input_text(problem: InvalidInput) -> Text { "{problem}" }
