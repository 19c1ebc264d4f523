// Plans a dairy cooperative's tanker rounds.

import ./model/district { District }
import ./model/rules
import ./model/timetable { Plan, Reason }
import ./model/validate { InvalidInput }
import ./planner/draft { Draft }
import ./planner/job { Job }

// Plans a day's rounds.
export fn plan(district: District) -> Plan fails InvalidInput {
  claim if succeeds { rules.is_sound(district, result) }

  validate.check_district(district)
  job = Job(district)
  found = Draft.first(job).to_plan(job)
  if not rules.is_sound(district, found) { panic("the planner broke one of its own rules") }
  found
}

export fn reason_text(reason: Reason) -> Str { reason.words }

export fn invalid_input_text(problem: InvalidInput) -> Text { "{problem}" }
