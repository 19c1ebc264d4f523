// A replan is no worse than the sheets that it was handed.

import random
import /milkround
import /model/district { District, Litres, Minute, Minutes, Shift, Tanker }
import /model/options { Options }
import /model/samples { drive, pickup, rest, shift_of, straight_road, unload }
import /model/timetable { Plan, Round, Situation, Step }
import ./replan { followed }

fn on_time(district: District, plan: Plan, now: Minute) -> Situation {
  var rng = random.new(0)
  followed(district, plan, now, 0, edit rng)
}

// A replan is also tried with no search.
fn replanned(district: District, situation: Situation) -> Plan {
  milkround.replan(district, situation, each(Options {}, Options { iterations: 0 }), _ => true)
}

// A farm's kilometre and litres, its shift's end and overtime, and when its unload starts.
type Load = (Int, Litres, Minute, Minutes, Minute)

// The plant has one bay. Each tanker has pumped its own farm by minute 300, and has a sheet.
fn queue_of(loads: [Load]) -> (District, Plan) {
  var district = straight_road(loads.map(load => (load.0, load.1))), rounds = List<Round>()
  district.plants[0].bays = 1
  for tanker, (km, litres, ends, overtime, turn) in loads {
    district.tankers.push(Tanker { yard: 0, capacity: 20_000 })
    district.shifts.push(Shift { ..shift_of(tanker, 200, ends), overtime })
    done: List<Step> = [drive(tanker + 1, 290 - km, 290), pickup(tanker, tanker + 1, 290, litres)]
    var planned: List<Step> = [drive(0, 300, 300 + km)]
    if turn - (300 + km) >= 45 { planned.push(rest(0, 300 + km, turn)) }
    planned.push(Step { ..unload(turn, litres), end: turn + 30 })
    rounds.push(Round { done, planned })
  }

  (district, Plan { rounds, left_out: [] })
}

// Returns the minutes of overtime that are planned for each shift.
fn overtime_in(district: District, plan: Plan) -> List<Int> {
  List.filled_by(plan.rounds.size, shift => {
    ends = district.shifts[shift].hours.end
    max((plan.rounds[shift].planned.last()?.end else ends) - ends, 0)
  })
}

test "five tankers that are on time keep their turns, though two are on overtime" {
  (district, plan) = queue_of([
    (20, 5000, 440, 30, 320),
    (40, 3000, 450, 0, 350),
    (50, 4000, 460, 0, 410),
    (10, 5000, 440, 30, 440),
    (60, 5000, 350, 60, 380),
  ])

  situation = on_time(district, plan, 310)
  expect replanned(district, situation) == Plan { rounds: situation.rounds, left_out: [] }
}

test "a driver who's on time isn't put on overtime for nothing" {
  (district, plan) = queue_of([
    (50, 2000, 360, 90, 350),
    (10, 3000, 460, 120, 310),
    (20, 4000, 490, 120, 440),
    (70, 3000, 410, 120, 380),
    (50, 2000, 460, 60, 410),
  ])

  found = replanned(district, on_time(district, plan, 301))
  expect found.stranded.is_empty() and overtime_in(district, found) == [20, 0, 0, 0, 0]
}
