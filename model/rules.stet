// The rules that every plan has to keep, judged from its steps alone. drivable.stet judges whether
// it can be driven, and effort.stet whether it does all that it can.
//
// The planner's answers are checked against these, so they share no logic with it. Keep them
// plain, even where that's slow.

import ./district { District, Farm }
import ./drivable
import ./effort
import ./left_out
import ./past
import ./timetable { Plan, Situation, Step }

pub fn is_sound(district: District, situation: Situation, plan: Plan) -> Bool {
  if not drivable.keeps_to_the_bays(district.plants, plan.rounds) { return false }
  if not drivable.keeps_to_the_hours(district.shifts, plan.rounds) { return false }
  farms = farms_as_left(district, situation)

  // A changed district needs its own copy of the travel table, which can be large.
  if farms == district.farms { return keeps_rules(district, situation, plan) }
  keeps_rules(District { ..district, farms }, situation, plan)
}

// Returns the farms, with only the litres that the pickups that were cut short have left there.
fn farms_as_left(district: District, situation: Situation) -> List<Farm> {
  cut_short = situation.rounds.flat_map(round => round.done.filter(step => step.is_cut_short))
  List.filled_by(district.farms.size, index => {
    farm = district.farms[index]
    taken = cut_short.sum(step => if step.task == :pickup(index) { Int(step.litres) } else { 0 })
    Farm { ..farm, litres: max(farm.litres - taken, 0) }
  })
}

// From here on, a farm's litres are those that are left.
fn keeps_rules(district: District, situation: Situation, plan: Plan) -> Bool {
  respects_the_past(district, situation, plan)
    and accounts_for_every_farm(district, plan)
    and plan.left_out.map(entry => left_out.lost_at(district.farms[entry.farm])).is_sorted()
    and plan.stranded.all(report => 0 <= report.tanker < district.tankers.size)
    and every tanker in 0..district.tankers.size {
      drivable.is_day_drivable(district, situation, plan, tanker)
    }
    and effort.does_all_it_can(
      past.dropped_from(district, situation.now) else district,
      situation,
      plan,
    )
}

fn respects_the_past(district: District, situation: Situation, plan: Plan) -> Bool {
  every shift, round in plan.rounds {
    round.done == situation.rounds[shift].done
      and round.planned.all(step => step.start >= situation.now)
      and (round.planned.is_empty()
        or not situation.broken_tankers.has(district.shifts[shift].tanker))
  }
}

fn accounts_for_every_farm(district: District, plan: Plan) -> Bool {
  plan.left_out.all(entry => 0 <= entry.farm < district.farms.size)
    and every farm in 0..district.farms.size {
      is_collected = plan.rounds.any(round => {
        round.done.any(step => step.task == :pickup(farm) and not step.is_cut_short)
      })

      pickups = plan.rounds.sum(round => pickups_at(farm, round.planned))
      pickups + plan.left_out.count(entry => entry.farm == farm) == if is_collected { 0 } else { 1 }
    }
}

fn pickups_at(farm: Int, steps: [Step]) -> Int { steps.count(step => step.task == :pickup(farm)) }
