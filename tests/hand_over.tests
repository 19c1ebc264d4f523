// Freeing a shift for a farm, by handing its whole sheet to an idle one.

import random
import /model/crowding
import /model/district { BreakRule, District, Farm, Litres, Minute, Minutes, Plant, Shift, Tanker }
import /model/samples { farm_at, shift_of, span, straight_road }
import /model/timetable { LeftOut, Plan, Situation, Step, Task }
import /model/trial { Start }
import ./helpers { both_ways, followed, planned, replanned }

// Either tanker can take the 32 small farms, but only the first holds the large farm's milk.
fn one_large_farm(second_ends: Minute) -> District {
  var district =
    straight_road(List<(Int, Litres)>.filled_by(32, n => (10 + n, 450)) + [(-200, 18_000)])
  for edit farm in district.farms[..32] { (farm.pumping, farm.spoils_at) = (6, 900) }
  district.farms[32] = Farm { ..district.farms[32], pumping: 30, spoils_at: 960 }
  district.tankers = [Tanker { yard: 0, capacity: 20_000 }, Tanker { yard: 0, capacity: 15_000 }]
  district.shifts = [shift_of(0, 240, 780), shift_of(1, 240, second_ends)]
  district
}

test "an idle tanker takes over a long sheet, so that the other can fetch a large farm" {
  expect planned(one_large_farm(780), both_ways()).left_out.is_empty()
}

test "the large farm is left out if the idle shift is too short for that" {
  expect planned(one_large_farm(280), both_ways()).left_out
    == [LeftOut { farm: 32, reason: :no_room }]
}

// The tankers differ, the bays are few, and the day is so short that every minute can be tried.
fn mixed_fleet(seed: Int) -> District {
  var rng = random.new(seed)
  tankers = rng.between(2, 5)
  District {
    farms: List.filled_by(rng.between(3, 9), _ => Farm {
      ..farm_at(rng.below(4)),
      litres: rng.below(7),
      pumping: rng.between(1, 4),
      spoils_at: rng.between(5, 40),
    }),
    plants: List.filled_by(rng.between(1, 2), _ => {
      hours = span(rng.below(20), rng.between(25, 60))
      bays = if rng.chance(0.6) { 1 } else { 2 * rng.below(2) }
      Plant { place: rng.below(4), unloading: rng.between(3, 9), hours: [hours], bays }
    }),
    tankers: List.filled_by(tankers, _ => Tanker {
      yard: rng.below(4),
      capacity: rng.between(2, 7),
    }),
    shifts: List.filled_by(tankers, tanker => {
      breaks = BreakRule {
        max_driving: 15,
        max_duty: rng.between(10, 40),
        length: rng.between(1, 9),
      }

      Shift { tanker, hours: span(rng.below(12), rng.between(25, 60)), breaks }
    }),
    travel: List.filled_by(4, _ => List.filled_by(4, _ => Minutes(rng.between(1, 6)))),
  }
}

// Says whether one shift could drive the other's sheet, and that one then serve a farm alone. The
// farm's unload is tried at every minute, and the rounds are judged without the planner.
fn could_hand_over(district: District, plan: Plan, busy: Start, idle: Start, farm: Int) -> Bool {
  sheet = plan.rounds[busy.shift].planned.map(step => step.task)
  stops = sheet.filter(task => task is :pickup(_) | :unload(_))
  others = crowding.all_unloads(plan.rounds[..busy.shift])
    + crowding.all_unloads(plan.rounds[busy.shift + 1..])
  if not trial.can_drive(district, behind(district, idle, others), stops) { return false }
  if district.farms[farm].litres == 0 { return trial.can_drive(district, busy, [:pickup(farm)]) }

  var pinned = copy district
  for index, plant in district.plants {
    for start in plant.hours[0].start..=plant.hours[0].end - plant.unloading {
      turn = Step { task: :unload(index), place: plant.place, start, end: start + plant.unloading }
      pinned.plants[index].hours = [span(turn.start, turn.end)]
      if trial.can_drive(pinned, behind(district, busy, others), [:pickup(farm), turn.task])
          and trial.can_drive(district, behind(district, idle, (copy others) + [turn]), stops) {
        return true
      }
    }
  }

  false
}

fn behind(district: District, start: Start, unloads: [Step]) -> Start {
  Start { ..start, full_spans: crowding.full_spans(district, unloads) }
}

fn has_needless_loss(district: District, situation: Situation, plan: Plan) -> Bool {
  var busy = List<Start>(), idle = List<Start>()
  for shift, round in plan.rounds {
    if not round.done.is_empty() or situation.broken_tankers.has(shift) { continue }
    time = max(district.shifts[shift].hours.start, situation.now)
    start = Start { shift, place: district.tanker_of(shift).yard, time }
    if round.planned.is_empty() { idle.push(start) } else { busy.push(start) }
  }

  plan.left_out.any(entry => {
    busy.any(giver => idle.any(taker => could_hand_over(district, plan, giver, taker, entry.farm)))
  })
}

fn expect_no_needless_loss(seed: Int) {
  var rng = random.new(seed)
  (district, iterations) = (mixed_fleet(seed), 5 * (seed % 2))
  plan = planned(district, iterations)
  expect not has_needless_loss(district, Situation.before_the_day(district), plan)

  situation = Situation {
    ..followed(district, plan, rng.below(8), 1, edit rng),
    broken_tankers: [0],
  }

  expect not has_needless_loss(district, situation, replanned(district, situation, iterations))
}

test "no farm is left out that handing a sheet to an idle shift would save, at any turns" (
  batch: u32,
) {
  for seed in 30 * Int(batch)..30 * Int(batch) + 30 { expect_no_needless_loss(seed) }
}
