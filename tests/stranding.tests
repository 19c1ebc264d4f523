// Compares what a replan strands, and its shifts on overtime, with trying each unload at every
// minute. The minutes are judged without the planner.

import random
import /model/crowding
import /model/district { District, Plant, Span }
import /model/samples { span, with_overtime }
import /model/timetable { Plan, Situation, Step }
import /model/trial { Start }
import ./helpers { litres_stranded, replanned }
import ./rush { add_printed_farms, late_rush, rush }

// A plant, when an unload is there, and whether that takes overtime.
type Slot = (Int, Span, Bool)

// Returns who could unload a tanker, each with whether that takes overtime.
fn drivers_for(district: District, start: Start) -> List<(Start, Bool)> {
  // A tanker's first shift is the one that loaded it.
  shifts = district.shifts_of(start.shift)
  late = Start { ..start, shift: shifts[0], driven: 1, on_duty_from: -2, stays_on: true }
  var drivers: List<(Start, Bool)> = [(start, false), (late, true)]
  home = trial.soonest_home(district, Start { ..start, aboard: 0, stays_on: true }, [])
    else return drivers
  place = district.tanker_of(start.shift).yard
  for shift in shifts {
    begins = district.shifts[shift].hours.start
    if begins > 0 {
      later = Start { shift, place, time: max(begins, home), aboard: start.aboard }
      drivers.push((later, home > district.shifts[start.shift].hours.end))
    }
  }

  drivers
}

// Returns each unload by which a tanker could get home empty, if there were no limit on bays.
fn slots_for(district: District, start: Start) -> List<Slot> {
  drivers = drivers_for(district, start).sorted_by(((_, is_late)) => is_late)
  var slots = List<Slot>(), pinned = copy district
  for index, plant in district.plants {
    for minute in plant.hours[0].start..=plant.hours[0].end - plant.unloading {
      turn = span(minute, minute + plant.unloading)
      pinned.plants[index].hours = [turn]
      if drivers.first_where(((driver, _)) => trial.can_drive(pinned, driver, [:unload(index)]))
          is some((_, is_late)) {
        slots.push((index, turn, is_late))
      }
    }
  }

  slots
}

// Each load is the cost of stranding it, and its slots. Overtime costs 1. Returns the least cost,
// or `limit` if that's no more. A slot that's tried is added to the plant's bookings.
fn least_cost(edit plants: List<Plant>, loads: [(Int, List<Slot>)], limit: Int) -> Int {
  if loads.is_empty() or limit <= 0 { return min(limit, 0) }
  (if_stranded, slots) = loads[0]
  var least = limit
  for (index, turn, is_late) in slots {
    if any t in turn.start..turn.end {
      plants[index].bookings.count(other => other.start <= t < other.end) >= plants[index].bays
    } {
      continue
    }

    plants[index].bookings.push(turn)
    least = Int(is_late) + least_cost(edit plants, loads[1..], least - Int(is_late))
    _ = plants[index].bookings.pop()
  }

  if_stranded + least_cost(edit plants, loads[1..], least - if_stranded)
}

// Returns the fewest litres that can be stranded, and how many would be with no limit on bays.
fn optimum(district: District, starts: [Start]) -> (Int, Int) {
  loads = starts.map(start => (start.aboard, slots_for(district, start)))
  var plants = copy district.plants
  fewest = least_cost(edit plants, loads, starts.sum(start => start.aboard))
  (fewest, loads.sum(((litres, slots)) => litres * Int(slots.is_empty())))
}

test "up to four tankers that compete strand the fewest litres" {
  set_time_limit(120s)
  (tankers, days) = each((2, 5000), (3, 2000), (4, 500))
  var contested = 0
  for seed in 0..days {
    (district, situation, starts) = rush(seed, tankers)
    (fewest, hopeless) = optimum(district, starts)
    expect (seed, litres_stranded(replanned(district, situation, 0))) == (seed, fewest)
    contested += Int(fewest > hopeless)
  }

  expect contested > days / 10
}

test "six tankers seldom strand more than the fewest" {
  set_time_limit(120s)
  var missed = 0
  for seed in 0..300 {
    (district, situation, starts) = rush(seed, 6)
    missed += Int(litres_stranded(replanned(district, situation, 0)) != optimum(district, starts).0)
  }

  expect missed <= 4
}

// `replan` also panics if a stranded tanker could have a bay that's held for milk at a farm.
test "farms and printed sheets never add to the litres that are stranded" (seed: u32) {
  var rng = random.new(seed)
  var (district, situation, _) = rush(seed, rng.between(2, 8))
  without_farms = litres_stranded(replanned(district, situation, 0))
  add_printed_farms(edit district, edit situation, edit rng)
  expect litres_stranded(replanned(district, situation, each(0, 200))) <= without_farms
}

// Returns the litres and the tankers that a replan strands, and its shifts on overtime.
fn outcome(district: District, situation: Situation, iterations: Int = 0) -> (Int, Int, Int) {
  plan = replanned(district, situation, iterations)
  var late = 0
  for shift, round in plan.rounds {
    late += Int(round.planned.any(step => step.end > district.shifts[shift].hours.end))
  }

  (litres_stranded(plan), plan.stranded.size, late)
}

// There are fewer than ten tankers, so each count has its own digit of the cost.
fn best_outcome(district: District, starts: [Start]) -> (Int, Int, Int) {
  loads = starts.map(start => (100 * start.aboard + 10, slots_for(district, start)))
  var plants = copy district.plants
  cost = least_cost(edit plants, loads, loads.sum(load => load.0))
  (cost / 100, cost / 10 % 10, cost % 10)
}

test "up to four tankers strand the least, and then have the fewest shifts on overtime" {
  set_time_limit(120s)
  (tankers, days) = each((2, 3000), (3, 1000), (4, 200))
  var late = 0
  for seed in 0..days {
    (district, situation, starts) = late_rush(seed, tankers)
    best = best_outcome(district, starts)
    expect (seed, outcome(district, situation)) == (seed, best)
    late += Int(best.2 > 0)
  }

  expect late > days / 10
}

test "farms and printed sheets never put more shifts on overtime, unless that strands less" (
  seed: u32,
) {
  var rng = random.new(seed)
  var (district, situation, _) = late_rush(seed, rng.between(2, 8))
  without_farms = outcome(district, situation)
  add_printed_farms(edit district, edit situation, edit rng)
  expect outcome(district, situation, each(0, 200)) <= without_farms
}

test "with many tankers too, overtime is only used if that strands less" {
  set_time_limit(120s)
  for seed in 0..300 {
    (district, situation, _) = rush(seed, 5 + seed % 6)
    offered = outcome(with_overtime(seed, 25, district), situation)
    expect (seed, offered) <= (seed, outcome(district, situation))
  }
}

// Says whether a driver on overtime could be home sooner if one other loaded tanker went straight
// to a plant, and left out the farms that it calls at first.
fn waits_for_a_detour(district: District, plan: Plan, late: Start, other: Start) -> Bool {
  home = plan.rounds[late.shift].planned.last()?.end else return false
  visit = plan.rounds[other.shift].planned.first_where(step => step.task is :pickup(_) | :unload(_))
  if home <= district.shifts[late.shift].hours.end or visit?.task is not some(:pickup(_)) {
    return false
  }

  var unloads = List<Step>(), pinned = copy district
  for shift, round in plan.rounds {
    if shift != late.shift and shift != other.shift {
      unloads.append(crowding.unloads_in(round.planned))
    }
  }

  straight = Start { ..other, full_spans: crowding.full_spans(district, unloads) }
  for (plant, turn, _) in slots_for(district, other) {
    pinned.plants[plant].hours = [turn]
    if not trial.can_drive(pinned, straight, [:unload(plant)]) { continue }
    moved = Step { task: :unload(plant), place: 0, start: turn.start, end: turn.end }
    full_spans = crowding.full_spans(district, (copy unloads) + [moved])
    queued = Start { ..late, stays_on: true, full_spans }
    for index in 0..district.plants.size {
      if trial.soonest_home(district, queued, [:unload(index)]) is some(end) and end < home {
        return true
      }
    }
  }

  false
}

fn has_overtime_for_a_detour(seed: Int) -> Bool {
  var rng = random.new(seed)
  var (district, situation, starts) = late_rush(seed, rng.between(2, 8))
  add_printed_farms(edit district, edit situation, edit rng)
  plan = replanned(district, situation, 100 * (seed % 2))
  starts.any(late => starts.any(other => waits_for_a_detour(district, plan, late, other)))
}

test "no driver stays longer because another loaded tanker calls at a farm" (seed: u32) {
  expect not has_overtime_for_a_detour(seed)
}

test "that's so even if it takes sharing out two tankers' turns again" {
  expect not has_overtime_for_a_detour(each(36, 290, 1018, 1301, 2289, 2391))
}
