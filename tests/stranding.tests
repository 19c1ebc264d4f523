// Compares the litres that a replan strands with trying each unload at every minute. The minutes
// are judged without the planner.

import random
import /milkround
import /model/district { BreakRule, District, Farm, Minutes, Plant, Shift, Span, Tanker }
import /model/options { Options }
import /model/samples { drive, farm_at, pickup, span }
import /model/timetable { Round, Situation, Step, Task }
import /model/trial { Start }

// At minute 0, each tanker is loaded and short of time. Shift n is tanker n's next, and some have
// one more. No farm is left to collect.
fn rush(seed: Int, tankers: Int) -> (District, Situation, List<Start>) {
  var rng = random.new(seed)
  plants = List.filled_by(rng.between(1, 2), _ => {
    bookings = List.filled_by(rng.below(3), _ => {
      start = rng.below(30)
      span(start, start + rng.below(15))
    })

    hours: List<Span> = [span(rng.below(12), rng.between(15, 60))]
    bays = if rng.chance(0.7) { 1 } else { 2 }
    Plant { place: rng.below(4), unloading: rng.between(4, 10), hours, bays, bookings }
  })

  travel = List.filled_by(4, _ => List.filled_by(4, _ => Minutes(rng.between(1, 6))))
  var district = District { farms: [], plants, tankers: [], shifts: [], travel }
  var rounds = List<Round>(), starts = List<Start>(), others = List<(Shift, Round)>()
  for tanker in 0..tankers {
    (yard, place, aboard) = (rng.below(4), rng.below(4), rng.between(1, 9))
    (end, breaks) = (rng.between(10, 35), any_breaks(edit rng))
    district.farms.push(farm_at(place))
    district.tankers.push(Tanker { yard, capacity: 20 })
    district.shifts.push(Shift { tanker, hours: span(-2, end), breaks })

    // At the yard, a fresh driver has just taken over.
    done: List<Step> = [drive(place, -2, -1), Step { ..pickup(tanker, place, -1, aboard), end: 0 }]
    start = Start { shift: tanker, place, time: 0, aboard }
    if place == yard {
      others.push((Shift { tanker, hours: span(-9, -2), breaks }, Round { done }))
      rounds.push(Round {})
      starts.push(start)
    } else {
      rounds.push(Round { done })
      starts.push(Start { ..start, driven: 1, on_duty_from: -2 })
    }

    if rng.chance(0.3) {
      others.push((Shift { tanker, hours: span(end, end + rng.below(30)), breaks }, Round {}))
    }
  }

  for (shift, round) in take others {
    district.shifts.push(shift)
    rounds.push(round)
  }

  (district, Situation { now: 0, rounds }, starts)
}

fn any_breaks(edit rng: random.Rng) -> BreakRule {
  BreakRule {
    max_driving: rng.between(5, 15),
    max_duty: rng.between(9, 25),
    length: rng.between(1, 9),
  }
}

// A plant, and when an unload is there.
type Slot = (Int, Span)

// Returns each unload by which a tanker could get home empty, if there were no limit on bays.
fn slots_for(district: District, start: Start) -> List<Slot> {
  var drivers: List<Start> = [start]
  if trial.can_drive(district, Start { ..start, aboard: 0 }, []) {
    place = district.tanker_of(start.shift).yard
    for shift in district.shifts_of(start.shift) {
      time = district.shifts[shift].hours.start
      if time > 0 {
        drivers.push(Start { shift, place, time, aboard: start.aboard })
      }
    }
  }

  var slots = List<Slot>(), pinned = copy district
  for index, plant in district.plants {
    for minute in plant.hours[0].start..=plant.hours[0].end - plant.unloading {
      turn = span(minute, minute + plant.unloading)
      pinned.plants[index].hours = [turn]
      if drivers.any(driver => trial.can_drive(pinned, driver, [:unload(index)])) {
        slots.push((index, turn))
      }
    }
  }

  slots
}

// Each load is some litres and their slots. Returns the fewest that are stranded, or `limit` if
// that's no more. A slot that's tried is added to the plant's bookings.
fn fewest_stranded(edit plants: List<Plant>, loads: [(Int, List<Slot>)], limit: Int) -> Int {
  if loads.is_empty() or limit <= 0 { return min(limit, 0) }
  (litres, slots) = loads[0]
  var fewest = limit
  for (index, turn) in slots {
    if any t in turn.start..turn.end {
      plants[index].bookings.count(other => other.start <= t < other.end) >= plants[index].bays
    } {
      continue
    }

    plants[index].bookings.push(turn)
    fewest = fewest_stranded(edit plants, loads[1..], fewest)
    _ = plants[index].bookings.pop()
  }

  litres + fewest_stranded(edit plants, loads[1..], fewest - litres)
}

fn litres_stranded(district: District, situation: Situation, iterations: Int = 0) -> Int {
  plan = milkround.replan(district, situation, Options { iterations }, _ => true)
  plan.stranded.sum(report => report.litres)
}

// Returns the fewest litres that can be stranded, and how many would be with no limit on bays.
fn optimum(district: District, starts: [Start]) -> (Int, Int) {
  loads = starts.map(start => (start.aboard, slots_for(district, start)))
  var plants = copy district.plants
  fewest = fewest_stranded(edit plants, loads, starts.sum(start => start.aboard))
  (fewest, loads.sum(((litres, slots)) => litres * Int(slots.is_empty())))
}

test "up to four tankers that compete strand the fewest litres" {
  set_time_limit(120s)
  (tankers, days) = each((2, 5000), (3, 2000), (4, 500))
  var contested = 0
  for seed in 0..days {
    (district, situation, starts) = rush(seed, tankers)
    (fewest, hopeless) = optimum(district, starts)
    expect (seed, litres_stranded(district, situation)) == (seed, fewest)
    contested += Int(fewest > hopeless)
  }

  expect contested > days / 10
}

test "six tankers seldom strand more than the fewest" {
  set_time_limit(120s)
  var missed = 0
  for seed in 0..300 {
    (district, situation, starts) = rush(seed, 6)
    missed += Int(litres_stranded(district, situation) != optimum(district, starts).0)
  }

  expect missed <= 4
}

// `replan` also panics if a stranded tanker could have a bay that's held for milk at a farm.
test "farms and printed sheets never add to the litres that are stranded" (seed: u32) {
  var rng = random.new(seed)
  var (district, situation, _) = rush(seed, rng.between(2, 8))
  without_farms = litres_stranded(district, situation)

  for _ in 0..rng.between(1, 8) {
    edit sheet = situation.rounds[rng.below(district.shifts.size)].planned
    sheet.push(pickup(district.farms.size, 0, 0))
    start = rng.below(30)
    task = Task.unload(rng.below(district.plants.size))
    if rng.chance(0.8) {
      sheet.push(Step { task, place: 0, start, end: start + rng.below(12) })
    }

    district.farms.push(Farm {
      ..farm_at(rng.below(4)),
      litres: 5 * rng.below(4),
      pumping: 1,
      spoils_at: rng.below(40),
    })
  }

  expect litres_stranded(district, situation, each(0, 200)) <= without_farms
}
