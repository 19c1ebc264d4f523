import random
import /milkround
import /model/district { District, Minute, Tanker }
import /model/options { Options }
import /model/samples { awkward, drive, pickup, rest, shift_of, span, unload, valley }
import /model/timetable { LeftOut, Plan, Round, Situation, Step, Stranded }

fn replanned(district: District, situation: Situation) -> Plan {
  milkround.replan(district, situation, Options { iterations: 200 }, _ => true)
}

// The first shift has done these steps, and no other has begun.
fn after(district: District, now: Minute, done: [Step]) -> Situation {
  var situation = Situation { ..Situation.before_the_day(district), now }
  situation.rounds[0].done = done
  situation
}

// Farm 0, at place 5, has been collected by minute 60.
fn first_pickup(litres: Int) -> List<Step> { [drive(5, 0, 50), pickup(0, 5, 50, litres)] }

test "a completed visit stays, and its milk is unloaded with the rest" {
  district = valley([5, 6])
  found = replanned(district, after(district, 70, first_pickup(2000)))
  expect found.rounds[0].done == first_pickup(2000)
  expect found.rounds[0].planned
    == [drive(6, 70, 80), pickup(1, 6, 80), drive(0, 90, 150), unload(150, 3000)]
}

test "a tanker that took on more than expected unloads before its next farm" {
  district = valley([5, 6])
  litres = each(2001, 3500)
  found = replanned(district, after(district, 60, first_pickup(litres)))
  expect found.rounds[0].planned[..2] == [drive(0, 60, 110), unload(110, litres)]
  expect found.left_out.is_empty()
}

test "a step that's under way is finished first" {
  district = valley([5])
  found = replanned(district, after(district, 20, [drive(5, 0, 50)]))
  expect found.rounds[0].planned[0] == pickup(0, 5, 50)
}

test "driving since the last full break counts toward the next" {
  var district = valley([5])
  district.shifts[0].breaks.max_driving = 99
  short = replanned(district, after(district, 104, first_pickup(1000) + [rest(5, 60, 104)]))
  expect short.rounds[0].planned[0] == rest(5, 104, 149)
  full = replanned(district, after(district, 105, first_pickup(1000) + [rest(5, 60, 105)]))
  expect full.rounds[0].planned[0] == drive(0, 105, 155)
}

test "a driver who's overdue for a break takes it first" {
  district = valley([5, 5])
  found = replanned(district, after(district, 400, first_pickup(1000)))
  expect found.rounds[0].planned[..2] == [rest(5, 400, 445), pickup(1, 5, 445)]
}

test "a broken tanker's farms go to another, and its milk is reported" {
  var district = valley([5, 6])
  district.tankers.push(Tanker { yard: 0, capacity: 3000 })
  district.shifts.extend([shift_of(1, 0, 600), shift_of(0, 600, 1200)])
  found =
    replanned(district, Situation { ..after(district, 60, first_pickup(900)), broken_tankers: [0] })

  expect found.stranded
    == [Stranded { tanker: 0, is_broken: true, place: 5, litres: 900, farms: [0] }]
  expect found.rounds[0].planned.is_empty() and found.rounds[2].planned.is_empty()
  expect found.rounds[1].planned[..2] == [drive(6, 60, 120), pickup(1, 6, 120)]
}

test "a tanker that can't get home in time is reported, and a longer shift frees it" {
  var district = valley([5, 1])
  district.shifts.push(shift_of(0, 700, 1200))
  situation = after(district, 531, first_pickup(1000))
  district.shifts[0].breaks.max_duty = 700

  stuck = replanned(district, situation)
  expect stuck.stranded
    == [Stranded { tanker: 0, is_broken: false, place: 5, litres: 1000, farms: [0] }]
  expect stuck.left_out == [LeftOut { farm: 1, reason: :no_tanker }]

  district.shifts[0].hours.end = 601
  freed = replanned(district, situation)
  expect freed.stranded.is_empty() and freed.left_out.is_empty()
}

test "the next driver unloads milk that was left in the tank at the yard" {
  var district = valley([5, 6])
  district.shifts.push(shift_of(0, 600, 1200))
  found = replanned(district, after(district, 590, first_pickup(2500) + [drive(0, 60, 110)]))
  expect found.rounds[1].planned[0] == unload(600, 2500)
  expect found.stranded.is_empty() and found.left_out.is_empty()
}

test "a farm that a loaded tanker could serve after unloading lacks only room" {
  var district = valley([5, 5, 5])
  district.shifts[0].hours.end = 260
  found = replanned(district, after(district, 60, first_pickup(3000)))
  expect found.left_out == [LeftOut { farm: 2, reason: :no_room }]
}

// Follows a plan until `now`. Each tanker runs late by up to `delay` at each step.
fn followed(
  district: District,
  plan: Plan,
  now: Minute,
  delay: Int,
  edit rng: random.Rng,
) -> Situation {
  var rounds = copy plan.rounds
  for tanker in 0..district.tankers.size {
    var late = 0, is_waiting = false
    for shift in district.shifts_of(tanker) {
      edit round = rounds[shift]
      for step in replace(edit round.planned, []) {
        is_waiting = is_waiting or step.start + late > now
        if is_waiting {
          round.planned.push(step)
        } else {
          start = step.start + late
          late += rng.between(0, delay)
          round.done.push(Step { ..step, start, end: step.end + late })
        }
      }
    }
  }

  Situation { now, rounds }
}

// `replan` panics unless its answer keeps the rules.
test "a day of delays, surprises and breakdowns always gets a sound plan" (seed: u32) {
  var rng = random.new(seed), district = awkward(seed, 15, 3), now = -50
  var plan = replanned(district, Situation.before_the_day(district)), broken = List<Int>()
  for _ in 0..4 {
    now += rng.below(200)
    if rng.chance(0.2) { broken.push(rng.below(3)) }
    var situation = Situation {
      ..followed(district, plan, now, 10 * rng.below(3), edit rng),
      broken_tankers: broken,
    }

    for edit round in situation.rounds {
      for edit step in round.done {
        if rng.chance(0.1) { step.litres = rng.below(4000) }
      }
    }

    district.farms[rng.below(15)].milkings.push(span(now, now + 100))
    plan = replanned(district, situation)
  }
}
