import random
import /milkround
import /model/district { District, Minute, Minutes, Plant, Tanker }
import /model/left_out { lost_at }
import /model/options { Options }
import /model/samples {
  awkward, cut_short, drive, pickup, rest, shift_of, span, unload, valley, with_few_bays,
  with_overtime,
}
import /model/timetable { LeftOut, Plan, Round, Situation, Step, Stranded }
import ./helpers { after, followed, litres_stranded, on_time, planned, replanned }

// Farm 0, at place 5, has been collected by minute 60.
fn first_pickup(litres: Int) -> List<Step> { [drive(5, 0, 50), pickup(0, 5, 50, litres)] }

test "a completed visit stays, and its milk is unloaded with the rest" {
  district = valley([5, 6])
  found = replanned(district, after(district, 70, first_pickup(2000)))
  expect found.rounds[0].done == first_pickup(2000)
  expect found.rounds[0].planned
    == [drive(6, 70, 80), pickup(1, 6, 80), drive(0, 90, 150), unload(150, 3000)]
}

test "a tanker that took on more than expected unloads before its next farm" {
  district = valley([5, 6])
  litres = each(2001, 3500)
  found = replanned(district, after(district, 60, first_pickup(litres)))
  expect found.rounds[0].planned[..2] == [drive(0, 60, 110), unload(110, litres)]
  expect found.left_out.is_empty()
}

test "a tanker that's overfull unloads before it calls even at a dry farm" {
  var district = valley([5, 5])
  district.farms[1].litres = 0
  found = replanned(district, after(district, 60, first_pickup(3001)))
  expect found.rounds[0].planned[..2] == [drive(0, 60, 110), unload(110, 3001)]
  expect found.left_out.is_empty()
}

test "a step that's under way is finished first" {
  district = valley([5])
  found = replanned(district, after(district, 20, [drive(5, 0, 50)]))
  expect found.rounds[0].planned[0] == pickup(0, 5, 50)
}

test "driving since the last full break counts toward the next" {
  var district = valley([5])
  district.shifts[0].breaks.max_driving = 99
  short = replanned(district, after(district, 104, first_pickup(1000) + [rest(5, 60, 104)]))
  expect short.rounds[0].planned[0] == rest(5, 104, 149)
  full = replanned(district, after(district, 105, first_pickup(1000) + [rest(5, 60, 105)]))
  expect full.rounds[0].planned[0] == drive(0, 105, 155)
}

test "a driver who's overdue for a break takes it first" {
  district = valley([5, 5])
  found = replanned(district, after(district, 400, first_pickup(1000)))
  expect found.rounds[0].planned[..2] == [rest(5, 400, 445), pickup(1, 5, 445)]
}

test "a broken tanker's farms go to another, and its milk is reported" {
  var district = valley([5, 6])
  district.tankers.push(Tanker { yard: 0, capacity: 3000 })
  district.shifts.extend([shift_of(1, 0, 600), shift_of(0, 600, 1200)])
  found =
    replanned(district, Situation { ..after(district, 60, first_pickup(900)), broken_tankers: [0] })

  expect found.stranded
    == [Stranded { tanker: 0, is_broken: true, place: 5, litres: 900, farms: [0] }]
  expect found.rounds[0].planned.is_empty() and found.rounds[2].planned.is_empty()
  expect found.rounds[1].planned[..2] == [drive(6, 60, 120), pickup(1, 6, 120)]
}

test "a stranded tanker doesn't name milk that it has delivered" {
  district = valley([5, 1])
  done =
    first_pickup(900) + [drive(0, 60, 110), unload(110, 900), drive(1, 130, 140), pickup(1, 1, 140)]
  found = replanned(district, Situation { ..after(district, 150, done), broken_tankers: [0] })
  expect found.stranded
    == [Stranded { tanker: 0, is_broken: true, place: 1, litres: 1000, farms: [1] }]
}

test "a stranded tanker doesn't name a farm that had no milk" {
  district = valley([5, 5])
  done = first_pickup(0) + [pickup(1, 5, 60)]
  found = replanned(district, Situation { ..after(district, 70, done), broken_tankers: [0] })
  expect found.stranded
    == [Stranded { tanker: 0, is_broken: true, place: 5, litres: 1000, farms: [1] }]
}

test "a tanker that can't get home in time is reported, and a longer shift frees it" {
  var district = valley([5, 1])
  district.shifts.push(shift_of(0, 700, 1200))
  situation = after(district, 551, first_pickup(1000))
  district.shifts[0].breaks.max_duty = 700

  stuck = replanned(district, situation)
  expect stuck.stranded
    == [Stranded { tanker: 0, is_broken: false, place: 5, litres: 1000, farms: [0] }]
  expect stuck.left_out == [LeftOut { farm: 1, reason: :no_tanker }]

  district.shifts[0].hours.end = 621
  freed = replanned(district, situation)
  expect freed.stranded.is_empty() and freed.left_out.is_empty()
}

test "the next driver unloads milk that was left in the tank at the yard" {
  var district = valley([5, 6])
  district.shifts.push(shift_of(0, 600, 1200))
  found = replanned(district, after(district, 590, first_pickup(2500) + [drive(0, 60, 110)]))
  expect found.rounds[1].planned[0] == unload(600, 2500)
  expect found.stranded.is_empty() and found.left_out.is_empty()
}

test "a farm that a loaded tanker could serve after unloading lacks only room" {
  var district = valley([5, 5, 5])
  district.shifts[0].hours.end = 260
  found = replanned(district, after(district, 60, first_pickup(3000)))
  expect found.left_out == [LeftOut { farm: 2, reason: :no_room }]
}

// `replan` panics unless its answer keeps the rules.
fn expect_sound_day(
  seed: Int,
  farms: Int,
  tankers: Int,
  iterations: u8,
  cuts_short: Bool = false,
  has_few_bays: Bool = false,
  has_overtime: Bool = false,
) {
  var rng = random.new(seed), district = awkward(seed, farms, tankers), now = -50
  if has_few_bays { district = with_few_bays(seed, district) }
  if has_overtime { district = with_overtime(seed, 300, district) }
  var plan = planned(district, iterations), broken = List<Int>()
  for _ in 0..4 {
    now += rng.below(200)
    if rng.chance(0.2) { broken.push(rng.below(tankers)) }
    var situation = Situation {
      ..followed(district, plan, now, 10 * rng.below(3), edit rng),
      broken_tankers: broken,
    }

    for edit round in situation.rounds {
      for edit step in round.done {
        if rng.chance(0.1) { step.litres = rng.below(4000) }
        if cuts_short and rng.chance(0.2) {
          step = cut_short(Step { ..step, litres: rng.between(0, step.litres) })
        }
      }
    }

    district.farms[rng.below(farms)].milkings.push(span(now, now + 100))
    for edit plant in district.plants {
      if plant.bays > 0 { plant.bookings.push(span(now, now + rng.below(100))) }
    }

    plan = replanned(district, situation, iterations)
    expect not has_few_bays
      or litres_stranded(plan) <= litres_stranded(with_no_farms(district, situation))
  }
}

// Replans as if there were no sheets, and all the milk at the farms had spoiled.
fn with_no_farms(district: District, situation: Situation) -> Plan {
  var spoiled = copy district, unprinted = copy situation
  for edit farm in spoiled.farms { farm.spoils_at = -1000 }
  for edit round in unprinted.rounds { round.planned.clear() }
  replanned(spoiled, unprinted, 0)
}

test "a day of delays, surprises and breakdowns always gets a sound plan" (seed: u32) {
  expect_sound_day(seed, 15, 3, 200)
}

// With few farms, shifts are often idle, and with no search, nothing makes up for a slip.
fn expect_sound_small_days(batch: u32, cuts_short: Bool = false) {
  for seed in 100 * Int(batch)..100 * Int(batch) + 100 {
    expect_sound_day(seed, 1 + seed % 8, 1 + seed % 3, 0, cuts_short)
  }
}

test "small days get sound plans, even if the search is stopped at once" (batch: u32) {
  expect_sound_small_days(batch)
}

test "a day whose visits are often cut short always gets a sound plan" (seed: u32) {
  expect_sound_day(seed, 15, 3, 200, cuts_short: true)
  expect_sound_small_days(seed, cuts_short: true)
}

test "a day with few bays, and late bookings, always gets a sound plan" (seed: u32) {
  expect_sound_day(seed, 20, 8, 0, cuts_short: true, has_few_bays: true)
  expect_sound_day(seed, 15, 4, 50, has_few_bays: true)
}

test "a day with overtime always gets a sound plan" (seed: u32) {
  expect_sound_day(seed, 20, 8, 0, cuts_short: true, has_few_bays: true, has_overtime: true)
  expect_sound_day(seed, 15, 4, 50, has_few_bays: seed % 2 == 0, has_overtime: true)
}

test "a farm isn't left out just because it can't be inserted" {
  expect_sound_small_days(1134682635)
}

// Two tankers can each take the farm at place 5. It's on the sheet of the one from place 6, which
// has 20 minutes more to drive.
fn keeps_printed_farm(printed_minutes: Minutes) -> Bool {
  var district = valley([5])
  district.tankers = [Tanker { yard: 5, capacity: 3000 }, Tanker { yard: 6, capacity: 3000 }]
  district.shifts.push(shift_of(1, 0, 600))
  situation = Situation { now: 0, rounds: [Round {}, Round { planned: [pickup(0, 5, 10)] }] }
  found =
    milkround.replan(district, situation, Options { iterations: 100, printed_minutes }, _ => true)
  found.rounds[0].planned.is_empty()
}

test "a farm stays on its printed sheet unless moving it saves more" {
  expect keeps_printed_farm(21) and not keeps_printed_farm(19)
}

test "a farm that's printed twice, or is already collected, isn't visited again" {
  district = valley([5, 6])
  var situation = after(district, 60, first_pickup(1000))
  situation.rounds[0].planned = [
    pickup(0, 5, 50),
    pickup(1, 6, 70),
    pickup(1, 6, 80),
    unload(150, 0),
  ]
  expect replanned(district, situation).rounds[0].planned.count(step => step.task is :pickup(_))
    == 1
}

test "a drive, a rest or a printed step means the same if it's marked as cut short" {
  district = valley([5, 6])
  var situation = after(district, 105, first_pickup(1000) + [rest(5, 60, 105)])
  situation.rounds[0].planned = [drive(6, 105, 115), pickup(1, 6, 115), unload(185, 1)]
  unmarked = replanned(district, situation)

  edit round = situation.rounds[0]
  round.done = round.done.map(step => if step.task is :pickup(_) { step } else { cut_short(step) })
  round.planned = round.planned.map(step => cut_short(step))
  rounds: List<Round> = [Round { done: round.done, planned: unmarked.rounds[0].planned }]
  expect replanned(district, situation) == Plan { ..unmarked, rounds }
}

test "a printed unload is dropped if there's nothing to unload" {
  var district = valley([5])
  district.farms[0].litres = 0
  sheet: List<Step> = [unload(0, 0), pickup(0, 5, 70), unload(130, 1000)]
  situation = Situation { now: 0, rounds: [Round { planned: sheet }] }
  found = replanned(district, situation, 0)
  expect found.rounds[0].planned == [drive(5, 0, 50), pickup(0, 5, 50, 0), drive(0, 60, 110)]
}

test "a loaded tanker with no sheet goes home by the plant that takes least time" {
  // The plant at place 6 adds 20 minutes of driving.
  (unloading, plant) = each((9, 1), (11, 0))
  var district = valley([5])
  district.plants[0].unloading = 30
  district.plants.push(Plant { place: 6, unloading, hours: [span(0, 1440)] })
  found = replanned(district, after(district, 60, first_pickup(1000)))
  expect found.rounds[0].planned[1].task == :unload(plant)
}

test "urgent milk from a broken tanker displaces a printed farm, even with no search" {
  var district = valley([5, 5])
  district.farms[1].spoils_at = 1000
  district.shifts[0].hours.end = 130
  situation = Situation {
    now: 0,
    rounds: [Round { planned: [pickup(0, 5, 50), unload(110, 1000)] }],
  }

  found = replanned(district, situation, 0)
  expect found.left_out == [LeftOut { farm: 0, reason: :no_room }]
}

// Returns when the milk spoils at each farm that one plan leaves out and the other doesn't.
fn left_out_only_by(district: District, plan: Plan, other: Plan) -> List<Int> {
  plan.left_out
    .filter(entry => not other.left_out.any(theirs => theirs.farm == entry.farm))
    .map(entry => lost_at(district.farms[entry.farm]))
}

fn expect_sheets_kept(seed: Int, now: Minute, iterations: u8 = 200, has_few_bays: Bool = false) {
  district = if has_few_bays {
    with_few_bays(seed, awkward(seed, 20, 6))
  } else {
    awkward(seed, 15, 3)
  }

  before = planned(district, iterations)
  situation = on_time(district, before, now)
  found = replanned(district, situation, 0)

  expect found.stranded.is_empty()
  if left_out_only_by(district, before, found).min() is some(saved) {
    expect left_out_only_by(district, found, before).all(lost => lost > saved)
  } else {
    expect found.rounds == situation.rounds
  }
}

test "if all has gone to plan, a replan with no search only changes a sheet to save milk" (
  seed: u32,
  now: u8,
) {
  expect_sheets_kept(seed, 2 * Int(now), each(3, 200))
}

test "that's so with few bays too, where each sheet keeps its turns" (seed: u32, now: u8) {
  expect_sheets_kept(seed, 2 * Int(now), 50, has_few_bays: true)
}

test "a tanker isn't stranded while its sheet can be driven, even if the direct road can't" {
  expect_sheets_kept(12, 0)
}

test "a sheet has no empty unload for a replan to drop" { expect_sheets_kept(7812725, 0, 3) }

test "a replan may find room for a farm that was left out" { expect_sheets_kept(70, 20) }

test "a full tanker unloads at a plant that's off its way home, if that saves a farm" {
  var district = valley([4, 9])
  district.plants.push(Plant { place: 8, unloading: 20, hours: [span(0, 1440)] })
  district.plants[0].hours = [span(0, 115)]
  district.farms[1].spoils_at = 130
  found = replanned(district, after(district, 50, [drive(4, 0, 40), pickup(0, 4, 40, 3000)]))
  expect found.left_out.is_empty()
}

test "a full tanker with no farms takes one that needs two plants other than its own" {
  // The plant at place 0 is on the way home, but only those at 5 and 6 leave time for the farm.
  var district = valley([4, 6])
  district.plants[0].hours = [span(0, 115)]
  district.plants.push(Plant { place: 5, unloading: 20, hours: [span(0, 85)] })
  district.plants.push(Plant { place: 6, unloading: 20, hours: [span(100, 1440)] })
  district.farms[1].spoils_at = 100
  situation = after(district, 50, [drive(4, 0, 40), pickup(0, 4, 40, 3000)])
  found = replanned(district, situation, 0)
  expect found.left_out.is_empty()
}
