// A replan is no worse than the sheets that it was handed.

import random
import /model/crowding
import /model/district { District, Litres, Minute, Minutes, Plant, Shift, Tanker }
import /model/left_out { lost_at }
import /model/samples {
  awkward, drive, pickup, rest, shift_of, slow_unload, span, straight_road, unload, with_few_bays,
  with_overtime,
}
import /model/timetable { LeftOut, Plan, Round, Situation, Step, Task }
import /model/trial { Start }
import ./helpers { full_search, litres_stranded, on_time, replanned, replanned_both_ways }
import ./rush { add_printed_farms, late_rush }

// A farm's kilometre and litres, its shift's end and overtime, and when its unload starts.
type Load = (Int, Litres, Minute, Minutes, Minute)

// The plant has one bay. Each tanker has pumped its own farm by minute 300, and has a sheet.
fn queue_of(loads: [Load]) -> (District, Plan) {
  var district = straight_road(loads.map(load => (load.0, load.1))), rounds = List<Round>()
  district.plants[0].bays = 1
  for tanker, (km, litres, ends, overtime, turn) in loads {
    district.tankers.push(Tanker { yard: 0, capacity: 20_000 })
    district.shifts.push(Shift { ..shift_of(tanker, 200, ends), overtime })
    done: List<Step> = [drive(tanker + 1, 290 - km, 290), pickup(tanker, tanker + 1, 290, litres)]
    var planned: List<Step> = [drive(0, 300, 300 + km)]
    if turn - (300 + km) >= 45 { planned.push(rest(0, 300 + km, turn)) }
    planned.push(slow_unload(turn, litres))
    rounds.push(Round { done, planned })
  }

  (district, Plan { rounds, left_out: [] })
}

// Returns the minutes of overtime that are planned for each shift.
fn overtime_in(district: District, plan: Plan) -> List<Int> {
  List.filled_by(plan.rounds.size, shift => {
    ends = district.shifts[shift].hours.end
    max((plan.rounds[shift].planned.last()?.end else ends) - ends, 0)
  })
}

test "five tankers that are on time keep their turns, though two are on overtime" {
  (district, plan) = queue_of([
    (20, 5000, 440, 30, 320),
    (40, 3000, 450, 0, 350),
    (50, 4000, 460, 0, 410),
    (10, 5000, 440, 30, 440),
    (60, 5000, 350, 60, 380),
  ])

  situation = on_time(district, plan, 310)
  expect replanned_both_ways(district, situation) == Plan { rounds: situation.rounds, left_out: [] }
}

test "a driver who's on time isn't put on overtime for nothing" {
  (district, plan) = queue_of([
    (50, 2000, 360, 90, 350),
    (10, 3000, 460, 120, 310),
    (20, 4000, 490, 120, 440),
    (70, 3000, 410, 120, 380),
    (50, 2000, 460, 60, 410),
  ])

  found = replanned_both_ways(district, on_time(district, plan, 301))
  expect found.stranded.is_empty() and overtime_in(district, found) == [20, 0, 0, 0, 0]
}

test "a sheet keeps its bay if a driver on overtime would only work less, and be home no sooner" {
  // Tanker 0 has to come by the first plant to reach the second, which is quicker.
  var district = straight_road([(20, 1000), (10, 1000)])
  district.plants[0].hours[0].start = 325
  district.plants.push(Plant { place: 2, unloading: 5, hours: [span(340, 345)], bays: 1 })
  district.travel[1][2] = 999
  district.tankers = [Tanker { yard: 0, capacity: 1000 }, Tanker { yard: 2, capacity: 1000 }]
  district.shifts = [Shift { ..shift_of(0, 200, 310), overtime: 60 }, shift_of(1, 330, 345)]
  rounds: List<Round> = [Round { done: [drive(1, 270, 290), pickup(0, 1, 290)] }, Round {}]
  plan = replanned(district, Situation { now: 300, rounds }, full_search)
  expect plan.left_out.is_empty() and overtime_in(district, plan) == [45, 0]

  situation = on_time(district, plan, 310)
  expect replanned_both_ways(district, situation) == Plan { rounds: situation.rounds, left_out: [] }
}

test "milk is still brought home once a recorded unload has shut out the straight trip" {
  // Shift 2 has to go by farm 2 to reach the second plant, and the first is slow.
  var district = straight_road([(10, 1000), (20, 1000), (5, 1000)])
  district.plants[0] = Plant { place: 0, unloading: 60, hours: [span(0, 420)], bays: 1 }
  district.plants.push(Plant { place: 2, unloading: 10, hours: [span(390, 1440)] })
  district.travel[0][2] = 999
  district.tankers = List.filled(2, Tanker { yard: 0, capacity: 2000 })
  district.shifts = [shift_of(0, -60, 355), shift_of(1, 200, 380), shift_of(0, 355, 450)]
  rounds: List<Round> = [
    Round { done: [drive(1, -60, -50), pickup(0, 1, 290)] },
    Round { done: [drive(2, 270, 290), pickup(1, 2, 290)] },
    Round { planned: [pickup(2, 3, 360), Step { ..unload(390, 2000), task: :unload(1) }] },
  ]

  plan = replanned(district, Situation { now: 300, rounds }, full_search)
  expect plan.stranded.is_empty()
    and plan.rounds[0].planned == [rest(1, 300, 345), drive(0, 345, 355)]

  situation = on_time(district, plan, 320)
  expect replanned_both_ways(district, situation) == Plan { rounds: situation.rounds, left_out: [] }
}

// The sheet sets out at 240, and has no minute to spare. This is all of it but that first drive.
fn two_tight_trips() -> (District, List<Step>) {
  var district = straight_road([(10, 3000), (20, 6000), (30, 2000), (40, 3000), (50, 4000)])
  district.tankers.push(Tanker { yard: 0, capacity: 10_000 })
  district.shifts.push(shift_of(0, 240, 490))
  planned: List<Step> = [
    pickup(0, 1, 250, 3000),
    drive(2, 260, 270),
    pickup(1, 2, 270, 6000),
    drive(0, 280, 300),
    slow_unload(300, 9000),
    drive(3, 330, 360),
    pickup(2, 3, 360, 2000),
    drive(4, 370, 380),
    pickup(3, 4, 380, 3000),
    drive(5, 390, 400),
    pickup(4, 5, 400, 4000),
    drive(0, 410, 460),
    slow_unload(460, 9000),
  ]

  (district, planned)
}

test "five minutes' delay only costs the least urgent farm on the sheet" {
  (district, planned) = two_tight_trips()
  situation = Situation { now: 255, rounds: [Round { done: [drive(1, 240, 255)], planned }] }
  expect replanned_both_ways(district, situation).left_out
    == [LeftOut { farm: 2, reason: :no_room }]
}

test "that's so too if the tanker is late back from its last shift" {
  var (district, planned) = two_tight_trips()
  district.shifts.push(shift_of(0, 0, 240))
  rounds: List<Round> = [
    Round { planned },
    Round { done: [drive(1, 220, 230), drive(0, 230, 245)] },
  ]
  expect replanned_both_ways(district, Situation { now: 235, rounds }).left_out
    == [LeftOut { farm: 2, reason: :no_room }]
}

// How a plan ranks, judged from its steps alone. Less is better, and the first field counts most.
data Rank {
  litres_stranded: Int,
  tankers_stranded: Int,
  shifts_on_overtime: Int,
  shifts_leaving_milk: Int,
  minutes_of_overtime: Int,
  // The litres and the farms that are left out, for each minute at which any milk spoils.
  losses: List<(Int, Int)>,
}

Rank is Ordered

fn rank(district: District, plan: Plan) -> Rank {
  overtime = overtime_in(district, plan)
  lost = plan.left_out.map(entry => district.farms[entry.farm])
  tankers = List.filled_by(district.tankers.size, tanker => tanker)
  Rank {
    litres_stranded: litres_stranded(plan),
    tankers_stranded: plan.stranded.size,
    shifts_on_overtime: overtime.count(minutes => minutes > 0),
    shifts_leaving_milk: tankers.sum(tanker => shifts_leaving_milk(district, plan, tanker)),
    minutes_of_overtime: overtime.sum(),
    losses: district.farms.map(farm => lost_at(farm)).sorted().map(minute => {
      spoiling = lost.filter(farm => lost_at(farm) == minute)
      (spoiling.sum(farm => Int(farm.litres)), spoiling.size)
    }),
  }
}

// Counts a tanker's shifts that are over before the one that unloads the milk that's aboard.
fn shifts_leaving_milk(district: District, plan: Plan, tanker: Int) -> Int {
  rounds = district.shifts_of(tanker).map(shift => plan.rounds[shift])
  current = rounds.find_last_where(round => not round.done.is_empty()) else return 0
  unloads = rounds.find_where(round => round.planned.any(step => step.task is :unload(_)))
  if litres_aboard(district, plan.rounds, tanker) == 0 {
    0
  } else {
    (unloads else return 0) - current
  }
}

fn litres_aboard(district: District, rounds: [Round], tanker: Int) -> Int {
  var aboard = 0
  for step in district.shifts_of(tanker).flat_map(shift => rounds[shift].done) {
    if step.task is :pickup(_) { aboard += step.litres }
    if step.task is :unload(_) { aboard = 0 }
  }

  aboard
}

// Follows a plan for up to `longest` minutes at a time, and then follows each replan in turn.
fn expect_no_worse_on_time(
  district: District,
  first: Plan,
  from: Situation,
  longest: Int,
  seed: Int,
) {
  var rng = random.new(seed), plan = copy first, now = from.now
  for _ in 0..3 {
    now += rng.below(longest)
    situation = Situation { ..on_time(district, plan, now), broken_tankers: from.broken_tankers }
    sheets = Plan { ..plan, rounds: situation.rounds }
    plan = replanned(district, situation, 20 * rng.below(2))
    expect rank(district, plan) <= rank(district, sheets)
  }
}

fn expect_rush_kept(seed: Int) {
  var rng = random.new(seed)
  var (district, situation, _) = late_rush(seed, rng.between(2, 10))
  add_printed_farms(edit district, edit situation, edit rng)
  plan = replanned(district, situation, 20)
  expect_no_worse_on_time(district, plan, situation, 5, seed)
}

test "if a rush for the bays goes to plan, no replan is worse than the sheets" (seed: u32) {
  expect_rush_kept(seed)
}

test "nor is one just to strand a tanker with fewer shifts, or to save a late driver some work" {
  expect_rush_kept(each(931, 7022))
}

// Every driver is held up, and one may break down. Returns that situation, and its replan.
fn late_day(district: District, edit rng: random.Rng) -> (Situation, Plan) {
  morning = helpers.planned(district, 0)
  var situation = on_time(district, morning, rng.below(300))
  situation.now += rng.below(150)
  if rng.chance(0.2) { situation.broken_tankers.push(0) }
  plan = replanned(district, situation, 20)
  (situation, plan)
}

fn any_district(seed: Int, farms: Int, edit rng: random.Rng) -> District {
  district = with_overtime(seed, 300, awkward(seed, farms, rng.between(2, 8)))
  if rng.chance(0.7) { with_few_bays(seed, district) } else { district }
}

fn expect_late_day_kept(seed: Int) {
  var rng = random.new(seed)
  district = any_district(seed, 20, edit rng)
  (situation, plan) = late_day(district, edit rng)
  expect_no_worse_on_time(district, plan, situation, 40, seed)
}

test "if the rest of a late day goes to plan, no replan is worse either" (seed: u32) {
  expect_late_day_kept(seed)
}

// How a shift that's under way stands, with the other sheets' turns taken. It's none if one of
// those has lost its bay to a recorded unload.
fn start_among_sheets(district: District, situation: Situation, shift: Int) -> Start? {
  var others = copy situation.rounds
  others[shift].planned.clear()
  unloads = crowding.all_unloads(others)
  if others.any(
    round => round.planned.any(step => not crowding.has_bay(district.plants, unloads, step))
  ) {
    return none
  }

  (terms, done) = (district.shifts[shift], situation.rounds[shift].done)
  last = done[done.size - 1]
  rested = done.find_last_where(
    step => step.task is :rest and step.end - step.start >= terms.breaks.length
  )
  Start {
    shift,
    place: last.place,
    time: max(situation.now, last.end),
    aboard: litres_aboard(district, situation.rounds, terms.tanker),
    driven: done[rested else 0..].sum(step => if step.task is :drive {
      step.end - step.start
    } else {
      0
    }),
    on_duty_from: rested.map(at => Int(done[at].end)) else done[0].start,
    full_spans: crowding.full_spans(district, unloads),
  }
}

// Says whether a sheet can be driven without some farms, and any unloads that they leave idle.
fn can_drive_without(district: District, start: Start, sheet: [Step], struck: [Int]) -> Bool {
  var stops = List<Task>(), aboard = start.aboard
  for step in sheet {
    if step.task is :pickup(farm) and not struck.has(farm) {
      stops.push(step.task)
      aboard += step.litres
    } else if step.task is :unload(_) and aboard > 0 {
      stops.push(step.task)
      aboard = 0
    }
  }

  trial.can_drive(district, start, stops)
}

// Returns no farm if a sheet can still be driven, or else the least urgent one that it could be
// driven without. It's none if one farm isn't enough.
fn to_strike_off(district: District, situation: Situation, shift: Int) -> List<Int>? {
  start = try start_among_sheets(district, situation, shift)
  sheet = situation.rounds[shift].planned
  if can_drive_without(district, start, sheet, []) { return List<Int>() }
  farms = sheet.filter_map(step => if step.task is :pickup(farm) { farm } else { none })
  enough = farms.filter(farm => can_drive_without(district, start, sheet, [farm]))
  least_urgent =
    try enough.max_by(farm => (lost_at(district.farms[farm]), -district.farms[farm].litres))
  List.filled(1, least_urgent)
}

// Delays a driver who has farms to visit, or with no limit on bays, every such driver.
fn expect_delay_contained(seed: Int) {
  var rng = random.new(seed)
  district = any_district(seed, 30, edit rng)
  (late, plan) = late_day(district, edit rng)
  var situation = Situation {
    ..on_time(district, plan, late.now + rng.below(100)),
    broken_tankers: late.broken_tankers,
  }

  var sheets = Plan { ..plan, rounds: situation.rounds }
  for shift, round in sheets.rounds {
    if round.done.is_empty() or round.planned.all(step => step.task is not :pickup(_)) { continue }
    var delayed = copy situation
    delayed.rounds[shift].done[round.done.size - 1].end += rng.between(1, 60)
    struck = to_strike_off(district, delayed, shift) else continue
    for farm in struck { sheets.left_out.push(LeftOut { farm, reason: :no_room }) }
    situation = delayed
    if district.plants.any(plant => plant.bays > 0) { break }
  }

  found = replanned(district, situation, 0)
  expect rank(district, found) <= rank(district, sheets)
}

test "after a delay, the first plan is no worse than striking one farm off each late sheet" (
  batch: u32,
) {
  for seed in 5 * Int(batch)..5 * Int(batch) + 5 { expect_delay_contained(seed) }
}
