// Replanning when milk is left in a tank or at a farm.

import random
import /model/district { District, Litres, Minute, Tanker }
import /model/samples {
  awkward, cut_short, drive, pickup, rest, shift_of, slow_unload, span, unload,
}
import /model/timetable { LeftOut, Round, Situation, Step, Stranded }
import ./helpers { after, planned, replanned, reported, sheets }
import ./two_farms { a, b, collect_a, loaded_at_a, stranded_at_a, trip_to_b, two_farms }

// The first shift has driven to A, and then done these steps.
fn after_reaching_a(district: District, now: Minute, done: [Step]) -> Situation {
  after(district, now, [drive(1, 240, 260)] + done)
}

// A's 3,000 litres have been taken to the plant.
fn after_unloading(last: Step) -> Situation {
  after(two_farms(), 300, collect_a + [drive(0, 270, 290), last])
}

test "what an unload left in the tank is unloaded before it would overfill it" {
  found = replanned(two_farms(), after_unloading(cut_short(unload(290, 1000, minutes: 10))))
  expect found.rounds[0].planned == [slow_unload(300, 2000)] + trip_to_b(330)
}

test "what an unload left in a broken tanker is reported" {
  situation = Situation {
    ..after_unloading(cut_short(unload(290, 1000, minutes: 10))),
    broken_tankers: [0],
  }

  found = replanned(two_farms(), situation)
  expect found.stranded
    == [Stranded { tanker: 0, is_broken: true, place: 0, litres: 2000, farms: [a] }]
  expect found.left_out == [LeftOut { farm: b, reason: :no_tanker }]
}

test "an unload empties the tank if it's unmarked, or records the whole load" {
  last = each(unload(290, 2990, minutes: 10), cut_short(unload(290, each(3000, 3010), minutes: 10)))
  found = replanned(two_farms(), after_unloading(last))
  expect found.rounds[0].planned == trip_to_b(300)

  broken = replanned(two_farms(), Situation { ..after_unloading(last), broken_tankers: [0] })
  expect broken.stranded
    == [Stranded { tanker: 0, is_broken: true, place: 0, litres: 0, farms: [] }]
}

test "what an unload left in the tank still comes from all the same farms" {
  done: List<Step> = [
    pickup(a, 1, 260, 500),
    drive(2, 270, 285),
    pickup(b, 2, 285, 4000),
    drive(0, 295, 325),
    cut_short(unload(325, 4499, minutes: 25)),
  ]

  situation = Situation { ..after_reaching_a(two_farms(), 350, done), broken_tankers: [0] }
  expect replanned(two_farms(), situation).stranded
    == [Stranded { tanker: 0, is_broken: true, place: 0, litres: 1, farms: [a, b] }]
}

// There's no farm B, and there's a second tanker.
fn with_spare(capacity: Litres) -> District {
  var district = two_farms()
  district.farms.truncate(1)
  district.tankers.push(Tanker { yard: 0, capacity })
  district.shifts.push(shift_of(1, 240, 720))
  district
}

fn broke_down_pumping(district: District, litres: Litres) -> Situation {
  Situation {
    ..after_reaching_a(district, 270, [cut_short(pickup(a, 1, 260, litres, minutes: 3))]),
    broken_tankers: [0],
  }
}

fn broken_at_a(tanker: Int, litres: Litres) -> Stranded {
  Stranded { tanker, is_broken: true, place: 1, litres, farms: [a] }
}

test "another tanker collects what a pickup left at the farm" {
  district = with_spare(2000)
  found = replanned(district, broke_down_pumping(district, 1000))
  expect found.stranded == [broken_at_a(0, 1000)] and found.left_out.is_empty()
  expect found.rounds[1].planned
    == [drive(1, 270, 290), pickup(a, 1, 290, 2000), drive(0, 300, 320), slow_unload(320, 2000)]
}

test "the same tanker can collect it, and names the farm once" {
  district = with_spare(2000)
  situation = after_reaching_a(district, 270, [cut_short(pickup(a, 1, 260, 1000, minutes: 3))])
  expect replanned(district, situation).rounds[0].planned
    == [pickup(a, 1, 270, 2000), drive(0, 280, 300), slow_unload(300, 3000)]

  twice = after_reaching_a(district, 280, [
    cut_short(pickup(a, 1, 260, 1000, minutes: 3)),
    pickup(a, 1, 270, 2000),
  ])
  expect replanned(district, Situation { ..twice, broken_tankers: [0] }).stranded
    == [broken_at_a(0, 3000)]
}

test "what a pickup left at the farm is named if no tanker can hold it" {
  district = with_spare(1999)
  (found, last) = reported(district, broke_down_pumping(district, 1000))
  expect found.left_out == [LeftOut { farm: a, reason: :too_much_milk }]
  expect (last.farms_left_out, last.litres_left_out) == (1, 2000)
}

test "a farm is dry if its pickups that were cut short took all that was expected" {
  district = with_spare(2000)
  var situation = broke_down_pumping(district, each(3000, 3200))

  // The spare's sheet may have been printed with the farm on it, and an unload for its milk.
  situation.rounds[1].planned = each([], [pickup(a, 1, 290, 2000), slow_unload(320, 2000)])
  plan = replanned(district, situation, each(0, 200))
  expect plan.rounds[1].planned == [drive(1, 270, 290), pickup(a, 1, 290, 0), drive(0, 300, 320)]
}

test "each pickup that's cut short counts, and an unmarked one finishes the farm" {
  is_cut_short = each(true, false)
  district = with_spare(2000)
  var situation = Situation { ..broke_down_pumping(district, 1000), now: 300 }
  situation.rounds[1].done = [
    drive(1, 270, 290),
    Step { ..pickup(a, 1, 290, 500, minutes: 5), is_cut_short },
  ]
  situation.broken_tankers.push(1)

  (found, last) = reported(district, situation)
  expect found.stranded == [broken_at_a(0, 1000), broken_at_a(1, 500)]
  if is_cut_short {
    expect found.left_out == [LeftOut { farm: a, reason: :no_tanker }]
    expect last.litres_left_out == 1500
  } else {
    expect found.left_out.is_empty() and last.litres_left_out == 0
  }
}

test "what's left at a farm is planned just as if no more had been expected" (seed: u32) {
  var rng = random.new(seed), district = awkward(seed, 12, 2)
  printed = planned(district, 0).rounds

  // One more tanker has pumped at some of the farms, and then broken down.
  district.tankers.push(Tanker { yard: 0, capacity: 0 })
  district.shifts.push(shift_of(2, -1000, -500))
  var smaller = copy district, done = List<Step>()
  for start in -1000..-800 by 20 {
    (index, litres) = (rng.below(12), 250 * rng.below(8))
    edit farm = smaller.farms[index]
    done.push(drive(farm.place, start, start + 10))
    done.push(cut_short(pickup(index, farm.place, start + 10, litres)))
    farm.litres = max(farm.litres - litres, 0)
  }

  situation = Situation { now: -100, rounds: printed + [Round { done }], broken_tankers: [2] }
  (found, last) = reported(district, situation)
  (expected, expected_last) =
    reported(smaller, Situation { ..situation, rounds: printed + [Round {}] })

  expect found.rounds[..printed.size] == expected.rounds[..printed.size]
  expect found.left_out == expected.left_out and last == expected_last
}

// The plant is shut until the tanker's second shift.
fn shut_all_morning() -> District {
  var district = two_farms()
  district.plants[0].hours = [span(750, 1400)]
  district.shifts.push(shift_of(0, 750, 1200))
  district
}

fn afternoon() -> List<Step> { [slow_unload(750, 3000)] + trip_to_b(780) }

fn expect_stranded_at_a(district: District) {
  found = replanned(district, loaded_at_a(district))
  expect found.rounds.all(round => round.planned.is_empty())
  expect found.stranded == [stranded_at_a]
  expect found.left_out == [LeftOut { farm: b, reason: :no_tanker }]
}

test "milk that a shift can't unload is brought home for the next driver" {
  var district = shut_all_morning()
  district.shifts[0].hours.end = each(720, 290)
  (found, last) = reported(district, loaded_at_a(district))
  expect found.rounds[0].planned == [drive(0, 270, 290)] and found.rounds[1].planned == afternoon()
  expect found.stranded.is_empty() and found.left_out.is_empty()
  expect last.driving == 80
}

test "it stays where it is if it can't get home, or no later shift could unload it" {
  (shift, end) = each((0, 289), (1, 779))
  var district = shut_all_morning()
  district.shifts[shift].hours.end = end
  expect_stranded_at_a(district)
}

test "the drive home has any break that it needs, if there's time for that" {
  var district = shut_all_morning()
  district.shifts[0].breaks.max_driving = 40
  expect replanned(district, loaded_at_a(district)).rounds[0].planned == [drive(0, 270, 290)]

  district.shifts[0].breaks.max_driving = 39
  district.shifts[0].hours.end = 335
  expect replanned(district, loaded_at_a(district)).rounds[0].planned
    == [rest(1, 270, 315), drive(0, 315, 335)]

  district.shifts[0].hours.end = 334
  expect_stranded_at_a(district)
}

test "the milk waits at the yard through a shift that can't unload it" {
  var district = shut_all_morning()
  district.shifts.push(shift_of(0, 720, 750))
  found = replanned(district, loaded_at_a(district))
  expect sheets(found) == [[drive(0, 270, 290)], afternoon(), []]
}

test "a shift that only drives home doesn't count in reasons" {
  // The first shift has time for farm B, but for the plant's hours. The second has only just time
  // to unload.
  var district = shut_all_morning()
  district.shifts[1].hours.end = 780
  found = replanned(district, loaded_at_a(district))
  expect found.stranded.is_empty()
  expect found.left_out == [LeftOut { farm: b, reason: :out_of_reach }]
}

test "a shift that can finish its sheet does that, even if it can't go straight to the plant" {
  // The road from A to the plant is slow, and the one through B is quick.
  var district = shut_all_morning()
  district.farms[b].litres = 1000
  district.plants[0].hours.push(span(0, 355))
  district.travel[1][0] = 100
  var situation = loaded_at_a(district)
  situation.rounds[0].planned = [
    drive(2, 270, 285),
    pickup(b, 2, 285, 1000),
    drive(0, 295, 325),
    slow_unload(325, 4000),
  ]
  expect replanned(district, situation).rounds == situation.rounds
}

test "a plan that brings milk home stands when it's planned again, before or during the drive" {
  district = shut_all_morning()
  var rounds = replanned(district, loaded_at_a(district)).rounds
  expect rounds[1].planned == afternoon()
  expect replanned(district, Situation { now: 270, rounds }).rounds == rounds

  rounds[0].done.push(rounds[0].planned.remove(0))
  expect replanned(district, Situation { now: 280, rounds }).rounds == rounds
}

// `replan` panics if it strands a tanker whose milk could have been brought home, or the reverse.
test "a loaded tanker in any district is brought home just when it should be" {
  set_time_limit(120s)
  var brought_home = 0, stranded = 0
  for seed in 0..5000 {
    var rng = random.new(seed), district = awkward(seed, 4, 1)
    shifts = district.shifts_of(0)
    ends = district.shifts[shifts[shifts.size - 1]].hours.end
    district.shifts.push(shift_of(0, ends, ends + rng.below(200)))

    (place, hours) = (district.farms[0].place, district.shifts[shifts[0]].hours)
    now = rng.between(hours.start, hours.end)
    var situation = Situation { ..Situation.before_the_day(district), now }
    situation.rounds[shifts[0]].done = [
      drive(place, now - 10 - rng.below(100), now - 10),
      Step { ..pickup(0, place, now - 10, rng.between(1, 4000)), is_cut_short: rng.chance(0.3) },
    ]

    found = replanned(district, situation)
    first = found.rounds[shifts[0]].planned
    if first.size > 0 and not first.any(step => step.task is :unload(_)) { brought_home += 1 }
    stranded += found.stranded.size
  }

  expect brought_home > 500 and stranded > 500
}
