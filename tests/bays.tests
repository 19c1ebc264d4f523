// Sharing out the plants' bays.

import /model/district { District, Farm, Minute, Plant, Span, Tanker }
import /model/rules
import /model/samples {
  awkward, cut_short, drive, farm_at, pickup, rest, shift_of, slow_unload, span, with_few_bays,
}
import /model/timetable { LeftOut, Plan, Reason, Round, Situation, Step, Stranded }
import /model/validate { InvalidInput }
import ./helpers { planned, replanned_both_ways, sheets }
import ./two_farms { a, b, collect_a, collect_b, replan_both_loaded, stranded_at_a, two_farms }

// Tanker 0 only holds A's milk. The shifts end at these minutes.
fn one_bay(first_ends: Minute, second_ends: Minute) -> District {
  var district = two_farms()
  district.plants[0].bays = 1
  district.tankers = [Tanker { yard: 0, capacity: 3000 }, Tanker { yard: 0, capacity: 4000 }]
  district.shifts = [shift_of(0, 240, first_ends), shift_of(1, 240, second_ends)]
  district
}

// Drives to the farm, pumps, and drives back.
const fetch_a = collect_a + [drive(0, 270, 290)]
const fetch_b = collect_b + [drive(0, 280, 310)]

// There are only farm A and tanker 0.
fn booked(bays: Int, bookings: [Span]) -> District {
  var district = one_bay(350, 350)
  district.farms.truncate(1)
  district.tankers.truncate(1)
  district.shifts.truncate(1)
  district.plants[0].bays = bays
  district.plants[0].bookings = bookings
  district
}

test "an unload fits around the bookings" {
  (bays, bookings, start) = each<(Int, List<Span>, Minute)>(
    (1, [span(320, 400), span(300, 300), span(260, 290)], 290),
    (1, [span(280, 320)], 320),
    (each(2, Int.max_value()), [span(280, 321)], 290),
  )

  expect sheets(planned(booked(bays, bookings))) == [fetch_a + [slow_unload(start, 3000)]]
}

test "a farm is left out if the bookings leave no bay in time" {
  (bays, count, opens, reason) = each<(Int, Int, Minute, Reason)>(
    (1, 1, 0, :no_bay),
    (1, 1, 321, :plants_closed),
    (2, 3, 0, :no_bay),
  )

  var district = booked(bays, List.filled(count, span(280, 321)))
  district.plants[0].hours[0].start = opens
  expect planned(district).left_out == [LeftOut { farm: a, reason }]
}

test "bays or bookings that make no sense are refused" {
  district = each(booked(-1, []), booked(1, [span(300, 299)]), booked(0, [span(280, 320)]))
  expect planned(district) fails InvalidInput { subject: :plant, index: 0, .. }
}

test "a recorded unload holds its bay until its recorded end" {
  var district = one_bay(720, 720)
  first = Step { ..slow_unload(290, 3000), end: 335 }
  var situation = Situation {
    now: 310,
    rounds: [Round { done: fetch_a + [first] }, Round { done: fetch_b }],
  }

  expect sheets(replanned_both_ways(district, situation)) == [[], [slow_unload(335, 4000)]]

  var broken = Situation { ..situation, broken_tankers: [0] }
  broken.rounds[0].done[3] = cut_short(Step { ..first, litres: 1000 })
  found = replanned_both_ways(district, broken)
  expect sheets(found) == [[], [slow_unload(335, 4000)]]
  expect found.stranded
    == [Stranded { tanker: 0, is_broken: true, place: 0, litres: 2000, farms: [a] }]

  district.shifts[1].breaks.max_duty = 120
  expect sheets(replanned_both_ways(district, situation))
    == [[], [rest(0, 310, 355), slow_unload(355, 4000)]]
}

test "a record that overfills the bays is accepted, and counts in reasons" {
  var district = one_bay(440, 440)
  district.farms.push(farm_at(1))
  end = each(410, 411)
  rounds: List<Round> = [
    Round { done: fetch_a + [Step { ..slow_unload(290, 3000), end }] },
    Round { done: fetch_b + [slow_unload(310, 4000)] },
  ]

  expect replanned_both_ways(district, Situation { now: 340, rounds }).left_out
      .map(entry => entry.reason)
    == List.filled(end - 410, Reason.no_bay)
}

test "a tanker waits for its turn" {
  (bays, start) = each((1, 320), (2, 310), (0, 310))
  var district = one_bay(350, 350)
  district.plants[0].bays = bays
  expect sheets(planned(district))
    == [fetch_a + [slow_unload(290, 3000)], fetch_b + [slow_unload(start, 4000)]]
}

test "the only turn goes to the milk that spoils first, or else to the most milk" {
  var district = one_bay(349, 349)
  most = planned(district)
  expect sheets(most) == [[], fetch_b + [slow_unload(310, 4000)]]
  expect most.left_out == [LeftOut { farm: a, reason: :no_room }]

  district.farms[a].spoils_at = 1999
  soonest = planned(district)
  expect sheets(soonest) == [fetch_a + [slow_unload(290, 3000)], []]
  expect soonest.left_out == [LeftOut { farm: b, reason: :no_room }]
}

test "the first to arrive gives way, if it can wait and the other can't" {
  var district = one_bay(720, 340)
  district.farms[a].spoils_at = 1999
  expect sheets(replanned_both_ways(district, Situation.before_the_day(district)))
    == [fetch_a + [rest(0, 290, 340), slow_unload(340, 3000)], fetch_b + [slow_unload(310, 4000)]]
}

test "a tanker uses a slower plant if the other has no bay for it" {
  var district = one_bay(349, 349)
  district.plants.push(Plant { place: 2, unloading: 35, hours: [span(0, 1440)] })
  at_b = Step { task: :unload(1), place: 2, start: 280, end: 315, litres: 4000 }
  expect sheets(planned(district))
    == [fetch_a + [slow_unload(290, 3000)], collect_b + [at_b, drive(0, 315, 345)]]

  district.plants[0].bays = 2
  expect sheets(planned(district))
    == [fetch_a + [slow_unload(290, 3000)], fetch_b + [slow_unload(310, 4000)]]
}

// Tries an unload at each minute of the wait or the rest before it.
fn expect_no_sooner_turn(district: District, plan: Plan, shift: Int, at: Int) {
  steps = plan.rounds[shift].planned
  arrival = steps[..at].find_last_where(step => step.task is not :rest) else return
  (ready, turn) = (steps[arrival].end, steps[at])
  var changed = copy plan
  for start in ready..turn.start {
    var sooner = copy steps[..=arrival]
    if start - ready >= district.shifts[shift].breaks.length {
      sooner.push(rest(turn.place, ready, start))
    }

    sooner.push(Step { ..turn, start, end: start + turn.end - turn.start })
    changed.rounds[shift].planned = sooner + steps[at + 1..]
    expect not rules.is_sound(district, Situation.before_the_day(district), changed)
  }
}

// `plan` panics unless its answer keeps the rules.
test "however soon the search stops, a plan is sound, and no tanker waits for a bay that's free" (
  seed: u32,
  iterations: u8,
) {
  district = with_few_bays(seed, awkward(seed, 20, 5))
  plan = planned(district, iterations)
  for shift, round in plan.rounds {
    for at, step in round.planned {
      if step.task is :unload(_) { expect_no_sooner_turn(district, plan, shift, at) }
    }
  }
}

test "if only one loaded tanker can have the bay, the smaller load is stranded" {
  found = replan_both_loaded(one_bay(350, 350))
  expect sheets(found) == [[], [drive(0, 280, 310), slow_unload(310, 4000)]]
  expect found.stranded == [stranded_at_a]
}

test "the larger load waits, if that saves both" {
  expect sheets(replan_both_loaded(one_bay(350, 360)))
    == [[drive(0, 280, 300), slow_unload(300, 3000)], [drive(0, 280, 310), slow_unload(330, 4000)]]
}

test "the larger load is brought home for a later shift, if that saves both" {
  var district = one_bay(350, 350)
  district.shifts.push(shift_of(1, 400, 700))
  expect sheets(replan_both_loaded(district)) == [
    [drive(0, 280, 300), slow_unload(300, 3000)],
    [drive(0, 280, 310)],
    [slow_unload(400, 4000)],
  ]
}

test "milk that's aboard takes the bay from a printed sheet" {
  var district = one_bay(349, 349)
  district.farms[b].spoils_at = 300
  rounds: List<Round> = [
    Round { done: collect_a },
    Round { done: fetch_b[..1], planned: fetch_b[1..] + [slow_unload(310, 4000)] },
  ]

  found = replanned_both_ways(district, Situation { now: 270, rounds })
  expect sheets(found) == [[drive(0, 270, 290), slow_unload(290, 3000)], [drive(0, 270, 300)]]
  expect found.left_out == [LeftOut { farm: b, reason: :no_room }] and found.stranded.is_empty()
}

test "urgent milk takes the bay from later milk on another tanker's sheet" {
  var district = one_bay(349, 349)
  district.farms[b].spoils_at = 1999
  rounds: List<Round> = [Round { planned: fetch_a + [slow_unload(290, 3000)] }, Round {}]
  found = replanned_both_ways(district, Situation { now: 240, rounds })
  expect sheets(found) == [[], fetch_b + [slow_unload(310, 4000)]]
  expect found.left_out == [LeftOut { farm: a, reason: :no_room }]
}

test "a stranded tanker is given the bay that another no longer needs" {
  // Tanker 1 can only get to a second plant by way of a farm that's on no sheet.
  var district = one_bay(350, 350)
  district.farms.push(Farm { ..farm_at(3), litres: 0 })
  district.plants.push(Plant { place: 4, unloading: 30, hours: [span(0, 1440)] })
  district.travel = [
    [0, 20, 30, 99, 99],
    [20, 0, 15, 99, 99],
    [30, 15, 0, 5, 99],
    [99, 99, 99, 0, 5],
    [5, 99, 99, 99, 0],
  ]

  found = replan_both_loaded(district)
  expect found.rounds[0].planned == [drive(0, 280, 300), slow_unload(300, 3000)]
  expect found.stranded.is_empty() and found.left_out.is_empty()
}

test "a tanker that needs its sheet to reach the plant gives up only its second trip" {
  // Tanker 1's direct road is shut, but it can go by the dry farm 2. Farm 3 is at the plant.
  var district = one_bay(380, 380)
  district.farms.extend([
    Farm { ..farm_at(1), litres: 0, pumping: 1 },
    Farm { ..farm_at(0), pumping: 1 },
  ])
  district.travel[2][0] = 999
  sheet: List<Step> = [
    pickup(2, 1, 295),
    slow_unload(316, 4000),
    pickup(3, 0, 346),
    slow_unload(347, 1000),
  ]
  rounds: List<Round> = [
    Round { done: collect_a + [drive(0, 270, 340)] },
    Round { done: collect_b, planned: sheet },
  ]

  found = replanned_both_ways(district, Situation { now: 280, rounds })
  expect found.rounds[0].planned == [slow_unload(346, 3000)] and found.stranded.is_empty()
  expect found.left_out == [LeftOut { farm: 3, reason: :out_of_reach }]
}

test "a loaded tanker has first call even if it needed no bay until its farm was taken" {
  // Tanker 1's sheet goes by farm A to a plant with no limit. But A is on tanker 0's sheet too.
  var district = one_bay(360, 340)
  district.tankers[1].capacity = 7000
  district.plants.push(Plant { place: 3, unloading: 5, hours: [span(0, 1440)] })
  district.travel = [[0, 20, 30, 99], [20, 0, 15, 5], [30, 15, 0, 99], [5, 99, 99, 0]]
  elsewhere = Step { task: :unload(1), place: 3, start: 310, end: 315 }
  rounds: List<Round> = [
    Round { planned: fetch_a + [slow_unload(330, 3000)] },
    Round { done: collect_b, planned: [pickup(a, 1, 295), elsewhere] },
  ]

  expect replanned_both_ways(district, Situation { now: 280, rounds }).stranded.is_empty()
}
