// Letting a late driver finish on overtime.

import /milkround
import /model/district {
  District, Farm, Litres, Minute, Minutes, Plant, Shift, Tanker, max_minutes,
}
import /model/options { Options }
import /model/samples { drive, farm_at, pickup, rest, shift_of, span }
import /model/timetable { Plan, Reason, Round, Situation, Step, Stranded }
import /model/validate { InvalidInput }

// Farm A is at place 1, and farm B at place 2. The yard and the plant are at place 0.
const a = 0
const b = 1

fn late_shift(ends: Minute, overtime: Minutes) -> District {
  District {
    farms: [
      Farm { ..farm_at(1), litres: 3000, spoils_at: 2000 },
      Farm { ..farm_at(2), litres: 4000, spoils_at: 2000 },
    ],
    plants: [Plant { place: 0, unloading: 30, hours: [span(0, 1440)] }],
    tankers: [Tanker { yard: 0, capacity: 5000 }],
    shifts: [Shift { ..shift_of(0, 240, ends), overtime }],
    travel: [[0, 20, 30], [20, 0, 15], [30, 15, 0]],
  }
}

fn unload(litres: Litres, start: Minute) -> Step {
  Step { task: :unload(0), place: 0, start, end: start + 30, litres }
}

const collect_a: List<Step> = [drive(1, 240, 260), pickup(a, 1, 260, 3000)]

// The first shift has done these steps by minute 270.
fn after(district: District, done: [Step]) -> Situation {
  var situation = Situation { ..Situation.before_the_day(district), now: 270 }
  situation.rounds[0].done = done
  situation
}

// A replan is also tried with no search. Its last report has to count all of its driving.
fn replanned(district: District, situation: Situation) -> Plan {
  var driving = 0
  options = each(Options {}, Options { iterations: 0 })
  plan = milkround.replan(district, situation, options, progress => {
    driving = progress.driving
    true
  })

  drives = plan.rounds.flat_map(round => round.planned.filter(step => step.task is :drive))
  expect driving == drives.sum(step => step.end - step.start)
  plan
}

fn loaded_at_a(district: District) -> Plan { replanned(district, after(district, collect_a)) }

// Returns the sheets of a plan that strands nothing.
fn sheets(plan: Plan) -> List<List<Step>> {
  expect plan.stranded.is_empty()
  plan.rounds.map(round => round.planned)
}

fn reasons(plan: Plan) -> List<(Int, Reason)> {
  plan.left_out.map(entry => (entry.farm, entry.reason))
}

const stranded_at_a = Stranded { tanker: 0, is_broken: false, place: 1, litres: 3000, farms: [a] }

test "a late driver unloads on overtime, and collects no more, even from a printed sheet" {
  district = late_shift(300, each(20, 200, max_minutes))
  var situation = after(district, collect_a)
  situation.rounds[0].planned = each([], [unload(3000, 290), pickup(b, 2, 350), unload(4000, 390)])
  found = replanned(district, situation)
  expect sheets(found) == [[drive(0, 270, 290), unload(3000, 290)]]
  expect reasons(found) == [(b, :no_tanker)]
}

test "a tanker is stranded if its overtime is a minute too short" {
  found = loaded_at_a(late_shift(300, 19))
  expect found.stranded == [stranded_at_a] and reasons(found) == [(b, :no_tanker)]
}

test "negative overtime is refused" {
  var district = late_shift(300, 0)
  district.shifts[0].overtime = -1
  expect loaded_at_a(district) fails InvalidInput { subject: :shift, index: 0, .. }
}

test "a shift that can finish in time doesn't stay on for a farm" {
  found = loaded_at_a(late_shift(320, 200))
  expect sheets(found) == [[drive(0, 270, 290), unload(3000, 290)]]
  expect reasons(found) == [(b, :out_of_reach)]
}

test "a day that's planned afresh has no overtime" {
  found = milkround.plan(late_shift(319, 200), Options {}, _ => true)
  expect sheets(found) == [[]] and reasons(found) == [(b, :out_of_reach), (a, :out_of_reach)]
}

test "an empty tanker drives straight home on overtime" {
  overtime = each(10, 9)
  district = late_shift(290, overtime)
  found = replanned(district, after(district, [drive(2, 240, 270)]))
  expect reasons(found) == [(b, :no_tanker), (a, :no_tanker)]
  if overtime == 10 {
    expect sheets(found) == [[drive(0, 270, 300)]]
  } else {
    expect found.stranded == [Stranded { ..stranded_at_a, place: 2, litres: 0, farms: [] }]
  }
}

test "a driver on overtime still takes a break" {
  var district = late_shift(300, 65)
  district.shifts[0].breaks.max_duty = 60
  expect sheets(loaded_at_a(district))
    == [[drive(0, 270, 290), rest(0, 290, 335), unload(3000, 335)]]

  district.shifts[0].overtime = 64
  expect loaded_at_a(district).stranded == [stranded_at_a]
}

fn with_second_shift(ends: Minute, overtime: Minutes) -> District {
  var district = late_shift(ends, overtime)
  district.shifts.push(shift_of(0, 400, 700))
  district
}

fn trip_to_b(start: Minute) -> List<Step> {
  [
    drive(2, start, start + 30),
    pickup(b, 2, start + 30, 4000),
    drive(0, start + 40, start + 70),
    unload(4000, start + 70),
  ]
}

test "milk is brought home if that needs no overtime, or if there's too little to unload" {
  (ends, overtime) = each((290, 60), (289, 1))
  expect sheets(loaded_at_a(with_second_shift(ends, overtime)))
    == [[drive(0, 270, 290)], [unload(3000, 400)] + trip_to_b(430)]
}

test "a driver who needs overtime to get home unloads too" {
  expect sheets(loaded_at_a(with_second_shift(289, 60)))
    == [[drive(0, 270, 290), unload(3000, 290)], trip_to_b(400)]
}

test "a later shift waits for its tanker, and isn't available if it's over by then" {
  var district = with_second_shift(280, 60)
  district.shifts[1].hours.start = 280
  expect sheets(loaded_at_a(district))[1] == trip_to_b(320)

  (end, reason) = each<(Minute, Reason)>((320, :out_of_reach), (319, :no_tanker))
  district.shifts[1].hours.end = end
  expect reasons(loaded_at_a(district)) == [(b, reason)]
}

test "milk is only brought home late if the later shift still has time, without overtime" {
  var district = with_second_shift(280, 10)
  district.shifts[1] = Shift { ..shift_of(0, 280, 320), overtime: 100 }
  expect sheets(loaded_at_a(district)) == [[drive(0, 270, 290)], [unload(3000, 290)]]

  district.shifts[1].hours.end = 319
  expect loaded_at_a(district).stranded == [stranded_at_a]
}

test "a driver who's back at the yard only stays to unload if no later shift can" {
  var district = with_second_shift(280, 60)
  situation = after(district, collect_a + [drive(0, 270, 290)])
  district.shifts[1].hours.end = 430
  expect sheets(replanned(district, situation)) == [[], [unload(3000, 400)]]

  district.shifts[1].hours.end = 429
  expect sheets(replanned(district, situation)) == [[unload(3000, 290)], []]
}

test "overtime takes the plant that gets the driver home soonest, and then the least work" {
  var district = late_shift(300, 100)
  district.plants.push(Plant { ..district.plants[0], place: 2 })
  district.plants[0].hours[0].start = 316
  at_b = Step { ..unload(3000, 285), task: :unload(1), place: 2 }
  sooner = loaded_at_a(district)
  expect sheets(sooner) == [[drive(2, 270, 285), at_b, drive(0, 315, 345)]]

  district.plants[0].hours[0].start = 315
  tied = loaded_at_a(district)
  expect sheets(tied) == [[drive(0, 270, 290), unload(3000, 315)]]
  expect reasons(sooner) == [(b, :no_tanker)] and reasons(tied) == [(b, :no_tanker)]
}

test "an unload on overtime waits for a booking that begins after every shift has ended" {
  var district = late_shift(300, 100)
  district.plants[0].bays = 1
  district.plants[0].bookings.push(span(310, 330))
  expect sheets(loaded_at_a(district)) == [[drive(0, 270, 290), unload(3000, 330)]]
}

const collect_b: List<Step> = [drive(2, 240, 270), pickup(b, 2, 270, 4000)]

// The plant has one bay. A second tanker's shift ends at 350, and only that one has overtime.
fn one_bay(first_ends: Minute, overtime: Minutes) -> District {
  var district = late_shift(first_ends, 0)
  district.plants[0].bays = 1
  district.tankers.push(district.tankers[0])
  district.shifts.push(Shift { ..shift_of(1, 240, 350), overtime })
  district
}

fn both_loaded(district: District, first_sheet: [Step] = []) -> Plan {
  rounds: List<Round> = [Round { done: collect_a, planned: first_sheet }, Round { done: collect_b }]
  replanned(district, Situation { now: 280, rounds })
}

test "a driver waits for the bay on overtime, if another tanker would be stranded" {
  expect sheets(both_loaded(one_bay(350, 10)))
    == [[drive(0, 280, 300), unload(3000, 300)], [drive(0, 280, 310), unload(4000, 330)]]

  found = both_loaded(one_bay(350, 9))
  expect found.rounds[1].planned == [drive(0, 280, 310), unload(4000, 310)]
  expect found.stranded == [stranded_at_a]
}

test "the first to arrive gives way, if that saves the other's overtime" {
  expect sheets(both_loaded(one_bay(370, 10)))
    == [[drive(0, 280, 300), unload(3000, 340)], [drive(0, 280, 310), unload(4000, 310)]]
}

test "a printed sheet gives up a bay that would cause overtime, or add to it" {
  var district = one_bay(340, 100)
  district.shifts[1].hours.end = each(340, 300)
  sheet: List<Step> = [pickup(a, 1, 280, 3000), drive(0, 290, 310), unload(3000, 310)]
  rounds: List<Round> = [Round { done: collect_a[..1], planned: sheet }, Round { done: collect_b }]
  found = replanned(district, Situation { now: 280, rounds })
  expect sheets(found) == [[drive(0, 280, 300)], [drive(0, 280, 310), unload(4000, 310)]]
  expect reasons(found) == [(a, :no_room)]
}

test "a loaded tanker drops a farm that would make another's driver stay longer" {
  // With the farm, the first tanker would hold the bay until 340.
  var district = one_bay(340, 100)
  district.farms.push(farm_at(1))
  found = both_loaded(district, [pickup(2, 1, 280), drive(0, 290, 310), unload(4000, 310)])
  expect sheets(found)
    == [[drive(0, 280, 300), unload(3000, 300)], [drive(0, 280, 310), unload(4000, 330)]]
}

test "a driver stays on sooner than strand an empty tanker that only gets home by its sheet" {
  // The first tanker's road home from A is shut, and its sheet goes by a farm at B's place.
  var district = one_bay(365, 100)
  district.travel[1][0] = 999
  district.farms.push(farm_at(2))
  sheet: List<Step> = [drive(2, 280, 295), pickup(2, 2, 295), drive(0, 305, 335), unload(1000, 335)]
  rounds: List<Round> = [Round { done: collect_a[..1], planned: sheet }, Round { done: collect_b }]
  expect sheets(replanned(district, Situation { now: 280, rounds }))
    == [sheet, [drive(0, 280, 310), rest(0, 310, 365), unload(4000, 365)]]
}

test "a driver is let off overtime when another tanker no longer needs the bay" {
  // The first tanker can only get to a second plant by way of a farm that's on no sheet.
  var district = one_bay(350, 10)
  district.farms.push(Farm { ..farm_at(3), litres: 0 })
  district.plants.push(Plant { place: 4, unloading: 30, hours: [span(0, 1440)] })
  district.travel = [
    [0, 20, 30, 99, 99],
    [20, 0, 15, 5, 99],
    [30, 15, 0, 99, 99],
    [99, 99, 99, 0, 5],
    [5, 99, 99, 99, 0],
  ]

  expect sheets(both_loaded(district))[1] == [drive(0, 280, 310), unload(4000, 310)]
}
