// Letting a late driver finish on overtime.

import /model/district { District, Farm, Minute, Minutes, Plant, Shift, max_minutes }
import /model/samples { drive, farm_at, pickup, rest, shift_of, slow_unload, span }
import /model/timetable { Plan, Reason, Round, Situation, Step, Stranded }
import /model/validate { InvalidInput }
import ./helpers { after, planned, replanned_both_ways, sheets }
import ./two_farms {
  a, b, collect_a, collect_b, loaded_at_a, replan_both_loaded, stranded_at_a, trip_to_b, two_farms,
}

fn late_shift(ends: Minute, overtime: Minutes) -> District {
  District { ..two_farms(), shifts: [Shift { ..shift_of(0, 240, ends), overtime }] }
}

fn replan_from_a(district: District) -> Plan {
  replanned_both_ways(district, loaded_at_a(district))
}

// Returns the sheets of a plan that has to strand nothing.
fn safe_sheets(plan: Plan) -> List<List<Step>> {
  expect plan.stranded.is_empty()
  sheets(plan)
}

fn reasons(plan: Plan) -> List<(Int, Reason)> {
  plan.left_out.map(entry => (entry.farm, entry.reason))
}

test "a late driver unloads on overtime, and collects no more, even from a printed sheet" {
  district = late_shift(300, each(20, 200, max_minutes))
  var situation = loaded_at_a(district)
  situation.rounds[0].planned =
    each([], [slow_unload(290, 3000), pickup(b, 2, 350), slow_unload(390, 4000)])
  found = replanned_both_ways(district, situation)
  expect safe_sheets(found) == [[drive(0, 270, 290), slow_unload(290, 3000)]]
  expect reasons(found) == [(b, :no_tanker)]
}

test "a tanker is stranded if its overtime is a minute too short" {
  found = replan_from_a(late_shift(300, 19))
  expect found.stranded == [stranded_at_a] and reasons(found) == [(b, :no_tanker)]
}

test "negative overtime is refused" {
  var district = late_shift(300, 0)
  district.shifts[0].overtime = -1
  expect replan_from_a(district) fails InvalidInput { subject: :shift, index: 0, .. }
}

test "a shift that can finish in time doesn't stay on for a farm" {
  found = replan_from_a(late_shift(320, 200))
  expect safe_sheets(found) == [[drive(0, 270, 290), slow_unload(290, 3000)]]
  expect reasons(found) == [(b, :out_of_reach)]
}

test "a day that's planned afresh has no overtime" {
  found = planned(late_shift(319, 200))
  expect safe_sheets(found) == [[]] and reasons(found) == [(b, :out_of_reach), (a, :out_of_reach)]
}

test "an empty tanker drives straight home on overtime" {
  overtime = each(10, 9)
  district = late_shift(290, overtime)
  found = replanned_both_ways(district, after(district, 270, [drive(2, 240, 270)]))
  expect reasons(found) == [(b, :no_tanker), (a, :no_tanker)]
  if overtime == 10 {
    expect safe_sheets(found) == [[drive(0, 270, 300)]]
  } else {
    expect found.stranded == [Stranded { ..stranded_at_a, place: 2, litres: 0, farms: [] }]
  }
}

test "a driver on overtime still takes a break" {
  var district = late_shift(300, 65)
  district.shifts[0].breaks.max_duty = 60
  expect safe_sheets(replan_from_a(district))
    == [[drive(0, 270, 290), rest(0, 290, 335), slow_unload(335, 3000)]]

  district.shifts[0].overtime = 64
  expect replan_from_a(district).stranded == [stranded_at_a]
}

fn with_second_shift(ends: Minute, overtime: Minutes) -> District {
  var district = late_shift(ends, overtime)
  district.shifts.push(shift_of(0, 400, 700))
  district
}

test "milk is brought home if that needs no overtime, or if there's too little to unload" {
  (ends, overtime) = each((290, 60), (289, 1))
  expect safe_sheets(replan_from_a(with_second_shift(ends, overtime)))
    == [[drive(0, 270, 290)], [slow_unload(400, 3000)] + trip_to_b(430)]
}

test "a driver who needs overtime to get home unloads too" {
  expect safe_sheets(replan_from_a(with_second_shift(289, 60)))
    == [[drive(0, 270, 290), slow_unload(290, 3000)], trip_to_b(400)]
}

test "a later shift waits for its tanker, and isn't available if it's over by then" {
  var district = with_second_shift(280, 60)
  district.shifts[1].hours.start = 280
  expect safe_sheets(replan_from_a(district))[1] == trip_to_b(320)

  (end, reason) = each<(Minute, Reason)>((320, :out_of_reach), (319, :no_tanker))
  district.shifts[1].hours.end = end
  expect reasons(replan_from_a(district)) == [(b, reason)]
}

test "milk is only brought home late if the later shift still has time, without overtime" {
  var district = with_second_shift(280, 10)
  district.shifts[1] = Shift { ..shift_of(0, 280, 320), overtime: 100 }
  expect safe_sheets(replan_from_a(district)) == [[drive(0, 270, 290)], [slow_unload(290, 3000)]]

  district.shifts[1].hours.end = 319
  expect replan_from_a(district).stranded == [stranded_at_a]
}

test "a driver who's back at the yard only stays to unload if no later shift can" {
  var district = with_second_shift(280, 60)
  situation = after(district, 270, collect_a + [drive(0, 270, 290)])
  district.shifts[1].hours.end = 430
  expect safe_sheets(replanned_both_ways(district, situation)) == [[], [slow_unload(400, 3000)]]

  district.shifts[1].hours.end = 429
  expect safe_sheets(replanned_both_ways(district, situation)) == [[slow_unload(290, 3000)], []]
}

test "overtime takes the plant that gets the driver home soonest, and then the least work" {
  var district = late_shift(300, 100)
  district.plants.push(Plant { ..district.plants[0], place: 2 })
  district.plants[0].hours[0].start = 316
  at_b = Step { ..slow_unload(285, 3000), task: :unload(1), place: 2 }
  sooner = replan_from_a(district)
  expect safe_sheets(sooner) == [[drive(2, 270, 285), at_b, drive(0, 315, 345)]]

  district.plants[0].hours[0].start = 315
  tied = replan_from_a(district)
  expect safe_sheets(tied) == [[drive(0, 270, 290), slow_unload(315, 3000)]]
  expect reasons(sooner) == [(b, :no_tanker)] and reasons(tied) == [(b, :no_tanker)]
}

test "an unload on overtime waits for a booking that begins after every shift has ended" {
  var district = late_shift(300, 100)
  district.plants[0].bays = 1
  district.plants[0].bookings.push(span(310, 330))
  expect safe_sheets(replan_from_a(district)) == [[drive(0, 270, 290), slow_unload(330, 3000)]]
}

// The plant has one bay. A second tanker's shift ends at 350, and only that one has overtime.
fn one_bay(first_ends: Minute, overtime: Minutes) -> District {
  var district = late_shift(first_ends, 0)
  district.plants[0].bays = 1
  district.tankers.push(district.tankers[0])
  district.shifts.push(Shift { ..shift_of(1, 240, 350), overtime })
  district
}

test "a driver waits for the bay on overtime, if another tanker would be stranded" {
  expect safe_sheets(replan_both_loaded(one_bay(350, 10)))
    == [[drive(0, 280, 300), slow_unload(300, 3000)], [drive(0, 280, 310), slow_unload(330, 4000)]]

  found = replan_both_loaded(one_bay(350, 9))
  expect found.rounds[1].planned == [drive(0, 280, 310), slow_unload(310, 4000)]
  expect found.stranded == [stranded_at_a]
}

test "the first to arrive gives way, if that saves the other's overtime" {
  expect safe_sheets(replan_both_loaded(one_bay(370, 10)))
    == [[drive(0, 280, 300), slow_unload(340, 3000)], [drive(0, 280, 310), slow_unload(310, 4000)]]
}

test "a printed sheet gives up a bay that would cause overtime, or add to it" {
  var district = one_bay(340, 100)
  district.shifts[1].hours.end = each(340, 300)
  sheet: List<Step> = [pickup(a, 1, 280, 3000), drive(0, 290, 310), slow_unload(310, 3000)]
  rounds: List<Round> = [Round { done: collect_a[..1], planned: sheet }, Round { done: collect_b }]
  found = replanned_both_ways(district, Situation { now: 280, rounds })
  expect safe_sheets(found) == [[drive(0, 280, 300)], [drive(0, 280, 310), slow_unload(310, 4000)]]
  expect reasons(found) == [(a, :no_room)]
}

test "a loaded tanker drops a farm that would make another's driver stay longer" {
  // With the farm, the first tanker would hold the bay until 340.
  var district = one_bay(340, 100)
  district.farms.push(farm_at(1))
  found =
    replan_both_loaded(district, [pickup(2, 1, 280), drive(0, 290, 310), slow_unload(310, 4000)])
  expect safe_sheets(found)
    == [[drive(0, 280, 300), slow_unload(300, 3000)], [drive(0, 280, 310), slow_unload(330, 4000)]]
}

test "a driver stays on sooner than strand an empty tanker that only gets home by its sheet" {
  // The first tanker's road home from A is shut, and its sheet goes by a farm at B's place.
  var district = one_bay(365, 100)
  district.travel[1][0] = 999
  district.farms.push(farm_at(2))
  sheet: List<Step> = [
    drive(2, 280, 295),
    pickup(2, 2, 295),
    drive(0, 305, 335),
    slow_unload(335, 1000),
  ]
  rounds: List<Round> = [Round { done: collect_a[..1], planned: sheet }, Round { done: collect_b }]
  expect safe_sheets(replanned_both_ways(district, Situation { now: 280, rounds }))
    == [sheet, [drive(0, 280, 310), rest(0, 310, 365), slow_unload(365, 4000)]]
}

test "a driver is let off overtime when another tanker no longer needs the bay" {
  // The first tanker can only get to a second plant by way of a farm that's on no sheet.
  var district = one_bay(350, 10)
  district.farms.push(Farm { ..farm_at(3), litres: 0 })
  district.plants.push(Plant { place: 4, unloading: 30, hours: [span(0, 1440)] })
  district.travel = [
    [0, 20, 30, 99, 99],
    [20, 0, 15, 5, 99],
    [30, 15, 0, 99, 99],
    [99, 99, 99, 0, 5],
    [5, 99, 99, 99, 0],
  ]

  expect safe_sheets(replan_both_loaded(district))[1]
    == [drive(0, 280, 310), slow_unload(310, 4000)]
}
