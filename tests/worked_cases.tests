// The owner's worked cases, on a straight road. Each pins a choice that's easy to upset.

import /model/district { District, Litres, Minute, Plant, Shift, Tanker }
import /model/samples { drive, pickup, shift_of, slow_unload, span, straight_road }
import /model/timetable { LeftOut, Plan, Round, Situation, Step, Stranded }
import ./helpers { after, both_ways, planned, replanned_both_ways, sheets }

fn one_tanker(farms: [(Int, Litres)], capacity: Litres, shifts: [Shift]) -> District {
  District { ..straight_road(farms), tankers: [Tanker { yard: 0, capacity }], shifts }
}

// Farms 0 and 1 are the morning's and the evening's milk at one place.
fn listed_twice() -> District {
  var district =
    one_tanker([(20, 3000), (20, 2000)], 20_000, [shift_of(0, 240, 720), shift_of(0, 840, 1320)])
  for edit farm in district.farms {
    (farm.place, farm.milkings) = (1, [span(300, 400), span(960, 1050)])
  }

  district.farms[0].spoils_at = 800
  district
}

test "a farm that's listed twice can be pumped twice in one visit" {
  first: List<Step> = [
    drive(1, 240, 260),
    pickup(1, 1, 260, 2000),
    pickup(0, 1, 270, 3000),
    drive(0, 280, 300),
    slow_unload(300, 5000),
  ]
  expect sheets(planned(listed_twice(), both_ways())) == [first, []]
}

test "one long milking keeps the later listing until its milk is there" {
  var district = listed_twice()
  district.farms[1].milkings = [span(0, 1050)]
  expect sheets(planned(district, both_ways())) == [
    [drive(1, 240, 260), pickup(0, 1, 260, 3000), drive(0, 270, 290), slow_unload(290, 3000)],
    [drive(1, 1030, 1050), pickup(1, 1, 1050, 2000), drive(0, 1060, 1080), slow_unload(1080, 2000)],
  ]
}

fn loaded_at_km_20(district: District) -> Situation {
  after(district, 270, [drive(1, 240, 260), pickup(0, 1, 260, 3000)])
}

// The first sheet only drives home, and the second unloads.
fn replan_of_a_drive_home(plant_opens: Minute) -> Plan {
  var district = one_tanker([(20, 3000)], 20_000, [shift_of(0, 240, 720), shift_of(0, 750, 1200)])
  district.plants[0].hours[0].start = plant_opens
  var situation = loaded_at_km_20(district)
  situation.rounds[0].planned = [drive(0, 270, 290)]
  situation.rounds[1].planned = [slow_unload(750, 3000)]
  replanned_both_ways(district, situation)
}

test "a printed drive home stands while only the later shift can unload" {
  expect sheets(replan_of_a_drive_home(750)) == [[drive(0, 270, 290)], [slow_unload(750, 3000)]]
}

test "a printed drive home gains an unload if its own shift can make one" {
  expect sheets(replan_of_a_drive_home(0)) == [[drive(0, 270, 290), slow_unload(290, 3000)], []]
}

test "a printed drive home is dropped if no shift can unload" {
  found = replan_of_a_drive_home(1171)
  expect sheets(found) == [[], []]
  expect found.stranded
    == [Stranded { tanker: 0, is_broken: false, place: 1, litres: 3000, farms: [0] }]
}

test "a tie on overtime goes to the printed plant, or else to the least driving" {
  var district =
    one_tanker([(20, 3000), (25, 0)], 20_000, [Shift { ..shift_of(0, 240, 300), overtime: 60 }])

  // Place 2 has a plant in place of its farm.
  district.farms.truncate(1)
  district.plants.push(Plant { ..district.plants[0], place: 2 })
  district.plants[0].hours[0].start = 300
  var situation = loaded_at_km_20(district)
  expect sheets(replanned_both_ways(district, situation))
    == [[drive(0, 270, 290), slow_unload(300, 3000)]]

  at_km_25 = Step { ..slow_unload(275, 3000), task: :unload(1), place: 2 }
  situation.rounds[0].planned = [drive(2, 270, 275), at_km_25, drive(0, 305, 330)]
  expect replanned_both_ways(district, situation).rounds == situation.rounds
}

// The sheet pumps farms at km 10, 20 and 30, and has no minute to spare.
fn three_in_a_row(middle_litres: Litres) -> District {
  one_tanker([(10, 3000), (20, middle_litres), (30, 3000)], 10_000, [shift_of(0, 240, 360)])
}

fn replan_after_first_farm(district: District, first: Step) -> Plan {
  litres = district.farms[1].litres
  var situation = after(district, 260, [drive(1, 240, 250), first])
  situation.rounds[0].planned = [
    drive(2, 260, 270),
    pickup(1, 2, 270, litres),
    drive(3, 280, 290),
    pickup(2, 3, 290, 3000),
    drive(0, 300, 330),
    slow_unload(330, 6000 + litres),
  ]

  replanned_both_ways(district, situation)
}

test "a litre too many strikes off the farm whose milk spoils last" {
  var district = three_in_a_row(4000)
  district.farms[2].spoils_at = 1900
  found = replan_after_first_farm(district, pickup(0, 1, 250, 3001))
  expect found.left_out == [LeftOut { farm: 1, reason: :no_room }]
  expect sheets(found)
    == [[drive(3, 260, 280), pickup(2, 3, 280, 3000), drive(0, 290, 320), slow_unload(320, 6001)]]
}

test "a delay strikes off a dry farm, however soon it says that it spoils" {
  var district = three_in_a_row(0)
  district.farms[1].spoils_at = 400
  found = replan_after_first_farm(district, pickup(0, 1, 250, 3000, minutes: 15))
  expect found.left_out == [LeftOut { farm: 1, reason: :no_room }]
  expect sheets(found)
    == [[drive(3, 265, 285), pickup(2, 3, 285, 3000), drive(0, 295, 325), slow_unload(325, 6000)]]
}

test "a sheet is only handed over until its shift has begun" {
  var district = one_tanker([(10, 2000), (-50, 18_000)], 20_000, [shift_of(0, 240, 380)])
  district.tankers.push(Tanker { yard: 0, capacity: 15_000 })
  district.shifts.push(shift_of(1, 240, 380))
  (district.farms[0].spoils_at, district.farms[1].spoils_at) = (900, 960)
  sheet: List<Step> = [
    drive(1, 240, 250),
    pickup(0, 1, 250, 2000),
    drive(0, 260, 270),
    slow_unload(270, 2000),
  ]

  early = Situation { now: 230, rounds: [Round { planned: sheet }, Round {}] }
  expect sheets(replanned_both_ways(district, early)) == [
    [drive(2, 240, 290), pickup(1, 2, 290, 18_000), drive(0, 300, 350), slow_unload(350, 18_000)],
    sheet,
  ]

  rounds: List<Round> = [Round { done: sheet[..1], planned: sheet[1..] }, Round {}]
  expect replanned_both_ways(district, Situation { now: 240, rounds })
    == Plan { rounds, left_out: [LeftOut { farm: 1, reason: :out_of_reach }] }
}
