import /model/samples { drive, pickup, rest, span, unload, valley }

// Farm 0 is 20 minutes from the yard, and farm 1 is 30 minutes further. Stop 2 is the plant.
fn sheet_after(stops: [Int], change: fn(edit District)) -> List<Step>? {
  var district = valley([2, 5])
  change(edit district)

  sites: List<Site> = [
    Site.of_farm(0, district.farms[0]),
    Site.of_farm(1, district.farms[1]),
    Site.of_plant(0, district.plants[0]),
  ]

  shift = district.shifts[0]
  crew = Crew {
    shift: 0,
    breaks: shift.breaks,
    ends: shift.hours.end,
    capacity: district.tankers[0].capacity,
    yard: 0,
    start: Position { place: 0, time: shift.hours.start },
  }

  crew.sheet(district, sites, stops)
}

fn both_farms_after(change: fn(edit District)) -> List<Step> {
  sheet_after([0, 1, 2], change) else panic("the round can't be driven")
}

test "with nothing in the way, each step follows the last" {
  expect both_farms_after((edit _) => {}) == [
    drive(2, 0, 20),
    pickup(0, 2, 20),
    drive(5, 30, 60),
    pickup(1, 5, 60),
    drive(0, 70, 120),
    unload(120, 2000),
  ]
}

test "a driver sets out late sooner than wait at the first farm" {
  steps = both_farms_after((edit d) => d.farms[0].milkings.push(span(0, 100)))
  expect steps[..2] == [drive(2, 80, 100), pickup(0, 2, 100)]
}

test "a wait for milking is a break only if it's long enough" {
  short = both_farms_after((edit d) => d.farms[1].milkings.push(span(65, 104)))
  expect short[2..4] == [drive(5, 30, 60), pickup(1, 5, 104)]
  long = both_farms_after((edit d) => d.farms[1].milkings.push(span(65, 105)))
  expect long[2..5] == [drive(5, 30, 60), rest(5, 60, 105), pickup(1, 5, 105)]
}

test "a break comes before the drive that would pass the limit" {
  expect both_farms_after((edit d) => { d.shifts[0].breaks.max_driving = 100 }).size == 6
  steps = both_farms_after((edit d) => { d.shifts[0].breaks.max_driving = 99 })
  expect steps[4..] == [rest(5, 70, 115), drive(0, 115, 165), unload(165, 2000)]
}

test "a break comes before the work that would pass the limit" {
  expect both_farms_after((edit d) => { d.shifts[0].breaks.max_duty = 140 }).size == 6
  steps = both_farms_after((edit d) => { d.shifts[0].breaks.max_duty = 139 })
  expect steps[5..] == [rest(0, 120, 165), unload(165, 2000)]
}

test "a round that can't be driven has no sheet" {
  expect sheet_after([0, 1], (edit _) => {}) is none
  expect sheet_after([0, 1, 2], (edit d) => { d.tankers[0].capacity = 1999 }) is none
  expect sheet_after([0, 2, 1, 2], (edit d) => { d.tankers[0].capacity = 1999 }) is not none
  expect sheet_after([0, 1, 2], (edit d) => { d.shifts[0].hours.end = 139 }) is none
  expect sheet_after([0, 1, 2], (edit d) => { d.shifts[0].hours.end = 140 }) is not none
  expect sheet_after([0, 1, 2], (edit d) => { d.shifts[0].breaks.max_driving = 49 }) is none
}
