import /model/samples { cramped_round, drive, pickup, rest, span, unload, valley }
import /model/trial { Start }

// Returns the crew of the district's first shift. The plant's site follows the farms'.
fn crew_and_sites(district: District, start: Start) -> (Crew, List<Site>) {
  var sites = List.filled_by(district.farms.size, farm => Site.of_farm(farm, district.farms[farm]))
  sites.push(Site.of_plant(0, district.plants[0]))

  crew = Crew {
    shift: 0,
    breaks: district.shifts[0].breaks,
    ends: district.shifts[0].hours.end,
    capacity: district.tankers[0].capacity,
    yard: 0,
    place: start.place,
    aboard: start.aboard,
    driver: Driver { time: start.time, driven: start.driven, on_duty_from: start.on_duty_from },
  }

  (crew, sites)
}

fn sheet_from(district: District, start: Start, stops: [Int]) -> List<Step>? {
  (crew, sites) = crew_and_sites(district, start)
  crew.sheet(district, sites, stops)
}

// Farm 0 is 20 minutes from the yard, and farm 1 is 30 minutes further. Stop 2 is the plant.
fn sheet_after(stops: [Int], change: fn(edit District)) -> List<Step>? {
  var district = valley([2, 5])
  change(edit district)
  sheet_from(district, Start { shift: 0, place: 0, time: 0 }, stops)
}

fn both_farms_after(change: fn(edit District)) -> List<Step> {
  sheet_after([0, 1, 2], change) else panic("the round can't be driven")
}

test "with nothing in the way, each step follows the last" {
  expect both_farms_after((edit _) => {}) == [
    drive(2, 0, 20),
    pickup(0, 2, 20),
    drive(5, 30, 60),
    pickup(1, 5, 60),
    drive(0, 70, 120),
    unload(120, 2000),
  ]
}

test "a driver sets out late sooner than wait at the first farm" {
  steps = both_farms_after((edit d) => d.farms[0].milkings.push(span(0, 100)))
  expect steps[..2] == [drive(2, 80, 100), pickup(0, 2, 100)]
}

test "a wait for milking is a break only if it's long enough" {
  short = both_farms_after((edit d) => d.farms[1].milkings.push(span(65, 104)))
  expect short[2..4] == [drive(5, 30, 60), pickup(1, 5, 104)]
  long = both_farms_after((edit d) => d.farms[1].milkings.push(span(65, 105)))
  expect long[2..5] == [drive(5, 30, 60), rest(5, 60, 105), pickup(1, 5, 105)]
}

test "a break comes before the drive that would pass the limit" {
  expect both_farms_after((edit d) => { d.shifts[0].breaks.max_driving = 100 }).size == 6
  steps = both_farms_after((edit d) => { d.shifts[0].breaks.max_driving = 99 })
  expect steps[4..] == [rest(5, 70, 115), drive(0, 115, 165), unload(165, 2000)]
}

test "a break comes before the work that would pass the limit" {
  expect both_farms_after((edit d) => { d.shifts[0].breaks.max_duty = 140 }).size == 6
  steps = both_farms_after((edit d) => { d.shifts[0].breaks.max_duty = 139 })
  expect steps[5..] == [rest(0, 120, 165), unload(165, 2000)]
}

test "a driver starts late, if a wait would otherwise call for a break that doesn't fit" {
  steps = both_farms_after((edit d) => {
    d.farms[1].milkings.push(span(0, 100))
    d.shifts[0].breaks.max_duty = 150
    d.shifts[0].hours.end = 180
  })

  expect steps[..4] == [drive(2, 30, 50), pickup(0, 2, 50), drive(5, 60, 90), pickup(1, 5, 100)]
}

test "a driver who has to rest at the first farm arrives just in time for that" {
  steps = both_farms_after((edit d) => {
    d.farms[0].milkings.push(span(0, 200))
    d.shifts[0].breaks.max_driving = 80
    d.shifts[0].hours.end = 320
  })

  expect steps[..3] == [drive(2, 135, 155), rest(2, 155, 200), pickup(0, 2, 200)]
}

test "a round that can't be driven has no sheet" {
  expect sheet_after([0, 1], (edit _) => {}) is none
  expect sheet_after([0, 1, 2], (edit d) => { d.tankers[0].capacity = 1999 }) is none
  expect sheet_after([0, 2, 1, 2], (edit d) => { d.tankers[0].capacity = 1999 }) is not none
  expect sheet_after([0, 1, 2], (edit d) => { d.shifts[0].hours.end = 139 }) is none
  expect sheet_after([0, 1, 2], (edit d) => { d.shifts[0].hours.end = 140 }) is not none
  expect sheet_after([0, 1, 2], (edit d) => { d.shifts[0].breaks.max_driving = 49 }) is none
}

test "a round has a sheet just when some choice of times can drive it" {
  set_time_limit(120s)
  for seed in 0..50_000 {
    (district, start, tasks) = cramped_round(seed)
    stops = tasks.map(task => if task is :pickup(farm) { farm } else { district.farms.size })
    expect (seed, sheet_from(district, start, stops) is not none)
      == (seed, trial.can_drive(district, start, tasks))
  }
}

test "the quickest sheet is home as soon as any choice of times can be" {
  set_time_limit(120s)
  var quicker = 0
  for seed in 0..20_000 {
    (district, start, tasks) = cramped_round(seed)
    (crew, sites) = crew_and_sites(district, start)
    stops = tasks.map(task => if task is :pickup(farm) { farm } else { district.farms.size })
    home = crew.quickest_sheet(district, sites, stops).map(steps => crew.home_at(steps))
    expect (seed, home) == (seed, trial.soonest_home(district, start, tasks))
    quicker += Int(home != crew.sheet(district, sites, stops).map(steps => crew.home_at(steps)))
  }

  expect quicker > 100
}
