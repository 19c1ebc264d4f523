import ./model/district { BreakRule, Minutes, Tanker, max_litres, max_minutes }
import ./model/samples { awkward, drive, long_haul, pickup, rest, shift_of, span, unload, valley }
import ./model/timetable { LeftOut, Step }

fn planned(district: District, iterations: Int = 300) -> Plan {
  plan(district, Options { iterations }, _ => true)
}

// Plans the valley, with farms at these places, after a change.
fn plan_after(farm_places: [Int], change: fn(edit District)) -> Plan {
  var district = valley(farm_places)
  change(edit district)
  planned(district)
}

fn farms_left_out(found: Plan) -> List<Int> { found.left_out.map(entry => entry.farm) }

test "one farm gets a plain round" {
  found = planned(valley([2]))
  expect found.left_out.is_empty()
  expect found.rounds[0].planned
    == [drive(2, 0, 20), pickup(0, 2, 20), drive(0, 30, 50), unload(50, 1000)]
}

test "with no farms, nobody drives" { expect planned(valley([])).rounds[0].planned.is_empty() }

test "a tanker goes back to unload when it's full" {
  found = planned(valley([1, 2, 3, 4, 5]))
  expect found.left_out.is_empty()
  expect found.rounds[0].planned.count(step => step.task is :unload(_)) == 2
}

test "bad input is refused" {
  expect planned(valley([10])) fails InvalidInput { subject: :farm, index: 0, flaw: :unknown_place }
}

fn reason_after(change: fn(edit District)) -> Reason? {
  plan_after([5], change).left_out.first()?.reason
}

test "a farm that can't be served is named, with the reason" {
  expect reason_after((edit d) => d.shifts.clear()) == :no_tanker
  expect reason_after((edit d) => { d.farms[0].litres = 3001 }) == :too_much_milk
  expect reason_after((edit d) => { d.shifts[0].hours.end = 129 }) == :out_of_reach
  expect reason_after((edit d) => { d.shifts[0].breaks.max_driving = 49 }) == :out_of_reach
  expect reason_after((edit d) => { d.farms[0].spoils_at = 59 }) == :spoils_first
  expect reason_after((edit d) => d.farms[0].milkings.push(span(59, 521))) == :milking
  expect reason_after((edit d) => { d.plants[0].hours = [span(0, 129)] }) == :plants_closed
  expect reason_after((edit d) => d.plants.clear()) == :plants_closed
}

test "milk is only too much if it would overfill every tanker" {
  // The larger tanker would be exactly full, but its shift is a minute too short.
  expect reason_after((edit d) => {
    d.tankers = [Tanker { yard: 0, capacity: 999 }, Tanker { yard: 0, capacity: 1000 }]
    d.shifts.push(shift_of(1, 0, 129))
  }) == :out_of_reach
}

test "a dry farm needs no plant, so that's never its reason" {
  expect reason_after((edit d) => {
    d.plants.clear()
    d.farms[0].litres = 0
    d.farms[0].spoils_at = 59
  }) == :spoils_first
}

test "a farm that only just fits is served" {
  expect reason_after((edit d) => { d.farms[0].litres = 3000 }) is none
  expect reason_after((edit d) => { d.shifts[0].hours.end = 130 }) is none
  expect reason_after((edit d) => { d.farms[0].spoils_at = 60 }) is none
  expect reason_after((edit d) => d.farms[0].milkings.push(span(59, 520))) is none
  expect reason_after((edit d) => { d.plants[0].hours = [span(0, 130)] }) is none
}

test "a farm is served if its round only fits with a break that isn't due yet" {
  expect planned(long_haul()).rounds[0].planned == [
    drive(1, 240, 360),
    rest(1, 360, 405),
    Step { ..pickup(0, 1, 405), end: 420 },
    drive(0, 420, 540),
    Step { ..unload(540, 1000), end: 570 },
  ]
}

test "the milk that spoils first is collected, even if it's far away and there's little of it" {
  found = plan_after([1, 1, 9], (edit d) => {
    d.shifts[0].hours.end = 210
    d.farms[2].litres = 10
    d.farms[2].spoils_at = 2000
    d.farms[1].spoils_at = 2500
  })

  expect found.left_out
    == [LeftOut { farm: 1, reason: :no_room }, LeftOut { farm: 0, reason: :no_room }]
}

test "of milk that spoils at the same time, more is favored" {
  found = plan_after([5, 5], (edit d) => {
    d.shifts[0].hours.end = 130
    d.farms[1].litres = 1001
  })

  expect farms_left_out(found) == [0]
}

test "milk isn't left out for a farm that has none" {
  found = plan_after([5, 5], (edit d) => {
    d.shifts[0].hours.end = 130
    d.farms[0].litres = 0
    d.farms[0].spoils_at = 100
    d.farms[1].litres = 3000
  })

  expect farms_left_out(found) == [0]
}

test "a tanker's second shift takes what its first couldn't" {
  found =
    plan_after([5, 5], (edit d) => { d.shifts = [shift_of(0, 130, 260), shift_of(0, 0, 130)] })
  expect found.left_out.is_empty()
}

// `plan` panics unless its answer keeps the rules.
test "any district gets a sound plan" (seed: u32, farms: u8, tankers: u8) {
  _ = planned(awkward(seed, farms % 30, tankers % 4))
}

fn driving_in(found: Plan) -> Int {
  found.rounds.sum(round => {
    round.planned.sum(step => if step.task is :drive { step.end - step.start } else { 0 })
  })
}

// The first plan pairs a far farm with a near one, and so needs three trips where two would do.
fn badly_ordered() -> District {
  District { ..valley([9, 1, 1, 9]), tankers: [Tanker { yard: 0, capacity: 2000 }] }
}

test "the search shortens the first plan" {
  expect driving_in(planned(badly_ordered(), 0)) == 220
  expect driving_in(planned(badly_ordered())) == 200
}

test "progress is reported from the first plan to the last" {
  var reports = List<Progress>()
  found = plan(badly_ordered(), Options { iterations: 250 }, progress => {
    reports.push(progress)
    true
  })

  expect reports.map(report => report.iteration) == [0, 100, 200, 250]
  expect reports[0].driving == 220 and reports[3].driving == driving_in(found)
}

test "progress counts the milk that's left out" {
  var district = valley([1, 2, 3])
  district.farms[1].litres = 5000
  _ = plan(district, Options { iterations: 0 }, progress => {
    expect progress
      == Progress { iteration: 0, driving: 60, farms_left_out: 1, litres_left_out: 5000 }
    true
  })
}

test "stopping gives the best plan so far, and no more reports" {
  (stop_at, driving) = each((0, 220), (100, 200))
  var last = -1
  found = plan(badly_ordered(), Options { iterations: Int.max_value() }, progress => {
    last = progress.iteration
    last < stop_at
  })

  expect last == stop_at and driving_in(found) == driving
}

test "stopping leaves out no more farms than she was told" {
  var heard = 0
  found = plan(awkward(271, 8, 1), Options {}, progress => {
    heard = progress.farms_left_out
    progress.iteration < 100
  })

  expect found.left_out.size == heard
}

test "the last report describes the plan, whether the search is stopped or runs out" (
  seed: u32,
  iterations: u8,
) {
  district = awkward(seed, 30, 2)
  stop_at = each(0, 100, 300)
  var last: Progress? = none
  found = plan(district, Options { iterations }, progress => {
    last = progress
    progress.iteration < stop_at
  })

  expect last == Progress {
    iteration: min(stop_at, Int(iterations)),
    driving: driving_in(found),
    farms_left_out: found.left_out.size,
    litres_left_out: found.left_out.sum(entry => Int(district.farms[entry.farm].litres)),
  }
}

test "the same seed gives the same plan" {
  expect planned(awkward(7, 25, 3)) == planned(awkward(7, 25, 3))
}

// Returns the shift that's given the farm at place 5. One driver's yard is there, and the other
// knows the farm but has 20 minutes more to drive.
fn chosen_shift(familiar_minutes: Minutes) -> Int? {
  var district = valley([5])
  district.tankers = [Tanker { yard: 5, capacity: 3000 }, Tanker { yard: 6, capacity: 3000 }]
  district.shifts.push(shift_of(1, 0, 600))
  district.shifts[1].familiar_farms.push(0)
  found = plan(district, Options { iterations: 100, familiar_minutes }, _ => true)
  found.rounds.find_where(round => not round.planned.is_empty())
}

test "a driver keeps a familiar farm unless the detour is worth more" {
  expect chosen_shift(21) == 1
  expect chosen_shift(19) == 0
}

test "times and volumes can be at the ends of their ranges" {
  start = each(-max_minutes, max_minutes - 130)
  found = plan_after([5, 9], (edit d) => {
    d.shifts[0].hours = span(start, max_minutes)
    d.shifts[0].breaks = BreakRule {
      max_driving: max_minutes - 1,
      max_duty: max_minutes,
      length: max_minutes,
    }

    d.plants[0].hours = [span(-max_minutes, max_minutes)]
    d.tankers[0].capacity = max_litres
    d.farms[0].litres = max_litres
    for edit farm in d.farms { farm.spoils_at = max_minutes }
    for edit row in d.travel { row[9] = max_minutes }
  })

  expect found.left_out == [LeftOut { farm: 1, reason: :out_of_reach }]
}
