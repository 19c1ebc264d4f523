// Each test starts from a sound plan, and tries one rule on both sides of its limit.

import ./district { BreakRule, Litres, Minute, Minutes, Plant, Shift, Tanker }
import ./samples { cut_short, drive, farm_at, pickup, rest, shift_of, span, unload, valley }
import ./timetable { LeftOut, Reason, Round, Stranded }

data Case { district: District, situation: Situation, plan: Plan }

fn is_sound_after(change: fn(edit Case)) -> Bool {
  planned: List<Step> = [
    drive(1, 0, 10),
    pickup(0, 1, 10),
    drive(3, 20, 40),
    rest(3, 40, 85),
    pickup(1, 3, 90),
    drive(0, 100, 130),
    unload(130, 2000),
  ]

  plan = Plan { rounds: [Round { planned }], left_out: [] }
  district = valley([1, 3])
  var case = Case { situation: Situation.before_the_day(district), district, plan }
  change(edit case)
  is_sound(case.district, case.situation, case.plan)
}

// Marks the drive to the first farm and its pickup as done, with the litres that were really there.
fn Case.collect_first_farm(edit self, litres: Litres) {
  done: List<Step> = [drive(1, 0, 10), pickup(0, 1, 10, litres)]
  @situation = Situation { now: 20, rounds: [Round { done }] }
  edit round = @plan.rounds[0]
  round.done = done
  round.planned.remove_range(0, 2)
  round.planned[4].litres = litres + 1000
}

test "a tank can be full but not overfilled" {
  expect is_sound_after((edit c) => { c.district.tankers[0].capacity = 2000 })
  expect not is_sound_after((edit c) => { c.district.tankers[0].capacity = 1999 })
  expect not is_sound_after((edit c) => { c.district.farms[0].litres = 1001 })
}

test "a pickup can touch a milking but not overlap it" {
  expect is_sound_after((edit c) => { c.district.farms[0].milkings = [span(20, 60), span(0, 10)] })
  milking = each(span(0, 11), span(19, 60), span(12, 13), span(0, 60))
  expect not is_sound_after((edit c) => c.district.farms[0].milkings.push(milking))
}

test "a pickup ends before the milk spoils" {
  expect is_sound_after((edit c) => { c.district.farms[0].spoils_at = 20 })
  expect not is_sound_after((edit c) => { c.district.farms[0].spoils_at = 19 })
}

test "the plant is open for the whole of an unload" {
  gap = each(0, 1)
  hours = [span(140 + gap, 150), span(130, 140)]
  expect is_sound_after((edit c) => { c.district.plants[0].hours = copy hours[..] }) == (gap == 0)
  expect not is_sound_after((edit c) => { c.district.plants[0].hours = [span(0, 149)] })
  expect not is_sound_after((edit c) => { c.district.plants[0].hours = [span(131, 200)] })
}

test "an unload can touch a booking, but only overlaps one if there's another bay" {
  (booking, overlaps) = each(
    (each(span(0, 130), span(150, 200), span(140, 140)), false),
    (each(span(0, 131), span(149, 200), span(140, 141)), true),
  )

  bays = each(1, 2)
  expect (bays == 2 or not overlaps) == is_sound_after((edit c) => {
    c.district.plants[0].bays = bays
    c.district.plants[0].bookings.push(booking)
  })
}

test "a break comes before either limit is passed, and a short one doesn't count" {
  expect is_sound_after((edit c) => { c.district.shifts[0].breaks.max_driving = 30 })
  expect not is_sound_after((edit c) => { c.district.shifts[0].breaks.max_driving = 29 })
  expect is_sound_after((edit c) => { c.district.shifts[0].breaks.max_duty = 65 })
  expect not is_sound_after((edit c) => { c.district.shifts[0].breaks.max_duty = 64 })
  expect not is_sound_after((edit c) => {
    c.district.shifts[0].breaks = BreakRule { max_driving: 59, max_duty: 360, length: 46 }
  })
}

test "a wait before a break counts as duty" {
  // The driver gets to the second farm at minute 40, and the rest of the round takes an hour.
  begins = each(100, 101)
  expect (begins == 100) == is_sound_after((edit c) => {
    c.district.shifts[0].breaks.max_duty = 100
    c.plan.rounds[0].planned.truncate(3)
    c.plan.rounds[0].planned.extend([
      rest(3, begins, 150),
      pickup(1, 3, 150),
      drive(0, 160, 190),
      unload(190, 2000),
    ])
  })
}

test "a driver who's overdue for a break takes it at once" {
  begins = each(400, 401)
  expect (begins == 400) == is_sound_after((edit c) => {
    c.collect_first_farm(1000)
    c.situation.now = 400
    c.plan.rounds[0].planned = [
      rest(1, begins, 450),
      drive(3, 450, 470),
      pickup(1, 3, 470),
      drive(0, 480, 510),
      unload(510, 2000),
    ]
  })
}

test "each step has the time that it needs, within the shift" {
  expect is_sound_after((edit c) => { c.district.shifts[0].hours = span(0, 150) })
  expect not is_sound_after((edit c) => { c.district.shifts[0].hours = span(0, 149) })
  expect not is_sound_after((edit c) => { c.district.shifts[0].hours = span(1, 150) })
  expect not is_sound_after((edit c) => { c.district.travel[1][3] = 21 })
  expect not is_sound_after((edit c) => { c.district.farms[0].pumping = 11 })
  expect not is_sound_after((edit c) => { c.district.plants[0].unloading = 21 })
  expect not is_sound_after((edit c) => { c.plan.rounds[0].planned[1] = pickup(0, 1, 9) })
}

test "a tanker only moves by driving, and ends at its yard with an empty tank" {
  expect not is_sound_after((edit c) => { _ = c.plan.rounds[0].planned.remove(each(0, 2, 5, 6)) })
  expect not is_sound_after((edit c) => { c.district.farms[0].place = 2 })
  expect not is_sound_after((edit c) => { c.district.plants[0].place = 2 })
  expect not is_sound_after((edit c) => c.plan.rounds[0].planned.push(drive(1, 150, 160)))
}

test "a round doesn't leave its milk for the next driver to unload" {
  expect not is_sound_after((edit c) => {
    c.district.shifts.push(shift_of(0, 600, 900))
    c.situation.rounds.push(Round {})
    _ = c.plan.rounds[0].planned.pop()
    c.plan.rounds.push(Round { planned: [unload(600, 2000)] })
  })
}

test "a step gives the litres that it moves, and only names what's in the district" {
  (at, step) = each(
    (0, Step { ..drive(1, 0, 10), litres: 1 }),
    (3, Step { ..rest(3, 40, 85), litres: 1 }),
    (6, unload(130, each(1999, 2001))),
    (0, drive(each(-1, 10), 0, 10)),
    (3, pickup(each(-1, 2), 3, 40, 0)),
    (6, Step { ..unload(130, 2000), task: :unload(each(-1, 1)) }),
  )

  expect not is_sound_after((edit c) => { c.plan.rounds[0].planned[at] = step })
}

test "no planned step is marked as cut short" {
  at = each(0..7)
  expect not is_sound_after((edit c) => { c.plan.rounds[0].planned[at].is_cut_short = true })
}

test "each farm is collected once or named once" {
  third = LeftOut { farm: 2, reason: :no_room }
  expect not is_sound_after((edit c) => { c.district = valley([1, 3, 5]) })
  expect is_sound_after((edit c) => {
    c.district = valley([1, 3, 5])
    c.district.farms[2].litres = 1001
    c.plan.left_out.push(third)
  })

  expect not is_sound_after((edit c) => c.plan.left_out.push(third))
  expect not is_sound_after((edit c) => c.plan.left_out.push(LeftOut { ..third, farm: 0 }))
  expect not is_sound_after((edit c) => {
    c.district.shifts.push(shift_of(0, 600, 900))
    again: List<Step> = [
      drive(1, 600, 610),
      pickup(0, 1, 610),
      drive(0, 620, 630),
      unload(630, 1000),
    ]
    c.situation.rounds.push(Round {})
    c.plan.rounds.push(Round { planned: again })
  })
}

test "the farms left out are in the order that their milk spoils" {
  spoils_at = each(2879, 2880, 2881)
  expect (spoils_at <= 2880) == is_sound_after((edit c) => {
    c.district = valley([1, 3, 5, 5])
    for edit farm in c.district.farms[2..] { farm.litres = 3001 }
    c.district.farms[3].spoils_at = spoils_at
    c.plan.left_out = [3, 2].map(farm => LeftOut { farm, reason: :too_much_milk })
  })
}

test "the milk aboard and the driving so far count" {
  expect is_sound_after((edit c) => c.collect_first_farm(2000))
  expect not is_sound_after((edit c) => c.collect_first_farm(2001))
  expect not is_sound_after((edit c) => {
    c.collect_first_farm(1000)
    c.district.travel[3][0] = 29
    c.plan.rounds[0].planned[3].end = 129
    c.district.shifts[0].breaks.max_driving = 29
  })
}

test "what an unload left in the tank counts, if it's marked as cut short" {
  (first, left) = each(
    (cut_short(unload(-20, 600)), 400),
    (cut_short(unload(-20, 1001)), 0),
    (unload(-20, 600), 0),
  )

  spare = each(0, -1)
  expect (spare == 0) == is_sound_after((edit c) => {
    c.district.farms.push(farm_at(0))
    c.district.tankers[0].capacity = 2000 + left + spare
    c.situation.rounds[0].done = [pickup(2, 0, -30), first]
    c.plan.rounds[0].done = c.situation.rounds[0].done
    c.plan.rounds[0].planned[6].litres = 2000 + left
  })
}

// A second tanker has made these pickups at farm 0, and broken down there.
fn Case.break_down_after(edit self, pickups: [Step]) {
  @district.tankers.push(Tanker { yard: 1, capacity: 3000 })
  @district.shifts.push(shift_of(1, -100, 600))
  @situation.rounds.push(Round { done: pickups })
  @situation.broken_tankers.push(1)
  @plan.rounds.push(Round { done: pickups })
  litres = pickups.sum(step => Int(step.litres))
  @plan.stranded.push(Stranded { tanker: 1, is_broken: true, place: 1, litres, farms: [0] })
}

test "a farm is collected for just what its pickups that were cut short have left" {
  (expected, left) = each((1500, 1000), (501, 1), (500, 0), (499, 0))
  planned = each(0, 1, 1000)
  second = each(cut_short(pickup(0, 1, -10, 300)), pickup(0, 1, -10, 300))
  expect (planned == left and second.is_cut_short) == is_sound_after((edit c) => {
    c.district.farms[0].litres = expected
    c.break_down_after([cut_short(pickup(0, 1, -20, 200)), second])
    c.plan.rounds[0].planned[1].litres = planned
    c.plan.rounds[0].planned[6].litres = 1000 + planned
  })
}

test "what's left at a farm has to be named if it's on no round, with the reason for that amount" {
  taken = each(499, 500)
  named = each<List<Reason>>([], [:too_much_milk], [:no_room])
  expect (named == [if taken == 499 { Reason.too_much_milk } else { :no_room }])
    == is_sound_after((edit c) => {
      c.district.farms[0].litres = 3500
      c.break_down_after([cut_short(pickup(0, 1, -10, taken))])
      _ = c.plan.rounds[0].planned.remove(1)
      c.plan.rounds[0].planned[5].litres = 1000
      c.plan.left_out = named.map(reason => LeftOut { farm: 0, reason })
    })
}

test "the past can't be changed or planned in" {
  change = each(0..4)
  expect not is_sound_after((edit c) => {
    c.collect_first_farm(1000)
    match change {
      0 => c.plan.rounds[0].done[1].start = 11
      1 => c.situation.now = 21
      2 => c.plan.left_out.push(LeftOut { farm: 0, reason: :no_room })
      else => c.situation.broken_tankers.push(0)
    }
  })
}

test "a new driver only takes over at the yard" {
  // The first driver leaves the tanker at one of these places, and the second does the round.
  place = each(0, 2)
  expect (place == 0) == is_sound_after((edit c) => {
    c.district.shifts.push(shift_of(0, -100, 0))
    earlier = Round { done: [drive(place, -100, -80)] }
    c.situation = Situation { now: 0, rounds: [Round {}, earlier] }
    c.plan.rounds.push(earlier)
  })
}

test "a shift has no more steps once a later shift of its tanker has begun" {
  // The other driver has only sat in the yard, and is done before the round begins.
  hours = each(span(-100, 0), span(600, 900))
  expect (hours.start < 0) == is_sound_after((edit c) => {
    c.district.shifts.push(shift_of(0, hours.start, hours.end))
    other = Round { done: [rest(0, -20, -10)] }
    c.situation = Situation { now: 0, rounds: [Round {}, other] }
    c.plan.rounds.push(other)
  })
}

// The tanker has delivered farm 2's milk, found none at farm 3, and collected farms 1 and 0. Then
// it breaks down, or else its shift ends.
fn is_sound_with(is_broken: Bool, reports: [Stranded]) -> Bool {
  done: List<Step> = [
    pickup(2, 0, 0),
    unload(10, 1000),
    pickup(3, 0, 30, 0),
    drive(1, 40, 50),
    pickup(1, 1, 50, 700),
    pickup(0, 1, 60, 200),
    pickup(0, 1, 70, 300),
  ]

  var situation = Situation { now: if is_broken { 80 } else { 600 }, rounds: [Round { done }] }
  if is_broken { situation.broken_tankers.push(0) }
  plan = Plan { rounds: situation.rounds, left_out: [], stranded: reports }
  is_sound(valley([1, 1, 0, 0]), situation, plan)
}

test "a tanker that isn't brought home is reported once, with its milk" {
  is_broken = each(true, false)
  report = Stranded { tanker: 0, is_broken, place: 1, litres: 1200, farms: [1, 0] }
  expect is_sound_with(is_broken, [report])
  expect not is_sound_with(is_broken, [])
  expect not is_sound_with(is_broken, [report, report])
  expect not is_sound_with(is_broken, [report, Stranded { ..report, tanker: each(-1, 1) }])
  expect not is_sound_with(is_broken, [Stranded { ..report, is_broken: not is_broken }])
  expect not is_sound_with(is_broken, [Stranded { ..report, place: 0 }])
  expect not is_sound_with(is_broken, [Stranded { ..report, litres: each(0, 1201) }])
}

test "a stranded tanker names just the farms whose milk is aboard" {
  farms = each([], [0], [0, 0, 1], [0, 1, 2], [0, 1, 3])
  report = Stranded { tanker: 0, is_broken: true, place: 1, litres: 1200, farms }
  expect not is_sound_with(true, [report])
}

test "a tanker isn't given up as stranded while its shift has time to bring it home" {
  now = each(530, 531)
  var district = valley([5])
  district.shifts[0].breaks.max_duty = 600
  situation = Situation { now, rounds: [Round { done: [drive(5, 0, 50), pickup(0, 5, 50)] }] }
  report = Stranded { tanker: 0, is_broken: false, place: 5, litres: 1000, farms: [0] }
  plan = Plan { rounds: situation.rounds, left_out: [], stranded: [report] }
  expect is_sound(district, situation, plan) == (now == 531)
}

// The first shift has collected a farm at place 5, and the plant is shut until the second begins.
// The plan brings the milk home by these steps, or if there are none, gives the tanker up.
fn is_sound_going_home(planned: [Step], change: fn(edit District)) -> Bool {
  var district = valley([5])
  district.plants[0].hours = [span(600, 1440)]
  district.shifts.push(shift_of(0, 600, 900))
  change(edit district)

  done: List<Step> = [drive(5, 0, 50), pickup(0, 5, 50)]
  situation = Situation { now: 60, rounds: [Round { done }, Round {}] }
  var plan = Plan { rounds: [Round { done, planned }, Round {}], left_out: [] }
  if planned.is_empty() {
    plan.stranded.push(Stranded { tanker: 0, is_broken: false, place: 5, litres: 1000, farms: [0] })
  } else {
    plan.rounds[1].planned.push(unload(600, 1000))
  }

  is_sound(district, situation, plan)
}

test "milk has to be brought home if there's time for that, and for a later shift to unload it" {
  (shift, end, has_time) = each((0, 110, true), (0, 109, false), (1, 620, true), (1, 619, false))
  goes_home = each(true, false)
  planned: List<Step> = if goes_home { [drive(0, 60, 110)] } else { [] }
  expect (goes_home == has_time)
    == is_sound_going_home(planned, (edit d) => { d.shifts[shift].hours.end = end })
}

test "milk isn't brought home by a shift that could unload it" {
  closes = each(129, 130)
  expect (closes == 129) == is_sound_going_home([drive(0, 60, 110)], (edit d) => {
    d.plants[0].hours.push(span(0, closes))
  })
}

test "a round that brings milk home is only the drive, and keeps its breaks" {
  (planned, max_driving, expected) = each<(List<Step>, Minutes, Bool)>(
    ([drive(0, 60, 110)], 100, true),
    ([drive(0, 60, 110)], 99, false),
    ([rest(5, 60, 105), drive(0, 105, 155)], 99, true),
    ([drive(4, 60, 70), drive(0, 70, 110)], 100, false),
    ([drive(0, 60, 110), rest(0, 110, 155)], 100, false),
    ([drive(1, 60, 100)], 100, false),
  )

  expect expected
    == is_sound_going_home(planned, (edit d) => { d.shifts[0].breaks.max_driving = max_driving })
}

// Returns the reasons that pass, in a plan that does nothing and leaves out a farm at place 5.
fn sound_reasons(change: fn(edit District, edit Situation)) -> List<Reason> {
  var district = valley([5]), situation = Situation { now: 0, rounds: [Round {}] }
  change(edit district, edit situation)
  stranded = situation.broken_tankers.map(tanker => {
    Stranded { tanker, is_broken: true, place: 0, litres: 0, farms: [] }
  })

  Reason.all.filter(reason => {
    plan = Plan { rounds: situation.rounds, left_out: [LeftOut { farm: 0, reason }], stranded }
    is_sound(district, situation, plan)
  })
}

test "a farm's reason is the first that applies" {
  // Each reason's limit is missed by a litre or a minute, and so are those of the later reasons.
  reason = each(Reason.all[..7])
  expect [reason] == sound_reasons((edit d, edit s) => {
    d.plants[0].bays = 1
    d.plants[0].bookings.push(span(129, 581))
    if Int(reason) <= Int(Reason.plants_closed) { d.plants[0].hours = [span(0, 129)] }
    if Int(reason) <= Int(Reason.milking) { d.farms[0].milkings.push(span(59, 521)) }
    if Int(reason) <= Int(Reason.spoils_first) { d.farms[0].spoils_at = 59 }
    if Int(reason) <= Int(Reason.out_of_reach) { d.shifts[0].hours.end = 129 }
    d.farms[0].litres = if Int(reason) <= Int(Reason.too_much_milk) { 3001 } else { 3000 }
    if reason is :no_tanker { s.broken_tankers.push(0) }
  })
}

test "a reason only counts the shifts that can still be given work" {
  expect sound_reasons((edit _, edit s) => { s.now = 600 }) == [:out_of_reach]
  expect sound_reasons((edit _, edit s) => { s.now = 601 }) == [:no_tanker]

  // The long shift is over, since a later one has begun.
  expect sound_reasons((edit d, edit s) => {
    d.shifts.push(shift_of(0, 600, 610))
    s.rounds.push(Round { done: [rest(0, -10, 0)] })
  }) == [:out_of_reach]

  // Only the small tanker is working.
  expect sound_reasons((edit d, edit s) => {
    d.tankers.push(Tanker { yard: 0, capacity: 999 })
    d.shifts.push(shift_of(1, 0, 600))
    s.rounds.push(Round {})
    s.broken_tankers.push(0)
  }) == [:too_much_milk]
}

test "a plan can't leave out a farm that an idle tanker could serve" {
  expect sound_reasons((edit _, edit _) => {}).is_empty()
}

// Adds a third farm, and leaves it out for lack of room.
fn Case.leave_out(edit self, take farm: Farm) {
  @district.farms.push(farm)
  @plan.left_out.push(LeftOut { farm: 2, reason: :no_room })
}

test "a farm isn't left out if it fits between two stops" {
  // With the farm, the round is 300 minutes of work, and needs one break.
  (litres, end, fits) = each((1000, 345, true), (1001, 345, false), (1000, 344, false))
  expect fits != is_sound_after((edit c) => {
    c.district.shifts[0].hours.end = end
    c.district.shifts[0].breaks.max_duty = 250
    c.leave_out(Farm { ..farm_at(9), litres, pumping: 80 })
  })
}

test "a farm isn't left out if its tanker could hand a whole sheet to an idle one" {
  // The sheet takes 100 minutes, and unloads from 130 to 150. Only its tanker holds the new farm.
  (capacity, end, bays, has_begun, can_hand_over) = each(
    (2000, 100, 0, false, true),
    (1999, 100, 0, false, false),
    (2000, 99, 0, false, false),
    (2000, 150, 1, false, true),
    (2000, 600, 0, true, false),
  )

  expect can_hand_over != is_sound_after((edit c) => {
    c.district.plants[0].bays = bays
    c.district.tankers.push(Tanker { yard: 0, capacity })
    c.district.shifts.push(shift_of(1, 0, end))
    done: List<Step> = if has_begun { [rest(0, -45, 0)] } else { [] }
    c.situation.rounds.push(Round { done })
    c.plan.rounds.push(Round { done })
    c.leave_out(Farm { ..farm_at(3), litres: 3000 })
  })
}

test "a farm isn't left out for one whose milk spoils later" {
  // The tank holds it beside either farm, but not both.
  later = each(0, 1)
  spoils_at = each(2880, 2881)
  expect (spoils_at == 2880) == is_sound_after((edit c) => {
    c.district.farms[later].spoils_at = spoils_at
    c.district.shifts[0].hours.end = 150
    c.leave_out(Farm { ..farm_at(3), litres: 2000 })
  })
}

test "a farm isn't left out for a whole round of milk that spoils later" {
  // It fills the tank by itself.
  spoils_at = each(2879, 2880)
  expect (spoils_at == 2880)
    == is_sound_after((edit c) => { c.leave_out(Farm { ..farm_at(3), litres: 3000, spoils_at }) })
}

test "milk isn't left out for a dry farm, whenever that says that it spoils" {
  // There's only time for one of the two farms at place 3.
  litres = each(0, 1)
  expect (litres > 0) == is_sound_after((edit c) => {
    c.district.farms[1].litres = litres
    c.district.farms[1].spoils_at = 100
    c.plan.rounds[0].planned[4].litres = litres
    c.plan.rounds[0].planned[6].litres = 1000 + litres
    c.district.shifts[0].hours.end = 150
    c.leave_out(Farm { ..farm_at(3), pumping: 60 })
  })
}

test "a dry farm can be left out for any milk, and is listed after it" {
  is_listed_last = each(true, false)
  expect is_listed_last == is_sound_after((edit c) => {
    c.district.shifts[0].hours.end = 150
    c.leave_out(Farm { ..farm_at(3), litres: 0, pumping: 60, spoils_at: 100 })
    c.district.farms.push(Farm { ..farm_at(3), litres: 3001 })
    c.plan.left_out.insert(Int(not is_listed_last), LeftOut { farm: 3, reason: :too_much_milk })
  })
}

// The plant has one bay. A second tanker collects a farm beside it, and unloads at this minute.
fn Case.share_the_bay(edit self, start: Minute) {
  @district.plants[0].bays = 1
  planned: List<Step> = [pickup(@district.farms.size, 0, start - 10), unload(start, 1000)]
  @district.farms.push(farm_at(0))
  @district.tankers.push(Tanker { yard: 0, capacity: 1000 })
  @district.shifts.push(shift_of(1, start - 10, start + 20))
  @situation.rounds.push(Round {})
  @plan.rounds.push(Round { planned })
}

test "two unloads can touch, but only overlap if there are two bays" {
  (start, overlaps) = each((each(110, 150), false), (each(111, 130, 149), true))
  bays = each(0, 1, 2)
  expect (bays != 1 or not overlaps) == is_sound_after((edit c) => {
    c.share_the_bay(start)
    c.district.plants[0].bays = bays
  })
}

test "a recorded unload holds a bay, but only at its own plant" {
  (start, plant) = (each(110, 111), each(0, 1))
  expect (start == 110 or plant == 1) == is_sound_after((edit c) => {
    c.share_the_bay(start)
    c.district.plants.push(c.district.plants[0])
    c.plan.rounds[1].planned[1].task = :unload(plant)
    c.plan.rounds[1] = Round { done: c.plan.rounds[1].planned }
    c.situation.rounds[1] = c.plan.rounds[1]
  })
}

test "a farm isn't left out if it fits before another round's unload" {
  // With the farm, the round would unload from 95 to 115.
  start = each(114, 115)
  expect (start == 114) == is_sound_after((edit c) => {
    c.plan.rounds[0].planned.truncate(3)
    c.plan.rounds[0].planned.extend([pickup(1, 3, 40), drive(0, 50, 80), unload(80, 2000)])
    c.district.shifts[0].hours.end = 149
    c.leave_out(Farm { ..farm_at(3), pumping: 15 })
    c.share_the_bay(start)
  })
}

// The first tanker is at place 5 with a farm's milk, and has only just time to unload from 110 to
// 130. The plan gives it up.
fn Case.strand_first_tanker(edit self) {
  @district = valley([5])
  @district.shifts[0].hours.end = 130
  @situation = Situation { now: 60, rounds: [Round { done: [drive(5, 0, 50), pickup(0, 5, 50)] }] }
  report = Stranded { tanker: 0, is_broken: false, place: 5, litres: 1000, farms: [0] }
  @plan = Plan { rounds: @situation.rounds, left_out: [], stranded: [report] }
}

// The second tanker's pickup turns out to be done already.
fn Case.load_second_tanker(edit self) {
  @situation.rounds[1].done = [Step { ..@plan.rounds[1].planned.remove(0), start: 50, end: 60 }]
  @plan.rounds[1].done = @situation.rounds[1].done
}

test "a tanker may be stranded for other milk that's aboard, but not for milk at a farm" {
  (start, is_aboard) = (each(129, 130), each(true, false))
  expect (start == 129 and is_aboard) == is_sound_after((edit c) => {
    c.strand_first_tanker()
    c.share_the_bay(start)
    if is_aboard { c.load_second_tanker() }
  })
}

test "a tanker isn't stranded for a loaded tanker's second trip" {
  end = each(129, 130)
  expect (end == 129) == is_sound_after((edit c) => {
    c.strand_first_tanker()
    c.district.shifts[0].hours.end = end
    c.share_the_bay(70)
    c.load_second_tanker()
    c.district.farms.push(farm_at(0))
    c.district.shifts[1].hours.end = 120
    c.plan.rounds[1].planned.extend([pickup(2, 0, 90), unload(100, 1000)])
  })
}

test "milk is brought home just when its shift has no bay, and a later one has" {
  (start, is_booked, goes_home) = (each(129, 130), each(true, false), each(true, false))
  expect (start == 129 and goes_home != is_booked) == is_sound_after((edit c) => {
    c.strand_first_tanker()
    c.share_the_bay(start)
    c.load_second_tanker()
    c.district.shifts.push(shift_of(0, 600, 620))
    c.situation.rounds.push(Round {})
    c.plan.rounds.push(Round {})
    if is_booked { c.district.plants[0].bookings.push(span(619, 620)) }
    if goes_home {
      c.plan.stranded.clear()
      c.plan.rounds[0].planned.push(drive(0, 60, 110))
      c.plan.rounds[2].planned.push(unload(600, 1000))
    }
  })
}

// That tanker's shift ends sooner, and it unloads from this minute on overtime.
fn Case.finish_late(edit self, ends: Minute, overtime: Minutes, start: Minute = 110) {
  @strand_first_tanker()
  (@district.shifts[0].hours.end, @district.shifts[0].overtime) = (ends, overtime)
  @plan.stranded.clear()
  @plan.rounds[0].planned = [drive(0, 60, 110), unload(start, 1000)]
}

test "overtime can be used up but not passed, and a tanker isn't stranded if it's enough" {
  overtime = each(29, 30)
  expect (overtime == 30) == is_sound_after((edit c) => c.finish_late(100, overtime))
  expect (overtime == 29) == is_sound_after((edit c) => {
    c.strand_first_tanker()
    c.district.shifts[0] = Shift { ..shift_of(0, 0, 100), overtime }
  })
}

test "a round on overtime has no needless wait, no detour and no farm" {
  expect not is_sound_after((edit c) => c.finish_late(each(100, 130), 100, start: 111))
  expect not is_sound_after((edit c) => {
    c.finish_late(100, 100)
    c.plan.rounds[0].planned = [drive(1, 60, 100), drive(0, 100, 110), unload(110, 1000)]
  })

  expect not is_sound_after((edit c) => {
    c.collect_first_farm(1000)
    c.district.shifts[0] = Shift { ..shift_of(0, 0, each(20, 149)), overtime: 200 }
  })
}

test "a round on overtime takes the soonest plant, and then the one with the least work" {
  // The plan is home at 135, after 70 minutes of work.
  (opens, unloading, is_better) =
    each((114, 20, true), (115, 20, false), (116, 19, true), (117, 19, false))
  expect is_better != is_sound_after((edit c) => {
    c.finish_late(100, 100, start: 115)
    c.district.plants[0].hours[0].start = 115
    c.district.plants.push(Plant { place: 0, unloading, hours: [span(opens, 1440)] })
  })
}

test "that tie can go to a printed sheet with the same plant and time, but nothing else can" {
  (opens, plant, start) = (each(115, 116), each(0, 1), each(115, 116))
  expect ((opens, plant, start) == (116, 0, 115)) == is_sound_after((edit c) => {
    c.finish_late(100, 100, start: 115)
    c.district.plants[0].hours[0].start = 115
    c.district.plants.push(Plant { place: 0, unloading: 19, hours: [span(opens, 1440)] })
    c.situation.rounds[0].planned = [Step { ..unload(start, 1000), task: :unload(plant) }]
  })
}

test "a driver may stay on for other milk that's aboard, but not for milk at a farm" {
  (ends, is_aboard) = (each(100, 130), each(true, false))
  expect is_aboard == is_sound_after((edit c) => {
    c.finish_late(ends, 100, start: 111)
    c.share_the_bay(91)
    if is_aboard { c.load_second_tanker() }
  })
}

// The first tanker gets a shift from minute 600, which unloads if the first shift doesn't.
fn Case.add_later_shift(edit self, ends: Minute, unloads: Bool) {
  @district.shifts.push(Shift { ..shift_of(0, 600, ends), overtime: 100 })
  @situation.rounds.push(Round {})
  @plan.rounds.push(Round {})
  if unloads {
    _ = @plan.rounds[0].planned.pop()
    @plan.rounds[1].planned.push(unload(600, 1000))
  }
}

test "milk is left for a later shift unless its driver is late anyway, and has time to unload" {
  (ends, overtime, is_right) = each((110, 100, true), (109, 21, false), (109, 20, true))
  is_left = each(true, false)
  expect (is_left == is_right) == is_sound_after((edit c) => {
    c.finish_late(ends, overtime)
    c.add_later_shift(620, is_left)
  })
}

test "a tanker isn't stranded if overtime could bring its milk home" {
  overtime = each(9, 10)
  expect (overtime == 9) == is_sound_after((edit c) => {
    c.strand_first_tanker()
    c.district.shifts[0] = Shift { ..shift_of(0, 0, 100), overtime }
    c.add_later_shift(620, false)
  })
}

test "at the yard, only the shift that's under way stays on, and only if no later one has time" {
  (ends, is_left) = (each(619, 620), each(true, false))
  expect (is_left == (ends == 620)) == is_sound_after((edit c) => {
    c.finish_late(100, 100)
    c.situation.rounds[0].done.push(c.plan.rounds[0].planned.remove(0))
    c.plan.rounds[0].done = c.situation.rounds[0].done
    c.add_later_shift(ends, is_left)
  })
}
