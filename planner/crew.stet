// Times one leg of a round: the drive, any breaks, the wait and the work at its end.

import ./windows
import /model/district { BreakRule, District, Farm, Litres, Minute, Minutes, Plant, Span }
import /model/timetable { Step, Task }

// A farm or a plant, as a tanker sees it.
pub data Site { task: Task, place: Int, minutes: Minutes, litres: Litres, windows: List<Span> }

pub fn Site.of_farm(index: Int, farm: Farm) -> Site {
  windows = windows.for_pickup(farm)
  Site {
    task: :pickup(index),
    place: farm.place,
    minutes: farm.pumping,
    litres: farm.litres,
    windows,
  }
}

pub fn Site.of_plant(index: Int, plant: Plant) -> Site {
  windows = windows.for_unloading(plant)
  Site { task: :unload(index), place: plant.place, minutes: plant.unloading, litres: 0, windows }
}

// How a tanker and its driver stand between two legs.
pub data Position {
  place: Int,
  time: Int,
  aboard: Int = 0,
  // The driving since the last break.
  driven: Int = 0,
  // The end of the last break or the start of the first step. It's none before that step.
  on_duty_from: Int? = none,
}

// A driver and a tanker, for one shift.
pub data Crew {
  shift: Int,
  breaks: BreakRule,
  ends: Minute,
  capacity: Litres,
  yard: Int,
  start: Position,
}

// The driver rests until `leaves`, drives until `arrives`, and rests or waits until `begins`.
pub data Leg { leaves: Int, arrives: Int, rests_on_arrival: Bool, begins: Int, after: Position }

// Counts a leg's driving and duty afresh from its times, starting again only after a full break.
spec fn keeps_breaks(rule: BreakRule, from: Position, leg: Leg) -> Bool {
  rests_first = leg.leaves - from.time >= rule.length
  driven = (if rests_first { 0 } else { from.driven }) + (leg.arrives - leg.leaves)
  duty_from = if rests_first { leg.leaves } else { from.on_duty_from else leg.leaves }
  ends = leg.after.time

  drive_is_allowed = leg.after.place == from.place
    or (driven <= rule.max_driving and leg.arrives - duty_from <= rule.max_duty)
  work_is_allowed = if leg.rests_on_arrival {
    leg.begins - leg.arrives >= rule.length and ends - leg.begins <= rule.max_duty
  } else {
    driven <= rule.max_driving and ends - duty_from <= rule.max_duty
  }

  drive_is_allowed and work_is_allowed
}

// Times the next visit, or returns none if it can't be made. A break is put off until it's due,
// except that any wait that's long enough is taken as one.
pub fn Crew.visit(self, district: District, from: Position, site: Site) -> Leg? {
  claim if result is some(leg) {
    leg.after.aboard == (if site.task is :unload(_) { 0 } else { from.aboard + site.litres })
      and leg.after.aboard <= @capacity
  }

  // The steps follow each other, and the work is in one of the site's windows and in the shift.
  claim if result is some(leg) {
    from.time <= leg.leaves
      and leg.arrives == leg.leaves + district.drive_time(from.place, site.place)
      and leg.arrives <= leg.begins
      and leg.after.time == leg.begins + site.minutes
      and leg.after.time <= @ends
      and site.windows.any(window => window.start <= leg.begins and leg.after.time <= window.end)
  }

  claim if result is some(leg) { keeps_breaks(@breaks, from, leg) }

  aboard = if site.task is :unload(_) { 0 } else { from.aboard + site.litres }
  if aboard > @capacity or site.minutes > @breaks.max_duty { return none }

  drive = district.drive_time(from.place, site.place)
  ready = if from.on_duty_from is none { try @set_out(from, drive, site) } else { from }
  arrived = try @drive_to(ready, site.place, drive)

  var begins = try windows.earliest_start(site.windows, arrived.time, site.minutes)
  var after = Position { ..arrived, aboard }
  rests_on_arrival =
    begins - arrived.time >= @breaks.length or @needs_break(arrived, 0, begins + site.minutes)
  if rests_on_arrival {
    begins = try windows.earliest_start(site.windows, arrived.time + @breaks.length, site.minutes)
    (after.driven, after.on_duty_from) = (0, begins)
  }

  after.time = begins + site.minutes
  if after.time > @ends { return none }
  Leg { leaves: arrived.time - drive, arrives: arrived.time, rests_on_arrival, begins, after }
}

// Times the drive to the yard, or returns none if the round can't end from here.
pub fn Crew.go_home(self, district: District, from: Position) -> Leg? {
  claim if result is some(leg) {
    from.aboard <= 0 and leg.after.place == @yard and leg.arrives <= @ends
  }

  claim if result is some(leg) {
    if from.on_duty_from is not none and from.place != @yard { keeps_breaks(@breaks, from, leg) }
  }

  drive = district.drive_time(from.place, @yard)
  after = try @drive_to(from, @yard, drive)
  if after.aboard > 0 or after.time > @ends { return none }
  arrives = after.time
  Leg { leaves: arrives - drive, arrives, rests_on_arrival: false, begins: arrives, after }
}

// Says whether the round can end from here, with an unload on the way if there's milk aboard.
pub fn Crew.can_finish(self, district: District, from: Position, plants: [Site]) -> Bool {
  if from.aboard == 0 { return @go_home(district, from) is not none }
  plants.any(plant => {
    unload = @visit(district, from, plant) else return false
    @go_home(district, unload.after) is not none
  })
}

// Puts off the start of duty, so that the driver doesn't wait at the first site.
fn Crew.set_out(self, from: Position, drive: Int, site: Site) -> Position? {
  lead = if drive + site.minutes > @breaks.max_duty { drive + @breaks.length } else { drive }
  begins = try windows.earliest_start(site.windows, from.time + lead, site.minutes)
  Position { ..from, time: begins - lead, on_duty_from: begins - lead }
}

// Takes a break first if one would fall due on the road.
fn Crew.drive_to(self, from: Position, place: Int, drive: Int) -> Position? {
  if place == from.place { return from }
  if drive > @breaks.max_driving or drive > @breaks.max_duty { return none }

  if @needs_break(from, drive, from.time + drive) {
    leaves = from.time + @breaks.length
    return Position { ..from, place, time: leaves + drive, driven: drive, on_duty_from: leaves }
  }

  Position { ..from, place, time: from.time + drive, driven: from.driven + drive }
}

// Says whether a driver has to rest before work that has this much driving and ends then.
fn Crew.needs_break(self, from: Position, drive: Int, until: Int) -> Bool {
  from.driven + drive > @breaks.max_driving
    or until - (from.on_duty_from else from.time) > @breaks.max_duty
}

// Writes a round out as steps, or returns none if it can't be driven.
pub fn Crew.sheet(self, district: District, sites: [Site], stops: [Int]) -> List<Step>? {
  var steps = List<Step>(), at = @start
  for stop in stops {
    site = sites[stop]
    leg = try @visit(district, at, site)
    write_journey(edit steps, at, leg)
    litres = if site.task is :unload(_) { at.aboard } else { site.litres }
    steps.push(Step {
      task: site.task,
      place: site.place,
      start: leg.begins,
      end: leg.after.time,
      litres,
    })

    at = leg.after
  }

  write_journey(edit steps, at, try @go_home(district, at))
  steps
}

fn write_journey(edit steps: List<Step>, from: Position, leg: Leg) {
  place = leg.after.place
  if from.on_duty_from is not none and leg.leaves > from.time {
    steps.push(Step { task: :rest, place: from.place, start: from.time, end: leg.leaves })
  }

  if place != from.place {
    steps.push(Step { task: :drive, place, start: leg.leaves, end: leg.arrives })
  }

  if leg.rests_on_arrival {
    steps.push(Step { task: :rest, place, start: leg.arrives, end: leg.begins })
  }
}
