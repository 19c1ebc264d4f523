// Says whether a crew can drive a list of stops, and writes them out as a sheet.

import ./pace { Chore, Driver, Way }
import ./windows
import /model/district { BreakRule, District, Farm, Litres, Minute, Minutes, Plant, Span }
import /model/timetable { Step, Task }

// A farm or a plant, as a tanker sees it.
pub data Site { task: Task, place: Int, minutes: Minutes, litres: Litres, windows: List<Span> }

pub fn Site.of_farm(index: Int, farm: Farm) -> Site {
  windows = windows.for_pickup(farm)
  Site {
    task: :pickup(index),
    place: farm.place,
    minutes: farm.pumping,
    litres: farm.litres,
    windows,
  }
}

pub fn Site.of_plant(index: Int, plant: Plant) -> Site {
  windows = windows.for_unloading(plant)
  Site { task: :unload(index), place: plant.place, minutes: plant.unloading, litres: 0, windows }
}

pub fn Site.work(self) -> Chore {
  Chore { minutes: @minutes, is_drive: false, windows: @windows }
}

// A driver and a tanker, for one shift.
pub data Crew {
  shift: Int,
  breaks: BreakRule,
  ends: Minute,
  capacity: Litres,
  yard: Int,
  // How they stand before their first planned step.
  place: Int,
  aboard: Int,
  driver: Driver,
}

// Returns the most work that's left in the shift, once its breaks are taken out.
pub fn Crew.most_work(self) -> Int {
  (left, cycle) = (@ends - @driver.time, @breaks.max_duty + @breaks.length)
  left / cycle * @breaks.max_duty + min(left % cycle, @breaks.max_duty)
}

// The drive to a stop, or at the end to the yard.
pub data Leg {
  from: Int,
  to: Int,
  drive: Minutes,
  aboard: Int,
  // It can't begin any sooner, even without breaks.
  earliest: Int,
  // The ways to do the rest of the round, on arriving.
  ways: List<Way> = [],
}

// Returns a leg for each stop and one to the yard, or none if no choice of times can drive them.
pub fn Crew.legs(self, district: District, sites: [Site], stops: [Int]) -> List<Leg>? {
  var legs = List<Leg>(), from = @place, aboard = @aboard, earliest = @driver.time
  legs.reserve(stops.size + 1)
  for stop in stops {
    site = sites[stop]
    drive = district.drive_time(from, site.place)
    legs.push(Leg { from, to: site.place, drive, aboard, earliest })
    aboard = if site.task is :unload(_) { 0 } else { aboard + site.litres }
    begins = try windows.earliest_start(site.windows, earliest + drive, site.minutes)
    earliest = begins + site.minutes
    if aboard > @capacity or earliest > @ends { return none }
    from = site.place
  }

  drive = district.drive_time(from, @yard)
  if aboard > 0 or earliest + drive > @ends { return none }
  legs.push(Leg { from, to: @yard, drive, aboard, earliest, ways: [Way { latest: @ends }] })
  for at, stop in reverse stops {
    var ways = @ways_to_leave(legs[at + 1])
    pace.put_first(@breaks, sites[stop].work(), edit ways)
    legs[at].ways = ways
  }

  // A driver with nothing left to do needs no break, however overdue it is.
  is_done = stops.is_empty() and @place == @yard
  if is_done or @driver.can_go_on(@breaks, @ways_to_leave(legs[0])) { legs } else { none }
}

fn Crew.ways_to_leave(self, leg: Leg) -> List<Way> {
  var ways = copy leg.ways
  if leg.from != leg.to { pace.put_first(@breaks, Chore.drive(leg.drive), edit ways) }
  ways
}

// Returns stops that serve one farm and no other. The plants are the sites from `first_plant` on.
pub fn Crew.lone_round(
  self,
  district: District,
  sites: [Site],
  farm: Int,
  first_plant: Int,
) -> List<Int>? {
  plants = List.filled_by(sites.size - first_plant, at => first_plant + at)
  is_dry = sites[farm].litres == 0
  var tries: List<List<Int>> = if is_dry and @aboard == 0 {
    [[farm]]
  } else {
    plants.map(plant => [farm, plant])
  }

  // A tanker that has milk aboard may unload first.
  if @aboard > 0 {
    for first in plants {
      if is_dry {
        tries.push([first, farm])
      } else {
        for plant in plants { tries.push([first, farm, plant]) }
      }
    }
  }

  tries.first_where(stops => @legs(district, sites, stops) is not none)
}

// Writes a round out as steps, or returns none if it can't be driven.
pub fn Crew.sheet(self, district: District, sites: [Site], stops: [Int]) -> List<Step>? {
  legs = try @legs(district, sites, stops)
  var sheet = Sheet { steps: [], place: @place, driver: @driver }
  for at, leg in legs {
    if leg.from != leg.to {
      drive = Chore.drive(leg.drive)
      var leaves = @first_chance(sheet.driver, drive, leg.ways)
      if sheet.driver.on_duty_from is none and at < stops.size {
        leaves = @set_out(leg, leaves, sites[stops[at]])
      }

      step = Step { task: :drive, place: leg.to, start: leaves, end: leaves + leg.drive }
      sheet.write(@breaks, drive, step)
    }

    if at < stops.size {
      site = sites[stops[at]]
      start = @first_chance(sheet.driver, site.work(), @ways_to_leave(legs[at + 1]))
      litres = if site.task is :unload(_) { leg.aboard } else { site.litres }
      step = Step { task: site.task, place: leg.to, start, end: start + site.minutes, litres }
      sheet.write(@breaks, site.work(), step)
    }
  }

  sheet.steps
}

fn Crew.first_chance(self, driver: Driver, chore: Chore, ahead: [Way]) -> Int {
  driver.first_chance(@breaks, chore, ahead) else panic("each step leaves a way open")
}

// The steps so far, and how they leave the tanker and its driver.
type Sheet { steps: List<Step>, place: Int, driver: Driver }

// Adds a chore's step, and any break that comes before it.
fn Sheet.write(edit self, rule: BreakRule, chore: Chore, step: Step) {
  if @driver.rests_until(rule, step.start) {
    @steps.push(Step { task: :rest, place: @place, start: @driver.time, end: step.start })
  }

  @steps.push(step)
  @place = step.place
  @driver = @driver.after(rule, chore, step.start)
}

// Puts off the first drive, so that the driver doesn't wait at the first site, or only for a break.
fn Crew.set_out(self, leg: Leg, soonest: Int, site: Site) -> Int {
  begins =
    windows.earliest_start(site.windows, soonest + leg.drive, site.minutes) else return soonest
  for leaves in [begins - leg.drive, begins - leg.drive - @breaks.length] {
    if @driver.can_begin(@breaks, Chore.drive(leg.drive), leaves, leg.ways) { return leaves }
  }

  soonest
}
