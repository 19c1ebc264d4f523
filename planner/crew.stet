// Says whether a crew can drive a list of stops. sheet.stet writes them out.

part sheet

import ./pace { Chore, Driver, Way, has_chance, has_way, lead_on, may_begin }
import ./windows
import /model/district { BreakRule, District, Farm, Litres, Minute, Minutes, Plant, Span }
import /model/terms { aboard_after, driven_after, duty_after, is_in_time }
import /model/timetable { Step, Task }

// A farm or a plant, as a tanker sees it.
pub data Site { task: Task, place: Int, minutes: Minutes, litres: Litres, windows: List<Span> }
  where task is :pickup(_) | :unload(_)

pub fn Site.of_farm(index: Int, farm: Farm) -> Site {
  windows = windows.for_pickup(farm)
  Site {
    task: :pickup(index),
    place: farm.place,
    minutes: farm.pumping,
    litres: farm.litres,
    windows,
  }
}

pub fn Site.of_plant(index: Int, plant: Plant) -> Site {
  windows = windows.for_unloading(plant)
  Site { task: :unload(index), place: plant.place, minutes: plant.unloading, litres: 0, windows }
}

pub fn Site.work(self) -> Chore {
  Chore { minutes: @minutes, is_drive: false, windows: @windows }
}

// A driver and a tanker, for one shift.
pub data Crew {
  shift: Int,
  breaks: BreakRule,
  ends: Minute,
  capacity: Litres,
  yard: Int,
  // How they stand before their first planned step.
  place: Int,
  aboard: Int,
  driver: Driver,
}

// Says whether the shift hasn't begun, and takes over no milk.
pub fn Crew.is_fresh(self) -> Bool { @driver.on_duty_from is none and @aboard == 0 }

// Returns the most work that's left in the shift, once its breaks are taken out.
pub fn Crew.most_work(self) -> Int {
  (left, cycle) = (@ends - @driver.time, @breaks.max_duty + @breaks.length)
  left / cycle * @breaks.max_duty + min(left % cycle, @breaks.max_duty)
}

// The drive to a stop, or at the end to the yard.
pub data Leg {
  from: Int,
  to: Int,
  drive: Minutes,
  aboard: Int,
  // It can't begin any sooner, even without breaks.
  earliest: Int,
  // The ways to do the rest of the round, on arriving.
  ways: List<Way> = [],
}

// Returns a leg for each stop and one to the yard, or none if no choice of times can drive them.
pub fn Crew.legs(self, district: District, sites: [Site], stops: [Int]) -> List<Leg>? {
  claim if result is some(legs) {
    @are_legs(district, sites, stops, legs)
      and (every leg in legs { @end_in_time(leg.ways) })
      and (every at, stop in stops { @leads_through(legs[at], sites[stop], legs[at + 1]) })
      and ((stops.is_empty() and @place == @yard) or @can_leave(@driver, legs[0]))
  }

  var legs = List<Leg>(), from = @place, aboard = @aboard, earliest = @driver.time
  legs.reserve(stops.size + 1)
  for at, stop in stops {
    invariant every leg in legs {
      leg.ways.is_empty() and is_road(district, leg.from, leg.to, leg.drive)
    }

    invariant (legs.first()?.from else from) == @place
      and (legs.first()?.aboard else aboard) == @aboard
    invariant every done in 1..at {
      @joins(legs[done - 1], sites[stops[done - 1]], legs[done].from, legs[done].aboard)
    }

    invariant at == 0 or @joins(legs[at - 1], sites[stops[at - 1]], from, aboard)

    site = sites[stop]
    drive = district.drive_time(from, site.place)
    legs.push(Leg { from, to: site.place, drive, aboard, earliest })
    aboard = if site.task is :unload(_) { 0 } else { aboard + site.litres }
    begins = try windows.earliest_start(site.windows, earliest + drive, site.minutes)
    earliest = begins + site.minutes
    if aboard > @capacity or earliest > @ends { return none }
    from = site.place
  }

  drive = district.drive_time(from, @yard)
  if aboard > 0 or earliest + drive > @ends { return none }
  legs.push(Leg { from, to: @yard, drive, aboard, earliest, ways: [Way { latest: @ends }] })
  for at, stop in reverse stops {
    // From here to the yard, a driver who arrives with a way on still has one at the next stop.
    invariant every done in at..stops.size {
      @leads_through(legs[done], sites[stops[done]], legs[done + 1])
    }

    var ways = @ways_to_leave(legs[at + 1])
    pace.put_first(@breaks, sites[stop].work(), edit ways)
    legs[at].ways = ways
  }

  // A driver with nothing left to do needs no break, however overdue it is.
  is_done = stops.is_empty() and @place == @yard
  if is_done or @driver.can_go_on(@breaks, @ways_to_leave(legs[0])) { legs } else { none }
}

fn Crew.ways_to_leave(self, leg: Leg) -> List<Way> {
  claim if @end_in_time(leg.ways) { @end_in_time(result) }
  claim every driver: Driver {
    if has_way(@breaks, driver, result) { @can_leave(driver, leg) }
  }

  var ways = copy leg.ways
  if leg.from != leg.to { pace.put_first(@breaks, Chore.drive(leg.drive), edit ways) }
  ways
}

// Returns each list of stops that might serve one farm and no other. The plants are the sites from
// `first_plant` on.
pub fn Crew.lone_rounds(self, sites: [Site], farm: Int, first_plant: Int) -> List<List<Int>> {
  plants = List.filled_by(sites.size - first_plant, at => first_plant + at)
  is_dry = sites[farm].litres == 0
  var tries: List<List<Int>> = if is_dry and @aboard == 0 {
    [[farm]]
  } else {
    plants.map(plant => [farm, plant])
  }

  // A tanker that has milk aboard may unload first.
  if @aboard > 0 {
    for first in plants {
      if is_dry {
        tries.push([first, farm])
      } else {
        for plant in plants { tries.push([first, farm, plant]) }
      }
    }
  }

  tries
}

// The rest of this file defines the terms of the claims above.

// The legs join the stops up, and carry a load that fits the tank and ends at nothing.
spec fn Crew.are_legs(self, district: District, sites: [Site], stops: [Int], legs: [Leg]) -> Bool {
  legs.size == stops.size + 1
    and legs[0].from == @place
    and legs[0].aboard == @aboard
    and legs[stops.size].to == @yard
    and legs[stops.size].aboard <= 0
    and (every leg in legs { is_road(district, leg.from, leg.to, leg.drive) })
    and every at, stop in stops {
      0 <= stop < sites.size
        and @joins(legs[at], sites[stop], legs[at + 1].from, legs[at + 1].aboard)
    }
}

spec fn is_road(district: District, from: Int, to: Int, minutes: Int) -> Bool {
  from == to
    or (0 <= from < district.travel.size
      and 0 <= to < district.travel[from].size
      and district.travel[from][to] == minutes)
}

// The leg ends at the site, and the next one starts there, with this load.
spec fn Crew.joins(self, leg: Leg, site: Site, from: Int, aboard: Int) -> Bool {
  leg.to == site.place
    and from == site.place
    and aboard == (if site.task is :unload(_) { 0 } else { leg.aboard + site.litres })
    and aboard <= @capacity
}

spec fn Crew.end_in_time(self, ways: [Way]) -> Bool {
  every way in ways { way.latest <= @ends }
}

// A driver who arrives with a way on can do the work at the site, and still have one.
spec fn Crew.leads_through(self, leg: Leg, site: Site, next: Leg) -> Bool {
  if @ways_to_leave(next) returns ahead { lead_on(@breaks, leg.ways, site.work(), ahead) }
}

spec fn Crew.can_leave(self, driver: Driver, leg: Leg) -> Bool {
  if leg.from == leg.to { return has_way(@breaks, driver, leg.ways) }
  has_chance(@breaks, driver, Chore.drive(leg.drive), leg.ways)
}
