// One crew's stops, and the ways of adding a farm to them.

import ./crew { Leg, Site }
import ./itinerary { Itinerary }
import ./job { Job }
import ./pace { Chore, Way }
import ./rota { Rota }
import /model/district { Span }

// A list of stops that its crew can drive, if no other round is in its way.
pub type Route {
  pub readonly crew: Int,
  pub readonly stops: List<Int>,
  pub readonly driving: Int,
  // The driving and the cost of each stop, in minutes.
  pub readonly cost: Int,
  // The most driving, pumping and unloading that could be added, even with no waits.
  spare: Int,
  // One before each stop, and one before the drive home.
  gaps: List<Gap>,
  // For each plant, when it has a bay for this crew. If it's none, other rounds are ignored.
  openings: List<List<Span>>? = none,
}

// What's needed to price a detour at one point of a route, without timing the whole route.
type Gap {
  leg: Leg,
  // Arriving any later would leave no way to finish the round.
  latest: Int,
  // The milk that's collected between here and the next unload.
  litres_ahead: Int = 0,
  has_unload_ahead: Bool = false,
}

// Returns none if the crew can't drive these stops.
pub fn Route.of(job: Job, crew: Int, take stops: List<Int>) -> Route? {
  legs = try job.fleet.crews[crew].legs(job.district, job.sites, stops)
  Route.of_legs(job, crew, stops, legs)
}

// Returns the route as one that only offers the insertions that fit around the other shifts' turns,
// or none if it doesn't fit around them itself.
pub fn Route.around(self, job: Job, others: Rota) -> Route? {
  team = job.fleet.crews[@crew]
  openings = others.openings(job.sites, team)
  legs = try Itinerary.within(job.sites, @stops, openings).legs(job.district, team)
  Route { ..Route.of_legs(job, @crew, @stops, legs), openings }
}

fn Route.of_legs(job: Job, crew: Int, take stops: List<Int>, take legs: List<Leg>) -> Route {
  var gaps = List<Gap>()
  gaps.reserve(legs.size)
  for leg in take legs {
    last = leg.ways.max_by(way => way.latest) else panic("a leg that can be driven has a way on")
    gaps.push(Gap { latest: last.latest, leg })
  }

  for index, stop in reverse stops {
    site = job.sites[stop]
    next = gaps[index + 1]
    edit gap = gaps[index]
    gap.litres_ahead = if job.is_farm(stop) { site.litres + next.litres_ahead } else { 0 }
    gap.has_unload_ahead = next.has_unload_ahead or not job.is_farm(stop)
  }

  driving = gaps.sum(gap => Int(gap.leg.drive))
  cost = driving + stops.sum(stop => job.stop_costs[crew][stop])
  working = driving + stops.sum(stop => Int(job.sites[stop].minutes))
  Route { crew, stops, driving, cost, spare: job.fleet.crews[crew].most_work() - working, gaps }
}

// Drops some stops. Returns none if the rest can't be driven, as when the only short road led
// through a dropped farm.
pub fn Route.without(self, job: Job, is_dropped: fn(Int, Int) -> Bool) -> Route? {
  var stops = List<Int>()
  for index, stop in @stops {
    if not is_dropped(index, stop) { stops.push(stop) }
  }

  @changed_to(job, stops)
}

// Returns none if the route can't be driven with this stop in place of the one at `at`.
pub fn Route.with_stop(self, job: Job, at: Int, stop: Int) -> Route? {
  var stops = copy @stops
  stops[at] = stop
  @changed_to(job, stops)
}

// Drops any unload that's left with nothing to unload.
fn Route.changed_to(self, job: Job, take stops: List<Int>) -> Route? {
  var kept = stops, is_loaded = job.fleet.crews[@crew].aboard > 0
  kept.retain(stop => {
    if not job.is_farm(stop) { return replace(edit is_loaded, false) }
    is_loaded = is_loaded or job.sites[stop].litres > 0
    true
  })

  Route.of(job, @crew, kept)
}

// Puts a farm, and perhaps an unload before or after it, in place of the stops `at..resume`.
pub data Insertion { at: Int, resume: Int, first: Int, second: Int? = none, cost: Int = 0 }

pub fn Route.with_insertion(self, job: Job, insertion: Insertion) -> Route {
  var stops = copy @stops[..insertion.at]
  stops.push(insertion.first)
  if insertion.second is some(stop) { stops.push(stop) }
  stops.extend(@stops[insertion.resume..])
  Route.of(job, @crew, stops) else panic("an insertion is only offered if it can be driven")
}

// Returns the drivable way to add a farm that costs least, if that's under `limit`.
// `is_skipped` may pass over a way that would have been the best so far.
pub fn Route.cheapest_insertion(
  self,
  job: Job,
  farm: Int,
  limit: Int,
  is_skipped: fn() -> Bool,
) -> Insertion? {
  capacity = job.fleet.crews[@crew].capacity
  site = job.sites[farm]
  litres = site.litres
  stop_costs = job.stop_costs[@crew]
  cost_with_unload = stop_costs[farm] + (stop_costs[job.first_plant()..].min() else 0)
  var best = Best { limit }

  for at, gap in @gaps {
    // An unload after the farm takes the place of one that would be left with nothing to do.
    resume = if at < @stops.size and not job.is_farm(@stops[at]) { at + 1 } else { at }
    if gap.leg.earliest + site.minutes > @gaps[resume].latest { continue }

    aboard = gap.leg.aboard
    fits_ahead = gap.has_unload_ahead and litres + gap.litres_ahead <= capacity
    if (litres == 0 or fits_ahead) and aboard + litres + gap.litres_ahead <= capacity {
      @consider(job, Insertion { at, resume: at, first: farm }, edit best, is_skipped)
    }

    // An extra unload often costs too much, whatever the driving.
    if resume == at and cost_with_unload - gap.leg.drive >= best.limit { continue }

    // Only dry farms lie between here and the next unload, so an unload now would leave it idle.
    idles_unload = resume == at and gap.has_unload_ahead and gap.litres_ahead == 0
    for plant in job.first_plant()..job.sites.size {
      if @has_no_bay(job, plant, gap.leg.earliest, @gaps[resume].latest) { continue }
      if 0 < aboard + litres <= capacity and not idles_unload {
        @consider(job, Insertion { at, resume, first: farm, second: plant }, edit best, is_skipped)
      }

      if aboard > 0 and litres > 0 and fits_ahead {
        unload_first = Insertion { at, resume: at, first: plant, second: farm }
        @consider(job, unload_first, edit best, is_skipped)
      }
    }
  }

  best.found
}

inline fn Route.has_no_bay(self, job: Job, plant: Int, from: Int, until: Int) -> Bool {
  some(openings) = @openings else return false
  minutes = job.sites[plant].minutes
  openings[plant - job.first_plant()].all(
    free => min(free.end, until) - max(free.start, from) < minutes
  )
}

type Best { limit: Int, found: Insertion? = none }

// Only an insertion that's cheap enough, and isn't plainly too slow, is timed in full.
inline fn Route.consider(
  self,
  job: Job,
  insertion: Insertion,
  edit best: Best,
  is_skipped: fn() -> Bool,
) {
  gap = @gaps[insertion.at]
  rejoin = @gaps[insertion.resume]
  first = job.sites[insertion.first]
  var driving = 0, working: Int = first.minutes, place = first.place
  stop_costs = job.stop_costs[@crew]
  var cost = stop_costs[insertion.first] - gap.leg.drive
  if insertion.second is some(stop) {
    second = job.sites[stop]
    driving += job.district.drive_time(place, second.place)
    working += second.minutes
    cost += stop_costs[stop]
    place = second.place
  }

  driving += job.district.drive_time(place, rejoin.leg.to)
  cost += driving
  var room = @spare + gap.leg.drive
  if insertion.resume > insertion.at {
    unload = @stops[insertion.at]
    cost -= rejoin.leg.drive + stop_costs[unload]
    room += rejoin.leg.drive + job.sites[unload].minutes
  }

  spare = min(room, rejoin.latest - gap.leg.earliest) - driving - working
  if cost >= best.limit or spare < 0 { return }

  // The drive there is read last. It's in another row of the table for each gap, and so is slow.
  there = job.district.drive_time(gap.leg.from, first.place)
  cost += there
  if cost >= best.limit or spare < there { return }
  if @has_time_for(job, insertion) and not is_skipped() {
    best = Best { limit: cost, found: Insertion { ..insertion, cost } }
  }
}

// Works back to the start, from the ways that the route already has after the insertion.
fn Route.has_time_for(self, job: Job, insertion: Insertion) -> Bool {
  team = job.fleet.crews[@crew]
  rejoin = @gaps[insertion.resume].leg
  var ways = copy rejoin.ways, place = rejoin.to
  if insertion.second is some(stop) { @step_back(job, stop, edit place, edit ways) }
  @step_back(job, insertion.first, edit place, edit ways)
  drive = job.district.drive_time(@gaps[insertion.at].leg.from, place)
  pace.put_first(team.breaks, Chore.drive(drive), edit ways)

  for index, stop in reverse @stops[..insertion.at] {
    if ways.all(way => way.latest < @gaps[index + 1].leg.earliest) { return false }
    pace.put_first(team.breaks, @work_at(job.sites[stop]), edit ways)
    pace.put_first(team.breaks, Chore.drive(@gaps[index].leg.drive), edit ways)
  }

  team.driver.can_go_on(team.breaks, ways)
}

// Turns the ways on from arriving at a place into those from arriving at the stop before it.
fn Route.step_back(self, job: Job, stop: Int, edit place: Int, edit ways: List<Way>) {
  site = job.sites[stop]
  rule = job.fleet.crews[@crew].breaks
  pace.put_first(rule, Chore.drive(job.district.drive_time(site.place, place)), edit ways)
  pace.put_first(rule, @work_at(site), edit ways)
  place = site.place
}

inline fn Route.work_at(self, site: Site) -> Chore {
  if @openings is some(openings) and site.task is :unload(plant) {
    return Chore { ..site.work(), windows: openings[plant] }
  }

  site.work()
}
