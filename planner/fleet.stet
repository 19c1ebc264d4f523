// Works out from the completed steps where each tanker is, what it holds, and who can drive on.

import ./crew { Crew, Site }
import ./pace { Driver }
import /model/district { District }
import /model/terms { aboard_after, driven_after, duty_after }
import /model/timetable { Situation, Step, Stranded }

pub data Fleet {
  crews: List<Crew> = [],
  // For each crew, stops that it can drive: what's left of its sheet, or else its way home.
  first_stops: List<List<Int>> = [],
  // The farms that aren't collected yet, and aren't among those stops.
  unplaced: Set<Int>,
  drives_home: List<DriveHome> = [],
  stranded: List<Stranded> = [],
}

// The round of a shift that only brings its milk home, for a later shift to unload. It has no crew,
// so the search can't give it work, and it doesn't count in reasons.
pub data DriveHome { shift: Int, steps: List<Step> }

pub fn DriveHome.driving(self) -> Int {
  @steps.sum(step => if step.task is :drive { step.end - step.start } else { 0 })
}

// `farms` are those that still have to be collected.
pub fn Fleet.of(district: District, situation: Situation, sites: [Site], farms: [Int]) -> Fleet {
  var fleet = Fleet { unplaced: Set.of(farms) }
  for tanker in 0..district.tankers.size { fleet.add(district, situation, sites, tanker) }
  fleet
}

// What passes from one driver of a tanker to the next.
type Handover { place: Int, free_at: Int, litres: Int = 0, farms: List<Int> = [] }

fn Fleet.add(edit self, district: District, situation: Situation, sites: [Site], tanker: Int) {
  yard = district.tankers[tanker].yard
  shifts = district.shifts_of(tanker)
  var state = Handover { place: yard, free_at: situation.now }
  for shift in shifts {
    for step in situation.rounds[shift].done { state.record(step) }
  }

  // A shift is over once a later one has begun.
  current = shifts.find_last_where(shift => not situation.rounds[shift].done.is_empty()) else 0
  is_broken = situation.broken_tankers.has(tanker)
  for at in current..shifts.size {
    shift = shifts[at]
    done = situation.rounds[shift].done

    // A new driver can take over milk that was left in the tank, but only at the yard.
    if is_broken or (done.is_empty() and state.place != yard) { continue }
    crew = crew_for(district, shift, state, done)
    printed = @still_to_do(district, sites, crew, situation.rounds[shift].planned)
    stops = if crew.legs(district, sites, printed) is not none {
      printed
    } else if way_home(district, sites, crew) is some(unloading) {
      unloading
    } else {
      if drive_home(district, sites, crew, shifts[at + 1..]) is some(steps) {
        @drives_home.push(DriveHome { shift, steps })
        (state.place, state.free_at) = (yard, crew.ends)
      }

      continue
    }

    for stop in stops { _ = @unplaced.swap_remove(stop) }
    @crews.push(crew)
    @first_stops.push(stops)
    state = Handover { place: yard, free_at: crew.ends }
  }

  if is_broken or state.place != yard or state.litres > 0 {
    Handover { place, litres, farms, .. } = take state
    @stranded.push(Stranded { tanker, is_broken, place, litres, farms })
  }
}

// Returns a sheet's stops, less the farms that are taken care of and the unloads of an empty tank.
fn Fleet.still_to_do(
  self,
  district: District,
  sites: [Site],
  crew: Crew,
  sheet: [Step],
) -> List<Int> {
  var stops = List<Int>(), is_loaded = crew.aboard > 0
  for step in sheet {
    if step.task is :pickup(farm) and @unplaced.has(farm) and not stops.has(farm) {
      stops.push(farm)
      is_loaded = is_loaded or sites[farm].litres > 0
    } else if step.task is :unload(plant) and is_loaded {
      stops.push(district.farms.size + plant)
      is_loaded = false
    }
  }

  stops
}

// Returns the stops of the shortest round that only unloads whatever is aboard, and goes home.
fn way_home(district: District, sites: [Site], crew: Crew) -> List<Int>? {
  if crew.aboard == 0 { return crew.legs(district, sites, []).map(_ => List<Int>()) }

  var ways = List<(Int, Int)>()
  for plant in district.farms.size..sites.size {
    legs = crew.legs(district, sites, [plant]) else continue
    ways.push((legs.sum(leg => Int(leg.drive)) + sites[plant].minutes, plant))
  }

  (_, plant) = try ways.min()
  [plant]
}

// Returns the steps that take a crew's milk straight to the yard, if one of the later shifts could
// then drive it straight to a plant and home.
fn drive_home(district: District, sites: [Site], crew: Crew, later: [Int]) -> List<Step>? {
  if crew.place == crew.yard { return none }
  handover = Handover { place: crew.yard, free_at: crew.ends, litres: crew.aboard }
  if later.all(
    shift => way_home(district, sites, crew_for(district, shift, handover, [])) is none
  ) {
    return none
  }

  // A sheet has to end empty, and the load makes no difference to the drive.
  Crew { ..crew, aboard: 0 }.sheet(district, sites, [])
}

fn Handover.record(edit self, step: Step) {
  claim @litres == aboard_after(old @litres, [step])

  @place = step.place
  @free_at = max(@free_at, step.end)
  match step.task {
    :pickup(farm) => {
      @litres += step.litres
      if step.litres > 0 { @farms.push_unique(farm) }
    }
    :unload(_) => {
      @litres = if step.is_cut_short { max(@litres - step.litres, 0) } else { 0 }
      if @litres == 0 { @farms.clear() }
    }
    :drive | :rest => {}
  }
}

fn crew_for(district: District, shift: Int, state: Handover, done: [Step]) -> Crew {
  // The driver's completed steps count toward the next break.
  claim result.breaks == district.shifts[shift].breaks
    and result.driver.driven == driven_after(result.breaks, 0, done)
    and result.driver.on_duty_from == duty_after(result.breaks, none, done)

  terms = district.shifts[shift]
  tanker = district.tankers[terms.tanker]
  var driven = 0, on_duty_from: Int? = none
  for step in done {
    minutes = step.end - step.start
    if on_duty_from is none { on_duty_from = step.start }
    if step.task is :drive { driven += minutes }
    if step.task is :rest and minutes >= terms.breaks.length {
      (driven, on_duty_from) = (0, step.end)
    }
  }

  Crew {
    shift,
    breaks: terms.breaks,
    ends: terms.hours.end,
    capacity: tanker.capacity,
    yard: tanker.yard,
    place: state.place,
    aboard: state.litres,
    driver: Driver { time: max(state.free_at, terms.hours.start), driven, on_duty_from },
  }
}
