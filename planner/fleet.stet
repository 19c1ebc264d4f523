// Works out from the completed steps where each tanker is, what it holds, and who can drive on.

part first_call, late_finish, mend, rescue

import ./crew { Crew, Site }
import ./pace { Driver }
import ./rota { Rota, Turn }
import ./urgency
import /model/district { District, max_minutes }
import /model/terms { aboard_after, driven_after, duty_after }
import /model/timetable { Situation, Step, Stranded, Task }

pub data Fleet {
  crews: List<Crew> = [],
  // For each crew, stops that it can drive: what's left of its sheet, or else its way home.
  first_stops: List<List<Int>> = [],
  // The farms that aren't collected yet, and aren't among those stops.
  unplaced: Set<Int>,
  // The turns that those stops and the late finishes take.
  rota: Rota,
  drives_home: List<DriveHome> = [],
  stranded: List<Stranded> = [],
  // For each tanker.
  setbacks: List<Setback> = [],
}

// The round of a shift that only finishes on overtime, or brings its milk home for a later shift to
// unload. It has no crew, so the search can't give it work, and it doesn't count in reasons.
pub data DriveHome { shift: Int, steps: List<Step> } where steps.size > 0

fn DriveHome.ends(self) -> Int { @steps[@steps.size - 1].end }

pub fn DriveHome.driving(self) -> Int {
  @steps.sum(step => if step.task is :drive { step.end - step.start } else { 0 })
}

// What a fleet is worked out from.
pub data Outset {
  district: read District,
  situation: read Situation,
  sites: [Site],
  // The farms that still have to be collected.
  farms: [Int],
  // For each shift, what's left of its sheet.
  sheets: List<List<Task>>,
  // If this is false, no shift stays on.
  has_overtime: Bool,
}

pub fn Outset.new(district: District, situation: Situation, sites: [Site], farms: [Int]) -> Outset {
  sheets = situation.rounds.map(round => round.planned.map(step => step.task))
  has_overtime = district.shifts.any(shift => shift.overtime > 0)
  Outset { district, situation, sites, farms, sheets, has_overtime }
}

pub fn Fleet.of(take given: Outset) -> Fleet {
  var outset = given
  var printed = Rota(outset.district, outset.situation.rounds)
  for shift, round in outset.situation.rounds {
    printed.add_those_that_fit(printed.turns_in(shift, round.planned))
  }

  var kept = Fleet.around(outset, printed)
  if outset.mend_sheets(edit printed, kept.unplaced) { kept = Fleet.around(outset, printed) }
  if printed.has_limit() { Fleet.with_first_call(outset, printed, kept) } else { kept }
}

// Starts each tanker in turn, without taking a bay that's reserved for another. A reservation may
// go unused, so then they all have a second try.
fn Fleet.around(outset: Outset, reserved: Rota) -> Fleet {
  var fleet = Fleet { unplaced: Set(), rota: reserved }
  for _ in 0..if reserved.has_limit() { 2 } else { 1 } {
    fleet = Fleet { unplaced: Set.of(outset.farms), rota: fleet.rota }
    for tanker in 0..outset.district.tankers.size { fleet.add(outset, tanker) }
  }

  fleet
}

// What passes from one driver of a tanker to the next.
type Handover { place: Int, free_at: Int, litres: Int = 0, farms: List<Int> = [] }

fn Fleet.add(edit self, outset: Outset, tanker: Int) {
  Outset { district, situation, .. } = outset
  yard = district.tankers[tanker].yard
  var (state, shifts) = outset.standing(tanker)
  for shift in district.shifts_of(tanker) { @rota.release(shift) }

  var setback: Setback? = none
  while outset.book_best(edit @rota, outset.choices(state, shifts, @unplaced)) is some(choice) {
    if setback is none { setback = choice.setback }
    shifts.remove_range(0, choice.setback.shifts_passed + 1)
    if choice.drive_home is some(home) {
      @drives_home.push(home)
      if choice.is_late_finish() {
        state = Handover { place: yard, free_at: home.ends() }
        continue
      }
    }

    for stop in choice.stops { _ = @unplaced.swap_remove(stop) }
    @crews.push(choice.crew)
    @first_stops.push(choice.stops)
    state = Handover { place: yard, free_at: choice.crew.ends }
  }

  @setbacks.push(setback else Setback.of_stranding(state, shifts))
  is_broken = situation.broken_tankers.has(tanker)
  if is_broken or state.place != yard or state.litres > 0 {
    Handover { place, litres, farms, .. } = take state
    @stranded.push(Stranded { tanker, is_broken, place, litres, farms })
  }
}

// Books the best of a tanker's choices that can get its bays.
fn Outset.book_best(self, edit rota: Rota, choices: [Choice]) -> Choice? {
  timed = choices.filter_map(choice => {
    if choice.is_late_finish() { @retimed(rota, choice) } else { some(choice) }
  })

  for choice in take timed.sorted_by(choice => choice.setback) {
    if choice.is_late_finish() and choice.drive_home is some(home) {
      for turn in rota.turns_in(home.shift, home.steps) { rota.add(turn) }
      return choice
    }

    if rota.book(@district, @sites, choice.crew, choice.stops) { return choice }
  }

  none
}

// Returns how the completed steps leave a tanker, and the shifts that could still drive it.
fn Outset.standing(self, tanker: Int) -> (Handover, List<Int>) {
  shifts = @district.shifts_of(tanker)
  var state = Handover { place: @district.tankers[tanker].yard, free_at: @situation.now }
  for shift in shifts {
    for step in @situation.rounds[shift].done { state.record(step) }
  }

  if @situation.broken_tankers.has(tanker) { return (state, []) }

  // A shift is over once a later one has begun.
  current = shifts.find_last_where(shift => not @situation.rounds[shift].done.is_empty()) else 0
  (state, copy shifts[current..])
}

// A round that would leave a tanker at home and empty, if it got the bays that it needs.
type Choice {
  crew: Crew,
  stops: List<Int>,
  // It counts the tanker's shifts that would come before it.
  setback: Setback,
  // The first of those may bring the milk home. For a late finish, this is the round itself.
  drive_home: DriveHome?,
}

// Returns the choices for a tanker's next round, the best first.
fn Outset.choices(self, state: Handover, shifts: [Int], unplaced: Set<Int>) -> List<Choice> {
  var found = List<Choice>(), from = copy state, home: DriveHome? = none, setback = Setback {}
  for at, shift in shifts {
    setback.shifts_passed = at
    crew = crew_for(@district, shift, from, @situation.rounds[shift].done)
    printed = sheet_and_its_trips(@district, @sites, crew, @still_to_do(crew, unplaced))
    straight = ways_home(@district, @sites, crew).filter(stops => not printed.has(stops))
    for stops in printed + straight {
      found.push(Choice { crew, stops, setback, drive_home: copy home })
    }

    found.append(@late_finishes(crew))

    // A new driver can take over milk that was left in the tank, but only at the yard.
    if crew.place != crew.yard {
      drive = @drive_home(@staying_on(crew), shifts[at + 1..]) else break
      if drive.ends() > crew.ends { setback = @overtime_for(drive) }
      (from.place, from.free_at) = (crew.yard, drive.ends())
      home = drive
    }
  }

  found.sort_by(choice => choice.setback)
  found
}

// Returns a sheet's stops, less the farms that are taken care of and the unloads of an empty tank.
fn Outset.still_to_do(self, crew: Crew, unplaced: Set<Int>) -> List<Int> {
  var stops = List<Int>(), is_loaded = crew.aboard > 0
  for task in @sheets[crew.shift] {
    if task is :pickup(farm) and unplaced.has(farm) and not stops.has(farm) {
      stops.push(farm)
      is_loaded = is_loaded or @sites[farm].litres > 0
    } else if task is :unload(plant) and is_loaded {
      stops.push(@district.farms.size + plant)
      is_loaded = false
    }
  }

  stops
}

// If a sheet can be driven, returns its stops. In case other rounds need the bays, it then returns
// them cut off after each of its trips, the longest first.
fn sheet_and_its_trips(
  district: District,
  sites: [Site],
  crew: Crew,
  stops: [Int],
) -> List<List<Int>> {
  if crew.legs(district, sites, stops) is none { return [] }
  var found: List<List<Int>> = [stops]
  for size in reverse 1..stops.size {
    ends_trip = sites[stops[size - 1]].task is :unload(_)
    if ends_trip and crew.legs(district, sites, stops[..size]) is not none {
      found.push(stops[..size])
    }
  }

  found
}

// Returns the stops of each round that only unloads whatever is aboard and goes home, the shortest
// first.
fn ways_home(district: District, sites: [Site], crew: Crew) -> List<List<Int>> {
  if crew.aboard == 0 {
    return if crew.legs(district, sites, []) is none { [] } else { [[]] }
  }

  var ways = List<(Int, Int)>()
  for plant in district.farms.size..sites.size {
    legs = crew.legs(district, sites, [plant]) else continue
    ways.push((legs.sum(leg => Int(leg.drive)) + sites[plant].minutes, plant))
  }

  ways.sorted().map(((_, plant)) => [plant])
}

// Returns the round that takes a crew's milk straight to the yard, if that's its printed sheet, or
// one of the later shifts could then drive it straight to a plant and home.
fn Outset.drive_home(self, crew: Crew, later: [Int]) -> DriveHome? {
  Outset { district, situation, sites, .. } = self
  if crew.aboard == 0 { return none }

  // A sheet has to end empty, and the load makes no difference to the drive.
  steps = try Crew { ..crew, aboard: 0 }.sheet(district, sites, [])
  home = DriveHome { shift: crew.shift, steps }
  printed = situation.rounds[crew.shift].planned.map(step => step.task)
  if printed is [:drive] | [:rest, :drive] { return home }

  handover = Handover { place: crew.yard, free_at: home.ends(), litres: crew.aboard }
  if later.all(
    shift => ways_home(district, sites, crew_for(district, shift, handover, [])).is_empty()
  ) {
    return none
  }

  home
}

fn Handover.record(edit self, step: Step) {
  claim @litres == aboard_after(old @litres, [step])

  @place = step.place
  @free_at = max(@free_at, step.end)
  match step.task {
    :pickup(farm) => {
      @litres += step.litres
      if step.litres > 0 { @farms.push_unique(farm) }
    }
    :unload(_) => {
      @litres = if step.is_cut_short { max(@litres - step.litres, 0) } else { 0 }
      if @litres == 0 { @farms.clear() }
    }
    :drive | :rest => {}
  }
}

fn crew_for(district: District, shift: Int, state: Handover, done: [Step]) -> Crew {
  // The driver's completed steps count toward the next break.
  claim result.breaks == district.shifts[shift].breaks
    and result.driver.driven == driven_after(result.breaks, 0, done)
    and result.driver.on_duty_from == duty_after(result.breaks, none, done)

  terms = district.shifts[shift]
  tanker = district.tankers[terms.tanker]
  var driven = 0, on_duty_from: Int? = none
  for step in done {
    minutes = step.end - step.start
    if on_duty_from is none { on_duty_from = step.start }
    if step.task is :drive { driven += minutes }
    if step.task is :rest and minutes >= terms.breaks.length {
      (driven, on_duty_from) = (0, step.end)
    }
  }

  Crew {
    shift,
    breaks: terms.breaks,
    ends: terms.hours.end,
    capacity: tanker.capacity,
    yard: tanker.yard,
    place: state.place,
    aboard: state.litres,
    driver: Driver { time: max(state.free_at, terms.hours.start), driven, on_duty_from },
  }
}
