// Works out from the completed steps where each tanker is, what it holds, and who can drive on.

part choice, first_call, late_finish, mend, rescue

import ./crew { Crew, Site }
import ./pace { Driver }
import ./rota { Rota, Turn }
import ./urgency
import /model/district { District, max_minutes }
import /model/terms { aboard_after, driven_after, duty_after }
import /model/timetable { Situation, Step, Stranded, Task }

pub data Fleet {
  crews: List<Crew> = [],
  // For each crew, stops that it can drive: what's left of its sheet, or else its way home.
  first_stops: List<List<Int>> = [],
  // The farms that aren't collected yet, and aren't among those stops.
  unplaced: Set<Int>,
  // The turns that those stops and the late finishes take.
  rota: Rota,
  // The late finishes, and the drives that bring milk home.
  fixed_rounds: List<FixedRound> = [],
  stranded: List<Stranded> = [],
  // For each tanker.
  setbacks: List<Setback> = [],
}

// A round whose steps are written before the search. It has no crew, so the search can't give it
// work, and it doesn't count in reasons.
pub data FixedRound { shift: Int, steps: List<Step> } where steps.size > 0

fn FixedRound.ends(self) -> Int { @steps[@steps.size - 1].end }

pub fn FixedRound.driving(self) -> Int {
  @steps.sum(step => if step.task is :drive { step.end - step.start } else { 0 })
}

// What a fleet is worked out from.
pub data Outset {
  district: read District,
  situation: read Situation,
  sites: [Site],
  // The farms that still have to be collected.
  farms: [Int],
  // For each shift, what's left of its sheet.
  sheets: List<List<Task>>,
  // If this is false, no shift stays on.
  has_overtime: Bool,
}

pub fn Outset.new(district: District, situation: Situation, sites: [Site], farms: [Int]) -> Outset {
  sheets = situation.rounds.map(round => round.planned.map(step => step.task))
  has_overtime = district.shifts.any(shift => shift.overtime > 0)
  Outset { district, situation, sites, farms, sheets, has_overtime }
}

pub fn Fleet.of(take given: Outset) -> Fleet {
  var outset = given
  var printed = Rota(outset.district, outset.situation.rounds)
  for shift, round in outset.situation.rounds {
    printed.add_those_that_fit(printed.turns_in(shift, round.planned))
  }

  var kept = Fleet.around(outset, printed)
  if outset.mend_sheets(edit printed, kept.unplaced) { kept = Fleet.around(outset, printed) }
  if printed.has_limit() { Fleet.with_first_call(outset, printed, kept) } else { kept }
}

// Starts each tanker in turn, without taking a bay that's reserved for another. A reservation may
// go unused, so then they all have a second try.
fn Fleet.around(outset: Outset, reserved: Rota) -> Fleet {
  var fleet = Fleet { unplaced: Set(), rota: reserved }
  for _ in 0..if reserved.has_limit() { 2 } else { 1 } {
    fleet = Fleet { unplaced: Set.of(outset.farms), rota: fleet.rota }
    for tanker in 0..outset.district.tankers.size { fleet.add(outset, tanker) }
  }

  fleet
}

// Returns the fleet with other stops for each crew, and the turns that those take.
pub fn Fleet.with_stops(
  self,
  outset: Outset,
  take first_stops: List<List<Int>>,
  take rota: Rota,
) -> Fleet {
  var unplaced = Set.of(outset.farms)
  for stop in first_stops.flat_map(stops => stops) { _ = unplaced.swap_remove(stop) }
  Fleet { ..copy self, first_stops, unplaced, rota }
}

// Where a tanker is, from when, and what it holds, as one driver leaves it for the next.
type TankerState { place: Int, free_at: Int, litres: Int = 0, farms: List<Int> = [] }

fn Fleet.add(edit self, outset: Outset, tanker: Int) {
  Outset { district, situation, .. } = outset
  yard = district.tankers[tanker].yard
  var (state, shifts) = outset.standing(tanker)
  for shift in district.shifts_of(tanker) { @rota.release(shift) }

  var setback: Setback? = none
  while outset.book_best(edit @rota, outset.choices(state, shifts, @unplaced)) is some(choice) {
    if setback is none { setback = choice.setback }
    at = shifts.find(choice.crew.shift) else panic("a choice is for one of these shifts")
    shifts.remove_range(0, at + 1)
    state = TankerState { place: yard, free_at: choice.frees_tanker_at() }
    @accept(choice)
  }

  @setbacks.push(setback else Setback.of_stranding(state, shifts))
  is_broken = situation.broken_tankers.has(tanker)
  if is_broken or state.place != yard or state.litres > 0 {
    TankerState { place, litres, farms, .. } = take state
    @stranded.push(Stranded { tanker, is_broken, place, litres, farms })
  }
}

fn Fleet.accept(edit self, take choice: Choice) {
  Choice { crew, stops, kind, .. } = take choice
  match take kind {
    :ordinary => @add_crew(crew, stops)
    :after_drive_home(drive) => {
      @fixed_rounds.push(drive)
      @add_crew(crew, stops)
    }
    :late_finish(round) => @fixed_rounds.push(round)
  }
}

fn Fleet.add_crew(edit self, crew: Crew, take stops: List<Int>) {
  for stop in stops { _ = @unplaced.swap_remove(stop) }
  @crews.push(crew)
  @first_stops.push(stops)
}

// Returns how the completed steps leave a tanker, and the shifts that could still drive it.
fn Outset.standing(self, tanker: Int) -> (TankerState, List<Int>) {
  shifts = @district.shifts_of(tanker)
  var state = TankerState { place: @district.tankers[tanker].yard, free_at: @situation.now }
  for shift in shifts {
    for step in @situation.rounds[shift].done { state.record(step) }
  }

  if @situation.broken_tankers.has(tanker) { return (state, []) }

  // A shift is over once a later one has begun.
  current = shifts.find_last_where(shift => not @situation.rounds[shift].done.is_empty()) else 0
  (state, copy shifts[current..])
}

fn TankerState.record(edit self, step: Step) {
  claim @litres == aboard_after(old @litres, [step])

  @place = step.place
  @free_at = max(@free_at, step.end)
  match step.task {
    :pickup(farm) => {
      @litres += step.litres
      if step.litres > 0 { @farms.push_unique(farm) }
    }
    :unload(_) => {
      @litres = if step.is_cut_short { max(@litres - step.litres, 0) } else { 0 }
      if @litres == 0 { @farms.clear() }
    }
    :drive | :rest => {}
  }
}

fn crew_for(district: District, shift: Int, state: TankerState, done: [Step]) -> Crew {
  // The driver's completed steps count toward the next break.
  claim result.breaks == district.shifts[shift].breaks
    and result.driver.driven == driven_after(result.breaks, 0, done)
    and result.driver.on_duty_from == duty_after(result.breaks, none, done)

  terms = district.shifts[shift]
  tanker = district.tankers[terms.tanker]
  var driven = 0, on_duty_from: Int? = none
  for step in done {
    minutes = step.end - step.start
    if on_duty_from is none { on_duty_from = step.start }
    if step.task is :drive { driven += minutes }
    if step.task is :rest and minutes >= terms.breaks.length {
      (driven, on_duty_from) = (0, step.end)
    }
  }

  Crew {
    shift,
    breaks: terms.breaks,
    ends: terms.hours.end,
    capacity: tanker.capacity,
    yard: tanker.yard,
    place: state.place,
    aboard: state.litres,
    driver: Driver { time: max(state.free_at, terms.hours.start), driven, on_duty_from },
  }
}
