// Keeps each shift's turns at the plants that have a limit on bays.
//
// To one crew, the other shifts' turns are just times when a plant is shut. So its round is timed
// as any other is, in narrower windows.

import ./bays { Bays }
import ./crew { Crew, Site }
import ./itinerary { Itinerary }
import /model/district { District, Span }
import /model/timetable { Round, Step, Task }

// A planned unload that holds a bay.
pub data Turn { shift: Int, plant: Int, span: Span }

pub fn Turn.overlaps(self, other: Turn) -> Bool {
  @plant == other.plant and @span.start < other.span.end and other.span.start < @span.end
}

// `openings` has some spans for each plant.
pub fn Turn.lies_in(self, openings: [List<Span>]) -> Bool {
  openings[@plant].any(free => free.start <= @span.start and @span.end <= free.end)
}

pub type Rota {
  // For each plant, or none if it has no limit.
  plants: List<Bays?>,
  // Each shift's are in the order of its stops.
  pub readonly turns: List<Turn> = [],
}

pub fn Rota.new(district: District, rounds: [Round]) -> Rota {
  plants = List<Bays?>.filled_by(district.plants.size, index => {
    if district.plants[index].bays > 0 { Bays.of(district, index, rounds) } else { none }
  })

  Rota { plants }
}

pub fn Rota.has_limit(self) -> Bool { @plants.any(bays => bays is not none) }

pub fn Rota.needs_turn(self, task: Task) -> Bool {
  task is :unload(plant) and @plants[plant] is not none
}

pub fn Rota.turns_of(self, shift: Int) -> List<Turn> { @turns.filter(turn => turn.shift == shift) }

// Returns the turns that a shift's steps would take.
pub fn Rota.turns_in(self, shift: Int, steps: [Step]) -> List<Turn> {
  var turns = List<Turn>()
  for step in steps {
    if step.task is :unload(plant) and @needs_turn(step.task) {
      turns.push(Turn { shift, plant, span: Span { start: step.start, end: step.end } })
    }
  }

  turns
}

// For each plant, returns when a crew could unload there, given the other shifts' turns.
pub fn Rota.openings(self, sites: [Site], crew: Crew) -> List<List<Span>> {
  plant_sites = sites.last_items(@plants.size)
  List.filled_by(@plants.size, plant => {
    site = plant_sites[plant]
    some(bays) = @plants[plant] else return copy site.windows

    // Each window slows the timing of a round, and at a busy plant most are of no use.
    var windows = bays.windows(crew.shift)
    windows.retain(
      free => min(free.end, crew.ends) - max(free.start, crew.driver.time) >= site.minutes
    )
    windows
  })
}

// Returns the turns that a crew would take if each step were as early as the other shifts allow, or
// none if they leave it no way to drive these stops.
pub fn Rota.turns_for(
  self,
  district: District,
  sites: [Site],
  crew: Crew,
  stops: [Int],
) -> List<Turn>? {
  itinerary = Itinerary.within(sites, stops, @openings(sites, crew))
  @turns_in(crew.shift, try itinerary.sheet(district, crew))
}

// Does the same, but with the first turn as early as it can be, even if that takes a later start or
// an early break.
pub fn Rota.soonest_turns(
  self,
  district: District,
  sites: [Site],
  crew: Crew,
  stops: [Int],
) -> List<Turn>? {
  var best = try @turns_for(district, sites, crew, stops)
  first = stops.find_where(stop => @needs_turn(sites[stop].task)) else return best
  var itinerary = Itinerary.within(sites, stops, @openings(sites, crew))
  windows = copy itinerary.sites[first].windows

  // It's usually the soonest already, so the search by halves starts just before it.
  var too_soon = crew.driver.time, deadline: Int = best[0].span.end - 1
  while deadline > too_soon {
    itinerary.sites[first].windows =
      windows.map(window => Span { ..window, end: min(window.end, deadline) })
    match itinerary.sheet(district, crew) {
      some(steps) => best = @turns_in(crew.shift, steps)
      none => too_soon = deadline
    }

    deadline = (too_soon + best[0].span.end).floor_div(2)
  }

  best
}

// Writes the sheet that gets a crew home soonest, given the other shifts' turns.
pub fn Rota.quickest_sheet(
  self,
  district: District,
  sites: [Site],
  crew: Crew,
  stops: [Int],
) -> List<Step>? {
  Itinerary.within(sites, stops, @openings(sites, crew)).quickest_sheet(district, crew)
}

// Gives a crew turns for these stops in place of those it had, or returns false and changes
// nothing. It has to be able to drive them when no other shift is in its way.
pub fn Rota.book(edit self, district: District, sites: [Site], crew: Crew, stops: [Int]) -> Bool {
  if not @has_limit() { return true }
  turns = @turns_for(district, sites, crew, stops) else return false
  @release(crew.shift)
  for turn in turns { @add(turn) }
  true
}

pub fn Rota.add(edit self, turn: Turn) {
  edit bays = @plants[turn.plant] else panic("only a plant with a limit has turns")
  bays.hold(turn.shift, turn.span)
  @turns.push(turn)
}

// Adds each turn that has a free bay, unless its shift has one for that time already.
pub fn Rota.add_those_that_fit(edit self, turns: [Turn]) {
  for turn in turns {
    bays = @plants[turn.plant] else panic("only a plant with a limit has turns")
    fits = bays.windows().any(free => free.start <= turn.span.start and turn.span.end <= free.end)
    if fits and not @turns.has(turn) { @add(turn) }
  }
}

pub fn Rota.release(edit self, shift: Int) {
  @turns.retain(turn => turn.shift != shift)
  for edit plant in @plants {
    if edit plant is some(bays) { bays.release(shift) }
  }
}

// Writes out a crew's stops, with its unloads at the turns that it holds.
pub fn Rota.sheet(
  self,
  district: District,
  sites: [Site],
  crew: Crew,
  stops: [Int],
) -> List<Step>? {
  var itinerary = Itinerary(sites, stops), turns = @turns_of(crew.shift)
  for edit site in itinerary.sites {
    if @needs_turn(site.task) { site.windows = [turns.remove(0).span] }
  }

  itinerary.sheet(district, crew)
}
