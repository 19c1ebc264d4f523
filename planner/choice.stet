// Lists the ways that a tanker's next round could leave it at home and empty, and books the best.

part of fleet

// A round that would leave a tanker at home and empty, if it got the bays that it needs.
type Choice { crew: Crew, stops: List<Int>, setback: Setback, kind: ChoiceKind }

type ChoiceKind =
  // The round is within its shift's hours, and the search may change its stops.
  | ordinary
  // It's the same, but an earlier shift first brings the milk home by this drive.
  | after_drive_home(FixedRound)
  // The round may run into overtime, and is just these steps.
  | late_finish(FixedRound)

// The search may fill a crew's whole shift, so the next driver can't count on the tanker before.
fn Choice.frees_tanker_at(self) -> Int {
  match @kind {
    :ordinary | :after_drive_home(_) => @crew.ends
    :late_finish(round) => round.ends()
  }
}

// Returns the choices for a tanker's next round, the best first.
fn Outset.choices(self, state: TankerState, shifts: [Int], unplaced: Set<Int>) -> List<Choice> {
  var found = List<Choice>(), from = copy state, kind = ChoiceKind.ordinary, setback = Setback {}
  for at, shift in shifts {
    setback.shifts_skipped = at
    crew = crew_for(@district, shift, from, @situation.rounds[shift].done)
    printed = sheet_and_its_trips(@district, @sites, crew, @still_to_do(crew, unplaced))
    straight = ways_home(@district, @sites, crew).filter(stops => not printed.has(stops))
    for stops in printed + straight { found.push(Choice { crew, stops, setback, kind: copy kind }) }

    found.append(@late_finishes(crew))

    // A new driver can take over milk that was left in the tank, but only at the yard.
    if crew.place != crew.yard {
      drive = @drive_home(@staying_on(crew), shifts[at + 1..]) else break
      if drive.ends() > crew.ends { setback = @overtime_for(drive) }
      (from.place, from.free_at) = (crew.yard, drive.ends())
      kind = :after_drive_home(drive)
    }
  }

  found.sort_by(choice => choice.setback)
  found
}

// Returns a sheet's stops, less the farms that are taken care of and the unloads of an empty tank.
fn Outset.still_to_do(self, crew: Crew, unplaced: Set<Int>) -> List<Int> {
  var stops = List<Int>(), is_loaded = crew.aboard > 0
  for task in @sheets[crew.shift] {
    if task is :pickup(farm) and unplaced.has(farm) and not stops.has(farm) {
      stops.push(farm)
      is_loaded = is_loaded or @sites[farm].litres > 0
    } else if task is :unload(plant) and is_loaded {
      stops.push(@district.farms.size + plant)
      is_loaded = false
    }
  }

  stops
}

// If a sheet can be driven, returns its stops. In case other rounds need the bays, it then returns
// them cut off after each of its trips, the longest first.
fn sheet_and_its_trips(
  district: District,
  sites: [Site],
  crew: Crew,
  stops: [Int],
) -> List<List<Int>> {
  if crew.legs(district, sites, stops) is none { return [] }
  var found: List<List<Int>> = [stops]
  for size in reverse 1..stops.size {
    ends_trip = sites[stops[size - 1]].task is :unload(_)
    if ends_trip and crew.legs(district, sites, stops[..size]) is not none {
      found.push(stops[..size])
    }
  }

  found
}

// Returns the stops of each round that only unloads whatever is aboard and goes home, the shortest
// first.
fn ways_home(district: District, sites: [Site], crew: Crew) -> List<List<Int>> {
  if crew.aboard == 0 {
    return if crew.legs(district, sites, []) is none { [] } else { [[]] }
  }

  var ways = List<(Int, Int)>()
  for plant in district.farms.size..sites.size {
    legs = crew.legs(district, sites, [plant]) else continue
    ways.push((legs.sum(leg => Int(leg.drive)) + sites[plant].minutes, plant))
  }

  ways.sorted().map(((_, plant)) => [plant])
}

// Returns the round that takes a crew's milk straight to the yard, if that's its printed sheet, or
// one of the later shifts could then drive it straight to a plant and home.
fn Outset.drive_home(self, crew: Crew, later: [Int]) -> FixedRound? {
  Outset { district, situation, sites, .. } = self
  if crew.aboard == 0 { return none }

  // A sheet has to end empty, and the load makes no difference to the drive.
  steps = try Crew { ..crew, aboard: 0 }.sheet(district, sites, [])
  home = FixedRound { shift: crew.shift, steps }
  printed = situation.rounds[crew.shift].planned.map(step => step.task)
  if printed is [:drive] | [:rest, :drive] { return home }

  at_home = TankerState { place: crew.yard, free_at: home.ends(), litres: crew.aboard }
  if later.all(
    shift => ways_home(district, sites, crew_for(district, shift, at_home, [])).is_empty()
  ) {
    return none
  }

  home
}

// Books the best of a tanker's choices that can get its bays.
fn Outset.book_best(self, edit rota: Rota, choices: [Choice]) -> Choice? {
  timed = choices.filter_map(choice => @timed_around(rota, choice))
  for choice in take timed.sorted_by(choice => choice.setback) {
    if @book(edit rota, choice) { return choice }
  }

  none
}

// Only a late finish has a setback that depends on the other shifts' turns, since it grows with any
// wait for a bay.
fn Outset.timed_around(self, rota: Rota, choice: Choice) -> Choice? {
  match choice.kind {
    :ordinary | :after_drive_home(_) => choice
    :late_finish(_) => {
      steps = try rota.quickest_sheet(@district, @sites, choice.crew, choice.stops)
      @late_finish(choice.crew, choice.stops, steps)
    }
  }
}

// The choice has to have been timed around this rota.
fn Outset.book(self, edit rota: Rota, choice: Choice) -> Bool {
  match choice.kind {
    :ordinary | :after_drive_home(_) => rota.book(@district, @sites, choice.crew, choice.stops)
    :late_finish(round) => {
      for turn in rota.turns_in(round.shift, round.steps) { rota.add(turn) }
      true
    }
  }
}
