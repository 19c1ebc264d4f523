// Frees a crew for a left-out farm, by passing its whole sheet to an idle one. Neither may have
// begun, or take over milk.

part of draft

// One way for an idle crew to drive a busy crew's stops.
type Relief {
  route: Route,
  // The turns that there would then be.
  rota: Rota,
  // For each plant, when those leave the busy crew a bay.
  openings: List<List<Span>>,
}

// Relieves crews for the left-out farms, the most urgent first, and says whether that saved any.
fn Draft.relieve_crews(edit self, job: Job) -> Bool {
  var relieved = List<Int>(), known = Map<Int, List<Relief>>()
  for farm in replace(edit @left_out, []) {
    if (@fit_in(job, farm, relieved) else @relieve_for(job, farm, edit known)) is some(crew) {
      relieved.push_unique(crew)
      known.clear()
    } else {
      @left_out.push(farm)
    }
  }

  not relieved.is_empty()
}

// Gives a farm a round of its own on a crew that can be relieved, and returns that crew. Reliefs
// are slow to find, so `known` keeps each busy crew's for the next farm.
fn Draft.relieve_for(edit self, job: Job, farm: Int, edit known: Map<Int, List<Relief>>) -> Int? {
  if not @routes.any(route => is_idle(job, route)) { return none }
  for busy, team in job.fleet.crews {
    if not team.is_fresh() or @routes[busy].stops.is_empty() { continue }
    for stops in take team.lone_rounds(job.sites, farm, job.first_plant()) {
      alone = Route.of(job, busy, stops) else continue
      reliefs = known.get_or_insert_by(busy, () => @reliefs_for(job, @routes[busy]))
      relief = reliefs.first_where(relief => relief.leaves_room_for(job, alone)) else continue
      @put_booked([Frozen.of(relief.route)], relief.rota)
      if not @put(job, alone) { panic("the relief leaves it a bay") }
      return busy
    }
  }

  none
}

fn is_idle(job: Job, route: Route) -> Bool {
  route.stops.is_empty() and job.fleet.crews[route.crew].is_fresh()
}

fn Relief.leaves_room_for(self, job: Job, route: Route) -> Bool {
  itinerary = Itinerary.within(job.sites, route.stops, @openings)
  itinerary.legs(job.district, job.fleet.crews[route.crew]) is not none
}

// Returns enough reliefs that if any would leave the busy crew some turn, one of these does.
fn Draft.reliefs_for(self, job: Job, busy: Route) -> List<Relief> {
  team = job.fleet.crews[busy.crew]
  var others = copy @rota, found = List<Relief>()
  others.release(team.shift)
  free = others.openings(job.sites, team)
  for crew, idle in @routes {
    if not is_idle(job, idle) { continue }
    route = Route.of(job, crew, copy busy.stops) else continue
    soonest = Relief.of(job, team, route, others) else continue
    if soonest.openings == free { return [soonest] }
    turns = soonest.rota.turns_of(job.fleet.crews[crew].shift)
    if found.all(relief => relief.openings != soonest.openings) { found.push(soonest) }

    // By unloading at other times, the idle crew might free a turn that overlaps one of these.
    for wanted in turns.flat_map(turn => turns_across(turn, team)) {
      if not wanted.lies_in(free) or found.any(relief => wanted.lies_in(relief.openings)) {
        continue
      }

      var held = copy others
      held.add(wanted)
      if Relief.of(job, team, route, held) is some(relief) { found.push(relief) }
    }
  }

  found
}

fn Relief.of(job: Job, busy: Crew, route: Route, held: Rota) -> Relief? {
  var rota = copy held
  if not book(job, edit rota, route) { return none }
  Relief { route, openings: rota.openings(job.sites, busy), rota }
}

// Returns each turn in a crew's hours that would overlap this one.
fn turns_across(turn: Turn, crew: Crew) -> List<Turn> {
  minutes = turn.span.end - turn.span.start
  first = max(turn.span.start - minutes + 1, crew.driver.time)
  last = min(turn.span.end - 1, crew.ends - minutes)
  var found = List<Turn>()
  for start in first..=last {
    found.push(Turn { ..turn, shift: crew.shift, span: Span { start, end: start + minutes } })
  }

  found
}
