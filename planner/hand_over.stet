// Frees a crew for a left-out farm, by handing its whole sheet to an idle one. Neither may have
// begun, or take over milk.

part of draft

// One way for an idle crew to drive a busy crew's stops.
type Handover {
  route: Route,
  // The turns that there would then be.
  rota: Rota,
  // For each plant, when those leave the busy crew a bay.
  openings: List<List<Span>>,
}

// Hands sheets over for the left-out farms, the most urgent first, and says whether that saved any.
fn Draft.hand_over_sheets(edit self, job: Job) -> Bool {
  var freed = List<Int>(), known = Map<Int, List<Handover>>()
  for farm in replace(edit @left_out, []) {
    if (@fit_in(job, farm, freed) else @hand_over_for(job, farm, edit known)) is some(crew) {
      freed.push_unique(crew)
      known.clear()
    } else {
      @left_out.push(farm)
    }
  }

  not freed.is_empty()
}

// Gives a farm a round of its own on a crew that can hand its sheet over, and returns that crew.
// Handovers are slow to find, so `known` keeps each busy crew's for the next farm.
fn Draft.hand_over_for(
  edit self,
  job: Job,
  farm: Int,
  edit known: Map<Int, List<Handover>>,
) -> Int? {
  if not @routes.any(route => is_idle(job, route)) { return none }
  for busy, team in job.fleet.crews {
    if not team.is_fresh() or @routes[busy].stops.is_empty() { continue }
    for stops in take team.lone_rounds(job.sites, farm, job.first_plant()) {
      alone = Route.of(job, busy, stops) else continue
      handovers = known.get_or_insert_by(busy, () => @handovers_for(job, @routes[busy]))
      handover =
        handovers.first_where(handover => handover.leaves_room_for(job, alone)) else continue
      @put_booked([Frozen.of(handover.route)], handover.rota)
      if not @put(job, alone) { panic("the handover leaves it a bay") }
      return busy
    }
  }

  none
}

fn is_idle(job: Job, route: Route) -> Bool {
  route.stops.is_empty() and job.fleet.crews[route.crew].is_fresh()
}

fn Handover.leaves_room_for(self, job: Job, route: Route) -> Bool {
  itinerary = Itinerary.within(job.sites, route.stops, @openings)
  itinerary.legs(job.district, job.fleet.crews[route.crew]) is not none
}

// Returns enough handovers that if any would leave the busy crew some turn, one of these does.
fn Draft.handovers_for(self, job: Job, busy: Route) -> List<Handover> {
  team = job.fleet.crews[busy.crew]
  var others = copy @rota, found = List<Handover>()
  others.release(team.shift)
  free = others.openings(job.sites, team)
  for crew, idle in @routes {
    if not is_idle(job, idle) { continue }
    route = Route.of(job, crew, copy busy.stops) else continue
    soonest = Handover.of(job, team, route, others) else continue
    if soonest.openings == free { return [soonest] }
    turns = soonest.rota.turns_of(job.fleet.crews[crew].shift)
    if found.all(handover => handover.openings != soonest.openings) { found.push(soonest) }

    // By unloading at other times, the idle crew might free a turn that overlaps one of these.
    for wanted in turns.flat_map(turn => turns_across(turn, team)) {
      if not wanted.lies_in(free) or found.any(handover => wanted.lies_in(handover.openings)) {
        continue
      }

      var held = copy others
      held.add(wanted)
      if Handover.of(job, team, route, held) is some(handover) { found.push(handover) }
    }
  }

  found
}

fn Handover.of(job: Job, busy: Crew, route: Route, held: Rota) -> Handover? {
  var rota = copy held
  if not book(job, edit rota, route) { return none }
  Handover { route, openings: rota.openings(job.sites, busy), rota }
}

// Returns each turn in a crew's hours that would overlap this one.
fn turns_across(turn: Turn, crew: Crew) -> List<Turn> {
  minutes = turn.span.end - turn.span.start
  first = max(turn.span.start - minutes + 1, crew.driver.time)
  last = min(turn.span.end - 1, crew.ends - minutes)
  var found = List<Turn>()
  for start in first..=last {
    found.push(Turn { ..turn, shift: crew.shift, span: Span { start, end: start + minutes } })
  }

  found
}
