// A plan in the making: a route for each crew, and the farms that are on none of them.

part hand_over

import ./crew { Crew }
import ./itinerary { Itinerary }
import ./job { Job }
import ./reasons
import ./rota { Rota, Turn }
import ./route { Insertion, Route }
import ./urgency { Urgency }
import /model/district { Span }
import /model/options { Options, Progress }
import /model/timetable { LeftOut, Plan, Round }

pub type Draft {
  // In the order of the job's crews. Copies of a draft share the routes that they have in common.
  pub readonly routes: List<Frozen<Route>>,
  // The most urgent first.
  pub left_out: List<Int>,
  // Each route can be driven with its unloads at these turns.
  rota: Rota,
  // The routes that have been fitted around the others' turns since those last changed, by crew.
  fitted: Map<Int, Frozen<Route>> = Map(),
}

// Keeps each printed sheet that can still be driven, and places the other farms one by one,
// starting with the milk that spoils first.
pub fn Draft.first(job: Job) -> Draft {
  routes = List.filled_by(job.fleet.crews.size, crew => {
    Frozen.of(
      Route.of(job, crew, job.fleet.first_stops[crew]) else panic("first stops can be driven")
    )
  })

  left_out = job.farms.filter(farm => job.fleet.unplaced.has(farm))
  var draft = Draft { routes, left_out, rota: job.fleet.rota }
  draft.settle(job)
  draft
}

// Places left-out farms until none fits on any route, even in place of that route's farms whose
// milk spoils later, or of a sheet that an idle crew can take over. Each change saves more urgent
// milk than it loses, so this ends.
pub fn Draft.settle(edit self, job: Job) {
  all_crews = List.filled_by(@routes.size, crew => crew)
  loop {
    @close_up(job)
    var waiting = Heap<Urgency>(), is_changed = false
    for farm in replace(edit @left_out, []) { waiting.push(job.urgency(farm), is_before) }

    while waiting.pop(is_before) is some((_, _, farm)) {
      if @place(job, farm, all_crews) is some(displaced) {
        is_changed = true
        for other in displaced { waiting.push(job.urgency(other), is_before) }
      } else {
        @left_out.push(farm)
      }
    }

    if not (is_changed or @hand_over_sheets(job)) { return }
  }
}

// Puts a farm on a route by the first way that works, and returns the farms that lost their places.
fn Draft.place(edit self, job: Job, farm: Int, crews: [Int]) -> List<Int>? {
  if @insert(job, farm, crews, () => false) is not none { return List<Int>() }
  @displace(job, farm)
    else @swap_in(job, farm)
    else @start_afresh(job, farm)
    else @take_bay(job, farm, crews)
}

// As loaded tankers take on farms, their unloads move, and may leave a bay for one that had none.
// That changes the job's crews, so if this returns true, the job's other drafts are out of date.
pub fn Draft.rescue_tankers(edit self, edit job: Job, options: Options) -> Bool {
  if not job.has_limit() { return false }
  var is_changed = false
  while job.rescue_one(options, @routes.map(route => route.stops), copy @rota) {
    (self, is_changed) = (Draft.first(job), true)
  }

  is_changed
}

fn is_before(a: Urgency, b: Urgency) -> Bool { a < b }

// Gives a crew this route, or returns false if the other routes' turns leave it no bay.
pub fn Draft.put(edit self, job: Job, take route: Route) -> Bool {
  crew = route.crew
  team = job.fleet.crews[crew]
  had = @rota.turns_of(team.shift)
  if not book(job, edit @rota, route) { return false }
  @routes[crew] = Frozen.of(route)
  if @rota.turns_of(team.shift) == had { _ = @fitted.swap_remove(crew) } else { @fitted.clear() }
  true
}

// Takes a new rota, and the routes that were booked on it. Only this and `put` change a draft's
// routes or turns, so only they have to keep `fitted` up to date.
fn Draft.put_booked(edit self, routes: [Frozen<Route>], take rota: Rota) {
  for route in routes { @routes[route.crew] = route }
  @rota = rota
  @fitted.clear()
}

// Gives a crew this route, and then another crew its own, if both get their bays in that order.
fn Draft.put_ahead_of(edit self, job: Job, route: Route, other: Frozen<Route>) -> Bool {
  var rota = copy @rota
  rota.release(job.fleet.crews[other.crew].shift)
  if not (book(job, edit rota, route) and book(job, edit rota, other)) { return false }
  @put_booked([Frozen.of(route), other], rota)
  true
}

fn book(job: Job, edit rota: Rota, route: Route) -> Bool {
  rota.book(job.district, job.sites, job.fleet.crews[route.crew], route.stops)
}

// Returns the other crews that hold a bay when a route would unload, if it never had to wait for
// them.
fn Draft.in_the_way(self, job: Job, route: Route) -> List<Int> {
  team = job.fleet.crews[route.crew]
  steps = team.sheet(job.district, job.sites, route.stops) else panic("a route can be driven")
  wanted = @rota.turns_in(team.shift, steps)
  var crews = List<Int>()
  for turn in @rota.turns {
    if turn.shift != team.shift and wanted.any(mine => mine.overlaps(turn)) {
      // A round on overtime has no crew, and never gives way.
      crews.push_unique(job.fleet.crews.find_where(crew => crew.shift == turn.shift) else continue)
    }
  }

  crews
}

// A route keeps its turns when an earlier bay comes free. This times each again, until each step is
// as early as the others allow.
fn Draft.close_up(edit self, job: Job) {
  var rota = copy @rota, seen = List<List<Turn>>()
  while not seen.has(rota.turns) {
    seen.push(rota.turns)
    for route in @routes {
      if not book(job, edit rota, route) { panic("a route can be driven at its own turns") }
    }
  }

  @put_booked([], rota)
}

// Gives a farm to whichever of these crews it costs least, and returns that crew.
pub fn Draft.insert(
  edit self,
  job: Job,
  farm: Int,
  crews: [Int],
  is_skipped: fn() -> Bool,
) -> Int? {
  // Most often the cheapest place has a bay, so it's quicker to look for that afterward.
  (crew, insertion) = try @cheapest_place(job, farm, crews, is_skipped)
  if @put(job, @routes[crew].with_insertion(job, insertion)) { return crew }

  route = @routes[crew].with_insertion(job, insertion)
  for other in @in_the_way(job, route) {
    if @put_ahead_of(job, route, @routes[other]) { return crew }
  }

  @fit_in(job, farm, crews)
}

// Returns the crew and the insertion that would cost least, if no other round were in the way.
fn Draft.cheapest_place(
  self,
  job: Job,
  farm: Int,
  crews: [Int],
  is_skipped: fn() -> Bool,
) -> (Int, Insertion)? {
  var best: (Int, Insertion)? = none
  for crew in crews {
    limit = best?.1.cost else Int.max_value()
    if @routes[crew].cheapest_insertion(job, farm, limit, is_skipped) is some(found) {
      best = (crew, found)
    }
  }

  best
}

// Inserts a farm, but only looks among the places that fit around the other routes' turns.
pub fn Draft.fit_in(edit self, job: Job, farm: Int, crews: [Int]) -> Int? {
  var best: (Int, Insertion)? = none
  for crew in crews {
    limit = best?.1.cost else Int.max_value()
    if @fitted_route(job, crew).cheapest_insertion(job, farm, limit, () => false) is some(found) {
      best = (crew, found)
    }
  }

  (crew, insertion) = try best
  if not @put(job, @routes[crew].with_insertion(job, insertion)) {
    panic("a fitted route only offers an insertion that has its bays")
  }

  crew
}

fn Draft.fitted_route(edit self, job: Job, crew: Int) -> Frozen<Route> {
  if not job.has_limit() { return @routes[crew] }
  if @fitted.get(crew) is some(known) { return known }
  route = Frozen.of(@routes[crew].around(job, @rota) else panic("a route has its turns"))
  @fitted[crew] = route
  route
}

// Makes room for a farm by clearing one route of milk that spoils later, and returns those farms.
fn Draft.displace(edit self, job: Job, farm: Int) -> List<Int>? {
  for crew in 0..@routes.size {
    (cleared, later) = cleared_for(job, @routes[crew], farm) else continue
    fitted = if job.has_limit() { cleared.around(job, @rota) else continue } else { cleared }
    insertion = fitted.cheapest_insertion(job, farm, Int.max_value(), () => false) else continue
    if @put(job, fitted.with_insertion(job, insertion)) { return later }
  }

  none
}

// Puts a farm in place of one whose milk spoils later, and returns that one. This can work where
// clearing the route doesn't, since a route with fewer stops has fewer places for a break.
fn Draft.swap_in(edit self, job: Job, farm: Int) -> List<Int>? {
  for crew in 0..@routes.size {
    route = @routes[crew]
    for at, stop in route.stops {
      if not spoils_later(job, stop, farm) { continue }
      if @put(job, route.with_stop(job, at, farm) else continue) { return List.filled(1, stop) }
    }
  }

  none
}

// Gives a farm a round of its own on a crew that has no milk as urgent, and returns the farms that
// it had. Unlike an insertion, this can choose anew the plant for milk that's already aboard.
fn Draft.start_afresh(edit self, job: Job, farm: Int) -> List<Int>? {
  for crew in 0..@routes.size {
    had = @routes[crew].stops
    if had.any(stop => job.is_farm(stop) and not spoils_later(job, stop, farm)) { continue }
    displaced = had.filter(stop => job.is_farm(stop))
    for stops in take job.fleet.crews[crew].lone_rounds(job.sites, farm, job.first_plant()) {
      if @put(job, Route.of(job, crew, stops) else continue) { return displaced }
    }
  }

  none
}

// Frees a bay for a farm by clearing another route of milk that spoils later, and returns those
// farms.
fn Draft.take_bay(edit self, job: Job, farm: Int, crews: [Int]) -> List<Int>? {
  if not job.has_limit() { return none }
  (crew, insertion) = try @cheapest_place(job, farm, crews, () => false)
  route = @routes[crew].with_insertion(job, insertion)
  for other in @in_the_way(job, route) {
    (cleared, later) = cleared_for(job, @routes[other], farm) else continue
    if @put_ahead_of(job, route, Frozen.of(cleared)) { return later }
  }

  none
}

// Returns a route without the milk that spoils after a minute, and the farms that it loses. It's
// none if the rest can't be driven.
fn cleared_after(job: Job, route: Route, minute: Int) -> (Route, List<Int>)? {
  cleared = try route.without(job, (_, stop) => spoils_after(job, stop, minute))
  (cleared, route.stops.filter(stop => spoils_after(job, stop, minute)))
}

// Clears a route of the milk that spoils later than a farm's. It's none too if there isn't any.
fn cleared_for(job: Job, route: Route, farm: Int) -> (Route, List<Int>)? {
  if not route.stops.any(stop => spoils_later(job, stop, farm)) { return none }
  cleared_after(job, route, job.spoils_at(farm))
}

fn spoils_later(job: Job, stop: Int, farm: Int) -> Bool {
  spoils_after(job, stop, job.spoils_at(farm))
}

fn spoils_after(job: Job, stop: Int, minute: Int) -> Bool {
  job.is_farm(stop) and job.spoils_at(stop) > minute
}

pub const no_horizon = Int.max_value()

// Later milk fills any slack in a round, and the search never gives milk up, so that slack can't
// build up into room for an urgent farm. The search therefore sets aside the milk that spoils after
// a horizon, which is when the next farm that it hopes to save would spoil.
//
// That farm may be past saving, so a horizon always leaves most of the served farms to work on.
pub fn Draft.horizon(self, job: Job) -> Int {
  served = @routes.flat_map(route => route.stops.filter(stop => job.is_farm(stop)))
  spoil_times = served.map(farm => job.spoils_at(farm)).sorted()
  soonest = spoil_times.get(served.size * 3 / 4) else return no_horizon
  next = @left_out.first_where(farm => {
    job.spoils_at(farm) >= soonest and reasons.why_left_out(job, farm) is :no_room
  })

  next.map(farm => job.spoils_at(farm)) else no_horizon
}

// Leaves out the milk that spoils after a horizon, from each route that can be driven without it.
pub fn Draft.up_to(self, job: Job, horizon: Int) -> Draft {
  var draft = copy self
  for route in @routes {
    (cleared, later) = cleared_after(job, route, horizon) else continue
    if draft.put(job, cleared) { draft.left_out.extend(later) }
  }

  draft.left_out.sort_by(farm => job.urgency(farm))
  draft
}

// Lower is better. Losses are compared first, so no saving in driving is worth any milk.
pub data Score { losses: List<Loss>, cost: Int }

// The left-out milk that spoils at one time. The time is negated, so that of two lists in time
// order, the one that loses milk sooner is the greater.
pub data Loss { minus_spoils_at: Int, litres: Int, farms: Int }

pub Score is Ordered
pub Loss is Ordered

pub fn Draft.score(self, job: Job) -> Score {
  var losses = List<Loss>()
  for farms in @left_out.chunks_by(farm => job.spoils_at(farm)) {
    litres = farms.sum(farm => Int(job.sites[farm].litres))
    losses.push(Loss { minus_spoils_at: -job.spoils_at(farms[0]), litres, farms: farms.size })
  }

  Score { losses, cost: @routes.sum(route => route.cost) }
}

fn Draft.driving(self) -> Int { @routes.sum(route => route.driving) }

pub fn Draft.driving_per_farm(self, job: Job) -> F64 {
  F64(@driving()) / F64(max(job.farms.size - @left_out.size, 1))
}

pub fn Draft.progress(self, job: Job, iteration: Int) -> Progress {
  Progress {
    iteration,
    driving: @driving() + job.fleet.fixed_rounds.sum(round => round.driving()),
    farms_left_out: @left_out.size,
    litres_left_out: @left_out.sum(farm => Int(job.sites[farm].litres)),
  }
}

pub fn Draft.to_plan(self, job: Job) -> Plan {
  var rounds = job.situation.rounds.map(round => Round { done: round.done })
  for fixed in job.fleet.fixed_rounds { rounds[fixed.shift].planned = fixed.steps }
  for route in @routes {
    crew = job.fleet.crews[route.crew]
    steps =
      @rota.sheet(job.district, job.sites, crew, route.stops) else panic("a route can be driven")
    rounds[crew.shift].planned = steps
  }

  left_out = @left_out.map(farm => LeftOut { farm, reason: reasons.why_left_out(job, farm) })
  Plan { rounds, left_out, stranded: job.fleet.stranded }
}
