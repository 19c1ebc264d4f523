// Writes a crew's stops out as steps, and says what a driver can count on in them.

part of crew

// Writes a round out as steps, or returns none if it can't be driven.
pub fn Crew.sheet(self, district: District, sites: [Site], stops: [Int]) -> List<Step>? {
  claim (result is none) == (@legs(district, sites, stops) is none)
  claim if result is some(steps) {
    @allows_all(district, sites, steps)
      and visits_in(steps) == stops.map(stop => sites[stop].task)
      and (steps.last()?.place else @place) == @yard
      and aboard_after(@aboard, steps) <= 0
  }

  legs = try @legs(district, sites, stops)
  var sheet = Sheet { crew: self, district, sites, steps: [], place: @place, driver: @driver }
  for at, stop in stops {
    invariant sheet.place == legs[at].from and aboard_after(@aboard, sheet.steps) == legs[at].aboard
    invariant (stops.is_empty() and @place == @yard) or @can_leave(sheet.driver, legs[at])
    invariant visits_in(sheet.steps) == stops[..at].map(done => sites[done].task)

    (leg, site) = (legs[at], sites[stop])
    if leg.from != leg.to {
      var leaves = @first_chance(sheet.driver, Chore.drive(leg.drive), leg.ways)
      if sheet.driver.on_duty_from is none { leaves = @set_out(sheet.driver, leg, leaves, site) }
      sheet.write(Chore.drive(leg.drive), leg.ways, leg.step(leaves))
    }

    ahead = @ways_to_leave(legs[at + 1])
    start = @first_chance(sheet.driver, site.work(), ahead)
    litres = if site.task is :unload(_) { leg.aboard } else { site.litres }
    step = Step { task: site.task, place: leg.to, start, end: start + site.minutes, litres }
    sheet.write(site.work(), ahead, step)
  }

  home = legs[stops.size]
  if home.from != home.to {
    leaves = @first_chance(sheet.driver, Chore.drive(home.drive), home.ways)
    sheet.write(Chore.drive(home.drive), home.ways, home.step(leaves))
  }

  sheet.steps
}

// Writes the sheet that gets the driver home soonest. Taking each step as early as possible may
// not, since a wait that's a little longer can count as the break.
pub fn Crew.quickest_sheet(self, district: District, sites: [Site], stops: [Int]) -> List<Step>? {
  var best = try @sheet(district, sites, stops)

  // It's usually the quickest already, so the search by halves starts just before its end.
  var too_soon = @driver.time - 1, deadline = @home_at(best) - 1
  while deadline > too_soon {
    match (Crew { ..self, ends: deadline }).sheet(district, sites, stops) {
      some(steps) => best = steps
      none => too_soon = deadline
    }

    deadline = (too_soon + @home_at(best)).floor_div(2)
  }

  best
}

pub fn Crew.home_at(self, sheet: [Step]) -> Int { sheet.last()?.end else @driver.time }

// Says whether a crew may take a step after the earlier ones on its sheet.
pub spec fn Crew.allows(
  self,
  district: District,
  sites: [Site],
  before: [Step],
  step: Step,
) -> Bool {
  here = before.last()?.place else @place
  driven = driven_after(@breaks, @driver.driven, before)
  on_duty_from = duty_after(@breaks, @driver.on_duty_from, before)
  ready = before.last()?.end else @driver.time
  ready <= step.start <= step.end <= @ends
    and is_in_time(@breaks, driven, on_duty_from, ready, step)
    and @suits(district, sites, here, aboard_after(@aboard, before), step)
}

// The part of that which is about the tanker, at this place and with this load.
spec fn Crew.suits(
  self,
  district: District,
  sites: [Site],
  here: Int,
  aboard: Int,
  step: Step,
) -> Bool {
  match step.task {
    :drive => is_road(district, here, step.place, step.end - step.start)
    :rest => step.place == here
    :pickup(_) => aboard + step.litres <= @capacity
      and any site in sites { is_work_at(site, here, step) and step.litres == site.litres }
    :unload(_) => step.litres == aboard and any site in sites { is_work_at(site, here, step) }
  }
}

spec fn is_work_at(site: Site, here: Int, step: Step) -> Bool {
  step.task == site.task
    and here == site.place
    and step.place == site.place
    and step.end - step.start == site.minutes
    and any window in site.windows { window.start <= step.start and step.end <= window.end }
}

pub spec fn Crew.allows_all(self, district: District, sites: [Site], steps: [Step]) -> Bool {
  every at, step in steps { @allows(district, sites, steps[..at], step) }
}

spec fn visits_in(steps: [Step]) -> [Task] {
  steps.filter(step => step.task is :pickup(_) | :unload(_)).map(step => step.task)
}

// The limits carry over from a shift's completed steps. This is the rule that the check applies.
pub proof fn keeps_the_shifts_breaks(
  crew: Crew,
  district: District,
  sites: [Site],
  done: [Step],
  steps: [Step],
) {
  require crew.driver.driven == driven_after(crew.breaks, 0, done)
  require crew.driver.on_duty_from == duty_after(crew.breaks, none, done)
  require crew.allows_all(district, sites, steps)
  claim every at, step in steps {
    before = done + steps[..at]
    is_in_time(
      crew.breaks,
      driven_after(crew.breaks, 0, before),
      duty_after(crew.breaks, none, before),
      steps[..at].last()?.end else crew.driver.time,
      step,
    )
  } by {
    terms.count_on(crew.breaks, done, steps[..at])
  }
}

fn Crew.first_chance(self, driver: Driver, chore: Chore, ahead: [Way]) -> Int {
  proved require has_chance(@breaks, driver, chore, ahead)
  claim may_begin(@breaks, driver, chore, result, ahead)

  found = driver.first_chance(@breaks, chore, ahead)

  // A sheet never comes to a dead end.
  prove found is not none
  found else panic("each step leaves a way open")
}

// Puts off the first drive, so that the driver doesn't wait at the first site, or only for a break.
fn Crew.set_out(self, driver: Driver, leg: Leg, soonest: Int, site: Site) -> Int {
  claim result == soonest or may_begin(@breaks, driver, Chore.drive(leg.drive), result, leg.ways)

  begins =
    windows.earliest_start(site.windows, soonest + leg.drive, site.minutes) else return soonest
  for leaves in [begins - leg.drive, begins - leg.drive - @breaks.length] {
    if driver.can_begin(@breaks, Chore.drive(leg.drive), leaves, leg.ways) { return leaves }
  }

  soonest
}

fn Leg.step(self, leaves: Int) -> Step {
  Step { task: :drive, place: @to, start: leaves, end: leaves + @drive }
}

// A sheet in the making. Each step is allowed, and hands on to the next just what it should.
type Sheet {
  crew: read Crew,
  district: read District,
  sites: [Site],
  steps: List<Step>,
  place: Int,
  driver: Driver,
}
  claim @crew.allows_all(@district, @sites, @steps)
  claim @place == (@steps.last()?.place else @crew.place)
    and @driver.time == (@steps.last()?.end else @crew.driver.time)
    and @driver.driven == driven_after(@crew.breaks, @crew.driver.driven, @steps)
    and @driver.on_duty_from == duty_after(@crew.breaks, @crew.driver.on_duty_from, @steps)

// Adds a chore's step, and any break that comes before it.
fn Sheet.write(edit self, chore: Chore, ahead: [Way], step: Step) {
  spec aboard = aboard_after((old @crew).aboard, old @steps)
  proved require may_begin(@crew.breaks, @driver, chore, step.start, ahead)
    and @crew.end_in_time(ahead)
  proved require step.task is not :rest
    and chore.is_drive == (step.task is :drive)
    and step.end == step.start + chore.minutes
  proved require @crew.suits(@district, @sites, @place, aboard_after(@crew.aboard, @steps), step)
  claim has_way(@crew.breaks, @driver, ahead) and @place == step.place
  claim aboard_after(@crew.aboard, @steps) == aboard_after(aboard, [step])
  claim visits_in(@steps) == visits_in(old @steps) + visits_in([step])

  if @driver.rests_until(@crew.breaks, step.start) {
    rest = Step { task: :rest, place: @place, start: @driver.time, end: step.start }
    @steps.push(rest)
  }

  @steps.push(step)
  @place = step.place
  @driver = @driver.after(@crew.breaks, chore, step.start)
}
