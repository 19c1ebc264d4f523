// Lets a shift that's under way finish on overtime. A late finish drives straight to a plant and
// home, or straight home if the tank is empty.

part of fleet

// Returns the crew with its shift lengthened by any overtime that it may use.
fn Outset.staying_on(self, crew: Crew) -> Crew {
  if not @has_overtime or @situation.rounds[crew.shift].done.is_empty() { return crew }
  Crew { ..crew, ends: @district.shifts[crew.shift].latest_end() }
}

// Returns a crew's late finishes, timed as if no other round were in the way. One of those may be
// over within ordinary hours, since it only needs its overtime if it has to wait for a bay.
fn Outset.late_finishes(self, crew: Crew) -> List<Choice> {
  late = @staying_on(crew)
  if late.ends == crew.ends or (crew.place == crew.yard and crew.aboard == 0) { return [] }
  ways_home(@district, @sites, late).map(stops => {
    steps = late.quickest_sheet(@district, @sites, stops) else panic("a way home can be driven")
    @late_finish(late, stops, steps)
  })
}

fn Outset.late_finish(self, crew: Crew, stops: [Int], take steps: List<Step>) -> Choice {
  round = FixedRound { shift: crew.shift, steps }
  Choice { crew, stops, setback: @overtime_for(round), kind: :late_finish(round) }
}

// A tie goes to the printed sheet, or another round could lose a farm and nobody be home sooner.
fn Outset.overtime_for(self, round: FixedRound) -> Setback {
  printed = @situation.rounds[round.shift].planned
  is_as_printed =
    printed.last()?.end == round.ends() and plants_on(printed) == plants_on(round.steps)
  work = round.steps.sum(step => if step.task is :rest { 0 } else { step.end - step.start })
  Setback {
    shifts_on_overtime: 1,
    minutes_late: round.ends() - @district.shifts[round.shift].hours.end,
    late_work: if is_as_printed { 0 } else { work },
  }
}

fn plants_on(steps: [Step]) -> List<Int> {
  steps.filter_map(step => if step.task is :unload(plant) { plant } else { none })
}
