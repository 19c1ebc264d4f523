// Judges whether a shift stands idle while a handover would save a farm. In a handover, a busy
// shift gives its whole sheet to an idle one, and then serves the farm alone.

part of effort

// Neither shift may have begun, or take over milk.
fn Inquiry.could_save_by_handover(self, available: [Start], farms: [Int]) -> Bool {
  fresh = available.filter(start => start.aboard == 0 and not @has_begun(start))
  idle = fresh.filter(start => @planned(start).is_empty())
  if idle.is_empty() or farms.is_empty() { return false }

  // The sheet keeps its turns at the bays, so the farm's round has to wait for those too.
  unloads = @plan.rounds.flat_map(round => unloads_in(round.planned))
  fresh.any(busy => {
    sheet = @planned(busy)
    if sheet.is_empty() { return false }
    freed = @behind(busy, unloads)
    farms.any(farm => left_out.can_serve_alone(@district, freed, farm, Limits {}))
      and can_any_drive(@district, idle, sheet)
  })
}

// Says whether one of these shifts could drive a sheet's stops, with the same turns at the bays.
fn can_any_drive(district: District, idle: [Start], sheet: [Step]) -> Bool {
  stops = sheet.map(step => step.task).filter(task => task is :pickup(_) | :unload(_))
  full_spans = List.filled_by(district.plants.size, plant => {
    if district.plants[plant].bays == 0 { return List<Span>() }
    between(sheet.filter(step => step.task == :unload(plant)))
  })

  idle.any(
    start => trial.can_drive(district, Start { ..start, full_spans: copy full_spans }, stops)
  )
}

// Returns all the time before, between and after some steps.
fn between(steps: [Step]) -> List<Span> {
  var spans: List<Span> = [Span { start: -max_minutes, end: max_minutes }]
  for step in steps {
    spans[spans.size - 1].end = step.start
    spans.push(Span { start: step.end, end: max_minutes })
  }

  spans
}
