// The spans in which work can be done at a farm or a plant. A list of windows is in time order.

import /model/district { Farm, Plant, Span, max_minutes }

pub const any_time = Span { start: -max_minutes, end: max_minutes }

pub fn for_pickup(farm: Farm) -> List<Span> {
  claim every window in result {
    window.end <= farm.spoils_at and every milking in farm.milkings { are_apart(window, milking) }
  }

  claim every minute in -max_minutes..farm.spoils_at {
    covers(farm.milkings, minute) or covers(result, minute)
  }

  gaps(farm.milkings, Span { ..any_time, end: farm.spoils_at })
}

// Hours that touch become one window, so that an unload can run past midnight.
pub fn for_unloading(plant: Plant) -> List<Span> {
  claim every minute in -max_minutes..max_minutes {
    covers(result, minute) == covers(plant.hours, minute)
  }

  gaps(gaps(plant.hours, any_time), any_time)
}

spec fn covers(spans: [Span], minute: Int) -> Bool {
  any span in spans { span.start <= minute < span.end }
}

spec fn are_apart(a: Span, b: Span) -> Bool { min(a.end, b.end) <= max(a.start, b.start) }

// Returns the parts of `whole` that no span covers.
fn gaps(spans: [Span], whole: Span) -> List<Span> {
  claim every gap in result {
    gap.end <= whole.end and every span in spans { are_apart(gap, span) }
  }

  claim every minute in whole.start..whole.end { covers(spans, minute) or covers(result, minute) }

  var found = List<Span>(), from = whole.start
  sorted = spans.sorted_by(span => span.start)
  for at, span in sorted {
    invariant every seen in sorted[..at] { seen.start >= seen.end or seen.end <= from }
    invariant every minute in whole.start..min(from, whole.end) {
      covers(spans, minute) or covers(found, minute)
    }

    if span.start >= span.end { continue }
    until = min(span.start, whole.end)
    if from < until { found.push(Span { start: from, end: until }) }
    from = max(from, span.end)
  }

  if from < whole.end { found.push(Span { start: from, end: whole.end }) }
  found
}

// Returns the first time, from `ready` on, at which work of this length fits in a window.
pub fn earliest_start(windows: [Span], ready: Int, minutes: Int) -> Int? {
  claim (result is none)
    == not windows.any(window => max(ready, window.start) + minutes <= window.end)
  claim if result is some(start) {
    start >= ready
      and windows.any(window => window.start <= start and start + minutes <= window.end)
  }

  for window in windows {
    start = max(ready, window.start)
    if start + minutes <= window.end { return start }
  }

  none
}
