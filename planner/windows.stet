// The spans in which work can be done at a farm or a plant. A list of windows is in time order.

import /model/district { Farm, Plant, Span, max_minutes }

pub const any_time = Span { start: -max_minutes, end: max_minutes }

pub fn for_pickup(farm: Farm) -> List<Span> {
  gaps(farm.milkings, Span { ..any_time, end: farm.spoils_at })
}

// Hours that touch become one window, so that an unload can run past midnight.
pub fn for_unloading(plant: Plant) -> List<Span> { gaps(gaps(plant.hours, any_time), any_time) }

// Returns the parts of `whole` that no span covers.
fn gaps(spans: [Span], whole: Span) -> List<Span> {
  var found = List<Span>(), from = whole.start
  for span in spans.sorted_by(span => span.start) {
    if span.start >= span.end { continue }
    until = min(span.start, whole.end)
    if from < until { found.push(Span { start: from, end: until }) }
    from = max(from, span.end)
  }

  if from < whole.end { found.push(Span { start: from, end: whole.end }) }
  found
}

// Returns the first time, from `ready` on, at which work of this length fits in a window.
pub fn earliest_start(windows: [Span], ready: Int, minutes: Int) -> Int? {
  for window in windows {
    start = max(ready, window.start)
    if start + minutes <= window.end { return start }
  }

  none
}
