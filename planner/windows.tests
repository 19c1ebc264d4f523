import /model/samples { farm_at, span }

type Tick = Int where 0 <= it <= 20

// The spans are in any order, and may overlap, touch or be empty.
fn spans_of(pairs: [(Tick, Tick)]) -> List<Span> {
  pairs.map(((a, b)) => span(min(a, b), max(a, b)))
}

fn is_within(spans: [Span], minute: Int) -> Bool { spans.any(s => s.start <= minute < s.end) }

// Tries each start in turn, a minute at a time.
fn first_fit(ready: Int, minutes: Int, is_free: fn(Int) -> Bool) -> Int? {
  for start in ready..=20 {
    if every minute in start..start + minutes { is_free(minute) } { return start }
  }

  none
}

test "a pickup starts as soon as milking allows, unless the milk would spoil" (
  pairs: List<(Tick, Tick)>,
  spoils_at: Tick,
  ready: Tick,
) {
  farm = Farm { ..farm_at(0), milkings: spans_of(pairs), spoils_at }
  for minutes in 1..6 {
    expected = first_fit(ready, minutes, t => t < spoils_at and not is_within(farm.milkings, t))
    expect earliest_start(for_pickup(farm), ready, minutes) == expected
  }
}

test "an unload starts as soon as the plant stays open for it" (
  pairs: List<(Tick, Tick)>,
  ready: Tick,
) {
  plant = Plant { place: 0, unloading: 1, hours: spans_of(pairs) }
  for minutes in 1..6 {
    expected = first_fit(ready, minutes, t => is_within(plant.hours, t))
    expect earliest_start(for_unloading(plant), ready, minutes) == expected
  }
}

test "hours that meet at midnight are one window" {
  plant = Plant { place: 0, unloading: 20, hours: [span(1440, 1500), span(1300, 1440)] }
  expect for_unloading(plant) == [span(1300, 1500)]
}
