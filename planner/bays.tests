import /model/samples { span, unload, valley }
import /model/timetable { Step }

type Tick = Int where 0 <= it <= 20

fn spans_of(pairs: [(Tick, Tick)]) -> List<Span> {
  pairs.map(((a, b)) => span(min(a, b), max(a, b)))
}

fn count_at(spans: [Span], minute: Int) -> Int { spans.count(s => s.start <= minute < s.end) }

test "the windows are the minutes when the plant is open and a bay is free" (
  hours: List<(Tick, Tick)>,
  booked: List<(Tick, Tick)>,
  recorded: List<(Tick, Tick)>,
) {
  bays = each(1, 2, 5, Int.max_value())
  plant = district.Plant {
    place: 0,
    unloading: 1,
    hours: spans_of(hours),
    bays,
    bookings: spans_of(booked),
  }

  done = spans_of(recorded).map(s => Step { ..unload(s.start, 1), end: s.end })
  found = Bays.of(District { ..valley([]), plants: [plant] }, 0, [Round { done }]).windows()

  expect every at in 1..found.size { found[at - 1].end < found[at].start }
  for minute in 0..=20 {
    is_free = count_at(spans_of(booked + recorded), minute) < bays
    expect count_at(found, minute) == Int(is_free and count_at(plant.hours, minute) > 0)
  }
}
