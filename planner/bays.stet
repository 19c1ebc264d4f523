// Counts the bays that are free through the day, at a plant that has a limit.

import ./windows
import /model/district { District, Minute, Span, max_minutes }
import /model/timetable { Round }

pub type Bays {
  // In time order. No bay is free before the first, or while the plant is closed.
  changes: List<Change>,
}

// It names its shift if it's for a planned unload.
type Change { minute: Minute, freed: Int, shift: Int? = none }

// Returns what a plant's hours, its bookings and the recorded unloads leave free during the shifts.
pub fn Bays.of(district: District, index: Int, rounds: [Round]) -> Bays {
  plant = district.plants[index]
  var taken = copy plant.bookings, freed = Map<Minute, Int>()
  for round in rounds {
    for step in round.done {
      if step.task == :unload(index) { taken.push(Span { start: step.start, end: step.end }) }
    }
  }

  // The search reads the changes very often, so other days' bookings are left out.
  taken.retain(
    span => district.shifts.any(
      shift => shift.hours.start < span.end and span.start < shift.latest_end()
    )
  )
  for span in taken {
    freed.get_or_insert(span.start, 0) -= 1
    freed.get_or_insert(span.end, 0) += 1
  }

  // Each round can only use one bay at a time, so more than this would never run out.
  count = min(plant.bays, taken.size + rounds.size + 1)
  for open in windows.for_unloading(plant) {
    freed.get_or_insert(open.start, 0) += count
    freed.get_or_insert(open.end, 0) -= count
  }

  changes = freed.map((minute, bays) => Change { minute, freed: bays })
  Bays { changes: changes.sorted_by(change => change.minute) }
}

pub fn Bays.hold(edit self, shift: Int, span: Span) {
  for (minute, freed) in [(span.start, -1), (span.end, 1)] {
    at = @changes.partition_point(change => change.minute <= minute)
    @changes.insert(at, Change { minute, freed, shift })
  }
}

pub fn Bays.release(edit self, shift: Int) { @changes.retain(change => change.shift != shift) }

// Returns the spans in which some bay is free, or is held by this shift.
pub fn Bays.windows(self, shift: Int? = none) -> List<Span> {
  var found = List<Span>(), free = 0, from: Minute = -max_minutes
  for change in @changes {
    if shift is not none and change.shift == shift { continue }
    if free > 0 and from < change.minute {
      if found.last()?.end == from {
        found[found.size - 1].end = change.minute
      } else {
        found.push(Span { start: from, end: change.minute })
      }
    }

    (free, from) = (free + change.freed, change.minute)
  }

  found
}
