// Counts the unloads and bookings at each plant.
//
// This is for judging the planner, so it shares no logic with it.

import ./district { District, Plant, Span }
import ./terms { holds_bay, unloads_at }
import ./timetable { Round, Step }

// Says whether a step is no unload, or has a bay throughout. It's one of `unloads` itself.
pub fn has_bay(plants: [Plant], unloads: [Step], step: Step) -> Bool {
  claim every index, plant in plants {
    every minute: Int {
      if result and plant.bays != 0 and holds_bay(step, index, minute) {
        plant.bookings.count(span => span.start <= minute < span.end)
            + unloads.count(other => holds_bay(other, index, minute))
          <= plant.bays
      }
    }
  }

  :unload(index) = step.task else return true
  plant = plants.get(index) else return false
  plant.bays == 0 or every minute in step.start..step.end {
    booked = plant.bookings.count(span => span.start <= minute < span.end)
    busy = unloads.count(other => other.task == step.task and other.start <= minute < other.end)
    booked + busy <= plant.bays
  }
}

// Returns both the recorded unloads and the planned ones.
pub fn all_unloads(rounds: [Round]) -> List<Step> {
  claim every plant: Int {
    every minute: Int {
      result.count(step => holds_bay(step, plant, minute)) == unloads_at(rounds, plant, minute)
    }
  }

  var found = List<Step>()
  for round in rounds { found.append(unloads_in(round.done + round.planned)) }

  found
}

pub fn unloads_in(steps: [Step]) -> List<Step> {
  claim every plant: Int {
    every minute: Int {
      result.count(step => holds_bay(step, plant, minute))
        == steps.count(step => holds_bay(step, plant, minute))
    }
  }

  steps.filter(step => step.task is :unload(_))
}

// For each plant, returns the spans in which its bookings and these unloads leave no bay free.
pub fn full_spans(district: District, unloads: [Step]) -> List<List<Span>> {
  List.filled_by(district.plants.size, index => {
    plant = district.plants[index]
    if plant.bays == 0 { return List<Span>() }
    here = unloads.filter(step => step.task == :unload(index))
    overlaps(
      plant.bookings + here.map(step => Span { start: step.start, end: step.end }),
      plant.bays,
    )
  })
}

// Returns the minutes that at least `count` of the spans cover. Until one more has ended, that's so
// once `count` more have begun than have ended.
fn overlaps(spans: [Span], count: Int) -> List<Span> {
  starts = spans.map(span => span.start).sorted()
  ends = spans.map(span => span.end).sorted()
  var found = List<Span>()
  for ended in 0..=spans.size - count {
    span = Span { start: starts[ended + count - 1], end: ends[ended] }
    if found.last() is some(last) and span.start <= last.end {
      found[found.size - 1].end = span.end
    } else if span.start < span.end {
      found.push(span)
    }
  }

  found
}
