// Judges the farms that a plan leaves out. It shares no logic with the planner.

import ./district { District, Farm, max_minutes }
import ./timetable { Reason, Step, Task }
import ./trial { Limits, Start }

// Returns when leaving a farm out would lose milk. For a dry farm, that's later than any minute.
pub fn lost_at(farm: Farm) -> Int {
  if farm.litres > 0 { farm.spoils_at } else { max_minutes + 1 }
}

// `starts` has each shift that can be given work.
pub fn true_reason(district: District, starts: [Start], farm: Int) -> Reason {
  litres = district.farms[farm].litres
  if starts.is_empty() { return :no_tanker }
  if not starts.any(start => litres <= district.tanker_of(start.shift).capacity) {
    return :too_much_milk
  }

  if litres > 0 and district.plants.is_empty() { return :plants_closed }

  // Each of these adds one more limit to the last.
  for (reason, limits) in [
    (
      Reason.out_of_reach,
      Limits { spoiling: false, milking: false, plant_hours: false, bays: false },
    ),
    (Reason.spoils_first, Limits { milking: false, plant_hours: false, bays: false }),
    (Reason.milking, Limits { plant_hours: false, bays: false }),
    (Reason.plants_closed, Limits { bays: false }),
    (Reason.no_bay, Limits {}),
  ] {
    if not starts.any(start => can_serve_alone(district, start, farm, limits)) { return reason }
  }

  :no_room
}

// A tanker that has milk aboard may unload first.
pub fn can_serve_alone(district: District, start: Start, farm: Int, limits: Limits) -> Bool {
  has_milk = district.farms[farm].litres > 0
  if trial.can_finish(district, start, [:pickup(farm)], has_milk or start.aboard > 0, limits) {
    return true
  }

  start.aboard > 0 and any plant in 0..district.plants.size {
    trial.can_finish(district, start, [:unload(plant), :pickup(farm)], has_milk, limits)
  }
}

// Says whether a small change to a shift's round would save one of these farms, and lose no milk
// that spoils as soon. The farm could go between two stops, take the place of a farm whose milk
// spoils later, or take the place of a whole round of those.
pub fn could_save_any(district: District, start: Start, planned: [Step], farms: [Int]) -> Bool {
  visits = planned.filter(step => step.task is :pickup(_) | :unload(_))
  stops = visits.map(step => step.task)
  spoil_times = stops.filter_map(stop => spoils_at(district, stop))
  soonest = spoil_times.min() else Int.max_value()
  for farm in farms {
    if lost_at(district.farms[farm]) < soonest
        and can_serve_alone(district, start, farm, Limits {}) {
      return true
    }
  }

  // Leg n goes from places[n] to places[n + 1].
  places = [start.place] + visits.map(step => step.place) + [district.tanker_of(start.shift).yard]
  legs = List.filled_by(stops.size + 1, n => Int(district.drive_time(places[n], places[n + 1])))
  work = legs.sum() + stops.sum(stop => minutes_at(district, stop))

  for from in 0..=stops.size {
    for to in from..=min(from + 1, stops.size) {
      replaced = if to == from {
        Int.max_value()
      } else {
        spoils_at(district, stops[from]) else continue
      }

      kept = work - legs[from..=to].sum() - stops[from..to].sum(stop => minutes_at(district, stop))
      for index in farms {
        farm = district.farms[index]
        if lost_at(farm) >= replaced { continue }

        // Most changes are plainly too long, and it's slow to try them in full.
        there = kept + district.drive_time(places[from], farm.place) + farm.pumping
        if is_too_long(district, start, there) { continue }
        if is_too_long(district, start, there + district.drive_time(farm.place, places[to + 1])) {
          continue
        }

        changed = (copy stops[..from]) + [:pickup(index)] + stops[to..]
        if trial.can_drive(district, start, changed) { return true }
      }
    }
  }

  false
}

fn is_too_long(district: District, start: Start, work: Int) -> Bool {
  shift = district.shifts[start.shift]
  fewest_breaks = (work - 1) / shift.breaks.max_duty
  start.time + work + fewest_breaks * shift.breaks.length > shift.hours.end
}

fn spoils_at(district: District, stop: Task) -> Int? {
  if stop is :pickup(farm) { lost_at(district.farms[farm]) } else { none }
}

fn minutes_at(district: District, stop: Task) -> Int {
  match stop {
    :pickup(farm) => district.farms[farm].pumping
    :unload(plant) => district.plants[plant].unloading
    :drive | :rest => 0
  }
}
