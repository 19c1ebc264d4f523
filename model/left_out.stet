// Judges the farms that a plan leaves out. It shares no logic with the planner.

import ./district { District }
import ./timetable { Reason, Task }
import ./trial { Limits, Start }

// `starts` has each shift that can be given work.
pub fn true_reason(district: District, starts: [Start], farm: Int) -> Reason {
  litres = district.farms[farm].litres
  if starts.is_empty() { return :no_tanker }
  if not starts.any(start => litres <= district.tanker_of(start.shift).capacity) {
    return :too_much_milk
  }

  if litres > 0 and district.plants.is_empty() { return :plants_closed }

  // Each of these adds one more limit to the last.
  for (reason, limits) in [
    (Reason.out_of_reach, Limits { spoiling: false, milking: false, plant_hours: false }),
    (Reason.spoils_first, Limits { milking: false, plant_hours: false }),
    (Reason.milking, Limits { plant_hours: false }),
    (Reason.plants_closed, Limits {}),
  ] {
    if not starts.any(start => can_serve_alone(district, start, farm, limits)) { return reason }
  }

  :no_room
}

// A tanker that has milk aboard may unload first.
fn can_serve_alone(district: District, start: Start, farm: Int, limits: Limits) -> Bool {
  has_milk = district.farms[farm].litres > 0
  if trial.can_finish(district, start, [:pickup(farm)], has_milk or start.aboard > 0, limits) {
    return true
  }

  start.aboard > 0 and any plant in 0..district.plants.size {
    trial.can_finish(district, start, [:unload(plant), :pickup(farm)], has_milk, limits)
  }
}
