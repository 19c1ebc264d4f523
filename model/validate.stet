// Refuses input that contradicts itself, before any of it is planned.

import ./district { District, Plant, Span, max_litres }
import ./timetable { Situation, Step }

pub type Subject = farm | plant | tanker | shift | travel_row | round | broken_tanker

pub table Flaw      | words: Str {
  wrong_size        | "needs one entry for each place"
  unknown_place     | "names a place that isn't in the travel table"
  unknown_tanker    | "names a tanker that doesn't exist"
  unknown_farm      | "names a farm that doesn't exist"
  unknown_plant     | "names a plant that doesn't exist"
  backward_span     | "has a span that ends before it starts"
  takes_no_time     | "needs at least a minute to pump or unload"
  empty_break_rule  | "needs at least a minute for each part of its break rule"
  tanker_in_use     | "overlaps another shift of the same tanker"
  one_round_a_shift | "is missing or extra, since each shift needs one round"
  out_of_order      | "has a completed step that starts before the tanker's last one ended"
  not_begun         | "has a completed step that starts after now"
  missing_drive     | "has a completed step at a place that the tanker hadn't driven to"
  absurd_load       | "puts more than a billion litres in one tank"
  negative_bays     | "has a negative number of bays"
  nothing_to_book   | "has a booking, but no limit on its bays"
  negative_overtime | "has a negative number of minutes of overtime"
}

// Says which item of the input is wrong, and how.
pub data InvalidInput { subject: Subject, index: Int, flaw: Flaw }

pub InvalidInput is Shown {
  fn text(self) -> Text { "{@subject.name.replace("_", " ")} {@index} {@flaw.words}" }
}

pub fn check_district(district: District) fails InvalidInput {
  places = district.travel.size
  for index, row in district.travel {
    if row.size != places {
      fail InvalidInput { subject: :travel_row, index, flaw: :wrong_size }
    }
  }

  for index, farm in district.farms {
    if site_flaw(places, farm.place, farm.pumping, farm.milkings) is some(flaw) {
      fail InvalidInput { subject: :farm, index, flaw }
    }
  }

  for index, plant in district.plants {
    if plant_flaw(places, plant) is some(flaw) {
      fail InvalidInput { subject: :plant, index, flaw }
    }
  }

  for index, tanker in district.tankers {
    if not (0 <= tanker.yard < places) {
      fail InvalidInput { subject: :tanker, index, flaw: :unknown_place }
    }
  }

  for index in 0..district.shifts.size {
    if shift_flaw(district, index) is some(flaw) {
      fail InvalidInput { subject: :shift, index, flaw }
    }
  }
}

fn site_flaw(places: Int, place: Int, minutes: Int, spans: [Span]) -> Flaw? {
  if not (0 <= place < places) { return :unknown_place }
  if minutes == 0 { return :takes_no_time }
  if spans.any(span => span.end < span.start) { return :backward_span }
  none
}

fn plant_flaw(places: Int, plant: Plant) -> Flaw? {
  if plant.bays < 0 { return :negative_bays }
  if plant.bays == 0 and not plant.bookings.is_empty() { return :nothing_to_book }
  site_flaw(places, plant.place, plant.unloading, plant.hours + plant.bookings)
}

fn shift_flaw(district: District, index: Int) -> Flaw? {
  shift = district.shifts[index]
  if not (0 <= shift.tanker < district.tankers.size) { return :unknown_tanker }
  if shift.familiar_farms.any(farm => not (0 <= farm < district.farms.size)) {
    return :unknown_farm
  }

  if shift.hours.end < shift.hours.start { return :backward_span }
  if shift.overtime < 0 { return :negative_overtime }

  rule = shift.breaks
  if rule.max_driving == 0 or rule.max_duty == 0 or rule.length == 0 { return :empty_break_rule }

  for other in district.shifts[..index] {
    overlaps = other.hours.start < shift.hours.end and shift.hours.start < other.hours.end
    if other.tanker == shift.tanker and overlaps { return :tanker_in_use }
  }

  none
}

// Completed steps may break any rule, since they have happened. They only have to say where each
// tanker went and when, or its load and its driver's next break couldn't be worked out.
pub fn check_situation(district: District, situation: Situation) fails InvalidInput {
  if situation.rounds.size != district.shifts.size {
    index = min(situation.rounds.size, district.shifts.size)
    fail InvalidInput { subject: :round, index, flaw: :one_round_a_shift }
  }

  for index, tanker in situation.broken_tankers {
    if not (0 <= tanker < district.tankers.size) {
      fail InvalidInput { subject: :broken_tanker, index, flaw: :unknown_tanker }
    }
  }

  for index, round in situation.rounds {
    for step in round.done + round.planned {
      if step_flaw(district, step) is some(flaw) {
        fail InvalidInput { subject: :round, index, flaw }
      }
    }
  }

  for tanker in 0..district.tankers.size { check_record(district, situation, tanker) }
}

fn step_flaw(district: District, step: Step) -> Flaw? {
  if not (0 <= step.place < district.travel.size) { return :unknown_place }
  if step.end < step.start { return :backward_span }
  match step.task {
    :pickup(farm) if not (0 <= farm < district.farms.size) => :unknown_farm
    :unload(plant) if not (0 <= plant < district.plants.size) => :unknown_plant
    else => none
  }
}

fn check_record(district: District, situation: Situation, tanker: Int) fails InvalidInput {
  var place = district.tankers[tanker].yard, free_at = Int.min_value(), aboard = 0
  for index in district.shifts_of(tanker) {
    for step in situation.rounds[index].done {
      is_in_place = match step.task {
        :drive => true
        :rest => step.place == place
        :pickup(farm) => step.place == place and place == district.farms[farm].place
        :unload(plant) => step.place == place and place == district.plants[plant].place
      }

      if step.start < free_at {
        fail InvalidInput { subject: :round, index, flaw: :out_of_order }
      }

      if step.start > situation.now {
        fail InvalidInput { subject: :round, index, flaw: :not_begun }
      }

      if not is_in_place {
        fail InvalidInput { subject: :round, index, flaw: :missing_drive }
      }

      if step.task is :pickup(_) { aboard += step.litres }
      if step.task is :unload(_) {
        aboard = if step.is_cut_short { max(aboard - step.litres, 0) } else { 0 }
      }

      if aboard > max_litres {
        fail InvalidInput { subject: :round, index, flaw: :absurd_load }
      }

      (place, free_at) = (step.place, step.end)
    }
  }
}
