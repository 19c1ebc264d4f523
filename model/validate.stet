// Refuses input that contradicts itself, before any of it is planned.

import ./district { District, Span }

pub type Subject = farm | plant | tanker | shift | travel_row

pub table Flaw     | words: Str {
  wrong_size       | "needs one entry for each place"
  unknown_place    | "names a place that isn't in the travel table"
  unknown_tanker   | "names a tanker that doesn't exist"
  unknown_farm     | "names a farm that doesn't exist"
  backward_span    | "has a span that ends before it starts"
  takes_no_time    | "needs at least a minute to pump or unload"
  empty_break_rule | "needs at least a minute for each part of its break rule"
  tanker_in_use    | "overlaps another shift of the same tanker"
}

// Says which item of the input is wrong, and how.
pub data InvalidInput { subject: Subject, index: Int, flaw: Flaw }

pub InvalidInput is Shown {
  fn text(self) -> Text { "{@subject.name.replace("_", " ")} {@index} {@flaw.words}" }
}

pub fn check_district(district: District) fails InvalidInput {
  places = district.travel.size
  for index, row in district.travel {
    if row.size != places {
      fail InvalidInput { subject: :travel_row, index, flaw: :wrong_size }
    }
  }

  for index, farm in district.farms {
    if site_flaw(places, farm.place, farm.pumping, farm.milkings) is some(flaw) {
      fail InvalidInput { subject: :farm, index, flaw }
    }
  }

  for index, plant in district.plants {
    if site_flaw(places, plant.place, plant.unloading, plant.hours) is some(flaw) {
      fail InvalidInput { subject: :plant, index, flaw }
    }
  }

  for index, tanker in district.tankers {
    if not (0 <= tanker.yard < places) {
      fail InvalidInput { subject: :tanker, index, flaw: :unknown_place }
    }
  }

  for index in 0..district.shifts.size {
    if shift_flaw(district, index) is some(flaw) {
      fail InvalidInput { subject: :shift, index, flaw }
    }
  }
}

fn site_flaw(places: Int, place: Int, minutes: Int, spans: [Span]) -> Flaw? {
  if not (0 <= place < places) { return :unknown_place }
  if minutes == 0 { return :takes_no_time }
  if spans.any(span => span.end < span.start) { return :backward_span }
  none
}

fn shift_flaw(district: District, index: Int) -> Flaw? {
  shift = district.shifts[index]
  if not (0 <= shift.tanker < district.tankers.size) { return :unknown_tanker }
  if shift.familiar_farms.any(farm => not (0 <= farm < district.farms.size)) {
    return :unknown_farm
  }

  if shift.hours.end < shift.hours.start { return :backward_span }

  rule = shift.breaks
  if rule.max_driving == 0 or rule.max_duty == 0 or rule.length == 0 { return :empty_break_rule }

  for other in district.shifts[..index] {
    overlaps = other.hours.start < shift.hours.end and shift.hours.start < other.hours.end
    if other.tanker == shift.tanker and overlaps { return :tanker_in_use }
  }

  none
}
