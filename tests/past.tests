// Milkings, plant hours and bookings that are over before any step could be planned.

import random
import /model/district { Minute, Span }
import /model/samples { awkward, drive, pickup, span, unload, valley, with_few_bays }
import /model/timetable { Round, Situation }
import ./helpers { followed, replanned }

// Some of these end at the very minute.
fn over_by(minute: Minute, edit rng: random.Rng) -> List<Span> {
  List.filled_by(rng.below(4), _ => {
    end = minute - 50 * rng.below(4)
    span(end - rng.below(100), end)
  })
}

test "records that are over don't change a plan" (seed: u32, now: u8) {
  var rng = random.new(seed), district = with_few_bays(seed, awkward(seed, 15, 3))
  before = Situation.before_the_day(district)
  situation = each(before, followed(district, replanned(district, before, 20), now, 10, edit rng))
  without = replanned(district, situation, 20)

  first_shift = district.shifts.map(shift => shift.hours.start).min() else panic("it has shifts")
  minute = max(first_shift, situation.now)
  for edit farm in district.farms { farm.milkings.append(over_by(minute, edit rng)) }
  for edit plant in district.plants {
    plant.hours.append(over_by(minute, edit rng))
    if plant.bays > 0 { plant.bookings.append(over_by(minute, edit rng)) }
  }

  expect replanned(district, situation, 20) == without
}

test "a record that has a minute to run still counts" {
  // The farm is at the yard, and the first step could be at minute 100.
  var district = valley([0])
  (start, now) = each((100, 0), (0, 100))
  district.shifts[0].hours.start = start
  district.farms[0].milkings.push(span(-500, 101))
  situation = Situation { now, rounds: [Round {}] }
  expect replanned(district, situation, 20).rounds[0].planned
    == [pickup(0, 0, 101), unload(111, 1000)]

  district.plants[0].hours = [span(-500, 101), span(101, 121)]
  loaded = Situation { now, rounds: [Round { done: [pickup(0, 0, -10)] }] }
  expect replanned(district, loaded, 20).rounds[0].planned == [unload(100, 1000)]

  district.plants[0].bays = 1
  district.plants[0].bookings.push(span(-500, 101))
  expect replanned(district, loaded, 20).rounds[0].planned == [unload(101, 1000)]
}
