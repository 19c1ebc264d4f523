// A district of two farms, and the steps that collect from them, for other files' tests.

import /model/district { District, Farm, Minute, Plant, Tanker }
import /model/samples { drive, farm_at, pickup, shift_of, slow_unload, span }
import /model/timetable { Plan, Situation, Step, Stranded }
import ./helpers { after, replanned_both_ways }

// Farm A is at place 1, and farm B at place 2. The yard and the plant are at place 0.
pub const a = 0
pub const b = 1

// The one tanker holds either farm's milk, but not both.
pub fn two_farms() -> District {
  District {
    farms: [
      Farm { ..farm_at(1), litres: 3000, spoils_at: 2000 },
      Farm { ..farm_at(2), litres: 4000, spoils_at: 2000 },
    ],
    plants: [Plant { place: 0, unloading: 30, hours: [span(0, 1440)] }],
    tankers: [Tanker { yard: 0, capacity: 5000 }],
    shifts: [shift_of(0, 240, 720)],
    travel: [[0, 20, 30], [20, 0, 15], [30, 15, 0]],
  }
}

pub const collect_a: List<Step> = [drive(1, 240, 260), pickup(a, 1, 260, 3000)]
pub const collect_b: List<Step> = [drive(2, 240, 270), pickup(b, 2, 270, 4000)]

pub fn trip_to_b(start: Minute) -> List<Step> {
  [
    drive(2, start, start + 30),
    pickup(b, 2, start + 30, 4000),
    drive(0, start + 40, start + 70),
    slow_unload(start + 70, 4000),
  ]
}

pub fn loaded_at_a(district: District) -> Situation { after(district, 270, collect_a) }

pub const stranded_at_a = Stranded {
  tanker: 0,
  is_broken: false,
  place: 1,
  litres: 3000,
  farms: [a],
}

// The first two shifts are still at farms A and B, and only the first may have a sheet left.
pub fn replan_both_loaded(district: District, first_sheet: [Step] = []) -> Plan {
  var situation = after(district, 280, collect_a)
  situation.rounds[0].planned = first_sheet
  situation.rounds[1].done = collect_b
  replanned_both_ways(district, situation)
}
