// Small districts and steps for tests.

import ./district { BreakRule, District, Farm, Litres, Minute, Minutes, Plant, Shift, Span, Tanker }
import ./timetable { Step }

pub fn span(start: Minute, end: Minute) -> Span { Span { start, end } }

// A farm with 1,000 litres that take 10 minutes to pump, and keep for two days.
pub fn farm_at(place: Int) -> Farm {
  Farm { place, litres: 1000, pumping: 10, milkings: [], spoils_at: 2880 }
}

pub fn shift_of(tanker: Int, start: Minute, end: Minute) -> Shift {
  breaks = BreakRule { max_driving: 270, max_duty: 360, length: 45 }
  Shift { tanker, hours: span(start, end), breaks }
}

// Places 0 to 9 lie along a road, 10 minutes apart. The yard and the plant are at place 0.
// One tanker holds 3,000 litres and works from minute 0 to 600. Unloading takes 20 minutes.
pub fn valley(farm_places: [Int]) -> District {
  District {
    farms: farm_places.map(place => farm_at(place)),
    plants: [Plant { place: 0, unloading: 20, hours: [span(0, 1440)] }],
    tankers: [Tanker { yard: 0, capacity: 3000 }],
    shifts: [shift_of(0, 0, 600)],
    travel: List.filled_by(10, from => List.filled_by(10, to => Minutes(10 * (from - to).abs()))),
  }
}

pub fn drive(place: Int, start: Minute, end: Minute) -> Step {
  Step { task: :drive, place, start, end }
}

pub fn rest(place: Int, start: Minute, end: Minute) -> Step {
  Step { task: :rest, place, start, end }
}

pub fn pickup(farm: Int, place: Int, start: Minute, litres: Litres = 1000) -> Step {
  Step { task: :pickup(farm), place, start, end: start + 10, litres }
}

// Unloads at the valley's own plant.
pub fn unload(start: Minute, litres: Litres) -> Step {
  Step { task: :unload(0), place: 0, start, end: start + 20, litres }
}
