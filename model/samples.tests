// Small districts and steps for tests.

import random
import ./district { BreakRule, District, Farm, Litres, Minute, Minutes, Plant, Shift, Span, Tanker }
import ./timetable { Step, Task }
import ./trial { Start }

pub fn span(start: Minute, end: Minute) -> Span { Span { start, end } }

// A farm with 1,000 litres that take 10 minutes to pump, and keep for two days.
pub fn farm_at(place: Int) -> Farm {
  Farm { place, litres: 1000, pumping: 10, milkings: [], spoils_at: 2880 }
}

pub fn shift_of(tanker: Int, start: Minute, end: Minute) -> Shift {
  breaks = BreakRule { max_driving: 270, max_duty: 360, length: 45 }
  Shift { tanker, hours: span(start, end), breaks }
}

// Places 0 to 9 lie along a road, 10 minutes apart. The yard and the plant are at place 0.
// One tanker holds 3,000 litres and works from minute 0 to 600. Unloading takes 20 minutes.
pub fn valley(farm_places: [Int]) -> District {
  District {
    farms: farm_places.map(place => farm_at(place)),
    plants: [Plant { place: 0, unloading: 20, hours: [span(0, 1440)] }],
    tankers: [Tanker { yard: 0, capacity: 3000 }],
    shifts: [shift_of(0, 0, 600)],
    travel: List.filled_by(10, from => List.filled_by(10, to => Minutes(10 * (from - to).abs()))),
  }
}

// Farm n is at place n + 1, at its kilometre of a road where a kilometre takes a minute. It has
// these litres. The yard and the plant are at kilometre 0, and unloading takes 30 minutes.
pub fn straight_road(farms: [(Int, Litres)]) -> District {
  kms = [0] + farms.map(((km, _)) => km)
  District {
    farms: List.filled_by(farms.size, n => {
      Farm { ..farm_at(n + 1), litres: farms[n].1, spoils_at: 2000 }
    }),
    plants: [Plant { place: 0, unloading: 30, hours: [span(0, 1440)] }],
    tankers: [],
    shifts: [],
    travel: kms.map(from => kms.map(to => Minutes((from - to).abs()))),
  }
}

// One farm is two hours away, and milks until minute 405. The round only fits its shift if the
// driver gets there early and takes the break before it's due.
pub fn long_haul() -> District {
  breaks = BreakRule { max_driving: 180, max_duty: 360, length: 45 }
  District {
    farms: [Farm { ..farm_at(1), pumping: 15, milkings: [span(240, 405)] }],
    plants: [Plant { place: 0, unloading: 30, hours: [span(0, 1440)] }],
    tankers: [Tanker { yard: 0, capacity: 3000 }],
    shifts: [Shift { tanker: 0, hours: span(240, 600), breaks }],
    travel: [[0, 120], [120, 0]],
  }
}

pub fn drive(place: Int, start: Minute, end: Minute) -> Step {
  Step { task: :drive, place, start, end }
}

pub fn rest(place: Int, start: Minute, end: Minute) -> Step {
  Step { task: :rest, place, start, end }
}

pub fn pickup(
  farm: Int,
  place: Int,
  start: Minute,
  litres: Litres = 1000,
  minutes: Minutes = 10,
) -> Step {
  Step { task: :pickup(farm), place, start, end: start + minutes, litres }
}

// Unloads at the valley's own plant.
pub fn unload(start: Minute, litres: Litres, minutes: Minutes = 20) -> Step {
  Step { task: :unload(0), place: 0, start, end: start + minutes, litres }
}

// Unloads at a plant that takes 30 minutes, as the straight road's does.
pub fn slow_unload(start: Minute, litres: Litres) -> Step { unload(start, litres, minutes: 30) }

pub fn cut_short(step: Step) -> Step { Step { ..step, is_cut_short: true } }

// An awkward district, in which every rule matters. Its roads differ by direction, a detour can be
// quicker than the direct road, and spans overlap or are empty. A seed always gives the same one.
pub fn awkward(seed: Int, farm_count: Int, tanker_count: Int) -> District {
  var rng = random.new(seed)
  places = rng.between(1, farm_count + 3)
  longest = rng.between(10, 70)

  farms = List.filled_by(farm_count, _ => Farm {
    place: rng.below(places),
    litres: 500 * rng.below(7),
    pumping: rng.between(1, 30),
    milkings: List.filled_by(rng.below(4), _ => any_span(edit rng, 150)),
    spoils_at: 100 * rng.below(12),
  })

  plants = List.filled_by(rng.between(1, 2), _ => Plant {
    place: rng.below(places),
    unloading: rng.between(1, 40),
    hours: List.filled_by(rng.between(1, 4), _ => any_span(edit rng, 700)),
  })

  var tankers = List<Tanker>(), shifts = List<Shift>()
  for tanker in 0..tanker_count {
    tankers.push(Tanker { yard: rng.below(places), capacity: 1000 * rng.between(2, 6) })
    var start = rng.between(-50, 100)
    for _ in 0..rng.between(1, 2) {
      end = start + rng.below(500)
      breaks = BreakRule {
        max_driving: rng.between(40, 150),
        max_duty: rng.between(40, 250),
        length: rng.between(1, 45),
      }

      shifts.push(Shift { ..shift_of(tanker, start, end), breaks })
      start = end + 30 * rng.below(2)
    }
  }

  rng.shuffle(edit shifts)
  travel = List.filled_by(places, _ => List.filled_by(places, _ => Minutes(rng.below(longest))))
  District { farms, plants, tankers, shifts, travel }
}

// Gives most of a district's plants one or two bays, and some bookings.
pub fn with_few_bays(seed: Int, take district: District) -> District {
  var rng = random.new(seed + 1), limited = district
  for edit plant in limited.plants {
    if rng.chance(0.1) { continue }
    plant.bays = if rng.chance(0.7) { 1 } else { 2 }
    plant.bookings = List.filled_by(rng.below(4), _ => any_span(edit rng, 150))
  }

  limited
}

// Gives most of a district's shifts some overtime.
pub fn with_overtime(seed: Int, longest: Int, take district: District) -> District {
  var rng = random.new(seed + 2), changed = district
  for edit shift in changed.shifts {
    if rng.chance(0.8) { shift.overtime = rng.between(1, longest) }
  }

  changed
}

fn any_span(edit rng: random.Rng, longest: Int) -> Span {
  start = rng.between(-50, 600)
  span(start, start + rng.below(longest))
}

// A round of up to five stops, which may be under way. Its times are so short that limits are often
// met exactly, and that every choice of minutes can be tried.
pub fn cramped_round(seed: Int) -> (District, Start, List<Task>) {
  var rng = random.new(seed)
  farms = List.filled_by(rng.below(4), _ => Farm {
    place: rng.below(4),
    litres: rng.below(3),
    pumping: rng.between(1, 3),
    milkings: List.filled_by(rng.below(5), _ => short_span(edit rng, 10)),
    spoils_at: rng.between(8, 80),
  })

  hours = List.filled_by(rng.between(3, 8), _ => short_span(edit rng, 30))
  breaks = BreakRule {
    max_driving: rng.between(3, 12),
    max_duty: rng.between(4, 20),
    length: rng.between(1, 9),
  }

  district = District {
    farms,
    plants: [Plant { place: rng.below(4), unloading: rng.between(1, 3), hours }],
    tankers: [Tanker { yard: 0, capacity: 4 }],
    shifts: [Shift { tanker: 0, hours: span(0, rng.between(10, 45)), breaks }],
    travel: List.filled_by(4, _ => List.filled_by(4, _ => Minutes(rng.below(6)))),
  }

  var start = Start { shift: 0, place: 0, time: 0 }
  if rng.chance(0.4) {
    (start.place, start.time, start.aboard) = (rng.below(4), rng.below(12), rng.below(3))
    (start.driven, start.on_duty_from) = (rng.below(6), start.time - rng.below(10))
  }

  var stops = List<Task>.filled_by(farms.size, farm => :pickup(farm))
  if rng.chance(0.2) { stops.insert(rng.between(0, stops.size), :unload(0)) }
  if rng.chance(0.9) { stops.push(:unload(0)) }
  (district, start, stops)
}

fn short_span(edit rng: random.Rng, longest: Int) -> Span {
  start = rng.between(-5, 35)
  span(start, start + rng.below(longest))
}
