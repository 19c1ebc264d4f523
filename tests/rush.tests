// Generates rushes for the bays, for other files' tests.

import random
import /model/district { BreakRule, District, Farm, Minutes, Plant, Shift, Span, Tanker }
import /model/samples { drive, farm_at, pickup, span, with_overtime }
import /model/timetable { Round, Situation, Step, Task }
import /model/trial { Start }

// At minute 0, each tanker is loaded and short of time. Shift n is tanker n's next, and some have
// one more. No farm is left to collect.
pub fn rush(seed: Int, tankers: Int) -> (District, Situation, List<Start>) {
  var rng = random.new(seed)
  plants = List.filled_by(rng.between(1, 2), _ => {
    bookings = List.filled_by(rng.below(3), _ => {
      start = rng.below(30)
      span(start, start + rng.below(15))
    })

    hours: List<Span> = [span(rng.below(12), rng.between(15, 60))]
    bays = if rng.chance(0.7) { 1 } else { 2 }
    Plant { place: rng.below(4), unloading: rng.between(4, 10), hours, bays, bookings }
  })

  travel = List.filled_by(4, _ => List.filled_by(4, _ => Minutes(rng.between(1, 6))))
  var district = District { farms: [], plants, tankers: [], shifts: [], travel }
  var rounds = List<Round>(), starts = List<Start>(), others = List<(Shift, Round)>()
  for tanker in 0..tankers {
    (yard, place, aboard) = (rng.below(4), rng.below(4), rng.between(1, 9))
    (end, breaks) = (rng.between(10, 35), any_breaks(edit rng))
    district.farms.push(farm_at(place))
    district.tankers.push(Tanker { yard, capacity: 20 })
    district.shifts.push(Shift { tanker, hours: span(-2, end), breaks })

    // At the yard, a fresh driver has just taken over.
    done: List<Step> = [drive(place, -2, -1), Step { ..pickup(tanker, place, -1, aboard), end: 0 }]
    start = Start { shift: tanker, place, time: 0, aboard }
    if place == yard {
      others.push((Shift { tanker, hours: span(-9, -2), breaks }, Round { done }))
      rounds.push(Round {})
      starts.push(start)
    } else {
      rounds.push(Round { done })
      starts.push(Start { ..start, driven: 1, on_duty_from: -2 })
    }

    if rng.chance(0.3) {
      others.push((Shift { tanker, hours: span(end, end + rng.below(30)), breaks }, Round {}))
    }
  }

  for (shift, round) in take others {
    district.shifts.push(shift)
    rounds.push(round)
  }

  (district, Situation { now: 0, rounds }, starts)
}

fn any_breaks(edit rng: random.Rng) -> BreakRule {
  BreakRule {
    max_driving: rng.between(5, 15),
    max_duty: rng.between(9, 25),
    length: rng.between(1, 9),
  }
}

// A rush in which most shifts have some overtime.
pub fn late_rush(seed: Int, tankers: Int) -> (District, Situation, List<Start>) {
  (district, situation, starts) = rush(seed, tankers)
  (with_overtime(seed, 25, district), situation, starts)
}

pub fn add_printed_farms(edit district: District, edit situation: Situation, edit rng: random.Rng) {
  for _ in 0..rng.between(1, 8) {
    edit sheet = situation.rounds[rng.below(district.shifts.size)].planned
    sheet.push(pickup(district.farms.size, 0, 0))
    start = rng.below(30)
    task = Task.unload(rng.below(district.plants.size))
    if rng.chance(0.8) {
      sheet.push(Step { task, place: 0, start, end: start + rng.below(12) })
    }

    district.farms.push(Farm {
      ..farm_at(rng.below(4)),
      litres: 5 * rng.below(4),
      pumping: 1,
      spoils_at: rng.below(40),
    })
  }
}
