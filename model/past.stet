// Drops the records that are over before any step could be planned. They can't touch a round, but
// timing one would read through them all, again and again.

import ./district { District, Farm, Minute, Plant, Span }

// Returns the district without those milkings, plant hours and bookings. It returns none if there
// aren't any, since a changed district needs its own copy of the travel table, which can be large.
pub fn dropped_from(district: District, now: Minute) -> District? {
  from = first_minute(district, now)
  farms = district.farms.map(farm => Farm { ..farm, milkings: not_over(farm.milkings, from) })
  plants = district.plants.map(plant => {
    Plant { ..plant, hours: not_over(plant.hours, from), bookings: not_over(plant.bookings, from) }
  })

  if farms == district.farms and plants == district.plants { return none }
  District { ..district, farms, plants }
}

fn first_minute(district: District, now: Minute) -> Int {
  // No shift could take a step any sooner.
  claim every shift in district.shifts { result <= max(now, shift.hours.start) }

  max(now, district.shifts.map(shift => shift.hours.start).min() else now)
}

fn not_over(spans: [Span], from: Int) -> List<Span> {
  // From then on, each minute is in just as many spans as it was.
  claim every minute: Int {
    if minute >= from {
      result.count(span => span.start <= minute < span.end)
        == spans.count(span => span.start <= minute < span.end)
    }
  }

  spans.filter(span => span.end > from)
}
