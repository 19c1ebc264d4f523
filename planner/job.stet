// A district, prepared for the search.

import ./crew { Crew, Position, Site }
import /model/district { District }

pub data Job {
  district: read District,
  // The farms, in the district's order, and then the plants. A stop is a position in this list.
  sites: List<Site>,
  crews: List<Crew>,
}

pub fn Job.new(district: District) -> Job {
  var sites = List<Site>()
  for index, farm in district.farms { sites.push(Site.of_farm(index, farm)) }
  for index, plant in district.plants { sites.push(Site.of_plant(index, plant)) }

  var crews = List<Crew>()
  for index, shift in district.shifts {
    tanker = district.tanker_of(index)
    crews.push(Crew {
      shift: index,
      breaks: shift.breaks,
      ends: shift.hours.end,
      capacity: tanker.capacity,
      yard: tanker.yard,
      start: Position { place: tanker.yard, time: shift.hours.start },
    })
  }

  Job { district, sites, crews }
}

pub fn Job.first_plant(self) -> Int { @district.farms.size }

pub fn Job.is_farm(self, stop: Int) -> Bool { stop < @first_plant() }

// A key that sorts farms by when their milk spoils, and then the largest first. It ends with the
// farm.
pub type Urgency = (Int, Int, Int)

pub fn Job.urgency(self, farm: Int) -> Urgency { (@spoils_at(farm), -@sites[farm].litres, farm) }

pub fn Job.spoils_at(self, farm: Int) -> Int { @district.farms[farm].spoils_at }

// What a stop adds to a route's cost, apart from the driving. Pumping takes as long on any route,
// but another trip or a slower plant makes a round longer.
pub fn Job.stop_cost(self, stop: Int) -> Int {
  if @is_farm(stop) { 0 } else { @sites[stop].minutes }
}

pub fn Job.distance(self, from_stop: Int, to_stop: Int) -> Int {
  @district.drive_time(@sites[from_stop].place, @sites[to_stop].place)
}
