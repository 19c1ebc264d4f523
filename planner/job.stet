// A district, prepared for the search.

import ./bays { Bays }
import ./crew { Site }
import ./fleet { Fleet, Outset }
import ./rota { Rota }
import ./urgency { Urgency }
import /model/district { District }
import /model/options { Options }
import /model/timetable { Situation }

pub data Job {
  district: read District,
  situation: read Situation,
  // The farms that still have to be collected.
  farms: List<Int>,
  // The farms, in the district's order, and then the plants. A stop is a position in this list.
  // These have the litres that are left at each farm, so don't read litres from the district.
  sites: List<Site>,
  // The crews, and the stops and turns that the search starts from.
  fleet: Fleet,
  // For each crew, what each stop costs in minutes.
  stop_costs: List<List<Int>>,
}

pub fn Job.new(district: District, situation: Situation, options: Options) -> Job {
  var sites = List<Site>()
  for index, farm in district.farms { sites.push(Site.of_farm(index, farm)) }
  for index, plant in district.plants {
    var site = Site.of_plant(index, plant)
    if plant.bays > 0 {
      site.windows = Bays.of(district, index, situation.rounds).windows()
    }

    sites.push(site)
  }

  var is_collected = List.filled(district.farms.size, false)
  for round in situation.rounds {
    for step in round.done {
      :pickup(farm) = step.task else continue
      if step.is_cut_short {
        sites[farm].litres = max(sites[farm].litres - step.litres, 0)
      } else {
        is_collected[farm] = true
      }
    }
  }

  farms = List.filled_by(district.farms.size, farm => farm).filter(farm => not is_collected[farm])
  fleet = Fleet.of(Outset(district, situation, sites, farms))
  stop_costs = fleet.crews.map(crew => stop_costs_for(district, situation, crew.shift, options))
  Job { district, situation, farms, sites, fleet, stop_costs }
}

// Starts the job again from these stops and turns, if they leave a better bay for a tanker that had
// none, or is on overtime.
pub fn Job.rescue_one(
  edit self,
  options: Options,
  take stops: List<List<Int>>,
  take rota: Rota,
) -> Bool {
  outset = Outset(@district, @situation, @sites, @farms)
  @fleet = @fleet.with_stops(outset, stops, rota).with_one_rescued(outset) else return false
  @stop_costs = @fleet.crews.map(crew => stop_costs_for(@district, @situation, crew.shift, options))
  true
}

// Says whether any plant has a limit on bays.
pub fn Job.has_limit(self) -> Bool { @fleet.rota.has_limit() }

pub fn Job.first_plant(self) -> Int { @district.farms.size }

pub fn Job.is_farm(self, stop: Int) -> Bool { stop < @first_plant() }

pub fn Job.urgency(self, farm: Int) -> Urgency { urgency.of(@district, @sites, farm) }

pub fn Job.spoils_at(self, farm: Int) -> Int { urgency.spoils_at(@district, @sites, farm) }

// Returns what each site adds to a shift's cost, apart from the driving. Pumping takes as long on
// any route, but another trip or a slower plant makes a round longer.
fn stop_costs_for(
  district: District,
  situation: Situation,
  shift: Int,
  options: Options,
) -> List<Int> {
  var costs = List.filled(district.farms.size, Int(options.familiar_minutes))
  for farm in district.shifts[shift].familiar_farms { costs[farm] = 0 }

  // A farm that's on nobody's sheet costs each shift the same, so the charge changes no choice.
  var is_printed = List.filled(district.farms.size, false)
  for step in situation.rounds[shift].planned {
    if step.task is :pickup(farm) { is_printed[farm] = true }
  }

  for farm, is_on_sheet in is_printed {
    if not is_on_sheet { costs[farm] += options.printed_minutes }
  }

  for plant in district.plants { costs.push(plant.unloading) }
  costs
}

pub fn Job.distance(self, from_stop: Int, to_stop: Int) -> Int {
  @district.drive_time(@sites[from_stop].place, @sites[to_stop].place)
}
