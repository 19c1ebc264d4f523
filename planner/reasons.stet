// Works out why a farm was left out, by trying it alone and lifting one limit after another.

import ./crew { Site }
import ./job { Job }
import ./windows { any_time }
import /model/district { Span }
import /model/timetable { Reason }

pub fn why_left_out(job: Job, farm: Int) -> Reason {
  if job.fleet.crews.is_empty() { return :no_tanker }
  if job.fleet.crews.all(crew => crew.capacity < job.sites[farm].litres) { return :too_much_milk }

  // The farm comes first, and then the plants.
  var sites: List<Site> = [job.sites[farm]]
  sites.extend(job.sites[job.first_plant()..])
  if can_serve_alone(job, sites) { return :no_room }

  for index, plant in job.district.plants { sites[1 + index] = Site.of_plant(index, plant) }
  if can_serve_alone(job, sites) { return :no_bay }

  for edit plant in sites[1..] { plant.windows = [any_time] }
  if sites.size == 1 and sites[0].litres > 0 { return :plants_closed }
  if can_serve_alone(job, sites) { return :plants_closed }

  sites[0].windows = [Span { ..any_time, end: job.district.farms[farm].spoils_at }]
  if can_serve_alone(job, sites) { return :milking }

  sites[0].windows = [any_time]
  if can_serve_alone(job, sites) { :spoils_first } else { :out_of_reach }
}

fn can_serve_alone(job: Job, sites: [Site]) -> Bool {
  job.fleet.crews.any(crew => {
    crew.lone_rounds(sites, 0, 1).any(stops => crew.legs(job.district, sites, stops) is not none)
  })
}
