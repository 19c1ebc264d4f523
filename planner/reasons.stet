// Works out why a farm was left out, by trying it alone and lifting one limit after another.

import ./crew { Crew, Position, Site }
import ./job { Job }
import ./windows { any_time }
import /model/district { Span }
import /model/timetable { Reason }

pub fn why_left_out(job: Job, farm: Int) -> Reason {
  var site = job.sites[farm]
  if job.crews.is_empty() { return :no_tanker }
  if job.crews.all(crew => crew.capacity < site.litres) { return :too_much_milk }

  var plants = copy job.sites[job.first_plant()..]
  if can_serve_alone(job, site, plants) { return :no_room }

  for edit plant in plants { plant.windows = [any_time] }
  if plants.is_empty() and site.litres > 0 { return :plants_closed }
  if can_serve_alone(job, site, plants) { return :plants_closed }

  site.windows = [Span { ..any_time, end: job.district.farms[farm].spoils_at }]
  if can_serve_alone(job, site, plants) { return :milking }

  site.windows = [any_time]
  if can_serve_alone(job, site, plants) { :spoils_first } else { :out_of_reach }
}

// A tanker that has milk aboard may unload first.
fn can_serve_alone(job: Job, farm: Site, plants: [Site]) -> Bool {
  job.crews.any(crew => {
    if can_serve_from(job, crew, crew.start, farm, plants) { return true }
    crew.start.aboard > 0 and plants.any(plant => {
      unload = crew.visit(job.district, crew.start, plant) else return false
      can_serve_from(job, crew, unload.after, farm, plants)
    })
  })
}

fn can_serve_from(job: Job, crew: Crew, from: Position, farm: Site, plants: [Site]) -> Bool {
  pickup = crew.visit(job.district, from, farm) else return false
  crew.can_finish(job.district, pickup.after, plants)
}
