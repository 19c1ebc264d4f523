// Times a round in narrower windows than its sites have, such as when a plant has a bay for it.
//
// A crew reads a stop's windows from its site, and the job's sites are shared by every round. So an
// itinerary copies the site for each stop, and gives the crew those copies as the only sites that
// there are. Even two unloads at one plant can then have different windows.

import ./crew { Crew, Leg, Site }
import /model/district { District, Span }
import /model/timetable { Step }

pub data Itinerary {
  // One for each stop, in order.
  sites: List<Site>,
}

pub fn Itinerary.new(sites: [Site], stops: [Int]) -> Itinerary {
  Itinerary { sites: stops.map(stop => sites[stop]) }
}

// `openings` has each plant's windows.
pub fn Itinerary.within(sites: [Site], stops: [Int], openings: [List<Span>]) -> Itinerary {
  narrowed = stops.map(stop => {
    site = sites[stop]
    if site.task is :unload(plant) { Site { ..site, windows: openings[plant] } } else { site }
  })

  Itinerary { sites: narrowed }
}

pub fn Itinerary.legs(self, district: District, crew: Crew) -> List<Leg>? {
  crew.legs(district, @sites, @stops())
}

pub fn Itinerary.sheet(self, district: District, crew: Crew) -> List<Step>? {
  crew.sheet(district, @sites, @stops())
}

pub fn Itinerary.quickest_sheet(self, district: District, crew: Crew) -> List<Step>? {
  crew.quickest_sheet(district, @sites, @stops())
}

// A stop is a position in a list of sites, so here the stops are just 0, 1, 2 and so on.
fn Itinerary.stops(self) -> List<Int> { List.filled_by(@sites.size, at => at) }
