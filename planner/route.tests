import /model/district { Plant }
import /model/options { Options }
import /model/samples { awkward, span, valley }
import /model/timetable { Situation }

fn route_of(job: Job, stops: [Int]) -> Route {
  Route.of(job, 0, stops) else panic("the route can't be driven")
}

fn stops_with(job: Job, stops: [Int], farm: Int) -> List<Int>? {
  route = route_of(job, stops)
  route.with_insertion(
    job,
    try route.cheapest_insertion(job, farm, Int.max_value(), () => false),
  ).stops
}

test "the first farm brings an unload with it, and one on the way needs none" {
  district = valley([5, 2])
  situation = Situation.before_the_day(district)
  job = Job(district, situation, Options {})
  expect stops_with(job, [], 0) == [0, 2]
  expect stops_with(job, [0, 2], 1) == [1, 0, 2]
}

test "a farm that would overfill the tank gets a trip of its own" {
  district = valley([5, 6, 7, 1])
  situation = Situation.before_the_day(district)
  job = Job(district, situation, Options {})
  expect stops_with(job, [0, 1, 2, 4], 3) == [3, 4, 0, 1, 2, 4]
}

test "a trip changes plants if its own would have closed" {
  var district = valley([5, 6])
  district.plants[0].hours = [span(0, 130)]
  district.plants.push(Plant { place: 1, unloading: 20, hours: [span(0, 1440)] })
  district.farms[0].spoils_at = 60
  situation = Situation.before_the_day(district)
  job = Job(district, situation, Options {})
  expect stops_with(job, [0, 2], 1) == [0, 1, 3]
}

test "an unload goes when the last of its farms does" {
  district = valley([5, 6])
  situation = Situation.before_the_day(district)
  job = Job(district, situation, Options {})
  expect route_of(job, [0, 2, 1, 2]).without(job, (_, stop) => stop == 0)?.stops == [1, 2]
}

test "an unload goes when a dry farm takes the place of its only milk" {
  var district = valley([5, 6])
  district.farms[1].litres = 0
  situation = Situation.before_the_day(district)
  job = Job(district, situation, Options {})
  expect route_of(job, [0, 2]).with_stop(job, 0, 1)?.stops == [1]
}

// Times every way of adding the farm in full, and returns the least cost.
fn least_cost(job: Job, route: Route, farm: Int) -> Int? {
  var tries = List<List<Int>>()
  for at in 0..=route.stops.size {
    before = copy route.stops[..at]
    after = copy route.stops[at..]
    tries.push(before + [farm] + after)
    for plant in job.first_plant()..job.sites.size {
      is_before_unload = after.first() is some(next) and not job.is_farm(next)
      tries.push(before + [farm, plant] + after[Int(is_before_unload)..])
      if job.sites[farm].litres > 0 { tries.push(before + [plant, farm] + after) }
    }
  }

  var least: Int? = none
  for stops in tries {
    tried = Route.of(job, route.crew, stops) else continue
    if not has_empty_unload(job, tried) { least = min(least else tried.cost, tried.cost) }
  }

  least
}

fn has_empty_unload(job: Job, tried: Route) -> Bool {
  any at in 0..tried.stops.size {
    not job.is_farm(tried.stops[at]) and tried.gaps[at].leg.aboard == 0
  }
}

fn expect_cheapest_insertions(seed: Int) {
  district = awkward(seed, 12, 1)
  situation = Situation.before_the_day(district)
  job = Job(district, situation, Options {})
  var route = route_of(job, [])
  for farm in 0..12 {
    found = route.cheapest_insertion(job, farm, Int.max_value(), () => false)
    expect found.map(insertion => route.cost + insertion.cost) == least_cost(job, route, farm)
    if found is some(insertion) { route = route.with_insertion(job, insertion) }
  }
}

test "the shortcuts never miss the cheapest insertion" (seed: u32) {
  expect_cheapest_insertions(seed)
}

test "an unload before a dry farm doesn't leave a later one with nothing to unload" {
  expect_cheapest_insertions(4164669774)
}
