// Compares the search with trying every plan, on districts that are small enough. The plans
// that are tried are timed and priced without the planner, or both could miss the same one.

import /model/district { District, Farm, Minutes, Plant, Span, Tanker }
import /model/left_out { lost_at }
import /model/samples { awkward, farm_at, shift_of, span, valley }
import /model/timetable { Situation, Task }
import /model/trial { Start }

// Some stops that a shift can drive. The set of their farms is a bit mask.
type Tour { stops: List<Task>, served: Int, cost: Int }

fn tours(district: District, shift: Int) -> List<Tour> {
  yard = district.tanker_of(shift).yard
  start = start_of(district, shift)
  var found = List<Tour>()

  // Each entry is some stops, the farms among them, the place that they reach and their cost.
  var pending: List<(List<Task>, Int, Int, Int)> = [([], 0, yard, 0)]
  while pending.pop() is some((stops, served, here, cost)) {
    if trial.can_drive(district, start, stops) {
      found.push(Tour { stops, served, cost: cost + district.drive_time(here, yard) })
    }

    for index, farm in district.farms {
      if (served & (1 << index)) != 0 { continue }
      more = cost + district.drive_time(here, farm.place)
      pending.push((stops + [:pickup(index)], served | (1 << index), farm.place, more))
    }

    if stops.last() is not some(:pickup(_)) { continue }
    for index, plant in district.plants {
      more = cost + district.drive_time(here, plant.place) + plant.unloading
      pending.push((stops + [:unload(index)], served, plant.place, more))
    }
  }

  found
}

fn start_of(district: District, shift: Int) -> Start {
  Start { shift, place: district.tanker_of(shift).yard, time: district.shifts[shift].hours.start }
}

// Returns the least cost for each set of farms that a shift can serve.
fn least_cost(district: District, shift: Int) -> Map<Int, Int> {
  var least = Map<Int, Int>()
  for tour in tours(district, shift) {
    least[tour.served] = min(least.get(tour.served) else tour.cost, tour.cost)
  }

  least
}

// Lists what's lost at each minute when some milk spoils, the earliest first, and dry farms last.
fn losses(district: District, is_lost: fn(Int) -> Bool) -> List<(Int, Int)> {
  district.farms.map(farm => lost_at(farm)).sorted().map(minute => {
    var litres = 0, farms = 0
    for index, farm in district.farms {
      if lost_at(farm) == minute and is_lost(index) {
        (litres, farms) = (litres + farm.litres, farms + 1)
      }
    }

    (litres, farms)
  })
}

// Returns the losses and the cost of the best of all plans.
fn optimum(district: District) -> (List<(Int, Int)>, Int) {
  var plans = Map.of_pairs([(0, 0)])
  for shift in 0..district.shifts.size {
    var more = Map<Int, Int>()
    for added, cost in least_cost(district, shift) {
      for served, before in plans {
        if (served & added) != 0 { continue }
        more[served | added] = min(more.get(served | added) else Int.max_value(), before + cost)
      }
    }

    plans = more
  }

  scores = plans.map((served, cost) => {
    (losses(district, farm => (served & (1 << farm)) == 0), cost)
  })

  scores.min() else panic("every driver can stay at home")
}

// Makes every road a shortest way, as in a real travel table, and gives every farm some milk.
fn with_real_roads(take district: District) -> District {
  var real = district
  places = real.travel.size
  for via in 0..places {
    for from in 0..places {
      for to in 0..places {
        around = real.drive_time(from, via) + real.drive_time(via, to)
        if around < real.travel[from][to] { real.travel[from][to] = around }
      }
    }
  }

  for edit farm in real.farms { farm.litres = max(farm.litres, 100) }
  real
}

test "on four farms, the search finds the best of all plans" {
  set_time_limit(120s)

  has_dry_farm = each(false, true)

  // An earlier search missed seed 35 and the last two.
  for seed in List.filled_by(300, seed => seed) + [1093, 2605] {
    var district = with_real_roads(awkward(seed, 4, 2))
    if has_dry_farm { district.farms[0].litres = 0 }
    expect (seed, searched(district)) == (seed, optimum(district))
  }
}

// Returns the losses and the cost of the plan that the search finds.
fn searched(district: District) -> (List<(Int, Int)>, Int) {
  situation = Situation.before_the_day(district)
  options = Options { iterations: 1000, familiar_minutes: 0, printed_minutes: 0 }
  var job = Job(district, situation, options)
  found = improve(edit job, Draft.first(job), options, _ => true)
  (losses(district, farm => found.left_out.has(farm)), found.score(job).cost)
}

// Four farms and three tankers, with shifts so short that every minute can be tried. Each plant has
// one bay, and is slow.
fn queueing(seed: Int) -> District {
  var rng = random.new(seed)
  District {
    farms: List.filled_by(4, _ => Farm {
      ..farm_at(rng.below(5)),
      litres: 1000 * rng.between(1, 4),
      pumping: 1,
      spoils_at: 10 * rng.between(1, 3),
    }),
    plants: List.filled_by(rng.between(1, 2), _ => {
      hours: List<Span> = [span(rng.below(10), rng.between(15, 30))]
      Plant { place: rng.below(5), unloading: rng.between(5, 8), hours, bays: 1 }
    }),
    tankers: List.filled_by(3, _ => Tanker {
      yard: rng.below(5),
      capacity: 1000 * rng.between(2, 5),
    }),
    shifts: List.filled_by(3, tanker => shift_of(tanker, rng.below(6), rng.between(15, 28))),
    travel: List.filled_by(5, _ => List.filled_by(5, _ => Minutes(rng.between(1, 5)))),
  }
}

// Returns each set of minutes at the bays in which a tour could unload. A set is a bit mask, with
// 30 bits for each plant.
fn timings(district: District, shift: Int, tour: Tour) -> List<Int> {
  var shut = copy district
  for edit plant in shut.plants { plant.hours.clear() }

  // Each entry has the plants open for just the unloads so far, their minutes and the last's end.
  var tries: List<(District, Int, Int)> = [(shut, 0, 0)]
  for stop in tour.stops {
    :unload(index) = stop else continue
    plant = district.plants[index]
    for (before, minutes, ready) in replace(edit tries, []) {
      for start in max(ready, plant.hours[0].start)..=plant.hours[0].end - plant.unloading {
        var opened = copy before
        opened.plants[index].hours.push(span(start, start + plant.unloading))
        held = ((1 << plant.unloading) - 1) << (30 * index + start)
        tries.push((opened, minutes | held, start + plant.unloading))
      }
    }
  }

  tries.filter_map(((opened, minutes, _)) => {
    if trial.can_drive(opened, start_of(district, shift), tour.stops) { minutes } else { none }
  })
}

fn optimum_with_one_bay(district: District) -> (List<(Int, Int)>, Int) {
  // The least cost of serving some farms, and holding the bays for some minutes.
  var plans = Map.of_pairs([((0, 0), 0)])
  for shift in 0..district.shifts.size {
    var more = Map<(Int, Int), Int>()
    for tour in tours(district, shift) {
      for minutes in timings(district, shift, tour) {
        for (served, held), before in plans {
          if (served & tour.served) != 0 or (held & minutes) != 0 { continue }
          edit least = more.get_or_insert((served | tour.served, held | minutes), Int.max_value())
          least = min(least, before + tour.cost)
        }
      }
    }

    plans = more
  }

  scores = plans.map((key, cost) => (losses(district, farm => (key.0 & (1 << farm)) == 0), cost))
  scores.min() else panic("every driver can stay at home")
}

test "on four farms, it finds the best of all plans that share one bay at each plant" {
  set_time_limit(120s)
  var hindered = 0
  for seed in 0..100 {
    district = with_real_roads(queueing(seed))
    best = optimum_with_one_bay(district)
    expect (seed, searched(district)) == (seed, best)
    hindered += Int(best != optimum(district))
  }

  expect hindered > 30
}

fn expect_urgent_milk_first(district: District, iterations: u8) {
  situation = Situation.before_the_day(district)
  var job = Job(district, situation, Options {})
  found = improve(edit job, Draft.first(job), Options { iterations }, _ => true)
  for farm in found.left_out {
    for route in found.routes {
      for at, stop in route.stops {
        if job.is_farm(stop) and lost_at(district.farms[stop]) > lost_at(district.farms[farm]) {
          expect route.with_stop(job, at, farm) is none
        }
      }
    }
  }
}

test "however soon it stops, no farm is left out for milk that spoils later" (
  seed: u32,
  iterations: u8,
) {
  expect_urgent_milk_first(awkward(seed, 20, 2), iterations)
  expect_urgent_milk_first(with_real_roads(awkward(seed, 20, 2)), iterations)
}

test "a farm replaces later milk even on a route that it can't join once that's cleared" {
  expect_urgent_milk_first(with_real_roads(awkward(131573, 20, 2)), 0)
}

test "the horizon passes over farms that are very early, or that no tanker could serve" {
  // There's time for one trip, which holds three farms. Farms 0 and 1 can't both be pumped in time.
  var district = valley([5, 5, 5, 5, 5, 5])
  district.shifts[0].hours.end = 150
  for at, spoils_at in [60, 60, 100, 200, 300, 400] { district.farms[at].spoils_at = spoils_at }
  district.farms[4].litres = 3001
  situation = Situation.before_the_day(district)
  job = Job(district, situation, Options {})
  first = Draft.first(job)
  expect first.left_out == [1, 4, 5] and first.horizon(job) == 400
  expect first.up_to(job, 100).left_out == [1, 3, 4, 5]
}
