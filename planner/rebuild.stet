// The search's one move: pull out runs of visits around a farm, and put the farms back one by one.
// It follows "slack induction by string removals" (Christiaens and Vanden Berghe, 2020).

import random { Rng }
import ./draft { Draft }
import ./job { Job }
import ./route { Route }

const most_trips = 4
const longest_run = 8

// A long run lets a whole trip move to another tanker.
const longest_rare_run = 30

// Returns a variation of a draft, which may be better or worse. Left-out milk that spoils after
// `horizon` stays out.
pub fn rebuilt(job: Job, current: Draft, horizon: Int, edit rng: Rng) -> Draft {
  var draft = copy current
  var waiting = draft.left_out.filter(farm => job.spoils_at(farm) <= horizon)
  draft.left_out.remove_range(0, waiting.size)

  // The farms at the head of the list are the most urgent, so they're picked most often.
  is_for_left_out = not waiting.is_empty() and rng.chance(0.4)
  centre = if is_for_left_out {
    waiting[rng.below(1 + rng.below(waiting.size))]
  } else {
    job.farms[rng.below(job.farms.size)]
  }

  var (pulled, changed) = pull_out(job, edit draft, centre, is_for_left_out, edit rng)

  // A crew that's only going home to unload has no visits to pull out, but may change plants too.
  if is_for_left_out { changed.push_unique(rng.below(job.fleet.crews.size)) }
  for crew in changed {
    if rng.chance(0.1) { try_another_plant(job, edit draft, crew, edit rng) }
  }

  put_in_order(job, edit pulled, centre, edit rng)
  if is_for_left_out {
    waiting.retain(farm => farm != centre)
    pulled.insert(0, centre)
  }

  all_crews = List.filled_by(job.fleet.crews.size, crew => crew)
  skip_chance = if rng.chance(0.2) { 0.3 } else { 0.0 }
  for index, farm in pulled {
    // The cheapest place for one farm can be wrong for the next, and is seldom on an idle tanker.
    // So some moves pass over good places, and some offer their first farm to one crew alone.
    one_crew = [rng.below(job.fleet.crews.size)]
    crews = if index == 0 and rng.chance(0.15) { one_crew[..] } else { all_crews[..] }
    placed_on = draft.insert(job, farm, crews, () => rng.chance(skip_chance))
      else draft.insert(job, farm, all_crews, () => false)
    if placed_on is some(crew) { changed.push_unique(crew) } else { draft.left_out.push(farm) }

    // When bays are short, many moves lose more than they could save, and are slow to finish.
    if placed_on is none and job.has_limit() and is_loss_beyond_repair(job, current, farm) {
      return current
    }
  }

  // A farm that was left out before only has a new chance on a route that has changed.
  for farm in waiting {
    if draft.fit_in(job, farm, changed) is none { draft.left_out.push(farm) }
  }

  draft.left_out.sort_by(farm => job.urgency(farm))
  draft
}

// Says whether a farm's milk spoils before any that a draft leaves out.
fn is_loss_beyond_repair(job: Job, draft: Draft, farm: Int) -> Bool {
  draft.left_out.first_items(1).all(other => job.spoils_at(farm) < job.spoils_at(other))
}

// A visit on a route, and how far it is from the centre of the move.
type Visit { distance: Int, crew: Int, at: Int }

// Some consecutive stops of a route.
type Run { crew: Int, from: Int, to: Int }

// Pulls a run of stops out of each of the trips that pass nearest to a farm. Returns the farms that
// were pulled out, and the crews whose routes changed.
fn pull_out(
  job: Job,
  edit draft: Draft,
  centre: Int,
  is_for_left_out: Bool,
  edit rng: Rng,
) -> (List<Int>, List<Int>) {
  longest = if rng.chance(0.05) { longest_rare_run } else { longest_run }
  var runs = List<Run>(), crews = List<Int>()
  for visit in nearest_visits(job, draft, centre).first_items(rng.between(1, most_trips)) {
    length = rng.between(1, min(longest, draft.routes[visit.crew].stops.size))
    from = visit.at - rng.below(length)
    runs.push(Run { crew: visit.crew, from, to: from + length })
    crews.push_unique(visit.crew)
  }

  // A trip that's far away may still hold the bay that a left-out farm needs.
  if is_for_left_out
      and job.has_limit()
      and rng.chance(0.25)
      and any_trip(job, draft, edit rng) is some(trip) {
    runs.push(trip)
    crews.push_unique(trip.crew)
  }

  var pulled = List<Int>()
  for crew in crews {
    route = draft.routes[crew]

    // An unload goes with its run if the tank can do without it, which joins two trips.
    shorter = route.without(job, (at, _) => is_in(runs, crew, at))
      else route.without(job, (at, stop) => job.is_farm(stop) and is_in(runs, crew, at))
      else continue

    if not draft.put(job, shorter) { continue }
    for at, stop in route.stops {
      if job.is_farm(stop) and is_in(runs, crew, at) { pulled.push(stop) }
    }
  }

  (pulled, crews)
}

// Picks a crew, and then one of its trips, with the unload that ends it.
fn any_trip(job: Job, draft: Draft, edit rng: Rng) -> Run? {
  crew = rng.below(job.fleet.crews.size)
  unloads = unloads_on(job, draft.routes[crew])
  last = try rng.choice(unloads)
  Run { crew, from: (unloads.last_where(at => at < last) else -1) + 1, to: last + 1 }
}

fn unloads_on(job: Job, route: Route) -> List<Int> {
  List.filled_by(route.stops.size, at => at).filter(at => not job.is_farm(route.stops[at]))
}

// A plant that costs more may leave time for another farm, which an insertion alone wouldn't find.
fn try_another_plant(job: Job, edit draft: Draft, crew: Int, edit rng: Rng) {
  route = draft.routes[crew]
  at = rng.choice(unloads_on(job, route)) else return
  plant = rng.between(job.first_plant(), job.sites.size - 1)
  if route.with_stop(job, at, plant) is some(other) { _ = draft.put(job, other) }
}

fn is_in(runs: [Run], crew: Int, at: Int) -> Bool {
  runs.any(run => run.crew == crew and run.from <= at < run.to)
}

// Returns each trip's nearest visit to a farm, the nearest first.
fn nearest_visits(job: Job, draft: Draft, centre: Int) -> List<Visit> {
  var visits = List<Visit>()
  for crew, route in draft.routes {
    var is_new_trip = true
    for at, stop in route.stops {
      if not job.is_farm(stop) {
        is_new_trip = true
        continue
      }

      visit = Visit { distance: job.distance(centre, stop), crew, at }
      if is_new_trip {
        visits.push(visit)
      } else if visit.distance < visits[visits.size - 1].distance {
        visits[visits.size - 1] = visit
      }

      is_new_trip = false
    }
  }

  visits.sort_by(visit => visit.distance)
  visits
}

fn put_in_order(job: Job, edit farms: List<Int>, centre: Int, edit rng: Rng) {
  rng.shuffle(edit farms)
  match rng.below(8) {
    0 | 1 => farms.sort_by(farm => job.spoils_at(farm))
    2 | 3 => farms.sort_by(farm => -job.sites[farm].litres)
    4 => farms.sort_by(farm => -job.distance(centre, farm))
    else => {}
  }
}
