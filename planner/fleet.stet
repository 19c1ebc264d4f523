// Works out from the completed steps where each tanker is, what it holds, and who can drive on.

import ./crew { Crew, Position, Site }
import /model/district { BreakRule, District }
import /model/timetable { Situation, Step, Stranded }

pub data Fleet {
  // Each of them can at least unload and get home.
  crews: List<Crew> = [],
  stranded: List<Stranded> = [],
}

pub fn Fleet.of(district: District, situation: Situation, plants: [Site]) -> Fleet {
  var fleet = Fleet {}
  for tanker in 0..district.tankers.size { fleet.add(district, situation, plants, tanker) }
  fleet
}

// What passes from one driver of a tanker to the next.
type Handover { place: Int, free_at: Int, litres: Int = 0, farms: List<Int> = [] }

fn Fleet.add(edit self, district: District, situation: Situation, plants: [Site], tanker: Int) {
  yard = district.tankers[tanker].yard
  shifts = district.shifts_of(tanker)
  var state = Handover { place: yard, free_at: situation.now }
  for shift in shifts {
    for step in situation.rounds[shift].done { state.record(step) }
  }

  // A shift is over once a later one has begun.
  current = shifts.find_last_where(shift => not situation.rounds[shift].done.is_empty()) else 0
  is_broken = situation.broken_tankers.has(tanker)
  for shift in shifts[current..] {
    done = situation.rounds[shift].done

    // A new driver can take over milk that was left in the tank, but only at the yard.
    if is_broken or (done.is_empty() and state.place != yard) { continue }
    crew = crew_for(district, shift, state, done)
    if crew.can_finish(district, crew.start, plants) {
      @crews.push(crew)
      state = Handover { place: yard, free_at: crew.ends }
    }
  }

  if is_broken or state.place != yard or state.litres > 0 {
    Handover { place, litres, farms, .. } = take state
    @stranded.push(Stranded { tanker, is_broken, place, litres, farms })
  }
}

fn Handover.record(edit self, step: Step) {
  @place = step.place
  @free_at = max(@free_at, step.end)
  match step.task {
    :pickup(farm) => {
      @litres += step.litres
      @farms.push_unique(farm)
    }
    :unload(_) => {
      @litres = 0
      @farms.clear()
    }
    :drive | :rest => {}
  }
}

fn crew_for(district: District, shift: Int, state: Handover, done: [Step]) -> Crew {
  terms = district.shifts[shift]
  tanker = district.tankers[terms.tanker]
  var start = Position {
    place: state.place,
    time: max(state.free_at, terms.hours.start),
    aboard: state.litres,
  }

  for step in done { count_duty(edit start, terms.breaks, step) }
  Crew {
    shift,
    breaks: terms.breaks,
    ends: terms.hours.end,
    capacity: tanker.capacity,
    yard: tanker.yard,
    start,
  }
}

fn count_duty(edit position: Position, rule: BreakRule, step: Step) {
  minutes = step.end - step.start
  if position.on_duty_from is none { position.on_duty_from = step.start }
  if step.task is :drive { position.driven += minutes }
  if step.task is :rest and minutes >= rule.length {
    (position.driven, position.on_duty_from) = (0, step.end)
  }
}
