// Says whether a shift could drive some stops, with its start and its breaks at any time.
//
// This is for judging the planner, so it shares no logic with it.

import ./district { District, Shift, Span }
import ./timetable { Task }

// How a shift's tanker and driver stand before its planned steps.
pub data Start {
  shift: Int,
  place: Int,
  time: Int,
  aboard: Int = 0,
  // The driving since the last break.
  driven: Int = 0,
  // The end of the last break or the start of the first step. It's none before that step.
  on_duty_from: Int? = none,
  // For each plant, when it has no bay for this shift. If it's none, bays don't count.
  full_spans: List<List<Span>>? = none,
  // Whether the driver may use the shift's overtime.
  stays_on: Bool = false,
}

// Which of the sites' limits on time apply. Lifting them shows why a farm can't be served.
pub data Limits {
  spoiling: Bool = true,
  milking: Bool = true,
  plant_hours: Bool = true,
  bays: Bool = true,
}

// A drive, a pickup or an unload. A break can come before any of them.
type Chore { task: Task, minutes: Int }

// Says whether the round can be these stops, and then one unload at any plant if it needs one.
pub fn can_finish(
  district: District,
  start: Start,
  stops: [Task],
  needs_unload: Bool,
  limits: Limits = Limits {},
) -> Bool {
  if not needs_unload { return can_drive(district, start, stops, limits) }
  any plant in 0..district.plants.size {
    can_drive(district, start, (copy stops) + [:unload(plant)], limits)
  }
}

// Each stop is a pickup or an unload. The round has to end at the yard, with an empty tank.
pub fn can_drive(
  district: District,
  start: Start,
  stops: [Task],
  limits: Limits = Limits {},
) -> Bool {
  soonest_home(district, start, stops, limits) is not none
}

// Returns the soonest that such a round can be over, or none if it can't be driven.
pub fn soonest_home(
  district: District,
  start: Start,
  stops: [Task],
  limits: Limits = Limits {},
) -> Int? {
  tanker = district.tanker_of(start.shift)
  var chores = List<Chore>(), here = start.place, aboard = start.aboard
  for task in stops {
    (place, minutes, load) = match task {
      :pickup(index) => {
        farm = district.farms[index]
        (farm.place, farm.pumping, aboard + farm.litres)
      }
      :unload(index) => (district.plants[index].place, district.plants[index].unloading, 0)
      :drive | :rest => panic("a stop is a pickup or an unload")
    }

    if load > tanker.capacity { return none }
    if place != here {
      chores.push(Chore { task: :drive, minutes: district.travel[here][place] })
    }

    chores.push(Chore { task, minutes })
    (here, aboard) = (place, load)
  }

  if here != tanker.yard {
    chores.push(Chore { task: :drive, minutes: district.travel[here][tanker.yard] })
  }

  if aboard != 0 { return none }
  Day { district, shift: district.shifts[start.shift], start, limits }.soonest_end(chores)
}

// What the chores have to fit into.
type Day { district: read District, shift: read Shift, start: read Start, limits: Limits }

fn Day.ends(self) -> Int {
  if @start.stays_on { @shift.latest_end() } else { @shift.hours.end }
}

// Tries every way of cutting the chores into stretches, with a break between each and the next.
fn Day.soonest_end(self, chores: [Chore]) -> Int? {
  start = @start
  if @end_without_breaks(chores, start.time) is none { return none }

  // ends[n] is the soonest that the first n chores can be over.
  var ends = List<Int?>.filled(chores.size + 1, none)
  ends[0] = start.time
  if start.on_duty_from is some(on_duty_from) {
    for to in 1..=chores.size {
      end = @end_without_breaks(chores[..to], start.time) else break
      if start.driven + driving_in(chores[..to]) > @shift.breaks.max_driving { break }
      if end - on_duty_from > @shift.breaks.max_duty { break }
      ends[to] = end
    }
  }

  for from in 0..chores.size {
    is_rested = from == 0 and start.on_duty_from is none
    ready = (ends[from] else continue) + (if is_rested { 0 } else { @shift.breaks.length })
    for to in from + 1..=chores.size {
      end = @end_of_stretch(chores[from..to], ready) else break
      ends[to] = min(ends[to] else end, end)
    }
  }

  end = try ends[chores.size]
  if end <= @ends() { end } else { none }
}

// Returns the soonest that a rested driver can finish these chores without another break.
fn Day.end_of_stretch(self, chores: [Chore], ready: Int) -> Int? {
  rule = @shift.breaks
  if driving_in(chores) > rule.max_driving { return none }
  if chores.sum(chore => chore.minutes) > rule.max_duty { return none }

  // Waiting counts as duty, so a stretch that's too long is tried again from later.
  var from = ready
  loop {
    end = try @end_without_breaks(chores, from)
    if end - from <= rule.max_duty { return end }
    from = end - rule.max_duty
  }
}

fn driving_in(chores: [Chore]) -> Int {
  chores.sum(chore => if chore.task is :drive { chore.minutes } else { 0 })
}

// Does each chore as soon as its farm or plant allows. Returns none if that runs past the shift.
fn Day.end_without_breaks(self, chores: [Chore], from: Int) -> Int? {
  var time = from
  for chore in chores {
    match chore.task {
      :pickup(index) => {
        farm = @district.farms[index]
        if @limits.milking { time = first_gap(farm.milkings, time, chore.minutes) }
        if @limits.spoiling and time + chore.minutes > farm.spoils_at { return none }
      }
      :unload(index) => time = try @first_turn(index, time, chore.minutes)
      :drive | :rest => {}
    }

    time += chore.minutes
    if time > @ends() { return none }
  }

  time
}

// Returns the first time from which a plant is open and has a bay, for long enough.
fn Day.first_turn(self, plant: Int, ready: Int, minutes: Int) -> Int? {
  var time = ready
  loop {
    if @limits.plant_hours {
      time = try first_opening(@district.plants[plant].hours, time, minutes)
    }

    if not @limits.bays { return time }
    some(full_spans) = @start.full_spans else return time
    free = first_gap(full_spans[plant], time, minutes)
    if free == time { return time }
    time = free
  }
}

fn first_gap(spans: [Span], ready: Int, minutes: Int) -> Int {
  var start = ready
  while spans.first_where(s => max(start, s.start) < min(start + minutes, s.end)) is some(s) {
    start = s.end
  }

  start
}

fn first_opening(hours: [Span], ready: Int, minutes: Int) -> Int? {
  // The plant is open from `start` to `until`.
  var start = ready, until = ready
  while until < start + minutes {
    if hours.first_where(open => open.start <= until < open.end) is some(open) {
      until = open.end
    } else {
      start = try hours.filter_map(open => if open.start > until { open.start } else { none }).min()
      until = start
    }
  }

  start
}
