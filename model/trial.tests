import ./district { BreakRule }
import ./samples { cramped_round, long_haul, span, valley }

// Where a driver has got to. `duty` is none while the driver is rested and yet to start.
data Driver { done: Int, place: Int, time: Int, aboard: Int, driven: Int, duty: Int? }

// Tries everything that a driver could do next, a minute at a time.
fn can_drive_by_minutes(district: District, start: Start, stops: [Task]) -> Bool {
  shift = district.shifts[start.shift]
  tanker = district.tanker_of(start.shift)
  Start { place, time, aboard, driven, on_duty_from, .. } = start
  duty = on_duty_from.map(from => time - from)
  var pending: List<Driver> = [Driver { done: 0, place, time, aboard, driven, duty }]
  var seen = Set<Driver>()
  while pending.pop() is some(now) {
    if now.time > shift.hours.end or seen.has(now) { continue }
    seen.add(now)
    if now.done == stops.size and now.place == tanker.yard {
      if now.aboard == 0 { return true }
      continue
    }

    pending.push(Driver { ..now, time: now.time + 1, duty: now.duty.map(minutes => minutes + 1) })
    pending.push(Driver { ..now, time: now.time + shift.breaks.length, driven: 0, duty: none })

    var next = next_step(district, tanker.yard, now, stops.get(now.done)) else continue
    on_duty = (now.duty else 0) + next.time - now.time
    next.duty = on_duty
    if next.driven <= shift.breaks.max_driving
        and on_duty <= shift.breaks.max_duty
        and (next.done == now.done or next.aboard <= tanker.capacity) {
      pending.push(next)
    }
  }

  false
}

// Drives to the next stop or the yard, or else does the work there, starting this minute.
fn next_step(district: District, yard: Int, now: Driver, stop: Task?) -> Driver? {
  place = match stop {
    some(:pickup(farm)) => district.farms[farm].place
    some(:unload(plant)) => district.plants[plant].place
    else => yard
  }

  if place != now.place {
    drive = district.travel[now.place][place]
    return Driver { ..now, place, time: now.time + drive, driven: now.driven + drive }
  }

  if stop is some(:pickup(index)) {
    farm = district.farms[index]
    end = now.time + farm.pumping
    if end > farm.spoils_at or any t in now.time..end { covers(farm.milkings, t) } { return none }
    return Driver { ..now, done: now.done + 1, time: end, aboard: now.aboard + farm.litres }
  }

  some(:unload(index)) = stop else return none
  plant = district.plants[index]
  end = now.time + plant.unloading
  if any t in now.time..end { not covers(plant.hours, t) } { return none }
  Driver { ..now, done: now.done + 1, time: end, aboard: 0 }
}

fn covers(spans: [Span], minute: Int) -> Bool { spans.any(s => s.start <= minute < s.end) }

test "a round can be driven just when some choice of minutes drives it" {
  set_time_limit(120s)
  var drivable = 0
  for seed in 0..20_000 {
    (district, start, stops) = cramped_round(seed)
    expected = can_drive_by_minutes(district, start, stops)
    expect (seed, can_drive(district, start, stops)) == (seed, expected)
    drivable += Int(expected)
  }

  expect 5000 < drivable < 15_000
}

test "a break can be taken before it's due, while a farm is milking" {
  var district = long_haul()
  district.shifts[0].hours.end = each(569, 570)
  expect can_drive(district, Start { shift: 0, place: 0, time: 240 }, [:pickup(0), :unload(0)])
    == (district.shifts[0].hours.end == 570)
}

test "a driver can start late, so that a wait doesn't make a break due" {
  var district = valley([2, 5])
  district.farms[1].milkings.push(span(0, 100))
  district.shifts[0].hours.end = 180
  max_duty = each(139, 140)
  district.shifts[0].breaks = BreakRule { max_driving: 270, max_duty, length: 45 }
  stops: List<Task> = [:pickup(0), :pickup(1), :unload(0)]
  expect can_drive(district, Start { shift: 0, place: 0, time: 0 }, stops) == (max_duty == 140)
}
