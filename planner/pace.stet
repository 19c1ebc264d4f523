// Fits breaks and waits around a round's chores, which are its drives, pickups and unloads.
//
// Resting only when a break is due can lose a round, and so can starting as early as possible. So a
// round is worked backward from the end of its shift, keeping each way to finish it that a driver
// could need. Its sheet is then written forward, and always leaves one of those ways open.

import ./windows { any_time }
import /model/district { BreakRule, Minutes, Span, max_minutes }

// How a driver stands between two chores.
pub data Driver {
  time: Int,
  // The driving since the last break.
  driven: Int = 0,
  // The end of the last break or the start of the first step. It's none before that step.
  on_duty_from: Int? = none,
}
  where time >= -max_minutes
    and if on_duty_from is some(from) { driven >= 0 and from <= time } else { driven == 0 }

// The work has to lie within one of the windows.
pub data Chore { minutes: Minutes, is_drive: Bool, windows: [Span] }

const always_open: List<Span> = [any_time]

pub fn Chore.drive(minutes: Minutes) -> Chore {
  Chore { minutes, is_drive: true, windows: always_open }
}

fn Chore.driving(self) -> Int {
  if @is_drive { @minutes } else { 0 }
}

// One way to do the rest of a round.
pub data Way {
  // It has to begin by then.
  latest: Int,
  // The work before its first break, which includes the driving but no waits.
  working: Minutes = 0,
  driving: Minutes = 0,
  // The windows keep that work from being over any sooner.
  busy_until: Int = -max_minutes,
}

// A driver may take a break before following a way.
fn Driver.can_follow(self, rule: BreakRule, way: Way) -> Bool {
  on_duty_from = @on_duty_from else return @time <= way.latest
  @time + rule.length <= way.latest
    or (@time <= way.latest
      and @driven + way.driving <= rule.max_driving
      and max(@time + way.working, way.busy_until) - on_duty_from <= rule.max_duty)
}

pub fn Driver.can_go_on(self, rule: BreakRule, ways: [Way]) -> Bool {
  claim result == has_way(rule, self, ways)

  ways.any(way => @can_follow(rule, way))
}

// Puts a chore at the head of some ways.
pub inline fn put_first(rule: BreakRule, chore: Chore, edit ways: List<Way>) {
  claim every way in ways {
    any next in old ways { way.latest <= next.latest }
  }

  // No way is made up, and none is missed.
  claim lead_on(rule, ways, chore, old ways)
  claim every driver: Driver {
    every begins: Int {
      if may_begin(rule, driver, chore, begins, old ways) { has_way(rule, driver, ways) }
    }
  }

  // Most often there's one way, and neither a window nor a break comes into it.
  if ways.size == 1 {
    way = ways[0]
    for window in chore.windows {
      if window.start + rule.length + chore.minutes <= way.latest <= window.end {
        ways[0] = way.headed_by(rule, chore, window) else break
        return
      }
    }
  }

  ways = ways_before(rule, chore, ways)
}

// Returns the ways to do a chore and then follow one of the ways ahead.
fn ways_before(rule: BreakRule, chore: Chore, ahead: [Way]) -> List<Way> {
  claim lead_on(rule, result, chore, ahead)
  claim every window in chore.windows {
    every way in ahead { allow_for(rule, result, chore, window, way) }
  }

  var ways = List<Way>()
  last = ahead.max_by(way => way.latest) else return ways
  for window in reverse chore.windows {
    if window.start <= last.latest { add_window(rule, chore, window, ahead, last, edit ways) }
  }

  ways
}

// `last` is the way ahead that can begin latest, and so is the best one to take a break before.
inline fn add_window(
  rule: BreakRule,
  chore: Chore,
  window: Span,
  ahead: [Way],
  last: Way,
  edit ways: List<Way>,
) {
  proved require chore.windows.has(window) and ahead.has(last)
  proved require every way in ahead { way.latest <= last.latest }
  proved require lead_on(rule, ways, chore, ahead)
  claim lead_on(rule, ways, chore, ahead)
  claim every way in ahead { allow_for(rule, ways, chore, window, way) }
  claim every driver: Driver {
    if has_way(rule, driver, old ways) { has_way(rule, driver, ways) }
  }

  for at, way in ahead {
    invariant every done in ahead[..at] {
      every driver: Driver {
        every begins: Int {
          if leads_to(rule, driver, chore, begins, window, done)
              and begins + chore.minutes + rule.length > done.latest {
            has_way(rule, driver, ways)
          }
        }
      }
    }

    if way.headed_by(rule, chore, window) is some(longer) { add(rule, edit ways, longer) }
  }

  rested = Way { latest: last.latest - rule.length }
  if rested.headed_by(rule, chore, window) is some(longer) { add(rule, edit ways, longer) }
}

// Puts a chore at the head of a way, with no break between them.
inline fn Way.headed_by(self, rule: BreakRule, chore: Chore, window: Span) -> Way? {
  claim if result is some(way) {
    every driver: Driver {
      if is_open(rule, driver.time, driver.driven, driver.on_duty_from, way) {
        has_chance_of(rule, driver, chore, window, self)
      }
    }
  }

  claim every driver: Driver {
    every begins: Int {
      if goes_straight_on(rule, driver, chore, begins, window, self) {
        result is some(way) and is_open(rule, driver.time, driver.driven, driver.on_duty_from, way)
      }
    }
  }

  latest = min(@latest, window.end) - chore.minutes
  (working, driving) = (Int(@working) + chore.minutes, @driving + chore.driving())
  busy_until = max(@busy_until, window.start + working)
  if latest < window.start or driving > rule.max_driving { return none }
  if max(working, busy_until - latest) > rule.max_duty { return none }
  Way { latest, working, driving, busy_until }
}

// Only the ways that no other covers are kept, and most often that's just one.
inline fn add(rule: BreakRule, edit ways: List<Way>, way: Way) {
  claim every kept in ways { kept == way or (old ways).has(kept) }
  claim every driver: Driver {
    if has_way(rule, driver, old ways)
        or is_open(rule, driver.time, driver.driven, driver.on_duty_from, way) {
      has_way(rule, driver, ways)
    }
  }

  if ways.any(other => other.covers(rule, way)) { return }
  ways.retain(other => not way.covers(rule, other))
  ways.push(way)
}

// Says whether any driver who can follow the other way can follow this one.
inline fn Way.covers(self, rule: BreakRule, other: Way) -> Bool {
  other.latest + rule.length <= @latest
    or (other.latest <= @latest
      and @driving <= other.driving
      and @working <= other.working
      and @busy_until <= other.busy_until)
}

// Any wait that's long enough is taken as a break.
pub fn Driver.rests_until(self, rule: BreakRule, begins: Int) -> Bool {
  @on_duty_from is not none and begins - @time >= rule.length
}

pub fn Driver.after(self, rule: BreakRule, chore: Chore, begins: Int) -> Driver {
  require begins >= @time

  rests = @rests_until(rule, begins)
  Driver {
    time: begins + chore.minutes,
    driven: (if rests { 0 } else { @driven }) + chore.driving(),
    on_duty_from: if rests { begins } else { @on_duty_from else begins },
  }
}

// Says whether a chore can begin then, and leave a way to do the rest.
pub fn Driver.can_begin(self, rule: BreakRule, chore: Chore, begins: Int, ahead: [Way]) -> Bool {
  claim result == may_begin(rule, self, chore, begins, ahead)

  if begins < @time { return false }
  next = @after(rule, chore, begins)
  chore.windows.any(window => window.start <= begins and next.time <= window.end)
    and next.driven <= rule.max_driving
    and next.time - (next.on_duty_from else begins) <= rule.max_duty
    and next.can_go_on(rule, ahead)
}

// Returns the first time at which a chore can begin, and leave a way to do the rest.
pub fn Driver.first_chance(self, rule: BreakRule, chore: Chore, ahead: [Way]) -> Int? {
  claim if result is some(begins) { may_begin(rule, self, chore, begins, ahead) }
  claim if has_chance(rule, self, chore, ahead) { result is not none }

  rested = if @on_duty_from is none { @time } else { @time + rule.length }
  var first: Int? = none
  for window in chore.windows {
    for way in ahead {
      // It begins at once, or after a break, or late enough that the waits ahead fit the duty.
      for ready in [@time, rested, max(rested, way.busy_until - rule.max_duty)] {
        begins = max(ready, window.start)
        if @can_begin(rule, chore, begins, ahead) { first = min(first else begins, begins) }
      }
    }
  }

  first
}

// The rest of this file defines the terms of the claims above.

// Says whether a driver can follow a way, at once or after a break.
spec fn is_open(rule: BreakRule, time: Int, driven: Int, on_duty_from: Int?, way: Way) -> Bool {
  from = on_duty_from else return time <= way.latest
  time + rule.length <= way.latest
    or (time <= way.latest
      and driven + way.driving <= rule.max_driving
      and time + way.working - from <= rule.max_duty
      and way.busy_until - from <= rule.max_duty)
}

pub spec fn has_way(rule: BreakRule, driver: Driver, ways: [Way]) -> Bool {
  any way in ways {
    is_open(rule, driver.time, driver.driven, driver.on_duty_from, way)
  }
}

// Says whether a chore that begins then is in this window, keeps the breaks, and leaves this way
// open. A wait for it is a break if it's long enough.
spec fn leads_to(
  rule: BreakRule,
  driver: Driver,
  chore: Chore,
  begins: Int,
  window: Span,
  way: Way,
) -> Bool {
  rests = driver.on_duty_from is not none and begins - driver.time >= rule.length
  driven =
    (if rests { 0 } else { driver.driven }) + (if chore.is_drive { chore.minutes } else { 0 })
  on_duty_from = if rests { begins } else { driver.on_duty_from else begins }
  ends = begins + chore.minutes
  max(driver.time, window.start) <= begins
    and ends <= window.end
    and driven <= rule.max_driving
    and ends - on_duty_from <= rule.max_duty
    and is_open(rule, ends, driven, on_duty_from, way)
}

// The same, with no break between the chore and the way.
spec fn goes_straight_on(
  rule: BreakRule,
  driver: Driver,
  chore: Chore,
  begins: Int,
  window: Span,
  way: Way,
) -> Bool {
  leads_to(rule, driver, chore, begins, window, way)
    and (begins + chore.minutes + rule.length > way.latest
      or (way.working == 0 and way.driving == 0 and way.busy_until == -max_minutes))
}

pub spec fn may_begin(
  rule: BreakRule,
  driver: Driver,
  chore: Chore,
  begins: Int,
  ahead: [Way],
) -> Bool {
  any window in chore.windows {
    any way in ahead { leads_to(rule, driver, chore, begins, window, way) }
  }
}

// Says whether a chore can begin at once, or after a break, or late enough for the waits ahead.
spec fn has_chance_of(
  rule: BreakRule,
  driver: Driver,
  chore: Chore,
  window: Span,
  way: Way,
) -> Bool {
  at_once = max(driver.time, window.start)
  rested = max(at_once, driver.time + (if driver.on_duty_from is none { 0 } else { rule.length }))
  leads_to(rule, driver, chore, at_once, window, way)
    or leads_to(rule, driver, chore, rested, window, way)
    or leads_to(rule, driver, chore, max(rested, way.busy_until - rule.max_duty), window, way)
}

pub spec fn has_chance(rule: BreakRule, driver: Driver, chore: Chore, ahead: [Way]) -> Bool {
  any window in chore.windows {
    any way in ahead { has_chance_of(rule, driver, chore, window, way) }
  }
}

// Any driver who has one of these ways can do the chore, and still have one of the ways ahead.
pub spec fn lead_on(rule: BreakRule, ways: [Way], chore: Chore, ahead: [Way]) -> Bool {
  every way in ways { leads_on(rule, way, chore, ahead) }
}

spec fn leads_on(rule: BreakRule, way: Way, chore: Chore, ahead: [Way]) -> Bool {
  every driver: Driver {
    if is_open(rule, driver.time, driver.driven, driver.on_duty_from, way) {
      has_chance(rule, driver, chore, ahead)
    }
  }
}

// Any driver who can do the chore in this window, and then follow this way, has one of the ways.
spec fn allow_for(rule: BreakRule, ways: [Way], chore: Chore, window: Span, way: Way) -> Bool {
  every driver: Driver {
    every begins: Int {
      if leads_to(rule, driver, chore, begins, window, way) { has_way(rule, driver, ways) }
    }
  }
}
