// Fits breaks and waits around a round's chores, which are its drives, pickups and unloads.
//
// Resting only when a break is due can lose a round, and so can starting as early as possible. So a
// round is worked backward from the end of its shift, keeping each way to finish it that a driver
// could need. Its sheet is then written forward, and always leaves one of those ways open.

import ./windows { any_time }
import /model/district { BreakRule, Minutes, Span, max_minutes }

// How a driver stands between two chores.
pub data Driver {
  time: Int,
  // The driving since the last break.
  driven: Int = 0,
  // The end of the last break or the start of the first step. It's none before that step.
  on_duty_from: Int? = none,
}

// The work has to lie within one of the windows.
pub data Chore { minutes: Minutes, is_drive: Bool, windows: [Span] }

const always_open: List<Span> = [any_time]

pub fn Chore.drive(minutes: Minutes) -> Chore {
  Chore { minutes, is_drive: true, windows: always_open }
}

fn Chore.driving(self) -> Int {
  if @is_drive { @minutes } else { 0 }
}

// One way to do the rest of a round.
pub data Way {
  // It has to begin by then.
  latest: Int,
  // The work before its first break, which includes the driving but no waits.
  working: Int = 0,
  driving: Int = 0,
  // The windows keep that work from being over any sooner.
  busy_until: Int = -max_minutes,
}

// A driver may take a break before following a way.
fn Driver.can_follow(self, rule: BreakRule, way: Way) -> Bool {
  on_duty_from = @on_duty_from else return @time <= way.latest
  @time + rule.length <= way.latest
    or (@time <= way.latest
      and @driven + way.driving <= rule.max_driving
      and max(@time + way.working, way.busy_until) - on_duty_from <= rule.max_duty)
}

pub fn Driver.can_go_on(self, rule: BreakRule, ways: [Way]) -> Bool {
  ways.any(way => @can_follow(rule, way))
}

// Puts a chore at the head of some ways.
pub inline fn put_first(rule: BreakRule, chore: Chore, edit ways: List<Way>) {
  // Most often there's one way, and neither a window nor a break comes into it.
  if ways.size == 1 {
    way = ways[0]
    for window in chore.windows {
      if window.start + rule.length + chore.minutes <= way.latest <= window.end {
        ways[0] = way.headed_by(rule, chore, window) else break
        return
      }
    }
  }

  ways = ways_before(rule, chore, ways)
}

// Returns the ways to do a chore and then follow one of the ways ahead.
fn ways_before(rule: BreakRule, chore: Chore, ahead: [Way]) -> List<Way> {
  var ways = List<Way>()
  last = ahead.max_by(way => way.latest) else return ways
  rested = Way { latest: last.latest - rule.length }
  for window in reverse chore.windows {
    if window.start > last.latest { continue }
    for way in ahead {
      if way.headed_by(rule, chore, window) is some(longer) { add(rule, edit ways, longer) }
    }

    if rested.headed_by(rule, chore, window) is some(longer) { add(rule, edit ways, longer) }
  }

  ways
}

// Puts a chore at the head of a way, with no break between them.
inline fn Way.headed_by(self, rule: BreakRule, chore: Chore, window: Span) -> Way? {
  way = Way {
    latest: min(@latest, window.end) - chore.minutes,
    driving: @driving + chore.driving(),
    working: @working + chore.minutes,
    busy_until: max(@busy_until, window.start + chore.minutes + @working),
  }

  if way.latest < window.start or way.driving > rule.max_driving { return none }
  if max(way.working, way.busy_until - way.latest) > rule.max_duty { return none }
  way
}

// Only the ways that no other covers are kept, and most often that's just one.
inline fn add(rule: BreakRule, edit ways: List<Way>, way: Way) {
  if ways.any(other => other.covers(rule, way)) { return }
  ways.retain(other => not way.covers(rule, other))
  ways.push(way)
}

// Says whether any driver who can follow the other way can follow this one.
inline fn Way.covers(self, rule: BreakRule, other: Way) -> Bool {
  other.latest + rule.length <= @latest
    or (other.latest <= @latest
      and @driving <= other.driving
      and @working <= other.working
      and @busy_until <= other.busy_until)
}

// Any wait that's long enough is taken as a break.
pub fn Driver.rests_until(self, rule: BreakRule, begins: Int) -> Bool {
  @on_duty_from is not none and begins - @time >= rule.length
}

pub fn Driver.after(self, rule: BreakRule, chore: Chore, begins: Int) -> Driver {
  rests = @rests_until(rule, begins)
  Driver {
    time: begins + chore.minutes,
    driven: (if rests { 0 } else { @driven }) + chore.driving(),
    on_duty_from: if rests { begins } else { @on_duty_from else begins },
  }
}

// Says whether a chore can begin then, and leave a way to do the rest.
pub fn Driver.can_begin(self, rule: BreakRule, chore: Chore, begins: Int, ahead: [Way]) -> Bool {
  next = @after(rule, chore, begins)
  @time <= begins
    and chore.windows.any(window => window.start <= begins and next.time <= window.end)
    and next.driven <= rule.max_driving
    and next.time - (next.on_duty_from else begins) <= rule.max_duty
    and next.can_go_on(rule, ahead)
}

// Returns the first time at which a chore can begin, and leave a way to do the rest.
pub fn Driver.first_chance(self, rule: BreakRule, chore: Chore, ahead: [Way]) -> Int? {
  rested = if @on_duty_from is none { @time } else { @time + rule.length }
  var first: Int? = none
  for window in chore.windows {
    for way in ahead {
      // It begins at once, or after a break, or late enough that the waits ahead fit the duty.
      for ready in [@time, rested, max(rested, way.busy_until - rule.max_duty)] {
        begins = max(ready, window.start)
        if @can_begin(rule, chore, begins, ahead) { first = min(first else begins, begins) }
      }
    }
  }

  first
}
