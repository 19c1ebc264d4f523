import ./samples { cut_short, drive, pickup, rest, shift_of, span, unload, valley }
import ./timetable { Round }

// Returns the complaint about the valley after a change, or "" if there's none.
fn complaint(change: fn(edit District)) -> Text {
  var district = valley([1, 2])
  change(edit district)
  check_district(district) catch e { return "{e}" }
  ""
}

test "an empty district is valid" {
  check_district(District { farms: [], plants: [], tankers: [], shifts: [], travel: [] })
}

test "a place has to be in the travel table" {
  place = each(-1, 10)
  words = "names a place that isn't in the travel table"
  expect complaint((edit d) => { d.farms[1].place = place }) == "farm 1 {words}"
  expect complaint((edit d) => { d.plants[0].place = place }) == "plant 0 {words}"
  expect complaint((edit d) => { d.tankers[0].yard = place }) == "tanker 0 {words}"
  expect complaint((edit d) => d.travel[3].push(5)) == "travel row 3 needs one entry for each place"
}

test "a span can be empty but can't run backward" {
  words = "has a span that ends before it starts"
  expect complaint((edit d) => d.farms[0].milkings.push(span(5, 5))) == ""
  expect complaint((edit d) => d.farms[0].milkings.push(span(5, 4))) == "farm 0 {words}"
  expect complaint((edit d) => d.plants[0].hours.push(span(5, 4))) == "plant 0 {words}"
  expect complaint((edit d) => { d.shifts[0].hours = span(5, 4) }) == "shift 0 {words}"
}

test "a plant's bays can't be negative, and only a plant with a limit has bookings" {
  (bays, bookings, expected) = each<(Int, List<Span>, Text)>(
    (1, [span(300, 300), span(-90, 320), span(280, 9000)], ""),
    (-1, [], "plant 0 has a negative number of bays"),
    (1, [span(300, 299)], "plant 0 has a span that ends before it starts"),
    (0, [span(280, 320)], "plant 0 has a booking, but no limit on its bays"),
    (0, [span(300, 300)], "plant 0 has a booking, but no limit on its bays"),
  )

  expect expected == complaint((edit d) => {
    d.plants[0].bays = bays
    d.plants[0].bookings = bookings
  })
}

test "a length of time that was left at zero is refused" {
  expect complaint((edit d) => { d.farms[0].pumping = 0 }).starts_with("farm 0 needs")
  expect complaint((edit d) => { d.plants[0].unloading = 0 }).starts_with("plant 0 needs")
  expect complaint((edit d) => { d.shifts[0].breaks.length = 0 }).starts_with("shift 0 needs")
  expect complaint((edit d) => { d.shifts[0].breaks.max_duty = 0 }).starts_with("shift 0 needs")
  expect complaint((edit d) => { d.shifts[0].breaks.max_driving = 0 }).starts_with("shift 0 needs")
}

test "a shift needs a tanker that nobody else is driving" {
  expect complaint((edit d) => d.shifts.push(shift_of(0, 600, 900))) == ""
  expect complaint((edit d) => d.shifts.push(shift_of(0, 599, 900)))
    == "shift 1 overlaps another shift of the same tanker"
  expect complaint((edit d) => d.shifts.push(shift_of(1, 0, 900)))
    == "shift 1 names a tanker that doesn't exist"
}

test "overtime can't be negative, but can reach into the tanker's next shift" {
  expect complaint((edit d) => { d.shifts[0].overtime = each(-1, Int.min_value()) })
    == "shift 0 has a negative number of minutes of overtime"
  expect "" == complaint((edit d) => {
    d.shifts[0].overtime = 400
    d.shifts.push(shift_of(0, 600, 900))
  })
}

test "a familiar farm has to exist" {
  expect complaint((edit d) => d.shifts[0].familiar_farms.push(each(-1, 2)))
    == "shift 0 names a farm that doesn't exist"
}

fn flaw_in(situation: Situation) -> Flaw? {
  check_situation(valley([1, 2]), situation) catch e { return e.flaw }
  none
}

fn flaw_in_record(done: [Step]) -> Flaw? {
  flaw_in(Situation { now: 100, rounds: [Round { done }] })
}

test "a record may break the rules, and its last step may be under way" {
  expect flaw_in_record([drive(1, -5, -5), pickup(0, 1, 0, 9000), pickup(0, 1, 100)]) is none
}

test "a record has to say where the tanker went, and when" {
  expect flaw_in_record([pickup(0, 1, 10)]) == :missing_drive
  expect flaw_in_record([rest(1, 0, 10)]) == :missing_drive
  expect flaw_in_record([drive(1, 0, 10), pickup(1, 1, 10)]) == :missing_drive
  expect flaw_in_record([drive(1, 0, 10), Step { ..unload(10, 0), place: 1 }]) == :missing_drive
  expect flaw_in_record([drive(1, 0, 10), pickup(0, 1, 9)]) == :out_of_order
  expect flaw_in_record([drive(1, 101, 110)]) == :not_begun
  expect flaw_in_record([drive(1, 10, 9)]) == :backward_span
}

test "a situation only names what's in the district" {
  expect flaw_in_record([drive(10, 0, 10)]) == :unknown_place
  expect flaw_in_record([Step { ..unload(0, 0), task: :unload(1) }]) == :unknown_plant
  expect flaw_in(Situation { now: 0, rounds: [Round { planned: [pickup(2, 1, 0)] }] })
    == :unknown_farm
  expect flaw_in(Situation { now: 0, rounds: [Round {}], broken_tankers: [1] }) == :unknown_tanker
  expect flaw_in(Situation { now: 0, rounds: [] }) == :one_round_a_shift
}

test "the milk aboard has to fit the litres of an unload" {
  full: List<Step> = [drive(1, 0, 10), pickup(0, 1, 10, max_litres)]
  expect flaw_in_record(full) is none
  expect flaw_in_record(full + [pickup(0, 1, 20, 1)]) == :absurd_load
}

test "what an unload left in the tank counts toward that" {
  (first, flaw) = each<(Step, Flaw?)>(
    (unload(0, 0), none),
    (cut_short(unload(0, 5)), none),
    (cut_short(unload(0, 4)), :absurd_load),
  )

  before: List<Step> = [drive(1, -30, -20), pickup(0, 1, -20, 5), drive(0, -10, 0), first]
  expect flaw_in_record(before + [drive(1, 20, 30), pickup(0, 1, 30, max_litres)]) == flaw
}
