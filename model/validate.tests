import ./samples { shift_of, span, valley }

// Returns the complaint about the valley after a change, or "" if there's none.
fn complaint(change: fn(edit District)) -> Text {
  var district = valley([1, 2])
  change(edit district)
  check_district(district) catch e { return "{e}" }
  ""
}

test "an empty district is valid" {
  check_district(District { farms: [], plants: [], tankers: [], shifts: [], travel: [] })
}

test "a place has to be in the travel table" {
  place = each(-1, 10)
  words = "names a place that isn't in the travel table"
  expect complaint((edit d) => { d.farms[1].place = place }) == "farm 1 {words}"
  expect complaint((edit d) => { d.plants[0].place = place }) == "plant 0 {words}"
  expect complaint((edit d) => { d.tankers[0].yard = place }) == "tanker 0 {words}"
  expect complaint((edit d) => d.travel[3].push(5)) == "travel row 3 needs one entry for each place"
}

test "a span can be empty but can't run backward" {
  words = "has a span that ends before it starts"
  expect complaint((edit d) => d.farms[0].milkings.push(span(5, 5))) == ""
  expect complaint((edit d) => d.farms[0].milkings.push(span(5, 4))) == "farm 0 {words}"
  expect complaint((edit d) => d.plants[0].hours.push(span(5, 4))) == "plant 0 {words}"
  expect complaint((edit d) => { d.shifts[0].hours = span(5, 4) }) == "shift 0 {words}"
}

test "a length of time that was left at zero is refused" {
  expect complaint((edit d) => { d.farms[0].pumping = 0 }).starts_with("farm 0 needs")
  expect complaint((edit d) => { d.plants[0].unloading = 0 }).starts_with("plant 0 needs")
  expect complaint((edit d) => { d.shifts[0].breaks.length = 0 }).starts_with("shift 0 needs")
  expect complaint((edit d) => { d.shifts[0].breaks.max_duty = 0 }).starts_with("shift 0 needs")
  expect complaint((edit d) => { d.shifts[0].breaks.max_driving = 0 }).starts_with("shift 0 needs")
}

test "a shift needs a tanker that nobody else is driving" {
  expect complaint((edit d) => d.shifts.push(shift_of(0, 600, 900))) == ""
  expect complaint((edit d) => d.shifts.push(shift_of(0, 599, 900)))
    == "shift 1 overlaps another shift of the same tanker"
  expect complaint((edit d) => d.shifts.push(shift_of(1, 0, 900)))
    == "shift 1 names a tanker that doesn't exist"
}

test "a familiar farm has to exist" {
  expect complaint((edit d) => d.shifts[0].familiar_farms.push(each(-1, 2)))
    == "shift 0 names a farm that doesn't exist"
}
