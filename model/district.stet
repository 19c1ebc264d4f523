// What the dispatch service knows about a day: farms, plants, tankers, shifts and roads.

// The limits are far beyond any real district. They keep sums from overflowing.
pub const max_minutes = 1_000_000_000
pub const max_litres = 1_000_000_000

// A time, in minutes from a zero that the caller chooses, such as midnight.
pub type Minute = Int where -max_minutes <= it <= max_minutes

// A length of time.
pub type Minutes = Int where 0 <= it <= max_minutes
pub type Litres = Int where 0 <= it <= max_litres

// Includes `start` but not `end`.
pub data Span { start: Minute, end: Minute }

pub data Farm {
  // A row of the travel table.
  place: Int,
  // The milk that's expected, including what was taken by any pickups that were cut short.
  litres: Litres,
  pumping: Minutes,
  // In any order. They may overlap.
  milkings: List<Span>,
  // The pickup has to be over by then.
  spoils_at: Minute,
}

pub data Plant {
  place: Int,
  unloading: Minutes,
  // In any order. They may overlap or touch.
  hours: List<Span>,
  // How many tankers can unload at once. With 0, there's no limit.
  bays: Int = 0,
  // Each takes one bay. They're in any order, and may overlap or outnumber the bays.
  bookings: List<Span> = [],
}

pub data Tanker {
  // The place where its shifts begin and end.
  yard: Int,
  capacity: Litres,
}

// A break of at least `length` is due before either limit is passed.
pub data BreakRule {
  // The most time at the wheel between breaks.
  max_driving: Minutes,
  // The most time on duty between breaks, which includes pumping, unloading and waiting.
  max_duty: Minutes,
  length: Minutes,
}

// One driver's turn with one tanker. The driver begins it rested.
pub data Shift {
  tanker: Int,
  hours: Span,
  breaks: BreakRule,
  // The farms on this driver's usual route.
  familiar_farms: List<Int> = [],
  // The most minutes that the driver will stay after the shift's end. A negative number is left for
  // validation to refuse, since that can name the shift.
  overtime: Int where it <= max_minutes = 0,
}

// Returns when a shift's overtime runs out. No step can end after the last minute that there is.
pub fn Shift.latest_end(self) -> Minute { min(@hours.end + @overtime, max_minutes) }

// Farms, plants, tankers and shifts are known by their positions in these lists.
pub data District {
  farms: List<Farm>,
  plants: List<Plant>,
  tankers: List<Tanker>,
  shifts: List<Shift>,
  // `travel[from][to]` is the drive from one place to another.
  travel: List<List<Minutes>>,
}

pub fn District.drive_time(self, from: Int, to: Int) -> Minutes {
  if from == to { 0 } else { @travel[from][to] }
}

pub fn District.tanker_of(self, shift: Int) -> Tanker { @tankers[@shifts[shift].tanker] }

// Returns a tanker's shifts, earliest first.
pub fn District.shifts_of(self, tanker: Int) -> List<Int> {
  var found = List<Int>()
  for index, shift in @shifts {
    if shift.tanker == tanker { found.push(index) }
  }

  found.sort_by(index => (@shifts[index].hours.start, @shifts[index].hours.end))
  found
}
