// A day's timetable: what the planner gives back, and what it's told when it plans again.

import ./district { District, Litres, Minute, max_minutes }

// A pickup names its farm, and an unload its plant. An unload empties the tank, unless it's cut
// short.
pub type Task = drive | pickup(Int) | unload(Int) | rest

// One line of a driver's sheet. Between two steps, the driver waits on duty.
pub data Step {
  task: Task,
  // Where the tanker is when the step ends.
  place: Int,
  start: Minute,
  end: Minute,
  // The milk that's pumped in or out.
  litres: Litres = 0,
  // Marks a completed pickup or unload that left milk behind. It's ignored on any other step, and
  // the library never sets it.
  is_cut_short: Bool = false,
}

// The work of one shift.
pub data Round {
  // What has happened, with the real times and litres. It includes a step that's under way.
  done: List<Step> = [],
  planned: List<Step> = [],
}

// How the day stands when it's planned again.
pub data Situation {
  now: Minute,
  // One for each shift. Their planned steps are what's left of the drivers' sheets.
  rounds: List<Round>,
  broken_tankers: List<Int> = [],
}

pub fn Situation.before_the_day(district: District) -> Situation {
  Situation { now: -max_minutes, rounds: district.shifts.map(_ => Round {}) }
}

// Why a farm is left out. It's the first of these that applies.
pub table Reason | words: Str {
  no_tanker      | "no tanker is available"
  too_much_milk  | "no available tanker is large enough for its milk"
  out_of_reach   | "no shift has time to go there, unload and get home"
  spoils_first   | "its milk spoils before a tanker can collect it"
  milking        | "it's milking whenever a tanker could collect"
  plants_closed  | "no plant is open in time to take its milk"
  no_bay         | "no bay is free in time to take its milk"
  no_room        | "the tankers that could serve it are busy with other farms"
}

pub data LeftOut { farm: Int, reason: Reason }

// A tanker that the plan can't bring home empty. Unless it's broken, it has no shift with the time
// and the bay to unload and get back to the yard, or the time to bring its milk there for a later
// shift that has. That counts the overtime of a shift that's under way.
pub data Stranded {
  tanker: Int,
  is_broken: Bool,
  place: Int,
  litres: Int,
  // The farms whose milk is aboard.
  farms: List<Int>,
}

pub data Plan {
  // One for each shift, in the district's order.
  rounds: List<Round>,
  // The milk that spoils first comes first, and farms with none come last.
  left_out: List<LeftOut>,
  stranded: List<Stranded> = [],
}
