// How the caller steers the search, and what it hears back.

import ./district { Minutes }

pub data Options {
  // How many times to pull out visits and put them back. With 0, the first plan is the answer.
  iterations: Int where it >= 0 = 50_000,
  // The same input and seed give the same plan.
  seed: Int = 0,
  // How much extra driving it's worth to give a farm to a driver who knows it.
  familiar_minutes: Minutes = 5,
  // When planning again, how much extra driving it's worth to leave a farm on its driver's sheet.
  printed_minutes: Minutes = 10,
}

// Describes the best plan so far. Stopping now gives that plan.
pub data Progress {
  iteration: Int,
  // The minutes of driving that are planned.
  driving: Int,
  farms_left_out: Int,
  litres_left_out: Int,
}
