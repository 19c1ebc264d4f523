// The order in which farms are favored, when they can't all be served.

import ./crew { Site }
import /model/district { District, max_minutes }

// A key that sorts farms by when their milk spoils, and then the largest first. It ends with the
// farm.
pub type Urgency = (Int, Int, Int)

pub fn of(district: District, sites: [Site], farm: Int) -> Urgency {
  (spoils_at(district, sites, farm), -sites[farm].litres, farm)
}

// A dry farm has no milk to spoil, so it ranks after every farm that has some.
pub fn spoils_at(district: District, sites: [Site], farm: Int) -> Int {
  if sites[farm].litres == 0 { max_minutes + 1 } else { district.farms[farm].spoils_at }
}
