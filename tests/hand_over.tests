// Freeing a shift for a farm, by handing its whole sheet to an idle one.

import /milkround
import /model/district { District, Farm, Litres, Minute, Tanker }
import /model/options { Options }
import /model/samples { shift_of, straight_road }
import /model/timetable { LeftOut, Plan }

// Either tanker can take the 32 small farms, but only the first holds the large farm's milk.
fn one_large_farm(second_ends: Minute) -> District {
  var district =
    straight_road(List<(Int, Litres)>.filled_by(32, n => (10 + n, 450)) + [(-200, 18_000)])
  for edit farm in district.farms[..32] { (farm.pumping, farm.spoils_at) = (6, 900) }
  district.farms[32] = Farm { ..district.farms[32], pumping: 30, spoils_at: 960 }
  district.tankers = [Tanker { yard: 0, capacity: 20_000 }, Tanker { yard: 0, capacity: 15_000 }]
  district.shifts = [shift_of(0, 240, 780), shift_of(1, 240, second_ends)]
  district
}

// A day is also planned with no search.
fn planned(district: District) -> Plan {
  milkround.plan(district, each(Options { iterations: 0 }, Options {}), _ => true)
}

test "an idle tanker takes over a long sheet, so that the other can fetch a large farm" {
  expect planned(one_large_farm(780)).left_out.is_empty()
}

test "the large farm is left out if the idle shift is too short for that" {
  expect planned(one_large_farm(280)).left_out == [LeftOut { farm: 32, reason: :no_room }]
}
