package main

import (
	"math"
	"math/rand"
	"slices"

	"milkround"
)

const hour = 60

type point struct{ x, y float64 } // In kilometres.

// inventDistrict makes up a district with two plants, where half of the tankers also work a late
// shift. Minute 0 is the midnight that begins the day. A seed always gives the same district.
func inventDistrict(seed int64, farms, tankers int) milkround.District {
	random := rand.New(rand.NewSource(seed))
	between := func(low, high int) int { return low + random.Intn(high-low+1) }

	// Places 0 and 1 are the plants, which are also the yards.
	points := []point{{-12, 0}, {15, 6}}
	district := milkround.District{Plants: []milkround.Plant{
		{Place: 0, Unloading: 35, Hours: []milkround.Span{{Start: 5 * hour, End: 23 * hour}}},
		{Place: 1, Unloading: 25, Hours: []milkround.Span{{Start: 6 * hour, End: 18 * hour}}},
	}}

	// Farms lie in villages of about ten.
	var village point
	for farm := range farms {
		if farm%10 == 0 {
			village = point{70*random.Float64() - 35, 50*random.Float64() - 25}
		}
		points = append(points, point{village.x + 4*random.NormFloat64(), village.y + 4*random.NormFloat64()})

		litres, morning := 10*between(60, 520), between(4*hour+30, 6*hour+30)
		evening := morning + 11*hour
		district.Farms = append(district.Farms, milkround.Farm{
			Place:    len(points) - 1,
			Litres:   litres,
			Pumping:  6 + litres/600,
			Milkings: []milkround.Span{{Start: morning, End: morning + 100}, {Start: evening, End: evening + 90}},
			SpoilsAt: between(10, 40) * hour,
		})
	}

	for _, from := range points {
		row := make([]int, len(points))
		for i, to := range points {
			row[i] = int(math.Ceil(1.5 * math.Hypot(from.x-to.x, from.y-to.y)))
		}
		district.Travel = append(district.Travel, row)
	}

	breaks := milkround.BreakRule{MaxDriving: 270, MaxDuty: 6 * hour, Length: 45}
	for tanker := range tankers {
		district.Tankers = append(district.Tankers, milkround.Tanker{Yard: tanker % 2, Capacity: 1000 * between(16, 28)})
		early := milkround.Shift{Tanker: tanker, Hours: milkround.Span{Start: 3 * hour, End: 13 * hour}, Breaks: breaks}

		// Each early driver knows one slice of the district.
		for farm, at := range points[2:] {
			if int((math.Atan2(at.y, at.x)/(2*math.Pi)+0.5)*float64(tankers)) == tanker {
				early.FamiliarFarms = append(early.FamiliarFarms, farm)
			}
		}
		district.Shifts = append(district.Shifts, early)

		if tanker%2 == 0 {
			late := milkround.Span{Start: 13*hour + 30, End: 22 * hour}
			district.Shifts = append(district.Shifts, milkround.Shift{Tanker: tanker, Hours: late, Breaks: breaks})
		}
	}
	return district
}

// withBays gives each of a district's plants this many bays.
func withBays(district milkround.District, bays int) milkround.District {
	district.Plants = slices.Clone(district.Plants)
	for i := range district.Plants {
		district.Plants[i].Bays = bays
	}
	return district
}
