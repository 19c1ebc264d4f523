package milkround

// Span includes Start but not End.
type Span struct{ Start, End int }

// Farm is one pickup.
type Farm struct {
	Place    int    // A row of the travel table.
	Litres   int    // The milk that's expected, including what any CutShort pickups took.
	Pumping  int    // How long the pickup takes.
	Milkings []Span // In any order. They may overlap.
	SpoilsAt int    // The pickup has to be over by then.
}

// Plant is where tankers unload.
type Plant struct {
	Place     int
	Unloading int    // How long it takes to empty a tank.
	Hours     []Span // In any order. They may overlap or touch.
	Bays      int    // How many tankers can unload at once. With 0, there's no limit.
	Bookings  []Span // Each takes one bay. They're in any order, and may overlap or outnumber the bays.
}

// Tanker begins and ends each of its shifts at its yard.
type Tanker struct {
	Yard     int // A place.
	Capacity int // In litres.
}

// BreakRule calls for a break of at least Length before either limit is passed.
type BreakRule struct {
	MaxDriving int // The most time at the wheel between breaks.
	MaxDuty    int // The most time between breaks, with pumping, unloading and waiting.
	Length     int
}

// Shift is one driver's turn with one tanker. The driver begins it rested.
type Shift struct {
	Tanker        int
	Hours         Span
	Breaks        BreakRule
	FamiliarFarms []int // The farms on this driver's usual route.
	// The most minutes that the driver will stay after Hours.End. They're only used once the shift
	// has a completed step, and only where a tanker would otherwise be stranded.
	Overtime int
}

// District is a day's work. Its items are known by their positions in these slices.
type District struct {
	Farms   []Farm
	Plants  []Plant
	Tankers []Tanker
	Shifts  []Shift
	Travel  [][]int // Travel[from][to] is the drive from one place to another.
}

// Options steers the search. Start from DefaultOptions.
type Options struct {
	// How many times to pull out visits and put them back. With 0, the first plan is the answer.
	Iterations int
	// The same input and seed give the same plan, unless the search is stopped early.
	Seed int
	// How much extra driving it's worth to give a farm to a driver who knows it.
	FamiliarMinutes int
	// When planning again, how much extra driving it's worth to leave a farm on its driver's sheet.
	PrintedMinutes int
	// If it's set, it hears of the first plan, and then of the best so far after every 100
	// iterations. It runs on the caller's goroutine, and the search waits for it.
	OnProgress func(Progress)
}

// Progress describes the best plan so far. The last report describes the plan that's returned.
type Progress struct{ Iteration, Driving, FarmsLeftOut, LitresLeftOut int }

// Step is one line of a driver's sheet. Between two steps, the driver waits on duty.
type Step struct {
	Task       Task
	Site       int // The farm of a Pickup, or the plant of an Unload.
	Place      int // Where the tanker is when the step ends.
	Start, End int
	Litres     int // The milk that's pumped in or out.
	// Marks a Pickup or an Unload in Done that left milk behind. It's ignored on any other step,
	// and the library never sets it.
	CutShort bool
}

// Round is the work of one shift.
type Round struct {
	// What has happened, with the real times and litres. It includes the drives, the breaks and
	// a step that's under way. Nothing is planned before that step's End, so end a long rest as
	// soon as the driver could set off. Unless it's CutShort, a Pickup finishes its farm and an
	// Unload empties the tank, whatever their Litres.
	Done    []Step
	Planned []Step
}

// Situation is how the day stands when it's planned again.
type Situation struct {
	Now           int
	Rounds        []Round // One for each shift. Planned is what's left of the driver's sheet.
	BrokenTankers []int
}

// Stranded is a tanker that the plan can't bring home empty. Unless it's broken, it has no shift
// with the time and the bay to unload and get back to the yard, or the time to bring its milk there
// for a later shift that has. That counts the Overtime of a shift that's under way.
type Stranded struct {
	Tanker   int
	IsBroken bool
	Place    int
	Litres   int
	Farms    []int // The farms whose milk is aboard.
}

// LeftOut names a farm that's on no round.
type LeftOut struct {
	Farm   int
	Reason Reason
}

// Plan is a timetable for a district.
type Plan struct {
	Rounds   []Round   // One for each shift, in the district's order.
	LeftOut  []LeftOut // The milk that spoils first comes first, and farms with none come last.
	Stranded []Stranded
}
