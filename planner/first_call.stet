// Shares out the bays among the tankers that would be stranded without one.

part of fleet

// Up to this many competing tankers, every way of sharing is tried.
const most_shared_exactly = 4

// What a lack of time or bays costs the tankers. Less is better, and the first field counts most.
pub data Setback {
  litres_stranded: Int = 0,
  tankers_stranded: Int = 0,
  shifts_on_overtime: Int = 0,
  // The shifts that come before the one that's given a tanker's next round.
  shifts_skipped: Int = 0,
  // How long after their shifts the rounds on overtime end.
  minutes_late: Int = 0,
  // Those rounds' driving and unloading, unless they finish as printed.
  late_work: Int = 0,
  // The shifts that the stranded tankers would have had.
  shifts_lost: Int = 0,
}

Setback is Ordered

fn Setback.plus(self, other: Setback) -> Setback {
  Setback {
    litres_stranded: @litres_stranded + other.litres_stranded,
    tankers_stranded: @tankers_stranded + other.tankers_stranded,
    shifts_on_overtime: @shifts_on_overtime + other.shifts_on_overtime,
    shifts_skipped: @shifts_skipped + other.shifts_skipped,
    minutes_late: @minutes_late + other.minutes_late,
    late_work: @late_work + other.late_work,
    shifts_lost: @shifts_lost + other.shifts_lost,
  }
}

fn Setback.of_stranding(state: TankerState, shifts: [Int]) -> Setback {
  Setback { litres_stranded: state.litres, tankers_stranded: 1, shifts_lost: shifts.size }
}

// A tanker that competes for the bays.
type Rival { tanker: Int, choices: List<Choice>, if_stranded: Setback }

fn Outset.rival(self, tanker: Int, unplaced: Set<Int>) -> Rival {
  (state, shifts) = @standing(tanker)
  choices = @choices(state, shifts, unplaced)
  Rival { tanker, choices, if_stranded: Setback.of_stranding(state, shifts) }
}

// Returns the tankers whose best choices all need a bay, or a farm that another round could take.
fn Outset.rivals(self, rota: Rota) -> List<Rival> {
  unplaced = Set.of(@farms)
  var found = List<Rival>()
  for tanker in 0..@district.tankers.size {
    rival = @rival(tanker, unplaced)
    least = rival.choices.first()?.setback else continue
    is_rival = rival.choices.all(choice => {
      choice.setback > least
        or choice.stops.any(stop => unplaced.has(stop) or rota.needs_turn(@sites[stop].task))
    })

    if is_rival { found.push(rival) }
  }

  found
}

fn Fleet.gives_each_its_best(self, rivals: [Rival]) -> Bool {
  rivals.all(rival => @setbacks[rival.tanker] <= rival.choices[0].setback)
}

// `kept` has the printed turns. It stands unless sharing out the bays again is less of a setback.
// That's a heuristic, and may do worse, or do as well and cost the sheets their farms.
fn Fleet.with_first_call(outset: Outset, printed: Rota, take kept: Fleet) -> Fleet {
  if kept.gives_each_its_best(outset.rivals(kept.rota)) { return kept }
  shared = Fleet.with_or_without_sheets(outset, printed)

  // No sheet is given up just to strand a tanker that has fewer shifts.
  to_beat = Setback { ..total(kept.setbacks), shifts_lost: 0 }
  if total(shared.setbacks) < to_beat { shared } else { kept }
}

// Shares out the bays with the printed sheets and then without them, and returns the better fleet.
fn Fleet.with_or_without_sheets(outset: Outset, printed: Rota) -> Fleet {
  var fleet = Fleet.with_overtime_last(outset, printed)
  if fleet.gives_each_its_best(outset.rivals(fleet.rota)) { return fleet }

  // A sheet is sometimes a tanker's only way to a plant, but it can also lead the heuristic astray.
  unprinted =
    Fleet.with_overtime_last(outset.unprinted(), Rota(outset.district, outset.situation.rounds))
  fleet.try_reserving(outset, unprinted.rota)
  fleet
}

fn Outset.unprinted(self) -> Outset { Outset { ..self, sheets: @sheets.map(_ => List<Task>()) } }

// Offering overtime from the start could lead the heuristic to use more than it needs. So the bays
// are shared out without any first, and overtime only has to improve on that.
fn Fleet.with_overtime_last(outset: Outset, reserved: Rota) -> Fleet {
  on_time = Outset { ..outset, has_overtime: false }
  var fleet = Fleet.around(on_time, reserved)
  fleet.reduce_setbacks(on_time)
  if outset.has_overtime and fleet.stranded.any(report => not report.is_broken) {
    fleet.try_reserving(outset, fleet.rota)
    fleet.reduce_setbacks(outset)
  }

  fleet
}

// Rescues tankers one at a time, and then holds a contest for the bays if any could still do
// better. Rescues come first, since a contest may upset more of the printed sheets.
fn Fleet.reduce_setbacks(edit self, outset: Outset) {
  while @with_one_rescued(outset) is some(better) { self = better }
  rivals = outset.rivals(@rota)
  if @gives_each_its_best(rivals) { return }
  @try_reserving(outset, Contest { outset, rivals }.best_sharing().rota)
}

fn Fleet.try_reserving(edit self, outset: Outset, first: Rota) {
  if @with_reserved(outset, first) is some(better) { self = better }
}

// Starts again with these turns reserved first. Returns none unless that does better.
fn Fleet.with_reserved(self, outset: Outset, first: Rota) -> Fleet? {
  var reserved = copy first
  reserved.add_those_that_fit(@rota.turns)
  other = Fleet.around(outset, reserved)
  if total(other.setbacks) < total(@setbacks) { other } else { none }
}

// A rival is known by its position in the list.
type Contest { outset: read Outset, rivals: [Rival] }

// The rivals' turns, and what those leave each to bear.
type Sharing { rota: Rota, setbacks: List<Setback> }

fn total(setbacks: [Setback]) -> Setback {
  var sum = Setback {}
  for setback in setbacks { sum = sum.plus(setback) }
  sum
}

// The turns for one of a rival's choices.
type Offer { rival: Int, turns: List<Turn>, setback: Setback }

fn Sharing.accept(edit self, offer: Offer) {
  for turn in offer.turns { @rota.add(turn) }
  @setbacks[offer.rival] = offer.setback
}

fn Contest.best_sharing(self) -> Sharing {
  all = List.filled_by(@rivals.size, rival => rival)
  nobody = Sharing {
    rota: Rota(@outset.district, @outset.situation.rounds),
    setbacks: @rivals.map(rival => rival.if_stranded),
  }

  var best = @largest_first(nobody, all)
  if all.size <= most_shared_exactly {
    @try_every_order(nobody, all, edit best)
  } else {
    @improve_in_pairs(edit best)
  }

  best
}

// Tries adding the waiting rivals in each order and by each choice, each at its soonest turn. That
// misses nothing, since moving the first of some unloads earlier never gets in the others' way.
fn Contest.try_every_order(self, sharing: Sharing, waiting: [Int], edit best: Sharing) {
  if total(sharing.setbacks) < total(best.setbacks) { best = sharing }

  offers = waiting.flat_map(rival => @offers(sharing.rota, rival))
  var at_best = copy sharing.setbacks
  for offer in offers {
    if offer.setback < at_best[offer.rival] { at_best[offer.rival] = offer.setback }
  }

  for offer in offers {
    if total(at_best) >= total(best.setbacks) { return }
    var next = copy sharing
    next.accept(offer)
    @try_every_order(next, waiting.filter(rival => rival != offer.rival), edit best)
  }
}

fn Contest.offers(self, rota: Rota, rival: Int) -> List<Offer> {
  var found = List<Offer>()
  for choice in @rivals[rival].choices {
    turns =
      rota.soonest_turns(@outset.district, @outset.sites, choice.crew, choice.stops) else continue
    match choice.kind {
      :ordinary | :after_drive_home(_) =>
        found.push(Offer { rival, turns, setback: choice.setback })
      :late_finish(_) => found.append(@late_offers(rota, rival, choice, turns))
    }
  }

  found
}

// A late finish offers the turn that gets its driver home soonest. Because of a break, that may not
// be the soonest turn, which leaves the most room for others, and then it offers both.
fn Contest.late_offers(
  self,
  rota: Rota,
  rival: Int,
  choice: Choice,
  soonest: [Turn],
) -> List<Offer> {
  Outset { district, sites, .. } = @outset
  Choice { crew, stops, .. } = choice
  quickest = rota.quickest_sheet(district, sites, crew, stops) else panic("it has a turn")
  var sheets: List<List<Step>> = [quickest]
  if rota.turns_in(crew.shift, quickest) != soonest {
    var held = copy rota
    for turn in soonest { held.add(turn) }
    sheets.push(held.sheet(district, sites, crew, stops) else panic("it has a turn"))
  }

  sheets.map(steps => {
    setback = @outset.overtime_for(FixedRound { shift: crew.shift, steps })
    Offer { rival, turns: rota.turns_in(crew.shift, steps), setback }
  })
}

// Takes on the largest loads first. If one can't join the queue, they all line up again, by when
// their last shifts end or by when they could be unloaded. If that fails too, it's stranded.
fn Contest.largest_first(self, nobody: Sharing, all: [Int]) -> Sharing {
  soonest =
    all.map(rival => @best_offer(nobody.rota, rival)?.over_at() else panic("a rival has a choice"))
  latest = @rivals.map(rival => {
    rival.choices.map(choice => choice.crew.ends).max() else panic("a rival has a choice")
  })

  var best = copy nobody, served = List<Int>()
  for next in all.sorted_by(rival => -@rivals[rival].if_stranded.litres_stranded) {
    queue = (copy served) + [next]
    best = @lined_up(best, [next])
      else @lined_up(nobody, queue.sorted_by(rival => (latest[rival], soonest[rival])))
      else @lined_up(nobody, queue.sorted_by(rival => (soonest[rival], latest[rival])))
      else continue
    served = queue
  }

  best
}

// Adds each rival in turn, or returns none if one gets no bay.
fn Contest.lined_up(self, before: Sharing, queue: [Int]) -> Sharing? {
  var sharing = copy before
  for rival in queue { sharing.accept(try @best_offer(sharing.rota, rival)) }
  sharing
}

fn Contest.best_offer(self, rota: Rota, rival: Int) -> Offer? {
  @offers(rota, rival).min_by(offer => (offer.setback, offer.over_at()))
}

// An offer that takes no turn counts as over before any other.
fn Offer.over_at(self) -> Int { @turns.last()?.span.end else -max_minutes }

// Reassigns the turns of each rival that lost out and each other one, until that's no help.
fn Contest.improve_in_pairs(self, edit best: Sharing) {
  loop {
    before = total(best.setbacks)
    for loser, rival in @rivals {
      for other in 0..@rivals.size {
        if best.setbacks[loser] == rival.choices[0].setback { break }

        if other != loser { @reassign_turns([loser, other], edit best) }
      }
    }

    if total(best.setbacks) == before { return }
  }
}

// Takes back some rivals' turns, and tries every way of giving them new ones.
fn Contest.reassign_turns(self, rivals: [Int], edit best: Sharing) {
  var sharing = copy best
  for rival in rivals {
    for choice in @rivals[rival].choices { sharing.rota.release(choice.crew.shift) }
    sharing.setbacks[rival] = @rivals[rival].if_stranded
  }

  @try_every_order(sharing, rivals, edit best)
}
