// Works out which squares each pole can't stand on. Nothing here is given an answer or the player's
// poles, so a hint can only come from what's printed on the plan.
//
// A *spot* is a square where a pole of some height hasn't been ruled out. A *need* is a
// measurement above the ground, which some pole has to hold up.
import ./canvas { Height, Pole, Square }
import ./plan { Measurement, Plan, is_printable, solves }
import ./reasons { are_justified, is_in_reach, is_justified, is_open, is_too_tall_at, supports }

part proofs/deduce

pub type Reason =
  // From each of the squares, the pole would lift the canvas above one of these measurements.
  | too_tall(List<Measurement>)
  // No pole can hold up two of these needs, and just as many poles as needs can reach them. So each
  // of those poles has to hold one up, which this one wouldn't do from any of the squares.
  | needed(needs: List<Measurement>, poles: List<Height>)

// No pole of this height stands on any of these squares.
pub data Hint { height: Height, squares: List<Square>, reason: Reason }

pub fn Hint.rules_out(self, pole: Pole) -> Bool {
  claim result == not is_spared([pole], self)

  pole.height == @height and @squares.has(pole.square)
}

pub fn is_ruled_out(pole: Pole, hints: [Hint]) -> Bool { hints.any(hint => hint.rules_out(pole)) }

// Each hint may rely on the ones before it. `spots` is what they leave.
pub data Deduction { hints: List<Hint>, spots: List<Pole> }

// Rules out squares until there's no more to be said. `depth` is the most needs that one hint may
// weigh together.
pub fn deduce(plan: Plan, depth: Size) -> Deduction {
  claim every poles: List<Pole> {
    if solves(plan, poles) {
      are_among(poles, result.spots) and are_spared(poles, result.hints)
    }
  }

  claim every pole: Pole {
    if plan.stock.has(pole.height) and plan.allows_pole_on(pole.square) {
      result.spots.has(pole) or is_ruled_out(pole, result.hints)
    }
  }

  claim are_justified(plan, result.hints)
  claim terminates

  var hints = List<Hint>(), spots = all_spots(plan)
  while next_hint(plan, spots, depth) is some(hint) {
    decreases spots.size
    invariant every poles: List<Pole> {
      if solves(plan, poles) { are_among(poles, spots) and are_spared(poles, hints) }
    }

    invariant are_left_by(plan, hints, spots) and are_justified(plan, hints)

    // Each hint takes a spot away, so the hints come to an end.
    prove spots.has(Pole { square: hint.squares[0], height: hint.height })
    proof counts_fewer(spots, spot => not hint.rules_out(spot), _ => true)

    spots.retain(spot => not hint.rules_out(spot))
    hints.push(hint)
  }

  Deduction { hints, spots }
}

pub spec fn are_among(poles: [Pole], spots: [Pole]) -> Bool {
  every pole in poles { spots.has(pole) }
}

pub spec fn are_spared(poles: [Pole], hints: [Hint]) -> Bool {
  every hint in hints { is_spared(poles, hint) }
}

pub spec fn is_spared(poles: [Pole], hint: Hint) -> Bool {
  every pole in poles {
    pole.height != hint.height or not hint.squares.has(pole.square)
  }
}

// The spots are just what these hints leave open.
spec fn are_left_by(plan: Plan, hints: [Hint], spots: [Pole]) -> Bool {
  every pole: Pole { spots.has(pole) == is_open(plan, hints, pole) }
}

// The different heights that the plan's poles have, tallest first.
pub fn heights_in(plan: Plan) -> List<Height> {
  claim every height: Height { result.has(height) == plan.stock.has(height) }

  // These are all the values of Height. Filtering them needs no sort, after which the prover
  // couldn't tell that this returns, and the claims that rest on it would say less.
  tallest_first: [Height; 10] = [9, 8, 7, 6, 5, 4, 3, 2, 1, 0]
  tallest_first.filter(height => plan.stock.has(height))
}

// At first, any pole could be anywhere outside the ring.
fn all_spots(plan: Plan) -> List<Pole> {
  claim every pole: Pole {
    result.has(pole) == (plan.stock.has(pole.height) and plan.allows_pole_on(pole.square))
  }

  squares = plan.squares().filter(square => plan.allows_pole_on(square))
  heights_in(plan).flat_map(height => squares.map(square => Pole { square, height }))
}

// Returns the simplest hint that rules out any of the spots.
fn next_hint(plan: Plan, spots: [Pole], depth: Size) -> Hint? {
  claim if result is some(hint) {
    every poles: List<Pole> {
      if solves(plan, poles) and are_among(poles, spots) { is_spared(poles, hint) }
    }
  }

  claim if result is some(hint) {
    every earlier: List<Hint> {
      if are_left_by(plan, earlier, spots) { is_justified(plan, earlier, hint) }
    }
  }

  if spots.first_where(spot => is_too_tall(plan, spot)) is some(spot) {
    return too_tall_hint(plan, spots, spot.height)
  }

  (needs, height) = try find_demand(plan, spots, depth)
  needed_hint(plan, spots, needs, height)
}

pub fn overshoots(pole: Pole, measurement: Measurement) -> Bool {
  measurement.kind is :roof and pole.lift(measurement.square) > measurement.height
}

// The spots that overshoot the roof height printed on this square, if it has one.
pub fn too_tall_at(plan: Plan, square: Square) -> List<Pole> {
  claim if is_printable(plan) {
    every pole: Pole { result.has(pole) == is_too_tall_at(plan, square, pole) }
  }

  claim never panics
  claim terminates

  measurement = plan.roof_measurement_on(square) else return []
  all_spots(plan).filter(spot => overshoots(spot, measurement))
}

fn is_too_tall(plan: Plan, pole: Pole) -> Bool {
  plan.measurements.any(measurement => overshoots(pole, measurement))
}

fn too_tall_hint(plan: Plan, spots: [Pole], height: Height) -> Hint {
  require spots.any(spot => spot.height == height and is_too_tall(plan, spot))
  claim every poles: List<Pole> {
    if solves(plan, poles) { is_spared(poles, result) }
  }

  claim every earlier: List<Hint> {
    if are_left_by(plan, earlier, spots) { is_justified(plan, earlier, result) }
  }

  ruled_out = spots.filter(spot => spot.height == height and is_too_tall(plan, spot))
  exceeded = plan.measurements.filter(each => ruled_out.any(spot => overshoots(spot, each)))
  Hint { height, squares: ruled_out.map(spot => spot.square), reason: :too_tall(exceeded) }
}

fn holds_up(pole: Pole, need: Measurement) -> Bool { pole.lift(need.square) >= need.height }

fn holds_any(pole: Pole, needs: [Measurement]) -> Bool { needs.any(need => holds_up(pole, need)) }

// Whether the needs take a pole each, because none of the spots holds up two of them.
fn are_separate(needs: [Measurement], spots: [Pole]) -> Bool {
  spots.all(spot => needs.count(need => holds_up(spot, need)) <= 1)
}

fn can_reach(height: Height, needs: [Measurement], spots: [Pole]) -> Bool {
  spots.any(spot => spot.height == height and holds_any(spot, needs))
}

// The height of each pole that has a spot from which it holds up one of the needs.
fn poles_reaching(plan: Plan, needs: [Measurement], spots: [Pole]) -> List<Height> {
  plan.stock.filter(height => can_reach(height, needs, spots))
}

// The spots from which a pole of this height would hold up none of the needs.
fn idle_spots(height: Height, needs: [Measurement], spots: [Pole]) -> List<Pole> {
  spots.filter(spot => spot.height == height and not holds_any(spot, needs))
}

// Returns the hint that the poles of this height are all taken up by the needs, if they are and
// that's news. It trusts nothing about its arguments, so the search that proposes them needs no
// proof.
fn needed_hint(plan: Plan, spots: [Pole], needs: [Measurement], height: Height) -> Hint? {
  claim if result is some(hint) {
    every poles: List<Pole> {
      if solves(plan, poles) and are_among(poles, spots) { is_spared(poles, hint) }
    }
  }

  claim if result is some(hint) {
    every earlier: List<Hint> {
      if are_left_by(plan, earlier, spots) { is_justified(plan, earlier, hint) }
    }
  }

  reaching = poles_reaching(plan, needs, spots)
  is_taken_up = needs.all(need => need.height > 0 and plan.measurements.has(need))
    and are_separate(needs, spots)
    and reaching.size == needs.size
    and can_reach(height, needs, spots)
  if not is_taken_up { return none }

  prove every poles: List<Pole> {
    if solves(plan, poles) and are_among(poles, spots) {
      every pole in poles { pole.height != height or holds_any(pole, needs) }
    }
  } by {
    none_is_idle(plan, poles, spots, needs)
  }

  prove every earlier: List<Hint> {
    if are_left_by(plan, earlier, spots) {
      reaching == plan.stock.filter(other => is_in_reach(plan, earlier, needs, other))
        and reaching.has(height)
    }
  } by {
    reach_is_the_same(plan, earlier, spots, needs)
    prove plan.stock.has(height)
  }

  squares = idle_spots(height, needs, spots).map(spot => spot.square)
  if squares.is_empty() { return none }
  Hint { height, squares, reason: :needed(needs, reaching) }
}

// Searches for needs that take up every pole that can reach them, and the height of one such pole
// that still has idle spots. It prefers the fewest needs, and then the most spots.
fn find_demand(plan: Plan, spots: [Pole], depth: Size) -> (List<Measurement>, Height)? {
  // A group can be reached by all of the poles that reach its members, so a need that has too many
  // is no use in any group.
  all_needs = plan.measurements.filter(need => {
    need.height > 0 and poles_reaching(plan, [need], spots).size <= depth
  })

  // Each group is kept with the position of the first need that may join it.
  var groups: List<(List<Measurement>, Size)> = [([], 0)]
  for size in 1..=depth {
    var larger = List<(List<Measurement>, Size)>()
    var best: (List<Measurement>, Height)? = none, most_idle = 0
    for (group, first) in groups {
      for next in first..all_needs.size {
        needs = copy group + [all_needs[next]]
        if not are_separate(needs, spots) { continue }
        reaching = poles_reaching(plan, needs, spots)
        if reaching.size <= depth { larger.push((needs, next + 1)) }
        if reaching.size != size { continue }

        for height in reaching {
          idle = idle_spots(height, needs, spots).size
          if idle > most_idle { (best, most_idle) = (some((needs, height)), idle) }
        }
      }
    }

    if best is not none { return best }
    groups = larger
  }

  none
}
