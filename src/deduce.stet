// Works out which squares each pole can't stand on. Nothing here is given an answer or the player's
// poles, so a hint can only come from what's printed on the plan.
//
// A *spot* is a square where a pole of some height hasn't been ruled out.
import ./canvas { Height, Pole, Square }
import ./plan { Measurement, Plan, solves }

pub type Reason =
  // From each of the squares, the pole would lift the canvas above one of these measurements.
  | too_tall(List<Measurement>)

// No pole of this height stands on any of these squares.
pub data Hint { height: Height, squares: List<Square>, reason: Reason }

pub fn Hint.rules_out(self, pole: Pole) -> Bool {
  pole.height == @height and @squares.has(pole.square)
}

// Each hint may rely on the ones before it. `spots` is what they leave.
pub data Deduction { hints: List<Hint>, spots: List<Pole> }

// Rules out squares until there's no more to be said.
pub fn deduce(plan: Plan) -> Deduction {
  claim every poles: List<Pole> {
    if solves(plan, poles) {
      are_among(poles, result.spots) and are_spared(poles, result.hints)
    }
  }

  var hints = List<Hint>(), spots = all_spots(plan)
  while next_hint(plan, spots) is some(hint) {
    invariant every poles: List<Pole> {
      if solves(plan, poles) { are_among(poles, spots) and are_spared(poles, hints) }
    }

    spots.retain(spot => not hint.rules_out(spot))
    hints.push(hint)
  }

  Deduction { hints, spots }
}

pub spec fn are_among(poles: [Pole], spots: [Pole]) -> Bool {
  every pole in poles { spots.has(pole) }
}

pub spec fn are_spared(poles: [Pole], hints: [Hint]) -> Bool {
  every hint in hints { is_spared(poles, hint) }
}

pub spec fn is_spared(poles: [Pole], hint: Hint) -> Bool {
  every pole in poles {
    pole.height != hint.height or not hint.squares.has(pole.square)
  }
}

// The different heights that the plan's poles have, tallest first.
pub fn heights_in(plan: Plan) -> List<Height> {
  claim every height: Height { result.has(height) == plan.stock.has(height) }

  tallest_first: [Height; 10] = [9, 8, 7, 6, 5, 4, 3, 2, 1, 0]
  tallest_first.filter(height => plan.stock.has(height))
}

// At first, any pole could be anywhere outside the ring.
fn all_spots(plan: Plan) -> List<Pole> {
  claim every pole: Pole {
    result.has(pole) == (plan.stock.has(pole.height) and plan.allows_pole_on(pole.square))
  }

  squares = plan.squares().filter(square => plan.allows_pole_on(square))
  heights_in(plan).flat_map(height => squares.map(square => Pole { square, height }))
}

fn next_hint(plan: Plan, spots: [Pole]) -> Hint? {
  claim if result is some(hint) {
    every poles: List<Pole> {
      if solves(plan, poles) { is_spared(poles, hint) }
    }
  }

  spot = try spots.first_where(spot => is_too_tall(plan, spot))
  too_tall_hint(plan, spots, spot.height)
}

pub fn overshoots(pole: Pole, measurement: Measurement) -> Bool {
  measurement.kind is :roof and pole.lift(measurement.square) > measurement.height
}

fn is_too_tall(plan: Plan, pole: Pole) -> Bool {
  plan.measurements.any(measurement => overshoots(pole, measurement))
}

fn too_tall_hint(plan: Plan, spots: [Pole], height: Height) -> Hint {
  claim every poles: List<Pole> {
    if solves(plan, poles) { is_spared(poles, result) }
  }

  ruled_out = spots.filter(spot => spot.height == height and is_too_tall(plan, spot))
  exceeded = plan.measurements.filter(each => ruled_out.any(spot => overshoots(spot, each)))
  Hint { height, squares: ruled_out.map(spot => spot.square), reason: :too_tall(exceeded) }
}
