// A plan that's fit to be played.
import ./canvas { Pole }
import ./deduce { Hint, are_among, are_spared, is_ruled_out }
import ./plan { Plan, is_printable, solves }
import ./reasons { are_justified }

pub type Puzzle {
  pub readonly plan: Plan,
  pub readonly hints: List<Hint>,
  pub readonly answer: List<Pole>,
}
  // The screen has a place for every square and measurement that the hints and the win depend on.
  claim is_printable(@plan)
  // There's a solution, and any other is the same but for the order of its poles. A pole is just a
  // height on a square, so swapping equal poles makes no new solution.
  claim solves(@plan, @answer)
  claim every poles: List<Pole> {
    if solves(@plan, poles) { is_permutation(poles, @answer) }
  }
  // What each hint gives as its reason is true, and accounts for all that it rules out.
  claim are_justified(@plan, @hints)
  // The hints never rule out a pole's own square, and between them they rule out all the others.
  claim are_spared(@answer, @hints)
  claim every pole: Pole {
    if @plan.stock.has(pole.height) and @plan.allows_pole_on(pole.square) {
      @answer.has(pole) or is_ruled_out(pole, @hints)
    }
  }

// Returns none unless the plan can be printed, and hints of this depth are enough to solve it.
pub fn Puzzle.of(plan: Plan, depth: Size) -> Puzzle? {
  claim if result is some(puzzle) { puzzle.plan == plan }

  if not plan.can_be_printed() { return none }

  deduction = deduce.deduce(plan, depth)
  answer = deduction.spots
  if not plan.is_solved_by(answer) { return none }

  prove every poles: List<Pole> {
    if solves(plan, poles) { is_permutation(poles, answer) }
  } by {
    fills_every_spot(plan, poles, answer)
  }

  Puzzle { plan, hints: deduction.hints, answer }
}

// Solutions are all of one size, so one can't be just a part of another.
proof fn fills_every_spot(plan: Plan, poles: [Pole], spots: [Pole]) {
  require solves(plan, poles), solves(plan, spots), are_among(poles, spots)
  claim is_permutation(poles, spots)

  permutation_size(poles.map(pole => pole.height), plan.stock)
  permutation_size(spots.map(pole => pole.height), plan.stock)
  pigeonhole(poles, pole => pole, spots)
}
