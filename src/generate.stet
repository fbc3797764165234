// Makes puzzles, by pitching a tent, measuring all of its roof, and then rubbing out every
// measurement that the hints can do without.
import random { Rng }
import ./canvas { Height, Pole, Square, roof_height }
import ./plan { Extent, Measurement, Plan, is_pitched_on, solves }
import ./puzzle { Puzzle }

// `depth` is how many measurements the hardest step of a solution weighs together.
pub table Tent | columns: Extent | rows: Extent | ring_width: Extent | poles: Size | depth: Size {
  small        | 6               | 6            | 2                  | 3           | 1
  medium       | 7               | 7            | 3                  | 4           | 2
  large        | 9               | 7            | 3                  | 6           | 3
}

// All that it takes to be dealt the same plan again.
pub data PlanId { tent: Tent, number: Int }

pub fn PlanId.title(self) -> Text { "{@tent.name} tent, plan {@number}" }

// The poles that a tent's are drawn from.
table wagon(tent: Tent) -> List<Height> {
  :small  => [6, 5, 4, 3]
  :medium => [7, 6, 5, 5, 4, 4, 3]
  :large  => [8, 7, 6, 6, 5, 5, 4, 4, 3]
}

const min_headroom = 3

// The same tent and number always give the same puzzle. So draw only with the calls whose results
// `stet doc random` promises to keep from one release to the next.
pub fn generate(tent: Tent, number: Int) -> Puzzle {
  claim gives_no_pole_away(result) and has_a_trapeze(result.plan)
  claim result.plan.measurements.count(each => each.kind is :roof) <= 2 * result.plan.stock.size

  var rng = random.stream(number, Int(tent))
  loop {
    if draft(tent, edit rng) is some(puzzle) and is_worth_playing(puzzle, tent) { return puzzle }
  }
}

// No pole of the solution stands on a measured square.
pub spec fn gives_no_pole_away(puzzle: Puzzle) -> Bool {
  every pole in puzzle.answer {
    every each in puzzle.plan.measurements { each.square != pole.square }
  }
}

// There's a trapeze, which is over the ring and needs a height of at least 3.
pub spec fn has_a_trapeze(plan: Plan) -> Bool {
  plan.measurements.any(each => each.kind is :trapeze) and every each in plan.measurements {
    if each.kind is :trapeze { plan.ring.has(each.square) and each.height >= 3 }
  }
}

// It has only a few roof heights, and can't be solved as easily as a smaller tent.
fn is_worth_playing(puzzle: Puzzle, tent: Tent) -> Bool {
  puzzle.plan.measurements.count(each => each.kind is :roof) <= 2 * tent.poles
    and Puzzle.of(puzzle.plan, tent.depth - 1) is none
}

// Returns none if the poles happen to make a poor tent.
fn draft(tent: Tent, edit rng: Rng) -> Puzzle? {
  claim if result is some(puzzle) { gives_no_pole_away(puzzle) and has_a_trapeze(puzzle.plan) }
  claim if result is some(puzzle) { puzzle.plan.stock.size == tent.poles }

  var plan = Plan {
    columns: tent.columns,
    rows: tent.rows,
    ring: choose_ring(tent, edit rng),
    stock: rng.sample(wagon(tent), tent.poles).sorted().reversed(),
    measurements: [],
  }

  poles = pitch(plan, edit rng)
  if not poles.all(pole => is_peak(pole, poles)) { return none }

  trapeze = try hang_trapeze(plan.ring, poles, edit rng)

  // A measurement at the foot of a pole would give that pole away.
  var squares = plan.squares().filter(square => {
    not poles.any(pole => pole.square == square) and not trapeze.any(each => each.square == square)
  })

  rng.shuffle(edit squares)
  plan.measurements =
    trapeze + squares.map(square => Measurement { square, height: roof_height(poles, square) })
  full = try Puzzle.of(plan, tent.depth)

  // The poles that were pitched are a solution, and so they're the only one.
  prove solves(plan, poles)
  prove is_permutation(poles, full.answer)
  prove gives_no_pole_away(full) and has_a_trapeze(full.plan)
  thin_out(full, tent.depth)
}

// A square block, with at least one square between it and each edge.
fn choose_ring(tent: Tent, edit rng: Rng) -> List<Square> {
  width = tent.ring_width
  west = 1 + rng.below(tent.columns - width - 1)
  north = 1 + rng.below(tent.rows - width - 1)
  List.filled_by(width * width, i => Square { column: west + i % width, row: north + i / width })
}

fn pitch(plan: Plan, edit rng: Rng) -> List<Pole> {
  claim is_pitched_on(plan, result) and result.map(pole => pole.height) == plan.stock

  var squares = plan.squares().filter(square => plan.allows_pole_on(square))
  rng.shuffle(edit squares)
  List.filled_by(plan.stock.size, i => Pole { square: squares[i], height: plan.stock[i] })
}

// Whether the pole stands above the canvas that the others would hold up without it.
fn is_peak(pole: Pole, poles: [Pole]) -> Bool {
  poles.all(other => other == pole or other.lift(pole.square) < pole.height)
}

// The trapeze swings along one row of the ring, and needs all the room that there is.
fn hang_trapeze(ring: [Square], poles: [Pole], edit rng: Rng) -> List<Measurement>? {
  claim if result is some(trapeze) {
    not trapeze.is_empty() and every each in trapeze {
      each.kind is :trapeze
        and ring.has(each.square)
        and 3 <= each.height <= roof_height(poles, each.square)
    }
  }

  row = ring[rng.below(ring.size)].row
  span = ring.filter(square => square.row == row)
  height = span.map(square => roof_height(poles, square)).min() else panic("the ring has that row")
  if height < min_headroom { return none }
  span.map(square => Measurement { square, height, kind: :trapeze })
}

// Tries the puzzle without each roof height in turn, and leaves out those that it can spare.
fn thin_out(full: Puzzle, depth: Size) -> Puzzle {
  claim is_thinned_from(result.plan, full.plan)
  claim is_permutation(full.answer, result.answer) by { prove solves(result.plan, full.answer) }

  var puzzle = full, trial = copy full.plan
  for spare in full.plan.measurements.filter(each => each.kind is :roof) {
    invariant is_thinned_from(puzzle.plan, full.plan) and is_thinned_from(trial, full.plan)

    trial.measurements = puzzle.plan.measurements.filter(each => each != spare)
    if Puzzle.of(trial, depth) is some(thinner) { puzzle = thinner }
  }

  puzzle
}

// It's the same plan, but for some roof heights that are left out.
spec fn is_thinned_from(thin: Plan, full: Plan) -> Bool {
  thin == Plan { ..full, measurements: thin.measurements }
    and every each in thin.measurements { full.measurements.has(each) }
    and every each in full.measurements { each.kind is :roof or thin.measurements.has(each) }
}
