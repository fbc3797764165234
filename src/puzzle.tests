import ./canvas { Square, roof_height }
import ./exhaustive { all_solutions }
import ./plan { Measurement }
import ./sketches { plan_from, poles_at }

test "a plan with one solution is a puzzle, even if it has equal poles" {
  puzzle = Puzzle.of(plan_from("22", ["1 . . . . . 1"]), 2) else panic("it has one solution")
  expect puzzle.answer == poles_at("2b1 2f1") and all_solutions(puzzle.plan) == [puzzle.answer]
}

test "a plan with two solutions isn't a puzzle, and nor is one with none" {
  expect all_solutions(plan_from("2", [". 1 ."])).size == 2
  expect Puzzle.of(plan_from("2", [". 1 ."]), 3) is none
  expect all_solutions(plan_from("2", [". 3 ."])).is_empty()
  expect Puzzle.of(plan_from("2", [". 3 ."]), 3) is none
}

type Near = Int where 0 <= it <= 3
type Short = Int where 1 <= it <= 4
data Probe { column: Near, row: Near, is_trapeze: Bool }

// The plans are measured from real tents, since few others would have a solution.
test "the hints agree with a search of every arrangement" (
  planted: [(Near, Near, Short); 3],
  probes: List<Probe>,
) {
  poles = planted.map(((column, row, height)) => Pole { square: Square { column, row }, height })
  measurements = probes.first_items(16).map(probe => {
    square = Square { column: probe.column, row: probe.row }
    kind: plan.Kind = if probe.is_trapeze { :trapeze } else { :roof }
    Measurement { square, height: roof_height(poles, square), kind }
  })

  ground = Plan {
    columns: 4,
    rows: 4,
    ring: [],
    stock: poles.map(pole => pole.height),
    measurements,
  }

  solutions = all_solutions(ground)
  for hint in deduce.deduce(ground, 3).hints {
    expect not hint.squares.is_empty()
    expect solutions.all(solution => not solution.any(pole => hint.rules_out(pole)))
  }

  if Puzzle.of(ground, 3) is some(puzzle) { expect solutions == [puzzle.answer] }
}
