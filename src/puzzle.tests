import ./canvas { Square, roof_height }
import ./exhaustive { all_solutions }
import ./plan { Measurement }
import ./sketches { at, plan_from, poles_at }

test "a plan with one solution is a puzzle, even if it has equal poles" {
  puzzle = Puzzle.of(plan_from("22", ["1 . . . . . 1"]), 2) else panic("it has one solution")
  expect puzzle.answer == poles_at("2b1 2f1") and all_solutions(puzzle.plan) == [puzzle.answer]
}

test "a plan with two solutions isn't a puzzle, and nor is one with none" {
  expect all_solutions(plan_from("2", [". 1 ."])).size == 2
  expect Puzzle.of(plan_from("2", [". 1 ."]), 3) is none
  expect all_solutions(plan_from("2", [". 3 ."])).is_empty()
  expect Puzzle.of(plan_from("2", [". 3 ."]), 3) is none
}

test "a plan isn't a puzzle if a part of it couldn't be printed" {
  var ground = plan_from("2", ["1 . ."])
  expect Puzzle.of(ground, 1) is not none

  // Each of these agrees with the solution, which is a pole on b1.
  each(
    ground.measurements.push(Measurement { square: at("a1"), height: 1, kind: :trapeze }),
    ground.measurements.push(Measurement { square: at(each("d1", "a2")), height: 0 }),
    ground.ring.push(at(each("d1", "a2"))),
  )
  expect all_solutions(ground) == [poles_at("2b1")] and Puzzle.of(ground, 1) is none
}

test "a puzzle has no more rows than the screen has room for" {
  rows = ["1", ".", ".", ".", ".", ".", ".", "."]
  expect Puzzle.of(plan_from("2", rows[..7]), 1) is not none
  expect Puzzle.of(plan_from("2", rows), 1) is none
}

type Near = Int where 0 <= it <= 3
type Short = Int where 1 <= it <= 4
data Probe { column: Near, row: Near, is_trapeze: Bool }

// The plans are measured from real tents, since few others would have a solution.
test "the hints agree with a search of every arrangement" (
  planted: [(Near, Near, Short); 3],
  probes: List<Probe>,
) {
  poles = planted.map(((column, row, height)) => Pole { square: Square { column, row }, height })
  measurements = probes.first_items(16).map(probe => {
    square = Square { column: probe.column, row: probe.row }
    kind: plan.Kind = if probe.is_trapeze { :trapeze } else { :roof }
    Measurement { square, height: roof_height(poles, square), kind }
  })

  ground = Plan {
    columns: 4,
    rows: 4,
    ring: [],
    stock: poles.map(pole => pole.height),
    measurements,
  }

  solutions = all_solutions(ground)
  for hint in deduce.deduce(ground, 3).hints {
    expect not hint.squares.is_empty()
    expect solutions.all(solution => not solution.any(pole => hint.rules_out(pole)))
  }

  // A puzzle has one measurement on a square at most.
  by_square = Map.of(ground.measurements, each => (each.square, each))
  printed = Plan { ..copy ground, measurements: by_square.values() }
  if Puzzle.of(printed, 3) is some(puzzle) { expect all_solutions(printed) == [puzzle.answer] }
}
