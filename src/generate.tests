import ./exhaustive { all_solutions }

test "a search of every arrangement finds just the one solution" {
  set_time_limit(120s)
  puzzle = generate(each(Tent.all), each(1..=5))
  expect all_solutions(puzzle.plan) == [puzzle.answer]
}

test "any number gives a small puzzle with one solution" (number: Int) {
  puzzle = generate(:small, number)
  expect all_solutions(puzzle.plan) == [puzzle.answer]
}

test "a plan has a ring, a trapeze over it, and only a few roof heights" {
  tent = each(Tent.all)
  plan = generate(tent, each(6..=8)).plan
  trapeze = plan.measurements.filter(each => each.kind is :trapeze)
  expect plan.stock.size == tent.poles and plan.stock.first() != plan.stock.last()
  expect plan.ring.size == tent.ring_width * tent.ring_width
  expect trapeze.size == tent.ring_width
  expect trapeze.all(each => each.square.row == trapeze[0].square.row)
  expect trapeze.all(each => plan.ring.has(each.square) and each.height >= 3)
  expect 0 < plan.measurements.size - trapeze.size <= 2 * tent.poles
  expect plan.measurements.all(each => plan.squares().has(each.square))
}

test "the hardest hint weighs more measurements together in a larger tent" {
  (tent, hardest) = each((Tent.small, 1), (Tent.medium, 2), (Tent.large, 3))
  weighed = generate(tent, 9).hints.map(hint => match hint.reason {
    :too_tall(_) => 0
    :needed(needs, _) => needs.size
  })

  expect weighed.max() == hardest
}

test "a number always gives the same plan, and the next number another" {
  expect generate(:medium, 7).plan == generate(:medium, 7).plan
  expect generate(:medium, 7).plan != generate(:medium, 8).plan
}

test "no roof height can be spared" {
  set_time_limit(120s)
  tent = each(Tent.all)
  plan = generate(tent, each(1..=3)).plan
  for spare in plan.measurements.filter(each => each.kind is :roof) {
    measurements = plan.measurements.filter(each => each != spare)
    expect Puzzle.of(Plan { ..copy plan, measurements }, tent.depth) is none
  }
}

// All that's printed on a plan, on one line.
fn describe(plan: Plan) -> Text {
  ring = plan.ring.map(square => square.name()).sorted()
  measurements = plan.measurements.map(each => each.square.name() + each.label()).sorted()
  "{plan.columns}x{plan.rows}, poles {plan.stock.map(height => "{height}").join(" ")}, "
    + "ring {ring.join(" ")}, {measurements.join(" ")}"
}

// Players pass plan numbers on, so these lines, which the first version dealt, must never change.
// If this fails, put back the generator's draws and choices, and don't write the file again.
const first_dealt: [u8] = embed "golden/plans.txt"

test "a size and a number give the plan that they always have" {
  set_time_limit(120s)
  lines = first_dealt.utf8_lossy().lines()
  line = lines[each(0..lines.size)]
  [size, digits] =
    line.cut(':').0.words().list() else panic("a line starts with a size and a number")
  tent = Tent.from_name(size) else panic("it's a size")
  number = digits.to_int() else panic("it's a number")
  expect "{size} {number}: {describe(generate(tent, number).plan)}" == line
}
