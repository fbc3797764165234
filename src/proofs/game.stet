part of game

// Taking poles down leaves no more of a height, and fewer if it takes one of that height.
proof fn filter_counts_fewer(poles: [Pole], keeps: fn(Pole) -> Bool, height: Height) {
  claim poles.filter(keeps).count(pole => pole.height == height)
    <= poles.count(pole => pole.height == height)
  claim if (any pole in poles { pole.height == height and not keeps(pole) }) {
    poles.filter(keeps).count(pole => pole.height == height)
      < poles.count(pole => pole.height == height)
  }
}

spec fn have_same_moves(one: [Step], other: [Step]) -> Bool {
  one.size == other.size and every i in 0..one.size { one[i].move == other[i].move }
}

// From an empty ground, the same moves give the same steps and poles.
proof fn same_past(plan: Plan, one: [Step], poles: [Pole], other: [Step], other_poles: [Pole]) {
  require leads_to(plan, one, poles),
    leads_to(plan, other, other_poles),
    have_same_moves(one, other)
  claim one == other and poles == other_poles

  if one.size > 0 {
    last = one.size - 1
    same_past(plan, one[..last], one[last].poles, other[..last], other[last].poles)
  }
}

// From one position, the same moves give the same steps to redo.
proof fn same_future(plan: Plan, done: [Step], poles: [Pole], one: [Step], other: [Step]) {
  require goes_on_from(plan, done, one, poles),
    goes_on_from(plan, done, other, poles),
    have_same_moves(one, other)
  claim one == other

  if one.size > 0 {
    last = one.size - 1
    same_future(
      plan,
      done + [Step { ..one[last], poles }],
      one[last].poles,
      one[..last],
      other[..last],
    )
  }
}
