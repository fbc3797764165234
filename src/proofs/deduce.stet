part of deduce

// In a solution, needs that are separate keep as many poles busy as there are needs.
proof fn takes_a_pole_each(poles: [Pole], needs: [Measurement]) {
  require every need in needs {
    any pole in poles { holds_up(pole, need) }
  }

  require every pole in poles { needs.count(need => holds_up(pole, need)) <= 1 }
  claim poles.count(pole => any need in needs { holds_up(pole, need) }) >= needs.size

  if needs.size > 0 {
    rest = needs[1..]
    prove every pole in poles {
      if holds_up(pole, needs[0]) {
        every need in rest { not holds_up(pole, need) }
      }
    }

    takes_a_pole_each(poles, rest)

    // The pole that holds up the first need is one more than those that hold up the rest.
    counts_fewer(
      poles,
      pole => any need in rest { holds_up(pole, need) },
      pole => any need in needs { holds_up(pole, need) },
    )
  }
}

// A test that passes some item more than another does has the higher count.
proof fn counts_fewer(poles: [Pole], narrow: fn(Pole) -> Bool, wide: fn(Pole) -> Bool) {
  require every pole in poles { wide(pole) or not narrow(pole) }
  claim poles.count(narrow) <= poles.count(wide)
  claim if (any pole in poles { wide(pole) and not narrow(pole) }) {
    poles.count(narrow) < poles.count(wide)
  }
}

// If no more poles can reach the needs than there are needs, none of those poles can be spared.
proof fn none_is_idle(plan: Plan, poles: List<Pole>, spots: [Pole], needs: [Measurement]) {
  require solves(plan, poles), are_among(poles, spots), are_separate(needs, spots)
  require every need in needs { need.height > 0 and plan.measurements.has(need) }
  require plan.stock.count(height => can_reach(height, needs, spots)) == needs.size
  claim every pole in poles {
    holds_any(pole, needs) or not can_reach(pole.height, needs, spots)
  }

  takes_a_pole_each(poles, needs)
  permutation_sum(
    poles.map(pole => pole.height),
    plan.stock,
    height => Int(can_reach(height, needs, spots)),
  )
  counts_fewer(
    poles,
    pole => any need in needs { holds_up(pole, need) },
    pole => can_reach(pole.height, needs, spots),
  )
}

// The poles that reach the needs from the spots are those that the earlier hints leave in reach.
proof fn reach_is_the_same(plan: Plan, earlier: [Hint], spots: [Pole], needs: [Measurement]) {
  require are_left_by(plan, earlier, spots), every need in needs { need.height > 0 }
  claim plan.stock.filter(height => can_reach(height, needs, spots))
    == plan.stock.filter(height => is_in_reach(plan, earlier, needs, height))

  filter_same(
    plan.stock,
    height => can_reach(height, needs, spots),
    height => is_in_reach(plan, earlier, needs, height),
  )
}
