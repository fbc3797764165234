// What it takes for a hint's reason to be true, and for t to mark a square. Only claims use these.
// They're worded apart from the code that finds the hints and the marks, and call none of it.
import ./canvas { Height, Pole, Square, drooped }
import ./deduce { Hint }
import ./plan { Measurement, Plan, is_on_ground }

// Each hint follows from what's printed on the plan, and from the hints before it.
pub spec fn are_justified(plan: Plan, hints: [Hint]) -> Bool {
  every position, hint in hints { is_justified(plan, hints[..position], hint) }
}

pub spec fn is_justified(plan: Plan, earlier: [Hint], hint: Hint) -> Bool {
  is_news(plan, earlier, hint) and match hint.reason {
    :too_tall(exceeded) => is_too_tall_for(plan, hint, exceeded)
    :needed(needs, heights) => {
      take_a_pole_each(plan, earlier, needs)
        and are_all_in_reach(plan, earlier, needs, heights)
        and is_needed_elsewhere(hint, needs, heights)
    }
  }
}

// As far as these hints have said, the pole could still stand there.
pub spec fn is_open(plan: Plan, earlier: [Hint], pole: Pole) -> Bool {
  plan.stock.has(pole.height)
    and is_on_ground(plan, pole.square)
    and not plan.ring.has(pole.square)
    and every hint in earlier {
      pole.height != hint.height or not hint.squares.has(pole.square)
    }
}

// It crosses out some square, and none that was already out.
spec fn is_news(plan: Plan, earlier: [Hint], hint: Hint) -> Bool {
  not hint.squares.is_empty() and every square in hint.squares {
    is_open(plan, earlier, Pole { square, height: hint.height })
  }
}

// The cited roof heights are on the plan. From each crossed square the pole would break one of
// them, and each of them accounts for some square.
spec fn is_too_tall_for(plan: Plan, hint: Hint, exceeded: [Measurement]) -> Bool {
  every square in hint.squares {
    any limit in exceeded { breaks(Pole { square, height: hint.height }, limit) }
  }
    and every limit in exceeded {
      plan.measurements.has(limit)
        and any square in hint.squares { breaks(Pole { square, height: hint.height }, limit) }
    }
}

spec fn breaks(pole: Pole, limit: Measurement) -> Bool {
  limit.kind is :roof and drooped(pole, limit.square) > limit.height
}

// It's one of the plan's poles, on the ground and outside the ring, and would lift the roof above a
// height that's printed on the `measured` square.
pub spec fn is_too_tall_at(plan: Plan, measured: Square, pole: Pole) -> Bool {
  is_open(plan, [], pole)
    and any limit in plan.measurements { limit.square == measured and breaks(pole, limit) }
}

pub spec fn supports(pole: Pole, need: Measurement) -> Bool {
  drooped(pole, need.square) >= need.height
}

// The needs are on the plan and above the ground, and no one pole can still hold up two of them.
spec fn take_a_pole_each(plan: Plan, earlier: [Hint], needs: [Measurement]) -> Bool {
  every need in needs { plan.measurements.has(need) and need.height > 0 } and every pole: Pole {
    if is_open(plan, earlier, pole) { needs.count(need => supports(pole, need)) <= 1 }
  }
}

// The cited poles are just those that can still hold up any of the needs, with both of a pair.
spec fn are_all_in_reach(
  plan: Plan,
  earlier: [Hint],
  needs: [Measurement],
  heights: [Height],
) -> Bool {
  heights == plan.stock.filter(height => is_in_reach(plan, earlier, needs, height))
}

pub spec fn is_in_reach(plan: Plan, earlier: [Hint], needs: [Measurement], height: Height) -> Bool {
  any pole: Pole {
    pole.height == height
      and is_open(plan, earlier, pole)
      and any need in needs { supports(pole, need) }
  }
}

// There's no pole to spare, and from a crossed square this one would hold up none of the needs.
spec fn is_needed_elsewhere(hint: Hint, needs: [Measurement], heights: [Height]) -> Bool {
  heights.size == needs.size and heights.has(hint.height) and every square in hint.squares {
    every need in needs { not supports(Pole { square, height: hint.height }, need) }
  }
}
