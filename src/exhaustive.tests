// A slow solver that tries every arrangement. It's written from SPEC.md and README.md, and shares
// no function with the program.
import ./canvas { Height, Pole, Square }
import ./plan { Plan }

pub fn roof_over(poles: [Pole], square: Square) -> Int {
  var roof = 0
  for pole in poles {
    away = (pole.square.column - square.column).abs() + (pole.square.row - square.row).abs()
    if pole.height - away > roof { roof = pole.height - away }
  }

  roof
}

// Tries the next pole on each square from `first` on.
fn search(plan: Plan, heights: [Height], first: Int, edit poles: List<Pole>) -> List<List<Pole>> {
  // More poles can only raise the roof, so there's no mending one that's already too high.
  if plan.measurements.any(
    each => each.kind is :roof and roof_over(poles, each.square) > each.height
  ) {
    return []
  }

  height = heights.first() else {
    is_high_enough = plan.measurements.all(each => roof_over(poles, each.square) >= each.height)
    return if is_high_enough { [copy poles] } else { [] }
  }

  var found = List<List<Pole>>()
  for index in first..plan.columns * plan.rows {
    square = Square { column: index % plan.columns, row: index / plan.columns }
    if plan.ring.has(square) or poles.any(pole => pole.square == square) { continue }
    poles.push(Pole { square, height })

    // Equal poles go in reading order, so that swapping them isn't counted.
    next_first = if heights.get(1) == some(height) { index + 1 } else { 0 }
    found.append(search(plan, heights[1..], next_first, edit poles))
    _ = poles.pop()
  }

  found
}

pub fn all_solutions(plan: Plan) -> List<List<Pole>> {
  var poles = List<Pole>()
  search(plan, plan.stock.sorted().reversed(), 0, edit poles)
}
