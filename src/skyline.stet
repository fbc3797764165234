// The tent's outline from the south, which follows the real roof a little at a time.
import ./canvas { Height, Pole, Square, roof_height }
import ./plan { Plan }

// The outline is measured in eighths of a row on the screen, and a unit of height takes 1.5 rows.
pub const eighths_per_unit = 12
const eighths_per_step = 4

// The highest that the roof is in each column of the plan, in eighths.
pub fn outline(plan: Plan, poles: [Pole]) -> List<Int> {
  List.filled_by(plan.columns, column => {
    var highest: Height = 0
    for row in 0..plan.rows {
      highest = max(highest, roof_height(poles, Square { column, row }))
    }

    highest * eighths_per_unit
  })
}

// Raises or lowers each column by one step toward the target.
pub fn winch(edit shown: [Int], target: [Int]) {
  require shown.size == target.size

  for column, height in target {
    shown[column] += (height - shown[column]).clamp(-eighths_per_step, eighths_per_step)
  }
}
