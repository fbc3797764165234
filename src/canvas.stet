// Squares, poles, and how the canvas hangs from them.

// A height is printed as one digit, and a column or a row is named by one character.
pub type Height = Int where 0 <= it <= 9
pub type Coordinate = Int where 0 <= it <= 8

// Columns count from the west, and rows from the north.
pub data Square { column: Coordinate, row: Coordinate }

pub data Pole { square: Square, height: Height }

// The name that the plan's edges give a square, such as "c4".
pub fn Square.name(self) -> Text { "{column_name(@column)}{@row + 1}" }

pub fn column_name(column: Coordinate) -> Str { "abcdefghi"[column..=column] }

// Counts steps along rows and columns, so a diagonal neighbour is two squares away.
pub fn Square.distance_to(self, other: Square) -> Int {
  (@column - other.column).abs() + (@row - other.row).abs()
}

// The height that this pole alone gives the canvas over a square.
pub fn Pole.lift(self, square: Square) -> Height {
  claim result == max(0, drooped(self, square))

  max(0, @height - @square.distance_to(square))
}

// The pole's height, less one unit for each square of the way. Far off, this is below the ground.
pub spec fn drooped(pole: Pole, square: Square) -> Int {
  columns = max(pole.square.column, square.column) - min(pole.square.column, square.column)
  rows = max(pole.square.row, square.row) - min(pole.square.row, square.row)
  pole.height - columns - rows
}

// The height of the roof over a square, where the highest support wins. Being a Height, it is never
// below the ground.
pub fn roof_height(poles: [Pole], square: Square) -> Height {
  claim every pole in poles { result >= drooped(pole, square) }
  claim result == 0 or any pole in poles { result == drooped(pole, square) }

  var highest: Height = 0
  for pole in poles { highest = max(highest, pole.lift(square)) }
  highest
}

// The canvas never tears: from one square to the next, it rises or falls by one unit at most.
pub proof fn roof_has_no_cliffs(poles: [Pole], here: Square, next: Square) {
  require here.distance_to(next) == 1
  claim roof_height(poles, here) - roof_height(poles, next) <= 1
}
