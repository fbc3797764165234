// A ground plan, which is all that the crew is given, and what it takes to solve one.
import ./canvas { Height, Pole, Square, roof_height }

pub type Extent = Int where 1 <= it <= 9

// The screen has room for this many rows of squares.
pub const max_rows = 7

// A `roof` height has to be met exactly. Over the `trapeze`, the roof may also be higher.
pub type Kind = roof | trapeze

pub data Measurement { square: Square, height: Height, kind: Kind = :roof }

pub data Plan {
  columns: Extent,
  rows: Extent,
  ring: List<Square>,
  // The height of each pole that has to be placed.
  stock: List<Height>,
  measurements: List<Measurement>,
}

// How the plan prints it.
pub fn Measurement.label(self) -> Text {
  match @kind {
    :roof => "={@height}"
    :trapeze => "≥{@height}"
  }
}

// How the roof over a square compares with what the plan asks for there.
pub type Fit = too_low | met | too_high

pub fn Measurement.fit(self, poles: [Pole]) -> Fit {
  claim (result is :too_low) == (roof_height(poles, @square) < @height)
  claim (result is :too_high) == (@kind is :roof and roof_height(poles, @square) > @height)

  roof = roof_height(poles, @square)
  if roof < @height { return :too_low }
  if roof > @height and @kind is :roof { return :too_high }
  :met
}

fn Plan.has_square(self, square: Square) -> Bool { square.column < @columns and square.row < @rows }

// Whether the square is on the ground, and outside the ring.
pub fn Plan.allows_pole_on(self, square: Square) -> Bool {
  claim result == is_pitched_on(self, [Pole { square, height: 1 }])

  @has_square(square) and not @ring.has(square)
}

// Whether the cursor can be on this pole's square, with a pole of its height in hand.
pub fn Plan.can_point_at(self, pole: Pole) -> Bool {
  claim result == (is_on_ground(self, pole.square) and @stock.has(pole.height))

  @has_square(pole.square) and @stock.has(pole.height)
}

// The roof height that's printed on a square. The trapeze's height isn't one.
pub fn Plan.roof_measurement_on(self, square: Square) -> Measurement? {
  claim match result {
    some(found) => @measurements.has(found) and found.square == square and found.kind is :roof
    none => every each in @measurements { each.square != square or each.kind is :trapeze }
  }

  @measurements.first_where(each => each.square == square and each.kind is :roof)
}

// Every square of the ground, in reading order.
pub fn Plan.squares(self) -> List<Square> {
  claim every square: Square {
    result.has(square) == (square.column < @columns and square.row < @rows)
  }

  claim result.all_distinct(square => square)

  var squares = List<Square>()
  for row in 0..@rows {
    invariant squares.all_distinct(square => square)
      and every square in squares { square.row < row }

    for column in 0..@columns { squares.push(Square { column, row }) }
  }

  squares
}

// A printed plan has room for one measurement on each square, and for nothing off the ground.
pub spec fn is_printable(plan: Plan) -> Bool {
  plan.rows <= max_rows
    and plan.measurements.all_distinct(each => each.square)
    and every each in plan.measurements { is_on_ground(plan, each.square) }
    and every square in plan.ring { is_on_ground(plan, square) }
}

pub spec fn is_on_ground(plan: Plan, square: Square) -> Bool {
  square.column < plan.columns and square.row < plan.rows
}

pub fn Plan.can_be_printed(self) -> Bool {
  claim result == is_printable(self)

  measured = @measurements.map(each => each.square)
  @rows <= max_rows
    and are_apart(measured)
    and measured.all(square => @has_square(square))
    and @ring.all(square => @has_square(square))
}

// The poles stand where poles may, and no two are on one square.
pub spec fn is_pitched_on(plan: Plan, poles: [Pole]) -> Bool {
  poles.all_distinct(pole => pole.square) and every pole in poles {
    is_on_ground(plan, pole.square) and not plan.ring.has(pole.square)
  }
}

// The rules of the puzzle.
pub spec fn solves(plan: Plan, poles: [Pole]) -> Bool {
  is_pitched_on(plan, poles)
    and is_permutation(poles.map(pole => pole.height), plan.stock)
    and every measurement in plan.measurements {
      match measurement.kind {
        :roof => roof_height(poles, measurement.square) == measurement.height
        :trapeze => roof_height(poles, measurement.square) >= measurement.height
      }
    }
}

pub fn Plan.is_solved_by(self, poles: [Pole]) -> Bool {
  claim result == solves(self, poles)

  heights = poles.map(pole => pole.height)
  (heights + @stock).all(height => count_height(heights, height) == count_height(@stock, height))
    and poles.all(pole => @allows_pole_on(pole.square))
    and are_apart(poles.map(pole => pole.square))
    and @measurements.all(measurement => measurement.fit(poles) is :met)
}

// A list's own `count_of` is a spec function, which only claims can call. This one runs.
pub fn count_height(heights: [Height], height: Height) -> Size {
  claim result == heights.count_of(height)

  heights.count(other => other == height)
}

fn are_apart(squares: [Square]) -> Bool {
  claim result == squares.all_distinct(square => square)

  for index, square in squares {
    if squares[..index].has(square) { return false }
  }

  true
}
