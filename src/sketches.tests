// Short ways for tests to write squares, poles and plans.
import ./canvas { Pole, Square }
import ./plan { Measurement, Plan }
import ./puzzle { Puzzle }

// Reads a name such as "c4".
pub fn at(name: Str) -> Square {
  Square { column: Int(name[0] - 'a'), row: Int(name[1] - '1') }
}

// Reads heights and their squares, such as "5c4 3a1".
pub fn poles_at(sketch: Str) -> List<Pole> {
  sketch.words().map(word => Pole { square: at(word[1..]), height: Int(word[0] - '0') })
}

// Reads a plan from the heights of its poles, such as "533", and its rows. Each square is a word:
// "." is bare, "o" is in the ring, "3" is a roof height and "t3" is the trapeze, over the ring.
pub fn plan_from(stock: Str, rows: [Str]) -> Plan {
  var ring = List<Square>(), measurements = List<Measurement>()
  for row, line in rows {
    for column, word in line.words().list() {
      square = Square { column, row }
      if word[0] is 'o' | 't' { ring.push(square) }
      if word.trim_prefix("t").to_int() is some(height) {
        kind: plan.Kind = if word[0] == 't' { :trapeze } else { :roof }
        measurements.push(Measurement { square, height, kind })
      }
    }
  }

  Plan {
    columns: rows[0].words().count(),
    rows: rows.size,
    ring,
    stock: stock.bytes.map(digit => Int(digit - '0')),
    measurements,
  }
}

// A puzzle that's small enough to follow by hand. Its answer is "4d1 2b3 2f3".
pub fn sample_puzzle() -> Puzzle {
  rows = [
    "1 . 3  . 3 .",
    ". . o t3 . .",
    "1 . .  . . .",
    "0 1 .  . 0 1",
  ]
  Puzzle.of(plan_from("422", rows), 2) else panic("the sample has one solution")
}
