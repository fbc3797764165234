// Short ways for tests to write squares and poles.
import ./canvas { Pole, Square }

// Reads a name such as "c4".
pub fn at(name: Str) -> Square {
  Square { column: Int(name[0] - 'a'), row: Int(name[1] - '1') }
}

// Reads heights and their squares, such as "5c4 3a1".
pub fn poles_at(sketch: Str) -> List<Pole> {
  sketch.words().map(word => Pole { square: at(word[1..]), height: Int(word[0] - '0') })
}
