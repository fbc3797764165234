import ./sketches { at, poles_at }

fn roof_rows(poles: [Pole], columns: Int, rows: Int) -> List<Text> {
  List.filled_by(rows, row => {
    List.filled_by(columns, column => "{roof_height(poles, Square { column, row })}").join("")
  })
}

test "the canvas drops one unit a square, and then lies on the ground" {
  expect roof_rows(poles_at("3c2"), 7, 4) == ["0121000", "1232100", "0121000", "0010000"]
}

test "the highest support wins, even over a shorter pole's own square" {
  expect roof_rows(poles_at("4a1 3f1"), 7, 2) == ["4321232", "3210121"]
  expect roof_rows(poles_at("1b1 5a1"), 7, 1) == ["5432100"]
}

test "with no poles, the canvas lies on the ground" { expect roof_rows([], 2, 1) == ["00"] }

test "a square is named by its column and its row" {
  expect Square { column: 2, row: 3 }.name() == "c4" and at("i9").name() == "i9"
}
