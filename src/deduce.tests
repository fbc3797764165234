import ./sketches { at, plan_from, poles_at }

fn names(squares: [Square]) -> Text { squares.map(square => square.name()).join(" ") }

test "a pole is ruled out where it would lift the canvas above a measurement" {
  plan = plan_from("43", ["2 . . . ."])
  hints = deduce(plan).hints
  expect hints.map(hint => hint.height) == [4, 3]
  expect names(hints[0].squares) == "a1 b1" and names(hints[1].squares) == "a1"
  expect hints[0].reason == :too_tall([Measurement { square: at("a1"), height: 2 }])
}

test "a hint names only the measurements that it needs" {
  hints = deduce(plan_from("33", ["0 . . . . 3"])).hints
  expect hints[0].reason == :too_tall([Measurement { square: at("a1"), height: 0 }])
}

test "the ring has no spots, and no pole is too tall for the trapeze" {
  expect deduce(plan_from("55", [". t1 o ."]))
    == Deduction { hints: [], spots: poles_at("5a1 5d1") }
}
