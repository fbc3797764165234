import ./sketches { at, plan_from, poles_at }

fn names(squares: [Square]) -> Text { squares.map(square => square.name()).join(" ") }

test "a pole is ruled out where it would lift the canvas above a measurement" {
  plan = plan_from("43", ["2 . . . ."])
  hints = deduce(plan, 0).hints
  expect hints.map(hint => hint.height) == [4, 3]
  expect names(hints[0].squares) == "a1 b1" and names(hints[1].squares) == "a1"
  expect hints[0].reason == :too_tall([Measurement { square: at("a1"), height: 2 }])
}

test "a hint names only the measurements that it needs" {
  hints = deduce(plan_from("33", ["0 . . . . 3"]), 0).hints
  expect hints[0].reason == :too_tall([Measurement { square: at("a1"), height: 0 }])
}

test "the ring has no spots, and no pole is too tall for the trapeze" {
  expect deduce(plan_from("55", [". t1 o ."]), 0)
    == Deduction { hints: [], spots: poles_at("5a1 5d1") }
}

test "the only pole that can hold up a measurement has to" {
  deduction = deduce(plan_from("41", ["2 . . . ."]), 1)
  hint = deduction.hints[1]
  expect hint.height == 4 and names(hint.squares) == "d1 e1"
  expect hint.reason == :needed([Measurement { square: at("a1"), height: 2 }], [4])
  expect deduction.spots.filter(spot => spot.height == 4) == poles_at("4c1")
}

test "the trapeze needs holding up too" {
  expect deduce(plan_from("4", ["t2 . . . ."]), 1).spots == poles_at("4b1 4c1")
}

test "a measurement of 0 needs no pole" {
  expect deduce(plan_from("2", ["0 . . . ."]), 1).spots == poles_at("2c1 2d1 2e1")
}

test "equal poles are placed by weighing two measurements together" {
  plan = plan_from("22", ["1 . . . . . 1"])
  expect deduce(plan, 1).spots.size == 5
  expect deduce(plan, 2).spots == poles_at("2b1 2f1")
}

test "a simpler hint comes first, even if a harder one could be given" {
  plan = plan_from("422", ["3 . . . . . . . .", ". . . . . . . . .", ". . . . 1 . . . 1"])
  weighed = deduce(plan, 3).hints.map(hint => match hint.reason {
    :too_tall(_) => 0
    :needed(needs, _) => needs.size
  })

  expect weighed == [0, 0, 1, 2]
}

test "two measurements that one pole could hold up don't tie down two" {
  expect deduce(plan_from("22", ["1 . 1 . . ."]), 2).spots == poles_at("2b1 2d1 2e1 2f1")
}
