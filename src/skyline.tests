import ./sketches { plan_from, poles_at }

test "the outline is the highest roof in each column" {
  plan = plan_from("32", [". . . . . .", ". . . . . ."])
  expect outline(plan, poles_at("3a1 2f2")) == [36, 24, 12, 0, 12, 24]
}

test "the winch moves a little at a time, up or down, and stops at the target" {
  var shown: List<Int> = [0, 12, 6, 7]
  winch(edit shown, [12, 0, 8, 7])
  expect shown == [4, 8, 8, 7]
}
