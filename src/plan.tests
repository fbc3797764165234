import ./sketches { at, plan_from, poles_at }

test "a roof height has to be met exactly" {
  measurement = Measurement { square: at("a1"), height: 2 }
  expect measurement.fit(poles_at("4d1")) == :too_low
  expect measurement.fit(poles_at("4c1")) == :met
  expect measurement.fit(poles_at("4c1 4b1")) == :too_high
}

test "the trapeze only needs enough room" {
  trapeze = Measurement { square: at("a1"), height: 2, kind: :trapeze }
  expect trapeze.fit(poles_at("4d1")) == :too_low
  expect trapeze.fit(poles_at(each("4c1", "4b1"))) == :met
}

test "a measurement of 0 is met by any pole that's far enough away" {
  expect Measurement { square: at("a1"), height: 0 }.fit(poles_at(each("2c1", "2i9"))) == :met
}

fn strip() -> Plan { plan_from("311", ["2 . t2 . . ."]) }

test "a solution can list its poles in any order" {
  expect strip().is_solved_by(poles_at(each("3b1 1e1 1f1", "1f1 3b1 1e1")))
}

test "each rule can spoil a solution by itself" {
  expect not strip().is_solved_by(poles_at("3b1 1e1"))  // a pole is left over
  expect not strip().is_solved_by(poles_at("3b1 1d1 1e1 1f1"))  // a pole too many
  expect not strip().is_solved_by(poles_at("3b1 1e1 2f1"))  // a pole that wasn't given
  expect not strip().is_solved_by(poles_at("3b1 1e1 1e1"))  // two on one square
  expect not strip().is_solved_by(poles_at("3b1 1e1 1c1"))  // one in the ring
  expect not strip().is_solved_by(poles_at(each("3b1 1e1 1g1", "3b1 1e1 1f2")))  // off the ground
  expect not strip().is_solved_by(poles_at("3d1 1e1 1f1"))  // the roof is too low
  expect not plan_from("3", ["2 . t3"]).is_solved_by(poles_at("3b1"))  // no room for the trapeze
}
