import ./sketches { at, poles_at, sample_puzzle }

fn after_placing(sketch: Str) -> Game {
  var game = Game.new(sample_puzzle())
  for pole in poles_at(sketch) { _ = game.place(pole) }
  game
}

test "the game is won when the last pole is in its place, and not before" {
  expect not after_placing("4d1 2b3").is_won() and not after_placing("4d1 2b3 2f2").is_won()
  expect after_placing(each("4d1 2b3 2f3", "2f3 4d1 2b3")).is_won()
}

test "a pole is refused in the ring, off the ground, or if it wasn't given" {
  expect after_placing(each("4c2", "4d2", "4g1", "4a5")) fails :not_allowed_there
  expect after_placing("3a1") fails :no_such_pole
}

test "the only pole of its height moves, but one of a pair has to be taken down first" {
  expect after_placing("4a1 4b1").poles == poles_at("4b1")
  expect after_placing("2a1 2b1 2c1") fails :all_in_use

  var game = after_placing("2a1 2b1")
  expect game.take_down(at("a1"))
  expect game.poles == poles_at("2b1") and game.spare(2) == 1
}

test "one of a pair goes up beside the other, and only when it's asked for" {
  expect after_placing("2a1").poles == poles_at("2a1")
  expect after_placing("2a1 4f1 2b1").poles == poles_at("2a1 4f1 2b1")
}

test "a pole takes the place of the one on its square" {
  game = after_placing("2a1 4a1")
  expect game.poles == poles_at("4a1") and game.spare(2) == 2 and game.spare(4) == 0
  expect after_placing("2a1 2b1 2a1") == after_placing("2a1 2b1")
}

test "the hints are the same wherever the player has put poles, and they end at the answer" {
  var game = after_placing(each("", "4a4 2f1", "4d1 2b3")), hints = List<Hint>()
  expect game.squares_left(4).size == 22
  while game.take_hint() is some(hint) { hints.push(hint) }
  expect hints == deduce.deduce(game.puzzle.plan, 2).hints
  expect game.squares_left(4) == [at("d1")] and game.squares_left(2) == [at("b3"), at("f3")]
}

test "a roof height is pencilled in for every pole, outside the ring and under poles too" {
  var game = after_placing("4a1")
  expect game.pencil_in(at("a1")) and game.poles == poles_at("4a1")
  expect game.pencil_marks == Set.of(poles_at("4a1 4b1 4c1 4a2 4b2 4a3 2a1"))

  before = copy game
  expect not game.pencil_in(at(each("a1", "c1", "b1", "d2", "g1"))) and game == before
}

test "undoing that leaves the marks that were there before it" {
  var game = after_placing("")
  expect game.toggle_mark(poles_at("4b1")[0]) and game.pencil_in(at("c1"))
  expect game.pencil_in(at("a1"))
  after = copy game
  expect game.undo() == Move.pencil_in(at("a1"))
  expect game.pencil_marks == Set.of(poles_at("4b1 4c1"))
  expect game.redo() == Move.pencil_in(at("a1")) and game == after
}
