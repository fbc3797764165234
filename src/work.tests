import codec
import ./sketches { at, poles_at, sample_puzzle }

const id = PlanId { tent: :small, number: 1 }

fn pole(sketch: Str) -> Pole { poles_at(sketch)[0] }

// With few poles, the moves often meet. In the sample, c2 is in the ring, g1 is off the ground and
// there's no 3. The first three are its answer.
const poles = ["4d1", "2b3", "2f3", "4b3", "2a1", "2c2", "4g1", "3a1"]

// As many squares to pencil in. All but the last two have a roof height.
const squares = ["a1", "c1", "a3", "a4", "b4", "f4", "d2", "g1"]

type Which = Int where 0 <= it < poles.size

type Action =
  | place(Which)
  | take_down(Which)
  | mark(Which)
  | take_all_down
  | pencil_in(Which)
  | undo
  | redo
  | hint

fn Action.move(self) -> Move? {
  match self {
    :place(which) => Move.place(pole(poles[which]))
    :take_down(which) => Move.take_down(pole(poles[which]))
    :mark(which) => Move.mark(pole(poles[which]))
    :take_all_down => Move.take_all_down
    :pencil_in(which) => Move.pencil_in(at(squares[which]))
    :undo | :redo | :hint => none
  }
}

fn game_after(actions: [Action]) -> Game {
  var game = Game.new(sample_puzzle())
  for action in actions {
    if action.move() is some(move) {
      _ = game.make(move) catch _ { false }
    }

    if action is :undo { _ = game.undo() }
    if action is :redo { _ = game.redo() }
    if action is :hint { _ = game.take_hint() }
  }

  game
}

fn work_on(game: Game) -> Work {
  Work.of(id, game, at("f4"), 2, Stamp { played_at: Moment.epoch(), edition: 7 })
}

// It has every kind of move, and one to redo.
fn sample_work() -> Work {
  work_on(game_after([
    :mark(5),
    :pencil_in(0),
    :place(0),
    :take_all_down,
    :place(1),
    :take_down(1),
    :undo,
    :hint,
  ]))
}

test "any game comes back from its file as it was, with its history" (actions: List<Action>) {
  game = game_after(actions)
  work = Work.from_file(work_on(game).to_file()) else panic("it wasn't read")
  expect work == work_on(game) and work.replay(sample_puzzle()) == game
}

test "a file is refused if it's cut short, added to, or has any bit changed" {
  file = sample_work().to_file()
  expect Work.from_file(file) == sample_work() and Work.from_file(file + [0]) is none
  for at_byte in 0..file.size {
    expect Work.from_file(file[..at_byte]) is none
    for bit in 0..8 {
      var garbled = copy file
      garbled[at_byte] ^= u8(1 << bit)
      expect Work.from_file(garbled) is none
    }
  }
}

test "work with a move that can't be made is refused, even if the move was undone" {
  var work = work_on(game_after([:place(1), :place(2)]))
  work.moves.push(
    each(
      Move.place(pole(each("4c2", "4g1", "3a1", "2a1", "2b3"))),
      Move.take_down(pole(each("4b3", "2a1"))),
      Move.mark(pole(each("4g1", "4a5", "3a1"))),
    )
  )
  work.moves_undone = each(0, 1, 3)
  expect work.replay(sample_puzzle()) is none
}

test "so is work that pencils in a square with no roof height, or with nothing more to mark" {
  var work = work_on(game_after([:pencil_in(0)]))
  work.moves.push(:pencil_in(at(each("a1", "c1", "b1", "d2", "g1"))))
  work.moves_undone = each(0, 1, 2)
  expect work.replay(sample_puzzle()) is none
}

test "work is refused if any other part is impossible" {
  work = sample_work()
  expect work.replay(sample_puzzle()) is not none
  impossible = each(
    Work { ..work, moves: [:take_all_down], moves_undone: 0 },
    Work { ..work, moves_undone: each(work.moves.size + 1, 1 << 48) },
    Work { ..work, hints_shown: each(sample_puzzle().hints.size + 1, 1 << 48) },
    Work { ..work, cursor: at(each("g1", "a5")) },
    Work { ..work, in_hand: each(0, 3) },
    Work { ..work, is_finished: true },
    Work { ..work_on(game_after([:place(0), :place(1), :place(2)])), is_finished: false },
  )
  expect impossible.replay(sample_puzzle()) is none
}

test "whatever work is loaded, all of it is" (actions: List<Action>, moves_undone: u8, hints: u8) {
  moves = actions.filter_map(action => action.move())
  work = Work { ..sample_work(), moves, moves_undone: moves_undone % 4, hints_shown: hints % 8 }
  if work.replay(sample_puzzle()) is some(game) { expect work_on(game) == work }
}

// Players keep their work from one version to the next, so this has to go on being read.
test "a file that the first version saved is read" {
  hex = "000000000000004caa7753fe883407c60db3518654d85d8ca956d039d161c12afa82ff6ef0a60582df27755900"
    + "00821905b0c81f902ca43e354f3c371e8e8f093ea16806050082766b73e402c04856000082df2775590000"
  work = Work.from_file(codec.from_hex(hex) else panic("it's hex")) else panic("it wasn't read")
  expect work.id == PlanId { tent: :small, number: 2 } and work.moves == [Move.place(pole("5a1"))]
}
