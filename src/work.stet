// The player's work on one plan, as it's saved. It has moves and no position, and is loaded by
// making those moves again, so it can only lead where playing does.
import bytes { Bytes }
import crc
import ./canvas { Height, Pole, Square }
import ./game { Game, Move, moves_settle_the_game }
import ./generate { PlanId }
import ./puzzle { Puzzle }

// `edition` is drawn at random for each play, and a change of cursor or picked pole keeps it.
// That's how a window can tell whether saved work is any that it has seen.
pub data Stamp { played_at: Moment, edition: Int }

pub data Work {
  id: PlanId,
  moves: List<Move>,
  // This many of the moves, at the end, are there to be redone.
  moves_undone: Size,
  hints_shown: Size,
  cursor: Square,
  in_hand: Height,
  // This saves dealing a plan just to find out that it's finished.
  is_finished: Bool,
  stamp: Stamp,
}

pub Work is Bytes { is_saved = true }

pub spec fn Work.is_of(self, game: Game) -> Bool {
  @moves == game.history()
    and @moves_undone == game.moves_undone()
    and @hints_shown == game.hints_shown
    and @is_finished == game.is_won()
}

pub fn Work.of(id: PlanId, game: Game, cursor: Square, in_hand: Height, stamp: Stamp) -> Work {
  claim result.is_of(game) and result.cursor == cursor and result.in_hand == in_hand

  Work {
    id,
    moves: game.moves(),
    moves_undone: game.moves_undone(),
    hints_shown: game.hints_shown,
    cursor,
    in_hand,
    is_finished: game.is_won(),
    stamp,
  }
}

// Returns none if any part of the work is impossible for this puzzle.
pub fn Work.replay(self, take puzzle: Puzzle) -> Game? {
  // It's loaded whole or not at all.
  claim if result is some(game) {
    game.puzzle == puzzle
      and @is_of(game)
      and puzzle.plan.can_point_at(Pole { square: @cursor, height: @in_hand })
  }

  claim never panics

  if not puzzle.plan.can_point_at(Pole { square: @cursor, height: @in_hand }) { return none }

  var game = Game.new(puzzle)
  for index, move in @moves {
    invariant game.history() == @moves[..index] and game.moves_undone() == 0

    is_move = game.make(move) catch _ { return none }
    if not is_move { return none }
  }

  for count in 0..@moves_undone {
    invariant game.history() == @moves and game.moves_undone() == count

    _ = try game.undo()
  }

  for count in 0..@hints_shown {
    invariant game.puzzle == old puzzle and game.hints_shown == count

    _ = try game.take_hint()
  }

  if game.is_won() != @is_finished { return none }
  game
}

// If a game's work is loaded at all, it gives that very game.
pub proof fn comes_back_as_left(work: Work, left: Game, loaded: Game) {
  require work.is_of(left)
  require work.replay(left.puzzle) == loaded
  claim loaded == left

  moves_settle_the_game(loaded, left)
}

// A file begins with the size of the rest, in 8 bytes, and then its checksum, in 4.
pub const header_size = 12

pub fn Work.to_file(self) -> List<u8> {
  body = bytes.encode(self)
  var file = List<u8>()
  file.put_be64(u64(body.size))
  file.put_be32(crc.crc32(0, body))
  file + body
}

// Whether a file that begins like this has the size that it was written with.
pub fn is_whole(header: [u8], file_size: Int) -> Bool {
  file_size >= header_size and header.be64(0) == u64(file_size - header_size)
}

// Returns none if the file is cut short or garbled.
pub fn Work.from_file(file: [u8]) -> Work? {
  claim never panics

  if not is_whole(file, file.size) { return none }
  body = file[header_size..]
  if file.be32(8) != crc.crc32(0, body) { return none }
  bytes.try_decode<Work>(body)
}
