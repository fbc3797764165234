// What a game's history has to be, and what's proved of undo and redo. The game runs none of this.
part of game

spec fn is_marked(done: [Step], mark: Pole) -> Bool {
  last = done.last() else return false
  was_marked = is_marked(done[..done.size - 1], mark)
  if last.move == :mark(mark) { not was_marked } else { was_marked or last.pencilled.has(mark) }
}

// Whether the step holds the marks that its move pencils in, when it's made after `done`.
spec fn Step.follows(self, plan: Plan, done: [Step]) -> Bool {
  :pencil_in(square) = @move else return @pencilled.is_empty()
  not @pencilled.is_empty()
    and @pencilled == too_tall_at(plan, square).filter(mark => not is_marked(done, mark))
}

// Whether the move can be made with the poles `before`, and leaves those `after`.
spec fn is_move(plan: Plan, before: [Pole], move: Move, after: [Pole]) -> Bool {
  match move {
    :place(pole) => {
      given = plan.stock.count_of(pole.height)
      not before.has(pole) and after == before.filter(other => stays(other, pole, given)) + [pole]
    }
    :take_down(pole) =>
      before.has(pole) and after == before.filter(other => other.square != pole.square)
    :mark(_) | :pencil_in(_) => after == before
    :take_all_down => not before.is_empty() and after.is_empty()
  }
}

spec fn leads_to(plan: Plan, done: [Step], poles: [Pole]) -> Bool {
  last = done.last() else return poles.is_empty()
  earlier = done[..done.size - 1]
  is_move(plan, last.poles, last.move, poles)
    and last.follows(plan, earlier)
    and leads_to(plan, earlier, last.poles)
}

spec fn goes_on_from(plan: Plan, done: [Step], undone: [Step], poles: [Pole]) -> Bool {
  next = undone.last() else return true
  is_move(plan, poles, next.move, next.poles)
    and next.follows(plan, done)
    and goes_on_from(plan, done + [Step { ..next, poles }], undone[..undone.size - 1], next.poles)
}

spec fn Step.fits(self, plan: Plan) -> Bool {
  is_pitched_on(plan, @poles) and are_given(plan, @poles) and match @move {
    :place(pole) | :take_down(pole) | :mark(pole) => plan.can_point_at(pole)
    :take_all_down => true
    :pencil_in(square) => is_on_ground(plan, square)
  }
}

// The next three functions are theorems, which nothing calls. A claim can't make a call that edits
// a game, so each makes its calls on a copy, and claims that it returns true. They're public
// because they're the module's promises, like `moves_settle_the_game`, and not steps in some other
// proof.

// Undoing a move brings back the game as it was, down to what can be undone next. So this holds
// for each move in turn, as far back as the plan's start.
pub fn undo_reverses_a_move(before: Game, move: Move) -> Bool {
  claim result

  var game = copy before
  if not (game.make(move) catch _ { false }) { return game == before }
  game.undo() == move and game == Game { ..before, undone: game.undone }
}

// Redoing brings back the game exactly as it was before the undo, and the other way round.
pub fn redo_reverses_undo(before: Game) -> Bool {
  claim result

  var game = copy before
  move = game.undo() else return game == before and before.done.is_empty()
  game.redo() == move and game == before
}

pub fn undo_reverses_redo(before: Game) -> Bool {
  claim result

  var game = copy before
  move = game.redo() else return game == before and before.undone.is_empty()
  game.undo() == move and game == before
}

// The moves that can be undone and then those that can be redone, in the order they were made.
pub spec fn Game.history(self) -> [Move] { (@done + @undone.reversed()).map(step => step.move) }

// So the moves are all that has to be saved of the poles, the marks and their history.
pub proof fn moves_settle_the_game(one: Game, other: Game) {
  require one.puzzle == other.puzzle and one.hints_shown == other.hints_shown
  require one.history() == other.history() and one.moves_undone() == other.moves_undone()
  claim one == other

  prove every i in 0..one.undone.size {
    one.undone[i].move == one.history()[one.history().size - 1 - i]
      and other.undone[i].move == other.history()[other.history().size - 1 - i]
  }

  same_past(one.puzzle.plan, one.done, one.poles, other.done, other.poles)
  same_future(one.puzzle.plan, one.done, one.poles, one.undone, other.undone)
}
