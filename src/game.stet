// One puzzle, and the player's work on it. This module knows nothing about the screen.
import ./canvas { Height, Pole, Square, roof_height }
import ./deduce { Hint, too_tall_at }
import ./plan { Plan, count_height, is_on_ground, is_pitched_on, solves }
import ./puzzle { Puzzle }
import ./reasons { is_too_tall_at }

part history, proofs/game

// A change to the poles or the pencil marks. `mark` rubs the mark out if it's already there.
// `pencil_in` marks wherever a pole would be too tall for the roof height printed on that square.
pub type Move = place(Pole) | take_down(Pole) | mark(Pole) | take_all_down | pencil_in(Square)

// A move, with the poles that undoing or redoing it brings back. `pencilled` has the marks that a
// `pencil_in` added, and not those that were already there, which undoing it has to leave.
data Step { move: Move, poles: List<Pole>, pencilled: List<Pole> = [] }

pub type Game {
  pub readonly puzzle: Puzzle,
  pub readonly poles: List<Pole> = [],
  // The player's own notes of where a pole can't go. They may be wrong, and nothing relies on them.
  pub readonly pencil_marks: Set<Pole> = Set(),
  pub readonly hints_shown: Size = 0,
  // The next step to undo or redo is the last of each.
  done: List<Step> = [],
  undone: List<Step> = [],
}
  claim @hints_shown <= @puzzle.hints.size
  // No pole is in the ring or off the ground, and no two are on one square.
  claim is_pitched_on(@puzzle.plan, @poles)
  // Only the given poles are used.
  claim are_given(@puzzle.plan, @poles)
  // The same goes for the poles that undoing or redoing would bring back.
  claim every step in @done { step.fits(@puzzle.plan) }
  claim every step in @undone { step.fits(@puzzle.plan) }
  // Each pencil mark is on the ground, and about a given pole.
  claim every mark in @pencil_marks { @puzzle.plan.can_point_at(mark) }
  // The poles and marks are just what the moves that haven't been undone make of an empty ground,
  // and the other moves can be made from there.
  claim leads_to(@puzzle.plan, @done, @poles)
  claim goes_on_from(@puzzle.plan, @done, @undone, @poles)
  claim every mark: Pole { @pencil_marks.has(mark) == is_marked(@done, mark) }

spec fn are_given(plan: Plan, poles: [Pole]) -> Bool {
  every height: Height {
    poles.count(pole => pole.height == height) <= plan.stock.count_of(height)
  }
}

pub type Refusal = no_such_pole | not_allowed_there | all_in_use

pub fn Game.new(take puzzle: Puzzle) -> Game {
  claim result.puzzle == puzzle and result.poles.is_empty() and result.hints_shown == 0

  Game { puzzle }
}

pub fn Game.pole_on(self, square: Square) -> Pole? {
  claim every pole: Pole {
    (result == pole) == (@poles.has(pole) and pole.square == square)
  }

  @poles.first_where(pole => pole.square == square)
}

// How many poles of this height are still to be placed.
pub fn Game.spare(self, height: Height) -> Int {
  claim result == @puzzle.plan.stock.count_of(height) - @poles.count(pole => pole.height == height)
  claim result >= 0

  count_height(@puzzle.plan.stock, height) - @poles.count(pole => pole.height == height)
}

// Returns false if that would change nothing, or if the plan has no such mark. It's then no move.
// The method for each kind of move returns the same.
//
// Saved work is replayed through this, but the keys call those five methods directly. Undo is
// proved from the claims here, which cover the keys only because this does no more than call the
// same methods. So a move's work belongs in its method, and a new kind of move needs an arm here.
pub fn Game.make(edit self, move: Move) -> Bool {
  claim @puzzle == old @puzzle and @hints_shown == old @hints_shown

  // It's a move exactly when the poles or the marks change, and only then is there less to redo.
  claim if succeeds and result {
    @done.last() is some(last)
      and @done == old @done + [Step { ..last, move, poles: old @poles }]
      and @undone.is_empty()
      and (@poles != old @poles or @pencil_marks != old @pencil_marks)
  } else {
    self == old self
  }

  // Only a mark or pencilling in changes the marks, and neither changes anything else.
  claim if succeeds and result and move is :mark(mark) {
    @poles == old @poles and is_toggled(old @pencil_marks, @pencil_marks, mark)
  } else if move is :pencil_in(square) {
    @poles == old @poles and is_pencilled_in(@puzzle.plan, old @pencil_marks, @pencil_marks, square)
  } else {
    @pencil_marks == old @pencil_marks
  }

  claim match move {
    :place(pole) => if succeeds { @poles.has(pole) and result == not (old @poles).has(pole) }
    :take_down(pole) => succeeds and result == (old @poles).has(pole) and not @poles.has(pole)
    :mark(mark) => succeeds and result == @puzzle.plan.can_point_at(mark)
    :take_all_down => succeeds and @poles.is_empty() and result == not (old @poles).is_empty()
    :pencil_in(_) => succeeds
  }

  match move {
    :place(pole) => @place(pole)
    :take_down(pole) => @poles.has(pole) and @take_down(pole.square)
    :mark(mark) => @toggle_mark(mark)
    :take_all_down => @take_all_down()
    :pencil_in(square) => @pencil_in(square)
  }
}

// Puts a pole up, in place of any that's on its square. If it's the only one of its height and is
// already up, it moves. Of equal poles, the player has to say which one moves, by taking it down.
pub fn Game.place(edit self, pole: Pole) -> Bool {
  spec is_only_one = (old @puzzle).plan.stock.count_of(pole.height) == 1
  spec is_at_hand = (old self).spare(pole.height) > 0 or is_only_one or (old @poles).has(pole)
  claim @puzzle == old @puzzle and @hints_shown == old @hints_shown
  claim succeeds == (@puzzle.plan.allows_pole_on(pole.square) and is_at_hand)
  claim if succeeds { @poles.has(pole) } else { @poles == old @poles }

  // A refusal gives a true reason.
  claim if fails Refusal.no_such_pole { not @puzzle.plan.stock.has(pole.height) }
  claim if fails Refusal.not_allowed_there { not @puzzle.plan.allows_pole_on(pole.square) }
  claim if fails Refusal.all_in_use { @puzzle.plan.stock.has(pole.height) and not is_at_hand }

  // Nothing else goes up, and nothing comes down but the pole that's replaced and the one that
  // moves.
  claim every other in @poles { other == pole or (old @poles).has(other) }
  claim every other in old @poles {
    other.square == pole.square
      or (is_only_one and other.height == pole.height)
      or @poles.has(other)
  }

  given = count_height(@puzzle.plan.stock, pole.height)
  if given == 0 { fail Refusal.no_such_pole }
  if not @puzzle.plan.allows_pole_on(pole.square) { fail Refusal.not_allowed_there }
  if @poles.has(pole) { return false }

  staying = @poles.filter(other => stays(other, pole, given))
  prove every height: Height {
    staying.count(other => other.height == height) <= @poles.count(other => other.height == height)
  } by {
    filter_counts_fewer(@poles, other => stays(other, pole, given), height)
  }

  proof filter_counts_fewer(@poles, other => stays(other, pole, given), pole.height)

  if staying.count(other => other.height == pole.height) >= given { fail Refusal.all_in_use }

  prove is_pitched_on(@puzzle.plan, staying)
  prove is_pitched_on(@puzzle.plan, staying + [pole])
  prove is_move(@puzzle.plan, @poles, :place(pole), staying + [pole])
  record(edit @done, edit @undone, Step { move: :place(pole), poles: @poles })
  @poles = staying + [pole]
  prove goes_on_from(@puzzle.plan, @done, @undone, @poles)
  prove leads_to(@puzzle.plan, @done, @poles)
  true
}

fn stays(pole: Pole, placed: Pole, given: Size) -> Bool {
  pole.square != placed.square and (given > 1 or pole.height != placed.height)
}

pub fn Game.take_down(edit self, square: Square) -> Bool {
  claim @puzzle == old @puzzle and @hints_shown == old @hints_shown
  claim @poles == (old @poles).filter(pole => pole.square != square)

  standing = @pole_on(square) else return false
  record(edit @done, edit @undone, Step { move: :take_down(standing), poles: @poles })
  @poles.retain(pole => pole.square != square)
  true
}

pub fn Game.take_all_down(edit self) -> Bool {
  if @poles.is_empty() { return false }
  record(edit @done, edit @undone, Step { move: :take_all_down, poles: replace(edit @poles, []) })
  true
}

pub fn Game.toggle_mark(edit self, mark: Pole) -> Bool {
  if not @puzzle.plan.can_point_at(mark) { return false }
  record(edit @done, edit @undone, Step { move: :mark(mark), poles: @poles })
  toggle(edit @pencil_marks, mark)
  true
}

pub fn Game.pencil_in(edit self, square: Square) -> Bool {
  claim @puzzle == old @puzzle and @hints_shown == old @hints_shown and @poles == old @poles
  claim is_pencilled_in(@puzzle.plan, old @pencil_marks, @pencil_marks, square)
  claim if result { @pencil_marks != old @pencil_marks } else { self == old self }

  // It never leads the player away from a solution.
  claim every poles: List<Pole> {
    if solves(@puzzle.plan, poles) {
      every pole in poles { @pencil_marks.has(pole) == (old @pencil_marks).has(pole) }
    }
  }

  pencilled = too_tall_at(@puzzle.plan, square).filter(mark => not @pencil_marks.has(mark))
  if pencilled.is_empty() { return false }

  proof filter_same(
    too_tall_at(@puzzle.plan, square),
    mark => not @pencil_marks.has(mark),
    mark => not is_marked(@done, mark),
  )

  @pencil_marks.extend(pencilled)
  record(edit @done, edit @undone, Step { move: :pencil_in(square), poles: @poles, pencilled })
  true
}

spec fn is_pencilled_in(plan: Plan, before: Set<Pole>, after: Set<Pole>, square: Square) -> Bool {
  every mark: Pole {
    after.has(mark) == (before.has(mark) or is_too_tall_at(plan, square, mark))
  }
}

// Only a new move ends what could be redone.
fn record(edit done: List<Step>, edit undone: List<Step>, take step: Step) {
  done.push(step)
  undone.clear()
}

spec fn is_toggled(before: Set<Pole>, after: Set<Pole>, mark: Pole) -> Bool {
  every other: Pole { after.has(other) == (before.has(other) != (other == mark)) }
}

fn toggle(edit marks: Set<Pole>, mark: Pole) {
  claim is_toggled(old marks, marks, mark)

  if marks.has(mark) { _ = marks.swap_remove(mark) } else { _ = marks.add(mark) }
}

fn rub_out(edit marks: Set<Pole>, unwanted: [Pole]) {
  claim every mark: Pole {
    marks.has(mark) == ((old marks).has(mark) and not unwanted.has(mark))
  }

  for mark in unwanted { marks.swap_remove(mark) }
}

// Returns the move that was undone, or none at the plan's start.
pub fn Game.undo(edit self) -> Move? {
  claim @puzzle == old @puzzle and @hints_shown == old @hints_shown
  claim @history() == (old self).history()
  claim @undone.size == (old @undone).size + if result is none { 0 } else { 1 }

  step = try @done.pop()
  @undone.push(Step { ..step, poles: replace(edit @poles, step.poles) })
  if step.move is :mark(mark) { toggle(edit @pencil_marks, mark) }
  rub_out(edit @pencil_marks, step.pencilled)
  step.move
}

pub fn Game.redo(edit self) -> Move? {
  claim @puzzle == old @puzzle and @hints_shown == old @hints_shown

  step = try @undone.pop()
  @done.push(Step { ..step, poles: replace(edit @poles, step.poles) })
  if step.move is :mark(mark) { toggle(edit @pencil_marks, mark) }
  @pencil_marks.extend(step.pencilled)
  step.move
}

pub fn Game.moves(self) -> List<Move> {
  claim result == @history()

  (@done + @undone.reversed()).map(step => step.move)
}

pub fn Game.moves_undone(self) -> Size { @undone.size }

pub fn Game.has_room_for_trapeze(self) -> Bool {
  claim result == every each in @puzzle.plan.measurements {
    each.kind is :roof or roof_height(@poles, each.square) >= each.height
  }

  @puzzle.plan.measurements.all(each => each.kind is :roof or each.fit(@poles) is :met)
}

// This goes by the rules, and not by comparing with the answer.
pub fn Game.is_won(self) -> Bool {
  claim result == solves(@puzzle.plan, @poles)

  @puzzle.plan.is_solved_by(@poles)
}

// Returns none once every hint has been shown.
pub fn Game.take_hint(edit self) -> Hint? {
  claim self == Game { ..old self, hints_shown: @hints_shown }
  claim result == @puzzle.hints.get(old @hints_shown)
  claim @hints_shown == min(old @hints_shown + 1, @puzzle.hints.size)

  hint = try @puzzle.hints.get(@hints_shown)
  @hints_shown += 1
  hint
}

// Whether any of the hints that the player has taken rules this pole out.
pub spec fn Game.has_ruled_out(self, pole: Pole) -> Bool {
  any position in 0..@hints_shown { @puzzle.hints[position].rules_out(pole) }
}

pub spec fn Game.has_shown_every_hint(self) -> Bool { @hints_shown == @puzzle.hints.size }

// The position of the hint that has ruled this pole out, if one has been shown.
pub fn Game.hint_against(self, pole: Pole) -> Size? {
  claim (result is not none) == @has_ruled_out(pole)
  claim if result is some(position) {
    position < @hints_shown and @puzzle.hints[position].rules_out(pole)
  }

  // Following the hints never leads the player away from a solution.
  claim every poles: List<Pole> {
    if solves(@puzzle.plan, poles) and poles.has(pole) { result is none }
  }

  @puzzle.hints[..@hints_shown].find_where(hint => hint.rules_out(pole))
}

// The squares that the hints so far have left for a pole of this height.
pub fn Game.squares_left(self, height: Height) -> List<Square> {
  claim every square: Square {
    result.has(square)
      == (@puzzle.plan.allows_pole_on(square) and not @has_ruled_out(Pole { square, height }))
  }

  // The hints alone lead to the solution.
  claim if @has_shown_every_hint() and @puzzle.plan.stock.has(height) {
    every square: Square {
      result.has(square) == @puzzle.answer.has(Pole { square, height })
    }
  }

  @puzzle.plan.squares().filter(square => {
    @puzzle.plan.allows_pole_on(square) and @hint_against(Pole { square, height }) is none
  })
}
