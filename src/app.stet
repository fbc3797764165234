// The state of the interface, and what the player can do to it.
import ./canvas { Height, Pole, Square }
import ./deduce { Hint, heights_in }
import ./game { Game, Move }
import ./generate { PlanId }
import ./plan { Plan, solves }
import ./puzzle { Puzzle }
import ./saves { Saves }
import ./skyline
import ./work { Stamp, Work }

// What the foreman says, under the plan. With nothing special to say, he gives the `usual` advice.
pub type Message = usual | welcome_back | unreadable | refused(Refusal) | hint(Hint) | out_of_hints

// Why a key did nothing.
pub type Refusal =
  | cannot_place(game.Refusal, Height)
  | nothing_to_undo
  | nothing_to_redo
  | nothing_to_mark
  | no_roof_height

// A box over the game, which takes every key while it's open.
pub type Dialog = new_plan(others: List<Progress>) | start_again | rules

// How far an unfinished plan has got.
pub data Progress { id: PlanId, poles_up: Size }

// A cross from the hint that's showing, one from an earlier hint, or the player's own.
pub type Cross = fresh | earlier | pencilled

pub data App {
  id: PlanId,
  game: Game,
  cursor: Square = Square { column: 0, row: 0 },
  // The height of the pole that Space places.
  in_hand: Height,
  message: Message = :usual,
  dialog: Dialog? = none,
  // What the side view shows now, which lags behind the poles.
  outline: List<Int>,
  saves: Saves,
  // A plan that was never played has none.
  stamp: Stamp? = none,
  // Whether the plan has been played since the last try at saving it.
  is_save_due: Bool = false,
}

pub fn App.new(id: PlanId, take puzzle: Puzzle, take saves: Saves) -> App {
  tallest = puzzle.plan.stock.max() else panic("every tent has poles")
  outline = skyline.outline(puzzle.plan, [])
  App { id, game: Game.new(puzzle), in_hand: tallest, outline, saves }
}

// A plan that was never played has none.
pub fn App.work(self) -> Work? { Work.of(@id, @game, @cursor, @in_hand, try @stamp) }

// `game` is what the work gives when it's replayed.
pub fn App.resume(work: Work, take game: Game, take saves: Saves) -> App {
  outline = skyline.outline(game.puzzle.plan, game.poles)
  App {
    id: work.id,
    game,
    cursor: work.cursor,
    in_hand: work.in_hand,
    message: :welcome_back,
    outline,
    saves,
    stamp: work.stamp,
  }
}

pub fn App.plan(self) -> read Plan { @game.puzzle.plan }

// The cursor stops at the edges of the ground.
pub fn App.move_cursor(edit self, east: Int, south: Int) {
  @cursor = Square {
    column: (@cursor.column + east).clamp(0, @plan().columns - 1),
    row: (@cursor.row + south).clamp(0, @plan().rows - 1),
  }

  @forget_refusal()
}

// Steps along the rack of poles, and round again.
pub fn App.pick_next(edit self, step: Int) {
  heights = heights_in(@plan())
  now = heights.find(@in_hand) else panic("the pole in hand is one of the plan's")
  @in_hand = heights[(now + step).floor_mod(heights.size)]
  @forget_refusal()
}

pub fn App.place(edit self, height: Height) {
  is_move = @game.place(Pole { square: @cursor, height }) catch reason {
    return @refuse(:cannot_place(reason, height))
  }

  @in_hand = height
  @message = :usual
  if is_move { @note_play() }
}

// The pole that comes down is then in hand.
pub fn App.take_down(edit self) {
  if @game.pole_on(@cursor) is some(pole) { @in_hand = pole.height }
  if @game.take_down(@cursor) { @note_play() }
  @forget_refusal()
}

pub fn App.take_all_down(edit self) {
  if @game.take_all_down() { @note_play() }
  @forget_refusal()
}

pub fn App.place_or_take_down(edit self) {
  if @game.pole_on(@cursor) is none { @place(@in_hand) } else { @take_down() }
}

pub fn App.toggle_pencil_mark(edit self) {
  if @game.toggle_mark(Pole { square: @cursor, height: @in_hand }) { @note_play() }
  @forget_refusal()
}

pub fn App.pencil_in(edit self) {
  claim @cursor == old @cursor and @in_hand == old @in_hand

  if @game.pencil_in(@cursor) {
    @note_play()
    @forget_refusal()
  } else if @plan().roof_measurement_on(@cursor) is none {
    @refuse(:no_roof_height)
  } else {
    @refuse(:nothing_to_mark)
  }
}

pub fn App.undo(edit self) {
  move = @game.undo() else return @refuse(:nothing_to_undo)
  @point_at(move)
  @message = :usual
  @note_play()
}

pub fn App.redo(edit self) {
  move = @game.redo() else return @refuse(:nothing_to_redo)
  @point_at(move)
  @message = :usual
  @note_play()
}

// Puts the cursor on the move's square and picks its pole, if it has those.
fn App.point_at(edit self, move: Move) {
  match move {
    :place(pole) | :take_down(pole) | :mark(pole) =>
      (@cursor, @in_hand) = (pole.square, pole.height)
    :take_all_down => {}
    :pencil_in(square) => @cursor = square
  }
}

// The plan shows what's ruled out for the pole in hand, so this picks up the pole that it's about.
pub fn App.ask_for_hint(edit self) {
  // Until the tent is up, each request gives the next hint, and changes nothing else in the game.
  spec next = (old @game).puzzle.hints.get((old @game).hints_shown)
  claim @game.puzzle == (old @game).puzzle and @game.poles == (old @game).poles
  claim if not (old @game).is_won() and next is some(hint) {
    @game.hints_shown == (old @game).hints_shown + 1
      and @message == :hint(hint)
      and @in_hand == hint.height
  }

  // Otherwise it gives none, and says so if that's because they've run out.
  claim if (old @game).is_won() { @game.hints_shown == (old @game).hints_shown }
  claim if not (old @game).is_won() and next is none {
    @message is :out_of_hints and @game.has_shown_every_hint()
  }

  if @game.is_won() { return }
  hint = @game.take_hint() else {
    @message = :out_of_hints
    return
  }

  @in_hand = hint.height
  @message = :hint(hint)
  @note_play()
}

// Crosses hide the roof's heights, so they're put away once there's no pole in hand to place.
fn App.shows_crosses(self) -> Bool {
  claim if @game.spare(@in_hand) > 0 or @message is :hint(_) | :out_of_hints { result }

  @game.spare(@in_hand) > 0 or @message is :hint(_) | :out_of_hints
}

// The mark on a square that's ruled out for the pole in hand.
pub fn App.cross_on(self, square: Square) -> Cross? {
  spec held = Pole { square, height: @in_hand }
  claim (result is some(:fresh | :earlier)) == (@shows_crosses() and @game.has_ruled_out(held))

  // A hint's cross is never where the pole belongs.
  claim every poles: List<Pole> {
    if solves(@game.puzzle.plan, poles) and poles.has(held) {
      result is not some(:fresh | :earlier)
    }
  }

  // Once the hints have run out, there's one on every other square where it could be put. While the
  // foreman tells the player to go by them, that's so even if the pole is already up.
  spec is_to_be_placed = @game.spare(@in_hand) > 0
    or (@message is :out_of_hints and @game.puzzle.plan.stock.has(@in_hand))
  claim if @game.has_shown_every_hint() and is_to_be_placed {
    result is some(:fresh | :earlier)
      or @game.puzzle.answer.has(held)
      or not @game.puzzle.plan.allows_pole_on(square)
  }

  pole = Pole { square, height: @in_hand }
  if @shows_crosses() and @game.hint_against(pole) is not none {
    return if @message is :hint(hint) and hint.rules_out(pole) { :fresh } else { :earlier }
  }

  if @game.pencil_marks.has(pole) and not @game.is_won() { return :pencilled }
  none
}

pub fn App.is_canvas_moving(self) -> Bool { @outline != skyline.outline(@plan(), @game.poles) }

pub fn App.move_canvas(edit self) {
  skyline.winch(edit @outline, skyline.outline(@plan(), @game.poles))
}

fn App.note_play(edit self) {
  @is_save_due = true
  if @message is :welcome_back | :unreadable { @message = :usual }
}

fn App.refuse(edit self, refusal: Refusal) { @message = :refused(refusal) }

fn App.forget_refusal(edit self) {
  if @message is :refused(_) { @message = :usual }
}
