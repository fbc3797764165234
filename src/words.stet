// What the foreman says.
import ./app { App, Refusal }
import ./canvas { Pole }
import ./deduce { Hint, overshoots }
import ./game { Game }
import ./plan { Measurement }

// A hint names the squares that are left if there are no more than this.
const max_listed = 6

pub const rules = """
  Put up all of the poles, one to a square, and none in the ring (░).

        1         Canvas drops 1 for each step along a row or a column,
     1  2  1      so a diagonal neighbour is 2 steps away. Where several
  1  2 ▲3  2  1   poles reach a square, the highest support wins. Where
     1  2  1      none does, the canvas lies on the ground, at 0.
        1
                  =4  The roof has to be exactly 4 here.
                  ≥4  The trapeze needs a roof of 4 or more here.
                  ✓ means that it's met, and ! that the roof is too high.
  Each plan has one solution, and you never have to guess.

  Arrows  move the cursor          1-9    place the pole of that height
  Tab     pick another pole        Space  put that pole up, or lift one
  x       mark a square as wrong   h      rule out squares, and say why
  u, r    undo or redo a move      c      take down every pole
  t       on a roof height, mark where each pole is too tall for it
  n       take a new plan, go back to one, or start this one again
  Crosses are for the picked pole. Move onto a hint's cross to see why.
  Your work is saved as you play. Press Esc to go back.
  """

pub fn message(app: App) -> Text {
  if app.game.is_won() {
    return "The tent is up! Every measurement is met, and the show can go on. Press n for a new plan."
  }

  match app.message {
    :refused(refusal) => refused(refusal)
    :welcome_back => "Welcome back. Your work is as you left it. Press ? for help."
    :unreadable => "This plan's saved work couldn't be read, so it starts afresh."
    :hint(hint) => "Hint {app.game.hints_shown}: {because(hint)} {outcome(hint, app.game)}"
    :out_of_hints => {
      "There's nothing more to rule out. Pick each pole with Tab, and put it on a square outside "
        + "the ring that has no ×."
    }
    :usual if app.game.poles.size == app.plan().stock.size => {
      "Every pole is up, but the roof doesn't match the plan yet. Look for a measurement with no ✓."
    }
    :usual => {
      "Place every pole so that the roof meets each measurement. Canvas drops 1 for each step "
        + "along a row or a column, and the highest support wins. Press ? for help."
    }
  }
}

fn refused(refusal: Refusal) -> Text {
  match refusal {
    :cannot_place(:no_such_pole, height) => "This tent has no pole of height {height}."
    :cannot_place(:not_allowed_there, _) => "The ring has to stay clear."
    :cannot_place(:all_in_use, height) =>
      "Every ▲{height} is already up. Take one down first, with Space."
    :nothing_to_undo => "Nothing to undo."
    :nothing_to_redo => "Nothing to redo."
    :nothing_to_mark => "Nothing more to mark here."
    :no_roof_height => "Press t on a roof height, such as =4."
  }
}

fn because(hint: Hint) -> Text {
  match hint.reason {
    :too_tall(exceeded) => {
      limits = List.filled_by(exceeded.size, i => {
        away = hint.height - exceeded[i].height
        "{if i == 0 { steps(away) } else { "{away}" }} from {exceeded[i].square.name()}"
      })

      "▲{hint.height} would lift the roof too high unless it stands at least "
        + "{listed(limits, "and")}."
    }
    :needed([need], _) => {
      away = steps(hint.height - need.height)
      place = if need.kind is :roof { "exactly {away} from" } else { "within {away} of" }
      "Only ▲{hint.height} can still hold up {cited(need)}, so it has to stand {place} there."
    }
    :needed(needs, poles) => {
      two = if needs.size == 2 { "both" } else { "two of" }
      "No one pole can still hold up {two} {listed(needs.map(need => cited(need)), "and")}, and "
        + "only {listed(poles.map(height => "▲{height}"), "and")} can reach them. So each of those "
        + "poles has to hold one up."
    }
  }
}

fn outcome(hint: Hint, game: Game) -> Text {
  left = game.squares_left(hint.height).map(square => square.name())
  rest = if left.size > max_listed { "{left.size}" } else { "only {listed(left, "and")}" }
  ruled_out = hint.squares.size.with_noun("square", "squares")
  "That rules out {ruled_out} (✗) for ▲{hint.height}, and leaves {rest}."
}

// The pole in hand, unless the one under the cursor is itself ruled out, or has no cross below it.
fn pole_in_question(app: App) -> Pole {
  held = Pole { square: app.cursor, height: app.in_hand }
  standing = app.game.pole_on(app.cursor) else return held
  is_crossed = app.cross_on(app.cursor) is some(:fresh | :earlier)
  if is_crossed and app.game.hint_against(standing) is none { held } else { standing }
}

// Says why the hints have ruled out the cursor's square, for the pole that's on it or in hand.
pub fn about_cursor(app: App) -> Text {
  pole = pole_in_question(app)
  position = app.game.hint_against(pole) else return ""
  trouble = match app.game.puzzle.hints[position].reason {
    :too_tall(exceeded) => {
      low = exceeded.first_where(each => overshoots(pole, each)) else panic("the hint cites one")
      lift = pole.lift(low.square)
      "lifts the roof at {low.square.name()} to {lift}, but the plan says {low.height}"
    }
    :needed(needs, _) => {
      "is too far away to hold up {listed(needs.map(need => need.square.name()), "or")}"
    }
  }

  "× ▲{pole.height} on {pole.square.name()} {trouble} (hint {position + 1})."
}

fn steps(count: Int) -> Text { count.with_noun("step", "steps") }

fn cited(need: Measurement) -> Text { "{need.square.name()} ({need.label()})" }

// Joins items as in "a, b and c".
fn listed(items: [Text], conjunction: Str) -> Text {
  if items.size < 2 { return items.join("") }
  "{items[..items.size - 1].join(", ")} {conjunction} {items[items.size - 1]}"
}
