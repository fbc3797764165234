// What the foreman says.
import ./app { App }
import ./canvas { Height }
import ./game { Refusal }

pub fn message(app: App) -> Text {
  if app.game.is_won() {
    return "The tent is up! Every measurement is met, and the show can go on."
  }

  match app.message {
    :refused(refusal, height) => refused(refusal, height)
    :welcome if app.game.poles.size == app.plan().stock.size => {
      "Every pole is up, but the roof doesn't match the plan yet. Look for a measurement with no ✓."
    }
    :welcome => {
      "Place every pole so that the roof meets each measurement. Canvas drops 1 for each step "
        + "along a row or a column, and the highest support wins."
    }
  }
}

fn refused(refusal: Refusal, height: Height) -> Text {
  match refusal {
    :no_such_pole => "This tent has no pole of height {height}."
    :not_allowed_there => "The ring has to stay clear."
    :all_in_use => "Every ▲{height} is already up. Take one down first, with Space."
  }
}
