// Opening a plan, saving it as it's played, and leaving it.
import ./app { App }
import ./generate { PlanId }
import ./saves { Saves }

// Opens the plan as it was left, or else afresh.
pub fn open(take saves: Saves, id: PlanId) -> App {
  var app = App.deal(id.tent, id.number)
  match saves.find(id) {
    :nothing => {}
    :unreadable => app.message = :unreadable
    :work(work) => if not app.resume(work) { app.message = :unreadable }
  }

  app.saves = saves
  app
}

pub fn save_any_play(edit app: App) {
  if app.is_save_due { save(edit app) }
}

pub fn leave(edit app: App) {
  if app.has_work { save(edit app) }
}

pub fn go_to(edit app: App, id: PlanId) {
  leave(edit app)
  app = open(app.saves, id)
}

fn save(edit app: App) {
  app.saves.save(app.work())
  (app.has_work, app.is_save_due) = (true, false)
}
