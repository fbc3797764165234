// Opening a plan, saving it as it's played, and leaving it.
import ./app { App, Progress }
import ./game { Game }
import ./generate { PlanId, Tent, generate }
import ./puzzle { Puzzle }
import ./saves { Saves }
import ./work { Stamp }

const max_offered = 5

// Opens the plan as it was left, or else afresh.
pub fn open(take saves: Saves, id: PlanId) -> App {
  open_dealt(saves, id, generate(id.tent, id.number))
}

fn open_dealt(take saves: Saves, id: PlanId, take puzzle: Puzzle) -> App {
  match saves.open(id, puzzle) {
    :nothing => App.new(id, puzzle, saves)
    :unreadable => App { ..App.new(id, puzzle, saves), message: :unreadable }
    :work(work, game) => App.resume(work, game, saves)
  }
}

// Opens the unfinished plan that was played last, of this size or of any, or else deals one.
pub fn open_latest(take saves: Saves, tent: Tent?) -> App {
  latest = unfinished(saves, 1, id => tent is none or tent == id.tent).first()
    else return open_new(saves, tent else :small)

  // The search replayed the work just to see that it's possible, so only its puzzle is kept.
  // Opening loads the work again, because that's what records it as seen, and in which folder.
  // Another window may also have played it during the search.
  open_dealt(saves, latest.id, latest.game.puzzle)
}

fn open_new(take saves: Saves, tent: Tent) -> App {
  saves.open_new()
  number = unused_number(saves, tent)
  App.new(PlanId { tent, number }, generate(tent, number), saves)
}

// The other unfinished plans, last played first.
pub fn on_offer(app: App) -> List<Progress> {
  unfinished(app.saves, max_offered, id => id != app.id)
    .map(other => { Progress { id: other.id, poles_up: other.game.poles.size } })
}

data Unfinished { id: PlanId, game: Game }

// Up to `count` of the wanted plans, last played first. Each has to be dealt, which is slow, to see
// whether its work is possible.
fn unfinished(saves: Saves, count: Size, is_wanted: fn(PlanId) -> Bool) -> List<Unfinished> {
  var plans = List<Unfinished>()
  for work in saves.all() {
    if plans.size == count { break }
    if work.is_finished or not is_wanted(work.id) { continue }
    game = work.replay(generate(work.id.tent, work.id.number)) else continue
    plans.push(Unfinished { id: work.id, game })
  }

  plans
}

// Any number will do for a plan, but a short one is easy to pass on.
fn unused_number(saves: Saves, tent: Tent) -> Int {
  var number = 1 + Random.below(999_999)
  while saves.has(PlanId { tent, number }) { number += 1 }
  number
}

pub fn save_any_play(edit app: App) {
  if not app.is_save_due { return }
  app.stamp = Stamp { played_at: Clock.now(), edition: Random.below(Int.max_value()) }
  app.is_save_due = false
  app.saves.play(app.work() else panic("it has a stamp"))
}

// Leaving isn't playing, so the work keeps its stamp.
pub fn leave(edit app: App) { app.saves.leave(app.work()) }

pub fn go_to(edit app: App, id: PlanId) {
  leave(edit app)
  app = open(app.saves, id)
}

// Leaves this plan for one that has no saved work.
pub fn deal(edit app: App, tent: Tent) {
  leave(edit app)
  app = open_new(app.saves, tent)
}

pub fn start_again(edit app: App) {
  app.saves.wipe(app.id)
  app = App.new(app.id, app.game.puzzle, app.saves)
}
