// Two windows take drawn steps on two plans, beside a plain model of NOTES.md's rules for saving.
import clock { FakeRandom }
import random
import system { FakeDisk, FakeEnv }
import ./app { App }
import ./canvas { Square }
import ./game { Move }
import ./generate { PlanId }
import ./saves { Saves }
import ./visits
import ./work { Work }

// A generated Random would give many saves the same edition, which a real one doesn't.
with Fs, Disk, FileInfo, FileControl = FakeDisk.new(),
  Env = FakeEnv.new(),
  Random = FakeRandom.new()

type Index = Int where 0 <= it <= 1
type Action = play | move_cursor | wipe | change_plan | quit_and_reopen
data Step { window: Index, action: Action }

// Each play marks the cursor's square. `play` numbers the last, and is 0 if there has been none.
data ModelWork { play: Int = 0, marked: List<Int> = [], cursor: Int = 0 }

data ModelWindow { plan: Index = 0, work: ModelWork = ModelWork {} }

data Model {
  files: [ModelWork?; 2] = [none, none],
  windows: [ModelWindow; 2] = [ModelWindow {}, ModelWindow {}],
  plays: Int = 0,
}

fn Model.take_step(edit self, step: Step) {
  var window = @windows[step.window]
  match step.action {
    :play => {
      @plays += 1
      window.work.play = @plays
      window.work.marked.push(window.work.cursor)
      @files[window.plan] = window.work
    }
    :move_cursor => window.work.cursor = min(window.work.cursor + 1, 5)
    :wipe => (window.work, @files[window.plan]) = (ModelWork {}, none)
    :change_plan | :quit_and_reopen => {
      if @files[window.plan]?.play == window.work.play { @files[window.plan] = window.work }
      if step.action is :change_plan { window.plan = 1 - window.plan }
      window.work = @files[window.plan] else ModelWork {}
    }
  }

  @windows[step.window] = window
}

fn plan_id(plan: Index) -> PlanId { PlanId { tent: :small, number: 1 + plan } }

fn take_step(edit app: App, action: Action) {
  match action {
    :play => {
      app.toggle_pencil_mark()
      visits.save_any_play(edit app)
    }
    :move_cursor => app.move_cursor(1, 0)
    :wipe => visits.start_again(edit app)
    :change_plan => visits.go_to(edit app, plan_id(if app.id == plan_id(0) { 1 } else { 0 }))
    :quit_and_reopen => {
      visits.leave(edit app)
      app = visits.open(Saves.of_user(), app.id)
    }
  }
}

fn ModelWork.matches(self, moves: [Move], cursor: Square) -> Bool {
  moves.map(move => if move is :mark(mark) { mark.square.column } else { -1 }) == @marked
    and cursor.column == @cursor
}

fn expect_same_file(modeled: ModelWork?, plan: Index) {
  file = Fs.files.get("saves/small-{1 + plan}.work")
  expect (file is none) == (modeled is none)
  if file is some(contents) and modeled is some(expected) {
    expect Work.from_file(contents) is some(saved) and expected.matches(saved.moves, saved.cursor)
  }
}

test "windows that share a folder keep and lose just what the rules say" (seed: u64) {
  run_as_written()
  Env.vars["BIGTOP_SAVES"] = "saves"
  var model = Model {}, apps = List.filled(2, visits.open(Saves.of_user(), plan_id(0)))
  var rng = random.new(seed)
  for _ in 0..100 {
    step = Step { window: rng.below(2), action: Action.all[rng.below(Action.all.size)] }
    model.take_step(step)
    take_step(edit apps[step.window], step.action)
    app = apps[step.window]
    expect model.windows[step.window].work.matches(app.game.moves(), app.cursor)
    for plan in 0..2 { expect_same_file(model.files[plan], plan) }
  }
}
