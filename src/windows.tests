// Two windows take drawn steps on two plans, beside a plain model of the rules for saving in
// README.md and NOTES.md. The disk comes and goes, and the clock jumps about, which the model never
// looks at.
import clock { FakeClock, FakeRandom }
import file_details
import io
import random
import system { FakeDisk, FakeEnv }
import ./app { App }
import ./canvas { Square }
import ./game { Move }
import ./generate { PlanId }
import ./saves { Saves }
import ./visits
import ./work { Work }

// A generated Random would give many saves the same edition, which a real one doesn't.
with Fs, Disk, FileInfo, FileControl = FakeDisk.new(),
  Clock = FakeClock.new(),
  Env = FakeEnv.new(),
  Random = FakeRandom.new()

type Index = Int where 0 <= it <= 1
type Action = play | move_cursor | wipe | change_plan | quit_and_reopen
type Drive = working | full | away | denies_first_plan

// Each play marks the cursor's square. `play` numbers the last, and is 0 if there has been none.
data ModelWork { play: Int = 0, marked: List<Int> = [], cursor: Int = 0 }

type ModelHeld = nothing | play(ModelWork) | cursor(ModelWork) | wipe

// `is_from_saved` says whether the window's work goes on from work that has been in the folder.
data ModelVisit { seen: List<Int> = [], is_from_saved: Bool = false, held: ModelHeld = :nothing }

data ModelWindow {
  plan: Index = 0,
  work: ModelWork = ModelWork {},
  visits: [ModelVisit; 2] = [ModelVisit {}, ModelVisit {}],
}

data ModelFolder { drive: Drive = :working, files: [ModelWork?; 2] = [none, none] }

fn ModelFolder.can_reach(self, plan: Index) -> Bool {
  @drive is :working | :full or (@drive is :denies_first_plan and plan == 1)
}

fn ModelFolder.store(edit self, plan: Index, edit visit: ModelVisit) {
  if not @can_reach(plan) { return }
  match visit.held {
    :nothing => {}
    :wipe => @files[plan] = none
    :play(work) | :cursor(work) => {
      if @drive is :full { return }
      @files[plan] = work
      visit.seen.push(work.play)
      visit.is_from_saved = true
    }
  }

  visit.held = :nothing
}

fn ModelFolder.retry(edit self, plan: Index, edit visit: ModelVisit) {
  gives_way = match @files[plan] {
    some(saved) => not visit.seen.has(saved.play)
    none => visit.is_from_saved
  }

  if @can_reach(plan) and gives_way { visit.held = :nothing } else { @store(plan, edit visit) }
}

fn ModelWindow.take_step(edit self, action: Action, number: Int, edit folder: ModelFolder) {
  match action {
    :move_cursor => @work.cursor = min(@work.cursor + 1, 5)
    :play | :wipe => {
      if action is :play {
        @work = ModelWork { ..@work, play: number, marked: @work.marked + [@work.cursor] }
        @visits[@plan].held = :play(@work)
      } else {
        @work = ModelWork {}
        @visits[@plan] = ModelVisit { seen: @visits[@plan].seen, held: :wipe }
      }

      folder.store(@plan, edit @visits[@plan])
      folder.retry(1 - @plan, edit @visits[1 - @plan])
    }
    :change_plan => {
      @leave(edit folder)
      @open(1 - @plan, folder)
    }
    :quit_and_reopen => {
      @leave(edit folder)
      @visits = ModelWindow {}.visits
      @open(@plan, folder)
    }
  }
}

fn ModelWindow.leave(edit self, edit folder: ModelFolder) {
  if @work.play > 0 {
    @visits[@plan].held = if @visits[@plan].held is :play(_) {
      :play(@work)
    } else {
      :cursor(@work)
    }
  }

  for plan in 0..2 { folder.retry(plan, edit @visits[plan]) }
}

fn ModelWindow.open(edit self, plan: Index, folder: ModelFolder) {
  @plan = plan
  match @visits[plan].held {
    :play(work) | :cursor(work) => @work = work
    :wipe => @work = ModelWork {}
    :nothing => if folder.can_reach(plan) and folder.files[plan] is some(saved) {
      (@work, @visits[plan]) = (saved, ModelVisit { seen: [saved.play], is_from_saved: true })
    } else {
      (@work, @visits[plan]) = (ModelWork {}, ModelVisit {})
    }
  }
}

fn ModelWindow.unsaved(self) -> List<Int> {
  [0, 1].filter(plan => @visits[plan].held is :play(_) | :wipe)
}

fn plan_id(plan: Index) -> PlanId { PlanId { tent: :small, number: 1 + plan } }

fn take_step(edit app: App, action: Action) {
  match action {
    :play => {
      app.toggle_pencil_mark()
      visits.save_any_play(edit app)
    }
    :move_cursor => app.move_cursor(1, 0)
    :wipe => visits.start_again(edit app)
    :change_plan => visits.go_to(edit app, plan_id(if app.id == plan_id(0) { 1 } else { 0 }))
    :quit_and_reopen => {
      visits.leave(edit app)
      app = visits.open(Saves.of_user(), app.id)
    }
  }
}

fn ModelWork.matches(self, moves: [Move], cursor: Square) -> Bool {
  moves.map(move => if move is :mark(mark) { mark.square.column } else { -1 }) == @marked
    and cursor.column == @cursor
}

// The folder is a link to drive/, which is at away/ while it's out of reach.
fn set_drive(before: Drive, after: Drive) {
  Fs.denied = []
  if before is :away { io.rename("away", "drive") }
  if after is :away { io.rename("drive", "away") }
  Fs.fullness = if after is :full { :full } else { :not_full }
  if after is :denies_first_plan { Fs.denied = ["saves/small-1.work", "drive/small-1.work"] }
}

fn expect_same_files(folder: ModelFolder) {
  for plan, modeled in folder.files {
    file =
      Fs.files.get("{if folder.drive is :away { "away" } else { "drive" }}/small-{1 + plan}.work")
    expect (file is none) == (modeled is none)
    if file is some(contents) and modeled is some(expected) {
      expect Work.from_file(contents) is some(saved) and expected.matches(saved.moves, saved.cursor)
    }
  }
}

test "windows that share a folder keep and lose just what the rules say" (seed: u64) {
  run_as_written()
  set_time_limit(120s)
  io.make_folders("drive")
  file_details.make_symlink("drive", "saves")
  Env.vars["BIGTOP_SAVES"] = "saves"
  var rng = random.new(seed), folder = ModelFolder {}, models = List.filled(2, ModelWindow {})
  var apps = List.filled(2, visits.open(Saves.of_user(), plan_id(0)))
  for number in 1..=100 {
    Clock.ms += 60_000 * (rng.below(21) - 10)
    if rng.below(3) == 0 {
      drive = Drive.all[rng.below(Drive.all.size)]
      set_drive(folder.drive, drive)
      folder.drive = drive
    }

    (window, action) = (rng.below(2), Action.all[rng.below(Action.all.size)])
    edit app = apps[window]
    edit model = models[window]
    take_step(edit app, action)
    model.take_step(action, number, edit folder)
    expect model.work.matches(app.game.moves(), app.cursor)
    expect app.saves.unsaved() == model.unsaved().map(plan => plan_id(plan))
    expect_same_files(folder)
  }
}
