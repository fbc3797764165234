import system { FakeDisk }
import ./visits

with Fs, Disk, FileInfo, FileControl = FakeDisk.new()

// For tests that play with no disk.
pub fn nowhere() -> Saves { Saves { folder: none } }

fn in_folder() -> Saves { Saves { folder: SaveFolder { path: "saves" } } }

test "a new plan is never one that has saved work, even damaged work" {
  run_as_written()
  for number in [7, 8] { Fs.files["saves/small-{number}.work"] = [] }
  var app = visits.open(in_folder(), PlanId { tent: :small, number: 1 })
  Random.below.answer_next(6)
  visits.deal(edit app, :small)
  expect app.id == PlanId { tent: :small, number: 9 }

  Random.below.answer_next(6)
  expect visits.open_latest(in_folder(), none).id == PlanId { tent: :small, number: 9 }
}

test "a power cut during a save leaves the work from before the move or from after it" {
  run_as_written()
  id = PlanId { tent: :small, number: 1 }
  var app = visits.open(in_folder(), id)
  app.place(6)
  visits.save_any_play(edit app)
  before = app.game

  Disk.power_loss_after = each(0..8)
  app.place(4)
  visits.save_any_play(edit app)
  Disk.restart(each(0..10))
  kept = visits.open(in_folder(), id).game
  expect kept == app.game or (app.saves.unsaved() == [id] and kept == before)
}
