// One window's saves, with the changes that it holds until it can write them.
import io
import settings
import ./generate { PlanId, generate }
import ./save_folder { FolderId, SaveFolder }
import ./work { Stamp, Work }

// There's no folder if the environment names none, and then every save fails.
pub type Saves {
  folder: SaveFolder? = none,
  // The last change to each plan, if it couldn't be written. It stands in for that plan's file.
  held: List<Held> = [],
  // This is about the plan that's open.
  seen: Seen = Seen {},
}

data Held { change: Change, seen: Seen }

// What a window knows of one plan's file, since it opened that plan from the folder.
data Seen {
  // Of the work that it opened, and of each play, since a save that fails may still have got there.
  stamps: List<Stamp> = [],
  // Whether it has played or wiped the plan. One that only looked leaves a damaged file alone.
  is_changed_here: Bool = false,
  // The folder that held the saved work that its own goes on from, if there was any. A missing file
  // is a wipe only in that folder, since a drive that's away may leave an empty one in its place.
  saved_in: FolderId? = none,
}

type Change = save(Work) | move_cursor(Work) | wipe(PlanId)

fn Change.id(self) -> PlanId {
  match self {
    :save(changed) | :move_cursor(changed) => changed.id
    :wipe(id) => id
  }
}

fn Change.work(self) -> Work? {
  match self {
    :save(changed) | :move_cursor(changed) => changed
    :wipe(_) => none
  }
}

pub fn Saves.nowhere() -> Saves { Saves {} }

pub fn Saves.of_user() -> Saves {
  path = settings.path("BIGTOP_SAVES") else settings.path("HOME/.local/state/bigtop")
  Saves { folder: path.map(named => SaveFolder { path: named }) }
}

// Makes this the open plan, and passes any work on it to `resume`, which returns false if that's
// impossible for the plan. Returns false if the plan has work that couldn't be loaded.
pub fn Saves.open(edit self, id: PlanId, resume: fn(Work) -> Bool) -> Bool {
  if @held.first_where(each => each.change.id() == id) is some(held) {
    @seen = held.seen
    return resume(held.change.work() else return true)
  }

  @seen = Seen {}
  folder = @folder else return true
  (saved_in, in_file) = (folder.identify(), folder.read(id)) catch _ { return false }
  match in_file {
    :nothing => true
    :damaged => false
    :work(found) => {
      if not resume(found) { return false }
      @seen = Seen { stamps: [found.stamp], saved_in }
      true
    }
  }
}

// Turns to a plan that has no saved work.
pub fn Saves.open_new(edit self) { @seen = Seen {} }

fn Saves.held_for(self, id: PlanId) -> Change? {
  @held.first_where(each => each.change.id() == id)?.change
}

// The plans that have a play or a wipe held, by size and number. A cursor isn't worth a warning.
pub fn Saves.unsaved(self) -> List<PlanId> {
  ids = @held.filter(each => each.change is not :move_cursor(_)).map(each => each.change.id())
  ids.sorted_by(id => (Int(id.tent), id.number))
}

// The work that can be read, on every plan, last played first.
pub fn Saves.all(self) -> List<Work> {
  var all = @held.filter_map(each => each.change.work())
  if @folder is some(folder) {
    for saved in take folder.read_all() {
      if @held_for(saved.id) is none { all.push(saved) }
    }
  }

  all.sort_by(each => each.stamp.played_at)
  all.reversed()
}

pub fn Saves.has(self, id: PlanId) -> Bool {
  @held_for(id) is not none or (@folder is some(folder) and folder.has(id))
}

// Saves a play on the open plan, whatever its file holds.
pub fn Saves.play(edit self, take work: Work) {
  // After a wipe, even one that failed, the work goes on from an empty plan.
  if @held_for(work.id) is some(:wipe(_)) { @seen.saved_in = none }
  @seen.stamps.push(work.stamp)
  @write_or_hold(:save(work))
}

// Wipes the open plan, whatever its file holds.
pub fn Saves.wipe(edit self, id: PlanId) {
  @write_or_hold(:wipe(id))
  if @held_for(id) is none { @seen.saved_in = none }
}

// `work` is the open plan's, if it has any.
pub fn Saves.leave(edit self, take work: Work?) {
  if work is some(left) {
    // If the work is still to be saved, there's no file to move the cursor in.
    is_unsaved = @held_for(left.id) is some(:save(_))
    @release(left.id)
    @held.push(Held {
      change: if is_unsaved { :save(left) } else { :move_cursor(left) },
      seen: @seen,
    })
  }

  @retry()
}

fn Saves.release(edit self, id: PlanId) { @held.retain(each => each.change.id() != id) }

fn Saves.write_or_hold(edit self, take change: Change) {
  @seen.is_changed_here = true
  @release(change.id())
  @retry()
  if not (@write_at_once(change) catch _ { false }) { @held.push(Held { change, seen: @seen }) }
}

// Returns false if there's no folder to write in.
fn Saves.write_at_once(edit self, change: Change) -> Bool {
  folder = @folder else return false
  if not folder.exists() {
    if change is :wipe(_) { return true }
    @make_folder(folder)
  }

  // Plays and wipes share the lock, so that they never wait for each other.
  _lock = folder.lock(is_shared: true)
  here = folder.identify()
  write(folder, change)
  @seen.saved_in = here
  true
}

// Writes each held change, or drops it if it has to give way. One that fails stays held.
fn Saves.retry(edit self) {
  folder = @folder else return
  if @held.is_empty() { return }

  // The lock keeps other windows out between looking at a file and writing it. It's taken once, so
  // that however many plans are held, the wait fits in the time that a signal allows.
  _lock = @lock_to_retry(folder) catch _ { return }
  @held.retain(held => not (settle(folder, held) catch _ { false }))
}

fn Saves.lock_to_retry(edit self, folder: SaveFolder) -> io.Lock {
  if not folder.exists() {
    @held.retain(each => not (each.change is :wipe(_) and each.seen.saved_in is none))
    if @held.any(each => each.seen.is_changed_here and each.change is not :wipe(_)) {
      @make_folder(folder)
    }
  }

  folder.lock()
}

// Returns false if the change has to stay held.
fn settle(folder: SaveFolder, held: Held) -> Bool {
  seen = held.seen
  is_same_folder = seen.saved_in is some(known) and folder.identify() == known
  may_write = match folder.read(held.change.id()) {
    :work(saved) => seen.stamps.has(saved.stamp) or (seen.is_changed_here and is_impossible(saved))
    :damaged => seen.is_changed_here
    :nothing => match held.change {
      :save(_) => not is_same_folder
      // No play is at stake, so this takes no chance on undoing a wipe in some other folder.
      :move_cursor(_) => seen.is_changed_here and seen.saved_in is none
      // What's to be wiped may be out of reach.
      :wipe(_) => return is_same_folder or seen.saved_in is none
    }
  }

  if may_write { write(folder, held.change) }
  true
}

fn is_impossible(saved: Work) -> Bool {
  saved.replay(generate(saved.id.tent, saved.id.number)) is none
}

// Work that went missing along with its folder wasn't wiped, and the new one may get the same
// inode.
fn Saves.make_folder(edit self, folder: SaveFolder) {
  folder.make()
  @seen.saved_in = none
  for edit held in @held {
    if held.change is not :wipe(_) { held.seen.saved_in = none }
  }
}

fn write(folder: SaveFolder, change: Change) {
  match change {
    :save(changed) | :move_cursor(changed) => folder.save(changed)
    :wipe(id) => folder.remove(id)
  }
}
