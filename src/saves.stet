// One window's saves. It looks at the folder, asks save_rules.stet what to do, and does that.
import settings
import ./game { Game }
import ./generate { PlanId }
import ./puzzle { Puzzle }
import ./save_folder { FolderId, SaveFolder }
import ./save_rules { Change, Found, Held, Seen, first_verdict, forget_old_folder }
import ./work { Work }

// There's no folder if the environment names none, and then every save fails.
pub type Saves {
  folder: SaveFolder?,
  // The last change to each plan, until it's written or dropped. A play or a wipe comes here if its
  // first try fails, and a plan that's left comes here untried. It stands in for that plan's file.
  held: List<Held> = [],
  // This is about the plan that's open.
  seen: Seen = Seen.nothing(),
}

// What a plan has when it's opened. The game is what the work gives when it's replayed.
pub type Loaded = nothing | unreadable | work(Work, Game)

pub fn Saves.of_user() -> Saves {
  path = settings.path("BIGTOP_SAVES") else settings.path("HOME/.local/state/bigtop")
  Saves { folder: path.map(named => SaveFolder { path: named }) }
}

// Makes this the open plan, and loads any work on it.
pub fn Saves.open(edit self, id: PlanId, puzzle: Puzzle) -> Loaded {
  if @held_for(id) is some(held) {
    held_work = held.change.work()
    @seen = held.seen
    return load(held_work else return :nothing, puzzle)
  }

  @seen = Seen.nothing()
  folder = @folder else return :nothing
  (folder_id, contents) = (folder.identify(), folder.read(id)) catch _ { return :unreadable }
  loaded: Loaded = match take contents {
    :nothing => :nothing
    :damaged => :unreadable
    :work(saved) => load(saved, puzzle)
  }

  if loaded is :work(saved, _) { @seen = Seen.of(saved, folder_id) }
  loaded
}

fn load(take work: Work, puzzle: Puzzle) -> Loaded {
  game = work.replay(puzzle) else return :unreadable
  :work(work, game)
}

// Turns to a plan that has no saved work.
pub fn Saves.open_new(edit self) { @seen = Seen.nothing() }

// The plans that have a play or a wipe held, by size and number. Leaving isn't worth a warning.
pub fn Saves.unsaved(self) -> List<PlanId> {
  ids = @held.filter(each => each.change is not :leave(_)).map(each => each.change.id())
  ids.sorted_by(id => (Int(id.tent), id.number))
}

// The work that can be read, on every plan, last played first.
pub fn Saves.all(self) -> List<Work> {
  var all = @held.filter_map(each => each.change.work())
  if @folder is some(folder) {
    for saved in take folder.read_all() {
      if @held_for(saved.id) is none { all.push(saved) }
    }
  }

  all.sort_by(each => each.stamp.played_at)
  all.reversed()
}

pub fn Saves.has(self, id: PlanId) -> Bool {
  @held_for(id) is not none or (@folder is some(folder) and folder.has(id))
}

// Saves a play on the open plan, whatever its file holds.
pub fn Saves.play(edit self, take work: Work) { @write_or_hold(:play(work)) }

// Wipes the open plan, whatever its file holds.
pub fn Saves.wipe(edit self, id: PlanId) { @write_or_hold(:wipe(id)) }

// `work` is the open plan's, if it has any. Leaving may not replace just anything, as playing does,
// so the work is held and then judged with the rest.
pub fn Saves.leave(edit self, take work: Work?) {
  if work is some(left) {
    is_play_held = @held_for(left.id) is some(held) and held.change is :play(_)
    @drop_held(left.id)
    @hold(if is_play_held { :play(left) } else { :leave(left) })
  }

  @try_held()
}

fn Saves.held_for(self, id: PlanId) -> read Held? {
  @held.first_where(each => each.change.id() == id)
}

fn Saves.hold(edit self, take change: Change) { @held.push(Held { change, seen: @seen }) }

fn Saves.drop_held(edit self, id: PlanId) { @held.retain(each => each.change.id() != id) }

fn Saves.write_or_hold(edit self, take change: Change) {
  is_wipe_held = @held_for(change.id()) is some(held) and held.change is :wipe(_)
  @seen.note_made(change, is_wipe_held)
  @drop_held(change.id())
  @try_held()

  folder = @folder else return @hold(change)
  folder_id = @try_first_time(folder, change) catch _ { return @hold(change) }
  @seen.note_done(change, folder_id)
}

// Returns the folder that it wrote in, or none if there was nothing to write.
fn Saves.try_first_time(edit self, folder: SaveFolder, change: Change) -> FolderId? {
  has_folder = folder.exists()
  if first_verdict(change, has_folder) is :drop { return none }
  if not has_folder { @make_folder(folder) }

  // Plays and wipes share the lock, so that they never wait for each other.
  _lock = folder.lock(is_shared: true)
  folder_id = folder.identify()
  write(folder, change)
  folder_id
}

// Carries out the verdict on each held change. Whatever fails stays held.
fn Saves.try_held(edit self) {
  folder = @folder else return
  if @held.is_empty() { return }

  has_folder = folder.exists() catch _ { return }
  if not has_folder {
    @held.retain(held => held.verdict(:no_folder) is not :drop)
    if @held.any(held => held.verdict(:no_folder) is :write) {
      @make_folder(folder) catch _ { return }
    }
  }

  // The lock keeps other windows out between looking at a file and writing it. It's taken once, so
  // that however many plans are held, the wait fits in the time that a signal allows.
  _lock = folder.lock() catch _ { return }
  @held.retain(held => {
    verdict = held.verdict(look_at_file(folder, held)) catch _ { return true }
    if verdict is :write {
      write(folder, held.change) catch _ { return true }
    }

    verdict is :hold
  })
}

fn look_at_file(folder: SaveFolder, held: Held) -> Found {
  is_same_folder = held.seen.saved_in is some(known) and folder.identify() == known
  held.seen.classify(folder.read(held.change.id()), is_same_folder)
}

fn Saves.make_folder(edit self, folder: SaveFolder) {
  folder.make()
  forget_old_folder(edit @seen, edit @held)
}

fn write(folder: SaveFolder, change: Change) {
  match change {
    :play(changed) | :leave(changed) => folder.save(changed)
    :wipe(id) => folder.remove(id)
  }
}
