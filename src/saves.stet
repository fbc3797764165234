// The folder of saved work, which has a file for each plan that has been played.
import io
import settings
import ./generate { PlanId }
import ./work { Work }

// There's no folder if the environment names none, and then every save fails.
pub type Saves {
  folder: Path? = none,
  // The last change to each plan, if it couldn't be written. It stands in for that plan's file.
  held: List<Held> = [],
  pub readonly is_failing: Bool = false,
}

data Held { change: Change, since: Moment }

pub type Found = nothing | unreadable | work(Work)

pub type Change =
  | save(Work)
  // From a window that's leaving the plan. It's dropped if the work has been saved over.
  | move_cursor(Work)
  | wipe(PlanId)

fn Change.id(self) -> PlanId {
  match self {
    :save(changed) | :move_cursor(changed) => changed.id
    :wipe(id) => id
  }
}

// The screen is frozen while a save waits for another window's.
const lock_wait = 2s

pub fn Saves.nowhere() -> Saves { Saves {} }

pub fn Saves.of_user() -> Saves {
  Saves { folder: settings.path("BIGTOP_SAVES") else settings.path("HOME/.local/state/bigtop") }
}

fn file_name(id: PlanId) -> Text { "{id.tent.name}-{id.number}.work" }

// Work that's found is as it was written, but may still be impossible for its plan.
pub fn Saves.find(self, id: PlanId) -> Found {
  match @held_for(id) {
    some(:save(changed) | :move_cursor(changed)) => :work(changed)
    some(:wipe(_)) => :nothing
    none => read(@folder else return :nothing, file_name(id))
  }
}

fn Saves.held_for(self, id: PlanId) -> Change? {
  @held.first_where(each => each.change.id() == id)?.change
}

// The work that can be read, on every plan, last played first.
pub fn Saves.all(self) -> List<Work> {
  var all = List<Work>()
  for each in @held {
    if @find(each.change.id()) is :work(found) { all.push(found) }
  }

  for name in @names() {
    if @folder is some(folder)
        and read(folder, name) is :work(found)
        and @held_for(found.id) is none {
      all.push(found)
    }
  }

  all.sort_by(each => each.stamp.played_at)
  all.reversed()
}

pub fn Saves.has(self, id: PlanId) -> Bool {
  @held_for(id) is not none or @names().has(file_name(id))
}

// A folder that can't be listed has no work to offer, and play goes on without it.
fn Saves.names(self) -> List<Text> {
  names = io.list_names(@folder else return []) catch _ { return [] }
  names.filter(name => name.ends_with(".work"))
}

fn read(folder: Path, name: Str) -> Found {
  contents = read_if_whole("{folder}/{name}") catch e {
    return if e.reason is :missing | :not_folder { :nothing } else { :unreadable }
  }

  found = Work.from_file(contents else return :unreadable) else return :unreadable
  if file_name(found.id) == name { :work(found) } else { :unreadable }
}

// A damaged file may be of any size, so its header is looked at before it's read into memory.
fn read_if_whole(path: Path) -> List<u8>? {
  file = io.open(path)
  header = try file.read_exact(0, work.header_size)
  if work.is_whole(header, file.size()) { file.read_all() } else { none }
}

pub fn Saves.apply(edit self, take change: Change) {
  // If the work is still to be saved, there's no file to move the cursor in.
  id = change.id()
  if change is :move_cursor(seen) and @held_for(id) is some(:save(_)) { change = :save(seen) }

  @held.retain(each => each.change.id() != id)
  @retry()
  @write_or_hold(Held { change, since: Clock.now() })
}

// Tries the changes that have failed again, except where another window has played that plan since.
pub fn Saves.retry(edit self) {
  folder = @folder else return
  for each in replace(edit @held, []) {
    is_outdated = read(folder, file_name(each.change.id())) is :work(found)
      and found.stamp.played_at > each.since
    if not is_outdated { @write_or_hold(each) }
  }
}

fn Saves.write_or_hold(edit self, held: Held) {
  folder = @folder else return @hold(held)
  is_written = write(folder, held.change) catch _ { return @hold(held) }
  if is_written { @is_failing = false }
}

fn Saves.hold(edit self, held: Held) {
  @held.push(held)
  @is_failing = true
}

// Returns false if there was nothing to do.
//
// The lock keeps saves and wipes out while `move_cursor` looks and then writes. They share it, so
// that windows where plans are being played never wait for each other.
fn write(folder: Path, change: Change) -> Bool {
  if not io.exists(folder) {
    if change is not :save(_) { return false }
    io.make_folders(folder)
  }

  _lock = io.lock("{folder}/", lock_wait, shared: change is not :move_cursor(_))
  name = file_name(change.id())
  file: Path = "{folder}/{name}"
  match change {
    :save(played) => io.save(file, played.to_file())
    :move_cursor(seen) => {
      if not (read(folder, name) is :work(found) and found.stamp == seen.stamp) { return false }
      io.save(file, seen.to_file())
    }
    :wipe(_) => {
      if not io.exists(file) { return false }
      io.remove(file)
    }
  }

  true
}
