// The folder of saved work, which has a file for each plan that has been played.
import io
import settings
import ./generate { PlanId }
import ./work { Work }

// There's no folder if the environment names none, and then every save fails.
pub type Saves { folder: Path? = none, pub readonly is_failing: Bool = false }

pub type Found = nothing | unreadable | work(Work)

pub fn Saves.nowhere() -> Saves { Saves {} }

pub fn Saves.of_user() -> Saves {
  Saves { folder: settings.path("BIGTOP_SAVES") else settings.path("HOME/.local/state/bigtop") }
}

fn file_name(id: PlanId) -> Text { "{id.tent.name}-{id.number}.work" }

// Work that's found is as it was written, but may still be impossible for its plan.
pub fn Saves.find(self, id: PlanId) -> Found {
  folder = @folder else return :nothing
  read(folder, file_name(id))
}

// The work that can be read, on every plan, last played first.
pub fn Saves.all(self) -> List<Work> {
  folder = @folder else return []
  var all = List<Work>()
  for name in @names() {
    if read(folder, name) is :work(found) { all.push(found) }
  }

  all.sort_by(each => each.played_at)
  all.reversed()
}

pub fn Saves.has(self, id: PlanId) -> Bool { @names().has(file_name(id)) }

// A folder that can't be listed has no work to offer, and play goes on without it.
fn Saves.names(self) -> List<Text> {
  names = io.list_names(@folder else return []) catch _ { return [] }
  names.filter(name => name.ends_with(".work"))
}

fn read(folder: Path, name: Str) -> Found {
  contents = read_if_whole("{folder}/{name}") catch e {
    return if e.reason is :missing | :not_folder { :nothing } else { :unreadable }
  }

  found = Work.from_file(contents else return :unreadable) else return :unreadable
  if file_name(found.id) == name { :work(found) } else { :unreadable }
}

// A damaged file may be of any size, so its header is looked at before it's read into memory.
fn read_if_whole(path: Path) -> List<u8>? {
  file = io.open(path)
  header = try file.read_exact(0, work.header_size)
  if work.is_whole(header, file.size()) { file.read_all() } else { none }
}

pub fn Saves.save(edit self, played: Work) {
  @is_failing = true
  folder = @folder else return
  write(folder, played) catch _ { return }
  @is_failing = false
}

pub fn Saves.wipe(edit self, id: PlanId) {
  @is_failing = true
  folder = @folder else return
  io.remove("{folder}/{file_name(id)}") catch _ { return }
  @is_failing = false
}

fn write(folder: Path, played: Work) {
  if not io.exists(folder) { io.make_folders(folder) }
  io.save("{folder}/{file_name(played.id)}", played.to_file())
}
