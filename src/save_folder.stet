// The folder of saved work, which has a file for each plan that has been played. This module reads
// and writes it, and leaves it to its caller to say when.
import io
import ./generate { PlanId }
import ./work { Work }

pub data SaveFolder { path: Path }

// An inode, without its device, whose number can change when a drive is plugged in again.
pub type FolderId = Int

// What a plan's file holds. Work is as it was written, but may still be impossible for its plan.
pub type Contents = nothing | damaged | work(Work)

// The screen is frozen while a save waits for another window's.
const lock_wait = 2s

pub fn SaveFolder.exists(self) -> Bool { io.exists(@path) }

pub fn SaveFolder.make(self) { io.make_folders(@path) }

pub fn SaveFolder.identify(self) -> FolderId? { io.stat(@path)?.inode }

pub fn SaveFolder.lock(self, is_shared: Bool = false) -> io.Lock {
  io.lock("{@path}/", lock_wait, shared: is_shared)
}

pub fn SaveFolder.save(self, saved: Work) {
  io.save("{@path}/{file_name(saved.id)}", saved.to_file())
}

pub fn SaveFolder.remove(self, id: PlanId) {
  file: Path = "{@path}/{file_name(id)}"
  if io.exists(file) { io.remove(file) }
}

// This fails if there's no telling what the file holds.
pub fn SaveFolder.read(self, id: PlanId) -> Contents { @read_file(file_name(id)) }

// The work in each file that can be read.
pub fn SaveFolder.read_all(self) -> List<Work> {
  @names().filter_map(name => {
    :work(found) = (@read_file(name) catch _ { return none }) else return none
    found
  })
}

pub fn SaveFolder.has(self, id: PlanId) -> Bool { @names().has(file_name(id)) }

fn file_name(id: PlanId) -> Text { "{id.tent.name}-{id.number}.work" }

// A folder that can't be listed has no work to offer, and play goes on without it.
fn SaveFolder.names(self) -> List<Text> {
  names = io.list_names(@path) catch _ { return [] }
  names.filter(name => name.ends_with(".work"))
}

fn SaveFolder.read_file(self, name: Str) -> Contents {
  file = read_if_whole("{@path}/{name}") catch e {
    if e.reason is :missing | :not_folder { return :nothing }
    fail e
  }

  found = Work.from_file(file else return :damaged) else return :damaged
  if file_name(found.id) == name { :work(found) } else { :damaged }
}

// A damaged file may be of any size, so its header is looked at before it's read into memory.
fn read_if_whole(path: Path) -> List<u8>? {
  file = io.open(path)
  header = try file.read_exact(0, work.header_size)
  if work.is_whole(header, file.size()) { file.read_all() } else { none }
}
