// When a window writes a change to a plan's file, holds it for later or drops it. The two tables
// decide all of that, and saves.stet does what they say. Nothing here touches the disk.
import ./generate { PlanId, generate }
import ./save_folder { Contents, FolderId }
import ./work { Stamp, Work }

// `leave` is a plan's whole work as it was left, with no play waiting to be saved. Usually just its
// cursor and picked pole are new, but it can also put back work whose file was damaged or lost.
pub type Change = play(Work) | leave(Work) | wipe(PlanId)

// With no folder, `write` means that one is made, and then all that's held is judged again.
pub type Verdict = write | hold | drop

// What a window finds where a plan's work belongs. The file is missing for both `wiped` and
// `no_file`, but it's only `wiped` if this is the very folder that had it.
pub type Found = seen_work | unseen_work | wiped | damaged | no_file | no_folder

// A play or a wipe that has just been made is written whatever its file holds. If that fails, it's
// held.
pub table first_verdict(change: Change, has_folder: Bool) -> Verdict {
  :wipe(_) | false => :drop
  _        | _     => :write
}

// For a change that's held, which stays so if the disk fails. `is_changed_here` says whether this
// window has played or wiped the plan, and `was_saved` whether Seen has a folder for its work.
table held_verdict(
  found: Found,
  change: Change,
  is_changed_here: Bool,
  was_saved: Bool,
) -> Verdict {
  :seen_work             | _         | _     | _     => :write

  // Another window's play or wipe stands.
  :unseen_work or :wiped | _         | _     | _     => :drop

  // A window that only looked leaves a damaged file alone.
  :damaged               | _         | true  | _     => :write
  :damaged               | _         | false | _     => :drop

  :no_file or :no_folder | :play(_)  | _     | _     => :write

  // What's to be wiped is out of reach, unless there never was anything.
  :no_file or :no_folder | :wipe(_)  | _     | true  => :hold
  :no_file or :no_folder | :wipe(_)  | _     | false => :drop

  // No play is at stake, so this takes no chance on undoing a wipe in some other folder.
  :no_file               | :leave(_) | true  | false => :write
  :no_file               | :leave(_) | _     | _     => :drop

  // A window that only looked makes no folder, but waits for it to come back.
  :no_folder             | :leave(_) | true  | _     => :write
  :no_folder             | :leave(_) | false | _     => :hold
}

// A change that's still to be written or dropped, with what its window knew of the file.
pub data Held { change: Change, seen: Seen }

pub fn Held.verdict(self, found: Found) -> Verdict {
  held_verdict(found, @change, @seen.is_changed_here, @seen.saved_in is not none)
}

// What a window knows of one plan's file, since it opened that plan from the folder.
pub type Seen {
  // Of the work that it opened, and of each play, since a save that fails may still have got there.
  stamps: List<Stamp> = [],
  is_changed_here: Bool = false,
  // The folder that had the saved work that its own goes on from, if there was any. A missing file
  // is a wipe only in that folder, since a drive that's away may leave an empty one in its place.
  pub readonly saved_in: FolderId? = none,
}

pub fn Seen.nothing() -> Seen { Seen {} }

pub fn Seen.of(opened: Work, folder: FolderId?) -> Seen {
  Seen { stamps: [opened.stamp], saved_in: folder }
}

// For a play or a wipe that's about to be tried.
pub fn Seen.note_made(edit self, change: Change, is_wipe_held: Bool) {
  @is_changed_here = true
  :play(played) = change else return
  @stamps.push(played.stamp)

  // After a wipe, even one that failed, the work goes on from an empty plan.
  if is_wipe_held { @saved_in = none }
}

// For a play or a wipe that was done at the first try.
pub fn Seen.note_done(edit self, change: Change, folder: FolderId?) {
  @saved_in = if change is :wipe(_) { none } else { folder }
}

// For when this window has made a new folder. Work that went missing along with the old one wasn't
// wiped, and the new one may get the same inode. A held wipe goes on waiting for the old one.
pub fn forget_old_folder(edit open_plan: Seen, edit all_held: [Held]) {
  open_plan.saved_in = none
  for edit held in all_held {
    if held.change is not :wipe(_) { held.seen.saved_in = none }
  }
}

// What a plan's file amounts to, for this window. `is_same_folder` compares with `saved_in`.
pub fn Seen.classify(self, contents: Contents, is_same_folder: Bool) -> Found {
  match contents {
    :nothing => if is_same_folder { :wiped } else { :no_file }
    :damaged => :damaged
    :work(saved) if @stamps.has(saved.stamp) => :seen_work
    // Dealing the plan is slow, and a window that only looked would give way in either case.
    :work(saved) if @is_changed_here and is_impossible(saved) => :damaged
    :work(_) => :unseen_work
  }
}

fn is_impossible(saved: Work) -> Bool {
  saved.replay(generate(saved.id.tent, saved.id.number)) is none
}

pub fn Change.id(self) -> PlanId {
  match self {
    :play(changed) | :leave(changed) => changed.id
    :wipe(id) => id
  }
}

pub fn Change.work(self) -> Work? {
  match self {
    :play(changed) | :leave(changed) => changed
    :wipe(_) => none
  }
}
