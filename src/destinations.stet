// The folder that a set is reassembled in: who made it, and so which permissions it gets.
//
// A folder that a join made is private until the tree is complete, and then gets the permissions of
// the source's top. Any other is the user's, and keeps its own. The run that makes the folder knows
// that it did, and leaves a record in the work folder for the runs after it.
import file_details
import io
import system { Disk }
import unix { FileInfo }
import ./attributes
import ./indexes { Index }
import ./tree
import ./work_folders

// `folder` was opened at `path`. `is_new` says whether this run made it.
pub type Destination {
  pub readonly folder: io.Folder,
  pub readonly path: Path,
  pub readonly is_new: Bool,
}

// Makes the folder if it's missing. `typed` is its name as the user gave it.
pub fn open(path: Path, typed: Str) -> Destination {
  is_new = can_be_new(typed) and make(path)
  folder = io.Folder.open_to_edit(path)
  if not is_new { sync_name(path) }

  Destination { folder, path, is_new }
}

// A name that ends in . or .. can only lead to a folder that's there already. This goes by what was
// typed, since a Path has new/ for new/./.
fn can_be_new(typed: Str) -> Bool {
  typed.split('/').filter(part => not part.is_empty()).last() is some(last)
    and last != "."
    and last != ".."
}

// Returns false if it was there already.
fn make(path: Path) -> Bool {
  file_details.make_folder(path, 0o700) catch io.Error { reason: :exists, .. } { return false }
  true
}

// Makes a folder's own name durable, since whoever made it may not have. `sync_parent` goes by the
// end of the path, which may be a dot or a link, so it's given the real one.
fn sync_name(folder: Path) {
  match Disk.real_path(folder) {
    :ok(real) => io.sync_parent(system.any_path(real))

    // The real path is too long for Linux.
    :failed(:invalid) => if folder.name() is not none { io.sync_parent(folder) }
    :failed(reason) => fail io.error(folder, reason)
  }
}

// Makes the work folder if it's missing, with the record if this run made the destination.
pub fn Destination.begin(self, work: Str) {
  @folder.make_folders(work, mode: 0o700)
  if @is_new { record_as_made(@folder, work) }
}

// Undoes `open` and `begin`, for a destination that had nothing in it.
pub fn Destination.abandon(self, work: Str) {
  @folder.remove_tree(work)
  if @is_new { _ = io.remove_folder_if_empty(@path) }
}

// Gives a complete tree its permissions and times, and removes the work folder.
pub fn Destination.finish(self, index: Index) {
  tree = index.plan.assignment.tree
  attributes.restore_entries(@folder, tree)

  // The record goes with the work folder, so the top's mode is set first, unless it would keep that
  // folder from being removed.
  was_made = @is_new or is_recorded_as_made(@folder, index)
  top = tree.entries[0]
  if was_made and (top.mode & 0o700) == 0o700 { _ = attributes.restore(@folder, "", top) }

  @folder.sync_tree()
  @folder.remove_tree(work_folders.name_for(index))
  restore_top(@folder, index, was_made)
}

// Repeats the last step of `finish`, since a run may have stopped just before it. There's no record
// by now, and the folder is new only if another join filled it before this one got the lock.
pub fn Destination.finish_again(self, index: Index) { restore_top(@folder, index, @is_new) }

// The destination gets the top's time, and its mode only if a join made the folder.
fn restore_top(folder: io.Folder, index: Index, was_made: Bool) {
  top = index.plan.assignment.tree.entries[tree.root]
  mode: Int? = if was_made { top.mode } else { none }
  if not attributes.is_allowed(() => file_details.set_metadata(folder, "", mode, top.modified)) {
    Log.line("spread: couldn't set the permissions or time of {folder.name}")
  }

  folder.sync()
}

// The record says which folder was made, since the user may move or copy it into one of their own.
// A removed folder's inode number is soon used again, so without a creation time there's no record.
// It leaves out the device, whose number can change when a disk is plugged in again.
fn made_record(folder: io.Folder) -> Text? {
  created = match FileInfo.id_of(folder.handle) {
    :ok(identity) => try identity.created
    :unsupported => return none
    :failed(reason) => fail folder.error("", reason)
  }

  // Some drivers give 0 for a time that they don't keep.
  if created == 0 { none } else { "{file_details.metadata_of(folder).inode} {created}\n" }
}

fn record_as_made(folder: io.Folder, work: Str) {
  if made_record(folder) is some(record) { folder.save(work_folders.made_path(work), record) }
}

fn is_recorded_as_made(folder: io.Folder, index: Index) -> Bool {
  path = work_folders.made_path(work_folders.name_for(index))
  folder.exists(path) and made_record(folder) is some(record) and folder.read(path) == record.bytes
}
