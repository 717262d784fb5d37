// The permissions and times of the entries in a reassembly.
import file_details
import io
import ./folders
import ./indexes { Index }
import ./tree { Entry, EntryId, Tree }

// Gives a file its time, which lets a survey recognize it without reading it.
pub fn stamp(file: io.File, index: Index, id: EntryId) {
  modified = index.plan.assignment.tree.entries[id].modified
  _ = is_allowed(() => file_details.set_metadata(file, modified: modified))
}

// Gives everything below the top its planned permissions and time.
pub fn restore_entries(folder: io.Folder, tree: Tree) {
  // Going backward reaches a folder after its contents, which its mode may lock.
  var refused = 0
  for id in reverse 1..tree.entries.size {
    if not restore(folder, tree.path(id), tree.entries[id]) { refused += 1 }
  }

  if refused > 0 {
    Log.line("spread: couldn't set the permissions or times of {refused} entries")
  }
}

// Returns false if the disk refused.
pub fn restore(folder: io.Folder, path: Str, entry: Entry) -> Bool {
  mode: Int? = if entry.kind is :link(_) { none } else { entry.mode }
  is_allowed(() => file_details.set_metadata(folder, path, mode, entry.modified))
}

// A run that stopped as it finished the tree may have left modes that keep even their owner out.
pub fn unlock_entries(folder: io.Folder, index: Index) {
  tree = index.plan.assignment.tree
  for id in 1..tree.entries.size {
    entry = tree.entries[id]
    needed = match entry.kind {
      :folder => 0o700
      :file(_) => 0o400
      :link(_) => continue
    }

    if (entry.mode & needed) == needed { continue }

    path = tree.path(id)
    found = folders.unless_below_link(() => file_details.metadata_in(folder, path))
    if found is some(metadata) and (metadata.mode & 0o777) == entry.mode {
      _ = is_allowed(() => file_details.set_metadata(folder, path, needed))
    }
  }
}

// Some disks, such as FAT and many network shares, have no modes or won't set times. That's no
// reason to withhold the files.
pub fn is_allowed(change: fn() fails io.Error) -> Bool {
  change() catch io.Error { reason: :denied | :unsupported, .. } { return false }
  true
}
