// The `write` command. A drive's folder is built under another name and renamed once it's durable,
// so a drive that was pulled out early can't pass for a finished one.
import error
import io
import system { Disk }
import ./drives { DriveId }
import ./folders
import ./indexes { Index, PieceId }
import ./ranges
import ./source
import ./stored_names { StoredNames }
import ./volumes

pub fn write_drive(index: Index, drive: DriveId, source_path: Path, mount: Path) {
  // The drive's folder gets its name only if no copy failed, and it has been synced since the last.
  claim before io.Folder.rename_new(place, from, _, _, _) {
    copy_piece never failed
      and last io.Folder.sync_tree(synced, path) returned _
      and synced.name == place.name
      and path == from
      and after copy_piece returned _ { io.Folder.sync_tree returned _ }
  }

  // A kept or retired drive is never written.
  claim before io.Folder.open_to_edit(_) { drive >= index.plan.assignment.fates.size }

  // It replaces and removes nothing but its own unfinished folder.
  claim before io.Folder.save(_, path, _, _, _) { path.starts_with(draft_name(index)) }
  claim before io.Folder.remove_tree(_, path, _) { path == draft_name(index) }
  claim never uses files except [
    files.read,
    io.Folder.save,
    io.Folder.create_new,
    io.Folder.remove_tree,
    io.Folder.rename_new,
    io.Folder.open_to_edit,
    io.Folder.lock,
    io.Folder.make_folders,
    io.Folder.sync,
    io.Folder.sync_tree,
    io.File.add,
    io.File.close,
  ]

  if index.plan.assignment.fates.get(drive) is some(fate) {
    fail match fate {
      :kept => error.other("drive {drive + 1} is kept from an earlier plan, and stays as it is")
      :retired => error.other("drive {drive + 1} is retired, and is no longer needed")
    }
  }

  if not index.drives_in_use().has(drive) {
    fail error.other("the plan puts nothing on drive {drive + 1}")
  }

  if source.contains(source_path, mount) {
    fail error.other("the drive can't be inside the source")
  }

  from = io.Folder.open_to_read(source_path)
  to = io.Folder.open_to_edit(mount)
  _lock = to.lock()
  if to.exists(volumes.top_name) { return confirm_written(index, drive, to) }

  draft = draft_name(index)
  to.remove_tree(draft)
  check_free_space(to, index.plan.assignment.load(drive))
  write_draft(index, drive, from, to, draft) catch failure {
    to.remove_tree(draft) catch e { Log.line("spread: couldn't clean up: {e}") }
    fail failure
  }

  to.rename_new(draft, volumes.top_name)
}

fn draft_name(index: Index) -> Text { "spread-unfinished-{index.set_name()}" }

// Writing a drive again only checks it. A drive that holds something else is never overwritten.
fn confirm_written(index: Index, drive: DriveId, mount: io.Folder) {
  volume = volumes.open(mount)
  if volume.index.encoded != index.encoded or volume.drive != drive {
    fail error.other(
      "{mount.name} already holds drive {volume.drive + 1} of set {volume.index.set_name()}"
    )
  }

  volume.check()
  mount.sync()
}

fn check_free_space(mount: io.Folder, load: Int) {
  free = match Disk.free_space(mount.handle) {
    :ok(bytes) => bytes
    :failed(reason) => fail mount.error("", reason)
  }

  if free < load {
    fail error.other("{mount.name} has {free} bytes free, and needs {load}")
  }
}

fn write_draft(index: Index, drive: DriveId, source: io.Folder, mount: io.Folder, draft: Str) {
  assignment = index.plan.assignment
  files_path = "{draft}/{volumes.files_name(drive)}"
  mount.make_folders(files_path, durable: false)
  mount.save("{draft}/{volumes.index_name}", index.encoded, durable: false)

  files = mount.subfolder(files_path)
  names = StoredNames(assignment.tree)
  for id in 1..assignment.pieces.size {
    if assignment.tree.entries[id].kind is :folder and assignment.is_on(id, drive) {
      folders.make_one(files, names.path(assignment.tree, id))
    }
  }

  for id in index.pieces_on(drive) {
    copy_piece(index, id, source, files.create_new(volumes.stored_path(index, names, id), none))
  }

  mount.sync_tree(draft)
}

fn copy_piece(index: Index, id: PieceId, source: io.Folder, take to: io.File) {
  tree = index.plan.assignment.tree
  piece = index.piece(id)
  path = tree.path(id.file)
  from = source.open(path) catch e {
    if e.reason is not :missing | :not_folder | :is_folder | :not_file | :link { fail e }
    fail outdated(source.name_of(path), "has gone")
  }

  checksum = ranges.read(from, piece.offset, piece.size, chunk => to.add(chunk))
  if checksum != index.checksum(id) or from.size() != tree.entries[id.file].size() {
    fail outdated(from.name, "has changed")
  }

  to.close()
}

fn outdated(name: Str, what: LogLine) -> error.Error {
  error.other("{name} {what} since the plan was made: use replan, which can keep written drives")
}
