// The `write` command. A drive's folder is built under another name and renamed once it's durable,
// so a drive that was pulled out early can't pass for a finished one.
import error
import io
import system { Disk }
import ./drives { DriveId }
import ./folders
import ./indexes { Index, PieceId }
import ./plans { Assignment }
import ./ranges
import ./reusing
import ./source
import ./stored_names { StoredNames }
import ./volumes { Volume, draft_name }

pub fn write_drive(
  index: Index,
  drive: DriveId,
  source_path: Path,
  mount: Path,
  may_reuse: Bool = false,
) {
  // The drive's folder gets its name only if no copy failed, and it has been synced since the last.
  claim before io.Folder.rename_new(place, from, to, _, _) {
    if to != draft_name(index) {
      copy_piece never failed
        and last io.Folder.sync_tree(synced, path) returned _
        and synced.name == place.name
        and path == from
        and after copy_piece returned _ { io.Folder.sync_tree returned _ }
    }
  }

  // Any other rename puts a drive aside to be cleared. That takes `--reuse`, and a drive of the
  // plan's own line that it has retired, with nothing of the user's in it.
  claim before io.Folder.rename_new(place, from, to, _, _) {
    if to == draft_name(index) {
      may_reuse
        and from == volumes.top_name
        and (any volumes.open(stick) returned held {
          stick.name == place.name
            and index.descends_from(held.index)
            and index.plan.assignment.fates.get(held.drive) is :retired
        })
        and any Volume.find_changes(_, stick) returned changes {
          stick.name == place.name and changes.added is none
        }
    }
  }

  // Nothing that the user has edited is cleared.
  claim before io.Folder.rename_new(_, _, to, _, _) {
    if to == draft_name(index) {
      any volumes.open returned held { volumes.has_no_edits(held) }
    }
  }

  // The plan takes no piece of any file from a drive that's cleared.
  claim before io.Folder.rename_new(_, _, to, _, _) {
    if to == draft_name(index) {
      every volumes.open returned held {
        every id: PieceId { not index.is_piece_on(id, held.drive) }
      }
    }
  }

  // A kept, retired or unused drive is never written, and nothing is cleared for one.
  claim before io.Folder.open_to_edit(_) {
    drive >= index.plan.assignment.fates.size and index.plan.assignment.is_on(0, drive)
  }

  // It replaces and removes nothing but its own unfinished folder, or a drive that it has put
  // there.
  claim before io.Folder.save(_, path, _, _, _) { path.starts_with(draft_name(index)) }
  claim before io.Folder.remove_tree(_, path, _) { path == draft_name(index) }
  claim never uses files except [
    files.read,
    io.Folder.save,
    io.Folder.create_new,
    io.Folder.remove_tree,
    io.Folder.rename_new,
    io.Folder.open_to_edit,
    io.Folder.lock,
    io.Folder.make_folders,
    io.Folder.sync,
    io.Folder.sync_tree,
    io.File.add,
    io.File.close,
  ]

  check_writable(index.plan.assignment, drive)
  if source.contains(source_path, mount) {
    fail error.other("the drive can't be inside the source")
  }

  from = io.Folder.open_to_read(source_path)
  to = io.Folder.open_to_edit(mount)
  _lock = to.lock()
  if to.exists(volumes.top_name) {
    held = volumes.open(to)

    // Writing a drive again only checks it.
    if held.index.encoded == index.encoded and held.drive == drive {
      held.check()
      return to.sync()
    }

    reusing.put_aside(index, held, to, mount, source_path, may_reuse)
  }

  write_afresh(index, drive, from, to)
}

fn check_writable(assignment: Assignment, drive: DriveId) {
  if assignment.fates.get(drive) is some(fate) {
    fail match fate {
      :kept => error.other("drive {drive + 1} is kept from an earlier plan, and stays as it is")
      :retired => error.other("drive {drive + 1} is retired, and is no longer needed")
    }
  }

  if assignment.is_unused(drive) {
    fail error.other("the plan puts nothing on drive {drive + 1}")
  }
}

// Writes to a stick that has no drive, though it may have this plan's unfinished folder.
fn write_afresh(index: Index, drive: DriveId, source: io.Folder, mount: io.Folder) {
  // If a run was killed just after it put a drive aside, a power cut could still undo that.
  draft = draft_name(index)
  if mount.exists(draft) { mount.sync() }
  mount.remove_tree(draft)

  check_free_space(mount, index.plan.assignment.load(drive))
  write_draft(index, drive, source, mount, draft) catch failure {
    mount.remove_tree(draft) catch e { Log.line("spread: couldn't clean up: {e}") }
    fail failure
  }

  mount.rename_new(draft, volumes.top_name)
}

fn check_free_space(mount: io.Folder, load: Int) {
  free = match Disk.free_space(mount.handle) {
    :ok(bytes) => bytes
    :failed(reason) => fail mount.error("", reason)
  }

  if free < load {
    fail error.other("{mount.name} has {free} bytes free, and needs {load}")
  }
}

fn write_draft(index: Index, drive: DriveId, source: io.Folder, mount: io.Folder, draft: Str) {
  files_path = "{draft}/{volumes.files_name(drive)}"
  mount.make_folders(files_path, durable: false)
  mount.save("{draft}/{volumes.index_name}", index.encoded, durable: false)

  files = mount.subfolder(files_path)
  names = StoredNames(index.plan.assignment.tree)
  for path in volumes.stored_folders(index, names, drive) { folders.make_one(files, path) }

  for id in index.pieces_on(drive) {
    copy_piece(index, id, source, files.create_new(volumes.stored_path(index, names, id), none))
  }

  mount.sync_tree(draft)
}

fn copy_piece(index: Index, id: PieceId, source: io.Folder, take to: io.File) {
  tree = index.plan.assignment.tree
  piece = index.piece(id)
  path = tree.path(id.file)
  from = source.open(path) catch e {
    if e.reason is not :missing | :not_folder | :is_folder | :not_file | :link { fail e }
    fail outdated(source.name_of(path), "has gone")
  }

  checksum = ranges.read(from, piece.offset, piece.size, chunk => to.add(chunk))
  if checksum != index.checksum(id) or from.size() != tree.entries[id.file].size() {
    fail outdated(from.name, "has changed")
  }

  to.close()
}

fn outdated(name: Str, what: LogLine) -> error.Error {
  error.other("{name} {what} since the plan was made: use replan, which can keep written drives")
}
