// Copies pieces from a drive into a reassembly. Each starts as a draft in the work folder.
import io
import ./attributes
import ./indexes { Index, PieceId }
import ./volumes { BadPiece, Volume }
import ./work_folders

// Copies are synced in batches, since a sync for each small file would take most of the time.
const batch_files = 4096
const batch_bytes = 256 << 20

// Copies these pieces from a drive, and returns whether any was damaged.
pub fn receive(folder: io.Folder, volume: Volume, wanted: [PieceId]) -> Bool {
  // A draft is renamed only if it passed its checksum, and only to the name that it was copied for.
  claim before io.Folder.rename_new(place, from, to, _, into) {
    place.name == folder.name and into is none and any copy_piece(_, _, id) returned _ {
      is_copied(folder, volume, id)
        and from == work_folders.draft_path(volume.index, id)
        and is_place_for(volume.index, id, to)
    }
  }

  // It has been synced since it was written, so a power cut can't leave the name on other bytes.
  claim before io.Folder.rename_new(_, from, _, _, _) {
    last io.Folder.sync_all(synced, paths) returned _
      and synced.name == folder.name
      and paths.has(from)
      and after copy_piece returned _ { io.Folder.sync_all returned _ }
  }

  claim never uses files except [
    files.read,
    copy_piece,
    io.Folder.make_folders,
    io.Folder.remove,
    io.Folder.remove_tree,
    io.Folder.sync_all,
    io.Folder.rename_new,
  ]

  index = volume.index
  folder.remove_tree(work_folders.incoming_path(index))
  folder.make_folders(work_folders.incoming_path(index))

  var batch = List<PieceId>(), size = 0, has_met_damage = false
  for id in wanted {
    invariant every copied in batch { is_copied(folder, volume, copied) }

    copy_piece(folder, volume, id) catch BadPiece(bad) {
      volume.log_bad_piece(id, bad)
      folder.remove(work_folders.draft_path(index, id), durable: false)
      has_met_damage = true
      continue
    }

    batch.push(id)
    size += index.piece(id).size
    if batch.size == batch_files or size >= batch_bytes {
      rename_when_durable(folder, index, batch)
      (batch, size) = ([], 0)
    }
  }

  rename_when_durable(folder, index, batch)
  has_met_damage
}

spec fn is_copied(folder: io.Folder, volume: Volume, id: PieceId) -> Bool {
  any copy_piece(place, source, copied) returned _ {
    place.name == folder.name and identical(source.index, volume.index) and copied == id
  }
}

// Only a piece that is all of its file gets that file's name.
spec fn is_place_for(index: Index, id: PieceId, path: Str) -> Bool {
  assignment = index.plan.assignment
  if assignment.tree.entries[id.file].kind is :file(_) and assignment.pieces[id.file].size > 1 {
    path == work_folders.piece_path(index, id)
  } else {
    path == assignment.tree.path(id.file)
  }
}

// Makes a piece's draft, and fails if what it copied isn't what was planned.
fn copy_piece(folder: io.Folder, volume: Volume, id: PieceId) {
  claim if succeeds { volumes.has_read_piece(volume, id) }

  // What's written goes to a new draft, and no write fails unnoticed.
  claim before io.File.add(file, _) {
    file.name == folder.name_of(work_folders.draft_path(volume.index, id))
  }

  claim if succeeds { io.File.add never failed }
  claim never uses files except [
    files.read,
    io.Folder.create_new,
    io.File.add,
    io.File.close,
    attributes.stamp,
  ]

  draft = folder.create_new(work_folders.draft_path(volume.index, id), none, mode: 0o600)
  volume.read_piece(id, chunk => draft.add(chunk))
  attributes.stamp(draft, volume.index, id.file)
  draft.close()
}

fn rename_when_durable(folder: io.Folder, index: Index, batch: [PieceId]) {
  drafts = batch.map(id => work_folders.draft_path(index, id))
  folder.sync_all(drafts)
  for at, id in batch {
    folder.rename_new(drafts[at], checked_path(index, id), durable: false)
  }
}

// Returns where a piece goes once it has passed its checksum.
fn checked_path(index: Index, id: PieceId) -> Text {
  assignment = index.plan.assignment
  if assignment.is_cut(id.file) {
    work_folders.piece_path(index, id)
  } else {
    assignment.tree.path(id.file)
  }
}
